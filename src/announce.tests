import ./sample { as_letters, said_with }

// These tests have no street list, so that only the context decides.
fn said(message: Str) -> Text { said_with([], message) }

test "each digit gets a word of its own" {
  expect said("1050 Broadway") == "one zero five zero Broadway"
  expect said("007") == "zero zero seven"
  expect said("9".repeat(30)) == "nine ".repeat(30).trim()
}

test "a word stands between any two numbers" {
  expect said("12 4") == "one two, then four"
  expect said("12, 4") == "one two, then four"
  expect said("12 and 4") == "one two and four"
}

test "a letter, or a word that sounds like a digit, doesn't keep two numbers apart" {
  expect said("4A12") == "four A, then one two"
  expect said("12 for 4") == "one two, for, then four"
  expect said("four 12 nine one") == "four, then one two, then nine one"
}

test "a typed word that numbers are said with isn't heard as one more digit" {
  expect said("10 Fifth Ave") == "number one zero, on Fifth Avenue"
  expect said("20 twenty 1st") == "two zero, then twenty, then first"
  expect said("Apt 4 Second St") == "apartment four, then Second Street"
}

test "letters that open a number stay with it" {
  expect said("12 Elm St Apt 4 P1") == "number one two, Elm Street, apartment four, then P one"
  expect said("M4 P1 12 Elm St") == "M four, then P one, number one two, Elm Street"
  expect said("M25 J12") == "M two five, then J one two"
  expect said("0,J-0") == "zero, then J, zero"
  expect said("4A-12") == "four A, then one two"
}

test "pauses never double up, open a message or close it" {
  expect said(", side door,, rear,") == "side door, rear"
  expect said("") == ""
}

test "an ordinal is said as one only if each digit keeps its own word" {
  expect said("3rd") == "third"
  expect said("42nd") == "forty second"
  expect said("125th") == "one twenty fifth"
  expect said("101st") == "one zero first"
  expect said("13th") == "one three T H"
  expect said("30th") == "three zero T H"
}

test "a mark inside a number is named" {
  expect said("1.5") == "one point five"
  expect said(".5") == "point five"
  expect said("12-14") == "one two dash one four"
  expect said("12–14") == "one two dash one four"
  expect said("14:30") == "one four colon three zero"
  expect said("1,200") == "one comma two zero zero"
  expect said("*12#") == "star one two hash"
  expect said("12½") == "one two and a half"
}

test "other marks are words or pauses" {
  expect said("fall - 2 hurt (rear) & \"alone\"") == "fall, two hurt, rear, and alone"
  expect said("<b>[[x]]") == "less than B more than, X"
  expect said("20°") == "two zero °"
}

test "an abbreviation with one meaning is expanded" {
  expect said("bsmt nr. Mercy Hosp") == "basement near Mercy Hospital"
}

test "an abbreviation that nothing settles is read letter by letter" {
  expect said("St") == "S T"
  expect said("ste") == "S T E"
  expect said("pt sob, cpr") == "P T S O B, C P R"
  expect said("meet Ed at the ed") == "meet Ed at the E D"
}

test "short words in capitals are initials, unless the whole message is in capitals" {
  expect said("a fall AT the UPS DEPOT") == "a fall at the U P S depot"
  expect said("MAN HIT BY CAR") == "man hit by car"
}

test "a unit is named, and set apart" {
  expect said("fall apt. 4b rear") == "fall, apartment four B, rear"
  expect said("Ste #200") == "suite two zero zero"
  expect said("Bldg E Rm B12") == "building E, room B one two"
  expect said("U4 Flat No. 2/1") == "unit four, flat two slash one"
  expect said("Apt 4 12") == "apartment four, then one two"
}

test "a floor's number may come first" {
  expect said("2nd fl 12") == "second floor, one two"
  expect said("12th flr") == "floor one two"
}

test "a highway's number isn't a unit or a count" {
  expect said("Hwy 101 N exit 12") == "Highway one zero one North, exit one two"
  expect said("I-95 SB") == "Interstate nine five southbound"
  expect said("nb i95 at Rt. 9W") == "northbound Interstate nine five at Route nine W"
  expect said("US-1 & SR 520") == "U S Highway one and State Route five two zero"
  expect said("US HWY 1") == "U S Highway one"
  expect said("County Rd 12 w/ fire") == "County Road one two, with fire"
}

test "words that only look like a highway's are left alone" {
  expect said("en route 12") == "en route one two"
  expect said("give us 2") == "give us two"
  expect said("Smith Sr 82") == "Smith S R eight two"
}

test "St is Saint before a name, and Street after one" {
  expect said("St. Mary's St.") == "Saint Mary's Street"
  expect said("ST NINIANS RD") == "Saint Ninians Road"
  expect said("fall at St Lukes Hosp") == "fall at Saint Lukes Hospital"
  expect said("Oak St & St Johns Rd") == "Oak Street and Saint Johns Road"
  expect said("Oak St St Johns Rd") == "Oak Street, Saint Johns Road"
  expect said("Oak St chest pain") == "Oak Street, chest pain"
  expect said("Old St Johns Rd") == "Old Saint Johns Road"
  expect said("Mt St Helens Ave") == "Mount Saint Helens Avenue"
}

test "St between two names is read letter by letter" {
  expect said("Oak St Johns Rd") == "Oak S T Johns Road"
  expect said("Oak St Elm Ave") == "Oak S T Elm Avenue"
  expect said("Bury St Edmunds") == "Bury S T Edmunds"
  expect said("Oak St Ninians") == "Oak S T Ninians"
}

test "Dr is Doctor or Drive in the same way" {
  expect said("see Dr Patel at Oak Dr") == "see Doctor Patel at Oak Drive"
  expect said("Dr M L King Jr Dr") == "Doctor M L King Junior Drive"
  expect said("needs Dr") == "needs D R"
}

test "a letter is a compass point only where it can't be anything else" {
  expect said("N Main St") == "North Main Street"
  expect said("Main St N.W.") == "Main Street North West"
  expect said("E St NE") == "E Street Northeast"
  expect said("Ave N") == "Avenue N"
  expect said("Apt E Main St") == "apartment E, Main Street"
  expect said("Main St w chest pain") == "Main Street, W chest pain"
  expect said("S of the bridge") == "South of the bridge"
}

test "a number may be a street's name" {
  expect said("W 42nd St") == "West forty second Street"
  expect said("W 42 St") == "West four two Street"
  expect said("13th Ave") == "one three Avenue"
}

test "a type that has other meanings needs more evidence" {
  expect said("Oak Ct") == "Oak Court"
  expect said("head CT") == "head C T"
  expect said("Oak Cr") == "Oak C R"
  expect said("Oak Grove Rd") == "Oak Grove Road"
  expect said("Ft Hill Rd, 20 ft fall") == "Fort Hill Road, two zero F T fall"
}

test "the number before a street is the house's" {
  expect said("12 Oak St") == "number one two, Oak Street"
  expect said("fall 12b N Oak St") == "fall, number one two B, North Oak Street"
  expect said("No. 12, St Ninians Rd") == "number one two, Saint Ninians Road"
  expect said("#12 OAK CT") == "number one two, Oak Court"
  expect said("1200 Hwy 9") == "number one two zero zero, Highway nine"
  expect said("12 Oak St Ninians") == "number one two, Oak Street, Ninians"
  expect said("12E Oak St") == "number one two E, Oak Street"
}

test "a house number never runs into a unit's" {
  for message in [
    "4/12 Oak St", "#4 12 Oak St", "#4, 12 Oak St", "Unit 4/12 Oak St", "U4 12 Oak St",
  ] {
    expect said(message) == "unit four, number one two, Oak Street"
  }

  for message in ["12 Oak St #4", "12 Oak St, #4", "12 Oak St 4", "12 Oak St unit 4"] {
    expect said(message) == "number one two, Oak Street, unit four"
  }

  expect said("12 Oak St 4B, fall") == "number one two, Oak Street, unit four B, fall"
  expect said("Flat 2/1 14 Oak St") == "flat two slash one, number one four, Oak Street"
  expect said("4 12 Oak St") == "four, number one two, Oak Street"
}

test "a house number never runs into the street's" {
  expect said("40 2nd St") == "number four zero, on second Street"
  expect said("4 12 St") == "number four, on one two Street"
  expect said("12 Seven Sisters Rd") == "number one two, on Seven Sisters Road"
}

test "a number that could be something else isn't named" {
  expect said("4-12 Oak St") == "four dash one two, Oak Street"
  expect said("12 1/2 Oak St") == "number one two, then one slash two, Oak Street"
  expect said("45M Oak St") == "four five M, Oak Street"
  expect said("P1 Oak St") == "P one, Oak Street"
  expect said("2 cars Oak St") == "two cars Oak Street"
  expect said("code 3 Oak St") == "code three, Oak Street"
  expect said("9 Oak St 45 yo") == "number nine, Oak Street, four five Y O"
  expect said("9 Oak St 2000") == "number nine, Oak Street, two zero zero zero"
}

test "to between two numbers isn't heard as two" {
  expect said("12 to 14 Oak St") == "one two up to, number one four, Oak Street"
}

test "a slash between two streets is a crossing" {
  expect said("Oak Rd/Elm Ave") == "Oak Road and Elm Avenue"
}

test "a unit that's described doesn't take the house's number" {
  expect said("ground fl 12 Oak St") == "ground floor, number one two, Oak Street"
  expect said("rear apt 4 12 Oak St") == "rear apartment four, number one two, Oak Street"
  expect said("parking lot a man down") == "parking lot a man down"
}

test "ten and the teens are numbers too" {
  expect said("20 Eleventh Ave") == "number two zero, on Eleventh Avenue"
  expect said("Apt 4 Tenth St") == "apartment four, then Tenth Street"
  expect said("Apt twelve 4 Broadway") == "apartment twelve, then four Broadway"
  expect said_with(["Thousand Oaks Blvd"], "12 Thousand Oaks Blvd")
    == "number one two, on Thousand Oaks Boulevard"
}

test "both letters of a bearing are said in full" {
  expect said("S.E. of Elm St") == "South East of Elm Street"
}

test "a unit's letter stays in front of its number" {
  expect said("G01/12 Oak St") == "unit G zero one, number one two, Oak Street"
}

test "a letter or two that end a number are read as letters, in any case" {
  expect said("SE1 7EA") == "S E one, then seven E A"
  expect said("12a Broadway") == "one two A Broadway"
  expect said("fall 12at rear") == "fall one two at rear"
}

test "clinical shorthand isn't taken for a part of an address" {
  expect said("chest pain, ST elevation") == "chest pain, S T elevation"
  expect said("pt's Dr on scene") == "P T S D R on scene"
  expect said("BP 120/80, Oak St") == "B P one two zero slash eight zero, Oak Street"
}

test "a vital sign that's already described doesn't take the house's number" {
  expect said("no pulse 12 Oak St") == "no pulse, number one two, Oak Street"
  expect said("low BP 4/12 Oak St") == "low B P, unit four, number one two, Oak Street"
}

test "clinical initials are read as letters before an unlisted street, as they are anywhere" {
  initials = each("CVA", "DOA", "EMS", "COPD", "TIA", "UTI", "AED", "ALOC")
  expect said("{initials} Birch Rd") == "{as_letters(initials)} Birch Road"
  expect said("12 {each("Pea Ridge", "PEA RIDGE")} RD") == "number one two, Pea Ridge Road"
}

test "FL before a ZIP code isn't a floor" {
  expect said("12 Church St, Miami, FL 33101")
    == "number one two, Church Street, Miami, F L three three one zero one"
  expect said("12 Church St FL 3") == "number one two, Church Street, floor three"
}
