// Checks that the shorthand which is typed beside a street doesn't change the address.
import ./sample { as_letters, either_willow, main_st, said_with, split_town }

fn said(message: Str) -> Text { said_with(split_town, message) }

const south_willow = "Willow Drive South, spelled W I L L O W, in Southside"

test "two letters around a slash aren't compass points" {
  expect said("12 Willow Dr s/p fall") == "number one two, {either_willow}, S slash P fall"
  expect said("12 WILLOW DR N/V") == "number one two, {either_willow}, N slash V"
  expect said("Willow Dr S/B at Elm St") == "{either_willow}, S slash B at Elm Street"
  expect said("o/s Willow Dr") == "O slash S {either_willow}"
  expect said("Hwy 9 n/o Elm St") == "Highway nine, N slash O Elm Street"
  expect said("Oak Rd s/o Elm St") == "Oak Road, S slash O Elm Street"
}

test "letters against a number after a street aren't a compass point" {
  expect said("12 Willow Dr S4") == "number one two, {either_willow}, S four"
  expect said("12 Willow Dr SE1 7PB") == "number one two, {either_willow}, S E one, then seven P B"
}

test "a compass point before of isn't the street's" {
  expect said("Willow Dr S of Elm St") == "{either_willow}, South of Elm Street"
}

test "a compass point that belongs to nothing else is the street's" {
  expect said("Willow Dr S") == south_willow
  expect said("Willow Dr S/Elm St") == "{south_willow}, and Elm Street"
  expect said("12 Willow Dr S 4") == "number one two, {south_willow}, unit four"
  expect said("Willow Dr S gate 4") == "{south_willow}, gate four"
  expect said("W42nd St") == "West forty second Street"
}

test "a w before a pair of letters may mean with" {
  expect said("Oak Rd w c/o pain") == "Oak Road, W C slash O pain"
  expect said("Oak Rd w n/v") == "Oak Road, W N slash V"
}

test "a street whose name is a letter, or a pair of them, keeps its district" {
  rows: [Text] = [
    "Ave A,Hill", "Ave A,Docks", "B St,Hill", "D St,Docks", "L&N Dr,Hill", "L&N Ave,Docks",
  ]
  expect said_with(rows, "Ave A/B St") == "Avenue A, in Hill, slash B Street, in Hill"
  expect said_with(rows + ["B St,Docks"], "Ave A/B St")
    == "Avenue A, in Hill or Docks, slash B Street, in Hill or Docks"
  expect said_with(rows, "9 L&N Dr smoke") == "number nine, L and N Drive, in Hill, smoke"
  expect said_with(rows, "Oak Ave a/b") == "Oak Avenue A slash B"
  expect said_with(rows, "S/B St Johns Rd") == "S slash B Saint Johns Road"
}

test "a unit or a highway may be typed against its number after a street" {
  expect said("Elm St U4") == "Elm Street, unit four"
  expect said("Elm St I95") == "Elm Street, Interstate nine five"
}

// Streets that are listed with a compass point in front, behind or not at all, and unlisted ones.
const streets: [Str] = ["Willow Dr", "Ash St", "Main St", "Oak Rd", "Hwy 9"]

// The compass points, the letters that other rules look for, and one that none does.
const letters: [Str] = ["n", "S", "E", "w", "a", "I", "u", "p"]

// A street runs on into an "a" with no pause, unless it was spelled.
fn gap(street: Str, next: Str) -> Str {
  if next is "a" | "A" and not street.contains("spelled") { " " } else { ", " }
}

test "a street is said as it is alone, whichever two letters are tied beside it" {
  street = each(streets)
  alone = said(street)
  for first in letters {
    for second in letters {
      pair = "{first.upper_ascii()} slash {second.upper_ascii()}"
      expect said("{street} {first}/{second} fall") == "{alone}{gap(alone, first)}{pair} fall"
      expect said("{first}/{second} {street}") == "{pair} {alone}"
    }
  }

  for (tied, spoken) in [("N&V", "N and V"), ("s+s", "S plus S"), ("A&E", "A and E")] {
    expect said("{street} {tied}") == "{alone}{gap(alone, tied[..1])}{spoken}"
    expect said("{tied} {street}") == "{spoken} {alone}"
  }
}

test "a street is said as it is alone, whichever letters follow it against a number" {
  street = each(streets)
  code = each("n", "S", "E", "w", "NE", "se", "NB", "B", "a", "ec", "PL", "St")
  speech = said("{street} {code}4")
  expect speech.replace(" then", "").replace(",", "")
    == "{said(street)} {as_letters(code)} four".replace(",", "")
}

test "a compass point that belongs to what follows is said as it is after a comma" {
  street = each(streets)
  point = each("N", "s", "E", "w", "SE", "south", "S.E.", "north-west")
  next = each(
    " of Elm St",
    "42nd St",
    " side",
    " end",
    " entrance",
    " gate",
    " door",
    " bound",
    " wing",
    " stairwell",
    " shoulder",
  )
  rest = "{point}{next}"
  expect said("{street} {rest}") == said("{street}, {rest}")
}

test "a half that was typed is kept, whatever shorthand follows it" {
  half = each("Willow Dr S", "S Willow Dr", "Ash St N")
  expect said("{half} {each("s/p fall", "n/v", "c/o pain", "N4", "W of Elm St")}")
    .starts_with("{said(half)}, ")
}

test "a block, an age or a count isn't a house on a longer street" {
  expect said("100 blk Main St") == "one zero zero block {main_st}"
  expect said("100 block St Johns Rd") == "one zero zero block Saint Johns Road"
  expect said("45 yom Main St") == "four five Y O M {main_st}"
  expect said("2 pts Main St") == "two P T S {main_st}"
}

test "only a house number is a sign of a longer name" {
  expect said("M4 respond Main St") == "M four respond {main_st}"
  expect said("Hwy 9 smoke Main St") == "Highway nine, smoke {main_st}"
  expect said("45M CP Main St") == "four five M C P {main_st}"
  expect said("12 Spring Hill Rd")
    == "number one two, Spring Hill Road, spelled H I L L, district unknown"
  expect said("12 MLK Blvd") == "number one two, M L K Boulevard"
}

test "the letters that end a postcode aren't the start of the next street's name" {
  street = each("Main St", "Willow Dr", "Ash St N", "St Johns Rd", "Oak Rd")
  code = each("7PB", "SE1 7PB", "1AA")

  // The "at" makes the capitals stand out, as the street's small letters do.
  expect said("{code} {street}") == "{said("at {code}").trim_prefix("at ")} {said(street)}"
}

test "a listed name may have a word such as block in it" {
  rows: [Text] = ["Block Rd", "Yom Tov Ave", "Oak St"]
  expect said_with(rows, "12 Block Rd") == "number one two, Block Road"
  expect said_with(rows, "12 Yom Tov Ave") == "number one two, Yom Tov Avenue"
  expect said_with(rows, "12 Block Apt 4") == "number one two, Block, apartment four"
  expect said_with(rows, "100 block of Oak St") == "one zero zero block of Oak Street"
  expect said_with(rows, "Oak St 100 block") == "Oak Street, one zero zero block"
}

test "blk is only a block after a number" { expect said("blk veh") == "B L K V E H" }

const not_houses: [Str] = ["M4", "P1", "p-1", "45M", "82f", "14:30", "1.5", "code 3", "Apt 4"]
const other_words: [Str] = ["respond", "CP", "crew attend", "Spring"]

test "a listed street is said as it is alone, after a number that isn't a house's and any words" {
  street = each("Main St", "Hill Rd", "Willow Dr", "S Willow Dr", "Ash St N", "St Johns Rd")
  for number in not_houses {
    expect not said("{number} {street}").contains("number")
    for words in other_words {
      speech = said("{number} {words} {street}")
      expect speech.ends_with(" {said(street)}") and not speech.contains("number")
    }
  }
}

test "any street is said as it is alone, after a number and the word for what it counts" {
  street = each("Main St", "S Willow Dr", "St Johns Rd", "Oak Rd", "St Ninians Rd", "Hwy 9")
  for (word, spoken) in [
    ("blk", "block"),
    ("BLOCK", "block"),
    ("yom", "Y O M"),
    ("Yof", "Y O F"),
    ("pts", "P T S"),
    ("veh", "V E H"),
  ] {
    for number in ["2 ", "45", "12B "] {
      expect said("{number}{word} {street}") == "{said(number)} {spoken} {said(street)}"
    }
  }
}

test "a longer name after what may be a house number never gets the listed street's district" {
  house = each("12", "12B", "#12", "No12", "4/12", "12-14", "1,200", "12 1/2", "P1 12", "2 pts 12")
  expect said("{house} Spring Hill Rd").ends_with("spelled H I L L, district unknown")
  expect said("{house} Spring, Hill Rd").ends_with("spelled H I L L, in Northside")
}

const details: [Str] = [
  "ST elevation", "ST changes", "St light down", "on st parking", "pt's Dr on scene",
  "family Dr at scene", "own Dr", "patient's Dr", "BP 120/80", "bp 90/60", "GCS 15", "HR 120",
  "RR 8", "BGL 2", "sats 88", "temp 39",
]

test "a patient's details add no saint, street, house or unit, on either side of an address" {
  detail = each(details)
  for address in ["Main St", "12 Elm St", "Oak Rd"] {
    for typed in ["{detail}, {address}", "{address}, {detail}"] {
      for message in [typed, typed.upper_ascii(), typed.lower_ascii()] {
        for word in ["Saint", "Drive", "unit", "number"] {
          expect (message, word, said(message).count(word))
            == (message, word, said(address).count(word))
        }
      }
    }
  }

  speech = said("{detail} Main St")
  expect not speech.contains("number") and not speech.contains("unit")
}
