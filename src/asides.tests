import ./sample { said_with }

const town: [Str] = [
  "Main St,Northside", "Maine Ave,Docks", "Oak St,Docks", "High St,Eastfield", "High St,West End",
]

test "a street that sounds like another is spelled out, and followed by its district" {
  expect said_with(town, "12 Main St Apt 4")
    == "number one two, Main Street, spelled M A I N, in Northside, apartment four"
  expect said_with(town, "MAINE AVE & OAK ST")
    == "Maine Avenue, spelled M A I N E, in Docks, and Oak Street"
  expect said_with(town, "9 Maine") == "number nine, Maine, spelled M A I N E, in Docks"
}

test "a street that sounds like no other is only said" {
  expect said_with(town, "Oak St") == "Oak Street"
  expect said_with(["Oak St,Docks", "OAK STREET,DOCKS", "N Oak St,Docks"], "Oak St") == "Oak Street"
}

test "the same name with another type could be mistaken" {
  expect said_with(["Oak St,Docks", "Oak Ave,Hill"], "Oak Ave")
    == "Oak Avenue, spelled O A K, in Hill"
}

test "a street in several districts gets them all, unless one was typed" {
  expect said_with(town, "High St") == "High Street, spelled H I G H, in Eastfield or West End"
  expect said_with(town, "High St, West End") == "High Street, spelled H I G H, West End"
  expect said_with(town, "High St Eastfield Rd")
    == "High Street, spelled H I G H, in Eastfield or West End, Eastfield Road"
}

test "a unit's number isn't taken for a district that has the same one" {
  expect said_with(["Main St,4", "Maine St,5"], "12 Main St 4")
    == "number one two, Main Street, spelled M A I N, in four, unit four"
}

test "titles, letters and numbers aren't spelled" {
  rows: [Str] = [
    "St Anne's Rd,Hill", "St Anns Rd,Docks", "B St,Hill", "D St,Docks", "4th St,Hill",
    "Forth St,Docks",
  ]
  expect said_with(rows, "St Annes Rd") == "Saint Annes Road, spelled A N N E S, in Hill"
  expect said_with(rows, "B St") == "B Street, in Hill"
  expect said_with(rows, "12 4th St") == "number one two, on fourth Street, in Hill"
}

test "each word of a name is spelled, and each word of a district is said" {
  rows: [Str] = ["Pine Hurst Rd,Hill & Dale", "Pinehurst Rd,Docks"]
  expect said_with(rows, "Pine Hurst Rd")
    == "Pine Hurst Road, spelled P I N E, H U R S T, in Hill and Dale"
}

test "a district is made speakable too, and its number is kept from the message's" {
  rows: [Str] = ["Beach Rd,Zone 12", "Beech Rd,ST KILDA", "Peach Rd,SW1"]
  expect said_with(rows, "Beach Rd 4")
    == "Beach Road, spelled B E A C H, in Zone one two, then four"
  expect said_with(rows, "Beech Rd") == "Beech Road, spelled B E E C H, in Saint Kilda"
  expect said_with(rows, "Peach Rd") == "Peach Road, spelled P E A C H, in S W one"
}

test "an unlisted street that sounds like a listed one is spelled, and gets no district" {
  expect said_with(town, "7 Mayne St")
    == "number seven, Mayne Street, spelled M A Y N E, district unknown"
  expect said_with(town, "smoke Oak Rd NB")
    == "smoke Oak Road northbound, spelled O A K, district unknown"
  expect said_with(town, "Old Main St") == "Old Main Street, spelled M A I N, district unknown"
  expect said_with(town, "Willow Rd") == "Willow Road"
}

test "an unlisted street may be a sound longer than any that's listed" {
  expect said_with(["Oak St"], "Oaks Rd") == "Oaks Road, spelled O A K S, district unknown"
}

test "Twenty First St isn't First St" {
  rows: [Str] = ["1st St,Docks", "1st Ave,Uptown", "21st St,Hill", "21st Ave,Uptown"]
  expect said_with(rows, "Twenty First St") == "Twenty First Street, in Hill"
  expect said_with(rows, "12 twenty-first st") == "number one two, on twenty first Street, in Hill"
}

test "a street could be mistaken whichever part of it is taken for its type" {
  expect said_with(["Kings Way,Hill", "Kingsway,Docks"], "Kingsway")
    == "Kingsway, spelled K I N G S W A Y, in Docks"
  expect said_with(["Oak St,Hill", "Oak Row,Docks"], "Oak St")
    == "Oak Street, spelled O A K, in Hill"
  expect said_with(["Ave B,Hill", "B St,Docks"], "Ave B") == "Avenue B, in Hill"
}

test "a place that's named after a district isn't that district" {
  expect said_with(town, "High St, Eastfield Hospital")
    == "High Street, spelled H I G H, in Eastfield or West End, Eastfield Hospital"
}

test "districts are only left out when one of them was typed, and is all of its phrase" {
  typed = "High St{each(" ", ", ", " in ")}{each("Eastfield", "West End")}"
  for rest in ["", ", fall", ". Fall", " chest pain", " Apt 4", " 2 pts", " near the school"] {
    expect not said_with(town, "{typed}{rest}").contains("Eastfield or West End")
  }

  for rest in [
    " Hosp", " Medical Centre", " school", " Mall", " bound", " Heights", "-Docks line",
  ] {
    expect said_with(town, "{typed}{rest}").contains("in Eastfield or West End")
  }
}

test "the numbers in a district's name don't run together" {
  rows: [Str] = ["Beach Rd,Zone 1-2", "Beech Rd,Zone 12", "Peach Rd,N.E."]
  expect said_with(rows, "Beach Rd") == "Beach Road, spelled B E A C H, in Zone one dash two"
  expect said_with(rows, "Peach Rd") == "Peach Road, spelled P E A C H, in North East"
}

test "a plain word after a street isn't taken for its district" {
  rows: [Str] = [
    "High St,Central", "High St,North", "High St,West", "Church St,West", "Canal St,Docks",
    "Canal St,Eastfield",
  ]
  high = "High Street, spelled H I G H"
  all = "{high}, in Central or North or West"
  expect said_with(rows, each("12 High St, central chest pain", "12 HIGH ST, CENTRAL CHEST PAIN"))
    == "number one two, {all}, central chest pain"
  expect said_with(rows, "High St north of Church St") == "{all}, North of Church Street"
  expect said_with(rows, "12 High St Central chest pain")
    == "number one two, {all}, Central chest pain"
  expect said_with(rows, "12 High St, Central") == "number one two, {high}, Central"
  expect said_with(rows, "12 High St Central, chest pain")
    == "number one two, {high}, Central, chest pain"
  expect said_with(rows, "12 Canal St Eastfield chest pain")
    == "number one two, Canal Street, spelled C A N A L, Eastfield chest pain"
}

test "a district that's a plain word only counts as typed where its phrase ends" {
  district =
    each("Central", "North", "south", "EAST", "West", "Northeast", "NW", "South West", "North-East")
  rows = ["High St,{district}", "High St,Docks"]
  town_rows = rows.map(row => row[..])
  for typed in ["12 High St, {district}", "12 High St in {district.lower_ascii()}"] {
    for (rest, is_typed) in [
      ("", true),
      (".", true),
      (", chest pain", true),
      (". Chest pain", true),
      (" chest pain", false),
      (" of Elm St", false),
      (" at Elm St", false),
      (" Apt 4", false),
      (" 2 pts", false),
      (" - fall", false),
      ("; fall", false),
      ("/rear", false),
      (" & rear", false),
      (" (rear)", false),
    ] {
      message = "{typed}{rest}"
      expect (message, said_with(town_rows, message).contains(" or Docks"))
        == (message, not is_typed)
    }
  }
}

test "a district that only starts or ends with a plain word counts as any other does" {
  district = each("North End", "Central Park", "Upper West", "North Central")
  expect not said_with(["High St,{district}", "High St,Docks"], "12 High St, {district} chest pain")
    .contains("Docks")
}

test "the full stop of an abbreviated bearing doesn't make it a district" {
  expect said_with(["High St,NE", "High St,Docks"], "High St, NE. of Elm St")
    == "High Street, spelled H I G H, in Northeast or Docks, Northeast of Elm Street"
}

test "a district that ends in a letter or Ct isn't renamed" {
  rows: [Str] = [
    "Main St,Zone E",
    "Maine St,Zone D",
    "Oak St,Ward S",
    "Oak Ave,Hartford CT",
    "Ash St,N Docks",
    "Ashe St,St Albans",
  ]
  for (message, speech) in [
    ("12 Main St", "Main Street, spelled M A I N, in Zone E"),
    ("12 Maine St", "Maine Street, spelled M A I N E, in Zone D"),
    ("12 Oak St", "Oak Street, spelled O A K, in Ward S"),
    ("12 Oak Ave", "Oak Avenue, spelled O A K, in Hartford C T"),
    ("12 Ash St", "Ash Street, spelled A S H, in North Docks"),
    ("12 Ashe St", "Ashe Street, spelled A S H E, in Saint Albans"),
    ("12 Main St, Zone E", "Main Street, spelled M A I N, Zone E"),
  ] {
    expect said_with(rows, message) == "number one two, {speech}"
  }
}

fn district_heard(district: Str) -> Text {
  said_with(["B St,{district}", "D St,Docks"], "B St").trim_prefix("B Street, in ")
}

test "whichever letter ends a district is heard as that letter, and so is Ct" {
  (front, spoken) = each(
    ("", ""),
    ("Zone ", "Zone "),
    ("Zone-", "Zone "),
    ("Hartford, ", "Hartford "),
    ("Ward 4 ", "Ward four "),
    ("Ward 4", "Ward four "),
    ("N Docks ", "North Docks "),
    ("St Kilda ", "Saint Kilda "),
    ("Oak Rd ", "Oak Road "),
    ("Zone N ", "Zone N "),
  )
  for ending in "A B C D E F G H I J K L M N O P Q R S T U V W X Y Z CT".words() {
    letters = ending.char_list().map(letter => "{letter}").join(" ")
    for typed in [ending, ending.lower_ascii(), "{ending}."] {
      expect district_heard("{front}{typed}") == "{spoken}{letters}"
    }
  }
}

test "a compass point of two letters that ends a district is still said in full" {
  expect district_heard("Docks NE") == "Docks Northeast"
  expect district_heard("Docks N.E.") == "Docks North East"
}
