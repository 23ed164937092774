import ./sample { as_letters, quoted, said_with }

test "a district is made speakable too, and its number is kept from the message's" {
  rows: [Text] = ["Beach Rd,Zone 12", "Beech Rd,ST KILDA", "Peach Rd,SW1"]
  expect said_with(rows, "Beach Rd 4")
    == "Beach Road, spelled B E A C H, in Zone one two, then four"
  expect said_with(rows, "Beech Rd") == "Beech Road, spelled B E E C H, in Saint Kilda"
  expect said_with(rows, "Peach Rd") == "Peach Road, spelled P E A C H, in S W one"
}

test "the numbers in a district's name don't run together" {
  rows: [Text] = ["Beach Rd,Zone 1-2", "Beech Rd,Zone 12", "Peach Rd,N.E."]
  expect said_with(rows, "Beach Rd") == "Beach Road, spelled B E A C H, in Zone one dash two"
  expect said_with(rows, "Peach Rd") == "Peach Road, spelled P E A C H, in North East"
}

test "a district that ends in a letter or Ct isn't renamed" {
  rows: [Text] = [
    "Main St,Zone E",
    "Maine St,Zone D",
    "Oak St,Ward S",
    "Oak Ave,Hartford CT",
    "Ash St,N Docks",
    "Ashe St,St Albans",
  ]
  for (message, speech) in [
    ("12 Main St", "Main Street, spelled M A I N, in Zone E"),
    ("12 Maine St", "Maine Street, spelled M A I N E, in Zone D"),
    ("12 Oak St", "Oak Street, spelled O A K, in Ward S"),
    ("12 Oak Ave", "Oak Avenue, spelled O A K, in Hartford C T"),
    ("12 Ash St", "Ash Street, spelled A S H, in North Docks"),
    ("12 Ashe St", "Ashe Street, spelled A S H E, in Saint Albans"),
    ("12 Main St, Zone E", "Main Street, spelled M A I N, Zone E"),
  ] {
    expect said_with(rows, message) == "number one two, {speech}"
  }
}

fn district_heard(district: Str) -> Text {
  said_with(["B St,{quoted(district)}", "D St,Docks"], "B St").trim_prefix("B Street, in ")
}

test "whichever letter ends a district is heard as that letter, and so is Ct" {
  (front, spoken) = each(
    ("", ""),
    ("Zone ", "Zone "),
    ("Zone-", "Zone "),
    ("Hartford, ", "Hartford "),
    ("Ward 4 ", "Ward four "),
    ("Ward 4", "Ward four "),
    ("N Docks ", "North Docks "),
    ("St Kilda ", "Saint Kilda "),
    ("Oak Rd ", "Oak Road "),
    ("Zone N ", "Zone N "),
  )
  for ending in "A B C D E F G H I J K L M N O P Q R S T U V W X Y Z CT".words() {
    for typed in [ending, ending.lower_ascii(), "{ending}."] {
      expect district_heard("{front}{typed}") == "{spoken}{as_letters(ending)}"
    }
  }
}

test "a compass point of two letters that ends a district is still said in full" {
  expect district_heard("Docks NE") == "Docks Northeast"
  expect district_heard("Docks N.E.") == "Docks North East"
}
