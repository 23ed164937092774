import ./sample { high, said_with }

const town: [Text] = ["High St,Eastfield", "High St,West End"]

test "a unit's number isn't taken for a district that has the same one" {
  expect said_with(["Main St,4", "Maine St,5"], "12 Main St 4")
    == "number one two, Main Street, spelled M A I N, in four, unit four"
}

test "a place that's named after a district isn't that district" {
  expect said_with(town, "High St, Eastfield Hospital")
    == "High Street, spelled H I G H, in Eastfield or West End, Eastfield Hospital"
}

test "districts are only left out when one of them was typed, and is all of its phrase" {
  typed = "High St{each(" ", ", ", " in ")}{each("Eastfield", "West End")}"
  for rest in ["", ", fall", ". Fall", " chest pain", " Apt 4", " 2 pts", " near the school"] {
    expect not said_with(town, "{typed}{rest}").contains("Eastfield or West End")
  }

  for rest in [
    " Hosp", " Medical Centre", " school", " Mall", " bound", " Heights", "-Docks line",
  ] {
    expect said_with(town, "{typed}{rest}").contains("in Eastfield or West End")
  }
}

test "a plain word after a street isn't taken for its district" {
  rows: [Text] = [
    "High St,Central", "High St,North", "High St,West", "Church St,West", "Canal St,Docks",
    "Canal St,Eastfield",
  ]
  all = "{high}, in Central or North or West"
  expect said_with(rows, each("12 High St, central chest pain", "12 HIGH ST, CENTRAL CHEST PAIN"))
    == "number one two, {all}, central chest pain"
  expect said_with(rows, "High St north of Church St") == "{all}, North of Church Street"
  expect said_with(rows, "12 High St Central chest pain")
    == "number one two, {all}, Central chest pain"
  expect said_with(rows, "12 High St, Central") == "number one two, {high}, Central"
  expect said_with(rows, "12 High St Central, chest pain")
    == "number one two, {high}, Central, chest pain"
  expect said_with(rows, "12 Canal St Eastfield chest pain")
    == "number one two, Canal Street, spelled C A N A L, Eastfield chest pain"
}

test "a district that's a plain word only counts as typed where its phrase ends" {
  district =
    each("Central", "North", "south", "EAST", "West", "Northeast", "NW", "South West", "North-East")
  rows: [Text] = ["High St,{district}", "High St,Docks"]
  for typed in ["12 High St, {district}", "12 High St in {district.lower_ascii()}"] {
    for (rest, is_typed) in [
      ("", true),
      (".", true),
      (", chest pain", true),
      (". Chest pain", true),
      (" chest pain", false),
      (" of Elm St", false),
      (" at Elm St", false),
      (" Apt 4", false),
      (" 2 pts", false),
      (" - fall", false),
      ("; fall", false),
      ("/rear", false),
      (" & rear", false),
      (" (rear)", false),
    ] {
      message = "{typed}{rest}"
      expect (message, said_with(rows, message).contains(" or Docks")) == (message, not is_typed)
    }
  }
}

test "a district that only starts or ends with a plain word counts as any other does" {
  district = each("North End", "Central Park", "Upper West", "North Central")
  expect not said_with(["High St,{district}", "High St,Docks"], "12 High St, {district} chest pain")
    .contains("Docks")
}

test "the full stop of an abbreviated bearing doesn't make it a district" {
  expect said_with(["High St,NE", "High St,Docks"], "High St, NE. of Elm St")
    == "High Street, spelled H I G H, in Northeast or Docks, Northeast of Elm Street"
}
