// Checks that the crew is only sent to a unit or a house that was typed as one.
import ./sample { said_with }

const town: [Str] = ["Church St,Old Town", "Main St,Northside", "Maine St,Docks"]

fn said(message: Str) -> Text { said_with(town, message) }

const house = "number one two, Church Street"

test "a slash that divides a message makes no unit" {
  expect said("P1 / 12 Church St") == "P one, {house}"
  expect said("Cat 1 / 12 Church St") == "Cat one, {house}"
  expect said("45M/ 12 Church St") == "four five M, {house}"
  expect said("M4 / P1 / 12 Church St") == "M four slash P one, {house}"
  expect said("4 /12 Church St") == "four, {house}"
  expect said("14:30{each(" / ", "/")}12 Church St") == "one four colon three zero, {house}"
  expect said("555-1234/12 Church St") == "five five five dash one two three four, {house}"
}

test "a slash between a unit and its house still marks them" {
  expect said("4/12 Church St") == "unit four, {house}"
  expect said("G01/12 Church St") == "unit G zero one, {house}"
  expect said("P1/12 Church St") == "unit P one, {house}"
  expect said("Apt 4 / 12 Church St") == "apartment four, {house}"
  expect said("P1 / 4/12 Church St") == "P one slash, unit four, {house}"
}

test "a fraction or a blood pressure keeps its slash, with or without spaces" {
  slash = each("/", " / ", " /", "/ ")
  expect said("12 1{slash}2 Church St") == "number one two, then one slash two, Church Street"
  expect said("Apt 3 1{slash}2 Church St") == "apartment three, then one slash two, Church Street"
  pause = if slash.starts_with(" ") { "," } else { "" }
  expect said("BP 120{slash}80 Church St")
    == "B P one two zero{pause} slash eight zero, Church Street"
}
