// Checks that the crew is only sent to a unit or a house that was typed as one.
import ./sample { said_with }

const town: [Text] = ["Church St,Old Town", "Main St,Northside", "Maine St,Docks"]

fn said(message: Str) -> Text { said_with(town, message) }

const house = "number one two, Church Street"

test "a slash that divides a message makes no unit" {
  expect said("P1 / 12 Church St") == "P one, {house}"
  expect said("Cat 1 / 12 Church St") == "Cat one, {house}"
  expect said("45M/ 12 Church St") == "four five M, {house}"
  expect said("M4 / P1 / 12 Church St") == "M four slash P one, {house}"
  expect said("4 /12 Church St") == "four, {house}"
  expect said("14:30{each(" / ", "/")}12 Church St") == "one four colon three zero, {house}"
  expect said("555-1234/12 Church St") == "five five five dash one two three four, {house}"
  expect said("chest pain / 12 Church St") == "chest pain, {house}"
}

test "a slash that divides a message makes no fraction of the numbers before it" {
  expect said("P1 45M / 12 Church St") == "P one, then four five M, {house}"
  expect said("Cat 1 45 / 12 Church St") == "Cat one, then four five, {house}"
  expect said("P1 2 / 5 Church St") == "P one, then two, number five, Church Street"
}

test "a slash between a unit and its house still marks them" {
  expect said("4/12 Church St") == "unit four, {house}"
  expect said("G01/12 Church St") == "unit G zero one, {house}"
  expect said("P1/12 Church St") == "unit P one, {house}"
  expect said("Apt 4 / 12 Church St") == "apartment four, {house}"
  expect said("P1 / 4/12 Church St") == "P one slash, unit four, {house}"
}

test "a fraction or a blood pressure keeps its slash, with or without spaces" {
  slash = each("/", " / ", " /", "/ ")
  expect said("12 1{slash}2 Church St") == "number one two, then one slash two, Church Street"
  expect said("Apt 3 1{slash}2 Church St") == "apartment three, then one slash two, Church Street"
  pause = if slash.starts_with(" ") { "," } else { "" }
  expect said("BP 120{slash}80 Church St")
    == "B P one two zero{pause} slash eight zero, Church Street"
  expect said("HR 120{slash}12 Church St") == "H R one two zero{pause} slash one two, Church Street"
}

// Any of these may be the part of a message that comes before its address.
const parts: [Str] = [
  "4", "4B", "45", "P1", "G01", "M4", "Cat 1", "45M", "45 yom", "14:30", "555-1234", "1.5",
  "SE1 7PB", "2nd", "#4", "Apt 4", "code 3", "Hwy 9", "BP 120/80", "chest pain", "Elm Rd",
]

type Part = Int where 0 <= it < parts.size

const addresses: [Str] = [
  "12 Church St", "12B Main St", "107 Oak Rd Apt 4", "40 2nd St", "12 Main", "#12 Church St",
  "12 1/2 Church St",
]

test "a slash with a space beside it is read as a space before a house, whatever it follows" (
  earlier: List<Part>,
  last: Part,
) {
  before = (earlier + [last]).map(part => parts[part]).join(" ")
  for address in addresses {
    // With only a space, the #12 of "Elm Rd #12 Church St" would be a unit on Elm Rd.
    is_sign_dropped = parts[last] is "Elm Rd" | "Hwy 9"
    spaced = "{before} {if is_sign_dropped { address.trim_prefix("#") } else { address }}"
    for slash in [" / ", " /", "/ "] {
      message = "{before}{slash}{address}"
      expect (message, said(message)) == (message, said(spaced))
    }
  }
}

test "a slash after the end of a longer number is read as a space" (first: u8, second: u8) {
  for mark in ":-.".chars {
    for before in ["{first}{mark}{second}", "Cat 1 {first}{mark}{second}B"] {
      for address in addresses[..5] {
        message = "{before}/{address}"
        expect (message, said(message)) == (message, said("{before} {address}"))
      }
    }
  }
}

test "the number before a unit's isn't taken for the house's" {
  expect said("P1 4/12 Church St") == "P one, unit four, {house}"
  expect said("14:30 4/12 Church St") == "one four colon three zero, unit four, {house}"

  // The 1 may be a house's, so none of these is named.
  expect said("Cat 1 4/12 Church St") == "Cat one, then four slash one two, Church Street"
}

test "whatever comes before a unit and its house, no other number is called the house's" (
  before: List<Part>,
  unit: u8,
  number: u8,
) {
  opening = before.map(part => parts[part]).join(" ")
  address = "{10 + Int(number)} Church St"  // With one digit, it may end a fraction.
  for letter in ["", "B"] {
    message = "{opening} {unit}{letter}/{address}"
    speech = said(message)
    houses = said(opening).count("number") + speech.count(said(address))
    expect (message, speech.count("number")) == (message, houses)
  }
}

test "an age such as 80s is no house or unit" {
  expect said("F 80s Church St") == "F eight zero S, Church Street"
  expect said("MALE IN 40S CHURCH ST") == "male in four zero S, Church Street"
  expect said("12 Church St 80s") == "{house}, eight zero S"
  expect said("12S Church St") == "number one two S, Church Street"
  expect said("12 Church St Apt 20S") == "{house}, apartment two zero S"
}

// The _ is where a number goes.
const number_places: [Str] = [
  "_ Church St",
  "fall _, Church St",
  "_ respond Main St",
  "_ / 12 Church St",
  "4/_ Church St",
  "#_ Church St",
  "12 Church St _",
  "12 Church St _, fall",
  "12 Church St Apt _",
  "12 Church St #_",
]

test "20s to 90s are read as 80M is, and any other number with an S as 12B is, wherever they are" {
  place = each(number_places)
  for number in 0..=200 {
    is_age = [20, 30, 40, 50, 60, 70, 80, 90].has(number)
    model = "{number}{if is_age { "M" } else { "B" }}"
    expected = said(place.replace("_", model)).replace(said(model), said("{number}S"))
    for message in [place.replace("_", "{number}s"), place.replace("_", "{number}S")] {
      expect (message, said(message)) == (message, expected)
    }
  }
}
