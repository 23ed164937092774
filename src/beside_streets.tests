// Checks that the shorthand which is typed beside a street doesn't change the address.
import ./sample { said_with, split_town }

fn said(message: Str) -> Text { said_with(split_town, message) }

const either_willow = "Willow Drive, spelled W I L L O W, in Northside or Southside"
const south_willow = "Willow Drive South, spelled W I L L O W, in Southside"

test "two letters around a slash aren't compass points" {
  expect said("12 Willow Dr s/p fall") == "number one two, {either_willow}, S slash P fall"
  expect said("12 WILLOW DR N/V") == "number one two, {either_willow}, N slash V"
  expect said("Willow Dr S/B at Elm St") == "{either_willow}, S slash B at Elm Street"
  expect said("o/s Willow Dr") == "O slash S {either_willow}"
  expect said("Hwy 9 n/o Elm St") == "Highway nine, N slash O Elm Street"
  expect said("Oak Rd s/o Elm St") == "Oak Road, S slash O Elm Street"
}

test "letters against a number after a street aren't a compass point" {
  expect said("12 Willow Dr S4") == "number one two, {either_willow}, S four"
  expect said("12 Willow Dr SE1 7PB") == "number one two, {either_willow}, S E one, then seven P B"
}

test "a compass point before of isn't the street's" {
  expect said("Willow Dr S of Elm St") == "{either_willow}, South of Elm Street"
}

test "a compass point that belongs to nothing else is the street's" {
  expect said("Willow Dr S") == south_willow
  expect said("Willow Dr S/Elm St") == "{south_willow}, and Elm Street"
  expect said("12 Willow Dr S 4") == "number one two, {south_willow}, unit four"
  expect said("W42nd St") == "West forty second Street"
}
