// Streets with a number in their name, which a word such as Mile or Hwy would otherwise claim.
import ./announce { announce }
import ./sample { as_letters, directory_of, quoted, said_with }

const town: [Text] = [
  "Hwy 9 Frontage Rd,Northside",
  "Frontage Rd,Docks",
  "Frontage Ct,Old Town",
  "Mile 2 Rd,Docks",
  "Mile 2 Rd,Old Town",
  "Old 2 Rd,Docks",
  "Old 2 Rd,Old Town",
  "High St,Docks",
  "High St,Northside",
]

fn said(message: Str) -> Text { said_with(town, message) }

test "a number in a name doesn't hide the street" {
  mile = "Mile two Road, spelled M I L E, in Docks or Old Town"
  expect said("12 Hwy 9 Frontage Rd") == "number one two, Highway nine Frontage Road"
  expect said("High St & Hwy 9 Frontage Rd")
    == "High Street, spelled H I G H, in Northside, and Highway nine Frontage Road"
  expect said("12 Mile 2 Rd") == "number one two, {mile}"
  expect said("12 Mile 2 Rd Apt 4") == "number one two, {mile}, apartment four"
  expect said("12 Old 2 Rd") == "number one two, Old two Road, spelled O L D, in Docks or Old Town"
  expect said("12 Frontage Rd")
    == "number one two, Frontage Road, spelled F R O N T A G E, in Docks"
  expect said("MVA Hwy 9 mile 2") == "M V A Highway nine, mile two"
}

// Each of these would name the number after it, if it weren't in a street's name.
const claiming_words: [Str] = [
  "Mile", "Station", "Gate", "Exit", "Zone", "Box", "Pulse", "Lot", "Unit", "Level", "Flat",
  "Highway", "Route", "Interstate",
]

// The word goes in place of the *.
const shapes: [Str] = ["* 2 Rd", "* 2B Rd", "N * 2 Rd", "Big * 2 Ave W", "* 2 Spur", "Big * 2"]

// The street goes in place of the *.
const settings: [Str] = [
  "*", "12 *", "4/12 * Apt 4", "12B * 4", "fall at *, rear", "High St & *", "* at High St",
  "Hwy 9 at * exit 4",
]

fn said_in_two_districts(name: Str, message: Str) -> Text {
  rows: [Text] = ["{quoted(name)},Northside", "{quoted(name)},Uptown"]
  announce(message, directory_of(rows + ["High St", "High St,Uptown"])).text()
}

test "a name is heard the same, whatever word comes before its number" {
  word = each(claiming_words)
  for shape in shapes {
    for setting in settings {
      plain = shape.replace("*", "Quux")
      expected = said_in_two_districts(plain, setting.replace("*", plain))
        .replace("Quux", word)
        .replace(as_letters("Quux"), as_letters(word))
      name = shape.replace("*", word)
      message = setting.replace("*", name)
      expect (message, said_in_two_districts(name, message)) == (message, expected)
    }
  }
}

test "a number keeps its label where the rest of the listed name isn't typed" {
  word = each(claiming_words)
  for setting in [
    "MVA *", "Hwy 9 *", "45M *", "12 High St *", "* High St", "12 Old * Rd", "12 * Ave", "*5 Rd",
  ] {
    message = setting.replace("*", "{word} 2")
    expect (message, said_in_two_districts("{word} 2 Rd", message))
      == (message, said_in_two_districts("Quux Rd", message))
  }
}

test "a highway in a street's name is said as one" {
  for (name, speech) in [
    ("I-95 Service Rd", "Interstate nine five Service Road"),
    ("US 101 Frontage Rd", "U S Highway one zero one Frontage Road"),
    ("US Hwy 1 Byp", "U S Highway one Bypass"),
    ("CR 12 Spur", "County Road one two Spur"),
  ] {
    expect said_with([name], "12 {name}") == "number one two, {speech}"
  }
}

test "a listed name that's no more than a highway has its house, but no district" {
  for (name, speech) in [
    ("Hwy 9", "Highway nine"),
    ("Rte 9W", "Route nine W"),
    ("Hwy 9 N", "Highway nine North"),
    ("N Hwy 9", "North Highway nine"),
    ("Old State Route 9", "Old State Route nine"),
  ] {
    expect said_in_two_districts(name, "12 {name}") == "number one two, {speech}"
  }
}

test "a listed name can't start inside a unit's phrase" {
  rows: [Text] = ["U St", "U St,Uptown", "Floor Rd", "Floor Rd,Uptown", "2 Rd", "2 Rd,Uptown"]
  message = each("Apt U St Johns Rd", "2nd Floor Rd", "Mile 2 Rd")
  expect said_with(rows, message) == said_with([], message)
}

test "two letters that a mark joins in a name aren't its compass points" {
  for (name, speech) in [
    ("E-W Hwy", "E W Highway"),
    ("Elm W-W", "Elm W W, spelled E L M"),
    ("Elm A-N", "Elm A N, spelled E L M"),
    ("Elm&N-W", "Elm and N W, spelled E L M"),
    ("Elm-N-W, N", "Elm N W North, spelled E L M"),
    ("N W&M Rd", "North W and M Road"),
  ] {
    expect said_in_two_districts(name, "12 {name}")
      == "number one two, {speech}, in Northside or Uptown"
  }
}

test "a listed name keeps its compass point however many words and marks it has" {
  name = "2/2 & Elm & Oak & Gate W"
  expect said_in_two_districts(name, "12 {name}").ends_with("G A T E, in Northside or Uptown")
}

test "a street whose type is Hwy doesn't take the number after it" {
  expect said_with(["Old Hwy"], "9 Old Hwy 4") == "number nine, Old Highway, four"
}

const pieces: [Str] = [
  "Oak", "Gen", "Mile", "Lot", "Apt", "Top", "Floor", "Fl", "Gate", "No", "Hwy", "Rte", "US", "I",
  "County", "Rd", "Ave", "St", "Ext", "A", "B", "W", "N", "2", "9", "9W", "2nd", "12th", "33101",
]

const gaps: [Str] = [
  " ", " ", " ", " ", ". ", ", ", " - ", "-", ".", "/", " / ", " & ", "&", " #", " (", ") ", " '",
  ":", "½ ", "+",
]

type Piece = Int where 0 <= it < pieces.size
type Gap = Int where 0 <= it < gaps.size

// No highway has Elm in its name.
test "a street that's typed after a house just as it's listed is found, whatever is in its name" (
  before: List<(Piece, Gap)>,
  after: List<(Gap, Piece)>,
) {
  front = before.last_items(3).map(((piece, gap)) => "{pieces[piece]}{gaps[gap]}").join("")
  back = after.first_items(3).map(((gap, piece)) => "{gaps[gap]}{pieces[piece]}").join("")
  for name in ["{front}Elm{back}", "{front}Elm Rd", "Elm{back} Rd"] {
    speech = said_in_two_districts(name, "12 {name}")
    is_found = speech.starts_with("number one two, ") and speech.ends_with("in Northside or Uptown")
    expect (name, speech, is_found) == (name, speech, true)
  }
}
