import ./announce { announce }
import ./sample { directory_of, quoted, said_with, said_with_shorthand }

const town: [Text] = [
  "Gen. Lee Ave,Fort Hill",
  "Lee Ave,Docks",
  "Leigh Ave,Old Town",
  "High St,Docks",
  "High St,Fort Hill",
  `"Martin Luther King, Jr. Blvd",Docks`,
  `"Martin Luther King, Jr. Blvd",Old Town`,
  "Wilkes - Barre Blvd,Docks",
  "Wilkes - Barre Blvd,Old Town",
  "Capt Cook Dr,Fort Hill",
  "Cook Dr,Docks",
  "Cook Ct,Old Town",
  "Park Hill Rd,Fort Hill",
  "Hill Rd,Docks",
  "Hill St,Old Town",
]

fn said(message: Str) -> Text { said_with(town, message) }

test "a mark in a name doesn't hide the street" {
  expect said("12 Gen{each(".", "")} Lee Ave") == "number one two, Gen Lee Avenue"
  expect said("Gen. Lee Ave & High St")
    == "Gen Lee Avenue and High Street, spelled H I G H, in Fort Hill"
  expect said("12 Martin Luther King{each(", Jr.", " Jr")} Blvd")
    == "number one two, Martin Luther King Junior Boulevard, spelled M A R T I N, L U T H E R, "
      + "K I N G, J U N I O R, in Docks or Old Town"
  expect said("12 Wilkes - Barre Blvd")
    == "number one two, Wilkes Barre Boulevard, spelled W I L K E S, B A R R E, in Docks or Old Town"
  expect said("12 Capt{each(".", "")} Cook Dr") == "number one two, Capt Cook Drive"
  expect said("12 Lee Ave") == "number one two, Lee Avenue, spelled L E E, in Docks"
  expect said("fall in park. Hill Rd") == "fall in park, Hill Road, spelled H I L L, in Docks"
}

const names: [Str] = [
  "Gen Lee Ave", "N Wm Penn Way", "Hill n Dale Dr", "Old 2 4 Rd", "St Johns Row W", "5th Ave",
  "Broadway",
]

const marks: [Str] = [
  " ", ". ", ", ", ",", " - ", " '", " (", ") ", " \"", "\" ", ": ", "; ", " #", " + ", "! ", "_",
  "., ", " · ",
]

type Name = Int where 0 <= it < names.size
type Mark = Int where 0 <= it < marks.size

// The street goes in place of the *.
const settings: [Str] = ["12 *", "4/12 * Apt 4", "fall at *", "* & High St", "High St at *"]

test "a street that's typed with its listed marks is heard as it is without them" (
  name: Name,
  picks: [Mark; 5],
) {
  plain = names[name]
  var marked: Text = marks[picks[0]]
  for at, word in plain.words().list() { marked.add("{word}{marks[picks[at + 1]]}") }

  // The list has it without the marks too, in a row that may come first.
  rows: [Text] = ["{plain},Fort Hill", "{quoted(marked)},Fort Hill", "{quoted(marked)},Uptown"]
  directory = directory_of(town + rows)
  for setting in settings {
    expected = announce(setting.replace("*", plain), directory).text()
    message = setting.replace("*", marked)
    expect (message, expected.contains("Fort Hill or Uptown")) == (message, true)
    expect (message, announce(message, directory).text()) == (message, expected)
  }
}

test "a full stop that the list doesn't have only joins a name straight after a house number" {
  for house in ["12", "12B", "4/12", "fall at 12", "Apt 4 12", "12-14", "12 N"] {
    expect said("{house} Park. Hill Rd") == said("{house} Park Hill Rd")
  }

  expect said("12 Park Hill. Rd") == "number one two, Park Hill, Road"

  expect said_with(["12th St"], "4 12. St Johns Rd") == said_with([], "4 12. St Johns Rd")

  unlisted = town.filter(row => not row.starts_with("Park"))
  for message in [
    "Park. Hill Rd",
    "12 Park, Hill Rd",
    "12 Park... Hill Rd",
    "12 in park. Hill Rd",
    "Apt 4 park. Hill Rd",
    "code 3 park. Hill Rd",
    "45M park. Hill Rd",
    "P1 park. Hill Rd",
    "14:30 park. Hill Rd",
    "Hwy 9 park. Hill Rd",
    "2 dogs. Hill Rd",
  ] {
    expect (message, said(message)) == (message, said_with(unlisted, message))
  }
}

test "a listed mark is only dropped from its own place in the name" {
  expect said("fall. Gen Lee Ave") == "fall, Gen Lee Avenue"
  expect said("Gen, Lee Ave") == "Gen, Lee Avenue, spelled L E E, in Docks"
  expect said("Gen Lee. Ave") == "Gen Lee, Avenue"
  expect said("Martin Luther, King Jr Blvd") == "Martin Luther, King Junior Boulevard"
}

test "a mark that changes a name's number is still said, and tells two streets apart" {
  rows: [Text] = [
    "5½ St,Docks", "5½ St,Hill", "5th St,Uptown", "Old 2.5 Rd,Docks", "Old 2.5 Rd,Hill",
    "½ Mile Rd",
  ]
  expect said_with(rows, "12 5½ St")
    == "number one two, on five and a half Street, in Docks or Hill"
  expect said_with(rows, "12 5th St") == "number one two, on fifth Street"
  expect said_with(rows, "12 Old 2.5 Rd")
    == "number one two, Old two point five Road, spelled O L D, in Docks or Hill"
  expect said_with(rows, "12 ½ Mile Rd") == "number one two, a half Mile Road"
}

test "a full stop after a short form doesn't part it from the rest of its name" {
  expect said("Park Hl. Rd") == "Park Hill Road"
  expect said_with(["View Park Rd"], "hit by VW. Park Rd") == "hit by V W, Park Road"
}

test "a name's marks are dropped before a station's shorthand is replaced" {
  entries: [Text] = [
    "gen,general,word",
    "Cat,category,label",
    "Spc,space,unit",
    "Wm. Penn Way,Capt Cook Dr,street",
  ]
  expect said_with_shorthand(town, entries, "12 Gen. Lee Ave") == "number one two, Gen Lee Avenue"
  expect said_with_shorthand(town, entries, "fall, Wm. Penn Way") == "fall, Capt Cook Drive"
  expect said_with_shorthand(town, entries, "{each("Cat", "Spc")} 2 park. Hill Rd")
    .ends_with("park, Hill Road, spelled H I L L, in Docks")
}
