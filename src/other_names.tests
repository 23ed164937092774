// Other names that a station has taught for its listed streets.
import ./announce { announce }
import ./glossary_file
import ./sample { directory_of, main_st, said_with, said_with_shorthand }

const town: [Text] = [
  "Main St,Northside",
  "Maine St,Harborview",
  "Church St,Old Town",
  "N Willow Dr,Northside",
  "S Willow Dr,Southside",
  "High St,Eastfield",
  "High St,West End",
  "Ft Hamilton Pkwy,Docks",
  "Martin Luther King Blvd,West End",
  "St Johns Rd,Old Town",
]

const names: [Text] = [
  "MLK Blvd,Martin Luther King Blvd,street",
  "Old Post Rd,Main St,street",
  "Quarry Rd,Willow Dr,street",
  "Old High St,Church St,street",
]

const king = "Martin Luther King Boulevard"

// These rows are taught as well as the names above.
fn said(message: Str, rows: [Text] = []) -> Text {
  said_with_shorthand(town, names + rows, message)
}

test "another name is found wherever it would be if it were listed" {
  expect said("12 MLK Boulevard Apt 4") == "number one two, {king}, apartment four"
  expect said("12 MLK") == "number one two, {king}"
  expect said("MLK School") == "M L K School"
  expect said("12 MLK Dr") == "number one two, M L K Drive"
}

test "the crew hears the real street, with its spelling, half and districts" {
  expect said("Old Post Rd & Church St") == "{main_st}, and Church Street"
  expect said("4/12 S Quarry Rd")
    == "unit four, number one two, South Willow Drive, spelled W I L L O W, in Southside"
  expect said("Quarry Rd") == "Willow Drive, spelled W I L L O W, in Northside or Southside"
  expect said("12 OLD POST RD MAN HIT BY CAR") == "number one two, {main_st}, man hit by car"
}

test "a compass point that's a part of the other name goes with it" {
  rows: [Text] = ["West Side Hwy,Willow Dr,street"]
  expect said("West Side Hwy", rows) == said_with(town, "Willow Dr")
}

test "the other name makes no street a sound-alike" {
  rows: [Text] = ["Church Rd,Main St,street", "Birch St,Main St,street"]
  expect said("Church St", rows) == "Church Street"
  expect said("12 Burch St", rows) == "number one two, Burch Street"
}

test "only a longer name beats a listed one" {
  expect said("12 Old High St") == "number one two, Church Street"
  rows: [Text] = [
    "Main Ave,Church St,street",
    "High,Church St,street",
    "Mill St,Willow Dr,street",
    "Little Martin,Main St,street",
  ]
  for message in [
    "12 High St",
    "12 High",
    "12 Main",
    "12 Mill St Johns Rd",
    "Little Martin Luther King Blvd",
  ] {
    expect said(message, rows) == said_with(town, message)
  }

  expect said("12 Main Ave", rows) == "number one two, Church Street"
}

test "words that may be either of two streets are left as they were typed" {
  expect said("12 Quarry", ["Quarry Ln,Main St,street"]) == said_with(town, "12 Quarry")
  expect said("12 Quarry", ["Quarry Ln,Willow Drive,street"]) == said_with(town, "12 Willow Dr")
}

test "a digit is never lost to another name" {
  rows: [Text] = ["Sixth Ave,Main St,street"]
  expect said("12 Sixth Ave", rows) == "number one two, {main_st}"
  message = each("12 6th Ave", "12 6 Ave", "Church St & 6th")
  expect said(message, rows) == said_with(town, message)
}

test "another name is found beside the other kinds of entry" {
  rows: [Text] = ["XST,cross street,word", "ft,feet,word", "Cat,category,label", "Spc,space,unit"]
  expect said("12 MLK XST Old Post Rd", rows) == "number one two, {king}, cross street {main_st}"
  expect said("200 ft Old Post Rd", rows) == "two zero zero feet {main_st}"
  expect said("Cat 2 12 MLK Spc 4", rows) == "category two, number one two, {king}, space four"
  expect said("MLK Blvd at Ft Hamilton", rows) == "{king} at Fort Hamilton"
}

test "a name and a word that overlap go by which starts first, and then by which is longer" {
  rows: [Text] = [
    "post,mail,word",
    "the old,the former,word",
    "MLK,the clinic,word",
    "Quarry Rd Sch,the school,word",
  ]
  expect said("Old Post Rd", rows) == main_st
  expect said("at the Old Post Rd", rows) == "at the former mail Road"
  expect said("Quarry Rd Sch", rows) == "the school"
  expect said("12 MLK", rows) == "number one two, {king}"
  expect said("back to MLK", rows) == "back to the clinic"
}

test "the real street isn't looked up again" {
  rows: [Text] = [
    "Belt Pkwy,Ft Hamilton Pkwy,street",
    "ft,feet,word",
    "Old Main St,Church St,street",
  ]
  expect said("Belt Pkwy", rows) == "Fort Hamilton Parkway"
  expect not said("Old Old Post Rd", rows).contains("Church")
}

// None of these is a word of Quarry Rd.
const neighbors: [Str] = [
  "12", "4/12", "12B", "45M", "fall", "dogs", "Old", "N", "S", "w", "s/p", "&", "at", "/", ",",
  "Apt 4", "Main", "Church St", "Rd", "Ct", "Ridge", "St Johns Rd", "Hwy 9", "Northside",
]

type Neighbor = Int where 0 <= it < neighbors.size

fn typed(picks: [Neighbor]) -> Text { picks.last_items(3).map(pick => neighbors[pick]).join(" ") }

// If Quarry Rd were listed in two districts, they'd be said wherever it's found.
test "a message is heard with the real street just where the other name would be found" (
  before: List<Neighbor>,
  after: List<Neighbor>,
) {
  directory = directory_of(town)
  glossary = glossary_file.parse("typed,said,kind\nQuarry Rd,Willow Dr,street", directory)
  if_listed = directory_of(town + ["Quarry Rd,Pit", "Quarry Rd,Heap"])
  for name in ["Quarry Rd", "quarry road", "Quarry"] {
    message = "{typed(before)} {name} {typed(after)}"
    heard = announce(message, if_listed).text()

    // The Rd may be the first word after the name.
    rest = if name == "Quarry" { typed(after).trim_prefix("Rd") } else { typed(after) }
    meant = if heard.contains("Pit") { "{typed(before)} Willow Dr {rest}" } else { message }
    expect (message, announce(message, directory, glossary).text())
      == (message, announce(meant, directory).text())
  }
}
