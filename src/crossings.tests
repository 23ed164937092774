// Checks which districts a street is given at a crossing.
import ./sample { either_high, high, main_st, said_with, said_with_shorthand, willow }

const town: [Text] = [
  "High St,Eastfield",
  "High St,West End",
  "Church St,Eastfield",
  "Station Rd,West End",
  "N Willow Dr,Northside",
  "S Willow Dr,Southside",
  "Main St,Northside",
  "Maine St,Harborview",
  "Orchard Ct,Southside",
  "Canal St,West End",
  "Canal St,Docks",
  "N Ferry Rd,Eastfield",
  "S Ferry Rd,West End",
  "W 42nd St,West End",
]

const ferry = "Ferry Road, spelled F E R R Y"
const canal = "Canal Street, spelled C A N A L"

// These rows are listed as well as the town's.
fn said(message: Str, rows: [Text] = []) -> Text { said_with(town + rows, message) }

test "a street in several districts gets that of the street that crosses it" {
  expect said("High St & Church St") == "{high}, in Eastfield, and Church Street"
  expect said("Station Rd & High St") == "Station Road and {high}, in West End"
  expect said("High St at Church St") == "{high}, in Eastfield, at Church Street"
  expect said("High St @ Station Rd") == "{high}, in West End, at Station Road"
  expect said("High St/Church St") == "{high}, in Eastfield, and Church Street"
  expect said("High St and Station Rd") == "{high}, in West End, and Station Road"
  expect said("12 High St x Church St") == "number one two, {high}, in Eastfield, X Church Street"
  expect said("MVA HIGH ST AT STATION RD") == "M V A {high}, in West End, at Station Road"
  expect said("High & Church") == "High, spelled H I G H, in Eastfield, and Church"
}

test "a crossing adds no compass point" {
  expect said("Willow Dr & Main St") == "{willow}, in Northside, and {main_st}"
  expect said("Orchard Ct & Willow Dr") == "Orchard Court and {willow}, in Southside"
}

test "the other street's compass point counts" {
  expect said("High St & S Ferry Rd") == "{high}, in West End, and South {ferry}, in West End"
  expect said("N Ferry Rd & High St") == "North {ferry}, in Eastfield, and {high}, in Eastfield"
  expect said("High St & W 42nd St") == "{high}, in West End, and West forty second Street"
  expect said("High St & Elm St", ["N Elm St,West End", "S Elm St,WEST END"])
    == "{high}, in West End, and Elm Street"
}

test "a letter of other shorthand settles neither street" {
  typed = each("s/p fall", "N/V", "S of Elm St", "S4", "n & v", "S / chest pain")
  expect said("High St & Ferry Rd {typed}")
    .starts_with("{either_high}, and {ferry}, in Eastfield or West End")
}

test "a street that's unlisted, a highway or in several districts settles nothing" {
  expect said("High St & Ferry Rd") == "{either_high}, and {ferry}, in Eastfield or West End"
  expect said("High St & Canal St") == "{either_high}, and {canal}, in West End or Docks"
  expect said("High St & Quarry Ln") == "{either_high}, and Quarry Lane"
  expect said("High St & Hwy 9") == "{either_high}, and Highway nine"
  expect said("High St & Hwy 9", ["Hwy 9,Eastfield"]) == "{either_high}, and Highway nine"
  expect said("High St & Station", ["Station Ave,Eastfield"])
    == "{either_high}, and Station, spelled S T A T I O N, in West End or Eastfield"
}

test "a street is never given a district that the list doesn't have for it" {
  expect said("High St & Main St") == "{either_high}, and {main_st}"
  expect said("Orchard Ct & High St & Orchard Ct")
    == "Orchard Court and {either_high}, and Orchard Court"
  expect said("N Ferry Rd & Station Rd") == "North {ferry}, in Eastfield, and Station Road"
  expect said("N Ferry Rd & Station Rd", ["N Ferry Rd,Docks"])
    == "North {ferry}, in Eastfield or Docks, and Station Road"
  expect said("Mayne St & Church St")
    == "Mayne Street, spelled M A Y N E, district unknown, and Church Street"
}

test "anything else between two streets makes no crossing" {
  expect said("12 High St") == "number one two, {either_high}"
  expect said("High St, Church St") == "{either_high}, Church Street"
  expect said("High St Church St") == "{either_high}, Church Street"
  expect said("High St, at Church St") == "{either_high}, at Church Street"
  expect said("High St to Church St") == "{either_high}, to Church Street"
  expect said("High St near Church St") == "{either_high}, near Church Street"
  expect said("High St w/ Church St") == "{either_high}, with Church Street"
  expect said("High St at the church") == "{either_high}, at the church"
  expect said("12 High St and 14 Church St")
    == "number one two, {either_high}, and, number one four, Church Street"
  expect said("Ferry Rd S x Station Rd") == "{ferry}, in Eastfield or West End, S X Station Road"
}

test "a direction of travel is only a part of the street that it follows" {
  expect said("High St NB at Church St")
    == "High Street northbound, spelled H I G H, in Eastfield, at Church Street"
  expect said("High St at NB Church St") == "{either_high}, at northbound Church Street"
}

test "no district is added to one that was typed" {
  expect said("Station Rd & High St West End") == "Station Road and {high}, West End"
  expect said("Church St & High St West End") == "Church Street and {high}, West End"
}

test "a street between two others only changes if both have the same one district" {
  expect said("Church St & High St & N Ferry Rd")
    == "Church Street and {high}, in Eastfield, and North {ferry}, in Eastfield"
  expect said("Church St & High St & Station Rd")
    == "Church Street and {either_high}, and Station Road"
  expect said("Station Rd & High St & Canal St")
    == "Station Road and {either_high}, and {canal}, in West End or Docks"
  expect said("High St & Station Rd & Canal St")
    == "{high}, in West End, and Station Road and {canal}, in West End"
  expect said("Station Rd & High St & Quarry Ln")
    == "Station Road and {either_high}, and Quarry Lane"
  expect said("Hwy 9 & High St & Station Rd") == "Highway nine and {either_high}, and Station Road"
}

test "a street keeps its spelling, whichever of its rows the crossing chooses" {
  rows: [Text] = ["Fifth Ave,Docks", "5th Ave,Eastfield"]
  fifth = "Fifth Avenue, spelled F I F T H"
  expect said("Fifth Ave", rows) == "{fifth}, in Docks or Eastfield"
  expect said("Fifth Ave & Church St", rows) == "{fifth}, in Eastfield, and Church Street"
}

test "a settled district's number is kept apart from the next" {
  rows: [Text] = ["Elm St,Zone 4", "Elm St,Docks", "5th Ave,Zone 4"]
  expect said("Elm St x 5th Ave", rows)
    == "Elm Street, spelled E L M, in Zone four, X, then fifth Avenue"
}

const places: [Text] = ["School Rd,West End", "Broadway,West End", "Park Rd,West End"]

test "a place after at, @ or / doesn't settle a district" {
  expect said("12 High St at school", places) == "number one two, {either_high}, at school"
  expect said("High St @ church") == "{either_high}, at church"
  expect said("12 High St / school", places) == "number one two, {either_high}, and school"
  expect said("school at High St", places) == "school at {either_high}"
  expect said("12 High St at School Rd", places)
    == "number one two, {high}, in West End, at School Road"
  expect said("High St at Broadway", places) == "{high}, in West End, at Broadway"
  expect said("High St & Church") == "{high}, in Eastfield, and Church"
  expect said("High at Church St") == "High, spelled H I G H, in Eastfield, at Church Street"
}

test "the two streets that a place is between don't cross" {
  expect said("Park Rd between High St and Church St", places)
    == "Park Road between {either_high}, and Church Street"
  expect said("Park Rd btwn High St & Church St", places)
    == "Park Road, B T W N {either_high}, and Church Street"
}

const entries: [Text] = [
  "Old Post Rd,Church St,street",
  "Kings Rd,High St,street",
  "XST,cross street,word",
  "x,crossing,word",
  "at rear of,behind,word",
  "o/s at,outside,word",
  "cw,and,word",
]

fn said_taught(message: Str) -> Text { said_with_shorthand(town, entries, message) }

test "another name for a street counts as that street" {
  expect said_taught("High St & Old Post Rd") == "{high}, in Eastfield, and Church Street"
  expect said_taught("Kings Rd & Station Rd") == "{high}, in West End, and Station Road"
}

test "a taught word only makes a crossing if it's typed as one" {
  expect said_taught("High St x Church St") == "{high}, in Eastfield, crossing Church Street"
  expect said_taught("High St XST Church St") == "{either_high}, cross street Church Street"
  expect said_taught("High St at rear of Church St") == "{either_high}, behind Church Street"
  expect said_taught("High St o/s at Church St") == "{either_high}, outside Church Street"
  expect said_taught("High St cw Church St") == "{either_high}, and Church Street"
}

// Returns whether High St is given one district, and not both.
fn is_high_settled(message: Str) -> Bool {
  rows = town + places + ["N Esplanade,West End"]
  not said_with_shorthand(rows, entries + ["btwn,between,word"], message)
    .contains("Eastfield or West End")
}

test "a street that lacks its listed type only settles a district across &, x or and" {
  (sign, is_loose) = each(
    (" at ", true),
    (" AT ", true),
    (" @ ", true),
    ("/", true),
    (" / ", true),
    (" & ", false),
    (" x ", false),
    (" and ", false),
  )
  for (other, lacks_type) in [
    ("School Rd", false),
    ("School", true),
    ("school", true),
    ("S Ferry Rd", false),
    ("Old Post Rd", false),
    ("Old Post", true),
    ("Broadway", false),
    ("Esplanade", false),
  ] {
    for message in ["High St{sign}{other}", "12 High St{sign}{other}", "{other}{sign}High St"] {
      expect (message, is_high_settled(message)) == (message, not (is_loose and lacks_type))
    }
  }
}

test "a place on one side of a street only lets the other side settle it if they agree" {
  expect is_high_settled("Station Rd & High St at school")
  expect not is_high_settled("Church St & High St at school")
  expect not is_high_settled("park at High St at school")
}

test "no sign makes a crossing of the two streets after between" {
  word = each("between", "BETWEEN", "btwn", "Btwn.")
  for sign in [" and ", " & ", "/", " x ", " @ ", " at "] {
    for pair in ["High St{sign}Church St", "N Ferry Rd{sign}High St", "Old Post Rd{sign}High St"] {
      for message in ["{word} {pair}", "12 Main St {word} {pair}"] {
        expect (message, is_high_settled(message)) == (message, false)
        expect (message, said(message).contains("Eastfield or West End")) == (message, true)
      }

      expect is_high_settled("trapped {word} cars, {pair}")
    }
  }

  expect is_high_settled("Main St {word} Station Rd and High St at Church St")
}

table Name | typed: Str {
  oak      | "Oak St"
  elm      | "Elm Ave"
  fifth    | "5th Ave"
}

table Point | typed: Str {
  missing   | ""
  north     | "N "
  south     | "S "
}

type District = hill | docks | uptown

data Place { point: Point, name: Name }
data Row { place: Place, district: District }

fn Place.typed(self) -> Text { "{@point.typed}{@name.typed}" }

table Link  | typed: Str | is_crossing: Bool {
  ampersand | " & "      | true
  slash     | "/"        | true
  spaced    | " / "      | true
  at_sign   | " @ "      | true
  x         | " x "      | true
  at        | " AT "     | true
  and_word  | " and "    | true
  comma     | ", "       | false
  to        | " to "     | false
  near      | " near "   | false
  house     | " & 14 "   | false
}

// A street, and what's typed between it and the one before.
data Step { link: Link, place: Place }

// A place that's listed as it's typed hides the rest. Otherwise a half is the whole street, and a
// whole street is all its halves.
fn districts_of(rows: [Row], place: Place) -> List<District> {
  street = rows.filter(row => row.place.name == place.name)
  as_typed = street.filter(row => row.place.point == place.point)
  others = street.filter(row => place.point is :missing or row.place.point is :missing)
  var districts = List<District>()
  for row in if as_typed.is_empty() { others } else { as_typed } {
    districts.push_unique(row.district)
  }

  districts
}

// Returns a street's own districts, or just one of them if each street that crosses it is listed in
// that one alone.
fn districts_due(rows: [Row], steps: [Step], at: Size) -> List<District> {
  own = districts_of(rows, steps[at].place)
  var across = List<List<District>>()
  if at > 0 and steps[at].link.is_crossing { across.push(districts_of(rows, steps[at - 1].place)) }
  if steps.get(at + 1) is some(next) and next.link.is_crossing {
    across.push(districts_of(rows, next.place))
  }

  across.dedup()
  if across is [[only]] and own.has(only) { [only] } else { own }
}

// Returns a line with a ? in place of each street's districts, and then those districts.
fn split_districts(speech: Str) -> (Text, List<Text>) {
  phrases = speech.split_text(", ").list()
  rest = phrases.map(phrase => if phrase.starts_with("in ") { "?" } else { phrase })
  (rest.join(", "), phrases.filter_map(phrase => Text(try phrase.strip_prefix("in "))))
}

test "each street of a chain gets the districts of a plain model, and no other word changes" (
  drawn_rows: List<Row>,
  steps: List<Step>,
  has_house: Bool,
) {
  rows = drawn_rows.first_items(8)  // With many more, few streets would be in just one district.

  // Each name has a sound-alike, so that its districts are always said.
  texts = rows.map(row => "{row.place.typed()},{row.district.name}")
    + ["Oak Ln,Far", "Elm Ln,Far", "5th Ln,Far"]
  var message = if has_house { "12 " } else { "" }, due = List<Text>()
  for at, step in steps {
    message.add("{if at > 0 { step.link.typed } else { "" }}{step.place.typed()}")
    districts = districts_due(rows, steps, at)
    if not districts.is_empty() {
      due.push(districts.map(district => district.name).join(" or "))
    }
  }

  (words, districts) = split_districts(said_with(texts, message))
  expect (message, districts) == (message, due)

  // Nothing is settled if every street is in one more district.
  doubled = texts + rows.map(row => "{row.place.typed()},Beyond")
  (unsettled, _) = split_districts(said_with(doubled, message))
  expect (message, words) == (message, unsettled)
}
