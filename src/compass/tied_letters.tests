// Checks that a letter of other shorthand never becomes a compass point, whatever the shorthand.
import ../announce { announce }
import ../sample { directory_of, either_ash, either_willow, said_with, split_town }

fn said(message: Str) -> Text { said_with(split_town, message) }

test "a letter of other shorthand doesn't choose one half of a street" {
  expect said("male 80's Willow Dr") == "male eight zero, S {either_willow}"
  expect said("12 Willow Dr s/sx stroke") == "number one two, {either_willow}, S slash S X stroke"
  expect said("12 Willow Dr n & v") == "number one two, {either_willow}, N and V"
  expect said("e.m.s. Willow Dr") == "E M S {either_willow}"
  expect said("Ash St s.o.b.") == "{either_ash}, S O B"
  expect said("s.o.b. Birch Rd") == "S O B Birch Road"
}

const compass_letters: [Str] = ["n", "S", "e", "W", "NE", "nw", "se", "SW"]

// Any compass point would choose a district here, whether it's listed in front or behind.
fn compass_town() -> Directory {
  var rows: List<Text> = ["Elm St,Docks", "Broadway,Docks", "A St,Docks", "Fall Rd,Docks"]
  for at, point in compass_letters {
    rows.extend(["{point} Willow Dr,Sector {at}", "Ash St {point},Sector {at}"])
  }

  directory_of(rows)
}

const streets: [Str] = ["Willow Dr", "Ash St", "Elm St", "Oak Rd", "Hwy 9"]

// Every mark on a keyboard that isn't plain punctuation, and a few that aren't on one.
const tying_marks = "$%&'*+/<=>\\^_`\{|}~’´→"

// A letter after one of these names a part of a building, or an illness or the like.
const labels = "Apt Bldg Block Gate Platform Rm Stairwell Tower Ward Wing Zone heading hep vitamin"

// Returns shorthand that starts with the letter.
fn shorthand_from(letter: Str) -> List<Text> {
  var typed = List<Text>()
  for other in ["v", "a", "sx", "fall", "vomiting", "2"] {
    for mark in tying_marks.chars { typed.push("{letter}{mark}{other}") }
    for link in ["/", "&", "+", "=", "and"] { typed.push("{letter} {link} {other}") }
    if other != "2" { typed.extend(["{letter}.{other}", "{letter}-{other}"]) }
  }

  for mark in tying_marks.chars { typed.push("{letter}{mark}") }
  for mark in ",;:".chars { typed.push("{letter}{mark}v") }
  if letter == "n" { typed.extend(["n v", "n, v", "N, V"]) }
  if letter == "W" {
    typed.extend(["w chest pain", "w injuries", "W DIFFICULTY BREATHING"])
  }

  typed
}

// Returns shorthand that ends with the letter.
fn shorthand_to(letter: Str) -> List<Text> {
  var typed: List<Text> = [
    "rock {letter}'",
    "7{letter}",
    "#{letter}",
    "type-{letter}",
    "v.f.{letter}.",
  ]
  for other in ["v", "a", "sx", "fall", "80"] {
    for mark in tying_marks.chars { typed.push("{other}{mark}{letter}") }
  }

  for link in [" / ", " & ", " + ", " and ", "& ", " &", ",", ";", "-"] {
    typed.push("v{link}{letter}")
  }

  for label in labels.words() { typed.push("{label} {letter}") }
  typed.extend(["v or {letter}", "at N or {letter}"])

  typed
}

// Returns the compass points and the districts that are heard.
fn bearings_heard(message: Str, town: Directory) -> List<Text> {
  words = announce(message, town).text().replace(",", "").lower_ascii().words().list()
  var heard = List<Text>()
  for at, word in words {
    if ["north", "south", "east", "west"].any(point => word.starts_with(point)) { heard.push(word) }
    if word is "sector" | "district" { heard.push(words[at + 1]) }
  }

  heard
}

test "no shorthand after a street gives it a compass point, or changes its districts" {
  town = compass_town()
  street = each(streets)
  alone = bearings_heard(street, town)
  for typed in shorthand_from(each(compass_letters)) {
    // A sign with a street straight after it is a crossing.
    is_crossing = "/&+=".chars.any(sign => typed.ends_with("{sign}"))
    for rest in ["", " stroke", if is_crossing { " stroke Elm St" } else { " Elm St" }] {
      message = "{street} {typed}{rest}"
      expect (message, bearings_heard(message, town)) == (message, alone)
    }
  }
}

test "no shorthand before a street gives it a compass point, or changes its districts" {
  town = compass_town()
  street = each(streets)
  alone = bearings_heard(street, town)
  for typed in shorthand_to(each(compass_letters)) {
    for opening in ["", "male ", "Elm St "] {
      message = "{opening}{typed} {street}"
      expect (message, bearings_heard(message, town)) == (message, alone)
    }
  }
}

const cross_streets: [Str] = [
  "Elm St", "Elm", "Broadway", "A St", "Oak Rd", "St Ninians Rd", "42nd St", "Hwy 9",
  "County Rd 12",
]

test "a compass point at a crossing still chooses its half" {
  town = compass_town()
  half = each("Willow Dr S", "S Willow Dr", "Ash St S", "S Ash St", "Willow Dr NE", "NE Ash St")
  alone = bearings_heard(half, town)
  expect alone.size == 2
  for other in cross_streets {
    for link in ["/", "&", " / ", " & ", " and ", " at ", "@"] {
      for message in ["{half}{link}{other}", "{other}{link}{half}"] {
        is_letter_pair = ["S/A", "S&A"].any(pair => message.contains(pair))
        if not is_letter_pair {
          expect (message, bearings_heard(message, town)) == (message, alone)
        }
      }
    }
  }
}

test "two streets that cross may each have a compass point beside the sign" {
  expect said("Ash St N {each("&", "/", "and")} S Willow Dr")
    == "{said("Ash St N")}, and {said("S Willow Dr")}"
}

test "a sign before the rest of an address doesn't tie a compass point" {
  message = "Willow Dr S{each("/", " / ", " & ")}{each("Apt 4", "#4", "exit 12", "Birch Rd W")}"
  expect said(message).starts_with(said("Willow Dr S"))
}

test "punctuation doesn't tie a compass point" {
  for mark in [",", ", ", ";", ":", "! ", "?", " - ", " (", ")", "\""] {
    expect said("fall{mark}S Willow Dr").contains(said("S Willow Dr"))
    expect said("Willow Dr S{mark}fall").starts_with(said("Willow Dr S"))
  }

  for message in [
    "S.Willow Dr",
    "S-Willow Dr",
    "Willow Dr.S",
    "Willow Dr S#4",
    "Willow Dr S-Apt 4",
    "Willow Dr S,P1",
    "Apt 4B,S Willow Dr",
    "45 M, S Willow Dr",
    "Willow Dr S, R leg pain",
  ] {
    expect said(message).contains("W I L L O W, in Southside")
  }
}

test "a tied letter may still be a part of a listed name" {
  for (name, spoken) in [
    ("S&W Rd", "S and W Road"),
    ("E-Z Way", "E Z Way"),
    ("Pier 9W", "Pier nine W"),
    ("Ave N", "Avenue N"),
  ] {
    speech = said_with(["{name},Hill", "{name},Docks"], "{name} & fall")
    expect speech.starts_with("{spoken}, ") and speech.contains("in Hill or Docks")
  }
}

test "a letter that goes with the word beside it doesn't choose one half of a street" {
  expect said("Tower N Willow Dr") == "Tower N {either_willow}"
  expect said("hep e Willow Dr") == "hep E {either_willow}"
  expect said("Willow Dr n, v") == "{either_willow}, N, V"
  expect said("Ash St S bound") == "{either_ash}, South bound"
  expect said_with(["Ash St E,Hill", "Ash St W,Docks"], "Ash St w chest pain")
    == "Ash Street, spelled A S H, in Hill or Docks, W chest pain"
}

test "a word such as block or gate may have nothing to do with the compass point after it" {
  expect said("{each("100 block", "2nd fl", "Gate 4")} S Willow Dr").ends_with(said("S Willow Dr"))
  expect said_with(["South Gate N,Hill", "South Gate S,Docks"], "South Gate S")
    .ends_with("in Docks")
}
