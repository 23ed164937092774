// Checks that each street gets its own district, in a town whose names can be read into each other.
import ./announce { announce }
import ./directory { Directory }
import ./sample { directory_of }

const names: [Str] = [
  "Main St",
  "First St",
  "Second Ave",
  "Second Creek Rd",
  "Creek Rd",
  "5th Ave",
  "12th Ave",
  "12th St",
  "Ave A",
  "Ave C",
  "Ave E",
  "Ave I",
  "Ave N",
  "Ave U",
  "Ave W",
  "Ave X",
  "Avenue Rd",
  "Ave of the Americas",
  "Broadway",
  "Broadway Ct",
  "St Johns Rd",
  "St Clair St",
  "Dr King Blvd",
  "King St",
  "Ft Hill Rd",
  "Hill Rd",
  "Old Mill Rd",
  "Mill St",
  "Old St",
  "North Rd",
  "E St",
  "U St",
  "West End Ave",
  "The Mall",
  "Station Rd",
  "8 Mile Rd",
  "Seven Sisters Rd",
  "Level Rd",
  "Pacific Hwy",
  "Court St",
  "Oak St",
  "Oak Grove",
  "Oak Grove Rd",
  "Fall St",
  "Pier 9",
  "South Gate",
  "21st St",
]

const openings: [Str] = [
  "", "1 ", "2 ", "5 ", "12 ", "12B ", "4/12 ", "fall 12 ", "fall at ", "Apt 4, ", "P1 ", "45M ",
  "100 blk ", "MVA ", "Elm Blvd & ",
]

const closings: [Str] = [
  "", " 4", " #4", " Apt 4", " 2 pts", ", fall", " diabetic", " w/ fall", " s/p fall", " NB",
  " & Elm Blvd", "/Elm Blvd",
]

// No message has this word in it.
fn district_of(at: Int) -> Text { "Zo{"o".repeat(at)}" }

// Each street is in the Docks too, so that it could be mistaken.
fn town() -> Directory {
  var rows = List<Text>()
  for at, name in names { rows.extend(["{name},{district_of(at)}", "{name},Docks"]) }
  directory_of(rows)
}

// Returns the streets whose districts are heard.
fn streets_heard(message: Str, directory: Directory) -> List<Text> {
  speech = announce(message, directory).text()
  districts = speech.words().filter(word => word.starts_with("Zo"))
  districts.map(district => Text(names[district.size - 2]))
}

test "a street that's typed as it's listed gets its own district, and no other's" {
  directory = town()
  opening = each(openings)
  for name in names {
    for closing in closings {
      message = "{opening}{name}{closing}"
      expect (message, streets_heard(message, directory)) == (message, [Text(name)])
    }
  }
}

const small_ordinals = """
  First Second Third Fourth Fifth Sixth Seventh Eighth Ninth Tenth Eleventh Twelfth Thirteenth
  Fourteenth Fifteenth Sixteenth Seventeenth Eighteenth Nineteenth
  """

fn ordinal_in_words(n: Int, gap: Str) -> Text {
  small = small_ordinals.words().list()
  if n < 20 { return small[n - 1] }
  stem = ["Twent", "Thirt", "Fort", "Fift", "Sixt", "Sevent", "Eight", "Ninet"][n / 10 - 2]
  if n % 10 == 0 { "{stem}ieth" } else { "{stem}y{gap}{small[n % 10 - 1]}" }
}

fn ordinal_in_digits(n: Int) -> Text {
  ending = if n / 10 == 1 or n % 10 > 3 { "th" } else { ["th", "st", "nd", "rd"][n % 10] }
  "{n}{ending}"
}

test "a numbered street gets its own district, whether it's written in words or in digits" {
  gap = each(" ", "-")
  is_listed_in_words = each(false, true)
  var rows = List<Text>()
  for n in 1..100 {
    name = if is_listed_in_words { ordinal_in_words(n, gap) } else { ordinal_in_digits(n) }
    rows.extend(["{name} St,{district_of(n)}", "{name} St,Docks"])
  }

  directory = directory_of(rows)
  for n in 1..100 {
    for name in [ordinal_in_words(n, gap), ordinal_in_digits(n)] {
      for message in ["{name} St", "12 {name} St", "FALL {name.upper_ascii()} ST"] {
        speech = announce(message, directory).text()
        expect (message, speech.ends_with("in {district_of(n)} or Docks")) == (message, true)
      }
    }

    // None of these is listed.
    for hundred in ["One Hundred ", "Hundred and ", if n >= 20 { "One " } else { "Hundred " }] {
      message = "{hundred}{ordinal_in_words(n, gap)} St"
      expect (message, announce(message, directory).text().contains("Docks")) == (message, false)
    }
  }
}

const name_endings = """
  Alley Ave Bend Blvd Cir Close Court Cove Creek Crest Crossing Ct Gdns Grove Heights Hill Hts Lane
  Ln Loop Mews Parade Park Path Place Plaza Point Rd Rdg Ridge Row Run Sq Terrace Trail View Walk Way
  """

test "an unlisted street never gets the district of one that its name starts with" {
  directory = town()
  start = each("Main", "Broadway", "St Johns", "King", "Oak Grove", "South Gate", "Seven Sisters")
  for ending in name_endings.words() {
    name = "{start} {ending}"
    if names.any(listed => listed == name) or name == "Broadway Court" { continue }
    for typed in ["12 {name}", "12 {name} Apt 4", "fall at 12 {name}", "{name} & Elm Blvd"] {
      // With no house number, "Main Hill & Elm Blvd" can't be told from "smoke Hill & Elm Blvd".
      is_listed_end = typed.ends_with("Elm Blvd") and ending is "Hill" | "Creek"
      expected: List<Text> = if is_listed_end { ["{ending} Rd"] } else { [] }
      for message in [typed, typed.upper_ascii(), typed.lower_ascii()] {
        expect (message, streets_heard(message, directory)) == (message, expected)
      }
    }
  }
}
