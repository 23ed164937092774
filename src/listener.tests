// Checks the rules on generated messages, by listening to the final text as a crew would.
import ./sample { quoted, said_with, said_with_shorthand }
import ./vocabulary { Kind }

const town: [Text] = [
  "Main St,Northside", "Maine Ave,Harbor", "St Johns Rd,Uptown", "Johns Rd,Riverside",
  "N Oak Dr,Hilltop", "S Oak Dr,Harbor", "42nd St,Uptown", "Pacific Hwy,Harbor", "Broadway,Uptown",
]

// None of these has a word for a number, so each such word that's heard came from a digit.
const typed_words: [Str] = [
  "4", "12", "007", "13th", "42nd", "1st", "12B", "45M", "Main", "Maine", "Oak", "Johns", "Pacific",
  "Broadway", "Elm", "St", "St.", "Dr", "Rd", "Ave", "Ct", "Cr", "Hwy", "I", "US", "County", "Mt",
  "N", "E", "w", "NB", "Apt", "Ste", "fl", "No", "exit", "top", "fall", "at", "to", "a", "in",
  "Old", "Uptown", "#", "/", "-", ",", ".", "&", "½", "'",
]

type Pick = Int where 0 <= it < typed_words.size

fn typed(picks: [(Pick, Bool)]) -> Text {
  var message = ""
  for (pick, is_joined) in picks {
    message.add("{if is_joined { "" } else { " " }}{typed_words[pick]}")
  }

  message
}

table digit_heard(word: Str) -> Char? {
  "zero"                            => '0'
  "one" or "first"                  => '1'
  "two" or "second" or "twenty"     => '2'
  "three" or "third" or "thirty"    => '3'
  "four" or "fourth" or "forty"     => '4'
  "five" or "fifth" or "fifty"      => '5'
  "six" or "sixth" or "sixty"       => '6'
  "seven" or "seventh" or "seventy" => '7'
  "eight" or "eighth" or "eighty"   => '8'
  "nine" or "ninth" or "ninety"     => '9'
  else                              => none
}

// This listener misses pauses, letters and "to", so only a whole word ends a number.
fn numbers_heard(speech: Str) -> List<Text> {
  var heard = ""
  for word in speech.replace(",", "").words() {
    if digit_heard(word) is some(digit) {
      heard.push_char(digit)
    } else if word.char_count() > 1 and word != "to" {
      heard.add(" ")
    }
  }

  heard.words().map(number => Text(number))
}

fn numbers_typed(message: Str) -> List<Text> {
  spaced = Text.from_chars(message.char_list().map(c => if c is '0'..='9' { c } else { ' ' }))
  spaced.words().map(number => Text(number))
}

test "the numbers that are heard are the numbers that were typed" (picks: List<(Pick, Bool)>) {
  message = typed(picks)
  expect numbers_heard(said_with(town, message)) == numbers_typed(message)
}

// Each of these may be taught, and none is heard as a word that would keep two numbers apart.
const faint_meanings: [Str] = ["to", "a", "E R", "E.R.", "a/c", "(to)", "to-a"]
const teachable: [Str] = ["Elm", "Main", "Apt", "fall at", "I", "B", "w/", "St Johns", "Oak &", "M"]

type Meaning = Int where 0 <= it < faint_meanings.size
type Teachable = Int where 0 <= it < teachable.size

fn without_marks(speech: Str) -> Text {
  Text.from_chars(speech.char_list()
    .map(c => if c is '.' | '/' | '(' | ')' | '-' { ' ' } else { c }))
}

test "the numbers that are heard are the numbers that were typed, whatever is taught" (
  picks: List<(Pick, Bool)>,
  entries: Map<Teachable, (Meaning, Kind)>,
) {
  rows = entries.map((at, entry) => "{teachable[at]},{faint_meanings[entry.0]},{entry.1.name}")
  message = typed(picks)
  speech = said_with_shorthand(town, rows, message)
  expect numbers_heard(without_marks(speech)) == numbers_typed(message)
}

test "no faint meaning is left alone between two numbers" {
  row = "zz,{each(faint_meanings)},{each(Kind.all).name}"
  for message in ["4 zz 12", "4zz12", "Apt 4 zz 12", "zz 4 zz zz 12 Main St", "4 zz 42nd St"] {
    heard = numbers_heard(without_marks(said_with_shorthand(town, [row], message)))
    expect (message, heard) == (message, numbers_typed(message))
  }
}

const fronts: [Str] = ["", "P", "a", "x", "SE", "n.w.", "J-"]
const backs: [Str] = ["", "B", "a", "PB"]
const gaps: [Str] = [" ", ", ", ",", ";", " (", " - ", " / ", " at "]

// A number with any letters on either side of it, and what's typed before the next.
data Code { front: Front, number: u8, back: Back, gap: Gap }

type Front = Int where 0 <= it < fronts.size
type Back = Int where 0 <= it < backs.size
type Gap = Int where 0 <= it < gaps.size

// This listener misses pauses, and joins up all the letters and digits between two whole words.
fn codes_heard(speech: Str) -> List<Text> {
  var heard = ""
  for word in speech.replace(",", "").words() {
    if digit_heard(word) is some(digit) {
      heard.push_char(digit)
    } else {
      heard.add(if word.char_count() == 1 { word } else { " " })
    }
  }

  heard.upper_ascii().words().map(code => Text(code))
}

test "each letter is heard with the number that it was typed against" (codes: List<Code>) {
  var message = "fall ", expected = List<Text>()
  for code in codes {
    typed_code = "{fronts[code.front]}{code.number}{backs[code.back]}"
    message.add("{typed_code}{gaps[code.gap]}")
    expected.push(typed_code.replace(".", "").replace("-", "").upper_ascii())
  }

  expect codes_heard(said_with(town, message)) == expected
}

test "a letter is heard with its own number after any part of an address" {
  address = each("Apt 4", "Apt 4B", "Hwy 9", "exit 3", "12 Elm St 4", "Elm St #4", "13th", "four")
  for code in ["P1", "S4", "SE1"] {
    expect codes_heard(said_with(town, "{address} {code}")).last() == code
  }
}

type Letter = Int where 0 <= it < 26

// Returns what's heard together with the number 66, which typed_words doesn't have.
fn code_with_66(message: Str) -> Text {
  rows = town + ["Pier 66,Harbor", "Peer 66,Uptown"]
  codes_heard(said_with(rows, message)).first_where(code => code.contains("66")) else "nothing"
}

test "a letter that ends a number is heard with it, whatever is typed around them" (
  before: List<(Pick, Bool)>,
  letter: Letter,
  after: List<(Pick, Bool)>,
) {
  code = "66{Char(u8(65 + letter))}"
  expect code_with_66("{typed(before)} {code} {typed(after)}").contains(code)
}

test "no letter is moved from the end of a number to the next one" {
  opening = each("", "Apt ", "Hwy ", "Pier ", "12 Main St ")
  for letter in "ABCDEFGHIJKLMNOPQRSTUVWXYZ".chars {
    for rest in ["12", "12 Main St", "#12", "P1", "42nd St"] {
      expect code_with_66("{opening}66{letter} {rest}").starts_with("66{letter}")
    }
  }
}

test "a letter stays with its number before a street's spelling, and before another number" {
  expect said_with(["Pier 9,Harbor", "Peer 9,Uptown"], "Pier 9B 12")
    == "Pier nine B, spelled P I E R, in Harbor, one two"
  expect said_with(town, "4U 12 Elm St") == "four U, number one two, Elm Street"
}

test "every ordinal is heard as its digits" {
  for n in 0..1200 {
    for ending in ["st", "nd", "rd", "th"] {
      expect numbers_heard(said_with([], "{n}{ending} Ave")) == ["{n}"]
    }
  }
}

test "no shorthand reaches the speech system" (picks: List<(Pick, Bool)>) {
  for word in said_with(town, typed(picks)).replace(",", "").lower_ascii().words() {
    expect word is not "st" | "dr" | "rd" | "ave" | "ct" | "cr" | "hwy" | "mt" | "nb" | "apt"
      | "ste" | "fl"
  }
}

test "an abbreviation with no context is heard as letters, whatever else is in the message" (
  before: List<(Pick, Bool)>,
  after: List<(Pick, Bool)>,
) {
  for (short, letters) in [
    ("St", "S T"),
    ("dr", "D R"),
    ("Ste", "S T E"),
    ("Cr", "C R"),
    ("Ct", "C T"),
    ("pt", "P T"),
    ("Ft", "F T"),
    ("Mt", "M T"),
    ("Rt", "R T"),
    ("Sr", "S R"),
    ("n", "N"),
    ("se", "S E"),
  ] {
    speech = said_with(town, "{typed(before)}; quote, {short}, unquote; {typed(after)}")
    expect speech.contains("quote, {letters}, unquote")
  }
}

test "a district is only given for a street that was typed" (picks: List<(Pick, Bool)>) {
  message = typed(picks)
  speech = said_with(town, message)
  if speech.contains("Northside") { expect message.contains("Main") }
  if speech.contains("Hilltop") { expect message.contains("Oak") }
  if speech.contains("Riverside") { expect message.contains("Johns") }
}

test "an address is heard in full, whatever is typed around it" (
  before: List<(Pick, Bool)>,
  after: List<(Pick, Bool)>,
) {
  speech = said_with(town, "{typed(before)}; 12 Main St Apt 4; {typed(after)}")
  expect speech.contains(
    "number one two, Main Street, spelled M A I N, in Northside, apartment four"
  )
}

test "any text becomes one line, with no digits left in it" (message: Text) {
  speech = said_with(town, message)
  expect not speech.has_controls() and not speech.bytes.any(byte => byte.is_digit())
}

const number_gaps: [Str] = [" ", "-", ".", ":", "/", " & ", ", ", " - ", "A", "B-", " (", "_"]

type NumberGap = Int where 0 <= it < number_gaps.size

test "the numbers that are heard in a district are the numbers that were listed" (
  first: u8,
  rest: List<(NumberGap, u8)>,
) {
  var district = "Zone {first}"
  for (gap, number) in rest { district.add("{number_gaps[gap]}{number}") }
  speech = said_with(["Main St,{quoted(district)}", "Maine St,Docks"], "Main St")
  expect numbers_heard(speech) == numbers_typed(district)
}

test "a unit's letters are heard with its number, however the unit is marked" {
  front = each("", "B", "g", "LG")
  back = each("", "a", "C", "ea", "AB")
  for address in [
    "{front}66{back}/12 Main St",
    "{front}66{back} 12 Elm St",
    "Apt {front}66{back}",
  ] {
    for message in [address, address.upper_ascii(), address.lower_ascii()] {
      expect (message, code_with_66(message)) == (message, "{front}66{back}".upper_ascii())
    }
  }
}
