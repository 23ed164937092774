// Helpers that the tests share.
import csv
import ./announce { announce, find_listed_streets }
import ./directory { Directory }
import ./glossary_file
import ./street
import ./tokens

// Each row is a line of CSV: a street, and then its district unless that's Docks.
pub fn directory_of(rows: [Text]) -> Directory {
  Directory.new(rows.map(row => {
    lines = csv.rows(row, ',') catch _ { panic("a test's row is CSV") }
    (name, district) = match lines {
      [[only]] => (only, "Docks")
      [[first, second]] => (first, second)
      else => panic("a test's row has one or two cells")
    }

    parsed = street.parse(name) else panic("a test's street has a name")
    parsed.in_district(district)
  }))
}

// Returns a cell for a row, which may then have a comma or a quote in it.
pub fn quoted(cell: Str) -> Text { "\"{cell.replace("\"", "\"\"")}\"" }

pub fn said_with(rows: [Text], message: Str) -> Text {
  announce(message, directory_of(rows)).text()
}

// Each entry is a row of a shorthand file: what's typed, what's said and the kind.
pub fn said_with_shorthand(rows: [Text], entries: [Text], message: Str) -> Text {
  directory = directory_of(rows)
  glossary = glossary_file.parse("typed,said,kind\n{entries.join("\n")}", directory)
  announce(message, directory, glossary).text()
}

// Returns the rows that each street in the message was matched with.
pub fn matched(rows: [Text], line: Str) -> List<List<Size>> {
  find_listed_streets(tokens.read(line), directory_of(rows)).streets.map(span => span.listed)
}

// A town in which one half of a street, or one more word in its name, changes the district.
pub const split_town: [Text] = [
  "Main St,Northside",
  "Maine St,Docks",
  "N Willow Dr,Northside",
  "S Willow Dr,Southside",
  "Elm St,Docks",
  "St Johns Rd,Old Town",
  "Hill Rd,Northside",
  "Hall Rd,Docks",
  "Ash St N,Uptown",
  "Ash St S,Downtown",
]

// What the crew hears for the streets that many tests list.
pub const main_st = "Main Street, spelled M A I N, in Northside"
pub const high = "High Street, spelled H I G H"
pub const either_high = "{high}, in Eastfield or West End"
pub const willow = "Willow Drive, spelled W I L L O W"
pub const either_willow = "{willow}, in Northside or Southside"
pub const ash = "Ash Street, spelled A S H"
pub const either_ash = "{ash}, in Uptown or Downtown"

// Returns a word as it's heard letter by letter. This doesn't use speech.stet, which it checks.
pub fn as_letters(word: Str) -> Text {
  word.upper_ascii().char_list().map(letter => "{letter}").join(" ")
}
