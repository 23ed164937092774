// Helpers that the tests share.
import ./announce { announce, find_listed_streets }
import ./directory { Directory }
import ./glossary_file
import ./street
import ./tokens

// Each row is a street, a comma and its district. If the street has a comma, a bar follows it.
pub fn directory_of(rows: [Text]) -> Directory {
  Directory.new(rows.map(row => {
    (name, district) = row.cut(if row.has('|') { '|' } else { ',' })
    parsed = street.parse(name) else panic("a test's street has a name")
    parsed.in_district(district else "Docks")
  }))
}

pub fn said_with(rows: [Text], message: Str) -> Text {
  announce(message, directory_of(rows)).text()
}

// Each entry is a row of a shorthand file: what's typed, what's said and the kind.
pub fn said_with_shorthand(rows: [Text], entries: [Text], message: Str) -> Text {
  directory = directory_of(rows)
  glossary = glossary_file.parse("typed,said,kind\n{entries.join("\n")}", directory)
  announce(message, directory, glossary).text()
}

// Returns the rows that each street in the message was matched with.
pub fn matched(rows: [Text], line: Str) -> List<List<Size>> {
  find_listed_streets(tokens.read(line), directory_of(rows)).streets.map(span => span.listed)
}

// A town in which one half of a street, or one more word in its name, changes the district.
pub const split_town: [Text] = [
  "Main St,Northside",
  "Maine St,Docks",
  "N Willow Dr,Northside",
  "S Willow Dr,Southside",
  "Elm St,Docks",
  "St Johns Rd,Old Town",
  "Hill Rd,Northside",
  "Hall Rd,Docks",
  "Ash St N,Uptown",
  "Ash St S,Downtown",
]
