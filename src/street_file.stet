// Reads the street list, which is CSV with a header row.
import csv
import unicode
import ./street { Street }

pub table Problem | message: LogLine {
  no_columns      | "the first row has to name the columns street and district"
  no_street       | "the street is missing"
  no_district     | "the district is missing"
}

pub data BadRow { line: Int, problem: Problem }

// It means a failed export, and nothing would ever be spelled out.
pub data NoStreets {}

// A bad row refuses the whole list, since a street that was skipped would never be spelled out.
pub fn parse(text: Str) -> List<Street> {
  claim if succeeds { not result.is_empty() }
  claim if succeeds {
    every row in result { row.district is not none }
  }

  if text.trim_prefix("\u{feff}").is_blank() { fail NoStreets {} }
  var rows = csv.named_reader(text, ',')
  rows.rename_columns(name => name.trim().lower_ascii())
  if not (rows.names.has("street") and rows.names.has("district")) {
    fail BadRow { line: 1, problem: :no_columns }
  }

  var streets = List<Street>()
  while rows.next() {
    name = rows.get("street") else panic("every row has the header's columns")
    district = rows.get("district") else panic("every row has the header's columns")
    if not district.char_list().any(c => unicode.is_letter(c) or unicode.is_digit(c)) {
      fail BadRow { line: rows.line, problem: :no_district }
    }

    parsed = street.parse(name) else fail BadRow { line: rows.line, problem: :no_street }
    streets.push(parsed.in_district(unicode.trim(district)))
  }

  if streets.is_empty() { fail NoStreets {} }
  streets
}
