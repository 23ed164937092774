import csv
import ./sample { directory_of }

const town: [Text] = [
  "Main St", "N Willow Dr", "S Willow Dr", "W Oak St", "West End Ave", "5th Ave", "Broadway",
]

fn parsed(text: Str) -> Glossary { parse(text, directory_of(town)) }

test "columns are found by name, as a spreadsheet would save them" {
  glossary = parsed("\u{feff}note, Kind,SAID,typed\r\n\r\nnew,word,chest pain,CP\r\n")
  expect glossary.entries_at(["cp"]).map(entry => entry.said) == ["chest pain"]
}

test "a file may have no entries, but needs its columns" {
  expect parsed("typed,said,kind{each("", "\n")}").is_empty()
  expect parsed(
    each("", "\n", "typed,said\n", "typed,kind\n", "said,kind\n", "CP,chest pain,word")
  ) fails BadRow { line: 1, problem: :no_columns }
  expect parsed("typed,said,kind\nCP,chest pain") fails csv.ParseError { line: 2, .. }
}

// Returns what's wrong with a row that follows a good one and a blank line.
fn problem_with(row: Str) -> Problem? {
  _ = parsed("typed,said,kind\nXST,cross street,word\n\n{row}\n") catch BadRow(bad) {
    expect bad.line == 4
    return bad.problem
  }

  none
}

test "a row needs its words and a known kind" {
  expect problem_with("{each("", " ", "/", "@")},at,word") == :no_typed
  expect problem_with("CP,{each("", " ", "-")},word") == :no_said
  expect problem_with("CP,chest pain,{each("", "words", "phrase")}") == :unknown_kind
}

test "a digit is refused, in any script" {
  digit = each("4", "4th", "٤")
  expect problem_with("HQ,Station {digit},word") == :has_digit
  expect problem_with("P{digit},urgent,word") == :has_digit
}

test "a row can't repeat what an earlier one has typed" {
  expect problem_with("{each("XST", "xst", " Xst ")},crossing,word") == :repeated
  expect problem_with("XST N,cross street,word") is none
}

test "a street type or a compass point can't be taught by itself" {
  for typed in ["St", "st.", "Ct", "Road", "Road.", "N", "sw", "West", "N.W.", "north west"] {
    expect (typed, problem_with("{typed},something,word")) == (typed, :needs_context)
  }

  expect problem_with("{each("n/o", "S/W", "w/", "St V", "ft", "NB")},something,word") is none
}

test "a meaning can't have an abbreviation with two meanings" {
  short = each("St", "st.", "Ste", "Dr", "Cr", "CT", "pt", "Ft", "Mt", "Rt", "Sr", "NE", "sw")
  expect problem_with("zz,{short}{each("", " Vincent", "-Jean", "/ward")},word") == :two_meanings
  expect problem_with("zz,near {short},word") == :two_meanings
  expect problem_with("zz,{each("E R", "N", "first stop", "Mercy Hosp")},word") is none
}

test "another name has to be for a listed street, without its compass point" {
  for said in [
    "Main Ave", "Main", "Main St Ext", "Elm St", "N Willow Dr", "North Willow Dr", "W Oak St",
    "North Main St",
  ] {
    expect (said, problem_with("Quarry Rd,{said},street")) == (said, :not_listed)
  }

  for said in [
    "Main St", "MAIN STREET", "Willow Dr.", "Oak St", "West End Ave", "Fifth Ave", "Broadway",
  ] {
    expect (said, problem_with("Quarry Rd,{said}, Street")) == (said, none)
  }
}

test "another name can't be a listed one" {
  for typed in [
    "Main St", "main street", "Willow Dr", "N Willow Dr", "Willow Dr South", "Fifth Ave",
  ] {
    expect (typed, problem_with("{typed},Broadway,street")) == (typed, :listed)
  }

  expect problem_with("{each("Main Ave", "Old Main St", "E Willow Dr")},Broadway,street") is none
}

test "another name is held to the rules for every row" {
  expect problem_with("6th Ave,Broadway,street") == :has_digit
  expect problem_with("Quarry Rd,5th Ave,street") == :has_digit
  expect problem_with("Parkway,Broadway,street") == :needs_context
  expect problem_with("xst,Broadway,street") == :repeated
  expect parsed(
    "typed,said,kind\nMLK Blvd,Main St,street\nMLK Boulevard,Broadway,street"
  ) fails BadRow { line: 3, problem: :repeated }
}
