// Reads a station's shorthand file, which is CSV with a header row.
import csv
import unicode
import ./glossary { Entry, Glossary, Kind }
import ./tokens { Token }

pub table Problem | message: LogLine {
  no_columns      | "the first row has to name the columns typed, said and kind"
  no_typed        | "typed has no word"
  no_said         | "said has no word"
  unknown_kind    | "the kind has to be word"
}

pub data BadRow { line: Int, problem: Problem }

fn has_word(text: [Token]) -> Bool { text.any(token => token.content is :word(_)) }

fn read_entry(typed: Str, said: Str, kind_name: Str) -> Entry {
  typed_tokens = tokens.read(typed)
  if not has_word(typed_tokens) { fail Problem.no_typed }
  if not has_word(tokens.read(said)) { fail Problem.no_said }
  kind = Kind.from_name(unicode.trim(kind_name).lower_ascii()) else fail Problem.unknown_kind
  Entry { typed: typed_tokens.map(token => token.key()), said, kind }
}

// A bad row refuses the whole file, so that the station never relies on an entry that was skipped.
pub fn parse(text: Str) -> Glossary {
  if text.trim_prefix("\u{feff}").is_blank() { fail BadRow { line: 1, problem: :no_columns } }
  var rows = csv.named_reader(text, ',')
  rows.rename_columns(name => name.trim().lower_ascii())
  if not (rows.names.has("typed") and rows.names.has("said") and rows.names.has("kind")) {
    fail BadRow { line: 1, problem: :no_columns }
  }

  var glossary = Glossary.new()
  while rows.next() {
    typed = rows.get("typed") else panic("every row has the header's columns")
    said = rows.get("said") else panic("every row has the header's columns")
    kind = rows.get("kind") else panic("every row has the header's columns")
    entry = read_entry(typed, said, kind) catch problem { fail BadRow { line: rows.line, problem } }
    glossary.add(entry)
  }

  glossary
}
