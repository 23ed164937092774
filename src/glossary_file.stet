// Reads a station's shorthand file, which is CSV with a header row.
import csv
import unicode
import ./glossary { Entry, Glossary, Kind }
import ./shorthand
import ./tokens { Token }

pub table Problem | message: LogLine {
  no_columns      | "the first row has to name the columns typed, said and kind"
  no_typed        | "typed has no word"
  no_said         | "said has no word"
  unknown_kind    | "the kind has to be word, unit or label"
  has_digit       | "typed and said can't have a digit"
  repeated        | "typed repeats an earlier row's"
  needs_context   | "typed is only a street type or a compass point, which context has to settle"
  two_meanings    | "said has an abbreviation with two meanings, so write it out"
}

pub data BadRow { line: Int, problem: Problem }

fn has_word(text: [Token]) -> Bool { text.any(token => token.content is :word(_)) }

fn has_digit(text: Str) -> Bool {
  text.char_list().any(c => unicode.digit_value(c) is not none)
}

// Returns whether it's only a street type or a compass point, as St, "Road." and N.W. are.
fn needs_context(typed: [Text]) -> Bool {
  match typed.filter(key => key != ".") {
    [key] => shorthand.street_type(key) is not none or shorthand.direction(key) is not none
    [first, second] => shorthand.double_point(first, second) is not none
    else => false
  }
}

fn read_entry(typed: Str, said: Str, kind_name: Str) -> Entry {
  // A meaning never gives the speech system a digit, or an abbreviation to guess at.
  claim if succeeds {
    (every c in result.said.char_list() { unicode.digit_value(c) is none })
      and every token in tokens.read(result.said) {
        token.key().size <= 1 or not shorthand.is_ambiguous(token.key())
      }
  }

  if has_digit(typed) or has_digit(said) { fail Problem.has_digit }
  typed_tokens = tokens.read(typed)
  said_tokens = tokens.read(said)
  if not has_word(typed_tokens) { fail Problem.no_typed }
  if not has_word(said_tokens) { fail Problem.no_said }
  kind = Kind.from_name(unicode.trim(kind_name).lower_ascii()) else fail Problem.unknown_kind
  keys = typed_tokens.map(token => token.key())
  if needs_context(keys) { fail Problem.needs_context }
  if said_tokens.any(token => shorthand.has_two_meanings(token.key())) { fail Problem.two_meanings }
  Entry { typed: keys, said, kind }
}

// A bad row refuses the whole file, so that the station never relies on an entry that was skipped.
pub fn parse(text: Str) -> Glossary {
  if text.trim_prefix("\u{feff}").is_blank() { fail BadRow { line: 1, problem: :no_columns } }
  var rows = csv.named_reader(text, ',')
  rows.rename_columns(name => name.trim().lower_ascii())
  if not (rows.names.has("typed") and rows.names.has("said") and rows.names.has("kind")) {
    fail BadRow { line: 1, problem: :no_columns }
  }

  var glossary = Glossary.new(), seen = Set<List<Text>>()
  while rows.next() {
    typed = rows.get("typed") else panic("every row has the header's columns")
    said = rows.get("said") else panic("every row has the header's columns")
    kind = rows.get("kind") else panic("every row has the header's columns")
    entry = read_entry(typed, said, kind) catch problem { fail BadRow { line: rows.line, problem } }
    if seen.has(entry.typed) { fail BadRow { line: rows.line, problem: :repeated } }
    seen.add(entry.typed)
    glossary.add(entry)
  }

  glossary
}
