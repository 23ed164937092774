// Reads a station's shorthand file, which is CSV with a header row.
import csv
import unicode
import ./directory { Directory }
import ./glossary { Entry, Glossary }
import ./street { Street }
import ./tokens { Token }
import ./vocabulary { Kind }

pub table Problem | message: LogLine {
  no_columns      | "the first row has to name the columns typed, said and kind"
  no_typed        | "typed has no word"
  no_said         | "said has no word"
  unknown_kind    | "the kind has to be word, unit, label or street"
  has_digit       | "typed and said can't have a digit"
  repeated        | "typed repeats an earlier row's"
  needs_context   | "typed is only a street type or a compass point, which context has to settle"
  two_meanings    | "said has an abbreviation with two meanings, so write it out"
  listed          | "typed is already in the street list"
  not_listed      | "said has to be a street of the list, without a compass point"
}

pub data BadRow { line: Int, problem: Problem }

fn has_word(text: [Token]) -> Bool { text.any(token => token.content is :word(_)) }

fn has_digit(text: Str) -> Bool {
  text.char_list().any(c => unicode.digit_value(c) is not none)
}

// Returns whether it's only a street type or a compass point, as St, "Road." and N.W. are.
fn needs_context(typed: [Text]) -> Bool {
  match typed.filter(key => key != ".") {
    [key] => vocabulary.street_type(key) is not none or vocabulary.compass_point(key) is not none
    [first, second] => vocabulary.double_point(first, second) is not none
    else => false
  }
}

// Returns the keys of what's typed, if the row has what every kind needs.
fn read_keys(typed: Str, said: Str) -> List<Text> {
  claim if succeeds { not result.is_empty() and not has_digit(said) }

  if has_digit(typed) or has_digit(said) { fail Problem.has_digit }
  typed_tokens = tokens.read(typed)
  if not has_word(typed_tokens) { fail Problem.no_typed }
  if not has_word(tokens.read(said)) { fail Problem.no_said }
  keys = typed_tokens.map(token => token.key())
  if needs_context(keys) { fail Problem.needs_context }
  keys
}

fn read_entry(typed: Str, said: Str, kind_name: Str) -> Entry {
  // A meaning never gives the speech system a digit, or an abbreviation to guess at.
  claim if succeeds {
    (every c in result.said.char_list() { unicode.digit_value(c) is none })
      and every token in tokens.read(result.said) {
        token.key().size <= 1 or not vocabulary.is_ambiguous(token.key())
      }
  }

  keys = read_keys(typed, said)
  kind = Kind.from_name(kind_name) else fail Problem.unknown_kind
  if tokens.read(said).any(token => vocabulary.has_two_meanings(token.key())) {
    fail Problem.two_meanings
  }

  Entry { typed: keys, said, kind }
}

// Returns the compass points of each listed street that has this one's name and type.
fn listed_halves(directory: Directory, name: Street) -> List<List<Text>> {
  keys = name.words[name.name_start..name.type_end].map(word => word.token.key())
  directory.forms_at(keys).filter_map(form => {
    listed = directory.streets[form.street]
    is_whole = form.size() == keys.size and form.to >= listed.type_end
    if is_whole { listed.compass_points() } else { none }
  })
}

fn read_other_name(typed: Str, directory: Directory) -> Street {
  name = street.parse(typed) else fail Problem.no_typed
  if listed_halves(directory, name)
      .any(half => not name.has_compass_points() or half == name.compass_points()) {
    fail Problem.listed
  }

  name
}

// The West of West End Ave is a part of its name, since it's written out and chooses no half.
fn read_real_street(said: Str, directory: Directory) -> Street {
  real = street.parse(said) else fail Problem.no_said
  halves = listed_halves(directory, real)
  points = real.words[..real.name_start] + real.words[real.type_end..]
  has_point = points.any(word => vocabulary.is_compass_letters(word.token.key()))
    or (real.has_compass_points() and halves.any(half => half != real.compass_points()))
  if halves.is_empty() or has_point { fail Problem.not_listed }
  real
}

// What the earlier rows have typed. Streets are compared in full too, since Blvd is Boulevard.
type Earlier { typed: Set<List<Text>> = Set(), streets: Set<List<Text>> = Set() }

fn note(edit earlier: Set<List<Text>>, keys: [Text]) {
  if earlier.has(keys) { fail Problem.repeated }
  earlier.add(keys)
}

data Row { typed: Str, said: Str, kind: Text }

// Returns the keys of a street's name, with Blvd in full but Plz as it is.
fn keys_as_written(name: Str) -> List<Text> {
  (street.of_tokens(tokens.read(name)) else return []).keys()
}

// A row that gives Oak Plz for Oak Plaza isn't needed, but it mustn't keep the filter from
// starting.
fn only_shortens(row: Row) -> Bool {
  street.parse(row.typed)?.keys() == street.parse(row.said)?.keys()
    and keys_as_written(row.typed) != keys_as_written(row.said)
}

fn add_row(edit glossary: Glossary, edit earlier: Earlier, row: Row, directory: Directory) {
  if row.kind == "street" {
    note(edit earlier.typed, read_keys(row.typed, row.said))
    if only_shortens(row) {
      _ = read_real_street(row.said, directory)
      return
    }

    name = read_other_name(row.typed, directory)
    note(edit earlier.streets, keys_as_written(row.typed))
    glossary.add_other_name(directory, name, read_real_street(row.said, directory))
  } else {
    entry = read_entry(row.typed, row.said, row.kind)
    note(edit earlier.typed, entry.typed)
    glossary.add(entry)
  }
}

// A bad row refuses the whole file, so that the station never relies on an entry that was skipped.
pub fn parse(text: Str, directory: Directory) -> Glossary {
  if text.trim_prefix("\u{feff}").is_blank() { fail BadRow { line: 1, problem: :no_columns } }
  var rows = csv.named_reader(text, ',')
  rows.rename_columns(name => name.trim().lower_ascii())
  if not (rows.names.has("typed") and rows.names.has("said") and rows.names.has("kind")) {
    fail BadRow { line: 1, problem: :no_columns }
  }

  var glossary = Glossary.new(), earlier = Earlier {}
  while rows.next() {
    typed = rows.get("typed") else panic("every row has the header's columns")
    said = rows.get("said") else panic("every row has the header's columns")
    kind = rows.get("kind") else panic("every row has the header's columns")
    row = Row { typed, said, kind: unicode.trim(kind).lower_ascii() }
    add_row(edit glossary, edit earlier, row, directory) catch problem {
      fail BadRow { line: rows.line, problem }
    }
  }

  glossary
}
