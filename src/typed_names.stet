// Finds the words of a message that belong to a street's name, so that the station's shorthand can
// leave them alone.
import ./announce { find_listed_streets }
import ./directory { Directory, Form }
import ./letter_pairs
import ./message { Message, Span }
import ./vocabulary

// The tokens from `start` up to `end` are one way to type a street of the directory.
pub data Name {
  start: Size,
  end: Size,
  street: Size,
  is_bare: Bool,           // It lacks its type, so it may be a plain word.
  has_point_letter: Bool,  // It has a compass point such as S, which may be other shorthand's.
} where start < end

pub fn Name.size(self) -> Int { @end - @start }

pub spec fn are_in(message: Message, names: [Name]) -> Bool {
  every name in names { name.end <= message.tokens.size }
}

fn name_of(message: Message, directory: Directory, form: Form, start: Size) -> Name {
  proved require form.street < directory.streets.size and start + form.size() <= message.keys.size

  street = directory.streets[form.street]
  end = start + form.size()
  has_point_letter = (form.from < street.name_start
      and vocabulary.is_compass_letters(message.key(start)))
    or (form.to > street.type_end and vocabulary.is_compass_letters(message.key(end - 1)))
  Name { start, end, street: form.street, is_bare: directory.is_bare(form), has_point_letter }
}

fn starting_at(message: Message, directory: Directory, start: Size) -> List<Name> {
  proved require start < message.tokens.size
  claim are_in(message, result)

  directory.forms_at(message.keys_from(start)).map(form => name_of(message, directory, form, start))
}

// Returns every name whose words are in the message, whether or not a street is meant by them.
pub fn possible(message: Message, directory: Directory) -> List<Name> {
  claim are_in(message, result)

  var names = List<Name>()
  for start in 0..message.tokens.size { names.append(starting_at(message, directory, start)) }
  names
}

// Returns the ways that the span has of typing the streets that it may be.
pub fn inside(message: Message, directory: Directory, span: Span) -> List<Name> {
  proved require 0 <= span.start and span.name_end <= message.tokens.size
  claim every name in result { name.end <= span.name_end }

  var names = List<Name>()
  for start in span.start..span.name_end { names.append(starting_at(message, directory, start)) }

  names.filter(name => name.end <= span.name_end and span.listed.has(name.street))
}

// Returns the names that are taken for streets.
pub fn found(message: Message, directory: Directory) -> List<Name> {
  claim are_in(message, result)

  spans = find_listed_streets(message.tokens, directory).streets
  spans.flat_map(span => inside(message, directory, span))
}

// Returns whether it's a street's name in any context, as it is in "2 dogs Ft Hamilton Pkwy". The O
// St of "n/o St Johns Rd" isn't.
pub fn is_plain(message: Message, name: Name) -> Bool {
  not name.is_bare
    and not letter_pairs.starts_pair(message, name.start - 2)
    and not letter_pairs.starts_pair(message, name.end - 1)
}

// Returns the size of the longest name that each token is a part of, which is 0 if it's in none. A
// name with a compass letter is also there without it, which leaves that letter free.
pub fn sizes(message: Message, names: [Name]) -> List<Int> {
  proved require are_in(message, names)
  claim result.size == message.tokens.size

  var longest = List.filled(message.tokens.size, 0)
  for name in names {
    if name.has_point_letter { continue }
    for at in name.start..name.end { longest[at] = max(longest[at], name.size()) }
  }

  longest
}
