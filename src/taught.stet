// Finds a station's shorthand in a message, before the program's own rules read it. An entry
// becomes one token that carries its meaning, and another name for a street becomes its real one.
import ./announce { find_listed_streets }
import ./directory { Directory }
import ./glossary { Entry, Glossary }
import ./letter_pairs
import ./message { Message, Span }
import ./tokens { Token, numbers_in }
import ./typed_names { Name }

// These tokens stand in for some that were typed.
data Replacement { size: Size, tokens: List<Token> } where size > 0

fn has_number(tokens: [Token]) -> Bool { tokens.any(token => token.content is :number(_)) }

// Makes the replacement that's proposed at each position, unless an earlier one overlaps it.
// Whatever is proposed, one with a number on either side is never made.
fn replaced(typed: [Token], proposals: [Replacement?]) -> List<Token> {
  proved require proposals.size == typed.size
  proved require every at, proposal in proposals {
    if proposal is some(replacement) { at + replacement.size <= typed.size }
  }

  claim numbers_in(result) == numbers_in(typed)

  var tokens = List<Token>(), at = 0
  while at < typed.size {
    invariant 0 <= at <= typed.size and numbers_in(tokens) == numbers_in(typed[..at])

    if proposals[at] is some(proposal)
        and not has_number(typed[at..at + proposal.size])
        and not has_number(proposal.tokens) {
      tokens.extend(proposal.tokens)
      at += proposal.size
    } else {
      tokens.push(typed[at])
      at += 1
    }
  }

  tokens
}

// Returns whether the entry, whose words were typed at `start`, is what's meant there. A taught w/
// isn't in w/o.
fn applies(message: Message, entry: Entry, start: Size) -> Bool {
  last = start + entry.typed.size - 1
  splits_pair = not message.is_word(last) and letter_pairs.starts_pair(message, last - 1)
  not splits_pair and (entry.kind is not :label or message.is_cardinal(last + 1))
}

// Returns whether it's the mark of "Spc. 44" or Spc-44, which is only spelling, as it is after Apt.
fn is_mark_after_unit(message: Message, at: Int) -> Bool {
  joins_number =
    message.is_number(at + 1) and message.is_joined(at + 1) and not message.is_joined(at - 1)
  message.is_joined(at) and (message.key(at) == "." or (message.key(at) == "-" and joins_number))
}

fn entries_at(message: Message, glossary: Glossary, start: Size) -> List<Frozen<Entry>> {
  proved require start < message.tokens.size
  claim every entry in result { start + entry.typed.size <= message.tokens.size }

  glossary.entries_at(message.keys_from(start))
    .filter(entry => applies(message, entry.value, start))
}

// Returns the longest of the entries, as one token.
fn longest(message: Message, entries: [Frozen<Entry>], start: Size) -> Replacement? {
  proved require every entry in entries { start + entry.typed.size <= message.tokens.size }
  claim if result is some(proposal) { start + proposal.size <= message.tokens.size }

  entry = try entries.max_by(entry => entry.typed.size)
  token = Token {
    content: :word(entry.typed.join(" ")),
    is_joined: message.is_joined(start),
    entry,
  }

  has_mark = entry.kind is :unit and is_mark_after_unit(message, start + entry.typed.size)
  Replacement { size: entry.typed.size + if has_mark { 1 } else { 0 }, tokens: [token] }
}

fn has_entry(message: Message, glossary: Glossary) -> Bool {
  for at in 0..message.tokens.size {
    if not entries_at(message, glossary, at).is_empty() { return true }
  }

  false
}

// Replaces the entries that none of these names could take a word from. One that overlaps an entry
// that has to wait has to wait too.
fn replace_undisputed(message: Message, glossary: Glossary, names: [Name]) -> Message {
  proved require typed_names.are_in(message, names)
  claim numbers_in(result.tokens) == numbers_in(message.tokens)

  var is_disputed = typed_names.sizes(message, names).map(size => size > 0)
  var proposals = List<Replacement?>.filled(message.tokens.size, none)
  for at in 0..message.tokens.size {
    proposal = longest(message, entries_at(message, glossary, at), at) else continue
    edit words = is_disputed[at..at + proposal.size]
    if words.has(true) { words.fill(true) } else { proposals[at] = proposal }
  }

  Message.new(replaced(message.tokens, proposals))
}

fn has_other_name(message: Message, directory: Directory, glossary: Glossary) -> Bool {
  glossary.has_other_names()
    and typed_names.possible(message, glossary.extend(directory))
      .any(name => glossary.real_street(name.street) is not none)
}

// Returns the words of the real street, if the span can only be another name for that one.
fn real_name(span: Span, glossary: Glossary) -> List<Token>? {
  claim if result is some(tokens) { not tokens.is_empty() }

  real = try glossary.real_street(try span.listed.first())
  is_sure = span.listed.all(
    index => glossary.real_street(index) is some(other) and other.keys() == real.keys()
  )
  if is_sure { real.words.map(word => word.token) } else { none }
}

// Returns the size of the longest listed name that each token is a part of. The spans are what the
// extended list finds, since a listed street may only be shown by another name that it crosses.
fn listed_sizes(message: Message, directory: Directory, spans: [Span]) -> List<Int> {
  proved require every span in spans { 0 <= span.start and span.name_end <= message.tokens.size }
  claim result.size == message.tokens.size

  var names =
    typed_names.possible(message, directory).filter(name => typed_names.is_plain(message, name))
  names.append(typed_names.found(message, directory))
  for span in spans { names.append(typed_names.inside(message, directory, span)) }
  typed_names.sizes(message, names)
}

// Replaces the entries that take no word from a listed street, and the other names that are longer
// than any listed one that they overlap.
fn replace_rest(message: Message, directory: Directory, glossary: Glossary) -> List<Token> {
  claim numbers_in(result) == numbers_in(message.tokens)

  extended = glossary.extend(directory)
  spans = find_listed_streets(message.tokens, extended).streets
  listed = listed_sizes(message, directory, spans)
  var proposals = List.filled_by(message.tokens.size, at => {
    entries = entries_at(message, glossary, at)
      .filter(entry => listed[at..at + entry.typed.size].all(size => size == 0))

    longest(message, entries, at)
  })

  for span in spans {
    var tokens = real_name(span, glossary) else continue

    // A compass point beside the name stays. So does a St that it shares with the street before.
    start =
      typed_names.inside(message, extended, span).map(name => name.start).min() else span.start
    size = span.name_end - start
    is_beaten = listed[start..span.name_end].any(other => other >= size)
      or (proposals[start] is some(entry) and entry.size > size)

    // A taught Sixth Ave is found in "6th Ave", but the crew has to hear the 6.
    if is_beaten or has_number(message.tokens[start..span.name_end]) { continue }
    tokens[0].is_joined = message.is_joined(start)
    tokens[tokens.size - 1].lacks_type = span.lacks_type
    proposals[start] = Replacement { size, tokens }
  }

  replaced(message.tokens, proposals)
}

// A street is found by the words around it, and those may be entries, as in "12 Ft Hamilton XST
// Main St". So the entries that are least likely to be a part of a name are replaced first.
pub fn apply(take typed: List<Token>, directory: Directory, glossary: Glossary) -> List<Token> {
  // Whatever is taught, no number is lost, added or moved.
  claim numbers_in(result) == numbers_in(old typed)

  if glossary.is_empty() { return typed }
  extended = glossary.extend(directory)
  var message = Message.new(typed)
  if has_entry(message, glossary) {
    message = replace_undisputed(message, glossary, typed_names.possible(message, extended))
  }

  // A large list has a street named after almost any one word.
  if has_entry(message, glossary) {
    likely =
      typed_names.possible(message, extended).filter(name => name.size() > 1 or not name.is_bare)
    message = replace_undisputed(message, glossary, likely + typed_names.found(message, extended))
  }

  if has_entry(message, glossary) or has_other_name(message, directory, glossary) {
    replace_rest(message, directory, glossary)
  } else {
    message.tokens
  }
}
