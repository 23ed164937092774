// Finds a station's shorthand in a message, before the program's own rules read it. An entry
// becomes one token that carries its meaning.
import ./directory { Directory }
import ./glossary { Entry, Glossary }
import ./message { Message }
import ./tokens { Token, numbers_in }
import ./typed_names { Name }

// These tokens stand in for some that were typed.
data Replacement { size: Size, tokens: List<Token> } where size > 0

fn has_number(tokens: [Token]) -> Bool { tokens.any(token => token.content is :number(_)) }

// Makes the replacement that's proposed at each position, unless an earlier one overlaps it.
fn replaced(typed: [Token], proposals: [Replacement?]) -> List<Token> {
  proved require proposals.size == typed.size
  claim numbers_in(result) == numbers_in(typed)

  var tokens = List<Token>(), at = 0
  while at < typed.size {
    invariant 0 <= at <= typed.size and numbers_in(tokens) == numbers_in(typed[..at])

    if proposals[at] is some(proposal)
        and proposal.size <= typed.size - at
        and not has_number(typed[at..at + proposal.size])
        and not has_number(proposal.tokens) {
      tokens.extend(proposal.tokens)
      at += proposal.size
    } else {
      tokens.push(typed[at])
      at += 1
    }
  }

  tokens
}

// Returns whether the entry, whose words were typed at `start`, is what's meant there. A taught w/
// isn't in w/o.
fn applies(message: Message, entry: Entry, start: Size) -> Bool {
  last = start + entry.typed.size - 1
  splits_pair = not message.is_word(last) and message.starts_letter_pair(last - 1)
  not splits_pair and (entry.kind is not :label or message.is_cardinal(last + 1))
}

// Returns whether it's the mark of "Spc. 44" or Spc-44, which is only spelling, as it is after Apt.
fn is_spelling_mark(message: Message, at: Int) -> Bool {
  joins_number =
    message.is_number(at + 1) and message.is_joined(at + 1) and not message.is_joined(at - 1)
  message.is_joined(at) and (message.key(at) == "." or (message.key(at) == "-" and joins_number))
}

fn entries_at(message: Message, glossary: Glossary, start: Size) -> List<Frozen<Entry>> {
  glossary.entries_at(message.keys_from(start))
    .filter(entry => applies(message, entry.value, start))
}

// Returns the longest of the entries, as one token.
fn longest(message: Message, entries: [Frozen<Entry>], start: Size) -> Replacement? {
  entry = try entries.max_by(entry => entry.typed.size)
  token = Token {
    content: :word(entry.typed.join(" ")),
    is_joined: message.is_joined(start),
    entry,
  }

  has_mark = entry.kind is :unit and is_spelling_mark(message, start + entry.typed.size)
  Replacement { size: entry.typed.size + if has_mark { 1 } else { 0 }, tokens: [token] }
}

fn has_entry(message: Message, glossary: Glossary) -> Bool {
  for at in 0..message.tokens.size {
    if not entries_at(message, glossary, at).is_empty() { return true }
  }

  false
}

// Replaces the entries that none of these names could take a word from. One that overlaps an entry
// that has to wait has to wait too.
fn replace_undisputed(message: Message, glossary: Glossary, names: [Name]) -> Message {
  claim numbers_in(result.tokens) == numbers_in(message.tokens)

  var is_disputed = typed_names.sizes(message, names).map(size => size > 0)
  var proposals = List<Replacement?>.filled(message.tokens.size, none)
  for at in 0..message.tokens.size {
    proposal = longest(message, entries_at(message, glossary, at), at) else continue
    edit words = is_disputed[at..at + proposal.size]
    if words.has(true) { words.fill(true) } else { proposals[at] = proposal }
  }

  Message.new(replaced(message.tokens, proposals))
}

// Replaces the entries that take no word from a listed street.
fn replace_rest(message: Message, directory: Directory, glossary: Glossary) -> List<Token> {
  claim numbers_in(result) == numbers_in(message.tokens)

  plain =
    typed_names.possible(message, directory).filter(name => typed_names.is_plain(message, name))
  listed_sizes = typed_names.sizes(message, plain + typed_names.found(message, directory))
  proposals = List.filled_by(message.tokens.size, at => {
    entries = entries_at(message, glossary, at).filter(entry => {
      listed_sizes[at..at + entry.typed.size].all(size => size == 0)
    })

    longest(message, entries, at)
  })

  replaced(message.tokens, proposals)
}

// A street is found by the words around it, and those may be entries, as in "12 Ft Hamilton XST
// Main St". So the entries that are least likely to be a part of a name are replaced first.
pub fn apply(take typed: List<Token>, directory: Directory, glossary: Glossary) -> List<Token> {
  // Whatever is taught, no number is lost, added or moved.
  claim numbers_in(result) == numbers_in(old typed)

  if glossary.is_empty() { return typed }
  var message = Message.new(typed)
  if has_entry(message, glossary) {
    message = replace_undisputed(message, glossary, typed_names.possible(message, directory))
  }

  // A large list has a street named after almost any one word.
  if has_entry(message, glossary) {
    likely =
      typed_names.possible(message, directory).filter(name => name.size() > 1 or not name.is_bare)
    message = replace_undisputed(message, glossary, likely + typed_names.found(message, directory))
  }

  if has_entry(message, glossary) {
    replace_rest(message, directory, glossary)
  } else {
    message.tokens
  }
}
