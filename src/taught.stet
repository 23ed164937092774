// Finds a station's shorthand in a message, before the program's own rules read it. An entry
// becomes one token that carries its meaning.
import ./glossary { Entry, Glossary }
import ./message { Message }
import ./tokens { Token, numbers_in }

// These tokens stand in for some that were typed.
data Replacement { size: Size, tokens: List<Token> } where size > 0

fn has_number(tokens: [Token]) -> Bool { tokens.any(token => token.content is :number(_)) }

// Makes the replacement that's proposed at each position, unless an earlier one overlaps it.
fn replaced(typed: [Token], proposals: [Replacement?]) -> List<Token> {
  proved require proposals.size == typed.size
  claim numbers_in(result) == numbers_in(typed)

  var tokens = List<Token>(), at = 0
  while at < typed.size {
    invariant 0 <= at <= typed.size and numbers_in(tokens) == numbers_in(typed[..at])

    if proposals[at] is some(proposal)
        and proposal.size <= typed.size - at
        and not has_number(typed[at..at + proposal.size])
        and not has_number(proposal.tokens) {
      tokens.extend(proposal.tokens)
      at += proposal.size
    } else {
      tokens.push(typed[at])
      at += 1
    }
  }

  tokens
}

// Returns whether the entry, whose words were typed at `start`, is what's meant there. A taught w/
// isn't in w/o.
fn applies(message: Message, entry: Entry, start: Size) -> Bool {
  last = start + entry.typed.size - 1
  message.is_word(last) or not message.starts_letter_pair(last - 1)
}

fn entries_at(message: Message, glossary: Glossary, start: Size) -> List<Frozen<Entry>> {
  glossary.entries_at(message.keys_from(start))
    .filter(entry => applies(message, entry.value, start))
}

// Returns the longest of the entries, as one token.
fn longest(message: Message, entries: [Frozen<Entry>], start: Size) -> Replacement? {
  entry = try entries.max_by(entry => entry.typed.size)
  token = Token {
    content: :word(entry.typed.join(" ")),
    is_joined: message.is_joined(start),
    entry,
  }

  Replacement { size: entry.typed.size, tokens: [token] }
}

pub fn apply(take typed: List<Token>, glossary: Glossary) -> List<Token> {
  // Whatever is taught, no number is lost, added or moved.
  claim numbers_in(result) == numbers_in(old typed)

  if glossary.is_empty() { return typed }
  message = Message.new(typed)
  replaced(message.tokens, List.filled_by(message.tokens.size, at => {
    longest(message, entries_at(message, glossary, at), at)
  }))
}
