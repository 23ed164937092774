// Drops the marks that are only a part of how a listed street is written, as in Gen. Lee Ave. The
// rules that follow take any mark for the end of a name.
import ./compass/points
import ./directory { Directory, Form }
import ./glossary { Glossary }
import ./houses
import ./message { Message }
import ./short_forms
import ./street { Street }
import ./tokens { Token, numbers_in }
import ./units

// Returns the tokens with the numbers that a unit or a label claims settled, taught ones included.
fn with_labels_settled(typed: [Token], glossary: Glossary) -> Message {
  claim result.tokens == typed

  var message = Message.new(copy typed)
  units.settle(edit message)
  for at in 0..typed.size {
    for entry in glossary.entries_at(message.keys_from(at)) {
      number = at + entry.typed.size
      if entry.kind is not :word and message.is_cardinal(number) {
        _ = message.settle_number(number, :count)
      }
    }
  }

  message
}

// Returns whether only a compass point, if anything, stands between it and a house number.
fn follows_house(message: Message, at: Size) -> Bool {
  start = if points.is_leading(message, at - 1) { at - 1 } else { at }
  message.number_ending_at(start - 1) is some(number) and houses.may_be_house(message, number)
}

// Returns whether a full stop after this word of a name needn't be listed, as it needn't in
// "12 Capt. Cook Dr" or "Oak Hl. Rd".
fn may_have_stop(message: Message, at: Size, is_first: Bool) -> Bool {
  if is_first {
    not message.is_cardinal(at) and follows_house(message, at)
  } else {
    short_forms.is_short_form(message.key(at))
  }
}

// Few messages have a mark that could be a name's, and the rest needn't be searched.
fn has_likely_mark(message: Message, directory: Directory) -> Bool {
  for at, key in message.keys {
    is_stop = key == "."
      and at > 0
      and [true, false].any(is_first => may_have_stop(message, at - 1, is_first))
    if is_stop or directory.marks.has(key) { return true }
  }

  false
}

// Returns the tokens that the form covers, with any marks that the list has at its ends. It's none
// if any other mark parts its words, which are at `places`.
fn extent(message: Message, street: Street, form: Form, places: [Size]) -> (Int, Int)? {
  proved require places.size == form.size() and every at in places { at < message.tokens.size }
  claim if result is some((start, end)) { 0 <= start and end <= message.tokens.size }

  for offset in 1..places.size {
    word = places[offset - 1]
    next = places[offset]
    if next == word + 2
        and message.key(word + 1) == "."
        and may_have_stop(message, word, offset == 1) {
      continue
    }

    for at in word + 1..next {
      if not street.has_mark(form.from + offset, message.key(at)) { return none }
    }
  }

  var start: Int = places[0], end: Int = places[places.size - 1] + 1
  while form.from == 0 and start > 0 and street.has_mark(0, message.key(start - 1)) { start -= 1 }
  while form.to == street.words.size
      and end < message.tokens.size
      and street.has_mark(form.to, message.key(end)) {
    end += 1
  }

  (start, end)
}

// Returns whether each token is inside a listed name, with that name's marks.
fn find_names(message: Message, directory: Directory) -> List<Bool> {
  claim result.size == message.tokens.size

  var places = List<Size>()
  for at in 0..message.tokens.size {
    if street.is_name_token(message.tokens, at) { places.push(at) }
  }

  keys = places.map(at => Text(message.key(at)))
  var is_in_name = List.filled(message.tokens.size, false)
  for first in 0..places.size {
    for form in directory.forms_at(keys[first..]) {
      // A listed "#9 Rd" has no claim to the # of every #9.
      if form.size() == 1 and directory.is_bare(form) { continue }
      words = places[first..first + form.size()]
      (start, end) = extent(message, directory.streets[form.street], form, words) else continue
      for at in start..end { is_in_name[at] = true }
    }
  }

  is_in_name
}

// Returns the tokens as they'd be if each of those marks had been typed as a space.
pub fn drop(take typed: List<Token>, directory: Directory, glossary: Glossary) -> List<Token> {
  // No number is lost, added or moved.
  claim numbers_in(result) == numbers_in(old typed)

  if typed.all(token => token.content is not :mark(_)) { return typed }
  message = with_labels_settled(typed, glossary)
  extended = glossary.extend(directory)
  if not has_likely_mark(message, extended) { return typed }
  is_in_name = find_names(message, extended)
  var tokens = List<Token>(), follows_mark = false
  for at, token in typed {
    invariant numbers_in(tokens) == numbers_in(typed[..at])

    is_dropped = is_in_name[at] and not street.is_name_token(typed, at)
    if not is_dropped {
      tokens.push(Token { ..token, is_joined: token.is_joined and not follows_mark })
    }

    follows_mark = is_dropped
  }

  tokens
}
