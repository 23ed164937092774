// Finds the letters that look like a compass point but are a part of other shorthand, as in 80's,
// e.m.s., s/sx or "n & v". The shorthand has no end, so this goes by its shape: whatever touches a
// letter ties it, except for plain punctuation or a street. A few words, such as Tower, tie it too.
import ../directory { Directory, Form }
import ../highways
import ../letter_pairs
import ../message { Message }
import ../street_context
import ../units
import ../vocabulary
import ./points

// These only separate the parts of a message.
fn is_punctuation(key: Str) -> Bool {
  key is "," | ";" | ":" | "." | "!" | "?" | "-" | "@" | "(" | ")" | "[" | "]" | "\"" | "“" | "”"
}

// These join two things, even with spaces around them. The two may be streets that cross.
fn is_link(key: Str) -> Bool { key is "/" | "&" | "+" | "=" | "and" | "or" }

// Returns whether it's a letter that's no part of a number such as 4B or P1.
fn is_lone_letter(message: Message, at: Int) -> Bool {
  is_letter = message.is_word(at) and message.last_typed(at).char_count() == 1
  is_letter and not message.is_number_letter(at) and not message.starts_code(at)
}

// Returns the listed names that start here. If A St or Fall Rd is listed, "a" or "fall" still
// isn't a sign of it.
fn names_at(message: Message, directory: Directory, at: Int) -> List<Form> {
  key = message.key(at)
  is_too_plain = message.is_letter(at)
    or message.is_cardinal(at)
    or vocabulary.is_connector(key)
    or vocabulary.is_incident_word(key)
  directory.forms_at(message.keys_from(at)).filter(form => form.size() > 1 or not is_too_plain)
}

// An unlisted name may only be one word long, or "s/sx Elm St" would be a crossing with Sx Elm St.
fn is_street_name(message: Message, directory: Directory, at: Int) -> Bool {
  message.is_ordinal(at)
    or highways.starts_highway(message, at)
    or street_context.is_final_type(message, at + 1)
    or (vocabulary.is_firm_type(message.key(at + 1))
      and vocabulary.is_compass_letters(message.key(at + 2)))
    or not names_at(message, directory, at).is_empty()
}

// Returns whether it's the rest of an address, as in Apt 4, #4 or exit 12.
fn names_number(message: Message, at: Int) -> Bool {
  key = message.key(at)
  is_label =
    key == "#" or vocabulary.is_way_in(key) or (key != "u" and vocabulary.unit(key) is not none)
  is_label and message.is_number(at + 1)
}

// No street has been found yet, so these two only say whether one looks likely.

fn may_start_street(message: Message, directory: Directory, at: Int) -> Bool {
  key = message.key(at)
  may_start_name = vocabulary.compass_point(key) is not none
    or vocabulary.title(key) is not none
    or highways.is_owner(key)
  is_street_name(message, directory, at)
    or (may_start_name and is_street_name(message, directory, at + 1))
}

fn may_end_street(message: Message, directory: Directory, at: Int) -> Bool {
  last = if vocabulary.compass_point(message.key(at)) is none { at } else { at - 1 }
  if vocabulary.is_firm_type(message.key(last)) { return true }
  if highways.starts_highway(message, last - 1) { return true }
  listed_name_size(message, directory, at) > 0
}

// Returns the size of the longest listed name that ends here, which is 0 if none does.
fn listed_name_size(message: Message, directory: Directory, at: Int) -> Int {
  for start in max(at + 1 - directory.most_words, 0)..=at {
    size = at + 1 - start
    if names_at(message, directory, start).any(form => form.size() == size) { return size }
  }

  0
}

// Returns whether it's the N of "Tower N", as it isn't in "100 block N", "2nd fl N" or a listed
// "South Gate N".
fn follows_label(message: Message, directory: Directory, at: Int) -> Bool {
  label = at - 1
  (vocabulary.takes_letter(message.key(label))
      or vocabulary.takes_letter(message.last_typed(label)))
    and not units.is_measure(message, label)
    and not message.is_ordinal(label - 1)
    and listed_name_size(message, directory, label) < 2
}

fn is_taught_word(message: Message, at: Int) -> Bool {
  message.tokens.get(at)?.entry?.kind is some(:word)
}

// Returns whether it's the n of "n, v" or the w of "Oak St w chest pain". Any word that the
// station has taught may be a complaint.
fn starts_complaint(message: Message, directory: Directory, at: Int) -> Bool {
  next = at + 1
  match message.key(at) {
    "n" => {
      second = if message.key(next) == "," { at + 2 } else { next }
      message.first_typed(second) == "v" and not may_start_street(message, directory, second)
    }
    "w" => {
      is_small = message.tokens.get(at)?.content is :word("w")
      (vocabulary.is_incident_word(message.first_typed(next))
          or (is_small and is_taught_word(message, next)))
        and not may_start_street(message, directory, next)
        and may_end_street(message, directory, at - 1)
    }
    else => false
  }
}

fn is_tied_to_previous(message: Message, directory: Directory, at: Int) -> Bool {
  previous = at - 1
  key = message.key(previous)
  follows_letter = is_lone_letter(message, previous - 1)
  if is_link(key) and (follows_letter or message.is_joined(at)) {
    return letter_pairs.starts_pair(message, at - 2)
      or not may_end_street(message, directory, at - 2)
  }

  if not message.is_joined(at) { return false }
  if message.is_word(previous) { return not may_end_street(message, directory, previous) }
  not is_punctuation(key)
    or (follows_letter
      and message.is_joined(previous)
      and not may_end_street(message, directory, at - 2))
}

fn is_tied_to_next(message: Message, directory: Directory, at: Int) -> Bool {
  next = at + 1
  key = message.key(next)
  if is_link(key) {
    if letter_pairs.starts_pair(message, at) { return true }
    return not may_start_street(message, directory, at + 2) and not names_number(message, at + 2)
  }

  // The W of W42nd St is a compass point, though not of the street before it.
  if not message.is_joined(next) or message.is_number(next) or message.is_number_sign(next) {
    return false
  }

  if message.is_word(next) {
    return vocabulary.unit(key) is none and not may_start_street(message, directory, next)
  }

  not is_punctuation(key)
    or (is_lone_letter(message, at + 2)
      and message.is_joined(at + 2)
      and not may_start_street(message, directory, at + 2))
}

// These shapes are shorthand whatever streets are listed: 80's, #S, s/p and o/s.
pub spec fn is_plainly_tied(message: Message, at: Size) -> Bool {
  before = message.key(at - 1)
  after = message.key(at + 1)
  is_slashed_before = before == "/" and message.is_joined(at - 1) and message.is_letter(at - 2)
  is_slashed_after = after == "/" and message.is_joined(at + 2) and message.is_letter(at + 2)
  is_tied_before = message.is_joined(at)
    and not message.is_word(at - 1)
    and (before is "'" | "’" | "#" or (is_slashed_before and message.is_letter(at)))
  is_tied_after = message.is_joined(at + 1)
    and not message.is_word(at + 1)
    and not message.is_number(at + 1)
    and (after is "'" | "’" or (is_slashed_after and message.is_letter(at)))
  message.is_word(at)
    and vocabulary.is_compass_letters(message.key(at))
    and (is_tied_before or is_tied_after)
}

fn is_tied(message: Message, directory: Directory, at: Size) -> Bool {
  claim if is_plainly_tied(message, at) { result }
  claim if result {
    message.is_word(at) and vocabulary.is_compass_letters(message.key(at))
  }

  if not message.is_word(at) or not vocabulary.is_compass_letters(message.key(at)) { return false }

  // An apostrophe after a letter is kept in its word.
  if message.tokens[at].content is :word(word) and (word.contains("'") or word.contains("’")) {
    return true
  }

  // The two letters of N.W. don't tie each other.
  first = if message.is_joined(at) and points.starts_double(message, at - 1) { at - 1 } else { at }
  last = if message.is_joined(at + 1) and points.starts_double(message, at) { at + 1 } else { at }
  is_tied_to_previous(message, directory, first)
    or is_tied_to_next(message, directory, last)
    or follows_label(message, directory, first)
    or starts_complaint(message, directory, at)
}

pub fn find(edit message: Message, directory: Directory) {
  proved require every cue in message.cues { cue.role is :open }
  claim every at in 0..message.tokens.size {
    if is_plainly_tied(message, at) { message.is_tied(at) }
  }

  message.tie(List.filled_by(message.tokens.size, at => is_tied(message, directory, at)))
}
