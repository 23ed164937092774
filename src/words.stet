// Settles the words that no rule about streets or numbers has claimed.
import unicode
import ./compass/points
import ./message { Message, Role }
import ./tokens { Token }
import ./units
import ./vocabulary

fn is_capitals(word: Str) -> Bool { not word.char_list().any(c => unicode.is_lower(c)) }

pub fn has_small_letters(typed: [Token]) -> Bool {
  typed.any(token => token.content is :word(word) and not is_capitals(word))
}

// Returns the word as a name is written, if it was typed all in capitals.
pub fn as_name(word: Str) -> Text {
  if not is_capitals(word) { return word }
  first = word.first_chars(1)
  "{first}{unicode.lower(word[first.size..])}"
}

fn role_in_street(word: Str, key: Str, do_capitals_stand_out: Bool) -> Role {
  if vocabulary.only_meaning(key) is some(meaning) { return :words(meaning) }

  // The CVA of "CVA Birch Rd" may have been taken for a part of the name.
  is_initials = do_capitals_stand_out and is_capitals(word) and vocabulary.needs_letters(key)
  if word.char_count() == 1 or vocabulary.is_unreadable(key) or is_initials {
    :letters
  } else {
    :words(as_name(word))
  }
}

// Capitals only stand out, as a sign of initials, if the rest of the message has small letters.
fn role_of(word: Str, key: Str, do_capitals_stand_out: Bool) -> Role {
  if vocabulary.only_meaning(key) is some(meaning) { return :words(meaning) }
  if vocabulary.needs_letters(key) and not (key == "ed" and word == "Ed") { return :letters }
  if word.char_count() == 1 and word != "a" { return :letters }
  if not is_capitals(word) { return :open }
  if do_capitals_stand_out and key.size <= 3 and not vocabulary.is_connector(key) {
    return :letters
  }

  // A speech system may spell out whatever is in capitals.
  :words(unicode.lower(word))
}

// A meaning such as "E R" belongs to a number that it was typed against, as any letters do.
fn role_of_meaning(said: Str) -> Role {
  if tokens.read(said).all(token => token.key().char_count() == 1) {
    :letters
  } else {
    :words(said)
  }
}

// Returns whether it's the a of 12a, the EA of 7EA or the EC of EC1, and not a word, as in 12at.
fn is_part_of_number(message: Message, at: Int) -> Bool {
  key = message.key(at)
  is_pair = message.ends_code(at) or message.starts_code(at)
  message.is_number_letter(at)
    or (is_pair
      and not message.is_in_street(at)
      and not vocabulary.is_connector(key)
      and not vocabulary.is_abbreviation(key))
}

fn is_bearing(message: Message, at: Int) -> Bool {
  last = if points.starts_sure_double(message, at) { at + 1 } else { at }
  not message.is_number_letter(at) and vocabulary.takes_bearing(message.key(last + 1))
}

// Nothing is left to settle an abbreviation by now, except that a compass point may be a bearing.
spec fn is_left_as_letters(before: Message, after: Message, at: Size) -> Bool {
  if before.is_open(at) and before.is_word(at) and vocabulary.is_ambiguous(before.key(at)) {
    after.cues.get(at)?.role is :letters
      or (after.cues.get(at)?.role is :words(_)
        and vocabulary.is_compass_letters(before.key(at))
        and (vocabulary.takes_bearing(before.key(at + 1))
          or (points.starts_double(before, at) and vocabulary.takes_bearing(before.key(at + 2)))))
  } else {
    before.is_open(at) or after.cues.get(at)?.role == before.cues.get(at)?.role
  }
}

pub fn settle(edit message: Message, do_capitals_stand_out: Bool) {
  claim every at in 0..message.tokens.size { is_left_as_letters(old message, message, at) }

  for at in 0..message.tokens.size {
    invariant every done in 0..at { is_left_as_letters(old message, message, done) }
    invariant message.cues[at..] == (old message).cues[at..]

    if message.is_open(at) and message.tokens[at].content is :word(word) {
      key = message.key(at)
      role: Role = if message.tokens[at].entry is some(entry) {
        role_of_meaning(entry.said)
      } else if message.is_tied(at) or is_part_of_number(message, at) {
        :letters
      } else if message.cues[at].is_in_street {
        role_in_street(word, key, do_capitals_stand_out)
      } else if points.point_at(message, at) is some(point) and is_bearing(message, at) {
        :words(point)
      } else if key is "blk" | "block" and units.is_measure(message, at) {
        :words("block")
      } else if key == "to" and message.is_number(at - 1) and message.is_number(at + 1) {
        :words("up to")
      } else {
        role_of(word, key, do_capitals_stand_out)
      }

      message.set_role(at, role)
    }
  }
}

fn is_said_as_letters(message: Message, at: Int) -> Bool {
  message.cues.get(at)?.role is :letters or (message.is_letter(at) and message.is_open(at))
}

spec fn is_letters(message: Message, at: Int) -> Bool {
  message.cues.get(at) is some(cue)
    and (cue.role is :letters or (cue.role is :open and message.is_letter(at)))
}

// It's said as letters, and was typed against the front of a number and no other, as in P1 or SE1.
pub spec fn leads_number(message: Message, at: Size) -> Bool {
  message.is_word(at)
    and is_letters(message, at)
    and message.is_number(at + 1)
    and message.is_joined(at + 1)
    and not (message.is_joined(at) and (message.is_number(at - 1) or is_letters(message, at - 1)))
}

// Finds the letters that are typed against the front of a number, as in P1 or P-1, so that they
// aren't heard as the end of the one before. Those of 4A12 touch both, and stay with the first.
pub fn mark_number_starts(edit message: Message) {
  claim every at in 0..message.tokens.size {
    if leads_number(message, at) { message.cues[at].is_number_start }
  }

  for at in 0..message.tokens.size {
    if not message.is_number(at) { continue }
    front = if message.tokens.get(at - 1)?.content is :mark('-') and message.is_joined(at) {
      at - 1
    } else {
      at
    }

    var first = front
    while message.is_joined(first) and is_said_as_letters(message, first - 1) { first -= 1 }

    ends_number = message.is_joined(first) and message.is_number(first - 1)
    if first < front and not ends_number { message.mark_number_start(first) }
  }
}
