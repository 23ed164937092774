// Works out which compass point is typed beside a street, and has it said as a part of that street.
//
// A street's compass point goes through this folder in this order:
// - tied_letters.stet rules out the letters that are a part of other shorthand.
// - between_streets.stet reserves a point for the street after it, if that's listed with it.
// - This file says which points are left on each side of a name.
// - halves.stet lets those choose among the halves of a listed street.
import ../letter_pairs
import ../message { Message, Span, ends_number }
import ../vocabulary

// Returns the compass point that the token may stand for.
pub fn point_at(message: Message, at: Int) -> Text? {
  if message.is_tied(at) { none } else { vocabulary.compass_point(message.key(at)) }
}

// Returns whether it and the next token make one compass point, as N.W. and "north west" do.
pub fn starts_double(message: Message, at: Int) -> Bool {
  message.is_word(at) and vocabulary.double_point(message.key(at), message.key(at + 1)) is not none
}

// The same, but not for "N W", whose letters may have nothing to do with each other.
pub fn starts_sure_double(message: Message, at: Int) -> Bool {
  starts_double(message, at) and (message.is_joined(at + 1) or not message.is_letter(at))
}

// Returns whether it may be the compass point of a street that follows it.
pub fn is_leading(message: Message, at: Int) -> Bool {
  message.is_open(at)
    and not message.is_in_street(at)
    and not message.is_number_letter(at)
    and point_at(message, at) is not none
}

// Returns whether what looks like a compass point goes with the tokens after it, and so not with a
// street before it: S4, W42nd St, "S gate", "S of Elm St" or "S.E. of Elm St".
pub fn belongs_to_next(message: Message, at: Size) -> Bool {
  next = at + 1
  has_second = message.is_joined(next) and vocabulary.compass_point(message.key(next)) is not none
  last = if has_second { next } else { at }
  vocabulary.takes_bearing(message.first_typed(last + 1))
    or (vocabulary.is_way_in(message.first_typed(last + 1)) and not message.is_number(last + 2))
    or message.starts_code(last)
    or (message.is_ordinal(last + 1) and message.is_joined(last + 1) and message.is_open(last + 1))
}

// Returns whether it's an entry that was typed as two letters with a slash, as n/o is.
fn is_taught_pair(message: Message, at: Int) -> Bool {
  message.tokens.get(at) is some(token)
    and token.entry is some(entry)
    and entry.typed is [first, "/", second]
    and first.char_count() == 1
    and second.char_count() == 1
}

// Returns whether it's the compass point of a street that it follows. Before a word, a letter may
// mean something else, as w does in "Main St w chest pain".
pub fn is_trailing(message: Message, at: Int) -> Bool {
  if not message.is_open(at) or point_at(message, at) is none { return false }
  if belongs_to_next(message, at) or message.is_reserved_point(at) { return false }
  is_pair_next = letter_pairs.starts_pair(message, at + 1) or is_taught_pair(message, at + 1)
  if message.key(at) == "w" and (is_pair_next or message.is_tied(at + 1)) { return false }

  after = if starts_sure_double(message, at) { at + 2 } else { at + 1 }
  next = message.first_typed(after)
  not message.is_word(after)
    or not message.is_open(after)
    or is_taught_pair(message, after)
    or vocabulary.compass_point(next) is not none
    or next is "and" | "at" | "near" | "nr"
    or vocabulary.is_counter(next)
    or vocabulary.is_counter(message.key(after))
}

// Returns the compass point that's typed just before `start`.
fn point_before(message: Message, start: Size) -> Text? {
  if not is_leading(message, start - 1) { return none }
  double = vocabulary.double_point(message.key(start - 2), message.key(start - 1))
  if double is not none and is_leading(message, start - 2) { return double }
  point_at(message, start - 1)
}

// Returns the compass point that's typed at `end`.
fn point_after(message: Message, end: Size) -> Text? {
  if not is_trailing(message, end) { return none }
  double = vocabulary.double_point(message.key(end), message.key(end + 1))
  if double is not none and is_trailing(message, end + 1) { return double }
  point_at(message, end)
}

// Returns the compass points that are typed beside the tokens from `start` up to `end`.
pub fn beside(message: Message, start: Size, end: Size) -> List<Text> {
  [point_before(message, start), point_after(message, end)].filter_map(point => point)
}

// Returns whether a compass point here could be a street's, as it can't in s/p, s/sx or 80's.
fn may_be_point(message: Message, at: Int) -> Bool {
  not letter_pairs.starts_pair(message, at)
    and not letter_pairs.starts_pair(message, at - 2)
    and (message.key(at), message.key(at + 1), message.first_typed(at + 2)) is not ("s", "/", "sx")
    and message.key(at - 1) is not "'" | "’"
}

// Returns every compass point that may be meant beside the tokens from `start` up to `end`, even
// those that are too doubtful to choose a half.
pub fn possibly_beside(message: Message, start: Size, end: Size) -> List<Text> {
  var possible = List<Text?>()
  if may_be_point(message, start - 1) {
    possible.push(vocabulary.compass_point(message.key(start - 1)))
    possible.push(vocabulary.double_point(message.key(start - 2), message.key(start - 1)))
  }

  if may_be_point(message, end) and not belongs_to_next(message, end) {
    possible.push(vocabulary.compass_point(message.key(end)))
    possible.push(vocabulary.double_point(message.key(end), message.key(end + 1)))
  }

  possible.filter_map(point => point)
}

// Settles a compass point that's beside a listed name, and returns where the street then starts.
// Unless it's the east half, an E may as well be the letter of a house or a unit, as in
// "12 E Oak St" or "12 Oak St E".
pub fn settle_beside_listed(edit message: Message, start: Int, end: Int, is_east: Bool) -> Int {
  proved require 0 <= start < end <= message.tokens.size
  claim 0 <= result and start - 1 <= result <= start

  if not is_east
      and message.key(end) == "e"
      and message.is_open(end)
      and not belongs_to_next(message, end)
      and not message.is_reserved_point(end) {
    message.set_role(end, :letters)
  }

  before = start - 1
  point = point_at(message, before) else return start
  if not is_leading(message, before) { return start }
  is_unsure = not is_east and message.key(before) == "e" and message.is_number(before - 1)
  message.set_role(before, if is_unsure { :letters } else { :words(point) })
  before
}

// Settles the N of an N.W. and any heading before a street, and returns where it then starts. The
// heading is said in full, but is no part of the street.
fn settle_before(edit message: Message, first: Int) -> Int {
  proved require 0 <= first < message.tokens.size
  claim 0 <= result and first - 1 <= result <= first

  var start = first
  if starts_double(message, first - 1)
      and message.cues[first].role is :words(_)
      and is_leading(message, first - 1)
      and point_at(message, first - 1) is some(point) {
    start -= 1
    message.set_role(start, :words(point))
  }

  if message.is_open(start - 1) and vocabulary.heading(message.key(start - 1)) is some(heading) {
    message.set_role(start - 1, :words(heading))
  }

  start
}

// Settles any compass point or heading after a street's name, and returns where it then ends.
fn settle_after(edit message: Message, name_end: Int) -> Int {
  proved require 0 < name_end <= message.tokens.size
  claim name_end <= result <= message.tokens.size
  claim not ends_number(message.tokens, message.keys, result)

  // Nothing may be said between a number and its letter, as in Pier 9B.
  var end = if message.is_number_letter(name_end) { name_end + 1 } else { name_end }
  while end < name_end + 2
      and message.is_word(end)
      and message.is_open(end)
      and not message.starts_code(end) {
    point = if is_trailing(message, end) { point_at(message, end) } else { none }
    word = point else vocabulary.heading(message.key(end)) else break
    message.set_role(end, :words(word))
    end += 1
  }

  end
}

// Records a street, along with the compass points and the heading around it.
pub fn mark_street(
  edit message: Message,
  first: Int,
  name_end: Int,
  take listed: List<Size> = [],
  lacks_type: Bool = false,
  unextended: Size? = none,
) {
  proved require 0 <= first < name_end <= message.tokens.size
  proved require if unextended is some(index) { listed.has(index) }
  claim message.streets.last() is some(span)
    and message.streets == (old message).streets + [span]
    and span.listed == old listed
    and span.name_end == name_end
    and first - 1 <= span.start <= first

  start = settle_before(edit message, first)
  end = settle_after(edit message, name_end)
  message.add_street(Span { start, end, name_end, listed, lacks_type, unextended })
}
