// Decides which of the numbers beside a street is the house's, and which is a unit's.
import ./highways
import ./message { Message, NumberUse, Span }
import ./numbers
import ./vocabulary

// 45M and 45F are how a patient's age and sex are written, and 80s is a rough age.
fn may_be_age(message: Message, at: Int) -> Bool {
  letter = message.key(at + 1)
  is_decade = letter == "s" and message.key(at).bytes is ['2'..='9', '0']
  message.is_number_letter(at + 1) and (letter is "m" | "f" or is_decade)
}

// Returns the mark that ties a number to the one before it, as in 4-12 or 14:30, or else "".
fn tying_mark(message: Message, at: Int) -> Str {
  is_tied = message.is_joined(at)
    and message.is_joined(at - 1)
    and message.number_ending_at(at - 2) is not none
  if is_tied { message.key(at - 1) } else { "" }
}

// Returns whether it may be a house number or the end of one, as it isn't in P1, 45M, 14:30, Hwy 9
// or BP 120/80.
pub fn may_be_house(message: Message, at: Int) -> Bool {
  is_in_code =
    message.is_joined(at) and message.is_word(at - 1) and not message.is_number_sign(at - 1)
  is_reading = message.key(at - 1) == "/"
    and vocabulary.is_vital_sign(message.last_typed(at - 3))
    and not message.is_open(at - 2)
  message.is_cardinal(at)
    and not may_be_age(message, at)
    and not is_in_code
    and not highways.starts_highway(message, at - 1)
    and tying_mark(message, at) is not "." | ":"
    and not is_reading
}

// Names a number, in place of any # or No before it.
fn name_number(edit message: Message, at: Int, use: NumberUse) {
  proved require message.is_number(at)

  if message.is_number_sign(at - 1) { message.set_role(at - 1, :silent) }

  // The name goes before the G of G01. The A of 4A12 is the 4's.
  has_letters =
    message.starts_code(at - 1) and message.is_open(at - 1) and not message.is_number_letter(at - 1)
  first = if has_letters { at - 1 } else { at }
  if has_letters { message.set_role(first, :letters) }
  message.pause_before(first)
  message.lead_in(first, if use is :house { "number" } else { "unit" })
  _ = message.settle_number(at, use)
}

// Returns the position of the number before a street, if that's likely to be a house's.
fn find_house(message: Message, street: Span) -> Int? {
  proved require 0 <= street.start < street.end <= message.tokens.size

  has_comma = message.key(street.start - 1) == ","
  at = try message.number_ending_at(street.start - if has_comma { 2 } else { 1 })
  if not may_be_house(message, at) { return none }
  if message.is_number_sign(at - 1) { return at }

  // It's a part of something else in "4-12 Oak St" and "fell at 10, Oak St".
  follows_word = message.is_word(at - 1) and not message.is_number_letter(at - 1)
  if tying_mark(message, at) is "-" | "," or (follows_word and has_comma) { none } else { at }
}

// Returns whether it's a slash that can't mark a unit, as in "P1 / 12" or 14:30/12.
fn is_divider(message: Message, at: Int) -> Bool {
  is_spaced = not (message.is_joined(at) and message.is_joined(at + 1))
  ends_longer_number = message.number_ending_at(at - 1) is some(number)
    and tying_mark(message, number) is ":" | "-" | "."
  message.key(at) == "/" and (is_spaced or ends_longer_number)
}

// Returns whether it's one digit over a larger one, as 1/2 is.
fn is_fraction(message: Message, first: Int, second: Int) -> Bool {
  (top, bottom) = (message.key(first), message.key(second))
  second == first + 2 and top.size == 1 and bottom.size == 1 and top < bottom
}

// Settles the two numbers around a slash, and returns where the house's is.
fn settle_slash(edit message: Message, first: Int, second: Int) -> Int? {
  proved require message.is_number(first)
    and message.is_number(second)
    and message.key(second - 1) == "/"

  divides = is_divider(message, second - 1)

  // The slash makes a fraction in "12 1/2 Oak St" or "Apt 3 1/2 Oak St", but never after P1. Any
  // number of "Cat 1 4/12 Oak St" may be the house's.
  whole = first - 1
  is_whole_named = message.is_number(whole) and not message.is_cardinal(whole)
  if message.is_cardinal(first) and (is_whole_named or may_be_house(message, whole)) {
    if is_fraction(message, first, second) {
      return if is_whole_named { none } else { whole }
    }

    if not divides { return none }
  }

  if message.is_cardinal(first) and not divides { name_number(edit message, first, :unit) }
  message.set_role(second - 1, :silent)
  second
}

fn starts_with_number(message: Message, street: Span) -> Bool {
  (first_word, _) = message.key(street.start).cut(' ')

  // Unless it's listed, the hundred of "12 hundred Oak St" is more likely the house's.
  message.is_number(street.start)
    or numbers.is_digit_name(first_word)
    or (first_word is "hundred" | "thousand" and not street.listed.is_empty())
}

spec fn is_unit(message: Message, at: Int) -> Bool { message.cues.get(at)?.role is :number(:unit) }

// It has a # before it, or a slash after it with no space on either side.
spec fn is_typed_as_unit(message: Message, at: Int) -> Bool {
  slash = if message.is_number_letter(at + 1) { at + 2 } else { at + 1 }
  message.key(at - 1) == "#"
    or (message.key(slash) == "/" and message.is_joined(slash) and message.is_joined(slash + 1))
}

// Returns whether the street has a house number.
fn settle_house(edit message: Message, street: Span) -> Bool {
  proved require 0 <= street.start < street.end <= message.tokens.size

  // A slash with a space beside it never makes a number into a unit.
  claim every at in 0..message.tokens.size {
    if is_unit(message, at) {
      is_unit(old message, at) or is_typed_as_unit(old message, at)
    }
  }

  var house = find_house(message, street) else return false
  if message.key(house - 1) == "/" and message.number_ending_at(house - 2) is some(first) {
    house = settle_slash(edit message, first, house) else return false
  }

  // A slash that only divides the message is read as a space.
  slash = house - if message.is_number_sign(house - 1) { 2 } else { 1 }
  if is_divider(message, slash) { message.set_role(slash, :silent) }

  // Two numbers come first in "#4 12 Oak St", and the sign marks the unit's.
  previous = house
    - if message.key(house - 1) == "," or is_divider(message, house - 1) { 2 } else { 1 }
  if message.number_ending_at(previous) is some(unit)
      and message.is_cardinal(unit)
      and message.key(unit - 1) == "#" {
    name_number(edit message, unit, :unit)
  }

  name_number(edit message, house, :house)
  if starts_with_number(message, street) { message.lead_in(street.start, "on") }

  true
}

// A bare number is only taken for a unit if it ends an address, and is too short for a postcode.
fn settle_trailing_unit(edit message: Message, street: Span, has_house: Bool) {
  proved require 0 <= street.start < street.end <= message.tokens.size

  sign = street.end + if message.key(street.end) == "," { 1 } else { 0 }
  if message.key(sign) == "#" and message.is_cardinal(sign + 1) {
    name_number(edit message, sign + 1, :unit)
    return
  }

  at = street.end

  // It may be the highway's.
  if vocabulary.street_type(message.key(at - 1)) is "Highway" { return }
  if not has_house or not message.is_cardinal(at) or may_be_age(message, at) { return }
  next = at + if message.is_number_letter(at + 1) { 2 } else { 1 }
  ends_clause = message.key(next) is "" | "," | ";" and not message.is_number(next + 1)
  if ends_clause and message.key(at).size <= 3 { name_number(edit message, at, :unit) }
}

pub fn settle(edit message: Message) {
  for street in message.streets.sorted_by(span => span.start) {
    if message.number_ending_at(street.start - 1) is not none { message.pause_before(street.start) }

    has_house = settle_house(edit message, street)
    settle_trailing_unit(edit message, street, has_house)
  }
}
