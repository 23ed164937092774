// Finds numbered highways, such as Hwy 9, I-95 or County Rd 12.
import ./compass/points
import ./directory { Directory }
import ./message { Message, Role, adds_no_matches }
import ./street_context
import ./vocabulary

// Returns how to say the word before a number, if it makes that number a highway's.
fn designation(message: Message, at: Int) -> Role? {
  previous = message.key(at - 1)
  touches_number = message.is_joined(at + 1)
  if message.is_number_letter(at) and not touches_number { return none }  // 4I is a number.
  if street_context.is_avenue_letter(message, at) { return none }
  is_capital = message.tokens.get(at)?.content is :word(word) and word == word.upper_ascii()
  follows_name = message.is_word(at - 1)
    and not message.is_taught(at - 1)
    and not vocabulary.is_connector(previous)
    and vocabulary.heading(previous) is none
  match message.key(at) {
    "hwy" | "highway" => :words("Highway")
    "rt" | "rte" | "route" if previous != "en" => :words("Route")
    "rd" | "road" if previous is "county" | "state" => :words("Road")
    "interstate" => :words("Interstate")

    // These are also "I", "us", Senior and Crescent.
    "i" if touches_number or is_capital => :words("Interstate")
    "us" if touches_number or is_capital => :words("U S Highway")
    "sr" if touches_number or not follows_name => :words("State Route")
    "cr" if touches_number or not follows_name => :words("County Road")
    else => none
  }
}

// These may come before a highway's own word, as in State Hwy 9.
pub fn is_owner(key: Str) -> Bool { key is "us" | "state" | "county" | "old" }

pub fn starts_highway(message: Message, at: Int) -> Bool {
  message.is_cardinal(at + 1) and designation(message, at) is not none
}

fn may_start_highway(key: Str) -> Bool {
  is_owner(key) or vocabulary.compass_point(key) is not none
}

// Returns whether the tokens from `start` up to `end` are no more than a highway, as N Hwy 9 is and
// Hwy 9 Frontage Rd isn't.
pub fn is_all_highway(message: Message, start: Size, end: Size) -> Bool {
  var at = start
  while at < end and not starts_highway(message, at) {
    if not may_start_highway(message.key(at)) { return false }
    at += 1
  }

  for after in at + 2..end {
    key = message.key(after)
    says_which_way =
      vocabulary.compass_point(key) is not none or vocabulary.heading(key) is not none
    if not says_which_way and not message.is_letter(after) { return false }
  }

  at + 1 < end
}

// Returns how to say a word of a listed name that ends at `end`, if it's a highway's, as the I of
// I-95 Service Rd is.
pub fn role_in_name(message: Message, at: Size, end: Int) -> Role? {
  if at + 1 < end and starts_highway(message, at) { return designation(message, at) }
  if message.key(at) == "us" and starts_highway(message, at + 1) { :letters } else { none }
}

// Returns where the highway whose own word is at `at` starts. The list may give it more than an
// owner, as in N Hwy 9.
fn first_word(message: Message, directory: Directory, at: Size) -> Int {
  claim 0 <= result <= at

  var first: Int = if message.is_open(at - 1) and is_owner(message.key(at - 1)) {
    at - 1
  } else {
    at
  }

  for start in reverse 0..at {
    if not message.is_open(start) or not may_start_highway(message.key(start)) { break }
    if directory.forms_at(message.keys_from(start)).any(form => start + form.size() > at + 1) {
      first = start
    }
  }

  first
}

pub fn settle(edit message: Message, directory: Directory) {
  claim adds_no_matches((old message).streets, message.streets)

  for at in 0..message.tokens.size {
    if not (message.is_open(at) and message.is_cardinal(at + 1)) { continue }
    role = designation(message, at) else continue
    message.set_role(at, role)
    last = message.settle_number(at + 1, :highway)

    first = first_word(message, directory, at)
    for word in first..at {
      if message.key(word) == "us" { message.set_role(word, :letters) }
      if points.point_at(message, word) is some(point) { message.set_role(word, :words(point)) }
    }

    points.mark_street(edit message, first, last + 1)
  }
}
