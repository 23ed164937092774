// Finds streets from the words alone, and so decides between Saint and Street, or Doctor and Drive.
import ./compass/points
import ./houses
import ./message { Message, adds_no_matches }
import ./units
import ./vocabulary

const max_name_words = 4  // How far the rules look for the other end of a street's name.

// What comes before a word such as St.
type Before =
  | nothing  // Nothing that could be a street's name.
  | number   // A number by itself, which may be a house's or the street's own.
  | prefix   // It may be a whole name or only the start of one, as with K, North, Old or W 42.
  | name
  | address  // A house number and a name, or an ordinal.

// What comes after it.
type After =
  | nothing
  | saint   // A well-known saint's name.
  | street  // A name and a type, as in Ninians Rd.
  | name

type Verdict = street_type | title | unsettled

table verdict(before: Before, after: After) -> Verdict {
  :nothing | :nothing          => :unsettled
  :nothing | _                 => :title
  _        | :nothing          => :street_type
  :number  | :saint or :street => :title
  :prefix  | :saint            => :title
  :address | :name             => :street_type
  _        | _                 => :unsettled
}

// St is never Street with no name before it, or with what may be a saint's after it. It's never
// Saint with no name after it, or with a whole name before it.
claim every before: Before {
  every after: After {
    match verdict(before, after) {
      :street_type => before is not :nothing and after is not :saint | :street
      :title => after is not :nothing and before is not :name | :address
      :unsettled => true
    }
  }
}

// Returns whether the token could be one word of a street's name.
pub fn is_name(message: Message, at: Int) -> Bool {
  if not message.is_open(at) or message.is_in_street(at) or message.is_number_letter(at) {
    return false
  }

  if message.ends_code(at) or message.is_taught(at) { return false }

  key = message.key(at)
  message.is_ordinal(at)
    or (message.is_word(at)
      and not units.is_measure(message, at)
      and not vocabulary.is_firm_type(key)
      and (key == "a" or not vocabulary.is_connector(key)))
}

// Returns whether it's the letter that names Ave U, as it isn't in "Oak Ave U 4" or "Ave U4".
pub fn is_avenue_letter(message: Message, at: Int) -> Bool {
  before = message.key(at - 2)
  has_name = message.is_ordinal(at - 2)
    or (message.is_word(at - 2)
      and not message.is_number_letter(at - 2)
      and not units.is_measure(message, at - 2)
      and not message.is_taught(at - 2)
      and not vocabulary.is_connector(before)
      and not vocabulary.is_incident_word(before))
  message.is_letter(at)
    and vocabulary.street_type(message.key(at - 1)) is "Avenue"
    and not has_name
    and not message.starts_code(at)
}

// Returns where the name that ends before `end` starts, which is `end` if there's no name.
fn name_start(message: Message, end: Size) -> Int {
  claim end - max_name_words <= result <= end and (result == end or result >= 0)

  // A number without its ending is a name after a compass point or a house number: W 42 St.
  if message.is_cardinal(end - 1) and message.is_open(end - 2) {
    if vocabulary.compass_point(message.key(end - 2)) is not none { return end - 2 }
    if message.is_number(end - 2) { return end - 1 }
  }

  var start = end
  while end - start < max_name_words {
    at = start - 1
    is_title = vocabulary.title(message.key(at)) is not none
      and message.cues[at].role is :words(_)
      and not message.cues[at].is_in_street
    is_extra =
      start < end and (vocabulary.is_incident_word(message.key(at)) or message.key(at) == "a")
    if not is_title and (not is_name(message, at) or is_extra) { break }
    start = at
    if message.is_ordinal(at) and vocabulary.compass_point(message.key(at - 1)) is none { break }
    if start < end - 1 and vocabulary.compass_point(message.key(at)) is not none { break }
  }

  start
}

pub fn has_house(message: Message, start: Size) -> Bool {
  message.is_cardinal(if message.is_number_letter(start - 1) { start - 2 } else { start - 1 })
}

fn what_is_before(message: Message, at: Size) -> Before {
  start = name_start(message, at)
  if start == at {
    return if has_house(message, at) { :number } else { :nothing }
  }

  if message.is_ordinal(at - 1) { return :address }

  key = message.key(at - 1)
  is_prefix = message.is_number(at - 1)
    or message.is_letter(at - 1)
    or vocabulary.compass_point(key) is not none
    or vocabulary.title(key) is not none
    or vocabulary.is_name_prefix(key)
    or vocabulary.is_incident_word(key)
  if is_prefix { :prefix } else if has_house(message, start) { :address } else { :name }
}

// Returns whether a name starts here and is followed by a street's type.
pub fn starts_name_with_type(message: Message, at: Size) -> Bool {
  for end in at + 1..=at + max_name_words {
    if not is_name(message, end - 1) or vocabulary.is_incident_word(message.key(end - 1)) { break }
    if vocabulary.street_type(message.key(end)) is not none { return true }
  }

  false
}

fn what_is_after(message: Message, at: Size) -> After {
  next = at + 1
  key = message.key(next)
  if not message.is_word(next) or not is_name(message, next) { return :nothing }
  if vocabulary.compass_point(key) is not none or key == "a" { return :nothing }
  if message.key(at) is "st" | "ste" and vocabulary.is_saint(key) { return :saint }
  if starts_name_with_type(message, next) { return :street }

  is_common_word = vocabulary.is_incident_word(key)
    or vocabulary.is_landmark(key)
    or vocabulary.unit(key) is not none
    or vocabulary.is_counter(key)
    or (key.size > 1 and vocabulary.needs_letters(key))
  if is_common_word { :nothing } else { :name }
}

// Returns whether a word that isn't also a title ends a street's name here.
fn is_type_of_name(message: Message, at: Size) -> Bool {
  start = name_start(message, at)
  if start == at { return false }
  if vocabulary.is_firm_type(message.key(at)) { return true }

  // It may be a part of the name, as in Oak Grove Rd, or no street at all, as in "head CT".
  not is_type_here(message, at + 1) and (has_house(message, start) or message.is_capitalized(at))
}

// Returns whether it's a word that can only be a street's type, given what follows it.
fn is_type_here(message: Message, at: Int) -> Bool {
  key = message.key(at)
  vocabulary.is_firm_type(key)
    and (vocabulary.title(key) is none or what_is_after(message, at) is :nothing)
}

// Returns whether it's a street's type that doesn't open a name, as in Ave C or Hwy 9.
pub fn is_final_type(message: Message, at: Int) -> Bool {
  vocabulary.is_firm_type(message.key(at))
    and what_is_after(message, at) is :nothing
    and not message.is_number(at + 1)
    and not message.is_letter(at + 1)
}

// Returns whether a number with no ordinal ending may be a street's name, as in "W 42 St".
pub fn may_be_street_number(message: Message, at: Size) -> Bool {
  is_type_here(message, at + 1) and not is_type_here(message, at + 2)
}

// Returns whether the words before `at` are a house number and the start of a name.
fn continues_address(message: Message, at: Size) -> Bool {
  message.is_word(at - 1)
    and what_is_before(message, at) is :address
    and message.number_ending_at(name_start(message, at) - 1) is some(number)
    and houses.may_be_house(message, number)
}

// Returns whether a word such as Ct or Ridge ends the name before it. It doesn't in "Broadway lane
// blocked", "close to school" or "Broadway Grove St".
fn ends_longer_name(message: Message, at: Size) -> Bool {
  key = message.key(at)
  may_name_go_on = message.is_word(at - 1)
    and not message.is_letter(at - 1)
    and vocabulary.street_type(message.key(at - 1)) is none | "Grove" | "Gardens"
  starts_next_name = is_type_here(message, at + 1)
    or (vocabulary.street_type(message.key(at + 1)) is not none
      and vocabulary.title(message.key(at + 1)) is none)
  is_plain_word = message.is_capitalized(at - 1)
    and not message.is_capitalized(at)
    and not vocabulary.is_unreadable(key)
  may_name_go_on
    and vocabulary.may_end_name(key)
    and not vocabulary.is_firm_type(key)
    and not is_plain_word
    and (key, message.key(at + 1)) is not ("close", "to" | "by") | ("walk", "in") | ("run", "over")
    and not starts_next_name
}

// Returns whether a type or the like follows, as it does the Oak Grove of "Oak Grove Rd".
pub fn runs_into_type(message: Message, end: Size) -> Bool {
  not vocabulary.is_firm_type(message.key(end - 1))
    and (is_type_here(message, end) or ends_longer_name(message, end))
}

// Returns whether it's the end of an ordinal such as "Hundred and First" or "One Twenty Fifth".
fn ends_larger_ordinal(message: Message, at: Size) -> Bool {
  value = vocabulary.ordinal_value(message.key(at)) else return false
  previous = message.key(if message.key(at - 1) == "and" { at - 2 } else { at - 1 })
  previous == "hundred" or (value >= 20 and message.key(at - 1) is "one" | "two")
}

// Returns whether the words on either side suggest a longer name, of which these are only a part.
pub fn is_inside_longer_name(message: Message, start: Size, end: Size) -> Bool {
  if runs_into_type(message, end) or ends_larger_ordinal(message, start) { return true }
  previous = start - 1
  key = message.key(previous)
  if not message.is_open(previous) or message.is_in_street(previous) { return false }
  if vocabulary.title(key) is none {
    return vocabulary.is_name_prefix(key) or continues_address(message, start)
  }

  after = what_is_after(message, previous)
  vocabulary.street_type(key) is none
    or after is :saint
    or verdict(what_is_before(message, previous), after) is :title
}

// Returns whether the St that ends a listed street may belong to a place instead, as it may in
// "Church St Marys Hospital".
pub fn may_be_saint(message: Message, start: Size, at: Size) -> Bool {
  what_is_after(message, at) is :saint
    and not starts_name_with_type(message, at + 1)
    and not has_house(message, start)
}

// Returns whether a title that isn't also a street's type, such as Mt, has a name to go with it.
fn is_title_here(message: Message, at: Size) -> Bool {
  if message.key(at + 1) == "st" { return what_is_after(message, at + 1) is :saint }
  match what_is_after(message, at) {
    :saint | :street => true
    :name => not message.is_number(at - 1)  // There, Ft may be feet.
    :nothing => false
  }
}

// Judges a St or a Dr. It leaves those of "ST elevation" and "family Dr", where the word beside it
// only stands where a name would.
fn judge(message: Message, at: Size) -> Verdict {
  before = what_is_before(message, at)
  after = what_is_after(message, at)
  is_doubtful = if message.key(at) == "st" {
    before is :nothing and after is :name and not message.is_capitalized(at + 1)
  } else {
    message.key(at) == "dr"
      and before is not :address
      and vocabulary.has_doctor(message.key(at - 1))
  }

  if is_doubtful { :unsettled } else { verdict(before, after) }
}

fn settle_street(edit message: Message, type_at: Size, street_type: Str) {
  proved require vocabulary.street_type(message.key(type_at)) is not none
  claim adds_no_matches((old message).streets, message.streets)

  start = name_start(message, type_at)
  is_creek_too = message.key(type_at) == "cr"
  message.set_role(type_at, if is_creek_too { :letters } else { :words(street_type) })
  if start == type_at { return }

  // In E St, the letter is the name. In 12 E Main St, it's the compass point.
  if type_at - start > 1 and points.point_at(message, start) is some(point) {
    message.set_role(start, :words(point))
  }

  for at in start..type_at {
    if message.is_number(at) { message.set_role(at, :number(:street_name)) }
  }

  points.mark_street(edit message, start, type_at + 1)
}

pub fn settle(edit message: Message) {
  claim adds_no_matches((old message).streets, message.streets)

  for at in 0..message.tokens.size {
    if not message.is_open(at) or message.is_in_street(at) { continue }
    if message.is_in_street(at - 1) and message.starts_code(at) {
      message.set_role(at, :letters)
      continue
    }

    match (vocabulary.title(message.key(at)), vocabulary.street_type(message.key(at))) {
      (some(title), some(street_type)) => match judge(message, at) {
        :street_type => settle_street(edit message, at, street_type)
        :title => message.set_role(at, :words(title))
        :unsettled => message.set_role(at, :letters)
      }
      (some(title), none) => {
        if is_title_here(message, at) { message.set_role(at, :words(title)) }
      }
      (none, some(street_type)) => {
        if is_type_of_name(message, at) or vocabulary.is_firm_type(message.key(at)) {
          settle_street(edit message, at, street_type)
        }
      }
      (none, none) => {}
    }
  }
}
