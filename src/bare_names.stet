// Judges a listed name that was typed without its type. It needs a house number or a crossing, or
// has to be the whole message, or else "at school" would be School Rd.
import ./directory { Directory }
import ./houses
import ./message { Message }
import ./numbered_names
import ./short_forms
import ./street_context
import ./units
import ./vocabulary

// Block Rd may be listed, but "100 block of Oak St" isn't on it, as "12 Block Apt 4" is.
fn is_measure_here(message: Message, at: Size) -> Bool {
  units.is_measure(message, at) and (at > 1 or message.is_open(at + 1))
}

// Grove St may be listed, but "Pine Grove & Oak St" isn't on it.
fn is_type_of_other_name(message: Message, at: Size) -> Bool {
  vocabulary.street_type(message.key(at)) is not none
    and street_context.is_name(message, at - 1)
    and not vocabulary.is_incident_word(message.key(at - 1))
    and vocabulary.compass_point(message.key(at - 1)) is none
}

// Manor Rd may be listed, but "2 mnr injuries" aren't on it.
fn is_other_shorthand(message: Message, at: Size) -> Bool {
  short_forms.is_short_form(message.key(at)) and not message.is_capitalized(at)
}

// Returns whether the word is too likely to mean something else to be a street by itself.
fn is_too_plain(message: Message, at: Size) -> Bool {
  key = message.key(at)
  message.is_letter(at)
    or message.is_cardinal(at)
    or is_measure_here(message, at)
    or is_type_of_other_name(message, at)
    or is_other_shorthand(message, at)
    or vocabulary.is_connector(key)
    or vocabulary.is_incident_word(key)
    or vocabulary.compass_point(key) is not none
}

// Returns whether the words from `end` on make it another street, as in Oak Ave or Oak Hill Rd.
fn has_other_type(message: Message, end: Size) -> Bool {
  vocabulary.street_type(message.key(end)) is not none
    or street_context.starts_name_with_type(message, end)
}

// Mile 2 Rd may be listed, but "Hwy 9 mile 2" isn't on it.
fn follows_house(message: Message, start: Size, end: Size) -> Bool {
  street_context.has_house(message, start)
    and message.number_ending_at(start - 1) is some(number)
    and (houses.may_be_house(message, number)
      or not numbered_names.has_claimed_number(message, start, end))
}

fn is_crossed_before(message: Message, start: Size) -> Bool {
  vocabulary.is_crossing(message.last_typed(start - 1))
    and (message.key(start - 1) == "&" or message.is_in_street(start - 2))
}

fn is_crossed_after(message: Message, directory: Directory, end: Size) -> Bool {
  vocabulary.is_crossing(message.first_typed(end))
    and (message.key(end) == "&" or not directory.forms_at(message.keys_from(end + 1)).is_empty())
}

// Returns whether the next word may be more of the name, as in "pt 9 school trip".
fn may_go_on(message: Message, end: Size) -> Bool {
  street_context.is_name(message, end) and not vocabulary.is_incident_word(message.key(end))
}

// Returns whether the tokens from `start` up to `end` are meant as a street.
pub fn is_street(message: Message, directory: Directory, start: Size, end: Size) -> Bool {
  if end == start + 1 and is_too_plain(message, start) { return false }
  if has_other_type(message, end) { return false }
  if start == 0 and end == message.tokens.size { return true }
  if is_crossed_after(message, directory, end) { return true }
  if follows_house(message, start, end) {
    // A number that starts the message is a house's, whatever follows the name.
    return message.number_ending_at(start - 1) == 0 or not may_go_on(message, end)
  }

  is_crossed_before(message, start) and not may_go_on(message, end)
}
