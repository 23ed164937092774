// Decides whether a number is a part of a listed name. An earlier rule may have settled it, as in
// Lot 5 Rd, and then the name only takes it back if it has the whole of that number's phrase.
import ./compass/points
import ./directory { Directory, Form, is_form_of }
import ./highways
import ./letter_pairs
import ./message { Message }
import ./street_context
import ./vocabulary

pub fn can_start_at(message: Message, at: Size) -> Bool {
  // The floor of "2nd floor" ends its phrase, as does the U of "Apt U".
  is_unit = vocabulary.unit(message.key(at)) is not none
    and not message.is_ordinal(at - 1)
    and not (message.is_letter(at) and message.cues[at].role is :letters)
  starts_phrase =
    is_unit or message.is_ordinal(at) or (message.key(at), message.key(at + 1)) is ("w", "/")
  (message.is_open(at) or starts_phrase) and not message.is_number_letter(at)
}

fn can_end_at(message: Message, start: Size, last: Int) -> Bool {
  if message.is_open(last) { return true }
  is_number = message.number_ending_at(last) is some(number) and not message.is_ordinal(number)
  is_floor = message.is_ordinal(last - 1) and vocabulary.unit(message.key(last)) is not none
  is_unit_letter = message.is_letter(last) and vocabulary.unit(message.key(last - 1)) is not none
  last > start
    and (is_number or is_floor or is_unit_letter or letter_pairs.starts_pair(message, last - 2))
    and not (message.is_joined(last + 1) and not message.is_open(last + 1))
}

// Returns whether no other rule has a better claim to the form's tokens.
pub fn is_free(message: Message, form: Form, start: Size) -> Bool {
  proved require start + form.to - form.from <= message.keys.size

  last = start + form.size() - 1
  is_own_type = last > start and vocabulary.street_type(message.key(last)) is "Highway"
  can_end_at(message, start, last)
    and (is_own_type or not highways.starts_highway(message, last))
    and not highways.is_all_highway(message, start, last + 1)
}

// Returns whether a number among these tokens is also a unit's, a label's or a highway's.
pub fn has_claimed_number(message: Message, start: Size, end: Size) -> Bool {
  for at in start..end {
    if not message.is_open(at) or highways.starts_highway(message, at) { return true }
  }

  false
}

// Returns whether a number with no ordinal ending names a street. In "12 Ave C", it's a house's if
// Ave C is listed.
fn is_street_number(message: Message, directory: Directory, at: Size) -> Bool {
  is_street_due = street_context.has_house(message, at)
    or points.is_leading(message, at - 1)
    or (vocabulary.is_crossing(message.last_typed(at - 1)) and message.is_in_street(at - 2))
  is_street_next = message.is_open(at + 2)
    and directory.forms_at(message.keys_from(at + 1)).any(form => form.size() > 1)
  street_context.may_be_street_number(message, at) and (is_street_due or not is_street_next)
}

// Returns whether the form starts with a listed 5th or Fifth, where the 5 that was typed is more
// likely a house's.
pub fn takes_house_number(message: Message, directory: Directory, form: Form, start: Size) -> Bool {
  proved require is_form_of(directory.streets, form)

  first = directory.streets[form.street].words[form.from].token
  message.is_cardinal(start)
    and (first.is_ordinal or first.content is :word(_))
    and not is_street_number(message, directory, start)
}
