// Sees whether the dispatcher typed a street's district, so that the crew doesn't hear it twice.
import ./message { Message, Span }
import ./street { Street }
import ./vocabulary

// A number or a letter alone is more likely something else, as the 4 of "12 Main St 4" is a unit.
fn is_plainly_district(keys: [Text]) -> Bool {
  keys.any(key => key.char_count() > 1 and not key.bytes.all(byte => byte.is_digit()))
}

// These are also plain words, as in "central chest pain" or "north of Church St".
fn is_plain_word(keys: [Text]) -> Bool {
  match keys {
    [key] => key == "central" or vocabulary.compass_point(key) is not none
    [first, second] => vocabulary.double_point(first, second) is not none
    else => false
  }
}

// Returns whether a comma, a full stop or the message's end follows the token. The stop of
// "NE. of Elm St" only marks an abbreviation.
fn ends_clause(message: Message, last: Int) -> Bool {
  next = message.key(last + 1)
  next is "" | "," | "."
    or (message.tokens.get(last)?.has_stop == true and not vocabulary.takes_bearing(next))
}

// Returns whether the dispatcher typed this street's district straight after it.
pub fn is_district_typed(message: Message, span: Span, street: Street) -> Bool {
  if not is_plainly_district(street.district_keys) { return false }
  var at = span.end
  if message.key(at) == "," { at += 1 }
  if message.key(at) == "in" { at += 1 }
  for key in street.district_keys {
    if message.key(at) != key or message.is_in_street(at) { return false }
    at += 1
  }

  if is_plain_word(street.district_keys) { return ends_clause(message, at - 1) }

  // Any other word may make it a place that's only named after the district: Eastfield Hospital.
  next = message.key(at)
  not message.is_word(at)
    or vocabulary.is_connector(next)
    or vocabulary.is_incident_word(next)
    or vocabulary.unit(next) is not none
}
