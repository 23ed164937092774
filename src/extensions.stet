// The Ext of "Ash St ext 204" may be a phone's, or the end of a listed Ash St Extension. All the
// rules for that doubt are here. Both streets are matched, only Ash St is said as the street, and
// it's spelled so that the crew gets the districts of both.
import ./compass/halves
import ./directory { Directory, Form, has_room }
import ./matches { is_name_typed }
import ./message { Message }
import ./street { Street }

// Returns whether it's the ext of "ext 204", "ext. 204" or "ext #204".
fn may_be_phone(message: Message, at: Size) -> Bool {
  if message.key(at) != "ext" { return false }
  number = if message.key(at + 1) is "." | ":" | "-" | "#" | "no" { at + 2 } else { at + 1 }
  message.is_number(number) and not message.is_ordinal(number)
}

fn is_extension(street: Street) -> Bool { street.words[street.name_end - 1].key == "extension" }

// Returns the closest forms. If they end in an Ext that may be a phone's, those that end just
// before it come first.
pub fn closest_either_way(
  message: Message,
  directory: Directory,
  forms: [Form],
  start: Size,
) -> List<Form> {
  proved require every form in forms { has_room(directory.streets, message.keys, form, start) }
  claim every form in result { forms.has(form) }

  longest = halves.closest(message, directory, forms, start)
  size = longest.first()?.size() else return longest
  if not may_be_phone(message, start + size - 1) { return longest }

  // Extension Rd may be listed, but "555 1234 Ext 204" isn't on it.
  if size == 1 {
    whole = forms.filter(form => not directory.is_bare(form))
    return halves.closest(message, directory, whole, start)
  }

  shorter = forms.filter(form => form.size() == size - 1)
  halves.closest(message, directory, shorter, start) + longest
}

// How the crew is to hear a street that was matched.
pub data Reading {
  size: Int,          // How many tokens are said as the street, which leaves out a phone's Ext.
  unextended: Size?,  // If it may be a street or an extension, the listed street that isn't one.
}

// Returns none if there are no forms. A shared St can leave a street and an extension together with
// no phone's Ext, as in "Church St Johns Rd Ext", so each field is judged by itself.
pub fn reading_of(message: Message, directory: Directory, forms: [Form], start: Size) -> Reading? {
  proved require every form in forms { is_name_typed(message.keys, directory.streets, form, start) }
  claim if result is some(reading) {
    reading.size > 0
      and (any form in forms { reading.size <= form.size() })
      and every form in forms {
        directory.streets[form.street].name_start - form.from < reading.size
      }
  }

  claim if result?.unextended is some(index) {
    any form in forms { form.street == index }
  }

  size = try forms.map(form => form.size()).max()
  is_left_out = may_be_phone(message, start + size - 1)
    and forms.any(form => form.size() == size - 1)
    and forms.all(form => directory.streets[form.street].name_start - form.from < size - 1)
  unextended = if forms.any(form => is_extension(directory.streets[form.street])) {
    forms.first_where(form => not is_extension(directory.streets[form.street]))?.street
  } else {
    none
  }

  Reading { size: if is_left_out { size - 1 } else { size }, unextended }
}
