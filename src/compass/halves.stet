// Chooses among the halves of a listed street, such as N Oak St and S Oak St, by the compass point
// that was typed.
import ../directory { Directory, Form, has_room }
import ../message { Message }
import ../street { Street }
import ../vocabulary
import ./points

// If the street has a compass point, no other is typed beside it.
pub spec fn is_half_typed(message: Message, street: Street, start: Size, end: Size) -> Bool {
  if street.compass_points() returns listed {
    if points.beside(message, start, end) returns typed {
      listed.is_empty() or every point in typed { listed.has(point) }
    }
  }
}

// No compass point of the listed name is matched with a tied letter, and none at its end with one
// that goes with what follows, as in S4 or "S of Elm St".
pub spec fn has_own_points(message: Message, street: Street, form: Form, start: Int) -> Bool {
  every offset in 0..form.to - form.from {
    (if form.from + offset < street.name_start { not message.is_tied(start + offset) })
      and (if form.from + offset >= street.type_end {
        not message.is_tied(start + offset) and not points.belongs_to_next(message, start + offset)
      })
  }
}

// Returns whether the form has only one half of a compass point, as W Oak St has of "N.W. Oak St".
fn splits_double_point(message: Message, street: Street, form: Form, start: Size) -> Bool {
  proved require start + form.to - form.from <= message.keys.size

  end = start + form.size()
  splits_first = form.from < street.name_start
    and points.starts_double(message, start - 1)
    and points.is_leading(message, start - 1)
  splits_last = form.to > street.type_end
    and points.starts_double(message, end - 1)
    and (points.starts_sure_double(message, end - 1) or points.is_trailing(message, end))
  splits_first or splits_last
}

// Returns whether the form, whose words were typed at `start`, is the half that's meant there.
pub fn is_right_half(message: Message, street: Street, form: Form, start: Size) -> Bool {
  proved require start + form.to - form.from <= message.keys.size and form.to <= street.words.size
  claim if result { has_own_points(message, street, form, start) }
  claim if result and form.to - form.from < street.words.size {
    is_half_typed(message, street, start, start + form.to - form.from)
  }

  // Nor is a half ruled out by a tied letter beside it, which would leave the other.
  claim if street.name_start <= form.from < form.to <= street.type_end
      and (every at in start..start + form.size() { not message.is_tied(at) })
      and every at in [start - 1, start + form.size()] {
        message.is_tied(at) or vocabulary.compass_point(message.key(at)) is none
      } {
    result
  }

  for offset in 0..form.size() {
    at = start + offset
    position = form.from + offset

    // A tied letter may be a part of a name, as in Ave N, but then it only stands for itself.
    is_point = position < street.name_start or position >= street.type_end
    if message.is_tied(at) and (is_point or street.words[position].key != message.key(at)) {
      return false
    }

    if position >= street.type_end and points.belongs_to_next(message, at) { return false }
  }

  if splits_double_point(message, street, form, start) { return false }

  // S Main St isn't N Main St, though each may be typed as Main St.
  listed = street.compass_points()
  form.size() == street.words.size
    or listed.is_empty()
    or points.beside(message, start, start + form.size()).all(typed => listed.has(typed))
}

// Returns the forms that are wanted, or all of them if none is.
fn prefer(forms: [Form], is_wanted: fn(Form) -> Bool) -> List<Form> {
  claim every form in result { forms.has(form) }

  has_wanted = forms.any(form => is_wanted(form))
  forms.filter(form => is_wanted(form) or not has_wanted)
}

// Returns the longest of the forms. A half whose compass point was typed, on either side, hides the
// street that has none. Then a street that's typed in full hides any that aren't, except for a half
// whose compass point may have been typed.
pub fn closest(message: Message, directory: Directory, forms: [Form], start: Size) -> List<Form> {
  proved require every form in forms { has_room(directory.streets, message.keys, form, start) }
  claim every form in result { forms.has(form) }

  size = forms.map(form => form.size()).max() else return []
  longest = forms.filter(form => form.size() == size)
  if longest.size == 1 { return longest }
  has_point = not points.beside(message, start, start + size).is_empty()
  chosen =
    prefer(longest, form => has_point and directory.streets[form.street].has_compass_points())
  if chosen.all(form => directory.omissions(form) > 0) { return chosen }
  possible = points.possibly_beside(message, start, start + size)
  chosen.filter(form => {
    directory.omissions(form) == 0
      or directory.streets[form.street].compass_points().any(point => possible.has(point))
  })
}

// Returns whether each form is an east half, with some of its listed words left out. An E beside
// those can only be their compass point.
pub fn are_east(directory: Directory, forms: [Form]) -> Bool {
  proved require every form in forms { form.street < directory.streets.size }

  forms.all(form => {
    directory.omissions(form) > 0 and directory.streets[form.street].compass_points().has("East")
  })
}
