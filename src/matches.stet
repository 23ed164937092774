// Decides which streets of the list the words at one position may be. A match decides which
// district the crew hears, so one that may be another street is refused.
import ./bare_names
import ./compass/halves
import ./directory { Directory, Form, has_room, keys_of, starts_with_words }
import ./extensions
import ./message { Message }
import ./numbered_names
import ./street { Street }
import ./street_context
import ./vocabulary

// The form is a fair reading of the tokens at `start`.
pub spec fn is_match(message: Message, directory: Directory, form: Form, start: Size) -> Bool {
  street = directory.streets.get(form.street) else return false
  end = start + form.to - form.from
  has_room(directory.streets, message.keys, form, start)
    and starts_with_words(message.keys[start..], keys_of(directory.streets, form))
    and halves.has_own_points(message, street, form, start)
    and (if form.to < street.type_end and form.to == street.name_end {
      vocabulary.street_type(message.key(end)) is none
    })
    and (if form.to - form.from < street.words.size {
      halves.is_half_typed(message, street, start, end)
    })
}

pub spec fn has_name_at(keys: [Text], street: Street, at: Int) -> Bool {
  0 <= at <= keys.size and starts_with_words(keys[at..], street.name().map(word => word.key))
}

// The whole name of the form's street was typed, if the form is read from `start`.
pub spec fn is_name_typed(keys: [Text], streets: [Street], form: Form, start: Int) -> Bool {
  streets.get(form.street) is some(street)
    and form.from <= street.name_start + 1
    and form.from < form.to
    and street.name_end <= form.to <= street.words.size
    and start + form.to - form.from <= keys.size
    and has_name_at(keys, street, start + street.name_start - form.from)
}

pub proof fn match_has_name(message: Message, directory: Directory, form: Form, start: Size) {
  require is_match(message, directory, form, start)
  claim is_name_typed(message.keys, directory.streets, form, start)
}

// Returns whether the form, whose words were typed at `start`, is the street that's meant there.
fn fits(message: Message, directory: Directory, form: Form, start: Size) -> Bool {
  proved require has_room(directory.streets, message.keys, form, start)

  street = directory.streets[form.street]
  end = start + form.size()
  not numbered_names.takes_house_number(message, directory, form, start)
    and numbered_names.is_free(message, form, start)
    and halves.is_right_half(message, street, form, start)
    and not street_context.is_inside_longer_name(message, start, end)
    and (not directory.is_bare(form) or bare_names.is_street(message, directory, start, end))
}

// Returns the listed streets that the words at `start` may be.
pub fn best_forms(message: Message, directory: Directory, start: Size) -> List<Form> {
  claim every form in result { is_match(message, directory, form, start) }

  if not numbered_names.can_start_at(message, start) { return [] }
  var forms = List<Form>()
  for form in directory.forms_at(message.keys_from(start)) {
    if fits(message, directory, form, start) { forms.push(form) }
  }

  extensions.closest_either_way(message, directory, forms, start)
}

// Returns the streets that begin at `at`, with a word that the street before may want too.
pub fn rival_forms(message: Message, directory: Directory, at: Size) -> List<Form> {
  claim every form in result { form.size() > 1 and is_match(message, directory, form, at) }

  forms = directory.forms_at(message.keys_from(at)).filter(form => {
    form.size() > 1
      and not directory.is_bare(form)
      and numbered_names.is_free(message, form, at)
      and halves.is_right_half(message, directory.streets[form.street], form, at)
      and not street_context.runs_into_type(message, at + form.size())
  })

  extensions.closest_either_way(message, directory, forms, at)
}
