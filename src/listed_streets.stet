// Finds the streets of the local list in a message, and lets the list settle their abbreviations.
// A match decides which district the crew hears, so one that may be another street is refused.
import ./bare_names
import ./compass/halves
import ./compass/points
import ./directory { Directory, Form, has_room, keys_of, starts_with_words }
import ./highways
import ./message { Message, Role, Span }
import ./numbered_names
import ./shorthand
import ./street { Street }
import ./street_context

// The form is a fair reading of the tokens at `start`.
spec fn is_match(message: Message, directory: Directory, form: Form, start: Size) -> Bool {
  street = directory.streets.get(form.street) else return false
  end = start + form.to - form.from
  has_room(directory.streets, message.keys, form, start)
    and starts_with_words(message.keys[start..], keys_of(directory.streets, form))
    and halves.has_own_points(message, street, form, start)
    and (if form.to < street.type_end and form.to == street.name_end {
      shorthand.street_type(message.key(end)) is none
    })
    and (if form.to - form.from < street.words.size {
      halves.is_half_typed(message, street, start, end)
    })
}

spec fn has_name_at(keys: [Text], street: Street, at: Int) -> Bool {
  0 <= at <= keys.size and starts_with_words(keys[at..], street.name().map(word => word.key))
}

// Each listed street that a span may be had its whole name typed there. The name may begin with the
// St that ends the street before.
pub spec fn are_names_typed(keys: [Text], spans: [Span], streets: [Street]) -> Bool {
  every span in spans {
    every index in span.listed {
      index < streets.size
        and any at in span.start - 1..span.name_end { has_name_at(keys, streets[index], at) }
    }
  }
}

// The same, for a form that's about to be settled at `start`.
spec fn is_name_typed(keys: [Text], streets: [Street], form: Form, start: Int) -> Bool {
  streets.get(form.street) is some(street)
    and form.from <= street.name_start + 1
    and form.from < form.to
    and street.name_end <= form.to <= street.words.size
    and start + form.to - form.from <= keys.size
    and has_name_at(keys, street, start + street.name_start - form.from)
}

proof fn match_has_name(message: Message, directory: Directory, form: Form, start: Size) {
  require is_match(message, directory, form, start)
  claim is_name_typed(message.keys, directory.streets, form, start)
}

// Returns whether the form, whose words were typed at `start`, is the street that's meant there.
fn fits(message: Message, directory: Directory, form: Form, start: Size) -> Bool {
  proved require has_room(directory.streets, message.keys, form, start)

  street = directory.streets[form.street]
  end = start + form.size()
  not numbered_names.takes_house_number(message, directory, form, start)
    and numbered_names.is_free(message, form, start)
    and halves.is_right_half(message, street, form, start)
    and not street_context.is_inside_longer_name(message, start, end)
    and (not directory.is_bare(form) or bare_names.is_street(message, directory, start, end))
}

// Returns the closest forms. If they end in an Ext that may be a phone's, those that end just
// before it come first.
fn readings(message: Message, directory: Directory, forms: [Form], start: Size) -> List<Form> {
  proved require every form in forms { has_room(directory.streets, message.keys, form, start) }
  claim every form in result { forms.has(form) }

  longest = halves.closest(message, directory, forms, start)
  first = longest.first() else return longest
  if not message.may_be_phone_extension(start + first.size() - 1) { return longest }
  shorter = forms.filter(form => form.size() == first.size() - 1)
  halves.closest(message, directory, shorter, start) + longest
}

// Returns how many tokens are said as the street, which leaves out an Ext that may be a phone's.
fn spoken_size(message: Message, directory: Directory, forms: [Form], start: Size) -> Int? {
  proved require every form in forms { is_name_typed(message.keys, directory.streets, form, start) }
  claim if result is some(size) {
    size > 0
      and (any form in forms { size <= form.size() })
      and every form in forms { directory.streets[form.street].name_start - form.from < size }
  }

  size = try forms.map(form => form.size()).max()
  is_ext_in_doubt = message.may_be_phone_extension(start + size - 1)
    and forms.any(form => form.size() == size - 1)
    and forms.all(form => directory.streets[form.street].name_start - form.from < size - 1)
  if is_ext_in_doubt { size - 1 } else { size }
}

fn best_forms(message: Message, directory: Directory, start: Size) -> List<Form> {
  claim every form in result { is_match(message, directory, form, start) }

  if not numbered_names.can_start_at(message, start) { return [] }
  var forms = List<Form>()
  for form in directory.forms_at(message.keys_from(start)) {
    if fits(message, directory, form, start) { forms.push(form) }
  }

  readings(message, directory, forms, start)
}

// Returns the role of the token that's `offset` words into the forms. If they differ about what an
// abbreviation stands for, the list hasn't settled it.
fn role_of(message: Message, directory: Directory, forms: [Form], start: Int, offset: Int) -> Role {
  proved require 0 <= offset
    and (any form in forms { offset < form.size() })
    and every form in forms { is_name_typed(message.keys, directory.streets, form, start) }
  claim if result is :words(said) {
    every form in forms {
      if offset < form.size() {
        directory.streets[form.street].words[form.from + offset].full == said
      }
    }
  }

  at = start + offset
  if message.is_number(at) { return :number(:street_name) }
  if message.is_tied(at) { return :letters }
  key = message.key(at)
  if not shorthand.is_abbreviation(key) and shorthand.long_form(key) is none { return :open }
  meanings = forms
    .filter(form => offset < form.size())
    .map(form => directory.streets[form.street].words[form.from + offset].full)
  if meanings[0] is some(full) and meanings.all(other => other == full) {
    :words(full)
  } else {
    :letters
  }
}

fn settle_street(edit message: Message, directory: Directory, forms: [Form], start: Size) {
  proved require every form in forms { is_name_typed(message.keys, directory.streets, form, start) }
  claim if are_names_typed(message.keys, (old message).streets, directory.streets) {
    are_names_typed(message.keys, message.streets, directory.streets)
  }

  size = spoken_size(message, directory, forms, start) else return
  for at in start..start + size {
    if not message.is_in_street(at) { message.reopen(at) }
  }

  for offset in 0..size {
    at = start + offset
    if message.is_open(at) {
      highway = highways.role_in_name(message, at, start + size)
      message.set_role(at, highway else role_of(message, directory, forms, start, offset))
    }
  }

  lacks_type = message.tokens[start + size - 1].lacks_type
    or forms.any(form => form.to < directory.streets[form.street].type_end)
  is_east = halves.are_east(directory, forms)
  first = points.settle_beside_listed(edit message, start, start + size, is_east)
  points.mark_street(edit message, first, start + size, forms.map(form => form.street), lacks_type)
}

// Returns whether it's a compass point that a listed street starts with, as in W 42nd St or E St.
fn opens_listed_street(message: Message, directory: Directory, at: Size) -> Bool {
  if not points.is_leading(message, at) { return false }
  if not rival_forms(message, directory, at).is_empty() { return true }

  // The list may have NW where N.W. was typed, or the other way round.
  name = at + if points.starts_double(message, at) { 2 } else { 1 }
  points.is_leading(message, name - 1)
    and rival_forms(message, directory, name).any(form => form.from > 0)
}

pub fn settle(edit message: Message, directory: Directory) {
  proved require message.streets.is_empty()
  claim are_names_typed(message.keys, message.streets, directory.streets)

  // The street before one of these only gets it by having it in its own listed name. This goes
  // backward, since a street's half depends on the point after it.
  for at in reverse 0..message.tokens.size {
    if opens_listed_street(message, directory, at) { message.open_street(at) }
  }

  for start in 0..message.tokens.size {
    if message.is_in_street(start) { continue }
    forms = best_forms(message, directory, start)
    if forms.is_empty() { continue }

    prove every form in forms { is_name_typed(message.keys, directory.streets, form, start) } by {
      match_has_name(message, directory, form, start)
    }

    // In "Oak St Johns Rd", two listed streets may both want the St.
    last = start + forms[0].size() - 1
    rivals = if last > start and message.key(last) is "st" | "dr" {
      rival_forms(message, directory, last)
    } else {
      []
    }

    may_be_saint = last > start and street_context.may_be_saint(message, start, last)
    settle_street(edit message, directory, forms, start)
    if may_be_saint or not rivals.is_empty() { message.set_role(last, :letters) }
    if not rivals.is_empty() {
      after_title = rivals.map(form => Form { ..form, from: form.from + 1 })
      others = best_forms(message, directory, last + 1)

      settle_street(edit message, directory, after_title + others, last + 1)
    }
  }
}

// Returns the streets that begin at `at`, with a word that the street before may want too.
fn rival_forms(message: Message, directory: Directory, at: Size) -> List<Form> {
  claim every form in result { form.size() > 1 and is_match(message, directory, form, at) }

  forms = directory.forms_at(message.keys_from(at)).filter(form => {
    form.size() > 1
      and not directory.is_bare(form)
      and numbered_names.is_free(message, form, at)
      and halves.is_right_half(message, directory.streets[form.street], form, at)
      and not street_context.runs_into_type(message, at + form.size())
  })

  readings(message, directory, forms, at)
}
