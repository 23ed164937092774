// Finds the streets of the local list in a message, and lets the list settle their abbreviations.
import ./compass/halves
import ./compass/points
import ./directory { Directory, Form }
import ./extensions
import ./highways
import ./matches { has_name_at, is_name_typed }
import ./message { Message, Role, Span }
import ./shared_titles
import ./short_forms
import ./street { Street }
import ./vocabulary

// Each listed street that a span may be had its whole name typed there. The name may begin with the
// St that ends the street before.
pub spec fn are_names_typed(keys: [Text], spans: [Span], streets: [Street]) -> Bool {
  every span in spans {
    every index in span.listed {
      index < streets.size
        and any at in span.start - 1..span.name_end { has_name_at(keys, streets[index], at) }
    }
  }
}

// Returns the role of the token that's `offset` words into the forms. If they differ about what an
// abbreviation stands for, the list hasn't settled it.
fn role_of(message: Message, directory: Directory, forms: [Form], start: Int, offset: Int) -> Role {
  proved require 0 <= offset
    and (any form in forms { offset < form.size() })
    and every form in forms { is_name_typed(message.keys, directory.streets, form, start) }
  claim if result is :words(said) {
    every form in forms {
      if offset < form.size() {
        directory.streets[form.street].words[form.from + offset].full == said
      }
    }
  }

  at = start + offset
  if message.is_number(at) { return :number(:street_name) }
  if message.is_tied(at) { return :letters }
  key = message.key(at)
  if not vocabulary.is_abbreviation(key) and not short_forms.is_short_form(key) { return :open }
  meanings = forms
    .filter(form => offset < form.size())
    .map(form => directory.streets[form.street].words[form.from + offset].full)
  if meanings[0] is some(full) and meanings.all(other => other == full) {
    :words(full)
  } else {
    :letters
  }
}

fn settle_street(edit message: Message, directory: Directory, forms: [Form], start: Size) {
  proved require every form in forms { is_name_typed(message.keys, directory.streets, form, start) }
  claim if are_names_typed(message.keys, (old message).streets, directory.streets) {
    are_names_typed(message.keys, message.streets, directory.streets)
  }

  reading = extensions.reading_of(message, directory, forms, start) else return
  size = reading.size
  for at in start..start + size {
    if not message.is_in_street(at) { message.reopen(at) }
  }

  for offset in 0..size {
    at = start + offset
    if message.is_open(at) {
      highway = highways.role_in_name(message, at, start + size)
      message.set_role(at, highway else role_of(message, directory, forms, start, offset))
    }
  }

  lacks_type = message.tokens[start + size - 1].lacks_type
    or forms.any(form => form.to < directory.streets[form.street].type_end)
  is_east = halves.are_east(directory, forms)
  first = points.settle_beside_listed(edit message, start, start + size, is_east)
  listed = forms.map(form => form.street)
  points.mark_street(edit message, first, start + size, listed, lacks_type, reading.unextended)
}

pub fn settle(edit message: Message, directory: Directory) {
  proved require message.streets.is_empty()
  claim are_names_typed(message.keys, message.streets, directory.streets)

  for start in 0..message.tokens.size {
    if message.is_in_street(start) { continue }
    forms = matches.best_forms(message, directory, start)
    if forms.is_empty() { continue }

    // A match has the whole of its street's name, which is all that settling it needs.
    prove every form in forms { is_name_typed(message.keys, directory.streets, form, start) } by {
      matches.match_has_name(message, directory, form, start)
    }

    last = start + forms[0].size() - 1
    rivals = shared_titles.rivals_for(message, directory, start, last)
    settle_street(edit message, directory, forms, start)
    if rivals is some(titled) {
      message.set_role(last, :letters)
      next = shared_titles.forms_after(message, directory, titled, last)
      settle_street(edit message, directory, next, last + 1)
    }
  }
}
