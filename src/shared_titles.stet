// Finds the St or Dr that ends a listed street but may be the title of what follows, as in
// "Oak St Johns Rd". Nothing settles it, so it's read as letters, and both streets keep it.
import ./directory { Directory, Form, is_form_of }
import ./matches { is_match, is_name_typed }
import ./message { Message }
import ./street_context

// Returns the listed streets that want the last word of the street from `start` to `last`. The list
// is empty if only an unlisted place does, as in "Church St Marys Hosp", and none if nothing does.
pub fn rivals_for(message: Message, directory: Directory, start: Size, last: Size) -> List<Form>? {
  claim if result is some(rivals) {
    every form in rivals { form.size() > 1 and is_match(message, directory, form, last) }
  }

  if last <= start { return none }
  if message.key(last) is "st" | "dr" {
    rivals = matches.rival_forms(message, directory, last)
    if not rivals.is_empty() { return rivals }
  }

  if street_context.may_be_saint(message, start, last) { [] } else { none }
}

// Returns the streets that the words after a shared title may be: its rivals, less that title, and
// any that are listed without one.
pub fn forms_after(
  message: Message,
  directory: Directory,
  rivals: [Form],
  title: Size,
) -> List<Form> {
  proved require every form in rivals {
    form.size() > 1
      and is_form_of(directory.streets, form)
      and is_name_typed(message.keys, directory.streets, form, title)
  }

  claim every form in result {
    is_name_typed(message.keys, directory.streets, form, title + 1)
  }

  if rivals.is_empty() { return [] }
  rivals.map(form => Form { ..form, from: form.from + 1 })
    + matches.best_forms(message, directory, title + 1)
}
