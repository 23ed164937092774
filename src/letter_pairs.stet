// Settles shorthand such as s/p and N&V, before a street can take a letter for its compass point.
import ./directory { Directory }
import ./message { Message }
import ./street_context
import ./vocabulary

// Returns whether it's the first letter of s/p. With & or +, as in N&V, one of the two has to look
// like a compass point.
pub fn starts_pair(message: Message, at: Int) -> Bool {
  if not (message.is_joined(at + 1)
      and message.is_joined(at + 2)
      and message.is_letter(at)
      and message.is_letter(at + 2)) {
    return false
  }

  message.key(at + 1) == "/"
    or (message.key(at + 1) is "&" | "+"
      and [at, at + 2].any(letter => vocabulary.compass_point(message.key(letter)) is not none))
}

pub fn settle(edit message: Message, directory: Directory) {
  for first in 0..message.tokens.size {
    if not starts_pair(message, first) { continue }

    // It may open a listed name, as in L&N Dr.
    if directory.forms_at(message.keys_from(first)).any(form => form.size() >= 3) { continue }

    // In "Ave A/B St" the letters are names, which their streets need.
    second = first + 2
    is_name = street_context.is_final_type(message, second + 1)
    if not is_name { message.set_role(second, :letters) }
    if not is_name or vocabulary.compass_point(message.key(first)) is not none {
      message.set_role(first, :letters)
    }
  }
}
