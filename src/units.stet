// Finds the numbers that a word beside them names, as in Apt 4, 2nd fl or exit 12.
import ./message { Message }
import ./numbers
import ./shorthand

fn settle_unit(edit message: Message, at: Int, name: Str) {
  if message.is_number_letter(at) and not message.is_joined(at + 1) { return }  // 4U is a number.
  has_sign = message.is_number_sign(at + 1)
  first = if has_sign { at + 2 } else { at + 1 }
  is_article = message.tokens.get(first)?.content is :word("a") and message.is_word(first + 1)
  is_lettered = message.is_letter(first) and not is_article and message.key(at) != "u"
  if not (message.is_cardinal(first) or is_lettered) { return }

  message.cues[at].role = :words(name)

  // In "top floor 12 Oak St", the floor is already described, and the number may be the house's.
  if shorthand.is_unit_description(message.key(at - 1)) and not is_lettered { return }

  message.cues[at].pauses_before = true
  if has_sign { message.cues[at + 1].role = :silent }
  var number = first
  if is_lettered {
    message.cues[first].role = :letters
    if not (message.is_cardinal(first + 1) and message.is_joined(first + 1)) {
      message.end_phrase(first)
      return
    }

    number = first + 1
  }

  _ = message.settle_number(number, :unit)
}

// "Twelfth floor" has no word for each digit, so it's turned round to "floor one two".
fn settle_floor(edit message: Message, at: Int, name: Str) {
  is_turned = message.tokens[at].content is :number(digits) and not numbers.can_be_ordinal(digits)
  message.cues[at].role = :number(:unit)
  message.cues[at].pauses_before = true
  if is_turned { message.cues[at].lead_in = name }
  message.cues[at + 1].role = if is_turned { :silent } else { :words(name) }
  message.end_phrase(at + 1)
}

pub fn settle(edit message: Message) {
  for at in 0..message.tokens.size {
    if not message.is_open(at) { continue }
    if message.is_ordinal(at)
        and shorthand.unit(message.key(at + 1)) is some(name)
        and name is "floor" | "level" {
      settle_floor(edit message, at, name)
    } else if shorthand.unit(message.key(at)) is some(name) {
      settle_unit(edit message, at, name)
    } else if shorthand.is_counter(message.key(at)) and message.is_cardinal(at + 1) {
      _ = message.settle_number(at + 1, :count)
    }
  }
}
