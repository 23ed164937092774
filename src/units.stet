// Finds the numbers that a word beside them names, as in Apt 4, 2nd fl or exit 12.
import ./compass/points
import ./message { Message }
import ./numbers
import ./street_context
import ./vocabulary

// Returns whether it says what the number before it is, as in 100 blk or 45 yom.
pub fn is_measure(message: Message, at: Int) -> Bool {
  vocabulary.is_measure(message.first_typed(at)) and message.number_ending_at(at - 1) is not none
}

fn settle_unit(edit message: Message, at: Int, name: Str) {
  proved require vocabulary.unit(message.key(at)) is not none

  if message.is_number_letter(at) and not message.is_joined(at + 1) { return }  // 4U is a number.
  if street_context.is_avenue_letter(message, at) { return }
  has_sign = message.is_number_sign(at + 1)
  first = if has_sign { at + 2 } else { at + 1 }
  is_article = message.tokens.get(first)?.content is :word("a") and message.is_word(first + 1)
  is_lettered = message.is_letter(first)
    and not is_article
    and message.key(at) != "u"
    and not points.starts_sure_double(message, first)
  if not (message.is_cardinal(first) or is_lettered) { return }

  // It's more likely Florida and a ZIP code.
  if message.key(at) == "fl" and message.key(first).size >= 5 {
    message.set_role(at, :letters)
    return
  }

  message.set_role(at, :words(name))

  // In "top floor 12 Oak St", the floor is already described, and the number may be the house's.
  if vocabulary.is_unit_description(message.last_typed(at - 1)) and not is_lettered { return }

  message.pause_before(at)
  if has_sign { message.set_role(at + 1, :silent) }
  var number = first
  if is_lettered {
    message.set_role(first, :letters)
    if not (message.is_cardinal(first + 1) and message.is_joined(first + 1)) {
      message.end_phrase(first)
      return
    }

    number = first + 1
  }

  _ = message.settle_number(number, :unit)
}

// "Twelfth floor" has no word for each digit, so it's turned round to "floor one two".
fn settle_floor(edit message: Message, at: Int, name: Str) {
  proved require message.is_number(at) and vocabulary.unit(message.key(at + 1)) is not none

  is_turned = message.tokens[at].content is :number(digits) and not numbers.can_be_ordinal(digits)
  message.set_role(at, :number(:unit))
  message.pause_before(at)
  if is_turned { message.lead_in(at, name) }
  message.set_role(at + 1, if is_turned { :silent } else { :words(name) })
  message.end_phrase(at + 1)
}

// Returns whether it names the number after it, as BP doesn't in "low BP 12 Oak St".
fn is_counter_here(message: Message, at: Int) -> Bool {
  key = message.key(at)
  is_described =
    vocabulary.is_vital_sign(key) and message.key(at - 1) is "high" | "low" | "no" | "weak"
  vocabulary.is_counter(key) and not is_described
}

pub fn settle(edit message: Message) {
  for at in 0..message.tokens.size {
    if not message.is_open(at) { continue }
    if message.is_ordinal(at)
        and vocabulary.unit(message.key(at + 1)) is some(name)
        and name is "floor" | "level" {
      settle_floor(edit message, at, name)
    } else if vocabulary.unit(message.key(at)) is some(name) {
      settle_unit(edit message, at, name)
    } else if is_counter_here(message, at) and message.is_cardinal(at + 1) {
      _ = message.settle_number(at + 1, :count)
    }
  }
}
