// Finds numbered highways, such as Hwy 9, I-95 or County Rd 12.
import ./message { Message, Role, adds_no_matches }
import ./shorthand

// Returns how to say the word before a number, if it makes that number a highway's.
fn designation(message: Message, at: Int) -> Role? {
  previous = message.key(at - 1)
  touches_number = message.is_joined(at + 1)
  if message.is_number_letter(at) and not touches_number { return none }  // 4I is a number.
  if message.is_avenue_letter(at) { return none }
  is_capital = message.tokens.get(at)?.content is :word(word) and word == word.upper_ascii()
  follows_name = message.is_word(at - 1)
    and not message.is_taught(at - 1)
    and not shorthand.is_connector(previous)
    and shorthand.heading(previous) is none
  match message.key(at) {
    "hwy" | "highway" => :words("Highway")
    "rt" | "rte" | "route" if previous != "en" => :words("Route")
    "rd" | "road" if previous is "county" | "state" => :words("Road")
    "interstate" => :words("Interstate")

    // These are also "I", "us", Senior and Crescent.
    "i" if touches_number or is_capital => :words("Interstate")
    "us" if touches_number or is_capital => :words("U S Highway")
    "sr" if touches_number or not follows_name => :words("State Route")
    "cr" if touches_number or not follows_name => :words("County Road")
    else => none
  }
}

// These may come before a highway's own word, as in State Hwy 9.
pub fn is_owner(key: Str) -> Bool { key is "us" | "state" | "county" | "old" }

pub fn starts_highway(message: Message, at: Int) -> Bool {
  message.is_cardinal(at + 1) and designation(message, at) is not none
}

pub fn settle(edit message: Message) {
  claim adds_no_matches((old message).streets, message.streets)

  for at in 0..message.tokens.size {
    if not (message.is_open(at) and message.is_cardinal(at + 1)) { continue }
    role = designation(message, at) else continue
    message.set_role(at, role)
    last = message.settle_number(at + 1, :highway)

    has_owner = message.is_open(at - 1) and is_owner(message.key(at - 1))
    if has_owner and message.key(at - 1) == "us" { message.set_role(at - 1, :letters) }
    message.mark_street(if has_owner { at - 1 } else { at }, last + 1)
  }
}
