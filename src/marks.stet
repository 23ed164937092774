// Decides how punctuation and symbols are said.
import ./letter_pairs
import ./message { Message, Role }
import ./street_context

// Marks that mean the same wherever they are.
table name_of(mark: Char) -> Str? {
  '&'        => "and"
  '@'        => "at"
  '+'        => "plus"
  '%'        => "percent"
  '='        => "equals"
  '<'        => "less than"
  '>'        => "more than"
  '~'        => "about"
  '?'        => "query"
  '$'        => "dollar"
  '/'        => "slash"
  '#'        => "hash"
  '\u{fffd}' => "unreadable character"
  else       => none
}

table fraction(mark: Char) -> Str? {
  '½'  => "a half"
  '¼'  => "a quarter"
  '¾'  => "three quarters"
  else => none
}

fn role_of(message: Message, at: Int, mark: Char) -> Role {
  is_between_streets = message.is_in_street(at - 1) and message.is_in_street(at + 1)
  if mark == '/' and is_between_streets and not letter_pairs.starts_pair(message, at - 1) {
    return :words("and")
  }

  if name_of(mark) is some(name) { return :words(name) }
  if fraction(mark) is some(name) {
    is_street_start = message.is_in_street(at) and not message.is_in_street(at - 1)
    return :words(
      if message.is_number(at - 1) and not is_street_start { "and {name}" } else { name }
    )
  }

  ends_number = message.is_number(at - 1) and message.is_joined(at)
  starts_number = message.is_number(at + 1) and message.is_joined(at + 1)
  is_in_number = starts_number and (ends_number or not message.is_joined(at))
  match mark {
    '.' if is_in_number => :words("point")
    '-' if is_in_number => :words("dash")
    ',' if ends_number and starts_number => :words("comma")
    ':' if ends_number and starts_number => :words("colon")
    '*' if ends_number or starts_number => :words("star")  // It may be part of a door code.
    '"' | '\'' | '‘' | '’' | '“' | '”' => :silent

    // No other ASCII mark is passed on, since a speech system might take it for a command.
    '!'..='~' => :pause
    else => :open
  }
}

// Settles each "w/" as "with". This has to come before the rules about streets, which would take
// the w for West. With no space after it, as in "Oak St W/Elm Ave", it could be either.
pub fn settle_w_slash(edit message: Message) {
  for at in 0..message.tokens.size {
    if message.key(at) != "w" or message.key(at + 1) != "/" or not message.is_joined(at + 1) {
      continue
    }

    // It's a crossing in "Ave W/Elm St".
    if street_context.is_avenue_letter(message, at)
        and message.is_joined(at + 2)
        and not message.is_tied(at) {
      continue
    }

    if message.is_joined(at + 2) or message.is_number_letter(at) {
      message.set_role(at, :letters)
    } else {
      message.set_role(at, :words("with"))
      message.set_role(at + 1, :silent)
    }
  }
}

pub fn settle(edit message: Message) {
  for at in 0..message.tokens.size {
    if message.is_open(at) and message.tokens[at].content is :mark(mark) {
      message.set_role(at, role_of(message, at, mark))
    }
  }
}
