// Splits a typed line into words, numbers and marks.
import unicode

pub type Digit = Int where 0 <= it <= 9

pub type Content = word(Text) | number(List<Digit>) | mark(Char)

pub data Token {
  content: Content,
  is_joined: Bool,  // No space was typed before it.
}

// Digits of any script count, so that none reaches the speech system unread.
fn digit_of(c: Char) -> Digit? { try unicode.digit_value(c) }

fn is_gap(c: Char) -> Bool { c == ' ' or not unicode.is_printable(c) }

// An accent may be a character of its own, and an apostrophe belongs to its word, as in Mary's.
fn continues_word(c: Char) -> Bool {
  unicode.is_letter(c) or c is '\'' | '’' | '\u{300}'..='\u{36f}'
}

pub fn split(line: Str) -> List<Token> {
  chars = line.char_list()
  var tokens = List<Token>(), at = 0
  while at < chars.size {
    start = at
    first = chars[at]
    is_joined = start > 0 and not is_gap(chars[start - 1])
    at += 1
    if digit_of(first) is some(digit) {
      var digits: List<Digit> = [digit]
      while at < chars.size and digit_of(chars[at]) is some(next) {
        digits.push(next)
        at += 1
      }

      tokens.push(Token { content: :number(digits), is_joined })
    } else if unicode.is_letter(first) {
      while at < chars.size and digit_of(chars[at]) is none and continues_word(chars[at]) {
        at += 1
      }

      tokens.push(Token { content: :word(Text.from_chars(chars[start..at])), is_joined })
    } else if not is_gap(first) {
      tokens.push(Token { content: :mark(first), is_joined })
    }
  }

  tokens
}
