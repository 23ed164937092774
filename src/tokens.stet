// Splits a typed line into words, numbers and marks.
import text_search
import unicode
import ./glossary { Entry }
import ./vocabulary

pub type Digit = Int where 0 <= it <= 9

pub type Digits = List<Digit> where it.size > 0

pub type Content = word(Text) | number(Digits) | mark(Char)

pub data Token {
  content: Content,
  is_joined: Bool,           // No space was typed before it.
  is_ordinal: Bool = false,  // It's a number that was typed with its ending, as 42nd is.
  has_stop: Bool = false,    // A full stop was typed after it, even if that's only spelling.
  lacks_type: Bool = false,  // It ends a street that replaces another name, typed without its type.
  // It stands for the words of this entry of the station's shorthand.
  entry: Frozen<Entry>? = none,
}

// Returns the token without case, accents or apostrophes, for looking it up.
pub fn Token.key(self) -> Text {
  if @entry is some(entry) { return entry.kind.key }
  match @content {
    :word(word) => text_search.fold(word).replace("'", "").replace("’", "")
    :number(digits) => digits.map(digit => "{digit}").join("")
    :mark(mark) => "{mark}"
  }
}

pub fn Token.is_fraction(self) -> Bool { @content is :mark('¼'..='¾' | '⅐'..='⅞') }

// The numbers in some text, in order. A number is a run of digits that's as long as it can be.
pub spec fn typed_numbers(chars: [Char]) -> [List<Digit>] {
  last = chars.last() else return []
  rest = chars[..chars.size - 1]
  earlier = typed_numbers(rest)
  digit = unicode.digit_value(last) else return earlier
  if rest.last() is some(c)
      and unicode.digit_value(c) is not none
      and earlier.last() is some(number) {
    earlier[..earlier.size - 1] + [number + [digit]]
  } else {
    earlier + [[digit]]
  }
}

pub spec fn Token.numbers(self) -> [List<Digit>] {
  if @content is :number(digits) { [digits] } else { [] }
}

pub spec fn numbers_in(tokens: [Token]) -> [List<Digit>] {
  tokens.flat_map(token => token.numbers())
}

// Digits of any script count, so that none reaches the speech system unread.
fn digit_of(c: Char) -> Digit? { try unicode.digit_value(c) }

fn is_gap(c: Char) -> Bool { c == ' ' or not unicode.is_printable(c) }

// An accent may be a character of its own, and an apostrophe belongs to its word, as in Mary's.
fn continues_word(c: Char) -> Bool {
  unicode.is_letter(c) or c is '\'' | '’' | '\u{300}'..='\u{36f}'
}

fn plain_mark(c: Char) -> Char {
  if c is '‐'..='―' | '−' { '-' } else { c }
}

fn split(line: Str) -> List<Token> {
  claim numbers_in(result) == typed_numbers(line.char_list())

  chars = line.char_list()
  var tokens = List<Token>(), at = 0
  while at < chars.size {
    invariant 0 <= at <= chars.size
    invariant numbers_in(tokens) == typed_numbers(chars[..at])
    invariant if 0 < at < chars.size {
      digit_of(chars[at - 1]) is none or digit_of(chars[at]) is none
    }

    start = at
    first = chars[at]
    is_joined = start > 0 and not is_gap(chars[start - 1])
    at += 1
    if digit_of(first) is some(digit) {
      var digits: List<Digit> = [digit]
      while at < chars.size and digit_of(chars[at]) is some(next) {
        invariant start < at <= chars.size and digit_of(chars[at - 1]) is not none
        invariant numbers_in(tokens) + [digits] == typed_numbers(chars[..at])

        digits.push(next)
        at += 1
      }

      tokens.push(Token { content: :number(digits), is_joined })
    } else if unicode.is_letter(first) {
      while at < chars.size and digit_of(chars[at]) is none and continues_word(chars[at]) {
        invariant start < at <= chars.size and digit_of(chars[at - 1]) is none
        invariant numbers_in(tokens) == typed_numbers(chars[..at])

        at += 1
      }

      tokens.push(Token { content: :word(Text.from_chars(chars[start..at])), is_joined })
    } else if not is_gap(first) {
      tokens.push(Token { content: :mark(plain_mark(first)), is_joined })
    }
  }

  tokens
}

fn ordinal_ending(digits: [Digit]) -> Str {
  match digits {
    [.., 1, _] => "th"
    [.., 1] => "st"
    [.., 2] => "nd"
    [.., 3] => "rd"
    else => "th"
  }
}

// The ending has to fit the number, so the St of 12St Marys Rd isn't one.
fn is_ordinal_ending(tokens: [Token], at: Int) -> Bool {
  token = tokens.get(at) else return false
  token.is_joined
    and token.content is :word(word)
    and at > 0
    and tokens[at - 1].content is :number(digits)
    and word.lower_ascii() == ordinal_ending(digits)
}

// Returns whether a mark is only a matter of spelling, as in St. Marys, Smith-Jones, I-95 or 4-B.
fn is_spelling_mark(tokens: [Token], at: Size) -> Bool {
  token = tokens[at]
  if at == 0 or not token.is_joined or token.content is not :mark('.' | '-') { return false }
  before = tokens[at - 1]
  key = before.key()
  is_short = before.content is :word(_)
    and (key.size == 1 or vocabulary.is_abbreviation(key) or key is "fl" | "rt" | "sr" | "us")
  if token.content is :mark('.') {
    return is_short or (key == "no" and tokens.get(at + 1)?.content is :number(_))
  }

  after = tokens.get(at + 1) else return false
  after.is_joined and match (before.content, after.content) {
    (:word(_) | :number(_), :word(_)) => true
    (:word(_), :number(_)) => is_short and not before.is_joined  // The dash of 4A-12 is kept.
    else => false
  }
}

// Returns the two words at `at` as one, if they make an ordinal such as Twenty First.
fn long_ordinal(tokens: [Token], at: Int) -> Text? {
  :word(tens) = (try tokens.get(at)).content else return none
  :word(ones) = (try tokens.get(at + 1)).content else return none
  both = "{tens} {ones}"
  if vocabulary.ordinal_value(both.lower_ascii()) is none { none } else { both }
}

// An ordinal is one token, as it is in digits, so that no rule takes the First for the whole.
fn join_ordinals(typed: [Token]) -> List<Token> {
  claim numbers_in(result) == numbers_in(typed)

  var tokens = List<Token>()
  for at, token in typed {
    invariant numbers_in(tokens) == numbers_in(typed[..at])

    if long_ordinal(typed, at) is some(ordinal) {
      tokens.push(Token { ..token, content: :word(ordinal) })
    } else if long_ordinal(typed, at - 1) is none {
      tokens.push(token)
    }
  }

  tokens
}

// Returns the tokens of a line, without ordinal endings or the marks that are only spelling.
pub fn read(line: Str) -> List<Token> {
  claim numbers_in(result) == typed_numbers(line.char_list())

  typed = split(line)
  var tokens = List<Token>()
  for at, token in typed {
    invariant numbers_in(tokens) == numbers_in(typed[..at])

    if is_ordinal_ending(typed, at) or is_spelling_mark(typed, at) { continue }
    has_stop = typed.get(at + 1)?.content is :mark('.') and typed[at + 1].is_joined
    tokens.push(Token { ..token, is_ordinal: is_ordinal_ending(typed, at + 1), has_stop })
  }

  join_ordinals(tokens)
}
