// What a crew hears in a line of speech, for the claims to use. It shares no code with the program.
// This crew misses every pause, letter and symbol, so only a whole word ends a number for it.
import unicode
import ./tokens { Digit }

pub type Sound = digit(Digit) | whole_word

// A word such as twelve or fortieth is heard as a number too, and goes by its first digit.
pub spec fn digit_heard(word: [u8]) -> Digit? {
  if word == "zero" { return 0 }
  if word == "one" or word == "first" { return 1 }
  if word == "two" or word == "second" or word == "twenty" or word == "twentieth" { return 2 }
  if word == "three" or word == "third" or word == "thirty" or word == "thirtieth" { return 3 }
  if word == "four" or word == "fourth" or word == "forty" or word == "fortieth" { return 4 }
  if word == "five" or word == "fifth" or word == "fifty" or word == "fiftieth" { return 5 }
  if word == "six" or word == "sixth" or word == "sixty" or word == "sixtieth" { return 6 }
  if word == "seven" or word == "seventh" or word == "seventy" or word == "seventieth" { return 7 }
  if word == "eight" or word == "eighth" or word == "eighty" or word == "eightieth" { return 8 }
  if word == "nine" or word == "ninth" or word == "ninety" or word == "ninetieth" { return 9 }
  if is_ten_to_nineteen(word) { return 1 }
  none
}

spec fn is_ten_to_nineteen(word: [u8]) -> Bool {
  word is "ten" | "eleven" | "twelve" | "thirteen" | "fourteen" | "fifteen" | "sixteen"
    | "seventeen" | "eighteen" | "nineteen" | "tenth" | "eleventh" | "twelfth" | "thirteenth"
    | "fourteenth" | "fifteenth" | "sixteenth" | "seventeenth" | "eighteenth" | "nineteenth"
}

// These aren't digits, but are too like one to end a number.
pub spec fn is_like_digit(word: [u8]) -> Bool {
  word == "oh"
    or word == "won"
    or word == "to"
    or word == "too"
    or word == "for"
    or word == "fore"
    or word == "ate"
}

pub spec fn is_letter(code: Int) -> Bool {
  0 <= code < 1 << 32 and Char.of(u32(code)) is some(c) and unicode.is_letter(c)
}

pub spec fn letter_count(word: [u8]) -> Int { utf8_chars(word).count(code => is_letter(code)) }

pub spec fn lowered(word: [u8]) -> [u8] { word.map(byte => byte.lower_ascii()) }

pub spec fn word_sounds(word: [u8]) -> [Sound] {
  if digit_heard(lowered(word)) is some(digit) { return [:digit(digit)] }
  if letter_count(word) >= 2 and not is_like_digit(lowered(word)) { [:whole_word] } else { [] }
}

pub spec fn sounds(line: [u8]) -> [Sound] {
  line.filter(byte => byte != ',').parts(' ').flat_map(word => word_sounds(word))
}

pub spec fn digit_sounds(digits: [Digit]) -> [Sound] { digits.map(digit => Sound.digit(digit)) }

pub spec fn ends_in_digit(heard: [Sound]) -> Bool { heard.last() is some(:digit(_)) }

// The runs of digits that no whole word breaks.
pub spec fn numbers_in(heard: [Sound]) -> [List<Digit>] {
  claim if ends_in_digit(heard) { result.size > 0 }

  last = heard.last() else return []
  rest = heard[..heard.size - 1]
  earlier = numbers_in(rest)
  :digit(digit) = last else return earlier
  if ends_in_digit(rest) and earlier.last() is some(number) {
    earlier[..earlier.size - 1] + [number + [digit]]
  } else {
    earlier + [[digit]]
  }
}

pub spec fn numbers_heard(line: [u8]) -> [List<Digit>] { numbers_in(sounds(line)) }

pub spec fn is_one_word(word: [u8]) -> Bool {
  every byte in word { byte != ' ' and byte != ',' }
}

pub proof fn hears_one_word(word: [u8]) {
  require is_one_word(word)
  claim sounds(word) == word_sounds(word)

  prove word.filter(byte => byte != ',') == word
}

pub proof fn hears_both(first: [u8], second: [u8]) {
  claim sounds(first + " " + second) == sounds(first) + sounds(second)
  claim sounds(first + ", " + second) == sounds(first) + sounds(second)

  a = first.filter(byte => byte != ',')
  b = second.filter(byte => byte != ',')
  prove (first + ", " + second).filter(byte => byte != ',') == a + [' '] + b
}

pub proof fn hears_new_number(heard: [Sound], digits: [Digit]) {
  require not ends_in_digit(heard), digits.size > 0
  claim numbers_in(heard + digit_sounds(digits)) == numbers_in(heard) + [digits]
  decreases digits.size

  rest = digits[..digits.size - 1]
  if digits.size > 1 { hears_new_number(heard, rest) }
}
