// The words for numbers. Each digit gets one word, so thirteen is never misheard as thirty.
import ./crew
import ./tokens { Digit }

table digit_name(digit: Digit) -> Str {
  0 => "zero"
  1 => "one"
  2 => "two"
  3 => "three"
  4 => "four"
  5 => "five"
  6 => "six"
  7 => "seven"
  8 => "eight"
  9 => "nine"
}

const tens_from_twenty: [Str; 8] = [
  "twenty", "thirty", "forty", "fifty", "sixty", "seventy", "eighty", "ninety",
]

const ordinals_from_first: [Str; 9] = [
  "first", "second", "third", "fourth", "fifth", "sixth", "seventh", "eighth", "ninth",
]

// Returns the first digit of the number that a word stands for.
pub table digit_named(word: Str) -> Digit? {
  "zero"                                       => 0
  "one" or "first"                             => 1
  "two" or "second" or "twenty" or "twentieth" => 2
  "three" or "third" or "thirty" or "thirtieth" => 3
  "four" or "fourth" or "forty" or "fortieth"  => 4
  "five" or "fifth" or "fifty" or "fiftieth"   => 5
  "six" or "sixth" or "sixty" or "sixtieth"    => 6
  "seven" or "seventh" or "seventy" or "seventieth" => 7
  "eight" or "eighth" or "eighty" or "eightieth" => 8
  "nine" or "ninth" or "ninety" or "ninetieth" => 9
  "ten" or "eleven" or "twelve" or "thirteen" or "fourteen" => 1
  "fifteen" or "sixteen" or "seventeen" or "eighteen" or "nineteen" => 1
  "tenth" or "eleventh" or "twelfth" or "thirteenth" or "fourteenth" => 1
  "fifteenth" or "sixteenth" or "seventeenth" or "eighteenth" or "nineteenth" => 1
  else                                         => none
}

pub fn is_digit_name(word: Str) -> Bool { digit_named(word) is not none }

// Returns whether the ordinal has a word for each digit, as forty second does and twelfth doesn't.
pub fn can_be_ordinal(digits: [Digit]) -> Bool { digits is not [] | [.., 0] | [.., 1, _] }

pub fn words(digits: [Digit], is_ordinal: Bool) -> Text {
  // The crew hears just these digits, in this order.
  claim crew.sounds(result) == crew.digit_sounds(digits)

  var names = digits.map(digit => digit_name(digit))
  if is_ordinal and can_be_ordinal(digits) {
    last = digits.size - 1
    names[last] = ordinals_from_first[digits[last] - 1]
    if digits is [.., tens, _] and tens >= 2 { names[last - 1] = tens_from_twenty[tens - 2] }
  }

  proof hears_names(names.map(name => name.bytes), digits)
  names.join(" ")
}

spec fn names_digit(name: [u8], digit: Digit) -> Bool { crew.digit_heard(name) == digit }

proof fn hears_name(name: [u8], digit: Digit) {
  require names_digit(name, digit)
  claim crew.sounds(name) == [crew.Sound.digit(digit)]

  prove crew.lowered(name) == name

  crew.hears_one_word(name)
}

proof fn hears_names(names: [[u8]], digits: [Digit]) {
  require names.size == digits.size
  require every at in 0..digits.size { names_digit(names[at], digits[at]) }
  claim crew.sounds(names.join(" ")) == crew.digit_sounds(digits)
  decreases names.size

  last = names.size - 1
  if last >= 0 { hears_name(names[last], digits[last]) }
  if last > 0 {
    hears_names(names[..last], digits[..last])

    // The earlier names and the last are heard one after the other.
    crew.hears_both(names[..last].join(" "), names[last])
  }
}
