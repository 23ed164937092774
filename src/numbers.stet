// The words for numbers. Each digit gets one word, so thirteen is never misheard as thirty.
import ./tokens { Digit }

table digit_name(digit: Digit) -> Str {
  0 => "zero"
  1 => "one"
  2 => "two"
  3 => "three"
  4 => "four"
  5 => "five"
  6 => "six"
  7 => "seven"
  8 => "eight"
  9 => "nine"
}

const tens_from_twenty: [Str; 8] = [
  "twenty", "thirty", "forty", "fifty", "sixty", "seventy", "eighty", "ninety",
]

const ordinals_from_first: [Str; 9] = [
  "first", "second", "third", "fourth", "fifth", "sixth", "seventh", "eighth", "ninth",
]

// Returns the digit that a word stands for, if it's one of those that numbers are said with.
pub table digit_named(word: Str) -> Digit? {
  "zero"                            => 0
  "one" or "first"                  => 1
  "two" or "second" or "twenty"     => 2
  "three" or "third" or "thirty"    => 3
  "four" or "fourth" or "forty"     => 4
  "five" or "fifth" or "fifty"      => 5
  "six" or "sixth" or "sixty"       => 6
  "seven" or "seventh" or "seventy" => 7
  "eight" or "eighth" or "eighty"   => 8
  "nine" or "ninth" or "ninety"     => 9
  else                              => none
}

pub fn is_digit_name(word: Str) -> Bool { digit_named(word) is not none }

// Returns whether the ordinal has a word for each digit, as forty second does and twelfth doesn't.
pub fn can_be_ordinal(digits: [Digit]) -> Bool { digits is not [] | [.., 0] | [.., 1, _] }

pub fn words(digits: [Digit], is_ordinal: Bool) -> Text {
  var names = digits.map(digit => digit_name(digit))
  if is_ordinal and can_be_ordinal(digits) {
    last = digits.size - 1
    names[last] = ordinals_from_first[digits[last] - 1]
    if digits is [.., tens, _] and tens >= 2 { names[last - 1] = tens_from_twenty[tens - 2] }
  }

  names.join(" ")
}
