// What the loudspeaker says for one message. Numbers are kept apart here, so that no mistake in
// working out what a message means can run two of them together.
import unicode
import ./numbers
import ./tokens { Digit }

pub type Part =
  | word(Text)  // A word that a listener can't take for a part of a number.
  | faint(Text)  // A letter, a symbol or a word such as "for", which they might.
  | digit_name(Text)  // A word such as "Seven", which wasn't typed as a digit.
  | number(List<Digit>, is_ordinal: Bool)  // A number that was typed in the message.
  | pause

pub type Speech {
  pub readonly parts: List<Part> = [],
  is_in_number: Bool = false,  // No :word has been said since the last number or digit's name.
}
  // Numbers never run together: there's a whole word between any two.
  claim every first in 0..@parts.size {
    every second in first + 1..@parts.size {
      if @parts[first] is :number(..) | :digit_name(_) and @parts[second] is :number(..) {
        @parts[first + 1..second].any(part => part is :word(_))
      }
    }
  }

  claim every at in 0..@parts.size {
    if not @is_in_number and @parts[at] is :number(..) | :digit_name(_) {
      @parts[at + 1..].any(part => part is :word(_))
    }
  }

spec fn Part.numbers(self) -> [List<Digit>] {
  if self is :number(digits, _) { [digits] } else { [] }
}

// The digits of each of the message's numbers, in the order that they're said.
pub spec fn Speech.numbers(self) -> [List<Digit>] { @parts.flat_map(part => part.numbers()) }

fn sounds_like_digit(word: Str) -> Bool {
  word.lower_ascii() is "oh" | "won" | "to" | "too" | "for" | "fore" | "ate"
}

fn part_for(word: Str) -> Part {
  if numbers.is_digit_name(word.lower_ascii()) { return :digit_name(word) }
  is_faint = sounds_like_digit(word) or word.char_list().count(c => unicode.is_letter(c)) < 2
  if is_faint { :faint(word) } else { :word(word) }
}

pub fn Speech.new() -> Speech { Speech {} }

pub fn Speech.pause(edit self) { @parts.push(:pause) }

pub fn Speech.say(edit self, words: Str) {
  claim @numbers() == (old self).numbers()

  for word in words.words() {
    invariant @numbers() == (old self).numbers()

    part = part_for(word)
    if part is :digit_name(_) and @parts.last() is not :digit_name(_) { @end_number() }
    if sounds_like_digit(word) and @parts.last() is :number(..) { @pause() }
    @is_in_number = part is :digit_name(_) or (@is_in_number and part is not :word(_))
    @parts.push(part)
  }
}

pub fn Speech.say_number(edit self, digits: [Digit], is_ordinal: Bool) {
  claim @numbers() == (old self).numbers() + [digits]

  @end_number()
  @parts.push(:number(copy digits, is_ordinal))
  @is_in_number = true
}

pub fn Speech.say_letters(edit self, word: Str) { @say(letters_of(word)) }

// Returns the letters of a word in capitals, with a space between them.
pub fn letters_of(word: Str) -> Text {
  letters = unicode.upper(unicode.nfc(word)).char_list().filter(c => unicode.is_letter(c))
  letters.map(letter => "{letter}").join(" ")
}

// A pause alone isn't enough between two numbers, since a speech system may hurry over it.
pub fn Speech.end_number(edit self) {
  claim @numbers() == (old self).numbers()

  if not @is_in_number { return }
  @parts.push(:pause)
  @parts.push(:word("then"))
  @is_in_number = false
}

// Returns the line for the speech system, in which a comma is a pause.
pub fn Speech.text(self) -> Text {
  var text = "", is_paused = false
  for part in @parts {
    words = match part {
      :word(word) | :faint(word) | :digit_name(word) => word
      :number(digits, is_ordinal) => numbers.words(digits, is_ordinal)
      :pause => {
        is_paused = true
        continue
      }
    }

    if not text.is_empty() {
      text.add(if is_paused { ", " } else { " " })
    }

    text.add(words)
    is_paused = false
  }

  text
}
