// What the loudspeaker says for one message. Numbers are kept apart here, so that no mistake in
// working out what a message means can run two of them together.
import unicode
import ./crew { Sound }
import ./numbers
import ./tokens { Digit, Digits }

pub type Part =
  | word(Text)  // A word that a listener can't take for a part of a number.
  | faint(Text)  // A letter, a symbol or a word such as "for", which they might.
  | digit_name(Text)  // A word such as "Seven", which wasn't typed as a digit.
  | number(List<Digit>, is_ordinal: Bool)  // A number that was typed in the message.
  | pause

pub type Speech {
  pub readonly parts: List<Part> = [],
  // No :word has been said since the last number or digit's name.
  pub readonly is_in_number: Bool = false,
}
  // Numbers never run together: there's a whole word between any two.
  claim every first in 0..@parts.size {
    every second in first + 1..@parts.size {
      if @parts[first] is :number(..) | :digit_name(_) and @parts[second] is :number(..) {
        @parts[first + 1..second].any(part => part is :word(_))
      }
    }
  }

  claim every at in 0..@parts.size {
    if not @is_in_number and @parts[at] is :number(..) | :digit_name(_) {
      @parts[at + 1..].any(part => part is :word(_))
    }
  }

  // A crew that hears these parts tells the numbers apart just as they were said.
  claim crew.numbers_in(sounds_of(@parts)) == numbers_said(@parts).map(said => said.digits)
  claim @is_in_number == crew.ends_in_digit(sounds_of(@parts))
  claim if @parts.last() is some(:digit_name(_)) { @is_in_number }

spec fn Part.sounds(self) -> [Sound] {
  match self {
    :word(word) | :faint(word) | :digit_name(word) => crew.sounds(word)
    :number(digits, _) => crew.digit_sounds(digits)
    :pause => []
  }
}

spec fn sounds_of(parts: [Part]) -> [Sound] { parts.flat_map(part => part.sounds()) }

// A number in the speech. If it wasn't typed in digits, it's a district's, or was typed in words.
pub spec data Said { digits: List<Digit>, is_typed: Bool }

pub spec fn numbers_said(parts: [Part]) -> [Said] {
  claim if parts.last() is some(:digit_name(_)) {
    result.last() is some(said) and not said.is_typed
  }

  // Those that were typed in digits are the message's numbers, as `Speech.numbers` gives them.
  claim result.filter(said => said.is_typed).map(said => said.digits)
    == parts.flat_map(part => part.numbers())

  last = parts.last() else return []
  rest = parts[..parts.size - 1]
  earlier = numbers_said(rest)
  if last is :number(digits, _) { return earlier + [Said { digits, is_typed: true }] }
  :digit_name(word) = last else return earlier
  digit = crew.digit_heard(crew.lowered(word)) else 0
  if rest.last() is some(:digit_name(_)) and earlier.last() is some(said) {
    earlier[..earlier.size - 1] + [Said { digits: said.digits + [digit], is_typed: false }]
  } else {
    earlier + [Said { digits: [digit], is_typed: false }]
  }
}

spec fn Part.numbers(self) -> [List<Digit>] {
  if self is :number(digits, _) { [digits] } else { [] }
}

// The digits of each of the message's numbers, in the order that they're said.
pub spec fn Speech.numbers(self) -> [List<Digit>] { @parts.flat_map(part => part.numbers()) }

fn sounds_like_digit(word: Str) -> Bool {
  word.lower_ascii() is "oh" | "won" | "to" | "too" | "for" | "fore" | "ate"
}

fn part_for(word: Str) -> Part {
  proved require crew.is_one_word(word)
  claim match result {
    :word(_) => result.sounds() == [Sound.whole_word]
    :faint(_) => result.sounds() == []
    :digit_name(name) => crew.digit_heard(crew.lowered(name)) is some(digit)
      and result.sounds() == [Sound.digit(digit)]
    else => false
  }

  proof crew.hears_one_word(word)
  prove word.lower_ascii() == crew.lowered(word)
  prove word.char_list().count(c => unicode.is_letter(c)) == crew.letter_count(word)
  if numbers.is_digit_name(word.lower_ascii()) { return :digit_name(word) }
  is_faint = sounds_like_digit(word) or word.char_list().count(c => unicode.is_letter(c)) < 2
  if is_faint { :faint(word) } else { :word(word) }
}

pub fn Speech.new() -> Speech { Speech {} }

pub fn Speech.pause(edit self) {
  claim @numbers() == (old self).numbers()

  @parts.push(:pause)
}

pub fn Speech.say(edit self, words: Str) {
  claim @numbers() == (old self).numbers()

  for phrase in words.split(',') {
    invariant @numbers() == (old self).numbers()

    for word in phrase.words() {
      invariant @numbers() == (old self).numbers()

      @say_word(word)
    }
  }
}

// Says words as a station wrote them, with a pause for each comma.
pub fn Speech.say_as_written(edit self, written: Str) {
  claim @numbers() == (old self).numbers()

  printable =
    Text.from_chars(written.char_list().map(c => if unicode.is_printable(c) { c } else { ' ' }))
  var is_first = true
  for phrase in printable.split(',') {
    invariant @numbers() == (old self).numbers()

    if not is_first { @pause() }
    is_first = false
    for word in phrase.words() {
      if word.char_list().all(c => unicode.is_letter(c)) {
        @say(word)
      } else {
        @say_with_marks(word)
      }
    }
  }
}

// A word with marks in it may be heard as a number or as letters, as one-way and E.R. are, and then
// it can't be left to keep two numbers apart.
fn Speech.say_with_marks(edit self, word: Str) {
  claim @numbers() == (old self).numbers()

  pieces = tokens.read(word).filter(token => token.content is :word(_))
  unmarked = pieces.map(token => token.key()).join(" ")
  var alone = Speech.new()
  alone.say(unmarked)
  if alone.is_in_number {
    @say(unmarked)
    return
  }

  starts_with_word = alone.parts.first_where(part => part is not :faint(_)) is some(:word(_))
  if unmarked.char_count() > 1 and not starts_with_word { @end_number() }
  @say(word)
}

fn Speech.say_word(edit self, word: Str) {
  proved require crew.is_one_word(word)
  claim @numbers() == (old self).numbers()

  part = part_for(word)
  if part is :digit_name(_) and @parts.last() is not :digit_name(_) { @end_number() }
  if sounds_like_digit(word) and @parts.last() is :number(..) { @pause() }
  prove @numbers() == (old self).numbers() and part.numbers() == []
  @is_in_number = part is :digit_name(_) or (@is_in_number and part is not :word(_))
  @parts.push(part)
}

pub fn Speech.say_number(edit self, digits: Digits, is_ordinal: Bool) {
  claim @numbers() == (old self).numbers() + [digits]

  @end_number()
  proof crew.hears_new_number(sounds_of(@parts), digits)
  @parts.push(:number(copy digits, is_ordinal))
  @is_in_number = true
}

pub fn Speech.say_letters(edit self, word: Str) { @say(letters_of(word)) }

// Returns the letters of a word in capitals, with a space between them.
pub fn letters_of(word: Str) -> Text {
  letters = unicode.upper(unicode.nfc(word)).char_list().filter(c => unicode.is_letter(c))
  letters.map(letter => "{letter}").join(" ")
}

// A pause alone isn't enough between two numbers, since a speech system may hurry over it.
pub fn Speech.end_number(edit self) {
  claim @numbers() == (old self).numbers()
  claim not @is_in_number

  if not @is_in_number { return }
  @pause()
  proof crew.hears_one_word("then")
  prove crew.sounds("then") == [Sound.whole_word]
  @parts.push(:word("then"))
  @is_in_number = false
}

// Returns the line for the speech system, in which a comma is a pause.
pub fn Speech.text(self) -> Text {
  // The crew hears each number of the speech in this line, whole, in order and apart from the
  // others, and hears no other digit.
  claim crew.numbers_heard(result) == numbers_said(@parts).map(said => said.digits)

  claim never panics
  claim terminates

  var text = "", is_paused = false
  proof crew.hears_one_word([])
  for at, part in @parts {
    invariant crew.sounds(text) == sounds_of(@parts[..at])

    words = match part {
      :word(word) | :faint(word) | :digit_name(word) => word
      :number(digits, is_ordinal) => numbers.words(digits, is_ordinal)
      :pause => {
        is_paused = true
        continue
      }
    }

    proof crew.hears_both(text, words)
    if not text.is_empty() {
      text.add(if is_paused { ", " } else { " " })
    }

    text.add(words)
    is_paused = false
  }

  text
}
