// Turns one typed message into speech. The rules only choose a cue for each token, and no cue can
// drop, move or merge a number.
import ./asides
import ./directory { Directory }
import ./highways
import ./houses
import ./letter_pairs
import ./listed_streets
import ./marks
import ./message { Cue, Message }
import ./numbers
import ./shorthand
import ./speech { Speech }
import ./street_context
import ./tied_letters
import ./tokens { Digits, Token }
import ./units
import ./words

// The surer rules go first, and each leaves alone what an earlier one has settled.
fn choose_cues(typed: [Token], directory: Directory) -> Message {
  claim result.tokens == typed

  // A street is only taken for a listed one whose name was typed, and never for a sound-alike.
  claim listed_streets.are_names_typed(result.keys, result.streets, directory.streets)

  // An abbreviation with two meanings is never left for the speech system to guess at.
  claim every at in 0..typed.size {
    if result.is_word(at) and shorthand.is_ambiguous(result.key(at)) { not result.is_open(at) }
  }

  // A letter that's a part of other shorthand is still tied at the end, so it's never expanded.
  claim every at in 0..typed.size {
    if tied_letters.is_plainly_tied(result, at) { result.is_tied(at) }
  }

  var message = Message.new(copy typed)
  tied_letters.find(edit message, directory)
  marks.settle_with(edit message)
  letter_pairs.settle(edit message, directory)
  units.settle(edit message)
  listed_streets.settle(edit message, directory)
  highways.settle(edit message)
  street_context.settle(edit message)
  houses.settle(edit message)
  marks.settle(edit message)
  words.settle(edit message)
  words.find_opening_letters(edit message)
  message
}

fn say_number(edit speech: Speech, digits: Digits, is_ordinal: Bool, cue: Cue) {
  speech.say_number(digits, is_ordinal)
  if is_ordinal and not numbers.can_be_ordinal(digits) and cue.role is :open {
    speech.say_letters("th")
  }
}

fn say_text(edit speech: Speech, text: Str, cue: Cue) {
  // What's left as letters is said as letters, and in no other way.
  claim if cue.role is :letters {
    any Speech.say_letters(_, word) returned _ { word == text }
  }

  match cue.role {
    :open | :number(_) => speech.say(text)
    :silent => {}
    :pause => speech.pause()
    :letters => speech.say_letters(text)
    :words(expansion) => speech.say(expansion)
  }
}

fn say_token(edit speech: Speech, token: Token, cue: Cue, aside: [Text]) {
  claim speech.numbers() == (old speech).numbers() + token.numbers()

  if cue.pauses_before { speech.pause() }
  speech.say(cue.lead_in)
  if cue.opens_number { speech.end_number() }
  match token.content {
    :number(digits) => say_number(edit speech, digits, token.is_ordinal, cue)
    :word(word) => say_text(edit speech, word, cue)
    :mark(mark) => say_text(edit speech, "{mark}", cue)
  }

  for phrase in aside {
    invariant speech.numbers() == (old speech).numbers() + token.numbers()

    speech.pause()
    speech.say(phrase)
  }

  if cue.pauses_after or not aside.is_empty() { speech.pause() }
}

pub fn announce(line: Str, directory: Directory) -> Speech {
  // Every digit is spoken once, in its original order, and in the same number as it was typed.
  claim result.numbers() == tokens.typed_numbers(line.char_list())

  typed = tokens.read(line)
  message = choose_cues(typed, directory)
  phrases = asides.after_each_token(message, directory)
  var speech = Speech.new()
  for at, token in typed { say_token(edit speech, token, message.cues[at], phrases[at]) }

  speech
}
