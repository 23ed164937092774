// Turns one typed message into speech. The rules only choose a cue for each token, and no cue can
// drop, move or merge a number.
import ./asides
import ./compass/between_streets
import ./compass/tied_letters
import ./directory { Directory }
import ./district_names
import ./glossary { Glossary }
import ./highways
import ./houses
import ./letter_pairs
import ./listed_streets
import ./marks
import ./message { Cue, Message, ends_number }
import ./name_marks
import ./numbers
import ./speech { Speech }
import ./street_context
import ./taught
import ./tokens { Digits, Token }
import ./units
import ./vocabulary
import ./words

// These next two run the rules. The surer ones go first, and each leaves alone what an earlier one
// has settled.

// Runs the rules as far as the street list. It's a step of its own so that a station's shorthand
// can ask which words the list would take.
pub fn find_listed_streets(typed: [Token], directory: Directory) -> Message {
  claim result.tokens == typed
  claim listed_streets.are_names_typed(result.keys, result.streets, directory.streets)
  claim every at in 0..typed.size {
    if tied_letters.is_plainly_tied(result, at) { result.is_tied(at) }
  }

  var message = Message.new(copy typed)
  tied_letters.find(edit message, directory)
  marks.settle_w_slash(edit message)
  letter_pairs.settle(edit message, directory)
  units.settle(edit message)
  between_streets.reserve_points(edit message, directory)
  listed_streets.settle(edit message, directory)
  message
}

fn choose_cues(typed: [Token], directory: Directory, do_capitals_stand_out: Bool) -> Message {
  claim result.tokens == typed

  // A street is only taken for a listed one whose name was typed, and never for a sound-alike.
  claim listed_streets.are_names_typed(result.keys, result.streets, directory.streets)

  // An abbreviation with two meanings is never left for the speech system to guess at.
  claim every at in 0..typed.size {
    if result.is_word(at) and vocabulary.is_ambiguous(result.key(at)) { not result.is_open(at) }
  }

  // A letter that's a part of other shorthand is still tied at the end, so it's never expanded.
  claim every at in 0..typed.size {
    if tied_letters.is_plainly_tied(result, at) { result.is_tied(at) }
  }

  claim every at in 0..typed.size {
    if words.leads_number(result, at) { result.cues[at].is_number_start }
  }

  var message = find_listed_streets(typed, directory)
  highways.settle(edit message, directory)
  street_context.settle(edit message)
  houses.settle(edit message)
  marks.settle(edit message)
  words.settle(edit message, do_capitals_stand_out)
  words.mark_number_starts(edit message)
  message
}

fn say_number(edit speech: Speech, digits: Digits, is_ordinal: Bool, cue: Cue) {
  speech.say_number(digits, is_ordinal)
  if is_ordinal and not numbers.can_be_ordinal(digits) and cue.role is :open {
    speech.say_letters("th")
  }
}

fn say_text(edit speech: Speech, text: Str, cue: Cue) {
  // What's left as letters is said as letters, and in no other way.
  claim if cue.role is :letters {
    any Speech.say_letters(_, word) returned _ { word == text }
  }

  match cue.role {
    :open | :number(_) => speech.say(text)
    :silent => {}
    :pause => speech.pause()
    :letters => speech.say_letters(text)
    :words(expansion) => speech.say(expansion)
  }
}

fn say_content(edit speech: Speech, message: Message, at: Size) {
  proved require at < message.tokens.size

  // The letter of 12B is heard while the crew still takes it for a part of the 12.
  proved require if follows_cardinal(message, at) { speech.is_in_number }

  // The letters of P1 are heard after a word has ended any number before them.
  proved require if words.leads_number(message, at) { not speech.is_in_number }
  claim speech.numbers() == (old speech).numbers() + message.tokens[at].numbers()
  claim if message.is_number(at) and not message.is_ordinal(at) { speech.is_in_number }

  token = message.tokens[at]
  cue = message.cues[at]
  match token.content {
    :number(digits) => say_number(edit speech, digits, token.is_ordinal, cue)
    :word(_) if token.entry is some(entry) => speech.say_as_written(entry.said)
    :word(word) => say_text(edit speech, word, cue)
    :mark(mark) => say_text(edit speech, "{mark}", cue)
  }
}

spec fn follows_cardinal(message: Message, at: Size) -> Bool {
  ends_number(message.tokens, message.keys, at) and not message.is_ordinal(at - 1)
}

fn say_token(edit speech: Speech, message: Message, at: Size, aside: [Text]) {
  proved require at < message.tokens.size
  proved require if follows_cardinal(message, at) { speech.is_in_number }
  proved require if words.leads_number(message, at) { message.cues[at].is_number_start }
  claim speech.numbers() == (old speech).numbers() + message.tokens[at].numbers()
  claim if aside.is_empty() and message.is_number(at) and not message.is_ordinal(at) {
    speech.is_in_number
  }

  cue = message.cues[at]
  if cue.pauses_before { speech.pause() }
  if not cue.lead_in.is_empty() { speech.say(cue.lead_in) }
  if cue.is_number_start { speech.end_number() }
  say_content(edit speech, message, at)

  for phrase in aside {
    speech.pause()
    speech.say(phrase)
  }

  if cue.pauses_after or not aside.is_empty() { speech.pause() }
}

pub fn announce(line: Str, directory: Directory, glossary: Glossary = Glossary.new()) -> Speech {
  // Every digit is spoken once, in its original order, and in the same number as it was typed.
  claim result.numbers() == tokens.typed_numbers(line.char_list())

  // Nothing that's typed stops the filter.
  claim never panics except [district_names.spoken]
  claim terminates

  as_typed = tokens.read(line)
  do_capitals_stand_out = words.has_small_letters(as_typed)
  typed = taught.apply(name_marks.drop(as_typed, directory, glossary), directory, glossary)
  message = choose_cues(typed, directory, do_capitals_stand_out)
  phrases = asides.after_each_token(message, directory)
  var speech = Speech.new()
  for at in 0..typed.size {
    invariant speech.numbers() == tokens.numbers_in(typed[..at])

    // No street ends between a number and its letter, so no aside has come between them.
    invariant if follows_cardinal(message, at) { speech.is_in_number }

    say_token(edit speech, message, at, phrases[at])
  }

  speech
}
