// Turns one typed message into speech. The rules only choose a cue for each token, and no cue can
// drop, move or merge a number.
import ./marks
import ./message { Cue, Message }
import ./numbers
import ./speech { Speech }
import ./tokens { Digit, Token }
import ./words

fn choose_cues(typed: [Token]) -> List<Cue> {
  var message = Message.new(copy typed)
  words.settle(edit message)
  marks.settle(edit message)
  message.cues
}

fn say_number(edit speech: Speech, digits: [Digit], is_ordinal: Bool) {
  speech.say_number(digits, is_ordinal)
  if is_ordinal and not numbers.can_be_ordinal(digits) { speech.say_letters("th") }
}

fn say_text(edit speech: Speech, text: Str, cue: Cue) {
  match cue.role {
    :open => speech.say(text)
    :silent => {}
    :pause => speech.pause()
    :letters => speech.say_letters(text)
    :words(expansion) => speech.say(expansion)
  }
}

pub fn announce(line: Str) -> Speech {
  typed = tokens.read(line)
  cues = choose_cues(typed)
  var speech = Speech.new()
  for at, token in typed {
    match token.content {
      :number(digits) => say_number(edit speech, digits, token.is_ordinal)
      :word(word) => say_text(edit speech, word, cues[at])
      :mark(mark) => say_text(edit speech, "{mark}", cues[at])
    }
  }

  speech
}
