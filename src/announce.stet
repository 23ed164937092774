// Turns one typed message into speech.
import ./speech { Speech }
import ./tokens

pub fn announce(message: Str) -> Speech {
  var speech = Speech.new()
  for token in tokens.split(message) {
    match token.content {
      :number(digits) => speech.say_number(digits)
      :word(word) => speech.say(word)
      :mark(_) => speech.pause()
    }
  }

  speech
}
