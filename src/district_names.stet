// Says a district's name.
import ./numbers
import ./speech { Speech, letters_of }
import ./street { Street, Word }
import ./tokens { Token }
import ./vocabulary

fn spoken_word(word: Word, next: Word?) -> Text {
  match word.token.content {
    :number(digits) => numbers.words(digits, word.token.is_ordinal)
    :mark(_) => "and"
    :word(typed) => {
      // The N of N.E. is a compass point, even where it's all of the name.
      if next is some(after)
          and vocabulary.double_point(word.key, after.token.key()) is not none
          and vocabulary.compass_point(word.key) is some(half) {
        return half
      }

      // The SW of SW1 isn't a compass point.
      is_code = next is some(after)
        and after.token.is_joined
        and after.token.content is :number(_)
        and typed.size <= 2
      if word.full is some(full) and not is_code { full } else { letters_of(typed) }
    }
  }
}

// Returns the token, or a word for it if it's the mark of 1-2 or 1.5.
fn with_mark_named(typed: [Token], at: Size) -> Token {
  token = typed[at]
  if typed.get(at - 1)?.content is not :number(_) or typed.get(at + 1)?.content is not :number(_) {
    return token
  }

  match token.content {
    :mark('-') => Token { ..token, content: :word("dash") }
    :mark('.') => Token { ..token, content: :word("point") }
    else => token
  }
}

// Returns where the letters that end a district's name start, as in Zone E or Hartford CT. N.E. is
// one compass point, and not two letters.
fn start_of_letters(name: [Word]) -> Int {
  if name is [.., first, second]
      and second.token.is_joined
      and vocabulary.double_point(first.token.key(), second.token.key()) is not none {
    return name.size
  }

  end = if name.last()?.token.key() == "ct" { name.size - 1 } else { name.size }
  last_word = name[..end].find_last_where(
    word => word.token.content is not :word(_) or word.token.key().char_count() > 1
  )
  if last_word is some(at) { at + 1 } else { 0 }
}

// Returns the district of a listed street. Its numbers are kept apart as a message's are.
pub fn spoken(listed: Street) -> Text {
  district = listed.district else panic("each street of the list has a district")
  typed = tokens.read(district).filter(token => not token.is_fraction())
  words = street.place_words(List.filled_by(typed.size, at => with_mark_named(typed, at)))
    else panic("the list has a word or a number for each district")
  letters = start_of_letters(words)
  var speech = Speech.new()
  for at, word in words {
    if word.token.content is :number(_) { speech.end_number() }
    if at >= letters and word.token.content is :word(written) {
      speech.say_letters(written)
    } else {
      speech.say(spoken_word(word, words.get(at + 1)))
    }
  }

  speech.text()
}
