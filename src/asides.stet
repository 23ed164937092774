// Follows each street that could be mistaken for another with its spelling and its district.
import ./directory { Directory }
import ./message { Message, Span }
import ./numbers
import ./speech { letters_of }
import ./street { Street, Word }

// Returns a phrase for each word of the name. A single letter or a number needs no spelling.
fn spelling(street: Street) -> List<Text> {
  var phrases = List<Text>()
  for word in street.distinctive_words() {
    if word.token.content is :word(typed) and typed.char_count() > 1 {
      letters = letters_of(word.full else typed)
      phrases.push(if phrases.is_empty() { "spelled {letters}" } else { letters })
    }
  }

  phrases
}

fn spoken_word(word: Word, next: Word?) -> Text {
  match word.token.content {
    :number(digits) => numbers.words(digits, word.token.is_ordinal)
    :mark(_) => "and"
    :word(typed) => {
      // The SW of SW1 isn't a compass point.
      is_code = next is some(after)
        and after.token.is_joined
        and after.token.content is :number(_)
        and typed.size <= 2
      if word.full is some(full) and not is_code { full } else { letters_of(typed) }
    }
  }
}

// A district's name is made like a street's, as in N Docks or St Kilda.
fn spoken_district(district: Str) -> Text {
  name = street.parse(district, "") else panic("the list has a word or a number for each district")
  var spoken = List<Text>()
  for at, word in name.words { spoken.push(spoken_word(word, name.words.get(at + 1))) }
  spoken.join(" ")
}

// A number or a letter alone is more likely something else, as the 4 of "12 Main St 4" is a unit.
fn is_plainly_district(keys: [Text]) -> Bool {
  keys.any(key => key.char_count() > 1 and not key.bytes.all(byte => byte.is_digit()))
}

// Returns whether the dispatcher typed this street's district straight after it.
fn is_district_typed(message: Message, span: Span, street: Street) -> Bool {
  if not is_plainly_district(street.district_keys) { return false }
  var at = span.end
  if message.key(at) == "," { at += 1 }
  if message.key(at) == "in" { at += 1 }
  for key in street.district_keys {
    if message.key(at) != key or message.is_in_street(at) { return false }
    at += 1
  }

  true
}

// Returns the phrases to say after a street, which are none if it can't be mistaken.
fn listed_aside(message: Message, directory: Directory, span: Span) -> List<Text> {
  mistakable = span.listed.first_where(index => directory.is_mistakable(index)) else return []
  var phrases = spelling(directory.streets[mistakable])
  if span.listed.any(index => is_district_typed(message, span, directory.streets[index])) {
    return phrases
  }

  var districts = Map<List<Text>, Text>()
  for index in span.listed {
    listed = directory.streets[index]
    _ = districts.get_or_insert_by(listed.district_keys, () => spoken_district(listed.district))
  }

  phrases.push("in {districts.values().join(" or ")}")
  phrases
}

// The crew would take a new or mistyped street for the listed one that it sounds like. Words that
// aren't its name may have been typed before it, so each shorter ending is tried too.
fn unlisted_aside(message: Message, directory: Directory, span: Span) -> List<Text> {
  if message.cues[span.start..span.end].any(cue => cue.role is :number(:highway)) { return [] }
  for start in span.start..span.name_end - 1 {
    typed = street.of_tokens(message.tokens[start..span.name_end], "") else continue
    if directory.has_sound_alike(typed) { return spelling(typed) + ["district unknown"] }
  }

  []
}

fn aside(message: Message, directory: Directory, span: Span) -> List<Text> {
  if span.listed.is_empty() {
    unlisted_aside(message, directory, span)
  } else {
    listed_aside(message, directory, span)
  }
}

// Returns the phrases to say after each token, each between pauses.
pub fn after_each_token(message: Message, directory: Directory) -> List<List<Text>> {
  var asides = List.filled(message.tokens.size, List<Text>())
  for span in message.streets { asides[span.end - 1].append(aside(message, directory, span)) }
  asides
}
