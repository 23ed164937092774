// Follows each street that could be mistaken for another with its spelling and its district.
import ./crossings { crosses, is_settled_on, may_be_place, share_district }
import ./directory { Directory }
import ./message { Message, Span }
import ./numbers
import ./shorthand
import ./speech { Speech, letters_of }
import ./street { Street, Word }
import ./tokens { Token }

// Returns a phrase for each word of the name. A single letter or a number needs no spelling.
fn spelling(street: Street) -> List<Text> {
  var phrases = List<Text>()
  for word in street.distinctive_words() {
    if word.token.content is :word(typed) and typed.char_count() > 1 {
      letters = letters_of(word.full else typed)
      phrases.push(if phrases.is_empty() { "spelled {letters}" } else { letters })
    }
  }

  phrases
}

fn spoken_word(word: Word, next: Word?) -> Text {
  match word.token.content {
    :number(digits) => numbers.words(digits, word.token.is_ordinal)
    :mark(_) => "and"
    :word(typed) => {
      // The N of N.E. is a compass point, even where it's all of the name.
      if next is some(after)
          and shorthand.double_point(word.key, after.token.key()) is not none
          and shorthand.compass_point(word.key) is some(half) {
        return half
      }

      // The SW of SW1 isn't a compass point.
      is_code = next is some(after)
        and after.token.is_joined
        and after.token.content is :number(_)
        and typed.size <= 2
      if word.full is some(full) and not is_code { full } else { letters_of(typed) }
    }
  }
}

// Returns the token, or a word for it if it's the mark of 1-2 or 1.5.
fn with_mark_named(typed: [Token], at: Size) -> Token {
  token = typed[at]
  if typed.get(at - 1)?.content is not :number(_) or typed.get(at + 1)?.content is not :number(_) {
    return token
  }

  match token.content {
    :mark('-') => Token { ..token, content: :word("dash") }
    :mark('.') => Token { ..token, content: :word("point") }
    else => token
  }
}

// Returns where the letters that end a district's name start, as in Zone E or Hartford CT. N.E. is
// one compass point, and not two letters.
fn start_of_letters(name: [Word]) -> Int {
  if name is [.., first, second]
      and second.token.is_joined
      and shorthand.double_point(first.token.key(), second.token.key()) is not none {
    return name.size
  }

  end = if name.last()?.token.key() == "ct" { name.size - 1 } else { name.size }
  last_word = name[..end].find_last_where(
    word => word.token.content is not :word(_) or word.token.key().char_count() > 1
  )
  if last_word is some(at) { at + 1 } else { 0 }
}

// A district's name is made like a street's, as in N Docks or St Kilda. Its numbers are kept apart
// as a message's are.
fn spoken_district(district: Str) -> Text {
  typed = tokens.read(district).filter(token => not token.is_fraction())
  name = street.of_tokens(List.filled_by(typed.size, at => with_mark_named(typed, at)), "")
    else panic("the list has a word or a number for each district")
  letters = start_of_letters(name.words)
  var speech = Speech.new()
  for at, word in name.words {
    if word.token.content is :number(_) { speech.end_number() }
    if at >= letters and word.token.content is :word(written) {
      speech.say_letters(written)
    } else {
      speech.say(spoken_word(word, name.words.get(at + 1)))
    }
  }

  speech.text()
}

// A number or a letter alone is more likely something else, as the 4 of "12 Main St 4" is a unit.
fn is_plainly_district(keys: [Text]) -> Bool {
  keys.any(key => key.char_count() > 1 and not key.bytes.all(byte => byte.is_digit()))
}

// These are also plain words, as in "central chest pain" or "north of Church St".
fn is_plain_word(keys: [Text]) -> Bool {
  match keys {
    [key] => key == "central" or shorthand.compass_point(key) is not none
    [first, second] => shorthand.double_point(first, second) is not none
    else => false
  }
}

// Returns whether a comma, a full stop or the message's end follows the token. The stop of
// "NE. of Elm St" only marks an abbreviation.
fn ends_clause(message: Message, last: Int) -> Bool {
  next = message.key(last + 1)
  next is "" | "," | "."
    or (message.tokens.get(last)?.has_stop == true and not shorthand.takes_bearing(next))
}

// Returns whether the dispatcher typed this street's district straight after it.
fn is_district_typed(message: Message, span: Span, street: Street) -> Bool {
  if not is_plainly_district(street.district_keys) { return false }
  var at = span.end
  if message.key(at) == "," { at += 1 }
  if message.key(at) == "in" { at += 1 }
  for key in street.district_keys {
    if message.key(at) != key or message.is_in_street(at) { return false }
    at += 1
  }

  if is_plain_word(street.district_keys) { return ends_clause(message, at - 1) }

  // Any other word may make it a place that's only named after the district: Eastfield Hospital.
  next = message.key(at)
  not message.is_word(at)
    or shorthand.is_connector(next)
    or shorthand.is_incident_word(next)
    or shorthand.unit(next) is not none
}

// What follows a street that could be mistaken.
data Aside {
  spelled: List<Text> = [],
  districts: List<Size> = [],  // A listed street for each district to say.
  is_district_unknown: Bool = false,
}

// Returns the first of these listed streets in each district.
fn one_for_each_district(directory: Directory, listed: [Size]) -> List<Size> {
  proved require every index in listed { index < directory.streets.size }
  claim every index in result { listed.has(index) }
  claim has_every_district(directory, result, listed)

  var firsts = List<Size>(), seen = Set<List<Text>>()
  for at, index in listed {
    invariant every first in firsts { listed.has(first) }
    invariant every keys in seen {
      any first in firsts { directory.streets[first].district_keys == keys }
    }

    invariant has_every_district(directory, firsts, listed[..at])

    keys = directory.streets[index].district_keys
    if seen.has(keys) { continue }
    seen.add(keys)
    firsts.push(index)
  }

  firsts
}

spec fn has_every_district(directory: Directory, said: [Size], listed: [Size]) -> Bool {
  every index in listed {
    any other in said {
      directory.streets.get(other)?.district_keys == directory.streets.get(index)?.district_keys
    }
  }
}

fn listed_aside(message: Message, directory: Directory, span: Span) -> Aside {
  proved require message.streets.has(span)
  proved require every index in span.listed { index < directory.streets.size }

  // The Ash St of "Ash St ext 204" could be mistaken for its extension, though they don't sound
  // alike.
  mistakable = span.unextended
    else span.listed.first_where(index => directory.is_mistakable(index))
    else return Aside {}
  spelled = spelling(directory.streets[mistakable])
  if span.listed.any(index => is_district_typed(message, span, directory.streets[index])) {
    return Aside { spelled }
  }

  Aside { spelled, districts: one_for_each_district(directory, span.listed) }
}

// The crew would take a new or mistyped street for the listed one that it sounds like. Words that
// aren't its name may have been typed before it, so each shorter ending is tried too.
fn unlisted_aside(message: Message, directory: Directory, span: Span) -> Aside {
  proved require message.streets.has(span)

  if message.cues[span.start..span.end].any(cue => cue.role is :number(:highway)) {
    return Aside {}
  }

  for start in span.start..span.name_end - 1 {
    typed = street.of_tokens(message.tokens[start..span.name_end], "") else continue
    if directory.has_sound_alike(typed) {
      return Aside { spelled: spelling(typed), is_district_unknown: true }
    }
  }

  Aside {}
}

fn aside(message: Message, directory: Directory, span: Span) -> Aside {
  proved require message.streets.has(span)
  proved require every index in span.listed { index < directory.streets.size }

  // The only districts that are given are those of the listed streets that it may be.
  claim every index in result.districts { span.listed.has(index) }

  // If one of those could be mistaken, it's spelled, and all their districts are given, unless one
  // was typed. The crew is never told that a listed street's district is unknown.
  claim if any index in span.listed { directory.is_mistakable(index) } {
    (any index in span.listed { result.spelled == spelling(directory.streets[index]) })
      and (has_every_district(directory, result.districts, span.listed)
        or any index in span.listed { is_district_typed(message, span, directory.streets[index]) })
  }

  claim if result.is_district_unknown { span.listed.is_empty() }

  if span.listed.is_empty() {
    unlisted_aside(message, directory, span)
  } else {
    listed_aside(message, directory, span)
  }
}

// Returns the street's aside, with only one district if the streets that cross it settle that.
fn settled_aside(message: Message, directory: Directory, span: Span, crossing: [Span]) -> Aside {
  proved require message.streets.has(span)
  proved require crossings.are_all_crossing(message, span, crossing)
  proved require every other in message.streets {
    every index in other.listed { index < directory.streets.size }
  }

  // The only districts that are given are those of the listed streets that it may be.
  claim every index in result.districts { span.listed.has(index) }

  // If its cross streets settle on one of its districts, that's the only one. Nothing else changes.
  claim if aside(message, directory, span) returns own {
    result.spelled == own.spelled
      and result.is_district_unknown == own.is_district_unknown
      and if any index in own.districts { is_settled_on(message, directory.streets, span, index) } {
        result.districts is [only] and is_settled_on(message, directory.streets, span, only)
      } else {
        result.districts == own.districts
      }
  }

  // The crew is never left with no district, and never loses one unless the street is crossed.
  // Nor do they lose one that any of its cross streets is listed in.
  claim if aside(message, directory, span) returns own {
    every index in own.districts {
      if every said in result.districts { not share_district(directory.streets, said, index) } {
        not result.districts.is_empty()
          and (any other in message.streets { crosses(message, span, other) })
          and every other in message.streets {
            every row in other.listed {
              if crosses(message, span, other) { not share_district(directory.streets, row, index) }
            }
          }
      }
    }
  }

  alone = aside(message, directory, span)
  prove every index in alone.districts {
    is_settled_on(message, directory.streets, span, index)
      == (crossings.agree_on(directory.streets, crossing, index)
        and any other in crossing { not may_be_place(message, span, other) })
  } by {
    // The list has all of its cross streets, so it can stand in for the whole message.
    crossings.list_is_enough(message, directory.streets, span, crossing, index)
  }

  if crossing.all(other => may_be_place(message, span, other)) { return alone }
  district = crossings.settled(directory, alone.districts, crossing) else return alone
  Aside { ..alone, districts: [district] }
}

fn Aside.phrases(self, directory: Directory) -> List<Text> {
  proved require every index in @districts { index < directory.streets.size }

  var phrases = copy @spelled
  if @is_district_unknown { phrases.push("district unknown") }
  if not @districts.is_empty() {
    names = @districts.map(index => spoken_district(directory.streets[index].district))
    phrases.push("in {names.join(" or ")}")
  }

  phrases
}

// Returns the phrases to say after each token, each between pauses.
pub fn after_each_token(message: Message, directory: Directory) -> List<List<Text>> {
  proved require every span in message.streets {
    every index in span.listed { index < directory.streets.size }
  }

  claim result.size == message.tokens.size

  // Each street is followed by its own aside, and nothing else is followed by any.
  claim if crossings.cross_streets(message) returns crossing {
    every nth, span in message.streets {
      if settled_aside(message, directory, span, crossing[nth]).phrases(directory) returns phrases {
        every phrase in phrases { result[span.end - 1].has(phrase) }
      }
    }
  }

  claim if crossings.cross_streets(message) returns crossing {
    every at, phrases in result {
      every phrase in phrases {
        any nth, span in message.streets {
          span.end == at + 1
            and if settled_aside(message, directory, span, crossing[nth])
                .phrases(directory) returns own {
                  own.has(phrase)
                }
        }
      }
    }
  }

  claim every at, phrases in result {
    phrases.is_empty() or any span in message.streets { span.end == at + 1 }
  }

  var asides = List.filled(message.tokens.size, List<Text>())
  crossing = crossings.cross_streets(message)
  for nth, span in message.streets {
    own = settled_aside(message, directory, span, crossing[nth])
    asides[span.end - 1].append(own.phrases(directory))
  }

  asides
}
