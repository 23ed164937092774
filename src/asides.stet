// Follows each street that could be mistaken for another with its spelling and its district.
import ./crossings { crosses, is_settled_on, may_be_place, share_district }
import ./directory { Directory }
import ./district_names
import ./message { Message, Span }
import ./speech { letters_of }
import ./street { Street }
import ./typed_districts { is_district_typed }

// Returns a phrase for each word of the name. A single letter or a number needs no spelling.
fn spelling(street: Street) -> List<Text> {
  var phrases = List<Text>()
  for word in street.distinctive_words() {
    if word.token.content is :word(typed) and typed.char_count() > 1 {
      letters = letters_of(word.full else typed)
      phrases.push(if phrases.is_empty() { "spelled {letters}" } else { letters })
    }
  }

  phrases
}

// What follows a street that could be mistaken.
data Aside {
  spelled: List<Text> = [],
  districts: List<Size> = [],  // A listed street for each district to say.
  is_district_unknown: Bool = false,
}

// Returns the first of these listed streets in each district.
fn one_for_each_district(directory: Directory, listed: [Size]) -> List<Size> {
  proved require every index in listed { index < directory.streets.size }
  claim every index in result { listed.has(index) }
  claim has_every_district(directory, result, listed)

  var firsts = List<Size>(), seen = Set<List<Text>>()
  for at, index in listed {
    invariant every first in firsts { listed.has(first) }
    invariant every keys in seen {
      any first in firsts { directory.streets[first].district_keys == keys }
    }

    invariant has_every_district(directory, firsts, listed[..at])

    keys = directory.streets[index].district_keys
    if seen.has(keys) { continue }
    seen.add(keys)
    firsts.push(index)
  }

  firsts
}

spec fn has_every_district(directory: Directory, said: [Size], listed: [Size]) -> Bool {
  every index in listed {
    any other in said {
      directory.streets.get(other)?.district_keys == directory.streets.get(index)?.district_keys
    }
  }
}

fn listed_aside(message: Message, directory: Directory, span: Span) -> Aside {
  proved require message.streets.has(span)
  proved require every index in span.listed { index < directory.streets.size }

  // The Ash St of "Ash St ext 204" could be mistaken for its extension, though they don't sound
  // alike.
  mistakable = span.unextended
    else span.listed.first_where(index => directory.is_mistakable(index))
    else return Aside {}
  spelled = spelling(directory.streets[mistakable])
  if span.listed.any(index => is_district_typed(message, span, directory.streets[index])) {
    return Aside { spelled }
  }

  Aside { spelled, districts: one_for_each_district(directory, span.listed) }
}

// The crew would take a new or mistyped street for the listed one that it sounds like. Words that
// aren't its name may have been typed before it, so each shorter ending is tried too.
fn unlisted_aside(message: Message, directory: Directory, span: Span) -> Aside {
  proved require message.streets.has(span)

  if message.cues[span.start..span.end].any(cue => cue.role is :number(:highway)) {
    return Aside {}
  }

  for start in span.start..span.name_end - 1 {
    typed = street.of_tokens(message.tokens[start..span.name_end]) else continue
    if directory.has_sound_alike(typed) {
      return Aside { spelled: spelling(typed), is_district_unknown: true }
    }
  }

  Aside {}
}

fn aside(message: Message, directory: Directory, span: Span) -> Aside {
  proved require message.streets.has(span)
  proved require every index in span.listed { index < directory.streets.size }

  // The only districts that are given are those of the listed streets that it may be.
  claim every index in result.districts { span.listed.has(index) }

  // If one of those could be mistaken, it's spelled, and all their districts are given, unless one
  // was typed. The crew is never told that a listed street's district is unknown.
  claim if any index in span.listed { directory.is_mistakable(index) } {
    (any index in span.listed { result.spelled == spelling(directory.streets[index]) })
      and (has_every_district(directory, result.districts, span.listed)
        or any index in span.listed { is_district_typed(message, span, directory.streets[index]) })
  }

  claim if result.is_district_unknown { span.listed.is_empty() }

  if span.listed.is_empty() {
    unlisted_aside(message, directory, span)
  } else {
    listed_aside(message, directory, span)
  }
}

// Returns the street's aside, with only one district if the streets that cross it settle that.
fn settled_aside(message: Message, directory: Directory, span: Span, crossing: [Span]) -> Aside {
  proved require message.streets.has(span)
  proved require crossings.are_all_crossing(message, span, crossing)
  proved require every other in message.streets {
    every index in other.listed { index < directory.streets.size }
  }

  // The only districts that are given are those of the listed streets that it may be.
  claim every index in result.districts { span.listed.has(index) }

  // If its cross streets settle on one of its districts, that's the only one. Nothing else changes.
  claim if aside(message, directory, span) returns own {
    result.spelled == own.spelled
      and result.is_district_unknown == own.is_district_unknown
      and if any index in own.districts { is_settled_on(message, directory.streets, span, index) } {
        result.districts is [only] and is_settled_on(message, directory.streets, span, only)
      } else {
        result.districts == own.districts
      }
  }

  // The crew is never left with no district, and never loses one unless the street is crossed.
  // Nor do they lose one that any of its cross streets is listed in.
  claim if aside(message, directory, span) returns own {
    every index in own.districts {
      if every said in result.districts { not share_district(directory.streets, said, index) } {
        not result.districts.is_empty()
          and (any other in message.streets { crosses(message, span, other) })
          and every other in message.streets {
            every row in other.listed {
              if crosses(message, span, other) { not share_district(directory.streets, row, index) }
            }
          }
      }
    }
  }

  alone = aside(message, directory, span)
  prove every index in alone.districts {
    is_settled_on(message, directory.streets, span, index)
      == (crossings.agree_on(directory.streets, crossing, index)
        and any other in crossing { not may_be_place(message, span, other) })
  } by {
    // The list has all of its cross streets, so it can stand in for the whole message.
    crossings.list_is_enough(message, directory.streets, span, crossing, index)
  }

  if crossing.all(other => may_be_place(message, span, other)) { return alone }
  district = crossings.settled(directory, alone.districts, crossing) else return alone
  Aside { ..alone, districts: [district] }
}

fn Aside.phrases(self, directory: Directory) -> List<Text> {
  proved require every index in @districts { index < directory.streets.size }

  var phrases = copy @spelled
  if @is_district_unknown { phrases.push("district unknown") }
  if not @districts.is_empty() {
    names = @districts.map(index => district_names.spoken(directory.streets[index]))
    phrases.push("in {names.join(" or ")}")
  }

  phrases
}

// Returns the phrases to say after each token, each between pauses.
pub fn after_each_token(message: Message, directory: Directory) -> List<List<Text>> {
  proved require every span in message.streets {
    every index in span.listed { index < directory.streets.size }
  }

  claim result.size == message.tokens.size

  // Each street is followed by its own aside, and nothing else is followed by any.
  claim if crossings.cross_streets(message) returns crossing {
    every nth, span in message.streets {
      if settled_aside(message, directory, span, crossing[nth]).phrases(directory) returns phrases {
        every phrase in phrases { result[span.end - 1].has(phrase) }
      }
    }
  }

  claim if crossings.cross_streets(message) returns crossing {
    every at, phrases in result {
      every phrase in phrases {
        any nth, span in message.streets {
          span.end == at + 1
            and if settled_aside(message, directory, span, crossing[nth])
                .phrases(directory) returns own {
                  own.has(phrase)
                }
        }
      }
    }
  }

  claim every at, phrases in result {
    phrases.is_empty() or any span in message.streets { span.end == at + 1 }
  }

  var asides = List.filled(message.tokens.size, List<Text>())
  crossing = crossings.cross_streets(message)
  for nth, span in message.streets {
    own = settled_aside(message, directory, span, crossing[nth])
    asides[span.end - 1].append(own.phrases(directory))
  }

  asides
}
