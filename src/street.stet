// A street, with its name taken apart. A whole name is easier to read than a message, since there's
// no doubt about where it starts and ends.
import ./short_forms
import ./sounds
import ./tokens { Token }
import ./vocabulary
import ./words { as_name }

pub data Word {
  key: Text,    // What it's looked up by, which is the key of its full form.
  full: Text?,  // Its full form. A number, a letter or an unsettled abbreviation has none.
  token: Token,
}

// A mark that's no word of the name, as the full stop of Gen. Lee Ave isn't.
pub data Mark {
  position: Size,  // How many words come before it.
  key: Text,
}

// In "N St Johns Rd W", the name is St Johns, Rd is the type, and the rest are compass points.
pub data Street {
  words: List<Word>,
  marks: List<Mark>,
  name_start: Size,
  name_end: Size,
  type_end: Size,

  // Only a row of the list has a district. An unlisted street or a station's other name has none.
  district: Text? = none,
  district_keys: List<Text> = [],
} where name_start < name_end <= type_end <= words.size

// Returns the key that a street's word is looked up by, so that Fifth and 5th are the same.
pub fn lookup_key(key: Str) -> Text {
  value = vocabulary.ordinal_value(key) else return key
  "{value}"
}

// Returns the full form of a word inside a name, where `next` is the key after it in that name.
fn name_word(word: Str, key: Str, is_first: Bool, next: Str?) -> Text? {
  if not vocabulary.is_unreadable(key) and key.size > 1 { return as_name(word) }
  if key is "st" | "dr" {
    following = next else return vocabulary.street_type(key)
    if is_first or vocabulary.is_saint(following) { return vocabulary.title(key) }
    if vocabulary.is_landmark(following) or following is "ext" | "extension" {
      return vocabulary.street_type(key)
    }
  }

  if key.size > 1 and vocabulary.meanings(key) is [meaning] { meaning } else { none }
}

// Returns whether it and the next token are two letters that touch, as in N.W. or E-Z.
fn starts_joined_letters(name: [Token], at: Int) -> Bool {
  first = name.get(at) else return false
  second = name.get(at + 1) else return false
  second.is_joined and [first, second].all(token => token.content is :word(word) and word.size == 1)
}

fn starts_joined_point(name: [Token], at: Int) -> Bool {
  starts_joined_letters(name, at)
    and vocabulary.double_point(name[at].key(), name[at + 1].key()) is not none
}

// The letters of "S&W Rd", "E-Z Way", "E-W Hwy" and "Pier 9W" are a part of the name. Those of N.W.
// are judged together, as they are in a message.
fn is_compass_point(name: [Token], at: Size) -> Bool {
  key = name[at].key()
  if not vocabulary.is_compass_letters(key) { return vocabulary.compass_point(key) is not none }
  first = if starts_joined_point(name, at - 1) { at - 1 } else { at }
  last = if starts_joined_point(name, at) { at + 1 } else { at }
  is_tied_to_previous = name.get(first - 1) is some(previous)
    and (previous.content is :mark(_) or (previous.content is :number(_) and name[first].is_joined))
  is_tied_to_next = name.get(last + 1) is some(next)
    and (next.content is :mark(_)
      or (next.is_joined and next.content is :word(word) and word.size == 1))
  not is_tied_to_previous and not starts_joined_letters(name, first - 1) and not is_tied_to_next
}

// Reads a name as a file has it. Returns none if there are no words or numbers in it.
pub fn parse(name: Str) -> Street? { of_tokens(short_forms.write_out(tokens.read(name))) }

// Returns whether it would be one of a name's words. Those include the marks that can't go unsaid,
// as in L&N Dr, 5½ St and Mile 2.5 Rd.
pub fn is_name_token(typed: [Token], at: Size) -> Bool {
  proved require at < typed.size

  token = typed[at]
  is_decimal_point = token.content is :mark('.')
    and token.is_joined
    and typed.get(at - 1)?.content is :number(_)
    and typed.get(at + 1) is some(next)
    and next.content is :number(_)
    and next.is_joined
  token.content is :word(_) | :number(_) | :mark('&' | '/')
    or token.is_fraction()
    or is_decimal_point
}

// Returns the tokens that are a name's words, and then the marks among them.
fn words_and_marks(name: [Token]) -> (List<Token>, List<Mark>) {
  var typed = List<Token>(), marks = List<Mark>()
  for at, token in name {
    if is_name_token(name, at) {
      typed.push(token)
    } else {
      marks.push(Mark { position: typed.size, key: token.key() })
    }
  }

  (typed, marks)
}

// Where the parts of a name start and end, as in a Street.
data Layout { name_start: Size, name_end: Size, type_end: Size }
  where name_start < name_end <= type_end

// Returns none if there are no words or numbers to lay out.
fn layout_of(typed: [Token], keys: [Text]) -> Layout? {
  proved require keys.size == typed.size
  claim if result is some(layout) { layout.type_end <= typed.size }

  if typed.all(token => token.content is :mark(_)) { return none }

  // The N of "Ave N" and the E of "E St" are names.
  shortest = if vocabulary.street_type(keys[0]) is none { 1 } else { 2 }
  var type_end = keys.size
  while type_end > max(shortest, keys.size - 2) and is_compass_point(typed, type_end - 1) {
    type_end -= 1
  }

  // If a third compass letter follows N.W., both of its letters stay in the name.
  if type_end == keys.size - 2 and starts_joined_point(typed, type_end - 1) { type_end += 1 }

  has_type = type_end > 1 and vocabulary.street_type(keys[type_end - 1]) is not none
  name_end = if has_type { type_end - 1 } else { type_end }
  name_start = if name_end == 1 or not is_compass_point(typed, 0) {
    0
  } else if name_end > 2
      and vocabulary.double_point(keys[0], keys[1]) is not none
      and is_compass_point(typed, 1) {
    2
  } else {
    1
  }

  Layout { name_start, name_end, type_end }
}

// Lets each word's place in the name settle what it stands for.
fn settled_words(typed: [Token], keys: [Text], layout: Layout) -> List<Word> {
  proved require keys.size == typed.size and layout.type_end <= typed.size
  claim result.size == typed.size

  Layout { name_start, name_end, type_end } = layout
  var words = List<Word>()
  for at, token in typed {
    key = keys[at]
    full = if at < name_start or at >= type_end {
      vocabulary.compass_point(key)
    } else if at == name_end {
      if key == "cr" { none } else { vocabulary.street_type(key) }
    } else if token.content is :word(word) {
      name_word(word, key, at == name_start, keys[..name_end].get(at + 1))
    } else {
      none
    }

    full_key = if full is some(text) and vocabulary.is_abbreviation(key) {
      text.lower_ascii()
    } else {
      key
    }

    words.push(Word { key: lookup_key(full_key), full, token })
  }

  words
}

// Returns the words of any place's name, such as N Docks or St Kilda, or none if it has none.
pub fn place_words(name: [Token]) -> List<Word>? {
  (typed, _) = words_and_marks(name)
  keys = typed.map(token => token.key())
  settled_words(typed, keys, try layout_of(typed, keys))
}

pub fn of_tokens(name: [Token]) -> Street? {
  (typed, marks) = words_and_marks(name)
  keys = typed.map(token => token.key())
  layout = try layout_of(typed, keys)
  Layout { name_start, name_end, type_end } = layout
  Street { words: settled_words(typed, keys, layout), marks, name_start, name_end, type_end }
}

// Returns the street as a row of the list.
pub fn Street.in_district(take self, district: Str) -> Street {
  district_keys =
    tokens.read(district).filter(token => token.content is not :mark(_)).map(token => token.key())
  Street { ..self, district: Text(district), district_keys }
}

pub fn Street.name(self) -> [Word] { @words[@name_start..@name_end] }

pub fn Street.has_mark(self, position: Int, key: Str) -> Bool {
  @marks.any(mark => mark.position == position and mark.key == key)
}

pub fn Street.keys(self) -> List<Text> { @words.map(word => word.key) }

fn compass_points_of(words: [Word]) -> List<Text> {
  if words is [first, second] and vocabulary.double_point(first.key, second.key) is some(point) {
    return [point]
  }

  words.filter_map(word => word.full)
}

// Returns the compass points around the name, in full.
pub fn Street.compass_points(self) -> List<Text> {
  compass_points_of(@words[..@name_start]) + compass_points_of(@words[@type_end..])
}

pub fn Street.has_compass_points(self) -> Bool { @name_start > 0 or @type_end < @words.size }

// Returns the name without a title such as Saint, or the Ave of Ave B. Those are easily missed, and
// need no spelling.
pub fn Street.distinctive_words(self) -> [Word] {
  name = @name()
  is_lettered = name is [first, second] and first.key == "avenue" and second.full is none
  has_title = name.size > 1 and vocabulary.title(name[0].key) is not none
  if is_lettered or has_title { name[1..] } else { name }
}

pub fn Street.pronunciation(self) -> List<Char> {
  claim never panics

  sounds.pronounce(@distinctive_words().map(word => word.key))
}

// Returns the ways that the name may be heard. The Way of Kings Way may be heard as a part of it,
// and the Row of Oak Row as its type.
pub fn Street.hearings(self) -> List<Text> {
  claim never panics

  keys = @distinctive_words().map(word => word.key)
  var heard = sounds.name_hearings(keys)
  if @name_end < @type_end {
    type_key = @words[@name_end].key
    if not vocabulary.is_firm_type(type_key) {
      heard.append(sounds.name_hearings(keys + [type_key]))
    }
  } else if keys is [_, .., last] and vocabulary.is_rare_type(last) {
    heard.append(sounds.name_hearings(keys[..keys.size - 1]))
  }

  heard
}

// Returns whether the two differ in nothing but their compass points.
pub fn Street.is_same_as(self, other: Street) -> Bool {
  keys = @words[@name_start..@type_end].map(word => word.key)
  other_keys = other.words[other.name_start..other.type_end].map(word => word.key)
  keys == other_keys and @district_keys == other.district_keys
}
