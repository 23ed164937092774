// A message whose meaning is being worked out: its tokens, and a cue for saying each of them.
import ./tokens { Token }
import ./vocabulary

pub type NumberUse = house | unit | highway | street_name | count

pub type Role =
  | open  // No rule has settled it, so it's said as it was typed.
  | silent
  | pause
  | letters
  | words(Text)  // These are said in its place.
  | number(NumberUse)

pub data Cue {
  role: Role = :open,
  lead_in: Text = "",  // Words to say first, such as "floor".
  pauses_before: Bool = false,
  pauses_after: Bool = false,
  is_number_start: Bool = false,    // It's the first letter of a number such as P1.
  is_reserved_point: Bool = false,  // The street after it is listed with this compass point.
  is_in_street: Bool = false,
}

// The tokens from `start` up to `end` name a street.
pub data Span {
  start: Int,
  end: Int,
  name_end: Int,       // Its end without any compass point or heading that was added to it.
  listed: List<Size>,  // The streets of the list that it may be.
  lacks_type: Bool,    // It was typed without the type that one of those has.
  unextended: Size?,   // If it may be a street or an extension, the one of those that isn't one.
}

pub type Message {
  pub readonly tokens: List<Token>,
  pub readonly keys: List<Text>,
  pub readonly cues: List<Cue>,
  pub readonly streets: List<Span> = [],

  // The tokens that look like a compass point, but are a part of shorthand such as 80's.
  pub readonly ties: List<Bool>,
}
  claim @keys.size == @tokens.size and @cues.size == @tokens.size and @ties.size == @tokens.size
  claim every at, is_tied in @ties {
    if is_tied {
      @tokens[at].content is :word(_) and vocabulary.is_compass_letters(@keys[at])
    }
  }

  // The rules get an entry's kind for its key, and never its meaning.
  claim every at, token in @tokens {
    if token.entry is some(entry) { @keys[at] == entry.kind.key }
  }

  claim every span in @streets { 0 <= span.start < span.name_end <= span.end <= @tokens.size }
  claim every span in @streets {
    if span.unextended is some(index) { span.listed.has(index) }
  }

  // No rule turns a tied letter into a compass point.
  claim every at, is_tied in @ties {
    if is_tied { keeps_letter(@cues[at].role) }
  }

  // No word or aside is put between a number and the letter that ends it.
  claim every at, cue in @cues {
    if ends_number(@tokens, @keys, at) { cue.lead_in == "" and not cue.is_number_start }
  }
  claim every span in @streets { not ends_number(@tokens, @keys, span.end) }

// It's a single letter that was typed against the end of a number, as in 12B.
pub spec fn ends_number(tokens: [Token], keys: [Text], at: Int) -> Bool {
  tokens.get(at) is some(token)
    and token.is_joined
    and token.content is :word(_)
    and keys.get(at) is some(key)
    and key.char_count() == 1
    and tokens.get(at - 1)?.content is :number(_)
}

// Any streets that were added aren't matched with the list, so they can't be given a district.
pub spec fn adds_no_matches(before: [Span], after: [Span]) -> Bool {
  every span in after { span.listed.is_empty() or before.has(span) }
}

// The w of "w/" is the only tied letter that's said as a word.
pub spec fn keeps_letter(role: Role) -> Bool { role is :open | :letters or role is :words("with") }

pub fn Message.new(take tokens: List<Token>) -> Message {
  keys = tokens.map(token => token.key())
  cues = List.filled(tokens.size, Cue {})
  ties = List.filled(tokens.size, false)
  Message { tokens, keys, cues, ties }
}

pub fn Message.tie(edit self, take ties: List<Bool>) {
  proved require ties.size == @tokens.size
  proved require every at, is_tied in ties {
    if is_tied {
      @is_open(at) and @is_word(at) and vocabulary.is_compass_letters(@key(at))
    }
  }

  @ties = ties
}

pub fn Message.set_role(edit self, at: Int, take role: Role) {
  proved require 0 <= at < @tokens.size
  proved require if @is_tied(at) { keeps_letter(role) }

  @cues[at].role = role
}

// Takes a token back from the rule that has settled it.
pub fn Message.reopen(edit self, at: Int) {
  proved require 0 <= at < @tokens.size

  @cues[at].role = :open
  @cues[at].lead_in = ""
  @cues[at].pauses_before = false
}

pub fn Message.pause_before(edit self, at: Int) {
  proved require 0 <= at < @tokens.size

  @cues[at].pauses_before = true
}

pub fn Message.lead_in(edit self, at: Int, words: Str) {
  proved require 0 <= at < @tokens.size
  proved require not ends_number(@tokens, @keys, at)

  @cues[at].lead_in = words
}

pub fn Message.mark_number_start(edit self, at: Int) {
  proved require 0 <= at < @tokens.size
  proved require not ends_number(@tokens, @keys, at)

  @cues[at].is_number_start = true
}

pub fn Message.reserve_point(edit self, at: Int) {
  proved require 0 <= at < @tokens.size

  @cues[at].is_reserved_point = true
}

// These take any position, since the rules look to both sides of a token. Nothing is off the ends.

pub fn Message.key(self, at: Int) -> Str { @keys.get(at) else "" }

pub fn Message.keys_from(self, at: Int) -> [Text] { @keys[at.clamp(0, @keys.size)..] }

pub fn Message.is_in_street(self, at: Int) -> Bool { @cues.get(at)?.is_in_street == true }

pub fn Message.is_reserved_point(self, at: Int) -> Bool { @cues.get(at)?.is_reserved_point == true }

pub fn Message.is_tied(self, at: Int) -> Bool { @ties.get(at) == true }

pub fn Message.is_number(self, at: Int) -> Bool { @tokens.get(at)?.content is :number(_) }

pub fn Message.is_joined(self, at: Int) -> Bool { @tokens.get(at)?.is_joined == true }

pub fn Message.is_open(self, at: Int) -> Bool { @cues.get(at)?.role is :open }

pub fn Message.is_word(self, at: Int) -> Bool { @tokens.get(at)?.content is :word(_) }

// Returns whether it's an entry of the station's shorthand.
pub fn Message.is_taught(self, at: Int) -> Bool {
  @tokens.get(at) is some(token) and token.entry is not none
}

// These see through an entry, to the first or the last word that was typed for it. They're for the
// rules in which a word only shows what its neighbor is, as Tower does in "Tower N".

pub fn Message.first_typed(self, at: Int) -> Str {
  if @tokens.get(at) is some(token) and token.entry is some(entry) {
    entry.typed[0]
  } else {
    @key(at)
  }
}

pub fn Message.last_typed(self, at: Int) -> Str {
  if @tokens.get(at) is some(token) and token.entry is some(entry) {
    entry.typed[entry.typed.size - 1]
  } else {
    @key(at)
  }
}

pub fn Message.is_letter(self, at: Int) -> Bool { @is_word(at) and @key(at).char_count() == 1 }

// Returns whether it was typed as a name is: Ct, and not CT or ct.
pub fn Message.is_capitalized(self, at: Int) -> Bool {
  @tokens.get(at)?.content is :word(word) and word.bytes is ['A'..='Z', 'a'..='z', ..]
}

pub fn Message.is_ordinal(self, at: Int) -> Bool { @is_number(at) and @tokens[at].is_ordinal }

// Returns whether it's a number with no ordinal ending, which no rule has claimed yet.
pub fn Message.is_cardinal(self, at: Int) -> Bool {
  @is_number(at) and not @is_ordinal(at) and @is_open(at)
}

pub fn Message.is_number_sign(self, at: Int) -> Bool {
  @key(at) is "#" | "no" | "number" and @is_number(at + 1)
}

// Returns whether it's the letter that ends a number such as 12B.
pub fn Message.is_number_letter(self, at: Int) -> Bool {
  @is_letter(at) and @is_joined(at) and @is_number(at - 1)
}

// Returns whether it's the two letters that end a code such as 7PB. The St of "12St Johns Rd"
// isn't.
pub fn Message.ends_code(self, at: Int) -> Bool {
  @is_word(at)
    and @is_joined(at)
    and @is_number(at - 1)
    and @key(at).size == 2
    and not vocabulary.is_abbreviation(@key(at))
}

// Returns the position of the number that ends at `last`, which may be the letter of 12B.
pub fn Message.number_ending_at(self, last: Int) -> Int? {
  at = if @is_number_letter(last) { last - 1 } else { last }
  if @is_number(at) { at } else { none }
}

// Returns whether it's the letters that open a code such as S4 or SE1, and not a word, as in at4.
pub fn Message.starts_code(self, at: Int) -> Bool {
  @is_word(at)
    and @is_number(at + 1)
    and @is_joined(at + 1)
    and not @is_ordinal(at + 1)
    and (@is_letter(at) or (@key(at).size == 2 and not vocabulary.is_connector(@key(at))))
}

// Pauses after a token, unless the next one carries on from it, as in 4-6.
pub fn Message.end_phrase(edit self, last: Int) {
  proved require 0 <= last < @tokens.size

  @cues[last].pauses_after = not (@key(last + 1) is "-" | "/" | "." | ":" and @is_joined(last + 1))
}

// Settles a number along with its letter, if it has one, and returns the position of the last.
pub fn Message.settle_number(edit self, at: Int, use: NumberUse) -> Int {
  proved require @is_number(at)
  claim at <= result < @tokens.size

  @cues[at].role = :number(use)
  last = if @is_number_letter(at + 1) { at + 1 } else { at }
  if last > at { @cues[last].role = :letters }
  @end_phrase(last)
  last
}

// Records a street, and pauses after it unless the next word carries on from it.
pub fn Message.add_street(edit self, take span: Span) {
  proved require 0 <= span.start < span.name_end <= span.end <= @tokens.size
  proved require not ends_number(@tokens, @keys, span.end)
  proved require if span.unextended is some(index) { span.listed.has(index) }
  claim @streets == (old self).streets + [old span]

  for at in span.start..span.end {
    @cues[at].is_in_street = true
    @cues[at].pauses_after = false
  }

  next = @key(span.end)
  if next != "&" and not vocabulary.is_connector(next) { @end_phrase(span.end - 1) }
  @streets.push(span)
}
