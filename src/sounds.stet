// Rough English pronunciations, for finding names that could be confused over a loudspeaker.
//
// A pronunciation has a character for each sound. The small vowels are short and the capital ones
// long. W is as in cow, Y as in boy, @ as in sofa, C is ch, S is sh and T is th.
import ./vocabulary

// Applied in this order, to a word that has ^ before it and $ after it.
const consonant_spellings: List<(Text, Text)> = pairs("""
  ^kn:^n ^gn:^n ^wr:^r ^wh:^w ^ps:^s ^gh:^g ^mc:^mac ^x:^s thom:tom leigh:lee cester:ster
  eigh:ay igh:I ough:O augh:aw gh: ph:f tch:C sch:sk chr:kr chl:kl ch:C tion:Son sh:S th:T ck:kk
  dg:jj qu:kw q:k x:ks sce:se sci:si ce:se ci:si cy:sy c:k ge:je gy:jy z:s mb$:m$ mps:ms mpt:mt
  ^y:^J
  """)

const vowel_spellings: List<(Text, Text)> = pairs("""
  ai:A ay:A ey$:E$ ei:A ey:A ee:E ea:E ie:E oa:O oe:O oo:U ew:U eu:U ue:U ui:U ou:W ow:W oi:Y
  oy:Y au:o aw:o y:i
  """)

const letter_names: List<(Text, Text)> = pairs("""
  a:ay b:bee c:see d:dee e:ee f:ef g:jee h:aitch i:igh j:jay k:kay l:el m:em n:en o:oa p:pee
  q:kew r:ar s:es t:tee u:yoo v:vee w:dublyoo x:ex y:wigh z:zee
  """)

fn pairs(text: Str) -> List<(Text, Text)> {
  var all = List<(Text, Text)>()
  for pair in text.words() {
    (from, to) = pair.cut(':')
    all.push((from, to else panic("a pair has a colon")))
  }

  all
}

fn respell(word: Str, spellings: [(Text, Text)]) -> Text {
  var text: Text = word
  for (from, to) in spellings {
    if text.contains(from) { text = text.replace(from, to) }
  }

  text
}

fn is_vowel(sound: Char) -> Bool {
  sound is 'a' | 'e' | 'i' | 'o' | 'u' | 'A' | 'E' | 'I' | 'O' | 'U' | 'W' | 'Y' | '@'
}

table long_form(vowel: Char) -> Char {
  'a'  => 'A'
  'e'  => 'E'
  'i'  => 'I'
  'o'  => 'O'
  'u'  => 'U'
  else => vowel
}

// Returns the word that's heard for a key, which for a letter or a small number isn't the key.
fn spoken_word(key: Str) -> Text {
  if letter_names.first_where(((letter, _)) => letter == key) is some((_, name)) { return name }
  if key.size == 1 and key.to_int() is some(n) and n >= 1 {
    vocabulary.ordinal_words[n - 1]
  } else {
    key
  }
}

fn word_sounds(key: Str) -> List<Char> {
  spelled = respell(respell("^{spoken_word(key)}$", consonant_spellings), vowel_spellings)
  letters = spelled.trim_prefix("^").trim_suffix("$").char_list()
  var sounds = List<Char>(), has_vowel = false
  for at, letter in letters {
    // An e lengthens the vowel two places before it, and is silent at the end: Pine, Pines.
    is_lengthened = letters[at..] is [_, consonant, 'e', ..] and not is_vowel(consonant)
    is_silent = has_vowel and letters[at..] is ['e'] | ['e', 's']
    is_as_in_her = letters[at..] is ['i' | 'u', 'r', ..]
    if is_silent or (letter == 'h' and at > 0) { continue }
    sounds.push(if is_lengthened { long_form(letter) } else if is_as_in_her { 'e' } else { letter })
    has_vowel = has_vowel or is_vowel(letter)
  }

  sounds
}

// Returns the pronunciation of a name, given its words' keys. Spaces aren't heard, and the only
// vowels that carry are the first and one that ends the name.
pub fn pronounce(keys: [Text]) -> List<Char> {
  all = keys.flat_map(key => word_sounds(key))
  var sounds = List<Char>(), has_vowel = false
  for at, sound in all {
    if is_vowel(sound) and has_vowel {
      if all[at + 1..] is [] | ['s'] {
        sounds.push(if sound is 'i' | 'E' | 'I' { 'E' } else { '@' })
      }
    } else if at == 0 or sound.is_digit() or (sound != all[at - 1] and sound != 'h') {
      sounds.push(sound)
    }

    has_vowel = has_vowel or is_vowel(sound)
  }

  sounds
}

// Sounds that are easily taken for each other. Each family is named by a mark that isn't a sound.
table family(sound: Char) -> Char? {
  'b' or 'd' or 'p' or 't'               => '!'
  'g' or 'k'                             => '#'
  'f' or 'v' or 'T'                      => '%'
  's' or 'S' or 'C' or 'j'               => '*'
  'm' or 'n'                             => '+'
  'a' or 'e' or 'i' or 'A' or 'E' or 'I' => '<'
  'o' or 'u' or 'O' or 'U' or 'W' or 'Y' => '>'
  else                                   => none
}

// Returns the ways that a pronunciation may be heard: as it is, with one sound blurred into its
// family, or without an opening h or a closing s. Two names sound alike if they share one of these.
pub fn hearings(sounds: [Char]) -> List<Text> {
  var heard: List<Text> = [Text.from_chars(sounds)]
  for at, sound in sounds {
    if family(sound) is some(blur) {
      heard.push("{Text.from_chars(sounds[..at])}{blur}{Text.from_chars(sounds[at + 1..])}")
    }
  }

  if sounds is ['h', _, ..] { heard.push(Text.from_chars(sounds[1..])) }
  if sounds is [.., _, 's'] { heard.push(Text.from_chars(sounds[..sounds.size - 1])) }
  heard
}

// The same, for a name's keys. It's tried as one word too, since the dg of Woodgreen is misread.
pub fn name_hearings(keys: [Text]) -> List<Text> {
  apart = pronounce(keys)
  if keys.size == 1 { return hearings(apart) }
  together = pronounce([keys.join("")])
  if together == apart { hearings(apart) } else { hearings(apart) + hearings(together) }
}
