// Plz, Ext and the like, which only stand for their words in a listed street's name. Anywhere else
// they may be something else, as VW and plz are. The list's are written out as it's read, and a
// message's only where they match a listed word. extensions.stet has the rules for "ext 204".
import ./tokens { Token }
import ./words { has_small_letters }

const meanings: Map<Text, Text> = Map.of_pairs([
  ("bnd", "Bend"),
  ("byp", "Bypass"),
  ("cv", "Cove"),
  ("ext", "Extension"),
  ("gln", "Glen"),
  ("hl", "Hill"),
  ("holw", "Hollow"),
  ("lndg", "Landing"),
  ("mdw", "Meadow"),
  ("mnr", "Manor"),
  ("plz", "Plaza"),
  ("rdg", "Ridge"),
  ("trce", "Trace"),
  ("vw", "View"),
])

pub fn is_short_form(key: Str) -> Bool { meanings.has(key) }

// Returns the word that a short form stands for.
pub fn meaning(key: Str) -> Text? { try meanings.get(key) }

// How the list's Plz is written, and its Plaza too. That's here so that "plaza" and PLAZA get the
// capitals that Plz does, and a street sounds the same whichever of them its row has.
const listed_spellings: Map<Text, Text> = Map.of_pairs(
  meanings.map((short, word) => (short, word))
    + meanings.map((_, word) => (word.lower_ascii(), word))
)

// Returns a token of a listed name, with Plaza in place of Plz. The HL of "HL Smith Rd" is
// initials.
fn token_in_full(name: [Token], at: Size) -> Token {
  token = name[at]
  :word(word) = token.content else return token
  full = listed_spellings.get(word.lower_ascii()) else return token
  is_initials = at == 0 and word is "CV" | "HL" | "VW" and has_small_letters(name)
  if is_initials { token } else { Token { ..token, content: :word(full) } }
}

// Returns a listed name with its short forms written out.
pub fn write_out(name: [Token]) -> List<Token> {
  List.filled_by(name.size, at => token_in_full(name, at))
}
