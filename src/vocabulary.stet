// The words that the program knows by itself. A station's own shorthand is in glossary.stet.
// Everything here takes a token's key, which is in lower case. A word may be in several tables, as
// St is, and then its context has to choose.

// The rules see an entry of a station's shorthand only by its kind's key. No word can be typed with
// such a key, so an entry can't be matched with a street, a compass point or a district.
pub table Kind | key: Str {
  word         | "<word>"
  unit         | "<unit>"
  label        | "<label>"
}

claim every kind: Kind {
  compass_point(kind.key) is none and street_type(kind.key) is none and title(kind.key) is none
}

// These end a street's name.
pub table street_type(key: Str) -> Text? {
  "st" or "street"                      => "Street"
  "rd" or "road"                        => "Road"
  "av" or "ave" or "avenue"             => "Avenue"
  "blvd" or "boulevard"                 => "Boulevard"
  "dr" or "drive"                       => "Drive"
  "ln" or "lane"                        => "Lane"
  "hwy" or "highway"                    => "Highway"
  "fwy" or "freeway"                    => "Freeway"
  "expy" or "expressway"                => "Expressway"
  "pkwy" or "parkway"                   => "Parkway"
  "tpke" or "turnpike"                  => "Turnpike"
  "aly" or "alley"                      => "Alley"
  "cir" or "circle"                     => "Circle"
  "cl" or "close"                       => "Close"
  "cr" or "cres" or "crescent"          => "Crescent"
  "ct" or "crt" or "court"              => "Court"
  "gdns" or "gardens"                   => "Gardens"
  "gr" or "grv" or "grove"              => "Grove"
  "pde" or "parade"                     => "Parade"
  "pl" or "place"                       => "Place"
  "sq" or "square"                      => "Square"
  "ter" or "terr" or "tce" or "terrace" => "Terrace"
  "trl" or "trail"                      => "Trail"
  "wy" or "way"                         => "Way"
  else                                  => none
}

// Returns whether it's a type that's seldom part of a name, as Grove is, or a word for something
// else, as Close and CT are.
pub fn is_firm_type(key: Str) -> Bool {
  street_type(key) is "Street" | "Road" | "Avenue" | "Boulevard" | "Drive" | "Highway" | "Freeway"
      | "Expressway" | "Parkway" | "Turnpike"
    or key is "ln" | "cres" | "crt" | "gdns" | "pl" | "sq" | "tce" | "trl"
}

// These are types too, but they're too often plain words for a street to be found by them.
pub fn is_rare_type(key: Str) -> Bool {
  key is "bypass" | "circuit" | "esplanade" | "loop" | "mews" | "path" | "pike" | "plaza" | "quay"
    | "rise" | "row" | "run" | "walk"
}

const name_endings = word_set("""
  bend cove creek crest crk crossing glen green heights hill hills hollow hts landing meadow meadows
  park point rdg ridge vale valley view vista xing
  """)

// Returns whether it's often the last word of a street's name.
pub fn may_end_name(key: Str) -> Bool {
  street_type(key) is not none or is_rare_type(key) or name_endings.has(key)
}

// These come before a name.
pub table title(key: Str) -> Text? {
  "st" or "saint"   => "Saint"
  "ste" or "sainte" => "Sainte"
  "dr" or "doctor"  => "Doctor"
  "mt" or "mount"   => "Mount"
  "ft" or "fort"    => "Fort"
  else              => none
}

pub table compass_point(key: Str) -> Text? {
  "n" or "north"      => "North"
  "s" or "south"      => "South"
  "e" or "east"       => "East"
  "w" or "west"       => "West"
  "ne" or "northeast" => "Northeast"
  "nw" or "northwest" => "Northwest"
  "se" or "southeast" => "Southeast"
  "sw" or "southwest" => "Southwest"
  else                => none
}

// Two words may make one compass point, as N.W. and "north west" do.
pub table double_point(first: Str, second: Str) -> Text? {
  "n"     | "e"    => "Northeast"
  "n"     | "w"    => "Northwest"
  "s"     | "e"    => "Southeast"
  "s"     | "w"    => "Southwest"
  "north" | "east" => "Northeast"
  "north" | "west" => "Northwest"
  "south" | "east" => "Southeast"
  "south" | "west" => "Southwest"
  _       | _      => none
}

pub fn is_compass_letters(key: Str) -> Bool {
  key is "n" | "s" | "e" | "w" | "ne" | "nw" | "se" | "sw"
}

// A compass point before one of these says where it is, as in "S of Elm St" or "S side".
pub fn takes_bearing(key: Str) -> Bool {
  key is "of" | "side" | "end" | "corner" | "entrance" | "bound" | "shoulder" | "stairwell" | "wing"
}

// A compass point before one of these goes with it, as in "S gate", unless the word has a number of
// its own, as in "Hwy 9 N exit 12".
pub fn is_way_in(key: Str) -> Bool { key is "door" | "exit" | "gate" | "platform" }

// A letter after one of these may go with it, as in "Tower N" or "hep E".
pub fn takes_letter(key: Str) -> Bool {
  key is "blk" | "block" | "gate" | "platform" | "stairwell" | "tower" | "ward" | "wing" | "zone"
      | "heading" | "hep" | "hepatitis" | "vit" | "vitamin"
    or (key != "u" and unit(key) is not none)
}

pub const ordinal_words: List<Text> = [
  "first", "second", "third", "fourth", "fifth", "sixth", "seventh", "eighth", "ninth", "tenth",
  "eleventh", "twelfth", "thirteenth", "fourteenth", "fifteenth", "sixteenth", "seventeenth",
  "eighteenth", "nineteenth", "twentieth",
]

// These go from twenty to ninety, with "y" or "ieth" after them.
const tens_stems: List<Text> = [
  "twent", "thirt", "fort", "fift", "sixt", "sevent", "eight", "ninet",
]

fn tens_value(key: Str, ending: Str) -> Int? {
  stem = try key.strip_suffix(ending)
  20 + 10 * try tens_stems.find_where(other => other == stem)
}

// Returns the number that fifth, thirtieth or "twenty first" stands for.
pub fn ordinal_value(key: Str) -> Int? {
  if ordinal_words.find_where(word => word == key) is some(position) { return position + 1 }
  (first, some(second)) = key.cut(' ') else return tens_value(key, "ieth")
  tens = try tens_value(first, "y")
  tens + 1 + try ordinal_words[..9].find_where(word => word == second)
}

// The direction of travel on a road.
pub table heading(key: Str) -> Text? {
  "nb" or "northbound" => "northbound"
  "sb" or "southbound" => "southbound"
  "eb" or "eastbound"  => "eastbound"
  "wb" or "westbound"  => "westbound"
  else                 => none
}

table known_unit(key: Str) -> Text? {
  "apt" or "apartment"     => "apartment"
  "bldg" or "building"     => "building"
  "fl" or "flr" or "floor" => "floor"
  "flt" or "flat"          => "flat"
  "lot"                    => "lot"
  "lvl" or "level"         => "level"
  "rm" or "room"           => "room"
  "ste" or "suite"         => "suite"
  "trlr" or "trailer"      => "trailer"
  "u" or "unit"            => "unit"
  else                     => none
}

// These come before the number or the letter of a part of a building. One that a station has taught
// counts as "unit", though its own meaning is said.
pub fn unit(key: Str) -> Text? {
  if key == Kind.unit.key { "unit" } else { known_unit(key) }
}

const unit_descriptions = word_set("""
  back basement bottom bsmt dining downstairs front ground living lower parking rear top upper
  upstairs waiting
  """)

pub fn is_unit_description(key: Str) -> Bool {
  unit_descriptions.has(key) or ordinal_words.has(key)
}

// The number after one of these isn't taken for a house's, even if a street comes next. Nor is one
// after a label that a station has taught.
const counters = word_set("""
  age aged ambulance bed box code door engine exit female gate jct junction km male marker medic
  mile mm platform priority station stn zone
  """)

pub fn is_counter(key: Str) -> Bool {
  counters.has(key) or is_vital_sign(key) or key == Kind.label.key
}

pub fn is_vital_sign(key: Str) -> Bool {
  key is "bgl" | "bp" | "gcs" | "hr" | "pulse" | "rr" | "sats" | "temp"
}

// A Dr after one of these may be someone's doctor.
pub fn has_doctor(key: Str) -> Bool {
  key is "family" | "my" | "own" | "patient" | "patients" | "pt" | "pts" | "their"
}

// These say what the number before them is: a block, a patient's age or a count.
pub fn is_measure(key: Str) -> Bool { key is "blk" | "block" | "yom" | "yof" | "pts" | "veh" }

// These have one meaning, wherever they are.
pub table only_meaning(key: Str) -> Text? {
  "approx" => "approximately"
  "apt"    => "apartment"
  "apts"   => "apartments"
  "bldg"   => "building"
  "bsmt"   => "basement"
  "cnr"    => "corner"
  "crk"    => "Creek"
  "ctr"    => "Center"
  "flr"    => "floor"
  "hosp"   => "Hospital"
  "hts"    => "Heights"
  "jct"    => "Junction"
  "jr"     => "Junior"
  "lvl"    => "level"
  "mr"     => "Mister"
  "mrs"    => "Missus"
  "mtn"    => "Mountain"
  "nr"     => "near"
  "opp"    => "opposite"
  "rm"     => "room"
  "rte"    => "Route"
  "sch"    => "School"
  "stn"    => "Station"
  "xing"   => "Crossing"
  else     => none
}

// Returns every word that the key could stand for as a part of a place's name.
pub fn meanings(key: Str) -> List<Text> {
  if key == "cr" { return ["Crescent", "Creek"] }
  if key == "pt" { return ["Point", "Port"] }
  [street_type(key), title(key), compass_point(key), only_meaning(key)].filter_map(word => word)
}

// The abbreviations that have more than one meaning. This is for the claims, so it's written out
// and not worked out from the tables.
pub spec fn is_ambiguous(key: Str) -> Bool {
  key is "st" | "ste" | "dr" | "cr" | "ct" | "pt" | "ft" | "mt" | "rt" | "sr" | "n" | "s" | "e"
    | "w" | "ne" | "nw" | "se" | "sw"
}

// Returns whether a speech system would have to guess at it, as it needn't at a single letter.
pub fn has_two_meanings(key: Str) -> Bool {
  claim result == (is_ambiguous(key) and key.size > 1)

  key is "cr" | "ct" | "dr" | "ft" | "mt" | "pt" | "rt" | "sr" | "st" | "ste"
    or (key.size > 1 and is_compass_letters(key))
}

pub fn is_abbreviation(key: Str) -> Bool { meanings(key).any(word => word.lower_ascii() != key) }

// Clinical shorthand is left as letters, since a wrong guess at it would be dangerous. These are
// the ones that have a vowel, and would otherwise be read as words.
const initialisms = word_set("""
  aed als aloc copd cva dib doa ed ems emt er eta icu iv loc mi mva od pea rta sob tia uti veh yo
  yof yom
  """)

// Returns whether the key can't be read aloud as it stands.
pub fn is_unreadable(key: Str) -> Bool {
  claim if is_ambiguous(key) { result }

  is_abbreviation(key) or key.bytes.all(c => c is 'a'..='z' and not "aeiouy".has(c))
}

pub fn needs_letters(key: Str) -> Bool { is_unreadable(key) or initialisms.has(key) }

// These join the parts of a message, and are never taken for a part of a name.
const connectors = word_set("""
  a across after an and ask at before behind beside between by call called cnr corner for from
  her his in inside into is near need needs next no not nr number of off on onto opp opposite or
  out outside over past per see the then to toward towards under via wants with x
  """)

pub fn is_crossing(key: Str) -> Bool { key is "&" | "/" | "@" | "and" | "at" | "x" }

pub fn is_connector(key: Str) -> Bool { connectors.has(key) }

// These say what has happened, so one that's beside a street's name isn't a part of it.
const incident_words = word_set("""
  accident arrest assault bleeding blocked blocking breathing car cardiac cars chest child choking
  closed collapse collapsed collision crash difficulty down elderly fall fallen female fire hurt
  injured injuries injury male man mva mvc od overdose pain patient patients people person rta
  seizure sick sob stroke trapped trauma unconscious unresponsive vehicle vehicles woman yo
  """)

pub fn is_incident_word(key: Str) -> Bool { incident_words.has(key) }

// These may name a street, as in School Rd, but not a saint or a doctor.
const landmarks = word_set("""
  back bridge church clinic downstairs entrance front hospital library mall market park ramp rear
  school side upstairs
  """)

pub fn is_landmark(key: Str) -> Bool { landmarks.has(key) }

pub fn is_name_prefix(key: Str) -> Bool {
  key is "old" | "new" | "upper" | "lower" | "great" | "little"
}

const saints = word_set("""
  agnes alban andrew ann anne anthony augustine barnabas bernard catherine charles christopher
  clair clare david edmund edward elizabeth francis george giles helen james john joseph jude
  kilda laurent lawrence leonard louis luke margaret marie mark martin mary matthew michael
  nicholas patrick paul peter philip stephen teresa thomas vincent
  """)

pub fn is_saint(key: Str) -> Bool { saints.has(key) or saints.has(key.trim_suffix("s")) }

fn word_set(words: Str) -> Set<Text> {
  var set = Set<Text>()
  for word in words.words() { set.add(word) }
  set
}
