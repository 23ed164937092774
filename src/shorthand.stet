// What dispatchers' words can mean. Everything here takes a token's key, which is in lower case.
// A word may be in several tables, as St is, and then its context has to choose.

// These end a street's name.
pub table street_type(key: Str) -> Text? {
  "st" or "street"                      => "Street"
  "rd" or "road"                        => "Road"
  "av" or "ave" or "avenue"             => "Avenue"
  "blvd" or "boulevard"                 => "Boulevard"
  "dr" or "drive"                       => "Drive"
  "ln" or "lane"                        => "Lane"
  "hwy" or "highway"                    => "Highway"
  "fwy" or "freeway"                    => "Freeway"
  "expy" or "expressway"                => "Expressway"
  "pkwy" or "parkway"                   => "Parkway"
  "tpke" or "turnpike"                  => "Turnpike"
  "aly" or "alley"                      => "Alley"
  "cir" or "circle"                     => "Circle"
  "cl" or "close"                       => "Close"
  "cr" or "cres" or "crescent"          => "Crescent"
  "ct" or "crt" or "court"              => "Court"
  "gdns" or "gardens"                   => "Gardens"
  "gr" or "grv" or "grove"              => "Grove"
  "pde" or "parade"                     => "Parade"
  "pl" or "place"                       => "Place"
  "sq" or "square"                      => "Square"
  "ter" or "terr" or "tce" or "terrace" => "Terrace"
  "trl" or "trail"                      => "Trail"
  "wy" or "way"                         => "Way"
  else                                  => none
}

// These come before a name.
pub table title(key: Str) -> Text? {
  "st" or "saint"   => "Saint"
  "ste" or "sainte" => "Sainte"
  "dr" or "doctor"  => "Doctor"
  "mt" or "mount"   => "Mount"
  "ft" or "fort"    => "Fort"
  else              => none
}

pub table direction(key: Str) -> Text? {
  "n" or "north"      => "North"
  "s" or "south"      => "South"
  "e" or "east"       => "East"
  "w" or "west"       => "West"
  "ne" or "northeast" => "Northeast"
  "nw" or "northwest" => "Northwest"
  "se" or "southeast" => "Southeast"
  "sw" or "southwest" => "Southwest"
  else                => none
}

// The direction of travel on a road.
pub table heading(key: Str) -> Text? {
  "nb" or "northbound" => "northbound"
  "sb" or "southbound" => "southbound"
  "eb" or "eastbound"  => "eastbound"
  "wb" or "westbound"  => "westbound"
  else                 => none
}

// These come before the number or the letter of a part of a building.
pub table unit(key: Str) -> Text? {
  "apt" or "apartment"     => "apartment"
  "bldg" or "building"     => "building"
  "fl" or "flr" or "floor" => "floor"
  "flt" or "flat"          => "flat"
  "lot"                    => "lot"
  "lvl" or "level"         => "level"
  "rm" or "room"           => "room"
  "ste" or "suite"         => "suite"
  "trlr" or "trailer"      => "trailer"
  "u" or "unit"            => "unit"
  else                     => none
}

// The number after one of these isn't taken for a house's, even if a street comes next.
const counters = word_set("""
  age aged ambulance bed box code door engine exit female gate jct junction km male marker medic
  mile mm platform priority station stn zone
  """)

pub fn is_counter(key: Str) -> Bool { counters.has(key) }

// These have one meaning, wherever they are.
pub table only_meaning(key: Str) -> Text? {
  "approx" => "approximately"
  "apt"    => "apartment"
  "apts"   => "apartments"
  "bldg"   => "building"
  "bsmt"   => "basement"
  "cnr"    => "corner"
  "crk"    => "Creek"
  "ctr"    => "Center"
  "flr"    => "floor"
  "hosp"   => "Hospital"
  "hts"    => "Heights"
  "jct"    => "Junction"
  "jr"     => "Junior"
  "lvl"    => "level"
  "mr"     => "Mister"
  "mrs"    => "Missus"
  "mtn"    => "Mountain"
  "nr"     => "near"
  "opp"    => "opposite"
  "rm"     => "room"
  "rte"    => "Route"
  "sch"    => "School"
  "stn"    => "Station"
  "xing"   => "Crossing"
  else     => none
}

// Returns every word that the key could stand for as a part of a place's name.
pub fn meanings(key: Str) -> List<Text> {
  if key == "cr" { return ["Crescent", "Creek"] }
  if key == "pt" { return ["Point", "Port"] }
  [street_type(key), title(key), direction(key), only_meaning(key)].filter_map(word => word)
}

pub fn is_abbreviation(key: Str) -> Bool { meanings(key).any(word => word.lower_ascii() != key) }

// Clinical shorthand is left as letters, since a wrong guess at it would be dangerous. These are
// the ones that have a vowel, and would otherwise be read as words.
const initialisms = word_set(
  "aed als aloc copd cva dib doa ed ems emt er eta icu iv loc mi mva od pea rta sob tia uti yo"
)

// Returns whether the key can't be read aloud as it stands.
pub fn needs_letters(key: Str) -> Bool {
  has_no_vowel = key.bytes.all(c => c is 'a'..='z' and not "aeiouy".has(c))
  has_no_vowel or is_abbreviation(key) or initialisms.has(key)
}

// These join the parts of a message, and are never taken for a part of a name.
const connectors = word_set("""
  a across after an and at before behind beside between by cnr corner for from front her his in
  inside into is near next no not nr of off on onto opp opposite or out outside over past rear
  see the then to toward towards under via with x
  """)

pub fn is_connector(key: Str) -> Bool { connectors.has(key) }

fn word_set(words: Str) -> Set<Text> {
  var set = Set<Text>()
  for word in words.words() { set.add(word) }
  set
}
