fn hearings_of(name: Str) -> List<Text> {
  hearings(pronounce(name.split(' ').map(key => Text(key))))
}

// Takes two names with a slash between them.
fn sound_alike(pair: Str) -> Bool {
  (first, second) = pair.cut('/')
  others = hearings_of(second else panic("a pair has a slash"))
  hearings_of(first).any(heard => others.has(heard))
}

test "other spellings of the same sounds are alike" {
  expect sound_alike(
    each(
      "main/maine",
      "main/mane",
      "beach/beech",
      "wright/rite",
      "knight/night",
      "leigh/lee",
      "lea/lee",
      "phillips/filips",
      "stephen/steven",
      "allen/alan",
      "lyndon/linden",
      "pearl/purl",
      "gray/grey",
      "thompson/tomson",
      "stuart/stewart",
      "mckay/mackay",
      "hayes/haze",
      "pine hurst/pinehurst",
      "carlton/carleton",
      "cedar/seeder",
      "leicester/lester",
      "rose/rows",
      "4/forth",
      "bury/berry",
      "marlborough/marlboro",
      "clark/clarke",
      "reid/reed",
      "byrne/burn",
      "sydney/sidney",
      "cole/coal",
    )
  )
}

test "one blurred or faint sound is alike" {
  expect sound_alike(
    each(
      "bell/pell",
      "bale/dale",
      "milton/melton",
      "vine/fine",
      "cherry/sherry",
      "oak/oaks",
      "elm/helm",
      "king/kings",
      "mary/marys",
      "b/d",
      "m/n",
      "gold/cold",
    )
  )
}

test "names that are clearly different aren't alike" {
  expect not sound_alike(
    each(
      "main/oak",
      "main/moon",
      "park/bank",
      "elm/ash",
      "high/hayes",
      "maple/market",
      "church/birch",
      "washington/wellington",
      "lake/lane",
      "1/3",
      "11/1",
      "112/12",
      "15/50",
      "a/o",
      "東/西",
    )
  )
}

test "any word can be pronounced" (word: Text) { _ = hearings_of(word) }
