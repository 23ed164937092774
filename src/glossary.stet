// The shorthand that a station has taught, indexed by the words that are typed for it.

// The rules see an entry only by its kind's key. No word can be typed with such a key, so an entry
// can't be matched with a street, a compass point or a district.
pub table Kind | key: Str {
  word         | "<word>"
  unit         | "<unit>"
  label        | "<label>"
}

pub data Entry {
  typed: List<Text>,  // The keys of its tokens.
  said: Text,
  kind: Kind,
} where typed.size > 0

pub type Glossary {
  entries: Map<List<Text>, Frozen<Entry>> = Map(),
  sizes: Map<Text, List<Size>> = Map(),  // The sizes of the entries that start with each key.
}

pub fn Glossary.new() -> Glossary { Glossary {} }

pub fn Glossary.is_empty(self) -> Bool { @entries.is_empty() }

pub fn Glossary.add(edit self, take entry: Entry) {
  @sizes.get_or_insert(entry.typed[0], []).push_unique(entry.typed.size)
  @entries[copy entry.typed] = Frozen.of(entry)
}

// Returns the entries that these typed keys start with.
pub fn Glossary.entries_at(self, keys: [Text]) -> List<Frozen<Entry>> {
  first = keys.first() else return []
  sizes = @sizes.get(first) else return []
  sizes.filter_map(size => @entries.get(try keys.slice(0, size)))
}
