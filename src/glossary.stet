// The shorthand that a station has taught, indexed by the words that are typed for it.
import ./directory { Directory }
import ./street { Street }
import ./vocabulary { Kind }

pub data Entry {
  typed: List<Text>,  // The keys of its tokens.
  said: Text,
  kind: Kind,
} where typed.size > 0

pub type Glossary {
  entries: Map<List<Text>, Frozen<Entry>> = Map(),
  sizes: Map<Text, List<Size>> = Map(),  // The sizes of the entries that start with each key.

  // A copy of the street list with the other names added, which is only used to find them.
  extended: Directory? = none,
  real_streets: Map<Size, Street> = Map(),  // What's said for each street that was added to it.
}
  claim every keys, entry in @entries { entry.typed == keys }

pub fn Glossary.new() -> Glossary { Glossary {} }

pub fn Glossary.is_empty(self) -> Bool { @entries.is_empty() and not @has_other_names() }

pub fn Glossary.has_other_names(self) -> Bool { @extended is not none }

pub fn Glossary.add(edit self, take entry: Entry) {
  @sizes.get_or_insert(entry.typed[0], []).push_unique(entry.typed.size)
  @entries[copy entry.typed] = Frozen.of(entry)
}

pub fn Glossary.add_other_name(
  edit self,
  directory: Directory,
  take name: Street,
  take real: Street,
) {
  var extended = @extended.take() else copy directory
  @real_streets[extended.streets.size] = real
  extended.add_street(name)
  @extended = extended
}

// Returns the street list as it would be if the other names were listed, after its own streets.
pub fn Glossary.extend(self, directory: Directory) -> read Directory {
  if @extended is some(extended) { extended } else { directory }
}

// Returns what's said for a street of the extended list, if it's another name.
pub fn Glossary.real_street(self, index: Size) -> read Street? { @real_streets.get(index) }

// Returns the entries that these typed keys start with.
pub fn Glossary.entries_at(self, keys: [Text]) -> List<Frozen<Entry>> {
  claim every entry in result { entry.typed.size <= keys.size }

  first = keys.first() else return []
  sizes = @sizes.get(first) else return []
  sizes.filter_map(size => @entries.get(try keys.slice(0, size)))
}
