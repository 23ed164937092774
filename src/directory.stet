// The street list, indexed by the ways that a dispatcher might type each street, and by
// the ways that a crew might hear it.
import ./shorthand
import ./sounds
import ./street { Street, lookup_key }

// One way to type a street: its words from `from` up to `to`. The rest may be left out.
pub data Form { street: Size, from: Size, to: Size }

pub fn Form.size(self) -> Int { @to - @from }

// A node of a tree that has a step for each word.
type Node { next: Map<Text, Size> = Map(), forms: List<Form> = [] }

pub type Directory {
  pub readonly streets: List<Street> = [],
  nodes: List<Node> = [Node {}],
  heard_as: Map<Text, List<Size>> = Map(),  // The streets that may be heard in each way.
  most_sounds: Size = 0,                    // The size of the longest pronunciation.
}

// A list that's taken from a map may repeat a street for each block, and only the first is kept.
pub fn Directory.new(take streets: List<Street>) -> Directory {
  var directory = Directory {}, seen = Set<(List<Text>, List<Text>)>()
  for street in take streets {
    row = (street.words.map(word => word.key), street.district_keys)
    if seen.has(row) { continue }
    seen.add(row)

    index = directory.streets.size
    pronunciation = street.pronunciation()
    directory.most_sounds = max(directory.most_sounds, pronunciation.size)
    for heard in sounds.hearings(pronunciation) {
      directory.heard_as.get_or_insert(heard, []).push(index)
    }

    directory.streets.push(street)
    for form in forms_of(directory.streets[index], index) { directory.add(form) }
  }

  directory
}

// Returns whether the list has a different street that sounds like this one.
pub fn Directory.has_sound_alike(self, street: Street) -> Bool {
  // A hearing drops one sound at most, so a huge word in a message needn't hold up the next one.
  pronunciation = street.pronunciation()
  if pronunciation.size > @most_sounds + 1 { return false }

  sounds.hearings(pronunciation).any(heard => {
    @heard_as.get(heard) is some(others)
      and others.any(other => not @streets[other].is_same_as(street))
  })
}

pub fn Directory.is_mistakable(self, index: Size) -> Bool { @has_sound_alike(@streets[index]) }

fn forms_of(street: Street, index: Size) -> List<Form> {
  var forms = List<Form>()
  for from in [0, street.name_start] {
    for to in [street.words.size, street.type_end, street.name_end] {
      forms.push_unique(Form { street: index, from, to })
    }
  }

  forms
}

fn Directory.add(edit self, form: Form) {
  var node: Size = 0
  for at in form.from..form.to {
    key = @streets[form.street].words[at].key
    new_node = @nodes.size
    node = @nodes[node].next.get_or_insert(key, new_node)
    if node == new_node { @nodes.push(Node {}) }
  }

  @nodes[node].forms.push(form)
}

// Returns the keys of the listed words that a typed word could be.
fn candidate_keys(key: Str) -> List<Text> {
  var keys: List<Text> = [lookup_key(key)]
  for meaning in shorthand.meanings(key) { keys.push_unique(meaning.lower_ascii()) }

  // The list itself may have left one of these unsettled.
  for short in ["st", "dr", "cr", "pt"] {
    if shorthand.meanings(short).any(meaning => keys.has(meaning.lower_ascii())) {
      keys.push_unique(short)
    }
  }

  keys
}

// Returns the forms that these typed keys start with.
pub fn Directory.forms_at(self, keys: [Text]) -> List<Form> {
  var forms = List<Form>(), nodes: List<Size> = [0]
  for key in keys {
    candidates = candidate_keys(key)
    nodes = nodes.flat_map(node => candidates.filter_map(word => @nodes[node].next.get(word)))
    if nodes.is_empty() { break }
    for node in nodes { forms.extend(@nodes[node].forms) }
  }

  forms
}

// Returns how many of the street's words the form leaves out.
pub fn Directory.omissions(self, form: Form) -> Int {
  @streets[form.street].words.size - form.size()
}

// Returns whether it's only a part of what's listed, with no type to show that it's a street.
pub fn Directory.is_bare(self, form: Form) -> Bool {
  form.to == @streets[form.street].name_end and @omissions(form) > 0
}
