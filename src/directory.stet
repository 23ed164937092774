// The street list, indexed by the ways that a dispatcher might type each street, and by
// the ways that a crew might hear it.
import ./short_forms
import ./street { Mark, Street, lookup_key }
import ./vocabulary

// One way to type a street: its words from `from` up to `to`. The rest may be left out.
pub data Form { street: Size, from: Size, to: Size } where from < to

pub fn Form.size(self) -> Int { @to - @from }

// A node of a tree that has a step for each word.
type Node {
  next: Map<Text, Size> = Map(),
  forms: List<Form> = [],
  path: ProofOnly<List<Text>> = proof_only([]),  // The words that lead to it.
}

pub type Directory {
  pub readonly streets: List<Street> = [],
  pub readonly marks: Set<Text> = Set(),  // The keys of the marks that any of them has.
  pub readonly most_words: Size = 0,      // None of them has more.
  nodes: List<Node> = [Node {}],
  heard_as: Map<Text, List<Size>> = Map(),  // The streets that may be heard in each way.
  most_sounds: Size = 0,                    // No pronunciation or hearing is longer.
}
  claim @nodes.size > 0 and @nodes[0].path == []
  claim every node in @nodes {
    every key, child in node.next {
      child < @nodes.size and @nodes[child].path == node.path + [key]
    }
  }

  // A form is only found by its own words.
  claim every node in @nodes {
    every form in node.forms {
      is_form_of(@streets, form) and keys_of(@streets, form) == node.path
    }
  }

  // Each street can be found by each way that it may be heard.
  claim every index, street in @streets { is_indexed(@heard_as, @most_sounds, street, index) }
  claim every _, indexes in @heard_as {
    every index in indexes { index < @streets.size }
  }

spec fn is_indexed(
  heard_as: Map<Text, List<Size>>,
  most_sounds: Int,
  street: Street,
  index: Int,
) -> Bool {
  (if street.pronunciation() returns pronunciation { pronunciation.size <= most_sounds })
    and if street.hearings() returns hearings {
      every heard in hearings { files(heard_as, heard, index) }
    }
}

// A form has the whole of its street's name.
pub spec fn is_form_of(streets: [Street], form: Form) -> Bool {
  streets.get(form.street) is some(street)
    and form.from <= street.name_start
    and street.name_end <= form.to <= street.words.size
}

// The form is one of these streets', and the typed keys have room for it at `start`.
pub spec fn has_room(streets: [Street], typed: [Text], form: Form, start: Size) -> Bool {
  is_form_of(streets, form) and start + form.to - form.from <= typed.size
}

pub spec fn keys_of(streets: [Street], form: Form) -> [Text] {
  street = streets.get(form.street) else return []
  if form.from <= form.to <= street.words.size {
    street.words[form.from..form.to].map(word => word.key)
  } else {
    []
  }
}

// Returns whether the typed keys start with these listed ones, written in full or abbreviated.
pub spec fn starts_with_words(typed: [Text], listed: [Text]) -> Bool {
  listed.size <= typed.size and every at in 0..listed.size { may_mean(typed[at], listed[at]) }
}

pub spec fn may_mean(typed: Text, listed: Text) -> Bool {
  if candidate_keys(typed) returns keys { keys.has(listed) }
}

// A list that's taken from a map may repeat a street for each block, and only the first is kept.
pub fn Directory.new(take streets: List<Street>) -> Directory {
  // Each street keeps its own district.
  claim every street in result.streets { (old streets).has(street) }

  var directory = Directory {}, seen = Set<(List<Text>, List<Mark>, List<Text>)>()
  for street in take streets {
    row = (street.words.map(word => word.key), street.marks, street.district_keys)
    if seen.has(row) { continue }
    seen.add(row)

    directory.add_street(street)
  }

  directory
}

spec fn files(heard_as: Map<Text, List<Size>>, heard: Text, index: Int) -> Bool {
  heard_as.get(heard) is some(indexes) and any other in indexes { other == index }
}

fn file_under(edit heard_as: Map<Text, List<Size>>, hearings: [Text], index: Size) {
  claim every heard in hearings { files(heard_as, heard, index) }
  claim every heard, indexes in old heard_as {
    every other in indexes { files(heard_as, heard, other) }
  }

  claim every heard, indexes in heard_as {
    every other in indexes { other == index or files(old heard_as, heard, other) }
  }

  for heard in hearings { heard_as.get_or_insert(heard, []).push(index) }
}

pub fn Directory.add_street(edit self, take street: Street) {
  claim @streets == old @streets + [old street]

  index = @streets.size
  hearings = street.hearings()
  longest = hearings.map(heard => heard.size).max() else panic("a name is heard as it is")
  @most_sounds = max(@most_sounds, max(street.pronunciation().size, longest))
  file_under(edit @heard_as, hearings, index)
  for mark in street.marks { @marks.add(mark.key) }
  @most_words = max(@most_words, street.words.size)
  @streets.push(street)
  for form in forms_of(@streets[index], index) { @add(form) }
}

// Returns whether the list has a different street that sounds like this one.
pub fn Directory.has_sound_alike(self, street: Street) -> Bool {
  // A hearing drops one sound at most, so a huge word in a message needn't hold up the next one.
  if street.pronunciation().size > @most_sounds + 1 { return false }

  street.hearings().any(heard => {
    others = @heard_as.get(heard) else return false
    prove every other in others { other < @streets.size }
    others.any(other => not @streets[other].is_same_as(street))
  })
}

pub fn Directory.is_mistakable(self, index: Size) -> Bool {
  proved require index < @streets.size

  // No sound-alike is missed, wherever it is in the list.
  claim every other in @streets {
    if @streets[index].hearings() returns ours {
      if other.hearings() returns theirs {
        if not other.is_same_as(@streets[index]) and any heard in ours { theirs.has(heard) } {
          result
        }
      }
    }
  }

  @has_sound_alike(@streets[index])
}

fn forms_of(street: Street, index: Size) -> List<Form> {
  claim every form in result {
    form.street == index
      and form.from <= street.name_start
      and street.name_end <= form.to <= street.words.size
  }

  var forms = List<Form>()
  for from in [0, street.name_start] {
    for to in [street.words.size, street.type_end, street.name_end] {
      forms.push_unique(Form { street: index, from, to })
    }
  }

  forms
}

// Returns the node that a word leads to, adding it if it's new.
fn Directory.step(edit self, node: Size, key: Str) -> Size {
  proved require node < @nodes.size
  claim result < @nodes.size and @nodes[result].path == (old @nodes)[node].path + [key]

  if @nodes[node].next.get(key) is some(child) { return child }
  added = @nodes.size
  @nodes.push(Node { path: proof_only(@nodes[node].path + [key]) })
  @nodes[node].next[key] = added
  added
}

fn Directory.add(edit self, form: Form) {
  proved require is_form_of(@streets, form)

  var node: Size = 0
  for at in form.from..form.to {
    invariant @nodes[node].path == @streets[form.street].words[form.from..at].map(word => word.key)

    node = @step(node, @streets[form.street].words[at].key)
  }

  @nodes[node].forms.push(form)
}

// Returns the keys of the listed words that a typed word could be.
fn candidate_keys(key: Str) -> List<Text> {
  var keys: List<Text> = [lookup_key(key)]
  for meaning in vocabulary.meanings(key) { keys.push_unique(meaning.lower_ascii()) }
  if short_forms.meaning(key) is some(word) { keys.push_unique(word.lower_ascii()) }

  // The list itself may have left one of these unsettled.
  for short in ["st", "dr", "cr", "pt"] {
    if vocabulary.meanings(short).any(meaning => keys.has(meaning.lower_ascii())) {
      keys.push_unique(short)
    }
  }

  keys
}

// Returns the forms that these typed keys start with.
pub fn Directory.forms_at(self, keys: [Text]) -> List<Form> {
  claim every form in result {
    is_form_of(@streets, form) and starts_with_words(keys, keys_of(@streets, form))
  }

  claim never panics

  var forms = List<Form>(), nodes: List<Size> = [0]
  for at, key in keys {
    invariant every node in nodes { node < @nodes.size }
    invariant every node in nodes {
      @nodes[node].path.size == at and starts_with_words(keys, @nodes[node].path)
    }

    invariant every form in forms {
      is_form_of(@streets, form) and starts_with_words(keys, keys_of(@streets, form))
    }

    candidates = candidate_keys(key)
    nodes = nodes.flat_map(node => candidates.filter_map(word => @nodes[node].next.get(word)))
    if nodes.is_empty() { break }
    for node in nodes { forms.extend(@nodes[node].forms) }
  }

  forms
}

// Returns how many of the street's words the form leaves out.
pub fn Directory.omissions(self, form: Form) -> Int {
  proved require form.street < @streets.size

  @streets[form.street].words.size - form.size()
}

// Returns whether it's only a part of what's listed, with no type to show that it's a street.
pub fn Directory.is_bare(self, form: Form) -> Bool {
  proved require form.street < @streets.size

  form.to == @streets[form.street].name_end and @omissions(form) > 0
}
