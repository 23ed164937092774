import ./sample { directory_of }

// Names with the same letter sound alike. These were grouped by ear, and not by the code.
table Name | typed: Str | group: Char {
  main     | "Main"     | 'a'
  maine    | "Maine"    | 'a'
  mayne    | "MAYNE"    | 'a'
  beach    | "Beach"    | 'b'
  beech    | "Beech"    | 'b'
  oak      | "Oak"      | 'c'
  oaks     | "Oaks"     | 'c'
  willow   | "Willow"   | 'd'
}

data Row { name: Name, is_avenue: Bool, is_north: Bool, is_in_docks: Bool }

fn Row.text(self) -> Text {
  name = "{if @is_north { "N " } else { "" }}{@name.typed} {if @is_avenue { "Ave" } else { "St" }}"
  "{name},{if @is_in_docks { "Docks" } else { "Hill" }}"
}

test "a street is mistakable just when a different one sounds like it" (rows: List<Row>) {
  texts = rows.map(row => row.text())
  directory = directory_of(texts)
  var distinct = List<Row>()
  for row in rows { distinct.push_unique(row) }

  expect directory.streets.size == distinct.size
  for index, row in distinct {
    expect directory.is_mistakable(index) == distinct.any(other => {
      other.name.group == row.name.group and Row { ..other, is_north: row.is_north } != row
    })
  }
}

fn are_both_mistakable(first: Str, second: Str) -> Bool {
  directory = directory_of([first, second])
  directory.streets.size == 2 and directory.is_mistakable(0) and directory.is_mistakable(1)
}

test "two streets could be mistaken if their names are the same, wherever each has its type" {
  name = each("Oak", "Kings", "Broad", "Willow")
  for word in "Way Lane Grove Court Place Gardens Row Walk Loop Mews Run".words() {
    typed = "{name} {word}"
    joined = "{name}{word.lower_ascii()}"
    for other in [joined, "{joined} Rd", "{typed} Rd", "{name} St"] {
      expect (typed, other, are_both_mistakable(typed, other)) == (typed, other, true)
    }

    expect not are_both_mistakable(typed, "Magnolia {word}")
  }

  letter = each("A", "J", "N", "5")
  expect are_both_mistakable("Ave {letter}", "{letter} St")
}
