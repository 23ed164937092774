fn in_full(name: Str) -> Text {
  street = parse(name) else return "refused"
  street.words.map(word => word.full else "({word.key})").join(" ")
}

fn name_keys(name: Str) -> Text {
  street = parse(name) else return "refused"
  street.name().map(word => word.key).join(" ")
}

test "a word's place in the name settles it" {
  expect in_full("N ST. JOHN'S ST W") == "North Saint John's Street West"
  expect in_full("Dr M L King Jr Dr") == "Doctor (m) (l) King Junior Drive"
  expect in_full("Mt St Helens Ct") == "Mount Saint Helens Court"
  expect in_full("Oak St Bridge") == "Oak Street Bridge"
}

test "an abbreviation that its place doesn't settle is kept" {
  expect in_full("Pt Reyes Cr") == "(pt) Reyes (cr)"
  expect in_full("Oak St Ninians Rd") == "Oak (st) Ninians Road"
}

test "the name is what's left without the type and the compass points" {
  expect name_keys("N St Johns Rd W") == "saint johns"
  expect name_keys("E St NW") == "e"
  expect name_keys("Ave N") == "avenue n"
  expect name_keys("W Broadway") == "broadway"
  expect name_keys("North") == "north"
  expect name_keys("Fifth Ave") == name_keys("5th Ave")
}

test "a name needs a word or a number" { expect name_keys(each("", " ", "& / .")) == "refused" }

test "any text can be parsed" (name: Text) { _ = parse(name) }
