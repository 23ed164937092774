import ./sample { matched, said_with }

test "a street whose St is shared is matched with the right half" {
  rows: [Text] = ["Church St", "St Johns Rd N", "St Johns Rd S"]
  expect matched(rows, "Church St Johns Rd S") == [[0], [2]]
  expect matched(rows, "Church St Johns Rd S of Elm St") == [[0], [1, 2]]
  expect matched(rows, "Church St Johns Rd W") == [[0]]
}

test "a shared St doesn't bring in a street that's only the start of the name after it" {
  rows: [Text] = ["Church St,Old Town", "St Johns Hill,Docks", "St Johns Hill,Old Town"]
  expect said_with(rows, "Church St Johns Hill Rd")
    == "Church Street, Johns Hill Road, spelled J O H N S, H I L L, district unknown"
}

test "a street whose title is shared is matched just where it would be with its own" {
  title = each("St", "Dr")
  name = each("Johns Hill", "Johns Grove", "Johns Walk", "Johns", "Johns Rd", "Johns Rd N")
  rows: [Text] = ["Church {title}", "{title} {name}"]
  for typed in [name, name.trim_suffix(" N"), name.trim_suffix(" Rd")] {
    for rest in ["", " Rd", " Ave", " Ct", " Ridge", " Loop", " S", ", fall", " Apt 4"] {
      message = "Church {title} {typed}{rest}"
      alone = matched(rows, "fall, {title} {typed}{rest}")
      expect (message, matched(rows, message)) == (message, [[0]] + alone)
    }
  }
}

test "a shared St doesn't bring in a street whose last word names a unit" {
  rows: [Text] = ["Church St", "St Johns Lot,Hill", "St Johns Lot,Docks"]
  expect said_with(rows, "Church St Johns Lot").ends_with("in Hill or Docks")
  expect said_with(rows, "Church St Johns Lot 4") == "Church S T, Johns, lot four"
}
