import ./sample { matched, said_with }

test "a name without its type needs a house number or a crossing" {
  rows: [Text] = ["Oak St", "School Rd"]
  expect matched(rows, each("Oak", "12 Oak", "12 Oak diabetic", "fall at 12 Oak, rear")) == [[0]]
  expect matched(rows, each("Oak & School", "Oak and School", "Oak/School")) == [[0], [1]]
  expect matched(
    rows,
    each("at school", "hit by 2 school buses", "pt 9 school trip", "12 Oak Ave", "12 Oak Hill Rd"),
  ) == []
}

test "a house with a letter shows that the name after it is a street" {
  expect said_with(["Main St,Northside", "Maine St,Docks"], "12B Main back door")
    == "number one two B, Main, spelled M A I N, in Northside, back door"
}

test "a name without its type is matched after any house that opens the message, whatever follows" {
  rows: [Text] = ["Oak St", "Seven Sisters Rd"]
  rest = each("back door", "diabetic", "rear entrance")
  for house in ["7", "12", "1200", "12B", "12b", "12-B", "4S", "7N"] {
    expect (house, matched(rows, "{house} Oak {rest}")) == (house, [[0]])
    expect (house, matched(rows, "{house} Seven Sisters {rest}")) == (house, [[1]])
  }

  // Any other number may count something, as in "pt 9 school trip".
  for opening in ["pt 9", "pt 9B", "P1", "hit by 2", "fall"] {
    expect (opening, matched(rows, "{opening} Oak {rest}")) == (opening, [])
  }
}

test "a name without its type is matched after a house anywhere, if an incident follows it" {
  expect matched(["Oak St"], "P1 {each("12", "12B")} Oak {each("chest pain", "fall")}") == [[0]]
}
