fn contents(line: Str) -> List<Content> { split(line).map(token => token.content) }

test "a line splits into words, numbers and marks" {
  expect contents("4B/012 Mary's")
    == [:number([4]), :word("B"), :mark('/'), :number([0, 1, 2]), :word("Mary's")]
  expect split("4B 12").map(token => token.is_joined) == [false, true, false]
}

test "digits of other scripts are digits" { expect contents("１٢") == [:number([1, 2])] }

test "an accent stays in its word" { expect contents("Cafe\u{301}s") == [:word("Cafe\u{301}s")] }

test "control characters and odd spaces only separate" {
  expect contents("\t1\u{0}2\u{a0}3\r") == [:number([1]), :number([2]), :number([3])]
}

test "an ordinal's ending has to fit its number, and touch it" {
  for line in ["1st", "22ND", "3rd", "11th", "112th", "40th"] {
    expect read(line).map(token => token.is_ordinal) == [true]
  }

  for line in ["12St", "11st", "1 St", "13rd"] {
    expect read(line).map(token => token.is_ordinal) == [false, false]
  }
}

test "marks that are only spelling are dropped" {
  keys = read("St. Mary's-on-Sea I-95 4-B").map(token => token.key())
  expect keys.join(" ") == "st marys on sea i 95 4 b"
  expect read("fall. 4A-12").map(token => token.key()).join(" ") == "fall . 4 a - 12"
}
