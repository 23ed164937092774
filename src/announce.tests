fn said(message: Str) -> Text { announce(message).text() }

test "each digit gets a word of its own" {
  expect said("1050 Broadway") == "one zero five zero Broadway"
  expect said("007") == "zero zero seven"
  expect said("9".repeat(30)) == "nine ".repeat(30).trim()
}

test "a word stands between any two numbers" {
  expect said("12 4") == "one two, then four"
  expect said("12, 4") == "one two, then four"
  expect said("12 and 4") == "one two and four"
}

test "a letter, or a word that sounds like a digit, doesn't keep two numbers apart" {
  expect said("4A12") == "four A, then one two"
  expect said("12 for 4") == "one two for, then four"
  expect said("four 12 nine one") == "four, then one two, then nine one"
}

test "pauses never double up, open a message or close it" {
  expect said(", side door,, rear,") == "side door, rear"
  expect said("") == ""
}
