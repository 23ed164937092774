import ./sample { said_with }

fn said(message: Str) -> Text { said_with(["Main St,Northside", "Maine St,Docks"], message) }

test "FL is a floor before a number of up to four digits, and letters before a longer one" {
  opening = each("", "12 Main St ", "12 Oak Rd, Miami, ", "12 Oak Rd Apt 4 Miami ", "fall 12 Main ")
  for typed in ["FL ", "fl ", "Fl. ", "FL", "FL-", "FL #"] {
    for size in 1..=9 {
      for rest in ["", "-1234", ", fall"] {
        message = "{opening}{typed}{"033101234"[..size]}{rest}"
        speech = said(message)
        expect (message, speech.contains("floor"), speech.contains("F L"))
          == (message, size < 5, size >= 5)
        expect (message, speech.starts_with(said(opening))) == (message, true)
      }
    }
  }
}

test "a floor that was plainly typed stays one before a long number" {
  expect said("2nd FL 12345 Oak Rd") == "second floor, number one two three four five, Oak Road"
  expect said("2nd FL 33101") == "second floor, three three one zero one"
  expect said("{each("flr", "floor")} 12345") == "floor one two three four five"
}
