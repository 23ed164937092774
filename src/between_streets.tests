// Checks that a compass point between two streets goes to the one that's listed with it.
import ./sample { said_with }

test "a numbered street keeps its compass point after another street" {
  rows: [Str] = ["Church St,Old Town", "W 42nd St,West End", "E 42nd St,Eastfield"]
  expect said_with(rows, "Church St W 42nd St")
    == "Church Street, West forty second Street, in West End"
  expect said_with(rows, "Church St E 42nd St")
    == "Church Street, East forty second Street, in Eastfield"
}
