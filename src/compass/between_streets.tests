// Checks that a compass point between two streets goes to the one that's listed with it.
import ../announce { announce }
import ../directory { Directory }
import ../sample { directory_of, said_with }

test "a numbered street keeps its compass point after another street" {
  rows: [Text] = ["Church St,Old Town", "W 42nd St,West End", "E 42nd St,Eastfield"]
  expect said_with(rows, "Church St W 42nd St")
    == "Church Street, West forty second Street, in West End"
  expect said_with(rows, "Church St E 42nd St")
    == "Church Street, East forty second Street, in Eastfield"
}

const listed_points: [Str] = ["N", "S", "E", "W", "NE", "SW"]

table Listing | row: Str {
  whole       | "NAME,Docks"
  in_front    | "POINT NAME,Front POINT"
  behind      | "NAME POINT,Back POINT"
}

// The first street is listed in the given way, and the second with each point in front of it.
fn town(first: Str, listing: Listing, second: Str) -> Directory {
  var rows = List<Text>()
  for point in listed_points {
    rows.push(listing.row.replace("POINT", point).replace("NAME", first))
    rows.push("{point} {second},Sector {point}")
  }

  directory_of(rows)
}

test "a compass point goes to the street that's listed with it on that side, the first if both are" {
  first = each("Church St", "Oak Rd", "Broadway", "5th Ave")
  second =
    each("42nd St", "42 St", "Forty Second St", "8 Mile Rd", "Station Rd", "Willow Dr", "Strand")
  listing = each(Listing.all)

  // N Broadway is then typed with neither its point nor a type, so nothing shows that it's a
  // street.
  if first == "Broadway" and listing is :in_front { return }

  directory = town(first, listing, second)
  for point in listed_points
      + (if listing is :behind { [] } else { ["West", "e", "N.E.", "south west"] }) {
    for opening in ["", "12 ", "fall at "] {
      message = "{opening}{first} {point} {second}"
      divided = if listing is :behind {
        "{opening}{first} {point}, {second}"
      } else {
        "{opening}{first}, {point} {second}"
      }

      expect (message, announce(message, directory).text())
        == (message, announce(divided, directory).text())
    }
  }
}

test "a compass point stays with the first street if the second isn't listed with it in front" {
  rows: [Text] = ["Church St,Old Town", each("42nd St", "42nd St W", "W 42nd Ave", "W 43rd St")]
  expect said_with(rows, "Church St W 42nd St")
    .starts_with("Church Street West, forty second Street")
}

test "a street that's named by a compass letter keeps it after another street" {
  expect said_with(["Church St", "E St,Hill", "E St,Docks"], "Church St E St")
    == "Church Street, E Street, in Hill or Docks"
}

test "each street in a row keeps its own compass point" {
  rows: [Text] = [
    "Church St", "NW 7th St,Hill", "SW 7th St,Docks", "W 42nd St,West End", "E 42nd St",
  ]
  expect said_with(rows, "Church St N.W. 7th St W 42nd St")
    == "Church Street, North West seventh Street, in Hill, West forty second Street, in West End"
}

test "a first street that has that half in front still gets its districts, and the whole street's" {
  rows: [Text] = ["Oak St,Hill", "W Oak St,Docks", "W 42nd St,West End", "E 42nd St"]
  expect said_with(rows, "Oak St W 42nd St")
    == "Oak Street, spelled O A K, in Hill or Docks, West forty second Street, in West End"
}
