// Checks the ways round the limits that README.md gives. The wrong answers themselves aren't
// pinned.
import ./sample { ash, high, main_st, said_with, said_with_shorthand, split_town }

test "a street with and in its name is found both ways if it's listed both ways" {
  rows: [Text] = ["Lewis and Clark Rd,Hill", "Lewis & Clark Rd,Hill", "Clark Rd", "Clarke Rd"]
  expect said_with(rows, "12 Lewis {each("&", "and")} Clark Rd")
    == "number one two, Lewis and Clark Road"
}

test "E St isn't East St if its half is typed" {
  expect said_with(["E St SE,Hill", "E St NW,Docks", "East St,Uptown"], "12 E St SE")
    == "number one two, E Street Southeast, in Hill"
}

test "a comma keeps a compass point with its street, or away from it" {
  expect said_with(["5th St NW,Hill", "5th St N,Docks"], "12 5th St NW, fall")
    == "number one two, on fifth Street Northwest, in Hill, fall"
  expect said_with(["Shore Dr,Docks", "N Shore Dr,Hill"], "12 Shore Dr N, gate code 1234")
    .contains("Shore Drive North, spelled S H O R E, in Hill, gate")
  expect said_with(["Ash St,Docks", "Ash St W,Hill"], "Ash St{each(", w/", " with")} nosebleed")
    == "{ash}, in Docks, with nosebleed"
  expect said_with(split_town, "Door S, Willow Dr").ends_with("in Northside or Southside")
  expect said_with(split_town, "Willow Dr S, chest pain").ends_with("in Southside, chest pain")
}

test "a comma keeps other words and numbers out of an address" {
  expect said_with(split_town, "2 dogs, Main St") == "two dogs, {main_st}"
  expect said_with(split_town, "12 Elm St, 80, fall")
    == "number one two, Elm Street, eight zero, fall"
  expect said_with(["High St,Upper", "High St,Lower"], "High St, chest pain, upper")
    == "{high}, in Upper or Lower, chest pain, upper"
}

test "another name can be kept from a St before it, and from a plain word" {
  rows: [Text] = ["Johns Rd,Docks", "St Johns Rd,Old Town"]
  entries: [Text] = ["Tanner Ln,Johns Rd,street", "Quarry Rd,Johns Rd,street"]
  expect said_with_shorthand(rows, entries, "Elm St, Tanner Ln")
    == "Elm Street, Johns Road, spelled J O H N S, in Docks"
  expect said_with_shorthand(rows, entries, "2 workers at the quarry")
    == "two workers at the quarry"
}

test "clinical letters stay letters if they're spaced, or taught in a phrase" {
  expect said_with([], "A V fistula") == "A V fistula"
  expect said_with([], "12 lead shows S T elevation") == "one two lead shows S T elevation"
  expect said_with_shorthand([], ["AV fistula,A V fistula,word"], "AV fistula") == "A V fistula"
}
