import ./sample { matched, said_with }

test "the list settles what context alone can't" {
  expect said_with(["Oak St"], "Oak St Johns Rd") == "Oak Street, Johns Road"
  expect said_with(["Saint Johns Road"], "fall St Johns Rd") == "fall Saint Johns Road"
  expect said_with(["Oak Creek"], "OAK CR") == "Oak Creek"
  expect said_with(["Point Reyes Rd"], "Pt. Reyes Rd") == "Point Reyes Road"
  expect said_with(["North St"], "12 N St") == "number one two, North Street"
  expect said_with(["Pacific Hwy"], "9 Pacific Hwy 4") == "number nine, Pacific Highway, four"
  expect said_with(["Hwy 9"], "4 Hwy 9") == "number four, Highway nine"
}

test "what the list leaves open is read letter by letter" {
  expect said_with(["Oak St", "St Johns Rd"], "Oak St Johns Rd") == "Oak S T, Johns Road"
  expect said_with(["Church St"], "Church St Marys Hosp") == "Church S T, Marys Hospital"
  expect said_with(["Oak Creek", "Oak Cres"], "Oak Cr") == "Oak C R"
  expect said_with(["North St", "N St"], "N St") == "N Street"
  expect said_with(["Oak St"], "12 E Oak St") == "number one two, E Oak Street"
  expect said_with(["E Oak St"], "12 E Oak St") == "number one two, East Oak Street"
}

test "spelling doesn't hide a street" {
  expect matched(["St Mary's Rd"], each("saint marys road", "ST. MARY’S RD.")) == [[0]]
  expect matched(["Côte-Verte Ave"], "Cote Verte Av") == [[0]]
  expect matched(["Fifth Ave"], each("5th Ave", "W 5 Ave")) == [[0]]
  expect matched(["Oak Cr"], "Oak Crescent") == [[0]]
}

test "a part of a longer name isn't matched" {
  rows: [Text] = ["Hill Rd", "Johns Rd", "Oak Grove", "5th St"]
  expect matched(
    rows,
    each("Old Hill Rd", "12 Spring Hill Rd", "St Johns Rd", "Oak Grove Rd", "5 St Marys Rd"),
  ) == []
  expect matched(rows, each("smoke Hill Rd", "2 cars Hill Rd", "Elm St Hill Rd")) == [[0]]
}

test "a house number isn't taken for a numbered street" {
  expect matched(["Second Creek Rd", "Creek Rd"], "2 Creek Rd") == [[1]]
  expect matched(["First St", "St Johns Rd"], "1 St Johns Rd") == [[1]]
  expect matched(["12th Ave", "Ave C"], "12 Ave C") == [[1]]
  expect matched(["12th Ave", "Ave N"], each("40 12 Ave N", "12 Ave")) == [[0]]
}

test "an avenue's letter isn't taken for a unit, an Interstate or with" {
  expect said_with(["Ave U"], "9 Ave U 4") == "number nine, Avenue U, unit four"
  expect said_with(["Ave I"], "Ave I 2 pts") == "Avenue I, two P T S"
  expect matched(["Ave W", "Elm St"], "Ave W/Elm St") == [[0], [1]]
  expect said_with(["Ave U"], "9 Oak Ave U 4") == "number nine, Oak Avenue, unit four"
}

test "a name isn't matched before the word that ends a longer one" {
  rows: [Text] = ["Broadway", "Oak St", "Grove St"]
  expect matched(rows, each("12 Broadway Ct", "12 Oak Ridge", "12 OAK LOOP")) == []
  expect matched(rows, "Pine Grove & Oak St") == [[1]]
  expect matched(rows, each("12 Broadway close to school", "Broadway lane blocked")) == [[0]]
  expect matched(rows, each("BROADWAY WALK IN", "12 broadway run over")) == [[0]]
  expect matched(["Park Ave", "Oak St"], "RESPOND PARK & OAK ST") == [[0], [1]]
  expect matched(rows, "Broadway Grove St") == [[0], [2]]
  expect matched(["Oak Ct", "Ave C"], each("12 OAK CT WALK IN", "ave c park gate")).size == 1
}
