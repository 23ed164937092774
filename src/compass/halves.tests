import ../sample { matched, said_with }

test "a compass point may be left out, but not changed" {
  rows: [Text] = ["N Oak St", "S Oak St"]
  expect matched(rows, "Oak St") == [[0, 1]]
  expect matched(rows, each("S Oak St", "Oak St S")) == [[1]]
  expect matched(rows, "W Oak St") == []
}

test "the w of w/ doesn't choose the west half of a street" {
  expect matched(["Oak St E", "Oak St W"], each("Oak St w/ fall", "Oak St W/fall")) == [[0, 1]]
}

test "each half of a street has its own district" {
  rows: [Text] = ["N Oak St,Hill", "S Oak St,Docks"]
  expect said_with(rows, "S Oak St") == "South Oak Street, spelled O A K, in Docks"
  expect said_with(rows, "Oak St") == "Oak Street, spelled O A K, in Hill or Docks"
}

test "a compass point chooses its half from either side, even if the whole street is listed too" {
  rows: [Text] = ["Oak St,Hill", "N Oak St,Docks", "E Oak St,Uptown"]
  expect said_with(rows, "Oak St N") == "Oak Street North, spelled O A K, in Docks"
  expect said_with(rows, "Oak St E") == "Oak Street East, spelled O A K, in Uptown"
  expect said_with(rows, "Oak St") == "Oak Street, spelled O A K, in Hill"
}

test "a compass point that's typed in two parts is neither of them" {
  rows: [Text] = ["N Oak St,Hill", "W Oak St,Docks", "NW Oak St,Uptown"]
  expect said_with(rows, "Oak St N.W.") == "Oak Street North West, spelled O A K, in Uptown"
  expect said_with(rows, "North West Oak St") == "North West Oak Street, spelled O A K, in Uptown"
  expect said_with(rows, "S.W. Oak St") == "South West Oak Street, spelled O A K, district unknown"
}

test "the whole street doesn't hide a half whose compass point may have been typed" {
  rows: [Text] = ["Oak St,Hill", "N Oak St,Docks"]
  expect said_with(rows, "12 Oak St N chest pain")
    == "number one two, Oak Street, spelled O A K, in Hill or Docks, N chest pain"
  expect said_with(rows, "P1/N Oak St")
    == "P one slash N Oak Street, spelled O A K, in Hill or Docks"
  expect said_with(rows, "Oak St n/v") == "Oak Street, spelled O A K, in Hill, N slash V"
}
