import ./sample { said_with }

const town: [Text] = [
  "Main St,Northside", "Maine Ave,Docks", "Oak St,Docks", "High St,Eastfield", "High St,West End",
]

test "a street that sounds like another is spelled out, and followed by its district" {
  expect said_with(town, "12 Main St Apt 4")
    == "number one two, Main Street, spelled M A I N, in Northside, apartment four"
  expect said_with(town, "MAINE AVE & OAK ST")
    == "Maine Avenue, spelled M A I N E, in Docks, and Oak Street"
  expect said_with(town, "9 Maine") == "number nine, Maine, spelled M A I N E, in Docks"
}

test "a street that sounds like no other is only said" {
  expect said_with(town, "Oak St") == "Oak Street"
  expect said_with(["Oak St,Docks", "OAK STREET,DOCKS", "N Oak St,Docks"], "Oak St") == "Oak Street"
}

test "the same name with another type could be mistaken" {
  expect said_with(["Oak St,Docks", "Oak Ave,Hill"], "Oak Ave")
    == "Oak Avenue, spelled O A K, in Hill"
}

test "a street in several districts gets them all, unless one was typed" {
  expect said_with(town, "High St") == "High Street, spelled H I G H, in Eastfield or West End"
  expect said_with(town, "High St, West End") == "High Street, spelled H I G H, West End"
  expect said_with(town, "High St Eastfield Rd")
    == "High Street, spelled H I G H, in Eastfield or West End, Eastfield Road"
}

test "titles, letters and numbers aren't spelled" {
  rows: [Text] = [
    "St Anne's Rd,Hill", "St Anns Rd,Docks", "B St,Hill", "D St,Docks", "4th St,Hill",
    "Forth St,Docks",
  ]
  expect said_with(rows, "St Annes Rd") == "Saint Annes Road, spelled A N N E S, in Hill"
  expect said_with(rows, "B St") == "B Street, in Hill"
  expect said_with(rows, "12 4th St") == "number one two, on fourth Street, in Hill"
}

test "each word of a name is spelled, and each word of a district is said" {
  rows: [Text] = ["Pine Hurst Rd,Hill & Dale", "Pinehurst Rd,Docks"]
  expect said_with(rows, "Pine Hurst Rd")
    == "Pine Hurst Road, spelled P I N E, H U R S T, in Hill and Dale"
}

test "an unlisted street that sounds like a listed one is spelled, and gets no district" {
  expect said_with(town, "7 Mayne St")
    == "number seven, Mayne Street, spelled M A Y N E, district unknown"
  expect said_with(town, "smoke Oak Rd NB")
    == "smoke Oak Road northbound, spelled O A K, district unknown"
  expect said_with(town, "Old Main St") == "Old Main Street, spelled M A I N, district unknown"
  expect said_with(town, "Willow Rd") == "Willow Road"
}

test "an unlisted street may be a sound longer than any that's listed" {
  expect said_with(["Oak St"], "Oaks Rd") == "Oaks Road, spelled O A K S, district unknown"
}

test "Twenty First St isn't First St" {
  rows: [Text] = ["1st St,Docks", "1st Ave,Uptown", "21st St,Hill", "21st Ave,Uptown"]
  expect said_with(rows, "Twenty First St") == "Twenty First Street, in Hill"
  expect said_with(rows, "12 twenty-first st") == "number one two, on twenty first Street, in Hill"
}

test "a street could be mistaken whichever part of it is taken for its type" {
  expect said_with(["Kings Way,Hill", "Kingsway,Docks"], "Kingsway")
    == "Kingsway, spelled K I N G S W A Y, in Docks"
  expect said_with(["Oak St,Hill", "Oak Row,Docks"], "Oak St")
    == "Oak Street, spelled O A K, in Hill"
  expect said_with(["Ave B,Hill", "B St,Docks"], "Ave B") == "Avenue B, in Hill"
}
