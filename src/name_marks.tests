import ./sample { said_with }

const town: [Str] = [
  "Gen. Lee Ave,Fort Hill",
  "Lee Ave,Docks",
  "Leigh Ave,Old Town",
  "High St,Docks",
  "High St,Fort Hill",
  "Martin Luther King, Jr. Blvd,Docks",
  "Martin Luther King, Jr. Blvd,Old Town",
  "Wilkes - Barre Blvd,Docks",
  "Wilkes - Barre Blvd,Old Town",
  "Capt Cook Dr,Fort Hill",
  "Cook Dr,Docks",
  "Cook Ct,Old Town",
  "Park Hill Rd,Fort Hill",
  "Hill Rd,Docks",
  "Hill St,Old Town",
]

fn said(message: Str) -> Text { said_with(town, message) }

test "a mark in a name doesn't hide the street" {
  expect said("12 Gen{each(".", "")} Lee Ave") == "number one two, Gen Lee Avenue"
  expect said("Gen. Lee Ave & High St")
    == "Gen Lee Avenue and High Street, spelled H I G H, in Fort Hill"
  expect said("12 Martin Luther King{each(", Jr.", " Jr")} Blvd")
    == "number one two, Martin Luther King Junior Boulevard, spelled M A R T I N, L U T H E R, "
      + "K I N G, J U N I O R, in Docks or Old Town"
  expect said("12 Wilkes - Barre Blvd")
    == "number one two, Wilkes Barre Boulevard, spelled W I L K E S, B A R R E, in Docks or Old Town"
  expect said("12 Capt{each(".", "")} Cook Dr") == "number one two, Capt Cook Drive"
  expect said("12 Lee Ave") == "number one two, Lee Avenue, spelled L E E, in Docks"
  expect said("fall in park. Hill Rd") == "fall in park, Hill Road, spelled H I L L, in Docks"
}
