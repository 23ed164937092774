import ./sample { ash, said_with }

test "an Ext before a number gets the districts of both streets, though neither has a sound-alike" {
  town: [Text] = [each("Ash St Ext,Old Town", "Ash St Extension,Old Town"), "Ash St,Docks"]
  for rest in ["ext 204", "EXT 204", "Ext. 204", "ext204", "ext #204", "ext: 204", "ext-204"] {
    speech = said_with(town, "12 Ash St {rest}")
    expect (speech, speech.starts_with("number one two, {ash}, in Docks or Old Town, "))
      == (speech, true)
  }

  expect said_with(town[..1], "12 Ash St Ext 4")
    == "number one two, Ash Street Extension, unit four"
}

test "an Ext before a number is no street by itself, unless that's its whole listed name" {
  expect said_with(["Extension Rd,Docks", "Extension Rd,Hill"], "12 Ext 204")
    == "one two Ext two zero four"
  expect said_with(["Extension Rd,Docks", "Extension,Hill"], "12 Ext 204")
    == "number one two, Extension, spelled E X T E N S I O N, in Hill, unit two zero four"
}

test "a shared St that leaves a street and an extension gets the districts of both" {
  rows: [Text] = ["Church St", "St Johns Rd,Old Town", "Johns Rd Ext,Hill"]
  expect said_with(rows, "Church St Johns Rd Ext")
    == "Church S T, Johns Road Extension, spelled J O H N S, in Old Town or Hill"
}
