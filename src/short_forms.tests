// Streets with a word that the list or the message has shortened, as Plz is for Plaza.
import ./announce { announce }
import ./glossary_file
import ./sample { ash, directory_of, said_with, said_with_shorthand }

const common: [Text] = [
  "Oak St,Docks", "Ash St,Docks", "Ashe St,Hilltop", "High St,Docks", "High St,Old Town",
]

const written_out: [Text] = [
  "Oak Plaza,Old Town",
  "Oak Cove,Hilltop",
  "Oak Trace,Northside",
  "Ash St Extension,Old Town",
]

const shortened: [Text] = [
  "Oak Plz,Old Town",
  "Oak Cv,Hilltop",
  "Oak Trce,Northside",
  "Ash St Ext,Old Town",
]

test "a shortened last word doesn't send the crew to a shorter street's district" {
  town = common + each(written_out, shortened)
  for (message, speech) in [
    ("12 Oak Plz", "number one two, Oak Plaza, spelled O A K, P L A Z A, in Old Town"),
    ("12 Oak Plaza", "number one two, Oak Plaza, spelled O A K, P L A Z A, in Old Town"),
    ("12 Ash St Ext", "number one two, Ash Street Extension"),
    ("12 Ash St Extension", "number one two, Ash Street Extension"),
    ("High St & Ash St Ext", "High Street, spelled H I G H, in Old Town, and Ash Street Extension"),
    ("12 Oak Cv", "number one two, Oak Cove"),
    ("12 Oak Cove", "number one two, Oak Cove"),
    ("12 OAK TRCE", "number one two, Oak Trace"),
    ("12 Ash St ext 204", "number one two, {ash}, in Docks or Old Town, ext two zero four"),
    ("12 Ash St", "number one two, {ash}, in Docks"),
    ("12 Oak St", "number one two, Oak Street, spelled O A K, in Docks"),
    ("12 Ashe St Ext", "number one two, Ashe Street, spelled A S H E, in Hilltop, Ext"),
    ("12 Oak St, hit by VW", "number one two, Oak Street, spelled O A K, in Docks, hit by V W"),
  ] {
    expect said_with(town, message) == speech
  }
}

const pairs: [(Str, Str)] = [
  ("Plz", "Plaza"),
  ("Ext", "Extension"),
  ("Cv", "Cove"),
  ("Trce", "Trace"),
  ("Byp", "Bypass"),
  ("Holw", "Hollow"),
  ("Mnr", "Manor"),
  ("Vw", "View"),
  ("Lndg", "Landing"),
  ("Rdg", "Ridge"),
  ("Mdw", "Meadow"),
  ("Bnd", "Bend"),
  ("Gln", "Glen"),
  ("Hl", "Hill"),
]

// The word goes in place of the *.
const shapes: [Str] = [
  "Oak *", "Ash St *", "N Oak *", "Oak * W", "St Johns *", "5th Ave *", "Oak * Rd", "* Rd", "*",
]

// The street goes in place of the *.
const settings: [Str] = [
  "*", "12 *", "4/12 * Apt 4", "fall at *, rear", "12 * chest pain", "High St & *", "* at High St",
  "12 * NB", "12 *, Old Town", "12 * 2nd fl",
]

test "a listed street is heard the same, whichever of the list and the message shortens a word" {
  (short, long) = each(pairs)
  for shape in shapes {
    towns = [long, short, short.upper_ascii()].map(word => {
      name = if word == short.upper_ascii() { shape.upper_ascii() } else { shape }
      rows = ["Old Town", "Uptown"].map(district => "{name.replace("*", word)},{district}")
      directory_of(common + rows)
    })

    for setting in settings {
      message = setting.replace("*", shape)
      expected = announce(message.replace("*", long), towns[0]).text()
      expect (message, expected.contains("Old Town")) == (message, true)
      for town in towns {
        for word in [long, short, short.upper_ascii(), short.lower_ascii()] {
          typed = message.replace("*", word)
          expect (typed, announce(typed, town).text()) == (typed, expected)
        }
      }
    }
  }
}

test "a listed word has the capitals of its short form, however the list writes it" {
  rows: [Text] = ["Oak Plz,Docks", "Oak {each("plaza", "PLAZA")},Hill"]
  expect said_with(rows, "Oak Plz") == "Oak Plaza, spelled O A K, P L A Z A, in Docks or Hill"
}

test "a shortened word that's no part of a listed street is left alone" {
  (short, long) = each(pairs)
  rows: [Text] = ["Pine {long},Uptown", "{long} Rd,Uptown", "{long} Rd,Hilltop"]
  small = short.lower_ascii()
  for message in [
    "12 Oak {short}",
    "12 Ash St {short}",
    "12 Elm {short}",
    "MVA 2 {small} injuries",
    "hit by 2 {short.upper_ascii()}",
    "call 555 1234 {small}",
    "call 555 1234 Ext 204",
  ] {
    expect said_with(common + rows, message) == said_with(common, message)
  }
}

test "initials that open a listed name aren't taken for a short form" {
  expect said_with(["HL Smith Rd"], "12 HL Smith Rd") == "number one two, H L Smith Road"
}

test "a station's shorthand may have these words, and leaves them to a listed street" {
  town = common + written_out
  entries: [Text] = [
    "Oak Plz,Oak Plaza,street",
    "Pine Cv,Ash St Ext,street",
    "Pine Cove,Ash St Extension,street",
    "Elm Glen,Oak Cv,street",
    "plz,please,word",
  ]
  for (message, meant) in [
    ("12 Oak Plz", "12 Oak Plaza"),
    ("12 Pine Cv", "12 Ash St Extension"),
    ("12 Elm Gln", "12 Oak Cove"),
    ("12 Oak St plz hurry", "12 Oak St please hurry"),
  ] {
    expect said_with_shorthand(town, entries, message) == said_with(town, meant)
  }

  expect said_with_shorthand(town, ["Oak Plz,Ash St,street"], "") fails glossary_file.BadRow {
    line: 2,
    problem: :listed,
  }
}
