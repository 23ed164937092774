// Streets with a word that the list or the message has shortened, as Plz is for Plaza.
import ./sample { said_with }

const common: [Str] = [
  "Oak St,Docks", "Ash St,Docks", "Ashe St,Hilltop", "High St,Docks", "High St,Old Town",
]

const written_out: [Str] = [
  "Oak Plaza,Old Town",
  "Oak Cove,Hilltop",
  "Oak Trace,Northside",
  "Ash St Extension,Old Town",
]

const shortened: [Str] = [
  "Oak Plz,Old Town",
  "Oak Cv,Hilltop",
  "Oak Trce,Northside",
  "Ash St Ext,Old Town",
]

const ash = "Ash Street, spelled A S H"

test "a shortened last word doesn't send the crew to a shorter street's district" {
  town = common + each(written_out, shortened)
  for (message, speech) in [
    ("12 Oak Plz", "number one two, Oak Plaza, spelled O A K, P L A Z A, in Old Town"),
    ("12 Oak Plaza", "number one two, Oak Plaza, spelled O A K, P L A Z A, in Old Town"),
    ("12 Ash St Ext", "number one two, Ash Street Extension"),
    ("12 Ash St Extension", "number one two, Ash Street Extension"),
    ("High St & Ash St Ext", "High Street, spelled H I G H, in Old Town, and Ash Street Extension"),
    ("12 Oak Cv", "number one two, Oak Cove"),
    ("12 Oak Cove", "number one two, Oak Cove"),
    ("12 OAK TRCE", "number one two, Oak Trace"),
    ("12 Ash St ext 204", "number one two, {ash}, in Docks or Old Town, ext two zero four"),
    ("12 Ash St", "number one two, {ash}, in Docks"),
    ("12 Oak St", "number one two, Oak Street, spelled O A K, in Docks"),
    ("12 Ashe St Ext", "number one two, Ashe Street, spelled A S H E, in Hilltop, Ext"),
    ("12 Oak St, hit by VW", "number one two, Oak Street, spelled O A K, in Docks, hit by V W"),
  ] {
    expect said_with(town, message) == speech
  }
}
