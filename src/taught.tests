import ./sample { either_ash, either_willow, main_st, said_with, said_with_shorthand }

const town: [Text] = [
  "Main St,Northside",
  "Maine St,Harborview",
  "Church St,Old Town",
  "N Willow Dr,Northside",
  "S Willow Dr,Southside",
  "High St,Eastfield",
  "High St,West End",
  "Ft Hamilton Pkwy,Docks",
  "Martin Luther King Blvd,West End",
]

const church = "number one two, Church Street"

const word_rows: [Text] = [
  "XST,cross street,word",
  "n/o,north of,word",
  "S/B,southbound,word",
  "ft,feet,word",
  "CP,chest pain,word",
  "SS,South Station,word",
  "WEC,West End Clinic,word",
  "FD,fire department,word",
  "FD OS,fire crew on scene,word",
  "OS,outside,word",
  "fire,blaze,word",
]

fn said(message: Str) -> Text { said_with_shorthand(town, word_rows, message) }

test "a word's meaning is said in its place" {
  expect said("12 Church St XST Main St") == "{church}, cross street {main_st}"
  expect said("Church St N/O Main St") == "Church Street, north of {main_st}"
  expect said("Willow Dr s/b at Church St") == "{either_willow}, southbound at Church Street"
  expect said("12 Church St cp") == "{church}, chest pain"
}

test "a word is no part of a street's name, and the number before it is no house's" {
  expect said("200 ft Main St") == "two zero zero feet {main_st}"
  expect said("12 Ft Myers Rd") == "one two feet Myers Road"
  expect said("12 CP Rd") == "one two chest pain Road"
  expect said("s/b SR 9") == "southbound State Route nine"
  expect said("XST Ave U 4") == "cross street Avenue U four"
}

test "only whole words match, though one may touch a number" {
  expect said("12 Church St CPR") == "{church}, C P R"
  expect said("loft firewall") == "loft firewall"
  expect said("200ft n/o Church St") == "two zero zero feet north of Church Street"
  expect said("CP/FD") == "chest pain slash fire department"
  expect said_with_shorthand(town, ["w/,along with,word"], "w/ wife w/o keys")
    == "along with wife W slash O keys"
}

test "case and extra spaces are ignored" {
  expect said("12 Church St {each("FD  OS", "fd os", "Fd\tOs")}") == "{church}, fire crew on scene"
  expect said("n / O Church St") == "north of Church Street"
  expect said_with_shorthand(town, ["  Fd   oS , fire  crew , Word "], "FD OS") == "fire crew"
}

test "the entry that starts first wins, and then the longer" {
  expect said("12 Church St OS FD") == "{church}, outside fire department"
  rows: [Text] = ["bb cc dd,late,word", "aa,short,word", "aa bb,long,word", "cc,last,word"]
  expect said_with_shorthand(town, rows, "aa bb cc dd") == "long last D D"
}

test "a meaning is said as the file has it, and is never looked up again" {
  expect said("fire FD") == "blaze fire department"
  expect said_with_shorthand(town, ["zz,EMS Apt Rd,word"], "ZZ") == "EMS Apt Rd"
}

test "whether capitals stand out goes by what was typed" {
  expect said("CP MAN HIT BY CAR") == "chest pain man hit by car"
  expect said("cp UPS") == "chest pain U P S"
}

test "a meaning is never taken for a street, a compass point or a district" {
  expect said("Willow Dr SS") == "{either_willow}, South Station"
  expect said("12 High St WEC")
    == "number one two, High Street, spelled H I G H, in Eastfield or West End, West End Clinic"

  meaning = each("South", "S", "Southside", "Main", "Main Street", "Willow", "Drive", "apartment")
  for message in ["Willow Dr zz", "zz Willow Dr", "12 zz", "12 zz St", "12 Main zz", "zz 4/12 zz"] {
    expect said_with_shorthand(town, ["zz,{meaning},word"], message)
      == said_with_shorthand(town, ["zz,something,word"], message).replace("something", meaning)
  }
}

test "an entry goes before the program's own shorthand" {
  rows: [Text] = ["hosp,hospice,word", "fl,Florida,word", "SOB,short of breath,word"]
  expect said_with_shorthand(town, rows, "SOB at hosp FL 3")
    == "short of breath at hospice Florida three"
}

test "a message that uses no entry is spoken as it is without the file" {
  message = each("", "4/12 Willow Dr s/p fall", "12 Main St Apt 4", "CPR loft n/v")
  expect said(message) == said_with(town, message)
}

test "an entry takes no word from a listed street" {
  fort = "Fort Hamilton Parkway"
  expect said("12 Ft Hamilton Pkwy") == "number one two, {fort}"
  expect said("200 ft n/o Ft Hamilton Pkwy") == "two zero zero feet north of {fort}"
  expect said("12 CP Ft Hamilton Pkwy") == "one two chest pain {fort}"
  expect said("2 dogs Ft Hamilton Pkwy") == said_with(town, "2 dogs Ft Hamilton Pkwy")

  rows: [Text] = ["at church,at mass,word", "at,by,word", "King,royalty,word", "St CP,pain,word"]
  expect said_with_shorthand(town, rows, "at Church St CP") == "by Church Street, C P"
  expect said_with_shorthand(town, rows, "at church") == "at mass"
  expect said_with_shorthand(town, rows, "King Martin Luther King Blvd")
    == "royalty Martin Luther King Boulevard"
}

test "a name without its type only keeps its words where it's taken for a street" {
  expect said("12 Ft Hamilton") == "number one two, Fort Hamilton"
  expect said("fall 12 Ft Hamilton XST Main St")
    == "fall, number one two, Fort Hamilton, cross street {main_st}"

  rows = town + ["Os Rd,Docks"]
  expect said_with_shorthand(rows, word_rows, "12 Os") == "number one two, Os"
  expect said_with_shorthand(rows, word_rows, "12 Church St OS") == "{church}, outside"
  expect said_with_shorthand(rows, word_rows, "fall 12 Ft Hamilton OS")
    == "fall, number one two, Fort Hamilton, outside"
}

test "a street that's listed but isn't meant doesn't change which entry wins" {
  rows = town + ["{each("OS", "FD")} Rd,Docks"]
  expect said_with_shorthand(rows, word_rows, "12 Church St FD OS")
    == "{church}, fire crew on scene"
}

test "a letter of an entry isn't taken for a listed street's" {
  rows = town + ["O St,Docks", "St Johns Rd,Docks", "Ash St N,Uptown", "Ash St S,Downtown"]
  entries: [Text] = ["n/o,north of,word", "S B,southbound,word"]
  expect said_with_shorthand(rows, entries, "Ash St N/O St Johns Rd")
    == "{either_ash}, north of Saint Johns Road"
  expect said_with_shorthand(rows, entries, "Ash St S B") == "{either_ash}, southbound"
}

const halved_town: [Text] = [
  "N Willow Dr,Northside",
  "S Willow Dr,Southside",
  "Ash St S,Uptown",
  "Ash St W,Downtown",
  "Elm St,Docks",
  "S Elm St,Harbor",
  "Elm Rd,Docks",
]

fn districts_in(speech: Str) -> List<Str> {
  ["Northside", "Southside", "Uptown", "Downtown", "Docks", "Harbor"].filter(
    district => speech.contains(district)
  )
}

test "a letter before a taught word may belong to it, as it may to any word" {
  expect said_with_shorthand(town, ["ent,entrance,word"], "Willow Dr S ent")
    == "{either_willow}, S entrance"
  expect said("Willow Dr S n/o Church St")
    == "Willow Drive South, spelled W I L L O W, in Southside, north of Church Street"
  expect said("Church St {each("w", "W")} CP") == "Church Street, W chest pain"
  expect said_with_shorthand(halved_town, word_rows, "Ash St w CP")
    == "Ash Street, spelled A S H, in Uptown or Downtown, W chest pain"
  expect said_with_shorthand(halved_town, word_rows, "Ash St W XST")
    == "Ash Street West, spelled A S H, in Downtown, cross street"
}

test "teaching a word doesn't change whether the letter that goes with it chooses a half" {
  for (typed, message) in [
    ("sob", "ASH ST W SOB"),
    ("chest pain", "ASH ST W CHEST PAIN"),
    ("side", "Willow Dr S side"),
    ("side door", "Ash St S side door"),
    ("shldr", "Willow Dr S shldr"),
    ("nr", "Willow Dr S nr Church St"),
    ("c/o", "Willow Dr S c/o pain"),
    ("c/o", "WILLOW DR W C/O PAIN"),
    ("gate", "Ash St S gate"),
    ("tower", "Tower N Willow Dr"),
    ("main gate", "main gate N Willow Dr"),
    ("blk", "blk N Willow Dr"),
    ("blk", "100 blk N Willow Dr"),
    ("v", "Willow Dr n, v"),
    ("v", "v & n Willow Dr"),
    ("p", "Willow Dr s/p"),
    ("o", "o/s Willow Dr"),
    ("sx", "Willow Dr s/sx"),
    ("sx", "Elm St s/sx"),
  ] {
    speech = said_with_shorthand(halved_town, ["{typed},something,word"], message)
    expect (message, speech.contains("something"), districts_in(speech))
      == (message, true, districts_in(said_with(halved_town, message)))
  }
}

test "a word for a crossing still shows one when it's taught" {
  expect said_with_shorthand(town, ["x,crossing,word"], "Main x High")
    == "Main, spelled M A I N, in Northside, crossing High, spelled H I G H, in Eastfield or West End"
}

const number_rows: [Text] = [
  "Spc,space,unit",
  "mobile home,mobile home,unit",
  "Cat,category,label",
  "MM,mile marker,label",
  "BP,blood pressure,label",
]

fn said_with_numbers(message: Str) -> Text { said_with_shorthand(town, number_rows, message) }

test "a unit names the number or the letter after it" {
  expect said_with_numbers("12 Church St {each("Spc 44", "Spc. 44", "spc-44", "Spc #44")}")
    == "{church}, space four four"
  expect said_with_numbers("spc44/12 Church St") == "space four four, {church}"
  expect said_with_numbers("12 Church St Spc B") == "{church}, space B"
  expect said_with_numbers("fall mobile home 4 12 Church St") == "fall, mobile home four, {church}"
}

test "a unit with no number is no part of a street's name" {
  expect said_with_numbers("12 Spc Main St") == "one two space {main_st}"
}

test "a label's number is neither a house's nor a unit's" {
  expect said_with_numbers("Cat 2 Main St") == "category two, {main_st}"
  expect said_with_numbers("CAT 1 12 Church St") == "category one, {church}"
  expect said_with_numbers("cat1/12 Church St") == "category one, {church}"
  expect said_with_numbers("I-95 NB MM 42.5")
    == "Interstate nine five northbound, mile marker four two point five"
  expect said_with_numbers("BP 120/80 Church St")
    == "blood pressure one two zero slash eight zero, Church Street"
}

test "a label only applies straight before a number" {
  expect said_with_numbers("cat bite 12 Church St") == "cat bite, {church}"
  message = each("Cat", "cat, 12 Church St", "cat 42nd St", "Cat #2", "12 Cat Rd")
  expect said_with_numbers(message) == said_with(town, message)
  expect said_with_shorthand(town, ["big,large,word", "big cat,lion,label"], "big cat, big cat 2")
    == "large cat, lion two"
}

const befores: [Str] = [
  "", "fall ", "12 Church St ", "Willow Dr S ", "Willow Dr S/", "4", "4/", "top ",
  "High St Eastfield ", "12 Oak Rd, ", "2nd ", "Hwy 9 N ",
]

const afters: [Str] = [
  "", " Main St", "/12 Church St", " / 12 Church St", " 12 Willow Dr", " N Willow Dr", "-6",
  " Oak Rd",
]

test "a unit is treated just as Apt is" {
  number = each(
    " 4",
    "4",
    ". 4",
    "-4",
    ".4",
    " #4",
    " No. 4",
    " 4B",
    " B",
    "-B",
    " B12",
    " N",
    " NE,",
    " a,",
    ",",
  )
  for before in befores {
    for after in afters {
      expect (
        before,
        after,
        said_with_shorthand(town, ["Spc,apartment,unit"], "{before}Spc{number}{after}"),
      ) == (before, after, said_with(town, "{before}Apt{number}{after}"))
    }
  }
}

test "a label is treated just as priority is" {
  number = each(" 2", "2", " 2B", " 2.5", " 1 1/2")
  for before in befores {
    for after in afters {
      expect (
        before,
        after,
        said_with_shorthand(town, ["cat,priority,label"], "{before}cat{number}{after}"),
      ) == (before, after, said_with(town, "{before}priority{number}{after}"))
    }
  }
}

fn said_for(meaning: Str, message: Str) -> Text {
  said_with_shorthand(town, ["zz,\"{meaning}\",word"], message)
}

test "a meaning keeps its marks and its pauses, on one line" {
  meaning =
    each("one-way street", "the E.R.", "no one's home", "fall, no injury", "drop-off & pick-up")
  expect said_for(meaning, "Church St zz") == "Church Street, {meaning}"
  expect said_for("chest\r\n\u{1b}pain\u{2028}now", "zz") == "chest pain now"
}

test "a meaning never lets two numbers run together" {
  expect said_for("to", "4 zz 6") == "four, to, then six"
  expect said_for("E R", "4 zz 6") == "four E R, then six"
  expect said_for("E.R.", "4 zz 6") == "four, then E.R. six"
  expect said_for("ward one", "4 zz 6") == "four ward one, then six"
  expect said_for("one-way", "4 zz 6") == "four, then one-way six"
  expect said_for("twenty-one", "4 zz 6") == "four, then twenty one, then six"
  expect said_for("ward (two)", "4 zz 6") == "four ward two, then six"
}

test "a meaning that's only letters stays with the number that it was typed against" {
  expect said_for("E R", "4 zz6") == "four, then E R six"
  expect said_for("E R", "4zz 6") == "four E R, then six"
  expect said_for("room", "4 zz6") == "four room six"
}
