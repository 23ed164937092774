import ./sample { said_with, said_with_shorthand }

const town: [Str] = [
  "Main St,Northside",
  "Maine St,Harborview",
  "Church St,Old Town",
  "N Willow Dr,Northside",
  "S Willow Dr,Southside",
  "High St,Eastfield",
  "High St,West End",
  "Ft Hamilton Pkwy,Docks",
  "Martin Luther King Blvd,West End",
]

const main_st = "Main Street, spelled M A I N, in Northside"
const either_willow = "Willow Drive, spelled W I L L O W, in Northside or Southside"
const church = "number one two, Church Street"

const word_rows: [Str] = [
  "XST,cross street,word",
  "n/o,north of,word",
  "S/B,southbound,word",
  "ft,feet,word",
  "CP,chest pain,word",
  "SS,South Station,word",
  "WEC,West End Clinic,word",
  "FD,fire department,word",
  "FD OS,fire crew on scene,word",
  "OS,outside,word",
  "fire,blaze,word",
]

fn said(message: Str) -> Text { said_with_shorthand(town, word_rows, message) }

test "a word's meaning is said in its place" {
  expect said("12 Church St XST Main St") == "{church}, cross street {main_st}"
  expect said("Church St N/O Main St") == "Church Street, north of {main_st}"
  expect said("Willow Dr s/b at Church St") == "{either_willow}, southbound at Church Street"
  expect said("12 Church St cp") == "{church}, chest pain"
}

test "a word is no part of a street's name, and the number before it is no house's" {
  expect said("200 ft Main St") == "two zero zero feet {main_st}"
  expect said("12 Ft Myers Rd") == "one two feet Myers Road"
  expect said("12 CP Rd") == "one two chest pain Road"
  expect said("s/b SR 9") == "southbound State Route nine"
  expect said("XST Ave U 4") == "cross street Avenue U four"
}

test "only whole words match, though one may touch a number" {
  expect said("12 Church St CPR") == "{church}, C P R"
  expect said("loft firewall") == "loft firewall"
  expect said("200ft n/o Church St") == "two zero zero feet north of Church Street"
  expect said("CP/FD") == "chest pain slash fire department"
  expect said_with_shorthand(town, ["w/,along with,word"], "w/ wife w/o keys")
    == "along with wife W slash O keys"
}

test "case and extra spaces are ignored" {
  expect said("12 Church St {each("FD  OS", "fd os", "Fd\tOs")}") == "{church}, fire crew on scene"
  expect said("n / O Church St") == "north of Church Street"
  expect said_with_shorthand(town, ["  Fd   oS , fire  crew , Word "], "FD OS") == "fire crew"
}

test "the entry that starts first wins, and then the longer" {
  expect said("12 Church St OS FD") == "{church}, outside fire department"
  rows = ["bb cc dd,late,word", "aa,short,word", "aa bb,long,word", "cc,last,word"]
  expect said_with_shorthand(town, rows, "aa bb cc dd") == "long last D D"
}

test "a meaning is said as the file has it, and is never looked up again" {
  expect said("fire FD") == "blaze fire department"
  expect said_with_shorthand(town, ["zz,EMS Apt Rd,word"], "ZZ") == "EMS Apt Rd"
}

test "whether capitals stand out goes by what was typed" {
  expect said("CP MAN HIT BY CAR") == "chest pain man hit by car"
  expect said("cp UPS") == "chest pain U P S"
}

test "a meaning is never taken for a street, a compass point or a district" {
  expect said("Willow Dr SS") == "{either_willow}, South Station"
  expect said("12 High St WEC")
    == "number one two, High Street, spelled H I G H, in Eastfield or West End, West End Clinic"

  meaning = each("South", "S", "Southside", "Main", "Main Street", "Willow", "Drive", "apartment")
  for message in ["Willow Dr zz", "zz Willow Dr", "12 zz", "12 zz St", "12 Main zz", "zz 4/12 zz"] {
    expect said_with_shorthand(town, ["zz,{meaning},word"], message)
      == said_with_shorthand(town, ["zz,something,word"], message).replace("something", meaning)
  }
}

test "an entry goes before the program's own shorthand" {
  rows = ["hosp,hospice,word", "fl,Florida,word", "SOB,short of breath,word"]
  expect said_with_shorthand(town, rows, "SOB at hosp FL 3")
    == "short of breath at hospice Florida three"
}

test "a message that uses no entry is spoken as it is without the file" {
  message = each("", "4/12 Willow Dr s/p fall", "12 Main St Apt 4", "CPR loft n/v")
  expect said(message) == said_with(town, message)
}
