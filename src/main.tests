// These tests run the real main on a simulated machine.
import server/scenarios { CommandResult, becomes_true, run_command, start_command, write_file }

fn with_tool(scene: fn()) {
  files = [
    ("streets.csv", "street,district\nMain St,Northside\nMaine St,Docks\n"),
    ("short.csv", "street,district\nMain St\n"),
    ("blank.csv", "street,district\nMain St,\n"),
    ("empty.csv", "street,district\n"),
    ("taught.csv", "typed,said,kind\nCP,chest pain,word\n"),
    ("kind.csv", "typed,said,kind\nCP,chest pain,word\nXST,cross street,phrase\n"),
    ("cells.csv", "typed,said,kind\nCP,chest pain\n"),
  ]
  scenarios.run(main, autostart: false, files: files.map(x => (x.0, x.1.bytes)), scene)
}

test "each line in gives one line out" with scenarios {
  with_tool(() => {
    expect run_command("streets.csv", input: "12\r\n\n4")
      == CommandResult { stdout: "one two\n\nfour\n" }
    expect run_command("streets.csv", input: "") == CommandResult {}
  })
}

test "each message goes out without waiting for the next" with scenarios {
  with_tool(() => {
    process = start_command("streets.csv")
    process.type_text("1\n")
    expect becomes_true(1s, () => process.stdout() == "one\n")
    process.type_text("2\n3")
    expect becomes_true(1s, () => process.stdout() == "one\ntwo\n")
    process.type_text("4\n")
    process.close_input()
    expect process.wait_for_exit(1s) == 0
    expect process.stdout() == "one\ntwo\nthree four\n"
  })
}

test "a damaged byte is announced, and the rest is still said" with scenarios {
  with_tool(() => {
    expect run_command("streets.csv", input: concat(["1", [0xff], "2\n3\n"]))
      == CommandResult { stdout: "one unreadable character two\nthree\n" }
  })
}

test "a message that can't go out is reported" with scenarios {
  with_tool(() => {
    process = start_command("streets.csv")
    process.close_output()
    process.type_text("1\n")
    expect process.wait_for_exit(1s) == 3
    expect process.stderr().starts_with("speakable: a message was lost")
  })
}

test "without a good street list, it refuses to start" with scenarios {
  with_tool(() => {
    expect run_command("missing.csv", input: "1\n") == CommandResult {
      exit_code: 2,
      stderr: "speakable: \"missing.csv\": no such file or folder\n",
    }

    expect run_command("blank.csv", input: "1\n") == CommandResult {
      exit_code: 2,
      stderr: "speakable: blank.csv: line 2: the district is missing\n",
    }

    expect run_command("empty.csv", input: "12 Main St\n")
      == CommandResult { exit_code: 2, stderr: "speakable: empty.csv: the list has no streets\n" }

    short = run_command("short.csv", input: "1\n")
    expect short.exit_code == 2 and short.stderr.starts_with("speakable: short.csv: line 2: ")
    expect run_command("").exit_code == 2
  })
}

test "the station's shorthand is read from the file that's named" with scenarios {
  with_tool(() => {
    expect run_command("streets.csv --shorthand taught.csv", input: "CP\n")
      == CommandResult { stdout: "chest pain\n" }
  })
}

test "without a good shorthand file, it refuses to start" with scenarios {
  with_tool(() => {
    expect run_command("streets.csv --shorthand missing.csv", input: "1\n") == CommandResult {
      exit_code: 2,
      stderr: "speakable: \"missing.csv\": no such file or folder\n",
    }

    expect run_command("streets.csv --shorthand kind.csv", input: "1\n") == CommandResult {
      exit_code: 2,
      stderr: "speakable: kind.csv: line 3: the kind has to be word, unit, label or street\n",
    }

    short = run_command("streets.csv --shorthand cells.csv", input: "1\n")
    expect short.exit_code == 2 and short.stderr.starts_with("speakable: cells.csv: line 2: ")
  })
}

// Runs the command on a street list and any shorthand, each given as its rows. Each case is a
// message and the line that has to answer it.
fn expect_answers(streets: [Str], cases: [(Str, Str)], shorthand: [Str] = []) {
  street_list = "street,district\n{streets.join("\n")}\n"
  entries = "typed,said,kind\n{shorthand.join("\n")}\n"
  files = [("streets.csv", street_list.bytes), ("shorthand.csv", entries.bytes)]
  option = if shorthand.is_empty() { "" } else { " --shorthand shorthand.csv" }
  input = cases.map(((message, _)) => "{message}\n").join("")
  stdout = cases.map(((_, speech)) => "{speech}\n").join("")
  scenarios.run(main, autostart: false, files: files, () => {
    expect run_command("streets.csv{option}", input: input) == CommandResult { stdout }
  })
}

test "the list and the words around it settle a St or a Dr" with scenarios {
  streets = [
    "Church St,Old Town",
    "St Johns Rd,Old Town",
    "Willow Dr,Northside",
    "Main St,Northside",
    "Maine St,Harborview",
  ]
  cases = [
    ("4/12 St Johns Rd", "unit four, number one two, Saint Johns Road"),
    ("see Dr Patel, 9 Willow Dr", "see Doctor Patel, number nine, Willow Drive"),
    ("Church St Johns Rd", "Church S T, Johns Road"),
    ("12 Church St, needs Dr", "number one two, Church Street, needs D R"),
    (
      "12 Main St Apt 4",
      "number one two, Main Street, spelled M A I N, in Northside, apartment four",
    ),
    ("7 Mayne St", "number seven, Mayne Street, spelled M A Y N E, district unknown"),
  ]
  expect_answers(streets, cases)
}

test "houses, units, floors and numbered streets are told apart" with scenarios {
  streets = [
    "W 42nd St,West End", "13th Ave,Docks", "21st St,Hill", "21st Ave,Uptown", "Church St,Old Town",
  ]
  cases = [
    ("315 W 42nd St 12th fl", "number three one five, West forty second Street, floor one two"),
    ("40 13th Ave 2nd fl", "number four zero, on one three Avenue, second floor"),
    ("12 Twenty First St", "number one two, on Twenty First Street, in Hill"),
    ("4-12 Church St", "four dash one two, Church Street"),
    ("12 1/2 Church St", "number one two, then one slash two, Church Street"),
    ("BP 120/80, Church St", "B P one two zero slash eight zero, Church Street"),
    ("#4 12B Church St", "unit four, number one two B, Church Street"),
  ]
  expect_answers(streets, cases)
}

test "a compass point chooses a half, and a doubtful one gets both" with scenarios {
  streets = ["Oak St,Hill", "N Oak St,Docks", "NW Oak St,Uptown", "Ash St E,Hill", "Ash St W,Docks"]
  cases = [
    ("Oak St", "Oak Street, spelled O A K, in Hill"),
    ("Oak St N", "Oak Street North, spelled O A K, in Docks"),
    ("12 Oak St N.W.", "number one two, Oak Street North West, spelled O A K, in Uptown"),
    (
      "12 Oak St N chest pain",
      "number one two, Oak Street, spelled O A K, in Hill or Docks, N chest pain",
    ),
    ("Ash St w chest pain", "Ash Street, spelled A S H, in Hill or Docks, W chest pain"),
    ("Tower W Ash St", "Tower W Ash Street, spelled A S H, in Hill or Docks"),
  ]
  expect_answers(streets, cases)
}

test "a place settles nothing alone, and a listed highway gets no district" with scenarios {
  streets = [
    "High St,Eastfield",
    "High St,West End",
    "Station Rd,West End",
    "School Rd,West End",
    "Park Rd,Docks",
    "Hwy 9,Docks",
    "Hwy 9,Eastfield",
    "Old Route 66,Docks",
    "Old Route 66,West End",
  ]
  cases = [
    (
      "Station Rd & High St at school",
      "Station Road and High Street, spelled H I G H, in West End, at school",
    ),
    (
      "Station Rd & High St at park",
      "Station Road and High Street, spelled H I G H, in Eastfield or West End, at park",
    ),
    ("12 Hwy 9", "number one two, Highway nine"),
    ("12 Old Route 66", "number one two, Old Route six six"),
    ("MVA I-95 NB exit 12", "M V A Interstate nine five northbound, exit one two"),
  ]
  expect_answers(streets, cases)
}

test "a short form goes to a listed street before the station's shorthand" with scenarios {
  streets = [
    "Oak St,Docks",
    "Oak Plaza,Old Town",
    "Ash St,Docks",
    "Ash St Ext,Old Town",
    "Manor Rd,Hilltop",
  ]
  shorthand = ["Oak Plz,Oak Plaza,street", "plz,please,word"]
  cases = [
    ("12 Oak Plz", "number one two, Oak Plaza, spelled O A K, P L A Z A, in Old Town"),
    ("12 Oak St plz hurry", "number one two, Oak Street, spelled O A K, in Docks, please hurry"),
    ("12 Ash St Ext Apt 4", "number one two, Ash Street Extension, apartment four"),
    (
      "12 Ash St ext. 204",
      "number one two, Ash Street, spelled A S H, in Docks or Old Town, ext, two zero four",
    ),
    ("12 Mnr Rd", "number one two, Manor Road"),
    ("2 mnr injuries", "two M N R injuries"),
  ]
  expect_answers(streets, cases, shorthand)
}

test "a spreadsheet's list is read, and its districts are made speakable" with scenarios {
  with_tool(() => {
    write_file(
      "saved.csv",
      "\u{feff}id, District,STREET\r\n1,Zone 1-2,Beach Rd\r\n\r\n2,\"St Kilda\",Beech Rd\r\n",
    )
    expect run_command("saved.csv", input: "12 Beach Rd\r\n\n9 Beech Rd") == CommandResult {
      stdout: "number one two, Beach Road, spelled B E A C H, in Zone one dash two\n\n"
        + "number nine, Beech Road, spelled B E E C H, in Saint Kilda\n",
    }
  })
}

test "a bad row refuses the list, even after a good one" with scenarios {
  with_tool(() => {
    write_file("late.csv", "street,district\nMain St,Northside\nMaine St,\n")
    expect run_command("late.csv", input: "12 Main St\n") == CommandResult {
      exit_code: 2,
      stderr: "speakable: late.csv: line 3: the district is missing\n",
    }
  })
}
