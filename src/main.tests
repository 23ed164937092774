// These tests run the real main on a simulated machine.
import server/scenarios { CommandResult, becomes_true, run_command, start_command }

fn with_tool(scene: fn()) {
  files = [
    ("streets.csv", "street,district\nMain St,Northside\nMaine St,Docks\n"),
    ("short.csv", "street,district\nMain St\n"),
    ("blank.csv", "street,district\nMain St,\n"),
    ("empty.csv", "street,district\n"),
    ("taught.csv", "typed,said,kind\nCP,chest pain,word\n"),
    ("kind.csv", "typed,said,kind\nCP,chest pain,word\nXST,cross street,phrase\n"),
    ("cells.csv", "typed,said,kind\nCP,chest pain\n"),
  ]
  scenarios.run(main, autostart: false, files: files.map(x => (x.0, x.1.bytes)), scene)
}

test "each line in gives one line out" with scenarios {
  with_tool(() => {
    expect run_command("streets.csv", input: "12\r\n\n4")
      == CommandResult { stdout: "one two\n\nfour\n" }
    expect run_command("streets.csv", input: "") == CommandResult {}
  })
}

test "each message goes out without waiting for the next" with scenarios {
  with_tool(() => {
    process = start_command("streets.csv")
    process.type_text("1\n")
    expect becomes_true(1s, () => process.stdout() == "one\n")
    process.type_text("2\n3")
    expect becomes_true(1s, () => process.stdout() == "one\ntwo\n")
    process.type_text("4\n")
    process.close_input()
    expect process.wait_for_exit(1s) == 0
    expect process.stdout() == "one\ntwo\nthree four\n"
  })
}

test "a damaged byte is announced, and the rest is still said" with scenarios {
  with_tool(() => {
    expect run_command("streets.csv", input: concat(["1", [0xff], "2\n3\n"]))
      == CommandResult { stdout: "one unreadable character two\nthree\n" }
  })
}

test "a message that can't go out is reported" with scenarios {
  with_tool(() => {
    process = start_command("streets.csv")
    process.close_output()
    process.type_text("1\n")
    expect process.wait_for_exit(1s) == 3
    expect process.stderr().starts_with("speakable: a message was lost")
  })
}

test "without a good street list, it refuses to start" with scenarios {
  with_tool(() => {
    expect run_command("missing.csv", input: "1\n") == CommandResult {
      exit_code: 2,
      stderr: "speakable: \"missing.csv\": no such file or folder\n",
    }

    expect run_command("blank.csv", input: "1\n") == CommandResult {
      exit_code: 2,
      stderr: "speakable: blank.csv: line 2: the district is missing\n",
    }

    expect run_command("empty.csv", input: "12 Main St\n")
      == CommandResult { exit_code: 2, stderr: "speakable: empty.csv: the list has no streets\n" }

    short = run_command("short.csv", input: "1\n")
    expect short.exit_code == 2 and short.stderr.starts_with("speakable: short.csv: line 2: ")
    expect run_command("").exit_code == 2
  })
}

test "the station's shorthand is read from the file that's named" with scenarios {
  with_tool(() => {
    expect run_command("streets.csv --shorthand taught.csv", input: "CP\n")
      == CommandResult { stdout: "chest pain\n" }
  })
}

test "without a good shorthand file, it refuses to start" with scenarios {
  with_tool(() => {
    expect run_command("streets.csv --shorthand missing.csv", input: "1\n") == CommandResult {
      exit_code: 2,
      stderr: "speakable: \"missing.csv\": no such file or folder\n",
    }

    expect run_command("streets.csv --shorthand kind.csv", input: "1\n") == CommandResult {
      exit_code: 2,
      stderr: "speakable: kind.csv: line 3: the kind has to be word, unit, label or street\n",
    }

    short = run_command("streets.csv --shorthand cells.csv", input: "1\n")
    expect short.exit_code == 2 and short.stderr.starts_with("speakable: cells.csv: line 2: ")
  })
}
