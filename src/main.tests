// These tests run the real main on a simulated machine.
import server/scenarios { CommandResult, becomes_true, run_command, start_command }

fn with_tool(scene: fn()) { scenarios.run(main, autostart: false, scene) }

test "each line in gives one line out" with scenarios {
  with_tool(() => {
    expect run_command("", input: "12\r\n\n4") == CommandResult { stdout: "one two\n\nfour\n" }
    expect run_command("", input: "") == CommandResult {}
  })
}

test "each message goes out without waiting for the next" with scenarios {
  with_tool(() => {
    process = start_command("")
    process.type_text("1\n")
    expect becomes_true(1s, () => process.stdout() == "one\n")
    process.type_text("2\n3")
    expect becomes_true(1s, () => process.stdout() == "one\ntwo\n")
    process.type_text("4\n")
    process.close_input()
    expect process.wait_for_exit(1s) == 0
    expect process.stdout() == "one\ntwo\nthree four\n"
  })
}

test "a damaged byte is announced, and the rest is still said" with scenarios {
  with_tool(() => {
    expect run_command("", input: concat(["1", [0xff], "2\n3\n"]))
      == CommandResult { stdout: "one unreadable character two\nthree\n" }
  })
}

test "a message that can't go out is reported" with scenarios {
  with_tool(() => {
    process = start_command("")
    process.close_output()
    process.type_text("1\n")
    expect process.wait_for_exit(1s) == 3
    expect process.stderr().starts_with("speakable: a message was lost")
  })
}
