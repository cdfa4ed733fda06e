// These tests run the real main on a simulated machine.
import server/scenarios { CommandResult, becomes_true, run_command, start_command }

test "answers each line, and stops at quit" with scenarios {
  scenarios.run(main, autostart: false, () => {
    expect run_command("", input: "The hall was long.\r\n\nquit\nThe den was small.\n")
      == CommandResult { stdout: "{greeting}\n\n[1] The hall: long.\n\n" }
    expect run_command("--help").stdout.contains("usage")
    expect run_command("extra").exit_code == 2
  })
}

test "answers before the next line comes, and carries on after one that isn't text" with scenarios {
  scenarios.run(main, autostart: false, () => {
    process = start_command("")
    process.type_bytes([0xff, '\n'])
    expect becomes_true(1s, () => process.stdout().contains("isn't UTF-8"))
    process.type_text("The hall was long.\n")
    expect becomes_true(1s, () => process.stdout().contains("[1] The hall: long."))
    process.close_input()
    expect process.wait_for_exit(1s) == 0
  })
}
