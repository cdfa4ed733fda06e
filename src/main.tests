// These tests run the real main on a simulated machine.
import server/scenarios {
  CommandResult, becomes_true, read_file, run_command, start_command, write_file,
}
import ./sittings { file_names, sit }
import ./visits { after, readme_house, reply_to }

const clock = "The hall had a clock."
const tiny_room = "{readme_house}\nyes\nlook behind the wardrobe\nIt was tiny."

test "answers each line, and stops at quit" with scenarios {
  scenarios.run(main, autostart: false, () => {
    expect run_command("", input: "The hall was long.\r\n\nquit\nThe den was small.\n")
      == CommandResult { stdout: "{greeting}\n\n[1] The hall: long.\n\n" }
    expect run_command("--help").stdout.contains("usage")
    expect run_command("extra").exit_code == 2
  })
}

test "answers before the next line comes, and carries on after one that isn't text" with scenarios {
  scenarios.run(main, autostart: false, () => {
    process = start_command("")
    process.type_bytes([0xff, '\n'])
    expect becomes_true(1s, () => process.stdout().contains("isn't UTF-8"))
    process.type_text("The hall was long.\n")
    expect becomes_true(1s, () => process.stdout().contains("[1] The hall: long."))
    process.close_input()
    expect process.wait_for_exit(1s) == 0
  })
}

test "the tour is printed, or written to a file, and the writer stays put" with scenarios {
  scenarios.run(main, autostart: false, () => {
    session = after(tiny_room)
    tour = session.tour().join("\n\n")
    expect sit("", "{tiny_room}\ntour\nwrite to Tour.txt\nlook")
      .ends_with("\n\n{tour}\n\nThe tour is in Tour.txt.\n\n{reply_to(session, "look")}\n\n")
    expect read_file("Tour.txt") == "{tour}\n" and file_names() == ["Tour.txt"]
  })
}

test "with no sentences there's no tour, and no file" with scenarios {
  scenarios.run(main, autostart: false, () => {
    expect sit("", "tour\nwrite to tour.txt").count("There are no rooms yet.") == 2
    expect file_names().is_empty()
  })
}

test "a file that exists, or can't be made, is refused, and the sitting goes on" with scenarios {
  scenarios.run(main, autostart: false, () => {
    write_file("old/letter.txt", "Dear Joan,")
    for name in ["old/letter.txt", "old", "nowhere/tour.txt", "old/letter.txt/a", "a\u{0}b"] {
      output = sit("", "{clock}\nwrite to {name}\nrecall")
      expect output.contains("\n\nI can't ") and output.ends_with("\n[1] {clock}\n\n")
    }

    expect read_file("old/letter.txt") == "Dear Joan," and file_names() == ["old/letter.txt"]
  })
}
