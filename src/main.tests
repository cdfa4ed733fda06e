// These tests run the real main on a simulated machine.
import server/scenarios {
  CommandResult, becomes_true, read_file, remove_file, run_command, start_command, write_file,
}
import ./session { greeting }
import ./sittings { file_names, sit }
import ./visits { after, readme_house, reply_to }

const clash = "The kitchen was north of the hall. The kitchen was south of the hall."
const clock = "The hall had a clock."
const tiny_room = "{readme_house}\nyes\nlook behind the wardrobe\nIt was tiny."

const not_kept = """
  Your house isn't kept in a file.
  To keep all of it, type "keep as" and the name of a new file.
  Or type "quit" again to leave without it.
  """

test "answers each line, and stops at quit" with scenarios {
  scenarios.run(main, autostart: false, () => {
    expect run_command("", input: "The hall was long.\r\n\nquit\nquit\nThe den was small.\n")
      == CommandResult { stdout: "{greeting}\n\n[1] The hall: long.\n\n{not_kept}\n\n" }
    expect run_command("--help").stdout.contains("usage")
    expect run_command("home.txt extra").exit_code == 2
  })
}

test "answers before the next line comes, and carries on after one that isn't text" with scenarios {
  scenarios.run(main, autostart: false, () => {
    process = start_command("")
    process.type_bytes([0xff, '\n'])
    expect becomes_true(1s, () => process.stdout().contains("isn't UTF-8"))
    process.type_text("The hall was long.\n")
    expect becomes_true(1s, () => process.stdout().contains("[1] The hall: long."))
    process.close_input()
    expect process.wait_for_exit(1s) == 0
  })
}

test "the tour is printed, or written to a file, and the writer stays put" with scenarios {
  scenarios.run(main, autostart: false, () => {
    session = after(tiny_room)
    tour = session.tour().join("\n\n")
    expect sit("", "{tiny_room}\ntour\nwrite to Tour.txt\nlook")
      .ends_with("\n\n{tour}\n\nThe tour is in Tour.txt.\n\n{reply_to(session, "look")}\n\n")
    expect read_file("Tour.txt") == "{tour}\n" and file_names() == ["Tour.txt"]
  })
}

test "with no sentences there's no tour, and no file" with scenarios {
  scenarios.run(main, autostart: false, () => {
    expect sit("", "tour\nwrite to tour.txt").count("There are no rooms yet.") == 2
    expect file_names().is_empty()
  })
}

test "a file that exists, or can't be made, is refused, and the sitting goes on" with scenarios {
  order = each("write to", "keep as")
  scenarios.run(main, autostart: false, () => {
    write_file("old/letter.txt", "Dear Joan,")
    for name in ["old/letter.txt", "old", "nowhere/tour.txt", "old/letter.txt/a", "a\u{0}b"] {
      output = sit("", "{clock}\n{order} {name}\nrecall")
      expect output.contains("\n\nI can't ") and output.ends_with("\n[1] {clock}\n\n")
    }

    expect read_file("old/letter.txt") == "Dear Joan," and file_names() == ["old/letter.txt"]
  })
}

test "the writer comes back to the secret room, after quitting or being killed" with scenarios {
  is_killed = each(false, true)
  scenarios.run(main, autostart: false, () => {
    first = start_command("home.txt")
    first.type_text("{tiny_room}\n")
    expect becomes_true(1s, () => first.stdout().contains("[8] Kept with the secret room"))
    if is_killed { first.signal(:kill) } else { first.type_text("quit\n") }
    expect (first.wait_for_exit(1s) == 0) == not is_killed

    session = after(tiny_room)
    expect sit("home.txt", "It was dark.\nback")
      == "Welcome back.\n{reply_to(session, "look")}\n\n"
        + "[9] Kept with the secret room behind the walnut wardrobe.\n\n{reply_to(session, "back")}\n\n"
  })
}

test "the question about the box waits for the writer, and for their errands" with scenarios {
  scenarios.run(main, autostart: false, () => {
    _ = sit("home.txt", "{readme_house}\ntour\nwrite to tour.txt\nquit")
    remove_file("tour.txt")
    output = sit("home.txt", "Yes, it was a plain box.")
    expect output.contains("(yes or no)\n\n[7] The house: a plain box.")
    expect output.contains("There are 2 spaces") and file_names() == ["home.txt"]
  })
}

test "a question about two sentences is answered in the next sitting" with scenarios {
  scenarios.run(main, autostart: false, () => {
    _ = sit("home.txt", "{clash}\nquit")
    second = sit("home.txt", "1")
    expect second.contains("1 or 2? Until you say, 2 is set aside.\n\nSet aside, but kept: [1]")
    expect second.contains("[2] The kitchen: south of the hall.")
    third = sit("home.txt", "recall")
    expect not third.has('?')
      and third.ends_with(
        "[1] The kitchen was north of the hall.  (set aside)\n[2] The kitchen was south of the hall.\n\n"
      )
  })
}

test "an empty file is a new house, and it's kept as plain text" with scenarios {
  scenarios.run(main, autostart: false, () => {
    write_file("home.txt", "")
    expect sit("home.txt", "quit") == "{greeting}\n\n"
    expect sit("home.txt", "{clock}\r\n  It was \"Zoë's\" \\ mine.\nlook").starts_with(greeting)
    expect read_file("home.txt")
      == "[Behind the Wardrobe: a kept house, version 1]\n{clock}\n  It was \"Zoë's\" \\ mine.\nlook\n"
  })
}

test "a file that isn't a house, can't be opened or is in use is refused" with scenarios {
  scenarios.run(main, autostart: false, () => {
    write_file("old/letter.txt", "Dear Joan,")
    other = start_command("home.txt")
    other.type_text("{clock}\n")
    expect becomes_true(1s, () => other.stdout().contains("[1]"))
    home = read_file("home.txt")
    for (name, reason) in [
      ("old/letter.txt", "isn't a kept house"),
      ("old", "it's a folder"),
      ("nowhere/home.txt", "no such file or folder"),
      ("./home.txt", "in use by another sitting"),
    ] {
      result = run_command(name, input: "The den had a rug.\n")
      expect result.exit_code == 1 and result.stdout == "" and result.stderr.contains(reason)
    }

    expect read_file("old/letter.txt") == "Dear Joan," and read_file("home.txt") == home
    expect file_names() == ["home.txt", "old/letter.txt"]
    other.close_input()
    expect other.wait_for_exit(1s) == 0
  })
}

test "a last line that was cut short is told of once, and left out" with scenarios {
  scenarios.run(main, autostart: false, () => {
    _ = sit("home.txt", "{clock}\nThe kitchen was north of the hall.")
    write_file("home.txt", (read_file("home.txt") else "").cut_text("chen").0)
    second = sit("home.txt", "rooms\nThe den was east of the hall.")
    expect second.contains("cut short") and second.contains("You remember the hall.\n\n[2] The den")
    third = sit("home.txt", "recall")
    expect third.starts_with("Welcome back.") and not third.contains("cut short")
    expect third.ends_with("\n\n[1] {clock}\n[2] The den was east of the hall.\n\n")
  })
}

test "keeping starts in mid-sitting, and goes on in the newest file" with scenarios {
  scenarios.run(main, autostart: false, () => {
    process = start_command("")
    process.type_text("{readme_house}\nquit\n")
    expect becomes_true(1s, () => process.stdout().contains(not_kept)) and file_names().is_empty()
    process.type_text("keep as Home.txt\nYes, it was a plain box.\nkeep as copy.txt\n")
    expect becomes_true(1s, () => process.stdout().contains("kept in copy.txt"))

    // The first file is free for another sitting at once.
    expect sit("Home.txt", "rooms").count("behind the") == 3
    process.type_text("The hall had a mirror.\nquit\n")
    expect process.wait_for_exit(1s) == 0
    seventh = "\n[7] Yes, it was a plain box."
    expect sit("Home.txt", "recall").ends_with("{seventh}\n\n")
    expect sit("copy.txt", "recall").ends_with("{seventh}\n[8] The hall had a mirror.\n\n")
  })
}

test "sentences that aren't kept take two quits in a row to leave" with scenarios {
  scenarios.run(main, autostart: false, () => {
    expect sit("", "quit\n{clock}") == "{greeting}\n\n"
    expect sit("", "look\nquit\n{clock}").ends_with("Tell me about one.\n\n")
    for ending in ["", "quit\nlook", "\nq\nlook"] {
      expect sit("", "{clock}\nquit\n{ending}").ends_with("the clock.\n\n{not_kept}\n\n")
    }

    for between in ["look".bytes, "tour".bytes, "keep as nowhere/home.txt".bytes, [u8(0xff)][..]] {
      input = concat(["{clock}\nquit\n", between, "\nquit"])
      expect run_command("", input: input).stdout.count(not_kept) == 2
    }

    expect file_names().is_empty()
  })
}

test "a refusal leaves the house kept where it was, and look-alikes are sentences" with scenarios {
  scenarios.run(main, autostart: false, () => {
    write_file("letter.txt", "Dear Joan,")
    lines = """
      {clock}
      keep as letter.txt
      keep as home.txt
      write to letter.txt
      write to home.txt
      write to nowhere/tour.txt
      Write to Granny.
      keep as quiet as a mouse
      """
    expect sit("home.txt", lines).count("I can't ") == 5
    expect sit("home.txt", "recall")
      .ends_with("[1] {clock}\n[2] Write to Granny.\n[3] keep as quiet as a mouse\n\n")
    expect read_file("letter.txt") == "Dear Joan," and file_names() == ["home.txt", "letter.txt"]
  })
}
