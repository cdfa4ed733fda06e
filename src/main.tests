// These tests run the real main on a simulated machine.
import random
import tasks
import server/scenarios {
  CommandResult, becomes_true, power_loss, set_disk_fault, read_file, remove_file, run_command,
  start_command, write_file,
}
import ./session { greeting }
import ./sitting_helpers { file_names, sit }
import ./visit_helpers { after, pick, random_line, readme_house, reply_to }

const clash = "The kitchen was north of the hall. The kitchen was south of the hall."
const clock = "The hall had a clock."
const tiny_room = "{readme_house}\nyes\nlook behind the wardrobe\nIt was tiny."

const not_kept = """
  Your house isn't kept in a file.
  To keep all of it, type "keep as" and the name of a new file.
  Or type "quit" again to leave without it.
  """

test "answers each line, and stops at quit" with scenarios {
  scenarios.run(main, autostart: false, () => {
    expect run_command("", input: "The hall was long.\r\n\nquit\nquit\nThe den was small.\n")
      == CommandResult { stdout: "{greeting}\n\n[1] The hall: long.\n\n{not_kept}\n\n" }
    expect run_command("--help").stdout.contains("usage")
    expect run_command("home.txt extra").exit_code == 2
  })
}

const readme: [u8] = embed "../README.md"

test "the visits in README.md run as shown" with scenarios {
  scenarios.run(main, autostart: false, () => {
    visits = readme.utf8_lossy().split_text("\n    $ tmp/main").map(each => Text(each))
    expect visits.size == 3
    for visit in visits[1..] {
      lines = visit.cut_text("\n\n").0.lines().map(line => line.trim_prefix("    "))
      typed = lines.filter_map(line => line.strip_prefix("> "))
      shown = lines[1..].filter(line => not line.starts_with("> "))
      output = sit(lines[0].trim(), typed.join("\n"))
      expect output.lines().filter(line => not line.is_empty()) == shown
    }
  })
}

test "answers before the next line comes, and carries on after one that isn't text" with scenarios {
  scenarios.run(main, autostart: false, () => {
    process = start_command("")
    process.type_bytes([0xff, '\n'])
    expect becomes_true(1s, () => process.stdout().contains("isn't UTF-8"))
    process.type_text("The hall was long.\n")
    expect becomes_true(1s, () => process.stdout().contains("[1] The hall: long."))
    process.close_input()
    expect process.wait_for_exit(1s) == 0
  })
}

test "the tour is printed, or written to a file, and the writer stays put" with scenarios {
  scenarios.run(main, autostart: false, () => {
    session = after(tiny_room)
    tour = session.tour().join("\n\n")
    expect sit("", "{tiny_room}\ntour\nwrite to Tour.txt\nlook")
      .ends_with("\n\n{tour}\n\nThe tour is in Tour.txt.\n\n{reply_to(session, "look")}\n\n")
    expect read_file("Tour.txt") == "{tour}\n" and file_names() == ["Tour.txt"]
  })
}

test "with no sentences there's no tour, and no file" with scenarios {
  scenarios.run(main, autostart: false, () => {
    expect sit("", "tour\nwrite to tour.txt").count("There are no rooms yet.") == 2
    expect file_names().is_empty()
  })
}

test "a file that exists, or can't be made, is refused, and the sitting goes on" with scenarios {
  order = each("write to", "keep as")
  scenarios.run(main, autostart: false, () => {
    write_file("old/letter.txt", "Dear Joan,")
    for name in ["old/letter.txt", "old", "nowhere/tour.txt", "old/letter.txt/a", "a\u{0}b"] {
      output = sit("", "{clock}\n{order} {name}\nrecall")
      expect output.contains("\n\nI can't ") and output.ends_with("\n[1] {clock}\n\n")
    }

    expect read_file("old/letter.txt") == "Dear Joan," and file_names() == ["old/letter.txt"]
  })
}

test "the writer comes back to the secret room, after quitting or being killed" with scenarios {
  is_killed = each(false, true)
  scenarios.run(main, autostart: false, () => {
    first = start_command("home.txt")
    first.type_text("{tiny_room}\n")
    expect becomes_true(1s, () => first.stdout().contains("[8] Kept with the secret room"))
    if is_killed { first.signal(:kill) } else { first.type_text("quit\n") }
    expect (first.wait_for_exit(1s) == 0) == not is_killed

    session = after(tiny_room)
    expect sit("home.txt", "It was dark.\nback")
      == "Welcome back.\n{reply_to(session, "look")}\n\n"
        + "[9] Kept with the secret room behind the walnut wardrobe.\n\n{reply_to(session, "back")}\n\n"
  })
}

test "a kept house comes back with the furnishings that were found" with scenarios {
  first_three: List<Text> = [
    "An upright grandfather clock with a row of yellowed keys.",
    "A walnut piano that breathes out mothballs and snow.",
    "A piano that casts the shadow of a grandfather clock.",
  ]
  lines = "{readme_house}\nyes\nlook behind the wardrobe\nThe dining room had a sideboard.\n"
  scenarios.run(main, autostart: false, () => {
    _ = sit("home.txt", "{lines}quit")

    // An earlier version kept just the same file.
    expect read_file("home.txt") == "[Behind the Wardrobe: a kept house, version 1]\n{lines}"
    expect sit("home.txt", "The parlour had a sofa.\nwrite to tour.txt")
      .contains(":\n  {first_three.join("\n  ")}\nThe way out")
    expect (read_file("tour.txt") else "").contains("overheard. {first_three.join(" ")}\n")
  })
}

test "the question about the box waits for the writer, and for their errands" with scenarios {
  scenarios.run(main, autostart: false, () => {
    _ = sit("home.txt", "{readme_house}\ntour\nwrite to tour.txt\nquit")
    remove_file("tour.txt")
    output = sit("home.txt", "Yes, it was a plain box.")
    expect output.contains("(yes or no)\n\n[7] The house: a plain box.")
    expect output.contains("There are 2 spaces") and file_names() == ["home.txt"]
  })
}

test "a question about two sentences is answered in the next sitting" with scenarios {
  scenarios.run(main, autostart: false, () => {
    _ = sit("home.txt", "{clash}\nquit")
    second = sit("home.txt", "1")
    expect second.contains("1 or 2? Until you say, 2 is set aside.\n\nSet aside, but kept: [1]")
    expect second.contains("[2] The kitchen: south of the hall.")
    third = sit("home.txt", "recall")
    expect not third.has('?')
      and third.ends_with(
        "[1] The kitchen was north of the hall.  (set aside)\n[2] The kitchen was south of the hall.\n\n"
      )
  })
}

test "an empty file is a new house, and it's kept as plain text" with scenarios {
  scenarios.run(main, autostart: false, () => {
    write_file("home.txt", "")
    expect sit("home.txt", "quit") == "{greeting}\n\n"
    expect sit("home.txt", "{clock}\r\n  It was \"Zoë's\" \\ mine.\nlook").starts_with(greeting)
    expect read_file("home.txt")
      == "[Behind the Wardrobe: a kept house, version 1]\n{clock}\n  It was \"Zoë's\" \\ mine.\nlook\n"
  })
}

test "a file that isn't a house, can't be opened or is in use is refused" with scenarios {
  scenarios.run(main, autostart: false, () => {
    write_file("old/letter.txt", "Dear Joan,")
    other = start_command("home.txt")
    other.type_text("{clock}\n")
    expect becomes_true(1s, () => other.stdout().contains("[1]"))
    home = read_file("home.txt")
    for (name, reason) in [
      ("old/letter.txt", "isn't a kept house"),
      ("old", "it's a folder"),
      ("nowhere/home.txt", "no such file or folder"),
      ("./home.txt", "in use by another sitting"),
    ] {
      result = run_command(name, input: "The den had a rug.\n")
      expect result.exit_code == 1 and result.stdout == "" and result.stderr.contains(reason)
    }

    expect read_file("old/letter.txt") == "Dear Joan," and read_file("home.txt") == home
    expect file_names() == ["home.txt", "old/letter.txt"]
    other.close_input()
    expect other.wait_for_exit(1s) == 0
  })
}

test "a last line that was cut short is told of once, and left out" with scenarios {
  scenarios.run(main, autostart: false, () => {
    _ = sit("home.txt", "{clock}\nThe kitchen was north of the hall.")
    write_file("home.txt", (read_file("home.txt") else "").cut_text("chen").0)
    second = sit("home.txt", "rooms\nThe den was east of the hall.")
    expect second.contains("cut short") and second.contains("You remember the hall.\n\n[2] The den")
    third = sit("home.txt", "recall")
    expect third.starts_with("Welcome back.") and not third.contains("cut short")
    expect third.ends_with("\n\n[1] {clock}\n[2] The den was east of the hall.\n\n")
  })
}

test "keeping starts in mid-sitting, and goes on in the newest file" with scenarios {
  scenarios.run(main, autostart: false, () => {
    process = start_command("")
    process.type_text("{readme_house}\nquit\n")
    expect becomes_true(1s, () => process.stdout().contains(not_kept)) and file_names().is_empty()
    process.type_text("keep as Home.txt\nYes, it was a plain box.\nkeep as copy.txt\n")
    expect becomes_true(1s, () => process.stdout().contains("kept in copy.txt"))

    // The first file is free for another sitting at once.
    expect sit("Home.txt", "rooms").count("behind the") == 3
    process.type_text("The hall had a mirror.\nquit\n")
    expect process.wait_for_exit(1s) == 0
    seventh = "\n[7] Yes, it was a plain box."
    expect sit("Home.txt", "recall").ends_with("{seventh}\n\n")
    expect sit("copy.txt", "recall").ends_with("{seventh}\n[8] The hall had a mirror.\n\n")
  })
}

test "sentences that aren't kept take two quits in a row to leave" with scenarios {
  scenarios.run(main, autostart: false, () => {
    expect sit("", "quit\n{clock}") == "{greeting}\n\n"
    expect sit("", "look\nquit\n{clock}").ends_with("Tell me about one.\n\n")
    for ending in ["", "quit\nlook", "\nq\nlook"] {
      expect sit("", "{clock}\nquit\n{ending}").ends_with("the clock.\n\n{not_kept}\n\n")
    }

    for between in ["look".bytes, "tour".bytes, "keep as nowhere/home.txt".bytes, [u8(0xff)][..]] {
      input = concat(["{clock}\nquit\n", between, "\nquit"])
      expect run_command("", input: input).stdout.count(not_kept) == 2
    }

    expect file_names().is_empty()
  })
}

test "a refusal leaves the house kept where it was, and look-alikes are sentences" with scenarios {
  scenarios.run(main, autostart: false, () => {
    write_file("letter.txt", "Dear Joan,")
    lines = """
      {clock}
      keep as letter.txt
      keep as home.txt
      write to letter.txt
      write to home.txt
      write to nowhere/tour.txt
      Write to Granny.
      keep as quiet as a mouse
      """
    expect sit("home.txt", lines).count("I can't ") == 5
    expect sit("home.txt", "recall")
      .ends_with("[1] {clock}\n[2] Write to Granny.\n[3] keep as quiet as a mouse\n\n")
    expect read_file("letter.txt") == "Dear Joan," and file_names() == ["home.txt", "letter.txt"]
  })
}

test "an errand with no file's name says that it needs one, and does nothing else" with scenarios {
  scenarios.run(main, autostart: false, () => {
    expect replies("", "{clock}\nkeep as\nwrite to\nrecall\nWrite to.").split_text("\n\n").list()
      == [
        "[1] The hall: with the clock.",
        "That needs a file's name. Type \"keep as\" and the name of a new file.",
        "That needs a file's name. Type \"write to\" and the name of a new file.",
        "[1] {clock}",
        "[2] Kept with the hall.",
        "",
      ]
    expect file_names().is_empty()

    output = sit("home.txt", "{readme_house}\nkeep as\nwrite to\nYes, it was a plain box.")
    expect output.contains("[7] The house: a plain box.")
    expect replies("home.txt", "recall").ends_with("\n[7] Yes, it was a plain box.\n\n")
  })
}

test "a nameless errand that an earlier version kept as a sentence is still one" with scenarios {
  scenarios.run(main, autostart: false, () => {
    write_file("home.txt", "[Behind the Wardrobe: a kept house, version 1]\nkeep as\n{clock}\n")
    expect replies("home.txt", "recall") == "[1] keep as\n[2] {clock}\n\n"
  })
}

// All that a sitting prints after its opening.
fn replies(arguments: Str, lines: Str) -> Text {
  sit(arguments, lines).cut_text("\n\n").1 else panic("a sitting has an opening")
}

test "neither stopping after every line, nor an errand, changes a later reply" with scenarios {
  set_time_limit(120s)
  var rng = random.new(each(0..8))
  others = "Yes, it was a plain box.|No.|no|It had a rug.|There was a lamp.|back|help|xyzzy||1974."
  var lines = readme_house.lines().map(line => Text(line))
  for _ in 0..10 {
    lines.append([pick(edit rng, others), random_line(edit rng)])
  }

  lines.append(["back", "recall", "tour"])
  scenarios.run(main, autostart: false, () => {
    var with_stops = "", name = "home"
    for turn, line in lines {
      with_stops.add(replies(name, line))
      if turn % 3 == 0 {
        _ = sit(name, "tour\nwrite to tour{turn}\nkeep as home{turn}\nquit")
        name = "home{turn}"
      }
    }

    expect with_stops == replies("", lines.join("\n"))
  })
}

test "the writer is told at once if keeping fails, and can keep it all elsewhere" with scenarios {
  (mishap, next) = (each("full", "error", "removed", "rewritten"), each("It had a rug.", "look"))
  scenarios.run(main, autostart: false, () => {
    process = start_command("home.txt")
    process.type_text("{clock}\n")
    expect becomes_true(1s, () => process.stdout().contains("[1]"))
    match mishap {
      "full" => set_disk_fault(:full)
      "error" => set_disk_fault(:error)
      "removed" => remove_file("home.txt")
      else => write_file("home.txt", "Dear Joan,")
    }

    left = read_file("home.txt")
    process.type_text("{next}\n")
    expect becomes_true(1s, () => process.stdout().contains("I can't keep your house any longer"))
    set_disk_fault(:ok)
    process.type_text("It had a lamp.\nquit\nkeep as copy.txt\nquit\n")
    expect process.wait_for_exit(1s) == 0 and process.stdout().count(not_kept) == 1
    expect read_file("home.txt") == left
    expect replies("copy.txt", "recall").trim()
      == reply_to(after("{clock}\n{next}\nIt had a lamp."), "recall")
  })
}

test "quitting notices that the file has gone" with scenarios {
  scenarios.run(main, autostart: false, () => {
    process = start_command("home.txt")
    process.type_text("{clock}\n")
    expect becomes_true(1s, () => process.stdout().contains("[1]"))
    remove_file("home.txt")
    process.type_text("quit\nkeep as home.txt\nquit\n")
    expect process.wait_for_exit(1s) == 0 and process.stdout().contains("I can't keep your house")
    expect replies("home.txt", "recall") == "[1] {clock}\n\n"
  })
}

test "whatever fails, what was answered is there or was warned of, and is never garbled"
    with scenarios {
  set_time_limit(120s)
  (arguments, first) = each(("home.txt", ""), ("", "keep as home.txt"))

  // The second line is long enough to lie in two of the disk's blocks.
  lines: List<Text> = [clock, "It was {"o".repeat(4200)}ld.", "It had a rug."]
  scenarios.run(main, autostart: false, () => {
    input = "{lines[0]}\n{first}\n{lines[1]}\n{lines[2]}"
    output = simulate(() => run_command(arguments, input: input)).stdout
    power_loss()
    is_kept = first.is_empty() or output.contains("is kept in home.txt")
    answers = output.split_text("\n\n").list()
    safe = answers[..answers.find_where(each => each.contains("I can't")) else answers.size]
    found = replies("home.txt", "recall")
      .lines()
      .filter_map(line => line.cut_text("] ").1.map(text => Text(text)))
    expect found == lines.first_items(found.size)
    expect not is_kept or found.size >= safe.count(each => each.starts_with("["))
  })
}

test "of two sittings that want one new file at once, neither spoils the other's" with scenarios {
  scenarios.run(main, autostart: false, () => {
    outputs = simulate(only: [], () => tasks.map_index(3, n => {
      order = if n == 0 { "" } else { "keep as home.txt" }
      run_command(
        if n == 0 { "home.txt" } else { "" },
        input: "We were {n}.\n{order}\nWe left {n}.",
      ).stdout
    }))

    recalled = replies("home.txt", "recall")
    for n, output in outputs {
      if output.contains("[2]") and not output.contains("I can't") {
        expect recalled.contains("We were {n}.") and recalled.contains("We left {n}.")
      }
    }

    expect recalled.contains("We left")
  })
}
