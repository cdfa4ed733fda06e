// Tries memories that look like commands.
import ./visit_helpers { after, continued, readme_house, reply_to }

const parlour = "The parlour had a piano."

test "a line with a full stop that's no use as a command is kept, and adds nothing" {
  var session = after(parlour)
  lines = [
    "Open fire.",
    "I visit often.",
    "1974.",
    "No.",
    "Go to the ballroom.",
    "Examine the unicorn.",
  ]
  for index, line in lines {
    expect session.respond(line) == ["[{index + 2}] Kept with the parlour."]
    expect reply_to(session, "recall").ends_with("\n[{index + 2}] {line}")
  }

  expect reply_to(session, "rooms") == "You remember the parlour."
  expect reply_to(session, "examine the fire") == "You don't remember anything like that here."
}

test "a command that works, meets a wall or has no full stop isn't kept" {
  line = each("Examine the piano.", "Look behind the piano.", "North.", "Back.", "open fire")
  expect reply_to(after(parlour), "{line}\nrecall") == "[1] {parlour}"
}

// How the program begins when it doesn't understand, finds no such thing, or hasn't asked.
const blank_looks: List<Text> = [
  "I didn't follow that.",
  "I don't know that command.",
  "I haven't asked",
  "There's no sentence",
  "There's nothing like that",
  "You haven't told me of such a room.",
  "You don't remember anything like that",
]

test "with a full stop, a command either does just the same or is kept where the talk had got to" {
  set_time_limit(120s)
  (story, place) = each(
    ("look\nThe kitchen was warm.", "the kitchen"),
    ("yes\ngo to the parlour\nThe kitchen was warm.", "the kitchen"),
    ("no\nThe parlour was east of the hall.", "the parlour"),
    ("yes\nlook behind the wardrobe", "the secret room behind the walnut wardrobe"),
  )
  var lines: List<Text> = [
    "Yes", "No", "2", "3", "0", "1974", "Doubt 2", "Doubt 99", "Trust 99", "Up", "Back", "I go",
  ]
  for verb in ["Open", "I visit", "Go to", "Examine", "Look behind", "Climb"] {
    for object in [
      "often",
      "the piano",
      "the unicorn",
      "the ballroom",
      "the secret room",
      "the piano in the parlour",
      "the piano in the ballroom",
    ] {
      lines.push("{verb} {object}")
    }
  }

  start = after("{readme_house}\n{story}")
  notebook = reply_to(start, "recall")
  number = notebook.lines().size + 1
  for line in lines {
    answer = reply_to(start, line)
    is_behind_nothing = answer.starts_with("Behind that")
      and ["often", "unicorn", "ballroom"].any(word => line.ends_with(word))
    if not is_behind_nothing and not blank_looks.any(each => answer.contains(each)) {
      expect "{line}: {reply_to(start, "{line}.")}" == "{line}: {answer}"
      continue
    }

    expect "{line}: {reply_to(start, "{line}.")}" == "{line}: [{number}] Kept with {place}."
    session = continued(start, "{line}.")
    expect reply_to(session, "recall") == "{notebook}\n[{number}] {line}."
    expect reply_to(session, "rooms") == reply_to(start, "rooms")
    expect reply_to(session, "It had a rug.").cut(' ').1
      == reply_to(start, "It had a rug.").cut(' ').1
  }
}

test "a line that's kept takes nobody anywhere, and is read back in a room that it names" {
  start = after("The den had a stove. {parlour}")
  line = "Open the window in the parlour."
  expect reply_to(start, "look\n{line}") == "[3] Kept with the den and the parlour."
  expect reply_to(start, "{line}\nlook").starts_with("You are in the den.")
}

test "a line is kept before there's any room, too" {
  expect reply_to(after(""), each("Open fire.", "I visit often.", "1974.", "\"Mothballs.\""))
    == "[1] Kept."
  expect reply_to(after(""), each("Look.", "North.")).starts_with("There are no rooms yet.")
}
