// Tries memories that look like commands.
import random
import ./visits { after, continued, readme_house, reply_to }

const parlour = "The parlour had a piano."

test "a line with a full stop that's no use as a command is kept, and adds nothing" {
  var session = after(parlour)
  lines = [
    "Open fire.",
    "I visit often.",
    "1974.",
    "No.",
    "Go to the ballroom.",
    "Examine the unicorn.",
  ]
  for index, line in lines {
    expect session.respond(line) == ["[{index + 2}] Kept with the parlour."]
    expect reply_to(session, "recall").ends_with("\n[{index + 2}] {line}")
  }

  expect reply_to(session, "rooms") == "You remember the parlour."
  expect reply_to(session, "examine the fire") == "You don't remember anything like that here."
}

test "a command that works, meets a wall or has no full stop isn't kept" {
  line = each("Examine the piano.", "Look behind the piano.", "North.", "Back.", "open fire")
  expect reply_to(after(parlour), "{line}\nrecall") == "[1] {parlour}"
}
