// Tries what's said to a writer who comes back.
import ./visit_helpers { after, readme_house, reply_to }

const clash = "The kitchen was north of the hall. The kitchen was south of the hall."

// What follows the welcome and the room.
fn questions_after(lines: Str) -> Text {
  session = after(lines)
  welcome = session.welcome_back().join("\n")
  opening = "Welcome back.\n{reply_to(session, "look")}"
  expect welcome.starts_with(opening)
  welcome.trim_prefix(opening).trim()
}

test "the question about the box is repeated while it's open" {
  expect questions_after("{readme_house}\n{each("", "look", "The hall had a mirror.")}")
    == "Seen from outside, was the house a plain box, with four straight walls? (yes or no)"
}

test "each open question about a sentence is repeated in the same words" {
  (south, east) = ("The kitchen was south of the hall.", "The kitchen was east of the hall.")
  first = reply_to(after("The kitchen was north of the hall."), south)
  expect questions_after("{clash}\n{east}\nlook") == "{first}\n{reply_to(after(clash), east)}"
}

test "a room that still has no place is asked about again" {
  story = "The hall had a clock. The den had a rug. The study had a globe."
  expect questions_after("{story}\nThe den was east of the hall.")
    == "Where was the study? Tell me which room it was next to, or how you got there."
}

test "nothing is asked that has been answered, or that never was asked" {
  lines = each(
    "",
    "{readme_house}\nyes\nlook behind the wardrobe",
    "{readme_house}\nno",
    "{readme_house}\nThe house was square.",
    "{clash}\n1",
    "{clash}\ndoubt 2",
    "The hall had a clock. The den had a rug.\ndoubt 2",
    "The hall had a clock. The den was east of the hall. It had a rug.\ndoubt 2",
  )
  expect questions_after(lines) == ""
}
