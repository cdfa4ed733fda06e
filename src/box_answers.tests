import ./session { Session }
import ./visit_helpers { after, continued, readme_house, reply_to, tell }

const rambling = "Then the walls can ramble. Some of them may yet close around something."

test "an answer in a sentence does what \"yes\" does, and is kept whole" {
  line = each(
    "Yes, it was a plain box.",
    "Yes it was a plain box.",
    "Yes, I think so.",
    "It was a plain box.",
    "It must have been a plain box, with four straight walls.",
    "Yes, it was a plain box with four straight walls.",
  )
  asked = after(readme_house)
  expect reply_to(asked, line) == reply_to(asked, "yes")
  expect reply_to(asked, "{line}\nrecall").ends_with("\n[7] {line}")
  expect reply_to(asked, "{line}\nIt was large.") == reply_to(asked, "yes\nIt was large.")
}

test "a \"no\" in a sentence lets the walls ramble, and is kept whole" {
  line = each("No, it was L-shaped.", "No, it was long and narrow.", "No, it was 40 by 50.", "No.")
  asked = after(readme_house)
  expect reply_to(asked, line) == "{rambling}\n[7] Kept with the dining room."
  expect reply_to(asked, "{line}\nrecall").ends_with("\n[7] {line}")
  expect reply_to(asked, "{line}\nyes").starts_with("I haven't asked")
}

// How the line's last sentence was read, and what the house then has.
fn outcome(start: Session, line: Str) -> Text {
  reading =
    reply_to(start, line).lines().filter(each => each.starts_with("[")).map(each => Text(each))
  "{reading[reading.size - 1].cut(' ').1 else ""} {reply_to(start, "{line}\nrooms")}".replace(
    "The house: a plain box. ",
    "",
  )
}

test "an answer that goes on does what the answer and the rest would do on lines of their own" {
  (opening, answer) = each(
    ("Yes. ", "yes"),
    ("Yes! ", "yes"),
    ("YES ", "yes"),
    ("Yes, and ", "yes"),
    ("Yes; ", "yes"),
    ("Yes, it was a plain box, but ", "yes"),
    ("It was a plain box. ", "yes"),
    ("No. ", "no"),
    ("no, ", "no"),
    ("No, but ", "no"),
  )
  asked = after(readme_house)
  for rest in [
    "the pantry was east of the kitchen.",
    "Mum's room was south of the parlour.",
    "there was a door from the hall to the porch.",
    "there was no door between the hall and the parlour.",
    "it had a table.",
  ] {
    expect outcome(asked, "{opening}{rest}") == outcome(continued(asked, answer), rest)
  }
}

test "a line that only begins like an answer, or comes too late, leaves the question open" {
  lines = each(
    "No door joined the hall and the parlour.",
    "Nobody came.",
    "Yesterday I dreamed of it.",
    "It was a plain box room.",
    "look\nYes, I think so.",
    "It had a table.\nNo, it was L-shaped.",
    "Yes, and the parlour was east of the hall.",  // This one is set aside.
  )
  expect reply_to(after(readme_house), "{lines}\nyes").contains("] The house: a plain box.")
}

test "the \"it\" of an answer is the house" {
  line = each("Yes, it was 40 by 50 feet.", "It was a plain box, about 40 by 50 feet.")
  expect reply_to(after(readme_house), line).lines()[0]
    == "[7] The house: a plain box, about 40 by 50 feet."
}

expect reply_to(after(readme_house), "No door joined the hall and the parlour.")
  == "[7] The parlour: no door to the hall."

test "asks once whether the house was a box, and finds what its walls shut in" {
  var session =
    after("The hall had a wardrobe. East of it was a kitchen. The den was west of the hall.")
  expect tell(edit session, "yes") == "I haven't asked anything that takes a yes or a no."
  expect tell(edit session, "A porch was south of the hall.").ends_with("(yes or no)")
  expect not tell(edit session, "It was cold.").contains("?")
  is_box = each(true, false)
  expect tell(edit session, if is_box { "Yes, it was." } else { "no" })
      .contains("behind the wardrobe")
    == is_box
  expect session.house.secrets.is_empty() != is_box
}
