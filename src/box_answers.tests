// Answers the question about the box in all sorts of words.
import ./session { Session }
import ./visits { after, continued, readme_house, reply_to }

const rambling = "Then the walls can ramble. Some of them may yet close around something."

test "an answer in a sentence does what \"yes\" does, and is kept whole" {
  line = each(
    "Yes, it was a plain box.",
    "Yes it was a plain box.",
    "Yes, I think so.",
    "It was a plain box.",
    "It must have been a plain box, with four straight walls.",
    "Yes, it was a plain box with four straight walls.",
  )
  asked = after(readme_house)
  expect reply_to(asked, line) == reply_to(asked, "yes")
  expect reply_to(asked, "{line}\nrecall").ends_with("\n[7] {line}")
  expect reply_to(asked, "{line}\nIt was large.") == reply_to(asked, "yes\nIt was large.")
}

test "a \"no\" in a sentence lets the walls ramble, and is kept whole" {
  line = each("No, it was L-shaped.", "No, it was long and narrow.", "No, it was 40 by 50.", "No.")
  asked = after(readme_house)
  expect reply_to(asked, line) == "{rambling}\n[7] Kept with the dining room."
  expect reply_to(asked, "{line}\nrecall").ends_with("\n[7] {line}")
  expect reply_to(asked, "{line}\nyes").starts_with("I haven't asked")
}
