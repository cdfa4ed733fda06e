// Tries remarks that say nothing of the house, around rooms that are doubted or refused.
import ./visits { after, continued, readme_house, reply_to }

const happy = "We were happy then."
const pantry = "{readme_house}\nyes\nBehind the wardrobe was a pantry."

test "a remark doesn't keep a doubted room, and is read back there while it exists" {
  start = after("{pantry}\n{happy}\ndoubt 8")
  expect reply_to(start, "rooms") == reply_to(after("{readme_house}\nyes"), "rooms")
  expect start.tour()[0] == happy
  expect reply_to(start, "trust 8\ngo to the pantry").contains("\n  {happy}\n")
}

test "a sentence that gives a thing, a size, a place or a door does keep its room" {
  sentence = each(
    "It had a marble shelf.",
    "It was tiny.",
    "It was on the ground floor.",
    "It had a door to the parlour.",
    "The pantry was cold.",
  )
  expect reply_to(after("{pantry}\n{sentence}\ndoubt 8"), "rooms").contains("the pantry")
}

test "a remark doesn't bring in a room that was refused" {
  start = after("""
    The hall had a clock. The den was north of the hall.
    The study was north of the den and south of the hall.
    """)
  expect reply_to(start, happy) == "[4] Kept."
  session = continued(start, happy)
  expect reply_to(session, "rooms") == "You remember the hall and the den."
  expect reply_to(session, "recall").lines().size == 4
  expect reply_to(session, "2\ngo to the study").contains("\n  {happy}\n")
}
