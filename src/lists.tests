// Tries lists of what a room had, with another room among the things.
import ./visits { after, continued, reply_to }

const bedroom = "The hall had a clock.\nMy bedroom was east of the hall."

test "the things in a list are the room's, though a closet comes before them" {
  list = "My bedroom had a closet, a bed and a desk."
  expect reply_to(after(bedroom), list) == """
    [3] Your bedroom: with the bed and the desk.
    Where was the closet? Tell me which room it was next to, or how you got there.
    """
  (sentence, reading) = each(
    (
      "The kitchen was north of the hall, with a pantry and a stove.",
      "The kitchen: north of the hall, with the stove.",
    ),
    ("The bathroom had a toilet and a bath.", "The bathroom: with the bath."),
    (
      "The study had a lamp and a closet with a mirror.",
      "The study: with the lamp. The closet: with the mirror.",
    ),
  )
  expect reply_to(after("{bedroom}\n{list}"), sentence).lines()[0] == "[4] {reading}"
}
