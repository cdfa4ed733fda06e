// Tries lists of what a room had, with another room among the things.
import ./english { listed }
import ./visit_helpers { after, continued, reply_to }

const bedroom = "The hall had a clock.\nMy bedroom was east of the hall."

test "the things in a list are the room's, though a closet comes before them" {
  list = "My bedroom had a closet, a bed and a desk."
  expect reply_to(after(bedroom), list) == """
    [3] Your bedroom: with the bed and the desk.
    Where was the closet? Tell me which room it was next to, or how you got there.
    """
  (sentence, reading) = each(
    (
      "The kitchen was north of the hall, with a pantry and a stove.",
      "The kitchen: north of the hall, with the stove.",
    ),
    ("The bathroom had a toilet and a bath.", "The bathroom: with the bath."),
    (
      "The study had a lamp and a closet with a mirror.",
      "The study: with the lamp. The second closet: with the mirror.",
    ),
  )
  expect reply_to(after("{bedroom}\n{list}"), sentence).lines()[0] == "[4] {reading}"
}

// What the reply says that each room has, in any order.
fn holdings(reply: Str) -> List<Text> {
  var found = List<Text>()
  for part in (reply.lines()[0].cut(' ').1 else "").trim_suffix(".").split_text(". ") {
    things = part.cut_text("with the ").1 else continue
    found.push("{part.cut(':').0}: the {things}")
  }

  found.sorted()
}

test "a room keeps its things, wherever another room comes in the list" {
  set_time_limit(120s)
  opening = each(
    "My bedroom had",
    "My bedroom also contained",
    "It had",
    "There was",
    "There was also",
    "In my bedroom there was",
    "In my bedroom were",
    "My bedroom was cold, with",
    "My bedroom was cold and had",
    "I loved my bedroom, which had",
    "A door led to my bedroom, with",
  )
  start = after(bedroom)
  for (room, own) in [
    ("a closet", ""),
    ("a small, dark closet", ""),
    ("a 3 by 4 closet", ""),
    ("a closet in the corner", ""),
    ("a closet on the left", ""),
    ("only one closet", ""),
    ("an alcove and a toilet", ""),
    ("a door to the closet", ""),
    ("a closet full of coats", "The closet: the coats"),
  ] {
    for at in 0..=3 {
      var items: List<Text> = ["a bed", "a desk with a lamp", "a trunk"]
      items.insert(at, room)
      sentence = "{opening} {listed(items)}."
      expected: List<Text> = [own, "Your bedroom: the bed, the desk, the lamp and the trunk"]
      expect (sentence, holdings(reply_to(start, sentence)))
        == (sentence, expected.filter(each => not each.is_empty()))
    }
  }
}

test "what a listed room is said to have is that room's" {
  (list, closet) = each(
    ("a bed and a closet with a mirror", "the mirror"),
    ("a bed and a closet, with a mirror", "the mirror"),
    ("a bed and a closet with a mirror, a trunk and a hat", "the mirror, the trunk and the hat"),
    ("a bed and a closet with a mirror in it", "the mirror"),
    ("a bed and a closet that had a mirror", "the mirror"),
    ("a bed and a closet containing a mirror and a hat", "the mirror and the hat"),
    ("a closet full of coats and hats, and a bed", "the coats and the hats"),
    ("a mirror in the closet and a bed", "the mirror"),
    ("a bed, and a mirror in the closet", "the mirror"),
  )
  expect holdings(reply_to(after(bedroom), "{each("My bedroom", "It")} had {list}."))
    == ["The closet: {closet}", "Your bedroom: the bed"]
}

// With no room to have had them, the things go in the one that's listed.
expect holdings(
  reply_to(after(""), each("There was a hall and a clock.", "We had a hall and a clock."))
) == ["The hall: the clock"]

expect holdings(reply_to(after(bedroom), "The kitchen had a pantry and a churn."))
  == ["The kitchen: the churn"]
