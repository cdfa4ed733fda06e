// Tries rooms that are put behind furniture that hides nothing.
import ./english { capitalized }
import ./visit_helpers { after, continued, readme_house, reply_to }

test "a room behind furniture that hides nothing is the writer's own, next to the furniture's room" {
  room = each("secret room", "pantry")
  session =
    after("The hall had a wardrobe. Behind the wardrobe was a {room}. The {room} had a trunk.")
  inside = continued(session, "go to the {room}")
  expect reply_to(session, "rooms") == "You remember the hall and the {room}."
  expect reply_to(inside, "look").ends_with("\nA door leads west to the hall.")
  expect reply_to(inside, "examine the trunk") == "  The {room} had a trunk."
  expect reply_to(inside, "examine the wardrobe")
    == "You remember the wardrobe in the hall, not here."
}

test "however a room is put behind furniture that hides nothing, it's next to that furniture's room" {
  set_time_limit(120s)
  pattern = each(
    "Behind the piano was #.",
    "# lay behind the upright piano.",
    "There was # behind the piano in the parlour.",
    "In the parlour, behind the piano, was #.",
    "Behind the parlour piano was #.",
    "The parlour had # behind the piano.",
    "I remember # beyond the piano.",
    "The room behind the piano was #.",
  )
  for lead_in in ["no", "yes\ngo to the kitchen", "yes\nlook behind the wardrobe"] {
    start = after("{readme_house}\n{lead_in}")
    for room in ["pantry", "secret room"] {
      sentence = capitalized(pattern.replace("#", "a {room}"))
      expect "{sentence} {reply_to(start, sentence).lines()[0].cut(' ').1 else ""}"
        == "{sentence} The {room}: next to the parlour."
    }
  }
}

test "furniture that hides nothing stays in its own room, and only a room behind it is joined to that" {
  (lines, reading) = each(
    ("Behind the piano was a pantry with a churn.", "The pantry: next to the den, with the churn."),
    ("The secret room behind the piano was tiny.", "The secret room: next to the den, tiny."),
    ("The secret room behind the piano was the pantry.", "The pantry: next to the den."),
    ("I hid in a secret room behind the piano.", "The secret room: next to the den."),
    ("A door behind the piano led to a secret room.", "The secret room: next to the den."),
    ("We had a pantry.\nIt was behind the piano.", "The pantry: next to the den."),
    ("Behind a curtain was a closet.", "The hall: with the curtain. The closet: next to the hall."),
  )
  start = after("The den had a piano. The hall was north of the den.")
  expect reply_to(start, lines).lines()[0].cut(' ').1 == reading
}

test "a room that only comes up with furniture that hides nothing isn't put behind it" {
  sentence = each("It was dusty behind the piano.", "Behind the piano I could hear the hall.")
  start = after("The den had a piano. The hall was north of the porch.")
  expect not reply_to(start, sentence).contains("next to")
}
