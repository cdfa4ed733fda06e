// Tries speaking of a secret room without claiming it.
import ./english { capitalized }
import ./session { Session }
import ./visit_helpers { boxed_house, continued, reply_to }

fn behind_the_wardrobe() -> Session { boxed_house("look behind the wardrobe") }

const kept_behind_wardrobe = "Kept with the secret room behind the walnut wardrobe."

test "a secret room that's described from inside keeps the sentence, and nothing changes" {
  sentence = each(
    "The secret room was dark.",
    "It was tiny.",
    "It was six by four feet.",
    "It had a rocking horse.",
    "There was a rocking horse.",
    "This room was dark.",
    "I hid in the secret room.",
  )
  start = behind_the_wardrobe()
  expect reply_to(start, sentence) == "[8] {kept_behind_wardrobe}"
  session = continued(start, sentence)
  expect reply_to(session, "look") == reply_to(start, "look")
    .replace("\nThe way out", "\nYou remember:\n  {sentence}\nThe way out")
  for line in ["rooms", "back"] { expect reply_to(session, line) == reply_to(start, line) }
}

test "a secret room that's described from outside is the one behind that furniture" {
  sentence =
    each("Behind the wardrobe was a secret room.", "The secret room behind the wardrobe was dark.")
  session = boxed_house(sentence)
  expect reply_to(session, "rooms") == reply_to(boxed_house(), "rooms")
  expect reply_to(session, "look behind the wardrobe").contains(sentence)
  expect not reply_to(session, "look behind the stove in the kitchen").contains(sentence)
}

// All that a walk through the house shows of it, without the writer's own sentences.
fn survey(session: Session) -> Text {
  lines = [
    "rooms",
    "look behind the wardrobe in the hall\nlook",
    "look behind the stove in the kitchen\nlook",
    "go to the hall\nlook",
    "go to the kitchen\nlook",
    "go to the parlour\nlook",
    "go to the dining room\nlook",
    "go to the hall\nexamine the trunk",
  ]
  lines
    .flat_map(line => reply_to(session, line).lines().map(each => Text(each)))
    .filter(
      line => line != "You remember:" and not reply_to(session, "recall").contains(line.trim())
    )
    .join("\n")
}

const descriptions: List<Text> = [
  "# was tiny.",
  "# was 90,000 feet long.",
  "# was upstairs.",
  "# was a dark little room.",
  "# was my secret room.",
  "# was my favourite room.",
  "# had a trunk and a closet.",
  "# was cold, with an alcove.",
  "# was small and had a trunk.",
  "# was dark, but the kitchen was huge.",
  "# was north of the kitchen.",
  "# was near the kitchen.",
  "# was smaller than the pantry.",
  "# overlooked the kitchen.",
  "# had no door to the kitchen.",
  "# had a staircase.",
  "The kitchen was next to #.",
  "The kitchen was bigger than #.",
  "Next to # was the pantry.",
  "A door led from the kitchen to #.",
  "A ladder led up from # to the attic.",
  "There was a trunk in #.",
  "There was a trunk behind a curtain in #.",
  "We never went into #.",
]

fn expect_kept_behind_the_wardrobe(start: Session, sentence: Str) {
  expect "{sentence} {reply_to(start, sentence).cut(' ').1 else ""}"
    == "{sentence} {kept_behind_wardrobe}"
  session = continued(start, sentence)
  expect survey(session) == survey(start)
  expect reply_to(session, "look behind the wardrobe in the hall\nlook").contains(sentence)
  expect not reply_to(session, "look behind the stove in the kitchen\nlook").contains(sentence)
  for room in ["hall", "kitchen"] {
    expect reply_to(session, "go to the {room}").contains(sentence) == sentence.contains(room)
  }
}

test "whatever is said of a secret room short of a claim, and by whatever name, changes nothing" {
  set_time_limit(120s)
  (lead_in, name) = each(
    ("look behind the wardrobe", "it"),
    ("look behind the wardrobe", "this room"),
    ("look behind the wardrobe\nThere was a doll. Nobody in the house knew.", "it"),
    ("look behind the wardrobe\nThe parlour was cold.", "the secret room"),
    ("look behind the wardrobe\nThe parlour was cold.\nlook", "it"),
    ("look behind the stove in the kitchen", "the secret room behind the wardrobe"),
    ("go to the kitchen", "the room behind the wardrobe"),
    ("go to the hall", "our little secret room"),
    ("Behind the wardrobe was a secret room.", "it"),
  )
  start = boxed_house(lead_in)
  for pattern in descriptions {
    expect_kept_behind_the_wardrobe(start, capitalized(pattern.replace("#", name)))
  }
}

test "inside a secret room, a sentence that's set nowhere else is about it" {
  set_time_limit(120s)
  sentence = each(
    "There was a trunk by the piano.",
    "There was an alcove.",
    "There was a door to the kitchen.",
    "There was no door to the parlour.",
    "There was no window.",
    "A trunk stood in the corner.",
    "A door led north to the pantry.",
    "The secret room's walls were green.",
    "The space had a trunk.",
    "This was the secret room.",
    "This was a tiny room.",
    "Smaller than the pantry.",
    "I was happy.",
  )
  expect_kept_behind_the_wardrobe(behind_the_wardrobe(), sentence)
}

test "from inside a secret room, the rest of the house can still be described, or the space claimed" {
  (lines, reading) = each(
    ("The hall had a mirror.", "The hall: with the mirror."),
    ("The kitchen had a mirror in it.", "The kitchen: with the mirror."),
    ("There was a mirror in the hall.", "The hall: with the mirror."),
    ("There was a pantry north of the kitchen.", "The pantry: north of the kitchen."),
    ("There was no door between the hall and the parlour.", "The parlour: no door to the hall."),
    ("A vase stood on the piano.", "The parlour: with the vase and the upright piano."),
    ("The house was 40 by 50 feet.", "The house: a plain box, about 40 by 50 feet."),
    ("The kitchen was warm.\nIt had a kettle.", "The kitchen: with the kettle."),
    ("The kitchen was warm.\nThere was a kettle.", "The kitchen: with the kettle."),
    (
      "I ran from the secret room to the kitchen.\nIt had a kettle.",
      "The kitchen: with the kettle.",
    ),
    ("It was tiny.\nIt was the pantry.", "The pantry: west of the hall."),
    ("It was tiny, but it was the pantry.", "The pantry: west of the hall."),
    ("This room was the pantry.", "The pantry: west of the hall."),
    ("The secret room was the pantry.", "The pantry: west of the hall."),
    ("It was Dad's study.", "Dad's study: west of the hall."),
    ("The pantry was here.", "The pantry: west of the hall."),
    (
      "Behind the wardrobe was a secret room, which was the pantry.",
      "The pantry: west of the hall.",
    ),
  )
  expect reply_to(behind_the_wardrobe(), lines).lines()[0].cut(' ').1 == reading
}

test "a sentence is read back in a secret room for as long as that furniture hides one" {
  start = continued(behind_the_wardrobe(), "It was tiny.")
  expect reply_to(start, "doubt 7\nrecall").ends_with("\n[8] It was tiny.")
  expect not reply_to(start, "doubt 7\nlook").contains("tiny")
  expect reply_to(start, "doubt 7\ntrust 7\nlook behind the wardrobe").contains("  It was tiny.")
  expect not reply_to(start, "doubt 8\nlook").contains("tiny")
}

test "the furniture says which secret room is meant, wherever it comes in the sentence" {
  expect_kept_behind_the_wardrobe(
    boxed_house(),
    each(
      "I hid in a tiny secret room behind the wardrobe.",
      "The wardrobe led to a secret room, 6 by 4 feet.",
      "Behind the wardrobe was a space with a trunk.",
      "It was tiny behind the wardrobe.",
      "It was dark behind the wardrobe.",
      "It was spooky behind the wardrobe.",
      "Behind the wardrobe it was six by four feet.",
    ),
  )
}

expect reply_to(boxed_house(), "The kitchen had a kettle, and the space was warm.")
  == "[8] The kitchen: with the kettle."
