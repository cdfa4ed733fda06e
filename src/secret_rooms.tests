// Tries what a writer might say of wardrobes and spaces, and sees which secret rooms give way.
import ./english { capitalized }
import ./session { Session }
import ./visit_helpers { after, boxed_house, continued, readme_house, reply_to }

// Each floor is a ring of rooms around a gap. The wardrobes in the hall and on the landing hide
// secret rooms, and the one in the porch hides nothing.
const two_rings = """
  The hall was 4 by 20 feet, with a wardrobe. The kitchen was east of the hall, 4 by 8 feet.
  The den was east of the kitchen, 10 by 20 feet.
  The study was 18 by 6 feet, and lay south of the hall and south of the den.
  The landing was upstairs. It was 4 by 20 feet, with a wardrobe.
  The bathroom was east of the landing, 4 by 8 feet. The nursery was east of the bathroom, 10 by 20 feet.
  The library was 18 by 6 feet, and lay south of the landing and south of the nursery.
  The porch was west of the hall, with a wardrobe.
  """

fn house_with_two_secrets() -> Session {
  var session = Session.new()
  for line in two_rings.lines() { _ = session.respond(line) }
  expect secret_rooms(session) == "{hall_secret} and {landing_secret}."
    or secret_rooms(session) == "{landing_secret} and {hall_secret}."
  session
}

const hall_secret = "behind the wardrobe in the hall"
const landing_secret = "behind the wardrobe on the landing"

fn secret_rooms(session: Session) -> Text {
  var asking = copy session
  asking.respond("rooms")[1].trim_prefix("Cold air comes from ")
}

// The lines of a reply that ask about a sentence, or tell of a change to a secret room.
fn upsets(start: Session, line: Str) -> Text {
  var session = copy start
  reply = session.respond(line)
  reply.filter(each => each.contains("can't make") or each.starts_with("The secret room")).join(" ")
}

test "a sentence that puts no room in a secret room's space leaves every secret room alone" {
  set_time_limit(120s)
  pattern = each(
    "# had a bed next to the wardrobe.",
    "# had a stool beside the wardrobe, and a rug.",
    "# had a mirror behind the wardrobe.",
    "# was cold, with a mirror behind the wardrobe.",
    "# was cold. It had a chair in front of the wardrobe.",
    "# was next to the wardrobe.",
    "Beside the wardrobe was #.",
    "In front of the wardrobe we could smell #.",
    "# was a small space with a gap under the door.",
    "# was cold, with a gap under the window.",
    "# was really a gap.",
    "The space under the stairs was #.",
    "The space over the door was where # began.",
    "The gap in the hedge was #.",
  )
  start = house_with_two_secrets()
  for room in ["my bedroom", "the den", "the nursery", "the porch", "the hall", "the landing"] {
    sentence = capitalized(pattern.replace("#", room))
    expect "{sentence} {upsets(start, sentence)}" == "{sentence} "
  }
}

test "a room behind a wardrobe claims what that wardrobe hides, whatever was spoken of last" {
  set_time_limit(120s)
  pattern = each(
    "Behind the wardrobe @ was a closet.",
    "Behind # wardrobe was a closet.",
    "A closet lay behind the wardrobe @.",
    "@, behind the wardrobe, was a closet.",
    "Through the wardrobe @ was a closet.",
    "# had a closet behind the wardrobe.",
    "# was cold. It had a closet behind the wardrobe.",
    "# was cold. Behind the wardrobe was a closet.",
    "# was cold. The closet, with its jars, was beyond the wardrobe.",
  )
  start = house_with_two_secrets()
  for (place, left) in [
    ("in the hall", "{landing_secret}."),
    ("on the landing", "{hall_secret}."),
    ("in the porch", secret_rooms(start)),
  ] {
    for last in ["the hall", "the landing", "the kitchen"] {
      line = capitalized(pattern.replace("@", place).replace("#", place.cut(' ').1 else ""))
      var session = copy start
      _ = session.respond("We sat in {last}. {line}")
      expect "{line} {secret_rooms(session)}" == "{line} {left}"
    }
  }
}

test "the space goes to the room that it's said to be, whatever it's called until then" {
  set_time_limit(120s)
  subject = each("The secret room", "The room", "This room", "The space", "The gap", "The place")
  start = house_with_two_secrets()
  for room in ["the pantry", "a pantry", "really the pantry"] {
    for last in ["the hall", "the kitchen"] {
      line = "We sat in {last}. {subject} behind the wardrobe in the hall was {room}."
      expect "{line} {upsets(start, line)}"
        == "{line} The secret room behind the wardrobe gives way to the pantry."
    }
  }

  expect upsets(start, "{subject} behind the wardrobe in the hall was dark.") == ""
}

fn behind_the_wardrobe() -> Session { boxed_house("look behind the wardrobe") }

const kept_behind_wardrobe = "Kept with the secret room behind the walnut wardrobe."

test "a secret room that's described from inside keeps the sentence, and nothing changes" {
  sentence = each(
    "The secret room was dark.",
    "It was tiny.",
    "It was six by four feet.",
    "It had a rocking horse.",
    "There was a rocking horse.",
    "This room was dark.",
    "I hid in the secret room.",
  )
  start = behind_the_wardrobe()
  expect reply_to(start, sentence) == "[8] {kept_behind_wardrobe}"
  session = continued(start, sentence)
  expect reply_to(session, "look") == reply_to(start, "look")
    .replace("\nThe way out", "\nYou remember:\n  {sentence}\nThe way out")
  for line in ["rooms", "back"] { expect reply_to(session, line) == reply_to(start, line) }
}

test "a secret room that's described from outside is the one behind that furniture" {
  sentence =
    each("Behind the wardrobe was a secret room.", "The secret room behind the wardrobe was dark.")
  session = boxed_house(sentence)
  expect reply_to(session, "rooms") == reply_to(boxed_house(), "rooms")
  expect reply_to(session, "look behind the wardrobe").contains(sentence)
  expect not reply_to(session, "look behind the stove in the kitchen").contains(sentence)
}

// All that a walk through the house shows of it, without the writer's own sentences.
fn survey(session: Session) -> Text {
  lines = [
    "rooms",
    "look behind the wardrobe in the hall\nlook",
    "look behind the stove in the kitchen\nlook",
    "go to the hall\nlook",
    "go to the kitchen\nlook",
    "go to the parlour\nlook",
    "go to the dining room\nlook",
    "go to the hall\nexamine the trunk",
  ]
  lines
    .flat_map(line => reply_to(session, line).lines().map(each => Text(each)))
    .filter(
      line => line != "You remember:" and not reply_to(session, "recall").contains(line.trim())
    )
    .join("\n")
}

const descriptions: List<Text> = [
  "# was tiny.",
  "# was 90,000 feet long.",
  "# was upstairs.",
  "# was a dark little room.",
  "# was my secret room.",
  "# was my favourite room.",
  "# had a trunk and a closet.",
  "# was cold, with an alcove.",
  "# was small and had a trunk.",
  "# was dark, but the kitchen was huge.",
  "# was north of the kitchen.",
  "# was near the kitchen.",
  "# was smaller than the pantry.",
  "# overlooked the kitchen.",
  "# had no door to the kitchen.",
  "# had a staircase.",
  "The kitchen was next to #.",
  "The kitchen was bigger than #.",
  "Next to # was the pantry.",
  "A door led from the kitchen to #.",
  "A ladder led up from # to the attic.",
  "There was a trunk in #.",
  "There was a trunk behind a curtain in #.",
  "We never went into #.",
]

fn expect_kept_behind_the_wardrobe(start: Session, sentence: Str) {
  expect "{sentence} {reply_to(start, sentence).cut(' ').1 else ""}"
    == "{sentence} {kept_behind_wardrobe}"
  session = continued(start, sentence)
  expect survey(session) == survey(start)
  expect reply_to(session, "look behind the wardrobe in the hall\nlook").contains(sentence)
  expect not reply_to(session, "look behind the stove in the kitchen\nlook").contains(sentence)
  for room in ["hall", "kitchen"] {
    expect reply_to(session, "go to the {room}").contains(sentence) == sentence.contains(room)
  }
}

test "whatever is said of a secret room short of a claim, and by whatever name, changes nothing" {
  set_time_limit(120s)
  (lead_in, name) = each(
    ("look behind the wardrobe", "it"),
    ("look behind the wardrobe", "this room"),
    ("look behind the wardrobe\nThere was a doll. Nobody in the house knew.", "it"),
    ("look behind the wardrobe\nThe parlour was cold.", "the secret room"),
    ("look behind the wardrobe\nThe parlour was cold.\nlook", "it"),
    ("look behind the stove in the kitchen", "the secret room behind the wardrobe"),
    ("go to the kitchen", "the room behind the wardrobe"),
    ("go to the hall", "our little secret room"),
    ("Behind the wardrobe was a secret room.", "it"),
  )
  start = boxed_house(lead_in)
  for pattern in descriptions {
    expect_kept_behind_the_wardrobe(start, capitalized(pattern.replace("#", name)))
  }
}

test "inside a secret room, a sentence that's set nowhere else is about it" {
  set_time_limit(120s)
  sentence = each(
    "There was a trunk by the piano.",
    "There was an alcove.",
    "There was a door to the kitchen.",
    "There was no door to the parlour.",
    "There was no window.",
    "A trunk stood in the corner.",
    "A door led north to the pantry.",
    "The secret room's walls were green.",
    "The space had a trunk.",
    "This was the secret room.",
    "This was a tiny room.",
    "Smaller than the pantry.",
    "I was happy.",
  )
  expect_kept_behind_the_wardrobe(behind_the_wardrobe(), sentence)
}

test "from inside a secret room, the rest of the house can still be described, or the space claimed" {
  (lines, reading) = each(
    ("The hall had a mirror.", "The hall: with the mirror."),
    ("The kitchen had a mirror in it.", "The kitchen: with the mirror."),
    ("There was a mirror in the hall.", "The hall: with the mirror."),
    ("There was a pantry north of the kitchen.", "The pantry: north of the kitchen."),
    ("There was no door between the hall and the parlour.", "The parlour: no door to the hall."),
    ("A vase stood on the piano.", "The parlour: with the vase and the upright piano."),
    ("The house was 40 by 50 feet.", "The house: a plain box, about 40 by 50 feet."),
    ("The kitchen was warm.\nIt had a kettle.", "The kitchen: with the kettle."),
    ("The kitchen was warm.\nThere was a kettle.", "The kitchen: with the kettle."),
    (
      "I ran from the secret room to the kitchen.\nIt had a kettle.",
      "The kitchen: with the kettle.",
    ),
    ("It was tiny.\nIt was the pantry.", "The pantry: west of the hall."),
    ("It was tiny, but it was the pantry.", "The pantry: west of the hall."),
    ("This room was the pantry.", "The pantry: west of the hall."),
    ("The secret room was the pantry.", "The pantry: west of the hall."),
    ("It was Dad's study.", "Dad's study: west of the hall."),
    ("The pantry was here.", "The pantry: west of the hall."),
    (
      "Behind the wardrobe was a secret room, which was the pantry.",
      "The pantry: west of the hall.",
    ),
  )
  expect reply_to(behind_the_wardrobe(), lines).lines()[0].cut(' ').1 == reading
}

test "a sentence is read back in a secret room for as long as that furniture hides one" {
  start = continued(behind_the_wardrobe(), "It was tiny.")
  expect reply_to(start, "doubt 7\nrecall").ends_with("\n[8] It was tiny.")
  expect not reply_to(start, "doubt 7\nlook").contains("tiny")
  expect reply_to(start, "doubt 7\ntrust 7\nlook behind the wardrobe").contains("  It was tiny.")
  expect not reply_to(start, "doubt 8\nlook").contains("tiny")
}

test "the furniture says which secret room is meant, wherever it comes in the sentence" {
  expect_kept_behind_the_wardrobe(
    boxed_house(),
    each(
      "I hid in a tiny secret room behind the wardrobe.",
      "The wardrobe led to a secret room, 6 by 4 feet.",
      "Behind the wardrobe was a space with a trunk.",
      "It was tiny behind the wardrobe.",
      "It was dark behind the wardrobe.",
      "It was spooky behind the wardrobe.",
      "Behind the wardrobe it was six by four feet.",
    ),
  )
}

test "a room behind furniture that hides nothing is the writer's own, next to the furniture's room" {
  room = each("secret room", "pantry")
  session =
    after("The hall had a wardrobe. Behind the wardrobe was a {room}. The {room} had a trunk.")
  inside = continued(session, "go to the {room}")
  expect reply_to(session, "rooms") == "You remember the hall and the {room}."
  expect reply_to(inside, "look").ends_with("\nA door leads west to the hall.")
  expect reply_to(inside, "examine the trunk") == "  The {room} had a trunk."
  expect reply_to(inside, "examine the wardrobe")
    == "You remember the wardrobe in the hall, not here."
}

test "however a room is put behind furniture that hides nothing, it's next to that furniture's room" {
  set_time_limit(120s)
  pattern = each(
    "Behind the piano was #.",
    "# lay behind the upright piano.",
    "There was # behind the piano in the parlour.",
    "In the parlour, behind the piano, was #.",
    "Behind the parlour piano was #.",
    "The parlour had # behind the piano.",
    "I remember # beyond the piano.",
    "The room behind the piano was #.",
  )
  for lead_in in ["no", "yes\ngo to the kitchen", "yes\nlook behind the wardrobe"] {
    start = after("{readme_house}\n{lead_in}")
    for room in ["pantry", "secret room"] {
      sentence = capitalized(pattern.replace("#", "a {room}"))
      expect "{sentence} {reply_to(start, sentence).lines()[0].cut(' ').1 else ""}"
        == "{sentence} The {room}: next to the parlour."
    }
  }
}

test "furniture that hides nothing stays in its own room, and only a room behind it is joined to that" {
  (lines, reading) = each(
    ("Behind the piano was a pantry with a churn.", "The pantry: next to the den, with the churn."),
    ("The secret room behind the piano was tiny.", "The secret room: next to the den, tiny."),
    ("The secret room behind the piano was the pantry.", "The pantry: next to the den."),
    ("I hid in a secret room behind the piano.", "The secret room: next to the den."),
    ("A door behind the piano led to a secret room.", "The secret room: next to the den."),
    ("We had a pantry.\nIt was behind the piano.", "The pantry: next to the den."),
    ("Behind a curtain was a closet.", "The hall: with the curtain. The closet: next to the hall."),
  )
  start = after("The den had a piano. The hall was north of the den.")
  expect reply_to(start, lines).lines()[0].cut(' ').1 == reading
}

test "a room that only comes up with furniture that hides nothing isn't put behind it" {
  sentence = each("It was dusty behind the piano.", "Behind the piano I could hear the hall.")
  start = after("The den had a piano. The hall was north of the porch.")
  expect not reply_to(start, sentence).contains("next to")
}

expect reply_to(boxed_house(), "We had a pantry.\nIt was hidden behind the wardrobe.")
  .ends_with("The secret room behind the wardrobe gives way to the pantry.")

expect reply_to(boxed_house(), "The kitchen had a kettle, and the space was warm.")
  == "[8] The kitchen: with the kettle."
