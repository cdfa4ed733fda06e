// Tries what a writer might say of wardrobes and spaces, and sees which secret rooms give way.
import ./english { capitalized }
import ./session { Session }
import ./visits { after, continued, readme_house, reply_to }

// Each floor is a ring of rooms around a gap. The wardrobes in the hall and on the landing hide
// secret rooms, and the one in the porch hides nothing.
const two_rings = """
  The hall was 4 by 20 feet, with a wardrobe. The kitchen was east of the hall, 4 by 8 feet.
  The den was east of the kitchen, 10 by 20 feet.
  The study was 18 by 6 feet, and lay south of the hall and south of the den.
  The landing was upstairs. It was 4 by 20 feet, with a wardrobe.
  The bathroom was east of the landing, 4 by 8 feet. The nursery was east of the bathroom, 10 by 20 feet.
  The library was 18 by 6 feet, and lay south of the landing and south of the nursery.
  The porch was west of the hall, with a wardrobe.
  """

fn house_with_two_secrets() -> Session {
  var session = Session.new()
  for line in two_rings.lines() { _ = session.respond(line) }
  expect secret_rooms(session) == "{hall_secret} and {landing_secret}."
    or secret_rooms(session) == "{landing_secret} and {hall_secret}."
  session
}

const hall_secret = "behind the wardrobe in the hall"
const landing_secret = "behind the wardrobe on the landing"

fn secret_rooms(session: Session) -> Text {
  var asking = copy session
  asking.respond("rooms")[1].trim_prefix("Cold air comes from ")
}

// The lines of a reply that ask about a sentence, or tell of a change to a secret room.
fn upsets(start: Session, line: Str) -> Text {
  var session = copy start
  reply = session.respond(line)
  reply.filter(each => each.contains("can't make") or each.starts_with("The secret room")).join(" ")
}

test "a sentence that puts no room in a secret room's space leaves every secret room alone" {
  set_time_limit(120s)
  pattern = each(
    "# had a bed next to the wardrobe.",
    "# had a stool beside the wardrobe, and a rug.",
    "# had a mirror behind the wardrobe.",
    "# was cold, with a mirror behind the wardrobe.",
    "# was cold. It had a chair in front of the wardrobe.",
    "# was next to the wardrobe.",
    "Beside the wardrobe was #.",
    "In front of the wardrobe we could smell #.",
    "# was a small space with a gap under the door.",
    "# was cold, with a gap under the window.",
    "# was really a gap.",
    "The space under the stairs was #.",
    "The space over the door was where # began.",
    "The gap in the hedge was #.",
  )
  start = house_with_two_secrets()
  for room in ["my bedroom", "the den", "the nursery", "the porch", "the hall", "the landing"] {
    sentence = capitalized(pattern.replace("#", room))
    expect "{sentence} {upsets(start, sentence)}" == "{sentence} "
  }
}

test "a room behind a wardrobe claims what that wardrobe hides, whatever was spoken of last" {
  set_time_limit(120s)
  pattern = each(
    "Behind the wardrobe @ was a closet.",
    "Behind # wardrobe was a closet.",
    "A closet lay behind the wardrobe @.",
    "@, behind the wardrobe, was a closet.",
    "Through the wardrobe @ was a closet.",
    "# had a closet behind the wardrobe.",
    "# was cold. It had a closet behind the wardrobe.",
    "# was cold. Behind the wardrobe was a closet.",
    "# was cold. The closet, with its jars, was beyond the wardrobe.",
  )
  start = house_with_two_secrets()
  for (place, left) in [
    ("in the hall", "{landing_secret}."),
    ("on the landing", "{hall_secret}."),
    ("in the porch", secret_rooms(start)),
  ] {
    for last in ["the hall", "the landing", "the kitchen"] {
      line = capitalized(pattern.replace("@", place).replace("#", place.cut(' ').1 else ""))
      var session = copy start
      _ = session.respond("We sat in {last}. {line}")
      expect "{line} {secret_rooms(session)}" == "{line} {left}"
    }
  }
}

test "the space goes to the room that it's said to be, whatever it's called until then" {
  set_time_limit(120s)
  subject = each("The secret room", "The room", "This room", "The space", "The gap", "The place")
  start = house_with_two_secrets()
  for room in ["the pantry", "a pantry", "really the pantry"] {
    for last in ["the hall", "the kitchen"] {
      line = "We sat in {last}. {subject} behind the wardrobe in the hall was {room}."
      expect "{line} {upsets(start, line)}"
        == "{line} The secret room behind the wardrobe gives way to the pantry."
    }
  }

  expect upsets(start, "{subject} behind the wardrobe in the hall was dark.") == ""
}

fn boxed_house() -> Session { after("{readme_house}\nyes") }
fn behind_the_wardrobe() -> Session { continued(boxed_house(), "look behind the wardrobe") }

const kept_behind_wardrobe = "Kept with the secret room behind the walnut wardrobe."

test "a secret room that's described from inside keeps the sentence, and nothing changes" {
  sentence = each(
    "The secret room was dark.",
    "It was tiny.",
    "It was six by four feet.",
    "It had a rocking horse.",
    "There was a rocking horse.",
    "This room was dark.",
    "I hid in the secret room.",
  )
  start = behind_the_wardrobe()
  expect reply_to(start, sentence) == "[8] {kept_behind_wardrobe}"
  session = continued(start, sentence)
  expect reply_to(session, "look") == reply_to(start, "look")
    .replace("\nThe way out", "\nYou remember:\n  {sentence}\nThe way out")
  for line in ["rooms", "back"] { expect reply_to(session, line) == reply_to(start, line) }
}

test "a secret room that's described from outside is the one behind that furniture" {
  sentence =
    each("Behind the wardrobe was a secret room.", "The secret room behind the wardrobe was dark.")
  session = continued(boxed_house(), sentence)
  expect reply_to(session, "rooms") == reply_to(boxed_house(), "rooms")
  expect reply_to(session, "look behind the wardrobe").contains(sentence)
  expect not reply_to(session, "look behind the stove in the kitchen").contains(sentence)
}
