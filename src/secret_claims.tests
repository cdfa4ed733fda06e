// Tries what a writer might say of wardrobes and spaces, and sees which secret rooms give way.
import ./english { capitalized }
import ./session { Session }
import ./visit_helpers { after, boxed_house, reply_to, ring, tell }

test "a secret room gives way to the room that the writer puts there" {
  var session = after("{ring}\nopen the wardrobe")
  walls = copy session.house.plan.rooms
  line = each(
    "Behind the wardrobe was a pantry.",
    "The pantry was behind the walnut wardrobe.",
    "This was a pantry.",
    "It was the pantry.",
    "The secret room was really the pantry.",
    "The secret room behind the wardrobe was the pantry.",
    "The pantry was 4 by 12, east of the hall and west of the den.",
    "A pantry lay south of the kitchen, 12 by 4.",
  )
  expect tell(edit session, line).ends_with(
    "The secret room behind the walnut wardrobe gives way to the pantry.\nYou find yourself in the pantry."
  )
  expect session.house.secrets.is_empty()
  expect walls.all((name, area) => session.house.plan.rooms[name] == area)
}

test "a room that's already on that side of the hall moves into the space that it claims" {
  var session = after("{ring}\nopen the wardrobe")
  expect tell(edit session, each("This was the kitchen.", "Behind the wardrobe was the kitchen."))
    .contains("gives way to the kitchen.\nYou find yourself in the kitchen.")
}

test "a room that can't be in the space that it claims is asked about" {
  var session = after("{ring}\nThe bedroom was upstairs.")
  expect tell(edit session, "Behind the wardrobe was the bedroom.")
    .contains("least sure of: 7 or 8?")
  expect tell(edit session, "7").contains("gives way to the bedroom.")
}

test "a claim can be doubted and trusted again, even after the rooms have moved" {
  var session = after("{ring}\nBehind the wardrobe was a pantry.")
  expect tell(edit session, "doubt 7").contains("Something doesn't add up.")
  expect tell(edit session, "trust 7").ends_with("gives way to the pantry.")
  _ = tell(edit session, "doubt 7")
  _ = tell(edit session, "The hall was upstairs.")
  expect tell(edit session, "trust 7").starts_with("[7] The pantry: east of the hall.")
}

test "a secret room keeps what the writer doesn't claim" {
  var session = after(ring)
  expect tell(edit session, "Behind the wardrobe was a closet, 4 by 4.")
    .ends_with("draws back to make space for the closet.")
  expect session.house.secrets.map(secret => secret.size()) == [8]
}

test "a room of no stated size takes the shape of the gap that it has to go in" {
  var session = after(ring)
  expect tell(edit session, "The library was south of the kitchen.")
    .ends_with("gives way to the library.")
}

test "not every sentence about a secret room claims it" {
  var session = after("{ring}\nopen the wardrobe")
  _ = tell(
    edit session,
    each(
      "It was cold.",
      "Behind the wardrobe was a penny.",
      "The bathroom was green.",
      "It was a long passage.",
    ),
  )
  expect session.house.secrets.map(secret => secret.size()) == [12]
}

test "a room whose bed stood next to the wardrobe doesn't move into the secret room" {
  var session = after(ring)
  expect tell(edit session, "My bedroom had a bed next to the wardrobe.")
    .starts_with("[7] Your bedroom: with the bed and the wardrobe.\nWhere was your bedroom?")
  expect session.house.secrets.map(secret => secret.size()) == [12]
}

// Each floor is a ring of rooms around a gap. The wardrobes in the hall and on the landing hide
// secret rooms, and the one in the porch hides nothing.
const two_rings = """
  The hall was 4 by 20 feet, with a wardrobe. The kitchen was east of the hall, 4 by 8 feet.
  The den was east of the kitchen, 10 by 20 feet.
  The study was 18 by 6 feet, and lay south of the hall and south of the den.
  The landing was upstairs. It was 4 by 20 feet, with a wardrobe.
  The bathroom was east of the landing, 4 by 8 feet. The nursery was east of the bathroom, 10 by 20 feet.
  The library was 18 by 6 feet, and lay south of the landing and south of the nursery.
  The porch was west of the hall, with a wardrobe.
  """

fn house_with_two_secrets() -> Session {
  var session = Session.new()
  for line in two_rings.lines() { _ = session.respond(line) }
  expect secret_rooms(session) == "{hall_secret} and {landing_secret}."
    or secret_rooms(session) == "{landing_secret} and {hall_secret}."
  session
}

const hall_secret = "behind the wardrobe in the hall"

const landing_secret = "behind the wardrobe on the landing"

fn secret_rooms(session: Session) -> Text {
  var asking = copy session
  asking.respond("rooms")[1].trim_prefix("Cold air comes from ")
}

// The lines of a reply that ask about a sentence, or tell of a change to a secret room.
fn upsets(start: Session, line: Str) -> Text {
  var session = copy start
  reply = session.respond(line)
  reply.filter(each => each.contains("can't make") or each.starts_with("The secret room")).join(" ")
}

test "a sentence that puts no room in a secret room's space leaves every secret room alone" {
  set_time_limit(120s)
  pattern = each(
    "# had a bed next to the wardrobe.",
    "# had a stool beside the wardrobe, and a rug.",
    "# had a mirror behind the wardrobe.",
    "# was cold, with a mirror behind the wardrobe.",
    "# was cold. It had a chair in front of the wardrobe.",
    "# was next to the wardrobe.",
    "Beside the wardrobe was #.",
    "In front of the wardrobe we could smell #.",
    "# was a small space with a gap under the door.",
    "# was cold, with a gap under the window.",
    "# was really a gap.",
    "The space under the stairs was #.",
    "The space over the door was where # began.",
    "The gap in the hedge was #.",
  )
  start = house_with_two_secrets()
  for room in ["my bedroom", "the den", "the nursery", "the porch", "the hall", "the landing"] {
    sentence = capitalized(pattern.replace("#", room))
    expect "{sentence} {upsets(start, sentence)}" == "{sentence} "
  }
}

test "a room behind a wardrobe claims what that wardrobe hides, whatever was spoken of last" {
  set_time_limit(120s)
  pattern = each(
    "Behind the wardrobe @ was a closet.",
    "Behind # wardrobe was a closet.",
    "A closet lay behind the wardrobe @.",
    "@, behind the wardrobe, was a closet.",
    "Through the wardrobe @ was a closet.",
    "# had a closet behind the wardrobe.",
    "# was cold. It had a closet behind the wardrobe.",
    "# was cold. Behind the wardrobe was a closet.",
    "# was cold. The closet, with its jars, was beyond the wardrobe.",
  )
  start = house_with_two_secrets()
  for (place, left) in [
    ("in the hall", "{landing_secret}."),
    ("on the landing", "{hall_secret}."),
    ("in the porch", secret_rooms(start)),
  ] {
    for last in ["the hall", "the landing", "the kitchen"] {
      line = capitalized(pattern.replace("@", place).replace("#", place.cut(' ').1 else ""))
      var session = copy start
      _ = session.respond("We sat in {last}. {line}")
      expect "{line} {secret_rooms(session)}" == "{line} {left}"
    }
  }
}

test "the space goes to the room that it's said to be, whatever it's called until then" {
  set_time_limit(120s)
  subject = each("The secret room", "The room", "This room", "The space", "The gap", "The place")
  start = house_with_two_secrets()
  for room in ["the pantry", "a pantry", "really the pantry"] {
    for last in ["the hall", "the kitchen"] {
      line = "We sat in {last}. {subject} behind the wardrobe in the hall was {room}."
      expect "{line} {upsets(start, line)}"
        == "{line} The secret room behind the wardrobe gives way to the pantry."
    }
  }

  expect upsets(start, "{subject} behind the wardrobe in the hall was dark.") == ""
}

expect reply_to(boxed_house(), "We had a pantry.\nIt was hidden behind the wardrobe.")
  .ends_with("The secret room behind the wardrobe gives way to the pantry.")
