// Helpers for the tests that hold a conversation.
import random
import ./english { capitalized, listed }
import ./facts
import ./session { Session }

// Gives the session each of the lines, and returns its reply to the last.
pub fn tell(edit session: Session, lines: Str) -> Text {
  var reply = List<Text>()
  for line in lines.lines() { reply = session.respond(line) }
  reply.join("\n")
}

pub fn continued(start: Session, lines: Str) -> Session {
  var session = copy start
  _ = tell(edit session, lines)
  session
}

// The reply that the last of the lines would get.
pub fn reply_to(start: Session, lines: Str) -> Text {
  var session = copy start
  tell(edit session, lines)
}

pub fn after(lines: Str) -> Session { continued(Session.new(), lines) }

// Houses to start from.

// Sentences 1 to 6, which end with the question about the box.
pub const readme_house = """
  The hall was long and narrow, with a grandfather clock and a walnut wardrobe.
  On the left was the parlour, about fifteen by twelve feet. It had an upright piano.
  The kitchen was at the end of the hall. There was an iron stove and a stuffed heron.
  The dining room was between the kitchen and the parlour.
  """

// There are secret rooms behind the wardrobe in the hall and the stove in the kitchen.
pub fn boxed_house(lines: Str = "") -> Session { after("{readme_house}\nyes\n{lines}") }

pub fn hall_and(lines: Str = "") -> Session { after("The hall had a clock.\n{lines}") }

pub fn reply_in_hall(lines: Str) -> Text { reply_to(hall_and(), lines) }

pub fn parlour_and(lines: Str) -> Session { hall_and("The parlour was west of the hall. {lines}") }

pub const parlour_then_kitchen =
  "The parlour was west of the hall. The kitchen was north of the hall."

pub const landing_then_kitchen =
  "Stairs led up from the hall to the landing. The kitchen was north of the hall."

pub const sample_rooms: List<Text> = [
  "the parlour",
  "the dining room",
  "Aunt Mary's bedroom",
  "my big brother's room",
]

// The kitchen is the room that's being talked about.
pub fn house_with(room: Str) -> Text {
  "{capitalized(room)} was west of the hall. The kitchen was north of the hall."
}

// Four rooms in a ring, with a gap of 4 by 12 feet in the middle.
pub const ring = """
  The hall was 4 by 20 feet, with a grandfather clock and a walnut wardrobe.
  The kitchen was east of the hall, 4 by 8 feet. It had an iron stove.
  The den was east of the kitchen, 10 by 20 feet. It had a piano.
  The study was 18 by 6 feet, and lay south of the hall and south of the den.
  """

// What a house has come to.

// The last line of what's said on coming into the room, which has to be the one about its ways.
pub fn ways_from(session: Session, room: Str) -> Text {
  ways = reply_to(session, "go to {room}").cut_last('\n').1 else ""
  expect ways.contains(" lead") or ways.contains("a way out")
  ways
}

pub fn things_in(session: Session, room: Str) -> Text {
  all = facts.furnishings(session.house.facts)
  listed(all.filter(each => each.room == room).map(each => each.thing.name))
}

pub fn rooms_recalling(session: Session, sentence: Str) -> Text {
  var visitor = copy session
  rooms = session.house.plan.rooms.keys()
  listed(rooms.filter(room => visitor.respond("go to {room}").has("  {sentence}")))
}

// An owner or a room as the replies have it, with "your" for "my".
pub fn to_writer(owner: Str) -> Text {
  owner.words().map(word => if word is "my" | "our" { "your" } else { word }).join(" ")
}

// Drawn lines.

pub fn pick(edit rng: random.Rng, choices: Str) -> Text {
  all = choices.split('|').list()
  all[rng.below(all.size)]
}

pub fn random_line(edit rng: random.Rng) -> Text {
  rooms = "hall|kitchen|den|study|pantry|porch|dining room|bedroom|attic"
  (a, b) = (pick(edit rng, rooms), pick(edit rng, rooms))
  side = pick(edit rng, "north|east|south|west")
  thing = pick(edit rng, "wardrobe|piano|clock|kettle|heron")
  match rng.below(24) {
    0..=4 => "The {a} was {side} of the {b}."
    5..=6 => "A door led from the {a} to the {b}."
    7..=9 => "The {a} was {2 + rng.below(18)} by {2 + rng.below(18)} feet."
    10..=11 => "The {a} had a {thing}{pick(edit rng, "|| against the {side} wall")}."
    12 => pick(
      edit rng,
      "Stairs led from the {a} to the {b}.|The {a} was above the {b}.|The {a} was upstairs.",
    )
    13 => pick(edit rng, "There was no door between the {a} and the {b}.|It was tiny.|It was huge.")
    14 => pick(edit rng, "The house was square.|The house was {20 + rng.below(30)} by 40.|yes")
    15 => pick(edit rng, "Behind the {thing} was the {a}.|This was a closet.")
    16 => "{pick(edit rng, "doubt |trust |")}{1 + rng.below(20)}"
    17..=19 => "look behind the {thing}"
    20..=21 => "go to the {a}"
    else => pick(edit rng, "{side}|up|back|look|rooms|examine the {thing}")
  }
}
