// Tries walking through the writer's own rooms.
import random
import ./misses { no_rooms }
import ./secret_prose { where_to_look }
import ./session { Session }
import ./visit_helpers { after, hall_and, pick, random_line, reply_to, tell }

test "a name that fits two rooms leads to the one that's next door" {
  session = after("""
    The hall had a clock.
    The front bedroom was east of the hall.
    The kitchen was north of the hall.
    The back bedroom was north of the kitchen.
    """)
  expect reply_to(session, "go to the bedroom").starts_with("You are in the front bedroom.")
  expect reply_to(session, "north\ngo to the bedroom").starts_with("You are in the back bedroom.")
}

const cottage = """
  The hall was  LONG, with a clock. A door led north to the kitchen. It had a stove.
  The den was east of the hall. The study was east of the hall too.
  Stairs led up from the hall to my bedroom. The attic was dusty.
  """

test "walks through doors, and gives back the writer's words as they were written" {
  var session = after(cottage)
  expect tell(edit session, "north") == """
    You are in the kitchen.
      A door led north to the kitchen.
      It had a stove.
    A door leads south to the hall.
    """
  expect tell(edit session, "north") == "You don't remember a door in the north wall."
  expect tell(edit session, "examine the stove") == "  It had a stove."
  expect tell(edit session, "examine clock") == "You remember the clock in the hall, not here."
  expect tell(edit session, "go to my room")
    .starts_with("You pass through the hall.\nYou are in your bedroom.")
  expect tell(edit session, "down").contains("\n  The hall was  LONG, with a clock.\n")
  expect tell(edit session, "east").starts_with("That way lie the den and the study.")
  expect tell(edit session, "back").starts_with("You are in your bedroom.")
  expect tell(edit session, "go to the attic").starts_with("You can't remember the way")
}

test "a description is about the room that the walker has come to" {
  var session = after("{cottage}\nnorth")
  expect tell(edit session, "To the west was a pantry.") == "[8] The pantry: west of the kitchen."
  _ = tell(edit session, "west")
  _ = tell(edit session, "doubt 8")
  expect tell(edit session, "look").starts_with("You are in the hall.")
}

test "there's nowhere to walk until there's a room" {
  var session = Session.new()
  expect tell(edit session, each("look", "north", "rooms")) == no_rooms
}

test "doors in one wall are listed together, and so are rooms that are adrift" {
  var session = after(cottage)
  expect tell(edit session, "look").ends_with(
    "Doors lead north to the kitchen; east to the den and the study. Stairs lead up to your bedroom."
  )
  expect tell(edit session, "We had a porch and a cellar.")
    .contains("Where were the porch and the cellar?")
}

test "every door that's told of can be walked, and every secret room entered as the hint says" {
  set_time_limit(120s)
  furniture = "a wardrobe|my wardrobe|an old wardrobe|a big oak wardrobe|Mum's wardrobe|Dad's wardrobe|two wardrobes|a press|a chest|a chest of drawers|bookshelves|a clock|a grandfather clock"
  var doors = 0, visits = 0
  for seed in 0..60 {
    var rng = random.new(seed), session = hall_and("The house was square.")
    for _ in 0..25 { _ = session.respond(random_line(edit rng)) }
    for _ in 0..rng.below(5) {
      _ = session.respond("The hall had {pick(edit rng, furniture)}.")
    }

    house = copy session.house
    for room, _ in house.plan.rooms {
      for exit in house.exits(room) {
        ways = session.respond("go to {room}").filter(line => line.contains(" lead"))
        expect ways is [line] and line.contains("{exit.side.name} to ") and line.contains(exit.to)
        expect session.respond(exit.side.name)[0].contains(exit.to)
        doors += 1
      }
    }

    for secret in house.secrets {
      expect tell(edit session, "rooms").contains(where_to_look(secret))
      _ = session.respond("go to {secret.entrance.room}")
      expect session.respond("look behind {secret.cover.name}")[0]
        == "You squeeze behind {secret.cover.name}, and the wall isn't there."
      expect session.walker?.secret == secret
      visits += 1
    }
  }

  expect doors > 300 and visits > 100
}

test "naming a thing's room in a command does what going there first does, and keeps no sentence" {
  set_time_limit(120s)
  var visits = 0
  for seed in 0..30 {
    var rng = random.new(seed), start = hall_and("The house was square.")
    for _ in 0..25 { _ = start.respond(random_line(edit rng)) }
    for secret in start.house.secrets {
      (cover, room) = (secret.cover.name, secret.entrance.room)
      for verb in ["look behind", "go behind", "open", "examine", "look at"] {
        var in_one = copy start, in_two = copy start
        _ = in_two.respond("go to {room}")
        expected = tell(edit in_two, "{verb} {cover}")
        expect tell(edit in_one, "{verb} {cover} {english.in_room(room)}").ends_with(expected)
        expect tell(edit in_one, "look") == tell(edit in_two, "look")
        expect in_one.house.sentences == start.house.sentences
        visits += 1
      }
    }
  }

  expect visits > 100
}
