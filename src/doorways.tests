// Tries speaking of a door or stairs that the house has already, and of the front door.
import random
import ./english { capitalized }
import ./rule_helpers { doors_of }
import ./session { Session }
import ./visit_helpers {
  after, landing_then_kitchen, parlour_and, pick, random_line, rooms_recalling, tell, things_in,
  ways_from,
}

test "the door to a room that has one is that door" {
  side = each(Direction.north, Direction.east)
  sentence = each(
    "The door to the parlour was green.",
    "The door to the parlour was never shut.",
    "The door into the parlour had a brass handle.",
    "I listened at the door to the parlour.",
  )
  var session = parlour_and("The kitchen was {side.name} of the hall. {sentence} It had a piano.")
  expect session.house.trusted.size == 5
  expect things_in(session, "the parlour").ends_with("the piano")
  expect rooms_recalling(session, sentence) == "the parlour"
  expect rooms_recalling(session, "It had a piano.") == "the parlour"
  expect ways_from(session, "the kitchen") == "A door leads {side.opposite.name} to the hall."
  expect ways_from(session, "the parlour") == "A door leads east to the hall."
}

test "a door to a room, and the door to one that has none, are new doors" {
  (sentence, room) = each(
    ("There was a door to the parlour.", "parlour"),
    ("The door to the pantry was green.", "pantry"),
  )
  var session = parlour_and("The kitchen was north of the hall.")
  expect session.respond(sentence)[0] == "[4] The {room}: next to the kitchen."
  expect ways_from(session, "the kitchen").contains("the {room}")
}

test "the stairs to a room that has some are those stairs" {
  var session = parlour_and("{landing_then_kitchen} The stairs to the landing were steep.")
  expect session.house.trusted.size == 5
  expect ways_from(session, "the kitchen") == "A door leads south to the hall."
}

test "the front door joins no rooms" {
  sentence = "The front door opened into the hall."
  var session = parlour_and(
    "{landing_then_kitchen} The stairs to the landing were steep. The scullery was north of the kitchen. {sentence}"
  )
  expect session.house.trusted.size == 7
  expect ways_from(session, "the kitchen")
    == "Doors lead north to the scullery and south to the hall."
  expect rooms_recalling(session, sentence) == "the hall"
}

// Checks that a sentence is taken, belongs to this room alone, and leaves the house's shape alone.
fn expect_only_a_mention(before: Session, sentence: Str, room: Str) {
  var session = copy before
  reply = tell(edit session, sentence)
  is_same = session.house.plan.rooms == before.house.plan.rooms
    and doors_of(session.house) == doors_of(before.house)
    and session.house.trusted.has(before.house.sentences.size)
  expect "{sentence} {if is_same { "" } else { reply }}" == "{sentence} "
  expect "{sentence} {session.respond("It had a harp.")[0].cut(' ').1 else ""}"
    == "{sentence} {capitalized(room)}: with the harp."
  expect "{sentence} {rooms_recalling(session, sentence)}" == "{sentence} {room}"
}

// Tries sentences about each room of a drawn house, wherever the conversation had got to.
fn for_drawn_rooms(check: fn(Session, Str, edit random.Rng)) {
  for seed in 0..25 {
    var rng = random.new(seed), session = Session.new()
    for _ in 0..25 { _ = session.respond(random_line(edit rng)) }
    for room, _ in session.house.plan.rooms { check(session, room, edit rng) }
  }
}

const talk_of_a_way: List<Text> = [
  "The # was green.",
  "The old oak # creaked.",
  "That # was always cold.",
  "The # had a brass rail on it.",
  "The # had a crack in it.",
  "The # had a curtain across it.",
  "The # was never used.",
  "The # was green and stood next to the window.",
  "I listened at the #.",
  "Mum painted the # blue.",
  "We never used the #.",
  "It was the # that I loved.",
  "I remember the #, which was lovely.",
]

test "speaking of a door or stairs that a room has changes no way, and moves no room" {
  set_time_limit(120s)
  is_door = each(true, false)
  ways = if is_door {
    "door to|door into|doorway to|door leading to|door that led into|door through to"
  } else {
    "stairs to|staircase to|steps into|stairs which led to"
  }

  var count = 0
  for_drawn_rooms((session, room, edit rng) => {
    if not session.house.exits(room).any(exit => exit.side.is_level == is_door) { return }
    for pattern in talk_of_a_way {
      expect_only_a_mention(session, pattern.replace("#", "{pick(edit rng, ways)} {room}"), room)
      count += 1
    }
  })

  expect count > 100
}

const trips_by_the_stairs: List<Text> = [
  "The stairs led @ to #.",
  "The old staircase went @ to #.",
  "The stairs were steep and led @ to #.",
  "Every morning I came @ the stairs to #.",
  "Mum carried me @ the stairs into #.",
  "We took the stairs @ to #.",
  "# was @ the stairs.",
  "@ the stairs was #.",
]

test "taking the stairs between floors that have some changes no way, and moves no room" {
  set_time_limit(120s)
  var count = 0
  for seed in 0..25 {
    var rng = random.new(seed), session = after(landing_then_kitchen)
    _ = session.respond("The nursery was off the landing.")
    for _ in 0..20 { _ = session.respond(random_line(edit rng)) }
    house = copy session.house
    rooms = house.plan.rooms
    placed = rooms.keys().filter(room => not house.exits(room).is_empty())
    for start in placed {
      for flight in house.exits(start).filter(exit => not exit.side.is_level) {
        for room in placed.filter(each => rooms[each].floor == rooms[flight.to].floor) {
          _ = session.respond("go to {placed[rng.below(placed.size)]}")
          pattern = trips_by_the_stairs[rng.below(trips_by_the_stairs.size)]
          expect_only_a_mention(
            session,
            pattern.replace("@", flight.side.name).replace("#", room),
            room,
          )
          count += 1
        }
      }
    }
  }

  expect count > 150
}

test "a front or back door that's spoken of with one room joins it to no other" {
  set_time_limit(120s)
  pattern = each(
    "The # opened into @.",
    "The # led straight to @.",
    "The big green # to @ was never locked.",
    "A # opened north into @.",
    "Through the # you came into @.",
    "The # was green and opened into @.",
    "The #, which opened into @, was green.",
    "Steps went up to a # that led to @.",
  )
  for_drawn_rooms((session, room, edit rng) => {
    door = pick(edit rng, "front door|back door")
    expect_only_a_mention(session, pattern.replace("#", door).replace("@", room), room)
  })
}
