import random
import ./english { capitalized }
import ./grid { Direction }
import ./rule_helpers { doors_of }
import ./visit_helpers {
  after, hall_and, landing_then_kitchen, parlour_and, pick, random_line, rooms_recalling, tell,
  things_in, ways_from,
}

test "says how each sentence was understood, and asks where a new room was" {
  var session = Session.new()
  expect tell(
    edit session,
    "We moved there in 1974. The hall was long, with a clock and a rug. I loved it.",
  ) == """
    [1] Kept.
    [2] The hall: long, with the clock and the rug.
    [3] Kept with the hall.
    """
  expect tell(edit session, "The den was 4m by 3m.") == """
    [4] The den: about 13 by 10 feet.
    Where was the den? Tell me which room it was next to, or how you got there.
    """
  expect tell(edit session, "It was 90,000 feet long.").contains("How big was it?")
}

test "asks about a sentence that won't fit, and goes by the answer" {
  var session = after("The den was north of the hall. It had a piano.")
  expect tell(edit session, "The hall was north of the den.") == """
    [3] I can't make all of these fit together:
      [1] The den was north of the hall.
      [3] The hall was north of the den.
    Which are you least sure of: 1 or 3? Until you say, 3 is set aside.
    """
  expect tell(edit session, "2").starts_with("I haven't asked about that one.")
  expect tell(edit session, "1") == """
    Set aside, but kept: [1] The den was north of the hall.
    [3] The hall: north of the den.
    """
  expect tell(edit session, "trust 1").contains("least sure of: 1 or 3?")
  expect tell(edit session, "1") == "Set aside, but kept: [1] The den was north of the hall."
  expect tell(edit session, "recall") == """
    [1] The den was north of the hall.  (set aside)
    [2] It had a piano.
    [3] The hall was north of the den.
    """
  expect tell(edit session, each("doubt 0", "trust 4", "4")).starts_with("There's no sentence")
}

test "asks again about a sentence that contradicts itself" {
  var session = Session.new()
  expect tell(edit session, "The den was north of the hall and south of the hall.")
    .contains("even by itself")
  expect session.house.plan.rooms.is_empty()
}

const cottage = """
  The hall was  LONG, with a clock. A door led north to the kitchen. It had a stove.
  The den was east of the hall. The study was east of the hall too.
  Stairs led up from the hall to my bedroom. The attic was dusty.
  """

test "walks through doors, and gives back the writer's words as they were written" {
  var session = after(cottage)
  expect tell(edit session, "north") == """
    You are in the kitchen.
      A door led north to the kitchen.
      It had a stove.
    A door leads south to the hall.
    """
  expect tell(edit session, "north") == "You don't remember a door in the north wall."
  expect tell(edit session, "examine the stove") == "  It had a stove."
  expect tell(edit session, "examine clock") == "You remember the clock in the hall, not here."
  expect tell(edit session, "go to my room")
    .starts_with("You pass through the hall.\nYou are in your bedroom.")
  expect tell(edit session, "down").contains("\n  The hall was  LONG, with a clock.\n")
  expect tell(edit session, "east").starts_with("That way lie the den and the study.")
  expect tell(edit session, "back").starts_with("You are in your bedroom.")
  expect tell(edit session, "go to the attic").starts_with("You can't remember the way")
}

test "a description is about the room that the walker has come to" {
  var session = after("{cottage}\nnorth")
  expect tell(edit session, "To the west was a pantry.") == "[8] The pantry: west of the kitchen."
  _ = tell(edit session, "west")
  _ = tell(edit session, "doubt 8")
  expect tell(edit session, "look").starts_with("You are in the hall.")
}

test "there's nowhere to walk until there's a room" {
  var session = Session.new()
  expect tell(edit session, each("look", "north", "rooms")) == no_rooms
}

test "asks once whether the house was a box, and finds what its walls shut in" {
  var session =
    after("The hall had a wardrobe. East of it was a kitchen. The den was west of the hall.")
  expect tell(edit session, "yes") == "I haven't asked anything that takes a yes or a no."
  expect tell(edit session, "A porch was south of the hall.").ends_with("(yes or no)")
  expect not tell(edit session, "It was cold.").contains("?")
  is_box = each(true, false)
  expect tell(edit session, if is_box { "Yes, it was." } else { "no" })
      .contains("behind the wardrobe")
    == is_box
  expect session.house.secrets.is_empty() != is_box
}

test "doors in one wall are listed together, and so are rooms that are adrift" {
  var session = after(cottage)
  expect tell(edit session, "look").ends_with(
    "Doors lead north to the kitchen; east to the den and the study. Stairs lead up to your bedroom."
  )
  expect tell(edit session, "We had a porch and a cellar.")
    .contains("Where were the porch and the cellar?")
}

test "the door to a room that has one is that door" {
  side = each(Direction.north, Direction.east)
  sentence = each(
    "The door to the parlour was green.",
    "The door to the parlour was never shut.",
    "The door into the parlour had a brass handle.",
    "I listened at the door to the parlour.",
  )
  var session = parlour_and("The kitchen was {side.name} of the hall. {sentence} It had a piano.")
  expect session.house.trusted.size == 5
  expect things_in(session, "the parlour").ends_with("the piano")
  expect rooms_recalling(session, sentence) == "the parlour"
  expect rooms_recalling(session, "It had a piano.") == "the parlour"
  expect ways_from(session, "the kitchen") == "A door leads {side.opposite.name} to the hall."
  expect ways_from(session, "the parlour") == "A door leads east to the hall."
}

test "a door to a room, and the door to one that has none, are new doors" {
  (sentence, room) = each(
    ("There was a door to the parlour.", "parlour"),
    ("The door to the pantry was green.", "pantry"),
  )
  var session = parlour_and("The kitchen was north of the hall.")
  expect session.respond(sentence)[0] == "[4] The {room}: next to the kitchen."
  expect ways_from(session, "the kitchen").contains("the {room}")
}

test "the stairs to a room that has some are those stairs" {
  var session = parlour_and("{landing_then_kitchen} The stairs to the landing were steep.")
  expect session.house.trusted.size == 5
  expect ways_from(session, "the kitchen") == "A door leads south to the hall."
}

test "the front door joins no rooms" {
  sentence = "The front door opened into the hall."
  var session = parlour_and(
    "{landing_then_kitchen} The stairs to the landing were steep. The scullery was north of the kitchen. {sentence}"
  )
  expect session.house.trusted.size == 7
  expect ways_from(session, "the kitchen")
    == "Doors lead north to the scullery and south to the hall."
  expect rooms_recalling(session, sentence) == "the hall"
}

test "every door that's told of can be walked, and every secret room entered as the hint says" {
  set_time_limit(120s)
  furniture = "a wardrobe|my wardrobe|an old wardrobe|a big oak wardrobe|Mum's wardrobe|Dad's wardrobe|two wardrobes|a press|a chest|a chest of drawers|bookshelves|a clock|a grandfather clock"
  var doors = 0, visits = 0
  for seed in 0..60 {
    var rng = random.new(seed), session = hall_and("The house was square.")
    for _ in 0..25 { _ = session.respond(random_line(edit rng)) }
    for _ in 0..rng.below(5) {
      _ = session.respond("The hall had {pick(edit rng, furniture)}.")
    }

    house = copy session.house
    for room, _ in house.plan.rooms {
      for exit in house.exits(room) {
        ways = session.respond("go to {room}").filter(line => line.contains(" lead"))
        expect ways is [line] and line.contains("{exit.side.name} to ") and line.contains(exit.to)
        expect session.respond(exit.side.name)[0].contains(exit.to)
        doors += 1
      }
    }

    for secret in house.secrets {
      expect tell(edit session, "rooms").contains(where_to_look(secret))
      _ = session.respond("go to {secret.entrance.room}")
      expect session.respond("look behind {secret.cover.name}")[0]
        == "You squeeze behind {secret.cover.name}, and the wall isn't there."
      expect session.walker?.secret == secret
      visits += 1
    }
  }

  expect doors > 300 and visits > 100
}

test "naming a thing's room in a command does what going there first does, and keeps no sentence" {
  set_time_limit(120s)
  var visits = 0
  for seed in 0..30 {
    var rng = random.new(seed), start = hall_and("The house was square.")
    for _ in 0..25 { _ = start.respond(random_line(edit rng)) }
    for secret in start.house.secrets {
      (cover, room) = (secret.cover.name, secret.entrance.room)
      for verb in ["look behind", "go behind", "open", "examine", "look at"] {
        var in_one = copy start, in_two = copy start
        _ = in_two.respond("go to {room}")
        expected = tell(edit in_two, "{verb} {cover}")
        expect tell(edit in_one, "{verb} {cover} {english.in_room(room)}").ends_with(expected)
        expect tell(edit in_one, "look") == tell(edit in_two, "look")
        expect in_one.house.sentences == start.house.sentences
        visits += 1
      }
    }
  }

  expect visits > 100
}

// Checks that a sentence is taken, belongs to this room alone, and leaves the house's shape alone.
fn expect_only_a_mention(before: Session, sentence: Str, room: Str) {
  var session = copy before
  reply = tell(edit session, sentence)
  is_same = session.house.plan.rooms == before.house.plan.rooms
    and doors_of(session.house) == doors_of(before.house)
    and session.house.trusted.has(before.house.sentences.size)
  expect "{sentence} {if is_same { "" } else { reply }}" == "{sentence} "
  expect "{sentence} {session.respond("It had a harp.")[0].cut(' ').1 else ""}"
    == "{sentence} {capitalized(room)}: with the harp."
  expect "{sentence} {rooms_recalling(session, sentence)}" == "{sentence} {room}"
}

// Tries sentences about each room of a drawn house, wherever the conversation had got to.
fn for_drawn_rooms(check: fn(Session, Str, edit random.Rng)) {
  for seed in 0..25 {
    var rng = random.new(seed), session = Session.new()
    for _ in 0..25 { _ = session.respond(random_line(edit rng)) }
    for room, _ in session.house.plan.rooms { check(session, room, edit rng) }
  }
}

const talk_of_a_way: List<Text> = [
  "The # was green.",
  "The old oak # creaked.",
  "That # was always cold.",
  "The # had a brass rail on it.",
  "The # had a crack in it.",
  "The # had a curtain across it.",
  "The # was never used.",
  "The # was green and stood next to the window.",
  "I listened at the #.",
  "Mum painted the # blue.",
  "We never used the #.",
  "It was the # that I loved.",
  "I remember the #, which was lovely.",
]

test "speaking of a door or stairs that a room has changes no way, and moves no room" {
  set_time_limit(120s)
  is_door = each(true, false)
  ways = if is_door {
    "door to|door into|doorway to|door leading to|door that led into|door through to"
  } else {
    "stairs to|staircase to|steps into|stairs which led to"
  }

  var count = 0
  for_drawn_rooms((session, room, edit rng) => {
    if not session.house.exits(room).any(exit => exit.side.is_level == is_door) { return }
    for pattern in talk_of_a_way {
      expect_only_a_mention(session, pattern.replace("#", "{pick(edit rng, ways)} {room}"), room)
      count += 1
    }
  })

  expect count > 100
}

const trips_by_the_stairs: List<Text> = [
  "The stairs led @ to #.",
  "The old staircase went @ to #.",
  "The stairs were steep and led @ to #.",
  "Every morning I came @ the stairs to #.",
  "Mum carried me @ the stairs into #.",
  "We took the stairs @ to #.",
  "# was @ the stairs.",
  "@ the stairs was #.",
]

test "taking the stairs between floors that have some changes no way, and moves no room" {
  set_time_limit(120s)
  var count = 0
  for seed in 0..25 {
    var rng = random.new(seed), session = after(landing_then_kitchen)
    _ = session.respond("The nursery was off the landing.")
    for _ in 0..20 { _ = session.respond(random_line(edit rng)) }
    house = copy session.house
    rooms = house.plan.rooms
    placed = rooms.keys().filter(room => not house.exits(room).is_empty())
    for start in placed {
      for flight in house.exits(start).filter(exit => not exit.side.is_level) {
        for room in placed.filter(each => rooms[each].floor == rooms[flight.to].floor) {
          _ = session.respond("go to {placed[rng.below(placed.size)]}")
          pattern = trips_by_the_stairs[rng.below(trips_by_the_stairs.size)]
          expect_only_a_mention(
            session,
            pattern.replace("@", flight.side.name).replace("#", room),
            room,
          )
          count += 1
        }
      }
    }
  }

  expect count > 150
}

test "a front or back door that's spoken of with one room joins it to no other" {
  set_time_limit(120s)
  pattern = each(
    "The # opened into @.",
    "The # led straight to @.",
    "The big green # to @ was never locked.",
    "A # opened north into @.",
    "Through the # you came into @.",
    "The # was green and opened into @.",
    "The #, which opened into @, was green.",
    "Steps went up to a # that led to @.",
  )
  for_drawn_rooms((session, room, edit rng) => {
    door = pick(edit rng, "front door|back door")
    expect_only_a_mention(session, pattern.replace("#", door).replace("@", room), room)
  })
}

// The rooms in the tour's order, each with the ways that its paragraph may say that it's reached.
fn slow_itinerary(house: House) -> Map<Text, List<Text>> {
  var toured = Map<Text, List<Text>>()
  while toured.size < house.plan.rooms.size {
    left = house.plan.rooms.keys().filter(room => not toured.has(room))
    ways = toured.keys().flat_map(from => house.exits(from).map(exit => (copy from, exit)))
    onward = ways.filter(way => left.has(way.1.to))
    doors = onward.filter(way => way.1.side is not :up | :down)
    usable = if doors.is_empty() { onward } else { doors }
    room = left.first_where(room => usable.any(way => way.1.to == room)) else left[0]
    toured[room] = usable
      .filter(way => way.1.to == room)
      .map(
        way => "{way.1.side.name}{if doors.is_empty() { " the stairs" } else { "" }} from {way.0}."
      )
  }

  toured
}

test "the tour has each room once, and each sentence in the last room that reads it back" {
  set_time_limit(120s)
  var told_in_secret = 0
  for seed in 0..40 {
    var rng = random.new(seed), session = Session.new()

    // Spaces before the full stop make each sentence unlike the others.
    for turn in 0..30 {
      _ = session.respond(random_line(edit rng).replace(".", "{" ".repeat(turn)}."))
    }

    _ = session.respond("The secret room was colder than the hall.")
    house = session.house

    // For each paragraph, the words that it may have, and what `look` shows there.
    var stops = List<(List<Text>, List<Text>)>()
    for room, ways in slow_itinerary(house) {
      no_way: Text = if stops.is_empty() { "where the tour begins" } else { "somewhere" }
      leads = if ways.is_empty() { [no_way] } else { ways }
      stops.push((leads.map(way => "{capitalized(room)} is {way}"), Walker(room).look(house)))
      for secret in house.secrets.filter(secret => secret.entrance.room == room) {
        stops.push((["behind {secret.cover.name}"], secret_prose.secret_text(house, secret)))
      }
    }

    var opening = "", close = "", told = List.filled(stops.size, Text(""))
    for index, Sentence { text, .. } in house.sentences {
      if text == "yes" { continue }
      if not house.trusted.has(index) {
        close.add(" {text}")
      } else if stops.find_last_where(stop => stop.1.has("  {text}")) is some(at) {
        told[at].add(" {text}")
        if stops[at].0[0].starts_with("behind") { told_in_secret += 1 }
      } else {
        opening.add(" {text}")
      }
    }

    var paragraphs = session.tour()
    whole = paragraphs.join("\n")
    expect house.sentences.all(each => each.text == "yes" or whole.count(each.text) == 1)
    if not opening.is_empty() { expect paragraphs.remove(0) == opening.trim() }
    if not close.is_empty() {
      expect paragraphs.pop() == "You are less sure of the rest.{close}"
    }

    expect paragraphs.size == stops.size and not whole.has('?') and not whole.has('[')
    for at, paragraph in paragraphs {
      expect stops[at].0.any(lead => paragraph.contains(lead)) and paragraph.ends_with(told[at])
    }
  }

  expect told_in_secret > 10
}
