// Tries what a writer might say of the stairs, and judges it only by the replies.
import ./session { Session }
import ./visit_helpers { after, continued, reply_to, ways_from }

// How the sentence was read, without its number.
fn reading_of(story: Str, sentence: Str) -> Text {
  var session = after(story)
  session.respond(sentence)[0].cut(' ').1 else panic("a reading follows its number")
}

// What's said on coming into the room.
fn visit(session: Session, room: Str) -> List<Text> {
  var visitor = copy session
  visitor.respond("go to {room}")
}

const kitchen = "The kitchen was north of the hall."

test "the stairs rise from the room that they were put in, once it's said where to" {
  first = each(
    "The stairs were in the hall.",
    "The hall had a staircase.",
    "There was a steep staircase in the hall.",
    "The stairs went up from the hall.",
  )
  last = each("At the top of the stairs was the landing.", "The stairs led up to the landing.")
  var session = after("{first} {kitchen}")
  var walking = copy session  // Walking would turn the talk back to the hall.
  expect walking.respond("up") == ["You don't remember any stairs going up from here."]
  expect session.respond(last) == ["[3] The landing: upstairs from the hall."]
  expect ways_from(session, "the hall")
    == "A door leads north to the kitchen. Stairs lead up to the landing."
  expect ways_from(session, "the kitchen") == "A door leads south to the hall."
}

test "stairs that weren't put anywhere start from the room last spoken of" {
  expect reading_of("The hall had a clock. {kitchen}", "At the top of the stairs was the landing.")
    == "The landing: upstairs from the kitchen."
  expect reading_of("The stairs were in the hall. {kitchen}", "Steps led down to the cellar.")
    == "The cellar: downstairs from the kitchen."
}

const ways_to_put_stairs: List<Text> = [
  "The stairs were in #.",
  "The stairs must have been in #.",
  "The staircase stood in the corner of #.",
  "The stairs were at the end of #.",
  "The stairs began in #.",
  "The stairs in # were never swept.",
  "The stairs were steep and rose from #.",
  "The stairs wound up from #.",
  "From # the stairs went up.",
  "A flight of stairs led up from #.",
  "In # there was a spiral staircase.",
  "In # were a mirror and a steep flight of stairs.",
  "We had a staircase in #.",
  "In # we had a staircase.",
  "The front door opened into #, with its staircase.",
  "# had a cupboard under the stairs.",
  "# was cold, and there was a staircase.",
  "I remember the stairs in #.",
  "# had a mirror and a steep staircase.",
  "# was cold, with a staircase.",
  "# was cold and had a staircase.",
  "# was cold. It had the stairs.",
  "# was where the stairs were.",
  "# stairs were steep.",
]

const ways_to_lead_up: List<Text> = [
  "At the top of the stairs was #.",
  "The stairs led to #.",
  "The staircase went up to #.",
  "The stairs to # were steep.",
  "I climbed the stairs to #.",
  "Up the stairs was #.",
  "At the top of the stairs, on the left, was #.",
  "The stairs came down from #.",
  "The stairs ended on #.",
  "The stairs had a red carpet and led to #.",
  "The stairs were next to the kitchen and led up to #.",
  "The stairs were steep and led up to #.",
  "The stairs were steep. They led up to #.",
  "The stairs, which were steep, led up to #.",
  "# had a chest. The stairs led up to it.",
]

test "however the stairs were put in a room, they start there, whatever room was spoken of last" {
  set_time_limit(120s)
  pattern = each(ways_to_put_stairs)
  rooms: List<Text> = ["the hall", "the parlour", "the kitchen"]
  for index, room in rooms {
    story = """
      The parlour was west of the hall. {kitchen} {pattern.replace("#", room)}
      We sat in {rooms[(index + 1) % 3]}.
      """
    start = after(story)
    expect not rooms.any(each => ways_from(start, each).contains("Stairs"))
    for way in ways_to_lead_up {
      var session = copy start
      _ = session.respond(way.replace("#", "the landing"))
      expect "{way} {ways_from(session, "the landing")}" == "{way} Stairs lead down to {room}."
    }
  }
}

test "other ways up and down leave the stairs where they were put" {
  other = each(
    "Steps led down to the cellar.",
    "Steps led down from the hall to the cellar.",
    "A ladder led up to the loft.",
    "The back stairs were in the kitchen.",
    "The porch had stone steps.",
    "Stairs led from the kitchen to the garden.",
    "The attic stairs were steep.",
    "The stairs weren't in the kitchen.",
    "From the kitchen you could see the stairs.",
    "The stairs could be seen from the kitchen.",
    "The stairs were next to the kitchen.",
    "The stairs were by the kitchen door.",
    "In the kitchen we could hear the stairs.",
    "The kitchen had a view of the stairs.",
  )
  session = after(
    "The stairs were in the hall. {kitchen} {other} The kitchen was warm. At the top of the stairs was the landing."
  )
  expect ways_from(session, "the landing") == "Stairs lead down to the hall."
}

test "stairs that were not in the kitchen but in the hall start in the hall" {
  story = "{kitchen} The stairs were not in the kitchen but in the hall. The kitchen had a stove."
  expect reading_of(story, "The stairs led up to the landing.")
    == "The landing: upstairs from the hall."
}

test "a room that the stairs were next to isn't at their top" {
  expect reading_of(
    "The hall had a clock.",
    "The stairs went up from the hall, next to the kitchen.",
  ) == "The hall: with the stairs."
}

test "saying what a door or stairs were near adds no way to that room, and moves no way" {
  set_time_limit(120s)
  pattern = each(
    "The stairs went up from the hall#. At the top of the stairs was the landing.",
    "The stairs were at the end of the hall#. The stairs led up to the landing.",
    "The stairs went up from the hall#, to the landing.",
    "Stairs led from the hall#, to the landing.",
    "The stairs in the hall#, led to the landing.",
    "A staircase off the hall#, led up to the landing.",
    "The stairs from the hall to the landing were steep#.",
    "A door led from the hall#, to the landing.",
    "A door in the hall#, led to the landing.",
  )
  story = "The den was east of the hall. {kitchen}"
  plain = after("{story} {pattern.replace("#", "")}")
  for near in [
    "next to the kitchen",
    "beside the kitchen and the den",
    "behind the kitchen",
    "just past the den",
    "in front of the kitchen",
    "between the kitchen and the den",
    "south of the kitchen",
  ] {
    told = pattern.replace("#", ", {near}")
    var session = after("{story} {told}")
    expect not session.respond("recall").any(line => line.ends_with("(set aside)"))
    for room in ["the hall", "the kitchen", "the den", "the landing"] {
      expect "{told} {ways_from(session, room)}" == "{told} {ways_from(plain, room)}"
    }
  }
}

test "a room that's named after the one at the top of the stairs gets no stairs" {
  place = each("next to the bathroom", "east of the bathroom", "above the kitchen")
  expect reading_of(kitchen, "Stairs led up from the hall to the landing, {place}.")
    == "The landing: upstairs from the hall, {place}."
}

test "the stairs start where they were put, whether they go up or down, until that's doubted" {
  (story, sentence, reading) = each(
    ("", "The stairs led down to the cellar.", "The cellar: downstairs from the hall."),
    ("\ndoubt 1", "The stairs led up to the landing.", "The landing: upstairs from the kitchen."),
    (
      "\ndoubt 1",
      "The stairs to the landing were in the hall.",
      "The landing: upstairs from the hall.",
    ),
    (
      "The stairs led to the landing. It had a staircase. My bedroom was north of the landing.",
      "The stairs led up to the attic.",
      "The attic: upstairs from the landing.",
    ),
  )
  expect reading_of("The stairs were in the hall. {kitchen} {story}", sentence) == reading
}

expect reading_of(kitchen, "To the north was the den, with a staircase.")
  == "The den: north of the kitchen, with the stairs."

const two_floors = "Stairs led up from the hall to the landing. {kitchen}"

test "coming down the stairs to a room builds no flight to it" {
  sentence = "Every morning I came down the stairs to the kitchen."
  session = after("{two_floors} My bedroom was north of the landing. {sentence}")
  expect ways_from(session, "my bedroom") == "A door leads south to the landing."
  expect ways_from(session, "the kitchen") == "A door leads south to the hall."
  expect visit(session, "the kitchen").has("  {sentence}")
}

test "\"the stairs\" between two floors are the ones that are there, and others can be added" {
  (sentence, rooms) = each(
    ("The stairs led to the landing.", "the hall"),
    ("The stairs went up to the landing.", "the hall"),
    ("At the top of the stairs was the landing.", "the hall"),
    ("The stairs went down to the hall.", "the hall"),
    ("The stairs led from the landing to the hall.", "the hall"),
    ("The stairs by the kitchen led up to the landing.", "the hall"),
    ("The back stairs led up to the landing.", "the hall and the kitchen"),
    ("A staircase led up to the landing.", "the hall and the kitchen"),
    ("Stairs led up to the landing.", "the hall and the kitchen"),
    ("The stairs led up from the kitchen to the landing.", "the hall and the kitchen"),
  )
  var session = after("{two_floors} {sentence}")
  expect not session.respond("recall").any(line => line.contains("set aside"))
  expect ways_from(session, "the landing") == "Stairs lead down to {rooms}."
  expect ways_from(session, "the kitchen").contains("Stairs") == rooms.contains("kitchen")
}

test "a new room that's reached by the stairs is next to the one at their end" {
  sentence = each("I climbed the stairs to my bedroom.", "Up the stairs was my bedroom.")
  var session = after(two_floors)
  expect session.respond(sentence)[0] == "[3] Your bedroom: next to the landing."
  expect ways_from(session, "my bedroom") == "A door leads west to the landing."
  expect ways_from(session, "the kitchen") == "A door leads south to the hall."
}

test "a room with no place yet goes next to that end of the flight, wherever the talk had got to" {
  set_time_limit(120s)
  (sentence, end) = each(
    ("I climbed the stairs to the study.", "the landing"),
    ("Dad went up the steep staircase and into the study.", "the landing"),
    ("I climbed the hall stairs to the study.", "the landing"),
    ("The stairs in the hall led to the study.", "the landing"),
    ("The study was up the stairs.", "the landing"),
    ("At the top of the staircase was the study.", "the landing"),
    ("At the head of the stairs a door led to the study.", "the landing"),
    ("I came down the stairs from the study to the kitchen.", "the landing"),
    ("We ran down the stairs to the study.", "the hall"),
    ("Mum descended the stairs to the study.", "the hall"),
    ("Down the stairs was the study.", "the hall"),
    ("At the foot of the stairs was the study.", "the hall"),
    ("At the bottom of the stairs a door led to the study.", "the hall"),
    ("A door under the stairs led to the study.", "the hall"),
  )
  for flight in [
    "Stairs led up from the hall to the landing.",
    "Stairs led down from the landing to the hall.",
    "The stairs were in the hall. They led up to the landing.",
  ] {
    for last in ["the hall", "the kitchen", "the landing", "my bedroom", "the study"] {
      story = "{flight} {kitchen} My bedroom was north of the landing. We sat in {last}."
      expect "{story} {reading_of(story, sentence)}" == "{story} The study: next to {end}."
    }
  }
}

test "stairs to a floor that has none, or that have a name or a room of their own, are new" {
  (story, sentence, reading) = each(
    ("", "The stairs led down to the den.", "The den: downstairs from the kitchen."),
    ("", "I went down the stairs to the cellar.", "The cellar: downstairs from the kitchen."),
    ("", "The kitchen stairs led to the landing.", "The landing: upstairs from the kitchen."),
    (
      "",
      "The stairs joined the kitchen to the landing.",
      "The landing: upstairs from the kitchen.",
    ),
    (
      "",
      "I climbed the stairs from the landing to the den.",
      "The den: upstairs from the landing.",
    ),
    ("It had a staircase.", "The stairs led to the den.", "The den: upstairs from the kitchen."),
    (
      "My bedroom was north of the landing.",
      "I climbed the stairs to the attic.",
      "The attic: upstairs from your bedroom.",
    ),
    (
      "My bedroom was north of the landing.",
      "The stairs led up to the nursery.",
      "The nursery: upstairs from your bedroom.",
    ),
  )
  expect reading_of("{two_floors} {story}", sentence) == reading
}

test "of several flights, the newest that was called the same is meant" {
  (sentence, reading) = each(
    ("I climbed the stairs to the study.", "The study: next to the landing."),
    ("I climbed the back stairs to the study.", "The study: next to the nursery."),
    ("At the top of the stairs was the study.", "The study: next to the landing."),
    ("The back stairs led up to the nursery.", "Kept with the nursery."),
    ("The steps went down to the cellar.", "Kept with the cellar."),
    ("The stairs went down to the cellar.", "Kept with the cellar."),
  )
  story = """
    {two_floors} The back stairs led up to the nursery. Steps led down to the cellar.
    The parlour was west of the hall.
    """
  expect reading_of(story, sentence) == reading
}

expect reading_of(
  "{kitchen} Stairs led down to the cellar.",
  "At the top of the stairs was the landing.",
) == "The landing: upstairs from the kitchen."

// The rooms that have the thing, and then those where it's read back.
fn rooms_with(session: Session, thing: Str) -> (List<Text>, List<Text>) {
  var having = List<Text>(), recalling = List<Text>()
  for room in ["the hall", "the landing", "the kitchen", "the study", "the cellar"] {
    var visitor = copy session
    lines = visitor.respond("go to {room}")
    if lines[0].starts_with("You haven't told me") { continue }
    if visitor.respond("examine the {thing}")[0].starts_with("  ") { having.push(room) }
    if lines.any(line => line.contains(thing)) { recalling.push(room) }
  }

  (having, recalling)
}

fn expect_only_in(room: Text, thing: Str, story: Str) {
  expect "{story} {rooms_with(after(story), thing)}" == "{story} {([room], [room])}"
}

test "a thing that's on or under the stairs, or at their foot, is in the room at their foot" {
  (sentence, thing) = each(
    ("There was a telephone at the foot of the stairs.", "telephone"),
    ("There was a cupboard under the stairs.", "cupboard"),
    ("A clock stood on the stairs.", "clock"),
    ("The stairs had a red carpet.", "carpet"),
  )
  expect_only_in("the hall", thing, "{two_floors} {sentence}")
  expect_only_in("the hall", thing, "The stairs were in the hall. {kitchen} {sentence}")
}

test "the foot of the stairs to the cellar is in the cellar" {
  story =
    "{two_floors} The stairs led down to the cellar. At the foot of the stairs stood a mangle."
  expect ways_from(after(story), "the cellar") == "Stairs lead up to the kitchen."
  expect_only_in("the cellar", "mangle", story)
}

test "however a thing is put by the stairs, it's at their foot, wherever the talk had got to" {
  set_time_limit(120s)
  sentence = each(
    "At the bottom of the stairs stood a lamp.",
    "At the very foot of the staircase, there was a lamp.",
    "Beneath the stairs were a chest and a lamp.",
    "Mum kept a lamp underneath the stairs.",
    "The lamp on the stairs was never lit.",
    "There was a lamp on the bottom stair.",
    "There was a lamp that stood on the stairs.",
    "A lamp hung halfway up the stairs.",
    "Brass lamps lined the stairs.",
    "The stairs were steep, with a lamp.",
    "The stairs were steep and had a lamp.",
    "The stairs were steep. They had a lamp at their foot.",
    "There was a lamp in the cupboard under the stairs.",
    "In the cupboard under the stairs was a lamp.",
    "The cupboard under the stairs held a lamp.",
    "There was a cupboard under the stairs, where Mum kept a lamp.",
    "There was a table under the stairs. On it stood a lamp.",
  )
  for flight in [
    "Stairs led up from the hall to the landing.",
    "A staircase led down from the landing to the hall.",
    "The hall had a staircase. The landing was upstairs.",
  ] {
    for last in ["the hall", "the kitchen", "the landing", "the study"] {
      story = "{flight} {kitchen} The study was north of the landing. {last} had a cupboard."
      expect_only_in("the hall", "lamp", "{story} {sentence}")
    }
  }
}

test "a thing by the stairs is in any room that's named, and a flight can be picked out" {
  cellar = "The stairs led down to the cellar."
  (sentence, room) = each(
    ("In the kitchen there was a lamp under the stairs.", "the kitchen"),
    ("There was a lamp under the stairs in the kitchen.", "the kitchen"),
    ("There was a lamp at the top of the stairs.", "the landing"),
    ("The landing was dark. A lamp stood by the stairs.", "the landing"),
    ("The back stairs led up to the study. A lamp stood on the stairs.", "the hall"),
    ("The back stairs led up to the study. A lamp stood on the back stairs.", "the kitchen"),
    (
      "The hall was cold. {cellar} The stairs went up from the hall. A lamp stood on the stairs.",
      "the hall",
    ),
    ("{cellar} The hall was cold. A lamp stood on the stairs.", "the cellar"),
    ("{cellar} The stairs were in the hall. {kitchen} A lamp stood on the stairs.", "the hall"),
  )
  expect_only_in(room, "lamp", "{two_floors} {sentence}")
  expect rooms_with(
    after("{two_floors} {cellar} A lamp stood on the stairs to the landing."),
    "lamp",
  ).0 == ["the hall"]
}

test "a door that comes up with the stairs is still a door" {
  sentence = each(
    "The hall had a staircase and a door to the den.",
    "The hall had a door to the den and a staircase.",
    "The stairs were in the hall, by the door to the den.",
    "The stairs were in the hall. The hall led past the stairs to the den.",
    "A door led from the den to the hall, with its staircase.",
  )
  session = after("{sentence} {kitchen} The stairs led up to the landing.")
  expect ways_from(session, "the den").starts_with("A door leads")
  expect ways_from(session, "the hall").ends_with(" Stairs lead up to the landing.")
}

test "a room at the top of the stairs that has a place gets no new door, and is \"it\"" {
  story = """
    {two_floors} My bedroom was north of the landing. The study was north of my bedroom.
    At the top of the stairs was the study.
    """
  expect ways_from(after(story), "the study") == "A door leads south to your bedroom."
  expect reading_of(story, "It had a desk.") == "The study: with the desk."
}

expect reading_of("The stairs were in the hall.", "Up the stairs were the landing and my bedroom.")
  == "The landing: upstairs from the hall. Your bedroom: next to the landing."

test "talk of an attic or a cellar doesn't turn the stairs round, or move them" {
  aside = each(
    "We were never allowed in the attic.",
    "A ladder led up to the attic. It had a trunk.",
    "Stairs led down to the cellar. It had a mangle.",
  )
  for way in ["The stairs led to", "I climbed the stairs to", "At the top of the stairs was"] {
    expect reading_of("The stairs were in the hall. {kitchen} {aside}", "{way} the landing.")
      == "The landing: upstairs from the hall."
    expect reading_of("{two_floors} The attic was dusty.", "{way} the study.")
      == "The study: next to the landing."
  }
}

expect reading_of(
  two_floors,
  "There was a lamp on the stairs and a clock at the top of the stairs.",
) == "The hall: with the lamp. The landing: with the clock."

expect not reading_of(two_floors, "Mum went up the stairs to bed.").contains("hall")

test "a room that was some doors down has no place yet, and no stairs" {
  distance = each("one door down", "two doors down", "two doors up", "three doors along")
  sentence = "My bedroom was {distance} from the kitchen."
  expect reply_to(after(kitchen), sentence).contains("\nWhere was your bedroom?")
  session = after("{kitchen} {sentence}")
  expect ways_from(session, "the kitchen") == "A door leads south to the hall."
  expect reply_to(session, "My bedroom was east of the hall.")
    == "[3] Your bedroom: east of the hall."
}

test "counting doors gives no place, floor or way, however it's put" {
  set_time_limit(120s)
  pattern = each(
    "The den was # from the kitchen.",
    "The den was just #.",
    "The den lay # the hall from the kitchen.",
    "# from the kitchen was the den.",
    "#, on the left, was the den.",
    "We had a den. It was # from the kitchen.",
  )
  for count in ["two", "4", "two or three", "a few", "several", "a couple of"] {
    for way in ["down", "up", "along", "further down"] {
      line = pattern.replace("#", "{count} doors {way}")
      session = after("{kitchen} {line}")
      expect "{line} {ways_from(session, "the den")}"
        == "{line} You don't remember a way out of here yet."
      expect ways_from(session, "the kitchen") == "A door leads south to the hall."
      expect reply_to(session, "rooms") == "You remember the kitchen, the hall and the den."
    }
  }
}

test "doors that lead somewhere still do, when there are two" {
  (sentence, reading) = each(
    ("There were two doors down to the cellar.", "The cellar: downstairs from the kitchen."),
    ("Two doors along the hall led to the den.", "The den: next to the hall."),
    ("The hall had two doors along the east wall, to the den.", "The den: east of the hall."),
  )
  expect reading_of(kitchen, sentence) == reading
}

test "one door down, up or along is read as two doors are" {
  pattern = each(
    "The den was # from the kitchen.",
    "The den was just #.",
    "The den lay # the hall from the kitchen.",
    "# from the kitchen was the den.",
    "#, on the left, was the den.",
    "There was # to the cellar.",
    "There was # the east wall, to the den.",
    "# the hall led to the den.",
    "The hall had # the east wall, to the den.",
  )
  for way in ["down", "up", "along", "further down"] {
    two = pattern.replace("There was", "There were").replace("#", "two doors {way}")

    // The reply may repeat the sentence's own word.
    expected = reply_to(after(kitchen), two).replace("doors", "door")
    for count in ["one", "1"] {
      one = pattern.replace("#", "{count} door {way}")
      expect "{one} {reply_to(after(kitchen), one)}" == "{one} {expected}"
    }
  }
}

expect reading_of(kitchen, "A door up from the kitchen led to the attic.")
  == "The attic: upstairs from the kitchen."

const kitchen_and_den = "{kitchen} The den was east of the hall."

test "stairs that were between two rooms of one floor are kept, and are no flight" {
  session = after("{kitchen_and_den} The stairs were between the kitchen and the den.")
  expect not reply_to(session, "recall").contains("set aside")
  expect reply_to(session, "go to the {each("hall", "kitchen", "den")}\nup")
    == "You don't remember any stairs going up from here."
}

test "stairs between two placed rooms are a flight just when the rooms are on different floors" {
  pattern = each(
    "The stairs were between #.",
    "There was a staircase between #.",
    "Between # were the back stairs.",
    "The stairs went up between #.",
    "A ladder stood between #.",
  )
  for upstairs in ["The landing was upstairs.", "Stairs led up from the hall to the landing."] {
    start = after("{kitchen_and_den} {upstairs} The study was north of the landing.")
    for (one, other) in [("kitchen", "den"), ("hall", "kitchen"), ("study", "landing")] {
      sentence = pattern.replace("#", "the {one} and the {other}")
      expect "{sentence} {reply_to(start, sentence)}"
        == "{sentence} [5] Kept with the {one} and the {other}."
    }

    expect reply_to(start, pattern.replace("#", "the kitchen and the study"))
      .starts_with("[5] The study: upstairs from the kitchen.")
  }
}

test "the way to the attic rises from the landing, and not from the kitchen" {
  sentence = each("The stairs led up to the attic.", "A ladder led up to the attic.")
  start = after("The stairs went up from the hall to the landing. {kitchen}")
  expect reply_to(start, sentence).lines()[0] == "[3] The attic: upstairs from the landing."
  expect ways_from(continued(start, sentence), "the kitchen") == "A door leads south to the hall."
}

test "unless its start is named, the way to an attic rises from the highest floor that stairs reach" {
  set_time_limit(120s)
  sentence = each(
    "The stairs led up to the attic.",
    "Stairs led to the attic.",
    "There was a ladder to the attic.",
    "I climbed the stairs to the attic.",
    "The stairs to the attic were steep.",
    "Up a ladder was the attic.",
    "The back stairs were steep and led up to the attic.",
  )
  bedroom = "My bedroom was north of the landing."
  for (story, start) in [
    (kitchen, "the kitchen"),
    ("{kitchen} Steps led down to the cellar. The cellar was damp.", "the kitchen"),
    (two_floors, "the landing"),
    ("Stairs led down from the landing to the hall. {kitchen}", "the landing"),
    ("{two_floors} {bedroom}", "your bedroom"),
    ("{two_floors} A door led from the landing to my bedroom.", "your bedroom"),
    ("{two_floors} {bedroom} The hall was cold.", "the landing"),
    ("{two_floors} {bedroom} The attic was dusty.", "the landing"),
    ("{two_floors} Stairs led down to the cellar.", "the landing"),
    ("{two_floors} Stairs led up from the landing to the nursery. {bedroom}", "the nursery"),
  ] {
    expect "{story} {reading_of(story, sentence)}" == "{story} The attic: upstairs from {start}."
  }
}

test "the way to an attic starts in any room that's named for it, and isn't built twice" {
  lines = each(
    "Stairs led up from the kitchen to the attic.",
    "It had a ladder to the attic.",
    "In the kitchen a ladder led up to the attic.",
    "The kitchen had a ladder. The hall was cold. The ladder led up to the attic.",
    "Stairs led up from the kitchen to the attic. I climbed the stairs to the attic.",
    "The attic was above the kitchen. The kitchen was warm. A ladder led up to the attic.",
  )
  session = after("{two_floors} {lines}")
  expect ways_from(session, "the attic") == "Stairs lead down to the kitchen."
  expect not reply_to(session, "recall").contains("set aside")
}

const guessed_stairs = "{kitchen} At the top of the stairs was the landing."

test "putting the stairs in a room at neither end is asked about" {
  (start, sentence) = (after(guessed_stairs), "The stairs were in the hall.")
  expect reply_to(start, sentence)
    .ends_with("least sure of: 2 or 3? Until you say, 3 is set aside.")
  session = continued(start, sentence)
  for room in ["the hall", "the kitchen", "the landing"] {
    expect visit(session, room) == visit(start, room)
  }

  expect reply_to(session, "2").ends_with("[3] The hall: with the stairs.")
  expect reply_to(session, "2\nThe stairs led up to the landing.")
    == "[4] The landing: upstairs from the hall."
}

test "however the stairs are put in a room after a guess, they start there or the writer is asked" {
  set_time_limit(120s)
  pattern = each(ways_to_put_stairs + ["The stairs to the landing were in #."])
  start = after("The parlour was west of the hall. {guessed_stairs}")

  // "A staircase" is another flight, and a thing under the stairs is in any room that's named.
  is_that_flight = not ["a staircase", "a spiral", "a steep", "A flight", "its", "under"].any(
    each => pattern.contains(each)
  )
  for room in ["the hall", "the parlour", "the kitchen"] {
    line = pattern.replace("#", room)
    is_asked = reply_to(start, line).contains("least sure of: 3 or ")
    has_stairs = ways_from(continued(start, line), room).contains("Stairs lead up")
    expect "{line} {is_asked} {has_stairs}"
      == "{line} {is_that_flight and room != "the kitchen"} {room == "the kitchen"}"
  }
}

test "the same stairs can't be in two places, in whatever order the sentences are trusted" {
  (story, numbers) = each(
    ("{two_floors}\nThe stairs were in the kitchen.", "1 or 3"),
    (
      "{kitchen} The back stairs led up to the landing.\nThe back stairs were in the hall.",
      "2 or 3",
    ),
    ("{guessed_stairs} The stairs were in the hall.\ntrust 3", "2 or 3"),
    ("{guessed_stairs} The stairs were in the hall.\n2\ntrust 2", "2 or 3"),
    ("{guessed_stairs}\ndoubt 2\nThe stairs were in the hall.\ntrust 2", "2 or 3"),
    ("The stairs were in the hall.\ndoubt 1\n{guessed_stairs}\ntrust 1", "1 or 3"),
  )
  expect reply_to(Session.new(), story).contains("least sure of: {numbers}?")
}

test "other stairs don't clash, and nor do those that are put at their own ends" {
  story = each(
    "{kitchen} The stairs led down to the cellar. The stairs were in the hall.",
    "{kitchen} The back stairs led up to the landing. The stairs were in the hall.",
    "{guessed_stairs} The back stairs were in the hall.",
    "{guessed_stairs} The stairs were on the landing.",
    "{guessed_stairs} The hall had a staircase. The stairs were in the hall.",
    "{guessed_stairs} The stairs to the cellar were in the hall.",
    "{guessed_stairs} The stairs were in the hall and led down to the cellar.",
    "{guessed_stairs} The stairs went down from the hall.",
    "{guessed_stairs} My bedroom was north of the landing. The stairs went up from my bedroom.",
    "{two_floors} The kitchen stairs were steep.",
    "{two_floors} The kitchen had a cupboard under the stairs.",
    "{two_floors} The kitchen was at the foot of the stairs.",
    "The stairs were in the hall. {kitchen} Stairs led up from the kitchen to the landing.",
  )
  expect not reply_to(after(story), "recall").contains("set aside")
}

test "doubting the flight that the stairs were leaves a house that can still be described" {
  story = """
    {two_floors} Stairs led up from the kitchen to the landing. The stairs were in the kitchen.
    doubt 3
    """
  expect reading_of(story, "The den was east of the hall.") == "The den: east of the hall."
}
