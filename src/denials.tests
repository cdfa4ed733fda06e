// Tries sentences with "no", "not" or "never". Those about doors are in missing_doors.tests.
import ./english { capitalized }
import ./visit_helpers {
  hall_and, house_with, parlour_and, reply_in_hall, sample_rooms, tell, things_in, to_writer,
}

test "a sentence with \"never\" is kept with the room that it names" {
  var session = hall_and(
    "The parlour was west of the hall. The kitchen was north of the hall. We were never allowed in the parlour. It had a piano."
  )
  expect tell(edit session, "go to the parlour")
    .contains("  We were never allowed in the parlour.\n  It had a piano.")
  expect tell(edit session, "examine the piano") == "  It had a piano."
  kitchen = tell(edit session, "go to the kitchen")
  expect not kitchen.contains("allowed") and not kitchen.contains("piano")
}

test "a sentence with \"no\" is kept with the room that it names, and adds nothing" {
  var session = hall_and(
    "The kitchen was north of the hall. There was no piano in the hall. There was no attic."
  )
  expect tell(edit session, "look").contains("  There was no piano in the hall.")
  expect tell(edit session, "examine the piano") == "You don't remember anything like that here."
  expect not tell(edit session, "north").contains("piano")
  expect tell(edit session, "rooms") == "You remember the hall and the kitchen."
}

test "a denial doesn't keep a room in the house" {
  var session = hall_and("The attic was dusty. The den was cold.")
  expect tell(edit session, "There was no attic.") == "[4] Kept with the attic."
  _ = tell(edit session, "doubt 2")
  expect tell(edit session, "rooms") == "You remember the hall and the den."
}

const denials: List<Text> = [
  "We were never allowed in #.",
  "We weren't allowed into #.",
  "I never entered #.",
  "Mum did not use #.",
  "No one ever sat in #.",
  "There was no piano in #.",
  "There wasn't a bed or a closet in #.",
  "The fire was never lit in #.",
  "It was never warm in #.",
  "# had no piano.",
  "I ran to # without shoes.",
  "We never opened # door.",
  "We never cleaned #'s windows.",
  "We didn't sit in # most days.",
]

const other_memories: List<Text> = [
  "We loved #.",
  "Nobody went in #.",
  "#'s walls were yellow.",
  "# door was green.",
  "We sat in # most days.",
]

test "a sentence that names one room is read back there, and nowhere else" {
  set_time_limit(120s)
  room = each(sample_rooms)
  for pattern in denials + other_memories {
    sentence = capitalized(pattern.replace("#", room))
    places = [room[..], "the hall", "the kitchen"].filter(
      place => reply_in_hall("{house_with(room)} {sentence}\ngo to {place}").contains(sentence)
    )
    expect "{sentence} {places.join(", ")}" == "{sentence} {room}"
  }
}

test "a denial that names one room adds nothing, and makes that room \"it\"" {
  set_time_limit(120s)
  room = each(sample_rooms)
  for pattern in denials {
    told = "{house_with(room)} {capitalized(pattern.replace("#", room))}"
    expect reply_in_hall("{told}\nIt was small, with a rug.")
      == "[5] {capitalized(to_writer(room))}: small, with the rug."
    expect reply_in_hall("{told}\nrooms")
      == "You remember the hall, {to_writer(room)} and the kitchen."
    for thing in ["piano", "bed", "fire", "shoes"] {
      expect reply_in_hall("{told}\nexamine the {thing}").starts_with("You don't remember")
    }
  }
}

// Each verb that "not" can be run into, as it would come before a noun.
const short_denials = """
  isn't, aren't, ain't, wasn't, weren't, hasn't been, haven't been, hadn't been, don't seem to be,
  doesn't seem to be, didn't use to be, can't be, can’t have been, cannot have been, won't have been,
  couldn't have been, wouldn't have been, shouldn't have been, mustn't have been, mightn't have been
  """

test "a \"not\" denies just as much when it's run into its verb" {
  set_time_limit(120s)
  (pattern, reply) = each(
    ("There # any doors between the hall and the kitchen.", "The kitchen: no door to the hall."),
    ("Between the hall and the kitchen there # a door.", "The kitchen: no door to the hall."),
    ("There # any chairs in the parlour.", "Kept with the parlour."),
    ("The parlour # east of the hall.", "Kept with the parlour and the hall."),
    ("The parlour had a rug, and there # a sofa.", "The parlour: with the rug."),
  )
  for verb in short_denials.split(',') {
    sentence = pattern.replace("#", verb.trim())
    expect "{sentence} {reply_in_hall("{house_with("the parlour")}\n{sentence}").lines()[0]}"
      == "{sentence} [4] {reply}"
  }
}

test "a room that we never went into was there all the same" {
  var session = parlour_and("We never went into the attic. It had a trunk.")
  expect tell(edit session, "rooms") == "You remember the hall, the parlour and the attic."
  expect things_in(session, "the attic") == "the trunk"
}

test "a room that we were never allowed in was there too, but one that's denied wasn't" {
  var session = hall_and("We were never allowed in the attic. It had a trunk. There was no cellar.")
  expect tell(edit session, "rooms") == "You remember the hall and the attic."
  expect things_in(session, "the attic") == "the trunk"
}

test "a room that we never went into stays when its other sentences are doubted" {
  var session = hall_and("The attic was dusty. We never went into the attic.\ndoubt 2")
  expect tell(edit session, "rooms") == "You remember the hall and the attic."
}

test "\"we never went into\" adds just what \"nobody ever went into\" does" {
  set_time_limit(120s)
  way = each("go into", "go up to", "enter", "venture into")
  for room in sample_rooms
      + ["the huge attic", "Mum's kitchen", "the garden", "the room", "the bedrooms"] {
    for after in ["", "\nIt had a trunk.", "\nrooms", "\nGran's kitchen was cold."] {
      expected = reply_in_hall("Nobody would ever {way} {room}.{after}")
      for denial in ["We would never", "I didn't", "No one would"] {
        line = "{denial} {way} {room}."
        expect "{line} {reply_in_hall(line + after)}" == "{line} {expected}"
      }
    }
  }
}

expect reply_in_hall("We never went into the attic or the cellar.\nrooms")
  == "You remember the hall, the attic and the cellar."

expect reply_in_hall("We never went into an attic. Mum never locked the door to the pantry.\nrooms")
  == "You remember the hall."

test "never being in a room adds it, and makes it \"it\"" {
  sentence = each(
    "We never played in the attic.",
    "We never played hide and seek in the attic.",
    "The children weren't allowed up in the attic.",
    "Tom was not allowed in the attic.",
    "We were never allowed to sleep in the attic.",
    "Mum never let us in the attic.",
    "No one ever sat in the attic.",
    "I'd never been inside the attic.",
    "I never set foot in the attic.",
    "Dad didn't work in the attic.",
  )
  expect reply_in_hall("{sentence}\nIt had a trunk.") == "[3] The attic: with the trunk."
}

test "other denials add no room" {
  sentence = each(
    "There was no piano in the attic.",
    "There was never anyone in the attic.",
    "It was never warm in the attic.",
    "It wasn't in the attic.",
    "The fire was never lit in the attic.",
    "The clock never sat in the attic.",
    "The trombone was not in the attic.",
    "We had no heating in the attic.",
    "We didn't have heating in the attic.",
    "We never had one in the attic.",
    "We never kept coal in the attic.",
    "We never played in an attic.",
    "We never played in the garden.",
    "We never knocked on the attic door.",
  )
  expect reply_in_hall("{sentence}\nrooms") == "You remember the hall."
}
