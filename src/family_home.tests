// Tries whole kinds of sentence about a family home, and judges them only by the replies.
import ./english { capitalized }
import ./session { Session }
import ./visit_helpers { house_with, reply_in_hall, sample_rooms, to_writer }

const denials: List<Text> = [
  "We were never allowed in #.",
  "We weren't allowed into #.",
  "I never entered #.",
  "Mum did not use #.",
  "No one ever sat in #.",
  "There was no piano in #.",
  "There wasn't a bed or a closet in #.",
  "The fire was never lit in #.",
  "It was never warm in #.",
  "# had no piano.",
  "I ran to # without shoes.",
  "We never opened # door.",
  "We never cleaned #'s windows.",
  "We didn't sit in # most days.",
]

const other_memories: List<Text> = [
  "We loved #.",
  "Nobody went in #.",
  "#'s walls were yellow.",
  "# door was green.",
  "We sat in # most days.",
]

test "a sentence that names one room is read back there, and nowhere else" {
  set_time_limit(120s)
  room = each(sample_rooms)
  for pattern in denials + other_memories {
    sentence = capitalized(pattern.replace("#", room))
    places = [room[..], "the hall", "the kitchen"].filter(
      place => reply_in_hall("{house_with(room)} {sentence}\ngo to {place}").contains(sentence)
    )
    expect "{sentence} {places.join(", ")}" == "{sentence} {room}"
  }
}

test "a denial that names one room adds nothing, and makes that room \"it\"" {
  set_time_limit(120s)
  room = each(sample_rooms)
  for pattern in denials {
    told = "{house_with(room)} {capitalized(pattern.replace("#", room))}"
    expect reply_in_hall("{told}\nIt was small, with a rug.")
      == "[5] {capitalized(to_writer(room))}: small, with the rug."
    expect reply_in_hall("{told}\nrooms")
      == "You remember the hall, {to_writer(room)} and the kitchen."
    for thing in ["piano", "bed", "fire", "shoes"] {
      expect reply_in_hall("{told}\nexamine the {thing}").starts_with("You don't remember")
    }
  }
}

// Each verb that "not" can be run into, as it would come before a noun.
const short_denials = """
  isn't, aren't, ain't, wasn't, weren't, hasn't been, haven't been, hadn't been, don't seem to be,
  doesn't seem to be, didn't use to be, can't be, can’t have been, cannot have been, won't have been,
  couldn't have been, wouldn't have been, shouldn't have been, mustn't have been, mightn't have been
  """

test "a \"not\" denies just as much when it's run into its verb" {
  set_time_limit(120s)
  (pattern, reply) = each(
    ("There # any doors between the hall and the kitchen.", "The kitchen: no door to the hall."),
    ("Between the hall and the kitchen there # a door.", "The kitchen: no door to the hall."),
    ("There # any chairs in the parlour.", "Kept with the parlour."),
    ("The parlour # east of the hall.", "Kept with the parlour and the hall."),
    ("The parlour had a rug, and there # a sofa.", "The parlour: with the rug."),
  )
  for verb in short_denials.split(',') {
    sentence = pattern.replace("#", verb.trim())
    expect "{sentence} {reply_in_hall("{house_with("the parlour")}\n{sentence}").lines()[0]}"
      == "{sentence} [4] {reply}"
  }
}

// The hall's doors, in a house where the kitchen is being talked about.
fn hall_doors_after(sentence: Str) -> Text {
  "{sentence} {reply_in_hall("{house_with("the parlour")} {sentence}\nlook").cut_last('\n').1 else ""}"
}

test "a door stays unless the writer says that there was none" {
  set_time_limit(120s)
  pattern = each(
    "Mum never locked the door #.",
    "We never used our door #.",
    "No one opened Mum's door #.",
    "There was no lock on the door #.",
    "I don't remember the door #.",
    "It wasn't the door #.",
    "We never locked a door #.",
    "We didn't slam doors #.",
    "We didn't lock any doors #.",
    "Mum locked no doors #.",
    "There was no lock on any door #.",
    "There was never a closed door #.",
    "There was no other door #.",
    "There wasn't another door #.",
    "There was no glass door #.",
    "There was no hatch #.",
    "There was no door on the cupboard #.",
    "We never had a door locked #.",
    "We were never without a door #.",
    "No, there was a door #.",
    "No door # was ever locked.",
    "There was no window, just a door #.",
    "There was no door to the garden, only the door #.",
    "You couldn't get by without opening a door #.",
  )
  for place in [
    "between the hall and the kitchen",
    "between them",
    "to the hall",
    "to the kitchen",
  ] {
    sentence = pattern.replace("#", place)
    expect hall_doors_after(sentence)
      == "{sentence} Doors lead north to the kitchen and west to the parlour."
  }
}

test "a denial takes away the door that it speaks of, and no other" {
  set_time_limit(120s)
  pattern = each(
    "There was no door #.",
    "There was never a door #.",
    "There had never been a connecting door #.",
    "There weren't any doors #.",
    "There wasn't even a door #.",
    "There was no window or door #.",
    "There was no door or hatch #.",
    "There was neither a window nor a door #.",
    "There was no sign of a door #.",
    "There never used to be a door #.",
    "We didn't have a door #.",
    "I don't remember a door #.",
    "Dad never built a door #.",
  )
  (both, north, west) = (
    "Doors lead north to the kitchen and west to the parlour.",
    "A door leads north to the kitchen.",
    "A door leads west to the parlour.",
  )
  for (place, doors) in [
    ("between the hall and the parlour", north),
    ("in the west wall of the hall", north),
    ("from the hall to the kitchen", west),
    ("between them", west),
    ("to the hall", west),
    ("to the kitchen", west),
    ("to the parlour or the hall", west),
    ("to the hall, only the door to the parlour", west),
    ("to the parlour", both),
    ("to the garden", both),
    ("between the hall and the garden", both),
    ("in the east wall of the hall", both),
    ("behind the stove", both),
    ("to keep the mice out", both),
  ] {
    sentence = pattern.replace("#", place)
    expect hall_doors_after(sentence) == "{sentence} {doors}"
  }
}

test "a denied door's rooms may be named before the denial" {
  sentence = each(
    "The hall and the parlour had no door between them.",
    "From the hall there was no door to the parlour.",
    "The parlour didn't have a door to the hall.",
    "The parlour wasn't joined to the hall by a door.",
    "The hall and the parlour weren't connected by a door.",
  )
  expect hall_doors_after(sentence) == "{sentence} A door leads north to the kitchen."
}

// The reply to a sentence, and then each room's doors.
fn doors_after(sentence: Str) -> Text {
  var session = Session.new()
  _ = session.respond("The hall had a clock. {house_with("the parlour")}")
  var lines = session.respond(sentence)
  for room in ["the hall", "the parlour", "the kitchen"] {
    lines.extend(session.respond("go to {room}").last_items(1))
  }

  lines.join(" ")
}

test "a denial is read the same, whether \"between\" comes first or last" {
  set_time_limit(120s)
  pattern = each(
    "there was no door#",
    "there was never a door#",
    "there had never been a connecting door#",
    "there weren't any doors#",
    "there was no window, hatch or door#",
    "there was no door or hatch#",
    "there was neither a window nor a door#",
    "there never used to be a door#",
    "there must have been no door#",
    "there was no door#, only an arch",
    "there was no door#, but there was a rug",
    "there was a curtain but no door#",
    "there was a wall with no door#",
    "there was a wall without a door#",
    "I think, there was no door#",
    "I remember that there was no door#",
    "we didn't have a door#",
    "I don't remember a door#",
    "Dad never built a door#",
    "the builders never put a door#",
    "no door#",
    "no door# was ever built",
    "no door# was ever locked",
    "there was no glass door#",
    "there was no window#",
    "we never locked the door#",
  )
  for place in ["the hall and the parlour", "the kitchen and the hall", "them", "it and the hall"] {
    for lead in ["", "Oddly, ", "It was cold, but ", "I think that "] {
      last = doors_after(capitalized(lead + pattern.replace("#", " between {place}") + "."))
      for pause in ["", ","] {
        first = capitalized("{lead}between {place}{pause} {pattern.replace("#", "")}.")
        expect "{first} {doors_after(first)}" == "{first} {last}"
      }
    }
  }
}

test "a place where there was nothing isn't where the last room was" {
  place = each("Between the hall and the parlour", "Next to the parlour", "East of the hall")
  sentence = "{place} there was {each("nothing", "no window", "never a lamp")}."
  expect "{sentence} {doors_after(sentence).cut('.').1 else ""}"
    == "{sentence} {doors_after("It was cold.").cut('.').1 else ""}"
}

test "a room that's between two others is still put there, whatever it lacked" {
  sentence = each(
    "Between the kitchen and the parlour was a den with no door.",
    "Between the kitchen and the parlour there was a den, but no window.",
    "The den, between the kitchen and the parlour, had no window.",
    "The den was small and between the kitchen and the parlour, with no window.",
    "The den was small and between the kitchen and the parlour, not upstairs.",
  )
  expect "{sentence} {doors_after(sentence)}".contains("next to the kitchen, next to the parlour")
}

// The writer is behind the wardrobe, and there's another secret room behind the chest.
fn in_a_secret_room() -> Session {
  var session = Session.new()
  for line in [
    "The house was 20 by 20 feet. The hall was 10 by 20 feet, with a wardrobe.",
    "Stairs led up from the hall to the landing. It was 10 by 20 feet, with a chest.",
    "look behind the wardrobe",
  ] {
    _ = session.respond(line)
  }

  session
}

const secret_names: List<Text> = [
  "the pantry",
  "the darkroom",
  "the dark room",
  "the sewing room",
  "the still room",
  "the blue baby cupboard",
  "the airing cupboard",
  "the china cupboard",
  "the hall cupboard",
  "the coal hole",
  "the deep coal hole",
  "the glory hole",
  "the broom closet",
  "the linen closet",
  "the cold store",
  "the crawl space",
  "the wash house",
  "the potting shed",
  "the servants' hall",
  "the servants' quarters",
  "the priest's hole",
  "Dad's darkroom",
  "Aunt Mary's hidey-hole",
  "my brother's toy cupboard",
]

test "a secret room gives way to its whole name, however that's said from inside" {
  set_time_limit(120s)
  pattern = each(
    "This was #.",
    "That was #.",
    "So this must have been #!",
    "I think that was #.",
    "Of course, that was really #.",
    "This was probably #, where we hid.",
    "This was # before the war.",
    "This was #, not the attic.",
    "This was # behind the wardrobe.",
  )
  start = in_a_secret_room()
  for name in secret_names {
    var session = copy start
    (sentence, room) = (pattern.replace("#", name), to_writer(name))
    expect "{sentence} {session.respond(sentence).join(" ")}"
      == "{sentence} [5] {capitalized(room)}: east of the hall. The secret room behind the wardrobe gives way to {room}. You find yourself in {room}."
  }
}

test "each secret room keeps the name that it was given, and that name finds it again" {
  set_time_limit(120s)
  first = each(secret_names)
  var start = in_a_secret_room()
  for line in ["This was {first}.", "go to the landing", "look behind the chest"] {
    _ = start.respond(line)
  }

  for second in secret_names {
    // A room that isn't anyone's goes to the first owner, and needn't be called theirs.
    is_same = [first, second].all(name => name.ends_with("darkroom")) or first == second
    if is_same { continue }
    var session = copy start
    expect session.respond("This was {second}.").last()
      == "You find yourself in {to_writer(second)}."
    for name in [first, second] {
      expect session.respond("go to {name}").has("You are in {to_writer(name)}.")
      _ = session.respond("go to the hall")
      expect session.respond("{capitalized(name)} had a rug.")[0].cut(' ').1
        == "{capitalized(to_writer(name))}: with the rug."
    }

    _ = session.respond("go to the hall")
    expect session.respond("It had a cupboard, a shoe cupboard and a mouse hole.")[0].cut(' ').1
      == "The hall: with the cupboard, the shoe cupboard and the mouse hole."
  }
}

test "a room that was spoken of by the same name is the one that claims the space" {
  (told, name, room) = each(
    ("The broom closet had a mop.", "the broom closet", "the closet"),
    ("A door led from the hall to the coal hole.", "the coal hole", "the hole"),
    ("The pantry had a churn.", "Mum's old pantry", "the pantry"),
  )
  var session = Session.new()
  for line in [
    "The house was 20 by 20 feet. The hall was 10 by 20 feet, with a wardrobe. {told}",
    "look behind the wardrobe",
    "This was {name}.",
  ] {
    _ = session.respond(line)
  }

  expect session.respond("rooms")[0] == "You remember the hall and {room}."
}

test "\"we never went into\" adds just what \"nobody ever went into\" does" {
  set_time_limit(120s)
  way = each("go into", "go up to", "enter", "venture into")
  for room in sample_rooms
      + ["the huge attic", "Mum's kitchen", "the garden", "the room", "the bedrooms"] {
    for after in ["", "\nIt had a trunk.", "\nrooms", "\nGran's kitchen was cold."] {
      expected = reply_in_hall("Nobody would ever {way} {room}.{after}")
      for denial in ["We would never", "I didn't", "No one would"] {
        line = "{denial} {way} {room}."
        expect "{line} {reply_in_hall(line + after)}" == "{line} {expected}"
      }
    }
  }
}

expect reply_in_hall("We never went into the attic or the cellar.\nrooms")
  == "You remember the hall, the attic and the cellar."

expect reply_in_hall("We never went into an attic. Mum never locked the door to the pantry.\nrooms")
  == "You remember the hall."

test "never being in a room adds it, and makes it \"it\"" {
  sentence = each(
    "We never played in the attic.",
    "We never played hide and seek in the attic.",
    "The children weren't allowed up in the attic.",
    "Tom was not allowed in the attic.",
    "We were never allowed to sleep in the attic.",
    "Mum never let us in the attic.",
    "No one ever sat in the attic.",
    "I'd never been inside the attic.",
    "I never set foot in the attic.",
    "Dad didn't work in the attic.",
  )
  expect reply_in_hall("{sentence}\nIt had a trunk.") == "[3] The attic: with the trunk."
}

test "other denials add no room" {
  sentence = each(
    "There was no piano in the attic.",
    "There was never anyone in the attic.",
    "It was never warm in the attic.",
    "It wasn't in the attic.",
    "The fire was never lit in the attic.",
    "The clock never sat in the attic.",
    "The trombone was not in the attic.",
    "We had no heating in the attic.",
    "We didn't have heating in the attic.",
    "We never had one in the attic.",
    "We never kept coal in the attic.",
    "We never played in an attic.",
    "We never played in the garden.",
    "We never knocked on the attic door.",
  )
  expect reply_in_hall("{sentence}\nrooms") == "You remember the hall."
}
