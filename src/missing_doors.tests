// Tries the ways to say that there was no door, and those that only look like it.
import ./english { capitalized }
import ./session { Session }
import ./visit_helpers { hall_and, house_with, parlour_and, reply_in_hall, tell, ways_from }

test "speaking of a door doesn't take it away, but denying that there was one does" {
  var session = hall_and()
  expect not tell(
    edit session,
    "The kitchen was north of the hall. Mum never locked the door between the hall and the kitchen. I never shut the door to the kitchen. There was no lock on the door to the kitchen.",
  ).contains("no door")
  expect tell(edit session, "north").starts_with("You are in the kitchen.")
  _ = tell(edit session, "south")
  _ = tell(edit session, "There was never a door between the hall and the kitchen.")
  expect tell(edit session, "north") == "You don't remember a door in the north wall."
}

test "a door that can't have been there goes, and a thing that can't have isn't added" {
  var session = hall_and("The den was east of the hall.")
  expect tell(edit session, "There can't have been a door between the hall and the den.")
    == "[3] The den: no door to the hall."
  expect tell(edit session, "The den hasn't got a mirror.") == "[4] Kept with the den."
}

// The hall's doors, in a house where the kitchen is being talked about.
fn hall_doors_after(sentence: Str) -> Text {
  "{sentence} {reply_in_hall("{house_with("the parlour")} {sentence}\nlook").cut_last('\n').1 else ""}"
}

test "a door stays unless the writer says that there was none" {
  set_time_limit(120s)
  pattern = each(
    "Mum never locked the door #.",
    "We never used our door #.",
    "No one opened Mum's door #.",
    "There was no lock on the door #.",
    "I don't remember the door #.",
    "It wasn't the door #.",
    "We never locked a door #.",
    "We didn't slam doors #.",
    "We didn't lock any doors #.",
    "Mum locked no doors #.",
    "There was no lock on any door #.",
    "There was never a closed door #.",
    "There was no other door #.",
    "There wasn't another door #.",
    "There was no glass door #.",
    "There was no hatch #.",
    "There was no door on the cupboard #.",
    "We never had a door locked #.",
    "We were never without a door #.",
    "No, there was a door #.",
    "No door # was ever locked.",
    "There was no window, just a door #.",
    "There was no door to the garden, only the door #.",
    "You couldn't get by without opening a door #.",
  )
  for place in [
    "between the hall and the kitchen",
    "between them",
    "to the hall",
    "to the kitchen",
  ] {
    sentence = pattern.replace("#", place)
    expect hall_doors_after(sentence)
      == "{sentence} Doors lead north to the kitchen and west to the parlour."
  }
}

test "a denial takes away the door that it speaks of, and no other" {
  set_time_limit(120s)
  pattern = each(
    "There was no door #.",
    "There was never a door #.",
    "There had never been a connecting door #.",
    "There weren't any doors #.",
    "There wasn't even a door #.",
    "There was no window or door #.",
    "There was no door or hatch #.",
    "There was neither a window nor a door #.",
    "There was no sign of a door #.",
    "There never used to be a door #.",
    "We didn't have a door #.",
    "I don't remember a door #.",
    "Dad never built a door #.",
  )
  (both, north, west) = (
    "Doors lead north to the kitchen and west to the parlour.",
    "A door leads north to the kitchen.",
    "A door leads west to the parlour.",
  )
  for (place, doors) in [
    ("between the hall and the parlour", north),
    ("in the west wall of the hall", north),
    ("from the hall to the kitchen", west),
    ("between them", west),
    ("to the hall", west),
    ("to the kitchen", west),
    ("to the parlour or the hall", west),
    ("to the hall, only the door to the parlour", west),
    ("to the parlour", both),
    ("to the garden", both),
    ("between the hall and the garden", both),
    ("in the east wall of the hall", both),
    ("behind the stove", both),
    ("to keep the mice out", both),
  ] {
    sentence = pattern.replace("#", place)
    expect hall_doors_after(sentence) == "{sentence} {doors}"
  }
}

test "a denied door's rooms may be named before the denial" {
  sentence = each(
    "The hall and the parlour had no door between them.",
    "From the hall there was no door to the parlour.",
    "The parlour didn't have a door to the hall.",
    "The parlour wasn't joined to the hall by a door.",
    "The hall and the parlour weren't connected by a door.",
  )
  expect hall_doors_after(sentence) == "{sentence} A door leads north to the kitchen."
}

test "a denial that begins with \"between\" takes away that door, and adds none" {
  denial = each("there was no door", "there wasn't a door", "there was never a door")
  var session =
    parlour_and("The kitchen was north of the hall. Between the hall and the parlour {denial}.")
  expect ways_from(session, "the hall") == "A door leads north to the kitchen."
  expect ways_from(session, "the kitchen") == "A door leads south to the hall."
  expect ways_from(session, "the parlour") == "You don't remember a way out of here yet."
}

test "a door that's told of after \"between\" stays" {
  var session = parlour_and(
    "The kitchen was north of the hall. Between the hall and the parlour there was a glass door."
  )
  expect ways_from(session, "the parlour") == "A door leads east to the hall."
}

// The reply to a sentence, and then each room's doors.
fn doors_after(sentence: Str) -> Text {
  var session = Session.new()
  _ = session.respond("The hall had a clock. {house_with("the parlour")}")
  var lines = session.respond(sentence)
  for room in ["the hall", "the parlour", "the kitchen"] {
    lines.extend(session.respond("go to {room}").last_items(1))
  }

  lines.join(" ")
}

test "a denial is read the same, whether \"between\" comes first or last" {
  set_time_limit(120s)
  pattern = each(
    "there was no door#",
    "there was never a door#",
    "there had never been a connecting door#",
    "there weren't any doors#",
    "there was no window, hatch or door#",
    "there was no door or hatch#",
    "there was neither a window nor a door#",
    "there never used to be a door#",
    "there must have been no door#",
    "there was no door#, only an arch",
    "there was no door#, but there was a rug",
    "there was a curtain but no door#",
    "there was a wall with no door#",
    "there was a wall without a door#",
    "I think, there was no door#",
    "I remember that there was no door#",
    "we didn't have a door#",
    "I don't remember a door#",
    "Dad never built a door#",
    "the builders never put a door#",
    "no door#",
    "no door# was ever built",
    "no door# was ever locked",
    "there was no glass door#",
    "there was no window#",
    "we never locked the door#",
  )
  for place in ["the hall and the parlour", "the kitchen and the hall", "them", "it and the hall"] {
    for lead in ["", "Oddly, ", "It was cold, but ", "I think that "] {
      last = doors_after(capitalized(lead + pattern.replace("#", " between {place}") + "."))
      for pause in ["", ","] {
        first = capitalized("{lead}between {place}{pause} {pattern.replace("#", "")}.")
        expect "{first} {doors_after(first)}" == "{first} {last}"
      }
    }
  }
}

test "a place where there was nothing isn't where the last room was" {
  place = each("Between the hall and the parlour", "Next to the parlour", "East of the hall")
  sentence = "{place} there was {each("nothing", "no window", "never a lamp")}."
  expect "{sentence} {doors_after(sentence).cut('.').1 else ""}"
    == "{sentence} {doors_after("It was cold.").cut('.').1 else ""}"
}

test "a room that's between two others is still put there, whatever it lacked" {
  sentence = each(
    "Between the kitchen and the parlour was a den with no door.",
    "Between the kitchen and the parlour there was a den, but no window.",
    "The den, between the kitchen and the parlour, had no window.",
    "The den was small and between the kitchen and the parlour, with no window.",
    "The den was small and between the kitchen and the parlour, not upstairs.",
  )
  expect "{sentence} {doors_after(sentence)}".contains("next to the kitchen, next to the parlour")
}
