// Tries what a writer might say of the stairs, and judges it only by the replies.
import ./session { Session }

fn after(lines: Str) -> Session {
  var session = Session.new()
  for line in lines.lines() { _ = session.respond(line) }
  session
}

// How the sentence was read, without its number.
fn reading_of(story: Str, sentence: Str) -> Text {
  var session = after(story)
  session.respond(sentence)[0].cut(' ').1 else panic("a reading follows its number")
}

// What's said on coming into the room.
fn visit(session: Session, room: Str) -> List<Text> {
  var visitor = copy session
  visitor.respond("go to {room}")
}

fn ways_from(session: Session, room: Str) -> Text {
  visit(session, room).first_where(line => line.contains(" lead") or line.contains("a way out"))
    else panic("a room's ways are always told")
}

const kitchen = "The kitchen was north of the hall."

test "the stairs rise from the room that they were put in, once it's said where to" {
  first = each(
    "The stairs were in the hall.",
    "The hall had a staircase.",
    "There was a steep staircase in the hall.",
    "The stairs went up from the hall.",
  )
  last = each("At the top of the stairs was the landing.", "The stairs led up to the landing.")
  var session = after("{first} {kitchen}")
  var walking = copy session  // Walking would turn the talk back to the hall.
  expect walking.respond("up") == ["You don't remember any stairs going up from here."]
  expect session.respond(last) == ["[3] The landing: upstairs from the hall."]
  expect ways_from(session, "the hall")
    == "A door leads north to the kitchen. Stairs lead up to the landing."
  expect ways_from(session, "the kitchen") == "A door leads south to the hall."
}

test "stairs that weren't put anywhere start from the room last spoken of" {
  expect reading_of("The hall had a clock. {kitchen}", "At the top of the stairs was the landing.")
    == "The landing: upstairs from the kitchen."
  expect reading_of("The stairs were in the hall. {kitchen}", "Steps led down to the cellar.")
    == "The cellar: downstairs from the kitchen."
}
