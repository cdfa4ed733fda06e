// Tries the ways to say where a room or a thing was.
import ./session { Session }
import ./visit_helpers {
  after, hall_and, parlour_and, reply_in_hall, rooms_recalling, tell, things_in,
}

test "the end of a hall and the back of a house are where one would expect" {
  var session = after(
    "The hall was long. The den was at the end of the hall. The study was off the hall, at the front of the house."
  )
  expect tell(edit session, "look").ends_with("Doors lead north to the den and south to the study.")
}

test "a room at the end of the hall stays there while others can move instead" {
  var session = after("""
    The hall was long. On the left was the den, 15 by 12. The kitchen was at the end of the hall.
    A tiny pantry was off the kitchen. The dining room was between the kitchen and the den.
    """)
  expect tell(edit session, "north").starts_with("You are in the kitchen.")
}

test "a room that comes straight before its direction is still a room" {
  var session = hall_and("""
    There was a pantry east of the hall. It had a churn. There was a small kitchen north of the hall.
    We had a den south of the hall. There was a study left of the hall.
    """)
  expect things_in(session, "the pantry") == "the churn"
  expect things_in(session, "the hall") == "the clock"
  expect session.house.facts.has(:sized("the kitchen", :described(:small)))
  expect session.respond("look").has(
    "Doors lead north to the kitchen, east to the pantry, south to the den and west to the study."
  )
}

test "a direction is no part of a thing's name" {
  var session = hall_and("There was a sofa left of the clock. There was a rug north of the sofa.")
  expect things_in(session, "the hall") == "the clock, the sofa and the rug"
  expect tell(edit session, "rooms") == "You remember the hall."
}

test "\"east of\" is read just as \"to the east of\" is" {
  set_time_limit(120s)
  sentence = each(
    "There was a # @ of the hall.",
    "We had a # @ of it.",
    "The # @ of the hall had a rug.",
    "There was a # @ of Mum's room.",
    "There was a # @ of the clock.",
    "A # was located @ of the hall.",
    "A # stood immediately @ of the hall.",
    "There was a porch off the hall and a # @ of the porch.",
  )
  for noun in ["pantry", "small dining room", "orangery", "sofa", "heron", "jar of buttons"] {
    for side in "north east south west left right".words() {
      line = sentence.replace("#", noun)
      expect "{line} {reply_in_hall(line.replace("@", side))}"
        == "{line} {reply_in_hall(line.replace("@", "to the {side}"))}"
    }
  }
}

test "a thing that's placed by another has just its own name, and neither is a room" {
  set_time_limit(120s)
  place = each(
    "left of",
    "north of",
    "to the right of",
    "due west of",
    "a little east of",
    "north east of",
    "south-west of",
  )
  for thing in ["sofa", "stuffed heron", "chest of drawers"] {
    for other in ["clock", "churn", "window", "door"] {
      told = "It had a churn. There was a {thing} {place} the {other}."
      also = if other is "clock" | "churn" { " and the {other}" } else { "" }
      expect reply_in_hall(told).lines()[1..] == ["[3] The hall: with the {thing}{also}."]
    }
  }
}

test "a thing is in the room of the one that it stood by" {
  (sentence, thing, room) = each(
    ("On the piano stood a vase.", "the vase", "the parlour"),
    ("Beside the piano was a stool.", "the stool", "the parlour"),
    ("There was a rug under the piano.", "the rug", "the parlour"),
    ("Behind the clock was a mirror.", "the mirror", "the hall"),
  )
  var session = parlour_and("It had a piano. The kitchen was north of the hall. {sentence}")
  expect things_in(session, room).ends_with(" and {thing}")
  expect things_in(session, "the kitchen") == ""
  expect rooms_recalling(session, sentence) == room
}

test "a thing that's placed by a remembered one is in its room, wherever the talk has got to" {
  set_time_limit(120s)
  pattern = each(
    "@ the # stood a vase.",
    "@ the #, there was a vase.",
    "There was a vase @ the #.",
    "A vase sat @ the #.",
    "Mum kept a vase @ the #.",
    "There was a vase that stood @ the #.",
    "Mum was proud, and @ the # stood a vase.",
    "The # had a vase @ it.",
    "The # was old. @ it stood a vase.",
  )
  house = "The parlour was west of the hall. It had a piano. The den had a churn."
  places = "on|under|beside|behind|beneath|next to|on top of|above|by|left of"
  for (landmark, room) in [("clock", "the hall"), ("piano", "the parlour"), ("churn", "the den")] {
    for place in places.split('|') {
      told = pattern.replace("@", place).replace("#", landmark)
      var session = Session.new()
      _ = session.respond("The hall had a clock. {house} The kitchen was north of the hall. {told}")
      for other in ["the hall", "the parlour", "the den", "the kitchen"] {
        is_recalled = session.respond("go to {other}").any(line => line.contains("vase"))
        is_there = session.respond("examine the vase")[0].starts_with("  ")
        expect (told, other, is_recalled, is_there) == (told, other, other == room, other == room)
      }
    }
  }
}
