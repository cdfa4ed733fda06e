// Tries the names that the writer's parents go by.
import ./english { capitalized }
import ./session { Session }
import ./visit_helpers { hall_and, reply_in_hall, tell, things_in, to_writer }

test "my mother is Mum, my father is Dad, and my parents are both" {
  var session = hall_and("""
    My mother's kitchen was north of the hall. Mum's kitchen had a stove.
    My father's study was east of the hall. Dad's study had a desk.
    My parents' room was west of the hall. Mum and Dad's room had a bed.
    """)
  expect tell(edit session, "rooms")
    == "You remember the hall, the kitchen, your father's study and your parents' room."
  expect session.house.plan.rooms.keys().map(room => things_in(session, room))
    == ["the clock", "the stove", "the desk", "the bed"]
  expect tell(edit session, "go to Dad and Mum's room")
    .starts_with("You are in your parents' room.")
}

test "a stepmother, another's mother and two grandmothers stay apart" {
  var session = hall_and("""
    Mum's room was east of the hall. My stepmother's room was west of the hall.
    Tom's mother's room was north of the hall. Granny's room was south of the hall.
    Nana's room was upstairs.
    """)
  expect session.house.plan.rooms.size == 6 and session.house.trusted.size == 6
  expect tell(edit session, "go to my mother's room").starts_with("You are in Mum's room.")
}

const mothers = "mother mum mummy mom mommy mama ma"

const fathers = "father dad daddy papa pa"

fn names_for(parent: Str) -> List<Text> {
  var names = List<Text>()
  for word in parent.words() {
    names.append(["{capitalized(word)}'s", "my {word}'s", "our {word}'s"])
  }

  names
}

const couples: List<Text> = [
  "my parents'",
  "our parents'",
  "Mum and Dad's",
  "Papa and Mama's",
  "my mother and father's",
  "my dad and my mom's",
  "Ma's and Pa's",
]

test "any name for a parent finds their room and their things, which keep the first name" {
  set_time_limit(120s)
  names = each(names_for(mothers), names_for(fathers), copy couples)
  first = each(names)
  var session = Session.new()
  _ = session.respond("{capitalized(first)} study had {first} desk.")
  for name in names {
    expect session.respond("{capitalized(name)} study had {name} desk.")[0].cut(' ').1
      == "{capitalized(to_writer(first))} study: with {to_writer(first)} desk."
    expect session.respond("go to {name} study")[0] == "You are in {to_writer(first)} study."
  }
}

test "either parent's name finds a room that they shared" {
  (couple, one) = (each(couples), each("Mummy's", "my father's"))
  expect reply_in_hall("{capitalized(couple)} room was off the hall.\ngo to {one} room")
    .starts_with("You are in {to_writer(couple)} room.")
}

test "nobody else's room is merged with a parent's, whichever comes first" {
  set_time_limit(120s)
  other = each(
    "my stepmother's",
    "my step-mum's",
    "my step mother's",
    "my foster father's",
    "my grandmother's",
    "my grandparents'",
    "my mother-in-law's",
    "my mother's mother's",
    "Mum's friend's",
    "Tom's mother's",
    "her mum's",
    "their parents'",
    "Tom's parents'",
    "Tom's mum and dad's",
    "his mother and father's",
  )
  for parent in ["Mum's", "my mother's", "Dad's", "my father's", "my parents'", "Mum and Dad's"] {
    for (a, b) in [(parent, other), (other, parent)] {
      expect reply_in_hall("{capitalized(a)} room was cold. {capitalized(b)} room was warm.\nrooms")
        == "You remember the hall, {to_writer(a)} room and {to_writer(b)} room."
    }
  }
}

expect reply_in_hall("It had Mum's piano.\nHis mum's piano was black.")
  == "[3] The hall: with his mum's piano."

expect reply_in_hall("My parents' room was off the hall.\nGO TO MUM AND DAD'S ROOM")
  .starts_with("You are in your parents' room.")

expect reply_in_hall("Ma's room was cold. Pa's room was warm.\nrooms")
  == "You remember the hall, Ma's room and Pa's room."
