// Tries owners' names, which stay whole and keep different people's rooms apart.
import random
import ./english { capitalized }
import ./session { Session }
import ./visit_helpers { hall_and, reply_in_hall, tell, to_writer }

test "an owner's name stays whole, and a shortened one finds the room" {
  var session = hall_and(
    "Aunt Mary's room was north of the hall. Mr. Jones's room was east of the hall. Mum and Dad's room was west of the hall."
  )
  expect tell(edit session, "rooms")
    == "You remember the hall, Aunt Mary's room, Mr. Jones's room and Mum and Dad's room."
  expect tell(edit session, each("go to Aunt Mary's room", "go to Mary's room"))
    .starts_with("You are in Aunt Mary's room.")
}

test "words that describe an owner say nothing of the room's size" {
  var session = hall_and()
  expect tell(
    edit session,
    "My big brother's room was east of the hall. My little brother's room was west of the hall.",
  ) == """
    [2] Your big brother's room: east of the hall.
    [3] Your little brother's room: west of the hall.
    """
  expect tell(edit session, "look")
    .ends_with("Doors lead east to your big brother's room and west to your little brother's room.")
  expect tell(edit session, "My little brother's room was 30 by 30 feet.")
    == "[4] Your little brother's room: about 30 by 30 feet."
}

test "words after the owner still describe the room" {
  var session = hall_and()
  expect tell(
    edit session,
    "My older sister's room was east of the hall. My younger sister's little room was west of the hall.",
  ) == """
    [2] Your older sister's room: east of the hall.
    [3] Your younger sister's room: west of the hall, small.
    """
}

test "a thing keeps its owner's name, and two Joes have a study each" {
  var session = hall_and()
  expect tell(
    edit session,
    "Aunt Mary's piano stood in the hall. Grandpa Joe's study was north of the hall. Uncle Joe's study was south of the hall.",
  ) == """
    [2] The hall: with Aunt Mary's piano.
    [3] Grandpa Joe's study: north of the hall.
    [4] Uncle Joe's study: south of the hall.
    """
}

test "a shortened name that fits several owners means the newest room" {
  var session = hall_and("""
    Grandpa Joe's study was north of the hall. Uncle Joe's study was upstairs.
    Grandpa's study was cold.
    """)
  expect tell(edit session, each("Joe's study had a desk.", "go to Joe's study"))
    .contains("Uncle Joe's study")
}

test "a name in full is never taken for a shortened one" {
  var session = hall_and("My brother's room was cold. My little brother's room was warm.")
  expect tell(edit session, "go to my brother's bedroom")
    .contains("You are in your brother's room.")
  expect tell(edit session, "go to the little room").starts_with("You haven't told me")
}

test "every name that the program gives a room means that room, in a command or a sentence" {
  set_time_limit(120s)
  names = """
    the room|my room|my study|the study|the spare bedroom|the blue bedroom|a bedroom|a bedroom|
    my sister's room|my big brother's bedroom|our lodger's room|Tom's room|the maid's room|
    my parents' room|my mother's kitchen|Gran's kitchen|the secret room|the dining room|a closet
    """
  for seed in 0..12 {
    var rng = random.new(seed), session = Session.new()
    var told = names.split('|').map(name => name.trim())
    rng.shuffle(edit told[seed % 2..])
    for name in told { _ = session.respond("{capitalized(name)} was cold.") }
    for room in session.house.plan.rooms.keys() {
      expect session.respond("go to {room}").filter(line => line.starts_with("You are"))
        == ["You are in {room}."]

      // In a sentence, "the room" is whichever is being talked about.
      if room != "the room" { _ = session.respond("go to the dining room") }
      expect session.respond("{capitalized(room)} had a rug.")[0].cut(' ').1
        == "{capitalized(room)}: with the rug."
    }
  }
}

test "the kitchen needs no owner's name unless there are two" {
  var session = hall_and("""
    My mother's kitchen was warm. Our kitchen was small. Gran's kitchen was cold.
    Dad's workshop was dark. The workshop was damp.
    """)
  expect tell(edit session, "rooms")
    == "You remember the hall, the kitchen, Gran's kitchen and Dad's workshop."
}

test "a room is its owner's as long as any trusted sentence says so" {
  var session = hall_and("Mum's kitchen was warm. Mum's kitchen was small.\ndoubt 2")
  expect tell(edit session, "Gran's kitchen was huge.").starts_with("[4] Gran's kitchen: huge.")
}

test "a shortened name finds a thing, but another person's name doesn't" {
  var session = hall_and("It had Aunt Mary's piano.")
  expect tell(edit session, "Mary's piano was black.") == "[3] The hall: with Aunt Mary's piano."
  expect tell(edit session, "Examine aunt mary's piano").ends_with("Mary's piano was black.")
  expect tell(edit session, "examine Cousin Mary's piano").starts_with("You don't remember")
}

// None of these is another one shortened, except that "my mother's" is for "Mum and Dad's".
const owners: List<Text> = [
  "Aunt Mary's",
  "Cousin Mary's",
  "Mr. Jones's",
  "Mrs. Jones's",
  "Prof. Hall's",
  "Mr. J. Smith's",
  "Mr. K. Smith's",
  "Mrs. de Winter's",
  "McDonald's",
  "Sally Ann's",
  "Uncle Fred Long's",
  "Little Zoë's",
  "Mum and Dad's",
  "Tom and Anne's",
  "James and Anne's",
  "Auntie Vi and Uncle Bert's",
  "Dr. and Mrs. Patel's",
  "Aunt Rose and Uncle Ted's",
  "Pops and Nana's",
  "Sally, Bob and Kit's",
  "Uncle Al, Alfred, Bob and Kit's",
  "my nephew, Bob, and Kit's",
  "my town granny's",
  "my really tall cousin's",
  "my much loved Aunt Jo's",
  "my big brother's",
  "my little brother's",
  "my very tall, bossy sister's",
  "my other sister's",
  "my only niece's",
  "my twin sisters'",
  "my great-uncle Joe's",
  "my gran and my grandad's",
  "my mother's",
  "my mother's little friend's",
  "his mother's",
  "our dear elderly lodger's",
]

test "an owner's name comes back whole, wherever it stands in a sentence" {
  set_time_limit(120s)
  (sentence, reply) = each(
    ("# room was east of the hall.", "# room: east of the hall."),
    ("A door led east to # little bedroom.", "# bedroom: east of the hall, small."),
    ("We entered # study.", "kept with # study."),
    ("A bed stood in the corner of # room.", "# room: with the bed."),
    ("# piano stood in the hall.", "the hall: with # piano."),
    ("In the hall # old piano stood.", "the hall: with # old piano."),
    ("It had a rug and # piano.", "the hall: with the rug and # piano."),
    ("I used to play # piano.", "the hall: with # piano."),
  )
  for owner in owners {
    expect reply_in_hall(capitalized(sentence.replace("#", owner))).lines()[0]
      == "[2] {capitalized(reply.replace("#", to_writer(owner)))}"
  }
}

test "every owner has a room to themselves, and their name leads to it" {
  set_time_limit(120s)
  var order = if each(true, false) { copy owners } else { owners.reversed() }
  order.sort_by(owner => owner == "Mum and Dad's")  // A longer name has to come later.
  kind = each("room", "study")
  var session = Session.new()
  for owner in order { _ = session.respond("{capitalized(owner)} {kind} was cold.") }
  for owner in order {
    memories = session.respond("go to {owner} {kind}").filter(line => line.starts_with("  "))
    expect memories == ["  {capitalized(owner)} {kind} was cold."]
    expect session.respond("go to {owner.lower_ascii().replace(".", "")} {kind}")[0]
      == "You are in {to_writer(owner)} {kind}."
  }
}

test "two owners have different rooms, of whatever kind" {
  kind = each("bedroom", "bathroom", "parlour", "kitchen", "closet", "dining room")
  earlier = each("", "The {kind} was cold.")
  house =
    "{earlier} Aunt Mary's {kind} was north of the hall. My mother's {kind} was south of the hall."
  expect reply_in_hall("{house}\ngo to Mary's {kind}").ends_with("A door leads south to the hall.")
  expect reply_in_hall("{house}\ngo to my mother's {kind}")
    .ends_with("A door leads north to the hall.")
}

test "an owner who comes after \"the\" or \"a\" isn't a personal name" {
  var session = hall_and()
  expect session.respond(
    "The maid's room was north of the hall. The children's playroom was west of the hall. There was a butler's pantry east of the hall."
  )[0] == "[2] The maid's room: north of the hall."
  expect session.respond("look").has(
    "Doors lead north to the maid's room, east to the butler's pantry and west to the children's playroom."
  )
  expect tell(edit session, "go to the playroom").starts_with("You are in the children's playroom.")
}

test "an owner who's introduced with \"the\" or \"a\" has \"the\" wherever they're mentioned" {
  set_time_limit(120s)
  sentence = each(
    "The # room was east of the hall.",
    "There was a # room east of the hall.",
    "A door led east to a small # room.",
    "A door led east to a 12 by 10 # room.",
    "A door led east to the 12 by 10 foot # room.",
  )
  for owner in ["maid's", "children's", "twins'", "au pair's", "Colonel's", "cook's daughter's"] {
    (told, room) = (sentence.replace("#", owner), "the {owner} room")
    expect reply_in_hall("{told}\nrooms") == "You remember the hall and {room}."
    expect reply_in_hall("{told}\nlook").ends_with("A door leads east to {room}.")
    for name in [room, "{owner} room", "our {owner} bedroom"] {
      expect reply_in_hall("{told}\ngo to {name}").starts_with("You are in {room}.")
      expect reply_in_hall("{told}\nlook\nThere was no bed in {name}.") == "[3] Kept with {room}."
    }

    expect reply_in_hall("It had a {owner} bed and a 6 by 4 {owner} table.")
      == "[2] The hall: with the {owner} bed and the {owner} table."
  }
}

expect reply_in_hall("Two maids' rooms were off the hall.\ngo to the second maids' room")
  .starts_with("You are in the second maids' room.")

expect reply_in_hall("In the dark Mum's room was cold.").starts_with("[2] Kept with Mum's room.")
