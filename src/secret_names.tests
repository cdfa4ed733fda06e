// Tries naming a secret room from inside.
import ./english { capitalized }
import ./session { Session }
import ./visit_helpers { after, tell, to_writer }

const behind_the_wardrobe = """
  The house was 20 by 20 feet. The hall was 10 by 20 feet, with a wardrobe.
  look behind the wardrobe
  """

test "a secret room gives way to any name that it's given from inside" {
  (words, room) = each(
    ("This was", "the darkroom"),
    ("This was", "the airing cupboard"),
    ("This was", "the coal hole"),
    ("This was", "Dad's darkroom"),
    ("That was", "the pantry"),
    ("This must have been", "the pantry"),
    ("This used to be", "the pantry"),
  )
  var session = after(behind_the_wardrobe)
  expect tell(edit session, "{words} {room}.") == """
    [3] {capitalized(room)}: east of the hall.
    The secret room behind the wardrobe gives way to {room}.
    You find yourself in {room}.
    """
  expect tell(edit session, "rooms") == "You remember the hall and {room}."
}

test "a remark from inside a secret room claims nothing" {
  remark = each(
    "This was a surprise. This was strange. This wasn't the darkroom.",
    "That was a surprise. That wasn't the darkroom. This was never the darkroom.",
    "This was the end. That was the last time. This was the best part of the house.",
    "That was the best part. This was the gap. This was the room where we hid. That was my mother.",
    "This was the hall. This was the hall wall. This was my favourite place.",
    "I had a box that was the darkroom. The darkroom was cold.",
  )
  var session = after("{behind_the_wardrobe}\n{remark}")
  expect tell(edit session, "rooms").starts_with("You remember the hall.\n")
  expect tell(edit session, "look").starts_with("You are in a room that was never there.")
}

// The writer is behind the wardrobe, and there's another secret room behind the chest.
fn in_a_secret_room() -> Session {
  var session = Session.new()
  for line in [
    "The house was 20 by 20 feet. The hall was 10 by 20 feet, with a wardrobe.",
    "Stairs led up from the hall to the landing. It was 10 by 20 feet, with a chest.",
    "look behind the wardrobe",
  ] {
    _ = session.respond(line)
  }

  session
}

const secret_names: List<Text> = [
  "the pantry",
  "the darkroom",
  "the dark room",
  "the sewing room",
  "the still room",
  "the blue baby cupboard",
  "the airing cupboard",
  "the china cupboard",
  "the hall cupboard",
  "the coal hole",
  "the deep coal hole",
  "the glory hole",
  "the broom closet",
  "the linen closet",
  "the cold store",
  "the crawl space",
  "the wash house",
  "the potting shed",
  "the servants' hall",
  "the servants' quarters",
  "the priest's hole",
  "Dad's darkroom",
  "Aunt Mary's hidey-hole",
  "my brother's toy cupboard",
]

test "a secret room gives way to its whole name, however that's said from inside" {
  set_time_limit(120s)
  pattern = each(
    "This was #.",
    "That was #.",
    "So this must have been #!",
    "I think that was #.",
    "Of course, that was really #.",
    "This was probably #, where we hid.",
    "This was # before the war.",
    "This was #, not the attic.",
    "This was # behind the wardrobe.",
  )
  start = in_a_secret_room()
  for name in secret_names {
    var session = copy start
    (sentence, room) = (pattern.replace("#", name), to_writer(name))
    expect "{sentence} {session.respond(sentence).join(" ")}"
      == "{sentence} [5] {capitalized(room)}: east of the hall. The secret room behind the wardrobe gives way to {room}. You find yourself in {room}."
  }
}

test "each secret room keeps the name that it was given, and that name finds it again" {
  set_time_limit(120s)
  first = each(secret_names)
  var start = in_a_secret_room()
  for line in ["This was {first}.", "go to the landing", "look behind the chest"] {
    _ = start.respond(line)
  }

  for second in secret_names {
    // A room that isn't anyone's goes to the first owner, and needn't be called theirs.
    is_same = [first, second].all(name => name.ends_with("darkroom")) or first == second
    if is_same { continue }
    var session = copy start
    expect session.respond("This was {second}.").last()
      == "You find yourself in {to_writer(second)}."
    for name in [first, second] {
      expect session.respond("go to {name}").has("You are in {to_writer(name)}.")
      _ = session.respond("go to the hall")
      expect session.respond("{capitalized(name)} had a rug.")[0].cut(' ').1
        == "{capitalized(to_writer(name))}: with the rug."
    }

    _ = session.respond("go to the hall")
    expect session.respond("It had a cupboard, a shoe cupboard and a mouse hole.")[0].cut(' ').1
      == "The hall: with the cupboard, the shoe cupboard and the mouse hole."
  }
}

test "a room that was spoken of by the same name is the one that claims the space" {
  (told, name, room) = each(
    ("The broom closet had a mop.", "the broom closet", "the closet"),
    ("A door led from the hall to the coal hole.", "the coal hole", "the hole"),
    ("The pantry had a churn.", "Mum's old pantry", "the pantry"),
  )
  var session = Session.new()
  for line in [
    "The house was 20 by 20 feet. The hall was 10 by 20 feet, with a wardrobe. {told}",
    "look behind the wardrobe",
    "This was {name}.",
  ] {
    _ = session.respond(line)
  }

  expect session.respond("rooms")[0] == "You remember the hall and {room}."
}
