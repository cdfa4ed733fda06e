// Tries rooms that several people share, and owners who are in-laws.
import ./english { capitalized }
import ./visit_helpers { reply_in_hall, to_writer }

test "commas join owners, so two lists of people have a room each" {
  house =
    "Mum, Dad and Joe's room was north of the hall. Anne, Dad and Joe's room was south of the hall."
  expect reply_in_hall("{house}\nrooms")
    == "You remember the hall, Mum, Dad and Joe's room and Anne, Dad and Joe's room."
  expect reply_in_hall("{house}\ngo to Anne's room")
    .starts_with("You are in Anne, Dad and Joe's room.")
}

test "everyone in a list of owners stays in its name, and finds the room" {
  set_time_limit(120s)
  pattern = each(
    "# room was cold.",
    "Nearby, # room was cold.",
    "In London, # room was cold.",
    "When we visited Gran, # room was cold.",
    "In # room there was a desk.",
    "In # room was a desk.",
    "The bed in # room was huge.",
    "I remember # room.",
    "I knew # room was cold.",
    "Next to # room was Kit's room.",
    "In # room hung curtains.",
  )
  for first in [
    "Mum", "Anne", "James", "Emily", "Kimberly", "Mildred", "Rose", "Aunt Mary", "my big sister",
  ] {
    for (rest, second) in [
      ("Dad and Joe's", "my father"),
      ("Tom, and Joe's", "Tom"),
      ("my brother and my cousin's", "my brother"),
    ] {
      house = capitalized(pattern.replace("#", "{first}, {rest}"))
      for person in [first, second] {
        expect "{house} {reply_in_hall("{house}\ngo to {person}'s room\nlook").lines()[0]}"
          == "{house} You are in {to_writer("{first}, {rest}")} room."
      }
    }
  }
}

test "what only leads in to a list of owners isn't one of them" {
  lead_in = each(
    "Nearby",
    "Upstairs",
    "Later",
    "Yes",
    "Well",
    "Unfortunately",
    "Strangely",
    "Suddenly",
    "North",
    "Small",
    "Next door",
    "Years ago",
    "In 1974",
    "At Christmas",
    "On the left",
    "According to Gran",
    "The hall was Victorian",
    "It had a Hoover",
  )
  for owner in ["Dad and Joe's", "my mum and dad's"] {
    expect reply_in_hall("{lead_in}, {owner} room had a desk.\nrooms")
      == "You remember the hall and {to_writer(owner)} room."
  }
}

test "my mother in law has one room, and the cook and maid share another" {
  house = """
    My mother in law's room was east of the hall. The cook and maid's room was south of the hall.
    My mother-in-law's room had a desk.
    """
  expect reply_in_hall("{house}\nrooms")
    == "You remember the hall, your mother in law's room and the cook and maid's room."
  expect reply_in_hall("{house}\nlook").ends_with(
    "Doors lead east to your mother in law's room and south to the cook and maid's room."
  )
  expect reply_in_hall("{house}\nMum's room was west of the hall.\nrooms")
    .contains("the cook and maid's room and Mum's room.")
}

test "an \"in law\" is one owner, with or without hyphens, and is nobody else" {
  set_time_limit(120s)
  owner = each(
    "my mother # law's",
    "our father # law's",
    "my big sister # law's",
    "my stepson # law's",
    "my brothers # law's",
    "my mother and father # law's",
    "my sister # law Mary's",
    "Tom's mother # law's",
    "my # laws'",
    "the # laws'",
  )
  forms = [" in ", "-in-", " in-"].map(
    joint => owner.replace(" # ", joint).replace("my-", "my ").replace("the-", "the ")
  )
  for first in forms {
    house = "{capitalized(first)} room was east of the hall, with {first} piano."
    expect reply_in_hall(house).lines()[0]
      == "[2] {capitalized(to_writer(first))} room: east of the hall, with {to_writer(first)} piano."
    for name in forms {
      expect reply_in_hall("{house}\ngo to {name} room")
        .starts_with("You are in {to_writer(first)} room.")
      expect reply_in_hall("{house}\n{capitalized(name)} piano was black.")
        == "[3] {capitalized(to_writer(first))} room: with {to_writer(first)} piano."
    }

    for other in ["Dad's", "my", "Law's"] {
      expect reply_in_hall("{house}\n{capitalized(other)} room was cold.\nrooms")
        == "You remember the hall, {to_writer(first)} room and {to_writer(other)} room."
    }
  }
}

test "two owners after one \"the\" share a room, and either one's name finds it" {
  set_time_limit(120s)
  (one, other) =
    each(("cook", "maid"), ("maid", "nanny"), ("gardener", "chauffeur"), ("Cook", "Butler"))
  for kind in ["room", "bedroom", "little bathroom", "sitting room"] {
    for pattern in ["The # was cold.", "A door led to the #.", "In the # was a bed."] {
      house = pattern.replace("#", "{one} and {other}'s {kind}")
      room = "the {one} and {other}'s {kind.trim_prefix("little ")}"
      expect reply_in_hall("{house}\nrooms") == "You remember the hall and {room}."
      for owner in [one, other] {
        expect reply_in_hall("{house}\ngo to the {owner}'s {kind}").contains("You are in {room}.")
      }
    }
  }
}

test "what only comes before an owner doesn't share their room" {
  (sentence, added) = each(
    ("The kitchen and maid's room lay off the hall.", ", the kitchen and Maid's room"),
    (
      "The orangery and the maid's room lay east of the hall.",
      ", the orangery and the maid's room",
    ),
    ("The orangery and maid's room were east of the hall.", ", the orangery and Maid's room"),
    ("we fed the dog and tom's room was cold.", " and Tom's room"),
    ("A bed stood in Law's room.", " and Law's room"),
  )
  expect reply_in_hall("{sentence}\nrooms") == "You remember the hall{added}."
}
