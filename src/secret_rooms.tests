// Tries finding secret rooms, and going in and out of them.
import ./visit_helpers { after, ring, tell }

test "a gap becomes a secret room, which can be entered from behind the wardrobe" {
  var session = after(ring.lines()[..3].join("\n"))
  expect session.house.secrets.is_empty()
  expect tell(edit session, ring.lines()[3])
    .ends_with("You might look behind the walnut wardrobe in the hall.")
  expect tell(edit session, "look")
    .ends_with("\nA thread of cold air comes from behind the walnut wardrobe.")
  expect tell(edit session, "move the clock") == "You find the wall, some dust, and nothing else."
  expect tell(
    edit session,
    each("open wardrobe", "look behind the wardrobe", "climb into the walnut wardrobe"),
  ) == """
    You squeeze behind the walnut wardrobe, and the wall isn't there.
    You are in a room that was never there. It's about 12 feet by 4, and has no windows.
    It has furnished itself from what it overheard in the hall, the kitchen, the den and the study:
      An iron grandfather clock that is still warm from somebody's supper.
      A stove with a row of yellowed keys.
      A walnut piano no bigger than a thimble, asleep on a wardrobe that reaches the ceiling.
    The way out is west, past the walnut wardrobe, to the hall.
    """
  expect tell(edit session, "examine the stove").contains("the iron stove in the kitchen")
  expect tell(edit session, "north") == "There's only one way out of here, and that's back."
  expect tell(edit session, each("west", "back", "out", "go to the hall"))
    .starts_with("You are in the hall.")
}

test "the hint can be typed just as it was given" {
  var session = after(ring)
  expect tell(edit session, "look behind the walnut wardrobe in the hall")
    .starts_with("You squeeze behind the walnut wardrobe")
  expect tell(edit session, "look behind the wardrobe in the attic")
    .starts_with("You haven't told me")
  _ = tell(edit session, "back")
  expect tell(edit session, "look behind the wardrobe in the corner")
    .starts_with("You squeeze behind")
  expect session.house.sentences.size == 6
}

test "a walker is put back in the house when a secret room closes around them" {
  var session = after("{ring}\nopen the wardrobe")
  expect tell(edit session, "doubt 6").ends_with(
    "The secret room behind the walnut wardrobe is gone, as if it had never been.\nYou find yourself in the hall."
  )
}

test "several new secret rooms are told of together, and can be listed again" {
  var session = after(
    "The hall was 4 by 20, with a clock and a chest. East of it was a den, 4 by 4. The porch was north of the hall, 4 by 4."
  )
  expect tell(edit session, "The house was square.") == """
    [4] The house: a plain box.
    Something doesn't add up. There are 2 spaces in the house that you haven't accounted for.
    You might look behind the wardrobe in the den (was that always there?) or behind the clock in the hall.
    """
  expect tell(edit session, "rooms").ends_with(" and behind the clock in the hall.")
}

test "the wardrobe and the wardrobes hide different secret rooms" {
  var session = after(
    "The hall was 4 by 20, with a wardrobe. It had two wardrobes. The den was east of the hall, 4 by 4. The study was west of the hall, 4 by 4. The house was square."
  )
  cover = each("the wardrobe", "the wardrobes")
  expect tell(edit session, "look behind {cover}").starts_with("You squeeze behind {cover}, ")
  expect tell(edit session, "Behind {cover} was a pantry.").contains("behind {cover} gives way")
}
