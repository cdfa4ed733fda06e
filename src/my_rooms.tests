// Tries the writer's own rooms, beside everyone's and other people's.
import ./visit_helpers { after, hall_and, reply_in_hall, reply_to, tell }

test "my dining room is a new room, but the bathroom becomes mine" {
  session = after("""
    The hall had a clock.
    The dining room was east of the hall.
    The bathroom was west of the hall.
    My dining room had a table.
    My bathroom had a bath.
    Tom's bathroom had a mirror.
    """)
  expect reply_to(session, "rooms")
    == "You remember the hall, the dining room, the bathroom, your dining room and Tom's bathroom."
  expect reply_to(session, "go to my bathroom").starts_with("You are in the bathroom.")
}

test "the room that the program calls \"your bedroom\" is found by that name" {
  var session =
    hall_and("My bedroom was north of the hall. The spare bedroom was west of the hall.")
  expect tell(edit session, "go to your bedroom").starts_with("You are in your bedroom.")
}

const dens = """
  Mum's dressing room was east of the hall. My dressing room had a mirror.
  My den was west of the hall. Tom's den was north of the hall.
  """

test "my dressing room isn't Mum's, and my den isn't Tom's" {
  expect reply_in_hall("{dens}\nrooms")
    == "You remember the hall, Mum's dressing room, your dressing room, your den and Tom's den."
  expect not reply_in_hall("{dens}\nrecall").contains("set aside")
  expect reply_in_hall("{dens}\ngo to my den").starts_with("You are in your den.")
  expect reply_in_hall("{dens}\nexamine the mirror")
    == "You remember the mirror in your dressing room, not here."
}

test "my kitchen, my hall and our rooms are everyone's" {
  (room, whose) = each(
    ("kitchen", "My"),
    ("hall", "My"),
    ("kitchen", "Our"),
    ("den", "Our"),
    ("dining room", "Our"),
  )
  expect reply_in_hall("Mum's {room} was cold. {whose} {room} had a table.\nrooms")
    == reply_in_hall("Mum's {room} was cold.\nrooms")
}

const kinds_of_room = """
  room|bedroom|study|nursery|den|bathroom|closet|porch|attic|cellar|landing|workshop|dressing room|
  back bedroom|spare room|upstairs bathroom|secret room
  """

test "my room is never someone else's, whatever its kind and whichever comes first" {
  set_time_limit(120s)
  other = each("Mum's", "Tom's", "my sister's", "the maid's", "my parents'")
  my = each("My", "Your")
  for kind in kinds_of_room.split('|').map(each => each.trim()) {
    for earlier in ["", "The {kind} was cold."] {
      mine = "{my} {kind} had a mirror."
      theirs = "{capitalized(other)} {kind} had a rug."
      for house in ["{earlier} {mine} {theirs}", "{earlier} {theirs} {mine}"] {
        for (owner, memory) in [("my", mine), (other, theirs)] {
          told = reply_in_hall("{house}\ngo to {owner} {kind}")
            .lines()
            .filter(line => line.contains(" had a "))
          expect "{house} {told.join("")}" == "{house}   {memory}"
        }
      }
    }
  }
}

test "my room doesn't become someone else's while my sentence is set aside" {
  kind = each("den", "bathroom", "attic")
  house = "The {kind} was cold. My {kind} had a mirror.\ndoubt 3\nTom's {kind} had a rug.\ntrust 3"
  expect reply_in_hall(house).ends_with("least sure of: 3 or 4? Until you say, 3 is set aside.")
}

test "my own room isn't one of my others" {
  (other, own) = (each("dressing room", "spare room", "back bedroom"), each("room", "bedroom"))
  expect reply_in_hall("My {other} was cold. My {own} was warm.\nrooms")
    == "You remember the hall, your {other} and your {own}."
}
