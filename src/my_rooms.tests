// Tries the writer's own rooms, beside everyone's and other people's.
import ./visit_helpers { after, reply_to }

test "my dining room is a new room, but the bathroom becomes mine" {
  session = after("""
    The hall had a clock.
    The dining room was east of the hall.
    The bathroom was west of the hall.
    My dining room had a table.
    My bathroom had a bath.
    Tom's bathroom had a mirror.
    """)
  expect reply_to(session, "rooms")
    == "You remember the hall, the dining room, the bathroom, your dining room and Tom's bathroom."
  expect reply_to(session, "go to my bathroom").starts_with("You are in the bathroom.")
}
