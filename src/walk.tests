// Tries walking through the writer's own rooms.
import ./visit_helpers { after, reply_to }

test "a name that fits two rooms leads to the one that's next door" {
  session = after("""
    The hall had a clock.
    The front bedroom was east of the hall.
    The kitchen was north of the hall.
    The back bedroom was north of the kitchen.
    """)
  expect reply_to(session, "go to the bedroom").starts_with("You are in the front bedroom.")
  expect reply_to(session, "north\ngo to the bedroom").starts_with("You are in the back bedroom.")
}
