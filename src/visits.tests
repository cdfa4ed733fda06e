// Helpers for the tests that hold a conversation, and judge it only by the replies.
import ./session { Session }

// Sentences 1 to 6, which end with the question about the box.
pub const readme_house = """
  The hall was long and narrow, with a grandfather clock and a walnut wardrobe.
  On the left was the parlour, about fifteen by twelve feet. It had an upright piano.
  The kitchen was at the end of the hall. There was an iron stove and a stuffed heron.
  The dining room was between the kitchen and the parlour.
  """

pub fn continued(start: Session, lines: Str) -> Session {
  var session = copy start
  for line in lines.lines() { _ = session.respond(line) }
  session
}

pub fn after(lines: Str) -> Session { continued(Session.new(), lines) }

// The reply that the last of the lines would get.
pub fn reply_to(start: Session, lines: Str) -> Text {
  var session = copy start, reply = List<Text>()
  for line in lines.lines() { reply = session.respond(line) }
  reply.join("\n")
}
