// Tries remarks that say nothing of the house, around rooms that are doubted or refused.
import random
import ./session { Session }
import ./visit_helpers { after, boxed_house, continued, pick, random_line, readme_house, reply_to }

const happy = "We were happy then."
const pantry = "{readme_house}\nyes\nBehind the wardrobe was a pantry."

test "a remark doesn't keep a doubted room, and is read back there while it exists" {
  start = after("{pantry}\n{happy}\ndoubt 8")
  expect reply_to(start, "rooms") == reply_to(boxed_house(), "rooms")
  expect start.tour()[0] == happy
  expect reply_to(start, "trust 8\ngo to the pantry").contains("\n  {happy}\n")
}

test "a sentence that gives a thing, a size, a place or a door does keep its room" {
  sentence = each(
    "It had a marble shelf.",
    "It was tiny.",
    "It was on the ground floor.",
    "It had a door to the parlour.",
    "The pantry was cold.",
  )
  expect reply_to(after("{pantry}\n{sentence}\ndoubt 8"), "rooms").contains("the pantry")
}

test "a remark doesn't bring in a room that was refused" {
  start = after("""
    The hall had a clock. The den was north of the hall.
    The study was north of the den and south of the hall.
    """)
  expect reply_to(start, happy) == "[4] Kept."
  session = continued(start, happy)
  expect reply_to(session, "rooms") == "You remember the hall and the den."
  expect reply_to(session, "recall").lines().size == 4
  expect reply_to(session, "2\ngo to the study").contains("\n  {happy}\n")
}

const remarks = """
  We were happy then.|It was cold.|I loved it.|We played here.|This room smelled of apples.|
  The room was always quiet.|It was a happy room.|It was my favourite room.|It was the coldest room.|
  It had no windows.|There was no piano.|It was cold, but we were happy in it.|The walls were green.|
  This was where I read.|Open fire.|1974.
  """

fn sentence_count(session: Session) -> Int {
  reply_to(session, "recall").lines().count(line => line.starts_with("["))
}

test "a house has the same rooms with a remark as without it, whatever is doubted or trusted" {
  set_time_limit(120s)
  var gone = 0
  for seed in 0..120 {
    var rng = random.new(seed), plain = after("The hall had a clock.")
    for _ in 0..rng.below(12) { _ = plain.respond(random_line(edit rng)) }
    if reply_to(plain, "rooms").starts_with("There are no rooms") { continue }
    (remark, count) = (Text(pick(edit rng, remarks).trim()), sentence_count(plain))
    var remarked = continued(plain, remark)
    for turn in 0..10 {
      rooms = reply_to(plain, "rooms")
      expect "{remark} {reply_to(remarked, "rooms")}" == "{remark} {rooms}"
      if turn % 3 == 2 {
        _ = remarked.respond("{pick(edit rng, "doubt|trust")} {count + 1}")
      }

      line = "{pick(edit rng, "doubt|doubt|trust")} {if turn == 0 { count } else { 1 + rng.below(count) }}"
      _ = plain.respond(line)
      _ = remarked.respond(line)
      if reply_to(plain, "rooms").size < rooms.size { gone += 1 }
    }
  }

  expect gone > 100
}
