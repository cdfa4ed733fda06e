// Tries the replies to sentences, and the questions about those that won't fit.
import ./visit_helpers { after, tell }

test "says how each sentence was understood, and asks where a new room was" {
  var session = Session.new()
  expect tell(
    edit session,
    "We moved there in 1974. The hall was long, with a clock and a rug. I loved it.",
  ) == """
    [1] Kept.
    [2] The hall: long, with the clock and the rug.
    [3] Kept with the hall.
    """
  expect tell(edit session, "The den was 4m by 3m.") == """
    [4] The den: about 13 by 10 feet.
    Where was the den? Tell me which room it was next to, or how you got there.
    """
  expect tell(edit session, "It was 90,000 feet long.").contains("How big was it?")
}

test "asks about a sentence that won't fit, and goes by the answer" {
  var session = after("The den was north of the hall. It had a piano.")
  expect tell(edit session, "The hall was north of the den.") == """
    [3] I can't make all of these fit together:
      [1] The den was north of the hall.
      [3] The hall was north of the den.
    Which are you least sure of: 1 or 3? Until you say, 3 is set aside.
    """
  expect tell(edit session, "2").starts_with("I haven't asked about that one.")
  expect tell(edit session, "1") == """
    Set aside, but kept: [1] The den was north of the hall.
    [3] The hall: north of the den.
    """
  expect tell(edit session, "trust 1").contains("least sure of: 1 or 3?")
  expect tell(edit session, "1") == "Set aside, but kept: [1] The den was north of the hall."
  expect tell(edit session, "recall") == """
    [1] The den was north of the hall.  (set aside)
    [2] It had a piano.
    [3] The hall was north of the den.
    """
  expect tell(edit session, each("doubt 0", "trust 4", "4")).starts_with("There's no sentence")
}

test "asks again about a sentence that contradicts itself" {
  var session = Session.new()
  expect tell(edit session, "The den was north of the hall and south of the hall.")
    .contains("even by itself")
  expect session.house.plan.rooms.is_empty()
}
