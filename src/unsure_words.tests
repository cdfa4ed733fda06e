// Tries "must have been" and the like, which are read as "was".
import ./visit_helpers { hall_and, house_with, reply_in_hall, tell, ways_from }

test "being unsure loses nothing, and the words come back as they were typed" {
  var session = hall_and()
  line = "The kitchen must have been north of the hall. It must have been 12 by 10 feet. The parlour may have been west of the hall."
  expect tell(edit session, line) == """
    [2] The kitchen: north of the hall.
    [3] The kitchen: about 12 by 10 feet.
    [4] The parlour: west of the hall.
    """
  expect ways_from(session, "the hall")
    == "Doors lead north to the kitchen and west to the parlour."
  expect session.respond("recall")[1..].map(each => each[4..]).join(" ") == line
}

test "a few unsure words on their own aren't taken for a command" {
  var session = hall_and()
  expect tell(edit session, each("Must have been", "used to be")) == "[2] Kept with the hall."
}

test "an unsure \"was\" is read just as \"was\" is, wherever it comes" {
  set_time_limit(120s)
  pattern = each(
    "The den # east of the hall, and # 12 by 10 feet.",
    "East of the hall # an orangery, which # tiny.",
    "It # long and narrow.",
    "There # a churn in Mum's room.",
    "Mum and Dad's room # upstairs.",
    "The house # square.",
    "There # a door to the den.",
    "There # no door between the hall and the parlour.",
    "There never # a door to the hall.",
    "The door to the parlour # green.",
    "Visitors # shown into the parlour.",
    "The den # 12 ft. 6 in. by 10 ft. and # north of the kitchen.",
    "# a piano in the hall.",
    "The house was 40 by 40 feet. Behind the clock # a pantry.",
    "The house was 40 by 40 feet.\nlook\nlook behind the clock\nThis # the pantry.",
    "The den was south of the hall.\nYes, it #",
  )
  told = "{house_with("the parlour")} {pattern}"
  for after in ["", "\nIt had a rug."] {
    sure = reply_in_hall(told.replace("#", "was") + after)
    for verb in "must have been|may have been|might have been|would have been|used to be|Must've been".split(
      '|'
    ) {
      line = told.replace("#", verb)
      expect "{line} {reply_in_hall(line + after)}" == "{line} {sure}"
    }
  }
}
