// Tries which room "it" means, as the talk moves about the house.
import ./english { capitalized }
import ./visit_helpers {
  hall_and, house_with, parlour_then_kitchen, reply_in_hall, sample_rooms, tell, things_in,
  to_writer,
}

test "\"it\" follows the writer into a room, but not into a comparison" {
  (sentence, piano, room) = each(
    ("We only went into the parlour on Sundays.", "It had a piano.", "the parlour"),
    ("Then you came to the parlour.", "It had a piano.", "the parlour"),
    ("Nobody ever went into the parlour.", "It had a piano.", "the parlour"),
    ("Visitors were shown into the parlour.", "It had a piano.", "the parlour"),
    ("The parlour's walls were green.", "There was a piano.", "the parlour"),
    ("It was bigger than the parlour.", "It had a piano.", "the kitchen"),
  )
  var session = hall_and("{parlour_then_kitchen} {sentence} {piano}")
  for place in ["the parlour", "the kitchen"] {
    expect things_in(session, place) == (if place == room { "the piano" } else { "" })
    expect tell(edit session, "go to {place}").contains(piano) == (place == room)
  }
}

test "\"it\" follows the writer into a new room" {
  var session =
    hall_and("From the hall you went into the kitchen. It had a stove. It was 12 by 10 feet.")
  expect things_in(session, "the kitchen") == "the stove"
  expect things_in(session, "the hall") == "the clock"
  expect session.house.facts.filter(fact => fact is :sized(_, _))
    == [:sized("the kitchen", :measured(12, 10))]
}

const ways_in: List<Text> = [
  "We only went into # on Sundays.",
  "Then you came to #.",
  "Nobody ever went into #.",
  "Visitors were shown into #.",
  "After dinner the men retired to #.",
  "The cat slunk off to #.",
  "Mum ushered the vicar into #.",
  "Mum went in #.",
  "Dad would vanish into #.",
  "Then you step into #.",
  "Everyone in the house ran like mad into #.",
  "We went into # next to the hall.",
  "We went into # after dinner.",
  "We went to # most days.",
  "Visitors entered #.",
  "I was sent straight to #.",
  "We'd tiptoe back to #.",
  "As children we used to go to #.",
  "It was a treat to go into #.",
  "You went down the tiled hall to #.",
  "You went into # from the hall.",
  "We left the kitchen and walked into #.",
  "The hall took you to #.",
  "I ran to the hall and then to #.",
  "We went into #, not the hall.",
  "#'s walls were green.",
  "#'s door was wider than the hall's.",
]

test "a room that someone goes to is the one last spoken of, whether it's known or new" {
  set_time_limit(120s)
  room = each(sample_rooms)
  house = house_with(each(room, "the porch"))
  for pattern in ways_in {
    sentence = capitalized(pattern.replace("#", room))
    expect "{sentence} {reply_in_hall("{house} {sentence}\nIt was small, with a rug.")}"
      == "{sentence} [5] {capitalized(to_writer(room))}: small, with the rug."
  }
}

const passing_mentions: List<Text> = [
  "It was bigger than #.",
  "It was as cold as #.",
  "It was similar to #.",
  "It came close to # in size.",
  "Compared to #, it was warm.",
  "Compared with #, it was warm.",
  "Unlike #, it was warm.",
  "The walls matched #'s walls.",
  "I preferred it to #.",
  "I thought it superior to #.",
  "It was like walking into #.",
  "The walls were greener than #'s.",
  "The walls were greener than #'s walls.",
  "The walls were similar to #'s walls.",
  "It was wider than #'s window.",
  "The window looked into #.",
  "Mum kept the key to #.",
  "The smell drifted into #.",
  "I ran from #.",
]

test "a room that's only compared, or that nobody goes to, leaves \"it\" where it was" {
  set_time_limit(120s)
  room = each(sample_rooms)
  for pattern in passing_mentions {
    sentence = capitalized(pattern.replace("#", room))
    expect "{sentence} {reply_in_hall("{house_with(room)} {sentence}\nIt had a rug.")}"
      == "{sentence} [5] The kitchen: with the rug."
  }
}
