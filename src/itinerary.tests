import ./house { Sentence }
import ./mentions { Focus }
import ./reading { read_sentence }
import ./english

// Each stop, with the room that it's reached from.
fn route(story: Str) -> Text {
  var house = House.new()
  for text in english.sentences(story) {
    facts = read_sentence(text, house, Focus {}, none).facts
    expect house.trust(house.write(Sentence { text, facts }))
  }

  stops = stops_in(house)
  List
    .filled_by(stops.size, at => match stops[at] {
      :room(room) => "{room} < {way_back(house, room, stops[..at])?.to else "nowhere"}"
      :secret(secret) => "{secret.cover.name} < {secret.entrance.room}"
    })
    .join(", ")
    .replace("the ", "")
}

expect route("") == ""

test "doors come first, then stairs, and then the rooms with no way to them" {
  expect route(
    "The hall had a clock. The study had a globe. Stairs led up from the hall to the landing. "
      + "The nursery was east of the landing. The kitchen was north of the hall. "
      + "The porch had a bench. The den was east of the study."
  )
    == "hall < nowhere, kitchen < hall, landing < hall, nursery < landing, "
      + "study < nowhere, den < study, porch < nowhere"
}

test "of the rooms with a door, the first listed is next, wherever the tour has got to" {
  expect route(
    "The hall had a clock. The pantry had a jar. The den was west of the hall. "
      + "The kitchen was north of the hall. The study was west of the den. "
      + "The pantry was north of the kitchen."
  ) == "hall < nowhere, den < hall, kitchen < hall, pantry < kitchen, study < den"
}

test "a wall or a ceiling is no way in" {
  story = each(
    "The den was above the hall.",
    "The den was west of the hall. There was no door between the hall and the den.",
  )
  expect route("The hall had a clock. {story} The porch was south of the hall.")
    == "hall < nowhere, porch < hall, den < nowhere"
}

test "a secret room comes straight after the room that it opens off" {
  expect route("The hall had a wardrobe. The den was west of the hall. The house was 60 by 60.")
    == "hall < nowhere, wardrobe < hall, den < hall"
}
