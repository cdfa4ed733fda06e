// The whole house as prose to give away.
import ./english { capitalized }
import ./grid { Direction }
import ./house { House, Sentence }
import ./itinerary { Stop, stops_in, way_back }
import ./secrets { Secret }

// Words of the program's own, and then the writer's sentences with these indexes.
data Paragraph { lead: Text = "", sentences: List<Int> = [] }

fn way_text(from: Str, side: Direction) -> Text {
  if side.is_level { "{side.name} from {from}" } else { "{side.name} the stairs from {from}" }
}

fn room_lead(house: House, room: Str, toured: [Stop]) -> Text {
  name = capitalized(room)
  if toured.is_empty() { return "{name} is where the tour begins." }
  back = way_back(house, room, toured)
    else return "{name} is somewhere in the house, but you don't remember the way."
  "{name} is {way_text(back.to, back.side.opposite)}."
}

fn secret_lead(house: House, secret: Secret, toured: [Stop]) -> Text {
  (cover, way) = (secret.cover.name, way_text(secret.entrance.room, secret.entrance.side))
  opening = match toured.count(stop => stop is :secret(_)) % 3 {
    0 => "A secret room lies behind {cover}, {way}."
    1 => "Another secret room is hidden behind {cover}, {way}."
    else => "The secret room behind {cover} opens {way}."
  }

  curios = house.curios_in(secret).map(curio => curio.text())
  if curios.is_empty() { return "{opening} It's bare." }
  "{opening} It has furnished itself from what it overheard. {curios.join(" ")}"
}

fn lead(house: House, stop: Stop, toured: [Stop]) -> Text {
  match stop {
    :room(room) => room_lead(house, room, toured)
    :secret(secret) => secret_lead(house, secret, toured)
  }
}

fn is_read_back(sentence: Sentence, stop: Stop) -> Bool {
  match stop {
    :room(room) => sentence.facts.any(fact => fact.recalled_in().has(room))
    :secret(secret) => sentence.facts.has(secret.keeping())
  }
}

// The first paragraph is for sentences that belong to no room, and the last for those that are set
// aside. Between them is one for each stop.
fn paragraph_for(house: House, stops: [Stop], index: Size) -> Int? {
  claim (result is none) == house.sentences[index].is_bare_answer
  claim if result is some(at) { 0 <= at < stops.size + 2 }

  sentence = house.sentences[index]
  if sentence.is_bare_answer { return none }
  if not house.trusted.has(index) { return stops.size + 1 }
  if stops.find_last_where(stop => is_read_back(sentence, stop)) is some(at) { at + 1 } else { 0 }
}

fn paragraphs_for(house: House, stops: [Stop]) -> List<Paragraph> {
  // No sentence is left out, unless it's a bare answer.
  claim every index, sentence in house.sentences {
    sentence.is_bare_answer or any paragraph in result { paragraph.sentences.has(index) }
  }

  claim tell_nothing_twice(result)

  var paragraphs = List.filled(stops.size + 2, Paragraph {})
  for at, stop in stops { paragraphs[at + 1].lead = lead(house, stop, stops[..at]) }
  paragraphs[stops.size + 1].lead = "You are less sure of the rest."

  for index in 0..house.sentences.size {
    invariant paragraphs.size == stops.size + 2 and tell_nothing_twice(paragraphs)
    invariant every paragraph in paragraphs {
      every told in paragraph.sentences { 0 <= told < index }
    }

    invariant every told in 0..index {
      house.sentences[told].is_bare_answer
        or any paragraph in paragraphs { paragraph.sentences.has(told) }
    }

    if paragraph_for(house, stops, index) is some(at) { paragraphs[at].sentences.push(index) }
  }

  paragraphs
}

// Whether each paragraph's sentences are in order, and no two paragraphs share one.
spec fn tell_nothing_twice(paragraphs: [Paragraph]) -> Bool {
  every at, one in paragraphs {
    (every i in 1..one.sentences.size { one.sentences[i - 1] < one.sentences[i] })
      and every other_at, other in paragraphs {
        other_at == at or every index in one.sentences { not other.sentences.has(index) }
      }
  }
}

fn Paragraph.text(self, house: House) -> Text {
  claim every index in @sentences { result.contains(house.sentences[index].text) }

  var text = copy @lead
  for index in @sentences {
    if not text.is_empty() { text.add(" ") }
    text.add(house.sentences[index].text)
  }

  text
}

// The tour's paragraphs. There are none if the writer has said nothing yet.
pub fn tour_of(house: House) -> List<Text> {
  claim every sentence in house.sentences {
    sentence.is_bare_answer or any text in result { text.contains(sentence.text) }
  }

  paragraphs = paragraphs_for(house, stops_in(house))
  var texts = List<Text>()
  for at, paragraph in paragraphs {
    invariant every done in paragraphs[..at] {
      every index in done.sentences {
        any text in texts { text.contains(house.sentences[index].text) }
      }
    }

    is_for_a_room = 0 < at < paragraphs.size - 1
    if is_for_a_room or not paragraph.sentences.is_empty() { texts.push(paragraph.text(house)) }
  }

  texts
}
