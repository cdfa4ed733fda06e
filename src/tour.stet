// The whole house as prose to give away.
import ./english { capitalized }
import ./grid { Direction }
import ./house { House, Sentence }
import ./itinerary { Stop, stops_in, way_back }
import ./secrets { Secret }

// Words of the program's own, and then the writer's sentences with these indexes.
data Paragraph { lead: Text?, sentences: List<Int> = [] }

fn way_text(from: Str, side: Direction) -> Text {
  if side.is_level { "{side.name} from {from}" } else { "{side.name} the stairs from {from}" }
}

fn room_lead(house: House, room: Str, toured: [Stop]) -> Text {
  name = capitalized(room)
  if toured.is_empty() { return "{name} is where the tour begins." }
  back = way_back(house, room, toured)
    else return "{name} is somewhere in the house, but you don't remember the way."
  "{name} is {way_text(back.to, back.side.opposite)}."
}

fn secret_lead(house: House, secret: Secret, toured: [Stop]) -> Text {
  (cover, way) = (secret.cover.name, way_text(secret.entrance.room, secret.entrance.side))
  opening = match toured.count(stop => stop is :secret(_)) % 3 {
    0 => "A secret room lies behind {cover}, {way}."
    1 => "Another secret room is hidden behind {cover}, {way}."
    else => "The secret room behind {cover} opens {way}."
  }

  curios = house.curios_in(secret).map(curio => curio.text())
  if curios.is_empty() { return "{opening} It's bare." }
  "{opening} It has furnished itself from what it overheard. {curios.join(" ")}"
}

fn lead(house: House, stop: Stop, toured: [Stop]) -> Text {
  match stop {
    :room(room) => room_lead(house, room, toured)
    :secret(secret) => secret_lead(house, secret, toured)
  }
}

fn is_read_back(sentence: Sentence, stop: Stop) -> Bool {
  match stop {
    :room(room) => sentence.facts.any(fact => fact.recalled_in().has(room))
    :secret(secret) => sentence.facts.has(secret.keeping())
  }
}

// The first is for sentences that belong to no room, and the last for those that are set aside.
// Between them is one for each stop.
fn paragraphs_for(house: House, stops: [Stop]) -> List<Paragraph> {
  var paragraphs: List<Paragraph> = [Paragraph { lead: none }]
  for at, stop in stops {
    paragraphs.push(Paragraph { lead: lead(house, stop, stops[..at]) })
  }

  paragraphs.push(Paragraph { lead: "You are less sure of the rest." })

  for index, sentence in house.sentences {
    if sentence.is_bare_answer { continue }
    place = if not house.trusted.has(index) {
      stops.size + 1
    } else if stops.find_last_where(stop => is_read_back(sentence, stop)) is some(at) {
      at + 1
    } else {
      0
    }

    paragraphs[place].sentences.push(index)
  }

  paragraphs
}

fn Paragraph.text(self, house: House) -> Text {
  var text = copy @lead else ""
  for index in @sentences {
    if not text.is_empty() { text.add(" ") }
    text.add(house.sentences[index].text)
  }

  text
}

// The tour's paragraphs. There are none if the writer has said nothing yet.
pub fn tour_of(house: House) -> List<Text> {
  paragraphs = paragraphs_for(house, stops_in(house))
  var texts = List<Text>()
  for at, paragraph in paragraphs {
    is_for_a_room = 0 < at < paragraphs.size - 1
    if is_for_a_room or not paragraph.sentences.is_empty() { texts.push(paragraph.text(house)) }
  }

  texts
}
