// Finds the rooms that "at the top of the stairs", "under the stairs" and the like mean.
import ./facts { Fact, KnownRoom, Link, known_rooms }
import ./flights { Flights }
import ./grid { Direction }
import ./mentions { Focus, find_mentions }
import ./naming { known_room }
import ./phrases { Phrase, is_locating }
import ./room_kinds { kind_of }
import ./vocabulary

// Up if "the top of" comes before the stairs at `way`, and down if "the foot of" does.
pub fn end_before(phrases: [Phrase], way: Size) -> Direction? {
  [.., :noun(part), :word("of")] = phrases[..way] else return none
  match part.head() {
    "top" | "head" => :up
    "foot" | "bottom" => :down
    else => none
  }
}

// Whether the stairs only say where something was, and aren't a way to anywhere in this clause.
pub fn is_landmark(phrases: [Phrase], way: Size) -> Bool {
  cue = phrases.get(way - 1) else return false
  is_leading = phrases.get(way + 1) is some(next)
    and (next is :way(:up | :down) or next.is_word("to into leading from"))
  is_locating(cue)
    and (not is_leading or (cue is :place(_) and phrases[..way].any(each => each is :door(_))))
}

// The flights that the stairs at `way` could be. "The stairs to the landing" have to reach it.
fn flights_at(phrases: [Phrase], way: Size, topic: Text?, facts: [Fact]) -> Flights {
  var flights = Flights(facts)
  rest = phrases[way + 1..].filter(each => each is not :way(_) and not each.is_word("leading"))
  if rest is [:word("to"), :noun(noun), ..]
      and known_room(noun, known_rooms(facts), topic) is some(room) {
    flights.keep_those_reaching(room)
  }

  flights
}

// The room that has whatever is on, under or by the stairs at `way`. It's the one at their foot,
// but the one at their top is beside them too, while it's being talked about.
pub fn room_by_stairs(phrases: [Phrase], way: Size, topic: Text?, facts: [Fact]) -> Text? {
  :stairs(:the, name) = phrases[way] else return none
  likely = flights_at(phrases, way, topic, facts).called(name)
  flight = try likely.first()
  is_beside = phrases.get(way - 1) is some(cue) and (cue is :place(none) or cue.is_word("by near"))
  if is_beside and topic is not none and flight.end(:up) == topic { return topic }
  flight.end(:down) else flight.from
}

// A clause, with any end of the stairs put in other words.
pub data StairEnd {
  phrases: List<Phrase>,
  room: Text? = none,       // The room at that end, which "here" stands for.
  placed: List<Text> = [],  // The rooms that are said to be there, and have their places already.
}

// Whether the link only says that a room which has its place already was at this end.
pub fn StairEnd.is_needless(self, link: Link) -> Bool {
  link.from == @room and @placed.has(link.to) and link.direction is none and not link.has_door
}

// "The top of the stairs" is a room, if it's known where they led, and else it's the way to one.
// Their foot is read like that only if a room is being put there.
pub fn find_stair_end(
  phrases: [Phrase],
  known: [KnownRoom],
  focus: Focus,
  facts: [Fact],
) -> StairEnd {
  for way, phrase in phrases {
    :stairs(:the, name) = phrase else continue
    slope = end_before(phrases, way) else continue
    (before, after) = (phrases[..way - 2], phrases[way + 1..])
    flights = flights_at(phrases, way, focus.topic, facts)
    rooms = rooms_put_in(before + after, known, focus)
    flight = flights.ending_at(name, slope, copy rooms.first())
    end = if flight is some(meant) { meant.end(slope) } else { none }
    has_new_room =
      rooms.any(room => not flights.is_placed(room) and (end is none or kind_of(room) != :cellar))
    if slope is :down and (flight is none or not has_new_room) { continue }
    room = end else return StairEnd { phrases: before + [:way(slope), phrase] + after }
    return StairEnd {
      phrases: before + [:place(none), :word("here")] + after,
      room,
      placed: rooms.filter(each => flights.is_placed_near(each, room)),
    }
  }

  StairEnd { phrases }
}

// The rooms that the clause is about, up to any denial.
fn rooms_put_in(phrases: [Phrase], known: [KnownRoom], focus: Focus) -> List<Text> {
  var rooms = copy known
  denial = phrases.find_where(phrase => phrase.is_word(vocabulary.negations)) else phrases.size
  find_mentions(phrases[..denial], edit rooms, focus)
    .filter(each => each.role is :plain and phrases[each.at] is :noun(_))
    .map(each => each.room)
}
