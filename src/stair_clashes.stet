// Notices when "the stairs" are put in a room that's at neither end of them.
import ./facts { Fact, Link, Placing }
import ./grid { Direction }
import ./room_kinds { kind_of }

// Whether stairs that are put on this floor have to be the flight, which has the same name.
fn must_be(
  flight: Link,
  placing: Placing,
  slope: Direction?,
  floor: Int,
  floors: Map<Text, Int>,
) -> Bool {
  if [flight.from, flight.to].any(end => kind_of(end) == :cellar) { return false }

  // Stairs that go up from the landing's floor aren't those that come up to it.
  start = if slope is none or slope == flight.direction { flight.from } else { flight.to }
  is_from_here = floors[start] == floor
  match placing {
    :another => false
    :in_passing => flight.is_guessed and is_from_here
    :outright => slope is none or is_from_here
  }
}

fn is_misplaced(facts: [Fact], at: Size, floors: Map<Text, Int>) -> Bool {
  :stairs(room, name, slope, placing) = facts[at] else return false
  has_its_own = kind_of(room) == :cellar
    or facts.any(
      fact => fact is :joined(link)
        and link.stairs == name
        and (link.from == room or link.to == room)
    )
    or facts[..at].any(
      fact => fact is :stairs(start, called, _, _) and start == room and called == name
    )
  not has_its_own
    and facts[..at].any(
      fact => fact is :joined(flight)
        and flight.stairs == name
        and flight.direction is some(:up | :down)
        and must_be(flight, placing, slope, floors[room], floors)
    )
}

pub fn count_misplaced_stairs(facts: [Fact], floors: Map<Text, Int>) -> Int {
  var count = 0
  for at in 0..facts.size {
    if is_misplaced(facts, at, floors) { count += 1 }
  }

  count
}
