// The order in which the tour takes the rooms, and how it gets to each.
import ./house { House }
import ./plan { Exit }
import ./secrets { Secret }
import ./walk { secrets_off }

pub type Stop = room(Text) | secret(Secret)

fn rooms_in_order(house: House) -> List<Text> {
  var left = house.plan.rooms.keys(), toured = List<Text>()
  var by_door = Set<Text>(), by_stairs = Set<Text>()
  while not left.is_empty() {
    next = left.find_where(room => by_door.has(room))
      else left.find_where(room => by_stairs.has(room))
      else 0
    room = left.remove(next)
    for exit in house.exits(room) {
      if exit.side.is_level { by_door.add(exit.to) } else { by_stairs.add(exit.to) }
    }

    toured.push(room)
  }

  toured
}

pub fn stops_in(house: House) -> List<Stop> {
  var stops = List<Stop>()
  for room in rooms_in_order(house) {
    stops.push(:room(room))
    for secret in secrets_off(house, room) { stops.push(:secret(secret)) }
  }

  stops
}

// The way back from a room to the toured one that it's reached from. A door is better than stairs,
// and then the latest room is best.
pub fn way_back(house: House, room: Str, toured: [Stop]) -> Exit? {
  ways = house.exits(room).filter_map(exit => (exit, try toured.find(:room(exit.to))))
  (try ways.max_by(((exit, at)) => (exit.side.is_level, at))).0
}
