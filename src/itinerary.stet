// The order in which the tour takes the rooms, and how it gets to each.
import ./house { House }
import ./plan { Exit }
import ./secrets { Secret }
import ./walk { secrets_off }

pub type Stop = room(Text) | secret(Secret)

fn rooms_in_order(house: House) -> List<Text> {
  claim is_permutation(result, house.plan.rooms.keys())

  var left = house.plan.rooms.keys(), toured = List<Text>()
  var by_door = Set<Text>(), by_stairs = Set<Text>()
  while not left.is_empty() {
    invariant is_permutation(toured + left, house.plan.rooms.keys())

    next = left.find_where(room => by_door.has(room))
      else left.find_where(room => by_stairs.has(room))
      else 0
    room = left.remove(next)
    for exit in house.exits(room) {
      if exit.side.is_level { by_door.add(exit.to) } else { by_stairs.add(exit.to) }
    }

    toured.push(room)
  }

  toured
}

fn stops_at(house: House, room: Str) -> List<Stop> {
  claim every name: Text {
    result.count_of(:room(name)) == if name == room { 1 } else { 0 }
  }

  claim every secret: Secret {
    result.count_of(:secret(secret))
      == if secret.entrance.room == room { house.secrets.count_of(secret) } else { 0 }
  }

  var stops: List<Stop> = [:room(room)]
  secrets = secrets_off(house, room)
  for done, secret in secrets {
    invariant every each: Secret {
      stops.count_of(:secret(each)) == secrets[..done].count_of(each)
    }

    stops.push(:secret(secret))
  }

  stops
}

pub fn stops_in(house: House) -> List<Stop> {
  // Each of the writer's rooms comes once, and there are no others.
  claim every room: Text {
    result.count_of(:room(room)) == if house.plan.rooms.has(room) { 1 } else { 0 }
  }

  claim every secret: Secret {
    result.count_of(:secret(secret)) == house.secrets.count_of(secret)
  }

  var stops = List<Stop>()
  rooms = rooms_in_order(house)
  prove every name: Text {
    rooms.count_of(name) == if house.plan.rooms.has(name) { 1 } else { 0 }
  }

  for done, room in rooms {
    invariant every name: Text { stops.count_of(:room(name)) == rooms[..done].count_of(name) }
    invariant every secret: Secret {
      stops.count_of(:secret(secret))
        == rooms[..done].count_of(secret.entrance.room) * house.secrets.count_of(secret)
    }

    stops.append(stops_at(house, room))
  }

  stops
}

// The way back from a room to the toured one that it's reached from. A door is better than stairs,
// and then the latest room is best.
pub fn way_back(house: House, room: Str, toured: [Stop]) -> Exit? {
  ways = house.exits(room).filter_map(exit => (exit, try toured.find(:room(exit.to))))
  (try ways.max_by(((exit, at)) => (exit.side.is_level, at))).0
}
