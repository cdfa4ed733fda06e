// Finds the space that the walls shut in, but that no room takes.
import ./grid { Area, Square, covers }

// One connected stretch of unclaimed space, which needn't be a rectangle.
pub data Gap { pieces: List<Area> }

pub spec fn is_clear_of(pieces: [Area], others: [Area]) -> Bool {
  every piece in pieces {
    every other in others { not piece.overlaps(other) }
  }
}

spec fn are_apart(pieces: [Area]) -> Bool {
  every a in pieces {
    every b in pieces { a == b or not a.overlaps(b) }
  }
}

// What's left of the piece when the room is cut out of it.
fn without(piece: Area, room: Area) -> List<Area> {
  claim every part in result {
    part.floor == piece.floor and piece.surrounds(part) and not part.overlaps(room)
  }

  claim are_apart(result)
  claim every square: Square {
    if covers(piece, square) and not covers(room, square) {
      any part in result { covers(part, square) }
    }
  }

  if not piece.overlaps(room) { return [piece] }
  (north, south) = (max(piece.north, room.north), min(piece.south, room.south))
  var parts = List<Area>()
  if piece.north < north { parts.push(Area { ..piece, south: north }) }
  if south < piece.south { parts.push(Area { ..piece, north: south }) }
  if piece.west < room.west { parts.push(Area { ..piece, east: room.west, north, south }) }
  if room.east < piece.east { parts.push(Area { ..piece, west: room.east, north, south }) }
  parts
}

// The space inside the frame that no room takes, on each floor that has a room.
fn unclaimed(frame: Area, rooms: [Area]) -> List<Area> {
  claim is_clear_of(result, rooms) and are_apart(result)

  var pieces = Set.of(rooms.map(room => room.floor)).keys().map(floor => Area { ..frame, floor })
  for done, room in rooms {
    invariant is_clear_of(pieces, rooms[..done]) and are_apart(pieces)

    pieces = pieces.flat_map(piece => without(piece, room))
  }

  pieces
}

fn reached_from(first: Area, pieces: [Area]) -> Set<Area> {
  var reached = Set.of([first]), waiting: List<Area> = [first]
  while waiting.pop() is some(piece) {
    for other in pieces {
      if piece.side_toward(other) is some(side) and side.is_level and not reached.has(other) {
        reached.add(other)
        waiting.push(other)
      }
    }
  }

  reached
}

pub spec fn are_gaps_among(gaps: [Gap], rooms: [Area]) -> Bool {
  (every gap in gaps { is_clear_of(gap.pieces, rooms) })
    and (every j in 0..gaps.size {
      every i in 0..j { is_clear_of(gaps[i].pieces, gaps[j].pieces) }
    })
}

// Space that can be reached from outdoors, by steps to the north, east, south or west, isn't a gap.
pub fn find_gaps(rooms: [Area], outer_walls: Area? = none) -> List<Gap> {
  // No gap overlaps a room, or another gap.
  claim are_gaps_among(result, rooms)

  house = grid.bounds(rooms) else return []
  with_garden = Area {
    ..house,
    west: house.west - 1,
    east: house.east + 1,
    north: house.north - 1,
    south: house.south + 1,
  }

  var gaps = List<Gap>(), left = unclaimed(outer_walls else with_garden, rooms)
  while copy left.first() is some(first) {
    invariant is_clear_of(left, rooms) and are_apart(left) and are_gaps_among(gaps, rooms)
    invariant every gap in gaps { is_clear_of(gap.pieces, left) }

    reached = reached_from(first, left)
    pieces = left.filter(piece => reached.has(piece))
    left = left.filter(piece => not reached.has(piece))
    if outer_walls is not none or pieces.all(piece => house.surrounds(piece)) {
      gaps.push(Gap { pieces })
    }
  }

  gaps
}
