// Finds the space that the walls shut in, but that no room takes.
part proofs/gaps

import ./grid { Area, Square, any_covers, covers, nearest }

// One connected stretch of unclaimed space, which needn't be a rectangle.
pub data Gap { pieces: List<Area> }

pub spec fn is_clear_of(pieces: [Area], others: [Area]) -> Bool {
  every piece in pieces {
    every other in others { not piece.overlaps(other) }
  }
}

spec fn are_adjacent(a: Square, b: Square) -> Bool {
  a.floor == b.floor
    and ((a.x == b.x and (a.y == b.y + 1 or b.y == a.y + 1))
      or (a.y == b.y and (a.x == b.x + 1 or b.x == a.x + 1)))
}

// Whether no room takes the square, and it's inside the outer walls, if there are any.
spec fn is_free(square: Square, rooms: [Area], outer_walls: Area?) -> Bool {
  not any_covers(rooms, square)
    and (if outer_walls is some(walls) {
      walls.west <= square.x < walls.east and walls.north <= square.y < walls.south
    } else {
      true
    })
}

// Whether the space is free, and no step leads out of it except through a wall. A recess that's
// open to the garden can't be part of such a space, since the garden goes on for ever.
pub spec fn is_shut_in(space: [Area], rooms: [Area], outer_walls: Area?) -> Bool {
  opaque
  every square: Square {
    if any_covers(space, square) {
      is_free(square, rooms, outer_walls) and every next: Square {
        if are_adjacent(square, next) and is_free(next, rooms, outer_walls) {
          any_covers(space, next)
        }
      }
    }
  }
}

spec fn is_ringed(square: Square, rooms: [Area]) -> Bool {
  opaque
  any space: List<Area> { is_shut_in(space, rooms, none) and any_covers(space, square) }
}

spec fn has_floor(rooms: [Area], floor: Int) -> Bool {
  any room in rooms { room.floor == floor }
}

// Whether the square should be part of a gap, as NOTES.md has it.
pub spec fn is_enclosed(square: Square, rooms: [Area], outer_walls: Area?) -> Bool {
  opaque
  has_floor(rooms, square.floor)
    and is_free(square, rooms, outer_walls)
    and (outer_walls is not none or is_ringed(square, rooms))
}

spec fn are_apart(pieces: [Area]) -> Bool {
  every a in pieces {
    every b in pieces { a == b or not a.overlaps(b) }
  }
}

// What's left of the piece when the room is cut out of it.
fn without(piece: Area, room: Area) -> List<Area> {
  claim every part in result {
    part.floor == piece.floor and piece.surrounds(part) and not part.overlaps(room)
  }

  claim are_apart(result)
  claim every square: Square {
    if covers(piece, square) and not covers(room, square) {
      any part in result { covers(part, square) }
    }
  }

  if not piece.overlaps(room) { return [piece] }
  (north, south) = (max(piece.north, room.north), min(piece.south, room.south))
  var parts = List<Area>()
  if piece.north < north { parts.push(Area { ..piece, south: north }) }
  if south < piece.south { parts.push(Area { ..piece, north: south }) }
  if piece.west < room.west { parts.push(Area { ..piece, east: room.west, north, south }) }
  if room.east < piece.east { parts.push(Area { ..piece, west: room.east, north, south }) }
  parts
}

// The space inside the frame that no room takes, on each floor that has a room.
fn unclaimed(frame: Area, rooms: [Area]) -> List<Area> {
  claim is_clear_of(result, rooms) and are_apart(result)
  claim fills(result, frame, rooms)

  var pieces = Set.of(rooms.map(room => room.floor)).keys().map(floor => Area { ..frame, floor })
  for done, room in rooms {
    // Cutting the rooms out loses no free square, and leaves none that a room takes.
    invariant is_clear_of(pieces, rooms[..done]) and are_apart(pieces)
    invariant every piece in pieces { frame.surrounds(piece) and has_floor(rooms, piece.floor) }
    invariant every square: Square {
      if has_floor(rooms, square.floor) and is_free(square, rooms, frame) {
        any_covers(pieces, square)
      }
    }

    pieces = pieces.flat_map(piece => without(piece, room))
  }

  pieces
}

fn reached_from(first: Area, pieces: [Area]) -> Set<Area> {
  claim result.has(first)
  claim every piece in result { has_neighbors(result, piece, pieces) }
  claim every piece in result { is_joined_to(first, piece, pieces) }

  var reached = Set.of([first]), waiting: List<Area> = [first]
  while waiting.pop() is some(piece) {
    invariant reached.has(first) and every each in waiting { reached.has(each) }
    invariant every each in reached { waiting.has(each) or has_neighbors(reached, each, pieces) }

    for done, other in pieces {
      invariant reached.has(first)
        and reached.has(piece)
        and every each in waiting { reached.has(each) }
      invariant every each in reached { is_joined_to(first, each, pieces) }
      invariant every each in reached {
        each == piece or waiting.has(each) or has_neighbors(reached, each, pieces)
      }

      invariant has_neighbors(reached, piece, pieces[..done])

      if piece.side_toward(other) is some(side) and side.is_level and not reached.has(other) {
        proof joined_to_neighbor(first, piece, other, pieces)
        reached.add(other)
        waiting.push(other)
      }
    }
  }

  reached
}

pub spec fn are_gaps_among(gaps: [Gap], rooms: [Area]) -> Bool {
  (every gap in gaps { is_clear_of(gap.pieces, rooms) })
    and (every j in 0..gaps.size {
      every i in 0..j { is_clear_of(gaps[i].pieces, gaps[j].pieces) }
    })
}

// Space that can be reached from outdoors, by steps to the north, east, south or west, isn't a gap.
pub fn find_gaps(rooms: [Area], outer_walls: Area? = none) -> List<Gap> {
  // No gap overlaps a room, or another gap.
  claim are_gaps_among(result, rooms)

  // The gaps take every square that's enclosed, and no other.
  claim every square: Square {
    is_enclosed(square, rooms, outer_walls) == any gap in result { any_covers(gap.pieces, square) }
  }

  // Each gap goes on until it meets walls, so one space is never split into two gaps.
  claim every gap in result {
    not gap.pieces.is_empty() and is_shut_in(gap.pieces, rooms, outer_walls)
  }

  house = grid.bounds(rooms) else return []
  with_garden = Area {
    ..house,
    west: house.west - 1,
    east: house.east + 1,
    north: house.north - 1,
    south: house.south + 1,
  }

  var gaps = List<Gap>(), left = unclaimed(outer_walls else with_garden, rooms)
  spec all = left
  prove every square: Square {
    if distance_out(square, house) > 0 { not is_ringed(square, rooms) }
  } by {
    garden_is_open(square, house, rooms)
  }

  while copy left.first() is some(first) {
    invariant is_clear_of(left, rooms) and are_apart(left) and are_gaps_among(gaps, rooms)
    invariant every gap in gaps { is_clear_of(gap.pieces, left) }
    invariant is_whole_part(left, all)
    invariant every gap in gaps {
      not gap.pieces.is_empty() and is_shut_in(gap.pieces, rooms, outer_walls)
    }

    invariant every gap in gaps { is_all_enclosed(gap.pieces, rooms, outer_walls) }
    invariant every square: Square {
      if is_enclosed(square, rooms, outer_walls) {
        any_covers(left, square) or any gap in gaps { any_covers(gap.pieces, square) }
      }
    }

    reached = reached_from(first, left)
    proof whole_part_splits(left, all, reached)
    pieces = left.filter(piece => reached.has(piece))
    spec before = left
    left = left.filter(piece => not reached.has(piece))
    prove is_whole_part(pieces, all)
    if outer_walls is not none or pieces.all(piece => house.surrounds(piece)) {
      proof inner_part_is_enclosed(pieces, all, outer_walls else with_garden, rooms, outer_walls)
      gaps.push(Gap { pieces })
    } else {
      proof outer_part_is_open(first, pieces, before, house, rooms)
    }
  }

  gaps
}
