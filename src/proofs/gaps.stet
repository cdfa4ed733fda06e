// Why a search over rectangles finds just the squares that are enclosed.
part of gaps

// Whether the pieces take just the free squares of the frame, on the floors that have a room.
spec fn fills(pieces: [Area], frame: Area, rooms: [Area]) -> Bool {
  every square: Square {
    any_covers(pieces, square) == (has_floor(rooms, square.floor) and is_free(square, rooms, frame))
  }
}

spec fn are_side_by_side(a: Area, b: Area) -> Bool {
  a.floor == b.floor
    and (((a.north == b.south or a.south == b.north) and a.west < b.east and b.west < a.east)
      or ((a.west == b.east or a.east == b.west) and a.north < b.south and b.north < a.south))
}

spec fn has_neighbors(reached: Set<Area>, piece: Area, pieces: [Area]) -> Bool {
  every other in pieces {
    if are_side_by_side(piece, other) { reached.has(other) }
  }
}

// Whether `group` is some of the pieces, and lies beside none of the rest.
spec fn is_whole_part(group: [Area], pieces: [Area]) -> Bool {
  every piece in group {
    pieces.has(piece) and every other in pieces {
      if are_side_by_side(piece, other) { group.has(other) }
    }
  }
}

// Whether a chain of pieces leads from the first to the other, so that no whole part can split
// them.
spec fn is_joined_to(first: Area, other: Area, pieces: [Area]) -> Bool {
  opaque
  every group: List<Area> {
    if is_whole_part(group, pieces) and group.has(first) { group.has(other) }
  }
}

proof fn joined_to_neighbor(first: Area, piece: Area, other: Area, pieces: [Area]) {
  require is_joined_to(first, piece, pieces), pieces.has(other), are_side_by_side(piece, other)
  claim is_joined_to(first, other, pieces)
}

proof fn whole_part_splits(group: [Area], all: [Area], reached: Set<Area>) {
  require is_whole_part(group, all), every piece in reached { has_neighbors(reached, piece, group) }
  claim is_whole_part(group.filter(piece => reached.has(piece)), all)
  claim is_whole_part(group.filter(piece => not reached.has(piece)), all)

  prove every a in group {
    every b in group {
      if are_side_by_side(a, b) { reached.has(a) == reached.has(b) }
    }
  }
}

spec fn is_all_enclosed(space: [Area], rooms: [Area], outer_walls: Area?) -> Bool {
  every square: Square {
    if any_covers(space, square) { is_enclosed(square, rooms, outer_walls) }
  }
}

// A step out of a whole part can only go into a room, or out of the frame.
proof fn inner_part_is_enclosed(
  group: List<Area>,
  all: [Area],
  frame: Area,
  rooms: [Area],
  outer_walls: Area?,
) {
  require fills(all, frame, rooms), are_apart(all), is_whole_part(group, all), group.size <= 1 << 48
  require if outer_walls is some(walls) {
    frame == walls
  } else {
    every piece in group {
      frame.west < piece.west
        and piece.east < frame.east
        and frame.north < piece.north
        and piece.south < frame.south
    }
  }

  claim is_shut_in(group, rooms, outer_walls) and is_all_enclosed(group, rooms, outer_walls)
}

// Walks across a free piece, a step at a time.
proof fn ring_takes_piece(piece: Area, from: Square, to: Square, rooms: [Area]) {
  require every room in rooms { not piece.overlaps(room) }
  require covers(piece, from), covers(piece, to), is_ringed(from, rooms)
  claim is_ringed(to, rooms)
  decreases (to.x - from.x).abs() + (to.y - from.y).abs()

  if from == to { return }
  next = if from.x != to.x {
    Square { ..from, x: if from.x < to.x { from.x + 1 } else { from.x - 1 } }
  } else {
    Square { ..from, y: if from.y < to.y { from.y + 1 } else { from.y - 1 } }
  }

  ring_takes_piece(piece, next, to, rooms)
}

spec fn corner(piece: Area) -> Square {
  Square { floor: piece.floor, x: piece.west, y: piece.north }
}

proof fn ring_takes_neighbor(a: Area, b: Area, rooms: [Area]) {
  require every room in rooms { not a.overlaps(room) and not b.overlaps(room) }
  require are_side_by_side(a, b), is_ringed(corner(a), rooms)
  claim is_ringed(corner(b), rooms)

  ring_takes_piece(a, corner(a), nearest(a, b), rooms)
  ring_takes_piece(b, nearest(b, a), corner(b), rooms)
}

// How far the square is outside the house. It's 0 or less for one that's inside.
spec fn distance_out(square: Square, house: Area) -> Int {
  max(
    max(house.west - square.x, square.x + 1 - house.east),
    max(house.north - square.y, square.y + 1 - house.south),
  )
}

// From the garden, one can walk away from the house until one is beyond any area.
proof fn garden_is_open(square: Square, house: Area, rooms: [Area]) {
  require distance_out(square, house) > 0, every room in rooms { house.surrounds(room) }
  claim not is_ringed(square, rooms)
  decreases max((1 << 65) - distance_out(square, house), 0)

  if distance_out(square, house) >= 1 << 65 or not is_ringed(square, rooms) { return }
  distance = distance_out(square, house)
  next = if distance == house.west - square.x {
    Square { ..square, x: square.x - 1 }
  } else if distance == square.x + 1 - house.east {
    Square { ..square, x: square.x + 1 }
  } else if distance == house.north - square.y {
    Square { ..square, y: square.y - 1 }
  } else {
    Square { ..square, y: square.y + 1 }
  }

  garden_is_open(next, house, rooms)
}

// Pieces that are joined are all ringed or all open, and one of these reaches the garden.
proof fn outer_part_is_open(
  first: Area,
  group: [Area],
  pieces: [Area],
  house: Area,
  rooms: [Area],
) {
  require is_clear_of(pieces, rooms), pieces.has(first), pieces.size <= 1 << 48
  require every piece in group { pieces.has(piece) and is_joined_to(first, piece, pieces) }
  require every room in rooms { house.surrounds(room) }
  require any piece in group { not house.surrounds(piece) }
  claim every square: Square {
    if any_covers(group, square) { not is_enclosed(square, rooms, none) }
  }

  prove every a in pieces {
    every b in pieces {
      if are_side_by_side(a, b) and is_ringed(corner(a), rooms) { is_ringed(corner(b), rooms) }
    }
  } by {
    ring_takes_neighbor(a, b, rooms)
  }

  alike = pieces.filter(piece => is_ringed(corner(piece), rooms) == is_ringed(corner(first), rooms))
  prove is_whole_part(alike, pieces) and alike.has(first)
  prove every piece in group { alike.has(piece) }

  outer = group.first_where(piece => not house.surrounds(piece)) else return
  outdoors = Square {
    floor: outer.floor,
    x: if outer.west < house.west { outer.west } else { outer.east - 1 },
    y: if outer.north < house.north { outer.north } else { outer.south - 1 },
  }

  garden_is_open(outdoors, house, rooms)
  if is_ringed(corner(outer), rooms) { ring_takes_piece(outer, corner(outer), outdoors, rooms) }
  prove every piece in group {
    every square: Square {
      if covers(piece, square) and is_ringed(square, rooms) { is_ringed(corner(piece), rooms) }
    }
  } by {
    ring_takes_piece(piece, square, corner(piece), rooms)
  }
}
