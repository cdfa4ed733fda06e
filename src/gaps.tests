import random

fn area(west: Int, north: Int, width: Int, depth: Int, floor: Int = 0) -> Area {
  Area { floor, west, east: west + width, north, south: north + depth }
}

test "a ring of rooms shuts in a gap, even if they meet only at their corners" {
  ring: List<Area> = [area(1, 0, 2, 1), area(0, 1, 1, 3), area(3, 1, 1, 3), area(1, 4, 2, 1)]
  expect find_gaps(ring) == [Gap { pieces: [area(1, 1, 2, 3)] }]
  expect find_gaps(ring[1..]).is_empty()
  expect find_gaps(ring[1..] + [area(1, 0, 2, 1, floor: 1)]).is_empty()
  expect find_gaps([]).is_empty()
}

data Cell { floor: Int, x: Int, y: Int }

fn squares_of(areas: [Area]) -> Set<Cell> {
  var squares = Set<Cell>()
  for each in areas {
    for x in each.west..each.east {
      for y in each.north..each.south { squares.add(Cell { floor: each.floor, x, y }) }
    }
  }

  squares
}

// A plain model: pours water on a square, and sees whether it leaks out of a 12 by 12 plot.
fn puddle(start: Cell, taken: Set<Cell>) -> Set<Cell>? {
  var wet = Set<Cell>(), waiting: List<Cell> = [start]
  while waiting.pop() is some(at) {
    if taken.has(at) or wet.has(at) { continue }
    if not (0 <= at.x < 12 and 0 <= at.y < 12) { return none }
    wet.add(at)
    for (x, y) in [(at.x - 1, at.y), (at.x + 1, at.y), (at.x, at.y - 1), (at.x, at.y + 1)] {
      waiting.push(Cell { ..at, x, y })
    }
  }

  wet
}

test "the gaps are just the places where water would stand" {
  var gaps_seen = 0
  for seed in 0..200 {
    var rng = random.new(seed)
    rooms = List.filled_by(
      seed % 50,
      _ => area(rng.below(9), rng.below(9), 1 + rng.below(4), 1 + rng.below(4), rng.below(2)),
    )
    taken = squares_of(rooms)
    var expected = List<Set<Cell>>()
    for square in squares_of([area(0, 0, 12, 12), area(0, 0, 12, 12, floor: 1)]) {
      if puddle(square, taken) is some(wet) and not wet.is_empty() { expected.push_unique(wet) }
    }

    found = find_gaps(rooms).map(gap => squares_of(gap.pieces))
    expect found.size == expected.size and expected.all(wet => found.has(wet))
    gaps_seen += found.size
  }

  expect gaps_seen > 100
}

test "outer walls shut in all that the rooms leave, on floors that have a room" {
  rooms: List<Area> = [area(0, 0, 2, 4), area(2, 0, 2, 2)]
  expect find_gaps(rooms).is_empty()
  expect find_gaps(rooms, area(0, 0, 4, 4, floor: 1)) == [Gap { pieces: [area(2, 2, 2, 2)] }]
}
