const hall = Area { floor: 0, west: 0, east: 4, north: 0, south: 4 }

fn square_at(floor: Int, west: Int, north: Int) -> Area {
  Area { floor, west, east: west + 1, north, south: north + 1 }
}

test "areas touch along a wall or through a floor" {
  expect hall.side_toward(square_at(0, 3, -1)) == :north
  expect hall.side_toward(square_at(0, 4, 0)) == :east
  expect hall.side_toward(square_at(0, 0, 4)) == :south
  expect hall.side_toward(square_at(0, -1, 3)) == :west
  expect hall.side_toward(square_at(1, 3, 3)) == :up
  expect hall.side_toward(square_at(-1, 0, 0)) == :down
}

test "a corner, a gap or a floor in between isn't touching" {
  other = each(square_at(0, 4, 4), square_at(0, 5, 0), square_at(1, 4, 0), square_at(2, 0, 0))
  expect hall.side_toward(other) is none
  expect not hall.overlaps(other)
}
