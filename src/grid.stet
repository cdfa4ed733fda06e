// The hidden grid. A square is two feet across, which is the narrowest gap that a child could get
// through, so any shared stretch of wall can take a door, and any gap can be a room.

pub const feet_per_square = 2

pub table Direction | opposite: Direction | is_level: Bool {
  north             | :south              | true
  east              | :west               | true
  south             | :north              | true
  west              | :east               | true
  up                | :down               | false
  down              | :up                 | false
}

pub const compass: List<Direction> = [:north, :east, :south, :west]

// x grows to the east, and y to the south.
pub spec data Square { floor: Int, x: Int, y: Int }

// A rectangle of squares on one floor. `east` and `south` are just past its last squares.
pub data Area { floor: Int, west: Int, east: Int, north: Int, south: Int }
  where west < east and north < south

pub fn Area.width(self) -> Int { @east - @west }
pub fn Area.depth(self) -> Int { @south - @north }
pub fn Area.size(self) -> Int { @width() * @depth() }

pub spec fn covers(area: Area, square: Square) -> Bool {
  square.floor == area.floor
    and area.west <= square.x < area.east
    and area.north <= square.y < area.south
}

pub spec fn any_covers(areas: [Area], square: Square) -> Bool {
  any area in areas { covers(area, square) }
}

// Whether one step in this direction leads from the first square to the second.
pub spec fn is_step(from: Square, direction: Direction, to: Square) -> Bool {
  match direction {
    :north => to.floor == from.floor and to.x == from.x and to.y == from.y - 1
    :east => to.floor == from.floor and to.x == from.x + 1 and to.y == from.y
    :south => to.floor == from.floor and to.x == from.x and to.y == from.y + 1
    :west => to.floor == from.floor and to.x == from.x - 1 and to.y == from.y
    :up => to.floor == from.floor + 1 and to.x == from.x and to.y == from.y
    :down => to.floor == from.floor - 1 and to.x == from.x and to.y == from.y
  }
}

fn Area.shares_columns(self, other: Area) -> Bool { @west < other.east and other.west < @east }
fn Area.shares_rows(self, other: Area) -> Bool { @north < other.south and other.north < @south }

pub fn Area.overlaps(self, other: Area) -> Bool {
  @floor == other.floor and @shares_columns(other) and @shares_rows(other)
}

// Whether `other` lies within the area when they're seen from above, whatever their floors.
pub fn Area.surrounds(self, other: Area) -> Bool {
  @west <= other.west and other.east <= @east and @north <= other.north and other.south <= @south
}

// Whether each of the walls has one of the areas against it.
pub spec fn is_snug(walls: Area, areas: [Area]) -> Bool {
  (any area in areas { area.west == walls.west })
    and (any area in areas { area.east == walls.east })
    and (any area in areas { area.north == walls.north })
    and (any area in areas { area.south == walls.south })
}

// The smallest area that surrounds them all, on the floor of the first.
pub fn bounds(areas: [Area]) -> Area? {
  claim (result is none) == areas.is_empty()
  claim if result is some(all) {
    every area in areas { all.surrounds(area) }
  }

  claim if result is some(all) { is_snug(all, areas) }

  var all = copy (try areas.first())
  for area in areas {
    all = Area {
      ..all,
      west: min(all.west, area.west),
      east: max(all.east, area.east),
      north: min(all.north, area.north),
      south: max(all.south, area.south),
    }
  }

  all
}

// Whether `other` lies against this side of the area. Meeting at a corner isn't enough.
pub fn Area.touches(self, side: Direction, other: Area) -> Bool {
  match side {
    :north => @floor == other.floor and @north == other.south and @shares_columns(other)
    :east => @floor == other.floor and @east == other.west and @shares_rows(other)
    :south => @floor == other.floor and @south == other.north and @shares_columns(other)
    :west => @floor == other.floor and @west == other.east and @shares_rows(other)
    :up => @floor + 1 == other.floor and @shares_columns(other) and @shares_rows(other)
    :down => @floor - 1 == other.floor and @shares_columns(other) and @shares_rows(other)
  }
}

// The side on which `other` touches the area, if it does.
pub fn Area.side_toward(self, other: Area) -> Direction? {
  claim if result is some(side) { @touches(side, other) }
  claim if result is none {
    every side: Direction { not @touches(side, other) }
  }

  for side in Direction.all {
    if @touches(side, other) { return side }
  }

  none
}

// The square of `area` that's nearest to the northwest corner of `other`.
pub spec fn nearest(area: Area, other: Area) -> Square {
  Square {
    floor: area.floor,
    x: max(area.west, min(other.west, area.east - 1)),
    y: max(area.north, min(other.north, area.south - 1)),
  }
}

// `overlaps` is true just when some square is in both areas.
pub proof fn overlapping_is_sharing_a_square(a: Area, b: Area, square: Square) {
  claim if covers(a, square) and covers(b, square) { a.overlaps(b) }
  claim if a.overlaps(b) { covers(a, nearest(a, b)) and covers(b, nearest(a, b)) }
}

// If `touches` is true, a single step leads out of one area and into the other.
pub proof fn touching_is_one_step(a: Area, side: Direction, b: Area) {
  claim if a.touches(side, b) {
    covers(a, nearest(a, b))
      and covers(b, nearest(b, a))
      and is_step(nearest(a, b), side, nearest(b, a))
  }
}
