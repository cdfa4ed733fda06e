// Rough sizes, and the sizes on the grid that they allow.
import ./grid { Area, feet_per_square }

// No room is two miles long. The limit keeps positions on the grid far from overflowing.
pub const max_feet = 10_000

pub type Feet = Int where 1 <= it <= max_feet

// How many squares long a wall may be, and how many to try first.
pub data Span { least: Int, likely: Int, most: Int? = none }

pub fn Span.allows(self, squares: Int) -> Bool {
  @least <= squares and (if @most is some(most) { squares <= most } else { true })
}

// The ranges are wide, since rooms look different to a child.
pub table SizeWord | one_way: Span                         | other_way: Span {
  tiny             | Span { least: 1, likely: 2, most: 5 } | Span { least: 1, likely: 2, most: 6 }
  small            | Span { least: 1, likely: 4, most: 7 } | Span { least: 1, likely: 4, most: 8 }
  large            | Span { least: 5, likely: 9 }          | Span { least: 5, likely: 8 }
  huge             | Span { least: 6, likely: 13 }         | Span { least: 6, likely: 11 }
  long             | Span { least: 1, likely: 3 }          | Span { least: 5, likely: 11 }
  narrow           | Span { least: 1, likely: 2, most: 5 } | Span { least: 1, likely: 9 }
}

pub type Extent = measured(Feet, Feet) | measured_one_way(Feet) | described(SizeWord)

// A length that falls between two lines of the grid may go to either.
fn span_of(feet: Feet) -> Span {
  most = feet.ceil_div(feet_per_square)
  Span { least: max(feet / feet_per_square, 1), likely: most, most }
}

pub fn Extent.spans(self) -> (Span, Span) {
  match self {
    :measured(one_way, other_way) => (span_of(one_way), span_of(other_way))
    :measured_one_way(feet) => (span_of(feet), Span { least: 1, likely: 5 })
    :described(word) => (word.one_way, word.other_way)
  }
}

pub fn Extent.least_squares(self) -> Int {
  (one, other) = @spans()
  one.least * other.least
}

pub fn Extent.most_squares(self) -> Int? {
  (one, other) = @spans()
  (try one.most) * (try other.most)
}

// People seldom say which way a room's length ran, so it may lie either way.
pub fn Extent.allows(self, area: Area) -> Bool {
  claim if result and self is :measured(a, b) {
    (is_near(area.width(), a) and is_near(area.depth(), b))
      or (is_near(area.width(), b) and is_near(area.depth(), a))
  }

  (one, other) = @spans()
  (one.allows(area.width()) and other.allows(area.depth()))
    or (one.allows(area.depth()) and other.allows(area.width()))
}

spec fn Span.reaches(self, squares: Int) -> Bool {
  if @most is some(most) { squares <= most } else { true }
}

pub spec fn Extent.can_hold(self, area: Area) -> Bool {
  (one, other) = @spans()
  (width, depth) = (area.east - area.west, area.south - area.north)
  (one.reaches(width) and other.reaches(depth)) or (one.reaches(depth) and other.reaches(width))
}

// Walls of this size that have the rooms inside them, and share their northwest corner.
pub fn Extent.around(self, rooms: Area) -> Area? {
  claim (result is not none) == @can_hold(rooms)

  (one, other) = @spans()
  for (width, depth) in [(one, other), (other, one)] {
    walls = Area {
      ..rooms,
      east: max(rooms.east, rooms.west + width.likely),
      south: max(rooms.south, rooms.north + depth.likely),
    }

    if @allows(walls) { return walls }
  }

  none
}

// Whether the two could be sizes of the same thing.
pub fn Extent.agrees_with(self, other: Extent) -> Bool {
  claim if self == other { result }

  corner = Area { floor: 0, west: 0, east: 1, north: 0, south: 1 }
  (@around(corner) is some(area) and other.allows(area))
    or (other.around(corner) is some(area) and @allows(area))
}

spec fn is_near(squares: Int, feet: Int) -> Bool { feet - 1 <= squares * 2 <= feet + 1 }
