// A first guess at where the rooms lie. It may have mistakes, which the layout then repairs.
import ./extents { Extent }
import ./facts { Fact, Link, house_sizes, links, room_names }
import ./gaps { find_gaps }
import ./grid { Area, Direction }
import ./plan { are_linked, fit_inside }
import ./room_kinds { kind_of }

// A link, as seen from one of its rooms, which lies on `side` of the neighbor.
data Tie {
  neighbor: Text,
  side: Direction?,
  likely_side: Direction? = none,
  is_at_end: Bool = false,
}

// All that the facts say of one room.
data Wish {
  extents: List<Extent> = [],
  ties: List<Tie> = [],
  floor: Int? = none,
  space: Area? = none,
  house_size: Extent?,
}

fn wishes_in(facts: [Fact]) -> Map<Text, Wish> {
  house_size = copy house_sizes(facts).last()
  var wishes = Map.of(room_names(facts), name => (name, Wish { house_size }))
  for fact in facts {
    if fact is :sized(name, extent) { wishes[name].extents.push(extent) }
    if fact is :on_floor(name, floor) { wishes[name].floor = floor }
  }

  for link in links(facts) {
    if link.space is not none { wishes[link.to].space = link.space }
    wishes[link.to].ties.push(Tie {
      neighbor: link.from,
      side: link.direction,
      likely_side: link.likely_side,
      is_at_end: link.is_at_end,
    })

    wishes[link.from].ties.push(Tie { neighbor: link.to, side: link.direction?.opposite })
  }

  wishes
}

// Gives each room a floor, and lists the rooms so that each follows one that it's tied to, where it
// can. If the facts disagree about a floor, this takes one of them, and the plan's check fails.
fn floors_of(wishes: Map<Text, Wish>) -> Map<Text, Int> {
  var floors = Map<Text, Int>()
  for first in wishes.keys().sorted_by(name => wishes[name].floor is none) {
    var waiting = Deque<(Text, Int)>()
    waiting.push_back((first, wishes[first].floor else 0))
    while waiting.pop_front() is some((name, floor)) {
      if floors.has(name) { continue }
      floors[name] = floor
      for tie in wishes[name].ties {
        step = if tie.side == :up { -1 } else if tie.side == :down { 1 } else { 0 }
        waiting.push_back((tie.neighbor, floor + step))
      }
    }
  }

  floors
}

pub fn floors_in(facts: [Fact]) -> Map<Text, Int> { floors_of(wishes_in(facts)) }

// The width and depth to try first. A measurement counts for more than a word.
fn likely_shape(name: Str, wish: Wish) -> (Int, Int) {
  if (wish.extents.last_where(e => e is :measured(_, _)) else wish.extents.last()) is some(extent) {
    (one, other) = extent.spans()
    return (one.likely, other.likely)
  }

  kind = kind_of(name) else :private
  (kind.width, kind.depth)
}

// Where a wall of this length might start, along a wall that runs from `start` to `end`: flush with
// either end of that, in its middle, or flush with another room's edge.
fn starts_along(start: Int, end: Int, length: Int, edges: [Int]) -> List<Int> {
  var starts = Set.of([start, end - length, start + (end - start - length) / 2])
  for edge in edges {
    for at in [edge, edge - length] {
      if start - length < at < end { starts.add(at) }
    }
  }

  starts.keys()
}

fn spots_beside(anchor: Area, side: Direction, shape: (Int, Int), others: [Area]) -> List<Area> {
  (width, depth) = shape
  floor = anchor.floor + (if side == :up { 1 } else if side == :down { -1 } else { 0 })
  level = others.filter(other => other.floor == floor)
  wests: List<Int> = match side {
    :east => [anchor.east]
    :west => [anchor.west - width]
    else => starts_along(anchor.west, anchor.east, width, level.flat_map(a => [a.west, a.east]))
  }

  norths: List<Int> = match side {
    :south => [anchor.south]
    :north => [anchor.north - depth]
    else => starts_along(anchor.north, anchor.south, depth, level.flat_map(a => [a.north, a.south]))
  }

  wests.flat_map(west => {
    norths.map(north => Area { floor, west, east: west + width, north, south: north + depth })
  })
}

// Halls are guessed to run north and south, so this fills their long walls first.
const any_side: List<Direction> = [:east, :west, :north, :south]

fn sides_to_try(tie: Tie, anchor: Area) -> List<Direction> {
  if (tie.side else tie.likely_side) is some(side) { return [side] }
  if not tie.is_at_end { return any_side }
  if anchor.width() > anchor.depth() { [:east, :west] } else { [:north, :south] }
}

fn spots_for(name: Str, wish: Wish, floor: Int, placed: Map<Text, Area>) -> List<Area> {
  (width, depth) = likely_shape(name, wish)
  others = placed.values()
  var spots = List<Area>()
  for tie in wish.ties {
    anchor = placed.get(tie.neighbor) else continue
    sides = sides_to_try(tie, anchor)
    for shape in [(width, depth), (depth, width)] {
      for side in sides { spots.append(spots_beside(anchor, side, shape, others)) }
    }
  }

  spots.retain(spot => spot.floor == floor)
  if not spots.is_empty() { return spots }

  // Until the writer says where it was, a room waits at the edge of the house, in nobody's way.
  edge = others.filter(other => other.floor == floor).max_by(other => other.east)
  (west, north) = if edge is some(area) { (area.east, area.north) } else { (0, 0) }
  waiting_spot = Area { floor, west, east: west + width, north, south: north + depth }
  if fit_inside(others + [waiting_spot], wish.house_size) { return [waiting_spot] }

  // That's outside the house, so it has to wait beside some other room.
  for anchor in others.filter(other => other.floor == floor) {
    for side in any_side {
      spots.append(spots_beside(anchor, side, (width, depth), others))
    }
  }

  spots + [waiting_spot]
}

fn broken_ties(spot: Area, wish: Wish, placed: Map<Text, Area>) -> Int {
  wish.ties.count(
    tie => placed.get(tie.neighbor) is some(anchor) and not are_linked(anchor, tie.side, spot)
  )
}

fn mistakes(spot: Area, wish: Wish, placed: Map<Text, Area>) -> Int {
  sticks_out =
    wish.house_size is not none and not fit_inside(placed.values() + [spot], wish.house_size)
  broken_ties(spot, wish, placed)
    + placed.count((_, other) => spot.overlaps(other))
    + (if sticks_out { 1 } else { 0 })
}

fn are_level_neighbors(a: Area, b: Area) -> Bool {
  a.side_toward(b) is some(side) and side.is_level
}

fn enclosed(rooms: [Area]) -> Int {
  find_gaps(rooms).sum(gap => gap.pieces.sum(piece => piece.size()))
}

// Lower is better. Of the spots that the writer's words allow, the best leaves something
// unexplained, and the next best is snug. Only nearby rooms are looked at, to keep this quick.
fn dullness(spot: Area, others: [Area]) -> (Int, Int) {
  neighbors = others.filter(other => are_level_neighbors(spot, other))
  if neighbors.size < 2 { return (0, -neighbors.size) }
  nearby =
    others.filter(other => neighbors.any(each => each == other or are_level_neighbors(each, other)))
  ((enclosed(nearby) - enclosed(nearby + [spot])).sign(), -neighbors.size)
}

fn fits_in(space: Area, wish: Wish, floor: Int, placed: Map<Text, Area>) -> Bool {
  space.floor == floor
    and wish.extents.all(extent => extent.allows(space))
    and mistakes(space, wish, placed) == 0
}

fn best_spot(name: Str, wish: Wish, floor: Int, placed: Map<Text, Area>) -> Area {
  spots = spots_for(name, wish, floor, placed)
  others = placed.values()
  clean = spots.filter(spot => mistakes(spot, wish, placed) == 0)
  if wish.space is some(space) {
    if fits_in(space, wish, floor, placed) { return space }
    if clean.first_where(spot => spot.overlaps(space)) is some(spot) { return spot }
  }

  if clean.min_by(spot => dullness(spot, others)) is some(spot) { return spot }

  // With nowhere else to go, a room takes the shape of a gap before it pushes the house about.
  pieces = find_gaps(others).flat_map(gap => gap.pieces)
  pieces.filter(piece => fits_in(piece, wish, floor, placed)).max_by(piece => piece.size())
    else spots.min_by(spot => mistakes(spot, wish, placed))
    else panic("a room always has a spot to try")
}

// Leaves the rooms where they were `before`, unless the facts now say otherwise.
pub fn sketch(facts: [Fact], before: Map<Text, Area>) -> Map<Text, Area> {
  wishes = wishes_in(facts)
  floors = floors_of(wishes)
  var placed = Map<Text, Area>()
  for name, floor in floors {
    if before.get(name) is some(area) and wishes[name].extents.all(extent => extent.allows(area)) {
      placed[name] = Area { ..area, floor }
    }
  }

  // A room that's tied to none is only waiting, so it takes whatever place the others leave.
  adrift = wishes.keys().filter(name => wishes[name].ties.is_empty())
  waiting_spots = adrift.map(name => placed.swap_remove(name))
  for name, floor in floors {
    if placed.has(name) or wishes[name].ties.is_empty() { continue }
    placed[name] = best_spot(name, wishes[name], floor, placed)
  }

  // The newest rooms are the first to be moved, since the writer is least used to them.
  for name in wishes.keys().reversed() {
    wish = wishes[name]
    if wish.ties.is_empty() or broken_ties(placed[name], wish, placed) == 0 { continue }
    area = placed.swap_remove(name) else panic("every room was placed above")
    spot = best_spot(name, wish, area.floor, placed)
    is_better = mistakes(spot, wish, placed) < mistakes(area, wish, placed)
    placed[name] = if is_better { spot } else { area }
  }

  for index, name in adrift {
    placed[name] = match waiting_spots[index] {
      some(area) if mistakes(area, wishes[name], placed) == 0 => area
      else => best_spot(name, wishes[name], floors[name], placed)
    }
  }

  Map.of(wishes.keys(), name => (name, placed[name]))
}
