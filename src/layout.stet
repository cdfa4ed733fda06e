// Finds a plan that agrees with the facts, by sketching one and having the solver repair it.
import ./extents { Extent, Span }
import ./facts { Fact, Link, house_sizes, is_walled_off, links, room_names }
import ./grid { Area, Direction, compass }
import ./plan { Plan }
import ./sketch { sketch }
import ./solver { Bound, Need, at_least, at_most, exactly }

// Packing rooms is a hard problem in general, so each attempt gives up after this many choices.
const max_choices = 2000

// The last attempt may go on for longer, if the writer's sentence depends on it.
pub table Patience | last_max_choices: Size {
  brief            | max_choices
  full             | 10 * max_choices
}

// The positions of an area's walls among the solver's values.
data Walls { west: Size, east: Size, north: Size, south: Size }

fn walls_of(index: Size) -> Walls {
  Walls { west: 4 * index, east: 4 * index + 1, north: 4 * index + 2, south: 4 * index + 3 }
}

fn Walls.area(self, floor: Int, values: [Int]) -> Area {
  Area {
    floor,
    west: values[@west],
    east: values[@east],
    north: values[@north],
    south: values[@south],
  }
}

// How far a room may depart from its sketched shape. Its stated size is kept regardless.
type Give = rigid | stretching | free

fn shape_need(walls: Walls, sketched: Area, give: Give) -> Need {
  (width, depth) = (sketched.width(), sketched.depth())
  way: List<Bound> = match give {
    :rigid => exactly(walls.east, walls.west, width) + exactly(walls.south, walls.north, depth)
    :stretching => [
      at_least(walls.east, walls.west, min(width, 3)),
      at_least(walls.south, walls.north, min(depth, 3)),
    ]
    :free => [at_least(walls.east, walls.west, 1), at_least(walls.south, walls.north, 1)]
  }

  Need { ways: [way] }
}

fn spanning(high: Size, low: Size, span: Span) -> List<Bound> {
  var bounds: List<Bound> = [at_least(high, low, span.least)]
  if span.most is some(most) { bounds.push(at_most(high, low, most)) }
  bounds
}

fn size_need(walls: Walls, extent: Extent) -> Need {
  (one, other) = extent.spans()
  var ways = List<List<Bound>>()
  for (width, depth) in [(one, other), (other, one)] {
    ways.push_unique(
      spanning(walls.east, walls.west, width) + spanning(walls.south, walls.north, depth)
    )
  }

  Need { ways }
}

fn touching(a: Walls, side: Direction, b: Walls) -> List<Bound> {
  columns: List<Bound> = [at_least(a.east, b.west, 1), at_least(b.east, a.west, 1)]
  rows: List<Bound> = [at_least(a.south, b.north, 1), at_least(b.south, a.north, 1)]
  match side {
    :north => exactly(a.north, b.south, 0) + columns
    :east => exactly(a.east, b.west, 0) + rows
    :south => exactly(a.south, b.north, 0) + columns
    :west => exactly(a.west, b.east, 0) + rows
    :up | :down => columns + rows
  }
}

fn apart(a: Walls, b: Walls) -> Need {
  Need {
    ways: [
      [at_least(b.west, a.east, 0)],
      [at_least(b.north, a.south, 0)],
      [at_least(a.west, b.east, 0)],
      [at_least(a.north, b.south, 0)],
    ],
  }
}

fn within(outer: Walls, room: Walls) -> Need {
  Need {
    ways: [
      [
        at_least(room.west, outer.west, 0),
        at_least(outer.east, room.east, 0),
        at_least(room.north, outer.north, 0),
        at_least(outer.south, room.south, 0),
      ],
    ],
  }
}

fn first_overlap(floors: [Int], values: [Int]) -> Need? {
  areas = List.filled_by(floors.size, i => walls_of(i).area(floors[i], values))
  for i, area in areas {
    if areas[..i].find_where(other => other.overlaps(area)) is some(j) {
      return apart(walls_of(j), walls_of(i))
    }
  }

  none
}

// Floors are settled by the sketch, so they aren't among the needs. The house's outer walls come
// after those of the last room.
fn need_of(fact: Fact, walls: Map<Text, Walls>) -> Need? {
  match fact {
    :sized(name, extent) => size_need(walls[name], extent)
    :joined(link) => {
      sides: List<Direction> = if link.direction is some(side) { [side] } else { compass }
      Need { ways: sides.map(side => touching(walls[link.from], side, walls[link.to])) }
    }
    :room(_)
      | :owned(_, _)
      | :kept_with(_)
      | :on_floor(_, _)
      | :no_door(_, _)
      | :holds(_)
      | :outer_walls(none) => none
    :outer_walls(some(size)) => size_need(walls_of(walls.size), size)
  }
}

// If the writer hinted at a side, as in "at the end of the hall", the room is kept where it was
// sketched, so that other rooms are moved first.
fn hinted_need(link: Link, sketched: Map<Text, Area>, walls: Map<Text, Walls>) -> Need? {
  if link.likely_side is none and not link.is_at_end { return none }
  side = try sketched[link.from].side_toward(sketched[link.to])
  Need { ways: [touching(walls[link.from], side, walls[link.to])] }
}

fn repair(sketched: Map<Text, Area>, facts: [Fact], give: Give, choices: Size) -> Map<Text, Area>? {
  var walls = Map<Text, Walls>(), start = List<Int>(), needs = List<Need>()
  outer = walls_of(sketched.size)
  for name, area in sketched {
    own = walls_of(walls.size)
    walls[name] = own
    start.extend([area.west, area.east, area.north, area.south])
    needs.push(shape_need(own, area, give))
    needs.push(within(outer, own))
  }

  house = grid.bounds(sketched.values()) else panic("an empty plan needs no repair")
  start.extend([house.west, house.east, house.north, house.south])
  needs.append(facts.filter_map(fact => need_of(fact, walls)))
  if give is :rigid {
    needs.append(links(facts).filter_map(link => hinted_need(link, sketched, walls)))
  }

  floors = sketched.values().map(area => area.floor)
  values = try solver.solve(start, needs, choices, now => first_overlap(floors, now))

  // The solver only pushes east and south, so slide the house back to where its first room was.
  settled = List.filled_by(values.size, i => {
    corner = if i % 4 < 2 { 0 } else { 2 }
    values[i] - values[corner] + start[corner]
  })

  Map.of(sketched.keys(), name => (name, walls[name].area(sketched[name].floor, settled)))
}

// The attempts go from the gentlest to the most drastic.
table Attempt        | starts_afresh: Bool | give: Give {
  slide              | false               | :rigid
  stretch            | false               | :stretching
  redraw             | true                | :rigid
  redraw_and_stretch | true                | :stretching
  squeeze            | false               | :free
  redraw_and_squeeze | true                | :free
}

// Finds facts that deny each other, though a plan could agree with each of them.
fn has_plain_contradiction(facts: [Fact]) -> Bool {
  sizes = house_sizes(facts)
  links(facts).any(link => link.has_door and is_walled_off(facts, link))
    or sizes.any(size => not sizes.all(other => size.agrees_with(other)))
}

// Whether the rooms on some floor need more squares than the outer walls hold. The solver would
// only find that out by trying every way to pack them.
fn is_overfull(sketched: Map<Text, Area>, facts: [Fact]) -> Bool {
  capacity = house_sizes(facts).filter_map(size => size.most_squares()).min() else return false
  var least = Map.of(sketched.keys(), name => (name, 1)), needed = Map<Int, Int>()
  for fact in facts {
    if fact is :sized(name, extent) { least[name] = max(least[name], extent.least_squares()) }
  }

  for name, area in sketched { needed.get_or_insert(area.floor, 0) += least[name] }
  needed.any((_, squares) => squares > capacity)
}

// Returns none if the facts contradict each other, or if no way to fit them was found.
pub fn arrange(facts: [Fact], before: Plan, patience: Patience = :full) -> Plan? {
  claim if result is some(plan) {
    every fact in facts { plan.agrees_with(fact) }
  }

  if has_plain_contradiction(facts) { return none }
  kept = before.keeping(Set.of(room_names(facts)))
  if facts.all(fact => kept.agrees_with(fact)) { return kept }

  for attempt in Attempt.all {
    sketched = if attempt.starts_afresh {
      sketch(facts, Map())
    } else {
      sketch(facts, before.rooms)
    }

    if is_overfull(sketched, facts) { return none }
    choices = if attempt is :redraw_and_squeeze { patience.last_max_choices } else { max_choices }
    rooms = repair(sketched, facts, attempt.give, choices) else continue
    plan = Plan.of(rooms) else panic("the solver leaves no overlap")
    if facts.all(fact => plan.agrees_with(fact)) { return plan }
  }

  none
}
