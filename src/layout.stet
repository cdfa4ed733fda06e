// Finds a plan that agrees with the facts, by sketching one and having the solver repair it.
import ./extents { Extent, Span }
import ./facts { Fact, Link, contradict_each_other, house_sizes, is_walled_off, links, room_names }
import ./grid { Area, Direction, compass }
import ./owners { writer }
import ./plan { Plan, part_still_agrees }
import ./sketch { sketch }
import ./solver { Bound, Need, at_least, at_most, exactly }

// Packing rooms is a hard problem in general, so each attempt gives up after this many choices.
const max_choices = 2000

// The last attempt may go on for longer, if the writer's sentence depends on it.
pub table Patience | last_max_choices: Size {
  brief            | max_choices
  full             | 10 * max_choices
}

// The positions of an area's walls among the solver's values.
data Walls { west: Size, east: Size, north: Size, south: Size }

fn walls_of(index: Size) -> Walls {
  Walls { west: 4 * index, east: 4 * index + 1, north: 4 * index + 2, south: 4 * index + 3 }
}

fn Walls.area(self, floor: Int, values: [Int]) -> Area {
  Area {
    floor,
    west: values[@west],
    east: values[@east],
    north: values[@north],
    south: values[@south],
  }
}

// How far a room may depart from its sketched shape. Its stated size is kept regardless.
type Give = rigid | stretching | free

fn shape_need(walls: Walls, sketched: Area, give: Give) -> Need {
  (width, depth) = (sketched.width(), sketched.depth())
  way: List<Bound> = match give {
    :rigid => exactly(walls.east, walls.west, width) + exactly(walls.south, walls.north, depth)
    :stretching => [
      at_least(walls.east, walls.west, min(width, 3)),
      at_least(walls.south, walls.north, min(depth, 3)),
    ]
    :free => [at_least(walls.east, walls.west, 1), at_least(walls.south, walls.north, 1)]
  }

  Need { ways: [way] }
}

fn spanning(high: Size, low: Size, span: Span) -> List<Bound> {
  var bounds: List<Bound> = [at_least(high, low, span.least)]
  if span.most is some(most) { bounds.push(at_most(high, low, most)) }
  bounds
}

fn size_need(walls: Walls, extent: Extent) -> Need {
  (one, other) = extent.spans()
  var ways = List<List<Bound>>()
  for (width, depth) in [(one, other), (other, one)] {
    ways.push_unique(
      spanning(walls.east, walls.west, width) + spanning(walls.south, walls.north, depth)
    )
  }

  Need { ways }
}

fn touching(a: Walls, side: Direction, b: Walls) -> List<Bound> {
  columns: List<Bound> = [at_least(a.east, b.west, 1), at_least(b.east, a.west, 1)]
  rows: List<Bound> = [at_least(a.south, b.north, 1), at_least(b.south, a.north, 1)]
  match side {
    :north => exactly(a.north, b.south, 0) + columns
    :east => exactly(a.east, b.west, 0) + rows
    :south => exactly(a.south, b.north, 0) + columns
    :west => exactly(a.west, b.east, 0) + rows
    :up | :down => columns + rows
  }
}

fn apart(a: Walls, b: Walls) -> Need {
  Need {
    ways: [
      [at_least(b.west, a.east, 0)],
      [at_least(b.north, a.south, 0)],
      [at_least(a.west, b.east, 0)],
      [at_least(a.north, b.south, 0)],
    ],
  }
}

fn within(outer: Walls, room: Walls) -> Need {
  Need {
    ways: [
      [
        at_least(room.west, outer.west, 0),
        at_least(outer.east, room.east, 0),
        at_least(room.north, outer.north, 0),
        at_least(outer.south, room.south, 0),
      ],
    ],
  }
}

fn first_overlap(floors: [Int], values: [Int]) -> Need? {
  areas = List.filled_by(floors.size, i => walls_of(i).area(floors[i], values))
  for i, area in areas {
    if areas[..i].find_where(other => other.overlaps(area)) is some(j) {
      return apart(walls_of(j), walls_of(i))
    }
  }

  none
}

// Floors are settled by the sketch, so they aren't among the needs. The house's outer walls come
// after those of the last room.
fn need_of(fact: Fact, walls: Map<Text, Walls>) -> Need? {
  match fact {
    :sized(name, extent) => size_need(walls[name], extent)
    :joined(link) => {
      sides: List<Direction> = if link.direction is some(side) { [side] } else { compass }
      Need { ways: sides.map(side => touching(walls[link.from], side, walls[link.to])) }
    }
    :room(_)
      | :owned(_, _)
      | :kept_with(_)
      | :kept_behind(_)
      | :on_floor(_, _)
      | :stairs(_, _, _, _)
      | :no_door(_, _)
      | :holds(_)
      | :outer_walls(none) => none
    :outer_walls(some(size)) => size_need(walls_of(walls.size), size)
  }
}

// If the writer hinted at a side, as in "at the end of the hall", the room is kept where it was
// sketched, so that other rooms are moved first.
fn hinted_need(link: Link, sketched: Map<Text, Area>, walls: Map<Text, Walls>) -> Need? {
  if link.likely_side is none and not link.is_at_end { return none }
  side = try sketched[link.from].side_toward(sketched[link.to])
  Need { ways: [touching(walls[link.from], side, walls[link.to])] }
}

// A room whose northwest corner stays at this point, while the others move around it.
data Anchor { walls: Walls, west: Int, north: Int }

fn claim_need(room: Walls, space: Area, anchor: Anchor) -> Need {
  way: List<Bound> = [
    at_least(room.east, anchor.walls.west, space.west + 1 - anchor.west),
    at_most(room.west, anchor.walls.west, space.east - 1 - anchor.west),
    at_least(room.south, anchor.walls.north, space.north + 1 - anchor.north),
    at_most(room.north, anchor.walls.north, space.south - 1 - anchor.north),
  ]

  Need { ways: [way] }
}

// What one attempt at a layout may do, and the claims that it has to grant.
data Terms { give: Give, max_choices: Size, claims: [Link] }

fn repair(
  sketched: Map<Text, Area>,
  facts: [Fact],
  before: Plan,
  terms: Terms,
) -> Map<Text, Area>? {
  var walls = Map<Text, Walls>(), start = List<Int>(), needs = List<Need>()
  outer = walls_of(sketched.size)
  for name, area in sketched {
    own = walls_of(walls.size)
    walls[name] = own
    start.extend([area.west, area.east, area.north, area.south])
    needs.push(shape_need(own, area, terms.give))
    needs.push(within(outer, own))
  }

  house = grid.bounds(sketched.values()) else panic("an empty plan needs no repair")
  start.extend([house.west, house.east, house.north, house.south])
  needs.append(facts.filter_map(fact => need_of(fact, walls)))
  if terms.give is :rigid {
    needs.append(links(facts).filter_map(link => hinted_need(link, sketched, walls)))
  }

  // A claimed space is measured from the room that it opens off.
  anchor = if terms.claims.first() is some(link) and before.rooms.get(link.from) is some(area) {
    Anchor { walls: walls[link.from], west: area.west, north: area.north }
  } else {
    Anchor { walls: walls_of(0), west: start[0], north: start[2] }
  }

  for link in terms.claims {
    if link.space is some(space) { needs.push(claim_need(walls[link.to], space, anchor)) }
  }

  floors = sketched.values().map(area => area.floor)
  values = try solver.solve(start, needs, terms.max_choices, now => first_overlap(floors, now))

  // The solver only pushes east and south, so slide the house back to its anchor.
  settled = List.filled_by(values.size, i => {
    if i % 4 < 2 {
      values[i] - values[anchor.walls.west] + anchor.west
    } else {
      values[i] - values[anchor.walls.north] + anchor.north
    }
  })

  Map.of(sketched.keys(), name => (name, walls[name].area(sketched[name].floor, settled)))
}

// The attempts go from the gentlest to the most drastic.
table Attempt        | starts_afresh: Bool | give: Give {
  slide              | false               | :rigid
  stretch            | false               | :stretching
  redraw             | true                | :rigid
  redraw_and_stretch | true                | :stretching
  squeeze            | false               | :free
  redraw_and_squeeze | true                | :free
}

// Finds facts that deny each other, though a plan could agree with each of them.
fn has_plain_contradiction(facts: [Fact]) -> Bool {
  claim result == contradict_each_other(facts)

  sizes = house_sizes(facts)
  links(facts).any(link => link.has_door and is_walled_off(facts, link))
    or sizes.any(size => not sizes.all(other => size.agrees_with(other)))
    or facts.any(
      fact => fact is :owned(room, owner)
        and owner == writer
        and facts.any(other => other is :owned(same, rival) and same == room and rival != writer)
    )
}

// Whether the rooms on some floor need more squares than the outer walls hold. The solver would
// only find that out by trying every way to pack them.
fn is_overfull(sketched: Map<Text, Area>, facts: [Fact]) -> Bool {
  capacity = house_sizes(facts).filter_map(size => size.most_squares()).min() else return false
  var least = Map.of(sketched.keys(), name => (name, 1)), needed = Map<Int, Int>()
  for fact in facts {
    if fact is :sized(name, extent) { least[name] = max(least[name], extent.least_squares()) }
  }

  for name, area in sketched { needed.get_or_insert(area.floor, 0) += least[name] }
  needed.any((_, squares) => squares > capacity)
}

fn is_answer(plan: Plan, facts: [Fact], claims: [Link]) -> Bool {
  facts.all(fact => plan.agrees_with(fact)) and claims.all(link => plan.grants_claim(link))
}

// `claims` are the links, among the facts, whose rooms have to get the space that they claim.
// Returns none if the facts contradict each other, or if no way to fit them was found.
pub fn arrange(
  facts: [Fact],
  before: Plan,
  claims: [Link] = [],
  patience: Patience = :full,
) -> Plan? {
  claim if result is some(plan) {
    every fact in facts { plan.agrees_with(fact) }
  }

  claim if result is some(plan) {
    every link in claims { plan.grants_claim(link) }
  }

  claim if contradict_each_other(facts) { result is none }

  // What's already true of the rooms is never refused, and moves none of them.
  claim if claims.is_empty()
      and not contradict_each_other(facts)
      and (every fact in facts { before.agrees_with(fact) }) {
    result is some(plan) and plan.is_part_of(before)
  }

  if has_plain_contradiction(facts) { return none }
  kept = before.keeping(Set.of(room_names(facts)))
  prove kept.is_part_of(before)
  prove every fact in facts {
    every name, _ in before.rooms { kept.rooms.has(name) or not fact.is_about(name) }
  }

  prove every fact in facts {
    if before.agrees_with(fact) returns true and kept.agrees_with(fact) returns agrees { agrees }
  } by {
    part_still_agrees(kept, before, fact)
  }

  if is_answer(kept, facts, claims) { return kept }

  // A room that claimed a space earlier stays there, unless that leaves no way but to squeeze.
  all_claims =
    claims + links(facts).filter(link => before.faces_claim(link) and before.grants_claim(link))
  var staying = copy before.rooms
  staying.retain((name, _) => claims.all(link => link.to != name or before.grants_claim(link)))

  for attempt in Attempt.all {
    sketched = if attempt.starts_afresh { sketch(facts, Map()) } else { sketch(facts, staying) }
    if is_overfull(sketched, facts) { return none }
    terms = Terms {
      give: attempt.give,
      max_choices: if attempt is :redraw_and_squeeze {
        patience.last_max_choices
      } else {
        max_choices
      },
      claims: if attempt.give is :free { claims } else { all_claims[..] },
    }

    rooms = repair(sketched, facts, before, terms) else continue
    plan = Plan.of(rooms) else panic("the solver leaves no overlap")
    if is_answer(plan, facts, claims) { return plan }
  }

  none
}
