import random

fn joined(from: Str, direction: Direction?, to: Str) -> Fact {
  :joined(Link { from, to, direction })
}

fn sized(name: Str, width: u8, depth: u8) -> Fact {
  :sized(name, :measured(Int(width), Int(depth)))
}

// Adds the facts one at a time, as a writer would.
fn arrange_in_turn(facts: [Fact]) -> Plan? {
  var plan = Plan.empty()
  for count in 1..=facts.size { plan = try arrange(facts[..count], plan) }
  plan
}

test "facts that can't all be true have no plan" {
  door = Link { from: "a", to: "b", has_door: true }
  facts = each<List<Fact>>(
    [joined("a", :north, "b"), joined("b", :north, "a")],
    [joined("a", :east, "b"), joined("b", :east, "c"), joined("c", none, "a")],
    [joined("a", :up, "b"), joined("a", none, "b")],
    [joined("a", none, "a")],
    [joined("a", none, "b"), :on_floor("a", 0), :on_floor("b", 1)],
    [sized("a", 10, 10), sized("a", 10, 20)],
    [:joined(door), :no_door("b", "a")],
    [sized("a", 2, 2), joined("a", :east, "b"), joined("a", :east, "c")],
  )
  expect arrange_in_turn(facts[..facts.size - 1]) is not none
  expect arrange_in_turn(facts) is none
}

test "a hall of no stated size stretches to take all its doors" {
  var facts = List<Fact>()
  for i in 0..12 {
    facts.append([
      joined("hall", if i % 2 == 0 { :east } else { none }, "room {i}"),
      sized("room {i}", 12, 12),
    ])
  }

  expect arrange_in_turn(facts) is not none
}

// Builds a real house, a room at a time, and lists true facts about it in a jumbled order.
fn true_facts(seed: Int, room_count: Int) -> List<Fact> {
  var rng = random.new(seed), areas = List<Area>(), facts = List<Fact>()
  while areas.size < room_count {
    (west, north) = (rng.below(20), rng.below(20))
    area = Area {
      floor: rng.below(2),
      west,
      east: west + 2 + rng.below(7),
      north,
      south: north + 2 + rng.below(7),
    }

    if areas.any(other => other.overlaps(area)) { continue }
    if areas.size > 0 and areas.all(other => other.side_toward(area) is none) { continue }

    name = "room {areas.size}"
    if rng.below(4) > 0 {
      facts.push(sized(name, u8(area.width() * 2), u8(area.depth() * 2)))
    }

    for i, other in areas {
      side = other.side_toward(area) else continue
      if rng.below(4) == 0 { continue }
      facts.push(
        joined("room {i}", if side.is_level and rng.below(3) == 0 { none } else { side }, name)
      )
    }

    areas.push(area)
  }

  rng.shuffle(edit facts)
  facts
}

test "a true account of a real house is laid out" {
  set_time_limit(120s)
  var refused = List<Int>()

  // The listed seeds make crowded houses, which a simpler search gave up on.
  for seed in List.filled_by(150, i => i) + [278, 538, 1199, 1298, 2197, 2378, 2757, 3299] {
    if arrange_in_turn(true_facts(seed, 3 + seed % 20)) is none { refused.push(seed) }
  }

  expect refused == []
}

test "rooms are packed inside the outer walls, if they can be" {
  var facts: List<Fact> = [:outer_walls(:measured(20, 30)), :outer_walls(:measured(30, 19))]
  for i in 0..6 { facts.push(sized("room {i}", 10, 10)) }
  expect grid.bounds((arrange_in_turn(facts) else panic("six fit")).rooms.values())?.size() == 150
  expect arrange_in_turn(facts + [each(sized("seventh", 10, 10), :outer_walls(:measured(40, 40)))])
    is none
}

test "rooms of no stated size shrink to fit a house that's measured afterward" {
  facts: List<Fact> = [
    joined("hall", :east, "den"),
    joined("den", :east, "study"),
    :outer_walls(:measured(20, 20)),
  ]
  expect arrange_in_turn(facts) is not none
}

test "a floor is only too full if its own rooms are, at their smallest" {
  facts: List<Fact> = [
    :outer_walls(:measured(19, 9)),
    sized("hall", 11, 11),
    sized("den", 11, 11),
    :sized("den", :described(:large)),
    :on_floor("attic", 1),
    sized("attic", 20, 10),
  ]
  expect arrange_in_turn(facts) is not none
  expect arrange_in_turn(facts + [:room("closet")]) is none
}
