fn area(floor: Int, west: Int, north: Int) -> Area {
  Area { floor, west, east: west + 5, north, south: north + 6 }
}

fn cottage() -> Plan {
  rooms = Map<Text, Area>.of_pairs([
    ("hall", area(0, 0, 0)),
    ("kitchen", area(0, 5, 2)),
    ("attic", area(1, 1, 1)),
  ])
  Plan.of(rooms) else panic("the cottage's rooms don't overlap")
}

fn link(to: Str, direction: Direction?, has_door: Bool = false) -> Fact {
  :joined(Link { from: "hall", to, direction, has_door })
}

test "overlapping rooms make no plan" {
  expect Plan.of(Map<Text, Area>.of_pairs([("hall", area(0, 0, 0)), ("den", area(0, 4, 5))]))
    is none
}

test "a plan agrees only with what's true of it" {
  plan = cottage()
  truths: List<Fact> = [
    link("kitchen", :east),
    link("kitchen", none),
    link("attic", :up),
    :on_floor("attic", 1),
    :sized("hall", :measured(12, 10)),
    :sized("hall", :measured(9, 13)),
    :sized("hall", :described(:small)),
  ]
  falsehoods: List<Fact> = [
    link("kitchen", :west),
    link("attic", none),
    link("hall", none),
    :on_floor("attic", 0),
    :room("den"),
    :sized("hall", :measured(12, 12)),
    :sized("hall", :measured(8, 12)),
    :sized("hall", :described(:huge)),
  ]
  expect truths.all(fact => plan.agrees_with(fact))
  expect not falsehoods.any(fact => plan.agrees_with(fact))
}

test "a door is taken for granted unless it's denied, and stairs aren't" {
  plan = cottage()
  expect plan.exits("kitchen", [link("kitchen", none), link("kitchen", :east)])
    == [Exit { side: :west, to: "hall" }]
  expect plan.exits("hall", [link("kitchen", none), :no_door("kitchen", "hall")]).is_empty()
  expect plan.exits("hall", [link("attic", :up)]).is_empty()
  expect plan.exits("attic", [link("attic", :up, has_door: true)])
    == [Exit { side: :down, to: "hall" }]
}
