fn joined(from: Str, direction: Direction?, to: Str) -> Fact {
  :joined(Link { from, to, direction })
}

test "a room is put flush against its neighbor, at the size that it was given" {
  rooms = sketch([:sized("den", :measured(10, 8)), joined("den", :north, "pantry")], Map())
  expect rooms["den"] == Area { floor: 0, west: 0, east: 5, north: 0, south: 4 }
  expect rooms["pantry"] == Area { floor: 0, west: 0, east: 2, north: -3, south: 0 }
}

test "floors follow from the stairs" {
  facts: List<Fact> = [
    joined("bedroom", :down, "hall"),
    :on_floor("hall", 0),
    joined("hall", :down, "cellar"),
  ]
  expect sketch(facts, Map()).values().map(area => area.floor) == [1, 0, -1]
}

test "only the room that has to move does" {
  var facts: List<Fact> = [joined("hall", :north, "kitchen"), joined("hall", none, "study")]
  before = sketch(facts, Map())
  facts.push(joined("hall", :south, "study"))
  after = sketch(facts, before)
  expect after["hall"] == before["hall"] and after["kitchen"] == before["kitchen"]
  expect after["hall"].touches(:south, after["study"])
}

test "a room that could go either way is put where it shuts in a gap" {
  facts: List<Fact> = [
    :sized("hall", :measured(4, 20)),
    joined("hall", :east, "kitchen"),
    :sized("kitchen", :measured(4, 8)),
    joined("kitchen", :east, "den"),
    :sized("den", :measured(10, 20)),
    joined("hall", :east, "study"),
    :sized("study", :measured(4, 6)),
  ]
  before_the_study = sketch(facts[..5], Map())
  expect find_gaps(sketch(facts, before_the_study).values()).size == 1
}

test "a room that's adrift makes way for one that isn't" {
  var facts: List<Fact> = [joined("hall", :west, "den"), :room("bathroom")]
  before = sketch(facts, Map())
  facts.push(joined("hall", :east, "study"))
  after = sketch(facts, before)
  expect after["study"].overlaps(before["bathroom"])
    and not after["study"].overlaps(after["bathroom"])
}
