fn area(west: Int, north: Int, width: Int, depth: Int) -> Area {
  Area { floor: 0, west, east: west + width, north, south: north + depth }
}

// A hall with three gaps along its east wall, between the teeth of a comb of closets.
fn comb() -> Plan {
  var rooms = Map<Text, Area>.of_pairs([("hall", area(0, 0, 2, 7)), ("den", area(4, 0, 2, 7))])
  for i in 0..4 { rooms["closet {i}"] = area(2, 2 * i, 2, 1) }
  Plan.of(rooms) else panic("the comb's rooms don't overlap")
}

fn holds(room: Str, noun: Str, wall: Direction? = none) -> Fact {
  :holds(Furnishing { room, thing: Thing { name: "the {noun}", noun, wall } })
}

fn entrances(facts: [Fact]) -> List<Text> {
  find_secrets(comb(), facts).map(secret => {
    "{secret.entrance.room} {secret.entrance.side.name} {secret.cover.noun}{if secret.is_cover_remembered { "" } else { "?" }}"
  })
}

test "each gap is behind its own piece of furniture, and a wardrobe is best" {
  facts = [holds("hall", "piano"), holds("hall", "kettle"), holds("den", "wardrobe")]
  expect entrances(facts) == ["den west wardrobe", "hall east piano", "hall east wardrobe?"]
}

test "furniture against another wall hides nothing, and isn't confused with a stranger" {
  expect entrances([holds("hall", "wardrobe", :west)])
    == ["hall east linen press?", "hall east tallboy?", "hall east wardrobe?"]
  expect find_secrets(comb(), [holds("hall", "wardrobe", :west)])[2].cover.name
    == "the second wardrobe"
}
