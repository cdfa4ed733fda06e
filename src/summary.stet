// Tells the writer how a sentence was understood, so that a misreading is noticed at once.
import ./english { capitalized, listed }
import ./extents { Extent }
import ./facts { Fact, Link, furnishings, house_sizes, is_boxed, links }
import ./plan { Plan }

fn size_text(extent: Extent) -> Text {
  match extent {
    :measured(one_way, other_way) => "about {one_way} by {other_way} feet"
    :measured_one_way(feet) => "about {feet} feet one way"
    :described(word) => word.name
  }
}

fn link_text(link: Link) -> Text {
  match link.direction {
    some(:up) => if link.has_door { "upstairs from {link.from}" } else { "above {link.from}" }
    some(:down) => if link.has_door { "downstairs from {link.from}" } else { "below {link.from}" }
    some(side) => "{side.name} of {link.from}"
    none => "next to {link.from}"
  }
}

table floor_text(floor: Int) -> Str {
  -1   => "below ground"
  0    => "on the ground floor"
  1    => "one floor up"
  else => "at the top of the house"
}

fn detail(fact: Fact, room: Str) -> Text? {
  match fact {
    :sized(name, extent) if name == room => size_text(extent)
    :on_floor(name, floor) if name == room => floor_text(floor)
    :joined(link) if link.to == room => link_text(link)
    :no_door(other, name) if name == room => "no door to {other}"
    else => none
  }
}

pub fn summary(facts: [Fact], plan: Plan) -> Text {
  secret_rooms = facts.filter_map(fact => if fact is :kept_behind(place) {
    "the secret room behind {place.cover}"
  } else {
    none
  })

  if not secret_rooms.is_empty() { return "Kept with {listed(secret_rooms)}." }

  rooms =
    Set.of(facts.flat_map(fact => fact.recalled_in())).keys().filter(room => plan.rooms.has(room))
  var parts = List<Text>()
  if is_boxed(facts) {
    parts.push(
      "The house: a plain box{house_sizes(facts).map(size => ", {size_text(size)}").join("")}."
    )
  }

  for room in rooms {
    var details = facts.filter_map(fact => detail(fact, room))
    var things = furnishings(facts).filter(each => each.room == room).map(each => each.thing.name)
    for fact in facts {
      :stairs(start, name, _, _) = fact else continue
      is_told = links(facts).any(link => link.from == start and link.stairs == name)
      if start == room and not is_told { things.push_unique("the {name}") }
    }

    if not things.is_empty() { details.push("with {listed(things)}") }
    if not details.is_empty() { parts.push("{capitalized(room)}: {details.join(", ")}.") }
  }

  if not parts.is_empty() { return parts.join(" ") }
  if rooms.is_empty() { "Kept." } else { "Kept with {listed(rooms)}." }
}
