// Walking through the house, in prose.
import ./english { listed }
import ./facts { Fact, furnishings }
import ./furnishing { known_thing }
import ./grid { Direction }
import ./house { House }
import ./naming { is_vague, known_room }
import ./nouns { Noun }
import ./plan { Exit }

pub type Walker { pub readonly room: Text, came_from: Text? = none }

pub fn Walker.new(room: Str) -> Walker { Walker { room } }

// The writer's own sentences, word for word, that have a fact of this sort.
fn memories(house: House, is_wanted: fn(Fact) -> Bool) -> List<Text> {
  var found = List<Text>()
  for index, sentence in house.sentences {
    if house.trusted.has(index) and sentence.facts.any(is_wanted) {
      found.push("  {sentence.text}")
    }
  }

  found
}

fn exits_text(exits: [Exit]) -> Text {
  if exits.is_empty() { return "You don't remember a way out of here yet." }
  var parts = List<Text>()
  doors = exits.filter(exit => exit.side.is_level).map(exit => "{exit.side.name} to {exit.to}")
  stairs = exits.filter(exit => not exit.side.is_level).map(exit => "{exit.side.name} to {exit.to}")
  if not doors.is_empty() {
    parts.push("{if doors.size == 1 { "A door leads" } else { "Doors lead" }} {listed(doors)}.")
  }

  if not stairs.is_empty() { parts.push("Stairs lead {listed(stairs)}.") }
  parts.join(" ")
}

pub fn Walker.look(self, house: House) -> List<Text> {
  var lines: List<Text> = ["You are in {@room}."]
  lines.append(memories(house, fact => fact.rooms().has(@room)))
  lines.push(exits_text(house.exits(@room)))
  lines
}

fn Walker.arrive(edit self, house: House, room: Str, how: Text?) -> List<Text> {
  @came_from = replace(edit @room, room)
  var lines = @look(house)
  if how is some(line) { lines.insert(0, line) }
  lines
}

pub fn Walker.step(edit self, house: House, side: Direction) -> List<Text> {
  match house.exits(@room).filter(exit => exit.side == side).map(exit => exit.to) {
    [] if side.is_level => ["You don't remember a door in the {side.name} wall."]
    [] => ["You don't remember any stairs going {side.name} from here."]
    [room] => @arrive(house, room, none)
    rooms => ["That way lie {listed(rooms)}. Which? Type \"go to\" and its name."]
  }
}

// The rooms in between, on a shortest walk from one room to another.
fn route(house: House, from: Str, to: Str) -> List<Text>? {
  known = house.facts()
  var came_from = Map<Text, Text>(), waiting = Deque<Text>()
  waiting.push_back(from)
  while not came_from.has(to) {
    room = try waiting.pop_front()
    for exit in house.plan.exits(room, known) {
      if exit.to == from or came_from.has(exit.to) { continue }
      came_from[exit.to] = room
      waiting.push_back(exit.to)
    }
  }

  var between = List<Text>(), room = copy came_from[to]
  while room != from {
    between.push(room)
    room = came_from[room]
  }

  between.reversed()
}

fn Walker.travel(edit self, house: House, room: Str) -> List<Text> {
  if room == @room { return @look(house) }
  how: Text? = match route(house, @room, room) {
    none => "You can't remember the way, so you shut your eyes and think of it."
    some([]) => none
    some(between) => "You pass through {listed(between)}."
  }

  @arrive(house, room, how)
}

pub fn Walker.go_to(edit self, house: House, noun: Noun) -> List<Text> {
  // "The bedroom" is more likely to be one that's next door.
  nearby = house.exits(@room).map(exit => exit.to)
  rooms = house.plan.rooms.keys().sorted_by(room => nearby.has(room))
  if not is_vague(noun) and known_room(noun, rooms, none) is some(room) {
    return @travel(house, room)
  }

  ["You haven't told me of such a room. Type \"rooms\" to see those that you have."]
}

pub fn Walker.go_back(edit self, house: House) -> List<Text> {
  if copy @came_from is some(room) and house.plan.rooms.has(room) { return @travel(house, room) }
  ["You haven't come from anywhere."]
}

pub fn Walker.examine(self, house: House, noun: Noun) -> List<Text> {
  all = furnishings(house.facts())
  found = known_thing(noun, all, @room) else return ["You don't remember anything like that here."]
  if found.room != @room {
    return ["You remember {found.thing.name} in {found.room}, not here."]
  }

  memories(
    house,
    fact => fact is :holds(each) and each.room == @room and each.thing.name == found.thing.name,
  )
}
