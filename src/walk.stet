// Walking through the house, in prose.
import ./curios { Curio }
import ./english { in_room, listed }
import ./facts { Link, furnishings, known_rooms }
import ./furnishing { known_thing }
import ./grid { Direction }
import ./heirs { heir_for_walker, taker_of }
import ./house { House }
import ./misses { Miss, back_of_a_wall }
import ./naming { could_be, distance, is_vague, possible_rooms }
import ./nouns { Noun }
import ./plan { Exit }
import ./scene { is_secret_room }
import ./secret_prose { draft_text, secret_text }
import ./secrets { Secret }
import ./things
import ./vocabulary

pub type Walker {
  pub readonly room: Text,
  pub readonly secret: Secret? = none,  // If it's in a secret room, `room` is the one outside it.
  came_from: Text? = none,
}

// Whether it's in one of the writer's rooms, or in a secret room that opens off that one.
pub spec fn Walker.is_in(self, house: House) -> Bool {
  house.plan.rooms.has(@room)
    and (if @secret is some(secret) {
      house.secrets.has(secret) and secret.entrance.room == @room
    } else {
      true
    })
}

pub fn Walker.new(room: Str) -> Walker { Walker { room } }

// As in "north to the den, and west to the porch and the study".
fn ways_text(exits: [Exit]) -> Text {
  var ways = List<Text>()
  for side in Direction.all {
    rooms = exits.filter(exit => exit.side == side).map(exit => exit.to)
    if not rooms.is_empty() { ways.push("{side.name} to {listed(rooms)}") }
  }

  if ways.size < exits.size { ways.join("; ") } else { listed(ways) }
}

fn exits_text(exits: [Exit]) -> Text {
  if exits.is_empty() { return "You don't remember a way out of here yet." }
  (doors, stairs) =
    (exits.filter(exit => exit.side.is_level), exits.filter(exit => not exit.side.is_level))
  var parts = List<Text>()
  if doors.size > 0 {
    parts.push("{if doors.size == 1 { "A door leads" } else { "Doors lead" }} {ways_text(doors)}.")
  }

  if stairs.size > 0 { parts.push("Stairs lead {ways_text(stairs)}.") }
  parts.join(" ")
}

pub fn secrets_off(house: House, room: Str) -> List<Secret> {
  house.secrets.filter(secret => secret.entrance.room == room)
}

pub fn Walker.look(self, house: House) -> List<Text> {
  if @secret is some(secret) { return secret_text(house, secret) }
  var lines: List<Text> = ["You are {in_room(@room)}."]
  lines.append(house.memories(fact => fact.recalled_in().has(@room)))
  lines.push(exits_text(house.exits(@room)))
  lines + secrets_off(house, @room).map(draft_text)
}

fn Walker.arrive(edit self, house: House, room: Str, how: Text?) -> List<Text> {
  claim @room == room and @secret == old @secret

  @came_from = replace(edit @room, room)
  var lines = @look(house)
  if how is some(line) { lines.insert(0, line) }
  lines
}

pub fn Walker.step(edit self, house: House, side: Direction) -> List<Text> {
  claim if (old self).is_in(house) { @is_in(house) }

  // It never goes through a wall, and it does go through a door that's the only one on that side.
  claim @room == old @room or house.has_exit(old @room, Exit { side, to: @room })
  claim if old @secret is none and house.exits(old @room).count(exit => exit.side == side) == 1 {
    house.has_exit(old @room, Exit { side, to: @room })
  }

  if @secret is some(secret) {
    if side == secret.entrance.side.opposite { return @go_back(house) }
    return ["There's only one way out of here, and that's back."]
  }

  match house.exits(@room).filter(exit => exit.side == side).map(exit => exit.to) {
    [] if side.is_level => ["You don't remember a door in the {side.name} wall."]
    [] => ["You don't remember any stairs going {side.name} from here."]
    [room] => @arrive(house, room, none)
    rooms => ["That way lie {listed(rooms)}. Which? Type \"go to\" and its name."]
  }
}

// The rooms in between, on a shortest walk from one room to another.
fn route(house: House, from: Str, to: Str) -> List<Text>? {
  var came_from = Map<Text, Text>(), waiting = Deque<Text>()
  waiting.push_back(from)
  while not came_from.has(to) {
    room = try waiting.pop_front()
    for exit in house.exits(room) {
      if exit.to == from or came_from.has(exit.to) { continue }
      came_from[exit.to] = room
      waiting.push_back(exit.to)
    }
  }

  var between = List<Text>(), room = copy came_from[to]
  while room != from {
    between.push(room)
    room = came_from[room]
  }

  between.reversed()
}

fn Walker.travel(edit self, house: House, room: Str) -> List<Text> {
  claim @room == room and @secret is none

  @secret = none
  if room == @room { return @look(house) }
  how: Text? = match route(house, @room, room) {
    none => "You can't remember the way, so you shut your eyes and think of it."
    some([]) => none
    some(between) => "You pass through {listed(between)}."
  }

  @arrive(house, room, how)
}

pub fn Walker.go_behind(edit self, house: House, noun: Noun) -> List<Text> {
  claim if (old self).is_in(house) { @is_in(house) }
  claim @room == old @room

  if @secret is some(secret) {
    if could_be(noun, secret.cover) { return @go_back(house) }
    if not is_secret_room(noun)
        and curio_called(house, secret, noun) is none
        and known_thing(noun, furnishings(house.facts), @room) is none {
      fail Miss.no_such_curio_to_move
    }

    return [back_of_a_wall]
  }

  matches = secrets_off(house, @room)
    .filter(secret => could_be(noun, secret.cover) or noun.words == ["secret", "room"])
  secret = matches.min_by(secret => distance(noun, secret.cover)) else {
    if @absence(house, noun) is some(line) { return [line] }
    return ["You find the wall, some dust, and nothing else."]
  }

  @secret = secret
  var lines = @look(house)
  lines.insert(0, "You squeeze behind {secret.cover.name}, and the wall isn't there.")
  lines
}

fn Walker.room_meant(self, house: House, noun: Noun) -> Text? {
  claim if result is some(room) { house.plan.rooms.has(room) }

  // "The bedroom" is more likely to be one that's next door.
  nearby = house.exits(@room).map(exit => exit.to)
  known = known_rooms(house.facts)
  rooms = possible_rooms(noun, known)
  room = try (rooms.last_where(room => nearby.has(room)) else rooms.last())

  // "The room" is none in particular, unless that's all that one was called.
  if room == "the room" or not is_vague(noun, known) { room } else { none }
}

pub fn Walker.go_to(edit self, house: House, noun: Noun) -> List<Text> {
  claim if (old self).is_in(house) { @is_in(house) }

  is_secret = noun.words == ["secret", "room"]
  if is_secret and not secrets_off(house, @room).is_empty() { return @go_behind(house, noun) }
  if @room_meant(house, noun) is some(room) { return @travel(house, room) }
  if is_secret or things.kind_of(noun.head()) is not none { return @go_behind(house, noun) }
  fail Miss.no_such_room
}

// Goes to the room that a thing is said to be in, unless it's there already. "In the corner" means
// here.
pub fn Walker.approach(edit self, house: House, place: Noun) -> List<Text> {
  claim if (old self).is_in(house) { @is_in(house) }

  room = @room_meant(house, place) else {
    if is_vague(place) or vocabulary.is_scenery(place.head()) { return [] }
    fail Miss.no_such_room
  }

  if room == @room and @secret is none { [] } else { @travel(house, room) }
}

pub fn Walker.go_back(edit self, house: House) -> List<Text> {
  claim if (old self).is_in(house) { @is_in(house) }
  claim @secret is none

  if @secret is not none { return @travel(house, copy @room) }
  if copy @came_from is some(room) and house.plan.rooms.has(room) { return @travel(house, room) }
  ["You haven't come from anywhere."]
}

// Says why the walker can't reach a thing, unless it's in this room.
fn Walker.absence(self, house: House, noun: Noun) -> Text? {
  all = furnishings(house.facts)
  found = known_thing(noun, all, @room) else fail Miss.no_such_thing
  if found.room == @room {
    none
  } else {
    "You remember {found.thing.name} {in_room(found.room)}, not here."
  }
}

fn curio_called(house: House, secret: Secret, noun: Noun) -> Curio? {
  curios = house.curios_in(secret)
  copy (curios.first_where(each => each.body.thing.noun.ends_with(noun.head()))
    else curios.first_where(each => each.text().contains(noun.head())))
}

pub fn Walker.examine(self, house: House, noun: Noun) -> List<Text> {
  if @secret is some(secret) {
    curio = curio_called(house, secret, noun) else fail Miss.no_such_curio
    return [curio.closer_look()]
  }

  if noun.head() == "room" or @room.ends_with(" {noun.head()}") { return @look(house) }
  lines = house.memories(
    fact => fact is :holds(each) and each.room == @room and could_be(noun, each.thing)
  ) + secrets_off(house, @room).filter(secret => could_be(noun, secret.cover)).map(draft_text)
  if lines.is_empty() and @absence(house, noun) is some(line) { [line] } else { lines }
}

// Finds the walker's place in a house that has changed, and says so if it had to move. Returns
// none if the house has no rooms left.
pub fn Walker.resettled(self, house: House, claims: [Link]) -> (Walker, Text?)? {
  claim if result is some((moved, _)) { moved.is_in(house) } else { house.plan.rooms.is_empty() }

  // A walker in one of the writer's rooms stays there for as long as the room does.
  claim if @secret is none and house.plan.rooms.has(@room) {
    result is some((moved, _)) and moved == self
  }

  taker = if @secret is some(secret) { taker_of(secret, house.plan) } else { none }
  if @secret is some(secret) {
    if heir_for_walker(secret, house.secrets, claims, is_taken: taker is not none) is some(heir) {
      return (Walker { ..self, room: heir.entrance.room, secret: heir }, none)
    }
  } else if house.plan.rooms.has(@room) {
    return (self, none)
  }

  room = try (taker
    else if house.plan.rooms.has(@room) { @room } else { house.plan.rooms.keys().first() })
  (Walker.new(room), "You find yourself {in_room(room)}.")
}
