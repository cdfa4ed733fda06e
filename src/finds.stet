// The furnishings that the writer has found in secret rooms, which stay as they were found.
import ./curios { Curio }
import ./secrets { Secret, successor }

// A room stops gaining furnishings once it has this many.
const enough = 3

pub data Find {
  curio: Curio,
  room: Secret,  // Where it is, or last was if that room has closed.
  home: Secret,  // The same room, as it was before it ran together with any other.
}

// One that came with a room that has run into this one now belongs to both, and keeps its place in
// the order.
pub fn add_find(edit finds: List<Find>, curio: Curio, room: Secret) {
  find = Find { curio, room, home: room }
  if finds.has(find) { return }
  at = finds.find_where(each => each.curio == curio and each.room == room) else finds.size
  finds.insert(at, find)
}

// A change to the house, as it concerns the secret rooms.
data Change {
  before: [Secret],
  after: [Secret],
  heirs: List<Secret>,   // What has become of each of those before, unless it closed.
  opened: List<Secret>,  // Those after that are new.
}

// A room that has moved with the rooms around it, or gone to another floor with its entrance, may
// have left its old space to another. So those come first.
fn heir_among(was: Secret, secrets: [Secret]) -> Secret? {
  at = secrets.find_where(each => each.has_same_neighbors(was))
    else secrets.find_where(each => each.has_same_way_in(was) and each.floor() != was.floor())
    else successor(was, secrets)
  secrets[try at]
}

// A find stays with its room, unless its own part of that has become a room again. One whose room
// has closed waits for a new one to open there.
fn Find.follow(edit self, change: Change) {
  is_open = change.before.has(@room)
  heir = heir_among(@room, if is_open { change.after } else { change.opened[..] })
  var choices = copy change.opened
  if heir is some(first) { choices.insert(0, first) }
  room = heir_among(@home, choices) else heir else return
  if is_open and @home.pieces == @room.pieces and change.heirs.count(each => each == room) == 1 {
    @home = room
  }

  @room = room
}

// Puts each find in what has become of its room.
pub fn follow_rooms(edit finds: List<Find>, before: [Secret], after: [Secret]) {
  if finds.is_empty() or before == after { return }
  heirs = before.filter_map(secret => heir_among(secret, after))
  change = Change { before, after, heirs, opened: after.filter(secret => not heirs.has(secret)) }
  for edit find in finds { find.follow(change) }
}

// `fresh` is what the room would have if nothing had been settled.
pub fn topped_up(settled: [Curio], fresh: [Curio]) -> List<Curio> {
  if settled.is_empty() { return fresh }
  var curios = copy settled
  for curio in fresh {
    if curios.size < enough and not curios.any(each => each.text() == curio.text()) {
      curios.push(curio)
    }
  }

  curios
}
