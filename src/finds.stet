// The furnishings that the writer has found in secret rooms, which stay as they were found.
import ./curios { Curio }
import ./facts { HidingPlace }
import ./heirs { heir_for_finds, heir_in_place, lives_on }
import ./secrets { Secret }

// A room stops gaining furnishings once it has this many.
const enough = 3

pub data Find {
  curio: Curio,
  room: Secret,  // Where it is, or last was if that room has closed.
  home: Secret,  // The same room, as it was before it ran together with any other.
  found_behind: HidingPlace,
}

pub fn Find.new(curio: Curio, room: Secret) -> Find {
  Find { curio, room, home: room, found_behind: room.hiding_place() }
}

// A change to the house, as it concerns the secret rooms.
data Change {
  before: [Secret],
  after: [Secret],
  heirs: List<Secret>,   // What has become of each of those before, unless it closed.
  opened: List<Secret>,  // Those after that are new, or in a new place.
}

// Whether each find is as it was, and is still in a secret room if its own lives on.
pub spec fn are_kept(was: [Find], now: [Find], before: [Secret], after: [Secret]) -> Bool {
  now.size == was.size and every at, find in was {
    now[at].curio == find.curio
      and now[at].found_behind == find.found_behind
      and if before.has(find.room) and lives_on(find.room, after) {
        after.has(now[at].room)
      } else {
        true
      }
  }
}

// A find stays with its room, unless its own part of that has become a room again. One whose room
// has closed waits for a new one to open there.
fn Find.follow(edit self, change: Change) {
  proved require every room in change.opened { change.after.has(room) }
  claim @curio == old @curio and @found_behind == old @found_behind
  claim if change.before.has(old @room) and lives_on(old @room, change.after) {
    change.after.has(@room)
  }

  is_open = change.before.has(@room)
  heir = heir_for_finds(@room, if is_open { change.after } else { change.opened[..] })
  var choices = copy change.opened
  if heir is some(first) { choices.insert(0, first) }
  room = heir_in_place(@home, choices) else heir else return
  if is_open and @home.pieces == @room.pieces and change.heirs.count(each => each == room) == 1 {
    @home = room
  }

  @room = room
}

// Puts each find in what has become of its room.
pub fn follow_rooms(edit finds: List<Find>, before: [Secret], after: [Secret]) {
  claim are_kept(old finds, finds, before, after)

  if finds.is_empty() or before == after { return }
  heirs = before.filter_map(secret => heir_for_finds(secret, after))
  in_place = before.filter_map(secret => heir_in_place(secret, after))
  change = Change { before, after, heirs, opened: after.filter(secret => not in_place.has(secret)) }
  for edit find in finds { find.follow(change) }
}

// `fresh` is what the room would have if nothing had been settled.
pub fn topped_up(settled: [Curio], fresh: [Curio]) -> List<Curio> {
  claim if settled.is_empty() {
    result == fresh
  } else {
    settled.is_prefix_of(result) and result.size <= max(settled.size, 3)
  }

  claim every curio in result { settled.has(curio) or fresh.has(curio) }

  if settled.is_empty() { return fresh }
  var curios = copy settled
  for curio in fresh {
    if curios.size < enough and not curios.any(each => each.text() == curio.text()) {
      curios.push(curio)
    }
  }

  curios
}
