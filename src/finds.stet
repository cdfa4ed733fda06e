// The furnishings that the writer has found in secret rooms, which stay as they were found.
import ./curios { Curio }
import ./secrets { Secret, successor }

// A room stops gaining furnishings once it has this many.
const enough = 3

pub data Find { curio: Curio, room: Secret }

// The finds, each in what has become of its room, now that the secret rooms are `after`.
pub fn followed(finds: [Find], after: [Secret]) -> List<Find> {
  finds.map(find => {
    at = successor(find.room, after) else return find
    Find { ..find, room: after[at] }
  })
}

// `fresh` is what the room would have if nothing had been settled.
pub fn topped_up(settled: [Curio], fresh: [Curio]) -> List<Curio> {
  if settled.is_empty() { return fresh }
  var curios = copy settled
  for curio in fresh {
    if curios.size < enough and not curios.any(each => each.text() == curio.text()) {
      curios.push(curio)
    }
  }

  curios
}
