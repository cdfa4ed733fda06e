// Works out what has become of a secret room, after a change to the house. The secret rooms are
// found afresh each time, so an old one's heir is whichever of the new ones counts as the same
// room. `heir_of` is the rule, and the writer and their finds each follow it with a difference.
import ./facts { Link }
import ./plan { Plan }
import ./secrets { Secret }

// Whether some of the room's space is still secret, or its furniture still hides a secret room.
pub spec fn lives_on(room: Secret, secrets: [Secret]) -> Bool {
  any other in secrets {
    (other.entrance.room == room.entrance.room and other.cover.name == room.cover.name)
      or any piece in room.pieces { other.overlaps(piece) }
  }
}

// The room of the writer's that now has some of a secret room's space.
pub fn taker_of(was: Secret, plan: Plan) -> Text? {
  takers = plan.rooms.filter_map((name, area) => if was.overlaps(area) { copy name } else { none })
  copy takers.last()
}

// A room that has none of its space left is the one that its furniture hides now. But it gives way
// if the writer has just claimed it, so `claims` has the links that did any claiming.
fn moved_with_cover(was: Secret, secrets: [Secret], claims: [Link]) -> Size? {
  is_claimed = claims.any(link => link.space is some(space) and was.overlaps(space))
  has_space = secrets.any(secret => was.pieces.any(piece => secret.overlaps(piece)))
  if is_claimed or has_space { return none }
  secrets.find_where(secret => secret.has_same_cover(was))
}

// What has become of any other secret room. Walls may have shifted, so its entrance counts as well
// as its space.
fn successor(was: Secret, secrets: [Secret]) -> Size? {
  likeness = secrets.map(secret => {
    (was.pieces.any(piece => secret.overlaps(piece)), secret.has_same_way_in(was))
  })

  best = try likeness.find_max_by(each => each)
  if likeness[best] == (false, false) { none } else { best }
}

// `at` is its position among the new secret rooms.
pub data Heir { at: Size, has_moved_with_cover: Bool }

// This is what the writer is told. Returns none if the room has closed, or given way.
pub fn heir_of(was: Secret, secrets: [Secret], claims: [Link]) -> Heir? {
  claim if result is some(heir) { heir.at < secrets.size }

  moved = moved_with_cover(was, secrets, claims)
  Heir { at: try (moved else successor(was, secrets)), has_moved_with_cover: moved is not none }
}

// The heir, unless one of the writer's rooms has taken the part by the door. That's where they were
// standing, so they're in that room now, though the rest lives on behind another entrance.
pub fn heir_for_walker(was: Secret, secrets: [Secret], claims: [Link], is_taken: Bool) -> Secret? {
  claim if result is some(room) { secrets.has(room) }

  heir = try heir_of(was, secrets, claims)
  room = secrets[heir.at]
  if heir.has_moved_with_cover or not is_taken or room.entrance == was.entrance {
    room
  } else {
    none
  }
}

// The heir, with two differences. Finds take no notice of claims, since they're never lost while
// their furniture hides a secret room, even if their own is said to give way. And they look for
// their room by `heir_in_place`.
pub fn heir_for_finds(was: Secret, secrets: [Secret]) -> Secret? {
  claim if result is some(heir) { secrets.has(heir) } else { not lives_on(was, secrets) }

  if moved_with_cover(was, secrets, claims: []) is some(at) { return secrets[at] }
  heir_in_place(was, secrets)
}

// A room that has moved with the rooms around it, or gone to another floor with its entrance, may
// have left its old space to another. Finds are made of the things next door, which that one may
// not have, so for them those rooms come before the `successor`.
pub fn heir_in_place(was: Secret, secrets: [Secret]) -> Secret? {
  claim if result is some(heir) {
    secrets.has(heir)
  } else {
    every other in secrets {
      every piece in was.pieces { not other.overlaps(piece) }
    }
  }

  at = secrets.find_where(each => each.has_same_neighbors(was))
    else secrets.find_where(each => each.has_same_way_in(was) and each.floor() != was.floor())
    else successor(was, secrets)
  secrets[try at]
}
