// Opens a secret room in each gap, behind a piece of furniture.
import ./english { ordinal }
import ./facts { Fact, Furnishing, HidingPlace, furnishings }
import ./gaps { Gap, find_gaps, is_clear_of, is_enclosed, is_shut_in }
import ./grid { Area, Direction, Square, any_covers, compass }
import ./plan { Plan }
import ./things { Thing }

// One of the writer's rooms, and the side of it that a gap lies against.
pub data Neighbor { room: Text, side: Direction }

pub data Secret {
  pieces: List<Area>,
  neighbors: List<Neighbor>,
  entrance: Neighbor,
  cover: Thing,  // What the entrance is behind.
  is_cover_remembered: Bool,
}

pub spec fn borders(plan: Plan, neighbor: Neighbor, pieces: [Area]) -> Bool {
  plan.rooms.get(neighbor.room) is some(area)
    and any piece in pieces { area.touches(neighbor.side, piece) }
}

// Whether these are just the rooms that share a wall with the pieces.
spec fn are_neighbors_of(plan: Plan, neighbors: [Neighbor], pieces: [Area]) -> Bool {
  every neighbor: Neighbor {
    neighbors.has(neighbor) == (neighbor.side.is_level and borders(plan, neighbor, pieces))
  }
}

pub spec fn are_secrets_of(plan: Plan, secrets: [Secret]) -> Bool {
  (every secret in secrets { is_clear_of(secret.pieces, plan.rooms.values()) })
    and (every j in 0..secrets.size {
      every i in 0..j { is_clear_of(secrets[i].pieces, secrets[j].pieces) }
    })
    and (every secret in secrets { borders(plan, secret.entrance, secret.pieces) })
    and (every secret in secrets { are_neighbors_of(plan, secret.neighbors, secret.pieces) })
}

// Whether a square is in a secret room just when it's enclosed, and each of those rooms goes on
// until it meets walls.
pub spec fn fill_the_gaps(secrets: [Secret], plan: Plan, outer_walls: Area?) -> Bool {
  rooms = plan.rooms.values()
  (every square: Square {
    is_enclosed(square, rooms, outer_walls)
      == any secret in secrets { any_covers(secret.pieces, square) }
  })
    and (every secret in secrets {
      not secret.pieces.is_empty() and is_shut_in(secret.pieces, rooms, outer_walls)
    })
}

fn neighbors_of(gap: Gap, plan: Plan) -> List<Neighbor> {
  claim are_neighbors_of(plan, result, gap.pieces)

  var found = List<Neighbor>()
  for room, area in plan.rooms {
    invariant every neighbor: Neighbor {
      found.has(neighbor)
        == (not _rest.has(neighbor.room)
          and neighbor.side.is_level
          and borders(plan, neighbor, gap.pieces))
    }

    for side in compass {
      if gap.pieces.any(piece => area.touches(side, piece)) { found.push(Neighbor { room, side }) }
    }
  }

  found
}

// Furniture that stood against one wall can't hide a door in another.
fn could_hide(furnishing: Furnishing, neighbor: Neighbor) -> Bool {
  furnishing.room == neighbor.room
    and furnishing.thing.concealment() is not :useless
    and (furnishing.thing.wall is none or furnishing.thing.wall == neighbor.side)
}

// Furniture of the program's own, for a gap that none of the writer's could hide.
fn stranger(taken: [Text]) -> Thing {
  for noun in ["wardrobe", "linen press", "tallboy"] {
    if not taken.any(name => name.ends_with(noun)) { return Thing { name: "the {noun}", noun } }
  }

  var number = 2
  while taken.has("the {ordinal(number)} wardrobe") { number += 1 }
  Thing { name: "the {ordinal(number)} wardrobe", noun: "wardrobe" }
}

// A wardrobe or the like is best, and then whatever was remembered first.
fn secret_in(gap: Gap, plan: Plan, all: [Furnishing], earlier: [Secret]) -> Secret {
  claim result.pieces == gap.pieces and borders(plan, result.entrance, result.pieces)
  claim are_neighbors_of(plan, result.neighbors, result.pieces)

  neighbors = neighbors_of(gap, plan)
  used = earlier.map(secret => secret.furniture())
  for each in all.sorted_by(each => Int(each.thing.concealment())) {
    if not used.has(each)
        and neighbors.first_where(neighbor => could_hide(each, neighbor)) is some(entrance) {
      return Secret {
        pieces: gap.pieces,
        neighbors,
        entrance,
        cover: each.thing,
        is_cover_remembered: true,
      }
    }
  }

  entrance = neighbors.first() else panic("only rooms can shut in a gap")
  taken = (all + used).filter(each => each.room == entrance.room).map(each => each.thing.name)
  Secret {
    pieces: gap.pieces,
    neighbors,
    entrance,
    cover: stranger(taken),
    is_cover_remembered: false,
  }
}

pub fn find_secrets(plan: Plan, facts: [Fact]) -> List<Secret> {
  claim are_secrets_of(plan, result)
  claim fill_the_gaps(result, plan, plan.outer_walls(facts))

  gaps = find_gaps(plan.rooms.values(), plan.outer_walls(facts))
  all = furnishings(facts)
  var secrets = List<Secret>()
  for done, gap in gaps {
    invariant secrets.size == done
    invariant every i in 0..done {
      secrets[i].pieces == gaps[i].pieces
        and borders(plan, secrets[i].entrance, secrets[i].pieces)
        and are_neighbors_of(plan, secrets[i].neighbors, secrets[i].pieces)
    }

    secrets.push(secret_in(gap, plan, all, secrets))
  }

  secrets
}

pub spec fn Secret.is_beside(self, room: Str) -> Bool {
  any neighbor in @neighbors { neighbor.room == room }
}

pub fn Secret.furniture(self) -> Furnishing { Furnishing { room: @entrance.room, thing: @cover } }

pub fn Secret.overlaps(self, area: Area) -> Bool { @pieces.any(piece => piece.overlaps(area)) }
pub fn Secret.size(self) -> Int { @pieces.sum(piece => piece.size()) }
pub fn Secret.floor(self) -> Int { @pieces[0].floor }

pub fn Secret.has_same_neighbors(self, other: Secret) -> Bool {
  @neighbors.size == other.neighbors.size and @neighbors.all(each => other.neighbors.has(each))
}

pub fn Secret.hiding_place(self) -> HidingPlace {
  HidingPlace { room: @entrance.room, cover: @cover.name }
}

// The fact that keeps a sentence with this room.
pub fn Secret.keeping(self) -> Fact { :kept_behind(@hiding_place()) }

pub fn Secret.has_same_cover(self, other: Secret) -> Bool {
  @hiding_place() == other.hiding_place()
}

pub fn Secret.has_same_way_in(self, other: Secret) -> Bool {
  @has_same_cover(other) and @entrance.side == other.entrance.side
}
