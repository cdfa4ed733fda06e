// What a clause puts behind a piece of furniture, and the link that this gives the house. It's
// found by claiming.stet, annexes.stet or hidden_ways.stet.
import ./facts { Furnishing, Link }
import ./grid { Direction }
import ./phrases { Phrase }
import ./plan { Plan }
import ./secrets { Secret, borders }

pub type RoomOrWay =
  | room(Text)
  | reached_room  // One that the rest of the clause gives a door of its own.
  | door(to: Text, side: Direction?)
  | known_door  // "The door to" a room that has one.
  | climb       // Stairs, or a door that leads up or down.

pub data Hidden {
  what: RoomOrWay,
  furniture: Furnishing,
  secret: Secret?,     // The one that the furniture hides.
  rest: List<Phrase>,  // The clause without the furniture.
}

// The door behind the furniture becomes the new room's.
fn link_into(secret: Secret, room: Str, plan: Plan) -> Link {
  claim result.to == room and result.from == secret.entrance.room and result.has_door
  claim if borders(plan, secret.entrance, secret.pieces) {
    plan.faces_claim(result) and result.space is some(space) and secret.pieces.has(space)
  }

  (from, side) = (secret.entrance.room, secret.entrance.side)
  at_the_door = secret.pieces.filter(piece => plan.rooms[from].touches(side, piece))
  Link {
    from,
    to: room,
    direction: side,
    has_door: true,
    space: copy at_the_door.max_by(piece => piece.size()),
  }
}

// The link from the furniture's room to any room that's put behind it, with or without a door. That
// room claims whatever the furniture hides.
pub fn Hidden.link(self, plan: Plan) -> Link? {
  to = match @what {
    :room(room) | :door(room, _) => room
    :reached_room | :known_door | :climb => return none
  }

  if @secret is some(secret) { return link_into(secret, to, plan) }
  Link {
    from: @furniture.room,
    to,
    direction: if @what is :door(_, side) { side } else { none },
    has_door: @what is :door(_, _),
    likely_side: @furniture.thing.wall,
  }
}

// Whether the link is only the rest of the clause's account of the same door. One that gives it
// another side than the secret room's is kept, so that the writer is asked.
pub fn Hidden.accounts_for(self, link: Link) -> Bool {
  @what is :door(to, side)
    and link.is_between(@furniture.room, to)
    and (link.direction?.is_level != true or link.direction == (@secret?.entrance.side else side))
}
