// Notices when a clause says what a secret room really was.
import ./facts { Link }
import ./naming { could_be, distance }
import ./phrases { Phrase }
import ./plan { Plan }
import ./room_kinds { kind_of }
import ./secrets { Secret, borders }
import ./vocabulary { copulas }

// `rest` is the clause without the words that point to the secret room.
pub data Claim { secret: Secret, rest: List<Phrase> }

// "Behind the wardrobe was a pantry."
fn claim_by_cover(phrases: [Phrase], secrets: [Secret], topic: Text?) -> Claim? {
  for at in 1..phrases.size {
    [:place(none), :noun(noun)] = phrases[at - 1..at + 1] else continue
    matches = secrets.filter(secret => could_be(noun, secret.cover))
    if matches.min_by(secret => (secret.entrance.room != topic, distance(noun, secret.cover)))
        is some(secret) {
      return Claim { secret, rest: phrases[..at - 1] + phrases[at + 1..] }
    }
  }

  none
}

// "The secret room was a pantry", or from inside it, "This was a pantry" or "It was the pantry".
fn claim_by_name(phrases: [Phrase], secrets: [Secret], inside: Secret?) -> Claim? {
  if not phrases.any(phrase => phrase.is_word(copulas)) { return none }
  names_a_room = phrases.any(
    phrase => phrase is :noun(noun)
      and noun.article is :definite
      and kind_of(noun.head()) is not none
  )
  for at, phrase in phrases {
    is_named = phrase is :noun(noun) and noun.words.join(" ") is "secret room" | "space" | "gap"
    is_pointed_at = phrase.is_word("this here") or (phrase.is_word("it") and names_a_room)
    if is_named or (is_pointed_at and inside is not none) {
      return Claim {
        secret: try (inside else secrets.last()),
        rest: phrases[..at] + phrases[at + 1..],
      }
    }
  }

  none
}

// `inside` is the secret room that the writer is standing in.
pub fn find_claim(phrases: [Phrase], secrets: [Secret], inside: Secret?, topic: Text?) -> Claim? {
  claim_by_cover(phrases, secrets, topic) else claim_by_name(phrases, secrets, inside)
}

// The door behind the furniture becomes the new room's.
pub fn Claim.link_to(self, room: Str, plan: Plan) -> Link {
  claim result.to == room and result.from == @secret.entrance.room and result.has_door
  claim if borders(plan, @secret.entrance, @secret.pieces) {
    plan.faces_claim(result) and result.space is some(space) and @secret.pieces.has(space)
  }

  (from, side) = (@secret.entrance.room, @secret.entrance.side)
  at_the_door = @secret.pieces.filter(piece => plan.rooms[from].touches(side, piece))
  Link {
    from,
    to: room,
    direction: side,
    has_door: true,
    space: copy at_the_door.max_by(piece => piece.size()),
  }
}
