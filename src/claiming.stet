// Notices when a clause says what a secret room really was.
import ./english { is_among }
import ./facts { Link }
import ./mentions { is_house }
import ./naming { could_be, distance }
import ./nouns { Noun }
import ./owners { is_possessive }
import ./phrases { Phrase, has_setting }
import ./plan { Plan }
import ./room_kinds { kind_of }
import ./secrets { Secret, borders }
import ./vocabulary { copulas, is_adjective, is_scenery }

// `rest` is the clause without the words that point to the secret room.
pub data Claim { secret: Secret, rest: List<Phrase> }

// "Behind the wardrobe was a pantry."
fn claim_by_cover(phrases: [Phrase], secrets: [Secret], topic: Text?) -> Claim? {
  for at in 1..phrases.size {
    [:place(none), :noun(noun)] = phrases[at - 1..at + 1] else continue
    matches = secrets.filter(secret => could_be(noun, secret.cover))
    if matches.min_by(secret => (secret.entrance.room != topic, distance(noun, secret.cover)))
        is some(secret) {
      return Claim { secret, rest: phrases[..at - 1] + phrases[at + 1..] }
    }
  }

  none
}

// "The secret room was a pantry", or from inside it, "This was a pantry" or "It was the pantry".
fn claim_by_name(phrases: [Phrase], secrets: [Secret], inside: Secret?) -> Claim? {
  if not phrases.any(phrase => phrase.is_word(copulas)) { return none }
  names_a_room = phrases.any(
    phrase => phrase is :noun(noun)
      and noun.article is :definite
      and kind_of(noun.head()) is not none
  )
  for at, phrase in phrases {
    is_named = phrase is :noun(noun) and noun.words.join(" ") is "secret room" | "space" | "gap"
    is_pointed_at = phrase.is_word("this here") or (phrase.is_word("it") and names_a_room)
    if is_named or (is_pointed_at and inside is not none) {
      return Claim {
        secret: try (inside else secrets.last()),
        rest: phrases[..at] + phrases[at + 1..],
      }
    }
  }

  none
}

// Whether a room could be called this. "The wash house" could, but not "the end" or "the best
// place".
fn could_name_a_room(noun: Noun) -> Bool {
  if not noun.is_definite() or noun.words == ["room"] and noun.owner.is_empty() { return false }
  if not is_among(noun.head(), "gap part") and not is_scenery(noun.head()) and not is_house(noun) {
    return true
  }

  is_among(noun.head(), "space place corner yard garden house")
    and noun.modifiers().last() is some(word)
    and not (is_adjective(word) or is_possessive(word) or word.ends_with("est"))
    and not is_among(word, "same first last secret")
}

fn is_aside(phrase: Phrase) -> Bool {
  phrase.is_word(", really once just also always perhaps maybe i think of")
    or (phrase is :noun(noun)
      and noun.article is :absent
      and noun.words is [word]
      and (word.ends_with("ly") or word == "course"))
}

// Takes "this was the darkroom" apart.
pub data Naming { before: List<Phrase>, name: Noun, after: List<Phrase> }

pub fn find_naming(phrases: [Phrase]) -> Naming? {
  this = try phrases.find(:word("this"))
  verb = this + 1 + try phrases[this + 1..].find_where(phrase => not is_aside(phrase))
  if not phrases[verb].is_word("was is") { return none }
  var at = verb + 1 + try phrases[verb + 1..].find_where(phrase => not is_aside(phrase))
  if has_setting(phrases[at..]) { at += 2 }
  :noun(noun) = phrases[at] else return none
  name = noun.without_afterthought()

  // "The heart of the house" isn't a name.
  is_part = phrases.get(at + 1) == :word("of") and kind_of(name.head()) is none
  if is_part or not could_name_a_room(name) { return none }
  Naming { before: phrases[..this] + [phrases[verb]], name, after: phrases[at + 1..] }
}

pub fn Naming.as_claim(self, inside: Secret, secrets: [Secret], topic: Text?) -> Claim {
  rest = @before + [:noun(@name)] + @after
  claim_by_cover(rest, secrets, topic) else Claim { secret: inside, rest }
}

// `inside` is the secret room that the writer is standing in.
pub fn find_claim(phrases: [Phrase], secrets: [Secret], inside: Secret?, topic: Text?) -> Claim? {
  claim_by_cover(phrases, secrets, topic) else claim_by_name(phrases, secrets, inside)
}

// The door behind the furniture becomes the new room's.
pub fn Claim.link_to(self, room: Str, plan: Plan) -> Link {
  claim result.to == room and result.from == @secret.entrance.room and result.has_door
  claim if borders(plan, @secret.entrance, @secret.pieces) {
    plan.faces_claim(result) and result.space is some(space) and @secret.pieces.has(space)
  }

  (from, side) = (@secret.entrance.room, @secret.entrance.side)
  at_the_door = @secret.pieces.filter(piece => plan.rooms[from].touches(side, piece))
  Link {
    from,
    to: room,
    direction: side,
    has_door: true,
    space: copy at_the_door.max_by(piece => piece.size()),
  }
}
