// Notices when a clause says what a secret room really was.
import ./english { is_among }
import ./facts { Furnishing, KnownRoom, Link }
import ./mentions { Focus, find_mentions, is_house }
import ./naming { could_be, distance, is_vague }
import ./nouns { Noun }
import ./owners { is_possessive }
import ./phrases { Phrase, has_setting, is_having }
import ./plan { Plan }
import ./room_kinds { kind_of }
import ./secrets { Secret, borders }
import ./vocabulary { copulas, is_adjective, is_scenery }

// `rest` is the clause without the words that point to the secret room.
pub data Claim { secret: Secret, rest: List<Phrase> }

// What a reader knows of the house, and so which wardrobe "the wardrobe" is.
pub data Scene { secrets: [Secret], rooms: [KnownRoom], furnished: [Furnishing], focus: Focus }

// The room that the clause puts the furniture at `cover` in, as in "behind the wardrobe in the den"
// or "the den had a closet behind the wardrobe".
fn Scene.stated_room(self, phrases: [Phrase], cover: Size) -> Text? {
  var rooms = copy @rooms
  mentions = find_mentions(phrases, edit rooms, @focus)
  verb = phrases[..cover].find_last_where(
    phrase => is_having(phrase) or (phrase is :word(word) and vocabulary.is_verb(word))
  )
  holder = if verb is some(at) and is_having(phrases[at]) {
    mentions.last_where(each => each.at < at and each.role is :plain)
  } else {
    none
  }

  (mentions.first_where(
    each => phrases[each.at] is :noun(_) and phrases.get(each.at - 1) is some(:word("in" | "on"))
  ) else holder)?.room
}

// The secret room that this very piece of furniture hides. The room that's being talked about may
// have one of its own that hides nothing.
fn Scene.hidden_by(self, noun: Noun, stated: Text?) -> Secret? {
  topic = @focus.topic
  has_its_own = @furnished.any(each => each.room == topic and could_be(noun, each.thing))
  room = stated else if has_its_own { topic } else { none }
  matches = @secrets.filter(
    secret => could_be(noun, secret.cover) and (room is none or secret.entrance.room == room)
  )
  copy matches.min_by(secret => (secret.entrance.room != topic, distance(noun, secret.cover)))
}

// "Behind the wardrobe was a pantry", or "behind the hall wardrobe".
fn claim_by_cover(phrases: [Phrase], scene: Scene) -> Claim? {
  for at, phrase in phrases {
    :noun(noun) = phrase else continue
    is_set_in_room = has_setting(phrases[..at + 1].last_items(3))
    place = if is_set_in_room { at - 3 } else { at - 1 }
    if noun.relation is not some(:behind | :through) or phrases.get(place) != :place(none) {
      continue
    }

    cover = if is_set_in_room { Noun { ..noun, words: noun.words.last_items(1) } } else { noun }
    if scene.hidden_by(cover, scene.stated_room(phrases, at)) is some(secret) {
      // "The room behind the wardrobe" is the secret one, and not the room that claims it.
      is_described = phrases.get(place - 1) is some(:noun(space))
        and (is_vague(space, scene.rooms) or is_secret_space(phrases, place - 1))
      start = if is_described { place - 1 } else { place }
      return Claim { secret, rest: phrases[..start] + phrases[at + 1..] }
    }
  }

  none
}

// "The space" is the one that the program told of, but "a gap" and "the space under the stairs" are
// the writer's own.
fn is_secret_space(phrases: [Phrase], at: Size) -> Bool {
  phrases[at] is :noun(noun)
    and noun.words.join(" ") is "secret room" | "space" | "gap"
    and (noun.article is :definite or (noun.article is :absent and at == 0))
    and (noun.words.size > 1 or phrases.get(at + 1) is not some(:place(_) | :word("in" | "of")))
}

// "The secret room was a pantry", or from inside it, "This was a pantry" or "It was the pantry".
fn claim_by_name(phrases: [Phrase], secrets: [Secret], inside: Secret?) -> Claim? {
  if not phrases.any(phrase => phrase.is_word(copulas)) { return none }
  names_a_room = phrases.any(
    phrase => phrase is :noun(noun)
      and noun.article is :definite
      and kind_of(noun.head()) is not none
  )
  for at, phrase in phrases {
    is_pointed_at = phrase.is_word("this here") or (phrase.is_word("it") and names_a_room)
    if is_secret_space(phrases, at) or (is_pointed_at and inside is not none) {
      return Claim {
        secret: try (inside else secrets.last()),
        rest: phrases[..at] + phrases[at + 1..],
      }
    }
  }

  none
}

// Whether a room could be called this. "The wash house" could, but not "the end" or "the best
// place".
fn could_name_a_room(noun: Noun) -> Bool {
  if not noun.is_definite() or noun.words == ["room"] and noun.owner.is_empty() { return false }
  if not is_among(noun.head(), "gap part") and not is_scenery(noun.head()) and not is_house(noun) {
    return true
  }

  is_among(noun.head(), "space place corner yard garden house")
    and noun.modifiers().last() is some(word)
    and not (is_adjective(word) or is_possessive(word) or word.ends_with("est"))
    and not is_among(word, "same first last secret")
}

fn is_aside(phrase: Phrase) -> Bool {
  phrase.is_word(", really once just also always perhaps maybe i think of")
    or (phrase is :noun(noun)
      and noun.article is :absent
      and noun.words is [word]
      and (word.ends_with("ly") or word == "course"))
}

// Takes "this was the darkroom" apart.
pub data Naming { before: List<Phrase>, name: Noun, after: List<Phrase> }

pub fn find_naming(phrases: [Phrase]) -> Naming? {
  this = try phrases.find(:word("this"))
  verb = this + 1 + try phrases[this + 1..].find_where(phrase => not is_aside(phrase))
  if not phrases[verb].is_word("was is") { return none }
  var at = verb + 1 + try phrases[verb + 1..].find_where(phrase => not is_aside(phrase))
  if has_setting(phrases[at..]) { at += 2 }
  :noun(noun) = phrases[at] else return none
  name = noun.without_afterthought()

  // "The heart of the house" isn't a name.
  is_part = phrases.get(at + 1) == :word("of") and kind_of(name.head()) is none
  if is_part or not could_name_a_room(name) { return none }
  Naming { before: phrases[..this] + [phrases[verb]], name, after: phrases[at + 1..] }
}

pub fn Naming.as_claim(self, inside: Secret, scene: Scene) -> Claim {
  rest = @before + [:noun(@name)] + @after
  claim_by_cover(rest, scene) else Claim { secret: inside, rest }
}

// `inside` is the secret room that the writer is standing in.
pub fn find_claim(phrases: [Phrase], scene: Scene, inside: Secret?) -> Claim? {
  claim_by_cover(phrases, scene) else claim_by_name(phrases, scene.secrets, inside)
}

// The door behind the furniture becomes the new room's.
pub fn Claim.link_to(self, room: Str, plan: Plan) -> Link {
  claim result.to == room and result.from == @secret.entrance.room and result.has_door
  claim if borders(plan, @secret.entrance, @secret.pieces) {
    plan.faces_claim(result) and result.space is some(space) and @secret.pieces.has(space)
  }

  (from, side) = (@secret.entrance.room, @secret.entrance.side)
  at_the_door = @secret.pieces.filter(piece => plan.rooms[from].touches(side, piece))
  Link {
    from,
    to: room,
    direction: side,
    has_door: true,
    space: copy at_the_door.max_by(piece => piece.size()),
  }
}
