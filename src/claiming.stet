// Notices when a clause says what a secret room really was.
part annexes, hidden_ways, secret_talk

import ./doorways { rooms_that_have }
import ./english { is_among }
import ./facts { Fact, Furnishing, KnownRoom, Link }
import ./furnishing { known_thing }
import ./grid { Direction }
import ./linking { direction_near }
import ./mentions { Focus, LastWay, Mention, cue_before, find_mentions, is_compared, is_house }
import ./naming { could_be, distance, is_ranked_room, is_vague, thing_of }
import ./nouns { Noun }
import ./owners { is_possessive }
import ./phrases { Phrase, has_setting, has_verb, is_having, is_way }
import ./plan { Plan }
import ./room_kinds { kind_of }
import ./secrets { Secret, borders }
import ./things
import ./vocabulary { copulas, is_adjective, is_scenery }

// `rest` is the clause without the words that point to the secret room. If it was called anything,
// such as "it" or "the space", that stood at `named_at`.
pub data Claim { secret: Secret, rest: List<Phrase>, named_at: Size? = none }

fn Claim.new(secret: Secret, phrases: [Phrase], named_at: Size?) -> Claim {
  at = find_secret_room(phrases) else return Claim { secret, rest: phrases, named_at }
  Claim { secret, rest: phrases[..at] + phrases[at + 1..], named_at: min(at, named_at else at) }
}

// What a reader knows of the house, and so which wardrobe "the wardrobe" is.
pub data Scene {
  secrets: [Secret],
  rooms: [KnownRoom],
  furnished: [Furnishing],
  focus: Focus,
  inside: Secret?,     // The secret room that the writer is standing in.
  spoken_of: Secret?,  // The one that "it" means.
}

// The room of the writer's that the talk is in, or just outside of.
fn Scene.topic(self) -> Text? { @spoken_of?.entrance.room else @focus.topic }

fn Scene.mentions(self, phrases: [Phrase]) -> List<Mention> {
  var rooms = copy @rooms
  find_mentions(phrases, edit rooms, @focus)
}

// The room that the clause puts the noun at `furniture` in, as in "behind the wardrobe in the den"
// or "the den had a closet behind the wardrobe".
fn Scene.stated_room(self, phrases: [Phrase], furniture: Size) -> Text? {
  // The wardrobe isn't in "the secret room" or "the room behind the wardrobe".
  mentions = @mentions(phrases).filter(each => {
    :noun(noun) = phrases[each.at] else return true
    not (is_secret_room(noun) or (is_vague(noun, @rooms) and each.at + 2 == furniture))
  })

  verb = phrases[..furniture].find_last_where(
    phrase => is_having(phrase) or (phrase is :word(word) and vocabulary.is_verb(word))
  )
  holder = if verb is some(at) and is_having(phrases[at]) {
    mentions.last_where(each => each.at < at and each.role is :plain)
  } else {
    none
  }

  (mentions.first_where(
    each => phrases[each.at] is :noun(_) and phrases.get(each.at - 1) is some(:word("in" | "on"))
  ) else holder)?.room
}

// The secret room that this very piece of furniture hides. The room that's being talked about may
// have one of its own that hides nothing.
fn Scene.hidden_by(self, noun: Noun, stated: Text?) -> Secret? {
  topic = @topic()
  has_its_own = @furnished.any(each => each.room == topic and could_be(noun, each.thing))
  room = stated else if has_its_own { topic } else { none }
  matches = @secrets.filter(
    secret => could_be(noun, secret.cover) and (room is none or secret.entrance.room == room)
  )
  copy matches.min_by(secret => (secret.entrance.room != topic, distance(noun, secret.cover)))
}

// The words "behind the wardrobe" or "behind the hall wardrobe", which run from `start` to `end`.
data BehindWords {
  noun: Noun,
  room: Text?,  // Where the clause says that it stood.
  start: Size,
  end: Size,
  is_described: Bool,  // "The room" or "the space" comes just before.
  is_setting: Bool,    // The clause says what it was like there, as in "it was dark behind".
}

// An adjective that isn't listed is read as a bare noun.
fn says_how_it_was(before: [Phrase], furniture: Noun, after: [Phrase]) -> Bool {
  is_described = furniture.is_after_adjective
    or before.last() is some(:extent(_) | :impossible_size)
    or (before.last() is some(:noun(word))
      and not word.is_countable()
      and not is_among(word.last_word(), "hidden right"))
  has_a_room = before.any(phrase => phrase is :noun(noun) and kind_of(noun.head()) is not none)
  (before.has(:word("it")) and is_described and not has_a_room)
    or after.first_where(phrase => not phrase.is_word(",")) == :word("it")
}

fn Scene.behind_words(self, phrases: [Phrase]) -> List<BehindWords> {
  var found = List<BehindWords>()
  for at, phrase in phrases {
    :noun(noun) = phrase else continue
    is_set_in_room = has_setting(phrases[..at + 1].last_items(3))
    start = Size.of(if is_set_in_room { at - 3 } else { at - 1 }) else continue
    if noun.relation is not some(:behind | :past | :through) or phrases[start] != :place(none) {
      continue
    }

    found.push(BehindWords {
      noun: if is_set_in_room { Noun { ..noun, words: noun.words.last_items(1) } } else { noun },
      room: @stated_room(phrases, at),
      start,
      end: at + 1,
      is_setting: says_how_it_was(phrases[..start], noun, phrases[at + 1..]),
      is_described: phrases.get(start - 1) is some(:noun(space))
        and (is_vague(space, @rooms) or is_secret_space(phrases, start - 1)),
    })
  }

  found
}

// The piece that's meant, which may be a new one. A room or a wall isn't furniture.
fn Scene.furniture(self, behind: BehindWords) -> Furnishing? {
  (noun, room) = (behind.noun, behind.room else @focus.topic)
  if kind_of(noun.head()) is not none or is_scenery(noun.head()) { return none }
  if noun.is_definite()
      and known_thing(noun, @furnished, behind.room else @topic()) is some(known)
      and (behind.room is none or known.room == behind.room) {
    return known
  }

  if things.kind_of(noun.head()) is none { return none }
  Furnishing { room: try room, thing: thing_of(noun) }
}

// "Behind the wardrobe was a pantry"
fn claim_by_furniture(phrases: [Phrase], scene: Scene) -> Claim? {
  for behind in scene.behind_words(phrases) {
    secret = scene.hidden_by(behind.noun, behind.room) else continue
    if behind.is_setting {
      var rest = phrases[..behind.start] + phrases[behind.end..]
      it = rest.find(:word("it")) else panic("a setting comes with an \"it\"")
      _ = rest.remove(it)
      return Claim(secret, rest, it)
    }

    // "The room behind the wardrobe" is the secret one, and not the room that claims it.
    named_at = if behind.is_described { Size.of(behind.start - 1) } else { none }
    return Claim(secret, phrases[..named_at else behind.start] + phrases[behind.end..], named_at)
  }

  none
}

// "The secret room was a pantry", or from inside it, "This was a pantry" or "It was the pantry".
fn claim_by_name(phrases: [Phrase], scene: Scene) -> Claim? {
  if not phrases.any(phrase => phrase.is_word(copulas)) { return none }
  names_a_room = phrases.any(
    phrase => phrase is :noun(noun)
      and noun.is_definite()
      and kind_of(noun.head()) is not none
      and not is_vague(noun, scene.rooms)
  )
  for at, phrase in phrases {
    is_it = phrase.is_word("it") or (phrase is :noun(noun) and is_vague(noun, scene.rooms))
    meant: Secret? = if is_secret_space(phrases, at) {
      scene.secret_meant(is_called_a_room: find_secret_room(phrases) == at)
    } else if phrase.is_word("this here") {
      scene.inside
    } else if is_it and names_a_room {
      scene.spoken_of
    } else {
      none
    }

    if meant is some(secret) { return Claim(secret, phrases[..at] + phrases[at + 1..], at) }
  }

  none
}

// Whether a room could be called this. "The wash house" could, but not "the end" or "the best
// place".
fn could_name_a_room(noun: Noun) -> Bool {
  if not noun.is_definite() or noun.words == ["room"] and noun.owner.is_empty() { return false }
  if is_secret_room(noun) { return false }
  if not is_among(noun.head(), "gap part") and not is_scenery(noun.head()) and not is_house(noun) {
    return true
  }

  is_among(noun.head(), "space place corner yard garden house")
    and noun.modifiers().last() is some(word)
    and not (is_adjective(word) or is_possessive(word) or word.ends_with("est"))
    and not is_among(word, "same first last secret")
}

fn is_aside(phrase: Phrase) -> Bool {
  phrase.is_word(", really once just also always perhaps maybe i think of")
    or (phrase is :noun(noun)
      and noun.article is :absent
      and noun.words is [word]
      and (word.ends_with("ly") or word == "course"))
}

// Takes "this was the darkroom" apart.
pub data Naming { before: List<Phrase>, name: Noun, after: List<Phrase> }

pub fn find_naming(phrases: [Phrase]) -> Naming? {
  this = try phrases.find(:word("this"))
  verb = this + 1 + try phrases[this + 1..].find_where(phrase => not is_aside(phrase))
  if not phrases[verb].is_word("was is") { return none }
  var at = verb + 1 + try phrases[verb + 1..].find_where(phrase => not is_aside(phrase))
  if has_setting(phrases[at..]) { at += 2 }
  :noun(noun) = phrases[at] else return none
  name = noun.without_afterthought()

  // "The heart of the house" isn't a name.
  is_part = phrases.get(at + 1) == :word("of") and kind_of(name.head()) is none
  if is_part or not could_name_a_room(name) { return none }
  Naming { before: phrases[..this] + [phrases[verb]], name, after: phrases[at + 1..] }
}

pub fn Naming.as_claim(self, inside: Secret, scene: Scene) -> Claim {
  rest = @before + [:noun(@name)] + @after
  claim_by_furniture(rest, scene) else Claim(inside, rest, none)
}

pub fn find_claim(phrases: [Phrase], scene: Scene) -> Claim? {
  claim_by_furniture(phrases, scene) else claim_by_name(phrases, scene)
}

// Whether what follows this is only being related to something else.
fn is_relating(cue: Phrase) -> Bool {
  cue is :place(_)
    or cue.is_word("near by on against opposite with to into from {vocabulary.comparing_words}")
}

// "A tiny room", "my favourite room" and "the darkest room" don't say which room it was.
fn only_describes(noun: Noun) -> Bool {
  is_ranked_room(noun)
    or (noun.head() == "room"
      and noun.article is :indefinite
      and noun.modifiers().all(is_adjective))
}

// Whether the clause says that the room at `at` was where the secret one is. It doesn't in "it was
// near the den", "the den was bigger than the secret room" or "this was a tiny room".
fn Claim.is_made_by(self, at: Size) -> Bool {
  named_at = @named_at else return true
  cues = [at, named_at].filter_map(each => cue_before(@rest, each))
  if (@rest[at] is :noun(noun) and only_describes(noun))
      or cues.any(cue => is_relating(@rest[cue]) or (cue > 0 and @rest[cue].is_word("and"))) {
    return false
  }

  at < named_at or @rest[named_at..at].any(phrase => phrase.is_word("{copulas} be held contained"))
}

// Returns none if the clause only speaks of the secret room.
pub fn Claim.claimant(self, scene: Scene) -> Text? {
  scene.mentions(@rest)
    .first_where(
      each => each.role is :plain
        and each.room != @secret.entrance.room
        and each.room != stand_in
        and @is_made_by(each.at)
    )?.room
}

// The door behind the furniture becomes the new room's.
pub fn Claim.link_to(self, room: Str, plan: Plan) -> Link {
  claim result.to == room and result.from == @secret.entrance.room and result.has_door
  claim if borders(plan, @secret.entrance, @secret.pieces) {
    plan.faces_claim(result) and result.space is some(space) and @secret.pieces.has(space)
  }

  (from, side) = (@secret.entrance.room, @secret.entrance.side)
  at_the_door = @secret.pieces.filter(piece => plan.rooms[from].touches(side, piece))
  Link {
    from,
    to: room,
    direction: side,
    has_door: true,
    space: copy at_the_door.max_by(piece => piece.size()),
  }
}
