// Notices when a clause says what a secret room really was.
import ./english { is_among }
import ./hidden { Hidden }
import ./mentions { cue_before, is_house }
import ./naming { is_ranked_room, is_vague }
import ./nouns { Noun }
import ./owners { is_possessive }
import ./phrases { Phrase, has_setting, is_aside }
import ./room_kinds { kind_of }
import ./scene { Scene, find_secret_room, is_secret_room, is_secret_space, stand_in }
import ./secrets { Secret }
import ./vocabulary { copulas, is_adjective, is_scenery }

// A clause that points to a secret room, and may put a room there. `rest` is the clause without the
// words that point. If the secret room was called anything, such as "it" or "the space", that stood
// at `named_at`.
data Claim { secret: Secret, rest: List<Phrase>, named_at: Size? = none }

fn Claim.new(secret: Secret, phrases: [Phrase], named_at: Size?) -> Claim {
  at = find_secret_room(phrases) else return Claim { secret, rest: phrases, named_at }
  Claim { secret, rest: phrases[..at] + phrases[at + 1..], named_at: min(at, named_at else at) }
}

// "Behind the wardrobe was a pantry"
fn claim_by_furniture(phrases: [Phrase], scene: Scene) -> Claim? {
  for behind in scene.behind_words(phrases) {
    secret = scene.hidden_by(behind.noun, behind.room) else continue
    if behind.is_setting {
      var rest = behind.cut_from(phrases)
      it = rest.find(:word("it")) else panic("a setting comes with an \"it\"")
      _ = rest.remove(it)
      return Claim(secret, rest, it)
    }

    // "The room behind the wardrobe" is the secret one, and not the room that claims it.
    whole = behind.with_space()
    return Claim(
      secret,
      whole.cut_from(phrases),
      if behind.is_described { whole.start } else { none },
    )
  }

  none
}

// "The secret room was a pantry", or from inside it, "This was a pantry" or "It was the pantry".
fn claim_by_name(phrases: [Phrase], scene: Scene) -> Claim? {
  if not phrases.any(phrase => phrase.is_word(copulas)) { return none }
  names_a_room = phrases.any(
    phrase => phrase is :noun(noun)
      and noun.is_definite()
      and kind_of(noun.head()) is not none
      and not is_vague(noun, scene.rooms)
  )
  for at, phrase in phrases {
    is_it = phrase.is_word("it") or (phrase is :noun(noun) and is_vague(noun, scene.rooms))
    meant: Secret? = if is_secret_space(phrases, at) {
      scene.secret_meant(is_called_a_room: find_secret_room(phrases) == at)
    } else if phrase.is_word("this here") {
      scene.inside
    } else if is_it and names_a_room {
      scene.spoken_of
    } else {
      none
    }

    if meant is some(secret) { return Claim(secret, phrases[..at] + phrases[at + 1..], at) }
  }

  none
}

// Whether a room could be called this. "The wash house" could, but not "the end" or "the best
// place".
fn could_name_a_room(noun: Noun) -> Bool {
  if not noun.is_definite() or noun.words == ["room"] and noun.owner.is_empty() { return false }
  if is_secret_room(noun) { return false }
  if not is_among(noun.head(), "gap part") and not is_scenery(noun.head()) and not is_house(noun) {
    return true
  }

  is_among(noun.head(), "space place corner yard garden house")
    and noun.modifiers().last() is some(word)
    and not (is_adjective(word) or is_possessive(word) or word.ends_with("est"))
    and not is_among(word, "same first last secret")
}

// Takes "this was the darkroom" apart.
pub data Naming { before: List<Phrase>, name: Noun, after: List<Phrase> }

pub fn find_naming(phrases: [Phrase]) -> Naming? {
  this = try phrases.find(:word("this"))
  verb = this + 1 + try phrases[this + 1..].find_where(phrase => not is_aside(phrase))
  if not phrases[verb].is_word("was is") { return none }
  var at = verb + 1 + try phrases[verb + 1..].find_where(phrase => not is_aside(phrase))
  if has_setting(phrases[at..]) { at += 2 }
  :noun(noun) = phrases[at] else return none
  name = noun.without_afterthought()

  // "The heart of the house" isn't a name.
  is_part = phrases.get(at + 1) == :word("of") and kind_of(name.head()) is none
  if is_part or not could_name_a_room(name) { return none }
  Naming { before: phrases[..this] + [phrases[verb]], name, after: phrases[at + 1..] }
}

// Whether what follows this is only being related to something else.
fn is_relating(cue: Phrase) -> Bool {
  cue is :place(_)
    or cue.is_word("near by on against opposite with to into from {vocabulary.comparing_words}")
}

// "A tiny room", "my favourite room" and "the darkest room" don't say which room it was.
fn only_describes(noun: Noun) -> Bool {
  is_ranked_room(noun)
    or (noun.head() == "room"
      and noun.article is :indefinite
      and noun.modifiers().all(is_adjective))
}

// Whether the clause says that the room at `at` was where the secret one is. It doesn't in "it was
// near the den", "the den was bigger than the secret room" or "this was a tiny room".
fn Claim.is_made_by(self, at: Size) -> Bool {
  named_at = @named_at else return true
  cues = [at, named_at].filter_map(each => cue_before(@rest, each))
  if (@rest[at] is :noun(noun) and only_describes(noun))
      or cues.any(cue => is_relating(@rest[cue]) or (cue > 0 and @rest[cue].is_word("and"))) {
    return false
  }

  at < named_at or @rest[named_at..at].any(phrase => phrase.is_word("{copulas} be held contained"))
}

// Returns none if the clause only speaks of the secret room.
fn Claim.as_hidden(self, scene: Scene) -> Hidden? {
  mentions = scene.mentions(@rest)
  claimant = try mentions.first_where(
    each => each.role is :plain
      and each.room != @secret.entrance.room
      and each.room != stand_in
      and @is_made_by(each.at)
  )
  Hidden {
    what: :room(claimant.room),
    furniture: @secret.furniture(),
    secret: @secret,
    rest: @rest,
  }
}

pub fn Naming.as_claim(self, inside: Secret, scene: Scene) -> Hidden? {
  rest = @before + [:noun(@name)] + @after
  (claim_by_furniture(rest, scene) else Claim(inside, rest, none)).as_hidden(scene)
}

// The room that the clause puts where a secret one is, if it puts one there.
pub fn find_claim(phrases: [Phrase], scene: Scene) -> Hidden? {
  found = try (claim_by_furniture(phrases, scene) else claim_by_name(phrases, scene))
  found.as_hidden(scene)
}
