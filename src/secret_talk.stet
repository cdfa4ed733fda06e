// Notices when a clause speaks of a secret room, and works out which one.
part of scene

// A sentence is read with this for its topic while the talk is of a secret room. None of the
// writer's rooms can be called this, since their names begin with "the" or an owner.
pub const stand_in = "a secret room"

// As in "a secret room", "my secret little room" and "the secret room's walls". "Dad's secret room"
// is one of the writer's own.
pub fn is_secret_room(noun: Noun) -> Bool {
  words = noun.words.join(" ").words().map(word => Text(word))
  room = words.find_where(word => is_among(word, "room rooms room's")) else return false
  words[..room].last_where(word => not is_adjective(word)) is some("secret" | "hidden")
    and not words[..room].any(is_possessive)
}

pub fn find_secret_room(phrases: [Phrase]) -> Size? {
  phrases.find_where(phrase => phrase is :noun(noun) and is_secret_room(noun))
}

// "The space" is the one that the program told of, but "a gap" and "the space under the stairs" are
// the writer's own.
pub fn is_secret_space(phrases: [Phrase], at: Size) -> Bool {
  phrases[at] is :noun(noun)
    and (noun.article is :definite or (noun.article is :absent and at == 0))
    and (is_secret_room(noun)
      or (noun.words is ["space" | "gap"]
        and phrases.get(at + 1) is not some(:place(_) | :word("in" | "of"))))
}

// As in "the space had a trunk" and "I hid in the gap", but not "a piano filled the space".
fn is_set_in_the_space(phrases: [Phrase]) -> Bool {
  (phrases is [_, next, ..] and next.is_verb() and is_secret_space(phrases, 0))
    or (phrases is [.., :word("in"), _] and is_secret_space(phrases, phrases.size - 1))
}

// Whether the clause says that a secret room was behind this, and not that this was in one.
fn BehindWords.is_said_to_hide(self, phrases: [Phrase]) -> Bool {
  at = find_secret_room(phrases) else return false
  if at < @start {
    return not phrases[at + 1..@start].any(phrase => phrase is :noun(_))
  }

  phrases[at] is :noun(Noun { article: :indefinite, .. }) or has_verb(phrases[..at].last_items(1))
}

// The one that "the secret room" means, when no furniture is named.
pub fn Scene.secret_meant(self, is_called_a_room: Bool) -> Secret? {
  if (@inside else @spoken_of) is some(secret) { return secret }
  if is_called_a_room and @rooms.any(room => names_my_secret_room(room.name)) { return none }
  copy (@secrets.last_where(secret => secret.entrance.room == @topic()) else @secrets.last())
}

// The secret room that the clause speaks of in so many words. `nouns` are all of the clause's.
// "The space" on its own is some other room's if the sentence has spoken of one.
pub fn Scene.secret_named(self, phrases: [Phrase], nouns: [Noun], follows_a_room: Bool) -> Secret? {
  is_called_a_room = nouns.any(is_secret_room)
  has_a_space = nouns.any(noun => is_among(noun.head(), "space gap"))
  for behind in @behind_words(phrases) {
    if @hidden_by(behind.noun, behind.room) is some(secret) {
      if is_called_a_room or has_a_space or behind.is_described or behind.is_setting {
        return secret
      }
    } else if behind.is_said_to_hide(phrases) and @furniture(behind) is not none {
      return none
    }
  }

  if not is_called_a_room and (follows_a_room or not is_set_in_the_space(phrases)) { return none }
  for at, phrase in phrases {
    if phrase is :noun(noun)
        and noun.is_definite()
        and not is_compared(phrases, at)
        and @hidden_by(noun, @stated_room(phrases, at)) is some(secret) {
      return secret
    }
  }

  @secret_meant(is_called_a_room)
}

fn Scene.is_named(self, phrases: [Phrase], mention: Mention) -> Bool {
  phrases[mention.at] is :noun(noun)
    and noun.is_definite()
    and not is_vague(noun, @rooms)
    and not is_secret_room(noun)
}

// Whether the clause says "there was" something, and gives it no room or floor.
pub fn Scene.is_set_nowhere(self, phrases: [Phrase]) -> Bool {
  phrases.has(:word("there"))
    and not phrases.any(phrase => phrase is :storey(_))
    and not @mentions(phrases)
      .any(each => @is_named(phrases, each) and each.role is :plain | :container | :anchor(_))
}

// The room that the clause has turned to before it says "it", as in "in the den it was cold" and
// "the den had a rug in it". There's none in "the den was next to it".
pub fn Scene.room_before_it(self, phrases: [Phrase]) -> Text? {
  before = phrases[..try phrases.find(:word("it"))]
  mentions = @mentions(before)
  room = try mentions.first_where(each => @is_named(before, each))
  has_a_thing = before[room.at + 1..].any(
    phrase => phrase is :noun(noun) and (noun.is_countable() or noun.is_definite())
  )
  if room.role is :container or has_a_thing { room.room } else { none }
}
