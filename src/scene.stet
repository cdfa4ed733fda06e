// Works out which piece of furniture a clause puts something behind, and which secret room it
// means.
part secret_talk

import ./english { is_among }
import ./facts { Furnishing, KnownRoom }
import ./furnishing { known_thing }
import ./mentions { Focus, Mention, find_mentions, is_compared }
import ./naming { could_be, distance, is_vague, names_my_secret_room, thing_of }
import ./nouns { Noun }
import ./owners { is_possessive }
import ./phrases { Phrase, has_setting, has_verb, is_having }
import ./room_kinds { kind_of }
import ./secrets { Secret }
import ./things
import ./vocabulary { is_adjective, is_scenery }

// What a reader knows of the house, and so which wardrobe "the wardrobe" is.
pub data Scene {
  secrets: [Secret],
  rooms: [KnownRoom],
  furnished: [Furnishing],
  focus: Focus,
  inside: Secret?,     // The secret room that the writer is standing in.
  spoken_of: Secret?,  // The one that "it" means.
}

// The room of the writer's that the talk is in, or just outside of.
fn Scene.topic(self) -> Text? { @spoken_of?.entrance.room else @focus.topic }

pub fn Scene.mentions(self, phrases: [Phrase]) -> List<Mention> {
  var rooms = copy @rooms
  find_mentions(phrases, edit rooms, @focus)
}

// The room that the clause puts the noun at `furniture` in, as in "behind the wardrobe in the den"
// or "the den had a closet behind the wardrobe".
fn Scene.stated_room(self, phrases: [Phrase], furniture: Size) -> Text? {
  // The wardrobe isn't in "the secret room" or "the room behind the wardrobe".
  mentions = @mentions(phrases).filter(each => {
    :noun(noun) = phrases[each.at] else return true
    not (is_secret_room(noun) or (is_vague(noun, @rooms) and each.at + 2 == furniture))
  })

  verb = phrases[..furniture].find_last_where(phrase => is_having(phrase) or phrase.is_verb())
  holder = if verb is some(at) and is_having(phrases[at]) {
    mentions.last_where(each => each.at < at and each.role is :plain)
  } else {
    none
  }

  (mentions.first_where(
    each => phrases[each.at] is :noun(_) and phrases.get(each.at - 1) is some(:word("in" | "on"))
  ) else holder)?.room
}

// The secret room that this very piece of furniture hides. The room that's being talked about may
// have one of its own that hides nothing.
pub fn Scene.hidden_by(self, noun: Noun, stated: Text?) -> Secret? {
  topic = @topic()
  has_its_own = @furnished.any(each => each.room == topic and could_be(noun, each.thing))
  room = stated else if has_its_own { topic } else { none }
  matches = @secrets.filter(
    secret => could_be(noun, secret.cover) and (room is none or secret.entrance.room == room)
  )
  copy matches.min_by(secret => (secret.entrance.room != topic, distance(noun, secret.cover)))
}

// The words "behind the wardrobe" or "behind the hall wardrobe", which run from `start` to `end`.
pub data BehindWords {
  noun: Noun,
  room: Text?,  // Where the clause says that it stood.
  start: Size,
  end: Size,
  is_described: Bool,  // "The room" or "the space" comes just before.
  is_setting: Bool,    // The clause says what it was like there, as in "it was dark behind".
}

// The clause without these words.
pub fn BehindWords.cut_from(self, phrases: [Phrase]) -> List<Phrase> {
  phrases[..@start] + phrases[@end..]
}

// The same words, taking in any "the room" or "the space" that comes just before.
pub fn BehindWords.with_space(self) -> BehindWords {
  BehindWords { ..self, start: if @is_described { @start - 1 } else { @start } }
}

// An adjective that isn't listed is read as a bare noun.
fn says_how_it_was(before: [Phrase], furniture: Noun, after: [Phrase]) -> Bool {
  is_described = furniture.is_after_adjective
    or before.last() is some(:extent(_) | :impossible_size)
    or (before.last() is some(:noun(word))
      and not word.is_countable()
      and not is_among(word.last_word(), "hidden right"))
  has_a_room = before.any(phrase => phrase is :noun(noun) and kind_of(noun.head()) is not none)
  (before.has(:word("it")) and is_described and not has_a_room)
    or after.first_where(phrase => not phrase.is_word(",")) == :word("it")
}

pub fn Scene.behind_words(self, phrases: [Phrase]) -> List<BehindWords> {
  var found = List<BehindWords>()
  for at, phrase in phrases {
    :noun(noun) = phrase else continue
    is_set_in_room = has_setting(phrases[..at + 1].last_items(3))
    start = Size.of(if is_set_in_room { at - 3 } else { at - 1 }) else continue
    if noun.relation is not some(:behind | :past | :through) or phrases[start] != :place(none) {
      continue
    }

    found.push(BehindWords {
      noun: if is_set_in_room { Noun { ..noun, words: noun.words.last_items(1) } } else { noun },
      room: @stated_room(phrases, at),
      start,
      end: at + 1,
      is_setting: says_how_it_was(phrases[..start], noun, phrases[at + 1..]),
      is_described: phrases.get(start - 1) is some(:noun(space))
        and (is_vague(space, @rooms) or is_secret_space(phrases, start - 1)),
    })
  }

  found
}

// The piece that's meant, which may be a new one. A room or a wall isn't furniture.
pub fn Scene.furniture(self, behind: BehindWords) -> Furnishing? {
  (noun, room) = (behind.noun, behind.room else @focus.topic)
  if kind_of(noun.head()) is not none or is_scenery(noun.head()) { return none }
  if noun.is_definite()
      and known_thing(noun, @furnished, behind.room else @topic()) is some(known)
      and (behind.room is none or known.room == behind.room) {
    return known
  }

  if things.kind_of(noun.head()) is none { return none }
  Furnishing { room: try room, thing: thing_of(noun) }
}
