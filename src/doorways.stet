// Tells a door or stairs that a clause only speaks of from one that it adds to the house.
import ./english { is_among }
import ./facts { Fact, Link, is_walled_off, links }
import ./grid { Direction }
import ./linking { direction_near }
import ./mentions { LastWay, Mention, has_passage, is_compared }
import ./phrases { Clause, Phrase, is_way }
import ./room_kinds { kind_of }
import ./vocabulary { copulas, leading_verbs }

// Whether the link is a door or stairs of the room's, such as "the door to" it could mean.
fn could_mean(way: Phrase, slope: Direction?, room: Str, link: Link) -> Bool {
  if link.from != room and link.to != room { return false }
  some(:up | :down) = link.direction else return way is :door(_)
  arriving = if link.to == room { link.direction } else { link.direction?.opposite }

  // A door to a cellar always comes with its steps.
  link.has_door
    and (slope is none or slope == arriving)
    and (way is :stairs(_, _) or link.stairs is none or kind_of(room) == :cellar)
}

// The rooms in "the door to the den" or "the doors to the den and the hall".
fn rooms_after(phrases: [Phrase], way: Size, mentions: [Mention]) -> List<Mention> {
  var found = List<Mention>()
  for mention in mentions.filter(each => each.at > way) {
    last = found.last()?.at else way  // "Two bedrooms" are both in one phrase.
    is_next = mention.at == last
      or phrases[last + 1..mention.at].all(
        phrase => phrase is :way(_) | :place(none) | :extent(_) | :storey(_)
          or phrase.is_word("to into onto leading back out and ,")
      )
    if not is_next or mention.role is not :target { break }
    found.push(mention)
  }

  found
}

// A verb that isn't in the vocabulary is read as a bare noun.
fn is_noticing(phrase: Phrase) -> Bool {
  phrase.is_word("saw")
    or (phrase is :noun(noun) and is_among(noun.last_word(), "see seen hear heard"))
}

// Whether the clause says that the door or stairs led from this room.
fn is_origin(phrases: [Phrase], way: Size, mention: Mention, mentions: [Mention]) -> Bool {
  before = phrases[..mention.at]
  if mention.at > way and phrases[mention.at].is_word("it") {
    return before.last() == :word("from")
  }

  match mention.role {
    :anchor(side) => {
      is_on_its_wall = side is not none
        or before.last_items(2)
          .any(phrase => phrase is :end_of or phrase.is_word(vocabulary.within))
      is_seen = phrases.any(is_noticing)
      (before.last() == :word("from") and not is_seen)
        or (is_on_its_wall and not mentions.any(each => each.role is :plain))
    }
    :container => {
      if phrases.get(mention.at + 1) is some(next) and is_way(next) { return mention.at + 1 == way }
      is_likeness = before is [.., :noun(noun), :word("of")]  // "The colour of the hall"
        and not is_among(noun.head(), vocabulary.fabric)
      not is_likeness
        and not is_compared(phrases, mention.at)
        and not phrases.any(phrase => phrase.is_word(vocabulary.people))
    }
    :plain if mention.at < way => {
      phrases[mention.at..way].any(phrase => phrase.is_word("{leading_verbs} here"))
        or phrases[way - 1].is_word("had has with and")
    }
    :plain => phrases[mention.at].is_word("here")
    :target | :destination | :bystander => false
  }
}

// The wall is the clock's in "a clock stood against the north wall, by the door to the den".
fn gives_a_side(phrases: [Phrase], room: Mention, mentions: [Mention]) -> Bool {
  if direction_near(phrases, room.at) is some(side) and side.is_level { return true }
  side =
    phrases.find_where(phrase => phrase is :way(it) | :wall(it) and it.is_level) else return false
  between = if side < room.at { phrases[side..room.at] } else { phrases[room.at + 1..side] }
  is_first = phrases.find_where(phrase => phrase is :noun(_)) == room.at
  is_first
    and not between.any(phrase => phrase is :noun(_))
    and not mentions.any(each => each.role is :plain)
}

// The rooms that the phrase at `way` leads to, and that have such a door or stairs already.
pub fn rooms_that_have(
  phrases: [Phrase],
  way: Size,
  mentions: [Mention],
  facts: [Fact],
) -> List<Mention> {
  if phrases[way] is not :door(:the) | :stairs(:the, _) { return [] }
  rooms_after(phrases, way, mentions).filter(mention => {
    slope = direction_near(phrases, mention.at)
    links(facts).any(
      link => could_mean(phrases[way], slope, mention.room, link) and not is_walled_off(facts, link)
    )
  })
}

// A clause, once its known doors and stairs can't be taken for new ones.
pub data Doorways {
  phrases: List<Phrase>,     // For finding links.
  joinable: List<Mention>,   // Likewise.
  mentions: List<Mention>,   // All of them, but for any "it" that's a door.
  room: Mention? = none,     // The last room whose door or stairs is spoken of.
  subject: LastWay? = none,  // The door or stairs that the clause is about.
}

// "It" isn't a room in "it was the door to the den" or "the door to the den had a bolt on it".
fn Doorways.drop_pronouns(edit self, way: Size) {
  @mentions.retain(each => {
    is_it = @phrases[each.at].is_word("it this")
      and each.role is not :target
      and @phrases.get(each.at - 1) != :word("from")
    not (is_it and (each.at > way or (each.at + 2 == way and @phrases[way - 1].is_word(copulas))))
  })

  @joinable.retain(each => @mentions.any(kept => kept.at == each.at))
}

pub fn begins_with_verb(phrases: [Phrase]) -> Bool {
  phrases.first() is some(first) and first.is_verb()
}

// The front door leads in from outside, so the room that it reaches is where any links set out
// from.
fn Doorways.note_outer(edit self) {
  way = @phrases.find(:door(:outer)) else return
  if begins_with_verb(@phrases) { return }  // "…and had a back door to the porch"
  is_subject = not @phrases[..way].any(phrase => phrase is :noun(_) or is_way(phrase))
  if is_subject and @mentions.is_empty() { @subject = :outer_door }
  room = copy @joinable.first_where(each => each.role is :target) else return
  is_reached = rooms_after(@phrases, way, @joinable).has(room)
    or (way < room.at and @phrases[..room.at].filter(is_way).all(each => each is :door(:outer)))
  if not is_reached { return }

  @drop_pronouns(way)
  is_joined = @joinable.any(
    each => each.role is :anchor(_) or (each.at < room.at and each.role is :plain | :container)
  )
  if not is_joined { @room = @start_from(room) }
}

fn Doorways.start_from(edit self, room: Mention) -> Mention {
  start = Mention { ..room, role: :container }
  for edit each in @joinable {
    if each == room { each = start }
  }

  start
}

fn Doorways.note_known(edit self, way: Size, facts: [Fact]) {
  rooms = rooms_that_have(@phrases, way, @joinable, facts)
  last = rooms.last() else return
  if @joinable.find_where(each => is_origin(@phrases, way, each, @joinable)) is some(index) {
    // Links set out from the first room, and the hall is last in "the door to the den was in the
    // hall".
    origin = @joinable.remove(index)
    @joinable.insert(if origin.role is :container { 0 } else { index }, origin)
    return
  }

  if gives_a_side(@phrases, last, @joinable) { return }
  listed = rooms_after(@phrases, way, @joinable)
  @room = last
  if way == 0 { @subject = :known(copy @phrases[..last.at + 1]) }
  @drop_pronouns(way)

  // "The door to the den opened into the hall" gives the room on its other side.
  if @phrases.get(last.at + 1) is some(verb) and verb.is_word(leading_verbs) {
    @room = @start_from(last)
    return
  }

  @joinable.retain(each => not rooms.has(each))
  if rooms == listed { @phrases[way] = :known_way }
  if not has_passage(@phrases) { @joinable.retain(each => each.role is not :target) }
}

pub fn find_doorways(phrases: [Phrase], mentions: [Mention], facts: [Fact]) -> Doorways {
  var found = Doorways { phrases, joinable: mentions, mentions }
  if phrases is [:stairs(_, _), ..]
      and not phrases.any(phrase => phrase is :door(_))
      and mentions.all(each => each.role is not :target) {
    found.subject = :stairs(phrases[0])
  }

  for at in 0..phrases.size { found.note_known(at, facts) }
  found.note_outer()
  found
}

// Whether the clause's first word stands for the door or stairs. It does in "they led up to the
// landing" after "the stairs were steep", and in "it opened into the hall" after "the front door
// was green" or "behind the wardrobe was a door".
fn begins_with_pronoun_for(way: LastWay, phrases: [Phrase]) -> Bool {
  [pronoun, verb, ..] = phrases else return false
  match way {
    :stairs(_) => verb.is_word("{leading_verbs} had")
      and (pronoun.is_word("they")
        or (pronoun.is_word("it") and phrases.get(2) is some(:way(:up | :down))))
    :outer_door | :hidden_door(_) => pronoun.is_word("it") and verb.is_word(leading_verbs)
    :known(_) => false
  }
}

// Whether the clause goes on about the door or stairs with no word for them, as "…and was next to
// the hall" and "…which opened into the hall" may.
fn leaves_unsaid(way: LastWay, clause: Clause) -> Bool {
  begins_with_verb(clause.phrases) and match way {
    :stairs(_) => true
    :outer_door | :hidden_door(_) =>
      not clause.is_relative or clause.phrases[0].is_word(leading_verbs)
    :known(_) => not clause.is_relative
  }
}

// The clause's phrases, with the last one's door or stairs put back if this goes on about them.
pub fn with_subject(clause: Clause, last_way: LastWay?) -> List<Phrase> {
  way = last_way else return clause.phrases
  if begins_with_pronoun_for(way, clause.phrases) { return way.phrases() + clause.phrases[1..] }
  if leaves_unsaid(way, clause) { way.phrases() + clause.phrases } else { copy clause.phrases }
}
