// Reads "behind the wardrobe was a door to the pantry", and stairs that are behind furniture.
import ./doorways { rooms_that_have }
import ./english { is_among }
import ./facts { Fact }
import ./hidden { Hidden, RoomOrWay }
import ./linking { direction_near }
import ./mentions { LastWay, Mention }
import ./phrases { Phrase, has_verb, is_locating, is_way }
import ./scene { BehindWords, Scene, stand_in }
import ./vocabulary { is_scenery }

// Whether what follows it is another thing that the room had, with a place of its own.
fn brings_in_more(phrase: Phrase) -> Bool { phrase.is_word("and with") }

// Whether the furniture or the way at `way` only comes up as something is placed, or someone goes
// by, as in "I ran past the piano to the stairs" and "I watched the door from behind the sofa".
fn is_in_passing(behind: BehindWords, phrases: [Phrase], way: Size) -> Bool {
  cue = phrases.get(way - 1) else :word(",")
  if is_locating(cue) { return true }
  if behind.noun.relation == :past and behind.start > 0 { return true }
  is_found = cue is :noun(verb) and is_among(verb.last_word(), "found discovered")
  is_familiar =
    way > behind.start and phrases[way] is :door(:the) | :stairs(:the, _) and not is_found
  phrases.any(phrase => phrase.is_word(vocabulary.people))
    and (is_familiar or phrases.get(behind.start - 1) == :word("from"))
}

// Whether it's the door or stairs at `way` that was behind the furniture, and not something else in
// the clause, as the mirror is in "the hall had a mirror behind the wardrobe and a door to the
// den".
fn is_way_behind(behind: BehindWords, phrases: [Phrase], way: Size, mentions: [Mention]) -> Bool {
  cue = phrases.get(way - 1) else :word(",")
  first = if way < behind.start {
    way + 1
  } else {
    phrases[..behind.start].find_last_where(brings_in_more) else 0
  }

  for at in first..behind.start {
    is_a_thing = phrases[at] is :noun(noun)
      and (noun.is_countable() or noun.is_definite())
      and not is_scenery(noun.head())
      and not mentions.any(each => each.at == at)

    // But "a door behind the wardrobe led to stairs" puts both behind it.
    if is_a_thing or (is_way(phrases[at]) and not cue.is_word("to into onto")) { return false }
  }

  // "Up the stairs, behind a curtain" only says where the curtain was.
  if way < behind.start {
    return not phrases[first..behind.start].any(brings_in_more)
      and (cue is not :way(_) or first == behind.start)
  }

  // "Behind the wardrobe were a mirror and a door"
  between = phrases[behind.end..way]
  joint = between.find(:word("and")) else return true
  has_verb(between[..joint])
}

// Each piece of furniture that has a door or stairs behind it, and the position of those.
fn ways_behind(phrases: [Phrase], scene: Scene) -> List<(BehindWords, Size)> {
  var found = List<(BehindWords, Size)>()
  if not phrases.any(is_way) { return found }
  mentions = scene.mentions(phrases)
  for behind in scene.behind_words(phrases) {
    if behind.is_setting or behind.is_described { continue }
    for way, phrase in phrases {
      if is_way(phrase)
          and is_way_behind(behind, phrases, way, mentions)
          and not is_in_passing(behind, phrases, way) {
        found.push((behind, way))
      }
    }
  }

  found
}

// What the door at `way` comes to, if it's behind furniture in this room. Returns none unless it
// leads from there to another of the writer's rooms.
fn door_from(room: Str, rest: [Phrase], way: Size, facts: [Fact], scene: Scene) -> RoomOrWay? {
  mentions = scene.mentions(rest)
  if not rooms_that_have(rest, way, mentions, facts).is_empty() { return :known_door }
  target = try mentions.first_where(each => each.at > way and each.role is :target)
  starts_elsewhere = rest[..way].any(phrase => phrase is :stairs(_, _))
    or mentions.any(each => each.room != room and rest.get(each.at - 1) == :word("from"))
  if rest[way] is :door(:outer)
      or rest[way + 1..target.at].any(is_way)
      or starts_elsewhere
      or target.room == room
      or target.room == stand_in {
    return none
  }

  side = direction_near(rest, target.at)
  if side is some(:up | :down) { :climb } else { :door(target.room, side) }
}

pub fn find_hidden_way(phrases: [Phrase], facts: [Fact], scene: Scene) -> Hidden? {
  for (behind, at) in ways_behind(phrases, scene) {
    secret = scene.hidden_by(behind.noun, behind.room)
    furniture = secret?.furniture() else scene.furniture(behind) else continue
    rest = behind.cut_from(phrases)
    what: RoomOrWay = if phrases[at] is :stairs(_, _) {
      :climb
    } else {
      door = if at < behind.start { at } else { at - (behind.end - behind.start) }
      door_from(furniture.room, rest, door, facts, scene) else continue
    }

    // Nothing says which side of such a door new furniture was on.
    if what is :known_door and not scene.furnished.has(furniture) { continue }
    return Hidden { what, furniture, secret, rest }
  }

  none
}

// The door in "behind the wardrobe was a door", with its furniture. The next clause may say where
// it led.
pub fn unfinished_door(phrases: [Phrase], scene: Scene) -> LastWay? {
  (behind, at) = copy (try ways_behind(phrases, scene).last())
  if phrases[at] is not :door(:the | :another)
      or phrases.any(each => each.is_word("to into onto")) {
    return none
  }

  :hidden_door(copy phrases[behind.start..behind.end])
}
