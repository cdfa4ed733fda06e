// Finds the remembered things and stairs that a clause places things by, as in "on the piano stood
// a vase".
import ./english { is_among }
import ./facts { Fact, Furnishing }
import ./furnishing { known_thing }
import ./linking { has_stairs }
import ./mentions { Focus }
import ./phrases { Phrase, is_joint }
import ./stair_ends { room_by_stairs }
import ./vocabulary

// `cue` is the position of its "on" or "beside", and `at` is its own.
pub data Landmark { cue: Size, at: Size, room: Text }

fn is_cue(phrase: Phrase) -> Bool {
  phrase is :place(_) or phrase.is_word("on by near against in inside at")
}

fn is_noun(phrase: Phrase) -> Bool { phrase is :noun(_) }

fn is_someone(phrase: Phrase) -> Bool {
  phrase.is_word(vocabulary.people)
    or (phrase is :noun(noun) and is_among(noun.head(), "{vocabulary.folk} {vocabulary.titles}"))
}

fn cue_of(phrases: [Phrase], at: Size) -> Size? {
  is_part = phrases[..at] is [.., :noun(part), :word("of")]  // "On top of the piano"
    and is_among(part.head(), vocabulary.fabric)
  cue = try Size.of(if is_part { at - 3 } else { at - 1 })
  if is_cue(phrases[cue]) { cue } else { none }
}

// "The wall" isn't the wall clock, and "the table" isn't the table lamp.
fn remembered_in(phrase: Phrase, known: [Furnishing], topic: Text?) -> Text? {
  :noun(noun) = phrase else return none
  if not noun.is_definite() or vocabulary.is_scenery(noun.head()) { return none }
  wholes = known.filter(each => not each.thing.noun.starts_with("{noun.head()} "))
  known_thing(noun, wholes, topic)?.room
}

// The room of the thing that "on it" means, as in "the piano had a vase on it".
fn room_of_it(before: [Phrase], known: [Furnishing], focus: Focus) -> Text? {
  placed = before.find_last_where(is_noun) else 0
  before[..placed].filter_map(phrase => remembered_in(phrase, known, focus.topic)).first()
    else if focus.it_means is :thing { focus.thing_room } else { none }
}

// The stairs are their own cue in "the stairs had a red carpet".
fn cue_of_stairs(phrases: [Phrase], at: Size) -> Size? {
  if at == 0 or (phrases.get(at + 1) is some(verb) and verb.is_word("had has have were was")) {
    return cue_of(phrases, at) else at
  }

  // "At the top of the stairs" has become "at up the stairs", if it isn't known where they led.
  is_along = phrases[at - 1] is :way(:up | :down)
    and not phrases[..at].any(is_someone)
    and not phrases[..at - 1].last_items(1).any(is_cue)
  if is_along or phrases[at - 1].is_word("lined covered") { at - 1 } else { cue_of(phrases, at) }
}

pub fn find_landmarks(
  phrases: [Phrase],
  known: [Furnishing],
  focus: Focus,
  facts: [Fact],
) -> List<Landmark> {
  var found = List<Landmark>()
  for at, phrase in phrases {
    if room_by_stairs(phrases, at, focus.topic, facts) is some(room) {
      cue = cue_of_stairs(phrases, at) else continue

      // "The cupboard under the stairs" isn't a cupboard that was remembered somewhere else.
      found.retain(each => each.at + 1 != cue)
      found.push(Landmark { cue, at, room })
      continue
    }

    cue = cue_of(phrases, at) else continue
    room = (if phrase.is_word("it") {
      room_of_it(phrases[..at], known, focus)
    } else {
      remembered_in(phrase, known, focus.topic)
    }) else continue

    found.push(Landmark { cue, at, room })
  }

  found
}

// Whether it comes before the things that it places.
fn Landmark.is_first(self, phrases: [Phrase]) -> Bool {
  start = phrases[..@cue].find_last_where(is_joint) else 0
  not phrases[start..@cue].any(is_noun) and phrases[@at + 1..].any(is_noun)
}

// The room of the landmark that goes with the thing at `at`. The things in a list share one, unless
// they have places of their own.
pub fn room_by(landmarks: [Landmark], phrases: [Phrase], at: Size) -> Text? {
  if landmarks.any(each => each.at == at) { return none }
  (before, after) =
    (landmarks.last_where(each => each.at < at), landmarks.first_where(each => each.cue > at))
  if after is some(next) and not phrases[at..next.cue].any(is_joint) { return next.room }
  if before is some(last) {
    between = phrases[last.at..at]
    is_elsewhere = between.find_last_where(phrase => phrase.is_word("and")) is some(joint)
      and between[joint..].any(is_cue)
    if not between.any(is_joint) or (last.is_first(phrases) and not is_elsewhere) {
      return last.room
    }
  }

  next = try after
  between = phrases[at + 1..next.cue]
  is_apart = between is [:word(","), :word("and"), ..] and not phrases[..at].any(is_joint)
  is_listed = not is_apart and not between.any(phrase => is_cue(phrase) or phrase is :word("that"))
  if is_listed and not next.is_first(phrases) { next.room } else { none }
}

// The room in which a clause with stairs puts what might be a thing. `nearby` has each noun's room.
pub fn room_of_stairs(phrases: [Phrase], nearby: Map<Int, Text>) -> Text? {
  if not has_stairs(phrases) { return none }
  for at, room in nearby {
    if phrases[at] is :noun(noun)
        and noun.is_countable()
        and not vocabulary.is_scenery(noun.head()) {
      return room
    }
  }

  none
}
