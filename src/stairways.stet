// Reads what a clause says of its stairs: which room had them, and which rooms they join.
import ./english { is_among }
import ./facts { Fact, Link }
import ./flights { Flight, start_of }
import ./grid { Direction }
import ./linking { find_links }
import ./mentions { Focus, Mention, cue_before, is_compared }
import ./phrases { Phrase }
import ./vocabulary

// Whether it's a person, a door or a thing, and not just a part of a room or a verb of the stairs'.
fn is_something_else(phrase: Phrase) -> Bool {
  match phrase {
    :noun(noun) => not is_among(noun.head(), "{vocabulary.fabric} {vocabulary.stair_verbs}")
      and not noun.last_word().ends_with("ly")
    :door(_) => true
    else => phrase.is_word(vocabulary.people)
  }
}

// Whether the clause says that this room had the stairs at `way`, or that they went from it.
fn has_the_stairs(phrases: [Phrase], way: Size, mention: Mention) -> Bool {
  (at, role) = (mention.at, mention.role)
  if at < way and role is :plain | :destination and cue_before(phrases, way) is some(cue) {
    is_listed = phrases[cue].is_word(", and") and phrases[at..cue].any(is_having)
    if is_listed or is_having(phrases[cue]) { return true }
  }

  before = phrases[..at]
  if role is :container and at + 1 == way { return true }  // "The hall stairs"
  if is_compared(phrases, at) or phrases.get(at + 1) is some(:door(_) | :noun(_)) { return false }
  is_within = role is :container or before.last() == :word("on") or phrases[at].is_word("here")
  if is_within and at == way + 2 { return true }  // "The stairs in the hall"

  is_on_its_wall = role is :anchor(side)
    and (side?.is_level == true
      or before.last_items(2)
        .any(each => each is :end_of or each.is_word("from {vocabulary.within}")))
  others = if at < way { before + phrases[at + 1..way] } else { copy before }
  (is_within or is_on_its_wall) and not others.any(is_something_else)
}

fn is_having(phrase: Phrase) -> Bool { phrase.is_word("had has held contained with") }

// The first "up" or "down".
fn slope_in(phrases: [Phrase]) -> Direction? {
  for phrase in phrases {
    if phrase is :way(side) and not side.is_level { return side }
  }

  none
}

// The mention of the room that the clause puts the stairs in.
fn stated_start(phrases: [Phrase], way: Size, mentions: [Mention]) -> Mention? {
  // The landing is only a part of their name in "the stairs to the landing were in the hall".
  var bare = copy phrases
  for mention in mentions {
    if mention.role is :target { bare[mention.at] = :word("there") }
  }

  copy mentions.last_where(each => each.role is not :target and has_the_stairs(bare, way, each))
}

pub data Stairway {
  links: List<Link>,      // All of the clause's, whether or not they're stairs.
  start: Flight? = none,  // Stairs that it puts in a room, without saying where they led.
}

// `unsaid` is the room that the clause is about without naming it, as in "…and had a staircase".
pub fn find_stairway(
  phrases: [Phrase],
  mentions: [Mention],
  focus: Focus,
  unsaid: Text?,
  facts: [Fact],
) -> Stairway {
  guessed = find_links(phrases, mentions, focus)
  way = phrases.find_where(phrase => phrase is :stairs(_, _))
    else return Stairway { links: guessed }
  :stairs(which, name) = phrases[way] else panic("the stairs were just found")
  slope = slope_in(phrases)
  stated = stated_start(phrases, way, mentions)?.room
    else if mentions.is_empty()
        and not phrases[..way].any(phrase => phrase.is_word("of {vocabulary.people}")) {
          unsaid
        } else {
          none
        }

  is_free = which is :the and guessed.all(link => link.from == focus.standpoint)
  from = stated
    else if is_free {
      start_of(name, slope else guessed.first()?.direction else :up, facts)
    } else {
      none
    }

  is_moved = from is not none and guessed.all(link => link.to != from)
  links = if is_moved {
    find_links(phrases, mentions, Focus { ..focus, standpoint: from })
  } else {
    guessed
  }

  is_finished = links.any(link => link.direction is some(:up | :down))
  Stairway {
    links,
    start: if is_finished { none } else { stated.map(room => Flight { name, from: room, slope }) },
  }
}
