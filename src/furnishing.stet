// Finds the things that a clause speaks of, and the room that each one was in.
import ./facts { Furnishing }
import ./lists { Listing }
import ./mentions { Mention, cue_before, is_house }
import ./naming { could_be, thing_of }
import ./nouns { Noun }
import ./phrases { Phrase }
import ./room_kinds
import ./things { kind_of }
import ./vocabulary { copulas, is_scenery, placing_verbs }

// A noun that isn't in the list of things is taken for one if the clause says that it was there.
fn is_thing(phrases: [Phrase], at: Size, noun: Noun, mentions: [Mention]) -> Bool {
  cue = if cue_before(phrases, at) is some(index) { phrases[index] } else { :word(",") }
  if cue.is_word("like than as of") and not (at >= 2 and phrases[at - 2].is_word("full")) {
    return false
  }

  if kind_of(noun.head()) is not none { return true }
  if is_scenery(noun.head()) or is_house(noun) or room_kinds.kind_of(noun.head()) is not none {
    return false
  }

  says_it_was_there = phrases.any(phrase => phrase.is_word("{placing_verbs} with there full"))
    or (mentions.any(mention => mention.role is :container)
      and phrases.any(phrase => phrase.is_word(copulas)))
  noun.is_countable()
    and says_it_was_there
    and cue.is_word("{placing_verbs} {copulas} , and with of also always")
}

// The room that the clause puts the thing in, if it names one.
fn stated_room(at: Size, mentions: [Mention]) -> Text? {
  before = mentions.last_where(
    each => each.at < at and each.role is :plain | :container | :target | :destination
  )
  after = mentions.first_where(each => each.at > at and each.role is :container)
  chosen = if before?.role == :container { before } else { after else before }
  (chosen else mentions.first_where(each => each.role is :plain | :anchor(_)))?.room
}

// The thing that "the wardrobe" means, looking first in the room that's being talked about.
pub fn known_thing(noun: Noun, known: [Furnishing], topic: Text?) -> read Furnishing? {
  known.last_where(each => each.room == topic and could_be(noun, each.thing))
    else known.last_where(each => could_be(noun, each.thing))
}

// `nearby` has the room of any remembered thing that each phrase is placed by. `is_about_topic`
// says that the clause tells what the room last spoken of had.
pub fn find_furnishings(
  phrases: [Phrase],
  mentions: [Mention],
  nearby: Map<Int, Text>,
  known: [Furnishing],
  topic: Text?,
  is_about_topic: Bool,
) -> List<Furnishing> {
  listing = Listing(phrases, mentions, is_about_topic)
  var found = List<(Size, Furnishing)>()
  for at, phrase in phrases {
    :noun(noun) = phrase else continue
    if mentions.any(mention => mention.at == at) { continue }
    stated = stated_room(at, listing.rooms_for(at)) else copy nearby.get(at)
    if noun.is_definite()
        and known_thing(noun, known, stated else topic) is some(same)
        and (stated is none or same.room == stated) {
      found.push((at, same))
    } else if is_thing(phrases, at, noun, mentions) and (stated else topic) is some(room) {
      found.push((at, Furnishing { room, thing: thing_of(noun) }))
    }
  }

  // A wall goes with the nearest thing, unless it's the wall that a door was in.
  for at, phrase in phrases {
    if phrase is :wall(side)
        and not phrases.any(each => each is :door(_))
        and found.find_min_by(((index, _)) => (index - at).abs()) is some(nearest) {
      found[nearest].1.thing.wall = side
    }
  }

  found.map(((_, furnishing)) => furnishing)
}
