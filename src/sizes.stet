// Finds the sizes in a clause, and whether each is a room's, the whole house's or neither's.
import ./english { is_among }
import ./facts { Fact }
import ./mentions { Focus, Mention, house_in, is_the_house, mention_at }
import ./phrases { Phrase, is_having, subject_of }
import ./vocabulary { size_word }

pub data Sizes { facts: List<Fact> = [], has_impossible_size: Bool = false }

// The position of the noun that a size plainly goes with, as in "a 6 by 4 rug" or "it had a rug, 6
// by 4".
fn sized_noun(phrases: [Phrase], at: Size) -> Size? {
  if phrases.get(at + 1) is some(:noun(_)) { return at + 1 }
  if phrases.get(at - 1) is some(:noun(_)) { return at - 1 }
  last = try phrases[..at].find_last_where(
    phrase => phrase is not :extent(_) and not phrase.is_word(", of")
  )
  verb = try phrases[..last].last_where(phrase => phrase.is_verb())
  if phrases[last] is :noun(_) and is_having(verb) { last } else { none }
}

// The room that a size belongs to, or none if it's the size of something else.
fn sized_room(phrases: [Phrase], at: Size, mentions: [Mention], focus: Focus) -> Text? {
  if sized_noun(phrases, at) is some(noun) { return mention_at(mentions, noun)?.room }
  subject = subject_of(phrases)
    else return if focus.it_means is :topic { focus.topic } else { none }
  nearest = mentions.last_where(
    mention => mention.at < at and mention.role is :plain | :target | :destination
  )
  is_predicate = nearest is some(mention)
    and phrases[mention.at..at].any(phrase => phrase.is_word(vocabulary.copulas))
  if nearest is none or is_predicate { mention_at(mentions, subject)?.room } else { nearest?.room }
}

pub fn find_room_sizes(phrases: [Phrase], mentions: [Mention], focus: Focus) -> Sizes {
  var sizes = Sizes {}
  for mention in mentions {
    :noun(noun) = phrases[mention.at] else continue
    for size in noun.modifiers().filter_map(size_word) {
      sizes.facts.push(:sized(mention.room, :described(size)))
    }
  }

  for at, phrase in phrases {
    if phrase is not :extent(_) | :impossible_size { continue }
    room = sized_room(phrases, at, mentions, focus) else continue
    if phrase is :extent(extent) {
      sizes.facts.push(:sized(room, extent))
    } else {
      sizes.has_impossible_size = true
    }
  }

  sizes
}

const boxy = "square rectangular oblong boxy box rectangle cube"

// As in "a square house" and "was a plain box", but not "had a square table".
fn is_boxy(phrases: [Phrase], at: Size) -> Bool {
  is_predicate =
    phrases.get(at - 1) is some(cue) and cue.is_word("{vocabulary.copulas} just like quite")
  phrases[at] is :noun(noun)
    and (is_the_house(phrases, at) or is_predicate)
    and noun.words.any(word => is_among(word, boxy))
}

// Whether a size is that of something else than the house, as in "the house had a garden, 90 by
// 50".
fn is_size_of_another(phrases: [Phrase], size: Size) -> Bool {
  is_predicate = phrases.get(size - 1) is some(verb) and verb.is_word(vocabulary.copulas)
  not is_predicate
    and sized_noun(phrases, size) is some(at)
    and not (is_the_house(phrases, at) or is_boxy(phrases, at))
}

// Reads "The house was thirty by forty feet", or "We lived in a square house".
pub fn find_outer_walls(phrases: [Phrase], focus: Focus) -> Sizes {
  is_subject = match subject_of(phrases) {
    some(at) if phrases[at] is :noun(_) => is_the_house(phrases, at)
    some(at) => phrases[at].is_word("it") and focus.it_means is :house
    none => focus.it_means is :house
  }

  is_introduced = house_in(phrases)?.article == :indefinite
  if not (is_subject or is_introduced) { return Sizes {} }

  var sizes = Sizes {}
  for at, phrase in phrases {
    match phrase {
      :extent(_) | :impossible_size if is_size_of_another(phrases, at) => {}
      :extent(size) if size is :measured(_, _) => sizes.facts.push(:outer_walls(size))
      :impossible_size => sizes.has_impossible_size = true
      :noun(_) if is_boxy(phrases, at) => sizes.facts.push(:outer_walls(none))
      else => {}
    }
  }

  sizes
}
