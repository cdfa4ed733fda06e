// Tells whether a clause says that a room had the stairs, and not just that it was near them.
import ./english { is_among }
import ./mentions { Mention, cue_before, is_compared }
import ./phrases { Phrase, is_having, is_joint }
import ./stair_ends { end_before }
import ./vocabulary

// Whether it's a person, a door or a thing, and not just a part of a room or a verb of the stairs'.
fn is_something_else(phrase: Phrase) -> Bool {
  match phrase {
    :noun(noun) => not is_among(noun.head(), "{vocabulary.fabric} {vocabulary.stair_verbs}")
      and not noun.last_word().ends_with("ly")
    :door(_) => true
    else => phrase.is_word(vocabulary.people)
  }
}

// Whether the clause says that this room had the stairs at `way`, or that they went from it.
pub fn has_the_stairs(phrases: [Phrase], way: Size, mention: Mention) -> Bool {
  (at, role) = (mention.at, mention.role)
  if at < way and role is not :anchor(_) | :bystander and cue_before(phrases, way) is some(cue) {
    is_listed = is_joint(phrases[cue]) or phrases[cue] is :place(some(:down))
    if is_having(phrases[cue]) or (is_listed and phrases[at..cue].any(is_having)) { return true }

    // "In the hall were a clock and a staircase"
    if is_listed and at == 1 and role is :container and phrases[2] is :word(_) { return true }
  }

  // "The hall was at the foot of the stairs"
  if role is :plain and phrases[at] is :noun(_) and end_before(phrases, way) == :down {
    return true
  }

  before = phrases[..at]
  if role is :container and at + 1 == way { return true }  // "The hall stairs"
  if is_compared(phrases, at) or phrases.get(at + 1) is some(:door(_) | :noun(_)) { return false }

  is_within = role is :container or before.last() == :word("on") or phrases[at].is_word("here")
  if is_within and at == way + 2 { return true }  // "The stairs in the hall"

  is_on_its_wall = role is :anchor(side)
    and (side?.is_level == true
      or before.last_items(2)
        .any(each => each is :end_of or each.is_word("from {vocabulary.within}")))
  is_subject = phrases.get(way + 1) is some(next) and next.is_verb()
  others = if at < way {
    before + phrases[at + 1..way]
  } else {
    copy before[(if is_subject { way } else { 0 })..]
  }

  (is_within or is_on_its_wall) and not others.any(is_something_else)
}
