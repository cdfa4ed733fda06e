// Tells which of a clause's rooms only come in a list of what another had, as the closet does in
// "my bedroom had a closet, a bed and a desk".
import ./english { is_among }
import ./mentions { Mention, cue_before }
import ./phrases { Phrase, has_verb, is_having, is_joint, is_way }
import ./vocabulary { copulas }

// The position of the list's first item, if it's a list of what some room had.
fn list_start(phrases: [Phrase], mentions: [Mention], is_about_topic: Bool) -> Size? {
  if is_about_topic and not has_verb(phrases) { return 0 }
  for at, phrase in phrases {
    if not is_having(phrase) and not phrase.is_word(copulas) { continue }
    before = mentions.filter(each => each.at < at)
    is_within =
      before.any(each => each.role is :container or phrases.get(each.at - 1) == :word("on"))
    has_a_room = if is_having(phrase) {
      before.any(each => each.role is not :anchor(_) | :bystander) or (is_about_topic and at == 0)
    } else {
      is_within or (is_about_topic and before.is_empty() and phrases[..at].has(:word("there")))
    }

    if has_a_room { return at + 1 }
  }

  none
}

// Whether the room is an item of the list, or is only where one item was or led.
fn is_listed(phrases: [Phrase], start: Size, room: Mention) -> Bool {
  if room.at < start { return false }
  cue = cue_before(phrases, room.at) else return true
  match room.role {
    :plain => not phrases[cue].is_word("by near on at against")
    :target => true
    :container =>
      is_having(phrases.get(start - 1) else :word(",")) and phrases.get(cue - 1) is some(:noun(_))
    else => false
  }
}

// Whether the list has gone on from the room at `room` by the thing at `thing`. It never does after
// "a closet with", and it hasn't by the hats in "a closet full of coats and hats".
fn has_gone_on(phrases: [Phrase], room: Size, thing: Size) -> Bool {
  var follows_bare_noun = false
  for at in room + 1..=thing {
    phrase = phrases[at]
    is_holding = phrase is :noun(verb) and is_among(verb.last_word(), "containing holding")
    if is_having(phrase) or is_holding { return false }
    is_item = at == thing
      or is_way(phrase)
      or (phrase is :noun(noun) and (noun.is_countable() or noun.is_definite()))
    if not is_item { continue }
    is_bare = phrase is :noun(noun) and noun.article is :absent and not noun.is_definite()
    is_next = cue_before(phrases, at) is some(cue) and is_joint(phrases[cue])
    if is_next and not (is_bare and follows_bare_noun) { return true }
    follows_bare_noun = is_bare
  }

  false
}

// A clause's rooms, and those of them that come in a list.
pub type Listing { phrases: [Phrase], mentions: [Mention], listed: List<Mention> }

// `is_about_topic` says that the room last spoken of had what's listed, unless the clause names
// one.
pub fn Listing.new(phrases: [Phrase], mentions: [Mention], is_about_topic: Bool) -> Listing {
  start = list_start(phrases, mentions, is_about_topic)
  listed = mentions.filter(each => start is some(first) and is_listed(phrases, first, each))
  Listing { phrases, mentions, listed }
}

fn Listing.is_apart(self, room: Mention, thing: Size) -> Bool {
  if room.role is :container and not room.is_named { return true }  // "With a mirror in it"
  if room.at < thing { return has_gone_on(@phrases, room.at, thing) }
  room.role is not :container or @phrases[thing..room.at].any(is_joint)
}

// The rooms that the thing at `at` could be in. Those in other items of its list are left out, and
// so are any that they were next to.
pub fn Listing.rooms_for(self, at: Size) -> List<Mention> {
  apart = @listed.filter(room => @is_apart(room, at))
  @mentions.filter(
    each => not apart.has(each) and (apart.is_empty() or each.role is not :anchor(_))
  )
}
