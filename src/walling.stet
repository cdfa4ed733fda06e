// Works out which rooms a clause says had no door between them.
import ./english { is_among }
import ./facts { Link }
import ./mentions { Focus, Mention, cue_before }
import ./phrases { Phrase }
import ./vocabulary

// The phrases that go with each missing door, from its "no" until another door comes up.
pub fn phrases_of_missing_doors(phrases: [Phrase]) -> List<List<Phrase>> {
  var found = List<List<Phrase>>()
  for at, phrase in phrases {
    if phrase is not :missing_door { continue }
    start = phrases[..at].find_last_where(each => each.is_word(vocabulary.negations)) else continue
    var end = at + 1
    while end < phrases.size
        and (phrases[end] is not :door(_) | :missing_door or phrases[end - 1].is_word("or")) {
      end += 1
    }

    found.push(copy phrases[start..end])
  }

  found
}

// Whether the door would have led to something that isn't a room, such as a garden or a cupboard.
fn leads_elsewhere(denial: [Phrase], mentions: [Mention]) -> Bool {
  for at, phrase in denial {
    if phrase.is_word(",") and mentions.any(mention => mention.at < at) { break }
    if phrase is :noun(noun)
        and noun.article is not :absent
        and not is_among(noun.head(), "room {vocabulary.fabric}")
        and not mentions.any(mention => mention.at == at)
        and cue_before(denial, at) is some(cue)
        and (denial[cue] is :place(_)
          or denial[cue].is_word("to into onto on from")
          or (denial[cue].is_word("and") and mentions.any(each => each.role is :anchor(_)))) {
      return true
    }
  }

  false
}

// The rooms that the writer has put against a wall that the denial names.
fn rooms_beyond_wall(denial: [Phrase], room: Str, links: [Link]) -> List<Text> {
  some(:wall(side)) = denial.first_where(phrase => phrase is :wall(_)) else return []
  links.filter(link => link.from == room and link.direction == side).map(link => link.to)
    + links
      .filter(link => link.to == room and link.direction == side.opposite)
      .map(link => link.from)
}

// The first room and any that are listed with it, as in "to the hall or the den".
fn listed_rooms(denial: [Phrase], mentions: [Mention]) -> List<Text> {
  listed = mentions.filter(mention => {
    mention.at == mentions[0].at
      or denial[..mention.at].last_items(2).any(phrase => phrase.is_word("or nor and"))
      or (mention.role is :target and denial[mention.at - 1].is_word(","))
  })

  listed.map(mention => mention.room)
}

// Reads "no door between the hall and the den", "no door to the den" or "no door between them".
// `stated` has the rooms that the clause names before the denial, and `mentions` those within it.
pub fn walled_off(
  denial: [Phrase],
  stated: [Mention],
  mentions: [Mention],
  focus: Focus,
  links: [Link],
) -> List<(Text, Text)> {
  is_list =
    mentions is [first, second, ..] and first.role is :target and second.role is :target | :plain
  if mentions is [a, b, ..] and not is_list {
    return if leads_elsewhere(denial[..b.at], mentions) { [] } else { [(a.room, b.room)] }
  }

  if leads_elsewhere(denial, mentions) { return [] }
  if mentions is [only] and only.role is :container {
    return rooms_beyond_wall(denial, only.room, links).map(room => (room, only.room))
  }

  // "From the hall there was no door to the den" doesn't make the hall the topic.
  here = if stated is [only] and only.at == 1 and only.role is :bystander {
    only.room
  } else {
    focus.topic
  }

  others = listed_rooms(denial, mentions).filter(room => room != here)
  if here is some(from) and not others.is_empty() { return others.map(room => (from, room)) }

  is_between_them =
    denial.has(:place(none)) or (denial.has(:word("to")) and denial.has(:word("them")))
  if mentions.is_empty() and not is_between_them { return [] }
  named = (if stated.size == 2 and mentions.is_empty() { stated } else { mentions }).map(
    mention => mention.room
  )
  if focus.last_link is some(link) and named.all(room => room == link.from or room == link.to) {
    return [(link.from, link.to)]
  }

  if named is [a, b] and a != b { [(a, b)] } else { [] }
}
