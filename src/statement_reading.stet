// Reads what a clause states: its rooms, their links, owners, sizes and floors, and its things.
part of reading

// The rooms that a clause's statement mentions, and those that its things are placed in.
data Places {
  doorways: Doorways,
  mentions: List<Mention>,
  nearby: Map<Int, Text>,  // The room of any landmark, by the position of the noun that's by it.
}

// Returns the room of any stairs or remembered thing that each noun is placed by, and drops the
// mention of any "it" that's such a thing. A sentence that names a room has said where its things
// were.
fn Reader.rooms_nearby(self, draft: Draft, edit mentions: List<Mention>) -> Map<Int, Text> {
  phrases = draft.stated

  // "A rug that lay under the piano" is placed by the next clause.
  var whole = copy phrases
  if @clauses.get(draft.index + 1) is some(next)
      and next.is_relative
      and phrases.last() is some(:noun(_))
      and next.phrases[0].is_word("{vocabulary.placing_verbs} {vocabulary.copulas}")
      and not next.phrases.any(phrase => phrase.is_word(vocabulary.negations)) {
    whole.append([:word("that")] + next.phrases)
  }

  var nearby = Map<Int, Text>()
  landmarks = find_landmarks(whole, draft.furnished, @talk.focus, draft.facts)
  first = landmarks.first() else {
    // "A cupboard under the stairs, where Mum kept a broom"
    goes_on = draft.clause.is_relative or begins_with_verb(phrases)
    if goes_on and mentions.is_empty() and @stairs_room is some(room) {
      for at, phrase in phrases {
        if phrase is :noun(_) { nearby[at] = room }
      }
    }

    return nearby
  }

  // The landing only says which stairs are meant, in "on the stairs to the landing".
  is_by_stairs = whole[first.at] is :stairs(_, _)
  rooms = mentions.filter(each => each.at < first.at or not phrases[each.at].is_word("it"))
  if rooms.any(each => each.role is not :bystander and not (is_by_stairs and each.role is :target))
      or (@talk.focus.topic is some(topic)
        and @clauses.any(clause => @named_rooms(clause, is_any_noun: true).has(topic))) {
    return nearby
  }

  mentions = rooms
  for at, phrase in phrases {
    if phrase is :noun(_) and room_by(landmarks, whole, at) is some(room) { nearby[at] = room }
  }

  nearby
}

fn Reader.find_places(edit self, draft: Draft) -> Places {
  all = find_mentions(draft.stated, edit @rooms, @talk.focus, draft.furnished)
  doorways = find_doorways(draft.stated, all, draft.facts)
  var mentions = copy doorways.mentions
  nearby = @rooms_nearby(draft, edit mentions)
  Places { doorways, mentions, nearby }
}

// The clause's stairs, and all of its links but for one to a room behind furniture.
fn Reader.stairway_in(self, draft: Draft, places: Places) -> Stairway {
  (doorways, hidden) = (places.doorways, draft.hidden)
  hidden_in = if hidden?.what == :climb { hidden?.furniture.room } else { none }
  var stairway = find_stairway(
    doorways.phrases, doorways.joinable, @talk.focus, draft.unsaid, hidden_in, draft.facts,
  )
  if hidden is some(found) { stairway.links.retain(link => not found.accounts_for(link)) }
  stairway.drop_needless(draft.stair_end, places.mentions)
  stairway
}

// Whether the clause could list what the room last spoken of had, without a word for that room. It
// could in "there was a bed" and "…and had a bed", or if it's more of the last clause's list.
fn Reader.tells_of_topic(self, draft: Draft) -> Bool {
  phrases = draft.clause.phrases
  if @talk.focus.topic is none or phrases.any(phrase => phrase is :storey(_)) { return false }
  is_more = draft.index > 0 and phrases[0] is :noun(_) and not has_verb(phrases)
  draft.unsaid is not none or phrases.has(:word("there")) or is_more
}

// "My mother's kitchen" is just called the kitchen, so its owner has to be a fact of its own.
fn Reader.read_owners(edit self, phrases: [Phrase], mentions: [Mention]) {
  for mention in mentions {
    if phrases[mention.at] is :noun(noun)
        and mention.is_named
        and not noun.owner.is_empty()
        and @rooms.first_where(room => room.name == mention.room) is some(room)
        and room.owner != owner_in(room.name) {
      @add(:owned(room.name, room.owner))
    }
  }
}

fn Reader.read_storey(edit self, phrases: [Phrase], mentions: [Mention], found: [Link]) {
  some(:storey(floor)) = phrases.first_where(phrase => phrase is :storey(_)) else return
  if found.any(link => link.direction is some(:up | :down)) { return }
  for mention in mentions {
    if mention.role is not :plain or kind_of(mention.room) == :loft { continue }
    @add(:on_floor(mention.room, if kind_of(mention.room) == :cellar { -1 } else { floor }))
  }
}

fn Reader.read_statement(edit self, draft: Draft, places: Places) {
  (phrases, mentions) = (draft.stated, places.mentions)
  stairway = @stairway_in(draft, places)
  hidden_link = draft.hidden?.link(@house.plan)
  var found = copy stairway.links
  if hidden_link is some(link) { found.insert(0, link) }
  is_about_topic = hidden_link is none and @tells_of_topic(draft)
  things = find_furnishings(
    phrases, mentions, places.nearby, draft.furnished, @talk.focus.topic, is_about_topic,
  )

  @add_rooms(mentions)
  for link in found { @add(:joined(link)) }
  if stairway.start is some(start) {
    @add(:stairs(start.from, start.name, start.slope, stairway.placing))
  }

  @read_owners(phrases, mentions)
  @add_sizes(find_room_sizes(phrases, mentions, @talk.focus))
  @read_storey(phrases, mentions, found)
  if mentions.is_empty() { @add_sizes(find_outer_walls(phrases, @talk.focus)) }
  for each in things { @add(:holds(each)) }

  way_to = stairway.room else places.doorways.room
  @talk.follow(Statement {
    phrases,
    mentions,
    links: found,
    things,
    way_to,
    standpoint: stairway.standpoint,
  })
}

// What's by the stairs is read back there, even if it isn't known to be a thing.
fn Reader.keep_by_stairs(edit self, draft: Draft, places: Places) {
  @stairs_room = if places.mentions.is_empty() {
    room_of_stairs(draft.stated, places.nearby)
  } else {
    none
  }

  if @stairs_room is some(room) { @add(:kept_with(room)) }
}
