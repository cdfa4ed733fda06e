// Reads a sentence, and returns the facts that it gives about the house.
part secret_reading

import unicode
import ./annexes { find_annex }
import ./claiming { find_claim, find_naming }
import ./doorways { Doorways, begins_with_verb, find_doorways, with_subject }
import ./facts { Fact, Furnishing, KnownRoom, Link, furnishings, known_rooms, links }
import ./furnishing { find_furnishings }
import ./hidden { Hidden }
import ./hidden_ways { find_hidden_way, unfinished_door }
import ./house { House }
import ./landmarks { find_landmarks, room_by, room_of_stairs }
import ./mentions { Focus, Mention, find_mentions, has_passage, mention_at }
import ./naming { has_own_words_of, is_vague, known_room, room_named_in }
import ./nouns { Noun, Words }
import ./owners { owner_in }
import ./phrases { Clause, Phrase, clauses, has_setting, has_verb, subject_of }
import ./room_kinds { kind_of }
import ./scene { Scene, stand_in }
import ./secrets { Secret }
import ./sizes { Sizes, find_outer_walls, find_room_sizes }
import ./stair_ends { find_stair_end }
import ./stairways { Stairway, find_stairway }
import ./talk { Statement, Talk }
import ./vocabulary
import ./walling { door_denials, walled_off }

pub data Reading {
  facts: List<Fact> = [],
  focus: Focus,  // For the next sentence.
  has_impossible_size: Bool = false,
}

type Reader {
  house: read House,
  inside: Secret?,  // The secret room that the writer is standing in.
  earlier: [Fact],  // From the sentences before this one.
  clauses: [Clause],
  rooms: List<KnownRoom>,
  talk: Talk,
  facts: List<Fact> = [],
  has_impossible_size: Bool = false,
  stairs_room: Text? = none,     // Where the last clause put things by the stairs.
  described: List<Secret> = [],  // Those that the sentence has spoken of, without claiming them.
  has_named_a_room: Bool = false,
}

fn Reader.add(edit self, take fact: Fact) { @facts.push_unique(fact) }

fn Reader.add_sizes(edit self, sizes: Sizes) {
  for fact in sizes.facts { @add(fact) }
  if sizes.has_impossible_size { @has_impossible_size = true }
}

fn Reader.add_rooms(edit self, mentions: [Mention]) {
  for mention in mentions {
    @add(:room(mention.room))
    if mention.is_named { @has_named_a_room = true }
  }
}

// A remark such as "It was cold" names no room, and gives none a thing, a size, a place or a door.
// It's read back in its room, but is no reason for the house to have that room.
fn Reader.loosen_remark(edit self) {
  is_remark = @facts.all(fact => fact is :room(_) or fact.rooms().is_empty())
  if @has_named_a_room or not is_remark { return }
  for edit fact in @facts {
    if fact is :room(room) { fact = :kept_with(room) }
  }
}

// "My mother's kitchen" is just called the kitchen, so its owner has to be a fact of its own.
fn Reader.read_owners(edit self, phrases: [Phrase], mentions: [Mention]) {
  for mention in mentions {
    if phrases[mention.at] is :noun(noun)
        and mention.is_named
        and not noun.owner.is_empty()
        and @rooms.first_where(room => room.name == mention.room) is some(room)
        and room.owner != owner_in(room.name) {
      @add(:owned(room.name, room.owner))
    }
  }
}

fn Reader.read_storey(edit self, phrases: [Phrase], mentions: [Mention], found: [Link]) {
  some(:storey(floor)) = phrases.first_where(phrase => phrase is :storey(_)) else return
  if found.any(link => link.direction is some(:up | :down)) { return }
  for mention in mentions {
    if mention.role is not :plain or kind_of(mention.room) == :loft { continue }
    @add(:on_floor(mention.room, if kind_of(mention.room) == :cellar { -1 } else { floor }))
  }
}

fn Reader.read_missing_doors(edit self, denied: [Phrase], stated: [Mention]) {
  if not denied.has(:missing_door) { return }
  joined = links(@earlier) + links(@facts)
  for denial in door_denials(denied) {
    var rooms = copy @rooms
    mentions = find_mentions(denial, edit rooms, @talk.focus)
    pairs = walled_off(denial, stated, mentions, @talk.focus, joined)
    if not pairs.is_empty() { @rooms = rooms }
    for (a, b) in pairs { @add(:no_door(a, b)) }
  }
}

// "We never went into the attic", or "never played in" it, still says that there was an attic.
fn Reader.read_unvisited_rooms(edit self, denied: [Phrase]) {
  var is_destination = false
  for at, phrase in denied {
    :noun(noun) = phrase else {
      is_destination = is_destination and phrase.is_word(", or nor")
      continue
    }

    is_behind_door = denied[..at] is [.., :door(_) | :missing_door, :word("to")]
    is_destination =
      is_destination or noun.is_unvisited or (noun.is_destination and not is_behind_door)
    if not is_destination or not noun.is_definite() or is_vague(noun, @rooms) { continue }
    count = @rooms.size
    mentions = find_mentions([phrase], edit @rooms, @talk.focus)
    @add_rooms(mentions)
    @read_owners([phrase], mentions)
    if @rooms.size > count { @add_sizes(find_room_sizes([phrase], mentions, @talk.focus)) }
  }
}

// "The hall cupboard" doesn't speak of the hall, if it's a room of its own.
fn Reader.with_whole_rooms(self, phrases: [Phrase]) -> List<Phrase> {
  var whole = List<Phrase>()
  for phrase in phrases {
    whole.push(phrase)
    if has_setting(whole.last_items(3))
        and phrase is :noun(noun)
        and known_room(noun, @rooms, none) is not none {
      whole.remove_range(whole.size - 3, whole.size - 1)
    }
  }

  whole
}

fn Reader.scene(self, furnished: [Furnishing]) -> Scene {
  Scene {
    secrets: @house.secrets,
    rooms: @rooms,
    furnished,
    focus: @talk.focus,
    inside: @inside,
    spoken_of: @talk.secret_spoken_of(),
  }
}

// The known rooms that the clause names, whether or not it denies something of them.
fn Reader.named_rooms(self, clause: Clause, is_any_noun: Bool) -> List<Text> {
  Set.of(
    clause.nouns.filter_map(noun => room_named_in(noun, @rooms, @talk.focus.topic, is_any_noun))
  ).keys()
}

// Whether a denial is about some other room than the one that it names, as in "it wasn't as big as
// the hall" or "…and had no door to the hall". "It was never warm in the hall" isn't.
fn Reader.is_about_another_room(
  self,
  stated: [Phrase],
  mentions: [Mention],
  denied: [Phrase],
) -> Bool {
  is_set_in_room = denied.any(phrase => phrase.is_word("in inside into on"))
    and not denied.any(phrase => phrase.is_word(vocabulary.comparing_words))
    and not has_passage(denied)
  has_room_as_subject = if subject_of(stated) is some(at) {
    mention_at(mentions, at) is not none
  } else {
    not @facts.is_empty()
  }

  has_room_as_subject and not is_set_in_room
}

// Whether the words before a "never" say nothing yet, as in "the fire was never lit".
fn is_only_a_subject(stated: [Phrase], mentions: [Mention]) -> Bool {
  if mentions.any(mention => mention.role is :destination | :bystander) { return false }
  verb = stated.find_where(phrase => phrase is :word(word) and vocabulary.is_verb(word))
    else min(1, stated.size)
  stated[verb..].all(phrase => phrase is :word(_) and not phrase.is_word("there here ,"))
}

// Returns the room of any stairs or remembered thing that each noun is placed by, and drops the
// mention of any "it" that's such a thing. A sentence that names a room has said where its things
// were.
fn Reader.rooms_nearby(
  self,
  index: Size,
  phrases: [Phrase],
  edit mentions: List<Mention>,
  furnished: [Furnishing],
  facts: [Fact],
) -> Map<Int, Text> {
  // "A rug that lay under the piano" is placed by the next clause.
  var whole = copy phrases
  if @clauses.get(index + 1) is some(next)
      and next.is_relative
      and phrases.last() is some(:noun(_))
      and next.phrases[0].is_word("{vocabulary.placing_verbs} {vocabulary.copulas}")
      and not next.phrases.any(phrase => phrase.is_word(vocabulary.negations)) {
    whole.append([:word("that")] + next.phrases)
  }

  var nearby = Map<Int, Text>()
  landmarks = find_landmarks(whole, furnished, @talk.focus, facts)
  first = landmarks.first() else {
    // "A cupboard under the stairs, where Mum kept a broom"
    goes_on = @clauses[index].is_relative or begins_with_verb(phrases)
    if goes_on and mentions.is_empty() and @stairs_room is some(room) {
      for at, phrase in phrases {
        if phrase is :noun(_) { nearby[at] = room }
      }
    }

    return nearby
  }

  // The landing only says which stairs are meant, in "on the stairs to the landing".
  is_by_stairs = whole[first.at] is :stairs(_, _)
  rooms = mentions.filter(each => each.at < first.at or not phrases[each.at].is_word("it"))
  if rooms.any(each => each.role is not :bystander and not (is_by_stairs and each.role is :target))
      or (@talk.focus.topic is some(topic)
        and @clauses.any(clause => @named_rooms(clause, is_any_noun: true).has(topic))) {
    return nearby
  }

  mentions = rooms
  for at, phrase in phrases {
    if phrase is :noun(_) and room_by(landmarks, whole, at) is some(room) { nearby[at] = room }
  }

  nearby
}

fn Reader.read_statement(
  edit self,
  phrases: [Phrase],
  mentions: [Mention],
  doorways: Doorways,
  stairway: Stairway,
  hidden_link: Link?,
  things: [Furnishing],
) {
  var found = copy stairway.links
  if hidden_link is some(link) { found.insert(0, link) }
  @add_rooms(mentions)
  for link in found { @add(:joined(link)) }
  if stairway.start is some(start) {
    @add(:stairs(start.from, start.name, start.slope, stairway.placing))
  }

  @read_owners(phrases, mentions)
  @add_sizes(find_room_sizes(phrases, mentions, @talk.focus))
  @read_storey(phrases, mentions, found)
  if mentions.is_empty() { @add_sizes(find_outer_walls(phrases, @talk.focus)) }
  for each in things { @add(:holds(each)) }

  way_to = stairway.room else doorways.room
  @talk.follow(Statement {
    phrases,
    mentions,
    links: found,
    things,
    way_to,
    standpoint: stairway.standpoint,
  })
}

// Whether the clause could list what the room last spoken of had, without a word for that room. It
// could in "there was a bed" and "…and had a bed", or if it's more of the last clause's list.
fn Reader.tells_of_topic(self, index: Size, unsaid: Text?) -> Bool {
  phrases = @clauses[index].phrases
  if @talk.focus.topic is none or phrases.any(phrase => phrase is :storey(_)) { return false }
  is_more = index > 0 and phrases[0] is :noun(_) and not has_verb(phrases)
  unsaid is not none or phrases.has(:word("there")) or is_more
}

fn Reader.read_clause(edit self, index: Size) {
  clause = @clauses[index]
  unsaid = @talk.begin_clause(clause)
  so_far = @earlier + @facts
  stair_end = find_stair_end(
    @with_whole_rooms(with_subject(clause, @talk.focus.last_way)),
    @rooms,
    @talk.focus,
    so_far,
  )
  all_phrases = stair_end.phrases
  if stair_end.room is some(room) { @talk.start_in(room) }

  // Nothing after a "no" or a "not" is taken to be there.
  denial =
    all_phrases.find_where(phrase => phrase.is_word(vocabulary.negations)) else all_phrases.size
  furnished = furnishings(so_far)
  hidden = match @matter_of(clause, all_phrases, all_phrases[..denial], so_far, furnished) {
    :secret_room(secret) => return @keep_with(secret, clause)
    :house(found) => found
  }

  if hidden is some(found) {
    is_new = found.secret is none and not furnished.has(found.furniture)
    if is_new or found.what is :known_door { @add(:holds(found.furniture)) }
    @talk.turn_to_furniture(found)
  }

  phrases = hidden?.rest else copy all_phrases[..denial]
  hidden_link = hidden?.link(@house.plan)
  doorways =
    find_doorways(phrases, find_mentions(phrases, edit @rooms, @talk.focus, furnished), so_far)
  var mentions = copy doorways.mentions
  nearby = @rooms_nearby(index, phrases, edit mentions, furnished, so_far)
  denied = all_phrases[denial..]
  has_named_a_room = mentions.any(
    mention => phrases[mention.at] is :noun(noun)
      and not is_vague(noun, @rooms)
      and mention.role is not :bystander
  )

  // But the sentence still belongs to any room that it names there.
  needs_a_room = not denied.is_empty() and not has_named_a_room
  is_about_another = @is_about_another_room(phrases, mentions, denied)
  @read_unvisited_rooms(denied)
  named = @named_rooms(clause, is_any_noun: needs_a_room)
  is_turning = needs_a_room and named.size == 1 and not is_about_another
  fact_count = @facts.size
  if not (is_turning and is_only_a_subject(phrases, mentions)) {
    is_about_topic = hidden_link is none and @tells_of_topic(index, unsaid)
    things =
      find_furnishings(phrases, mentions, nearby, furnished, @talk.focus.topic, is_about_topic)
    hidden_in = if hidden?.what == :climb { hidden?.furniture.room } else { none }
    var stairway =
      find_stairway(doorways.phrases, doorways.joinable, @talk.focus, unsaid, hidden_in, so_far)
    if hidden is some(found) { stairway.links.retain(link => not found.accounts_for(link)) }
    stairway.drop_needless(stair_end, mentions)
    @read_statement(phrases, mentions, doorways, stairway, hidden_link, things)
  }

  // What's by the stairs is read back there, even if it isn't known to be a thing.
  @stairs_room = if mentions.is_empty() { room_of_stairs(phrases, nearby) } else { none }
  if @stairs_room is some(room) { @add(:kept_with(room)) }

  @read_missing_doors(denied, mentions)
  for room in named {
    if not @facts.has(:room(room)) { @add(:kept_with(room)) }
  }

  next_topic: Text? = if is_turning {
    named[0]
  } else {
    @talk.room_turned_to(clause, phrases, mentions, @facts[fact_count..], @rooms)
  }

  if next_topic is some(room) { @talk.end_clause(clause, room) }
  @talk.note_way(unfinished_door(phrases, @scene(furnished)) else doorways.subject)
}

pub fn read_sentence(sentence: Str, house: House, focus: Focus, inside: Secret? = none) -> Reading {
  read_words(Words.of(sentence), house, focus, inside)
}

fn Reader.new(parts: [Clause], house: House, focus: Focus, inside: Secret?) -> Reader {
  Reader {
    house,
    inside,
    earlier: house.facts,
    clauses: parts,
    rooms: known_rooms(house.facts),
    talk: Talk(focus, house.secrets, inside),
  }
}

pub fn read_words(sentence: Words, house: House, focus: Focus, inside: Secret? = none) -> Reading {
  parts = clauses(sentence)
  var reader = Reader(parts, house, focus, inside)
  for index in 0..parts.size { reader.try_clause(index) }
  reader.loosen_remark()
  reader.finished()
}

// A line such as "Open fire." says nothing of the house. It's read back in the room last spoken of,
// and in any that it names.
pub fn read_stray_line(line: Str, house: House, focus: Focus, inside: Secret?) -> List<Fact> {
  claim every fact in result { fact is :kept_with(_) | :kept_behind(_, _) }

  parts = clauses(Words.of(line))
  reader = Reader(parts, house, focus, inside)
  var rooms = parts.flat_map(clause => reader.named_rooms(clause, is_any_noun: false))
  if reader.talk.focus.topic is some(room) and house.plan.rooms.has(room) { rooms.insert(0, room) }

  var facts = rooms.map(room => Fact.kept_with(room))
  if reader.talk.secret_spoken_of() is some(secret) { facts.push(secret.keeping()) }
  facts
}
