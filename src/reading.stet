// Reads a sentence, and returns the facts that it gives about the house.
part secret_reading

import unicode
import ./annexes { find_annex }
import ./claiming { find_claim, find_naming }
import ./doorways { Doorways, begins_with_verb, find_doorways, with_subject }
import ./facts { Fact, Furnishing, KnownRoom, Link, furnishings, known_rooms, links }
import ./furnishing { find_furnishings }
import ./hidden { Hidden }
import ./hidden_ways { find_hidden_way, unfinished_door }
import ./house { House }
import ./landmarks { find_landmarks, room_by, room_of_stairs }
import ./mentions { Focus, Mention, find_mentions, has_passage, house_in, is_compared, mention_at }
import ./naming { has_own_words_of, is_vague, known_room, room_named_in }
import ./nouns { Noun, Words }
import ./owners { is_possessive, owner_in }
import ./phrases { Clause, Phrase, clauses, has_setting, has_verb, subject_of }
import ./room_kinds { kind_of }
import ./scene { Scene, stand_in }
import ./secrets { Secret }
import ./sizes { Sizes, find_outer_walls, find_room_sizes }
import ./stair_ends { find_stair_end }
import ./stairways { Stairway, find_stairway }
import ./vocabulary
import ./walling { door_denials, walled_off }

pub data Reading {
  facts: List<Fact> = [],
  focus: Focus,  // For the next sentence.
  has_impossible_size: Bool = false,
}

type Reader {
  house: read House,
  inside: Secret?,  // The secret room that the writer is standing in.
  earlier: [Fact],  // From the sentences before this one.
  clauses: [Clause],
  rooms: List<KnownRoom>,
  reading: Reading,
  subject: Text? = none,         // The room that the last clause began with.
  last_noun_room: Text? = none,  // The room that the last clause ended with.
  stairs_room: Text? = none,     // Where the last clause put things by the stairs.
  secret: Secret? = none,        // The secret room that `stand_in` stands for.
  described: List<Secret> = [],  // Those that the sentence has spoken of, without claiming them.
  has_named_a_room: Bool = false,
}

fn Reader.add(edit self, take fact: Fact) { @reading.facts.push_unique(fact) }

fn Reader.add_sizes(edit self, sizes: Sizes) {
  for fact in sizes.facts { @add(fact) }
  if sizes.has_impossible_size { @reading.has_impossible_size = true }
}

fn Reader.add_rooms(edit self, mentions: [Mention]) {
  for mention in mentions {
    @add(:room(mention.room))
    if mention.is_named { @has_named_a_room = true }
  }
}

// A remark such as "It was cold" names no room, and gives none a thing, a size, a place or a door.
// It's read back in its room, but is no reason for the house to have that room.
fn Reader.loosen_remark(edit self) {
  is_remark = @reading.facts.all(fact => fact is :room(_) or fact.rooms().is_empty())
  if @has_named_a_room or not is_remark { return }
  for edit fact in @reading.facts {
    if fact is :room(room) { fact = :kept_with(room) }
  }
}

// "My mother's kitchen" is just called the kitchen, so its owner has to be a fact of its own.
fn Reader.read_owners(edit self, phrases: [Phrase], mentions: [Mention]) {
  for mention in mentions {
    if phrases[mention.at] is :noun(noun)
        and mention.is_named
        and not noun.owner.is_empty()
        and @rooms.first_where(room => room.name == mention.room) is some(room)
        and room.owner != owner_in(room.name) {
      @add(:owned(room.name, room.owner))
    }
  }
}

fn Reader.read_storey(edit self, phrases: [Phrase], mentions: [Mention], found: [Link]) {
  some(:storey(floor)) = phrases.first_where(phrase => phrase is :storey(_)) else return
  if found.any(link => link.direction is some(:up | :down)) { return }
  for mention in mentions {
    if mention.role is not :plain or kind_of(mention.room) == :loft { continue }
    @add(:on_floor(mention.room, if kind_of(mention.room) == :cellar { -1 } else { floor }))
  }
}

fn Reader.read_missing_doors(edit self, denied: [Phrase], stated: [Mention]) {
  if not denied.has(:missing_door) { return }
  joined = links(@earlier) + links(@reading.facts)
  for denial in door_denials(denied) {
    var rooms = copy @rooms
    mentions = find_mentions(denial, edit rooms, @reading.focus)
    pairs = walled_off(denial, stated, mentions, @reading.focus, joined)
    if not pairs.is_empty() { @rooms = rooms }
    for (a, b) in pairs { @add(:no_door(a, b)) }
  }
}

// "We never went into the attic", or "never played in" it, still says that there was an attic.
fn Reader.read_unvisited_rooms(edit self, denied: [Phrase]) {
  var is_destination = false
  for at, phrase in denied {
    :noun(noun) = phrase else {
      is_destination = is_destination and phrase.is_word(", or nor")
      continue
    }

    is_behind_door = denied[..at] is [.., :door(_) | :missing_door, :word("to")]
    is_destination =
      is_destination or noun.is_unvisited or (noun.is_destination and not is_behind_door)
    if not is_destination or not noun.is_definite() or is_vague(noun, @rooms) { continue }
    count = @rooms.size
    mentions = find_mentions([phrase], edit @rooms, @reading.focus)
    @add_rooms(mentions)
    @read_owners([phrase], mentions)
    if @rooms.size > count {
      @add_sizes(find_room_sizes([phrase], mentions, @reading.focus))
    }
  }
}

// "The hall cupboard" doesn't speak of the hall, if it's a room of its own.
fn Reader.with_whole_rooms(self, phrases: [Phrase]) -> List<Phrase> {
  var whole = List<Phrase>()
  for phrase in phrases {
    whole.push(phrase)
    if has_setting(whole.last_items(3))
        and phrase is :noun(noun)
        and known_room(noun, @rooms, none) is not none {
      whole.remove_range(whole.size - 3, whole.size - 1)
    }
  }

  whole
}

fn Reader.scene(self, furnished: [Furnishing]) -> Scene {
  Scene {
    secrets: @house.secrets,
    rooms: @rooms,
    furnished,
    focus: @reading.focus,
    inside: @inside,
    spoken_of: @secret_spoken_of(),
  }
}

// Sets the clause in the room of the furniture that it puts something behind.
fn Reader.turn_to_furniture(edit self, hidden: Hidden, furnished: [Furnishing]) {
  is_new = hidden.secret is none and not furnished.has(hidden.furniture)
  if is_new or hidden.what is :known_door { @add(:holds(hidden.furniture)) }
  match hidden.what {
    :room(_) if hidden.secret is not none => @leave_secret()
    :room(_) | :reached_room => @reading.focus.standpoint = hidden.furniture.room
    :door(_, _) | :climb => {
      // "It" keeps its meaning in "the door to it was behind the wardrobe".
      @reading.focus.standpoint = hidden.furniture.room
      if not hidden.rest.has(:word("it")) { @reading.focus.topic = hidden.furniture.room }
    }
    :known_door => {}
  }
}

fn Reader.move_focus(edit self, phrases: [Phrase], mentions: [Mention], found: [Link]) {
  edit focus = @reading.focus
  subject = subject_of(phrases)
  @subject = if subject is some(at) { mention_at(mentions, at)?.room } else { @subject }
  last_noun = phrases.find_last_where(phrase => phrase is :noun(_))
  @last_noun_room = if last_noun is some(at) { mention_at(mentions, at)?.room } else { none }

  if found.last() is some(link) {
    is_placed = mentions.any(mention => mention.role is :anchor(_)) and not link.has_door
    focus = Focus {
      topic: link.to,
      standpoint: if is_placed { link.to } else { link.from },
      last_link: link,
    }

    return
  }

  spoken_of = mentions.first_where(
    each => each.role is not :bystander
      and not (each.role is :container and is_compared(phrases, each.at))
  )
  if spoken_of is some(mention) {
    focus = Focus { ..Focus.on(mention.room), last_link: focus.last_link }
  }

  if subject is some(at) and phrases[at] is :noun(_) {
    focus.it_means = if @subject is none { :thing } else { :topic }
  }

  if mentions.is_empty() and house_in(phrases) is not none { focus.it_means = :house }
}

// The known rooms that the clause names, whether or not it denies something of them.
fn Reader.named_rooms(self, clause: Clause, is_any_noun: Bool) -> List<Text> {
  Set.of(
    clause.nouns.filter_map(noun => room_named_in(noun, @rooms, @reading.focus.topic, is_any_noun))
  ).keys()
}

// Whether a denial is about some other room than the one that it names, as in "it wasn't as big as
// the hall" or "…and had no door to the hall". "It was never warm in the hall" isn't.
fn Reader.is_about_another_room(
  self,
  stated: [Phrase],
  mentions: [Mention],
  denied: [Phrase],
) -> Bool {
  is_set_in_room = denied.any(phrase => phrase.is_word("in inside into on"))
    and not denied.any(phrase => phrase.is_word(vocabulary.comparing_words))
    and not has_passage(denied)
  has_room_as_subject = if subject_of(stated) is some(at) {
    mention_at(mentions, at) is not none
  } else {
    not @reading.facts.is_empty()
  }

  has_room_as_subject and not is_set_in_room
}

// Whether the words before a "never" say nothing yet, as in "the fire was never lit".
fn is_only_a_subject(stated: [Phrase], mentions: [Mention]) -> Bool {
  if mentions.any(mention => mention.role is :destination | :bystander) { return false }
  verb = stated.find_where(phrase => phrase is :word(word) and vocabulary.is_verb(word))
    else min(1, stated.size)
  stated[verb..].all(phrase => phrase is :word(_) and not phrase.is_word("there here ,"))
}

// Returns the room of any stairs or remembered thing that each noun is placed by, and drops the
// mention of any "it" that's such a thing. A sentence that names a room has said where its things
// were.
fn Reader.rooms_nearby(
  self,
  index: Size,
  phrases: [Phrase],
  edit mentions: List<Mention>,
  furnished: [Furnishing],
  facts: [Fact],
) -> Map<Int, Text> {
  // "A rug that lay under the piano" is placed by the next clause.
  var whole = copy phrases
  if @clauses.get(index + 1) is some(next)
      and next.is_relative
      and phrases.last() is some(:noun(_))
      and next.phrases[0].is_word("{vocabulary.placing_verbs} {vocabulary.copulas}")
      and not next.phrases.any(phrase => phrase.is_word(vocabulary.negations)) {
    whole.append([:word("that")] + next.phrases)
  }

  var nearby = Map<Int, Text>()
  landmarks = find_landmarks(whole, furnished, @reading.focus, facts)
  first = landmarks.first() else {
    // "A cupboard under the stairs, where Mum kept a broom"
    goes_on = @clauses[index].is_relative or begins_with_verb(phrases)
    if goes_on and mentions.is_empty() and @stairs_room is some(room) {
      for at, phrase in phrases {
        if phrase is :noun(_) { nearby[at] = room }
      }
    }

    return nearby
  }

  // The landing only says which stairs are meant, in "on the stairs to the landing".
  is_by_stairs = whole[first.at] is :stairs(_, _)
  rooms = mentions.filter(each => each.at < first.at or not phrases[each.at].is_word("it"))
  if rooms.any(each => each.role is not :bystander and not (is_by_stairs and each.role is :target))
      or (@reading.focus.topic is some(topic)
        and @clauses.any(clause => @named_rooms(clause, is_any_noun: true).has(topic))) {
    return nearby
  }

  mentions = rooms
  for at, phrase in phrases {
    if phrase is :noun(_) and room_by(landmarks, whole, at) is some(room) { nearby[at] = room }
  }

  nearby
}

fn Reader.read_statement(
  edit self,
  phrases: [Phrase],
  mentions: [Mention],
  doorways: Doorways,
  stairway: Stairway,
  hidden_link: Link?,
  things: [Furnishing],
) {
  standpoint = copy @reading.focus.standpoint
  var found = copy stairway.links
  if hidden_link is some(link) { found.insert(0, link) }
  @add_rooms(mentions)
  for link in found { @add(:joined(link)) }
  if stairway.start is some(start) {
    @add(:stairs(start.from, start.name, start.slope, stairway.placing))
  }

  @read_owners(phrases, mentions)
  @add_sizes(find_room_sizes(phrases, mentions, @reading.focus))
  @read_storey(phrases, mentions, found)
  if mentions.is_empty() { @add_sizes(find_outer_walls(phrases, @reading.focus)) }
  for each in things { @add(:holds(each)) }

  @move_focus(phrases, mentions, found)
  if phrases.any(phrase => phrase is :noun(_)) { @reading.focus.thing_room = things.first()?.room }

  // "It" means the room behind the door, but nobody has gone in unless it's the start of any links.
  if (stairway.room else doorways.room) is some(mention)
      and (found.is_empty() or mentions.last() == mention) {
    @reading.focus.topic = mention.room
    @reading.focus.it_means = :topic
    if found.is_empty() and mention.role is :target { @reading.focus.standpoint = standpoint }
  }

  @reading.focus.standpoint = stairway.standpoint else @reading.focus.standpoint
}

// The last room that someone goes to, unless the clause goes on to speak of another.
fn Reader.room_gone_to(self, clause: Clause, stated: [Phrase], mentions: [Mention]) -> Text? {
  for noun in reverse clause.nouns {
    mention = mentions.last_where(each => stated[each.at] is :noun(named) and named == noun)
    if noun.is_destination {
      room = mention?.room else room_named_in(noun, @rooms, @reading.focus.topic, false)
      if room is not none { return room }
    } else if mention?.role == :plain {
      return none
    }
  }

  none
}

// The room whose part the clause is about, as in "the den's walls were green" or "we painted the
// den's walls".
fn Reader.room_of_part(self, stated: [Phrase], mentions: [Mention]) -> Text? {
  subject = try subject_of(stated)
  for at, phrase in stated {
    :noun(noun) = phrase else continue
    is_part = noun.modifiers().any(is_possessive) and mention_at(mentions, at) is none
    if not is_part or not (at == subject or stated[subject].is_word(vocabulary.people)) { continue }
    if is_compared(stated, at) or (stated.get(at - 1) is some(cue) and cue.is_word("to from")) {
      continue
    }

    room = room_named_in(noun, @rooms, @reading.focus.topic, false) else continue
    if mentions.all(mention => mention.room == room or mention.role is :bystander) { return room }
  }

  none
}

fn Reader.turn_to(edit self, room: Str, clause: Clause) {
  is_last = clause.nouns.last() is some(noun) and room.ends_with(" {noun.last_word()}")
  @last_noun_room = if is_last { room } else { none }
  @subject = none
  @reading.focus = Focus { ..Focus.on(room), last_link: @reading.focus.last_link }
}

// Returns the room that the clause goes on about without naming it, if it does.
fn Reader.carry_on(edit self, clause: Clause) -> Text? {
  edit focus = @reading.focus
  if clause.is_relative {
    if focus.it_means is not :house {
      focus.it_means = if @last_noun_room is none { :thing } else { :topic }
    }

    focus.topic = @last_noun_room else focus.topic
    focus.standpoint = @last_noun_room else focus.standpoint
    if @last_noun_room is not none and focus.last_way is some(:stairs(_)) { focus.last_way = none }
    return @last_noun_room
  }

  if clause.phrases[0].is_word("there") { return @subject }
  if not begins_with_verb(clause.phrases) or @subject is none { return none }
  focus = Focus { ..Focus.on(@subject), last_link: focus.last_link }
  @subject
}

// Whether the clause could list what the room last spoken of had, without a word for that room. It
// could in "there was a bed" and "…and had a bed", or if it's more of the last clause's list.
fn Reader.tells_of_topic(self, index: Size, unsaid: Text?) -> Bool {
  phrases = @clauses[index].phrases
  if @reading.focus.topic is none or phrases.any(phrase => phrase is :storey(_)) { return false }
  is_more = index > 0 and phrases[0] is :noun(_) and not has_verb(phrases)
  unsaid is not none or phrases.has(:word("there")) or is_more
}

fn Reader.read_clause(edit self, index: Size) {
  clause = @clauses[index]
  unsaid = @carry_on(clause)
  so_far = @earlier + @reading.facts
  stair_end = find_stair_end(
    @with_whole_rooms(with_subject(clause, @reading.focus.last_way)),
    @rooms,
    @reading.focus,
    so_far,
  )
  all_phrases = stair_end.phrases
  if stair_end.room is not none { @reading.focus = Focus.on(stair_end.room) }

  // Nothing after a "no" or a "not" is taken to be there.
  denial =
    all_phrases.find_where(phrase => phrase.is_word(vocabulary.negations)) else all_phrases.size
  furnished = furnishings(so_far)
  hidden = match @matter_of(clause, all_phrases, all_phrases[..denial], so_far, furnished) {
    :secret_room(secret) => return @keep_with(secret, clause)
    :house(found) => found
  }

  if hidden is some(found) { @turn_to_furniture(found, furnished) }
  phrases = hidden?.rest else copy all_phrases[..denial]
  hidden_link = hidden?.link(@house.plan)
  doorways =
    find_doorways(phrases, find_mentions(phrases, edit @rooms, @reading.focus, furnished), so_far)
  var mentions = copy doorways.mentions
  nearby = @rooms_nearby(index, phrases, edit mentions, furnished, so_far)
  denied = all_phrases[denial..]
  has_named_a_room = mentions.any(
    mention => phrases[mention.at] is :noun(noun)
      and not is_vague(noun, @rooms)
      and mention.role is not :bystander
  )

  // But the sentence still belongs to any room that it names there.
  needs_a_room = not denied.is_empty() and not has_named_a_room
  is_about_another = @is_about_another_room(phrases, mentions, denied)
  @read_unvisited_rooms(denied)
  named = @named_rooms(clause, is_any_noun: needs_a_room)
  is_turning = needs_a_room and named.size == 1 and not is_about_another
  fact_count = @reading.facts.size
  if not (is_turning and is_only_a_subject(phrases, mentions)) {
    is_about_topic = hidden_link is none and @tells_of_topic(index, unsaid)
    things =
      find_furnishings(phrases, mentions, nearby, furnished, @reading.focus.topic, is_about_topic)
    hidden_in = if hidden?.what == :climb { hidden?.furniture.room } else { none }
    var stairway =
      find_stairway(doorways.phrases, doorways.joinable, @reading.focus, unsaid, hidden_in, so_far)
    if hidden is some(found) { stairway.links.retain(link => not found.accounts_for(link)) }
    stairway.drop_needless(stair_end, mentions)
    @read_statement(phrases, mentions, doorways, stairway, hidden_link, things)
  }

  // What's by the stairs is read back there, even if it isn't known to be a thing.
  @stairs_room = if mentions.is_empty() { room_of_stairs(phrases, nearby) } else { none }
  if @stairs_room is some(room) { @add(:kept_with(room)) }

  @read_missing_doors(denied, mentions)
  for room in named {
    if not @reading.facts.has(:room(room)) { @add(:kept_with(room)) }
  }

  // A clause that joins rooms or furnishes one has already said what "it" means.
  said = @reading.facts[fact_count..]
  next_topic: Text? = if is_turning {
    named[0]
  } else if not links(said).is_empty() {
    none
  } else {
    @room_gone_to(clause, phrases, mentions)
      else (if furnishings(said).is_empty() { @room_of_part(phrases, mentions) } else { none })
  }

  if next_topic is some(room) { @turn_to(room, clause) }
  @reading.focus.last_way = unfinished_door(phrases, @scene(furnished)) else doorways.subject
}

pub fn read_sentence(sentence: Str, house: House, focus: Focus, inside: Secret? = none) -> Reading {
  read_words(Words.of(sentence), house, focus, inside)
}

fn Reader.new(parts: [Clause], house: House, focus: Focus, inside: Secret?) -> Reader {
  var reader = Reader {
    house,
    inside,
    earlier: house.facts,
    clauses: parts,
    rooms: known_rooms(house.facts),
    reading: Reading { focus },
  }

  reader.resume_secret()
  reader
}

pub fn read_words(sentence: Words, house: House, focus: Focus, inside: Secret? = none) -> Reading {
  parts = clauses(sentence)
  var reader = Reader(parts, house, focus, inside)
  for index, clause in parts {
    reader.turn_from_secret(clause)
    before = copy reader.reading
    reader.read_clause(index)
    reader.take_back_if_secret(clause, before)
  }

  reader.loosen_remark()
  reader.finished()
}

// A line such as "Open fire." says nothing of the house. It's read back in the room last spoken of,
// and in any that it names.
pub fn read_stray_line(line: Str, house: House, focus: Focus, inside: Secret?) -> List<Fact> {
  claim every fact in result { fact is :kept_with(_) | :kept_behind(_, _) }

  parts = clauses(Words.of(line))
  reader = Reader(parts, house, focus, inside)
  var rooms = parts.flat_map(clause => reader.named_rooms(clause, is_any_noun: false))
  if reader.reading.focus.topic is some(room) and house.plan.rooms.has(room) {
    rooms.insert(0, room)
  }

  var facts = rooms.map(room => Fact.kept_with(room))
  if reader.secret_spoken_of() is some(secret) { facts.push(secret.keeping()) }
  facts
}
