// Reads a sentence, and returns the facts that it gives about the house.
part denial_reading, secret_reading, statement_reading

import unicode
import ./annexes { find_annex }
import ./claiming { find_claim, find_naming }
import ./doorways { Doorways, begins_with_verb, find_doorways, with_subject }
import ./facts { Fact, Furnishing, KnownRoom, Link, furnishings, known_rooms, links }
import ./furnishing { find_furnishings }
import ./hidden { Hidden }
import ./hidden_ways { find_hidden_way, unfinished_door }
import ./house { House }
import ./landmarks { find_landmarks, room_by, room_of_stairs }
import ./mentions { Focus, Mention, find_mentions, has_passage, mention_at }
import ./naming { has_own_words_of, is_vague, known_room, room_named_in }
import ./nouns { Noun, Words }
import ./owners { owner_in }
import ./phrases { Clause, Phrase, clauses, has_setting, has_verb, subject_of }
import ./room_kinds { kind_of }
import ./scene { Scene, stand_in }
import ./secrets { Secret }
import ./sizes { Sizes, find_outer_walls, find_room_sizes }
import ./stair_ends { StairEnd, find_stair_end }
import ./stairways { Stairway, find_stairway }
import ./talk { Statement, Talk }
import ./vocabulary
import ./walling { phrases_of_missing_doors, walled_off }

pub data Reading {
  facts: List<Fact> = [],
  focus: Focus,  // For the next sentence.
  has_impossible_size: Bool = false,
}

type Reader {
  house: read House,
  inside: Secret?,  // The secret room that the writer is standing in.
  earlier: [Fact],  // From the sentences before this one.
  clauses: [Clause],
  rooms: List<KnownRoom>,
  talk: Talk,
  facts: List<Fact> = [],
  has_impossible_size: Bool = false,
  stairs_room: Text? = none,     // Where the last clause put things by the stairs.
  described: List<Secret> = [],  // Those that the sentence has spoken of, without claiming them.
  has_named_a_room: Bool = false,
}

fn Reader.new(parts: [Clause], house: House, focus: Focus, inside: Secret?) -> Reader {
  Reader {
    house,
    inside,
    earlier: house.facts,
    clauses: parts,
    rooms: known_rooms(house.facts),
    talk: Talk(focus, house.secrets, inside),
  }
}

// A clause that's being read, and what was known of the house as it began.
data Draft {
  index: Size,
  clause: read Clause,
  unsaid: Text?,         // The room that it goes on about without naming it.
  stair_end: StairEnd,   // All of its phrases, with what they left unsaid.
  stated: List<Phrase>,  // Those before any "no" or "not", less the furniture of `hidden`.
  denied: List<Phrase>,  // Those from the "no" or "not" on.
  hidden: Hidden? = none,
  facts: List<Fact>,
  furnished: List<Furnishing>,
}

fn Reader.read_clause(edit self, index: Size) {
  // 1. Put back what the clause leaves unsaid, and cut it at any denial.
  var draft = @spell_out(index)

  // 2. Stop if it only describes a secret room. Otherwise take out any "behind the wardrobe".
  match @matter_of(draft) {
    :secret_room(secret) => return @keep_with(secret, draft.clause)
    :house(some(hidden)) => @go_behind(edit draft, hidden)
    :house(none) => {}
  }

  // 3. Find its rooms.
  places = @find_places(draft)
  named = @read_named_rooms(draft, places.mentions)

  // 4. Read what it states.
  fact_count = @facts.size
  if named.by_denial is none or not is_only_a_subject(draft.stated, places.mentions) {
    @read_statement(draft, places)
  }

  @keep_by_stairs(draft, places)

  // 5. Read what it denies. The sentence still belongs to any room that it names.
  @read_missing_doors(draft.denied, places.mentions)
  for room in named.all {
    if not @facts.has(:room(room)) { @add(:kept_with(room)) }
  }

  // 6. Leave the talk where the next clause picks it up.
  turned_to = named.by_denial else @talk.room_turned_to(
    draft.clause,
    draft.stated,
    places.mentions,
    @facts[fact_count..],
    @rooms,
  )
  if turned_to is some(room) { @talk.end_clause(draft.clause, room) }
  @talk.note_way(
    unfinished_door(draft.stated, @scene(draft.furnished)) else places.doorways.subject
  )
}

fn Reader.spell_out(edit self, index: Size) -> Draft {
  clause = @clauses[index]
  unsaid = @talk.begin_clause(clause)
  facts = @earlier + @facts
  whole = @with_whole_rooms(with_subject(clause, @talk.focus.last_way))
  stair_end = find_stair_end(whole, @rooms, @talk.focus, facts)
  if stair_end.room is some(room) { @talk.start_in(room) }

  phrases = stair_end.phrases
  denial = phrases.find_where(phrase => phrase.is_word(vocabulary.negations)) else phrases.size
  (stated, denied) = (copy phrases[..denial], copy phrases[denial..])
  furnished = furnishings(facts)
  Draft { index, clause, unsaid, stair_end, stated, denied, facts, furnished }
}

// "The hall cupboard" doesn't speak of the hall, if it's a room of its own.
fn Reader.with_whole_rooms(self, phrases: [Phrase]) -> List<Phrase> {
  var whole = List<Phrase>()
  for phrase in phrases {
    whole.push(phrase)
    if has_setting(whole.last_items(3))
        and phrase is :noun(noun)
        and known_room(noun, @rooms, none) is not none {
      whole.remove_range(whole.size - 3, whole.size - 1)
    }
  }

  whole
}

// Sets the clause in the room of the furniture that it puts something behind.
fn Reader.go_behind(edit self, edit draft: Draft, hidden: Hidden) {
  is_new = hidden.secret is none and not draft.furnished.has(hidden.furniture)
  if is_new or hidden.what is :known_door { @add(:holds(hidden.furniture)) }
  @talk.turn_to_furniture(hidden)
  draft.stated = hidden.rest
  draft.hidden = hidden
}

// The known rooms that the clause names, whether or not it denies something of them.
fn Reader.named_rooms(self, clause: Clause, is_any_noun: Bool) -> List<Text> {
  Set.of(
    clause.nouns.filter_map(noun => room_named_in(noun, @rooms, @talk.focus.topic, is_any_noun))
  ).keys()
}

fn Reader.scene(self, furnished: [Furnishing]) -> Scene {
  Scene {
    secrets: @house.secrets,
    rooms: @rooms,
    furnished,
    focus: @talk.focus,
    inside: @inside,
    spoken_of: @talk.secret_spoken_of(),
  }
}

fn Reader.add(edit self, take fact: Fact) { @facts.push_unique(fact) }

fn Reader.add_sizes(edit self, sizes: Sizes) {
  for fact in sizes.facts { @add(fact) }
  if sizes.has_impossible_size { @has_impossible_size = true }
}

fn Reader.add_rooms(edit self, mentions: [Mention]) {
  for mention in mentions {
    @add(:room(mention.room))
    if mention.is_named { @has_named_a_room = true }
  }
}

// A remark such as "It was cold" names no room, and gives none a thing, a size, a place or a door.
// It's read back in its room, but is no reason for the house to have that room.
fn Reader.loosen_remark(edit self) {
  is_remark = @facts.all(fact => fact is :room(_) or fact.rooms().is_empty())
  if @has_named_a_room or not is_remark { return }
  for edit fact in @facts {
    if fact is :room(room) { fact = :kept_with(room) }
  }
}

pub fn read_sentence(sentence: Str, house: House, focus: Focus, inside: Secret? = none) -> Reading {
  read_words(Words.of(sentence), house, focus, inside)
}

pub fn read_words(sentence: Words, house: House, focus: Focus, inside: Secret? = none) -> Reading {
  parts = clauses(sentence)
  var reader = Reader(parts, house, focus, inside)
  for index in 0..parts.size { reader.try_clause(index) }
  reader.loosen_remark()
  reader.finished()
}

// A line such as "Open fire." says nothing of the house. It's read back in the room last spoken of,
// and in any that it names.
pub fn read_stray_line(line: Str, house: House, focus: Focus, inside: Secret?) -> List<Fact> {
  claim every fact in result { fact is :kept_with(_) | :kept_behind(_) }

  parts = clauses(Words.of(line))
  reader = Reader(parts, house, focus, inside)
  var rooms = parts.flat_map(clause => reader.named_rooms(clause, is_any_noun: false))
  if reader.talk.focus.topic is some(room) and house.plan.rooms.has(room) { rooms.insert(0, room) }

  var facts = rooms.map(room => Fact.kept_with(room))
  if reader.talk.secret_spoken_of() is some(secret) { facts.push(secret.keeping()) }
  facts
}
