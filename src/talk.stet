// Follows the talk through a sentence, and so decides what "it" means next. Each clause may move
// the talk at four points, and a later move wins over an earlier one:
// 1. `begin_clause`, as the clause picks up from the one before.
// 2. `start_in` and `turn_to_furniture`, as it's set by the stairs or behind some furniture.
// 3. `follow`, by what it states.
// 4. `end_clause`, by a room that it turns to without stating anything of it.
// A clause that only describes a secret room has `dwell_in` in place of the last two. One that
// leaves a secret room for another room before it says "it" has `start_in` ahead of them all.
import ./doorways { begins_with_verb }
import ./facts { Fact, Furnishing, KnownRoom, Link, furnishings, links }
import ./hidden { Hidden }
import ./mentions { Focus, LastWay, Mention, Referent, house_in, is_compared, mention_at }
import ./naming { room_named_in }
import ./owners { is_possessive }
import ./phrases { Clause, Phrase, subject_of }
import ./plan { Plan }
import ./scene { stand_in }
import ./secrets { Secret }
import ./vocabulary

pub type Talk {
  pub readonly focus: Focus,
  pub readonly secret: Secret? = none,  // The secret room that `stand_in` stands for.
  subject: Text? = none,                // The room that the last clause began with.
  last_noun_room: Text? = none,         // The room that the last clause ended with.
}

// Goes on from the last sentence, and with any secret room that it left off in. The house may have
// changed since, so that's the one behind the same furniture, or else the one that the writer is
// in.
pub fn Talk.new(focus: Focus, secrets: [Secret], inside: Secret?) -> Talk {
  last = focus.secret else return Talk { focus }
  secret = copy secrets.first_where(each => each.has_same_cover(last))
    else inside
    else return Talk { focus: Focus { ..focus, secret: none } }
  it_means: Referent = if focus.it_means is :house { :house } else { :topic }
  Talk { focus: Focus { ..Focus.on(stand_in), it_means }, secret }
}

pub fn Talk.secret_spoken_of(self) -> Secret? {
  if @focus.topic == stand_in { @secret } else { none }
}

// Puts the room outside the secret one wherever the focus has `stand_in`.
fn Talk.leave_secret(edit self) {
  if @focus.topic == stand_in { @focus.topic = @secret?.entrance.room }
  if @focus.standpoint == stand_in { @focus.standpoint = @secret?.entrance.room }
}

fn Talk.turn_to(edit self, room: Str) {
  @focus = Focus { ..Focus.on(room), last_link: @focus.last_link }
}

// Returns the room that the clause goes on about without naming it, if it does.
pub fn Talk.begin_clause(edit self, clause: Clause) -> Text? {
  if clause.is_relative {
    if @focus.it_means is not :house {
      @focus.it_means = if @last_noun_room is none { :thing } else { :topic }
    }

    room = copy @last_noun_room else return none
    @focus.topic = room
    @focus.standpoint = room
    if @focus.last_way is some(:stairs(_)) { @focus.last_way = none }
    return room
  }

  if clause.phrases[0].is_word("there") { return @subject }
  if not begins_with_verb(clause.phrases) { return none }
  room = copy @subject else return none
  @turn_to(room)
  room
}

// Starts afresh in this room, with nothing else in mind.
pub fn Talk.start_in(edit self, room: Str) { @focus = Focus.on(room) }

// A room that's behind furniture is reckoned from that furniture's room.
pub fn Talk.turn_to_furniture(edit self, hidden: Hidden) {
  match hidden.what {
    :room(_) if hidden.secret is not none => @leave_secret()
    :room(_) | :reached_room => @focus.standpoint = hidden.furniture.room
    :door(_, _) | :climb => {
      // "It" keeps its meaning in "the door to it was behind the wardrobe".
      @focus.standpoint = hidden.furniture.room
      if not hidden.rest.has(:word("it")) { @focus.topic = hidden.furniture.room }
    }
    :known_door => {}
  }
}

// What a clause states, as far as that moves the talk.
pub data Statement {
  phrases: [Phrase],
  mentions: [Mention],
  links: [Link],
  things: [Furnishing],
  way_to: Mention?,   // The last room whose known door or stairs it speaks of.
  standpoint: Text?,  // Where its stairs have directions reckoned from.
}

// The room beyond a known door or stairs, unless the clause goes on to join others.
fn Statement.room_beyond(self) -> Mention? {
  if @links.is_empty() or @mentions.last() == @way_to { @way_to } else { none }
}

// The first room that isn't only compared, or mentioned in passing.
fn Statement.first_room(self) -> Text? {
  @mentions.first_where(
    each => each.role is not :bystander
      and not (each.role is :container and is_compared(@phrases, each.at))
  )?.room
}

// Returns none if the talk doesn't move to a room, and likewise below.
fn Statement.next_topic(self) -> Text? {
  @room_beyond()?.room else @links.last()?.to else @first_room()
}

fn Statement.next_standpoint(self) -> Text? {
  if @standpoint is some(room) { return room }
  if @links.last() is some(link) {
    is_placed = @mentions.any(mention => mention.role is :anchor(_)) and not link.has_door
    return if is_placed { link.to } else { link.from }
  }

  // "It" means the room behind the door, but nobody has gone in.
  if @way_to?.role == :target { none } else { @first_room() }
}

fn Statement.next_referent(self) -> Referent? {
  if @way_to is not none or not @links.is_empty() { return :topic }
  if @mentions.is_empty() and house_in(@phrases) is not none { return :house }
  if subject_of(@phrases) is some(at) and @phrases[at] is :noun(_) {
    return if mention_at(@mentions, at) is none { :thing } else { :topic }
  }

  if @first_room() is none { none } else { :topic }
}

pub fn Talk.follow(edit self, statement: Statement) {
  Statement { phrases, mentions, .. } = statement
  if subject_of(phrases) is some(at) { @subject = mention_at(mentions, at)?.room }
  last_noun = phrases.find_last_where(phrase => phrase is :noun(_))
  @last_noun_room = if last_noun is some(at) { mention_at(mentions, at)?.room } else { none }

  edit focus = @focus
  focus.topic = statement.next_topic() else focus.topic
  focus.standpoint = statement.next_standpoint() else focus.standpoint
  focus.it_means = statement.next_referent() else focus.it_means
  focus.last_link = copy statement.links.last() else focus.last_link
  if last_noun is not none {
    focus.thing_room = statement.things.first()?.room
  } else if not statement.links.is_empty() or statement.first_room() is not none {
    focus.thing_room = none
  }
}

// The last room that someone goes to, unless the clause goes on to speak of another.
fn Talk.room_gone_to(
  self,
  clause: Clause,
  stated: [Phrase],
  mentions: [Mention],
  rooms: [KnownRoom],
) -> Text? {
  for noun in reverse clause.nouns {
    mention = mentions.last_where(each => stated[each.at] is :noun(named) and named == noun)
    if noun.is_destination {
      room = mention?.room else room_named_in(noun, rooms, @focus.topic, false)
      if room is not none { return room }
    } else if mention?.role == :plain {
      return none
    }
  }

  none
}

// The room whose part the clause is about, as in "the den's walls were green" or "we painted the
// den's walls".
fn Talk.room_of_part(self, stated: [Phrase], mentions: [Mention], rooms: [KnownRoom]) -> Text? {
  subject = try subject_of(stated)
  for at, phrase in stated {
    :noun(noun) = phrase else continue
    is_part = noun.modifiers().any(is_possessive) and mention_at(mentions, at) is none
    if not is_part or not (at == subject or stated[subject].is_word(vocabulary.people)) { continue }
    if is_compared(stated, at) or (stated.get(at - 1) is some(cue) and cue.is_word("to from")) {
      continue
    }

    room = room_named_in(noun, rooms, @focus.topic, false) else continue
    if mentions.all(mention => mention.room == room or mention.role is :bystander) { return room }
  }

  none
}

// The room that a clause goes to, or tells of a part of. `said` has the facts that it gave, and one
// that joins rooms or furnishes one has already said what "it" means.
pub fn Talk.room_turned_to(
  self,
  clause: Clause,
  stated: [Phrase],
  mentions: [Mention],
  said: [Fact],
  rooms: [KnownRoom],
) -> Text? {
  if not links(said).is_empty() { return none }
  @room_gone_to(clause, stated, mentions, rooms)
    else if furnishings(said).is_empty() { @room_of_part(stated, mentions, rooms) } else { none }
}

// Leaves the talk in a room that the clause has turned to.
pub fn Talk.end_clause(edit self, clause: Clause, room: Str) {
  is_last = clause.nouns.last() is some(noun) and room.ends_with(" {noun.last_word()}")
  @last_noun_room = if is_last { room } else { none }
  @subject = none
  @turn_to(room)
}

pub fn Talk.note_way(edit self, take way: LastWay?) { @focus.last_way = way }

// Leaves the talk in the secret room that the clause describes, unless someone goes elsewhere.
pub fn Talk.dwell_in(edit self, secret: Secret, clause: Clause, rooms: [KnownRoom]) {
  self = Talk { focus: Focus.on(stand_in), secret, subject: stand_in, last_noun_room: stand_in }
  if @room_gone_to(clause, [], [], rooms) is some(room) { @end_clause(clause, room) }
}

// The focus for the next sentence, which has no `stand_in`.
pub fn Talk.next_focus(self) -> Focus {
  var outside = copy self
  outside.leave_secret()
  Focus { ..outside.focus, secret: @secret_spoken_of() }
}

// The same, after a sentence that only describes a secret room. That adds no room to the plan, so
// the talk can't have moved to a new one.
pub fn Talk.next_focus_within(self, plan: Plan) -> Focus {
  focus = @next_focus()
  is_new = focus.topic is some(room) and not plan.rooms.has(room)
  secret = (if is_new { @secret } else { focus.secret }) else return Focus { ..focus, secret: none }
  Focus { ..Focus.on(secret.entrance.room), secret }
}
