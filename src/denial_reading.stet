// Reads what comes after a clause's "no" or "not". Nothing there is taken to be in the house, but
// it may still name a room, or take a door away.
part of reading

// The known rooms that a clause names, on either side of any denial.
data NamedRooms {
  all: List<Text>,
  // The one that the clause is about, if only its denial says so, as in "there was no rug in the
  // den".
  by_denial: Text?,
}

fn Reader.states_a_room(self, stated: [Phrase], mentions: [Mention]) -> Bool {
  mentions.any(
    mention => stated[mention.at] is :noun(noun)
      and not is_vague(noun, @rooms)
      and mention.role is not :bystander
  )
}

// Whether a denial is about some other room than the one that it names, as in "it wasn't as big as
// the hall" or "…and had no door to the hall". "It was never warm in the hall" isn't.
fn Reader.is_about_another_room(self, draft: Draft, mentions: [Mention]) -> Bool {
  denied = draft.denied
  is_set_in_room = denied.any(phrase => phrase.is_word("in inside into on"))
    and not denied.any(phrase => phrase.is_word(vocabulary.comparing_words))
    and not has_passage(denied)
  has_room_as_subject = if subject_of(draft.stated) is some(at) {
    mention_at(mentions, at) is not none
  } else {
    not @facts.is_empty()
  }

  has_room_as_subject and not is_set_in_room
}

// "We never went into the attic", or "never played in" it, still says that there was an attic.
fn Reader.read_unvisited_rooms(edit self, denied: [Phrase]) {
  var is_destination = false
  for at, phrase in denied {
    :noun(noun) = phrase else {
      is_destination = is_destination and phrase.is_word(", or nor")
      continue
    }

    is_behind_door = denied[..at] is [.., :door(_) | :missing_door, :word("to")]
    is_destination =
      is_destination or noun.is_unvisited or (noun.is_destination and not is_behind_door)
    if not is_destination or not noun.is_definite() or is_vague(noun, @rooms) { continue }
    count = @rooms.size
    mentions = find_mentions([phrase], edit @rooms, @talk.focus)
    @add_rooms(mentions)
    @read_owners([phrase], mentions)
    if @rooms.size > count { @add_sizes(find_room_sizes([phrase], mentions, @talk.focus)) }
  }
}

// Adds any unvisited rooms first, so that they count as known.
fn Reader.read_named_rooms(edit self, draft: Draft, mentions: [Mention]) -> NamedRooms {
  needs_a_room = not draft.denied.is_empty() and not @states_a_room(draft.stated, mentions)
  could_turn = needs_a_room and not @is_about_another_room(draft, mentions)
  @read_unvisited_rooms(draft.denied)
  all = @named_rooms(draft.clause, is_any_noun: needs_a_room)
  by_denial: Text? = if could_turn and all is [only] { only } else { none }
  NamedRooms { all, by_denial }
}

// Whether the words before a "never" say nothing yet, as in "the fire was never lit".
fn is_only_a_subject(stated: [Phrase], mentions: [Mention]) -> Bool {
  if mentions.any(mention => mention.role is :destination | :bystander) { return false }
  verb = stated.find_where(phrase => phrase.is_verb()) else min(1, stated.size)
  stated[verb..].all(phrase => phrase is :word(_) and not phrase.is_word("there here ,"))
}

fn Reader.read_missing_doors(edit self, denied: [Phrase], stated: [Mention]) {
  if not denied.has(:missing_door) { return }
  joined = links(@earlier) + links(@facts)
  for denial in phrases_of_missing_doors(denied) {
    var rooms = copy @rooms
    mentions = find_mentions(denial, edit rooms, @talk.focus)
    pairs = walled_off(denial, stated, mentions, @talk.focus, joined)
    if not pairs.is_empty() { @rooms = rooms }
    for (a, b) in pairs { @add(:no_door(a, b)) }
  }
}
