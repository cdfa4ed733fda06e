// Keeps what's said of a secret room from changing the house. While the talk is of one, a clause is
// read as if `stand_in` were a room of the writer's, and taken back if it says anything of that.
part of reading

// Whether a name for a secret room means a room that the house has already. "The broom closet" is
// only the closet if the writer has called it that before.
fn Reader.is_known_name(self, name: Noun, secret: Secret) -> Bool {
  room = known_room(name, @rooms, @talk.focus.topic) else return false
  is_in_full = known_room(Noun { ..name, is_name: true }, @rooms, room) == room
    and not (name.owner.starts_with("the ") and owner_in(room).is_empty())
  room != secret.entrance.room
    and has_own_words_of(room, name)
    and (is_in_full
      or @house.sentences.any(
        each => each.facts.has(:room(room))
          and unicode.lower(each.text).contains(name.words.join(" "))
      ))
}

fn Reader.claim_in(self, phrases: [Phrase], is_pointing: Bool, scene: Scene) -> Hidden? {
  // "…a secret room, which was the pantry"
  if not @described.is_empty() and begins_with_verb(phrases) and not is_pointing {
    return find_claim([:word("it")] + phrases, scene)
  }

  secret = @inside else return find_claim(phrases, scene)

  // "That was" is just "this was".
  is_that = is_pointing and phrases.first() is some(verb) and verb.is_word("was is")
  pointed: List<Phrase> = if is_that { [:word("this")] + phrases } else { copy phrases }
  var naming = find_naming(pointed) else return find_claim(pointed, scene)
  naming.name.is_name = not @is_known_name(naming.name, secret)
  naming.as_claim(secret, scene)
}

// The secret room that the clause plainly speaks of, without its being read. "There was" doesn't
// speak of one if it goes on to a door or stairs behind the furniture that hides one.
fn Reader.secret_in(self, draft: Draft, way: Hidden?, scene: Scene) -> Secret? {
  phrases = draft.stair_end.phrases
  if scene.secret_named(phrases, draft.clause.nouns, follows_a_room: not @facts.is_empty())
      is some(secret) {
    return secret
  }

  if scene.spoken_of is none or way?.secret is not none { return none }
  if scene.is_set_nowhere(phrases) { scene.spoken_of } else { none }
}

// A clause only describes a secret room, or else it tells of the house, where it may put something
// behind furniture.
type Matter = secret_room(Secret) | house(Hidden?)

// If there's more than one way to read the clause, a claim wins, then talk of a secret room, then
// an annex, and last a hidden door or stairs.
fn Reader.matter_of(self, draft: Draft) -> Matter {
  scene = @scene(draft.furnished)
  if @claim_in(draft.stated, draft.clause.is_pointing, scene) is some(claimant) {
    return :house(claimant)
  }

  way = find_hidden_way(draft.stated, draft.facts, scene)
  if @secret_in(draft, way, scene) is some(secret) { return :secret_room(secret) }
  :house(find_annex(draft.stated, scene) else way)
}

fn Reader.keep_with(edit self, secret: Secret, clause: Clause) {
  @described.push_unique(secret)
  for room in @named_rooms(clause, is_any_noun: false) { @add(:kept_with(room)) }
  @talk.dwell_in(secret, clause, @rooms)
}

// Reads a clause, and takes it back if it turns out to say anything of `stand_in`.
fn Reader.try_clause(edit self, index: Size) {
  clause = @clauses[index]
  if @talk.secret_spoken_of() is not none
      and @scene([]).room_before_it(clause.phrases) is some(room) {
    @talk.start_in(room)
  }

  (fact_count, had_impossible_size, talk) = (@facts.size, @has_impossible_size, copy @talk)
  @read_clause(index)
  secret = copy @talk.secret else return
  if not @facts.any(fact => fact.recalled_in().has(stand_in)) { return }
  @facts.truncate(fact_count)
  @has_impossible_size = had_impossible_size
  @talk = talk
  @rooms = known_rooms(@earlier + @facts)
  @keep_with(secret, clause)
}

// A sentence that describes a secret room, and claims none, says nothing else of the house.
fn Reader.finished(edit self) -> Reading {
  if @talk.secret_spoken_of() is some(secret)
      and @facts.all(fact => fact is :room(_) | :kept_with(_)) {
    @described.push_unique(secret)
  }

  if @described.is_empty() or links(@facts).any(link => link.space is not none) {
    return Reading {
      facts: @facts,
      focus: @talk.next_focus(),
      has_impossible_size: @has_impossible_size,
    }
  }

  // It's still read back in any of the writer's rooms that it names.
  named = Set.of(@facts.flat_map(fact => fact.recalled_in())).keys()
  Reading {
    facts: @described.map(secret => secret.keeping())
      + named.filter(room => @house.plan.rooms.has(room)).map(room => Fact.kept_with(room)),
    focus: @talk.next_focus_within(@house.plan),
  }
}
