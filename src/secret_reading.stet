// Keeps what's said of a secret room from changing the house. While the talk is of one, a clause is
// read as if `stand_in` were a room of the writer's, and taken back if it says anything of that.
part of reading

fn Reader.secret_spoken_of(self) -> Secret? {
  if @reading.focus.topic == stand_in { @secret } else { none }
}

fn Reader.turn_to_secret(edit self, secret: Secret) {
  @secret = secret
  @reading.focus = Focus.on(stand_in)
}

// Goes on with any secret room that the last sentence left off in. The house may have changed
// since.
fn Reader.resume_secret(edit self) {
  last = @reading.focus.secret.take() else return
  secret = copy @house.secrets.first_where(each => each.keeping() == last.keeping())
  if (secret else @inside) is some(current) {
    it_means = @reading.focus.it_means
    @turn_to_secret(current)
    @reading.focus.it_means = if it_means is :house { :house } else { :topic }
  }
}

// Puts the room outside the secret one wherever the focus has `stand_in`.
fn Reader.leave_secret(edit self) {
  edit focus = @reading.focus
  if focus.topic == stand_in { focus.topic = @secret?.entrance.room }
  if focus.standpoint == stand_in { focus.standpoint = @secret?.entrance.room }
}

fn Reader.turn_from_secret(edit self, clause: Clause) {
  if @secret_spoken_of() is not none and @scene([]).room_before_it(clause.phrases) is some(room) {
    @reading.focus = Focus.on(room)
  }
}

// Whether a name for a secret room means a room that the house has already. "The broom closet" is
// only the closet if the writer has called it that before.
fn Reader.is_known_name(self, name: Noun, secret: Secret) -> Bool {
  room = known_room(name, @rooms, @reading.focus.topic) else return false
  is_in_full = known_room(Noun { ..name, is_name: true }, @rooms, room) == room
    and not (name.owner.starts_with("the ") and owner_in(room).is_empty())
  room != secret.entrance.room
    and has_own_words_of(room, name)
    and (is_in_full
      or @house.sentences.any(
        each => each.facts.has(:room(room))
          and unicode.lower(each.text).contains(name.words.join(" "))
      ))
}

fn Reader.claim_in(self, phrases: [Phrase], is_pointing: Bool, scene: Scene) -> Hidden? {
  // "…a secret room, which was the pantry"
  if not @described.is_empty() and begins_with_verb(phrases) and not is_pointing {
    return find_claim([:word("it")] + phrases, scene)
  }

  secret = @inside else return find_claim(phrases, scene)

  // "That was" is just "this was".
  is_that = is_pointing and phrases.first() is some(verb) and verb.is_word("was is")
  pointed: List<Phrase> = if is_that { [:word("this")] + phrases } else { copy phrases }
  var naming = find_naming(pointed) else return find_claim(pointed, scene)
  naming.name.is_name = not @is_known_name(naming.name, secret)
  naming.as_claim(secret, scene)
}

// The secret room that the clause plainly speaks of, without its being read. "There was" doesn't
// speak of one if it goes on to a door or stairs behind the furniture that hides one.
fn Reader.secret_in(
  self,
  clause: Clause,
  phrases: [Phrase],
  way: Hidden?,
  scene: Scene,
) -> Secret? {
  if scene.secret_named(phrases, clause.nouns, follows_a_room: not @reading.facts.is_empty())
      is some(secret) {
    return secret
  }

  if scene.spoken_of is none or way?.secret is not none { return none }
  if scene.is_set_nowhere(phrases) { scene.spoken_of } else { none }
}

// A clause only describes a secret room, or else it tells of the house, where it may put something
// behind furniture.
type Matter = secret_room(Secret) | house(Hidden?)

// If there's more than one way to read the clause, a claim wins, then talk of a secret room, then
// an annex, and last a hidden door or stairs.
fn Reader.matter_of(
  self,
  clause: Clause,
  phrases: [Phrase],
  stated: [Phrase],
  facts: [Fact],
  furnished: [Furnishing],
) -> Matter {
  scene = @scene(furnished)
  if @claim_in(stated, clause.is_pointing, scene) is some(claimant) { return :house(claimant) }
  way = find_hidden_way(stated, facts, scene)
  if @secret_in(clause, phrases, way, scene) is some(secret) { return :secret_room(secret) }
  :house(find_annex(stated, scene) else way)
}

fn Reader.keep_with(edit self, secret: Secret, clause: Clause) {
  @described.push_unique(secret)
  for room in @named_rooms(clause, is_any_noun: false) { @add(:kept_with(room)) }
  @turn_to_secret(secret)
  @subject = stand_in
  @last_noun_room = stand_in
  if @room_gone_to(clause, [], []) is some(room) { @turn_to(room, clause) }
}

// `before` is the reading without this clause.
fn Reader.take_back_if_secret(edit self, clause: Clause, take before: Reading) {
  secret = copy @secret else return
  if not @reading.facts.any(fact => fact.recalled_in().has(stand_in)) { return }
  @reading = before
  @rooms = known_rooms(@earlier + @reading.facts)
  @keep_with(secret, clause)
}

fn Reader.finished(edit self) -> Reading {
  (facts, spoken_of) = (copy @reading.facts, @secret_spoken_of())
  if spoken_of is some(secret) and facts.all(fact => fact is :room(_) | :kept_with(_)) {
    @described.push_unique(secret)
  }

  @leave_secret()
  var focus = Focus { ..@reading.focus, secret: spoken_of }
  if @described.is_empty() or links(facts).any(link => link.space is not none) {
    return Reading { ..@reading, focus }
  }

  // The sentence adds no room, so the talk can't have moved to a new one.
  if focus.topic is some(room) and not @house.plan.rooms.has(room) { focus.secret = @secret }
  if focus.secret is some(secret) { focus = Focus { ..Focus.on(secret.entrance.room), secret } }

  // It's still read back in any of the writer's rooms that it names.
  named = Set.of(facts.flat_map(fact => fact.recalled_in())).keys()
  Reading {
    facts: @described.map(secret => secret.keeping())
      + named.filter(room => @house.plan.rooms.has(room)).map(room => Fact.kept_with(room)),
    focus,
  }
}
