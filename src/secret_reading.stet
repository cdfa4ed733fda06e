// Keeps what's said of a secret room from changing the house. While the talk is of one, a clause is
// read as if `stand_in` were a room of the writer's, and taken back if it says anything of that.
part of reading

fn Reader.secret_spoken_of(self) -> Secret? {
  if @reading.focus.topic == stand_in { @secret } else { none }
}

fn Reader.turn_to_secret(edit self, secret: Secret) {
  @secret = secret
  @reading.focus = Focus.on(stand_in)
}

// Goes on with any secret room that the last sentence left off in. The house may have changed
// since.
fn Reader.resume_secret(edit self) {
  last = @reading.focus.secret.take() else return
  secret = copy @house.secrets.first_where(each => each.keeping() == last.keeping())
  if (secret else @inside) is some(current) {
    it_means = @reading.focus.it_means
    @turn_to_secret(current)
    @reading.focus.it_means = if it_means is :house { :house } else { :topic }
  }
}

// Puts the room outside the secret one wherever the focus has `stand_in`.
fn Reader.leave_secret(edit self) {
  edit focus = @reading.focus
  if focus.topic == stand_in { focus.topic = @secret?.entrance.room }
  if focus.standpoint == stand_in { focus.standpoint = @secret?.entrance.room }
}

fn Reader.turn_from_secret(edit self, clause: Clause) {
  if @secret_spoken_of() is not none and @scene([]).room_before_it(clause.phrases) is some(room) {
    @reading.focus = Focus.on(room)
  }
}

// The secret room that the clause plainly speaks of, without its being read. "There was" doesn't
// speak of one if it goes on to a door or stairs behind the furniture that hides one.
fn Reader.secret_in(
  self,
  clause: Clause,
  phrases: [Phrase],
  furnished: [Furnishing],
  hidden: HiddenWay?,
) -> Secret? {
  scene = @scene(furnished)
  if scene.secret_named(phrases, clause.nouns, follows_a_room: not @reading.facts.is_empty())
      is some(secret) {
    return secret
  }

  if scene.spoken_of is none or hidden?.secret is not none { return none }
  if scene.is_set_nowhere(phrases) { scene.spoken_of } else { none }
}

fn Reader.keep_with(edit self, secret: Secret, clause: Clause) {
  @described.push_unique(secret)
  for room in @named_rooms(clause, is_any_noun: false) { @add(:kept_with(room)) }
  @turn_to_secret(secret)
  @subject = stand_in
  @last_noun_room = stand_in
  if @room_gone_to(clause, [], []) is some(room) { @turn_to(room, clause) }
}

// `before` is the reading without this clause.
fn Reader.take_back_if_secret(edit self, clause: Clause, take before: Reading) {
  secret = copy @secret else return
  if not @reading.facts.any(fact => fact.recalled_in().has(stand_in)) { return }
  @reading = before
  @rooms = known_rooms(@earlier + @reading.facts)
  @keep_with(secret, clause)
}

fn Reader.finished(edit self) -> Reading {
  (facts, spoken_of) = (copy @reading.facts, @secret_spoken_of())
  if spoken_of is some(secret) and facts.all(fact => fact is :room(_) | :kept_with(_)) {
    @described.push_unique(secret)
  }

  @leave_secret()
  var focus = Focus { ..@reading.focus, secret: spoken_of }
  if @described.is_empty() or links(facts).any(link => link.space is not none) {
    return Reading { ..@reading, focus }
  }

  // The sentence adds no room, so the talk can't have moved to a new one.
  if focus.topic is some(room) and not @house.plan.rooms.has(room) { focus.secret = @secret }
  if focus.secret is some(secret) { focus = Focus { ..Focus.on(secret.entrance.room), secret } }

  // It's still read back in any of the writer's rooms that it names.
  named = Set.of(facts.flat_map(fact => fact.recalled_in())).keys()
  Reading {
    facts: @described.map(secret => secret.keeping())
      + named.filter(room => @house.plan.rooms.has(room)).map(room => Fact.kept_with(room)),
    focus,
  }
}
