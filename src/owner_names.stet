// Finds where an owner's name begins, so that "Aunt Mary's" or "Mum and Dad's" can be one word.
part of nouns

const determiners = "my our your his her their"

fn is_title(word: Str) -> Bool {
  bare(word)
    .split('-')
    .any(
      piece => is_among(piece, vocabulary.titles) or is_among(singular(piece), vocabulary.titles)
    )
}

fn is_person(word: Str) -> Bool {
  is_title(word) or is_among(singular(bare(word)), vocabulary.folk)
}

// A noun that's known not to be a person.
fn is_object(word: Str) -> Bool {
  (is_known_noun(word) or vocabulary.is_scenery(singular(word))) and not is_person(word)
}

fn Words.has_capital(self, at: Int) -> Bool {
  @written.get(at) is some(word) and word != @lower[at]
}

// The verbs in "Aunt Rose" and "my much loved aunt" don't end a noun phrase, as others do.
fn Words.is_break(self, at: Int) -> Bool {
  match @at(at) {
    "rose" => not (@has_capital(at) or is_title(@at(at - 1)))
    "loved" => not is_among(@at(at - 1), "much best")
    else => ends_noun_phrase(@at(at))
  }
}

// Whether this word is plainly outside the name that follows it, as "corner" is in "in the corner
// Dad's clock stood", and "shared" is in "my sister shared Mary's room".
fn Words.is_before_name(self, at: Int) -> Bool {
  (before, word, after) = (@at(at - 1), @at(at), @at(at + 1))
  is_name_next = @has_capital(at + 1) or is_title(after)
  if is_among(word, "very rather quite really fairly only next upstairs downstairs") {
    return false
  }

  // These can join describing words, as in "my tall, bossy sister's".
  if is_among(word, ", and") {
    return is_name_next or is_possessive(after) or is_object(before) or is_person(before)
  }

  if @is_break(at) or word.ends_with("'s") or is_possessive(word) { return true }
  if is_person(word) or is_among(word, vocabulary.personal) { return false }
  if vocabulary.is_never_a_name(word) { return true }
  if @has_capital(at) { return false }
  is_verb = word.ends_with("ed")
    and (@has_capital(at + 1) or @has_capital(at - 1) or is_object(before))
    and not (ends_noun_phrase(before)
      or is_adjective(before)
      or is_among(before, vocabulary.personal))
  is_where_from = vocabulary.is_scenery(word)  // "My town granny's"
    and is_among(before, determiners)
    and @at(at - 2) != "in"
    and not @has_capital(at + 1)
  is_verb or (is_name_next and not is_where_from and (is_object(word) or is_person(before)))
}

// Whether a noun has to follow this word, so that what does follow can't be a verb.
fn Words.is_noun_next(self, at: Int) -> Bool {
  at < 0
    or is_among(@at(at), "of in into off beside")
    or (@at(at) == "to" and is_among(@at(at - 1), "go next door {vocabulary.leading_verbs}"))
}

// Where the words for one person begin, given the last of them.
fn Words.person_start(self, last: Size) -> Size {
  var first = last
  while first > 0 and not @is_before_name(first - 1) { first -= 1 }
  cue = @at(first - 1)
  if is_among(cue, determiners) { return first }

  // With no "my" to mark its beginning, each word has to look like part of a name. So in "a small
  // maid's room", it's the room that's small.
  for at in reverse first..last {
    word = @at(at)
    is_in_name = if is_among(word, vocabulary.personal) {
      not is_among(cue, vocabulary.indefinite_articles)
    } else if @is_break(at) {
      false
    } else if is_person(word) or (@has_capital(at) and (at > 0 or @has_capital(last))) {
      true
    } else if is_adjective(word)
        or (word.ends_with("ing") and not is_article(cue))
        or measures.is_measure_word(word) {
      false
    } else {
      @is_noun_next(first - 1)
        or not (@has_capital(at + 1) or is_title(@at(at + 1)) or is_among(cue, vocabulary.people))
    }

    if not is_in_name { return at + 1 }
  }

  first
}

// Whether a clause has had its verb by this word, and so could end soon after it.
fn Words.has_had_verb(self, end: Size) -> Bool {
  for word in reverse @lower[..end] {
    if is_among(
      word,
      ", and remember recall think {vocabulary.conjunctions} {vocabulary.relatives}",
    ) {
      return false
    }

    if vocabulary.is_verb(word) or (is_adjective(word) and word.ends_with("ed")) { return true }
  }

  false
}

// For "the cook and maid's room", given "cook" and "maid's". Nobody shares one in "the orangery and
// maid's room were cold", or in "we fed the dog and tom's room was cold".
fn Words.shares_a_room(self, first: Size, possessive: Size) -> Bool {
  (cue, end) = (first - 2, @run_end(possessive))
  follows_a_verb = if ends_noun_phrase(@at(cue)) {
    @has_had_verb(first) and not @is_noun_next(cue)
  } else {
    is_among(@at(cue - 1), vocabulary.people)
  }

  is_article(@at(first - 1))
    and (@at(first - 1) == "the" or not @has_capital(possessive))
    and room_kinds.kind_of(@at(end - 1)) is not none
    and not is_among(@at(end), "were are")
    and not (follows_a_verb and vocabulary.is_verb(@at(end)))
}

// Where "Mum" begins in "Mum and Dad's room", given the first and last words of "Dad's".
fn Words.partner_start(self, start: Size, last: Size) -> Size? {
  joint = @joint_before(start)
  if @at(joint) != "and" or joint < 1 { return none }
  word = @at(joint - 1)
  if @is_break(joint - 1) or (is_object(word) and not is_title(@at(joint - 2))) { return none }
  first = @person_start(joint - 1)
  cue_at = @joint_before(first)

  // Nothing is shared in "a portrait of Mum and Dad's clock", or in "I slept with Mum and Dad's
  // room was empty".
  if @at(cue_at) == "of" and things.kind_of(singular(@at(cue_at - 1))) is not none { return none }
  if is_among(@at(cue_at), "in with to by for from of")
      and @has_had_verb(first)
      and vocabulary.is_verb(@at(@run_end(last))) {
    return none
  }

  if is_person(word) { return first }
  if @has_capital(joint - 1) != @has_capital(last) { return none }
  if not @has_capital(joint - 1) and (is_object(word) or is_adjective(word)) { return none }
  if @lower[first..joint].any(is_title) { return first }

  if joint == start - 1 and @shares_a_room(first, last) { return first }

  // A bare word is a name in "Tom and Anne's", but not in "a Hoover and Anne's" or in "Newspapers
  // and Dad's".
  is_common_noun = is_article(@at(first - 1))
    or is_possessive(@at(first - 1))
    or (@lower[start..last + 1].any(is_person) and (word.ends_with("s") or not @has_capital(last)))
  if is_common_noun { none } else { first }
}

// Whether the person at `first` ends a phrase or a clause that comes before the owners, as in
// "According to Mum, Dad and Joe's room was cold" or "when we saw Mum, Dad and Joe's room was
// cold".
fn Words.ends_lead_in(self, first: Size, possessive: Size) -> Bool {
  cue = @joint_before(first)
  verb = @run_end(possessive)
  if @at(cue) == "of" and things.kind_of(singular(@at(cue - 1))) is not none { return true }
  if not vocabulary.is_verb(@at(verb)) { return false }

  // The room isn't the subject in "In Mum, Dad and Joe's room was a desk".
  is_subject = @at(verb) == "had"
    or (is_among(@at(verb), "was is")
      and not is_article(@at(verb + 1))
      and not is_possessive(@at(verb + 1)))
  is_opening = (cue <= 1
      and is_among(@at(cue), "in at on for like unlike after before with without"))
    or @at(cue - 1) == "according"
  (@has_had_verb(first) and not is_among(@at(cue), "knew thought")) or (is_opening and is_subject)
}

// Where "Mum" begins in "Mum, Dad and Joe's room", given the comma.
fn Words.listed_start(self, comma: Int, possessive: Size) -> Size? {
  if @at(comma) != "," { return none }
  last = try Size.of(comma - 1)
  (word, first) = (@at(last), @person_start(last))
  if @is_break(last) or (is_object(word) and not is_title(@at(last - 1))) { return none }
  if @ends_lead_in(first, possessive) { return none }
  if is_person(word) or @lower[first..last].any(is_title) { return first }

  // Without capitals, a name can only be told by where it stands, as in "go to anne, dad and
  // joe's".
  could_be_name = @has_capital(last)
    or (first == last
      and not @has_capital(possessive)
      and (@is_noun_next(first - 1) or @at(first - 1) == ",")
      and measures.number_of(word) is none)
  is_common_noun = is_article(@at(first - 1)) or is_possessive(@at(first - 1))
  is_opening =
    first == last and vocabulary.is_opener(word) and (first == 0 or not @has_capital(last))
  if could_be_name and not is_common_noun and not is_opening { first } else { none }
}

// The position of the word before a person's, and before any "my".
fn Words.joint_before(self, start: Size) -> Int {
  if is_among(@at(start - 1), determiners) { start - 2 } else { start - 1 }
}

fn Words.name_start(self, possessive: Size) -> Size {
  var start = @person_start(possessive), last = possessive
  while @partner_start(start, last) is some(first) {
    last = @joint_before(start) - 1
    start = first
  }

  // Commas only join a list that ends with "and". That may have a comma too, if there are others.
  if last == possessive {
    joint = @joint_before(start)
    if @at(joint) != "and" { return start }
    partner = @listed_start(joint - 1, possessive) else return start
    start = @listed_start(@joint_before(partner), possessive) else return start
  }

  while @listed_start(@joint_before(start), possessive) is some(first) { start = first }
  start
}

// How many words make up an "in law" that ends just before `end`, with whoever comes before it.
fn Words.in_law_size(self, end: Size) -> Size? {
  last = bare(@at(end - 1))
  size = if is_among(last, "in-law in-laws") {
    1
  } else if is_among(last, "law laws") and @at(end - 2).ends_with("-in") {
    return 2
  } else if is_among(last, "law laws") and @at(end - 2) == "in" {
    2
  } else {
    return none
  }

  before = @at(end - size - 1)
  if ends_noun_phrase(before) or is_possessive(before) or is_adjective(before) {
    return if last.ends_with("s") or size == 1 { size } else { none }  // "My in laws"
  }

  // There's none in "a degree in law" or "a bed in Law's room".
  is_owner = is_possessive(@at(end - 1)) and not @has_capital(end - 1)
  if is_person(before) or (is_owner and not is_object(before)) { size + 1 } else { none }
}

// Makes runs of words into one each, from the last to the first. `start_of` gives the start of the
// run that ends just before a position, and `join_lower` the run's form in lowercase.
fn Words.with_runs_joined(
  self,
  start_of: fn(Size) -> Size,
  join_lower: fn([Text]) -> Text,
) -> Words {
  var whole = Words { written: [], lower: [] }, end = @lower.size
  while end > 0 {
    start = start_of(end)
    whole.written.push(joined(@written[start..end]))
    whole.lower.push(join_lower(@lower[start..end]))
    end = start
  }

  whole.written.reverse()
  whole.lower.reverse()
  whole
}

// Makes "mother in law" one word, which is "mother-in-law" in all but how it was written.
fn Words.with_whole_in_laws(self) -> Words {
  @with_runs_joined(end => end - (@in_law_size(end) else 1), run => run.join("-"))
}

// Makes each owner's name one word, so that nothing later can reorder it, drop a part of it, or
// take a part for a description.
fn Words.with_whole_names(self) -> Words {
  @with_runs_joined(
    end => if is_possessive(@lower[end - 1]) { @name_start(end - 1) } else { end - 1 },
    joined,
  )
}
