// Tells whether someone goes to a noun, as in "we crept into the den". This goes by the words and
// not the phrases, which leave out verbs such as "walked" and "compared".
part of nouns

// A verb that ends in "ed" needn't be listed.
const moving_verbs = """
  goes going gone went come comes coming came get gets getting got runs running ran walks walking
  climbs climbing steps stepping creep creeps creeping crept sneak sneaking snuck slunk stole slip
  slid tiptoe wander hurry rush dash race crawl move moves moving pass return retire retreat
  withdraw withdrew escape venture flee fled flew strode swept burst sped dart head troop show
  shown take takes took taken bring brought carry send sent lead led let made found
  """
const entering_verbs = "enter enters entered entering reach reaches reached visit visits visited"

// One of these may be all that marks an unfamiliar verb, as in "Dad would vanish into the study".
const verbs_before_verbs = "would could did used remember recall loved"

// Nobody goes anywhere by these, though "to" or "into" may follow them.
const staying_words = """
  compared preferred likened opposed similar identical close closer near nearer adjacent look looked
  looking see peer peered peep peeped glanced stared gazed listen listened listening shouted pointed
  belonged attached added related converted key keys entrance way
  """

const helping_words = """
  was were is are be been had has have would could did got all both also always often sometimes ever
  once only just still
  """

// "Tiled" isn't one in "the tiled hall".
fn Words.is_verb_at(self, at: Int) -> Bool {
  (before, word) = (@at(at - 1), @at(at))
  if is_among(before, "the a an my our your") { return false }
  vocabulary.is_verb(word) or is_moving_verb(word) or (is_adjective(word) and word.ends_with("ed"))
}

fn is_moving_verb(word: Str) -> Bool {
  [vocabulary.going_verbs, moving_verbs, entering_verbs].any(list => is_among(word, list))
}

// The verb that takes something to the noun after this word.
fn Words.moving_verb(self, cue: Int) -> Size? {
  if is_among(@at(cue), entering_verbs) { return cue }
  if is_among(@at(cue), "in inside") and is_among(@at(cue - 1), "go goes going went come came") {
    return cue - 1
  }

  if not is_among(@at(cue), "to into onto") { return none }
  is_journey =
    @at(cue - 1) == "way" and (is_among(@at(cue - 2), determiners) or @at(cue - 3) == "all")
  is_next_to = @at(cue - 1) == "next" and @at(cue) == "to"
  if is_next_to or (is_among(@at(cue - 1), staying_words) and not is_journey) { return none }
  for at in reverse 0..cue {
    word = @at(at)
    if word == "than" { return none }
    if not @is_verb_at(at) { continue }
    is_changed_into = is_among(word, "turned made") and is_among(@at(at + 1), "it the")
    hides_a_verb = is_among(word, verbs_before_verbs) and not is_article(@at(at + 1))
    is_staying = is_among(word, staying_words)
      or (vocabulary.is_verb(word) and not (is_moving_verb(word) or hides_a_verb))
    return if is_staying or is_changed_into { none } else { at }
  }

  none
}

// Whether a verb's subject is plainly not a person, as in "the carpet was red and ran to the den".
fn Words.has_object_as_subject(self, verb: Size) -> Bool {
  var at = verb - 1
  while at >= 0 {
    word = @at(at)
    cue = if is_article(@at(at - 1)) { at - 2 } else { at - 1 }
    if is_among(word, "and then") {
      while at >= 0 and not @is_verb_at(at) { at -= 1 }
    } else if is_object(word) and is_among(@at(cue), "in of from to") {
      at = cue  // "Everyone in the house"
    } else if not is_among(word, "{helping_words} {vocabulary.negations}") {
      is_name = at > 0 and @has_capital(at)
      return is_among(word, "it this that which {vocabulary.comparing_words}")
        or (is_object(word) and not is_name)
    }

    at -= 1
  }

  false
}

// `start` is the noun phrase's first word.
fn Words.is_destination(self, start: Size) -> Bool {
  verb = @moving_verb(start - 1) else return false
  not @has_object_as_subject(verb)
    or @lower[verb..start].any(word => is_among(word, vocabulary.people))  // "The hall took you to"
}

// These can come between a negation and what someone did in a room.
const allowing_words = """
  allowed permitted supposed meant let wanted dared liked used to me us him her them anyone anybody
  up down even really actually much alone one
  """

// Only someone who's in a room does these there, whatever follows them.
const dwelling_verbs = """
  play played playing sit sat sleep slept hide hid eat ate dine dined read live lived stay stayed
  spend spent
  """

// Whether the words before a "never" or a "not" end with a person, as in "the children were".
fn Words.has_person_as_subject(self, negation: Size) -> Bool {
  at = @lower[..negation].find_last_where(word => not is_among(word, helping_words))
    else return @at(negation + 1) == "one"
  word = @at(at).trim_suffix("'d").trim_suffix("'ve")
  is_among(word, vocabulary.people) or is_person(word) or (at > 0 and @has_capital(at))
}

// Whether the sentence denies that someone was in the noun, as "we never played in the attic" does,
// but "we never kept coal in the attic" doesn't. `start` is the noun phrase's first word.
fn Words.is_unvisited(self, start: Size) -> Bool {
  if not is_among(@at(start - 1), "in inside on") { return false }
  negation =
    @lower[..start].find_last_where(word => is_among(word, vocabulary.negations)) else return false
  if is_among(@at(negation), "no without") and @at(negation + 1) != "one" { return false }
  between = @lower[negation + 1..start - 1]
  if is_among(@at(start - 2), "them one") and not between.has("let") { return false }
  match between.filter(word => not is_among(word, "{helping_words} {allowing_words}")) {
    [] if between.has("allowed") and not @at(negation - 2).ends_with("ing") =>
      not @has_object_as_subject(negation)
    [verb, ..] if is_among(verb, dwelling_verbs) => not @has_object_as_subject(negation)
    [] | ["set", "foot"] => @has_person_as_subject(negation)
    [word] => {
      is_owning = between.any(each => is_among(each, "had have"))
      not is_owning and not is_among(word, staying_words) and @has_person_as_subject(negation)
    }
    else => false
  }
}
