// Tells "there was never a door" from "we never locked a door". A door that's wrongly walled up
// shuts the writer out, so only the ways to deny one that are listed here count.
part of phrases

// These can come between a negation and what it says wasn't there.
const existence_words = """
  was were is are be been being there had has have having got possess possessed contain contained
  share shared ever even really actually once longer in fact remember recall think believe see saw
  find found sign trace of such thing as put build built make made cut fit fitted time
  """

// "No connecting door" is no door at all, but "no other door" and "no locked door" aren't.
const any_sort = """
  any single real proper actual direct connecting interconnecting communicating adjoining internal
  interior inner north east south west
  """

const door_actions = "locked unlocked bolted closed shut slammed creaked stuck used"

fn is_existence_word(words: Words, at: Size) -> Bool {
  match words.at(at) {
    "use" | "used" | "seem" | "seemed" | "appear" => words.at(at + 1) == "to"
    "to" => is_among(words.at(at + 1), "be have")
    "," => words.at(at - 1) != "no"  // "No, there was a door"
    word => is_among(word, existence_words)
  }
}

// Whether the words lead from a negation to its object, perhaps by a list such as "no window or".
fn leads_to_object(words: Words, negation: Size, object: Size) -> Bool {
  var at = negation + 1
  while at < object and is_existence_word(words, at) { at += 1 }
  if is_among(words.at(at), vocabulary.leading_verbs) and words.at(object - 1) == "by" {
    return true
  }

  if at < object and words.at(object - 1) != "or" { return false }
  while at < object {
    (_, end) = words.noun_at(at) else return false
    if not is_among(words.at(end), ", or") { return false }
    at = if words.at(end + 1) == "or" { end + 2 } else { end + 1 }
  }

  true
}

// Whether it's something else that's denied, as in "Mum locked no doors", "we never had a door
// locked" and "no door to the hall was ever green".
fn denies_something_else(words: Words, negation: Size, door_end: Size) -> Bool {
  before = words.at(negation - 1)
  if is_among(words.at(door_end), door_actions) { return true }
  if words.at(negation) == "without" { return is_among(before, vocabulary.negations) }
  if not is_among(words.at(negation), "no not neither") { return false }
  if is_among(before, "{door_actions} opened") { return true }
  if negation > 0 and not is_among(before, ", and {vocabulary.conjunctions}") { return false }

  // The door is the subject, so its verb decides.
  breaks = ", it there {vocabulary.people} {vocabulary.conjunctions} {vocabulary.relatives}"
  for at in door_end..words.lower.size {
    word = words.at(at)
    if is_among(word, breaks) or is_among(word, "led opened joined connected linked") { break }
    if is_among(word, door_actions) and words.at(at - 1) != "to" { return true }
    if is_among(word, "was were had could would") {
      next = if words.at(at + 1) == "ever" { at + 2 } else { at + 1 }
      return not is_among(words.at(next), "there between built made cut")
    }
  }

  false
}

// Whether the sentence says that there was no such door. Its words run from `start` to `end`.
fn is_denied_door(door: Noun, words: Words, start: Size, end: Size) -> Bool {
  if door.is_definite() or words.at(start) == "another" or door.head() == "hatch" { return false }
  negation = words.lower[..start].find_last_where(word => is_among(word, vocabulary.negations))
    else return false
  is_any_door = door.modifiers().all(word => is_among(word, "{any_sort} {existence_words}"))
    or (room_kinds.kind_of(door.modifiers().join(" ")) is not none
      and (door.article is :indefinite or words.at(start - 1) == "no"))
  is_any_door
    and door.count == 1
    and leads_to_object(words, negation, start)
    and not denies_something_else(words, negation, end)
}

fn is_room_word(word: Str) -> Bool { room_kinds.kind_of(word) is not none }

fn begins_clause(word: Str) -> Bool {
  is_among(word, "{vocabulary.conjunctions} {vocabulary.relatives}")
}

// The position of the first word from here that's wanted, or else the end of the sentence.
fn next_word(words: Words, start: Size, is_wanted: fn(Str) -> Bool) -> Size {
  for at in start..words.lower.size {
    if is_wanted(words.at(at)) { return at }
  }

  max(start, words.lower.size)
}

// The end of "between the hall and the den" or "between them".
fn end_of_pair(words: Words, between: Size) -> Size {
  if words.at(between + 1) == "them" { return between + 2 }
  joint = next_word(words, between, word => word == "and")
  for at in between + 1..words.lower.size {
    word = words.at(at)
    is_after_room = at > joint and is_room_word(words.at(at - 1)) and not is_room_word(word)
    if is_after_room
        or is_verb(word)
        or is_among(word, ", there with between {vocabulary.people} {vocabulary.negations}") {
      return at
    }
  }

  words.lower.size
}

// Whether nothing before the "between" could be what lay there, as the den is in "the den, between
// the hall and the study, had no door".
fn is_leading_in(words: Words, between: Size, end: Size) -> Bool {
  for word in reverse words.lower[..between] {
    if begins_clause(word) or word == "and" or (word == "," and words.at(end) != ",") { break }
    if is_room_word(word) or is_among(word, "{vocabulary.copulas} {vocabulary.negations}") {
      return false
    }

    is_article = is_among(word, "{vocabulary.definite_articles} {vocabulary.indefinite_articles}")
    if (is_article or word == "it") and words.at(end) != "there" { return false }
  }

  true
}

// Where "between…" would go in the denial that starts here. There's none in "was a den with no
// door", but there is in "there was a curtain but no door".
fn place_in_denial(words: Words, start: Size) -> Size? {
  if is_among(words.at(start), "with and but between") { return none }
  negation = next_word(words, start, word => is_among(word, vocabulary.negations))
  if negation == words.lower.size { return none }
  is_instead = words.lower[negation..].first_items(3).has("door")
    and (is_among(words.at(negation - 1), ", and but")
      or words.lower[..negation].last_items(2).has("wall"))
  subject =
    next_word(words, start, word => not is_among(word, "i think believe remember recall that ,"))
  verb = min(next_word(words, subject, is_verb), negation)
  if words.lower[start..negation].any(word => is_room_word(word) or word == "door")
      or (not is_instead
        and words.lower[verb..negation].any(
          word => begins_clause(word) or is_among(word, ", and with the a an")
        )) {
    return none
  }

  end = next_word(words, negation, begins_clause)
  door = next_word(words, negation, word => is_among(singular(word), vocabulary.door_words))
  if door < end {
    return min(end, next_word(words, door, word => is_among(word, ", and") or is_verb(word)))
  }

  if words.lower[start..end].any(
    word => is_verb(word) or is_among(word, vocabulary.negated_verbs)
  ) {
    end
  } else {
    none
  }
}

// Turns "between the hall and the den there was no door" into "there was no door between the hall
// and the den".
fn with_between_last(take words: Words) -> Words {
  var moved = words
  for between in reverse 0..moved.lower.size {
    if moved.at(between) != "between" { continue }
    end = end_of_pair(moved, between)
    if end == between + 1 { continue }
    start = if moved.at(end) == "," { end + 1 } else { end }
    to = place_in_denial(moved, start) else continue
    if not is_leading_in(moved, between, end) { continue }
    order = [(0, between), (start, to), (between, end), (to, moved.lower.size)]
    moved = Words {
      written: order.flat_map(((a, b)) => copy moved.written[a..b]),
      lower: order.flat_map(((a, b)) => copy moved.lower[a..b]),
    }
  }

  moved
}
