// Reads "the stairs were not in the kitchen but in the hall" as "the stairs were in the hall".
part of phrases

fn begins_place(phrase: Phrase) -> Bool {
  phrase is :place(_) | :way(_) | :end_of | :storey(_)
    or phrase.is_word("in on at to into against from {vocabulary.within}")
}

// Where the place after this "but" begins, if that's all that follows it. It isn't in "…but in the
// hall there was a rug".
fn right_place(phrases: [Phrase], but: Size) -> Size? {
  start = if phrases.get(but + 1) == :word("rather") { but + 2 } else { but + 1 }
  rest = phrases[start..]
  end = rest.find_where(
    phrase => phrase.is_word(", and {vocabulary.conjunctions} {vocabulary.relatives}")
  ) else rest.size
  if end > 0 and begins_place(rest[0]) and not has_verb(rest[..end]) { start } else { none }
}

// The position of the negation before this "but", if all that it denies is a place.
fn wrong_place(phrases: [Phrase], but: Size) -> Size? {
  at = try phrases[..but].find_last_where(phrase => phrase.is_word(vocabulary.negations))
  denied = phrases[at + 1..but]
  is_only_a_place = phrases[at].is_word("not never wasn't weren't isn't aren't")
    and (denied.first() is some(first) and begins_place(first))
    and not has_verb(denied)
    and not denied.any(phrase => phrase.is_word(vocabulary.conjunctions))
  if is_only_a_place { at } else { none }
}

// Returns the positions of the phrases that the writer takes back. A "wasn't" among them becomes
// "was", and an "it" that points to one of them is spelled out.
fn take_back_wrong_places(edit phrases: List<Phrase>) -> Set<Int> {
  var taken_back = Set<Int>()
  for but in 0..phrases.size {
    if not phrases[but].is_word("but") { continue }
    start = right_place(phrases, but) else continue
    negation = wrong_place(phrases, but) else continue
    for at in negation + 1..start { taken_back.add(at) }
    if phrases[negation].is_word(vocabulary.negated_verbs) {
      phrases[negation] = :word("was")
    } else {
      taken_back.add(negation)
      if phrases.get(negation - 1) == :word(",") { taken_back.add(negation - 1) }
    }

    // "Not north of the hall but west of it"
    if phrases[start..].first_items(3).find(:word("it")) is some(it)
        and copy phrases[negation..but].last_where(phrase => phrase is :noun(_)) is some(noun) {
      phrases[start + it] = noun
    }
  }

  taken_back
}
