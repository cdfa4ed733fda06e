// Finds an answer to the question about the box, at the start of a sentence.
import ./english { is_among }
import ./house { House }
import ./mentions { Focus }
import ./nouns { Words }
import ./reading { Reading, read_words }

pub data BoxAnswer {
  is_box: Bool,
  rest: Words,           // Whatever else the sentence says.
  is_about_house: Bool,  // The rest goes on about the house, as in "yes, it was 30 by 40".
}

fn after_commas(words: Words, start: Size) -> Size {
  var at = start
  while words.at(at) == "," { at += 1 }
  at
}

fn says_plain_box(words: Words, at: Size) -> Bool {
  words.at(at) == "it"
    and words.at(at + 1) == "was"
    and words.noun_at(at + 2) is some((noun, end))
    and noun.words == ["plain", "box"]
    and end == at + 5
}

pub fn box_answer_in(sentence: Str) -> BoxAnswer? {
  words = Words.of(sentence)
  is_no = sentence.trim().first_bytes(3).lower_ascii() is "no," | "no."
  var at = if is_no or words.at(0) == "yes" { after_commas(words, 1) } else { 0 }
  is_plain_box = says_plain_box(words, at)
  if is_plain_box { at = after_commas(words, at + 5) }
  if at == 0 { return none }

  is_joined = is_among(words.at(at), "and but")
  if is_joined { at += 1 }
  BoxAnswer {
    is_box: not is_no,
    rest: Words { written: words.written[at..], lower: words.lower[at..] },
    is_about_house: is_plain_box or not is_joined,
  }
}

pub fn BoxAnswer.reading(self, house: House, focus: Focus) -> Reading {
  it_means = if @is_about_house { :house } else { focus.it_means }
  var reading = read_words(@rest, house, Focus { ..focus, it_means })
  if reading.focus.it_means is :house or reading.facts.all(fact => fact is :outer_walls(_)) {
    reading.focus.it_means = focus.it_means
  }

  if @is_box {
    reading.facts.push_unique(:outer_walls(none))
  } else {
    reading.facts.retain(fact => fact is not :outer_walls(_))  // A size would make it a box.
  }

  reading
}
