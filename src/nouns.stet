// Reads a noun phrase, such as "my sister's small, dark bedroom" or "a jar of buttons".
import unicode
import ./english { is_among, singular }
import ./measures { measure_at, number_of }
import ./room_kinds
import ./things
import ./vocabulary { ends_noun_phrase, is_adjective }

pub type Article = definite | indefinite | absent

pub data Noun {
  article: Article,
  is_mine: Bool = false,  // Whether it began with "my" or "our".
  count: Int = 1,  // A small count that was spelled out, as in "two bedrooms".
  words: List<Text>,  // In lowercase, after the article. The last is the head.
  written: Text,  // The same words as they were written, with any tail such as "of buttons".
}

pub fn Noun.last_word(self) -> Str { @words.last() else panic("a noun phrase has a word") }
pub fn Noun.head(self) -> Text { singular(@last_word()) }
pub fn Noun.modifiers(self) -> [Text] { @words[..@words.size - 1] }

pub fn is_possessive(word: Str) -> Bool { word.ends_with("'s") or word.ends_with("s'") }

// A sentence's words, both as they were written and in lowercase.
pub data Words { written: List<Text>, lower: List<Text> }

pub fn Words.of(sentence: Str) -> Words {
  var written = english.words(sentence).flat_map(measures.pieces)
  lower = written.map(word => unicode.lower(word))
  if written.size > 0 { written[0] = lower[0] }
  Words { written, lower }
}

// Is empty past either end.
pub fn Words.at(self, index: Int) -> Str { @lower.get(index) else "" }

fn is_known_noun(word: Str) -> Bool {
  noun = singular(word)
  lists = [vocabulary.door_words, vocabulary.stair_words, vocabulary.house_words, vocabulary.fabric]
  room_kinds.kind_of(noun) is not none
    or things.kind_of(noun) is not none
    or lists.any(list => is_among(noun, list))
}

// There's no list of every verb, so this goes by the word's ending and its neighbors.
fn looks_like_verb(before: Str, word: Str, after: Str) -> Bool {
  if is_known_noun(word) or is_adjective(before) or is_possessive(before) { return false }
  if is_known_noun(before) {
    return ["ed", "ing", "ly", "s"].any(ending => word.ends_with(ending)) or is_adjective(word)
  }

  ["ed", "ing", "ly"].any(ending => word.ends_with(ending)) and not is_known_noun(after)
}

// Returns the end of the run of adjectives and nouns that starts here.
fn Words.run_end(self, start: Size) -> Size {
  var end = start
  loop {
    (before, word, after) = (@at(end - 1), @at(end), @at(end + 1))
    is_filler = (end > start
        and is_among(word, ", and")
        and is_adjective(before)
        and is_adjective(after))
      or (is_among(word, "very rather quite back upstairs downstairs")
        and (end == start or not is_known_noun(before))
        and not ends_noun_phrase(after))
    if not is_filler {
      if ends_noun_phrase(word) or measure_at(@lower[end..]) is not none { return end }
      if end > start and looks_like_verb(before, word, after) { return end }
    }

    end += 1
  }
}

// Returns the noun phrase that starts here, and the index of the word after it.
pub fn Words.noun_at(self, start: Size) -> (Noun, Size)? {
  var at = start, article = Article.absent, count = 1
  if is_among(@at(at), vocabulary.definite_articles) { article = :definite }
  if is_among(@at(at), vocabulary.indefinite_articles) { article = :indefinite }
  if article is not :absent { at += 1 }
  if is_among(@at(at), vocabulary.amounts) and @at(at + 1) == "of" { at += 2 }
  if number_of(@at(at)) is not none and measure_at(@lower[at..]) is none {
    if "two three four five six".words().list().find(@at(at)) is some(index) { count = index + 2 }
    if article is :absent { article = :indefinite }
    at += 1
  }

  end = @run_end(at)
  words = @lower[at..end].filter(word => not is_among(word, ", and very rather quite"))
  if words.is_empty() { return none }

  // "A jar of buttons" is one thing, but "the hall of mirrors" is the hall.
  var tail_end = end
  if @at(end) == "of" and room_kinds.kind_of(@at(end - 1)) is none and @run_end(end + 1) > end + 1 {
    tail_end = @run_end(end + 1)
  }

  written = @written[at..tail_end].join(" ").replace(" ,", ",")
  (Noun { article, is_mine: is_among(@at(start), "my our"), count, words, written }, tail_end)
}
