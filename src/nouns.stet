// Reads a noun phrase, such as "my sister's small, dark bedroom" or "a jar of buttons".
part destinations, owner_names

import unicode
import ./english { capitalized, is_among, singular }
import ./measures { measure_at, number_of, other_length_at }
import ./owners { bare, is_possessive }
import ./room_kinds
import ./things
import ./vocabulary { ends_noun_phrase, is_adjective }

pub type Article = definite | indefinite | absent

// Where something is said to be from the noun. The phrases have just one `place` for all of these.
pub type Relation = beside | behind | past | through

pub data Noun {
  article: Article,
  owner: Text = "",  // As in "your", "your big brother's", "the maid's" or "Aunt Mary's".
  is_ours: Bool = false,  // It came after "our", which makes "your" as "my" does.
  count: Int = 1,  // A small count that was spelled out, as in "two bedrooms".
  words: List<Text>,  // In lowercase, after the article. The last is the head.
  written: Text,  // The same words as they were written, with any tail such as "of buttons".
  is_destination: Bool = false,  // Someone goes to it, or into it.
  is_unvisited: Bool = false,  // Someone is said not to have been in it.
  relation: Relation? = none,
  is_after_adjective: Bool = false,  // One comes just before its relation, as in "dark behind".
  is_name: Bool = false,             // The writer is giving it to a new room, whatever its words.
}

pub fn Noun.last_word(self) -> Str { @words.last() else panic("a noun phrase has a word") }
pub fn Noun.head(self) -> Text { singular(@last_word()) }
pub fn Noun.modifiers(self) -> [Text] { @words[..@words.size - 1] }

// Whether it means one in particular, as "the piano" and "Mary's piano" do.
pub fn Noun.is_definite(self) -> Bool {
  @article is :definite or (@article is :absent and not @owner.is_empty())
}

// A bare word such as "steep" is read as a noun too, but isn't one of these.
pub fn Noun.is_countable(self) -> Bool { @article is not :absent or @head() != @last_word() }

// Whether the word is a name such as "Mr. Hall's", and so isn't a room.
pub fn Noun.is_person_at(self, at: Size) -> Bool {
  word = @words[at]
  is_possessive(word) and not @written.contains(word) and (@article is :absent or word.has(' '))
}

// The noun that ends with this word, as "Mum's room" does in "Mum's room's walls".
pub fn Noun.up_to(self, at: Size) -> Noun {
  var owner = @owner.words().list()
  for word in @words[at..].first_items(@words.size - 1 - at).filter(is_possessive) {
    for _ in word.words() { _ = owner.pop() }
  }

  words = @words[..at] + @words[at].trim_suffix("'s").words().map(word => Text(word))
  Noun { ..self, owner: owners.owner_in(owner.join(" ")), count: 1, words }
}

// The parlour in "the parlour's walls".
pub fn Noun.owning_room(self) -> Noun? {
  for at, word in @modifiers() {
    if word.strip_suffix("'s") is some(name)
        and room_kinds.kind_of(name) is not none
        and not @is_person_at(at) {
      return @up_to(at)
    }
  }

  none
}

// A sentence's words, both as they were written and in lowercase. An owner's name is one word, and
// "must have been" and the like are "was".
pub data Words { written: List<Text>, lower: List<Text> }

// How many words at the end are a way to say "was".
fn unsure_ending(words: [Text]) -> Size {
  match words.last_items(3).map(word => word.lower_ascii()) {
    ["must" | "may" | "might" | "would", "have", "been"] | ["used", "to", "be"] => 3
    [.., "must've" | "may've" | "might've" | "would've", "been"] => 2
    else => 0
  }
}

fn with_plain_was(words: [Text]) -> List<Text> {
  var plain = List<Text>()
  for word in words {
    plain.push(word)
    count = unsure_ending(plain)
    if count > 0 {
      plain.truncate(plain.size - count)
      plain.push("was")
    }
  }

  plain
}

pub fn Words.of(sentence: Str) -> Words {
  written = with_plain_was(english.words(sentence)).flat_map(measures.pieces)
  lower = written.map(word => unicode.lower(word))
  var words = Words { written, lower }.with_whole_in_laws().with_whole_names()
  if words.lower.size > 0 and not is_possessive(words.lower[0]) {
    words.written[0] = words.lower[0]
  }

  words
}

// Is empty past either end.
pub fn Words.at(self, index: Int) -> Str { @lower.get(index) else "" }

fn is_known_noun(word: Str) -> Bool {
  noun = singular(word)
  lists = [vocabulary.door_words, vocabulary.stair_words, vocabulary.house_words, vocabulary.fabric]
  room_kinds.kind_of(noun) is not none
    or things.kind_of(noun) is not none
    or lists.any(list => is_among(noun, list))
}

// There's no list of every verb, so this goes by the word's ending and its neighbors.
fn looks_like_verb(before: Str, word: Str, after: Str) -> Bool {
  if is_known_noun(word) or is_adjective(before) or is_possessive(before) { return false }
  if is_among(singular(before), vocabulary.stair_words) and is_among(word, vocabulary.stair_verbs) {
    return true
  }

  if is_known_noun(before) {
    return ["ed", "ing", "ly", "s"].any(ending => word.ends_with(ending)) or is_adjective(word)
  }

  ["ed", "ing", "ly"].any(ending => word.ends_with(ending))
    and not is_known_noun(after)
    and not is_among(word, "shed wing")
}

fn is_article(word: Str) -> Bool {
  is_among(word, vocabulary.definite_articles) or is_among(word, vocabulary.indefinite_articles)
}

// An owner begins a noun phrase in "we dusted Mary's piano", but not in "a stuffed child's bear".
fn Words.begins_with_owner(self, at: Size, has_article: Bool) -> Bool {
  before = @at(at - 1)
  is_possessive(@at(at))
    and not (is_possessive(before) or ends_noun_phrase(before))
    and not (is_adjective(before) and (has_article or not before.ends_with("ed")))
}

// "Front" and "back" are left out, since they're nouns in "the glass front of the dresser".
fn is_side(word: Str) -> Bool {
  rest = word.trim_prefix("north").trim_prefix("south").trim_prefix("-")
  is_among(rest, "east west")
    or (vocabulary.direction_of(word) is not none
      and not is_among(word, "front back rear")
      and not word.ends_with("ern"))
}

// Whether the words from here say where the noun before them was, as in "a pantry east of the hall"
// or "a sofa right by the door". They don't in "the far left of" or "a map of the Middle East".
fn Words.begins_bearing(self, at: Size) -> Bool {
  first = if is_among(@at(at), vocabulary.bearing_adverbs) { at + 1 } else { at }
  var end = first
  while is_side(@at(end)) { end += 1 }
  before = @at(at - 1)
  if end == first or is_side(before) or is_possessive(before) { return false }
  if is_among(before, "far very extreme immediate little top bottom upper lower") { return false }
  @at(end) == "of"
    or (is_known_noun(before)
      and not @has_capital(first)
      and (ends_noun_phrase(@at(end)) or is_among(@at(end), "side end")))
}

// As in "we went into the study after dinner".
const afterthoughts = "after before during since till whenever most first last together alone"

// Leaves out what has run on after a word that isn't known, as in "the darkroom before the war".
pub fn Noun.without_afterthought(self) -> Noun {
  for at in 1..@words.size {
    (before, word) = (@words[at - 1], @words[at])
    is_over = is_among(word, "{afterthoughts} years") or is_title(word)
    if is_over and not (is_adjective(before) or is_possessive(before) or is_possessive(word)) {
      return Noun { ..self, words: @words[..at] }
    }
  }

  self
}

// Returns the end of the run of adjectives and nouns that starts here.
fn Words.run_end(self, start: Size) -> Size {
  var end = start
  loop {
    (before, word, after) = (@at(end - 1), @at(end), @at(end + 1))
    is_filler = (end > start
        and is_among(word, ", and")
        and is_adjective(before)
        and is_adjective(after))
      or (is_among(word, "very rather quite back upstairs downstairs")
        and (end == start or not is_known_noun(before))
        and not ends_noun_phrase(after))
      or (word == "of" and before == "flight" and is_among(after, "stairs steps"))
      or (word == "still" and is_article(before) and after == "room")
    if not is_filler {
      if ends_noun_phrase(word) or measure_at(@lower[end..]) is not none { return end }
      if end > start and other_length_at(@lower[end..]) is not none { return end }
      if end > start and @begins_bearing(end) { return end }
      if end > start and is_among(word, afterthoughts) and room_kinds.kind_of(before) is not none {
        return end
      }

      if end > start and looks_like_verb(before, word, after) { return end }
      if end > start and @begins_with_owner(end, is_article(@at(start - 1))) { return end }
    }

    end += 1
  }
}

fn joined(words: [Text]) -> Text { words.join(" ").replace(" ,", ",") }

fn to_writer(phrase: Str) -> Text {
  phrase.words().map(word => if word is "my" | "our" { "your" } else { word }).join(" ")
}

// `has_the` is for an owner that isn't a personal name, as in "a maid's room".
fn owner_of(article: Str, has_the: Bool, modifiers: [Text]) -> Text {
  names = modifiers.filter(word => is_possessive(word.lower_ascii())).join(" ")
  if names.is_empty() {
    return if article is "my" | "our" | "your" { owners.writer } else { "" }
  }

  if has_the { return to_writer("the {names}") }
  to_writer(if is_among(article, determiners) { "{article} {names}" } else { capitalized(names) })
}

// In "a 12 by 10 den", the noun is read from after the measurement. This finds its article, or else
// returns `start`.
fn Words.article_at(self, start: Size) -> Size {
  if is_article(@at(start)) { return start }
  at = @lower[..start].find_last_where(
    word => is_among(word, "a an") or not measures.is_measure_word(word)
  ) else return start
  if is_article(@at(at)) { at } else { start }
}

// Whether the article belongs to any owner in the run of words from `at`. It doesn't in "a pile of
// Mum's books" or "In the dark Mum's room was cold".
fn Words.introduces_owner(self, article: Size, at: Size, count: Int) -> Bool {
  is_leading_in = article == 1 and not is_possessive(@at(at)) and @has_capital(at + 1)
  (is_among(@at(article), "the a an another") or count > 1)
    and @at(at - 1) != "of"
    and not is_leading_in
}

fn Words.relation_before(self, start: Size) -> Relation? {
  match (@at(start - 2), @at(start - 1)) {
    (_, "behind" | "beyond") => :behind
    (_, "past") => :past
    (_, "through") => :through
    (_, "beside" | "between") | ("next" | "adjacent", "to") | ("front", "of") => :beside
    else => none
  }
}

// Returns the noun phrase that starts here, and the index of the word after it.
pub fn Words.noun_at(self, start: Size) -> (Noun, Size)? {
  var at = start, article = Article.absent, count = 1
  if is_among(@at(at), vocabulary.definite_articles) { article = :definite }
  if is_among(@at(at), vocabulary.indefinite_articles) { article = :indefinite }
  if article is not :absent { at += 1 }
  if is_among(@at(at), vocabulary.amounts) and @at(at + 1) == "of" { at += 2 }
  if number_of(@at(at)) is not none and measure_at(@lower[at..]) is none {
    if "two three four five six".words().list().find(@at(at)) is some(index) { count = index + 2 }
    if article is :absent { article = :indefinite }
    at += 1
  }

  end = @run_end(at)
  words = @lower[at..end].filter(word => not is_among(word, ", and very rather quite"))
  if words.is_empty() { return none }

  // "A jar of buttons" is one thing, but "the hall of mirrors" is the hall.
  var tail_end = end
  if @at(end) == "of" and room_kinds.kind_of(@at(end - 1)) is none {
    // "The corner of Mary's room" has a room in it, which is read separately.
    tail = @lower[end + 1..@run_end(end + 1)]
    if tail.last() is some(last)
        and not (tail.any(is_possessive) and room_kinds.kind_of(last) is not none) {
      tail_end = end + 1 + tail.size
    }
  }

  written = to_writer(joined(@written[at..tail_end]))
  first = @article_at(start)
  owner = owner_of(@at(start), @introduces_owner(first, at, count), @written[at..end - 1])
  noun = Noun {
    article,
    owner,
    is_ours: @at(start) == "our",
    count,
    words,
    written,
    is_destination: @is_destination(first),
    is_unvisited: @is_unvisited(first),
    relation: @relation_before(first),
    is_after_adjective: vocabulary.is_listed_adjective(@at(first - 2)),
  }

  (noun, tail_end)
}
