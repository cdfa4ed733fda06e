// Cuts a sentence into clauses, and each clause into phrases.
part corrections, door_denials

import ./english { is_among, singular }
import ./extents { Extent }
import ./grid { Direction }
import ./measures { measure_at, other_length_at }
import ./nouns { Noun, Words }
import ./room_kinds
import ./vocabulary { direction_of, ends_noun_phrase, is_adjective, is_verb, size_word }

// "The door" may be one that the house has already, but "a door" and "the other door" can't be.
// The front door and the back door are `outer`.
pub type Which = the | another | outer

pub type Phrase =
  | noun(Noun)
  | door(Which)
  | missing_door  // The door in "no door" or "never a door".
  | stairs(Which, name: Text)  // The name tells one flight from another, as "back stairs" does.
  | known_way  // A door or stairs that has turned out to be one that the house has already.
  | way(Direction)  // "north", "on the left"
  | doors_away  // "two doors down from", which gives no place
  | end_of  // Comes before the `place` in "at the end of".
  | place(Direction?)  // "north of", "next to"
  | wall(Direction)  // "the north wall"
  | house_side(Direction)  // "the back of the house"
  | storey(Int)
  | extent(Extent)
  | impossible_size
  | word(Text)

pub fn Phrase.is_word(self, list: Str) -> Bool { self is :word(word) and is_among(word, list) }

pub fn Phrase.is_verb(self) -> Bool { self is :word(word) and is_verb(word) }

// Whether it comes between the items of a list.
pub fn is_joint(phrase: Phrase) -> Bool { phrase.is_word(", and") }

// Whether what follows it only says where something else was, as in "by the stairs".
pub fn is_locating(phrase: Phrase) -> Bool {
  phrase is :place(_) or phrase.is_word("of on at by near against opposite")
}

pub fn is_way(phrase: Phrase) -> Bool { phrase is :door(_) | :stairs(_, _) }

pub fn is_having(phrase: Phrase) -> Bool { phrase.is_word("had has held contained with") }

// Whether the phrase could be left out, as "really" and "of course" could.
pub fn is_aside(phrase: Phrase) -> Bool {
  phrase.is_word(", really once just also always perhaps maybe i think of")
    or (phrase is :noun(noun)
      and noun.article is :absent
      and noun.words is [word]
      and (word.ends_with("ly") or word == "course"))
}

// The first row that matches is used.
table Idiom    | words: Str            | phrase: Phrase {
  next_to      | "next to"             | :place(none)
  next_door    | "next door to"        | :place(none)
  adjacent     | "adjacent to"         | :place(none)
  in_front     | "in front of"         | :place(none)
  at_the_end   | "at the end of"       | :place(none)
  far_end      | "at the far end of"   | :place(none)
  other_end    | "at the other end of" | :place(none)
  shared_wall  | "shared a wall with"  | :place(none)
  backed       | "backed onto"         | :place(none)
  joined_to    | "joined to"           | :place(none)
  connected_to | "connected to"        | :place(none)
  compared     | "compared with"       | :word("than")
  ground_floor | "the ground floor"    | :storey(0)
  first_floor  | "the first floor"     | :storey(1)
  second_floor | "the second floor"    | :storey(2)
}

const nearby =
  "off beside behind beyond past across between through adjoined adjoining joined connected linked"

// What was read, and the index of the word after it.
data Match { phrases: List<Phrase>, end: Size, noun: Noun? = none }

fn one(take phrase: Phrase, end: Size) -> Match { Match { phrases: [phrase], end } }

fn bearing_at(words: Words, start: Size) -> Match? {
  has_article = is_among(words.at(start), "the my your its")
  at = if has_article or is_among(words.at(start), vocabulary.bearing_adverbs) {
    start + 1
  } else {
    start
  }

  direction = try direction_of(words.at(at))
  if words.at(at + 1) == "wall" { return one(:wall(direction), at + 2) }

  end = if is_among(words.at(at + 1), "side end") { at + 2 } else { at + 1 }
  if not ends_noun_phrase(words.at(end)) { return none }  // It's "the north bedroom".
  if words.at(end) == "of" and is_among(words.at(end + 2), vocabulary.house_words) {
    return one(:house_side(direction), end + 3)
  }

  if words.at(end) == "of" { return one(:place(direction), end + 1) }

  // These have other meanings, as in "we left" and "right beside".
  if not has_article and is_among(words.at(at), "left right back front") { return none }
  one(:way(direction), end)
}

fn preposition_at(words: Words, at: Size) -> Match? {
  word = words.at(at)
  is_before_stairs = is_among(singular(words.at(at + 2)), vocabulary.stair_words)
  phrase: Phrase = match word {
    "above" | "over" => :place(:up)
    "below" | "under" | "beneath" | "underneath" => :place(:down)
    "down" | "along" if words.at(at + 1) == "the" and not is_before_stairs => :place(none)
    "descended" if is_before_stairs => :way(:down)
    "ascended" | "mounted" if is_before_stairs => :way(:up)
    "up" => :way(:up)
    "down" => :way(:down)
    "upstairs" if ends_noun_phrase(words.at(at + 1)) => :storey(1)
    "downstairs" if ends_noun_phrase(words.at(at + 1)) => :storey(0)
    _ if is_among(word, nearby) => :place(none)
    else => return none
  }

  var found = one(phrase, at + 1)
  if phrase is :place(_) and is_among(word, vocabulary.within) {
    found.phrases.insert(0, :word(word))
  }

  found
}

// Reads "one door down from" and "a few doors further along", but not "two doors down to the
// cellar", or doors that a room "had".
fn doors_away_at(words: Words, start: Size) -> Match? {
  var at = start
  while measures.number_of(words.at(at)) is not none
      or is_among(words.at(at), "a few couple several some many")
      or (at > start and is_among(words.at(at), "of or more")) {
    at += 1
  }

  is_one = words.at(at) == "door" and is_among(words.at(start), "one 1")
  if at == start or not (is_one or words.at(at) == "doors") { return none }
  way = if is_among(words.at(at + 1), "further farther") { at + 2 } else { at + 1 }
  before = words.lower[..start].last_items(2)
  are_doors = before is [.., "had" | "has" | "with"] | ["there", "were" | "are"]
    or (is_one and before is ["there", "was" | "is"])
    or is_among(words.at(way + 1), "to into")
    or (words.at(way + 1) == "the" and is_among(words.at(way + 3), vocabulary.leading_verbs))
  if are_doors or not is_among(words.at(way), "down up along") { return none }
  one(:doors_away, if words.at(way + 1) == "from" { way + 2 } else { way + 1 })
}

fn which_way(noun: Noun, words: Words, start: Size) -> Which {
  if words.at(start) == "its" { return :another }  // That gives the room that it leads from.
  is_outer = is_among(noun.head(), "door doorway")
    and noun.modifiers().any(word => is_among(word, "front back rear"))
    and noun.modifiers().all(word => room_kinds.kind_of(word) is none)
  if is_outer { return :outer }

  is_definite = noun.is_definite() or (noun.article is :absent and words.at(start - 1) == "that")
  is_another = noun.modifiers().any(word => is_among(word, "other second third"))
  if is_definite and not is_another { :the } else { :another }
}

// The name of any flight that's just called stairs or a staircase, however it's described.
pub const plain_stairs = "stairs"

const flight_words =
  "back rear side outside outer secret hidden service servant's servants' maid's maids'"

fn flight_name(noun: Noun) -> Text {
  telling = noun.modifiers().filter(
    word => is_among(word, flight_words) or room_kinds.kind_of(word) is some(:loft | :cellar)
  )
  head: Text = match noun.head() {
    "step" => "steps"
    "ladder" => "ladder"
    else => plain_stairs
  }

  (telling + [head]).join(" ")
}

fn phrases_of_noun(noun: Noun, words: Words, start: Size, end: Size) -> List<Phrase> {
  if noun.article is :absent and noun.words.all(is_adjective) {
    return noun.words.filter_map(
      word => size_word(word).map(size => Phrase.extent(:described(size)))
    )
  }

  // "The kitchen table" and "the kitchen door" speak of the kitchen too.
  var phrases = List<Phrase>()
  if noun.article is :definite
      and room_kinds.kind_of(noun.modifiers().join(" ")) is not none
      and room_kinds.kind_of(noun.head()) is none {
    phrases.append([
      :word("in"),
      :noun(Noun { ..noun, words: noun.modifiers(), is_unvisited: false }),
    ])
  }

  which = which_way(noun, words, start)
  if is_among(noun.head(), vocabulary.door_words) {
    phrases.push(if is_denied_door(noun, words, start, end) { :missing_door } else { :door(which) })
    if is_among(noun.modifiers().join(""), "north east south west")
        and direction_of(noun.words[0]) is some(side) {
      phrases.push(:way(side))
    }
  } else {
    phrases.push(
      if is_among(noun.head(), vocabulary.stair_words) {
        :stairs(which, flight_name(noun))
      } else {
        :noun(noun)
      }
    )
  }

  phrases
}

// Whether the phrases begin with the three that "the kitchen table" is read as.
pub fn has_setting(phrases: [Phrase]) -> Bool {
  phrases is [:word("in"), :noun(room), :noun(thing), ..] and thing.modifiers() == room.words
}

// A clause that begins "the parlour's sofa" is set in the parlour.
fn setting_of(noun: Noun, words: Words, start: Size, end: Size) -> List<Phrase> {
  room = noun.owning_room() else return []
  before = words.at(start - 1)
  is_subject = start == 0
    or (is_verb(words.at(end))
      and (is_among(before, ", and all that remember {vocabulary.conjunctions}")
        or not ends_noun_phrase(before)))
  if is_subject and room_kinds.kind_of(noun.head()) is none {
    [:word("in"), :noun(room)]
  } else {
    []
  }
}

fn match_at(words: Words, at: Size) -> Match {
  for idiom in Idiom.all {
    wanted = idiom.words.words().list()
    if List.filled_by(wanted.size, i => words.at(at + i) == wanted[i]).all(is_same => is_same) {
      var found = one(idiom.phrase, at + wanted.size)
      if wanted.has("end") { found.phrases.insert(0, :end_of) }
      return found
    }
  }

  if doors_away_at(words, at) is some(found) { return found }

  // The article in "a 12 by 10 kitchen" is skipped, since a measurement can begin with one.
  if measure_at(words.lower[at..]) is some(measure) {
    return one(
      if measure.extent is some(extent) { :extent(extent) } else { :impossible_size },
      at + measure.word_count,
    )
  }

  if other_length_at(words.lower[at..]) is some(count) { return one(:word("length"), at + count) }

  // "You step into the den" speaks of no stairs.
  if words.at(at) == "step" and is_among(words.at(at - 1), "{vocabulary.people} would to") {
    return one(:word("step"), at + 1)
  }

  if (bearing_at(words, at) else preposition_at(words, at)) is some(found) { return found }
  if words.noun_at(at) is some((noun, end)) {
    return Match {
      phrases: setting_of(noun, words, at, end) + phrases_of_noun(noun, words, at, end),
      end,
      noun,
    }
  }

  one(:word(words.at(at)), at + 1)
}

pub fn has_verb(phrases: [Phrase]) -> Bool {
  phrases.any(phrase => phrase.is_verb() or phrase.is_word(vocabulary.negated_verbs))
}

// The position of the noun or pronoun that the clause is about.
pub fn subject_of(phrases: [Phrase]) -> Size? {
  for at, phrase in phrases {
    is_candidate =
      phrase is :noun(_) | :door(_) | :stairs(_, _) or phrase.is_word("it this {vocabulary.people}")
    is_object = phrases.get(at - 1) is some(cue)
      and (cue is :place(_) or cue.is_word("in on at of from to by against"))
    if is_candidate and not is_object { return at }
  }

  none
}

// Whether the phrases after an "and" or a comma stand alone, and aren't just more of a list.
fn stands_alone(before: [Phrase], after: [Phrase]) -> Bool {
  part = after[..after.find_where(is_joint) else after.size]
  if part is [:word(first), ..] and first.ends_with("ing") { return false }
  places_a_noun = part.filter(phrase => not phrase.is_word("to on at"))
      is [:noun(_), :place(some(side)) | :way(side), ..]
    and side.is_level

  // "A clock on the stairs and a chest at the top of the stairs" are in different rooms.
  changes_floor = [before, part].all(each => each.any(phrase => phrase is :stairs(:the, _)))
    and (before + part).any(phrase => phrase is :noun(noun) and noun.head() == "top")
  has_verb(before) and (has_verb(part) or places_a_noun or changes_floor)
}

pub data Clause {
  phrases: List<Phrase>,
  nouns: List<Noun> = [],  // Including those that became a door or stairs, or were taken back.
  is_relative: Bool,  // It began with a word such as "which", so it's about the noun before that.
  is_pointing: Bool = false,  // It began with a "that" that has no such noun.
}

pub fn clauses(sentence: Words) -> List<Clause> {
  words = with_between_last(sentence)
  var phrases = List<Phrase>(), noun_at = Map<Int, Noun>(), at = 0
  while at < words.lower.size {
    // "The door that led to the den" is just "the door leading to the den".
    is_leading = (phrases is [.., :door(:the | :outer) | :stairs(_, _)]
        or phrases is [.., :stairs(_, _), :word(",")])
      and is_among(words.at(at), "that which")
      and is_among(words.at(at + 1), "led leads opened opens")
    found = if is_leading { one(:word("leading"), at + 2) } else { match_at(words, at) }
    if found.noun is some(noun) { noun_at[phrases.size] = noun }
    phrases.extend(found.phrases)
    at = found.end
  }

  taken_back = take_back_wrong_places(edit phrases)
  var done = List<Clause>(), clause = Clause { phrases: [], is_relative: false }
  for index, phrase in phrases {
    if noun_at.get(index) is some(noun) { clause.nouns.push(noun) }
    if taken_back.has(index) { continue }
    is_relative = phrase.is_word(vocabulary.relatives)
    if is_relative
        or phrase.is_word(vocabulary.conjunctions)
        or (is_joint(phrase) and stands_alone(clause.phrases, phrases[index + 1..])) {
      has_noun = clause.phrases.last() is some(last)
        and (is_way(last)
          or (last is :noun(noun) and (noun.article is not :absent or noun.is_definite())))
      is_pointing = phrase.is_word("that") and not has_noun
      done.push(replace(edit clause, Clause { phrases: [], is_relative, is_pointing }))
    } else {
      clause.phrases.push(phrase)
    }
  }

  done.push(clause)
  done.filter(each => not each.phrases.is_empty())
}
