// Gives rooms and things the names that the program calls them by, and works out which room a
// noun phrase means.
import unicode
import ./english { capitalized, is_among, ordinal, singular }
import ./nouns { Noun, is_possessive }
import ./room_kinds { kind_of }
import ./things { Thing }
import ./vocabulary { is_adjective, size_word }

// Words that tell one room from another of the same kind.
const positions = """
  front back rear side north south east west upstairs downstairs upper lower top spare guest
  master main entrance first second third fourth fifth sixth
  """

// The words of a room's name that come before its noun. Most adjectives only describe, so that
// "the cold kitchen" and "my mother's kitchen" are both the kitchen.
fn qualifiers(noun: Noun) -> List<Text> {
  modifiers = noun.modifiers().map(word => Text(if word == "other" { "second" } else { word }))
  head = noun.head()
  var found = modifiers.filter(word => {
    is_among(word, positions)
      or (head == "room" and not is_adjective(word) and not is_possessive(word))
  })

  if kind_of(head) != :private { return found }

  owners = modifiers.filter(is_possessive)
  if noun.is_mine and (found.is_empty() or not owners.is_empty()) {
    return [Text("your")] + owners + found
  }

  found = owners + found
  if not found.is_empty() or not is_among(head, "room bedroom") { return found }
  modifiers.filter(word => size_word(word) is not none or is_among(word, vocabulary.colors))
}

fn spelled(words: [Text]) -> Text {
  phrase = words.join(" ")
  if words[0] == "your" {
    phrase
  } else if is_possessive(words[0]) {
    capitalized(phrase)
  } else {
    "the {phrase}"
  }
}

fn owners_in(words: [Text]) -> List<Text> {
  words.filter(word => word == "your" or is_possessive(word))
}

fn could_mean(qualifiers: [Text], head: Str, name: Str) -> Bool {
  words = unicode.lower(name).words().map(word => Text(word))
  noun = words.last() else return false
  owners = owners_in(qualifiers)
  if not owners.is_empty() and owners != owners_in(words) { return false }
  synonyms = if owners.is_empty() { "hall hallway" } else { "room bedroom" }
  (noun == head or (is_among(noun, synonyms) and is_among(head, synonyms)))
    and qualifiers.all(word => words.has(word))
}

// "The room" and "this room" name none in particular.
pub fn is_vague(noun: Noun) -> Bool {
  noun.head() == "room" and noun.article is not :indefinite and qualifiers(noun).is_empty()
}

// If several known rooms would do, this takes the one that's being talked about, or else the
// newest.
pub fn known_room(noun: Noun, known: [Text], topic: Text?) -> Text? {
  (words, head) = (qualifiers(noun), noun.head())
  exact = spelled(words + [head])
  if known.has(exact) { return exact }
  if topic is some(name) and could_mean(words, head, name) { return name }
  try known.last_where(name => could_mean(words, head, name))
}

// The known room that the noun means, or else a name for a new one.
pub fn room_name(noun: Noun, known: [Text], topic: Text?) -> Text {
  (words, head) = (qualifiers(noun), noun.head())

  // A house has one kitchen, but "a bedroom" or "a closet" is one more.
  is_another = noun.article is :indefinite
    and (noun.count > 1
      or (words.is_empty() and kind_of(head) is some(:private | :nook | :service)))
  if not is_another {
    return known_room(noun, known, topic) else spelled(words + [head])
  }

  var name = spelled(words + [head]), number = 1
  while known.has(name) {
    number += 1
    name = spelled([ordinal(number)] + copy words + [head])
  }

  name
}

pub fn thing_of(noun: Noun) -> Thing {
  article = if noun.is_mine {
    "your "
  } else if is_possessive(noun.words[0]) and noun.article is :absent {
    ""
  } else {
    "the "
  }

  // What's left after the adjectives is a compound, such as "rocking horse".
  compound = noun.modifiers().filter(word => not is_adjective(word) and not is_possessive(word))
  Thing {
    name: "{article}{if article.is_empty() { capitalized(noun.written) } else { noun.written }}",
    noun: (compound.last_items(1) + [noun.head()]).join(" "),
    quality: copy noun.modifiers().last_where(is_adjective),
  }
}

// Whether the noun could be another way to speak of the thing, as "the wardrobe" is of "the old
// walnut wardrobe".
pub fn could_be(noun: Noun, thing: Thing) -> Bool {
  words = unicode.lower(thing.name).words().map(word => singular(word.trim_suffix(",")))
  noun.words.all(word => words.has(singular(word)))
}
