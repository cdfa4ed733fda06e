// Gives rooms and things the names that the program calls them by, and works out which room a
// noun phrase means.
import unicode
import ./english { capitalized, is_among, ordinal, singular }
import ./nouns { Noun }
import ./owners { is_possessive, is_same_owner, key_words, owner_in }
import ./room_kinds { kind_of }
import ./things { Thing }
import ./vocabulary { is_adjective, size_word }

// Words that tell one room from another of the same kind.
const positions = """
  front back rear side north south east west upstairs downstairs upper lower top spare guest
  master main entrance first second third fourth fifth sixth
  """

// The words of a room's name that come between its owner and its noun. Most adjectives only
// describe, so that "the cold kitchen" is the kitchen.
fn qualifiers(noun: Noun) -> List<Text> {
  modifiers = noun.modifiers().map(word => Text(if word == "other" { "second" } else { word }))
  head = noun.head()
  found = modifiers.filter(word => {
    is_among(word, positions)
      or (head == "room" and not is_adjective(word) and not is_possessive(word))
  })

  if not (found.is_empty() and noun.owner.is_empty() and is_among(head, "room bedroom")) {
    return found
  }

  modifiers.filter(word => size_word(word) is not none or is_among(word, vocabulary.colors))
}

// "My room" is the writer's own, but "our kitchen" and "our dining room" are everyone's.
fn room_owner(noun: Noun) -> Str {
  if kind_of(noun.head()) != :private { return "" }
  if noun.owner == "your" and not qualifiers(noun).is_empty() { "" } else { noun.owner }
}

fn spelled(owner: Str, noun: Noun) -> Text {
  "{if owner.is_empty() { "the" } else { owner }} {(qualifiers(noun) + [noun.head()]).join(" ")}"
}

fn could_mean(owner: Str, qualifiers: [Text], head: Str, name: Str) -> Bool {
  words = name.trim_prefix(owner_in(name)).words().list()
  noun = words.last() else return false
  if not owner.is_empty() and not is_same_owner(owner, owner_in(name)) { return false }
  synonyms = if owner.is_empty() { "hall hallway" } else { "room bedroom" }
  (noun == head or (is_among(noun, synonyms) and is_among(head, synonyms)))
    and qualifiers.all(word => words.has(word))
}

// "The room" and "this room" name none in particular.
pub fn is_vague(noun: Noun) -> Bool {
  noun.article is not :indefinite and spelled(noun.owner, noun) == "the room"
}

// If several known rooms would do, this takes the one that's being talked about, or else the
// newest.
pub fn known_room(noun: Noun, known: [Text], topic: Text?) -> Text? {
  (owner, words, head) = (room_owner(noun), qualifiers(noun), noun.head())
  exact = spelled(owner, noun)
  if known.has(exact) { return exact }
  if topic is some(name) and could_mean(owner, words, head, name) { return name }
  try known.last_where(name => could_mean(owner, words, head, name))
}

// The known room that the noun means, or else a name for a new one.
pub fn room_name(noun: Noun, known: [Text], topic: Text?) -> Text {
  (head, first_name) = (noun.head(), spelled(room_owner(noun), noun))

  // A house has one kitchen, but "a bedroom" or "a closet" is one more.
  is_another = noun.article is :indefinite
    and (noun.count > 1
      or (first_name == "the {head}" and kind_of(head) is some(:private | :nook | :service)))
  if not is_another { return known_room(noun, known, topic) else first_name }

  var name = copy first_name, number = 1
  while known.has(name) {
    number += 1
    name = "the {ordinal(number)} {first_name.trim_prefix("the ")}"
  }

  name
}

pub fn thing_of(noun: Noun) -> Thing {
  whose = noun.owner.cut(' ').0
  article = if is_among(whose, "your his her their") {
    "{whose} "
  } else if is_possessive(noun.words[0]) and noun.article is :absent {
    ""
  } else {
    "the "
  }

  // What's left after the adjectives is a compound, such as "rocking horse".
  compound = noun.modifiers().filter(word => not is_adjective(word) and not is_possessive(word))
  Thing {
    name: "{article}{if article.is_empty() { capitalized(noun.written) } else { noun.written }}",
    noun: (compound.last_items(1) + [noun.head()]).join(" "),
    quality: copy noun.modifiers().last_where(is_adjective),
  }
}

// Whether the noun could be another way to speak of the thing, as "the wardrobe" is of "the old
// walnut wardrobe".
pub fn could_be(noun: Noun, thing: Thing) -> Bool {
  words = unicode.lower(thing.name).words().map(word => singular(word.trim_suffix(",")))
  noun.words.all(word => {
    if is_possessive(word) {
      key_words(word).all(each => key_words(owner_in(thing.name)).has(each))
    } else {
      words.has(singular(word))
    }
  })
}
