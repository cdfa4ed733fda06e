// Gives rooms and things the names that the program calls them by, and works out which room a
// noun phrase means.
part my_rooms

import unicode
import ./english { capitalized, is_among, ordinal, singular }
import ./facts { KnownRoom }
import ./nouns { Noun }
import ./owners {
  could_be_owner, is_parent, is_possessive, is_same_owner, key_words, owner_in, writer,
}
import ./room_kinds { kind_of }
import ./things { Thing }
import ./vocabulary { is_adjective, size_word }

// Words that tell one room from another of the same kind.
const positions = """
  front back rear side north south east west upstairs downstairs upper lower top spare guest
  master main entrance first second third fourth fifth sixth
  """

// The words of a room's name that come between its owner and its noun. Most adjectives only
// describe, so that "the cold kitchen" is the kitchen.
fn qualifiers(noun: Noun) -> List<Text> {
  modifiers = noun.modifiers().map(word => Text(if word == "other" { "second" } else { word }))
  head = noun.head()
  if noun.is_name and whole_name(noun) is [_, ..] { return whole_name(noun) }
  found = modifiers.filter(word => {
    is_among(word, positions)
      or (head == "room" and not is_adjective(word) and not is_possessive(word))
  })

  if not (found.is_empty() and noun.owner.is_empty() and is_among(head, "room bedroom")) {
    return found
  }

  telling = modifiers.filter(is_size_or_color)
  if noun.is_name and telling.is_empty() and head == "room" { modifiers } else { telling }
}

fn is_size_or_color(word: Str) -> Bool {
  size_word(word) is not none or is_among(word, vocabulary.colors)
}

// The same words, for a name that's given whole. An adjective is a part of "the cold store" or "the
// china cupboard", whose nouns aren't rooms without one.
fn whole_name(noun: Noun) -> List<Text> {
  is_a_room = kind_of(noun.head()) is not none or noun.head().ends_with("room")
  noun.modifiers()
    .filter(word => {
      is_describing =
        size_word(word) is not none or word == "old" or (is_a_room and is_adjective(word))
      not is_describing and not is_possessive(word)
    })
    .map(word => Text(if word == "other" { "second" } else { word }))
}

// The words that a room's name only has because it was given whole, such as "airing".
fn own_words(room: Str) -> List<Text> {
  var words = room.trim_prefix(owner_in(room)).words().map(word => Text(word))
  head = words.pop() else ""
  words.filter(word => {
    is_usual = is_among(word, "the {positions}")
      or (is_among(head, "room bedroom") and is_size_or_color(word))
      or (head == "room" and not is_adjective(word))
    not is_usual
  })
}

pub fn has_own_words_of(room: Str, noun: Noun) -> Bool {
  own_words(room).all(word => noun.words.has(word))
}

// Whether the noun's last word is known to mean something that isn't a room.
pub fn is_other_than_a_room(noun: Noun) -> Bool {
  head = noun.head()
  things.kind_of(head) is not none
    or vocabulary.is_scenery(head)
    or is_among(noun.last_word(), vocabulary.house_words)
}

// For a noun and a room that end with the same word. "The hole" can be short for the coal hole, but
// "a mouse hole" can't, and "the cupboard" isn't the airing cupboard.
fn could_be_called(room: KnownRoom, noun: Noun) -> Bool {
  own = own_words(room.name)
  has_other_words = noun.modifiers().any(
    word => not (is_adjective(word)
      or is_possessive(word)
      or is_among(word, positions)
      or own.has(word))
  )
  is_whole = has_own_words_of(room.name, noun)
    and (owner_in(room.name).is_empty() or not noun.owner.is_empty())
  if is_other_than_a_room(noun) {
    return is_whole and not has_other_words and noun.article is not :indefinite
  }

  is_whole
    or ((own.is_empty() or not (has_other_words or noun.owner.starts_with("the ")))
      and (kind_of(noun.head()) is not none or noun.article is not :indefinite))
}

// A house has one of each of these, whoever's it was.
const shared_rooms = "kitchen hall hallway"

fn spelled(owner: Str, noun: Noun) -> Text {
  last = if noun.is_name { Text(noun.last_word()) } else { noun.head() }
  "{if owner.is_empty() { "the" } else { owner }} {(qualifiers(noun) + [last]).join(" ")}"
}

// "The room" and "this room" name none in particular. Nor does "the dark room", unless it's known.
pub fn is_vague(noun: Noun, known: [KnownRoom] = []) -> Bool {
  noun.article is not :indefinite
    and spelled(noun.owner, noun) == "the room"
    and not (noun.words.size > 1 and known.any(room => room.name == "the {noun.words.join(" ")}"))
}

// As in "my favourite room" and "the darkest room".
pub fn is_ranked_room(noun: Noun) -> Bool {
  noun.head() == "room"
    and noun.modifiers().any(
      word => is_among(word, "favourite favorite")
        or (word.ends_with("est") and not is_among(word, "guest west"))
    )
}

// The rooms of the sort that the noun speaks of, whoever they belonged to.
fn rooms_like(noun: Noun, known: [KnownRoom]) -> List<KnownRoom> {
  claim every room in result { known.has(room) }

  (wanted, head) = (qualifiers(noun), noun.head())
  heads = match head {
    "hall" | "hallway" => "hall hallway"
    "room" | "bedroom" if not room_owner(noun).is_empty() => "room bedroom"
    else => head[..]
  }

  is_my_bedroom = means_my_bedroom(noun)
  known.filter(room => {
    if is_my_bedroom and not names_my_bedroom(room.name) { return false }
    last = room.name.cut_last(' ').1 else ""
    (is_among(last, heads) or last == noun.last_word())
      and wanted.all(word => is_among(word, room.name.trim_prefix(room.owner)))
      and could_be_called(room, noun)
  })
}

// If a shortened name fits several owners, it means the one whose room is the newest.
fn owned_by(owner: Str, rooms: [KnownRoom]) -> List<KnownRoom> {
  claim every room in result { rooms.has(room) }

  meant = rooms.last_where(room => is_same_owner(owner, room.owner))
    else rooms.last_where(room => could_be_owner(owner, room.owner))
  if meant is some(found) {
    return rooms.filter(room => is_same_owner(found.owner, room.owner))
  }

  // The kitchen can turn out to be "my mother's kitchen", if it's nobody else's.
  rooms.filter(room => room.owner.is_empty() and could_pass_to(owner, room.name))
}

// The position of the room with the longest name that was given whole, and that the noun repeats.
fn named_in_full(noun: Noun, rooms: [KnownRoom]) -> Size? {
  lengths =
    rooms.map(room => if has_own_words_of(room.name, noun) { own_words(room.name).size } else { 0 })
  longest = try lengths.find_max_by(length => length)
  if lengths[longest] > 0 { longest } else { none }
}

// The known rooms that the noun could mean, oldest first.
pub fn possible_rooms(noun: Noun, known: [KnownRoom]) -> List<Text> {
  claim every name in result {
    any room in known { room.name == name }
  }

  owner = room_owner(noun)
  var rooms = rooms_like(noun, known)

  // The number in "the second maids' room" reads like a part of its owner.
  full_name = spelled(owner, noun)
  if owner.starts_with("the ") and rooms.any(room => room.name == full_name) { return [full_name] }
  if not owner.is_empty() { rooms = owned_by(owner, rooms) }
  if named_in_full(noun, rooms) is some(at) { return [rooms[at].name] }
  plain_name = spelled("", noun)
  exact = rooms.first_where(
    room => room.name == plain_name
      or (not owner.is_empty() and room.name == spelled(room.owner, noun))
  )
  if exact is some(room) { [room.name] } else { rooms.map(room => room.name) }
}

// If several known rooms would do, this takes the one that's being talked about, or else the
// newest.
pub fn known_room(noun: Noun, known: [KnownRoom], topic: Text?) -> Text? {
  names = possible_rooms(noun, known)
  if topic is some(name) and names.has(name) { name } else { try names.last() }
}

// The known room that's named anywhere in the noun, as in "Mary's bedroom door" or "the kitchen's
// walls". A noun such as "a closet" counts only if `is_any_noun`.
pub fn room_named_in(noun: Noun, known: [KnownRoom], topic: Text?, is_any_noun: Bool) -> Text? {
  for at, word in reverse noun.words {
    ending = " {word.trim_suffix("'s").words().last() else ""}"
    could_be_room = is_among(ending.trim(), "room bedroom hall hallway")
      or known.any(each => each.name.ends_with(ending))
    if noun.is_person_at(at) or not could_be_room { continue }
    room = noun.up_to(at)
    if is_other_than_a_room(room) and known_room(room, known, topic) is none { continue }
    if is_vague(Noun { ..room, article: :definite }, known)
        or not (is_any_noun or room.is_definite()) {
      return none
    }

    return known_room(room, known, topic)
  }

  none
}

// The known room that the noun means, or else a name for a new one.
fn room_name(noun: Noun, known: [KnownRoom], topic: Text?) -> Text {
  (head, plain_name) = (noun.head(), spelled("", noun))

  // "A kitchen" is the kitchen, but "a bedroom" or "a closet" is one more.
  is_the_only_one = is_among(head, shared_rooms) and not known.any(room => room.name == plain_name)
  first_name = if is_the_only_one { plain_name } else { spelled(room_owner(noun), noun) }
  if noun.is_name { return first_name }
  is_another = noun.article is :indefinite
    and (noun.count > 1
      or (first_name == "the {head}" and kind_of(head) is some(:private | :nook | :service)))
  if not is_another { return known_room(noun, known, topic) else first_name }

  var name = copy first_name, number = 1
  while known.any(room => room.name == name) {
    number += 1
    name = "the {ordinal(number)} {first_name.trim_prefix("the ")}"
  }

  name
}

// Returns the name of the room that the noun means, and notes the room or its owner if they're new.
pub fn note_room(noun: Noun, edit known: List<KnownRoom>, topic: Text?) -> Text {
  name = room_name(noun, known, topic)
  if edit known.first_where(room => room.name == name) is some(room) {
    if room.owner.is_empty() { room.owner = room_owner(noun) }
  } else {
    known.push(KnownRoom { name, owner: room_owner(noun) })
  }

  name
}

pub fn thing_of(noun: Noun) -> Thing {
  whose = noun.owner.cut(' ').0
  article = if is_among(whose, "your his her their") {
    "{whose} "
  } else if is_possessive(noun.words[0]) and noun.article is :absent and whose != "the" {
    ""
  } else {
    "the "
  }

  // What's left after the adjectives is a compound, such as "rocking horse".
  compound = noun.modifiers().filter(word => not is_adjective(word) and not is_possessive(word))
  Thing {
    name: "{article}{if article.is_empty() { capitalized(noun.written) } else { noun.written }}",
    noun: (compound.last_items(1) + [noun.head()]).join(" "),
    quality: copy noun.modifiers().last_where(is_adjective),
  }
}

// Whether the noun could be another way to speak of the thing, as "the wardrobe" is of "the old
// walnut wardrobe".
pub fn could_be(noun: Noun, thing: Thing) -> Bool {
  words = unicode.lower(thing.name).words().map(word => singular(word.trim_suffix(",")))
  noun.words.all(word => {
    if is_possessive(word) and (is_parent(noun.owner) or is_parent(owner_in(thing.name))) {
      could_be_owner(noun.owner, owner_in(thing.name))
    } else if is_possessive(word) {
      key_words(word).all(each => key_words(owner_in(thing.name)).has(each))
    } else {
      words.has(singular(word))
    }
  })
}

// Of the things that a noun could be, the least distant is the one that's meant. "My wardrobe" is
// nearer to the writer's own, "the wardrobes" to a plural, and "the wardrobe" to itself than to
// "the second wardrobe".
pub fn distance(noun: Noun, thing: Thing) -> (Bool, Bool, Int) {
  is_not_mine = noun.owner == writer and owner_in(thing.name) != writer
  (is_not_mine, not unicode.lower(thing.name).ends_with(noun.last_word()), thing.name.size)
}
