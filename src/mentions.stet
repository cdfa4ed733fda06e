// Finds the rooms that a clause mentions, and the part that each one plays in it.
import ./english
import ./facts { Furnishing, KnownRoom, Link }
import ./grid { Direction }
import ./naming { could_be, is_other_than_a_room, is_ranked_room, is_vague, known_room, note_room }
import ./nouns { Noun }
import ./owners
import ./phrases { Phrase }
import ./room_kinds
import ./secrets { Secret }
import ./things
import ./vocabulary

pub type Referent = topic | thing | house

// A door or stairs that one clause is about, and that the next may leave unsaid.
pub type LastWay =
  | stairs(Phrase)                    // "The stairs were steep"
  | known(way_to_room: List<Phrase>)  // "The door to the den was green"
  | outer_door                        // "The front door was green"
  | hidden_door(place: List<Phrase>)  // "Behind the wardrobe was a door"

// The phrases that the next clause leaves out.
pub fn LastWay.phrases(self) -> List<Phrase> {
  match self {
    :stairs(stairs) => [stairs]
    :known(way_to_room) => way_to_room
    :outer_door => [:door(:outer)]
    :hidden_door(place) => [:door(:another)] + place
  }
}

// What a reader has in mind from the sentences before.
pub data Focus {
  topic: Text? = none,       // The room that's being talked about.
  standpoint: Text? = none,  // The room that "to the north" is reckoned from.
  it_means: Referent = :topic,
  thing_room: Text? = none,  // Where the thing is, if "it" means one.
  last_link: Link? = none,   // The rooms that "between them" means.
  last_way: LastWay? = none,
  secret: Secret? = none,  // If the talk is of a secret room, `topic` is the room outside it.
}

pub fn Focus.on(room: Text?) -> Focus { Focus { topic: room, standpoint: room } }

pub type Role =
  | plain               // "The kitchen was…"
  | container           // "in the kitchen"
  | anchor(Direction?)  // "north of the kitchen", "off the kitchen"
  | target              // "a door led to the kitchen"
  | destination         // "I ran to the kitchen"
  | bystander           // "bigger than the kitchen"

// `at` is the position of its phrase in the clause. "It", "here" and "this room" name no room.
pub data Mention { at: Size, room: Text, role: Role, is_named: Bool = true }

pub fn mention_at(mentions: [Mention], at: Int) -> read Mention? {
  mentions.first_where(mention => mention.at == at)
}

// Whether the clause speaks of a way from one room to another.
pub fn has_passage(phrases: [Phrase]) -> Bool {
  phrases.any(
    phrase => phrase is :door(_) | :missing_door | :stairs(_, _)
      or phrase.is_word(vocabulary.leading_verbs)
  )
}

// The position of the phrase that introduces this one, as "to" does in "to a 12 by 10 den".
pub fn cue_before(phrases: [Phrase], at: Size) -> Size? {
  phrases[..at].find_last_where(
    phrase => phrase is not :extent(_) | :impossible_size and not phrase.is_word("a an the")
  )
}

// Whether the phrase comes in a comparison, as in "greener than those of the parlour".
pub fn is_compared(phrases: [Phrase], at: Size) -> Bool {
  start = phrases[..at].find_last_where(phrase => phrase.is_word(vocabulary.comparing_words))
    else return false
  is_leading_in = start == 0 and phrases[0].is_word("as")  // "As a child in the parlour"
  not is_leading_in
    and not phrases[start..at].any(
      phrase => phrase.is_word(", {vocabulary.people}") or phrase.is_verb()
    )
}

fn role_at(phrases: [Phrase], at: Size, previous: Mention?) -> Role {
  cue_at = cue_before(phrases, at) else return :plain
  if phrases[cue_at] is :place(direction) { return :anchor(direction) }
  if phrases[cue_at] is :doors_away { return :bystander }
  :word(cue) = phrases[cue_at] else return :plain

  // A room in a list plays the same part as the one before it.
  if previous is some(mention) and mention.at == cue_at - 1 {
    if cue == "and" or (cue == "," and mention.role is :target) { return mention.role }
  }

  match cue {
    "in" | "inside" | "of" => :container
    "from" if has_passage(phrases) => :anchor(none)
    "to" | "into" | "onto" if has_passage(phrases) => :target
    "to" | "into" | "onto" if phrases[at] is :noun(noun) and noun.is_destination => :destination
    "from" | "to" | "into" | "onto" | "opposite" | "like" | "than" | "for" | "as" | "outside"
      | "toward" | "towards" | "unlike" => :bystander
    else => :plain
  }
}

// Whether the clause puts something beside a thing, or a thing beside something, and neither is
// known to be a room, as in "a heron left of the clock".
fn arranges_things(phrases: [Phrase], known: [KnownRoom], furnished: [Furnishing]) -> Bool {
  at = phrases.find_where(phrase => phrase is :place(some(side)) and side.is_level)
    else return false
  anchor = phrases.get(at + 1) else return false
  others = phrases[..at] + phrases[at + 2..]
  some(:noun(placed)) = others.first_where(
    phrase => phrase is :noun(noun) and (noun.article is not :absent or noun.is_definite())
  ) else return false
  pair: List<Noun> = if anchor is :noun(noun) { [placed, noun] } else { [placed] }
  has_room = pair.any(
    noun => room_kinds.kind_of(noun.head()) is not none or known_room(noun, known, none) is not none
  )
  if has_room { return false }
  if anchor is :door(_) | :stairs(_, _) { return placed.article is :indefinite }
  pair.any(noun => {
    things.kind_of(noun.head()) is not none
      or english.is_among(noun.head(), vocabulary.fabric)
      or furnished.any(each => could_be(noun, each.thing))
  })
}

// A word such as "orangery" is taken for a room if it's placed as only a room would be.
fn is_placed_like_a_room(phrases: [Phrase], at: Size, role: Role) -> Bool {
  is_first_noun = not phrases[..at].any(phrase => phrase is :noun(_) or phrase.is_word("it"))
  is_last_noun = not phrases[at + 1..].any(phrase => phrase is :noun(_))
  has_bearing = phrases.any(phrase => phrase is :place(some(side)) | :way(side) and side.is_level)
  match role {
    :target => true
    :anchor(side) => side is some(stated) and stated.is_level
    :plain => {
      has_bearing
        and (is_first_noun or is_last_noun)
        and not phrases.any(
          phrase => phrase.is_word("had with stood hung sat faced looked lived grew")
        )
    }
    :container | :destination | :bystander => false
  }
}

fn is_room(
  phrases: [Phrase],
  at: Size,
  role: Role,
  noun: Noun,
  known: [KnownRoom],
  furnished: [Furnishing],
) -> Bool {
  if noun.is_name { return true }
  head = noun.head()

  // "The bedrooms were cold" and "we had three bedrooms" leave the rooms to be named later.
  is_placed = has_passage(phrases) or phrases.any(phrase => phrase is :place(_) | :way(_))
  is_plural =
    head != noun.last_word() and not known.any(room => room.name.ends_with(" {noun.last_word()}"))
  if is_plural and not (noun.count > 1 and is_placed) { return false }
  if room_kinds.kind_of(head) is not none { return true }
  known_room(noun, known, none) is not none
    or (noun.article is not :absent
      and not is_other_than_a_room(noun)
      and is_placed_like_a_room(phrases, at, role)
      and (role is :target or not arranges_things(phrases, known, furnished)))
}

pub fn is_house(noun: Noun) -> Bool { english.is_among(noun.last_word(), vocabulary.house_words) }

// Whether the phrase is the house that's being remembered, and not a tree house or the one next
// door.
pub fn is_the_house(phrases: [Phrase], at: Size) -> Bool {
  phrases[at] is :noun(noun)
    and is_house(noun)
    and not noun.modifiers()
      .join(" ")
      .words()
      .any(word => english.is_among(english.singular(owners.bare(word)), vocabulary.other_houses))
    and not (phrases.get(at + 1) is some(next) and next.is_word("next opposite across"))
}

pub fn house_in(phrases: [Phrase]) -> Noun? {
  for at, phrase in phrases {
    if phrase is :noun(noun) and is_the_house(phrases, at) { return noun }
  }

  none
}

// In "the hall was a narrow passage", the passage is the hall, and "it was my favourite room"
// speaks of just one room too. "On the landing was a closet" doesn't.
fn is_restating(phrases: [Phrase], at: Size, noun: Noun, previous: Mention) -> Bool {
  between = phrases[previous.at + 1..at]
  (noun.article is :indefinite or (is_ranked_room(noun) and not previous.is_named))
    and previous.role is :plain | :destination
    and phrases.get(previous.at - 1) != :word("on")
    and (between.any(phrase => phrase.is_word(vocabulary.copulas)) or noun.head() == "room")
    and between.all(
      phrase => phrase is :extent(_) or phrase.is_word("{vocabulary.copulas} , a really just only")
    )
}

// In "the room east of the hall was a pantry", the room isn't the one that's being talked about.
fn is_unnamed_room(phrases: [Phrase], at: Size) -> Bool {
  phrases[at] is :noun(noun)
    and phrases[at + 1..].first_where(phrase => not phrase.is_word("to"))
      is some(:place(some(side)))
    and side.is_level
    and is_vague(noun)
    and phrases.find_last_where(phrase => phrase.is_word(vocabulary.copulas)) is some(verb)
    and verb > at
    and phrases.get(verb + 1) is some(:noun(name))
    and room_kinds.kind_of(name.head()) is not none
}

// Adds any new rooms to `known`.
pub fn find_mentions(
  phrases: [Phrase],
  edit known: List<KnownRoom>,
  focus: Focus,
  furnished: [Furnishing] = [],
) -> List<Mention> {
  is_about_rooms =
    focus.it_means is :topic or phrases.any(phrase => phrase is :door(_) | :missing_door | :way(_))
  var found = List<Mention>()
  for at, phrase in phrases {
    if is_unnamed_room(phrases, at) { continue }
    previous = copy found.last()
    role = role_at(phrases, at, previous)
    is_pronoun = phrase.is_word("here") or (phrase.is_word("it this") and is_about_rooms)
    if focus.topic is some(room)
        and (is_pronoun or (phrase is :noun(noun) and is_vague(noun, known))) {
      found.push(Mention { at, room, role, is_named: false })
    } else if phrase is :noun(noun) and is_room(phrases, at, role, noun, known, furnished) {
      if previous is some(subject) and is_restating(phrases, at, noun, subject) {
        found.push(Mention { at, room: subject.room, role: :bystander, is_named: false })
        continue
      }

      for _ in 0..noun.count {
        room = note_room(noun, edit known, focus.topic)
        found.push(Mention { at, room, role })
      }
    }
  }

  found
}
