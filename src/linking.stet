// Works out which rooms a clause joins, and on which sides.
import ./facts { Link }
import ./grid { Direction }
import ./mentions { Focus, Mention, has_passage }
import ./phrases { Phrase, has_verb, is_way }
import ./room_kinds { kind_of }
import ./vocabulary { copulas, leading_verbs }

// Whether a direction can reach a room across this phrase, as in "to the north there was a den".
fn is_transparent(phrase: Phrase) -> Bool {
  phrase is :door(_) | :stairs(_, _) | :extent(_) | :storey(_)
    or phrase.is_word(
      "{copulas} {leading_verbs} , a to into onto on at in there lay stood went directly just straight"
    )
}

fn stairs_in(phrases: [Phrase]) -> Text? {
  for phrase in phrases {
    if phrase is :stairs(_, name) { return name }
  }

  none
}

pub fn has_stairs(phrases: [Phrase]) -> Bool { stairs_in(phrases) is not none }

// The direction that goes with a room, before it or else after it.
pub fn direction_near(phrases: [Phrase], at: Size) -> Direction? {
  is_passage = has_passage(phrases)
  for side in [phrases[..at].reversed(), copy phrases[at + 1..]] {
    match side.first_where(phrase => not is_transparent(phrase)) {
      some(:way(direction)) if direction.is_level or is_passage => return direction
      some(:wall(direction)) if is_passage => return direction
      else => {}
    }
  }

  none
}

// A direction that's stated once for the whole clause, as in "a door led north from the hall to
// the den", or "a door in the east wall of the hall led to the den".
fn only_direction(phrases: [Phrase]) -> Direction? {
  stated = phrases.filter_map(phrase => {
    match phrase {
      :way(direction) | :wall(direction) => direction
      :storey(floor) if has_stairs(phrases) => if floor == 0 {
        Direction.down
      } else {
        Direction.up
      }
      else => none
    }
  })

  if stated is [only] { only } else { none }
}

// Stairs go up, unless there's reason to think otherwise.
pub fn usual_slope(from: Text?, to: Str) -> Direction {
  start = if from is some(room) { kind_of(room) } else { none }
  if start == :loft or (kind_of(to) == :cellar and start != :cellar) { :down } else { :up }
}

fn link_to(phrases: [Phrase], from: Str, to: Mention, stated: Direction?) -> Link {
  is_only_target = to.role is :target and not phrases.any(phrase => phrase.is_word("and"))
  var direction = stated
    else direction_near(phrases, to.at)
    else (if is_only_target { only_direction(phrases) } else { none })

  if to.role is :target and direction is not some(:up | :down) {
    is_to_cellar = kind_of(to.room) == :cellar and kind_of(from) != :cellar
    if is_to_cellar and direction is none { direction = :down }
    if has_stairs(phrases) { direction = usual_slope(from, to.room) }
  }

  sides = phrases.filter_map(phrase => if phrase is :house_side(side) { side } else { none })
  Link {
    from,
    to: to.room,
    direction,
    has_door: has_passage(phrases),
    stairs: stairs_in(phrases),
    likely_side: copy sides.first(),
    is_at_end: phrases.has(:end_of),
  }
}

// For a clause such as "the den was north of the hall", which places rooms against others.
fn anchored_links(
  phrases: [Phrase],
  mentions: [Mention],
  anchors: [Mention],
  focus: Focus,
) -> List<Link> {
  plain = mentions.filter(mention => mention.role is :plain)
  var targets = mentions.filter(mention => mention.role is :target)
  var placed = plain.filter(mention => mention.at < anchors[0].at)
  if placed.is_empty() { placed = plain }
  if placed.is_empty() { placed = replace(edit targets, []) }
  if placed.is_empty() {
    // "There was a door between the hall and the den."
    if anchors is [first, second] and has_passage(phrases) {
      return [link_to(phrases, first.room, Mention { ..second, role: :target }, none)]
    }

    // In "…and was north of the hall", the subject goes without saying.
    has_subject = phrases.count(phrase => phrase is :noun(_) | :known_way or is_way(phrase))
        > anchors.size
      or phrases.any(phrase => phrase.is_word(vocabulary.people))
      or phrases[anchors[0].at..].any(phrase => phrase.is_word("there"))
    if has_subject or focus.it_means is not :topic { return [] }
    room = focus.topic else return []
    placed = [Mention { at: 0, room, role: :plain }]
  }

  var links = List<Link>()
  for anchor in anchors {
    stated = if anchor.role is :anchor(direction) { direction } else { none }
    for mention in placed {
      if mention.room != anchor.room or stated is not none {
        links.push(link_to(phrases, anchor.room, mention, stated))
      }
    }
  }

  // In "…east of the hall, with a door to the porch", the door is only the porch's.
  if not targets.is_empty() {
    for edit link in links { link.has_door = false }
  }

  links + targets.map(target => link_to(phrases, placed[0].room, target, none))
}

// For a clause such as "a door led north to the den", which sets out from one room.
fn outward_links(phrases: [Phrase], mentions: [Mention], focus: Focus) -> List<Link> {
  is_reached = mentions.map(mention => {
    mention.role is :target
      or (mention.role is :plain
        and direction_near(phrases, mention.at) is not none
        and not phrases.has(:doors_away))
  })

  named_start = mentions.find_where(mention => mention.role is :plain | :container)
  has_own_start = named_start is some(index)
    and is_reached[index + 1..].has(true)
    and (not is_reached[index] or mentions[index + 1..].any(mention => mention.role is :target))
  start = (if has_own_start and named_start is some(index) {
    mentions[index].room
  } else {
    focus.standpoint
  }) else return []

  var links = List<Link>()
  for index, mention in mentions {
    if is_reached[index] and mention.room != start {
      links.push(link_to(phrases, start, mention, none))
    }
  }

  links
}

// Whether the clause is about a door or stairs, and gives the room that they start from.
fn gives_a_start(phrases: [Phrase], mentions: [Mention], near: [Mention]) -> Bool {
  has_passage(phrases) and mentions.all(each => each.role is not :plain) and mentions.any(each => {
    (each.role is :anchor(_) and not near.has(each))
      or (each.role is :container
        and mentions.any(later => later.at > each.at and later.role is :target))
  })
}

// The rooms that something is only said to be near, or on one side of.
fn rooms_near(phrases: [Phrase], mentions: [Mention]) -> List<Mention> {
  var near = List<Mention>()
  for mention in mentions {
    :anchor(side) = mention.role else continue
    is_listed = near.last()?.at == mention.at - 2 and phrases[mention.at - 1].is_word("and")
    is_by = phrases[mention.at] is :noun(noun) and noun.relation is some(:beside | :behind | :past)
    if side is not none or is_by or is_listed { near.push(mention) }
  }

  near
}

fn links_among(phrases: [Phrase], mentions: [Mention], focus: Focus) -> List<Link> {
  anchors = mentions.filter(mention => mention.role is :anchor(_))
  if anchors.is_empty() {
    outward_links(phrases, mentions, focus)
  } else {
    anchored_links(phrases, mentions, anchors, focus)
  }
}

pub fn find_links(phrases: [Phrase], mentions: [Mention], focus: Focus) -> List<Link> {
  near = rooms_near(phrases, mentions)
  if not gives_a_start(phrases, mentions, near) { return links_among(phrases, mentions, focus) }

  // In "stairs led from the hall, next to the den, to the landing, east of the study", the stairs
  // reach neither the den nor the study, but the landing is against the study.
  var links = links_among(phrases, mentions.filter(each => not near.has(each)), focus)
  for anchor in near {
    target = mentions.last_where(each => each.at < anchor.at and each.role is :target) else continue
    is_about_the_way = has_verb(phrases[target.at..anchor.at])  // "…to the landing were next to"
    if anchor.role is :anchor(direction) and not is_about_the_way {
      links.push(Link { from: anchor.room, to: target.room, direction })
    }
  }

  links
}
