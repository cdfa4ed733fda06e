// Reads what a clause says of its stairs: which room had them, and which rooms they join.
import ./english { is_among }
import ./facts { Fact, Link, Placing }
import ./flights { Flight, Flights, Trip }
import ./grid { Direction }
import ./linking { direction_near, find_links, usual_slope }
import ./mentions { Focus, Mention, has_passage }
import ./nouns { Noun }
import ./phrases { Phrase, is_having, plain_stairs }
import ./room_kinds { kind_of }
import ./stair_ends { StairEnd, is_landmark, room_by_stairs }
import ./stair_starts
import ./vocabulary

// Whether the clause goes up or down, if it says.
fn slope_in(phrases: [Phrase]) -> Direction? {
  for phrase in phrases {
    if phrase is :way(side) and not side.is_level { return side }
    if phrase is :storey(floor) {
      return if floor == 0 { :down } else { :up }
    }
  }

  if phrases.any(phrase => phrase.is_word("climbed rose")) { :up } else { none }
}

pub data Stairway {
  links: List<Link>,            // All of the clause's, whether or not they're stairs.
  start: Flight? = none,        // Stairs that it puts in a room, without saying where they led.
  placing: Placing = :another,  // How it puts them there.
  room: Mention? = none,        // The last room that's reached by a known flight.
  standpoint: Text? = none,     // Where directions are reckoned from after that.
}

// "It" still means a room that's said to be at an end of the stairs, though it gets no new door.
pub fn Stairway.drop_needless(edit self, end: StairEnd, mentions: [Mention]) {
  last = copy @links.last_where(link => end.is_needless(link)) else return
  @room = copy mentions.last_where(each => each.room == last.to)
  @standpoint = last.to
  @links.retain(link => not end.is_needless(link))
}

// A clause that has stairs at `way`.
data StairClause { phrases: [Phrase], way: Size, name: Text, mentions: [Mention], focus: Focus }

// The room that the clause puts the stairs in.
fn StairClause.stated_start(self, unsaid: Text?) -> Text? {
  if @mentions.is_empty() {
    is_elsewhere =
      is_landmark(@phrases, @way) or @phrases[..@way].any(each => each.is_word(vocabulary.people))
    return if is_elsewhere { none } else { unsaid }
  }

  // The landing is only a part of their name in "the stairs to the landing were in the hall".
  var bare = copy @phrases
  for mention in @mentions {
    if mention.role is :target { bare[mention.at] = :word("there") }
  }

  @mentions.last_where(each => stair_starts.has_the_stairs(bare, @way, each))?.room
}

// For stairs that are new, or that the clause gives a room to start from.
fn StairClause.as_told(self, stated: Text?) -> Stairway {
  var links = find_links(@phrases, @mentions, @focus)
  from = stated else return Stairway { links }
  if links.all(link => link.to != from) {
    links = find_links(@phrases, @mentions, Focus { ..@focus, standpoint: from })
  }

  leads_somewhere = links.any(link => link.direction is some(:up | :down))
    or @mentions.any(each => each.role is :target)
    or @phrases[@way..].any(
      each => each is :noun(noun) and is_among(noun.head(), vocabulary.outdoors)
    )
  if leads_somewhere { return Stairway { links } }

  Stairway { links, start: Flight { name: @name, from, slope: slope_in(@phrases) } }
}

// The links that the clause gives to these rooms by other means than its stairs.
fn StairClause.other_links(self, mentions: [Mention], standpoint: Text?) -> List<Link> {
  var rest = copy @phrases
  rest[@way] = :known_way
  joinable = mentions.filter(each => each.role is not :target or has_passage(rest))
  find_links(rest, joinable, Focus { ..@focus, standpoint })
}

// Whether someone takes the stairs, as in "I climbed the stairs" or "up the stairs was a den".
fn StairClause.is_walked(self) -> Bool {
  match @phrases.get(@way - 1) {
    some(:way(side)) => not side.is_level
    some(:noun(verb)) => is_among(verb.head(), "climb climbing take taking")
    some(word) => word.is_word("climbed took used {vocabulary.people}")
    none => false
  }
}

// Whether the clause's rooms are joined by something else, as they are in "the hall had a staircase
// and a door to the den" and "the hall led past the stairs to the den".
fn StairClause.is_bypassed(self) -> Bool {
  if @is_walked() or not @name.ends_with(plain_stairs) { return false }
  (before, after) = (@phrases[..@way], @phrases[@way + 1..])
  door = after.find_where(each => each is :door(_))
  is_leading = after[..door else after.size].any(
    each => each is :way(:up | :down) or each.is_word("to into {vocabulary.leading_verbs}")
  )
  if door is not none { return not is_leading }
  cue = before.last() else return false
  has_passage(before)
    and (cue is :place(_)
      or (not is_leading
        and cue.is_word("with and")
        and @mentions.any(each => each.role is :target)))
}

fn StairClause.origin(self) -> read Mention? {
  @mentions.first_where(each => @phrases.get(each.at - 1) == :word("from"))
}

// Whether it gives both of a flight's rooms, as "the stairs joined the hall to the landing" does.
fn StairClause.gives_both_ends(self) -> Bool {
  anchors = @mentions.filter(each => each.role is :anchor(none))
  has_verb = @phrases.any(phrase => phrase.is_verb())
  not @is_walked() and (@origin() is not none or anchors.size > (if has_verb { 1 } else { 0 }))
}

// Whether it only says that the stairs stood between two rooms, which are known to be on one floor.
fn StairClause.is_between_level_rooms(self, facts: [Fact]) -> Bool {
  [one, other] = @mentions else return false
  is_between = @phrases[one.at] is :word(_) | :noun(Noun { relation: some(:beside), .. })
  is_between
    and @mentions.all(each => each.role is :anchor(none))
    and not @phrases.any(phrase => phrase is :door(_))
    and Flights(facts).are_level(one.room, other.room)
}

// Returns none unless the clause goes by the stairs to this room.
fn StairClause.trip_to(self, mention: Mention) -> Trip? {
  near = direction_near(@phrases, mention.at)
  is_sloping = near is some(:up | :down)
  is_passed = @phrases.get(mention.at - 1) is some(cue) and cue.is_word("by near")

  // "Up the stairs, on the left, were the den and the study"
  is_at_end = @is_walked()
    and @phrases[..@way - 1].all(each => each.is_word("at just straight"))
    and not @phrases[..mention.at].any(each => each.is_word(vocabulary.people))
    and @phrases[mention.at] is :noun(_)
  is_reached = mention.role is :plain and (is_sloping or is_at_end) and not is_passed
  if mention.role is not :target and not is_reached { return none }
  Trip {
    name: @name,
    from: @origin()?.room else @focus.standpoint,
    to: mention.room,
    slope: if is_sloping { near } else { slope_in(@phrases) },
    is_from_anywhere: @is_walked() and @origin() is none,
  }
}

// What a trip adds to the house. Returns none if it isn't by a flight that's been told of.
fn links_of(trip: Trip, facts: [Fact]) -> List<Link>? {
  flights = Flights(facts)
  var links = List<Link>()
  match try flights.arrival(trip) {
    :near(end) => if trip.to != end and not flights.is_placed_near(trip.to, end) {
      links.push(Link { from: end, to: trip.to })
    }
    :finishing(from, slope) =>
      links.push(Link { from, to: trip.to, direction: slope, has_door: true, stairs: trip.name })
  }

  links
}

// "The stairs came down from the landing" and "the stairs ended on the landing" give the top of a
// flight that's been told of, if they can.
fn StairClause.links_to_top(self, room: Str, facts: [Fact]) -> List<Link>? {
  is_top = slope_in(@phrases) == :down and @phrases.has(:word("came"))
    or (room.ends_with("landing")
      and slope_in(@phrases) != :up
      and not @phrases.any(each => each.is_word(vocabulary.copulas) or is_having(each)))
  if not is_top or @mentions.size != 1 { return none }
  links_of(Trip { name: @name, from: none, to: room, slope: :up, is_from_anywhere: true }, facts)
}

fn with_links(facts: [Fact], links: [Link]) -> List<Fact> {
  facts + links.map(link => Fact.joined(link))
}

// Reaches the clause's rooms by flights that have been told of, where there are any that will do.
fn StairClause.by_known_flight(self, facts: [Fact]) -> Stairway {
  guessed = find_links(@phrases, @mentions, @focus)
  var links = List<Link>(), last: (Mention, Trip)? = none
  for mention in @mentions {
    trip = @trip_to(mention) else continue
    known = links_of(trip, with_links(facts, links))
    if known is not none { last = (mention, trip) }
    links.append(known else guessed.filter(link => link.to == mention.room))
  }

  (room, trip) = last else return Stairway { links: guessed }
  if @origin() is some(origin) {
    slope = trip.slope else usual_slope(trip.from, trip.to)
    back = Trip { ..trip, from: trip.to, to: origin.room, slope: slope.opposite }
    if links_of(back, with_links(facts, links)) is some(more) { links.append(more) }
  }

  // "Up the stairs was the den, north of the study" still puts it against the study.
  rest = @mentions.filter(each => each.role is :plain | :anchor(_) and each != @origin())
  if room.role is :plain and rest.any(each => each.role is :anchor(_)) {
    links.append(@other_links(rest, none))
  }

  standpoint: Text? = if links.any(link => link.stairs is not none) {
    none
  } else if @is_walked() {
    room.room
  } else {
    @focus.standpoint
  }

  Stairway { links, room, standpoint }
}

// For "the stairs", which may be some that the house has already.
fn StairClause.as_known(self, stated: Text?, facts: [Fact]) -> Stairway {
  if stated is some(room) and @links_to_top(room, facts) is some(links) {
    return Stairway { links }
  }

  // "The stairs in the hall led to the den" aren't new, if the hall has some.
  known = Flights(facts).called(@name).filter(each => each.to is not none)
  is_from_known_end = @mentions.any(each => each.role is :target)
    and known.any(each => each.from == stated or each.to == stated)
  if (stated is none or is_from_known_end) and not @gives_both_ends() {
    focus = Focus { ..@focus, standpoint: stated else @focus.standpoint }
    return StairClause { ..self, focus }.by_known_flight(facts)
  }

  // "The stairs to the landing were in the hall" only says where that flight was.
  if stated is some(from)
      and @origin() is none
      and @mentions.first_where(each => each.role is :target) is some(target)
      and (@phrases.get(target.at + 1) is some(verb) and verb.is_word(vocabulary.copulas))
      and kind_of(target.room) != :cellar
      and known.any(each => each.name == @name and each.to == target.room) {
    return Stairway { links: [], start: Flight { name: @name, from, slope: none } }
  }

  // "The stairs led from the landing to the hall" go down, if they're known to.
  var told = @as_told(stated)
  for edit link in told.links {
    is_downward = known.any(each => each.end(:up) == link.from and each.end(:down) == link.to)
    if is_downward and slope_in(@phrases) is none { link.direction = :down }
  }

  told
}

// Returns none unless the clause goes up to an attic, and to no other room.
fn StairClause.start_below_attic(self, facts: [Fact]) -> Text? {
  [trip] = @mentions.filter_map(each => @trip_to(each)) else return none
  if kind_of(trip.to) != :loft or trip.slope == :down { return none }
  Flights(facts).start_below(trip.to, @focus.topic)
}

fn StairClause.placing(self) -> Placing {
  is_part_of_their_name =
    @mentions.any(each => each.role is :container and (each.at + 1 == @way or each.at == @way + 2))
  if is_part_of_their_name or is_landmark(@phrases, @way) { :in_passing } else { :outright }
}

// Whether the link is a flight whose start hasn't been named, here or earlier.
fn StairClause.is_guess(self, link: Link, stated: Text?, facts: [Fact]) -> Bool {
  link.stairs is not none
    and stated != link.from
    and not @mentions.any(each => each.room == link.from)
    and not facts.any(fact => fact is :stairs(room, _, _, _) and room == link.from)
}

// `unsaid` is the room that the clause is about without naming it, as in "…and had a staircase".
// `hidden_in` is the room of any furniture that the stairs were behind.
pub fn find_stairway(
  phrases: [Phrase],
  mentions: [Mention],
  focus: Focus,
  unsaid: Text?,
  hidden_in: Text?,
  facts: [Fact],
) -> Stairway {
  for way, phrase in phrases {
    :stairs(which, name) = phrase else continue
    var clause = StairClause { phrases, way, name, mentions, focus }
    if clause.is_between_level_rooms(facts) { return Stairway { links: [] } }
    stated = hidden_in else clause.stated_start(unsaid)
    if is_landmark(phrases, way)
        and room_by_stairs(phrases, way, focus.topic, facts) is some(room) {
      return Stairway { links: clause.other_links(mentions, room) }
    }

    if clause.is_bypassed() {
      return Stairway {
        links: clause.other_links(mentions, focus.standpoint),
        start: stated.map(from => Flight { name, from, slope: none }),
      }
    }

    clause.focus.standpoint = clause.start_below_attic(facts) else focus.standpoint
    var found = if which is :the { clause.as_known(stated, facts) } else { clause.as_told(stated) }
    if found.standpoint == clause.focus.standpoint { found.standpoint = focus.standpoint }
    if which is :the { found.placing = clause.placing() }
    for edit link in found.links { link.is_guessed = clause.is_guess(link, stated, facts) }
    return found
  }

  Stairway { links: find_links(phrases, mentions, focus) }
}
