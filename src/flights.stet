// The flights of stairs that the writer has told of, and which of them "the stairs" means.
import ./facts { Fact, Link, links }
import ./grid { Direction }
import ./linking { usual_slope }
import ./phrases { plain_stairs }
import ./room_kinds { Kind, kind_of }
import ./sketch { floors_in }

pub data Flight {
  name: Text,
  from: Text,
  slope: Direction?,  // Up or down, if that's been said.
  to: Text? = none,   // It's no way out until this has been said.
}

// The room that's reached by going this way along it, if that's known. Stairs that were only said
// to be in a room are taken to rise from it, unless it's one that stairs usually lead up to.
pub fn Flight.end(self, going: Direction) -> Text? {
  if @slope is some(slope) {
    return if slope == going { @to } else { @from }
  }

  if going is :up or @from.ends_with("landing") or kind_of(@from) == :loft { none } else { @from }
}

// The walker is told of stairs wherever there's a way up or down, even if it was only called a door
// or a hatch.
fn flight_of(link: Link) -> Flight? {
  if not link.has_door or link.direction is not some(:up | :down) { return none }
  likely_name: Text = if link.direction == :down {
    "steps"
  } else if kind_of(link.to) == :loft {
    "ladder"
  } else {
    plain_stairs
  }

  Flight { name: link.stairs else likely_name, from: link.from, slope: link.direction, to: link.to }
}

// Whether the flight is only the start of the other.
fn Flight.is_part_of(self, whole: Flight) -> Bool {
  is_at_an_end =
    (whole.end(:down) == @from and @slope != :down) or (whole.end(:up) == @from and @slope != :up)
  @to is none and whole.to is not none and @name == whole.name and is_at_an_end
}

fn make_newest(edit all: List<Flight>, take newest: Flight) {
  // "The landing had a staircase" may be the one that comes up to it, or one that goes on up.
  for edit each in all {
    if each.is_part_of(newest) and each.slope is none and newest.end(:up) == each.from {
      each.slope = :up
    }
  }

  all.retain(each => each != newest and not each.is_part_of(newest))
  all.push(newest)
}

// Oldest first. Saying again where a flight was makes it the newest.
fn flights_in(facts: [Fact]) -> List<Flight> {
  var all = List<Flight>()
  for fact in facts {
    if fact is :joined(link) and flight_of(link) is some(flight) { make_newest(edit all, flight) }
    :stairs(from, name, slope, _) = fact else continue
    start = Flight { name, from, slope }
    make_newest(edit all, start)
    for whole in all.filter(each => start.is_part_of(each)) { make_newest(edit all, whole) }
  }

  all
}

// All of a house's flights, and what's known of the floors that they're between.
pub type Flights {
  all: List<Flight>,
  floors: Map<Text, Int>,
  placed: Set<Text>,   // The rooms that have been put against another.
  settled: Set<Text>,  // The rooms whose floor is more than a guess.
}

pub fn Flights.new(facts: [Fact]) -> Flights {
  all = flights_in(facts)
  var neighbors = Map<Text, List<Text>>()
  for link in links(facts) {
    neighbors.get_or_insert(link.from, []).push(link.to)
    neighbors.get_or_insert(link.to, []).push(link.from)
  }

  var settled = Set<Text>(), waiting = all.map(flight => flight.from)
  for fact in facts {
    if fact is :on_floor(room, _) { waiting.push(room) }
  }

  while waiting.pop() is some(room) {
    if settled.has(room) { continue }
    settled.add(room)
    if neighbors.get(room) is some(rooms) { waiting.extend(rooms) }
  }

  Flights { all, floors: floors_in(facts), placed: Set.of(neighbors.keys()), settled }
}

// Any that lead nowhere yet are kept too.
pub fn Flights.keep_those_reaching(edit self, room: Str) {
  @all.retain(each => each.from == room or each.to == room or each.to is none)
}

fn Flights.floor_of(self, room: Text?) -> Int? {
  name = try room
  if @settled.has(name) { @floors[name] } else { none }
}

pub fn Flights.is_placed(self, room: Str) -> Bool { @placed.has(room) }

// Whether the room has a place already, on the same floor as this end of a flight.
pub fn Flights.is_placed_near(self, room: Str, end: Str) -> Bool {
  @is_placed(room) and @floors[room] == @floors[end]
}

// Whether both rooms have been given a place or a floor, and it's the same floor.
pub fn Flights.are_level(self, one: Str, other: Str) -> Bool {
  [one, other].all(room => @is_placed(room) or @settled.has(room))
    and @floors[one] == @floors[other]
}

// The flights that the name could mean, likeliest first. "The stairs" may be the back stairs or the
// cellar steps, if no others will do.
pub fn Flights.called(self, name: Str) -> List<Flight> {
  others = @all.filter(
    each => name == plain_stairs
      and each.to is not none
      and each.name != name
      and not each.name.ends_with("ladder")
  )
  (others + @all.filter(each => each.name == name)).reversed()
}

fn rise(slope: Direction) -> Int {
  if slope is :up { 1 } else { -1 }
}

// Whether it's an attic that's gone up to, or a cellar that's gone down to. Those are taken to have
// floors of their own.
fn is_beyond(room: Text?, slope: Direction) -> Bool {
  room is some(name) and kind_of(name) == (if slope is :up { Kind.loft } else { Kind.cellar })
}

// The flight that's meant by "at the top of the stairs", or at their foot, if `room` was there.
pub fn Flights.ending_at(self, name: Str, slope: Direction, room: Text?) -> Flight? {
  (likely, floor) = (@called(name), @floor_of(room))
  copy (likely.first_where(
    each => floor == (@floor_of(each.end(slope)) else (@floors[each.from] + rise(slope)))
  ) else likely.first_where(each => slope is :down or not is_beyond(each.to, :down)))
}

// Where the way to an attic starts, if the writer doesn't say. It's on the highest floor that
// stairs reach, short of the attic's own: in the room last spoken of, or else in the one at their
// top.
pub fn Flights.start_below(self, attic: Str, last_spoken_of: Text?) -> Text? {
  tops = @called(plain_stairs)
    .filter(each => each.to is not none)
    .filter_map(each => each.end(:up))
    .filter(top => not (@floor_of(attic) is some(floor) and @floors[top] >= floor))
  top = try tops.min_by(each => -@floors[each])
  if last_spoken_of is some(room) and room != attic and @floors.get(room) == @floors[top] {
    room
  } else {
    top
  }
}

// A way by "the stairs" to a room.
pub data Trip {
  name: Text,
  from: Text?,  // Where the talk had got to, unless the sentence says.
  to: Text,
  slope: Direction?,
  is_from_anywhere: Bool,  // As in "I climbed the stairs to", which needn't begin at `from`.
}

pub type Arrival =
  | near(Text)  // The trip comes out in this room, at one end of a flight.
  | finishing(from: Text, slope: Direction)  // It says where a flight led.

// An attic that has no place yet is no reason to think that the stairs go down.
fn Flights.slope_of(self, trip: Trip, from: Text?) -> Direction {
  trip.slope else usual_slope(if @floor_of(from) is none { none } else { from }, trip.to)
}

// For a trip to a room on this floor.
fn Flights.arrival_on(self, floor: Int, flight: Flight, trip: Trip) -> Arrival? {
  (base, here) = (@floors[flight.from], @floor_of(trip.from))
  for slope in [Direction.up, Direction.down] {
    is_wrong_way = if trip.slope is some(stated) {
      stated != slope
    } else {
      here is some(start) and (floor - start) * rise(slope) < 0
    }

    if is_wrong_way { continue }
    if flight.to is none and flight.slope != slope.opposite and floor == base + rise(slope) {
      return :finishing(flight.from, slope)
    }

    // From the landing, "the stairs went down to the hall" says where the hall's stairs led.
    is_from_far_end =
      flight.to is none and trip.to == flight.from and trip.slope is not none and here != base
    if flight.end(slope) is some(end) and @floors[end] == floor and not is_from_far_end {
      return :near(end)
    }
  }

  none
}

// For a trip to a room whose floor isn't known. It sets out from the floor `here`, or else from
// any.
fn Flights.arrival_from(self, here: Int?, flight: Flight, trip: Trip) -> Arrival? {
  slope = @slope_of(trip, if flight.to is none { flight.from } else { trip.from })
  can_finish = flight.to is none and flight.slope != slope.opposite
  if flight.end(slope) is some(end) {
    is_from_here = here == @floors[end] - rise(slope)
    comes_out = if is_beyond(trip.to, slope) {
      is_from_here and (is_beyond(end, slope) or (slope is :up and @floors[end] > 1))
    } else {
      is_from_here
        or ((trip.is_from_anywhere or (here is none and not can_finish))
          and not is_beyond(flight.to, slope.opposite))
    }

    if comes_out { return :near(end) }
  }

  if can_finish { :finishing(flight.from, slope) } else { none }
}

// Returns none if the trip needs a flight that the writer hasn't told of.
pub fn Flights.arrival(self, trip: Trip) -> Arrival? {
  var likely = @called(trip.name)
  if @floor_of(trip.to) is some(floor) {
    if trip.is_from_anywhere {
      likely.sort_by(each => (each.name != trip.name, each.to is none))
    }

    return copy likely.filter_map(each => @arrival_on(floor, each, trip)).first()
  }

  (here, slope) = (@floor_of(trip.from), @slope_of(trip, trip.from))

  // Rooms that have been put together keep the floor that they were guessed to be on, if they can.
  for end in likely.filter(each => each.to is not none).filter_map(each => each.end(slope)) {
    if @is_placed_near(trip.to, end) and not is_beyond(trip.to, slope) { return :near(end) }
  }

  // Stairs that lead nowhere yet start where they were put, whatever floor the talk has got to.
  if here is not none {
    likely.sort_by(each => {
      is_elsewhere = each.to is not none and @floor_of(each.end(slope.opposite)) != here
      (each.name != trip.name, is_elsewhere, is_beyond(each.to, slope.opposite))
    })
  }

  copy likely.filter_map(each => @arrival_from(here, each, trip)).first()
}
