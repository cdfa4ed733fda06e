// The flights of stairs that the writer has told of, and which of them "the stairs" means.
import ./facts { Fact, Link }
import ./grid { Direction }
import ./phrases { plain_stairs }
import ./room_kinds { kind_of }

pub data Flight {
  name: Text,
  from: Text,
  slope: Direction?,  // Up or down, if that's been said.
  to: Text? = none,   // It's no way out until this has been said.
}

pub fn Flight.foot(self) -> Text? {
  if @slope == :down { @to } else { @from }
}

pub fn Flight.top(self) -> Text? {
  if @slope == :down { @from } else { @to }
}

// The walker is told of stairs wherever there's a way up or down, even if it was only called a door
// or a hatch.
fn flight_of(link: Link) -> Flight? {
  if not link.has_door or link.direction is not some(:up | :down) { return none }
  likely_name: Text = if link.direction == :down {
    "steps"
  } else if kind_of(link.to) == :loft {
    "ladder"
  } else {
    plain_stairs
  }

  Flight { name: link.stairs else likely_name, from: link.from, slope: link.direction, to: link.to }
}

// Whether the flight is only the start of the other.
fn Flight.is_part_of(self, whole: Flight) -> Bool {
  is_at_an_end =
    (whole.foot() == @from and @slope != :down) or (whole.top() == @from and @slope != :up)
  @to is none and whole.to is not none and @name == whole.name and is_at_an_end
}

fn make_newest(edit all: List<Flight>, take newest: Flight) {
  // "The landing had a staircase" may be the one that comes up to it, or one that goes on up.
  for edit each in all {
    if each.is_part_of(newest) and each.slope is none and newest.top() == each.from {
      each.slope = :up
    }
  }

  all.retain(each => each != newest and not each.is_part_of(newest))
  all.push(newest)
}

// Oldest first. Saying again where a flight was makes it the newest.
pub fn flights(facts: [Fact]) -> List<Flight> {
  var all = List<Flight>()
  for fact in facts {
    if fact is :joined(link) and flight_of(link) is some(flight) { make_newest(edit all, flight) }
    :stairs(from, name, slope) = fact else continue
    start = Flight { name, from, slope }
    make_newest(edit all, start)
    for whole in all.filter(each => start.is_part_of(each)) { make_newest(edit all, whole) }
  }

  all
}

// The room that stairs of this name start from, if nobody has said where they led.
pub fn start_of(name: Str, slope: Direction?, facts: [Fact]) -> Text? {
  flights(facts)
    .last_where(
      each => each.name == name and each.to is none and (each.slope is none or each.slope == slope)
    )?.from
}
