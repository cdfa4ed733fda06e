// Draws real houses inside outer walls, and tells the program only what's true of them. The
// drawing uses none of the program's geometry.
import random
import ./session { Session }

data Plot { floor: Int, x: Int, y: Int, width: Int, depth: Int }

// Cuts a plot in two, again and again, so that the parts leave no space over.
fn divided(whole: Plot, count: Int, edit rng: random.Rng) -> List<Plot> {
  var parts: List<Plot> = [whole]
  for _ in 0..200 {
    if parts.size == count { break }
    at = rng.below(parts.size)
    part = parts[at]
    if rng.below(2) == 0 and part.width >= 4 {
      cut = 2 + rng.below(part.width - 3)
      parts[at].width = cut
      parts.push(Plot { ..part, x: part.x + cut, width: part.width - cut })
    } else if part.depth >= 4 {
      cut = 2 + rng.below(part.depth - 3)
      parts[at].depth = cut
      parts.push(Plot { ..part, y: part.y + cut, depth: part.depth - cut })
    }
  }

  rng.shuffle(edit parts)
  parts
}

// Where the room lies, if it touches the other.
fn place_of(room: Plot, other: Plot) -> Text? {
  shares_x = room.x < other.x + other.width and other.x < room.x + room.width
  shares_y = room.y < other.y + other.depth and other.y < room.y + room.depth
  if room.floor != other.floor {
    if not (shares_x and shares_y) { return none }
    return if room.floor > other.floor { "above" } else { "below" }
  }

  if shares_x and room.y + room.depth == other.y { return "north of" }
  if shares_x and other.y + other.depth == room.y { return "south of" }
  if shares_y and room.x + room.width == other.x { return "west of" }
  if shares_y and other.x + other.width == room.x { return "east of" }
  none
}

fn size_of(plot: Plot) -> Text { "{2 * plot.width} by {2 * plot.depth} feet" }

// A house of one or two floors, each of which has at most two spaces that aren't rooms. Its size
// comes first, last or in a jumble of all the sentences.
fn true_account(seed: Int) -> List<Text> {
  var rng = random.new(seed), rooms = List<Plot>(), floors = List<Text>(), lines = List<Text>()
  walls = Plot { floor: 0, x: 0, y: 0, width: 10 + rng.below(15), depth: 10 + rng.below(15) }
  for floor in 0..(if rng.below(4) == 0 { 2 } else { 1 }) {
    parts = divided(Plot { ..walls, floor }, 3 + rng.below(12 - 6 * floor), edit rng)
    rooms.extend(parts[rng.below(3)..])
  }

  for at, room in rooms {
    if room.floor == 1 { floors.push("The r{at} room was upstairs.") }
    for other in 0..at {
      place = place_of(room, rooms[other]) else continue
      if rng.below(4) == 0 { continue }
      is_vague = room.floor == rooms[other].floor and rng.below(3) == 0
      lines.push("The r{at} room was {if is_vague { "next to" } else { place }} the r{other} room.")
    }

    if rng.below(7) > 0 { lines.push("The r{at} room was {size_of(room)}.") }
  }

  lines.insert(if seed % 3 == 0 { 0 } else { lines.size }, "The house was {size_of(walls)}.")
  if seed % 3 == 2 { rng.shuffle(edit lines) }

  // A room is on the ground floor until something says otherwise, so the floors come first.
  floors + lines
}

// Each sentence has to be understood, too, and not just kept.
fn is_accepted(lines: [Text]) -> Bool {
  var session = Session.new()
  for at, line in lines {
    if not session.respond(line)[0].starts_with("[{at + 1}] The ") { return false }
  }

  true
}

test "a true account of a house inside outer walls is accepted" {
  set_time_limit(120s)
  seeds = List.filled_by(150, seed => seed)
  expect seeds.filter(seed => not is_accepted(true_account(seed))) == []
}

test "tightly packed houses, which a search that didn't learn gave up on, are accepted" {
  set_time_limit(120s)
  expect is_accepted(true_account(each(194, 196, 209, 210, 212, 218, 219, 262, 299, 623, 659, 714)))
}
