// Where each of the writer's rooms lies, and whether that agrees with what they said.
import ./extents { Extent }
import ./facts {
  Fact, Link, deny_a_door, house_sizes, is_boxed, is_walled_off, leave_a_door, links,
}
import ./grid { Area, Direction }

pub type Plan { pub readonly rooms: Map<Text, Area> }
  // Rooms never overlap.
  claim every name, area in @rooms {
    every other_name, other in @rooms { name == other_name or not area.overlaps(other) }
  }

pub fn Plan.empty() -> Plan { Plan { rooms: Map() } }

// Returns none if two rooms overlap.
pub fn Plan.of(take rooms: Map<Text, Area>) -> Plan? {
  for name, area in rooms {
    if rooms.any((other_name, other) => area.overlaps(other) and name != other_name) { return none }
  }

  Plan { rooms }
}

pub fn Plan.keeping(self, names: Set<Text>) -> Plan {
  claim every name: Text {
    result.rooms.get(name) == if names.has(name) { @rooms.get(name) } else { none }
  }

  var rooms = copy @rooms
  rooms.retain((name, _) => names.has(name))
  Plan { rooms }
}

pub fn are_linked(from: Area, direction: Direction?, to: Area) -> Bool {
  from.side_toward(to) is some(side)
    and (if direction is some(stated) { side == stated } else { side.is_level })
}

pub fn Plan.agrees_with(self, fact: Fact) -> Bool {
  match fact {
    :room(name) | :owned(name, _) | :stairs(name, _, _, _) => @rooms.has(name)
    :kept_with(_) | :kept_behind(_) => true
    :sized(name, extent) => @rooms.get(name) is some(area) and extent.allows(area)
    :on_floor(name, floor) => @rooms.get(name) is some(area) and area.floor == floor
    :joined(link) => {
      @rooms.get(link.from) is some(from)
        and @rooms.get(link.to) is some(to)
        and are_linked(from, link.direction, to)
    }
    :no_door(a, b) => @rooms.has(a) and @rooms.has(b)
    :holds(furnishing) => @rooms.has(furnishing.room)
    :outer_walls(size) => fit_inside(@rooms.values(), size)
  }
}

// Whether each of the plan's rooms is just where it was in the other plan.
pub spec fn Plan.is_part_of(self, other: Plan) -> Bool {
  every name, area in @rooms { other.rooms.get(name) == area }
}

// Taking rooms away can't make a fact false, unless it's about one of them.
pub proof fn part_still_agrees(part: Plan, whole: Plan, fact: Fact) {
  require part.is_part_of(whole)
  require every name, _ in whole.rooms { part.rooms.has(name) or not fact.is_about(name) }
  claim if whole.agrees_with(fact) returns true and part.agrees_with(fact) returns agrees { agrees }

  prove every area in part.rooms.values() { whole.rooms.values().has(area) }
}

pub fn fit_inside(rooms: [Area], house_size: Extent?) -> Bool {
  size = house_size else return true
  all = grid.bounds(rooms) else return true
  size.around(all) is not none
}

// Returns none unless the writer has said that the house was a box. They're the same on every
// floor.
pub fn Plan.outer_walls(self, facts: [Fact]) -> Area? {
  claim if result is not none {
    any fact in facts { fact is :outer_walls(_) }
  }

  claim if result is none
      and not @rooms.is_empty()
      and (every fact in facts { @agrees_with(fact) }) {
    every fact in facts { fact is not :outer_walls(_) }
  }

  // They go round every room. They have a size that the writer gave, or else just fit the rooms.
  claim if result is some(walls) {
    every area in @rooms.values() { walls.surrounds(area) }
  }

  claim if result is some(walls) {
    if any fact in facts { fact is :outer_walls(some(_)) } {
      any fact in facts { fact is :outer_walls(some(size)) and size.allows(walls) }
    } else {
      grid.is_snug(walls, @rooms.values())
    }
  }

  if not is_boxed(facts) { return none }
  all = try grid.bounds(@rooms.values())
  if house_sizes(facts).last() is some(size) { size.around(all) } else { all }
}

// Whether the link claims a space, and its door still opens on that. It may not, if the rooms have
// moved since the sentence was written.
pub fn Plan.faces_claim(self, link: Link) -> Bool {
  link.space is some(space)
    and @rooms.get(link.from) is some(from)
    and are_linked(from, link.direction, space)
}

// Whether the link's room has some or all of the space that it claims.
pub fn Plan.grants_claim(self, link: Link) -> Bool {
  link.space is some(space) and @rooms.get(link.to) is some(room) and room.overlaps(space)
}

// A door or a staircase, as seen from one of its rooms.
pub data Exit { side: Direction, to: Text }

spec fn Plan.has_link(self, link: Link) -> Bool {
  @rooms.get(link.from) is some(from)
    and @rooms.get(link.to) is some(to)
    and are_linked(from, link.direction, to)
}

pub spec fn Plan.has_links(self, facts: [Fact]) -> Bool {
  every fact in facts {
    if fact is :joined(link) { @has_link(link) }
  }
}

// Rooms that the writer put side by side have a door, unless the writer says that they didn't.
// Stairs are never taken for granted.
fn Plan.exit_by(self, link: Link, room: Str, facts: [Fact]) -> Exit? {
  claim if result is some(exit) { @really_joins(room, exit) }
  claim if result is some(exit) and facts.has(:joined(link)) and @has_link(link) {
    leave_a_door(facts, room, exit.to)
  }

  claim every to: Text {
    if @has_link(link) and link.gives_a_door(room, to) and not deny_a_door(facts, room, to) {
      result is some(exit) and exit.to == to
    }
  }

  to = if link.from == room { link.to } else if link.to == room { link.from } else { return none }
  side = try (try @rooms.get(room)).side_toward(try @rooms.get(to))
  if is_walled_off(facts, link) or not (side.is_level or link.has_door) { return none }
  Exit { side, to }
}

pub spec fn Plan.really_joins(self, room: Str, exit: Exit) -> Bool {
  @rooms.get(room) is some(here)
    and @rooms.get(exit.to) is some(there)
    and here.touches(exit.side, there)
}

pub fn Plan.exits(self, room: Str, facts: [Fact]) -> List<Exit> {
  // Every door joins rooms that really touch, on the side that the walker is told.
  claim every exit in result { @really_joins(room, exit) }

  // The doors are just those that the writer gave, and hasn't denied.
  claim if @has_links(facts) {
    every to: Text {
      (any exit in result { exit.to == to }) == leave_a_door(facts, room, to)
    }
  }

  var exits = List<Exit>()
  all = links(facts)
  for done, link in all {
    invariant if @has_links(facts) {
      every exit in exits { leave_a_door(facts, room, exit.to) }
    }

    invariant every each in all[..done] {
      every to: Text {
        if @has_link(each) and each.gives_a_door(room, to) and not deny_a_door(facts, room, to) {
          any exit in exits { exit.to == to }
        }
      }
    }

    invariant every exit in exits { @really_joins(room, exit) }

    if @exit_by(link, room, facts) is some(exit) { exits.push_unique(exit) }
  }

  exits
}
