// What a sentence says about the house. A room is known by its name, such as "the kitchen".
import ./extents { Extent }
import ./grid { Area, Direction }
import ./owners { owner_in }
import ./things { Thing }

// Two rooms that touch.
pub data Link {
  from: Text,
  to: Text,
  direction: Direction? = none,  // None means any side, on the same floor.
  has_door: Bool = false,        // Whether the writer spoke of a door or stairs between them.
  // What they called the stairs, unless they only spoke of a door or a hatch.
  stairs: Text? = none,
  is_guessed: Bool = false,  // Whether they start in `from` only because the talk had got there.
  likely_side: Direction? = none,  // Where to try `to` first, if `direction` is none.
  is_at_end: Bool = false,  // Whether to try the short walls of `from` first.
  space: Area? = none,  // The part of a secret room that `to` claims, if it claims one.
}

pub fn Link.is_between(self, a: Str, b: Str) -> Bool {
  (@from == a and @to == b) or (@from == b and @to == a)
}

pub data Furnishing { room: Text, thing: Thing }

// A piece of furniture that hides a secret room, in whatever wall.
pub data HidingPlace { room: Text, cover: Text }

// How a sentence puts stairs in a room.
pub type Placing =
  | another     // "The hall had a staircase"
  | in_passing  // "The hall was at the foot of the stairs", "the hall stairs were steep"
  | outright    // "The stairs were in the hall"

pub type Fact =
  | room(Text)
  | owned(room: Text, owner: Text)  // For a room whose name doesn't say whose it was.
  | kept_with(Text)  // The sentence is read back in this room, but doesn't say that it was there.
  | kept_behind(HidingPlace)  // Likewise, in any secret room that this furniture hides.
  | sized(Text, Extent)
  | on_floor(Text, Int)
  | joined(Link)
  // They start here, but lead nowhere yet.
  | stairs(room: Text, name: Text, slope: Direction?, placing: Placing)
  | no_door(Text, Text)
  | holds(Furnishing)
  | outer_walls(Extent?)  // The house was a plain box, perhaps of a known size.

pub spec fn Fact.is_about(self, room: Str) -> Bool {
  match self {
    :room(name) | :owned(name, _) | :sized(name, _) | :on_floor(name, _) | :stairs(name, _, _, _) =>
      room == name
    :joined(link) => room == link.from or room == link.to
    :no_door(a, b) => room == a or room == b
    :holds(furnishing) => room == furnishing.room
    :kept_with(_) | :kept_behind(_) | :outer_walls(_) => false
  }
}

pub fn Fact.rooms(self) -> List<Text> {
  claim every name: Text { result.has(name) == @is_about(name) }

  match self {
    :room(name)
      | :owned(name, _)
      | :sized(name, _)
      | :on_floor(name, _)
      | :stairs(name, _, _, _) => [name]
    :joined(link) => [link.from, link.to]
    :no_door(a, b) => [a, b]
    :holds(furnishing) => [furnishing.room]
    :kept_with(_) | :kept_behind(_) | :outer_walls(_) => []
  }
}

// The rooms that the fact's sentence is read back in.
pub fn Fact.recalled_in(self) -> List<Text> {
  if self is :kept_with(room) { [room] } else { @rooms() }
}

// The rooms that the facts speak of, in the order that they first come up.
pub fn room_names(facts: [Fact]) -> List<Text> {
  claim every fact in facts {
    every name: Text {
      if fact.is_about(name) { result.has(name) }
    }
  }

  claim every name in result {
    any fact in facts { fact.is_about(name) }
  }

  Set.of(facts.flat_map(fact => fact.rooms())).keys()
}

pub data KnownRoom { name: Text, owner: Text }

// The same rooms, each with its owner.
pub fn known_rooms(facts: [Fact]) -> List<KnownRoom> {
  claim every room in result {
    any fact in facts { fact.is_about(room.name) }
  }

  var owner_of = Map.of(room_names(facts), name => (name, owner_in(name)))
  for fact in facts {
    if fact is :owned(room, owner) { owner_of[room] = owner }
  }

  owner_of.map((name, owner) => KnownRoom { name, owner })
}

pub fn links(facts: [Fact]) -> List<Link> {
  claim every link: Link { result.has(link) == facts.has(:joined(link)) }

  facts.filter_map(fact => if fact is :joined(link) { link } else { none })
}

pub fn house_sizes(facts: [Fact]) -> List<Extent> {
  facts.filter_map(fact => if fact is :outer_walls(size) { size } else { none })
}

pub fn is_boxed(facts: [Fact]) -> Bool { facts.any(fact => fact is :outer_walls(_)) }

pub fn is_walled_off(facts: [Fact], link: Link) -> Bool {
  claim result == deny_a_door(facts, link.from, link.to)

  facts.any(fact => fact is :no_door(a, b) and link.is_between(a, b))
}

// Whether the link gives the two rooms a door or stairs. Putting them side by side is enough, but
// putting one above the other isn't.
pub spec fn Link.gives_a_door(self, a: Str, b: Str) -> Bool {
  ((@from == a and @to == b) or (@from == b and @to == a))
    and (@has_door or @direction is not some(:up | :down))
}

pub spec fn give_a_door(facts: [Fact], a: Str, b: Str) -> Bool {
  any fact in facts { fact is :joined(link) and link.gives_a_door(a, b) }
}

pub spec fn deny_a_door(facts: [Fact], a: Str, b: Str) -> Bool {
  any fact in facts {
    fact is :no_door(one, other) and ((one == a and other == b) or (one == b and other == a))
  }
}

pub spec fn leave_a_door(facts: [Fact], a: Str, b: Str) -> Bool {
  give_a_door(facts, a, b) and not deny_a_door(facts, a, b)
}

// Whether one room is said to be both the writer's and someone else's.
pub spec fn merge_my_room(facts: [Fact]) -> Bool {
  any fact in facts {
    fact is :owned(room, "your") and any other in facts {
      other is :owned(same, owner) and same == room and owner != "your"
    }
  }
}

// Whether a door is both spoken of and denied, the house is given two sizes that disagree, or the
// writer's room is given to someone else.
pub spec fn contradict_each_other(facts: [Fact]) -> Bool {
  merge_my_room(facts) or any fact in facts {
    (fact is :joined(link) and link.has_door and deny_a_door(facts, link.from, link.to))
      or (fact is :outer_walls(some(size)) and any other in facts {
        other is :outer_walls(some(other_size)) and not size.agrees_with(other_size)
      })
  }
}

// Whether a fact puts this thing in this room, against whatever wall.
pub spec fn is_remembered(furnishing: Furnishing, facts: [Fact]) -> Bool {
  any fact in facts {
    fact is :holds(each)
      and each.room == furnishing.room
      and Thing { ..each.thing, wall: furnishing.thing.wall } == furnishing.thing
  }
}

// Each thing once, in the order that they were remembered, against the last wall that it was given.
pub fn furnishings(facts: [Fact]) -> List<Furnishing> {
  claim every each in result { is_remembered(each, facts) }
  claim every fact in facts {
    if fact is :holds(told) {
      any each in result {
        each.room == told.room and each.thing.name == told.thing.name
      }
    }
  }

  var found = Map<(Text, Text), Furnishing>()
  for done, fact in facts {
    invariant every key, each in found {
      key == (each.room, each.thing.name) and is_remembered(each, facts)
    }

    invariant every earlier in facts[..done] {
      if earlier is :holds(told) { found.has((told.room, told.thing.name)) }
    }

    :holds(each) = fact else continue
    edit known = found.get_or_insert((each.room, each.thing.name), each)
    known.thing.wall = each.thing.wall else known.thing.wall
  }

  found.values()
}
