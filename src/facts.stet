// What a sentence says about the house. A room is known by its name, such as "the kitchen".
import ./extents { Extent }
import ./grid { Direction }

// Two rooms that touch.
pub data Link {
  from: Text,
  to: Text,
  direction: Direction? = none,  // None means any side, on the same floor.
  has_door: Bool = false,        // Whether the writer spoke of a door or stairs between them.
}

pub fn Link.is_between(self, a: Str, b: Str) -> Bool {
  (@from == a and @to == b) or (@from == b and @to == a)
}

pub type Fact =
  | room(Text)
  | sized(Text, Extent)
  | on_floor(Text, Int)
  | joined(Link)
  | no_door(Text, Text)

pub fn Fact.rooms(self) -> List<Text> {
  match self {
    :room(name) | :sized(name, _) | :on_floor(name, _) => [name]
    :joined(link) => [link.from, link.to]
    :no_door(a, b) => [a, b]
  }
}

// The rooms that the facts speak of, in the order that they first come up.
pub fn room_names(facts: [Fact]) -> List<Text> {
  Set.of(facts.flat_map(fact => fact.rooms())).keys()
}

pub fn links(facts: [Fact]) -> List<Link> {
  facts.filter_map(fact => if fact is :joined(link) { link } else { none })
}

pub fn is_walled_off(facts: [Fact], link: Link) -> Bool {
  facts.any(fact => fact is :no_door(a, b) and link.is_between(a, b))
}
