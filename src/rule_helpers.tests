// Helpers that check a house against the rules in NOTES.md. They judge it a square at a time, and
// use none of the program's geometry.
import ./curios
import ./facts { is_boxed }
import ./grid { Area, Direction }
import ./house { House }
import ./secrets { Secret }

pub type Cell = (Int, Int, Int)

pub fn cells_of(areas: [Area]) -> List<Cell> {
  var cells = List<Cell>()
  for area in areas {
    for x in area.west..area.east {
      for y in area.north..area.south { cells.push((area.floor, x, y)) }
    }
  }

  cells
}

fn beyond(cell: Cell, side: Direction) -> Cell {
  (floor, x, y) = cell
  match side {
    :north => (floor, x, y - 1)
    :east => (floor, x + 1, y)
    :south => (floor, x, y + 1)
    :west => (floor, x - 1, y)
    :up => (floor + 1, x, y)
    :down => (floor - 1, x, y)
  }
}

fn meets(from: [Area], side: Direction, to: [Area]) -> Bool {
  targets = Set.of(cells_of(to))
  cells_of(from).any(cell => targets.has(beyond(cell, side)))
}

pub fn is_from_next_door(house: House, secret: Secret, curio: curios.Curio) -> Bool {
  things = facts.furnishings(house.facts)
  [curio.body, curio.guest].all(source => {
    things.any(each => each.room == source.room and each.thing.name == source.thing.name)
      and grid.compass.any(side => meets([house.plan.rooms[source.room]], side, secret.pieces))
  })
}

pub fn check_rules(house: House) {
  rooms = house.plan.rooms
  taken = cells_of(rooms.values() + house.secrets.flat_map(secret => secret.pieces))
  expect Set.of(taken).size == taken.size
  for name, area in rooms {
    expect house.exits(name).all(exit => meets([area], exit.side, [rooms[exit.to]]))
  }

  things = facts.furnishings(house.facts)
  for secret in house.secrets {
    expect meets([rooms[secret.entrance.room]], secret.entrance.side, secret.pieces)
    expect secret.is_cover_remembered
      == things.any(each => each.room == secret.entrance.room and each.thing == secret.cover)
    for curio in curios.curios_in(secret, things) + house.curios_in(secret) {
      expect is_from_next_door(house, secret, curio)
    }
  }

  // A boxed house has no space left over, on any floor that has a room.
  if is_boxed(house.facts) and taken.size > 0 {
    (xs, ys) = (Set.of(taken.map(cell => cell.1)), Set.of(taken.map(cell => cell.2)))
    expect taken.size == Set.of(taken.map(cell => cell.0)).size * xs.size * ys.size
  }
}

pub fn doors_of(house: House) -> Set<(Text, Text)> {
  Set.of(house.plan.rooms.keys().flat_map(room => house.exits(room).map(exit => (room, exit.to))))
}
