import ./secrets { Neighbor }

fn thing(room: Str, noun: Str, quality: Text? = none) -> Furnishing {
  Furnishing { room, thing: Thing { name: "the {noun}", noun, quality } }
}

fn between_hall_and_den() -> Secret {
  neighbors: List<Neighbor> = [
    Neighbor { room: "the hall", side: :east },
    Neighbor { room: "the den", side: :west },
  ]
  Secret {
    pieces: [],
    neighbors,
    entrance: neighbors[0],
    cover: Thing { name: "the bed", noun: "bed" },
    is_cover_remembered: false,
  }
}

test "a thing from one side takes on something from the other" {
  [curio, _] = curios_in(between_hall_and_den(), [
    thing("the hall", "heron"),
    thing("the den", "piano", "upright"),
  ]) else panic("two things make two curios")
  expect Curio { ..curio, recipe: :habit }.text()
    == "An upright heron that plays one low note whenever you look away."
  expect curio.closer_look().contains("the heron in the hall")
    and curio.closer_look().contains("the piano in the den")
}

table Room | title: Str {
  hall     | "the hall"
  den      | "the den"
  attic    | "the attic"
}

type Sort = clock | heron | piano | trombone

test "curios are made only of things next door, from two sides if there are two" (
  placed: List<(Room, Sort)>,
) {
  all = placed.map(((room, sort)) => thing(room.title, sort.name))
  near = all.filter(each => each.room != "the attic")
  curios = curios_in(between_hall_and_den(), all)
  expect curios.is_empty() == near.is_empty()
  for curio in curios {
    expect near.has(curio.body) and near.has(curio.guest)
    expect (curio.body.room != curio.guest.room) == near.any(each => each.room != near[0].room)
    expect curio.text().contains(curio.body.thing.noun)
  }
}
