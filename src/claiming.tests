import random
import ./grid { Area }
import ./house { House, Sentence }
import ./mentions { Focus }
import ./reading { read_sentence }

// Returns whether the sentence fits.
fn House.tell(edit self, text: Str, inside: Secret? = none) -> Bool {
  facts = read_sentence(text, self, Focus.on(inside?.entrance.room), inside).facts
  index = @write(Sentence { text, facts })
  @trust(index)
}

fn drawn_size(edit rng: random.Rng) -> Text { "{4 + rng.below(16)} by {4 + rng.below(16)} feet" }

// Rooms named r0 to r5, inside outer walls.
fn drawn_house(edit rng: random.Rng) -> House {
  var house = House.new()
  for i in 1..6 {
    side = grid.compass[rng.below(4)]
    _ = house.tell("The r{i} room was {side.name} of the r{rng.below(i)} room.")
    if rng.below(3) > 0 { _ = house.tell("The r{i} room was {drawn_size(edit rng)}.") }
    if rng.below(2) > 0 { _ = house.tell("The r{i} room had a piano.") }
  }

  _ = house.tell("The house was {if rng.below(2) == 0 { "square" } else { "50 by 60 feet" }}.")
  house
}

fn for_drawn_secrets(check: fn(edit House, Secret, edit random.Rng)) {
  var count = 0
  for seed in 0..60 {
    var rng = random.new(seed)
    drawn = drawn_house(edit rng)
    for secret in drawn.secrets {
      var house = copy drawn
      check(edit house, secret, edit rng)
      count += 1
    }
  }

  expect count > 100
}

fn House.claim_as(edit self, secret: Secret, room: Str, edit rng: random.Rng) -> Bool {
  place = if rng.below(2) == 0 { "This" } else { "Behind {secret.cover.name}" }
  @tell("{place} was {room}.", secret)
}

fn squares_shared(area: Area, secret: Secret) -> Int {
  secret.pieces.filter(piece => piece.floor == area.floor).sum(piece => {
    max(min(piece.east, area.east) - max(piece.west, area.west), 0)
      * max(min(piece.south, area.south) - max(piece.north, area.north), 0)
  })
}

test "a new room that fits lies wholly in the secret room that it claims, and moves no other" {
  set_time_limit(120s)
  room = each("a pantry", "a pantry, 2 by 2 feet")
  for_drawn_secrets((edit house, secret, edit rng) => {
    before = copy house.plan.rooms
    expect house.claim_as(secret, room, edit rng)
    pantry = house.plan.rooms["the pantry"]
    expect squares_shared(pantry, secret) == pantry.size()
    expect before.all((name, area) => house.plan.rooms[name] == area)
    expect house.exits(secret.entrance.room).any(exit => exit.to == "the pantry")
  })
}

test "any room that claims a secret room takes some of its space, or else isn't trusted" {
  set_time_limit(120s)
  is_new = each(true, false)
  var accepted = 0
  for_drawn_secrets((edit house, secret, edit rng) => {
    name = if is_new { "the pantry" } else { "the r{rng.below(6)} room" }
    if name == secret.entrance.room { return }
    room = if is_new { "a pantry, {drawn_size(edit rng)}" } else { name }
    if not house.claim_as(secret, room, edit rng) {
      expect not is_new
      return
    }

    expect squares_shared(house.plan.rooms[name], secret) > 0
    accepted += 1
  })

  expect accepted > 20
}

test "a room stays in the space that it claimed when it's measured afterward" {
  set_time_limit(120s)
  for_drawn_secrets((edit house, secret, edit rng) => {
    expect house.claim_as(secret, "a pantry", edit rng)
    expect house.tell("The pantry was {drawn_size(edit rng)}.")
    expect squares_shared(house.plan.rooms["the pantry"], secret) > 0
  })
}
