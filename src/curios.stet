// Furnishes a secret room with strange combinations of the things in the rooms around it.
import fnv
import ./english { capitalized, in_room, plural, with_article }
import ./facts { Furnishing }
import ./secrets { Secret }
import ./things { Thing, kind_of }
import ./traits { traits_of }

// One thing, with something of another in it.
pub data Curio { body: Furnishing, guest: Furnishing, recipe: Recipe }

// The first two need a guest of a kind that's in the table of traits.
pub type Recipe = habit | part | shadow | swarm | shifting | nested

// The same things always make the same choice, so a room doesn't change between visits.
fn dice(names: Str) -> Int { Int(fnv.hash_32(names) >> 8) }

// Whether each side has the things of one room, and no two sides have the same room's.
spec fn are_sides(sides: [List<Furnishing>]) -> Bool {
  every i, side in sides {
    not side.is_empty() and every j, other in sides {
      every a in side {
        every b in other { (a.room == b.room) == (i == j) }
      }
    }
  }
}

spec fn is_on_a_side(thing: Furnishing, sides: [List<Furnishing>]) -> Bool {
  any side in sides { side.has(thing) }
}

// The things in each neighboring room that has any.
fn sides(secret: Secret, all: [Furnishing]) -> List<List<Furnishing>> {
  claim are_sides(result)
  claim every each: Furnishing {
    is_on_a_side(each, result) == (all.has(each) and secret.is_beside(each.room))
  }

  rooms = Set.of(secret.neighbors.map(neighbor => neighbor.room)).keys()
  rooms.map(room => all.filter(each => each.room == room)).filter(things => not things.is_empty())
}

spec fn is_pair_from(a: Furnishing, b: Furnishing, sides: [List<Furnishing>]) -> Bool {
  is_on_a_side(a, sides) and is_on_a_side(b, sides) and (sides.size == 1 or a.room != b.room)
}

// Goes round the sides, pairing a thing from each with one from the next.
fn pairs(sides: [List<Furnishing>]) -> List<(Furnishing, Furnishing)> {
  proved require are_sides(sides)
  claim result.is_empty() == sides.is_empty()
  claim every pair in result { is_pair_from(pair.0, pair.1, sides) }

  var found = List<(Furnishing, Furnishing)>(), uses = List.filled(sides.size, 0)
  if sides.is_empty() { return found }
  for turn in 0..max(sides.size, 3) {
    var picked = List<Furnishing>()
    for side in [turn % sides.size, (turn + 1) % sides.size] {
      picked.push(sides[side][uses[side] % sides[side].size])
      uses[side] += 1
    }

    // With few things to go round, a pair that comes up again trades places.
    (first, second) = (picked[0], picked[1])
    found.push_unique(if found.has((first, second)) { (second, first) } else { (first, second) })
  }

  found
}

// No recipe comes up twice in a room until the others have been used.
fn recipe_for(body: Thing, guest: Thing, earlier: [Curio]) -> Recipe {
  if body.noun == guest.noun {
    return if earlier.any(curio => curio.recipe is :swarm) { :nested } else { :swarm }
  }

  can_lend = kind_of(guest.noun) is not none and kind_of(guest.noun) != kind_of(body.noun)
  possible = Recipe.all.filter(recipe => can_lend or recipe is not :habit | :part)
  rank = possible.map(recipe => {
    uses = earlier.count(curio => curio.recipe == recipe)
    (uses, recipe is not :habit | :part, dice("{recipe.name} {body.name} {guest.name}"), recipe)
  })

  (rank.min_by(each => (each.0, each.1, each.2)) else panic("some recipes suit any pair")).3
}

pub fn curios_in(secret: Secret, all: [Furnishing]) -> List<Curio> {
  claim result.is_empty() == every each in all { not secret.is_beside(each.room) }
  claim every curio in result {
    all.has(curio.body)
      and secret.is_beside(curio.body.room)
      and all.has(curio.guest)
      and secret.is_beside(curio.guest.room)
  }

  // A room's things are only combined with each other if no other neighbor has any.
  claim every curio in result {
    curio.body.room != curio.guest.room or every each in all {
      each.room == curio.body.room or not secret.is_beside(each.room)
    }
  }

  var curios = List<Curio>()
  for (body, guest) in pairs(sides(secret, all)) {
    curios.push(Curio { body, guest, recipe: recipe_for(body.thing, guest.thing, curios) })
  }

  curios
}

pub fn Curio.text(self) -> Text {
  (body, guest) = (@body.thing, @guest.thing)
  one = with_article(
    if guest.quality is some(quality) { "{quality} {body.noun}" } else { body.noun }
  )
  other = with_article(guest.noun)
  lent = kind_of(guest.noun).map(kind => traits_of(kind))
  capitalized(match @recipe {
    :habit => "{one} that {(lent else panic("the guest has traits")).habit}."
    :part => "{one} with {(lent else panic("the guest has traits")).part}."
    :shadow => "{one} that casts the shadow of {other}."
    :swarm => "{one} built entirely of very small {plural(guest.noun)}."
    :shifting =>
      "something that is {one} when you face it, and {other} out of the corner of your eye."
    :nested => "{one} no bigger than a thimble, asleep on {other} that reaches the ceiling."
  })
}

pub fn Curio.closer_look(self) -> Text {
  (body, guest) =
    ("{@body.thing.name} {in_room(@body.room)}", "{@guest.thing.name} {in_room(@guest.room)}")
  if @body == @guest {
    return "It has had only {body} to go on, and has thought about little else."
  }

  match @recipe {
    :habit => "It takes after {body}, but it has been listening through the wall to {guest}."
    :part => "It began as a copy of {body}. The rest has grown through the plaster from {guest}."
    :shadow => "You'd know it anywhere from {body}. The shadow has strayed here from {guest}."
    :swarm => "The shape comes from {body}. Each little piece is perfect, and takes after {guest}."
    :shifting => "It can't decide between {body} and {guest}. It may be waiting for you to choose."
    :nested => "You remember {body} as bigger, and {guest} as smaller. But you were smaller too."
  }
}
