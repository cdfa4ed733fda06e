// All that the writer has said, and a plan that agrees with the part of it that's trusted.
import ./curios { Curio }
import ./facts {
  Fact, Furnishing, Link, contradict_each_other, deny_a_door, furnishings, give_a_door,
  is_remembered, leave_a_door, links,
}
import ./finds { Find, are_kept, follow_rooms, topped_up }
import ./layout { arrange }
import ./plan { Exit, Plan }
import ./secrets { Neighbor, Secret, are_secrets_of, borders, fill_the_gaps, find_secrets }
import ./sketch { floors_in }
import ./stair_clashes { count_misplaced_stairs }
import ./things { Thing }

pub data Sentence {
  text: Text,  // Exactly what the writer wrote.
  facts: List<Fact>,
  is_bare_answer: Bool = false,  // It's only a yes or a no to the question about the box.
}

// A sentence that won't fit, or that the writer doubts, is kept but isn't trusted.
pub type House {
  pub readonly sentences: List<Sentence> = [],
  pub readonly trusted: Set<Int> = Set(),
  pub readonly facts: List<Fact> = [],  // What the trusted sentences say, in order.
  pub readonly plan: Plan = Plan.empty(),
  pub readonly secrets: List<Secret> = [],
  // The settled furnishings, in the order that they were found.
  pub readonly finds: List<Find> = [],
}
  // No secret room overlaps another room of either sort, and each touches the room it's entered
  // from.
  claim are_secrets_of(@plan, @secrets)
  // The secret rooms take all the space that the walls shut in, and no other.
  claim fill_the_gaps(@secrets, @plan, @plan.outer_walls(@facts))
  claim every index in @trusted { 0 <= index < @sentences.size }
  claim are_facts_of(@facts, @sentences, @trusted)
  claim not contradict_each_other(@facts)
  // The plan agrees with every trusted sentence.
  claim every index in @trusted {
    every fact in @sentences[index].facts { @plan.agrees_with(fact) }
  }
  // Sentences are only ever added.
  claim every method {
    @sentences.size >= (old @sentences).size
      and @sentences[..(old @sentences).size] == old @sentences
  }
  // A door goes only when a sentence that denies it is trusted, or one that gave it is doubted.
  claim every method {
    every a: Text {
      every b: Text {
        if leave_a_door(old @facts, a, b) and not leave_a_door(@facts, a, b) {
          any index, sentence in @sentences {
            if @trusted.has(index) {
              not (old @trusted).has(index) and deny_a_door(sentence.facts, a, b)
            } else {
              (old @trusted).has(index) and give_a_door(sentence.facts, a, b)
            }
          }
        }
      }
    }
  }

pub fn House.new() -> House { House {} }

spec fn are_facts_of(facts: [Fact], sentences: [Sentence], chosen: Set<Int>) -> Bool {
  (every index, sentence in sentences {
    if chosen.has(index) {
      every fact in sentence.facts { facts.has(fact) }
    }
  })
    and (every fact in facts {
      any index, sentence in sentences { chosen.has(index) and sentence.facts.has(fact) }
    })
}

fn facts_of(sentences: [Sentence], chosen: Set<Int>) -> List<Fact> {
  claim are_facts_of(result, sentences, chosen)

  var facts = List<Fact>()
  for at, sentence in sentences {
    if chosen.has(at) { facts.extend(sentence.facts) }
  }

  facts
}

pub spec fn House.has_exit(self, room: Str, exit: Exit) -> Bool {
  leave_a_door(@facts, room, exit.to) and @plan.really_joins(room, exit)
}

pub fn House.exits(self, room: Str) -> List<Exit> {
  claim every exit: Exit { result.has(exit) == @has_exit(room, exit) }

  // No door is left out because of how the rooms were laid.
  claim every to: Text {
    if leave_a_door(@facts, room, to) {
      any exit in result { exit.to == to }
    }
  }

  prove @plan.has_links(@facts)
  @plan.exits(room, @facts)
}

// Whoever goes through a door can come back through it, by going the opposite way.
pub proof fn doors_work_both_ways(house: House, room: Text, exit: Exit) {
  claim if house.exits(room).has(exit) {
    house.exits(exit.to).has(Exit { side: exit.side.opposite, to: room })
  }
}

spec fn House.is_next_door(self, room: Str, secret: Secret) -> Bool {
  any neighbor: Neighbor {
    neighbor.room == room and neighbor.side.is_level and borders(@plan, neighbor, secret.pieces)
  }
}

spec fn House.lends(self, thing: Furnishing, secret: Secret) -> Bool {
  is_remembered(thing, @facts) and @is_next_door(thing.room, secret)
}

fn House.still_lends(self, thing: Furnishing, secret: Secret) -> Bool {
  claim if @secrets.has(secret) { result == @lends(thing, secret) }

  secret.neighbors.any(neighbor => neighbor.room == thing.room)
    and @facts.any(
      fact => fact is :holds(each)
        and each.room == thing.room
        and Thing { ..each.thing, wall: thing.thing.wall } == thing.thing
    )
}

// Whether the secret room is open, and has both of the furnishing's things next door.
spec fn House.could_hold(self, curio: Curio, secret: Secret) -> Bool {
  @secrets.has(secret) and @lends(curio.body, secret) and @lends(curio.guest, secret)
}

fn House.can_show(self, curio: Curio, secret: Secret) -> Bool {
  claim result == @could_hold(curio, secret)

  @secrets.has(secret) and @still_lends(curio.body, secret) and @still_lends(curio.guest, secret)
}

pub spec fn House.was_found(self, curio: Curio, secret: Secret) -> Bool {
  @finds.has(Find(curio, secret))
}

// While its own room can't show a find, it's in the one behind the furniture where it was found.
fn House.is_in(self, find: Find, secret: Secret) -> Bool {
  find.room == secret
    or (find.found_behind == secret.hiding_place() and not @can_show(find.curio, find.room))
}

// A furnishing is away while one of its things is doubted, or is no longer next door.
fn House.settled_in(self, secret: Secret) -> List<Curio> {
  claim every curio in result {
    @could_hold(curio, secret) and any find in @finds {
      find.curio == curio
        and (find.room == secret
          or (find.found_behind == secret.hiding_place() and not @could_hold(curio, find.room)))
    }
  }

  claim every find in @finds {
    if @could_hold(find.curio, secret) and not result.has(find.curio) {
      find.room != secret
        and (find.found_behind != secret.hiding_place() or @could_hold(find.curio, find.room))
    }
  }

  var settled = List<Curio>()
  for find in @finds {
    if @is_in(find, secret) and @can_show(find.curio, secret) { settled.push_unique(find.curio) }
  }

  settled
}

pub fn House.curios_in(self, secret: Secret) -> List<Curio> {
  // Each is made of things that the writer put in rooms that share a wall with the secret one.
  claim if @secrets.has(secret) {
    every curio in result { @lends(curio.body, secret) and @lends(curio.guest, secret) }
  }

  // The room is only bare if there are no such things.
  claim if @secrets.has(secret) and result.is_empty() {
    every fact in @facts {
      not (fact is :holds(each) and @is_next_door(each.room, secret))
    }
  }

  // What was found here is still here, for as long as it's made of such things.
  claim if @secrets.has(secret) {
    every find in @finds {
      if find.room == secret
          and @lends(find.curio.body, secret)
          and @lends(find.curio.guest, secret) {
        result.has(find.curio)
      }
    }
  }

  // What was found behind this furniture is never lost: it's here, unless it's in its own room.
  claim every find in @finds {
    if find.found_behind == secret.hiding_place() and @could_hold(find.curio, secret) {
      result.has(find.curio) or @could_hold(find.curio, find.room)
    }
  }

  prove if @secrets.has(secret) {
    every neighbor in secret.neighbors { @is_next_door(neighbor.room, secret) }
  }

  topped_up(@settled_in(secret), curios.curios_in(secret, furnishings(@facts)))
}

// Whether nothing has changed, except that more furnishings may be settled.
pub spec fn House.has_only_settled_since(self, earlier: House) -> Bool {
  identical(self, House { ..earlier, finds: @finds })
    and every find in earlier.finds { @finds.has(find) }
}

// One that came from another room now belongs to both, and keeps its place in the order.
fn House.add_find(edit self, find: Find) {
  claim @has_only_settled_since(old self)
  claim every each: Find { @finds.has(each) == ((old @finds).has(each) or each == find) }

  if @finds.has(find) { return }
  at = @finds.find_where(each => each.curio == find.curio and @is_in(each, find.room))
  @finds.insert(at else @finds.size, find)
}

pub fn House.settle_curios(edit self, secret: Secret) {
  claim @has_only_settled_since(old self)
  claim every curio in (old self).curios_in(secret) { @was_found(curio, secret) }

  for curio in @curios_in(secret) { @add_find(Find(curio, secret)) }
}

// The writer's own sentences, word for word, that have a fact of this sort.
pub fn House.memories(self, is_wanted: fn(Fact) -> Bool) -> List<Text> {
  var found = List<Text>()
  for index, sentence in @sentences {
    if @trusted.has(index) and sentence.facts.any(is_wanted) { found.push("  {sentence.text}") }
  }

  found
}

// Keeps the sentence, as yet untrusted, and returns its index.
pub fn House.write(edit self, take sentence: Sentence) -> Size {
  claim @sentences == old @sentences + [old sentence]
  claim identical(self, House { ..old self, sentences: @sentences })

  @sentences.push(sentence)
  @sentences.size - 1
}

// The links by which a sentence claims secret rooms.
pub fn House.claims_in(self, index: Size) -> List<Link> {
  links(@sentences[index].facts).filter(link => @plan.faces_claim(link))
}

fn speaks_of_stairs(fact: Fact) -> Bool {
  fact is :stairs(_, _, _, _) or (fact is :joined(link) and link.stairs is not none)
}

// Whether the sentence disagrees with these trusted ones about where the stairs were, either in its
// place among them or as if it were said last. Doubting a flight may have left some misplaced
// already.
fn House.clashes_over_stairs(self, index: Size, others: Set<Int>) -> Bool {
  claim if result { @sentences[index].facts.any(speaks_of_stairs) }

  own = @sentences[index].facts
  if not own.any(speaks_of_stairs) { return false }
  without = facts_of(@sentences, others)
  in_place = facts_of(@sentences, Set.of(others.keys() + [index]))
  floors = floors_in(@facts + own)
  max(count_misplaced_stairs(in_place, floors), count_misplaced_stairs(without + own, floors))
    > count_misplaced_stairs(without, floors)
}

// Whether the facts are true of the rooms as they lie, and neither claim a secret room nor
// contradict what's trusted.
spec fn House.bears_out(self, facts: [Fact]) -> Bool {
  not contradict_each_other(@facts + facts) and every fact in facts {
    @plan.agrees_with(fact) and not (fact is :joined(link) and link.space is not none)
  }
}

// Returns false if the sentence won't fit with those that are trusted already.
pub fn House.trust(edit self, index: Size) -> Bool {
  require index < @sentences.size
  claim if result {
    @trusted.has(index) and @trusted.has_all(old @trusted)
  } else {
    identical(self, old self)
  }

  // A sentence that's already true of the rooms is trusted, and moves none of them, unless it
  // puts the stairs in a second place.
  claim if (old self).bears_out(@sentences[index].facts)
      and not (old self).clashes_over_stairs(index, old @trusted) {
    result and @plan.is_part_of(old @plan)
  }

  // A room that claims a secret room's space gets some or all of it.
  claim if result and not (old @trusted).has(index) {
    every fact in @sentences[index].facts {
      if fact is :joined(link) and (old @plan).faces_claim(link) {
        link.space is some(space)
          and @plan.rooms.get(link.to) is some(room)
          and room.overlaps(space)
      }
    }
  }

  claim are_kept(old @finds, @finds, old @secrets, @secrets)

  if @trusted.has(index) { return true }
  if @clashes_over_stairs(index, @trusted) { return false }
  var chosen = copy @trusted
  chosen.add(index)
  facts = facts_of(@sentences, chosen)
  @plan = arrange(facts, @plan, @claims_in(index)) else return false
  before = replace(edit @secrets, find_secrets(@plan, facts))
  follow_rooms(edit @finds, before, @secrets)
  @trusted = chosen
  @facts = facts
  true
}

pub fn House.doubt(edit self, index: Size) {
  claim every other: Int {
    @trusted.has(other) == (other != index and (old @trusted).has(other))
  }

  claim @plan.is_part_of(old @plan)
  claim are_kept(old @finds, @finds, old @secrets, @secrets)

  _ = @trusted.swap_remove(index)
  facts = facts_of(@sentences, @trusted)
  @plan = arrange(facts, @plan) else panic("fewer facts still fit the same plan")
  before = replace(edit @secrets, find_secrets(@plan, facts))
  follow_rooms(edit @finds, before, @secrets)
  @facts = facts
}

// For a sentence that won't fit, finds the trusted ones that are in its way. None of those can be
// left out, so the writer is asked about as few as possible.
pub fn House.rivals(self, index: Size) -> List<Int> {
  claims = @claims_in(index)
  is_over_stairs = @clashes_over_stairs(index, @trusted)
  var rivals = @trusted.keys().sorted()
  var step = rivals.size
  while step > 0 {
    var at = 0
    while at < rivals.size {
      end = min(at + step, rivals.size)
      others = rivals[..at] + rivals[end..]
      still_clashes = if is_over_stairs {
        @clashes_over_stairs(index, Set.of(others))
      } else {
        arrange(facts_of(@sentences, Set.of(others + [index])), @plan, claims, :brief) is none
      }

      if still_clashes { rivals.remove_range(at, end) } else { at = end }
    }

    step /= 2
  }

  rivals
}
