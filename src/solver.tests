import random

type Index = Int where 0 <= it <= 2
type Gap = Int where -2 <= it <= 2
data SmallBound { low: Index, high: Index, gap: Gap }
data SmallNeed { first: SmallBound, second: SmallBound, other_way: SmallBound? }

fn SmallBound.bound(self) -> Bound { Bound { low: @low, high: @high, gap: @gap } }

fn SmallNeed.need(self) -> Need {
  var ways: List<List<Bound>> = [[@first.bound(), @second.bound()]]
  if @other_way is some(other) { ways.push([other.bound()]) }
  Need { ways }
}

// With three values and gaps of at most 2, any answer can be squeezed into 0 to 4.
fn has_answer(needs: [Need]) -> Bool {
  for n in 0..125 {
    if needs.all(need => need.is_met([n % 5, n / 5 % 5, n / 25])) { return true }
  }

  false
}

test "finds an answer just when trying everything does" (small: List<SmallNeed>, start: [i8; 3]) {
  needs = small.map(need => need.need())
  answer = solve(start.map(value => Int(value)), needs, 10_000, _ => none)
  expect (answer is not none) == has_answer(needs)
  if answer is some(values) { expect needs.all(need => need.is_met(values)) }
}

test "takes the way that moves least, and gives up when it's out of choices" {
  apart = Need { ways: [[at_least(0, 1, 5)], [at_least(1, 0, 5)]] }
  unmet_by = [0, 3, 7]
  expect solve(unmet_by, [], 1, now => if apart.is_met(now) { none } else { apart }) == [0, 5, 7]
  expect solve(unmet_by, [apart], 0, _ => none) is none
}

fn has_answer_by_ways(chosen: [Need], rest: [Need]) -> Bool {
  if solve([0; 6], chosen, 0, _ => none) is none { return false }
  next = rest.first() else return true
  next.ways.any(way => has_answer_by_ways(chosen + [Need { ways: [way] }], rest[1..]))
}

test "skipping and remembering dead ends loses no answer" {
  var solved = 0
  for seed in 0..400 {
    var rng = random.new(seed)
    needs = List.filled_by(10, _ => Need {
      ways: List.filled_by(3, _ => {
        List.filled_by(2, _ => at_least(rng.below(6), rng.below(6), rng.below(4) - 1))
      }),
    })

    answer = solve([0; 6], needs, 100_000, _ => none)
    expect (answer is not none) == has_answer_by_ways([], needs)
    if answer is some(values) {
      expect needs.all(need => need.is_met(values))
      solved += 1
    }
  }

  expect 100 < solved < 300
}
