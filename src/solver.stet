// Moves numbers, as little as it easily can, until they meet a list of needs. It knows nothing of
// rooms: the layout gives it the positions of walls.

// values[high] >= values[low] + gap
pub data Bound { low: Size, high: Size, gap: Int }

// A need is met if all the bounds of any one of its ways hold.
pub data Need { ways: List<List<Bound>> }

pub fn at_least(high: Size, low: Size, gap: Int) -> Bound { Bound { low, high, gap } }

pub fn at_most(high: Size, low: Size, gap: Int) -> Bound {
  Bound { low: high, high: low, gap: -gap }
}

pub fn exactly(high: Size, low: Size, gap: Int) -> List<Bound> {
  [at_least(high, low, gap), at_most(high, low, gap)]
}

fn Bound.holds(self, values: [Int]) -> Bool { values[@high] >= values[@low] + @gap }

pub fn Need.is_met(self, values: [Int]) -> Bool {
  @ways.any(way => way.all(bound => bound.holds(values)))
}

type Search {
  bounds_from: List<List<Bound>>,  // The bounds that have been adopted, filed under their `low`.
  choices_left: Int,
  // The needs that have led to a dead end, with the latest last. Taking these first saves the
  // search from retrying choices that had nothing to do with the trouble.
  stubborn: List<Need> = [],
}

fn Search.adopt(edit self, way: [Bound]) {
  for bound in way { @bounds_from[bound.low].push(bound) }
}

fn Search.abandon(edit self, way: [Bound]) {
  for bound in way { _ = @bounds_from[bound.low].pop() }
}

// Raises values until a new bound holds along with the adopted ones. If that comes back round to
// raise the bound's own `low`, the bounds contradict each other, and it returns false.
fn Search.push(self, edit values: List<Int>, first: Bound) -> Bool {
  var waiting = Deque<Bound>()
  waiting.push_back(first)
  while waiting.pop_front() is some(bound) {
    if bound.holds(values) { continue }
    if bound.high == first.low { return false }
    values[bound.high] = values[bound.low] + bound.gap
    for next in @bounds_from[bound.high] { waiting.push_back(next) }
  }

  true
}

// Returns the values as they'd be if the way were adopted.
fn Search.try_way(edit self, take start: List<Int>, way: [Bound]) -> List<Int>? {
  var values = start, count = 0
  while count < way.size and @push(edit values, way[count]) {
    @adopt([way[count]])
    count += 1
  }

  @abandon(way[..count])
  if count == way.size { values } else { none }
}

data Choice { way: List<Bound>, values: List<Int> }

fn Search.finish(edit self, values: [Int], unmet: fn([Int]) -> Need?) -> List<Int>? {
  need = copy (@stubborn.last_where(each => not each.is_met(values)))
    else unmet(values)
    else return copy values
  var choices = List<Choice>()
  for way in need.ways {
    if @try_way(values, way) is some(moved) { choices.push(Choice { way, values: moved }) }
  }

  // Values only rise, so the lowest total is the smallest move.
  choices.sort_by(choice => choice.values.sum())
  for choice in choices {
    if @choices_left == 0 { return none }
    @choices_left -= 1
    @adopt(choice.way)
    if @finish(choice.values, unmet) is some(solved) { return solved }
    @abandon(choice.way)
  }

  @stubborn.retain(other => other != need)
  @stubborn.push(need)
  none
}

// `unlisted` returns a need that the values don't meet, of those that are too many to list.
// Returns none if there's no answer, or if it hasn't found one after `max_choices` choices.
pub fn solve(
  start: [Int],
  needs: [Need],
  max_choices: Size,
  unlisted: fn([Int]) -> Need?,
) -> List<Int>? {
  var search = Search {
    bounds_from: List.filled(start.size, List<Bound>()),
    choices_left: max_choices,
  }

  var values = copy start
  for need in needs {
    [only_way] = need.ways else continue
    values = try search.try_way(values, only_way)
    search.adopt(only_way)
  }

  search.finish(values, now => {
    if needs.first_where(need => not need.is_met(now)) is some(need) { return need }
    unlisted(now)
  })
}
