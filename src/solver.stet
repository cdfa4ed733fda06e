// Moves numbers, as little as it easily can, until they meet a list of needs. It knows nothing of
// rooms: the layout gives it the positions of walls.

// values[high] >= values[low] + gap
pub data Bound { low: Size, high: Size, gap: Int }

// A need is met if all the bounds of any one of its ways hold.
pub data Need { ways: List<List<Bound>> }

pub fn at_least(high: Size, low: Size, gap: Int) -> Bound { Bound { low, high, gap } }

pub fn at_most(high: Size, low: Size, gap: Int) -> Bound {
  Bound { low: high, high: low, gap: -gap }
}

pub fn exactly(high: Size, low: Size, gap: Int) -> List<Bound> {
  [at_least(high, low, gap), at_most(high, low, gap)]
}

fn Bound.holds(self, values: [Int]) -> Bool { values[@high] >= values[@low] + @gap }

pub fn Need.is_met(self, values: [Int]) -> Bool {
  @ways.any(way => way.all(bound => bound.holds(values)))
}

// Some ways that the search has chosen, and that no answer can have all of. Each is known by its
// position in `Search.records`.
type Clash = List<Size>

type Outcome = met(List<Int>) | blocked(Clash)

// A bound that the values have to keep, and the chosen way that it came with, if there was a
// choice.
data Adopted { bound: Bound, way_id: Size? }

data WayRecord { is_chosen: Bool = false, clashes: List<Clash> = [] }

type Search {
  bounds_from: List<List<Adopted>>,  // The bounds that have been adopted, filed under their `low`.
  choices_left: Int,
  way_ids: Map<List<Bound>, Size> = Map(),
  records: List<WayRecord> = [],
  // The needs that have led to a dead end, with the latest last. Taking these first saves the
  // search from retrying choices that had nothing to do with the trouble.
  stubborn: List<Need> = [],
}

fn Search.id_of(edit self, way: [Bound]) -> Size {
  if @way_ids.get(way) is some(id) { return id }
  id = @records.size
  @way_ids[way] = id
  @records.push(WayRecord {})
  id
}

fn Search.adopt(edit self, way: [Bound], way_id: Size? = none) {
  for bound in way { @bounds_from[bound.low].push(Adopted { bound, way_id }) }
}

fn Search.abandon(edit self, way: [Bound]) {
  for bound in way { _ = @bounds_from[bound.low].pop() }
}

// A bound that's broken, and the position of the nudge that broke it.
data Nudge { adopted: Adopted, cause: Size? }

fn ways_behind(nudges: [Nudge], last: Size) -> Clash {
  var clash: Clash = [], next: Size? = last
  while next is some(at) {
    if nudges[at].adopted.way_id is some(id) { clash.push_unique(id) }
    next = nudges[at].cause
  }

  clash
}

// Raises values until a new bound holds along with the adopted ones. If that comes back round to
// raise the bound's own `low`, the bounds contradict each other, and it returns the ways to blame.
fn Search.push(self, edit values: List<Int>, first: Bound) -> Clash? {
  if first.holds(values) { return none }
  var nudges: List<Nudge> = [Nudge { adopted: Adopted { bound: first, way_id: none }, cause: none }]
  var at = 0
  while at < nudges.size {
    bound = nudges[at].adopted.bound
    if not bound.holds(values) {
      if bound.high == first.low { return ways_behind(nudges, at) }
      values[bound.high] = values[bound.low] + bound.gap
      for adopted in @bounds_from[bound.high] {
        if not adopted.bound.holds(values) { nudges.push(Nudge { adopted, cause: at }) }
      }
    }

    at += 1
  }

  none
}

// Returns the values as they'd be if the way were adopted.
fn Search.try_way(edit self, take start: List<Int>, way: [Bound]) -> Outcome {
  var values = start
  for count, bound in way {
    if @push(edit values, bound) is some(clash) {
      @abandon(way[..count])
      return :blocked(clash)
    }

    @adopt([bound])
  }

  @abandon(way)
  :met(values)
}

// A clash that has been met before, and that choosing this way would complete.
fn Search.known_clash(self, way_id: Size) -> read Clash? {
  @records[way_id].clashes.last_where(
    clash => clash.all(id => id == way_id or @records[id].is_chosen)
  )
}

data Choice { way: List<Bound>, way_id: Size, values: List<Int> }

fn add_blame(edit blame: Clash, clash: [Size], tried: Size) {
  for id in clash {
    if id != tried { blame.push_unique(id) }
  }
}

// Returns none if it runs out of choices.
fn Search.finish(edit self, values: [Int], unmet: fn([Int]) -> Need?) -> Outcome? {
  need = copy (@stubborn.last_where(each => not each.is_met(values)))
    else unmet(values)
    else return :met(copy values)
  var choices = List<Choice>(), blame: Clash = []
  for way in need.ways {
    way_id = @id_of(way)
    match @try_way(values, way) {
      :met(moved) => choices.push(Choice { way, way_id, values: moved })
      :blocked(clash) => add_blame(edit blame, clash, way_id)
    }
  }

  // Values only rise, so the lowest total is the smallest move.
  choices.sort_by(choice => choice.values.sum())
  for choice in choices {
    if @known_clash(choice.way_id) is some(clash) {
      add_blame(edit blame, clash, choice.way_id)
      continue
    }

    if @choices_left == 0 { return none }
    @choices_left -= 1
    @adopt(choice.way, choice.way_id)
    @records[choice.way_id].is_chosen = true
    outcome = @finish(choice.values, unmet)
    @records[choice.way_id].is_chosen = false
    @abandon(choice.way)

    // If this choice had no part in the trouble, the need's other ways would do no better.
    some(:blocked(clash)) = outcome else return outcome
    if not clash.has(choice.way_id) { return outcome }
    add_blame(edit blame, clash, choice.way_id)
  }

  for id in blame { @records[id].clashes.push(blame) }
  @stubborn.retain(other => other != need)
  @stubborn.push(need)
  :blocked(blame)
}

// `unlisted` returns a need that the values don't meet, of those that are too many to list.
// Returns none if there's no answer, or if it hasn't found one after `max_choices` choices.
pub fn solve(
  start: [Int],
  needs: [Need],
  max_choices: Size,
  unlisted: fn([Int]) -> Need?,
) -> List<Int>? {
  var search = Search {
    bounds_from: List.filled(start.size, List<Adopted>()),
    choices_left: max_choices,
  }

  var values = copy start
  for need in needs {
    [only_way] = need.ways else continue
    :met(moved) = search.try_way(values, only_way) else return none
    values = moved
    search.adopt(only_way)
  }

  outcome = search.finish(values, now => {
    if needs.first_where(need => not need.is_met(now)) is some(need) { return need }
    unlisted(now)
  })

  if outcome is some(:met(solved)) { solved } else { none }
}
