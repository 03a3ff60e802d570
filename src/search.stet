// Picks one candidate from each slot so that their values come to a goal. It knows only numbers.
//
// Twenty slots of ten candidates have too many combinations to try, but few different sums. So it
// first works back from the last slot to find which sums can be made, and then goes forward along
// just the paths that end at the goal.

// `id` is for the caller. A candidate is a change unless it's the one that's in use now.
pub data Candidate { id: Size, value: Size, is_change: Bool }

pub type Slot = List<Candidate>

// One candidate from each slot, in order.
pub type Picks = List<Candidate>

// `nearest` has the closest miss below the goal and the closest above it, where there is one.
pub type Found = exact(List<Picks>) | nearest(List<Picks>)

// The sums that some slots can make, each with the fewest changes that make it.
type Sums = Map<Int, Int>

// Returns at most `limit` ways to make the goal, starting with those that change least.
pub fn find(slots: [Slot], goal: Int, limit: Size) -> Found {
  sums = sums_from_each_slot(slots, goal)
  if sums[0].has(goal) { return :exact(ways_to_make(slots, sums, goal, limit)) }

  var misses = List<Picks>()
  for sum in [sums[0].keys().filter(sum => sum < goal).max(), least_above(sums[0], goal)] {
    if sum is some(near) { misses += ways_to_make(slots, sums, near, 1) }
  }

  :nearest(misses)
}

// Item `at` of the result has the sums of `slots[at..]`.
fn sums_from_each_slot(slots: [Slot], goal: Int) -> List<Sums> {
  var sums = List.filled(slots.size + 1, Sums())
  sums[slots.size][0] = 0
  for at in reverse 0..slots.size { sums[at] = add_slot(slots[at], sums[at + 1], goal) }
  sums
}

fn add_slot(slot: Slot, later: Sums, goal: Int) -> Sums {
  var sums = Sums()
  for candidate in slot {
    for sum, later_changes in later {
      changes = later_changes + candidate.cost()
      edit fewest = sums.get_or_insert(sum + candidate.value, changes)
      fewest = min(fewest, changes)
    }
  }

  // No value is negative, so of the sums past the goal only the least can be part of a near miss.
  ceiling = least_above(sums, goal) else goal
  sums.retain((sum, _) => sum <= ceiling)
  sums
}

fn least_above(sums: Sums, goal: Int) -> Int? { sums.keys().filter(sum => sum > goal).min() }

fn Candidate.cost(self) -> Int {
  if @is_change { 1 } else { 0 }
}

// The picks for the first few slots. `rest` is what the other slots have to make, and `fewest` is
// the number of changes in the best way to finish, counting the `changes` that are already made.
data Partial { picks: Picks, rest: Int, changes: Int, fewest: Int }

// Since each `fewest` is exact, the best `limit` ways all begin with one of the best `limit`
// starts.
fn ways_to_make(slots: [Slot], sums: [Sums], total: Int, limit: Size) -> List<Picks> {
  var partials: List<Partial> = [Partial { picks: [], rest: total, changes: 0, fewest: 0 }]
  for at, slot in slots {
    partials = extend_all(partials, slot, sums[at + 1])
    partials.sort_by(partial => partial.fewest)
    partials.truncate(limit)
  }

  partials.map(partial => partial.picks)
}

// Extends each partial by each candidate that leaves a sum which the later slots can make.
fn extend_all(partials: [Partial], slot: Slot, later: Sums) -> List<Partial> {
  var extended = List<Partial>()
  for partial in partials {
    for candidate in slot {
      rest = partial.rest - candidate.value
      later_changes = later.get(rest) else continue
      changes = partial.changes + candidate.cost()
      picks = partial.picks + [candidate]
      extended.push(Partial { picks, rest, changes, fewest: changes + later_changes })
    }
  }

  extended
}
