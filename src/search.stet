// Picks one candidate from each slot so that their values come to a goal. It knows only numbers.
//
// Twenty slots of ten candidates have too many combinations to try, but few different sums. So it
// first works back from the last slot to find which sums can be made, and then goes forward along
// just the paths that end at the goal.

// `id` is for the caller. A candidate is a change unless it's the one that's in use now.
pub data Candidate { id: Size, value: Size, is_change: Bool }

pub type Slot = List<Candidate>

// One candidate from each slot, in order.
pub type Picks = List<Candidate>

// `nearest` has the closest miss below the goal and the closest above it, where there is one.
pub type Found = exact(List<Picks>) | nearest(List<Picks>)

// The sums that some slots can make, each with the fewest changes that make it.
type Sums = Map<Int, Int>

pub spec fn fits(slots: [Slot], picks: [Candidate]) -> Bool {
  picks.size == slots.size and every at, pick in picks { slots[at].has(pick) }
}

pub spec fn total_of(picks: [Candidate]) -> Int { picks.sum(pick => pick.value) }

pub spec fn changes_of(picks: [Candidate]) -> Int { picks.count(pick => pick.is_change) }

pub spec fn fewest_come_first(ways: [Picks]) -> Bool {
  every at in 1..ways.size { changes_of(ways[at - 1]) <= changes_of(ways[at]) }
}

// The sum is on the same side of the goal as the other, and no further from it.
pub spec fn is_as_near(sum: Int, other: Int, goal: Int) -> Bool {
  other <= sum <= goal or goal <= sum <= other
}

// Returns at most `limit` ways to make the goal, starting with those that change least.
pub fn find(slots: [Slot], goal: Int, limit: Size) -> Found {
  require limit > 0

  claim if result is :exact(ways) {
    ways.size > 0 and every way in ways { fits(slots, way) and total_of(way) == goal }
  }

  claim if result is :exact(ways) {
    fewest_come_first(ways) and every picks: Picks {
      if fits(slots, picks) and total_of(picks) == goal { changes_of(ways[0]) <= changes_of(picks) }
    }
  }

  claim if result is :nearest(ways) {
    ways.size <= 2 and every way in ways { fits(slots, way) }
  }

  // It settles for a miss only if no combination makes the goal, or comes nearer to it.
  claim if result is :nearest(ways) {
    every picks: Picks {
      if fits(slots, picks) {
        total_of(picks) != goal
          and any way in ways { is_as_near(total_of(way), total_of(picks), goal) }
      }
    }
  }

  sums = sums_from_each_slot(slots, goal)
  prove every picks: Picks {
    if fits(slots, picks) { covers(sums[0], total_of(picks), changes_of(picks), goal) }
  } by {
    misses_no_sum(sums, slots, goal, picks, 0)
  }

  if sums[0].has(goal) { return :exact(ways_to_make(slots, sums, goal, limit)) }
  :nearest(nearest_misses(slots, sums, goal))
}

fn nearest_misses(slots: [Slot], sums: [Sums], goal: Int) -> List<Picks> {
  proved require leads_to_zero(sums, slots) and not sums[0].has(goal)
  claim result.size <= 2 and every way in result { fits(slots, way) }
  claim every sum, _ in sums[0] {
    any way in result { is_as_near(total_of(way), sum, goal) }
  }

  var misses = List<Picks>()
  if greatest_below(sums[0], goal) is some(sum) {
    misses.push(ways_to_make(slots, sums, sum, 1)[0])
  }

  if least_above(sums[0], goal) is some(sum) { misses.push(ways_to_make(slots, sums, sum, 1)[0]) }
  misses
}

// Item `at` of the result has the sums of `slots[at..]`.
fn sums_from_each_slot(slots: [Slot], goal: Int) -> List<Sums> {
  claim are_sums(result, slots, goal)

  var sums = List.filled(slots.size + 1, Sums())
  sums[slots.size][0] = 0
  for at in reverse 0..slots.size {
    invariant sums.size == slots.size + 1 and is_only_zero(sums[slots.size])
    invariant every done in at..slots.size {
      follows(sums[done], slots[done], sums[done + 1], goal)
    }

    sums[at] = add_slot(slots[at], sums[at + 1], goal)
  }

  sums
}

fn add_slot(slot: Slot, later: Sums, goal: Int) -> Sums {
  claim follows(result, slot, later, goal)

  var sums = Sums()
  for at, candidate in slot {
    invariant invents_none(sums, slot, later)
    invariant every done in slot[..at] {
      every sum, changes in later { makes(sums, sum + done.value, changes + done.cost()) }
    }

    add_candidate(edit sums, candidate, later)
  }

  // No value is negative, so of the sums past the goal only the least can be part of a near miss.
  ceiling = least_above(sums, goal) else goal
  sums.retain((sum, _) => sum <= ceiling)
  sums
}

fn add_candidate(edit sums: Sums, candidate: Candidate, later: Sums) {
  claim every sum, changes in sums {
    (old sums).get(sum) == changes or is_made_with(candidate, later, sum, changes)
  }

  claim every sum, changes in old sums { makes(sums, sum, changes) }
  claim every sum, changes in later {
    makes(sums, sum + candidate.value, changes + candidate.cost())
  }

  for sum, later_changes in later {
    changes = later_changes + candidate.cost()
    edit fewest = sums.get_or_insert(sum + candidate.value, changes)
    fewest = min(fewest, changes)
  }
}

fn least_above(sums: Sums, goal: Int) -> Int? {
  claim if result is some(least) { sums.has(least) and least > goal }
  claim every sum, _ in sums { sum <= goal or (result is some(least) and least <= sum) }

  sums.keys().filter(sum => sum > goal).min()
}

fn greatest_below(sums: Sums, goal: Int) -> Int? {
  claim if result is some(greatest) { sums.has(greatest) and greatest < goal }
  claim every sum, _ in sums {
    sum >= goal or (result is some(greatest) and greatest >= sum)
  }

  sums.keys().filter(sum => sum < goal).max()
}

fn Candidate.cost(self) -> Int {
  if @is_change { 1 } else { 0 }
}

// The picks for the first few slots. `rest` is what the other slots have to make, and `fewest` is
// the number of changes in the best way to finish, counting the `changes` that are already made.
data Partial { picks: Picks, rest: Int, changes: Int, fewest: Int }

// Since each `fewest` is exact, the best `limit` ways all begin with one of the best `limit`
// starts.
fn ways_to_make(slots: [Slot], sums: [Sums], total: Int, limit: Size) -> List<Picks> {
  proved require leads_to_zero(sums, slots) and sums[0].has(total) and limit > 0
  claim result.size > 0 and changes_of(result[0]) <= sums[0][total] and fewest_come_first(result)
  claim every way in result { fits(slots, way) and total_of(way) == total }

  fewest = sums[0][total]
  var partials: List<Partial> = [Partial { picks: [], rest: total, changes: 0, fewest }]
  for at, slot in slots {
    invariant partials.size > 0 and partials[0].fewest <= fewest
    invariant every next in 1..partials.size { partials[next - 1].fewest <= partials[next].fewest }
    invariant every partial in partials { is_on_course(partial, slots[..at], sums[at], total) }

    partials = extend_all(partials, slot, sums[at + 1])
    prove any partial in partials { partial.fewest <= fewest }
    prove every partial in partials { is_on_course(partial, slots[..at + 1], sums[at + 1], total) }
    partials.sort_by(partial => partial.fewest)
    prove partials[0].fewest <= fewest
    partials.truncate(limit)
  }

  partials.map(partial => partial.picks)
}

// Extends each partial by each candidate that leaves a sum which the later slots can make.
fn extend_all(partials: [Partial], slot: Slot, later: Sums) -> List<Partial> {
  claim every longer in result {
    later.get(longer.rest) == longer.fewest - longer.changes and any partial in partials {
      any candidate in slot {
        longer.picks == partial.picks + [candidate]
          and longer.changes == partial.changes + candidate.cost()
          and longer.rest == partial.rest - candidate.value
      }
    }
  }

  claim every partial in partials {
    every candidate in slot {
      if later.get(partial.rest - candidate.value) is some(changes) {
        any longer in result {
          longer.fewest == partial.changes + candidate.cost() + changes
        }
      }
    }
  }

  var extended = List<Partial>()
  for partial in partials {
    for candidate in slot {
      rest = partial.rest - candidate.value
      later_changes = later.get(rest) else continue
      changes = partial.changes + candidate.cost()
      picks = partial.picks + [candidate]
      extended.push(Partial { picks, rest, changes, fewest: changes + later_changes })
    }
  }

  extended
}

// The rest of this file is for the proofs.

spec fn is_only_zero(sums: Sums) -> Bool {
  sums.get(0) == 0 and every sum, _ in sums { sum == 0 }
}

spec fn is_made_with(candidate: Candidate, later: Sums, sum: Int, changes: Int) -> Bool {
  later.get(sum - candidate.value) == changes - candidate.cost()
}

// Each of the sums can be made from a candidate and a later sum.
spec fn invents_none(sums: Sums, slot: [Candidate], later: Sums) -> Bool {
  every sum, changes in sums {
    any candidate in slot { is_made_with(candidate, later, sum, changes) }
  }
}

// The total can be made with at most this many changes.
spec fn makes(sums: Sums, total: Int, changes: Int) -> Bool {
  sums.get(total) is some(fewest) and fewest <= changes
}

// A total past the goal may be left out in favor of a nearer one.
spec fn covers(sums: Sums, total: Int, changes: Int, goal: Int) -> Bool {
  if total <= goal {
    makes(sums, total, changes)
  } else {
    any sum, _ in sums { goal < sum <= total }
  }
}

spec fn follows(sums: Sums, slot: [Candidate], later: Sums, goal: Int) -> Bool {
  invents_none(sums, slot, later) and every candidate in slot {
    every sum, changes in later {
      covers(sums, sum + candidate.value, changes + candidate.cost(), goal)
    }
  }
}

spec fn leads_to_zero(sums: [Sums], slots: [Slot]) -> Bool {
  sums.size == slots.size + 1
    and is_only_zero(sums[slots.size])
    and every at in 0..slots.size { invents_none(sums[at], slots[at], sums[at + 1]) }
}

spec fn are_sums(sums: [Sums], slots: [Slot], goal: Int) -> Bool {
  leads_to_zero(sums, slots)
    and every at in 0..slots.size { follows(sums[at], slots[at], sums[at + 1], goal) }
}

spec fn is_on_course(partial: Partial, done: [Slot], later: Sums, total: Int) -> Bool {
  fits(done, partial.picks)
    and total_of(partial.picks) + partial.rest == total
    and partial.changes == changes_of(partial.picks)
    and later.get(partial.rest) == partial.fewest - partial.changes
}

proof fn misses_no_sum(sums: [Sums], slots: [Slot], goal: Int, picks: [Candidate], at: Int) {
  require are_sums(sums, slots, goal) and fits(slots, picks) and 0 <= at <= slots.size
  claim covers(sums[at], total_of(picks[at..]), changes_of(picks[at..]), goal)
  decreases slots.size - at

  if at < slots.size { misses_no_sum(sums, slots, goal, picks, at + 1) }
}
