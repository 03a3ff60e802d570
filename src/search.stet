// Picks one candidate from each slot so that their values come to a goal. It knows only numbers.
//
// Twenty slots of ten candidates have too many combinations to try, but few different sums. So it
// first works back from the last slot to find which sums can be made, and then goes forward along
// just the paths that end at the goal.

// `id` is for the caller. Of two ways to make a sum, it prefers the one whose costs add up to less.
pub data Candidate { id: Size, value: Size, cost: Size }

pub type Slot = List<Candidate>

// One candidate from each slot, in order.
pub type Picks = List<Candidate>

// `nearest` has the closest miss below the goal and the closest above it, where there is one.
pub type Found = exact(List<Picks>) | nearest(List<Picks>)

// The sums that some slots can make, each with the cost of the cheapest way to make it.
type Sums = Map<Int, Int>

pub spec fn fits(slots: [Slot], picks: [Candidate]) -> Bool {
  picks.size == slots.size and every at, pick in picks { slots[at].has(pick) }
}

pub spec fn total_of(picks: [Candidate]) -> Int { picks.sum(pick => pick.value) }

pub spec fn cost_of(picks: [Candidate]) -> Int { picks.sum(pick => pick.cost) }

pub spec fn cheapest_come_first(ways: [Picks]) -> Bool {
  every at in 1..ways.size { cost_of(ways[at - 1]) <= cost_of(ways[at]) }
}

// The sum is on the same side of the goal as the other, and no further from it.
pub spec fn is_as_near(sum: Int, other: Int, goal: Int) -> Bool {
  other <= sum <= goal or goal <= sum <= other
}

// Returns at most `limit` ways to make the goal, starting with the cheapest.
pub fn find(slots: [Slot], goal: Int, limit: Size) -> Found {
  require limit > 0

  claim if result is :exact(ways) {
    ways.size > 0 and every way in ways { fits(slots, way) and total_of(way) == goal }
  }

  claim if result is :exact(ways) {
    cheapest_come_first(ways) and every picks: Picks {
      if fits(slots, picks) and total_of(picks) == goal { cost_of(ways[0]) <= cost_of(picks) }
    }
  }

  claim if result is :nearest(ways) {
    ways.size <= 2 and every way in ways { fits(slots, way) }
  }

  // It settles for a miss only if no combination makes the goal, or comes nearer to it.
  claim if result is :nearest(ways) {
    every picks: Picks {
      if fits(slots, picks) {
        total_of(picks) != goal
          and any way in ways { is_as_near(total_of(way), total_of(picks), goal) }
      }
    }
  }

  sums = sums_from_each_slot(slots, goal)
  prove every picks: Picks {
    if fits(slots, picks) { covers(sums[0], total_of(picks), cost_of(picks), goal) }
  } by {
    misses_no_sum(sums, slots, goal, picks, 0)
  }

  if sums[0].has(goal) { return :exact(ways_to_make(slots, sums, goal, limit)) }
  :nearest(nearest_misses(slots, sums, goal))
}

fn nearest_misses(slots: [Slot], sums: [Sums], goal: Int) -> List<Picks> {
  proved require leads_to_zero(sums, slots) and not sums[0].has(goal)
  claim result.size <= 2 and every way in result { fits(slots, way) }
  claim every sum, _ in sums[0] {
    any way in result { is_as_near(total_of(way), sum, goal) }
  }

  var misses = List<Picks>()
  if greatest_below(sums[0], goal) is some(sum) {
    misses.push(ways_to_make(slots, sums, sum, 1)[0])
  }

  if least_above(sums[0], goal) is some(sum) { misses.push(ways_to_make(slots, sums, sum, 1)[0]) }
  misses
}

// Item `at` of the result has the sums of `slots[at..]`.
fn sums_from_each_slot(slots: [Slot], goal: Int) -> List<Sums> {
  claim are_sums(result, slots, goal)

  var sums = List.filled(slots.size + 1, Sums())
  sums[slots.size][0] = 0
  for at in reverse 0..slots.size {
    invariant sums.size == slots.size + 1 and is_only_zero(sums[slots.size])
    invariant every done in at..slots.size {
      follows(sums[done], slots[done], sums[done + 1], goal)
    }

    sums[at] = add_slot(slots[at], sums[at + 1], goal)
  }

  sums
}

fn add_slot(slot: Slot, later: Sums, goal: Int) -> Sums {
  claim follows(result, slot, later, goal)

  var sums = Sums()
  for at, candidate in slot {
    invariant invents_none(sums, slot, later)
    invariant every done in slot[..at] {
      every sum, cost in later { makes(sums, sum + done.value, cost + done.cost) }
    }

    add_candidate(edit sums, candidate, later)
  }

  // No value is negative, so of the sums past the goal only the least can be part of a near miss.
  ceiling = least_above(sums, goal) else goal
  sums.retain((sum, _) => sum <= ceiling)
  sums
}

fn add_candidate(edit sums: Sums, candidate: Candidate, later: Sums) {
  claim every sum, cost in sums {
    (old sums).get(sum) == cost or is_made_with(candidate, later, sum, cost)
  }

  claim every sum, cost in old sums { makes(sums, sum, cost) }
  claim every sum, cost in later { makes(sums, sum + candidate.value, cost + candidate.cost) }

  for sum, later_cost in later {
    cost = later_cost + candidate.cost
    edit cheapest = sums.get_or_insert(sum + candidate.value, cost)
    cheapest = min(cheapest, cost)
  }
}

fn least_above(sums: Sums, goal: Int) -> Int? {
  claim if result is some(least) { sums.has(least) and least > goal }
  claim every sum, _ in sums { sum <= goal or (result is some(least) and least <= sum) }

  sums.keys().filter(sum => sum > goal).min()
}

fn greatest_below(sums: Sums, goal: Int) -> Int? {
  claim if result is some(greatest) { sums.has(greatest) and greatest < goal }
  claim every sum, _ in sums {
    sum >= goal or (result is some(greatest) and greatest >= sum)
  }

  sums.keys().filter(sum => sum < goal).max()
}

// The picks for the first few slots. `rest` is what the other slots have to make, and `cheapest` is
// the cost of the best way to finish, counting the `cost` of these picks.
data Partial { picks: Picks, rest: Int, cost: Int, cheapest: Int }

// Since each `cheapest` is exact, the best `limit` ways all begin with one of the best `limit`
// starts.
fn ways_to_make(slots: [Slot], sums: [Sums], total: Int, limit: Size) -> List<Picks> {
  proved require leads_to_zero(sums, slots) and sums[0].has(total) and limit > 0
  claim result.size > 0 and cost_of(result[0]) <= sums[0][total] and cheapest_come_first(result)
  claim every way in result { fits(slots, way) and total_of(way) == total }

  cheapest = sums[0][total]
  var partials: List<Partial> = [Partial { picks: [], rest: total, cost: 0, cheapest }]
  for at, slot in slots {
    invariant partials.size > 0 and partials[0].cheapest <= cheapest
    invariant every next in 1..partials.size {
      partials[next - 1].cheapest <= partials[next].cheapest
    }

    invariant every partial in partials { is_on_course(partial, slots[..at], sums[at], total) }

    partials = extend_all(partials, slot, sums[at + 1])
    prove any partial in partials { partial.cheapest <= cheapest }
    prove every partial in partials { is_on_course(partial, slots[..at + 1], sums[at + 1], total) }
    partials.sort_by(partial => partial.cheapest)
    prove partials[0].cheapest <= cheapest
    partials.truncate(limit)
  }

  partials.map(partial => partial.picks)
}

// Extends each partial by each candidate that leaves a sum which the later slots can make.
fn extend_all(partials: [Partial], slot: Slot, later: Sums) -> List<Partial> {
  claim every longer in result {
    later.get(longer.rest) == longer.cheapest - longer.cost and any partial in partials {
      any candidate in slot {
        longer.picks == partial.picks + [candidate]
          and longer.cost == partial.cost + candidate.cost
          and longer.rest == partial.rest - candidate.value
      }
    }
  }

  claim every partial in partials {
    every candidate in slot {
      if later.get(partial.rest - candidate.value) is some(cost) {
        any longer in result { longer.cheapest == partial.cost + candidate.cost + cost }
      }
    }
  }

  var extended = List<Partial>()
  for partial in partials {
    for candidate in slot {
      rest = partial.rest - candidate.value
      later_cost = later.get(rest) else continue
      cost = partial.cost + candidate.cost
      picks = partial.picks + [candidate]
      extended.push(Partial { picks, rest, cost, cheapest: cost + later_cost })
    }
  }

  extended
}

// The rest of this file is for the proofs.

spec fn is_only_zero(sums: Sums) -> Bool {
  sums.get(0) == 0 and every sum, _ in sums { sum == 0 }
}

spec fn is_made_with(candidate: Candidate, later: Sums, sum: Int, cost: Int) -> Bool {
  later.get(sum - candidate.value) == cost - candidate.cost
}

// Each of the sums can be made from a candidate and a later sum.
spec fn invents_none(sums: Sums, slot: [Candidate], later: Sums) -> Bool {
  every sum, cost in sums {
    any candidate in slot { is_made_with(candidate, later, sum, cost) }
  }
}

// The total can be made for at most this cost.
spec fn makes(sums: Sums, total: Int, cost: Int) -> Bool {
  sums.get(total) is some(cheapest) and cheapest <= cost
}

// A total past the goal may be left out in favor of a nearer one.
spec fn covers(sums: Sums, total: Int, cost: Int, goal: Int) -> Bool {
  if total <= goal {
    makes(sums, total, cost)
  } else {
    any sum, _ in sums { goal < sum <= total }
  }
}

spec fn follows(sums: Sums, slot: [Candidate], later: Sums, goal: Int) -> Bool {
  invents_none(sums, slot, later) and every candidate in slot {
    every sum, cost in later {
      covers(sums, sum + candidate.value, cost + candidate.cost, goal)
    }
  }
}

spec fn leads_to_zero(sums: [Sums], slots: [Slot]) -> Bool {
  sums.size == slots.size + 1
    and is_only_zero(sums[slots.size])
    and every at in 0..slots.size { invents_none(sums[at], slots[at], sums[at + 1]) }
}

spec fn are_sums(sums: [Sums], slots: [Slot], goal: Int) -> Bool {
  leads_to_zero(sums, slots)
    and every at in 0..slots.size { follows(sums[at], slots[at], sums[at + 1], goal) }
}

spec fn is_on_course(partial: Partial, done: [Slot], later: Sums, total: Int) -> Bool {
  fits(done, partial.picks)
    and total_of(partial.picks) + partial.rest == total
    and partial.cost == cost_of(partial.picks)
    and later.get(partial.rest) == partial.cheapest - partial.cost
}

proof fn misses_no_sum(sums: [Sums], slots: [Slot], goal: Int, picks: [Candidate], at: Int) {
  require are_sums(sums, slots, goal) and fits(slots, picks) and 0 <= at <= slots.size
  claim covers(sums[at], total_of(picks[at..]), cost_of(picks[at..]), goal)
  decreases slots.size - at

  if at < slots.size { misses_no_sum(sums, slots, goal, picks, at + 1) }
}
