// The first value of each slot is the one in use, and any other costs 1.
fn slots_of(values: [List<Size>]) -> List<Slot> {
  values.map(slot => List.filled_by(slot.size, id => Candidate {
    id,
    value: slot[id],
    cost: min(id, 1),
  }))
}

fn ids(ways: [Picks]) -> List<List<Size>> { ways.map(picks => picks.map(pick => pick.id)) }
fn sum_of(picks: Picks) -> Int { picks.sum(pick => pick.value) }
fn cost_in(picks: Picks) -> Int { picks.sum(pick => pick.cost) }

fn every_combination(slots: [Slot]) -> List<Picks> {
  var ways: List<Picks> = [[]]
  for slot in slots {
    ways = ways.flat_map(picks => slot.map(candidate => picks + [candidate]))
  }

  ways
}

test "the ways that change least come first" {
  :exact(ways) = find(slots_of([[1, 2], [1, 2], [1, 3]]), 5, 9) else panic("there are two ways")
  expect ids(ways) == [[0, 0, 1], [1, 1, 0]]
}

test "if there's no way, it gives the nearest on each side" {
  :nearest(ways) = find(slots_of([[10, 20, 5000], [1, 2, 9]]), 15, 9) else panic("there's no way")
  expect ways.map(picks => sum_of(picks)) == [12, 19]
}

test "a goal below zero has only a miss above it" {
  :nearest(ways) = find(slots_of([[7, 3], [4, 0]]), -5, 9) else panic("there's no way")
  expect ids(ways) == [[1, 1]]
}

test "it finds the one way in a trillion combinations" {
  var values = List.filled_by(39, _ => List<Size>() + [1, 0])
  values.push([5, 1400])
  :exact(ways) = find(slots_of(values), 1400, 9) else panic("there's one way")
  expect ways.size == 1 and cost_in(ways[0]) == 40
}

type SmallValue = Size where it <= 12
type SmallCost = Size where it <= 3
type SmallSlot = List<(SmallValue, SmallCost)> where 1 <= it.size <= 4
type FewSlots = List<SmallSlot> where it.size <= 5
type SmallGoal = Int where -2 <= it <= 40
type SmallLimit = Size where 1 <= it <= 6

test "it agrees with trying every combination" (
  values: FewSlots,
  goal: SmallGoal,
  limit: SmallLimit,
) {
  slots = values.map(slot => List.filled_by(slot.size, id => Candidate {
    id,
    value: slot[id].0,
    cost: slot[id].1,
  }))

  all = every_combination(slots).sorted_by(picks => cost_in(picks))
  hits = all.filter(picks => sum_of(picks) == goal)
  match find(slots, goal, limit) {
    :exact(ways) => {
      expect not ways.is_empty()
        and ways.all(way => hits.has(way) and ways.count(other => other == way) == 1)
      expect ways.map(way => cost_in(way)) == hits.first_items(limit).map(hit => cost_in(hit))
    }
    :nearest(ways) => {
      expect hits.is_empty() and ways.all(way => all.has(way))
      scores = all.map(picks => (sum_of(picks), cost_in(picks)))
      below = scores.filter(score => score.0 < goal).sorted_by(score => -score.0)
      above = scores.filter(score => score.0 > goal).sorted_by(score => score.0)
      expect ways.map(way => (sum_of(way), cost_in(way)))
        == below.first_items(1) + above.first_items(1)
    }
  }
}
