// Finds lines that make the year from the calligrapher's own alternatives.
import ./adjustments { is_known }
import ./commission { Commission, Place, excess, has_total, is_countable, is_exact, line_worth }
import ./letters { ValueTable, knows_all, worth }
import ./search { Candidate, Picks, Slot, cost_of, fits, is_as_near, total_of }

// There may be billions of exact lines, so only this many are listed.
pub const max_listed = 100

// Each line is the commission with other words chosen. If none is exact, they're the nearest
// misses. `left_out` counts the words that weren't tried because they have an unknown letter.
pub data Suggestions { lines: List<Commission>, has_more: Bool, left_out: Size }

// `uncountable` is a place where every word that may be used has an unknown letter.
pub type Obstacle = no_words | no_year | uncountable(place: Size) | uncountable_adjustment

// The line differs from the commission only in which of its own words each unlocked place uses.
pub spec fn is_approved(line: Commission, job: Commission) -> Bool {
  identical(line, Commission { ..job, places: line.places })
    and line.places.size == job.places.size
    and every at, place in job.places {
      line.places[at].words == place.words
        and line.places[at].is_locked == place.is_locked
        and (not place.is_locked or line.places[at].chosen == place.chosen)
    }
}

spec fn one_if(condition: Bool) -> Int {
  if condition { 1 } else { 0 }
}

// The number of places where the line uses another word than the commission does.
pub spec fn changes_from(job: Commission, line: Commission) -> Int {
  range_list(0, job.places.size).count(at => line.places.get(at)?.chosen != job.places[at].chosen)
}

pub fn suggest(job: Commission) -> Suggestions {
  claim (fails Obstacle.no_words) == job.places.is_empty()
  claim (fails Obstacle.no_year) == (job.places.size > 0 and job.year is none)
  claim if fails Obstacle.uncountable(at) {
    job.places.get(at) is some(place)
      and every id in 0..place.words.size { not may_use(job.values, place, id) }
  }

  claim if fails Obstacle.uncountable_adjustment { not is_known(job.values, job.amount()) }

  claim if succeeds {
    result.lines.size > 0 and every line in result.lines {
      is_approved(line, job) and is_countable(line.values, line.places)
    }
  }

  // If any approved line is exact, there are suggestions, and all of them are exact.
  claim every possible: Commission {
    if is_approved(possible, job) and is_exact(possible) {
      succeeds and result.lines.size > 0 and every line in result.lines { is_exact(line) }
    }
  }

  // No exact line changes fewer words than the first, and the others follow in order.
  claim every possible: Commission {
    if is_approved(possible, job) and is_exact(possible) {
      succeeds
        and changes_from(job, result.lines[0]) <= changes_from(job, possible)
        and every at in 1..result.lines.size {
          changes_from(job, result.lines[at - 1]) <= changes_from(job, result.lines[at])
        }
    }
  }

  // For any approved line that can be counted, there's a suggestion on its side of the year that's
  // at least as near.
  claim every possible: Commission {
    if is_approved(possible, job) and has_total(possible) and job.year is some(year) {
      succeeds
        and any line in result.lines { is_as_near(excess(line, year), excess(possible, year), 0) }
    }
  }

  if job.places.is_empty() { fail Obstacle.no_words }
  year = job.year else fail Obstacle.no_year
  slots = job.places.map(place => candidates(job.values, place))
  prove are_slots_of(slots, job)
  prove every possible: Commission {
    if is_approved(possible, job) and has_total(possible) {
      fits(slots, picks_of(slots, possible.places))
        and cost_of(picks_of(slots, possible.places)) == changes_from(job, possible)
        and total_of(picks_of(slots, possible.places))
          == line_worth(possible.values, possible.places)
    }
  } by {
    is_searched(slots, job, possible)
  }

  if slots.find_where(slot => slot.is_empty()) is some(at) { fail Obstacle.uncountable(at) }

  prove fits(slots, slots.map(slot => slot.first() else pick_of(slot, 0)))
  added = adjustments.effect_of(job.values, job.amount()) else fail Obstacle.uncountable_adjustment
  goal = year - added
  ways = match search.find(slots, goal, max_listed + 1) {
    :exact(found) | :nearest(found) => found
  }

  lines = ways.first_items(max_listed).map(picks => with_picks(job, picks))
  prove ways.size > 0
  prove every at, line in lines { changes_from(job, line) == cost_of(ways[at]) }
  prove every at, line in lines { excess(line, year) == total_of(ways[at]) - goal }
  prove every picks: Picks {
    if fits(slots, picks) {
      any line in lines { is_as_near(excess(line, year), total_of(picks) - goal, 0) }
    }
  } by {
    lists_nearest(lines, ways, year, goal, total_of(picks))
  }

  Suggestions { lines, has_more: ways.size > max_listed, left_out: count_left_out(job) }
}

fn candidates(values: ValueTable, place: Place) -> Slot {
  claim is_slot_of(result, values, place)

  var slot = List<Candidate>()
  for id, word in place.words {
    is_change = id != place.chosen
    if is_change and place.is_locked { continue }
    value = letters.sum_of(values, word.letters) else continue
    slot.push(Candidate { id, value, cost: if is_change { 1 } else { 0 } })
  }

  slot
}

fn with_picks(job: Commission, picks: Picks) -> Commission {
  proved require picks.size == job.places.size
  proved require every at, pick in picks { stands_for(pick, job.values, job.places[at]) }
  claim is_approved(result, job) and is_countable(result.values, result.places)
  claim line_worth(result.values, result.places) == total_of(picks)
  claim changes_from(job, result) == cost_of(picks)

  places = List.filled_by(job.places.size, at => Place { ..job.places[at], chosen: picks[at].id })
  Commission { ..job, places }
}

fn count_left_out(job: Commission) -> Size {
  open_words = job.places.filter(place => not place.is_locked).flat_map(place => place.words)
  open_words.count(word => letters.sum_of(job.values, word.letters) is none)
}

// The rest of this file is for the proofs.

spec fn may_use(values: ValueTable, place: Place, id: Int) -> Bool {
  0 <= id < place.words.size
    and (not place.is_locked or id == place.chosen)
    and knows_all(values, place.words[id].letters)
}

spec fn stands_for(candidate: Candidate, values: ValueTable, place: Place) -> Bool {
  may_use(values, place, candidate.id)
    and candidate.cost == one_if(candidate.id != place.chosen)
    and candidate.value == worth(values, place.words[candidate.id].letters)
}

spec fn is_slot_of(slot: [Candidate], values: ValueTable, place: Place) -> Bool {
  (every candidate in slot { stands_for(candidate, values, place) })
    and every id in 0..place.words.size {
      if may_use(values, place, id) {
        any candidate in slot { candidate.id == id }
      }
    }
}

spec fn are_slots_of(slots: [Slot], job: Commission) -> Bool {
  slots.size == job.places.size
    and every at, slot in slots { is_slot_of(slot, job.values, job.places[at]) }
}

// The candidates for the words that these places use.
spec fn picks_of(slots: [Slot], places: [Place]) -> [Candidate] {
  range_list(0, min(slots.size, places.size)).map(at => pick_of(slots[at], places[at].chosen))
}

spec fn pick_of(slot: [Candidate], id: Int) -> Candidate {
  slot.first_where(candidate => candidate.id == id) else Candidate { id: 0, value: 0, cost: 0 }
}

proof fn totals_agree(values: ValueTable, places: [Place], picks: [Candidate]) {
  require picks.size == places.size
  require every at, place in places {
    picks[at].value == worth(values, place.words[place.chosen].letters)
  }

  claim line_worth(values, places) == total_of(picks)
}

proof fn changes_agree(job: Commission, line: Commission, picks: [Candidate]) {
  require picks.size == job.places.size and picks.size == line.places.size
  require every at, pick in picks {
    pick.cost == one_if(line.places[at].chosen != job.places[at].chosen)
  }

  claim changes_from(job, line) == cost_of(picks)
}

// Each line that the calligrapher would accept is one of the combinations that the search covers.
proof fn is_searched(slots: [Slot], job: Commission, line: Commission) {
  require are_slots_of(slots, job)
    and is_approved(line, job)
    and is_countable(line.values, line.places)
  claim fits(slots, picks_of(slots, line.places))
  claim total_of(picks_of(slots, line.places)) == line_worth(line.values, line.places)
  claim cost_of(picks_of(slots, line.places)) == changes_from(job, line)

  spec picks = picks_of(slots, line.places)
  changes_agree(job, line, picks)
  totals_agree(line.values, line.places, picks)
}

// The list is only cut short if the ways are exact, so no nearer line is lost.
proof fn lists_nearest(lines: [Commission], ways: [Picks], year: Int, goal: Int, total: Int) {
  require 0 < lines.size <= ways.size and (lines.size == ways.size or total_of(ways[0]) == goal)
  require every at, line in lines { excess(line, year) == total_of(ways[at]) - goal }
  require total_of(ways[0]) == goal or any way in ways { is_as_near(total_of(way), total, goal) }
  claim any line in lines { is_as_near(excess(line, year), total - goal, 0) }
}
