// Finds lines that make the year from the calligrapher's own alternatives and adjustments.
part suggestions_proofs

import ./adjustments { Adjustments, effect, is_known, keeps_locked }
import ./commission { Commission, Place, excess, has_total, is_countable, is_exact, line_worth }
import ./letters { ValueTable, knows_all, worth }
import ./search { Candidate, Picks, Slot, cost_of, fits, is_as_near, total_of }

// There may be billions of exact lines, so only this many are listed.
pub const max_listed = 100

// Each line is the commission with other words or another adjustment chosen. If none is exact,
// they're the nearest misses.
pub data Suggestions { lines: List<Commission>, has_more: Bool, left_out: LeftOut }

// How many of each weren't tried because they have an unknown letter.
pub data LeftOut { words: Size, adjustments: Size }

// `uncountable` is a place where every word that may be used has an unknown letter.
pub type Obstacle = no_words | no_year | uncountable(place: Size) | uncountable_adjustment

// The line differs from the commission only in which of its own words each unlocked place uses, and
// in which row of its own adjustments is in use, unless that's locked.
pub spec fn is_approved(line: Commission, job: Commission) -> Bool {
  identical(line, Commission { ..job, places: line.places, adjustments: line.adjustments })
    and line.adjustments.entered == job.adjustments.entered
    and line.adjustments.is_locked == job.adjustments.is_locked
    and (not job.adjustments.is_locked or line.adjustments.row_in_use == job.adjustments.row_in_use)
    and has_approved_words(line.places, job)
}

spec fn has_approved_words(places: [Place], job: Commission) -> Bool {
  places.size == job.places.size and every at, place in job.places {
    places[at].words == place.words
      and places[at].is_locked == place.is_locked
      and (not place.is_locked or places[at].chosen == place.chosen)
  }
}

spec fn may_use_word(values: ValueTable, place: Place, id: Int) -> Bool {
  0 <= id < place.words.size
    and (not place.is_locked or id == place.chosen)
    and knows_all(values, place.words[id].letters)
}

spec fn one_if(condition: Bool) -> Int {
  if condition { 1 } else { 0 }
}

// The number of places that use another word than they do in the commission.
spec fn words_changed(job: Commission, places: [Place]) -> Int {
  range_list(0, job.places.size).count(at => places.get(at)?.chosen != job.places[at].chosen)
}

// Using another row of the adjustments counts as one change.
pub spec fn changes_from(job: Commission, line: Commission) -> Int {
  words_changed(job, line.places)
    + one_if(line.adjustments.row_in_use != job.adjustments.row_in_use)
}

spec fn is_adjusted(line: Commission) -> Bool { line.adjustments.row_in_use > 0 }

// A line with no adjustment is the most prized, and after that, one that changes less.
pub spec fn is_as_prized(line: Commission, other: Commission, job: Commission) -> Bool {
  if is_adjusted(line) == is_adjusted(other) {
    changes_from(job, line) <= changes_from(job, other)
  } else {
    is_adjusted(other)
  }
}

pub fn suggest(job: Commission) -> Suggestions {
  claim (fails Obstacle.no_words) == job.places.is_empty()
  claim (fails Obstacle.no_year) == (job.places.size > 0 and job.year is none)
  claim if fails Obstacle.uncountable(at) {
    job.places.get(at) is some(place)
      and every id in 0..place.words.size { not may_use_word(job.values, place, id) }
  }

  claim if fails Obstacle.uncountable_adjustment {
    job.adjustments.is_locked and not is_known(job.values, job.amount())
  }

  claim if succeeds {
    result.lines.size > 0
      and every line in result.lines { is_approved(line, job) and has_total(line) }
  }

  // No suggestion invents an adjustment, or changes a locked one.
  claim if succeeds {
    every line in result.lines {
      keeps_locked(job.adjustments, line.adjustments)
        and if line.adjustments.in_use() is some(used) { job.adjustments.entered.has(used) }
    }
  }

  // If any approved line is exact, there are suggestions, and all of them are exact.
  claim every possible: Commission {
    if is_approved(possible, job) and is_exact(possible) {
      succeeds and result.lines.size > 0 and every line in result.lines { is_exact(line) }
    }
  }

  // No exact line is more prized than the first, and the others follow in order.
  claim every possible: Commission {
    if is_approved(possible, job) and is_exact(possible) {
      succeeds
        and is_as_prized(result.lines[0], possible, job)
        and every at in 1..result.lines.size {
          is_as_prized(result.lines[at - 1], result.lines[at], job)
        }
    }
  }

  // For any approved line that can be counted, there's a suggestion on its side of the year that's
  // at least as near.
  claim every possible: Commission {
    if is_approved(possible, job) and has_total(possible) and job.year is some(year) {
      succeeds
        and any line in result.lines { is_as_near(excess(line, year), excess(possible, year), 0) }
    }
  }

  if job.places.is_empty() { fail Obstacle.no_words }
  year = job.year else fail Obstacle.no_year
  word_slots = job.places.map(place => word_candidates(job.values, place))
  if word_slots.find_where(slot => slot.is_empty()) is some(at) { fail Obstacle.uncountable(at) }

  // The search takes no negative values, so each row and the goal are measured from the lowest row.
  rows = usable_rows(job)
  lowest = rows.map(usable => usable.added).min() else fail Obstacle.uncountable_adjustment
  goal = year - lowest

  // The rows are the first slot, so the words' sums are worked out once for all of them.
  slots = [row_candidates(job, rows, lowest)] + word_slots
  ways = match search.find(slots, goal, max_listed + 1) {
    :exact(found) | :nearest(found) => found
  }

  lines = ways.first_items(max_listed).map(picks => with_picks(job, picks))

  proof every_line_is_searched(slots, job, lowest, year)
  proof lines_match_ways(lines, ways, slots, job, lowest, year)
  proof cheaper_is_more_prized(lines, ways, job)
  Suggestions { lines, has_more: ways.size > max_listed, left_out: count_left_out(job) }
}

// A row of the adjustments that the search may use, and what it adds to a total.
data UsableRow { row: Size, added: Int }

fn usable_rows(job: Commission) -> List<UsableRow> {
  claim are_usable_rows(result, job)

  list = job.adjustments
  var rows = List<UsableRow>()
  for row in 0..list.row_count() {
    if list.is_locked and row != list.row_in_use { continue }
    added = adjustments.effect_of(job.values, list.at_row(row)?.amount) else continue
    rows.push(UsableRow { row, added })
  }

  rows
}

fn row_candidates(job: Commission, rows: [UsableRow], lowest: Int) -> Slot {
  proved require are_usable_rows(rows, job)
  claim is_row_slot(result, job, lowest)

  rows.map(usable => Candidate {
    id: usable.row,
    value: usable.added - lowest,
    cost: row_cost(job, usable.row),
  })
}

// A change costs 1. Having an adjustment costs more than changing every word and the row, so lines
// that have none come first.
fn row_cost(job: Commission, row: Size) -> Size {
  for_change = if row == job.adjustments.row_in_use { 0 } else { 1 }
  for_adjustment = if row == 0 { 0 } else { job.places.size + 2 }
  for_change + for_adjustment
}

fn word_candidates(values: ValueTable, place: Place) -> Slot {
  claim is_word_slot(result, values, place)

  var slot = List<Candidate>()
  for id, word in place.words {
    is_change = id != place.chosen
    if is_change and place.is_locked { continue }
    value = letters.sum_of(values, word.letters) else continue
    slot.push(Candidate { id, value, cost: if is_change { 1 } else { 0 } })
  }

  slot
}

// The first pick is the row of the adjustments, and the rest are the words.
fn with_picks(job: Commission, picks: Picks) -> Commission {
  proved require picks.size == job.places.size + 1 and stands_for_row(picks[0], job)
  proved require every at, place in job.places { stands_for_word(picks[at + 1], job.values, place) }
  claim is_approved(result, job) and is_countable(result.values, result.places)
  claim result.adjustments.row_in_use == picks[0].id
  claim line_worth(result.values, result.places) == total_of(picks) - picks[0].value
  claim rank(job, result) == cost_of(picks)

  Commission {
    ..job,
    places: with_words(job, picks[1..]),
    adjustments: Adjustments { ..job.adjustments, row_in_use: picks[0].id },
  }
}

fn with_words(job: Commission, picks: [Candidate]) -> List<Place> {
  proved require picks.size == job.places.size
  proved require every at, pick in picks { stands_for_word(pick, job.values, job.places[at]) }
  claim has_approved_words(result, job) and is_countable(job.values, result)
  claim line_worth(job.values, result) == total_of(picks)
  claim words_changed(job, result) == cost_of(picks)

  List.filled_by(job.places.size, at => Place { ..job.places[at], chosen: picks[at].id })
}

fn count_left_out(job: Commission) -> LeftOut {
  open_words = job.places.filter(place => not place.is_locked).flat_map(place => place.words)
  unknown = job.adjustments.entered.count(listed => listed.amount.magnitude(job.values) is none)
  LeftOut {
    words: open_words.count(word => letters.sum_of(job.values, word.letters) is none),
    adjustments: if job.adjustments.is_locked { 0 } else { unknown },
  }
}
