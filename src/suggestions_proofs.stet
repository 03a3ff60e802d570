// The terms and lemmas that tie the search's slots and picks to a commission's lines.
part of suggestions

spec fn may_use_row(job: Commission, row: Size) -> Bool {
  row <= job.adjustments.entered.size
    and (not job.adjustments.is_locked or row == job.adjustments.row_in_use)
    and is_known(job.values, job.adjustments.at_row(row)?.amount)
}

spec fn row_effect(job: Commission, row: Size) -> Int {
  effect(job.values, job.adjustments.at_row(row)?.amount)
}

spec fn are_usable_rows(rows: [UsableRow], job: Commission) -> Bool {
  (every usable in rows {
    may_use_row(job, usable.row) and usable.added == row_effect(job, usable.row)
  })
    and every row in 0..job.adjustments.entered.size + 1 {
      if may_use_row(job, row) {
        any usable in rows { usable.row == row }
      }
    }
}

spec fn row_rank(job: Commission, row: Int) -> Int {
  one_if(row != job.adjustments.row_in_use) + if row == 0 { 0 } else { job.places.size + 2 }
}

// What the search counts as the line's cost.
spec fn rank(job: Commission, line: Commission) -> Int {
  row_rank(job, line.adjustments.row_in_use) + words_changed(job, line.places)
}

spec fn stands_for_row(candidate: Candidate, job: Commission) -> Bool {
  may_use_row(job, candidate.id) and candidate.cost == row_rank(job, candidate.id)
}

spec fn is_row_slot(slot: [Candidate], job: Commission, lowest: Int) -> Bool {
  (every candidate in slot {
    stands_for_row(candidate, job) and candidate.value == row_effect(job, candidate.id) - lowest
  })
    and every row in 0..job.adjustments.entered.size + 1 {
      if may_use_row(job, row) {
        any candidate in slot { candidate.id == row }
      }
    }
}

spec fn stands_for_word(candidate: Candidate, values: ValueTable, place: Place) -> Bool {
  may_use_word(values, place, candidate.id)
    and candidate.cost == one_if(candidate.id != place.chosen)
    and candidate.value == worth(values, place.words[candidate.id].letters)
}

spec fn is_word_slot(slot: [Candidate], values: ValueTable, place: Place) -> Bool {
  (every candidate in slot { stands_for_word(candidate, values, place) })
    and every id in 0..place.words.size {
      if may_use_word(values, place, id) {
        any candidate in slot { candidate.id == id }
      }
    }
}

spec fn are_word_slots(slots: [Slot], job: Commission) -> Bool {
  slots.size == job.places.size
    and every at, slot in slots { is_word_slot(slot, job.values, job.places[at]) }
}

spec fn are_line_slots(slots: [Slot], job: Commission, lowest: Int) -> Bool {
  slots.size > 0 and is_row_slot(slots[0], job, lowest) and are_word_slots(slots[1..], job)
}

// The candidates for the row and the words that a line uses.
spec fn line_picks_of(slots: [Slot], line: Commission) -> [Candidate] {
  if slots.is_empty() { return [] }
  [pick_of(slots[0], line.adjustments.row_in_use)] + word_picks_of(slots[1..], line.places)
}

// The candidates for the words that these places use.
spec fn word_picks_of(slots: [Slot], places: [Place]) -> [Candidate] {
  range_list(0, min(slots.size, places.size)).map(at => pick_of(slots[at], places[at].chosen))
}

spec fn pick_of(slot: [Candidate], id: Int) -> Candidate {
  slot.first_where(candidate => candidate.id == id) else Candidate { id: 0, value: 0, cost: 0 }
}

proof fn word_totals_agree(values: ValueTable, places: [Place], picks: [Candidate]) {
  require picks.size == places.size
  require every at, place in places {
    picks[at].value == worth(values, place.words[place.chosen].letters)
  }

  claim line_worth(values, places) == total_of(picks)
}

proof fn word_changes_agree(job: Commission, line: Commission, picks: [Candidate]) {
  require picks.size == job.places.size and picks.size == line.places.size
  require every at, pick in picks {
    pick.cost == one_if(line.places[at].chosen != job.places[at].chosen)
  }

  claim words_changed(job, line.places) == cost_of(picks)
}

// Each line that the calligrapher would accept is one of the combinations that the search covers.
proof fn line_is_searched(slots: [Slot], job: Commission, lowest: Int, line: Commission) {
  require are_line_slots(slots, job, lowest) and is_approved(line, job) and has_total(line)
  claim fits(slots, line_picks_of(slots, line))
  claim total_of(line_picks_of(slots, line)) == excess(line, lowest)
  claim cost_of(line_picks_of(slots, line)) == rank(job, line)

  words_are_searched(slots[1..], job, line)
}

proof fn words_are_searched(slots: [Slot], job: Commission, line: Commission) {
  require are_word_slots(slots, job)
    and is_approved(line, job)
    and is_countable(line.values, line.places)
  claim fits(slots, word_picks_of(slots, line.places))
  claim total_of(word_picks_of(slots, line.places)) == line_worth(line.values, line.places)
  claim cost_of(word_picks_of(slots, line.places)) == words_changed(job, line.places)

  spec picks = word_picks_of(slots, line.places)
  word_changes_agree(job, line, picks)
  word_totals_agree(line.values, line.places, picks)
}

proof fn every_line_is_searched(slots: [Slot], job: Commission, lowest: Int, year: Int) {
  require are_line_slots(slots, job, lowest) and every slot in slots { slot.size > 0 }
  claim every line: Commission {
    if is_approved(line, job) and has_total(line) {
      fits(slots, line_picks_of(slots, line))
        and cost_of(line_picks_of(slots, line)) == rank(job, line)
        and total_of(line_picks_of(slots, line)) - (year - lowest) == excess(line, year)
    }
  } by {
    line_is_searched(slots, job, lowest, line)
  }

  // There's at least one combination, so the search finds something.
  claim fits(slots, slots.map(slot => slot.first() else pick_of(slot, 0)))
}

// Each line misses the year by just as much as its way misses the goal.
proof fn lines_match_ways(
  lines: [Commission],
  ways: [Picks],
  slots: [Slot],
  job: Commission,
  lowest: Int,
  year: Int,
) {
  require are_line_slots(slots, job, lowest) and every way in ways { fits(slots, way) }
  require lines.size <= ways.size and every at, line in lines {
    is_approved(line, job)
      and line.adjustments.row_in_use == ways[at][0].id
      and line_worth(line.values, line.places) == total_of(ways[at]) - ways[at][0].value
  }

  claim every at, line in lines { excess(line, year) == total_of(ways[at]) - (year - lowest) }
}

// The search's order is the order in which she prizes lines.
proof fn cheaper_is_more_prized(lines: [Commission], ways: [Picks], job: Commission) {
  require lines.size <= ways.size
    and every at, line in lines { rank(job, line) == cost_of(ways[at]) }
  claim every line: Commission {
    every other: Commission {
      is_as_prized(line, other, job) == (rank(job, line) <= rank(job, other))
    }
  }

  claim if search.cheapest_come_first(ways) {
    every at in 1..lines.size { is_as_prized(lines[at - 1], lines[at], job) }
  }
}
