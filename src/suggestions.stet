// Finds lines that make the year from the calligrapher's own alternatives.
import ./commission { Commission, Place }
import ./letters { ValueTable }
import ./search { Candidate, Picks, Slot }

// There may be billions of exact lines, so only this many are listed.
pub const max_listed = 100

// Each line is the commission with other words chosen. If none is exact, they're the nearest
// misses. `left_out` counts the words that weren't tried because they have an unknown letter.
pub data Suggestions { lines: List<Commission>, has_more: Bool, left_out: Size }

// `uncountable` is a place where every word that may be used has an unknown letter.
pub type Obstacle = no_words | no_year | uncountable(place: Size)

pub fn suggest(job: Commission) -> Suggestions {
  if job.places.is_empty() { fail Obstacle.no_words }
  year = job.year else fail Obstacle.no_year
  slots = job.places.map(place => candidates(job.values, place))
  if slots.find_where(slot => slot.is_empty()) is some(at) { fail Obstacle.uncountable(at) }

  ways = match search.find(slots, year - job.adjusted_by(), max_listed + 1) {
    :exact(found) | :nearest(found) => found
  }

  Suggestions {
    lines: ways.first_items(max_listed).map(picks => with_picks(job, picks)),
    has_more: ways.size > max_listed,
    left_out: count_left_out(job),
  }
}

fn candidates(values: ValueTable, place: Place) -> Slot {
  var slot = List<Candidate>()
  for id, word in place.words {
    is_change = id != place.chosen
    if is_change and place.is_locked { continue }
    value = letters.sum_of(values, word.letters) else continue
    slot.push(Candidate { id, value, is_change })
  }

  slot
}

fn with_picks(job: Commission, picks: Picks) -> Commission {
  places = List.filled_by(job.places.size, at => Place { ..job.places[at], chosen: picks[at].id })
  Commission { ..job, places }
}

fn count_left_out(job: Commission) -> Size {
  open_words = job.places.filter(place => not place.is_locked).flat_map(place => place.words)
  open_words.count(word => letters.sum_of(job.values, word.letters) is none)
}
