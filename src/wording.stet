// Finding and changing the words of a line.
import ./commission { Place }

// Where a word is: its place in the line, and its position among that place's words.
pub data Spot { place: Size, word: Size }

// Every word, in the order that the worksheet lists them.
pub fn spots(places: [Place]) -> List<Spot> {
  var all = List<Spot>()
  for at, place in places {
    for word in 0..place.words.size { all.push(Spot { place: at, word }) }
  }

  all
}

pub data Locked { place: Size }

// A lock protects only the chosen word, so the alternatives of its place can still be edited.
pub fn check_unlocked(places: [Place], spot: Spot) {
  place = places[spot.place]
  if place.is_locked and spot.word == place.chosen { fail Locked { place: spot.place } }
}

pub fn choose(edit places: List<Place>, spot: Spot) {
  edit place = places[spot.place]
  if place.is_locked and spot.word != place.chosen { fail Locked { place: spot.place } }
  place.chosen = spot.word
}

// Removing the chosen word chooses the first that's left. Removing the only word removes its place.
pub fn remove(edit places: List<Place>, spot: Spot) {
  check_unlocked(places, spot)
  Place { words, chosen, is_locked } = places[spot.place]
  if words.size == 1 {
    places.remove(spot.place)
    return
  }

  places[spot.place] = Place {
    words: words[..spot.word] + words[spot.word + 1..],
    chosen: if spot.word == chosen { 0 } else if spot.word < chosen { chosen - 1 } else { chosen },
    is_locked,
  }
}
