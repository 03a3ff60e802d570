// Finding and changing the words of a line.
import ./commission { Place, Word }
import ./refusal { Refusal }

// Where a word is: its place in the line, and its position among that place's words.
pub data Spot { place: Size, word: Size }

// Every word, in the order that the worksheet lists them.
pub fn spots(places: [Place]) -> List<Spot> {
  var all = List<Spot>()
  for at, place in places {
    for word in 0..place.words.size { all.push(Spot { place: at, word }) }
  }

  all
}

// The locked words of the line, in order. No edit but locking or unlocking may change these.
pub spec fn locked_words(places: [Place]) -> [Word] {
  places.filter(place => place.is_locked).map(place => place.words[place.chosen])
}

pub spec fn is_locked_word(places: [Place], spot: Spot) -> Bool {
  places.get(spot.place) is some(place) and place.is_locked and place.chosen == spot.word
}

// The lines are the same, apart from the words of one place and which of those it uses.
pub spec fn differs_only_at(before: [Place], after: [Place], at: Int) -> Bool {
  after.size == before.size and every other, place in before {
    if other == at { after[other].is_locked == place.is_locked } else { after[other] == place }
  }
}

fn locked_place(at: Size) -> Refusal {
  Refusal { message: "Place {at + 1} is locked. Press l to unlock it." }
}

// A lock protects only the chosen word, so the alternatives of its place can still be edited.
pub fn check_editable(places: [Place], spot: Spot) {
  claim fails == is_locked_word(places, spot)

  place = places[spot.place]
  if place.is_locked and spot.word == place.chosen { fail locked_place(spot.place) }
}

pub fn choose(edit places: List<Place>, spot: Spot) {
  spec before = (old places)[spot.place]
  claim locked_words(places) == locked_words(old places)
  claim fails == (before.is_locked and spot.word != before.chosen)
  claim if fails { places == old places }
  claim differs_only_at(old places, places, spot.place) and places[spot.place].words == before.words
  claim if succeeds { places[spot.place].chosen == spot.word }

  edit place = places[spot.place]
  if place.is_locked and spot.word != place.chosen { fail locked_place(spot.place) }
  place.chosen = spot.word
}

// Removing the chosen word chooses the first that's left. Removing the only word removes its place.
pub fn remove(edit places: List<Place>, spot: Spot) {
  require spot.place < places.size and spot.word < places[spot.place].words.size

  spec before = (old places)[spot.place]
  claim locked_words(places) == locked_words(old places)
  claim fails == is_locked_word(old places, spot)
  claim if fails {
    places == old places
  } else if before.words.size == 1 {
    places == (old places).without(spot.place)
  } else {
    after = places[spot.place]
    differs_only_at(old places, places, spot.place)
      and after.words == before.words.without(spot.word)
      and if spot.word == before.chosen { after.chosen == 0 } else { after.word() == before.word() }
  }

  check_editable(places, spot)
  Place { words, chosen, is_locked } = places[spot.place]
  if words.size == 1 {
    places.remove(spot.place)
    return
  }

  places[spot.place] = Place {
    words: words[..spot.word] + words[spot.word + 1..],
    chosen: if spot.word == chosen { 0 } else if spot.word < chosen { chosen - 1 } else { chosen },
    is_locked,
  }
}
