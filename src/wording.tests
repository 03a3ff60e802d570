import ./samples { commission_of }

test "removing an alternative leaves the same word chosen" {
  var places = commission_of(none, ["elif / be / cim"]).places
  choose(edit places, Spot { place: 0, word: 1 })
  remove(edit places, Spot { place: 0, word: each(0, 2) })
  expect places[0].word().title() == "be" and places[0].words.size == 2
}

test "removing the chosen word falls back to another, and then removes the place" {
  var places = commission_of(none, ["elif / be", "cim"]).places
  choose(edit places, Spot { place: 0, word: 1 })
  remove(edit places, Spot { place: 0, word: 1 })
  expect places == commission_of(none, ["elif", "cim"]).places
  remove(edit places, Spot { place: 0, word: 0 })
  expect places == commission_of(none, ["cim"]).places
}

test "a locked word can't be replaced or removed, but its alternative can be removed" {
  var places = commission_of(none, ["!elif / be"]).places
  expect choose(edit places, Spot { place: 0, word: 1 }) fails Refusal {
    message: "Place 1 is locked. Press l to unlock it.",
    ..,
  }

  expect remove(edit places, Spot { place: 0, word: 0 }) fails Refusal {
    message: "Place 1 is locked. Press l to unlock it.",
    ..,
  }

  remove(edit places, Spot { place: 0, word: 1 })
  expect places == commission_of(none, ["!elif"]).places
}
