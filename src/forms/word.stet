// The forms that add or edit a word.
part of form

// A letter that the table lacks is accepted, since she may give it a value later.
pub fn Form.typed_word(self) -> Word {
  claim fails == @typed_names().is_empty()
  claim if succeeds { result.letters == @typed_names() }

  spelling = Spelling.of(@typed_names())
    else fail Refusal { message: "A word needs at least one letter." }
  Word { reading: unicode.trim(@second), letters: spelling }
}

fn Form.add_place(self, edit places: List<Place>, at: Size) {
  places.insert(at, Place { words: [@typed_word()] })
}

fn Form.add_alternative(self, edit place: Place) {
  word = @typed_word()
  check_is_new(place, word)
  place.words.push(word)
}

fn Form.edit_word(self, edit places: List<Place>, spot: Spot) {
  wording.check_editable(places, spot)
  word = @typed_word()
  edit place = places[spot.place]

  // A saved commission may have repeats, and she can leave one as it is.
  if not place.words[spot.word].is_same_as(word) { check_is_new(place, word) }
  place.words[spot.word] = word
}

fn check_is_new(place: Place, word: Word) {
  if place.words.any(other => other.is_same_as(word)) {
    fail Refusal { message: "That place already has this word." }
  }
}

// The rest of this file is for the claims of `Form.apply`.

// A word that has letters goes where the form said, unless it's locked or would be a new repeat.
spec fn enters_word(form: Form, before: [Place], after: [Place], is_accepted: Bool) -> Bool {
  if form.purpose is :word(spot) and is_locked_word(before, spot) { return not is_accepted }
  if form.typed_word() returns word {
    is_accepted == (not is_new_repeat(form.purpose, word, before))
      and if is_accepted { puts_word(form.purpose, word, before, after) }
  }
}

spec fn is_new_repeat(purpose: Purpose, word: Word, places: [Place]) -> Bool {
  match purpose {
    :alternative(at) => places.get(at) is some(place) and has_word(place, word)
    :word(spot) => places.get(spot.place) is some(place)
      and has_word(place, word)
      and place.words.get(spot.word) is some(edited)
      and not edited.is_same_as(word)
    :new_place(_)
      | :year_and_client
      | :new_adjustment(_)
      | :adjustment(_)
      | :new_letter
      | :letter(_) => false
  }
}

spec fn has_word(place: Place, word: Word) -> Bool {
  any other in place.words { other.is_same_as(word) }
}

// The word is where the form said it would go, and every other word, choice and lock is as it was.
spec fn puts_word(purpose: Purpose, word: Word, before: [Place], after: [Place]) -> Bool {
  match purpose {
    :new_place(at) => after.get(at) == Place { words: [word] } and after.without(at) == before
    :alternative(at) =>
      at < before.size and sets_words(before, after, at, before[at].words + [word])
    :word(spot) => before.get(spot.place) is some(place)
      and spot.word < place.words.size
      and sets_words(before, after, spot.place, place.words.with_item_at(spot.word, word))
    :year_and_client | :new_adjustment(_) | :adjustment(_) | :new_letter | :letter(_) =>
      after == before
  }
}

spec fn sets_words(before: [Place], after: [Place], at: Int, words: [Word]) -> Bool {
  0 <= at < before.size
    and wording.differs_only_at(before, after, at)
    and after[at].words == words
    and after[at].chosen == before[at].chosen
}

// No place has a word twice.
spec fn has_no_repeats(places: [Place]) -> Bool {
  every place in places {
    every at, word in place.words {
      every earlier in 0..at { not place.words[earlier].is_same_as(word) }
    }
  }
}
