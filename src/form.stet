// The small forms in which something is typed, and what each does to the commission.
import unicode
import ./adjustments { Adjustment, Adjustments, Amount, is_protected, keeps_locked }
import ./commission { Commission, Place, Word, Year }
import ./letters { Name, Spelling, Value, ValueTable }
import ./refusal { Refusal }
import ./wording { Spot, is_locked_word, locked_words }
import ./amount_field { as_typed, number_in, parse_amount }

pub type Purpose =
  | new_place(at: Size)
  | alternative(place: Size)
  | word(Spot)
  | year_and_client
  | new_adjustment(is_used: Bool)
  | adjustment(row: Size)
  | new_letter
  | letter(Name)

// Every form has two fields.
pub data Form {
  purpose: Purpose,
  first: Text = "",
  second: Text = "",
  // The names of the word or the letter that's being edited, which `first` starts with.
  original_names: List<Name> = [],
  // The same for an adjustment's amount.
  original_amount: Amount? = none,
  // Why the form was last refused.
  refusal: Refusal? = none,
  times_refused: Size = 0,
}

// A form that changes something starts with what's there now.
pub fn Form.new(purpose: Purpose, job: Commission) -> Form {
  match purpose {
    :new_place(_) | :alternative(_) | :new_adjustment(_) => Form { purpose }
    :word(spot) => {
      word = job.places[spot.place].words[spot.word]
      Form {
        purpose,
        first: word.letters.join(" "),
        second: word.reading,
        original_names: word.letters,
      }
    }
    :year_and_client => Form {
      purpose,
      first: job.year.map(year => "{year}") else "",
      second: job.client,
    }
    :adjustment(row) => {
      stated = job.adjustments.entered[row - 1]
      Form {
        purpose,
        first: as_typed(stated.amount),
        second: stated.reason,
        original_amount: stated.amount,
      }
    }
    // Only the name is offered. The value always has to be typed.
    :new_letter => Form { purpose, first: job.unknown_letters().first() else "" }
    :letter(name) => Form {
      purpose,
      first: name,
      second: "{job.values[name]}",
      original_names: [name],
    }
  }
}

// A saved name may be one that can't be typed, such as "lam elif" from a hand edit of the file. So
// the names are only read if she has changed them.
fn Form.typed_names(self) -> List<Name> {
  if @first == @original_names.join(" ") { @original_names } else { letters.parse_names(@first) }
}

// A letter that the table lacks is accepted, since she may give it a value later.
pub fn Form.typed_word(self) -> Word {
  claim fails == @typed_names().is_empty()
  claim if succeeds { result.letters == @typed_names() }

  spelling = Spelling.of(@typed_names())
    else fail Refusal { message: "A word needs at least one letter." }
  Word { reading: unicode.trim(@second), letters: spelling }
}

fn check_is_new(place: Place, word: Word) {
  if place.words.any(other => other.is_same_as(word)) {
    fail Refusal { message: "That place already has this word." }
  }
}

fn parse_year(typed: Str) -> Year {
  if unicode.trim(typed).to_int() is some(number) and Year.of(number) is some(year) { return year }
  fail Refusal { message: "The year has to be a whole number from 1 to 9999." }
}

// As with a word's letters, the amount is only read if she has changed it.
pub fn Form.typed_adjustment(self) -> Adjustment? {
  claim if @original_amount is some(amount) and @first == as_typed(amount) {
    succeeds and result?.amount == amount
  } else if parse_amount(@first) returns typed {
    succeeds and result?.amount == typed
  } else {
    fails
  }

  reason = unicode.trim(@second)
  if @original_amount is some(amount) and @first == as_typed(amount) {
    return Adjustment { amount, reason }
  }

  Adjustment { amount: try parse_amount(@first), reason }
}

fn check_is_unlisted(list: Adjustments, typed: Adjustment) {
  if list.entered.any(other => other.is_same_as(typed)) {
    fail Refusal { message: "You already have this adjustment." }
  }
}

fn Form.add_adjustment(self, edit list: Adjustments, is_used: Bool) {
  typed = @typed_adjustment() else return
  if is_used { list.check_row_in_use_unlocked() }
  check_is_unlisted(list, typed)
  list.entered.push(typed)
  if is_used { list.row_in_use = list.entered.size }
}

fn Form.edit_adjustment(self, edit list: Adjustments, row: Size) {
  list.check_editable(row)
  typed = @typed_adjustment() else return list.remove(row)
  if not list.entered[row - 1].is_same_as(typed) { check_is_unlisted(list, typed) }
  list.entered[row - 1] = typed
}

// The name can't be another letter's, since that one's value would be lost.
fn Form.typed_letter(self, values: ValueTable) -> (Name, Value) {
  [name] = @typed_names() else fail Refusal { message: "A letter's name is one word." }
  if values.has(name) and @purpose != :letter(name) {
    fail Refusal { message: "The table already has {name}." }
  }

  if unicode.trim(@second).to_int() is some(number) and Value.of(number) is some(value) {
    return (name, value)
  }

  fail Refusal { field: :second, message: "The value has to be a whole number from 0 to 9999." }
}

spec fn changes_only_its_part(purpose: Purpose, before: Commission, after: Commission) -> Bool {
  identical(after, match purpose {
    :new_place(_) | :alternative(_) | :word(_) => Commission { ..before, places: after.places }
    :year_and_client => Commission { ..before, year: after.year, client: after.client }
    :new_adjustment(_) | :adjustment(_) => Commission { ..before, adjustments: after.adjustments }
    :new_letter | :letter(_) => Commission { ..before, values: after.values }
  })
}

// The word is where the form said it would go, and every other word, choice and lock is as it was.
spec fn puts_word(purpose: Purpose, word: Word, before: [Place], after: [Place]) -> Bool {
  match purpose {
    :new_place(at) => after.get(at) == Place { words: [word] } and after.without(at) == before
    :alternative(at) =>
      at < before.size and sets_words(before, after, at, before[at].words + [word])
    :word(spot) => before.get(spot.place) is some(place)
      and spot.word < place.words.size
      and sets_words(before, after, spot.place, place.words.with_item_at(spot.word, word))
    :year_and_client | :new_adjustment(_) | :adjustment(_) | :new_letter | :letter(_) =>
      after == before
  }
}

spec fn sets_words(before: [Place], after: [Place], at: Int, words: [Word]) -> Bool {
  0 <= at < before.size
    and wording.differs_only_at(before, after, at)
    and after[at].words == words
    and after[at].chosen == before[at].chosen
}

spec fn has_word(place: Place, word: Word) -> Bool {
  any other in place.words { other.is_same_as(word) }
}

spec fn has_adjustment(list: Adjustments, typed: Adjustment) -> Bool {
  any other in list.entered { other.is_same_as(typed) }
}

pub fn Form.apply(self, edit job: Commission) {
  claim locked_words(job.places) == locked_words(old job.places)
  claim if @purpose is :word(spot) and is_locked_word(old job.places, spot) { fails }
  claim keeps_locked(old job.adjustments, job.adjustments)
  claim if @purpose is :adjustment(row) and is_protected(old job.adjustments, row) { fails }
  claim if fails { identical(job, old job) }
  claim changes_only_its_part(@purpose, old job, job)
  claim if succeeds and @typed_word() returns word {
    puts_word(@purpose, word, old job.places, job.places)
  }

  // No form puts a word in one place twice.
  claim if every place in old job.places {
    every at, word in place.words {
      every earlier in 0..at { not place.words[earlier].is_same_as(word) }
    }
  } {
    every place in job.places {
      every at, word in place.words {
        every earlier in 0..at { not place.words[earlier].is_same_as(word) }
      }
    }
  }

  // Only the letter that's being edited can lose its value.
  claim every name, value in old job.values {
    @purpose == :letter(name) or job.values.get(name) == value
  }

  // No letter gets a value that she didn't type, so an unknown one can't slip in as zero.
  claim every name, value in job.values {
    (old job.values).get(name) == value
      or (@typed_names() == [name] and number_in(@second) == value)
  }

  // The line is judged by the year that she typed, and by no other.
  claim if @purpose is :year_and_client {
    succeeds == (number_in(@first) is some(year) and 1 <= year <= 9999)
      and if succeeds { job.year is some(year) and number_in(@first) == year }
  }

  // The list gets just the adjustment that she typed, unless a lock or a new repeat stops it.
  spec listed = old job.adjustments
  claim if @purpose is :new_adjustment(_) | :adjustment(_) and succeeds {
    @typed_adjustment() returns _
  }

  claim if @purpose is :new_adjustment(is_used) and @typed_adjustment() returns typed {
    match typed {
      none => succeeds and job.adjustments == listed
      some(added) => fails == (has_adjustment(listed, added) or (is_used and listed.is_locked))
        and if succeeds {
          job.adjustments.entered == listed.entered + [added]
            and job.adjustments.row_in_use
              == if is_used { listed.entered.size + 1 } else { listed.row_in_use }
        }
    }
  }

  claim if @purpose is :adjustment(row)
      and not is_protected(listed, row)
      and @typed_adjustment() returns typed {
    match typed {
      none => succeeds and adjustments.removes_row(listed, job.adjustments, row)
      some(edited) => fails
          == (has_adjustment(listed, edited) and not listed.entered[row - 1].is_same_as(edited))
        and if succeeds {
          job.adjustments.entered == listed.entered.with_item_at(row - 1, edited)
            and job.adjustments.row_in_use == listed.row_in_use
        }
    }
  }

  // A word that has letters is refused just if it's locked, or would be a new repeat.
  claim if @typed_word() returns word {
    match @purpose {
      :new_place(_) => succeeds
      :alternative(at) => fails == has_word((old job.places)[at], word)
      :word(spot) => {
        place = (old job.places)[spot.place]
        fails
          == (is_locked_word(old job.places, spot)
            or (has_word(place, word) and not place.words[spot.word].is_same_as(word)))
      }
      :year_and_client | :new_adjustment(_) | :adjustment(_) | :new_letter | :letter(_) => true
    }
  }

  // The second field is blamed just when the first is right, which only a letter's form allows.
  claim if fails Refusal { field, .. } {
    (field is :second)
      == (@purpose is :new_letter | :letter(_)
        and @typed_names() is [name]
        and (@purpose == :letter(name) or not (old job.values).has(name)))
  }

  match @purpose {
    :new_place(at) => job.places.insert(at, Place { words: [@typed_word()] })
    :alternative(at) => {
      word = @typed_word()
      check_is_new(job.places[at], word)
      job.places[at].words.push(word)
    }
    :word(spot) => {
      wording.check_editable(job.places, spot)

      // A saved commission may have repeats, and she can leave one as it is.
      word = @typed_word()
      edit place = job.places[spot.place]
      if not place.words[spot.word].is_same_as(word) { check_is_new(place, word) }
      place.words[spot.word] = word
    }
    :year_and_client => {
      job.year = parse_year(@first)
      job.client = unicode.trim(@second)
    }
    :new_adjustment(is_used) => @add_adjustment(edit job.adjustments, is_used)
    :adjustment(row) => @edit_adjustment(edit job.adjustments, row)
    :new_letter => {
      (name, value) = @typed_letter(job.values)
      job.values[name] = value
    }
    :letter(old_name) => {
      entry = @typed_letter(job.values)
      job.values = Map.of_pairs(job.values.map((name, value) => if name == old_name {
        entry
      } else {
        (name, value)
      }))
    }
  }
}
