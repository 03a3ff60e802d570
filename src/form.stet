// The small forms in which something is typed, and what each does to the commission.
part forms/word, forms/year, forms/adjustment, forms/letter

import unicode
import ./adjustments { Adjustment, Adjustments, Amount, is_protected, keeps_locked }
import ./amount_field { as_typed, number_in, parse_amount }
import ./commission { Commission, Place, Word, Year }
import ./letters { Name, Spelling, Value, ValueTable }
import ./refusal { Refusal }
import ./wording { Spot, is_locked_word, locked_words }

pub type Purpose =
  | new_place(at: Size)
  | alternative(place: Size)
  | word(Spot)
  | year_and_client
  | new_adjustment(is_used: Bool)
  | adjustment(row: Size)
  | new_letter
  | letter(Name)

// Every form has two fields.
pub data Form {
  purpose: Purpose,
  first: Text = "",
  second: Text = "",
  // The names of the word or the letter that's being edited, which `first` starts with.
  original_names: List<Name> = [],
  // The same for an adjustment's amount.
  original_amount: Amount? = none,
  // Why the form was last refused.
  refusal: Refusal? = none,
  times_refused: Size = 0,
}

// A form that changes something starts with what's there now.
pub fn Form.new(purpose: Purpose, job: Commission) -> Form {
  match purpose {
    :new_place(_) | :alternative(_) | :new_adjustment(_) => Form { purpose }
    :word(spot) => {
      word = job.places[spot.place].words[spot.word]
      Form {
        purpose,
        first: word.letters.join(" "),
        second: word.reading,
        original_names: word.letters,
      }
    }
    :year_and_client => Form {
      purpose,
      first: job.year.map(year => "{year}") else "",
      second: job.client,
    }
    :adjustment(row) => {
      stated = job.adjustments.entered[row - 1]
      Form {
        purpose,
        first: as_typed(stated.amount),
        second: stated.reason,
        original_amount: stated.amount,
      }
    }
    // Only the name is offered. The value always has to be typed.
    :new_letter => Form { purpose, first: job.unknown_letters().first() else "" }
    :letter(name) => Form {
      purpose,
      first: name,
      second: "{job.values[name]}",
      original_names: [name],
    }
  }
}

// A saved name may be one that can't be typed, such as "lam elif" from a hand edit of the file. So
// the names are only read if she has changed them.
fn Form.typed_names(self) -> List<Name> {
  if @first == @original_names.join(" ") { @original_names } else { letters.parse_names(@first) }
}

// Fails with a Refusal. Each kind of form has its code, and the terms of its claims, in forms/.
pub fn Form.apply(self, edit job: Commission) {
  // Every form.
  claim if fails { identical(job, old job) }
  claim changes_only_its_part(@purpose, old job, job)

  // Words.
  claim locked_words(job.places) == locked_words(old job.places)
  claim if has_no_repeats(old job.places) { has_no_repeats(job.places) }
  claim if @purpose is :new_place(_) | :alternative(_) | :word(_) {
    enters_word(self, old job.places, job.places, succeeds)
  }

  // The year.
  claim if @purpose is :year_and_client { sets_year(self, job.year, succeeds) }

  // Adjustments.
  claim keeps_locked(old job.adjustments, job.adjustments)
  claim if @purpose is :new_adjustment(is_used) {
    adds_adjustment(self, is_used, old job.adjustments, job.adjustments, succeeds)
  }

  claim if @purpose is :adjustment(row) {
    edits_adjustment(self, row, old job.adjustments, job.adjustments, succeeds)
  }

  // Letters. Only their forms can be refused for the second field, and only if the first is right.
  claim keeps_other_values(self, old job.values, job.values)
  claim invents_no_value(self, old job.values, job.values)
  claim if fails Refusal { field, .. } {
    (field is :second) == names_a_free_letter(self, old job.values)
  }

  match @purpose {
    :new_place(at) => @add_place(edit job.places, at)
    :alternative(at) => @add_alternative(edit job.places[at])
    :word(spot) => @edit_word(edit job.places, spot)
    :year_and_client => @set_year_and_client(edit job)
    :new_adjustment(is_used) => @add_adjustment(edit job.adjustments, is_used)
    :adjustment(row) => @edit_adjustment(edit job.adjustments, row)
    :new_letter => @add_letter(edit job.values)
    :letter(name) => @edit_letter(edit job.values, name)
  }
}

spec fn changes_only_its_part(purpose: Purpose, before: Commission, after: Commission) -> Bool {
  identical(after, match purpose {
    :new_place(_) | :alternative(_) | :word(_) => Commission { ..before, places: after.places }
    :year_and_client => Commission { ..before, year: after.year, client: after.client }
    :new_adjustment(_) | :adjustment(_) => Commission { ..before, adjustments: after.adjustments }
    :new_letter | :letter(_) => Commission { ..before, values: after.values }
  })
}
