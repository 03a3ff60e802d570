// A commission: the year, the wording and the values that it's counted by. It says what the line
// comes to, and whether that's exact.
import json { Json }
import ./adjustments { Adjustment, Adjustments, Amount, Number, effect, is_known }
import ./letters { Name, Spelling, ValueTable, knows_all, worth }

pub type Year = Int where 1 <= it <= 9999

// `reading` is how the word is pronounced, and may be empty. Only the letters are counted.
pub data Word { reading: Text = "", letters: Spelling }

pub fn Word.title(self) -> Text {
  if @reading.is_empty() { @letters.join("-") } else { @reading }
}

// The words have the same letters, and readings that she couldn't tell apart.
pub fn Word.is_same_as(self, other: Word) -> Bool {
  @letters == other.letters
    and letters.visible_form(@reading) == letters.visible_form(other.reading)
}

// A position in the line, with every word that the calligrapher would accept there.
pub data Place { words: List<Word>, chosen: Size = 0, is_locked: Bool = false }
  where chosen < words.size

pub fn Place.word(self) -> read Word { @words[@chosen] }

pub data Commission {
  client: Text = "",
  year: Year? = none,
  values: ValueTable,
  places: List<Place> = [],
  adjustments: Adjustments = Adjustments {},
}

pub Commission is Json {
  is_saved = true
  version = 2

  fn upgrade(take old: CommissionV1) -> Commission {
    entered: List<Adjustment> = match old.adjustment {
      some(stated) => [Adjustment { amount: :number(stated.amount), reason: stated.reason }]
      none => []
    }

    Commission {
      client: old.client,
      year: old.year,
      values: old.values,
      places: old.places,
      adjustments: Adjustments { entered, row_in_use: entered.size },
    }
  }
}

// A commission as it was saved when it could have just one adjustment, which was a number.
data CommissionV1 {
  client: Text = "",
  year: Year? = none,
  values: ValueTable,
  places: List<Place> = [],
  adjustment: AdjustmentV1? = none,
}

data AdjustmentV1 { amount: Number, reason: Text = "" }

pub CommissionV1 is Json

// The amount of the adjustment in use.
pub fn Commission.amount(self) -> read Amount? { @adjustments.in_use()?.amount }

// The first three say why the line can't be judged yet.
pub type Verdict = no_words | unknown_letters | no_year | exact | short(by: Int) | over(by: Int)

pub spec fn is_countable(values: ValueTable, places: [Place]) -> Bool {
  every place in places { knows_all(values, place.words[place.chosen].letters) }
}

pub spec fn line_worth(values: ValueTable, places: [Place]) -> Int {
  places.sum(place => worth(values, place.words[place.chosen].letters))
}

pub spec fn has_letter_total(job: Commission) -> Bool {
  job.places.size > 0 and is_countable(job.values, job.places)
}

pub spec fn has_total(job: Commission) -> Bool {
  has_letter_total(job) and is_known(job.values, job.amount())
}

// How far the line and its adjustment are above this year.
pub spec fn excess(job: Commission, year: Int) -> Int {
  line_worth(job.values, job.places) + effect(job.values, job.amount()) - year
}

pub spec fn is_exact(job: Commission) -> Bool {
  has_total(job) and job.year is some(year) and excess(job, year) == 0
}

// Returns the total after each place. It stops before the first word that has an unknown letter.
pub fn Commission.running_totals(self) -> List<Int> {
  claim result.size <= @places.size
  claim is_countable(@values, @places[..result.size])
  claim (result.size == @places.size) == is_countable(@values, @places)
  claim every at, total in result { total == line_worth(@values, @places[..at + 1]) }

  var totals = List<Int>(), total = 0
  for place in @places {
    total += (letters.sum_of(@values, place.word().letters) else break)
    totals.push(total)
  }

  totals
}

// Returns what the line's letters come to, without the adjustment.
pub fn Commission.letter_total(self) -> Int? {
  claim (result is not none) == has_letter_total(self)
  claim if result is some(total) { total == line_worth(@values, @places) }

  totals = @running_totals()
  if totals.size == @places.size { totals.last() } else { none }
}

// Returns what the line comes to with its adjustment.
pub fn Commission.total(self) -> Int? {
  claim (result is not none) == has_total(self)
  claim if result is some(total) {
    total == line_worth(@values, @places) + effect(@values, @amount())
  }

  (try @letter_total()) + (try adjustments.effect_of(@values, @amount()))
}

pub fn Commission.verdict(self) -> Verdict {
  claim (result is :exact) == is_exact(self)
  claim (result is :unknown_letters) == (@places.size > 0 and not has_total(self))
  claim (result is :no_words) == @places.is_empty()
  claim (result is :no_year) == (has_total(self) and @year is none)
  claim if result is :short(gap) {
    gap > 0 and @year is some(year) and excess(self, year) == -gap
  }

  claim if result is :over(gap) {
    gap > 0 and @year is some(year) and excess(self, year) == gap
  }

  if @places.is_empty() { return :no_words }
  total = @total() else return :unknown_letters
  year = @year else return :no_year
  if total < year {
    :short(year - total)
  } else if total > year {
    :over(total - year)
  } else {
    :exact
  }
}

// Returns the letters of the line and its adjustment that the table lacks, each once.
pub fn Commission.unknown_letters(self) -> List<Name> {
  claim every name: Name {
    result.has(name)
      == (not @values.has(name)
        and ((@amount() is some(:spelled(_, names)) and names.has(name))
          or any place in @places { place.words[place.chosen].letters.has(name) }))
  }

  names = @places.flat_map(place => place.word().letters) + (@amount()?.names() else [])
  Set.of(names.filter(name => not @values.has(name))).keys()
}
