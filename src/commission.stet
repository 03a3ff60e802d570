// A commission: the year, the wording and the values that it's counted by. It says what the line
// comes to, and whether that's exact.
import json { Json }
import ./letters { Name, ValueTable, knows_all, worth }

pub type Year = Int where 1 <= it <= 9999

pub type Spelling = List<Name> where it.size > 0

// `reading` is how the word is pronounced, and may be empty. Only the letters are counted.
pub data Word { reading: Text = "", letters: Spelling }

pub fn Word.title(self) -> Text {
  if @reading.is_empty() { @letters.join("-") } else { @reading }
}

// The words have the same letters, and readings that she couldn't tell apart.
pub fn Word.is_same_as(self, other: Word) -> Bool {
  @letters == other.letters
    and letters.visible_form(@reading) == letters.visible_form(other.reading)
}

// A position in the line, with every word that the calligrapher would accept there.
pub data Place { words: List<Word>, chosen: Size = 0, is_locked: Bool = false }
  where chosen < words.size

pub fn Place.word(self) -> read Word { @words[@chosen] }

// A number that she states is added to the letters' total, or subtracted if it's negative.
pub type Amount = Int where -9999 <= it <= 9999 and it != 0

pub data Adjustment { amount: Amount, reason: Text = "" }

pub data Commission {
  client: Text = "",
  year: Year? = none,
  values: ValueTable,
  places: List<Place> = [],
  adjustment: Adjustment? = none,
}

pub Commission is Json { is_saved = true }

// The first three say why the line can't be judged yet.
pub type Verdict = no_words | unknown_letters | no_year | exact | short(by: Int) | over(by: Int)

pub spec fn is_countable(values: ValueTable, places: [Place]) -> Bool {
  every place in places { knows_all(values, place.words[place.chosen].letters) }
}

pub spec fn line_worth(values: ValueTable, places: [Place]) -> Int {
  places.sum(place => worth(values, place.words[place.chosen].letters))
}

pub spec fn has_total(job: Commission) -> Bool {
  job.places.size > 0 and is_countable(job.values, job.places)
}

// How far the line and its adjustment are above this year.
pub spec fn excess(job: Commission, year: Int) -> Int {
  line_worth(job.values, job.places) + (job.adjustment?.amount else 0) - year
}

pub spec fn is_exact(job: Commission) -> Bool {
  has_total(job) and job.year is some(year) and excess(job, year) == 0
}

// Returns the total after each place. It stops before the first word that has an unknown letter.
pub fn Commission.running_totals(self) -> List<Int> {
  claim result.size <= @places.size
  claim is_countable(@values, @places[..result.size])
  claim (result.size == @places.size) == is_countable(@values, @places)
  claim every at, total in result { total == line_worth(@values, @places[..at + 1]) }

  var totals = List<Int>(), total = 0
  for place in @places {
    total += (letters.sum_of(@values, place.word().letters) else break)
    totals.push(total)
  }

  totals
}

// Returns what the line's letters come to, without the adjustment.
pub fn Commission.letter_total(self) -> Int? {
  claim (result is not none) == has_total(self)
  claim if result is some(total) { total == line_worth(@values, @places) }

  totals = @running_totals()
  if totals.size == @places.size { totals.last() } else { none }
}

pub fn Commission.adjusted_by(self) -> Int { @adjustment?.amount else 0 }

pub fn Commission.verdict(self) -> Verdict {
  claim (result is :exact) == is_exact(self)
  claim (result is :unknown_letters) == not is_countable(@values, @places)
  claim (result is :no_words) == @places.is_empty()
  claim (result is :no_year) == (has_total(self) and @year is none)
  claim if result is :short(gap) {
    gap > 0 and @year is some(year) and excess(self, year) == -gap
  }

  claim if result is :over(gap) {
    gap > 0 and @year is some(year) and excess(self, year) == gap
  }

  if @places.is_empty() { return :no_words }
  total = (@letter_total() else return :unknown_letters) + @adjusted_by()
  year = @year else return :no_year
  if total < year {
    :short(year - total)
  } else if total > year {
    :over(total - year)
  } else {
    :exact
  }
}

// Returns the letters of the line that the table lacks, each once.
pub fn Commission.unknown_letters(self) -> List<Name> {
  claim every name: Name {
    result.has(name)
      == (not @values.has(name)
        and any place in @places { place.words[place.chosen].letters.has(name) })
  }

  var unknown = Set<Name>()
  for place in @places {
    unknown.extend(place.word().letters.filter(name => not @values.has(name)))
  }

  unknown.keys()
}
