// How a commission is put into words. The screen and the proof sheet both use these, so that
// neither can show a total or a verdict without its adjustment.
import ./commission { Adjustment, Commission, Place, Word, excess, has_total, is_exact, line_worth }
import ./letters { ValueTable }

pub fn line(job: Commission) -> Text { job.places.map(place => place.word().title()).join(" ") }

// The word that a place uses, with its letters if its title alone could mean another spelling
// there. For example, "belde (be lam dal te)".
pub fn distinct_title(place: Place) -> Text {
  word = place.word()
  seen = letters.visible_form(word.title())
  has_namesake = place.words.any(other => {
    other.letters != word.letters and letters.visible_form(other.title()) == seen
  })

  if not has_namesake { return word.title() }
  names = word.letters.map(name => if name.contains(" ") { "\"{name}\"" } else { Text(name) })
  "{word.title()} ({names.join(" ")})"
}

// A number that isn't known is shown as a question mark.
pub fn number(value: Int?) -> Text {
  claim (result == "?") == (value is none)
  claim result.to_int() == value

  if value is some(known) { "{known}" } else { "?" }
}

// For example, "be 2 + lam 30 + hemze ?".
pub fn spelling(values: ValueTable, word: Word) -> Text {
  word.letters.map(name => "{name} {number(letters.sum_of(values, [name]))}").join(" + ")
}

// For example, "addition of 3".
fn kind_and_size(stated: Adjustment) -> Text {
  claim result.starts_with(if stated.amount > 0 { "addition" } else { "subtraction" })
  claim result.ends_with(" {stated.amount.abs()}")

  if stated.amount > 0 { "addition of {stated.amount}" } else { "subtraction of {-stated.amount}" }
}

// For example, "Stated addition of 3: üçler geldi".
pub fn adjustment(stated: Adjustment?) -> Text {
  claim if stated is some(given) { result.starts_with("Stated {kind_and_size(given)}") }

  some(given) = stated else return "No addition or subtraction"
  reason = if given.reason.is_empty() { "" } else { ": {given.reason}" }
  "Stated {kind_and_size(given)}{reason}"
}

// For example, "857", or with an adjustment "854 + 3 = 857".
pub fn total(job: Commission) -> Text {
  spec sum = line_worth(job.values, job.places)
  claim if not has_total(job) { result.starts_with("?") and result.ends_with("?") }
  claim if has_total(job) {
    match job.adjustment?.amount {
      none => result == "{sum}"
      some(amount) if amount > 0 => result == "{sum} + {amount} = {sum + amount}"
      some(amount) => result == "{sum} - {-amount} = {sum + amount}"
    }
  }

  letter_total = job.letter_total()
  stated = job.adjustment else return number(letter_total)
  sign = if stated.amount > 0 { "+" } else { "-" }
  adjusted = letter_total.map(sum => sum + stated.amount)
  "{number(letter_total)} {sign} {stated.amount.abs()} = {number(adjusted)}"
}

pub fn verdict(job: Commission) -> Text {
  claim result.starts_with("Exact") == is_exact(job)
  claim if has_total(job) and job.year is not none and job.adjustment is some(stated) {
    result.ends_with(", with a stated {kind_and_size(stated)}")
  }

  claim if has_total(job) and job.year is some(year) {
    gap = excess(job, year)
    (if gap < 0 { result.starts_with("Not exact: {-gap} short") })
      and if gap > 0 { result.starts_with("Not exact: {gap} over") }
  }

  with_stated = if job.adjustment is some(stated) {
    ", with a stated {kind_and_size(stated)}"
  } else {
    ""
  }

  match job.verdict() {
    :no_words => "No words yet"
    :unknown_letters =>
      "No total, since the table has no value for {job.unknown_letters().join(", ")}"
    :no_year => "No year yet"
    :exact => "Exact{with_stated}"
    :short(gap) => "Not exact: {gap} short{with_stated}"
    :over(gap) => "Not exact: {gap} over{with_stated}"
  }
}
