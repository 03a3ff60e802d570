// How a commission is put into words. The screen and the proof sheet both use these, so that
// neither can show a total or a verdict without its adjustment.
import ./adjustments { Adjustment, Amount, effect, is_known }
import ./commission { Commission, Place, excess, has_letter_total, has_total, is_exact, line_worth }
import ./letters { Name, ValueTable }

pub fn line(job: Commission) -> Text { job.places.map(place => place.word().title()).join(" ") }

// The word that a place uses, with its letters if its title alone could mean another spelling
// there. For example, "belde (be lam dal te)".
pub fn distinct_title(place: Place) -> Text {
  word = place.word()
  seen = letters.visible_form(word.title())
  has_namesake = place.words.any(other => {
    other.letters != word.letters and letters.visible_form(other.title()) == seen
  })

  if not has_namesake { return word.title() }
  "{word.title()} ({listed(word.letters)})"
}

// A name with a space is quoted, or it would look like two letters.
fn listed(names: [Name]) -> Text {
  names.map(name => if name.contains(" ") { "\"{name}\"" } else { Text(name) }).join(" ")
}

// A number that isn't known is shown as a question mark.
pub fn number(value: Int?) -> Text {
  claim (result == "?") == (value is none)
  claim result.to_int() == value

  if value is some(known) { "{known}" } else { "?" }
}

// For example, "be 2 + lam 30 + hemze ?".
pub fn spelling(values: ValueTable, names: [Name]) -> Text {
  names.map(name => "{name} {number(letters.sum_of(values, [name]))}").join(" + ")
}

// For example, "addition of 3".
fn kind_and_size(values: ValueTable, amount: Amount) -> Text {
  spec added = effect(values, amount)
  claim if is_known(values, amount) {
    (if added > 0 { result.starts_with("addition") })
      and (if added < 0 { result.starts_with("subtraction") })
      and result.ends_with(" {added.abs()}")
  } else {
    result.ends_with(" ?")
  }

  "{amount.sign().noun} of {number(amount.magnitude(values))}"
}

pub const no_adjustment = "No addition or subtraction"

// For example, "Stated addition of 3: üçler geldi" or "Stated addition of 6 (elif he): âh".
pub fn adjustment(job: Commission) -> Text {
  claim if job.adjustments.in_use() is some(stated) {
    result.starts_with("Stated {kind_and_size(job.values, stated.amount)}")
  }

  claim if job.amount() is some(:spelled(_, names)) { result.contains("({listed(names)})") }

  stated = job.adjustments.in_use() else return no_adjustment
  spelled = if stated.amount is :spelled(_, names) { " ({listed(names)})" } else { "" }
  reason = if stated.reason.is_empty() { "" } else { ": {stated.reason}" }
  "Stated {kind_and_size(job.values, stated.amount)}{spelled}{reason}"
}

// For example, "857", or with an adjustment "854 + 3 = 857".
pub fn total(job: Commission) -> Text {
  spec sum = line_worth(job.values, job.places)
  spec added = effect(job.values, job.amount())
  claim if not has_letter_total(job) { result.starts_with("?") }
  claim if not has_total(job) { result.ends_with("?") }
  claim if has_total(job) {
    match job.amount() {
      none => result == "{sum}"
      some(amount) if added > 0 or amount is :spelled(:plus, _) =>
        result == "{sum} + {added} = {sum + added}"
      some(_) => result == "{sum} - {-added} = {sum + added}"
    }
  }

  amount = job.amount() else return number(job.total())
  step = "{amount.sign().symbol} {number(amount.magnitude(job.values))}"
  "{number(job.letter_total())} {step} = {number(job.total())}"
}

pub fn verdict(job: Commission) -> Text {
  claim result.starts_with("Exact") == is_exact(job)
  claim if has_total(job) and job.year is not none and job.adjustments.in_use() is some(stated) {
    result.ends_with(", with a stated {kind_and_size(job.values, stated.amount)}")
  }

  claim if has_total(job) and job.year is some(year) {
    gap = excess(job, year)
    (if gap < 0 { result.starts_with("Not exact: {-gap} short") })
      and if gap > 0 { result.starts_with("Not exact: {gap} over") }
  }

  with_stated = if job.adjustments.in_use() is some(stated) {
    ", with a stated {kind_and_size(job.values, stated.amount)}"
  } else {
    ""
  }

  match job.verdict() {
    :no_words => "No words yet"
    :unknown_letters =>
      "No total, since the table has no value for {job.unknown_letters().join(", ")}"
    :no_year => "No year yet"
    :exact => "Exact{with_stated}"
    :short(gap) => "Not exact: {gap} short{with_stated}"
    :over(gap) => "Not exact: {gap} over{with_stated}"
  }
}
