// A plain version of the counting and its wording, for other tests to compare with. It calls none
// of the program's own functions, so that it doesn't share their mistakes.
import ./commission { Commission, Word }
import ./letters { Name }

pub fn words_of(job: Commission) -> List<Word> {
  job.places.map(place => place.words[place.chosen])
}

pub fn names_of(job: Commission) -> List<Name> { words_of(job).flat_map(word => word.letters) }

pub fn sum(job: Commission, names: [Name]) -> Int? {
  values = names.filter_map(name => job.values.get(name))
  if values.size == names.size { values.sum() } else { none }
}

pub fn letter_total(job: Commission) -> Int? {
  if job.places.is_empty() { none } else { sum(job, names_of(job)) }
}

pub fn total(job: Commission) -> Int? { (try letter_total(job)) + (job.adjustment?.amount else 0) }

pub fn is_exact(job: Commission) -> Bool { job.year is some(year) and total(job) == year }

pub fn shown(number: Int?) -> Text { number.map(known => "{known}") else "?" }

pub fn shown_total(job: Commission) -> Text {
  amount = job.adjustment?.amount else return shown(total(job))
  step = if amount < 0 { "- {-amount}" } else { "+ {amount}" }
  "{shown(letter_total(job))} {step} = {shown(total(job))}"
}

fn named(amount: Int) -> Text {
  "{if amount < 0 { "subtraction" } else { "addition" }} of {amount.abs()}"
}

pub fn shown_adjustment(job: Commission) -> Text {
  job.adjustment.map(stated => "Stated {named(stated.amount)}") else "No addition or subtraction"
}

pub fn shown_verdict(job: Commission) -> Text {
  if job.places.is_empty() { return "No words yet" }
  unknown = Set.of(names_of(job)).keys().filter(name => not job.values.has(name))
  reached = total(job) else return "No total, since the table has no value for {unknown.join(", ")}"
  gap = reached - (job.year else return "No year yet")
  side = if gap < 0 { "short" } else { "over" }
  ending = job.adjustment.map(stated => ", with a stated {named(stated.amount)}") else ""
  if gap == 0 { "Exact{ending}" } else { "Not exact: {gap.abs()} {side}{ending}" }
}
