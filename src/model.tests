// A plain version of the counting and its wording, for other tests to compare with. It calls none
// of the program's own functions, so that it doesn't share their mistakes.
import ./adjustments { Adjustment, Adjustments }
import ./commission { Commission, Place, Word }
import ./letters { Name }

pub fn words_of(job: Commission) -> List<Word> {
  job.places.map(place => place.words[place.chosen])
}

pub fn names_of(job: Commission) -> List<Name> { words_of(job).flat_map(word => word.letters) }

pub fn sum(job: Commission, names: [Name]) -> Int? {
  values = names.filter_map(name => job.values.get(name))
  if values.size == names.size { values.sum() } else { none }
}

pub fn letter_total(job: Commission) -> Int? {
  if job.places.is_empty() { none } else { sum(job, names_of(job)) }
}

// The adjustment in use. A number has no names.
pub data Stated { is_subtracted: Bool, size: Int?, names: List<Name>, reason: Text }

pub fn stated(job: Commission) -> Stated? {
  if job.adjustments.row_in_use == 0 { return none }
  Adjustment { amount, reason } = job.adjustments.entered[job.adjustments.row_in_use - 1]
  match amount {
    :number(number) => Stated { is_subtracted: number < 0, size: number.abs(), names: [], reason }
    :spelled(sign, names) => Stated {
      is_subtracted: sign is :minus,
      size: sum(job, names),
      names,
      reason,
    }
  }
}

pub fn total(job: Commission) -> Int? {
  line = try letter_total(job)
  used = stated(job) else return line
  if used.is_subtracted { line - (try used.size) } else { line + (try used.size) }
}

pub fn is_exact(job: Commission) -> Bool { job.year is some(year) and total(job) == year }

pub fn shown(number: Int?) -> Text { number.map(known => "{known}") else "?" }

pub fn shown_total(job: Commission) -> Text {
  used = stated(job) else return shown(total(job))
  step = "{if used.is_subtracted { "-" } else { "+" }} {shown(used.size)}"
  "{shown(letter_total(job))} {step} = {shown(total(job))}"
}

fn named(used: Stated) -> Text {
  "{if used.is_subtracted { "subtraction" } else { "addition" }} of {shown(used.size)}"
}

pub fn shown_adjustment(job: Commission) -> Text {
  used = stated(job) else return "No addition or subtraction"
  spelled = if used.names.is_empty() { "" } else { " ({used.names.join(" ")})" }
  reason = if used.reason.is_empty() { "" } else { ": {used.reason}" }
  "Stated {named(used)}{spelled}{reason}"
}

pub fn shown_verdict(job: Commission) -> Text {
  if job.places.is_empty() { return "No words yet" }
  names = names_of(job) + (stated(job)?.names else [])
  unknown = Set.of(names).keys().filter(name => not job.values.has(name))
  reached = total(job) else return "No total, since the table has no value for {unknown.join(", ")}"
  gap = reached - (job.year else return "No year yet")
  side = if gap < 0 { "short" } else { "over" }
  ending = stated(job).map(used => ", with a stated {named(used)}") else ""
  if gap == 0 { "Exact{ending}" } else { "Not exact: {gap.abs()} {side}{ending}" }
}

// Every line that the calligrapher would accept.
pub fn approved_lines(job: Commission) -> List<Commission> {
  var wordings: List<List<Place>> = [[]]
  for place in job.places {
    choices = List
      .filled_by(place.words.size, chosen => Place { ..place, chosen })
      .filter(choice => not place.is_locked or choice == place)
    wordings = wordings.flat_map(places => choices.map(choice => places + [choice]))
  }

  own = job.adjustments
  List
    .filled_by(own.entered.size + 1, row_in_use => Adjustments { ..own, row_in_use })
    .filter(choice => not own.is_locked or choice == own)
    .flat_map(choice => wordings.map(places => Commission { ..job, places, adjustments: choice }))
}

pub fn changes(job: Commission, line: Commission) -> Int {
  words = List.filled_by(job.places.size, at => at).count(at => line.places[at] != job.places[at])
  if line.adjustments == job.adjustments { words } else { words + 1 }
}
