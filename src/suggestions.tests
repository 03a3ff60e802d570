import ./adjustments { Adjustment, Sign }
import ./model
import ./samples { commission_of, plus, stating }

fn wordings(job: Commission) -> List<Text> {
  suggest(job).lines.map(line => line.places.map(place => place.word().title()).join(" "))
}

test "it finds the alternative that makes the year" {
  job = commission_of(857, ["şehr: şın he re / beldetün: be lam dal te", "tayyibetün: tı ye be te"])
  expect wordings(job) == ["beldetün tayyibetün"]
  expect suggest(job).lines[0].verdict() == :exact
}

test "a line that's already exact comes first" {
  expect wordings(commission_of(3, ["elif / be", "be / elif"])) == ["elif be", "be elif"]
}

test "a locked word stays, even if that's why nothing is exact" {
  expect wordings(commission_of(4, ["!elif / be", "be / cim"])) == ["elif cim"]
  expect suggest(commission_of(4, ["!elif / be", "be"])).lines.map(line => line.verdict())
    == [:short(1)]
}

fn locking(job: Commission) -> Commission {
  Commission { ..job, adjustments: Adjustments { ..job.adjustments, is_locked: true } }
}

test "a locked adjustment is counted, and kept" {
  var job = locking(stating(commission_of(10, ["ye / ze / ye cim"]), :number(3)))
  expect wordings(job) == ["ze"] and suggest(job).lines[0].adjustments == job.adjustments
  job = locking(stating(job, :number(-3)))
  expect wordings(job) == ["ye-cim"]
}

test "a word with an unknown letter is left out, and can be replaced" {
  job = commission_of(3, ["cim hemze / elif be / hemze cim"])
  expect wordings(job) == ["elif-be"] and suggest(job).left_out.words == 2
}

test "a locked place's alternatives don't count as left out" {
  expect suggest(commission_of(3, ["!elif / hemze", "be / hemze"])).left_out.words == 1
}

test "it says what stops a search" {
  expect suggest(commission_of(3, [])) fails Obstacle.no_words
  expect suggest(commission_of(none, ["cim"])) fails Obstacle.no_year
  expect suggest(commission_of(3, ["cim", "hemze"])) fails Obstacle.uncountable(1)
  expect suggest(commission_of(3, ["!hemze / cim"])) fails Obstacle.uncountable(0)
  expect suggest(
    locking(stating(commission_of(3, ["cim"]), plus("hemze")))
  ) fails Obstacle.uncountable_adjustment
}

test "it says whether there are more lines than it lists" {
  ten_ways = List.filled(10, "be").join("/")
  all = suggest(commission_of(4, [ten_ways, ten_ways]))
  expect all.lines.size == 100 and not all.has_more
  cut = suggest(commission_of(4, [ten_ways, "{ten_ways}/pe"]))
  expect cut.lines.size == 100 and cut.has_more
}

test "lines with no adjustment fill the list first, however much they change" {
  place = "elif / {List.filled(10, "be").join("/")}"
  found = suggest(stating(commission_of(4, [place, place]), :number(2)))
  expect found.lines.size == 100 and found.has_more
  expect found.lines.all(line => line.amount() is none)
}

// These are few and small, so that lines often tie. The table lacks x, and hemze is worth 0.
type Letter = elif | be | cim | he | hemze | x
type DrawnPlace = List<Letter> where 1 <= it.size <= 4
type DrawnLine = List<(DrawnPlace, u8, Bool)> where 1 <= it.size <= 3
type SmallNumber = adjustments.Number where -4 <= it <= 4
type DrawnRow = number(SmallNumber) | spelled(Sign, Letter)
type DrawnRows = List<DrawnRow> where it.size <= 4

fn drawn_commission(line: DrawnLine, rows: DrawnRows, row: u8) -> Commission {
  places = line.map(((words, choice, is_locked)) => Place {
    words: words.map(letter => samples.word(letter.name)),
    chosen: choice % words.size,
    is_locked,
  })

  entered = rows.map(drawn => match drawn {
    :number(number) => Adjustment { amount: :number(number) }
    :spelled(sign, letter) => Adjustment { amount: :spelled(sign, [letters.Name(letter.name)]) }
  })

  var values = letters.customary_table()
  values["hemze"] = 0
  Commission {
    values,
    places,
    adjustments: Adjustments { entered, row_in_use: row % (rows.size + 1) },
  }
}

// A line's total, and then what she prizes it by.
fn score(job: Commission, line: Commission) -> (Int, Bool, Int) {
  total = model.total(line) else panic("the line has no total")
  (total, model.stated(line) is not none, model.changes(job, line))
}

fn check_search(job: Commission, year: Int) {
  all = model.approved_lines(job).filter(line => model.total(line) is not none)
  if all.is_empty() {
    expect suggest(job) fails _
    return
  }

  lines = suggest(job).lines
  expect lines.all(line => all.has(line) and lines.count(other => other == line) == 1)

  scores = all.map(line => score(job, line)).sorted()
  exact = scores.filter(scored => scored.0 == year)
  below = scores.filter(scored => scored.0 < year).sorted_by(scored => -scored.0)
  above = scores.filter(scored => scored.0 > year)
  best = if exact.is_empty() { below.first_items(1) + above.first_items(1) } else { exact }
  expect lines.map(line => score(job, line)) == best.first_items(100)
}

test "it agrees with trying every row with every choice of words" (
  line: DrawnLine,
  rows: DrawnRows,
  row: u8,
) {
  for year in 1..=12 {
    job = Commission { ..drawn_commission(line, rows, row), year }
    check_search(job, year)
    check_search(locking(job), year)
  }
}
