// The sheet that shows the client what each letter contributes.
import ./columns { Row, aligned }
import ./commission { Commission, Word, has_letter_total, is_countable, is_exact, line_worth }
import ./issue_date { IssueDate }
import ./letters { Name, ValueTable, knows_all, worth }
import ./phrases

const title_line = "CHRONOGRAM PROOF SHEET\n"
const column_titles: Row = ["Word", "Letter", "Value", "Word total", "Running total"]

// A line that isn't exact gets a sheet too, which says so.
pub fn render(job: Commission, issued: IssueDate) -> Text {
  "{title_line}{issued.line()}\n{body(job)}"
}

// Two sheets of one commission differ in nothing but the date that's under the title.
pub proof fn only_the_date_differs(job: Commission, first: IssueDate, second: IssueDate) {
  claim render(job, first).strip_prefix("CHRONOGRAM PROOF SHEET\n{first.line()}\n") is some(rest)
    and render(job, second) == "CHRONOGRAM PROOF SHEET\n{second.line()}\n{rest}"
}

// The sheet as the program saved it before sheets were dated.
pub fn render_undated(job: Commission) -> Text { "{title_line}{body(job)}" }

// All that's below the date, from the empty line on. It isn't given the date, so that can't change
// a value, a total or a verdict.
fn body(job: Commission) -> Text {
  rows = [column_titles] + letter_rows(job) + adjustment_rows(job)
  sections: List<Text> = [
    aligned(heading(job), [:left, :left]),
    aligned(rows, [:left, :left, :right, :right, :right]),
    aligned(conclusion(job), [:left, :left]),
  ]
  "\n" + sections.join("\n")
}

fn heading(job: Commission) -> List<Row> {
  var rows: List<Row> = [["Year", phrases.number(job.year)], ["Line", phrases.line(job)]]
  if not job.client.is_empty() { rows.insert(0, ["Client", job.client]) }
  rows
}

fn conclusion(job: Commission) -> List<Row> {
  claim (any row in result { row is ["Result", said] and said.starts_with("Exact") })
    == is_exact(job)
  claim any row in result {
    row is ["Letters", cell]
      and shows(cell, has_letter_total(job), line_worth(job.values, job.places))
  }

  claim result.has(["Adjustment", phrases.adjustment(job)])
  claim result.has(["Total", phrases.total(job)])

  [
    ["Letters", phrases.number(job.letter_total())],
    ["Adjustment", phrases.adjustment(job)],
    ["Total", phrases.total(job)],
    ["Year", phrases.number(job.year)],
    ["Result", phrases.verdict(job)],
  ]
}

// Each word's rows come after an empty one.
fn letter_rows(job: Commission) -> List<Row> {
  // A client who reads down the sheet finds the line's letters, and their values make its total.
  claim letter_column(result) == job.places.flat_map(place => place.words[place.chosen].letters)
  claim if has_letter_total(job) {
    value_column_sum(result) == line_worth(job.values, job.places)
  }

  // So what's claimed of each word's cells holds here too.
  claim result.filter(row => not row.is_empty()) == rows_by_word(job).flat_map(block => block)

  blocks = rows_by_word(job)
  var rows = List<Row>()
  for at, block in blocks {
    invariant rows.filter(row => not row.is_empty()) == blocks[..at].flat_map(done => done)
    invariant letter_column(rows)
      == job.places[..at].flat_map(place => place.words[place.chosen].letters)
    invariant value_column_sum(rows) == line_worth(job.values, job.places[..at])

    // Each block has its own word's letters and worth. Saying so keeps the proof quick.
    spec names = job.places[at].word().letters
    prove letter_column(block) == names and value_column_sum(block) == worth(job.values, names)

    rows.push([])
    rows += block
  }

  rows
}

// Each word carries on from the running total that the worksheet shows for the word before it.
fn rows_by_word(job: Commission) -> List<List<Row>> {
  claim result.size == job.places.size
  claim every at, place in job.places {
    word = place.words[place.chosen]
    earlier = job.places[..at]
    spells_out(result[at], job.values, word.letters)
      and carries_on(
        result[at],
        job.values,
        word,
        is_countable(job.values, earlier),
        line_worth(job.values, earlier),
      )
  }

  totals = job.running_totals()
  List.filled_by(job.places.size, at => {
    word_rows(job.values, job.places[at].word(), if at == 0 { 0 } else { totals.get(at - 1) })
  })
}

// `carried` is the running total before the word.
fn word_rows(values: ValueTable, word: Word, carried: Int?) -> List<Row> {
  claim spells_out(result, values, word.letters)
  claim carries_on(result, values, word, carried is not none, carried else 0)

  title = word.title()
  var rows = List<Row>(), running = carried
  for at, name in word.letters {
    invariant rows.size == at
    invariant (running is not none)
      == (carried is not none and knows_all(values, word.letters[..at]))
    invariant if running is some(sum) {
      sum == (carried else 0) + worth(values, word.letters[..at])
    }

    value = letters.sum_of(values, [name])
    running = if running is some(before) { value.map(known => before + known) } else { none }
    rows.push(row_for_letter(values, title, word.letters, at, phrases.number(running)))
  }

  rows
}

// A spelled adjustment is set out like a word. It has no running total, so that column ends at the
// line's own sum.
fn adjustment_rows(job: Commission) -> List<Row> {
  claim if job.amount() is some(:spelled(sign, names)) {
    result.size > 1
      and result[0].is_empty()
      and spells_out(result[1..], job.values, names)
      and result[1][0] == if sign is :plus { "(added)" } else { "(subtracted)" }
  } else {
    result.is_empty()
  }

  some(:spelled(sign, names)) = job.amount() else return []
  title = "({sign.verb})"
  [Row()] + List.filled_by(
    names.size,
    at => row_for_letter(job.values, title, names, at, running_total: ""),
  )
}

// The row of one letter of a word or an adjustment. The first letter's has the title, and the last
// letter's has the sum of them all.
fn row_for_letter(
  values: ValueTable,
  title: Str,
  names: [Name],
  at: Size,
  take running_total: Text,
) -> Row {
  claim is_row_of(result, values, names, at) and result[4] == running_total
  claim if at == 0 { result[0] == title }

  name = names[at]
  is_last = at == names.size - 1
  [
    if at == 0 { title } else { "" },
    name,
    phrases.number(letters.sum_of(values, [name])),
    if is_last { phrases.number(letters.sum_of(values, names)) } else { "" },
    running_total,
  ]
}

// The rest of this file is for the claims.

// The cell reads as the number if that's known, and otherwise is a question mark.
spec fn shows(cell: Str, is_known: Bool, number: Int) -> Bool {
  if is_known { cell.to_int() == number } else { cell == "?" }
}

// The row has this letter's name and value, and the letters' sum if it's the last letter.
spec fn is_row_of(row: Row, values: ValueTable, names: [Name], at: Int) -> Bool {
  row.size == 5
    and names.get(at) is some(name)
    and row[1] == name
    and shows(row[2], values.has(name), values.get(name) else 0)
    and if at == names.size - 1 {
      shows(row[3], knows_all(values, names), worth(values, names))
    } else {
      row[3] == ""
    }
}

spec fn spells_out(rows: [Row], values: ValueTable, names: [Name]) -> Bool {
  rows.size == names.size and every at, row in rows { is_row_of(row, values, names, at) }
}

// Each running total is `start` plus the letters so far, unless any of that is unknown.
spec fn carries_on(
  rows: [Row],
  values: ValueTable,
  word: Word,
  is_known: Bool,
  start: Int,
) -> Bool {
  rows.size <= word.letters.size and every at, row in rows {
    so_far = word.letters[..at + 1]
    row.size == 5
      and shows(row[4], is_known and knows_all(values, so_far), start + worth(values, so_far))
  }
}

spec fn letter_column(rows: [Row]) -> [Text] { rows.filter_map(row => row.get(1)) }

spec fn value_column_sum(rows: [Row]) -> Int { rows.sum(row => row.get(2)?.to_int() else 0) }
