// The sheet that shows the client what each letter contributes.
import printf { replace_control_chars }
import unicode
import ./commission { Commission }
import ./letters
import ./phrases

// A line that isn't exact gets a sheet too, which says so.
pub fn render(job: Commission) -> Text {
  var heading: List<List<Text>> = [["Year", phrases.number(job.year)], ["Line", phrases.line(job)]]
  if not job.client.is_empty() { heading.insert(0, ["Client", job.client]) }
  conclusion: List<List<Text>> = [
    ["Letters", phrases.number(job.letter_total())],
    ["Adjustment", phrases.adjustment(job.adjustment)],
    ["Total", phrases.total(job)],
    ["Year", phrases.number(job.year)],
    ["Result", phrases.verdict(job)],
  ]

  sections: List<Text> = [
    "CHRONOGRAM PROOF SHEET\n",
    aligned(heading, [:left, :left]),
    aligned(letter_rows(job), [:left, :left, :right, :right, :right]),
    aligned(conclusion, [:left, :left]),
  ]
  sections.join("\n")
}

// A word's title is on the row of its first letter, and its total on the row of its last.
fn letter_rows(job: Commission) -> List<List<Text>> {
  var rows: List<List<Text>> = [["Word", "Letter", "Value", "Word total", "Running total"]]
  var running: Int? = 0
  for place in job.places {
    word = place.word()
    rows.push([])
    for at, name in word.letters {
      value = letters.sum_of(job.values, [name])
      running = if running is some(before) { value.map(known => before + known) } else { none }
      is_last = at == word.letters.size - 1
      rows.push([
        if at == 0 { word.title() } else { "" },
        name,
        phrases.number(value),
        if is_last { phrases.number(letters.sum_of(job.values, word.letters)) } else { "" },
        phrases.number(running),
      ])
    }
  }

  rows
}

// A line break or a direction mark in a name could make the sheet seem to say something else.
fn aligned(rows: [List<Text>], alignments: [unicode.Align]) -> Text {
  unicode.format_table(rows.map(row => row.map(cell => replace_control_chars(cell))), alignments)
}
