// The page that lists what a search found.
part of view

fn suggestion_list(edit app: App, found: Suggestions) {
  lines = found.lines
  ui.panel("Suggestions", height: :fill, () => {
    ui.text(summary(app.job, found))
    ui.separator()
    app.suggestion_row = ui.list("suggestions", lines.size, app.suggestion_row, row => {
      suggestion(app.job, lines[row])
    })
  })

  if ui.is_pressed(:enter, help: "use this line") { app.accept(lines[app.suggestion_row]) }
  if ui.is_pressed(:escape, help: "back") { app.page = :worksheet }
}

fn summary(job: Commission, found: Suggestions) -> Text {
  count = found.lines.count(line => line.verdict() is :exact)
  var text = if count == 0 {
    "No choice of your words makes the year. The nearest are below."
  } else if found.has_more and job.adjustments.entered.size > 0 {
    "More than {count} lines make the year. Here are the first {count}."
  } else if found.has_more {
    "More than {count} lines make the year. Here are {count} that change least."
  } else {
    "{count.with_noun("line makes", "lines make")} the year."
  }

  (words, rows) = (found.left_out.words, found.left_out.adjustments)
  var left_out = List<Text>()
  if words > 0 { left_out.push(words.with_noun("word", "words")) }
  if rows > 0 { left_out.push(rows.with_noun("adjustment", "adjustments")) }
  if left_out.size > 0 {
    text.add(" Left out: {left_out.join(" and ")} with an unknown letter.")
  }

  text
}

fn suggestion(job: Commission, line: Commission) {
  changed = List.filled_by(line.places.size, at => line.places[at].chosen != job.places[at].chosen)
  ui.styled_text(marked_words(line, changed))
  is_other_row = line.adjustments.row_in_use != job.adjustments.row_in_use
  if job.adjustments.entered.size > 0 {
    ui.column(padding: (2, 0), () => ui.text(phrases.adjustment(line), style: marked(is_other_row)))
  }

  changes = (changed + [is_other_row]).count(is_changed => is_changed)
  ui.row(gap: 2, padding: (2, 0), () => {
    ui.label(changes.with_noun("change", "changes"), style: muted)
    ui.column(width: :fill, () => total_and_verdict(line))
  })
}

fn marked(is_changed: Bool) -> Style { Style { bold: is_changed, underline: is_changed } }

fn marked_words(line: Commission, changed: [Bool]) -> List<tui.Run> {
  var runs = List<tui.Run>()
  for at, place in line.places {
    if at > 0 { runs.push(tui.Run { text: " " }) }
    runs.push(tui.Run { text: phrases.distinct_title(place), style: marked(changed[at]) })
  }

  runs
}
