// The page that lists what a search found.
part of view

fn suggestion_list(edit app: App, found: Suggestions) {
  lines = found.lines
  ui.panel("Suggestions", height: :fill, () => {
    ui.text(summary(found))
    ui.separator()
    app.suggestion_row = ui.list("suggestions", lines.size, app.suggestion_row, row => {
      suggestion(app.job, lines[row])
    })
  })

  if ui.is_pressed(:enter, help: "use this line") { app.accept(lines[app.suggestion_row]) }
  if ui.is_pressed(:escape, help: "back") { app.page = :worksheet }
}

fn summary(found: Suggestions) -> Text {
  count = found.lines.count(line => line.verdict() is :exact)
  var text = if count == 0 {
    "No choice of your words makes the year. The nearest are below."
  } else if found.has_more {
    "More than {count} lines make the year. Here are {count} that change least."
  } else {
    "{count.with_noun("line makes", "lines make")} the year."
  }

  if found.left_out > 0 {
    text.add(" Left out: {found.left_out.with_noun("word", "words")} with an unknown letter.")
  }

  text
}

fn suggestion(job: Commission, line: Commission) {
  changed = List.filled_by(line.places.size, at => line.places[at].chosen != job.places[at].chosen)
  ui.styled_text(marked_words(line, changed))
  ui.row(gap: 2, padding: (2, 0), () => {
    ui.label(changed.count(is_changed => is_changed).with_noun("change", "changes"), style: muted)
    ui.column(width: :fill, () => total_and_verdict(line))
  })
}

fn marked_words(line: Commission, changed: [Bool]) -> List<tui.Run> {
  var runs = List<tui.Run>()
  for at, place in line.places {
    if at > 0 { runs.push(tui.Run { text: " " }) }
    style = Style { bold: changed[at], underline: changed[at] }
    runs.push(tui.Run { text: phrases.distinct_title(place), style })
  }

  runs
}
