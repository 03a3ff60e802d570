// The page that lists what a search found.
part of view

// This page wraps its own text, so that it can show some rows of a suggestion that's too tall.
type TextRow = List<tui.Run>

fn suggestion_list(edit app: App, found: Suggestions, columns: Size) {
  if ui.is_pressed(:enter, help: "use this line") { app.accept(found.lines[app.suggestion_row]) }
  if ui.is_pressed(:escape, help: "back") { app.page = :worksheet }

  // The panel's title depends on its height, so that's measured beside it.
  ui.row(height: :fill, () => {
    var rows: Size = 0
    ui.with_size(width: :fixed(0), (_, height) => rows = height)
    suggestion_panel(edit app, found, max(columns - 2, 1), max(rows - 2, 1))
  })
}

// `columns` and `rows` are those inside the border.
fn suggestion_panel(edit app: App, found: Suggestions, columns: Size, rows: Size) {
  list_columns = max(columns - 1, 1)  // The last is for the scroll bar.
  summary_rows = wrapped(summary(app.job, found), Style {}, list_columns)
  has_header = rows > summary_rows.size + 1
  room = if has_header { rows - summary_rows.size - 1 } else { rows }

  // A summary that would leave no room scrolls with the selected suggestion.
  var selected = suggestion(app.job, found.lines[app.suggestion_row], list_columns)
  if not has_header { selected = summary_rows + selected }
  first = scroll_by_keys(edit app.suggestion_scroll, selected.size, room)
  end = min(first + room, selected.size)
  title = suggestions_title(first, end, selected.size, columns)
  ui.panel(title, width: :fill, height: :fill, () => {
    if has_header {
      draw_rows(summary_rows)
      ui.separator()
    }

    next = ui.list("suggestions", found.lines.size, app.suggestion_row, at => {
      if at == app.suggestion_row {
        draw_rows(selected[first..end])
      } else {
        draw_rows(suggestion(app.job, found.lines[at], list_columns))
      }
    })

    if next != app.suggestion_row { app.select_suggestion(next) }
  })
}

// Returns the first row to show of a text that has `height` rows, when there's room for fewer.
fn scroll_by_keys(edit scroll: Size, height: Size, room: Size) -> Size {
  if height <= room { return 0 }
  last = height - room
  if ui.is_pressed(:right, help: "read on") { scroll = min(scroll + room, last) }
  if ui.is_pressed(:left, help: "read back") { scroll = max(min(scroll, last) - room, 0) }
  min(scroll, last)
}

// This names the keys too, since a small screen cuts off the list of them.
fn suggestions_title(first: Size, end: Size, height: Size, columns: Size) -> Text {
  if end - first == height { return "Suggestions" }
  position = "←→ … rows {first + 1}–{end} of {height}"
  full = "Suggestions {position}"
  if full.char_count() + 2 <= columns { full } else { position }
}

fn summary(job: Commission, found: Suggestions) -> Text {
  count = found.lines.count(line => line.verdict() is :exact)
  var text = if count == 0 {
    "No choice of your words makes the year. The nearest are below."
  } else if found.has_more and job.adjustments.entered.size > 0 {
    "More than {count} lines make the year. Here are the first {count}."
  } else if found.has_more {
    "More than {count} lines make the year. Here are {count} that change least."
  } else {
    "{count.with_noun("line makes", "lines make")} the year."
  }

  (words, rows) = (found.left_out.words, found.left_out.adjustments)
  var left_out = List<Text>()
  if words > 0 { left_out.push(words.with_noun("word", "words")) }
  if rows > 0 { left_out.push(rows.with_noun("adjustment", "adjustments")) }
  if left_out.size > 0 {
    text.add(" Left out: {left_out.join(" and ")} with an unknown letter.")
  }

  text
}

fn suggestion(job: Commission, line: Commission, columns: Size) -> List<TextRow> {
  changed = List.filled_by(line.places.size, at => line.places[at].chosen != job.places[at].chosen)
  is_other_row = line.adjustments.row_in_use != job.adjustments.row_in_use
  changes =
    (changed + [is_other_row]).count(is_changed => is_changed).with_noun("change", "changes")

  // The details are indented, unless that would part a total from its adjustment.
  label = "  {changes}  "
  is_indented = "{label}Total {phrases.total(line)}".size <= columns

  var rows = tui.wrap(marked_words(line, changed), columns)
  if job.adjustments.entered.size > 0 {
    indent = if is_indented { "  " } else { "" }
    rows += wrapped(phrases.adjustment(line), marked(is_other_row), columns, indent)
  }

  if not is_indented { rows += wrapped(changes, muted, columns) }
  lead: Str = if is_indented { label } else { "" }
  total = total_and_verdict(line, columns - lead.size)
  rows + wrapped(total, verdict_style(line), columns, lead)
}

// The first row begins with `lead`, and the others are indented as far.
fn wrapped(text: Str, style: Style, columns: Size, lead: Str = "") -> List<TextRow> {
  var rows = tui.wrap([tui.Run { text, style }], columns - lead.size)
  for at, edit row in rows {
    row.insert(0, tui.Run {
      text: if at == 0 { lead } else { " ".repeat(lead.size) },
      style: muted,
    })
  }

  rows
}

fn draw_rows(rows: [TextRow]) {
  ui.canvas(height: :fixed(rows.size), (edit frame) => {
    for at, row in rows { frame.put_row(0, at, row) }
  })
}

fn marked(is_changed: Bool) -> Style { Style { bold: is_changed, underline: is_changed } }

fn marked_words(line: Commission, changed: [Bool]) -> List<tui.Run> {
  var runs = List<tui.Run>()
  for at, place in line.places {
    if at > 0 { runs.push(tui.Run { text: " " }) }
    runs.push(tui.Run { text: phrases.distinct_title(place), style: marked(changed[at]) })
  }

  runs
}
