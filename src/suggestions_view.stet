// The page that lists what a search found. Here a row is always a row of the screen.
part of view

// This page wraps its own text, so that it can show some rows of a suggestion that's too tall.
type TextRow = List<tui.Run>

// The summary and the selected suggestion, wrapped to fit the panel.
data PanelText {
  // The summary. If that would leave no room, this is empty, and `selected` begins with it instead.
  header: List<TextRow>,
  selected: List<TextRow>,
  columns: Size,
  // How many rows there are below the header.
  room: Size,
}

// The rows `first..end` are showing, of a text that has `height` rows.
data VisibleRows { first: Size, end: Size, height: Size }

fn suggestion_list(edit app: App, found: Suggestions, columns: Size) {
  if ui.is_pressed(:enter, help: "use this line") {
    app.accept(found.lines[app.selected_suggestion])
  }

  if ui.is_pressed(:escape, help: "back") { app.page = :worksheet }

  // The panel's title depends on its height, so that's measured beside it.
  ui.row(height: :fill, () => {
    var rows: Size = 0
    ui.with_size(width: :fixed(0), (_, height) => rows = height)
    suggestion_panel(edit app, found, inside(columns, panel_border), inside(rows, panel_border))
  })
}

// `columns` and `rows` are those inside the border.
fn suggestion_panel(edit app: App, found: Suggestions, columns: Size, rows: Size) {
  text = fit_to_panel(app, found, columns, rows)
  visible = scroll_by_keys(edit app.suggestion_scroll, text.selected.size, text.room)
  ui.panel(suggestions_title(visible, columns), width: :fill, height: :fill, () => {
    next = draw_suggestions(app, found, text, visible)
    if next != app.selected_suggestion { app.select_suggestion(next) }
  })
}

fn fit_to_panel(app: App, found: Suggestions, panel_columns: Size, rows: Size) -> PanelText {
  columns = max(panel_columns - 1, 1)  // The last is for the scroll bar.
  header = wrapped(summary(app.job, found), Style {}, columns)
  selected = suggestion(app.job, found.lines[app.selected_suggestion], columns)
  room = rows - header.size - 1  // A separator follows the header.
  if room > 0 {
    PanelText { header, selected, columns, room }
  } else {
    PanelText { header: [], selected: header + selected, columns, room: rows }
  }
}

// Right and Left move through a text that has `height` rows, when there's room for fewer.
fn scroll_by_keys(edit scroll: Size, height: Size, room: Size) -> VisibleRows {
  if height <= room { return VisibleRows { first: 0, end: height, height } }
  last = height - room
  if ui.is_pressed(:right, help: "read on") { scroll = min(scroll + room, last) }
  if ui.is_pressed(:left, help: "read back") { scroll = max(min(scroll, last) - room, 0) }
  first = min(scroll, last)
  VisibleRows { first, end: first + room, height }
}

// This names the keys too, since a small screen cuts off the list of them.
fn suggestions_title(visible: VisibleRows, columns: Size) -> Text {
  VisibleRows { first, end, height } = visible
  if end - first == height { return "Suggestions" }
  position = "←→ … rows {first + 1}–{end} of {height}"
  full = "Suggestions {position}"
  if full.char_count() + 2 <= columns { full } else { position }
}

// Returns which suggestion is selected, after any key or click.
fn draw_suggestions(app: App, found: Suggestions, text: PanelText, visible: VisibleRows) -> Size {
  if not text.header.is_empty() {
    draw_rows(text.header)
    ui.separator()
  }

  ui.list("suggestions", found.lines.size, app.selected_suggestion, at => {
    if at == app.selected_suggestion {
      draw_rows(text.selected[visible.first..visible.end])
    } else {
      draw_rows(suggestion(app.job, found.lines[at], text.columns))
    }
  })
}

fn summary(job: Commission, found: Suggestions) -> Text {
  count = found.lines.count(line => line.verdict() is :exact)
  var text = if count == 0 {
    "No choice of your words makes the year. The nearest are below."
  } else if found.has_more and job.adjustments.entered.size > 0 {
    "More than {count} lines make the year. Here are the first {count}."
  } else if found.has_more {
    "More than {count} lines make the year. Here are {count} that change least."
  } else {
    "{count.with_noun("line makes", "lines make")} the year."
  }

  left_out = found.left_out
  var counts = List<Text>()
  if left_out.words > 0 { counts.push(left_out.words.with_noun("word", "words")) }
  if left_out.adjustments > 0 {
    counts.push(left_out.adjustments.with_noun("adjustment", "adjustments"))
  }

  if counts.size > 0 {
    text.add(" Left out: {counts.join(" and ")} with an unknown letter.")
  }

  text
}

fn suggestion(job: Commission, line: Commission, columns: Size) -> List<TextRow> {
  changed = List.filled_by(line.places.size, at => line.places[at].chosen != job.places[at].chosen)
  has_other_adjustment = line.adjustments.row_in_use != job.adjustments.row_in_use
  changes = (changed + [has_other_adjustment])
    .count(is_changed => is_changed)
    .with_noun("change", "changes")

  // The details are indented, unless that would part a total from its adjustment.
  label = "  {changes}  "
  is_indented = "{label}Total {phrases.total(line)}".size <= columns

  var rows = tui.wrap(marked_words(line, changed), columns)
  if job.adjustments.entered.size > 0 {
    indent = if is_indented { "  " } else { "" }
    rows += wrapped(phrases.adjustment(line), marked(has_other_adjustment), columns, indent)
  }

  if not is_indented { rows += wrapped(changes, muted, columns) }
  lead: Str = if is_indented { label } else { "" }
  total = total_and_verdict(line, columns - lead.size)
  rows + wrapped(total, verdict_style(line), columns, lead)
}

// The first row begins with `lead`, and the others are indented as far.
fn wrapped(text: Str, style: Style, columns: Size, lead: Str = "") -> List<TextRow> {
  var rows = tui.wrap([tui.Run { text, style }], columns - lead.size)
  for at, edit row in rows {
    row.insert(0, tui.Run {
      text: if at == 0 { lead } else { " ".repeat(lead.size) },
      style: muted,
    })
  }

  rows
}

fn draw_rows(rows: [TextRow]) {
  ui.canvas(height: :fixed(rows.size), (edit frame) => {
    for at, row in rows { frame.put_row(0, at, row) }
  })
}

fn marked(is_changed: Bool) -> Style { Style { bold: is_changed, underline: is_changed } }

fn marked_words(line: Commission, changed: [Bool]) -> List<tui.Run> {
  var runs = List<tui.Run>()
  for at, place in line.places {
    if at > 0 { runs.push(tui.Run { text: " " }) }
    runs.push(tui.Run { text: phrases.distinct_title(place), style: marked(changed[at]) })
  }

  runs
}
