// What the screen shows, and what each key does.
part worksheet_view, values_view, adjustments_view, suggestions_view, form_view

import extra/term_ui as ui
import extra/tui { Style }
import ./adjustments { Adjustment }
import ./app { App }
import ./commission { Commission }
import ./form { Form, Purpose }
import ./letters
import ./phrases
import ./suggestions { Suggestions }
import ./wording { Spot }

const muted = Style { dim: true }
const strong = Style { bold: true }
const alarming = Style { color: :red, bold: true }

// This runs again after every key, so the state changes only inside a handler.
pub fn show(edit app: App) {
  // A notice lasts until the next key, which then goes on to do its usual job.
  ui.intercept_keys(_ => {
    app.notice.clear()
    false
  })

  var kept_rows: Size = 0
  ui.with_size((columns, rows) => {
    kept_rows = failed_save_rows(app, columns, rows)
    ui.column(height: :fixed(rows - kept_rows), () => page(edit app, columns))
  })

  form_dialog(edit app)

  // This has the bottom rows to itself, and is drawn last so that not even a form covers it.
  if kept_rows > 0 and app.save_failure is some(failure) {
    ui.overlay(:bottom_left, width: :fill, height: :fixed(kept_rows), () => {
      ui.text(failure, style: alarming)
    })
  }

  app.record_version()
}

// The heading, and a panel with one row inside it.
const min_rows_above_standing = 4

// "Not saved" always gets a row, but the rest of its reason gives way to the sheet's warning.
fn failed_save_rows(app: App, columns: Size, rows: Size) -> Size {
  failure = app.save_failure else return 0
  if rows == 0 { return 0 }
  messages = sheet_warning_rows(app, columns) + rows_of(app.notice, columns)
  others = min_rows_above_standing + standing_rows(app.job, columns) + messages
  (rows - others).clamp(1, rows_of(failure, columns))
}

fn page(edit app: App, columns: Size) {
  heading(app.job)
  match copy app.page {
    :worksheet => worksheet(edit app)
    :values => value_table(edit app)
    :adjustments => adjustment_list(edit app)
    :suggestions(found) => suggestion_list(edit app, found, columns)
  }

  if app.has_outdated_sheet {
    standing(app.job, height: :fixed(standing_rows(app.job, columns)))
    sheet_warning(app, columns)
  } else {
    standing(app.job)
    ui.separator()
  }

  if app.page is not :suggestions(_) and is_typed('u', "undo") { app.undo() }
  if is_typed('q', "quit") { ui.quit() }
  if not app.notice.is_empty() {
    ui.text(app.notice, style: Style { color: :cyan, bold: true })
  }

  ui.key_help()
}

fn is_typed(key: Char, help: Str) -> Bool { ui.is_pressed(:char(key), help: help) }

fn heading(job: Commission) {
  ui.row(gap: 2, padding: (1, 0), () => {
    ui.label("Chronogram worksheet", style: strong)
    ui.label(if job.client.is_empty() { "" } else { "for {job.client}" }, width: :fill)
    ui.label("Year {phrases.number(job.year)}", style: strong)
  })
}

const max_line_rows = 2

// The line, its total and its verdict, which every page shows.
fn standing(job: Commission, height: ui.Length = :auto) {
  ui.column(height: height, padding: (1, 0), () => {
    ui.column(height: :at_most(max_line_rows), () => {
      ui.text(phrases.line(job), style: Style { italic: true })
    })

    ui.label(phrases.adjustment(job), style: if job.amount() is none { muted } else { Style {} })
    total_and_verdict(job)
  })
}

// The height of `standing` when none of it is cut off. A small screen is shared among everything on
// it, so it takes a fixed height to make the warning give way.
fn standing_rows(job: Commission, screen_width: Size) -> Size {
  columns = max(screen_width - 2, 1)
  line_rows = min(rows_of(phrases.line(job), columns), max_line_rows)
  line_rows + 1 + rows_of(total_and_verdict_text(job, columns), columns)
}

// An empty text takes a row too.
fn rows_of(text: Str, columns: Size) -> Size { max(tui.wrap([tui.Run { text }], columns).size, 1) }

const outdated_sheet = "The proof sheet is out of date."

// While a form is open this has just the separator's row, since a second one would push the total
// up behind the form.
fn sheet_warning_rows(app: App, columns: Size) -> Size {
  if app.form is none { rows_of(outdated_sheet, columns) } else { 1 }
}

fn sheet_warning(app: App, columns: Size) {
  ui.column(height: :fixed(sheet_warning_rows(app, columns)), () => {
    ui.styled_text([tui.Run { text: outdated_sheet, style: alarming }], wraps: app.form is none)
  })
}

fn total_and_verdict(job: Commission) {
  ui.with_size(height: :fit, (columns, _) => {
    ui.text(total_and_verdict_text(job, columns), style: verdict_style(job))
  })
}

// If "Not exact" wrapped, a form could cover its start and leave "exact" showing. So it has a
// no-break space, and it starts a row of its own if it's wider than one.
fn total_and_verdict_text(job: Commission, columns: Size) -> Text {
  verdict = phrases.verdict(job).replace("Not exact", "Not\u{a0}exact")
  gap = if columns < "Not exact:".size { "\n" } else { "   " }
  "Total {phrases.total(job)}{gap}{verdict}"
}

fn verdict_style(job: Commission) -> Style {
  match job.verdict() {
    :exact => Style { color: :green, bold: true }
    :short(_) | :over(_) => Style { color: :yellow, bold: true }
    :unknown_letters => alarming
    :no_words | :no_year => strong
  }
}
