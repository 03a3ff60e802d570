// What the screen shows, and what each key does.
part layout, worksheet_view, values_view, adjustments_view, suggestions_view, form_view

import extra/term_ui as ui
import extra/tui { Style }
import ./adjustments { Adjustment }
import ./app { App }
import ./commission { Commission }
import ./form { Form, Purpose }
import ./letters
import ./phrases
import ./suggestions { Suggestions }
import ./wording { Spot }

const muted = Style { dim: true }
const strong = Style { bold: true }
const alarming = Style { color: :red, bold: true }

// This runs again after every key, so the state changes only inside a handler.
pub fn show(edit app: App) {
  // A notice lasts until the next key, which then goes on to do its usual job.
  ui.intercept_keys(_ => {
    app.notice.clear()
    false
  })

  draw_screen(edit app)
  app.record_version()
}

fn page_panel(edit app: App, columns: Size) {
  match copy app.page {
    :worksheet => worksheet(edit app)
    :values => value_table(edit app)
    :adjustments => adjustment_list(edit app)
    :suggestions(found) => suggestion_list(edit app, found, columns)
  }
}

// Handles the keys that the pages share, and lists them after the page's own.
fn common_keys(edit app: App) {
  if app.page is not :suggestions(_) and is_typed('u', "undo") { app.undo() }
  if is_typed('q', "quit") { ui.quit() }
  ui.key_help()
}

fn is_typed(key: Char, help: Str) -> Bool { ui.is_pressed(:char(key), help: help) }

fn heading(job: Commission) {
  ui.row(gap: 2, padding: (1, 0), () => {
    ui.label("Chronogram worksheet", style: strong)
    ui.label(if job.client.is_empty() { "" } else { "for {job.client}" }, width: :fill)
    ui.label("Year {phrases.number(job.year)}", style: strong)
  })
}

// If "Not exact" wrapped, a form could cover its start and leave "exact" showing. So it has a
// no-break space, and it starts a row of its own if it's wider than one.
fn total_and_verdict(job: Commission, columns: Size) -> Text {
  verdict = phrases.verdict(job).replace("Not exact", "Not\u{a0}exact")
  gap = if columns < "Not exact:".size { "\n" } else { "   " }
  "Total {phrases.total(job)}{gap}{verdict}"
}

fn verdict_style(job: Commission) -> Style {
  match job.verdict() {
    :exact => Style { color: :green, bold: true }
    :short(_) | :over(_) => Style { color: :yellow, bold: true }
    :unknown_letters => alarming
    :no_words | :no_year => strong
  }
}
