// Runs the view with no terminal, for the tests of the screen.
import unicode
import extra/term_ui as ui
import extra/tui
import ./app { App }
import ./commission { Commission }
import ./model
import ./phrases
import ./view

pub data Desk { app: App, session: ui.Session }

pub fn Desk.new(job: Commission) -> Desk {
  Desk { app: App(job), session: ui.Session.new((80, 24)) }
}

pub fn Desk.render(edit self) -> tui.Frame {
  @session.render((edit provider) => with ui.View = edit provider { view.show(edit @app) })
}

pub fn Desk.press(edit self, keys: Str) {
  @session.send_keys(keys)
  _ = @render()
}

pub fn squeezed(text: Str) -> Text { unicode.words(text).map(word => Text(word)).join(" ") }

// Whether a row of the screen has this text, however its words are spaced.
pub fn Desk.shows(edit self, text: Str) -> Bool {
  @render().text().lines().any(line => squeezed(line).contains(text))
}

pub fn Desk.selected(edit self) -> Text { squeezed(ui.highlighted_text(@render())) }

// Resizes the screen, types the keys and returns what's shown below the heading.
pub fn Desk.shown_at(edit self, columns: Int, rows: Int, keys: Str) -> Text {
  @session.resize((columns, rows))
  @press(keys)
  squeezed(@render().text().cut('\n').1 else "")
}

pub fn Desk.line(self) -> Text { phrases.line(@app.job) }

pub fn expected_total(job: Commission) -> Text {
  "Total {model.shown_total(job)} {model.shown_verdict(job)}"
}

// All that the screen should say of this line when it's suggested for the commission.
pub fn expected_suggestion(job: Commission, line: Commission) -> Text {
  changes = model.changes(job, line).with_noun("change", "changes")
  stated = if job.adjustments.entered.is_empty() { "" } else { model.shown_adjustment(line) }
  squeezed("{phrases.line(line)} {stated} {changes} {expected_total(line)}")
}
