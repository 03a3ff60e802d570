// What the screen shows, and what each key does.
import extra/term_ui as ui
import ./app { App }

const letter_columns = [
  ui.TableColumn { title: "Letter", width: :fixed(20) },
  ui.TableColumn { title: "Value", width: :fixed(5), align: :right },
]

// This runs again after every key, so the state changes only inside a handler.
pub fn show(edit app: App) {
  ui.panel("Your value table", height: :fill, () => {
    entries = app.values.entry_list()
    app.letter_row = ui.table_list(
      "letters",
      letter_columns,
      entries.size,
      app.letter_row,
      (row, column) => {
        entry = entries[row]
        if column == 0 { ui.label(entry.key) } else { ui.label("{entry.value}", align: :right) }
      },
    )
  })

  if ui.is_pressed(:char('q'), help: "quit") { ui.quit() }
  ui.key_help()
}
