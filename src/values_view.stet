// The page that lists and edits the value table.
part of view

const letter_columns = [
  ui.TableColumn { title: "Letter", width: :fixed(20) },
  ui.TableColumn { title: "Value", width: :fixed(5), align: :right },
]

fn value_table(edit app: App) {
  ui.panel("Your value table", height: :fill, () => {
    entries = app.job.values.entry_list()
    app.letter_row = ui.table_list(
      "letters",
      letter_columns,
      entries.size,
      app.letter_row,
      (row, column) => {
        entry = entries[row]
        if column == 0 { ui.label(entry.key) } else { ui.label("{entry.value}", align: :right) }
      },
    )
  })

  if is_typed('n', "new letter") { app.open_form(:new_letter) }
  if app.job.values.keys().get(app.letter_row) is some(name) {
    if is_typed('e', "edit") or ui.is_pressed(:enter) { app.open_form(:letter(name)) }
    if is_typed('x', "remove") { app.remove_letter(name) }
  }

  if ui.is_pressed(:escape, help: "back") { app.page = :worksheet }
}
