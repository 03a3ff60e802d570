// The page that lists and edits the adjustments.
part of view

fn adjustment_list(edit app: App) {
  ui.panel("Your adjustments", height: :fill, () => {
    app.adjustment_row = ui.list(
      "adjustments",
      app.job.adjustments.row_count(),
      app.adjustment_row,
      row => { adjustment_item(app.job, row) },
    )
  })

  selected = app.adjustment_row
  if is_typed('n', "new adjustment") { app.open_form(:new_adjustment(is_used: false)) }
  if is_typed('e', "edit") { app.edit_adjustment(selected) }
  if ui.is_pressed(:enter, help: "use") { app.use_adjustment(selected) }
  if is_typed('l', "lock") { app.toggle_adjustment_lock() }
  if is_typed('x', "remove") { app.remove_adjustment(selected) }
  if is_typed('+', "edit the one in use") { app.state_adjustment() }
  if ui.is_pressed(:escape, help: "back") { app.page = :worksheet }
}

fn adjustment_item(job: Commission, row: Size) {
  is_in_use = row == job.adjustments.row_in_use
  listed = job.adjustments.at_row(row)
  is_unknown = adjustments.effect_of(job.values, listed?.amount) is none
  style = Style { color: if is_unknown { :red } else { :usual }, dim: not is_in_use }
  ui.row(gap: 1, () => {
    ui.label(if is_in_use { "●" } else { "○" }, style: style, width: :fixed(1))
    if listed is some(Adjustment { amount, reason }) {
      worth = phrases.number(amount.magnitude(job.values))
      ui.text("{amount.sign().symbol}{worth}", style: style, width: :fixed(7))
      ui.row(gap: 3, () => {
        ui.text(phrases.spelling(job.values, amount.names()), style: style, width: :fill)
        ui.text(reason, style: style, width: :fill)
      })
    } else {
      ui.text(phrases.no_adjustment, style: style, width: :fill)
    }

    ui.label(if is_in_use and job.adjustments.is_locked { "locked" } else { "" }, width: :fixed(6))
  })
}
