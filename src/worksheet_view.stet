// The main page: each place of the line, with its alternatives and the running total.
part of view

const word_columns = [
  ui.TableColumn { title: "Place", width: :fixed(9) },
  ui.TableColumn { title: "Word", width: :percent(22) },
  ui.TableColumn { title: "Letters" },
  ui.TableColumn { title: "Value", width: :fit, align: :right },
  ui.TableColumn { title: "Running", width: :fit, align: :right },
]

const introduction = """
  Press y to enter the year.
  Press n to enter each word of the line, as named letters.
  Press a to add another word that you would accept in its place.
  Press f to find the choices that make the year.
  Press p to save a proof sheet for the client.
  """

fn worksheet(edit app: App) {
  ui.panel("Wording", height: :fill, () => {
    if app.job.places.is_empty() {
      ui.column(padding: (2, 1), () => ui.text(introduction))
    } else {
      word_list(edit app)
    }
  })

  selected = app.selected_spot()
  if is_typed('n', "new word") {
    app.open_form(:new_place(if selected is some(spot) { spot.place + 1 } else { 0 }))
  }

  if selected is some(spot) { word_keys(edit app, spot) }
  if is_typed('f', "find") { app.find_suggestions() }
  if is_typed('y', "year, client") { app.open_form(:year_and_client) }
  if is_typed('+', "adjustment") { app.state_adjustment() }
  if is_typed('t', "adjustment list") { app.page = :adjustments }
  if is_typed('p', "proof sheet") { app.wants_sheet = true }
  if is_typed('v', "values") { app.page = :values }
}

fn word_keys(edit app: App, spot: Spot) {
  if is_typed('i', "insert before") { app.open_form(:new_place(spot.place)) }
  if is_typed('a', "alternative") { app.open_form(:alternative(spot.place)) }
  if is_typed('e', "edit") { app.edit_word(spot) }
  if ui.is_pressed(:enter, help: "use") { app.choose_word(spot) }
  if is_typed('l', "lock") { app.toggle_lock(spot.place) }
  if is_typed('x', "remove") { app.remove_word(spot) }
}

fn word_list(edit app: App) {
  spots = wording.spots(app.job.places)
  totals = app.job.running_totals()
  app.word_row = ui.table_list("words", word_columns, spots.size, app.word_row, (row, column) => {
    word_cell(app.job, totals, spots[row], column)
  })
}

fn word_cell(job: Commission, totals: [Int], spot: Spot, column: Size) {
  place = job.places[spot.place]
  word = place.words[spot.word]
  is_chosen = spot.word == place.chosen
  value = letters.sum_of(job.values, word.letters)
  style = Style { color: if value is none { :red } else { :usual }, dim: not is_chosen }
  match column {
    0 => if spot.word == 0 {
      ui.label("{spot.place + 1}{if place.is_locked { " locked" } else { "" }}")
    }
    1 => ui.text("{if is_chosen { "●" } else { "○" }} {word.title()}", style: style)
    2 => ui.text(phrases.spelling(job.values, word.letters), style: style)
    3 => ui.label(phrases.number(value), style: style, align: :right)
    else => if is_chosen {
      ui.label(phrases.number(totals.get(spot.place)), style: strong, align: :right)
    }
  }
}
