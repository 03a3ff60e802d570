// What holds on every page, whichever keys are pressed. Each page has its own tests beside it.
import ./adjustments { Adjustments, Number }
import ./commission { Word }
import ./desk { Desk, expected_suggestion, expected_total, squeezed }
import ./keys { down, escape, up }
import ./model
import ./samples { commission_of, stating }

test "u undoes one change at a time" {
  job = commission_of(5, ["elif / cim", "be"])
  var desk = Desk(job)
  desk.press("f\r{down}xlvx")
  expect desk.line() == "elif be" and desk.shows("no value for elif")
  desk.press("uuu")
  expect desk.line() == "cim be" and desk.shows("Total 5 Exact")
  desk.press("uu")
  expect desk.app.job == job and desk.shows("There's nothing to undo.")
}

// Typing these into whatever is on the screen reaches every page and every form. Spaces separate
// the keys. The longer runs finish a form or a search, which single keys seldom do.
const any_keys: List<Text> = [
  "n",
  "i",
  "a",
  "e",
  "l",
  "x",
  "f",
  "y",
  "+",
  "v",
  "u",
  "\r",
  "\r \r",
  "\t",
  down,
  up,
  escape,
  "b e",
  "3",
  "n b e \r \r",
  "i z e \r \r",
  "a h e \r \r",
  "e , b e \r \r",
  "+ - 2 \r \r",
  "{down} \r",
  "{down} {down} {down}",
  "{escape} f {down}",
  "{escape} f \r",
  "{escape} t",
  "{escape} t l",
  "{escape} t {down} \r",
  "{escape} t n + b e \r \r",
  "{escape} t n - 1 \r \r",
  "{escape} t n - z \r \r",
]

fn locked_in(job: Commission) -> List<Word> {
  job.places.filter(place => place.is_locked).map(place => place.words[place.chosen])
}

fn spot_of_row(job: Commission, row: Size) -> Spot? {
  var word = row
  for at, place in job.places {
    if word < place.words.size { return Spot { place: at, word } }
    word -= place.words.size
  }

  none
}

// What a key should make of the commission, on the worksheet with this word selected.
fn after_word_key(before: Commission, spot: Spot, key: Str) -> Commission {
  var job = copy before
  edit place = job.places[spot.place]
  is_chosen = place.chosen == spot.word
  match key {
    "l" => place.is_locked = not place.is_locked
    "\r" if not place.is_locked => place.chosen = spot.word
    "x" if place.is_locked and is_chosen => {}
    "x" if place.words.size == 1 => job.places.remove(spot.place)
    "x" => {
      if is_chosen { place.chosen = 0 } else if place.chosen > spot.word { place.chosen -= 1 }
      place.words.remove(spot.word)
    }
    else => {}
  }

  job
}

fn form_for_word_key(job: Commission, spot: Spot, key: Str) -> Purpose? {
  place = job.places[spot.place]
  match key {
    "n" => :new_place(spot.place + 1)
    "i" => :new_place(spot.place)
    "a" => :alternative(spot.place)
    "e" if not place.is_locked or place.chosen != spot.word => :word(spot)
    "y" => :year_and_client
    "+" => form_for_plus(job.adjustments)
    else => none
  }
}

fn form_for_plus(list: Adjustments) -> Purpose? {
  if list.is_locked { return none }
  if list.row_in_use == 0 { :new_adjustment(is_used: true) } else { :adjustment(list.row_in_use) }
}

fn may_edit(list: Adjustments, row: Size) -> Bool {
  row > 0 and (not list.is_locked or row != list.row_in_use)
}

// What a key should make of the list, on its page with this row selected.
fn after_list_key(before: Adjustments, row: Size, key: Str) -> Adjustments {
  var list = copy before
  match key {
    "l" => list.is_locked = not list.is_locked
    "\r" if not list.is_locked => list.row_in_use = row
    "x" if may_edit(list, row) => {
      if list.row_in_use == row { list.row_in_use = 0 }
      if list.row_in_use > row { list.row_in_use -= 1 }
      list.entered.remove(row - 1)
    }
    else => {}
  }

  list
}

fn form_for_list_key(list: Adjustments, row: Size, key: Str) -> Purpose? {
  match key {
    "n" => :new_adjustment(is_used: false)
    "e" if may_edit(list, row) => :adjustment(row)
    "+" => form_for_plus(list)
    else => none
  }
}

// Takes back the one thing that a form was for, which should leave the commission as it was.
fn without_edit(after: Commission, purpose: Purpose, before: Commission) -> Commission {
  var job = copy after
  match purpose {
    :new_place(at) => job.places.remove(at)
    :alternative(at) => _ = job.places[at].words.pop()
    :word(spot) =>
      job.places[spot.place].words[spot.word] = before.places[spot.place].words[spot.word]
    :year_and_client => (job.year, job.client) = (before.year, before.client)
    :new_adjustment(_) | :adjustment(_) => job.adjustments = before.adjustments
    :new_letter | :letter(_) => job.values = before.values
  }

  job
}

// Checks any key but undo.
fn check_change(before: App, key: Str, after: App) {
  if key != "l" { expect locked_in(after.job) == locked_in(before.job) }
  if before.job.adjustments.is_locked {
    expect after.job.adjustments.in_use() == before.job.adjustments.in_use()
    expect after.job.adjustments.is_locked or key == "l"
  }

  if before.form is some(open) {
    is_submitted = key == "\r" and after.form is none
    rest = if is_submitted { without_edit(after.job, open.purpose, before.job) } else { after.job }
    expect rest == before.job
  } else if before.page is :worksheet and spot_of_row(before.job, before.word_row) is some(spot) {
    expect after.job == after_word_key(before.job, spot, key)
    expect after.form?.purpose == form_for_word_key(before.job, spot, key)
  } else if before.page is :adjustments {
    list = before.job.adjustments
    expect after.job
      == Commission { ..before.job, adjustments: after_list_key(list, before.adjustment_row, key) }
    expect after.form?.purpose == form_for_list_key(list, before.adjustment_row, key)
  } else if before.page is :suggestions(found) and key == "\r" {
    expect after.job == found.lines[before.selected_suggestion]
    expect model.approved_lines(before.job).has(after.job)
  } else if before.page is :values and key == "x" {
    expect after.job == Commission { ..before.job, values: after.job.values }
  } else {
    expect after.job == before.job
  }
}

fn Desk.check_suggestions(edit self, found: Suggestions) {
  job = copy @app.job
  count = model.approved_lines(job).count(line => model.is_exact(line))
  expect @shows("Exact") == (count > 0)
  expect @shows(match count {
    0 => "│No choice of your words makes the year."
    1 => "│1 line makes the year."
    2..=100 => "│{count} lines make the year."
    else => "│More than 100 lines make the year."
  })

  expect @selected() == expected_suggestion(job, found.lines[@app.selected_suggestion])
}

fn Desk.check_screen(edit self) {
  job = copy @app.job
  if copy @app.page is :suggestions(found) {
    @check_suggestions(found)
  } else if not model.is_exact(job) {
    expect not @shows("Exact")
  }

  // A form may cover these.
  if @app.form is none {
    expect squeezed(@render().text()).contains("{expected_total(job)} ─")
    expect @shows(model.shown_adjustment(job))

    // A suggestion may state another adjustment, so on that page only what's below the panel
    // counts.
    shown = @render().text()
    own: Str = if @app.page is :suggestions(_) { shown.cut_text("╯").1 else shown } else { shown }
    expect own.contains("Stated") == (model.stated(job) is not none)
  }
}

type SmallAmount = Number where -3 <= it <= 3

test "whatever is typed, the screen is honest, other words stay, and undo leads back" (
  choices: List<u8>,
  stated: SmallAmount?,
) {
  var job = commission_of(6, ["elif / cim / hemze", "!be / dal", "elif / cim"])
  if stated is some(amount) { job = stating(job, :number(amount)) }
  var desk = Desk(job), history = List<Commission>()
  for choice in choices.first_items(40) {
    for key in any_keys[choice % any_keys.size].split(' ') {
      before = copy desk.app
      desk.press(key)
      if key == "u" and before.form is none and before.page is not :suggestions(_) {
        expect desk.app.job == (history.pop() else job)
      } else {
        check_change(before, key, desk.app)
        if desk.app.job != before.job { history.push(before.job) }
      }
    }

    desk.check_screen()
  }

  desk.press(escape)
  desk.press(escape)
  desk.press("u".repeat(history.size))
  expect desk.app.job == job
}

test "a suggestion states its own adjustment while the commission uses none" {
  var desk = Desk(commission_of(6, ["elif / cim / hemze", "!be / dal", "elif / cim"]))
  desk.press("tn+be\r\r{escape}")
  desk.press("f{down}")
  expect desk.shows("Stated addition of 2 (be)")
  desk.check_screen()
}
