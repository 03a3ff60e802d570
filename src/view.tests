import ./adjustments { Adjustment, Adjustments, Number }
import ./commission { Word }
import ./desk { Desk, expected_suggestion, expected_total, squeezed }
import ./keys { backspace, down, escape, home, up }
import ./model
import ./samples { commission_of, conquest, stating, two_cities, with_three_adjustments }

test "the worksheet shows each letter's value and the running total" {
  var desk = Desk(commission_of(857, [
    "!beldetün: be lam dal te",
    "tayyibetün: tı ye be te / hoş: hı vav şın",
  ]))
  expect desk.shows("1 locked ● beldetün be 2 + lam 30 + dal 4 + te 400 436 436")
  expect desk.shows("2 ● tayyibetün tı 9 + ye 10 + be 2 + te 400 421 857")
  expect desk.shows("○ hoş hı 600 + vav 6 + şın 300 906 │")
  expect desk.shows("Total 857 Exact")
}

test "there's no running total from an unknown letter on" {
  var desk = Desk(commission_of(5, ["be", "hemze", "cim"]))
  expect desk.shows("be 2 2 2") and desk.shows("hemze ? ? ?") and desk.shows("cim 3 3 ?")
  expect desk.shows("Total ? No total, since the table has no value for hemze")
}

test "v shows the value table, and Escape goes back" {
  var desk = Desk(conquest())
  desk.press("v{down}")
  expect desk.selected() == "be 2"
  desk.press(escape)
  expect desk.shows("Wording")
}

test "words are typed as named letters, after or before the selected one" {
  var desk = Desk(commission_of(857, []))
  expect desk.shows("Press n")
  desk.press("ntı ye be te\rtayyibetün\r")
  desk.press("ibe lam dal te\r beldetün \r")
  expect desk.app.job == conquest() and desk.selected().starts_with("1 ● beldetün")
  desk.press("nvav\r\r")
  expect desk.line() == "beldetün vav tayyibetün" and desk.shows("Not exact: 6 over")
}

test "an alternative is selected when it's added, but doesn't change the line" {
  var desk = Desk(conquest())
  desk.press("aşın he re\rşehr\r")
  expect desk.selected().starts_with("○ şehr") and desk.shows("Total 857 Exact")
}

test "e edits the selected word" {
  var desk = Desk(conquest())
  desk.press("e{backspace.repeat(2)}he\r{backspace.repeat(3)}\r")
  expect desk.shows("● belde be 2 + lam 30 + dal 4 + he 5 41 41")
}

test "Enter uses an alternative, unless the place is locked" {
  var desk = Desk(commission_of(3, ["be / cim"]))
  desk.press("l{down}\r")
  expect desk.shows("Place 1 is locked.") and desk.line() == "be"
  desk.press("l\r")
  expect desk.shows("Total 3 Exact") and not desk.shows("locked")
}

test "a locked word can't be edited or removed" {
  job = commission_of(3, ["!be"])
  var desk = Desk(job)
  desk.press(each("e", "x"))
  expect desk.shows("Place 1 is locked.") and desk.app.job == job and desk.app.form is none
}

test "x removes words until none is left" {
  var desk = Desk(conquest())
  desk.press("{down}x")
  expect desk.line() == "beldetün"
  desk.press("xx")
  expect desk.shows("No words yet")
  desk.press("ncim\r\r")
  expect desk.line() == "cim"
}

test "an adjustment is shown until it's taken away" {
  var desk = Desk(Commission { ..conquest(), year: 860 })
  desk.press("+3\rüçler geldi\r")
  expect desk.shows("Stated addition of 3: üçler geldi")
  expect desk.shows("Total 857 + 3 = 860 Exact, with a stated addition of 3")
  desk.press("+{backspace.repeat(2)}\r\r")
  expect desk.shows("No addition or subtraction") and desk.shows("Total 857 Not exact: 3 short")
}

test "a new letter's form offers the unknown name, and the line is then counted" {
  var desk = Desk(commission_of(3, ["be hemze"]))
  desk.press("vn\r\r")
  expect desk.shows("Name hemze") and desk.shows("The value has to be")
  desk.press("1\r")
  expect desk.selected() == "hemze 1" and desk.shows("Total 3 Exact")
}

test "changing or removing a letter changes the total at once" {
  var desk = Desk(conquest())
  desk.press("v{down}e\r0\r")
  expect desk.selected() == "be 20" and desk.shows("Total 893 Not exact: 36 over")
  desk.press("x")
  expect desk.shows("the table has no value for be")
}

test "a table can be emptied and begun again" {
  var desk = Desk(conquest())
  desk.press("v{"x".repeat(40)}e")
  expect desk.app.job.values.is_empty() and desk.app.form is none
  desk.press("n\r2\r")
  expect desk.selected() == "be 2"
}

test "u undoes one change at a time" {
  job = commission_of(5, ["elif / cim", "be"])
  var desk = Desk(job)
  desk.press("f\r{down}xlvx")
  expect desk.line() == "elif be" and desk.shows("no value for elif")
  desk.press("uuu")
  expect desk.line() == "cim be" and desk.shows("Total 5 Exact")
  desk.press("uu")
  expect desk.app.job == job and desk.shows("There's nothing to undo.")
}

// Typing these into whatever is on the screen reaches every page and every form. Spaces separate
// the keys. The longer runs finish a form or a search, which single keys seldom do.
const any_keys: List<Text> = [
  "n",
  "i",
  "a",
  "e",
  "l",
  "x",
  "f",
  "y",
  "+",
  "v",
  "u",
  "\r",
  "\r \r",
  "\t",
  down,
  up,
  escape,
  "b e",
  "3",
  "n b e \r \r",
  "i z e \r \r",
  "a h e \r \r",
  "e , b e \r \r",
  "+ - 2 \r \r",
  "{down} \r",
  "{down} {down} {down}",
  "{escape} f {down}",
  "{escape} f \r",
  "{escape} t",
  "{escape} t l",
  "{escape} t {down} \r",
  "{escape} t n + b e \r \r",
  "{escape} t n - 1 \r \r",
  "{escape} t n - z \r \r",
]

fn locked_in(job: Commission) -> List<Word> {
  job.places.filter(place => place.is_locked).map(place => place.words[place.chosen])
}

fn spot_of_row(job: Commission, row: Size) -> Spot? {
  var word = row
  for at, place in job.places {
    if word < place.words.size { return Spot { place: at, word } }
    word -= place.words.size
  }

  none
}

// What a key should make of the commission, on the worksheet with this word selected.
fn after_word_key(before: Commission, spot: Spot, key: Str) -> Commission {
  var job = copy before
  edit place = job.places[spot.place]
  is_chosen = place.chosen == spot.word
  match key {
    "l" => place.is_locked = not place.is_locked
    "\r" if not place.is_locked => place.chosen = spot.word
    "x" if place.is_locked and is_chosen => {}
    "x" if place.words.size == 1 => job.places.remove(spot.place)
    "x" => {
      if is_chosen { place.chosen = 0 } else if place.chosen > spot.word { place.chosen -= 1 }
      place.words.remove(spot.word)
    }
    else => {}
  }

  job
}

fn form_for_word_key(job: Commission, spot: Spot, key: Str) -> Purpose? {
  place = job.places[spot.place]
  match key {
    "n" => :new_place(spot.place + 1)
    "i" => :new_place(spot.place)
    "a" => :alternative(spot.place)
    "e" if not place.is_locked or place.chosen != spot.word => :word(spot)
    "y" => :year_and_client
    "+" => form_for_plus(job.adjustments)
    else => none
  }
}

fn form_for_plus(list: Adjustments) -> Purpose? {
  if list.is_locked { return none }
  if list.row_in_use == 0 { :new_adjustment(is_used: true) } else { :adjustment(list.row_in_use) }
}

fn may_edit(list: Adjustments, row: Size) -> Bool {
  row > 0 and (not list.is_locked or row != list.row_in_use)
}

// What a key should make of the list, on its page with this row selected.
fn after_list_key(before: Adjustments, row: Size, key: Str) -> Adjustments {
  var list = copy before
  match key {
    "l" => list.is_locked = not list.is_locked
    "\r" if not list.is_locked => list.row_in_use = row
    "x" if may_edit(list, row) => {
      if list.row_in_use == row { list.row_in_use = 0 }
      if list.row_in_use > row { list.row_in_use -= 1 }
      list.entered.remove(row - 1)
    }
    else => {}
  }

  list
}

fn form_for_list_key(list: Adjustments, row: Size, key: Str) -> Purpose? {
  match key {
    "n" => :new_adjustment(is_used: false)
    "e" if may_edit(list, row) => :adjustment(row)
    "+" => form_for_plus(list)
    else => none
  }
}

// Takes back the one thing that a form was for, which should leave the commission as it was.
fn without_edit(after: Commission, purpose: Purpose, before: Commission) -> Commission {
  var job = copy after
  match purpose {
    :new_place(at) => job.places.remove(at)
    :alternative(at) => _ = job.places[at].words.pop()
    :word(spot) =>
      job.places[spot.place].words[spot.word] = before.places[spot.place].words[spot.word]
    :year_and_client => (job.year, job.client) = (before.year, before.client)
    :new_adjustment(_) | :adjustment(_) => job.adjustments = before.adjustments
    :new_letter | :letter(_) => job.values = before.values
  }

  job
}

// Checks any key but undo.
fn check_change(before: App, key: Str, after: App) {
  if key != "l" { expect locked_in(after.job) == locked_in(before.job) }
  if before.job.adjustments.is_locked {
    expect after.job.adjustments.in_use() == before.job.adjustments.in_use()
    expect after.job.adjustments.is_locked or key == "l"
  }

  if before.form is some(open) {
    is_submitted = key == "\r" and after.form is none
    rest = if is_submitted { without_edit(after.job, open.purpose, before.job) } else { after.job }
    expect rest == before.job
  } else if before.page is :worksheet and spot_of_row(before.job, before.word_row) is some(spot) {
    expect after.job == after_word_key(before.job, spot, key)
    expect after.form?.purpose == form_for_word_key(before.job, spot, key)
  } else if before.page is :adjustments {
    list = before.job.adjustments
    expect after.job
      == Commission { ..before.job, adjustments: after_list_key(list, before.adjustment_row, key) }
    expect after.form?.purpose == form_for_list_key(list, before.adjustment_row, key)
  } else if before.page is :suggestions(found) and key == "\r" {
    expect after.job == found.lines[before.suggestion_row]
    expect model.approved_lines(before.job).has(after.job)
  } else if before.page is :values and key == "x" {
    expect after.job == Commission { ..before.job, values: after.job.values }
  } else {
    expect after.job == before.job
  }
}

fn Desk.check_suggestions(edit self, found: Suggestions) {
  job = copy @app.job
  count = model.approved_lines(job).count(line => model.is_exact(line))
  expect @shows("Exact") == (count > 0)
  expect @shows(match count {
    0 => "│No choice of your words makes the year."
    1 => "│1 line makes the year."
    2..=100 => "│{count} lines make the year."
    else => "│More than 100 lines make the year."
  })

  expect @selected() == expected_suggestion(job, found.lines[@app.suggestion_row])
}

fn Desk.check_screen(edit self) {
  job = copy @app.job
  if copy @app.page is :suggestions(found) {
    @check_suggestions(found)
  } else if not model.is_exact(job) {
    expect not @shows("Exact")
  }

  // A form may cover these.
  if @app.form is none {
    expect squeezed(@render().text()).contains("{expected_total(job)} ─")
    expect @shows(model.shown_adjustment(job))

    // A suggestion may state another adjustment, so on that page only what's below the panel
    // counts.
    shown = @render().text()
    own: Str = if @app.page is :suggestions(_) { shown.cut_text("╯").1 else shown } else { shown }
    expect own.contains("Stated") == (model.stated(job) is not none)
  }
}

type SmallAmount = Number where -3 <= it <= 3

test "whatever is typed, the screen is honest, other words stay, and undo leads back" (
  choices: List<u8>,
  stated: SmallAmount?,
) {
  var job = commission_of(6, ["elif / cim / hemze", "!be / dal", "elif / cim"])
  if stated is some(amount) { job = stating(job, :number(amount)) }
  var desk = Desk(job), history = List<Commission>()
  for choice in choices.first_items(40) {
    for key in any_keys[choice % any_keys.size].split(' ') {
      before = copy desk.app
      desk.press(key)
      if key == "u" and before.form is none and before.page is not :suggestions(_) {
        expect desk.app.job == (history.pop() else job)
      } else {
        check_change(before, key, desk.app)
        if desk.app.job != before.job { history.push(before.job) }
      }
    }

    desk.check_screen()
  }

  desk.press(escape)
  desk.press(escape)
  desk.press("u".repeat(history.size))
  expect desk.app.job == job
}

// The conquest's letters make 857. With 23 added or subtracted, they make 880 or 834, and those
// numbers appear nowhere else below the heading.
type Case = plain | plain_miss | added | added_miss | subtracted | unknown_letter

fn Case.job(self) -> Commission {
  adding = stating(conquest(), :number(23))
  match self {
    :plain => conquest()
    :plain_miss => Commission { ..conquest(), year: 856 }
    :added => Commission { ..adding, year: 880 }
    :added_miss => Commission { ..adding, year: 881 }
    :subtracted => stating(Commission { ..conquest(), year: 834 }, :number(-23))
    :unknown_letter => commission_of(857, ["be lam dal te", "tı ye be te hemze"])
  }
}

const outdated = "The proof sheet is out of date."

// A small screen may leave things out, but what it does show mustn't mislead.
fn check_honesty(job: Commission, shown: Str) {
  if not model.is_exact(job) {
    expect not shown.contains("Exact") and not shown.contains("line makes")
  }

  expect shown.count("exact") <= shown.count("Not")
  if model.stated(job) is not none
      and (shown.contains("Exact") or shown.contains(model.shown(model.total(job)))) {
    expect shown.contains("23")
  }
}

// Checks a screen with and without the warning, which has to give way to the line's standing.
fn check_size(job: Commission, keys: Str, columns: Int, rows: Int) {
  var desk = Desk(job), warned_desk = Desk(job)
  warned_desk.app.set_sheet(:unreadable)
  shown = desk.shown_at(columns, rows, keys)
  warned = warned_desk.shown_at(columns, rows, keys)
  check_honesty(job, shown)
  check_honesty(job, warned)

  whole = "{model.shown_adjustment(job)} {expected_total(job)}"
  if columns >= 40 and rows >= 16 and desk.app.form is none {
    expect shown.contains("{whole} ─") and warned.contains("{whole} {outdated}")
  }

  parts: List<Text> = [
    model.shown_adjustment(job),
    "Total {model.shown_total(job)}",
    model.shown_verdict(job),
  ]
  for part in parts {
    if has_wrapped(shown, part) { expect has_wrapped(warned, part) }
  }

  // Two columns are all padding, so no number of rows would show the total.
  if columns > 2 and has_wrapped(warned, "The proof") and desk.app.form is none {
    expect has_wrapped(warned, expected_total(job))
  }
}

// A narrow screen may break a row inside a word.
fn has_wrapped(shown: Str, text: Str) -> Bool {
  shown.replace(" ", "").contains(text.replace(" ", ""))
}

test "no page misleads on a screen of any size" (case: Case, columns: u8, rows: u8) {
  check_size(case.job(), each("", "v", "t", "f", "e"), Int(columns), Int(rows))
}

// Drawn sizes are seldom in the narrow band where the verdict wraps or is cut off.
test "no page misleads on a cramped screen" {
  job = each(Case.added, :added_miss).job()
  check_size(job, each("", "f", "e"), each(12, 20, 30, 40), each(6..=24))
}

test "exact isn't parted from its Not" {
  check_size(Case.plain_miss.job(), "e", 17, 23)
  check_size(Case.plain_miss.job(), "", 10, 23)
  check_size(Case.added_miss.job(), "e", 11, 42)
}

test "a form doesn't cover the warning" {
  var desk = Desk(conquest())
  desk.app.set_sheet(:unreadable)
  desk.press(each("e", "yx\r\r", "+", "++elif he", "vn", "tn"))
  expect desk.app.form is not none and desk.shows(outdated) and desk.shows("Total 857 Exact")
}

test "the warning follows the verdict of an empty line, or of one that fills its rows" {
  job = commission_of(857, List.filled(each(0, 30), "tayyibetün: tı ye be te"))
  check_size(job, "", each(40, 80), each(9, 16, 24))
}

const failed_save =
  "Not saved: the disk that has the folder \"commissions/istanbul/fetih\" has no room left"

// A failed save always shows. It costs the sheet's warning a row, however long its reason is.
fn check_failed_save(job: Commission, keys: Str, columns: Int, rows: Int) {
  var desk = Desk(job), shorter_desk = Desk(job)
  desk.app.warning = failed_save
  if each(false, true) {
    desk.app.set_sheet(:unreadable)
    shorter_desk.app.set_sheet(:unreadable)
  }

  shown = desk.shown_at(columns, rows, keys)
  check_honesty(job, shown.replace("Not saved", ""))
  if rows > 0 and columns > "Not saved".size { expect desk.shows("Not saved") }
  if desk.app.form is not none or rows == 0 { return }
  if columns >= 40 and rows >= 16 { expect has_wrapped(shown, failed_save) }
  if has_wrapped(shorter_desk.shown_at(columns, rows - 1, keys), outdated) {
    expect has_wrapped(shown, outdated)
  }
}

test "no page or form hides Not saved on a screen of any size" (case: Case, columns: u8, rows: u8) {
  check_failed_save(case.job(), each("", "v", "t", "f", "e", "u"), Int(columns), Int(rows))
}

test "no page or form hides Not saved on a short screen" {
  check_failed_save(Case.added_miss.job(), each("", "f", "e", "u"), each(10, 30, 80), each(1..=16))
}

// The keys that select this row of a list, counting from 0.
fn to_row(row: Size) -> Text { "{home}{down.repeat(row)}" }

test "t lists the adjustments, and n adds one at the end without using it" {
  var desk = Desk(commission_of(863, [two_cities, "tayyibetün: tı ye be te"]))
  desk.press("tn+elif he\râh\rn-3\rüçler gitti\rn-dal ye vav\rdîv çıktı\r")
  expect desk.app.job == with_three_adjustments(863) and desk.shows("Total 926 Not")
  expect desk.shows("● No addition or subtraction") and desk.shows("○ +6 elif 1 + he 5 âh")
  expect desk.shows("○ -3 üçler gitti")
  expect desk.selected() == "○ -20 dal 4 + ye 10 + vav 6 dîv çıktı"

  desk.press("{to_row(1)}n{each("", "0")}\rhiç\r")
  expect desk.app.job == with_three_adjustments(863) and desk.selected().ends_with("âh")
  desk.press(escape)
  expect desk.shows("Wording")
}

test "a row can be used, edited and removed, and each of those undone" {
  var desk = Desk(with_three_adjustments(863))
  desk.press("t{to_row(2)}\r")
  expect desk.selected() == "● -3 üçler gitti" and desk.shows("○ No addition or subtraction")
  desk.press("e{backspace}7\r\r")
  expect desk.shows("Total 926 - 7 = 919")
  desk.press("x")
  expect desk.shows("● No addition or subtraction") and not desk.shows("üçler")
  desk.press("uuu")
  expect desk.app.job == with_three_adjustments(863)
}

test "the first row can't be edited or removed" {
  var desk = Desk(with_three_adjustments(863))
  desk.press("t{each("e", "x")}")
  expect desk.shows("The first row can't be edited or removed.")
  expect desk.app.job == with_three_adjustments(863) and desk.app.form is none
}

test "l locks the row in use, whichever is selected, and the others can still be edited" {
  var desk = Desk(with_three_adjustments(857))
  desk.press("+-69\r\rt{to_row(1)}l{to_row(4)}")
  expect desk.selected() == "● -69 locked"
  job = copy desk.app.job
  desk.press(each("e", "+", "x", "{to_row(0)}\r", "{to_row(1)}\r"))
  expect desk.shows("The adjustment is locked.") and desk.app.job == job and desk.app.form is none

  desk.press("{to_row(1)}e\r!\r")
  expect desk.selected().ends_with("âh!")
  desk.press("x")
  expect desk.shows("● -69 locked") and not desk.shows("âh")
  desk.press("l{to_row(3)}x")
  expect desk.shows("Total 926 Not")
}

test "with the first row locked, + can't state an adjustment, but n can list one" {
  var desk = Desk(conquest())
  desk.press("tln+3\r\r")
  expect desk.shows("● No addition or subtraction locked") and desk.selected() == "○ +3"
  desk.press(escape)
  desk.press("+")
  expect desk.shows("The adjustment is locked.") and desk.app.form is none
}

test "a suggestion states its own adjustment while the commission uses none" {
  var desk = Desk(commission_of(6, ["elif / cim / hemze", "!be / dal", "elif / cim"]))
  desk.press("tn+be\r\r{escape}")
  desk.press("f{down}")
  expect desk.shows("Stated addition of 2 (be)")
  desk.check_screen()
}
