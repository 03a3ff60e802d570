import ./adjustments { Adjustment, Adjustments, Number }
import ./commission { Place, Word }
import ./desk { Desk, expected_suggestion, expected_total, squeezed }
import ./keys { backspace, down, escape, home, left, right, up }
import ./model
import ./proof_sheet
import ./samples {
  SimilarWord, SimilarWords, commission_of, conquest, stating, two_cities, with_three_adjustments,
}

test "the worksheet shows each letter's value and the running total" {
  var desk = Desk(commission_of(857, [
    "!beldetün: be lam dal te",
    "tayyibetün: tı ye be te / hoş: hı vav şın",
  ]))
  expect desk.shows("1 locked ● beldetün be 2 + lam 30 + dal 4 + te 400 436 436")
  expect desk.shows("2 ● tayyibetün tı 9 + ye 10 + be 2 + te 400 421 857")
  expect desk.shows("○ hoş hı 600 + vav 6 + şın 300 906 │")
  expect desk.shows("Total 857 Exact")
}

test "there's no running total from an unknown letter on" {
  var desk = Desk(commission_of(5, ["be", "hemze", "cim"]))
  expect desk.shows("be 2 2 2") and desk.shows("hemze ? ? ?") and desk.shows("cim 3 3 ?")
  expect desk.shows("Total ? No total, since the table has no value for hemze")
}

test "v shows the value table, and Escape goes back" {
  var desk = Desk(conquest())
  desk.press("v{down}")
  expect desk.selected() == "be 2"
  desk.press(escape)
  expect desk.shows("Wording")
}

test "words are typed as named letters, after or before the selected one" {
  var desk = Desk(commission_of(857, []))
  expect desk.shows("Press n")
  desk.press("ntı ye be te\rtayyibetün\r")
  desk.press("ibe lam dal te\r beldetün \r")
  expect desk.app.job == conquest() and desk.selected().starts_with("1 ● beldetün")
  desk.press("nvav\r\r")
  expect desk.line() == "beldetün vav tayyibetün" and desk.shows("Not exact: 6 over")
}

test "an alternative is selected when it's added, but doesn't change the line" {
  var desk = Desk(conquest())
  desk.press("aşın he re\rşehr\r")
  expect desk.selected().starts_with("○ şehr") and desk.shows("Total 857 Exact")
}

test "e edits the selected word" {
  var desk = Desk(conquest())
  desk.press("e{backspace.repeat(2)}he\r{backspace.repeat(3)}\r")
  expect desk.shows("● belde be 2 + lam 30 + dal 4 + he 5 41 41")
}

test "Enter uses an alternative, unless the place is locked" {
  var desk = Desk(commission_of(3, ["be / cim"]))
  desk.press("l{down}\r")
  expect desk.shows("Place 1 is locked.") and desk.line() == "be"
  desk.press("l\r")
  expect desk.shows("Total 3 Exact") and not desk.shows("locked")
}

test "a locked word can't be edited or removed" {
  job = commission_of(3, ["!be"])
  var desk = Desk(job)
  desk.press(each("e", "x"))
  expect desk.shows("Place 1 is locked.") and desk.app.job == job and desk.app.form is none
}

test "x removes words until none is left" {
  var desk = Desk(conquest())
  desk.press("{down}x")
  expect desk.line() == "beldetün"
  desk.press("xx")
  expect desk.shows("No words yet")
  desk.press("ncim\r\r")
  expect desk.line() == "cim"
}

test "an adjustment is shown until it's taken away" {
  var desk = Desk(Commission { ..conquest(), year: 860 })
  desk.press("+3\rüçler geldi\r")
  expect desk.shows("Stated addition of 3: üçler geldi")
  expect desk.shows("Total 857 + 3 = 860 Exact, with a stated addition of 3")
  desk.press("+{backspace.repeat(2)}\r\r")
  expect desk.shows("No addition or subtraction") and desk.shows("Total 857 Not exact: 3 short")
}

test "a new letter's form offers the unknown name, and the line is then counted" {
  var desk = Desk(commission_of(3, ["be hemze"]))
  desk.press("vn\r\r")
  expect desk.shows("Name hemze") and desk.shows("The value has to be")
  desk.press("1\r")
  expect desk.selected() == "hemze 1" and desk.shows("Total 3 Exact")
}

test "changing or removing a letter changes the total at once" {
  var desk = Desk(conquest())
  desk.press("v{down}e\r0\r")
  expect desk.selected() == "be 20" and desk.shows("Total 893 Not exact: 36 over")
  desk.press("x")
  expect desk.shows("the table has no value for be")
}

test "a table can be emptied and begun again" {
  var desk = Desk(conquest())
  desk.press("v{"x".repeat(40)}e")
  expect desk.app.job.values.is_empty() and desk.app.form is none
  desk.press("n\r2\r")
  expect desk.selected() == "be 2"
}

test "f lists the exact lines, and Enter uses the selected one" {
  var desk = Desk(commission_of(11, ["elif / cim", "!vav / be", "be / dal / hemze"]))
  desk.press("f")
  expect desk.shows("2 lines make the year. Left out: 1 word with an unknown letter.")
  expect desk.shows("cim vav be") and desk.shows("elif vav dal")
  expect desk.line() == "elif vav be"
  desk.press(down)
  selected = desk.selected()
  desk.press("\r")
  expect selected == "{desk.line()} 1 change Total 11 Exact" and desk.shows("Wording")
}

test "a near miss isn't called exact, until its gap is stated" {
  var desk = Desk(commission_of(13, ["elif / ye / kef"]))
  desk.press("f")
  expect desk.shows("No choice of your words makes the year.") and not desk.shows("Exact")
  expect desk.selected() == "ye 1 change Total 10 Not exact: 3 short"
  expect desk.shows("Total 20 Not exact: 7 over")
  desk.press(escape)
  expect desk.line() == "elif"
  desk.press("++3\r\rf")
  expect desk.selected()
    == "ye Stated addition of 3 1 change Total 10 + 3 = 13 Exact, with a stated addition of 3"
}

test "f says why it can't search" {
  var desk = Desk(commission_of(none, ["be", "hemze"]))
  desk.press("f")
  expect desk.shows("Enter the year first.")
  desk.press("y2\r\rf")
  expect desk.shows("Place 2 can't be counted")
  desk.press("xxf")
  expect desk.shows("Enter the wording first.")
}

test "u undoes one change at a time" {
  job = commission_of(5, ["elif / cim", "be"])
  var desk = Desk(job)
  desk.press("f\r{down}xlvx")
  expect desk.line() == "elif be" and desk.shows("no value for elif")
  desk.press("uuu")
  expect desk.line() == "cim be" and desk.shows("Total 5 Exact")
  desk.press("uu")
  expect desk.app.job == job and desk.shows("There's nothing to undo.")
}

// Typing these into whatever is on the screen reaches every page and every form. Spaces separate
// the keys. The longer runs finish a form or a search, which single keys seldom do.
const any_keys: List<Text> = [
  "n",
  "i",
  "a",
  "e",
  "l",
  "x",
  "f",
  "y",
  "+",
  "v",
  "u",
  "\r",
  "\r \r",
  "\t",
  down,
  up,
  escape,
  "b e",
  "3",
  "n b e \r \r",
  "i z e \r \r",
  "a h e \r \r",
  "e , b e \r \r",
  "+ - 2 \r \r",
  "{down} \r",
  "{down} {down} {down}",
  "{escape} f {down}",
  "{escape} f \r",
  "{escape} t",
  "{escape} t l",
  "{escape} t {down} \r",
  "{escape} t n + b e \r \r",
  "{escape} t n - 1 \r \r",
  "{escape} t n - z \r \r",
]

fn locked_in(job: Commission) -> List<Word> {
  job.places.filter(place => place.is_locked).map(place => place.words[place.chosen])
}

fn spot_of_row(job: Commission, row: Size) -> Spot? {
  var word = row
  for at, place in job.places {
    if word < place.words.size { return Spot { place: at, word } }
    word -= place.words.size
  }

  none
}

// What a key should make of the commission, on the worksheet with this word selected.
fn after_word_key(before: Commission, spot: Spot, key: Str) -> Commission {
  var job = copy before
  edit place = job.places[spot.place]
  is_chosen = place.chosen == spot.word
  match key {
    "l" => place.is_locked = not place.is_locked
    "\r" if not place.is_locked => place.chosen = spot.word
    "x" if place.is_locked and is_chosen => {}
    "x" if place.words.size == 1 => job.places.remove(spot.place)
    "x" => {
      if is_chosen { place.chosen = 0 } else if place.chosen > spot.word { place.chosen -= 1 }
      place.words.remove(spot.word)
    }
    else => {}
  }

  job
}

fn form_for_word_key(job: Commission, spot: Spot, key: Str) -> Purpose? {
  place = job.places[spot.place]
  match key {
    "n" => :new_place(spot.place + 1)
    "i" => :new_place(spot.place)
    "a" => :alternative(spot.place)
    "e" if not place.is_locked or place.chosen != spot.word => :word(spot)
    "y" => :year_and_client
    "+" => form_for_plus(job.adjustments)
    else => none
  }
}

fn form_for_plus(list: Adjustments) -> Purpose? {
  if list.is_locked { return none }
  if list.row_in_use == 0 { :new_adjustment(is_used: true) } else { :adjustment(list.row_in_use) }
}

fn may_edit(list: Adjustments, row: Size) -> Bool {
  row > 0 and (not list.is_locked or row != list.row_in_use)
}

// What a key should make of the list, on its page with this row selected.
fn after_list_key(before: Adjustments, row: Size, key: Str) -> Adjustments {
  var list = copy before
  match key {
    "l" => list.is_locked = not list.is_locked
    "\r" if not list.is_locked => list.row_in_use = row
    "x" if may_edit(list, row) => {
      if list.row_in_use == row { list.row_in_use = 0 }
      if list.row_in_use > row { list.row_in_use -= 1 }
      list.entered.remove(row - 1)
    }
    else => {}
  }

  list
}

fn form_for_list_key(list: Adjustments, row: Size, key: Str) -> Purpose? {
  match key {
    "n" => :new_adjustment(is_used: false)
    "e" if may_edit(list, row) => :adjustment(row)
    "+" => form_for_plus(list)
    else => none
  }
}

// Takes back the one thing that a form was for, which should leave the commission as it was.
fn without_edit(after: Commission, purpose: Purpose, before: Commission) -> Commission {
  var job = copy after
  match purpose {
    :new_place(at) => job.places.remove(at)
    :alternative(at) => _ = job.places[at].words.pop()
    :word(spot) =>
      job.places[spot.place].words[spot.word] = before.places[spot.place].words[spot.word]
    :year_and_client => (job.year, job.client) = (before.year, before.client)
    :new_adjustment(_) | :adjustment(_) => job.adjustments = before.adjustments
    :new_letter | :letter(_) => job.values = before.values
  }

  job
}

// Checks any key but undo.
fn check_change(before: App, key: Str, after: App) {
  if key != "l" { expect locked_in(after.job) == locked_in(before.job) }
  if before.job.adjustments.is_locked {
    expect after.job.adjustments.in_use() == before.job.adjustments.in_use()
    expect after.job.adjustments.is_locked or key == "l"
  }

  if before.form is some(open) {
    is_submitted = key == "\r" and after.form is none
    rest = if is_submitted { without_edit(after.job, open.purpose, before.job) } else { after.job }
    expect rest == before.job
  } else if before.page is :worksheet and spot_of_row(before.job, before.word_row) is some(spot) {
    expect after.job == after_word_key(before.job, spot, key)
    expect after.form?.purpose == form_for_word_key(before.job, spot, key)
  } else if before.page is :adjustments {
    list = before.job.adjustments
    expect after.job
      == Commission { ..before.job, adjustments: after_list_key(list, before.adjustment_row, key) }
    expect after.form?.purpose == form_for_list_key(list, before.adjustment_row, key)
  } else if before.page is :suggestions(found) and key == "\r" {
    expect after.job == found.lines[before.suggestion_row]
    expect model.approved_lines(before.job).has(after.job)
  } else if before.page is :values and key == "x" {
    expect after.job == Commission { ..before.job, values: after.job.values }
  } else {
    expect after.job == before.job
  }
}

fn Desk.check_suggestions(edit self, found: Suggestions) {
  job = copy @app.job
  count = model.approved_lines(job).count(line => model.is_exact(line))
  expect @shows("Exact") == (count > 0)
  expect @shows(match count {
    0 => "│No choice of your words makes the year."
    1 => "│1 line makes the year."
    2..=100 => "│{count} lines make the year."
    else => "│More than 100 lines make the year."
  })

  expect @selected() == expected_suggestion(job, found.lines[@app.suggestion_row])
}

fn Desk.check_screen(edit self) {
  job = copy @app.job
  if copy @app.page is :suggestions(found) {
    @check_suggestions(found)
  } else if not model.is_exact(job) {
    expect not @shows("Exact")
  }

  // A form may cover these.
  if @app.form is none {
    expect squeezed(@render().text()).contains("{expected_total(job)} ─")
    expect @shows(model.shown_adjustment(job))

    // A suggestion may state another adjustment, so on that page only what's below the panel
    // counts.
    shown = @render().text()
    own: Str = if @app.page is :suggestions(_) { shown.cut_text("╯").1 else shown } else { shown }
    expect own.contains("Stated") == (model.stated(job) is not none)
  }
}

type SmallAmount = Number where -3 <= it <= 3

test "whatever is typed, the screen is honest, other words stay, and undo leads back" (
  choices: List<u8>,
  stated: SmallAmount?,
) {
  var job = commission_of(6, ["elif / cim / hemze", "!be / dal", "elif / cim"])
  if stated is some(amount) { job = stating(job, :number(amount)) }
  var desk = Desk(job), history = List<Commission>()
  for choice in choices.first_items(40) {
    for key in any_keys[choice % any_keys.size].split(' ') {
      before = copy desk.app
      desk.press(key)
      if key == "u" and before.form is none and before.page is not :suggestions(_) {
        expect desk.app.job == (history.pop() else job)
      } else {
        check_change(before, key, desk.app)
        if desk.app.job != before.job { history.push(before.job) }
      }
    }

    desk.check_screen()
  }

  desk.press(escape)
  desk.press(escape)
  desk.press("u".repeat(history.size))
  expect desk.app.job == job
}

test "f says if there are more lines than it lists" {
  var desk = Desk(commission_of(14, List.filled(7, "be / pe")))
  desk.press("f")
  expect desk.shows("More than 100 lines make the year. Here are 100 that change least.")
}

// The conquest's letters make 857. With 23 added or subtracted, they make 880 or 834, and those
// numbers appear nowhere else below the heading.
type Case = plain | plain_miss | added | added_miss | subtracted | unknown_letter

fn Case.job(self) -> Commission {
  adding = stating(conquest(), :number(23))
  match self {
    :plain => conquest()
    :plain_miss => Commission { ..conquest(), year: 856 }
    :added => Commission { ..adding, year: 880 }
    :added_miss => Commission { ..adding, year: 881 }
    :subtracted => stating(Commission { ..conquest(), year: 834 }, :number(-23))
    :unknown_letter => commission_of(857, ["be lam dal te", "tı ye be te hemze"])
  }
}

const outdated = "The proof sheet is out of date."

// A small screen may leave things out, but what it does show mustn't mislead.
fn check_honesty(job: Commission, shown: Str) {
  if not model.is_exact(job) {
    expect not shown.contains("Exact") and not shown.contains("line makes")
  }

  expect shown.count("exact") <= shown.count("Not")
  if model.stated(job) is not none
      and (shown.contains("Exact") or shown.contains(model.shown(model.total(job)))) {
    expect shown.contains("23")
  }
}

// Checks a screen with and without the warning, which has to give way to the line's standing.
fn check_size(job: Commission, keys: Str, columns: Int, rows: Int) {
  var desk = Desk(job), warned_desk = Desk(job)
  warned_desk.app.set_sheet(:unreadable)
  shown = desk.shown_at(columns, rows, keys)
  warned = warned_desk.shown_at(columns, rows, keys)
  check_honesty(job, shown)
  check_honesty(job, warned)

  whole = "{model.shown_adjustment(job)} {expected_total(job)}"
  if columns >= 40 and rows >= 16 and desk.app.form is none {
    expect shown.contains("{whole} ─") and warned.contains("{whole} {outdated}")
  }

  parts: List<Text> = [
    model.shown_adjustment(job),
    "Total {model.shown_total(job)}",
    model.shown_verdict(job),
  ]
  for part in parts {
    if has_wrapped(shown, part) { expect has_wrapped(warned, part) }
  }

  // Two columns are all padding, so no number of rows would show the total.
  if columns > 2 and has_wrapped(warned, "The proof") and desk.app.form is none {
    expect has_wrapped(warned, expected_total(job))
  }
}

// A narrow screen may break a row inside a word.
fn has_wrapped(shown: Str, text: Str) -> Bool {
  shown.replace(" ", "").contains(text.replace(" ", ""))
}

test "no page misleads on a screen of any size" (case: Case, columns: u8, rows: u8) {
  check_size(case.job(), each("", "v", "t", "f", "e"), Int(columns), Int(rows))
}

// Drawn sizes are seldom in the narrow band where the verdict wraps or is cut off.
test "no page misleads on a cramped screen" {
  job = each(Case.added, :added_miss).job()
  check_size(job, each("", "f", "e"), each(12, 20, 30, 40), each(6..=24))
}

test "exact isn't parted from its Not" {
  check_size(Case.plain_miss.job(), "e", 17, 23)
  check_size(Case.plain_miss.job(), "", 10, 23)
  check_size(Case.added_miss.job(), "e", 11, 42)
}

test "a form doesn't cover the warning" {
  var desk = Desk(conquest())
  desk.app.set_sheet(:unreadable)
  desk.press(each("e", "yx\r\r", "+", "++elif he", "vn", "tn"))
  expect desk.app.form is not none and desk.shows(outdated) and desk.shows("Total 857 Exact")
}

test "the warning follows the verdict of an empty line, or of one that fills its rows" {
  job = commission_of(857, List.filled(each(0, 30), "tayyibetün: tı ye be te"))
  check_size(job, "", each(40, 80), each(9, 16, 24))
}

const failed_save =
  "Not saved: the disk that has the folder \"commissions/istanbul/fetih\" has no room left"

// A failed save always shows. It costs the sheet's warning a row, however long its reason is.
fn check_failed_save(job: Commission, keys: Str, columns: Int, rows: Int) {
  var desk = Desk(job), shorter_desk = Desk(job)
  desk.app.warning = failed_save
  if each(false, true) {
    desk.app.set_sheet(:unreadable)
    shorter_desk.app.set_sheet(:unreadable)
  }

  shown = desk.shown_at(columns, rows, keys)
  check_honesty(job, shown.replace("Not saved", ""))
  if rows > 0 and columns > "Not saved".size { expect desk.shows("Not saved") }
  if desk.app.form is not none or rows == 0 { return }
  if columns >= 40 and rows >= 16 { expect has_wrapped(shown, failed_save) }
  if has_wrapped(shorter_desk.shown_at(columns, rows - 1, keys), outdated) {
    expect has_wrapped(shown, outdated)
  }
}

test "no page or form hides Not saved on a screen of any size" (case: Case, columns: u8, rows: u8) {
  check_failed_save(case.job(), each("", "v", "t", "f", "e", "u"), Int(columns), Int(rows))
}

test "no page or form hides Not saved on a short screen" {
  check_failed_save(Case.added_miss.job(), each("", "f", "e", "u"), each(10, 30, 80), each(1..=16))
}

const two_beldes = "belde: be lam dal he / belde: be lam dal te"

test "suggestions spell out the words that share a reading" {
  job = commission_of(462, [two_beldes, "tayyibe: tı ye be he / tayyibe: tı ye be te"])
  var desk = Desk(job)
  desk.press("f")
  expect desk.shows("2 lines make the year.")
  expect desk.selected() == "belde (be lam dal he) tayyibe (tı ye be te) 1 change Total 462 Exact"
  desk.press(down)
  expect desk.selected() == "belde (be lam dal te) tayyibe (tı ye be he) 1 change Total 462 Exact"

  desk.press("\r")
  expect desk.line() == "belde tayyibe" and not desk.render().text().contains("(")
  expect proof_sheet.render(desk.app.job, samples.ninth_of_march).lines().has("Line  belde tayyibe")
  expect not proof_sheet.render(desk.app.job, samples.ninth_of_march).contains("(")
}

test "so do the nearest lines, and a word with one spelling is left plain" {
  var desk = Desk(commission_of(450, [two_beldes, "tayyibe: tı ye be he"]))
  desk.press("f")
  expect desk.selected() == "belde (be lam dal he) tayyibe 0 changes Total 67 Not exact: 383 short"
  desk.press(down)
  expect desk.selected() == "belde (be lam dal te) tayyibe 1 change Total 462 Not exact: 12 over"
}

fn name_seen(word: SimilarWord) -> Text {
  if word.reading is :absent { word.letters.names.replace(" ", "-") } else { word.reading.seen }
}

// The last place has a word of the same name too, which isn't one of the choices.
test "a suggestion shows a word's letters just when its name leaves them in doubt" (
  words: SimilarWords,
  is_locked: Bool,
) {
  var job = commission_of(each(8, 9), ["dâr ı: elif"])
  job.places.insert(0, Place { words: words.map(word => word.word()), is_locked })
  var desk = Desk(job)
  desk.press("f")
  :suggestions(found) = copy desk.app.page else return
  for line in found.lines {
    used = words[line.places[0].chosen]
    is_in_doubt =
      words.any(other => name_seen(other) == name_seen(used) and other.letters != used.letters)
    expect desk.selected().count("(") == if is_in_doubt { 1 } else { 0 }
    expect desk.selected().contains(" ({used.letters.names}) dâr ı ") == is_in_doubt
    desk.press(down)
  }
}

// The keys that select this row of a list, counting from 0.
fn to_row(row: Size) -> Text { "{home}{down.repeat(row)}" }

test "t lists the adjustments, and n adds one at the end without using it" {
  var desk = Desk(commission_of(863, [two_cities, "tayyibetün: tı ye be te"]))
  desk.press("tn+elif he\râh\rn-3\rüçler gitti\rn-dal ye vav\rdîv çıktı\r")
  expect desk.app.job == with_three_adjustments(863) and desk.shows("Total 926 Not")
  expect desk.shows("● No addition or subtraction") and desk.shows("○ +6 elif 1 + he 5 âh")
  expect desk.shows("○ -3 üçler gitti")
  expect desk.selected() == "○ -20 dal 4 + ye 10 + vav 6 dîv çıktı"

  desk.press("{to_row(1)}n{each("", "0")}\rhiç\r")
  expect desk.app.job == with_three_adjustments(863) and desk.selected().ends_with("âh")
  desk.press(escape)
  expect desk.shows("Wording")
}

test "a row can be used, edited and removed, and each of those undone" {
  var desk = Desk(with_three_adjustments(863))
  desk.press("t{to_row(2)}\r")
  expect desk.selected() == "● -3 üçler gitti" and desk.shows("○ No addition or subtraction")
  desk.press("e{backspace}7\r\r")
  expect desk.shows("Total 926 - 7 = 919")
  desk.press("x")
  expect desk.shows("● No addition or subtraction") and not desk.shows("üçler")
  desk.press("uuu")
  expect desk.app.job == with_three_adjustments(863)
}

test "the first row can't be edited or removed" {
  var desk = Desk(with_three_adjustments(863))
  desk.press("t{each("e", "x")}")
  expect desk.shows("The first row can't be edited or removed.")
  expect desk.app.job == with_three_adjustments(863) and desk.app.form is none
}

test "l locks the row in use, whichever is selected, and the others can still be edited" {
  var desk = Desk(with_three_adjustments(857))
  desk.press("+-69\r\rt{to_row(1)}l{to_row(4)}")
  expect desk.selected() == "● -69 locked"
  job = copy desk.app.job
  desk.press(each("e", "+", "x", "{to_row(0)}\r", "{to_row(1)}\r"))
  expect desk.shows("The adjustment is locked.") and desk.app.job == job and desk.app.form is none

  desk.press("{to_row(1)}e\r!\r")
  expect desk.selected().ends_with("âh!")
  desk.press("x")
  expect desk.shows("● -69 locked") and not desk.shows("âh")
  desk.press("l{to_row(3)}x")
  expect desk.shows("Total 926 Not")
}

test "with the first row locked, + can't state an adjustment, but n can list one" {
  var desk = Desk(conquest())
  desk.press("tln+3\r\r")
  expect desk.shows("● No addition or subtraction locked") and desk.selected() == "○ +3"
  desk.press(escape)
  desk.press("+")
  expect desk.shows("The adjustment is locked.") and desk.app.form is none
}

// Presses f, and returns what each suggestion shows. It leaves the last one selected.
fn Desk.find(edit self) -> List<Text> {
  @press(escape)
  @press("f")
  :suggestions(found) = copy @app.page else return []
  var shown = List<Text>()
  for _ in found.lines {
    shown.push(@selected())
    @press(down)
  }

  shown
}

const with_ah = "Stated addition of 6 (elif he): âh"
const exact_with_six = "Total 857 + 6 = 863 Exact, with a stated addition of 6"

test "Enter takes a suggestion's words and adjustment, as one step to undo" {
  var desk = Desk(with_three_adjustments(863))
  expect desk.find() == ["beldetün tayyibetün {with_ah} 2 changes {exact_with_six}"]
  desk.press("\r")
  expect desk.shows("Wording") and desk.shows(with_ah) and desk.shows(exact_with_six)
  desk.press("u")
  expect desk.app.job == with_three_adjustments(863)
}

test "a line with no adjustment is listed first, unless the adjustment is locked" {
  var desk = Desk(with_three_adjustments(857))
  desk.press("+-69\r\r")
  [first, second] = desk.find() else panic("there are two lines")
  expect first == "beldetün tayyibetün No addition or subtraction 2 changes Total 857 Exact"
  expect second.starts_with(
    "şehr tayyibetün Stated subtraction of 69 0 changes Total 926 - 69 = 857"
  )
  desk.press(escape)
  desk.press("tl")
  expect desk.find() == [second]
}

test "the nearest lines are taken over all rows, and two rows are never combined" {
  (year, keys, short, over) = each(
    (860, "", "Total 857 Not exact: 3 short", "Total 857 + 6 = 863 Not exact: 3 over"),
    (900, "", "Total 857 + 6 = 863 Not exact: 37 short", "Total 926 - 20 = 906 Not exact: 6 over"),
    (900, "tl", "Total 857 Not exact: 43 short", "Total 926 Not exact: 26 over"),
  )
  var desk = Desk(with_three_adjustments(year))
  desk.press(keys)
  expect desk.find() is [below, above] and below.contains(short) and above.contains(over)
}

test "an adjustment with an unknown letter is left out, and stops the search if it's locked" {
  var desk = Desk(with_three_adjustments(863))
  lines = desk.find()
  desk.press(escape)
  desk.press("tn+hemze vav\r\r")
  expect desk.selected() == "○ +? hemze ? + vav 6"
  expect desk.find() == lines and desk.shows("Left out: 1 adjustment with an unknown letter.")

  desk.press(escape)
  desk.press("t\r")
  expect desk.shows("Total 926 + ? = ? No total, since the table has no value for hemze")
  expect desk.find() == lines
  desk.press(escape)
  desk.press("tl")
  expect desk.find().is_empty() and desk.shows("The locked adjustment can't be counted")

  desk.press("vn\r0\r")
  expect desk.shows("Total 926 + 6 = 932")
  expect desk.find()
    == ["beldetün tayyibetün Stated addition of 6 (hemze vav) 1 change {exact_with_six}"]
}

test "f counts the words and the adjustments that it left out, but none that a lock kept out" {
  var desk = Desk(commission_of(2, ["be / hemze"]))
  desk.press("tn+x\r\rn-x\r\r")
  expect desk.find().size == 1 and desk.shows("Left out: 1 word and 2 adjustments with an unknown")
  desk.press(escape)
  desk.press("tl")
  expect desk.find().size == 1 and desk.shows("Left out: 1 word with an unknown letter.")
}

test "suggestions tell apart adjustments of the same worth and reason" {
  var desk = Desk(with_three_adjustments(863))
  desk.press("tn+vav\râh\rn+6\râh\rn-elif he\râh\r")
  stated: List<Text> = [with_ah, "Stated addition of 6 (vav): âh", "Stated addition of 6: âh"]
  expect desk.find()
    == stated.map(named => "beldetün tayyibetün {named} 2 changes {exact_with_six}")
}

// Two lines make the year, and they differ only in the last of their 60 words.
fn sixty_places() -> Commission {
  last: List<Str> = ["elif / first: be dal / second: elif he"]
  commission_of(2779, List.filled(59, "be lam dal ye elif") + last)
}

test "Right and Left read a tall suggestion, and Enter uses it from its end" {
  var desk = Desk(sixty_places()), endings = List<Text>()
  desk.press("f")
  for at in 0..2 {
    start = desk.selected()
    expect desk.shows("2 lines make the year") and desk.shows("… rows 1–13 of 16")
    expect desk.shows("right read on") and desk.shows("left read back")
    desk.press(right)
    endings.push(desk.selected().split_text("be-lam-dal-ye-elif ").last() else "")
    desk.press(left)
    expect desk.selected() == start
    desk.press("{right}\r")
    expect endings[at].starts_with(desk.app.job.places[59].word().reading)
    desk.press("uf{right}{down}")
  }

  expect endings.sorted() == ["first 1 change Total 2779 Exact", "second 1 change Total 2779 Exact"]
}

// Presses the key until it scrolls no further, and returns what was selected on each screen,
// without its spaces.
fn Desk.read_by(edit self, key: Str) -> List<Text> {
  var pages = List<Text>()
  loop {
    before = @app.suggestion_scroll
    pages.push(@selected().replace(" ", ""))
    @press(key)
    if @app.suggestion_scroll == before { return pages }
  }
}

// The pages follow on from each other, except that the last may repeat some of the one before.
fn are_all_of(pages: [Text], whole: Str) -> Bool {
  (start, last) = (pages[..pages.size - 1].join(""), pages[pages.size - 1])
  whole.starts_with(start) and whole.ends_with(last) and start.size + last.size >= whole.size
}

fn check_readable(job: Commission, columns: Int, rows: Int) {
  var desk = Desk(job)
  _ = desk.shown_at(columns, rows, "f")
  :suggestions(found) = copy desk.app.page else panic("it didn't search")
  for line in found.lines {
    whole = expected_suggestion(job, line).replace(" ", "")
    title = Text(desk.render().text().lines()[1])
    pages = desk.read_by(right)
    expect are_all_of(pages, whole)
      or are_all_of(pages, summary(job, found).replace(" ", "") + whole)
    if columns >= 8 { expect title.contains("←→") == (pages.size > 1) }
    expect desk.read_by(left).last() == pages[0]
    desk.press("{right}{down}")
  }
}

// From 4 by 4, the panel has a row inside it, and a column beside its scroll bar.
type Columns = Int where 4 <= it <= 120
type Rows = Int where 4 <= it <= 40
type WordCount = Int where 0 <= it <= 12

test "all of each suggestion can be read on a screen of any size" (
  columns: Columns,
  rows: Rows,
  words: WordCount,
  reason_words: WordCount?,
) {
  last: List<Str> = ["elif / cim"]
  var job = commission_of(421 * words + 2, List.filled(words, "tayyibetün: tı ye be te") + last)
  if reason_words is some(count) { job = stating(job, :number(1), "geldi ".repeat(count)) }
  check_readable(job, columns, rows)
}

test "so can a tall one between short ones" {
  job = commission_of(2, ["be / {"uzun ".repeat(60)}: elif elif / pe"])
  check_readable(job, each(20, 80), each(4..=24))
}

test "a suggestion states its own adjustment while the commission uses none" {
  var desk = Desk(commission_of(6, ["elif / cim / hemze", "!be / dal", "elif / cim"]))
  desk.press("tn+be\r\r{escape}")
  desk.press("f{down}")
  expect desk.shows("Stated addition of 2 (be)")
  desk.check_screen()
}
