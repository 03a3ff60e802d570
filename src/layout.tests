// What a screen shows, and what gives way, when it's too small for everything.
import ./desk { Desk, expected_total }
import ./model
import ./samples { commission_of, conquest, stating }

// The conquest's letters make 857. With 23 added or subtracted, they make 880 or 834, and those
// numbers appear nowhere else below the heading.
type Case = plain | plain_miss | added | added_miss | subtracted | unknown_letter

fn Case.job(self) -> Commission {
  adding = stating(conquest(), :number(23))
  match self {
    :plain => conquest()
    :plain_miss => Commission { ..conquest(), year: 856 }
    :added => Commission { ..adding, year: 880 }
    :added_miss => Commission { ..adding, year: 881 }
    :subtracted => stating(Commission { ..conquest(), year: 834 }, :number(-23))
    :unknown_letter => commission_of(857, ["be lam dal te", "tı ye be te hemze"])
  }
}

const outdated = "The proof sheet is out of date."

// A narrow screen may break a row inside a word.
fn has_wrapped(shown: Str, text: Str) -> Bool {
  shown.replace(" ", "").contains(text.replace(" ", ""))
}

// A small screen may leave things out, but what it does show mustn't mislead.
fn check_honesty(job: Commission, shown: Str) {
  if not model.is_exact(job) {
    expect not shown.contains("Exact") and not shown.contains("line makes")
  }

  expect shown.count("exact") <= shown.count("Not")
  if model.stated(job) is not none
      and (shown.contains("Exact") or shown.contains(model.shown(model.total(job)))) {
    expect shown.contains("23")
  }
}

// Checks a screen with and without the sheet's warning, which has to give way to the line's
// standing.
fn check_size(job: Commission, keys: Str, columns: Int, rows: Int) {
  var desk = Desk(job), warned_desk = Desk(job)
  warned_desk.app.set_sheet(:unreadable)
  shown = desk.shown_at(columns, rows, keys)
  warned = warned_desk.shown_at(columns, rows, keys)
  check_honesty(job, shown)
  check_honesty(job, warned)

  whole = "{model.shown_adjustment(job)} {expected_total(job)}"
  if columns >= 40 and rows >= 16 and desk.app.form is none {
    expect shown.contains("{whole} ─") and warned.contains("{whole} {outdated}")
  }

  parts: List<Text> = [
    model.shown_adjustment(job),
    "Total {model.shown_total(job)}",
    model.shown_verdict(job),
  ]
  for part in parts {
    if has_wrapped(shown, part) { expect has_wrapped(warned, part) }
  }

  // Two columns are all padding, so no number of rows would show the total.
  if columns > 2 and has_wrapped(warned, "The proof") and desk.app.form is none {
    expect has_wrapped(warned, expected_total(job))
  }
}

test "no page misleads on a screen of any size" (case: Case, columns: u8, rows: u8) {
  check_size(case.job(), each("", "v", "t", "f", "e"), Int(columns), Int(rows))
}

// Drawn sizes are seldom in the narrow band where the verdict wraps or is cut off.
test "no page misleads on a cramped screen" {
  job = each(Case.added, :added_miss).job()
  check_size(job, each("", "f", "e"), each(12, 20, 30, 40), each(6..=24))
}

test "a narrow screen never shows the end of Not exact without its start" {
  check_size(Case.plain_miss.job(), "e", 17, 23)
  check_size(Case.plain_miss.job(), "", 10, 23)
  check_size(Case.added_miss.job(), "e", 11, 42)
}

test "a form doesn't cover the sheet's warning" {
  var desk = Desk(conquest())
  desk.app.set_sheet(:unreadable)
  desk.press(each("e", "yx\r\r", "+", "++elif he", "vn", "tn"))
  expect desk.app.form is not none and desk.shows(outdated) and desk.shows("Total 857 Exact")
}

test "the sheet's warning follows the verdict of an empty line, or of one that fills its rows" {
  job = commission_of(857, List.filled(each(0, 30), "tayyibetün: tı ye be te"))
  check_size(job, "", each(40, 80), each(9, 16, 24))
}

const failed_save =
  "Not saved: the disk that has the folder \"commissions/istanbul/fetih\" has no room left"

// A failed save always shows. It costs the sheet's warning a row, however long its reason is.
fn check_failed_save(job: Commission, keys: Str, columns: Int, rows: Int) {
  var desk = Desk(job), shorter_desk = Desk(job)
  desk.app.save_failure = failed_save
  if each(false, true) {
    desk.app.set_sheet(:unreadable)
    shorter_desk.app.set_sheet(:unreadable)
  }

  shown = desk.shown_at(columns, rows, keys)
  check_honesty(job, shown.replace("Not saved", ""))
  if rows > 0 and columns > "Not saved".size { expect desk.shows("Not saved") }
  if desk.app.form is not none or rows == 0 { return }
  if columns >= 40 and rows >= 16 { expect has_wrapped(shown, failed_save) }
  if has_wrapped(shorter_desk.shown_at(columns, rows - 1, keys), outdated) {
    expect has_wrapped(shown, outdated)
  }
}

test "no page or form hides Not saved on a screen of any size" (case: Case, columns: u8, rows: u8) {
  check_failed_save(case.job(), each("", "v", "t", "f", "e", "u"), Int(columns), Int(rows))
}

test "no page or form hides Not saved on a short screen" {
  check_failed_save(Case.added_miss.job(), each("", "f", "e", "u"), each(10, 30, 80), each(1..=16))
}
