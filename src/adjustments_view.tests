import ./desk { Desk }
import ./keys { backspace, down, escape, home }
import ./samples { commission_of, conquest, two_cities, with_three_adjustments }

// The keys that select this row of a list, counting from 0.
fn to_row(row: Size) -> Text { "{home}{down.repeat(row)}" }

test "t lists the adjustments, and n adds one at the end without using it" {
  var desk = Desk(commission_of(863, [two_cities, "tayyibetün: tı ye be te"]))
  desk.press("tn+elif he\râh\rn-3\rüçler gitti\rn-dal ye vav\rdîv çıktı\r")
  expect desk.app.job == with_three_adjustments(863) and desk.shows("Total 926 Not")
  expect desk.shows("● No addition or subtraction") and desk.shows("○ +6 elif 1 + he 5 âh")
  expect desk.shows("○ -3 üçler gitti")
  expect desk.selected() == "○ -20 dal 4 + ye 10 + vav 6 dîv çıktı"

  desk.press("{to_row(1)}n{each("", "0")}\rhiç\r")
  expect desk.app.job == with_three_adjustments(863) and desk.selected().ends_with("âh")
  desk.press(escape)
  expect desk.shows("Wording")
}

test "a row can be used, edited and removed, and each of those undone" {
  var desk = Desk(with_three_adjustments(863))
  desk.press("t{to_row(2)}\r")
  expect desk.selected() == "● -3 üçler gitti" and desk.shows("○ No addition or subtraction")
  desk.press("e{backspace}7\r\r")
  expect desk.shows("Total 926 - 7 = 919")
  desk.press("x")
  expect desk.shows("● No addition or subtraction") and not desk.shows("üçler")
  desk.press("uuu")
  expect desk.app.job == with_three_adjustments(863)
}

test "the first row can't be edited or removed" {
  var desk = Desk(with_three_adjustments(863))
  desk.press("t{each("e", "x")}")
  expect desk.shows("The first row can't be edited or removed.")
  expect desk.app.job == with_three_adjustments(863) and desk.app.form is none
}

test "l locks the row in use, whichever is selected, and the others can still be edited" {
  var desk = Desk(with_three_adjustments(857))
  desk.press("+-69\r\rt{to_row(1)}l{to_row(4)}")
  expect desk.selected() == "● -69 locked"
  job = copy desk.app.job
  desk.press(each("e", "+", "x", "{to_row(0)}\r", "{to_row(1)}\r"))
  expect desk.shows("The adjustment is locked.") and desk.app.job == job and desk.app.form is none

  desk.press("{to_row(1)}e\r!\r")
  expect desk.selected().ends_with("âh!")
  desk.press("x")
  expect desk.shows("● -69 locked") and not desk.shows("âh")
  desk.press("l{to_row(3)}x")
  expect desk.shows("Total 926 Not")
}

test "with the first row locked, + can't state an adjustment, but n can list one" {
  var desk = Desk(conquest())
  desk.press("tln+3\r\r")
  expect desk.shows("● No addition or subtraction locked") and desk.selected() == "○ +3"
  desk.press(escape)
  desk.press("+")
  expect desk.shows("The adjustment is locked.") and desk.app.form is none
}
