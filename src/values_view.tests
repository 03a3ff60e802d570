import ./desk { Desk }
import ./keys { down, escape }
import ./samples { commission_of, conquest }

test "v shows the value table, and Escape goes back" {
  var desk = Desk(conquest())
  desk.press("v{down}")
  expect desk.selected() == "be 2"
  desk.press(escape)
  expect desk.shows("Wording")
}

test "a new letter's form offers the unknown name, and the line is then counted" {
  var desk = Desk(commission_of(3, ["be hemze"]))
  desk.press("vn\r\r")
  expect desk.shows("Name hemze") and desk.shows("The value has to be")
  desk.press("1\r")
  expect desk.selected() == "hemze 1" and desk.shows("Total 3 Exact")
}

test "changing or removing a letter changes the total at once" {
  var desk = Desk(conquest())
  desk.press("v{down}e\r0\r")
  expect desk.selected() == "be 20" and desk.shows("Total 893 Not exact: 36 over")
  desk.press("x")
  expect desk.shows("the table has no value for be")
}

test "a table can be emptied and begun again" {
  var desk = Desk(conquest())
  desk.press("v{"x".repeat(40)}e")
  expect desk.app.job.values.is_empty() and desk.app.form is none
  desk.press("n\r2\r")
  expect desk.selected() == "be 2"
}
