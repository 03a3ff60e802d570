import ./desk { Desk }
import ./keys { backspace, down }
import ./samples { commission_of, conquest }

test "the worksheet shows each letter's value and the running total" {
  var desk = Desk(commission_of(857, [
    "!beldetün: be lam dal te",
    "tayyibetün: tı ye be te / hoş: hı vav şın",
  ]))
  expect desk.shows("1 locked ● beldetün be 2 + lam 30 + dal 4 + te 400 436 436")
  expect desk.shows("2 ● tayyibetün tı 9 + ye 10 + be 2 + te 400 421 857")
  expect desk.shows("○ hoş hı 600 + vav 6 + şın 300 906 │")
  expect desk.shows("Total 857 Exact")
}

test "there's no running total from an unknown letter on" {
  var desk = Desk(commission_of(5, ["be", "hemze", "cim"]))
  expect desk.shows("be 2 2 2") and desk.shows("hemze ? ? ?") and desk.shows("cim 3 3 ?")
  expect desk.shows("Total ? No total, since the table has no value for hemze")
}

test "words are typed as named letters, after or before the selected one" {
  var desk = Desk(commission_of(857, []))
  expect desk.shows("Press n")
  desk.press("ntı ye be te\rtayyibetün\r")
  desk.press("ibe lam dal te\r beldetün \r")
  expect desk.app.job == conquest() and desk.selected().starts_with("1 ● beldetün")
  desk.press("nvav\r\r")
  expect desk.line() == "beldetün vav tayyibetün" and desk.shows("Not exact: 6 over")
}

test "an alternative is selected when it's added, but doesn't change the line" {
  var desk = Desk(conquest())
  desk.press("aşın he re\rşehr\r")
  expect desk.selected().starts_with("○ şehr") and desk.shows("Total 857 Exact")
}

test "e edits the selected word" {
  var desk = Desk(conquest())
  desk.press("e{backspace.repeat(2)}he\r{backspace.repeat(3)}\r")
  expect desk.shows("● belde be 2 + lam 30 + dal 4 + he 5 41 41")
}

test "Enter uses an alternative, unless the place is locked" {
  var desk = Desk(commission_of(3, ["be / cim"]))
  desk.press("l{down}\r")
  expect desk.shows("Place 1 is locked.") and desk.line() == "be"
  desk.press("l\r")
  expect desk.shows("Total 3 Exact") and not desk.shows("locked")
}

test "a locked word can't be edited or removed" {
  job = commission_of(3, ["!be"])
  var desk = Desk(job)
  desk.press(each("e", "x"))
  expect desk.shows("Place 1 is locked.") and desk.app.job == job and desk.app.form is none
}

test "x removes words until none is left" {
  var desk = Desk(conquest())
  desk.press("{down}x")
  expect desk.line() == "beldetün"
  desk.press("xx")
  expect desk.shows("No words yet")
  desk.press("ncim\r\r")
  expect desk.line() == "cim"
}

test "an adjustment is shown until it's taken away" {
  var desk = Desk(Commission { ..conquest(), year: 860 })
  desk.press("+3\rüçler geldi\r")
  expect desk.shows("Stated addition of 3: üçler geldi")
  expect desk.shows("Total 857 + 3 = 860 Exact, with a stated addition of 3")
  desk.press("+{backspace.repeat(2)}\r\r")
  expect desk.shows("No addition or subtraction") and desk.shows("Total 857 Not exact: 3 short")
}
