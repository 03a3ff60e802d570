// Typing in a form, and correcting one that's refused.
import ./desk { Desk }
import ./keys { backspace, clear, down, end, escape, home, left, right }
import ./samples { commission_of, conquest, two_cities, with_three_adjustments }

test "y sets the year and the client" {
  var desk = Desk(Commission { ..conquest(), year: none })
  desk.press("y857\rAyşe Hanım\r")
  expect desk.shows("for Ayşe Hanım Year 857") and desk.shows("Total 857 Exact")
}

test "a word is added up while it's typed, and keys are only text there" {
  var desk = Desk(conquest())
  desk.press("nhı re")
  expect desk.shows("hı 600 + re 200 = 800")
  desk.press(" q")
  expect desk.shows("hı 600 + re 200 + q ? = ?") and not desk.session.has_quit()
  desk.press(escape)
  expect desk.app.job == conquest() and desk.app.form is none
}

test "a spelled adjustment is added up while it's typed, and can be respelled" {
  var desk = Desk(Commission { ..conquest(), year: 863 })
  desk.press("++elif he")
  expect desk.shows("elif 1 + he 5 = 6")
  desk.press("\râh\r")
  expect desk.shows("Stated addition of 6 (elif he): âh")
  expect desk.shows("Total 857 + 6 = 863 Exact, with a stated addition of 6")
  desk.press("+ be\r\r")
  expect desk.shows("Stated addition of 8 (elif he be): âh")
}

test "a word with no letters is refused, and the form stays open" {
  var desk = Desk(conquest())
  desk.press("n , \rharâb\r")
  expect desk.shows("A word needs at least one letter.") and desk.shows("Reading harâb")
  expect desk.app.job == conquest()
}

test "a word that its place already has is refused, and the form stays open" {
  job = commission_of(857, [two_cities])
  var desk = Desk(job)
  desk.press(each("aŞIN, HE, RE\rşehr\r", "{down}e{clear}şın he re\r{clear}şehr\r"))
  expect desk.shows("That place already has this word.")
    and desk.shows("Reading şehr")
    and desk.app.job == job
}

test "the same letters may have another reading, and the same word another place" {
  var desk = Desk(commission_of(857, [two_cities]))
  desk.press("aşın he re\rşehir\rnşın he re\rşehr\r")
  expect desk.app.job == commission_of(857, ["{two_cities} / şehir: şın he re", "şehr: şın he re"])
}

test "a refused year or amount is corrected in its own field" {
  var desk = Desk(conquest())
  desk.press("y{clear}14480\rAyşe\r")
  expect desk.shows("The year has to be")
  desk.press("{backspace}\r\r")
  expect desk.app.job.year == 1448 and desk.app.job.client == "Ayşe"

  desk.press("+3x\relif-be\r")
  expect desk.shows("The amount has to be")
  desk.press("{backspace}\r\r")
  expect desk.app.job.adjustments.in_use() == Adjustment { amount: :number(3), reason: "elif-be" }
}

test "a wrong or repeated amount is refused, with the cursor in Amount" {
  amount = each("elif he", "+", "+3x", "+10000", "+ ELİF, HE")
  var desk = Desk(with_three_adjustments(863))
  desk.press("{each("+", "tn")}{amount}\râh\r")
  expect desk.session.focused_name() == "Amount" and desk.app.job == with_three_adjustments(863)
  expect desk.shows("You already have this adjustment.") == (amount == "+ ELİF, HE")
}

test "a refused letter has the cursor in Value, unless its name is wrong too" {
  var desk = Desk(conquest())
  desk.press("vnhemze\r1x\r")
  expect desk.session.focused_name() == "Value"
  desk.press("{backspace}\r")
  expect desk.app.job.values.get("hemze") == 1

  desk.press("nbe\rx\r")
  expect desk.session.focused_name() == "Name" and desk.shows("The table already has be.")
}

// Each way that each form can be refused, with the keys that open it.
table Mistake       | opening: Str | first: Str  | second: Str | is_in_first: Bool {
  no_letters_after  | "n"          | ","         | "şehr"      | true
  no_letters_before | "i"          | ""          | "şehr"      | true
  empty_alternative | "a"          | " "         | "şehr"      | true
  emptied_word      | "e"          | ""          | "şehr"      | true
  repeat_added      | "a"          | "şın he re" | "şehr"      | true
  repeat_by_edit    | "{down}e"    | "şın he re" | "şehr"      | true
  year              | "y"          | "14480"     | "Ayşe"      | true
  amount            | "+"          | "3x"        | "elif-be"   | true
  unsigned_letters  | "tn"         | "elif he"   | "âh"        | true
  sign_alone        | "tn"         | "+"         | "âh"        | true
  two_names         | "vn"         | "lam elif"  | "31"        | true
  taken_name        | "vn"         | "be"        | "2"         | true
  new_value         | "vn"         | "hemze"     | "1x"        | false
  name_and_value    | "vn"         | ""          | "x"         | true
  taken_rename      | "ve"         | "be"        | "1"         | true
  edited_value      | "ve"         | "elif"      | "10000"     | false
  rename_and_value  | "ve"         | "be"        | "x"         | true
}

// Keys that leave the cursor anywhere in a field.
const cursor_keys: List<Text> = [left, right, home, end]

test "after any refusal, the next key goes at the end of the wrong field, and nothing is lost" (
  moves: [u8; 3],
) {
  mistake = each(Mistake.all)
  job = commission_of(857, [two_cities])
  wander = moves[..].map(move => cursor_keys[move % cursor_keys.size]).join("")
  var desk = Desk(job)
  desk.press("{mistake.opening}{clear}{mistake.first}{wander}\r{clear}{mistake.second}{wander}\r")

  // She may try it again as it is.
  if each(false, true) {
    desk.press(if mistake.is_in_first { "{wander}\r\r" } else { "{wander}\r" })
  }

  desk.press("#")
  (in_first, in_second) = if mistake.is_in_first { ("#", "") } else { ("", "#") }
  expect desk.app.form?.first == "{mistake.first}{in_first}"
  expect desk.app.form?.second == "{mistake.second}{in_second}"
  expect desk.app.job == job
}

test "keys that are typed ahead of a refusal go to the wrong field's end too" {
  var desk = Desk(conquest())
  desk.press("yxx\r\r{backspace}\r\r{backspace}\r\ry{clear}14480{home}\rAyşe\r{backspace}\r\r")
  expect desk.app.job.year == 1448 and desk.app.job.client == "Ayşe"
}
