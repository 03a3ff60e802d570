// Listing suggestions, telling them apart, and reading one that's taller than its panel.
import ./commission { Place }
import ./desk { Desk, expected_suggestion }
import ./keys { clear, down, escape, left, right }
import ./proof_sheet
import ./samples {
  SimilarWord, SimilarWords, commission_of, draft, stating, with_three_adjustments,
}

test "f lists the exact lines, and Enter uses the selected one" {
  var desk = Desk(commission_of(11, ["elif / cim", "!vav / be", "be / dal / hemze"]))
  desk.press("f")
  expect desk.shows("2 lines make the year. Left out: 1 word with an unknown letter.")
  expect desk.shows("cim vav be") and desk.shows("elif vav dal")
  expect desk.line() == "elif vav be"
  desk.press(down)
  selected = desk.selected()
  desk.press("\r")
  expect selected == "{desk.line()} 1 change Total 11 Exact" and desk.shows("Wording")
}

test "f says if there are more lines than it lists" {
  var desk = Desk(commission_of(14, List.filled(7, "be / pe")))
  desk.press("f")
  expect desk.shows("More than 100 lines make the year. Here are 100 that change least.")
}

test "f says why it can't search" {
  var desk = Desk(commission_of(none, ["be", "hemze"]))
  desk.press("f")
  expect desk.shows("Enter the year first.")
  desk.press("y2\r\rf")
  expect desk.shows("Place 2 can't be counted")
  desk.press("xxf")
  expect desk.shows("Enter the wording first.")
}

test "a near miss isn't called exact, until its gap is stated" {
  var desk = Desk(commission_of(13, ["elif / ye / kef"]))
  desk.press("f")
  expect desk.shows("No choice of your words makes the year.") and not desk.shows("Exact")
  expect desk.selected() == "ye 1 change Total 10 Not exact: 3 short"
  expect desk.shows("Total 20 Not exact: 7 over")
  desk.press(escape)
  expect desk.line() == "elif"
  desk.press("++3\r\rf")
  expect desk.selected()
    == "ye Stated addition of 3 1 change Total 10 + 3 = 13 Exact, with a stated addition of 3"
}

// Presses f, and returns what each suggestion shows. It leaves the last one selected.
fn Desk.find(edit self) -> List<Text> {
  @press(escape)
  @press("f")
  :suggestions(found) = copy @app.page else return []
  var shown = List<Text>()
  for _ in found.lines {
    shown.push(@selected())
    @press(down)
  }

  shown
}

test "the search goes by a value that she has just edited" {
  var desk = Desk(draft())
  desk.press("v{down}\r")
  expect desk.shows("Edit be")
  desk.press("\r{clear}3\r")
  expect desk.shows("Total 927 Not exact: 70 over")
  expect desk.find() == ["beldetün tayyibetün 1 change Total 859 Not exact: 2 over"]
}

const with_ah = "Stated addition of 6 (elif he): âh"
const exact_with_six = "Total 857 + 6 = 863 Exact, with a stated addition of 6"

test "Enter takes a suggestion's words and adjustment, as one step to undo" {
  var desk = Desk(with_three_adjustments(863))
  expect desk.find() == ["beldetün tayyibetün {with_ah} 2 changes {exact_with_six}"]
  desk.press("\r")
  expect desk.shows("Wording") and desk.shows(with_ah) and desk.shows(exact_with_six)
  desk.press("u")
  expect desk.app.job == with_three_adjustments(863)
}

test "a line with no adjustment is listed first, unless the adjustment is locked" {
  var desk = Desk(with_three_adjustments(857))
  desk.press("+-69\r\r")
  [first, second] = desk.find() else panic("there are two lines")
  expect first == "beldetün tayyibetün No addition or subtraction 2 changes Total 857 Exact"
  expect second.starts_with(
    "şehr tayyibetün Stated subtraction of 69 0 changes Total 926 - 69 = 857"
  )
  desk.press(escape)
  desk.press("tl")
  expect desk.find() == [second]
}

test "the nearest lines are taken over all rows, and two rows are never combined" {
  (year, keys, short, over) = each(
    (860, "", "Total 857 Not exact: 3 short", "Total 857 + 6 = 863 Not exact: 3 over"),
    (900, "", "Total 857 + 6 = 863 Not exact: 37 short", "Total 926 - 20 = 906 Not exact: 6 over"),
    (900, "tl", "Total 857 Not exact: 43 short", "Total 926 Not exact: 26 over"),
  )
  var desk = Desk(with_three_adjustments(year))
  desk.press(keys)
  expect desk.find() is [below, above] and below.contains(short) and above.contains(over)
}

test "an adjustment with an unknown letter is left out, and stops the search if it's locked" {
  var desk = Desk(with_three_adjustments(863))
  lines = desk.find()
  desk.press(escape)
  desk.press("tn+hemze vav\r\r")
  expect desk.selected() == "○ +? hemze ? + vav 6"
  expect desk.find() == lines and desk.shows("Left out: 1 adjustment with an unknown letter.")

  desk.press(escape)
  desk.press("t\r")
  expect desk.shows("Total 926 + ? = ? No total, since the table has no value for hemze")
  expect desk.find() == lines
  desk.press(escape)
  desk.press("tl")
  expect desk.find().is_empty() and desk.shows("The locked adjustment can't be counted")

  desk.press("vn\r0\r")
  expect desk.shows("Total 926 + 6 = 932")
  expect desk.find()
    == ["beldetün tayyibetün Stated addition of 6 (hemze vav) 1 change {exact_with_six}"]
}

test "f counts the words and the adjustments that it left out, but none that a lock kept out" {
  var desk = Desk(commission_of(2, ["be / hemze"]))
  desk.press("tn+x\r\rn-x\r\r")
  expect desk.find().size == 1 and desk.shows("Left out: 1 word and 2 adjustments with an unknown")
  desk.press(escape)
  desk.press("tl")
  expect desk.find().size == 1 and desk.shows("Left out: 1 word with an unknown letter.")
}

test "suggestions tell apart adjustments of the same worth and reason" {
  var desk = Desk(with_three_adjustments(863))
  desk.press("tn+vav\râh\rn+6\râh\rn-elif he\râh\r")
  stated: List<Text> = [with_ah, "Stated addition of 6 (vav): âh", "Stated addition of 6: âh"]
  expect desk.find()
    == stated.map(named => "beldetün tayyibetün {named} 2 changes {exact_with_six}")
}

const two_beldes = "belde: be lam dal he / belde: be lam dal te"

test "suggestions spell out the words that share a reading" {
  job = commission_of(462, [two_beldes, "tayyibe: tı ye be he / tayyibe: tı ye be te"])
  var desk = Desk(job)
  desk.press("f")
  expect desk.shows("2 lines make the year.")
  expect desk.selected() == "belde (be lam dal he) tayyibe (tı ye be te) 1 change Total 462 Exact"
  desk.press(down)
  expect desk.selected() == "belde (be lam dal te) tayyibe (tı ye be he) 1 change Total 462 Exact"

  desk.press("\r")
  expect desk.line() == "belde tayyibe" and not desk.render().text().contains("(")
  expect proof_sheet.render(desk.app.job, samples.ninth_of_march).lines().has("Line  belde tayyibe")
  expect not proof_sheet.render(desk.app.job, samples.ninth_of_march).contains("(")
}

test "near misses spell out words that share a reading, and leave other words plain" {
  var desk = Desk(commission_of(450, [two_beldes, "tayyibe: tı ye be he"]))
  desk.press("f")
  expect desk.selected() == "belde (be lam dal he) tayyibe 0 changes Total 67 Not exact: 383 short"
  desk.press(down)
  expect desk.selected() == "belde (be lam dal te) tayyibe 1 change Total 462 Not exact: 12 over"
}

fn name_seen(word: SimilarWord) -> Text {
  if word.reading is :absent { word.letters.names.replace(" ", "-") } else { word.reading.seen }
}

// The last place has a word of the same name too, which isn't one of the choices.
test "a suggestion shows a word's letters just when its name leaves them in doubt" (
  words: SimilarWords,
  is_locked: Bool,
) {
  var job = commission_of(each(8, 9), ["dâr ı: elif"])
  job.places.insert(0, Place { words: words.map(word => word.word()), is_locked })
  var desk = Desk(job)
  desk.press("f")
  :suggestions(found) = copy desk.app.page else return
  for line in found.lines {
    used = words[line.places[0].chosen]
    is_in_doubt =
      words.any(other => name_seen(other) == name_seen(used) and other.letters != used.letters)
    expect desk.selected().count("(") == if is_in_doubt { 1 } else { 0 }
    expect desk.selected().contains(" ({used.letters.names}) dâr ı ") == is_in_doubt
    desk.press(down)
  }
}

// Two lines make the year, and they differ only in the last of their 60 words.
fn sixty_places() -> Commission {
  last: List<Str> = ["elif / first: be dal / second: elif he"]
  commission_of(2779, List.filled(59, "be lam dal ye elif") + last)
}

test "Right and Left read a tall suggestion, and Enter uses it from its end" {
  var desk = Desk(sixty_places()), endings = List<Text>()
  desk.press("f")
  for at in 0..2 {
    start = desk.selected()
    expect desk.shows("2 lines make the year") and desk.shows("… rows 1–13 of 16")
    expect desk.shows("right read on") and desk.shows("left read back")
    desk.press(right)
    endings.push(desk.selected().split_text("be-lam-dal-ye-elif ").last() else "")
    desk.press(left)
    expect desk.selected() == start
    desk.press("{right}\r")
    expect endings[at].starts_with(desk.app.job.places[59].word().reading)
    desk.press("uf{right}{down}")
  }

  expect endings.sorted() == ["first 1 change Total 2779 Exact", "second 1 change Total 2779 Exact"]
}

test "a suggestion that was scrolled shows whole once the window is tall enough" {
  var desk = Desk(sixty_places())
  desk.press("f{right}")
  expect desk.shows("rows 4–16 of 16")
  :suggestions(found) = copy desk.app.page else panic("it didn't search")

  desk.session.resize((80, 40))
  expect desk.shows("Suggestions ─") and not desk.shows("read on")
  expect desk.selected().replace(" ", "")
    == expected_suggestion(sixty_places(), found.lines[0]).replace(" ", "")
  expect ui.highlighted_text(desk.render()).lines().size == 16
}

// Presses the key until it scrolls no further, and returns what was selected on each screen,
// without its spaces.
fn Desk.read_by(edit self, key: Str) -> List<Text> {
  var pages = List<Text>()
  loop {
    before = @app.suggestion_scroll
    pages.push(@selected().replace(" ", ""))
    @press(key)
    if @app.suggestion_scroll == before { return pages }
  }
}

// The pages follow on from each other, except that the last may repeat some of the one before.
fn are_all_of(pages: [Text], whole: Str) -> Bool {
  (start, last) = (pages[..pages.size - 1].join(""), pages[pages.size - 1])
  whole.starts_with(start) and whole.ends_with(last) and start.size + last.size >= whole.size
}

fn check_readable(job: Commission, columns: Int, rows: Int) {
  var desk = Desk(job)
  _ = desk.shown_at(columns, rows, "f")
  :suggestions(found) = copy desk.app.page else panic("it didn't search")
  for line in found.lines {
    whole = expected_suggestion(job, line).replace(" ", "")
    title = Text(desk.render().text().lines()[1])
    pages = desk.read_by(right)
    expect are_all_of(pages, whole)
      or are_all_of(pages, summary(job, found).replace(" ", "") + whole)
    if columns >= 8 { expect title.contains("←→") == (pages.size > 1) }
    expect desk.read_by(left).last() == pages[0]
    desk.press("{right}{down}")
  }
}

// From 4 by 4, the panel has a row inside it, and a column beside its scroll bar.
type Columns = Int where 4 <= it <= 120
type Rows = Int where 4 <= it <= 40
type WordCount = Int where 0 <= it <= 12

test "all of each suggestion can be read on a screen of any size" (
  columns: Columns,
  rows: Rows,
  words: WordCount,
  reason_words: WordCount?,
) {
  last: List<Str> = ["elif / cim"]
  var job = commission_of(421 * words + 2, List.filled(words, "tayyibetün: tı ye be te") + last)
  if reason_words is some(count) { job = stating(job, :number(1), "geldi ".repeat(count)) }
  check_readable(job, columns, rows)
}

test "all of a tall suggestion can be read between short ones" {
  job = commission_of(2, ["be / {"uzun ".repeat(60)}: elif elif / pe"])
  check_readable(job, each(20, 80), each(4..=24))
}
