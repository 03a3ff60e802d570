// Types into the built program, PROGRAM, on a terminal of its own, and checks what it draws and
// saves.
import exec
import file_details
import io
import net
import random
import settings
import system
import tasks
import zone
import extra/tui

// Plays the program's output on `screen`, which is a terminal emulator, until that shows `text`.
fn wait_for(terminal: net.Conn, edit screen: tui.Pane, text: Str) {
  while not screen.frame(0).text().contains(text) {
    output = tasks.limit_waits(30s, () => terminal.next()) catch _ { none }
    _ = screen.push(output else panic("it didn't show {text}, but {screen.frame(0).text()}"))
  }
}

// Each step has the keys to type and the text to wait for. Then it quits.
fn play(steps: [(Str, Str)], variables: [exec.EnvVar] = []) {
  program = settings.program("PROGRAM") else panic("PROGRAM isn't set")
  options = exec.Start {
    input: :terminal,
    output: :terminal,
    rows: 24,
    columns: 80,
    settings: variables,
    input_permit: exec.any_input(),
  }

  :started(child) = exec.start("{program} job", options) else panic("it didn't start")
  terminal = Exec.stream(child, :input) else panic("it has no terminal")
  var screen = tui.Pane.new(80, 24, 0)
  wait_for(terminal, edit screen, "Wording")
  for (keys, expected) in steps {
    terminal.add(keys.bytes)
    wait_for(terminal, edit screen, expected)
  }

  terminal.add("q".bytes)

  // Read to the end, since it can't end while the terminal's buffer is full.
  while tasks.limit_waits(30s, () => terminal.next()) is not none {}
  if not exec.wait_for_end(child) is :exited(0) { panic("it didn't end cleanly") }
}

fn sheet_after(steps: [(Str, Str)]) -> Text {
  play(steps)
  io.read_text("job/proof-sheet.txt")
}

fn check_readme_example() {
  sheet = sheet_after([
    ("y857\r\r", "Year 857"),
    ("nşın he re\rşehr\r", "352 short"),
    ("abe lam dal te\rbeldetün\r", "436"),
    ("ntı ye be te\rtayyibetün\rl", "69 over"),
    ("f", "1 line makes the year."),
    ("\rp", "Saved the proof sheet"),
  ])
  if not sheet.contains("beldetün tayyibetün") or not sheet.ends_with("Result      Exact\n") {
    panic("the sheet is wrong: {sheet}")
  }
}

fn issued_now(zone_name: Str) -> Text {
  match zone.parse_tzif(system.time_zone_named(zone_name)) {
    some(found) => found.format("Issued %-d %B %Y", Clock.now())
    none => zone.format("Issued %-d %B %Y (UTC)", Clock.now())
  }
}

// The real clock and zone files, read within the program's limits. Midnight may pass as it runs.
fn check_date(zone_name: Setting) {
  earlier = issued_now(zone_name)
  play([("p", "Saved the proof sheet")], [exec.EnvVar { name: "TZ", value: zone_name }])
  sheet = io.read_text("job/proof-sheet.txt")
  if not [earlier, issued_now(zone_name)].has(sheet.lines()[1]) {
    panic("the date is wrong in {zone_name}: {sheet}")
  }
}

const outdated = "The proof sheet is out of date."

// Reading a pipe would wait for ever.
fn check_pipe_as_sheet() {
  io.remove("job/proof-sheet.txt")
  file_details.make_pipe("job/proof-sheet.txt", 0o600)
  play([("", outdated)])
}

// The search's work grows with the year less the adjustment, so both are at their limits.
fn save_largest_commission() {
  var rng = random.new(1)
  values = List.filled_by(700, value => "\"v{value}\": {value}").join(",")
  places = List.filled_by(60, _ => {
    words = List.filled_by(40, _ => "\{\"letters\": [\"v{rng.below(700)}\"]}").join(",")
    "\{\"words\": [{words}]}"
  })

  io.make_folders("job")
  io.save(
    "job/commission.json",
    """
      \{"year": 9999, "adjustment": \{"amount": -9999},
      "values": \{{values}}, "places": [{places.join(",")}]}
      """,
  )
}

fn check_largest_goal() {
  save_largest_commission()
  sheet = sheet_after([
    ("tl", "locked"),
    ("\x1b", "Wording"),
    ("f", "More than 100 lines"),
    ("\rp", "Saved the proof sheet"),
  ])
  if not sheet.contains("19998 - 9999 = 9999") { panic("the sheet is wrong: {sheet}") }
  play([("x", outdated)])
}

// A spelled subtraction may be larger still.
fn check_forty_adjustments() {
  save_largest_commission()
  numbers = List.filled_by(38, at => "n+{at + 1}\r\r").join("")
  sheet = sheet_after([
    ("t{numbers}n-{"v699 ".repeat(20)}\r\r", "-13980"),
    ("\x1b", "Wording"),
    ("f", "Here are the first 100."),
    ("\rp", "Saved the proof sheet"),
  ])
  if not sheet.ends_with("Result      Exact\n") { panic("the sheet is wrong: {sheet}") }
}

fn main() {
  check_readme_example()

  // These two are 25 hours apart, so they never have the same day.
  check_date("Pacific/Kiritimati")
  check_date("Pacific/Pago_Pago")
  check_date("Nowhere/Land")

  check_pipe_as_sheet()
  io.remove_tree("job")
  check_largest_goal()
  check_forty_adjustments()
}
