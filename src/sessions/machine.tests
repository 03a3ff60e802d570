// Helpers for the tests in this folder, which run the whole program on a simulated machine. The
// commission's folder is called job.
import io
import json
import tasks
import extra/tui
import server/scenarios { HostProcess, becomes_true, main_host, read_file, start_command }
import ../commission { Commission }

pub fn open_window() -> HostProcess { start_command("job", has_terminal: true) }

// Opens a window on a folder that already holds this commission.
pub fn open_saved(job: Commission) -> HostProcess {
  scenarios.write_file("job/commission.json", json.encode(job))
  open_window()
}

pub fn screen(window: HostProcess, rows: u8 = 24) -> Text {
  var pane = tui.Pane.new(80, rows, 0)
  _ = pane.push(window.terminal_output().bytes)
  pane.frame(0).text()
}

// Types the keys, and waits for the screen to show the text.
pub fn press(window: HostProcess, keys: Str, expected: Str) {
  window.type_text(keys)
  expect becomes_true(1s, () => screen(window).contains(expected))
}

// Types the keys, and gives the program time to draw and to save.
pub fn settle(window: HostProcess, keys: Str) {
  window.type_text(keys)
  _ = tasks.sleep(1s)
}

pub fn warns_after(window: HostProcess, keys: Str) -> Bool {
  settle(window, keys)
  screen(window).contains("The proof sheet is out of date.")
}

pub fn quit(window: HostProcess) {
  window.type_text("q")
  expect window.wait_for_exit(1s) == 0
}

pub const sheet_file = "job/proof-sheet.txt"

// Presses p, and returns the lines of the sheet.
pub fn print_sheet(window: HostProcess) -> List<Text> {
  expect not warns_after(window, "p") and screen(window).contains("Saved the proof sheet")
  sheet = read_file(sheet_file) else panic("there's no sheet")
  sheet.lines().map(line => Text(line))
}

// Opens a window, and enters the year and the words of README.md's example. They total 926.
pub fn with_draft() -> HostProcess {
  window = open_window()
  settle(window, "y857\r\rnşın he re\rşehr\rabe lam dal te\rbeldetün\rntı ye be te\rtayyibetün\r")
  window
}

// Goes on to the end of that example, where the line is exact and its sheet is saved.
pub fn after_example() -> HostProcess {
  window = with_draft()
  expect not warns_after(window, "lf\r")
  _ = print_sheet(window)
  window
}

pub fn saved_job() -> Commission? {
  json.decode_strict<Commission>(try read_file("job/commission.json"))
}

pub fn files_in(folder: Str) -> List<Text?> {
  [read_file("{folder}/commission.json"), read_file("{folder}/proof-sheet.txt")]
}

// Changes the disk as another program would.
pub fn from_outside(change: fn() fails io.Error) {
  main_host().run_function(() => change() catch e { panic("can't change the disk: {e}") })
}

pub fn rename(from: Path, to: Path) { from_outside(() => io.rename(from, to)) }
