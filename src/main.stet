// chronogram FOLDER [--table-from EARLIER]
//
// Shows the worksheet for the commission in FOLDER, and saves it there as it changes.
import cli
import io
import screen_io { ScreenIo }
import system
import terminal
import zone
import extra/term_ui as ui
import ./app { App }
import ./commission { Commission }
import ./issue_date { IssueDate }
import ./letters
import ./own_folder { OwnFolder }
import ./storage
import ./view

// A worksheet for composing a chronogram. FOLDER holds one commission, and is made if it's missing.
data Options {
  folder: cli.File,
  table_from: cli.File?,  // start a new commission with the value table of the one in EARLIER
}

Options is cli.Cli { folder as "FOLDER", table_from as "--table-from EARLIER" }

// How long the program has to finish after a signal such as SIGTERM.
const time_to_stop = 5s
const save_delay = 200ms

type Failure { message: LogLine }

// `saved` is what was last read from the folder or saved there.
type State { app: App, saved: Commission? }

// Nothing is saved without first finding that the folder is still this window's own.
claim never uses files except [files.read, lock_folder, OwnFolder.save]

fn lock_folder(folder: Path) -> OwnFolder {
  io.make_folders(folder) catch e { fail Failure { message: "can't make the folder: {e}" } }
  OwnFolder.lock(folder) catch e {
    if e.reason is :busy {
      fail Failure { message: "that commission is open in another window" }
    }

    fail Failure { message: "can't open the folder: {e}" }
  }
}

fn load(folder: Path) -> Commission? {
  storage.load(folder) catch e {
    fail Failure { message: "can't read the commission in {folder}: {e}" }
  }
}

fn starting_state(options: Options) -> State {
  saved = load(options.folder.path())
  earlier = options.table_from else return State {
    app: App(saved else Commission { values: letters.customary_table() }),
    saved,
  }

  if saved is not none {
    fail Failure { message: "--table-from is only for a new commission" }
  }

  source = load(earlier.path()) else fail Failure { message: "there's no commission in {earlier}" }
  State { app: App(Commission { values: source.values }), saved: none }
}

fn State.is_saved(self) -> Bool { @saved == @app.job }

fn State.save(edit self, folder: OwnFolder) {
  // A save that fails may still have replaced the file.
  @saved = none
  storage.save(folder, @app.job)
  @saved = @app.job
}

// After a failure the work goes on under "Not saved", and the save is tried again.
fn autosave(folder: OwnFolder, edit state: State) {
  if not state.is_saved() and ui.every("save", save_delay) {
    state.app.save_failure = none
    state.save(folder) catch e { state.app.save_failure = "Not saved: {e}" }
  }
}

// A sheet is dated by the clock and the zone as they're read for that very save.
claim before storage.save_sheet(_, _, issued) inside save_sheet_if_wanted {
  last Clock.now returned now
    and last local_zone returned found
    and issued == IssueDate.at(now, found)
}

// Without TZ, a computer's zone is set by this link. If it leads nowhere, `system.time_zone` gives
// UTC, as though no zone had been set.
fn has_broken_zone_link() -> Bool {
  link: Path = "/etc/localtime"
  (Env.get("TZ") is none and io.exists(link) and io.stat(link) is none) catch _ { true }
}

// Returns none if the computer is set to a zone that can't be found.
fn local_zone() -> zone.Zone? {
  if has_broken_zone_link() { return none }
  zone.local(system.time_zone()) catch zone.UnknownZone(_) { none }
}

// The zone is read each time, like the clock, since it may be changed while a commission is open.
fn today() -> IssueDate { IssueDate.at(Clock.now(), local_zone()) }

// A save that fails may still have replaced the sheet. It can't have removed it, so a sheet that's
// out of reach now, as on a drive that was unplugged, is taken to be as it was.
fn reread_sheet(folder: OwnFolder, edit current: App) {
  folder.check_in_place() catch _ { return }
  if storage.load_sheet(folder.path) is some(found) { current.set_sheet(found) }
}

fn save_sheet_if_wanted(folder: OwnFolder, edit current: App) {
  if not replace(edit current.wants_sheet, false) { return }
  sheet = storage.save_sheet(folder, current.job, today()) catch e {
    reread_sheet(folder, edit current)
    current.notice = "The proof sheet wasn't saved: {e}"
    return
  }

  current.set_sheet(sheet)
  current.notice = "Saved the proof sheet as {storage.sheet_path(folder.path).display()}"
}

// Takes over the terminal, runs the view until it ends, and then puts the terminal back.
fn run_on_screen(folder: OwnFolder, edit state: State) -> ui.Ending {
  (ending, received) = terminal.full_screen(time_to_stop, screen => with ScreenIo = screen.io() {
    ui.run(edit state, (edit draft, edit provider) => with ui.View = edit provider {
      view.show(edit draft.app)
      save_sheet_if_wanted(folder, edit draft.app)
      autosave(folder, edit draft)
    })
  })

  // If a signal stopped the program, it exits by that signal once main has returned.
  if received is some(signal) { Signals.exit_with_signal(signal) }
  ending
}

// The file, or the whole folder, may have gone since the last save.
fn State.ensure_saved(edit self, folder: OwnFolder) {
  if not (@is_saved() and storage.has_commission(folder)) { @save(folder) }
}

fn save_at_exit(folder: OwnFolder, edit state: State) {
  state.ensure_saved(folder) catch e {
    Console.print(storage.encode(state.app.job))
    fail Failure { message: "can't save the commission, so it's printed above: {e}" }
  }
}

fn run(options: Options) -> ui.Ending {
  folder = lock_folder(options.folder.path())
  var state = starting_state(options)
  state.app.set_sheet(storage.load_sheet(folder.path))
  ending = run_on_screen(folder, edit state) catch e {
    if state.saved is not none or state.app.has_been_edited() { save_at_exit(folder, edit state) }
    fail Failure { message: "can't use the terminal: {e}" }
  }

  save_at_exit(folder, edit state)
  ending
}

fn main() -> u8 {
  options = cli.read<Options>("chronogram") catch e { return cli.report(e) }
  ending = run(options) catch failure { return io.report(1, "chronogram: {failure.message}") }
  match ending {
    :quit => 0
    :interrupted => 130  // as a shell reports Ctrl-C
  }
}
