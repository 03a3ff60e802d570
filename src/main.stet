// chronogram FOLDER [--table-from EARLIER]
//
// Shows the worksheet for the commission in FOLDER, and saves it there as it changes.
import cli
import io
import screen_io { ScreenIo }
import terminal
import extra/term_ui as ui
import ./app { App }
import ./commission { Commission }
import ./letters
import ./own_folder { OwnFolder }
import ./saving { State }
import ./storage
import ./view

// A worksheet for composing a chronogram. FOLDER holds one commission, and is made if it's missing.
data Options {
  folder: cli.File,
  table_from: cli.File?,  // start a new commission with the value table of the one in EARLIER
}

Options is cli.Cli { folder as "FOLDER", table_from as "--table-from EARLIER" }

// How long the program has to finish after a signal such as SIGTERM.
const time_to_stop = 5s

type Failure { message: LogLine }

// Nothing is saved without first finding that the folder is still this window's own.
claim never uses files except [files.read, lock_folder, OwnFolder.save]

// Every sheet is saved by the one function that's proved to date it.
claim never uses storage.save_sheet except [State.save_sheet_if_wanted]

fn lock_folder(folder: Path) -> OwnFolder {
  io.make_folders(folder) catch e { fail Failure { message: "can't make the folder: {e}" } }
  OwnFolder.lock(folder) catch e {
    if e.reason is :busy {
      fail Failure { message: "that commission is open in another window" }
    }

    fail Failure { message: "can't open the folder: {e}" }
  }
}

fn load(folder: Path) -> Commission? {
  storage.load(folder) catch e {
    fail Failure { message: "can't read the commission in {folder}: {e}" }
  }
}

fn starting_state(options: Options) -> State {
  saved = load(options.folder.path())
  earlier = options.table_from else return State {
    app: App(saved else Commission { values: letters.customary_table() }),
    saved,
  }

  if saved is not none {
    fail Failure { message: "--table-from is only for a new commission" }
  }

  source = load(earlier.path()) else fail Failure { message: "there's no commission in {earlier}" }
  State { app: App(Commission { values: source.values }), saved: none }
}

// Takes over the terminal, runs the view until it ends, and then puts the terminal back.
fn run_on_screen(folder: OwnFolder, edit state: State) -> ui.Ending {
  (ending, received) = terminal.full_screen(time_to_stop, screen => with ScreenIo = screen.io() {
    ui.run(edit state, (edit draft, edit provider) => with ui.View = edit provider {
      view.show(edit draft.app)
      draft.save_sheet_if_wanted(folder)
      draft.autosave(folder)
    })
  })

  // If a signal stopped the program, it exits by that signal once main has returned.
  if received is some(signal) { Signals.exit_with_signal(signal) }
  ending
}

fn save_or_print(folder: OwnFolder, edit state: State) {
  state.ensure_saved(folder) catch e {
    Console.print(storage.encode(state.app.job))
    fail Failure { message: "can't save the commission, so it's printed above: {e}" }
  }
}

fn run(options: Options) -> ui.Ending {
  folder = lock_folder(options.folder.path())
  var state = starting_state(options)
  state.app.set_sheet(storage.load_sheet(folder.path))
  ending = run_on_screen(folder, edit state) catch e {
    if state.saved is not none or state.app.has_been_edited() { save_or_print(folder, edit state) }
    fail Failure { message: "can't use the terminal: {e}" }
  }

  save_or_print(folder, edit state)
  ending
}

fn main() -> u8 {
  options = cli.read<Options>("chronogram") catch e { return cli.report(e) }
  ending = run(options) catch failure { return io.report(1, "chronogram: {failure.message}") }
  match ending {
    :quit => 0
    :interrupted => 130  // as a shell reports Ctrl-C
  }
}
