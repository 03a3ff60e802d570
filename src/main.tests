// These tests run the real main on a fake terminal. Time is simulated, so waiting takes no time.
import sockets { FakeSignals }
import system { FakeDisk, FakeEnv, FakeLog, FakeStdin, FakeStdout }
import tasks
import time
import unix { FakeTerminal }
import ./issue_date { IssueDate }
import ./keys { ctrl_c }
import ./proof_sheet
import ./samples { commission_of, conquest, stating }

with Env = FakeEnv { vars: Map(), arguments: ["fetih"] },
  Fs, Disk, FileInfo, FileControl = FakeDisk.new(),
  Log = FakeLog.new(),
  Signals = FakeSignals.new(),
  Stdin = FakeStdin { input: [], stays_open: true },
  Stdout, Console = FakeStdout.new(),
  Terminal = FakeTerminal.new()

const conquest_keys = "y857\r\rnbe lam dal te\rbeldetün\rntı ye be te\rtayyibetün\r"

fn has_logged(text: Str) -> Bool { Log.lines.any(line => line.contains(text)) }

fn store(folder: Path, job: Commission) { storage.save(lock_folder(folder), job) }

test "a commission is saved, and the next run carries on from it" {
  run_as_written()  // If the q were lost, the program would rightly keep running.
  Stdin.after(1s, "{conquest_keys}q")
  expect main() == 0 and Terminal.mode is :normal
  expect storage.load("fetih") == conquest()

  Stdin.after(1s, "xq")
  expect main() == 0
  expect storage.load("fetih")?.places == conquest().places[1..]
}

test "p saves a proof sheet of the line as it is then" {
  run_as_written()
  Stdin.after(1s, "{conquest_keys}p")
  Stdin.after(2s, "xq")
  expect main() == 0 and Stdout.out.contains("Saved the proof sheet as fetih/proof-sheet.txt")
  issued = IssueDate { date: time.date(Clock.now()) }
  expect io.read_text("fetih/proof-sheet.txt") == proof_sheet.render(conquest(), issued)
}

test "it says so if the proof sheet can't be saved" {
  run_as_written()
  store("fetih", conquest())
  Fs.free_bytes = 0
  Stdin.after(1s, "p")
  Stdin.after(2s, "q")
  expect main() == 0 and Stdout.out.contains("The proof sheet wasn't saved")
}

test "Ctrl-C isn't a success, but keeps the work" {
  run_as_written()
  Stdin.after(1s, "{conquest_keys}{ctrl_c}")
  expect main() == 130 and storage.load("fetih") == conquest()
}

test "SIGTERM keeps the work, and the terminal is put back" {
  run_as_written()
  Stdin.after(1s, conquest_keys)
  Signals.after(1010ms, :term)
  _ = main()
  expect Terminal.mode is :normal and Signals.exit_signal == :term
  expect storage.load("fetih") == conquest()
}

test "work that can't be saved brings Not saved, and is printed at the end" {
  run_as_written()
  store("fetih", conquest())
  Fs.free_bytes = 0
  Stdin.after(1s, "nhemze\r\r")
  Stdin.after(2s, "q")
  expect main() == 1 and storage.load("fetih") == conquest()
  expect Stdout.out.contains("Not saved") and Stdout.out.contains(`"hemze"`)
}

test "a damaged commission is left alone" {
  run_as_written()
  good = storage.encode(conquest())
  damaged = each(
    good.first_bytes(99),
    good.replace(`"chosen": 0`, `"chosen": 1`),
    good.replace(`"be": 2`, `"be": 2.5`),
    good.replace(`"be": 2`, `"be": -2`),
    good.replace(`"be": 2`, `"be": 2, "be": 3`),
    good.replace("is_locked", "locked"),
  )
  io.make_folders("fetih")
  io.save("fetih/commission.json", damaged)
  expect main() == 1 and has_logged("can't read the commission")
  expect io.read_text("fetih/commission.json") == damaged
}

// A commission as the first version of the program saved it, with these fields at its end.
fn load_older(last_fields: Str) -> Commission? {
  start = `{"client": "Ayşe", "year": 5, "values": {"be": 2}, "places": [{"words": [{"letters": ["be"]}]}]`
  io.make_folders("fetih")
  io.save("fetih/commission.json", "{start}{last_fields}}")
  storage.load("fetih")
}

test "an older commission opens with its adjustment, and is read as strictly as ever" {
  run_as_written()
  job = Commission { ..commission_of(5, ["be"]), client: "Ayşe", values: Map.of_pairs([("be", 2)]) }
  expect load_older("") == job
  expect load_older(`, "adjustment": {"amount": -3, "reason": "üç"}`)
    == stating(job, :number(-3), "üç")
  expect load_older(`, "adjustmnt": {"amount": 3}`) fails _
  expect load_older(`, "adjustment": {"amount": 0}`) fails _
}

test "it says so if there's no terminal" {
  Terminal.attached = false
  expect main() == 1 and has_logged("can't use the terminal")
  expect storage.load("fetih") is none
}

// Types the first keys, and the second once those have been saved. By then the terminal
// can't be put back in its normal mode.
fn run_and_lose_terminal(first: Str, second: Str) -> u8 {
  Stdin.after(1s, first)
  Stdin.after(3s, second)
  codes = tasks.map([true, false], is_program => {
    if is_program { return main() }
    _ = tasks.sleep(2s)
    Terminal.set_input_mode.answer_next(:failed(:other))
    0
  })

  codes[0]
}

test "the last change is kept if the terminal goes, even if it was an undo" {
  run_as_written()
  store("fetih", conquest())
  (key, places_left) = each(("x", 0), ("u", 2))
  code = run_and_lose_terminal("x", "{key}q")
  expect (code, storage.load("fetih")?.places.size) == (0, places_left)
}

test "any commission is read back as it was saved" (job: Commission) {
  run_as_written()
  store("fetih", job)
  loaded = storage.load("fetih")
  expect loaded == job and loaded?.values.keys() == job.values.keys()
}

test "--table-from starts a new commission with just the earlier one's table" {
  run_as_written()
  values = Map.of_pairs<letters.Name, letters.Value>([("hemze", 0), ("be", 7)])
  store("earlier", Commission { ..conquest(), values })
  Env.arguments = ["fetih", "--table-from", "earlier"]
  Stdin.after(1s, "q")
  expect main() == 0 and storage.load("fetih") == Commission { values }
  expect main() == 1 and has_logged("only for a new commission")

  Env.arguments = ["other", "--table-from", "missing"]
  expect main() == 1 and has_logged("there's no commission in")
}
