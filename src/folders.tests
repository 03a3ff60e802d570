// Whole sessions in which the commission's folder is moved or replaced while it's open.
import io
import json
import server/scenarios { HostProcess, main_host, read_file }
import ./commission { Commission }
import ./main
import ./samples { commission_of }
import ./sessions { open_window, press, quit, saved_job, screen, settle, warns_after }

fn rename(from: Path, to: Path) {
  main_host().run_function(() => io.rename(from, to) catch e { panic("can't rename: {e}") })
}

fn files_in(folder: Str) -> List<Text?> {
  [read_file("{folder}/commission.json"), read_file("{folder}/proof-sheet.txt")]
}

// The commission that a window printed as it ended.
fn printed_job(window: HostProcess) -> Commission? {
  output = window.terminal_output()
  json.decode_strict<Commission>(output[(try output.find('{'))..(try output.find_last('}')) + 1])
}

// Returns a window whose folder is now called fetih, and one that has Ayşe's commission in job.
fn two_windows() -> (HostProcess, HostProcess) {
  first = open_window()
  settle(first, "y857\r\rnbe lam dal te\r\r")
  rename("job", "fetih")
  second = open_window()
  settle(second, "y1448\rAyşe\rnelif\r\rp")
  (first, second)
}

test "a window doesn't save into another commission that has taken its folder's name"
    with scenarios {
  scenarios.run(main.main, autostart: false, () => {
    (first, second) = two_windows()
    if each(false, true) { quit(second) }
    hers = files_in("job")
    press(first, "l", "Not saved")
    expect not warns_after(first, "p") and screen(first).contains("The proof sheet wasn't saved")
    first.type_text("q")
    expect first.wait_for_exit(1s) == 1 and files_in("job") == hers
    expect printed_job(first) == commission_of(857, ["!be lam dal te"])
  })
}

test "saving resumes once the folder is back under its name" with scenarios {
  scenarios.run(main.main, autostart: false, () => {
    (first, second) = two_windows()
    hers = files_in("job")
    press(first, "lp", "Not saved")
    quit(second)
    rename("job", "ayse")
    rename("fetih", "job")
    settle(first, "")
    expect not screen(first).contains("Not saved")
    quit(first)
    expect saved_job() == commission_of(857, ["!be lam dal te"]) and files_in("ayse") == hers
  })
}
