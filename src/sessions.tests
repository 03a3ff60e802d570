// Whole sessions on a simulated machine, with other windows, kills and power cuts.
import json
import tasks
import extra/tui
import server/scenarios { HostProcess, becomes_true, main_host, read_file, start_command }
import ./commission { Commission }
import ./main
import ./phrases

fn screen(window: HostProcess) -> Text {
  var pane = tui.Pane.new(80, 24, 0)
  _ = pane.push(window.terminal_output().bytes)
  pane.frame(0).text()
}

// Types the keys, and waits for the screen to show the text.
fn press(window: HostProcess, keys: Str, expected: Str) {
  window.type_text(keys)
  expect becomes_true(1s, () => screen(window).contains(expected))
}

fn open_window() -> HostProcess { start_command("job", has_terminal: true) }

fn saved_line() -> Text? {
  phrases.line(json.decode_strict<Commission>(try read_file("job/commission.json")))
}

test "a second window is kept out until the first has gone" with scenarios {
  scenarios.run(main.main, autostart: false, () => {
    first = open_window()
    press(first, "nelif\r\r", "Total 1")
    second = open_window()
    expect second.wait_for_exit(1s) == 1 and screen(second).contains("open in another window")

    expect becomes_true(1s, () => saved_line() == "elif")
    first.signal(:kill)
    _ = first.wait_for_exit(1s)
    press(open_window(), "nbe\r\r", "Total 3")
  })
}

test "a warning goes once the disk has room, and the work is saved" with scenarios {
  scenarios.run(main.main, autostart: false, () => {
    window = open_window()
    press(window, "nelif\r\r", "Total 1")
    main_host().edit_disk(disk => disk.free_bytes = 0)
    press(window, "nbe\r\r", "Not saved")
    main_host().edit_disk(disk => disk.free_bytes = 1_000_000)
    expect becomes_true(1s, () => not screen(window).contains("Not saved"))
    expect saved_line() == "elif be"
  })
}

test "whatever fails, the folder holds a whole version, and the last after a clean exit"
    with scenarios {
  scenarios.run(main.main, autostart: false, () => {
    first = open_window()
    first.type_text("nelif\r\rq")
    expect first.wait_for_exit(1s) == 0

    var exit_code: Int? = none
    simulate(() => {
      window = open_window()
      window.type_text("nbe\r\r")
      _ = tasks.sleep(1s)
      window.type_text("ncim\r\rq")
      exit_code = window.wait_for_exit(1m)
    })

    main_host().power_loss()
    line = saved_line() else panic("the commission is gone")
    expect line is "elif" | "elif be" | "elif be cim"
    if exit_code == 0 { expect line == "elif be cim" }
  })
}
