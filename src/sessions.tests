// Whole sessions on a simulated machine, with other windows, kills and power cuts.
import json
import tasks
import time
import server/scenarios { HostProcess, becomes_true, main_host, read_file, read_file_bytes }
import ./commission
import ./issue_date { IssueDate }
import ./keys { backspace, clear, down, end, escape, home, up }
import ./main
import ./phrases
import ./proof_sheet
import ./samples { commission_of, with_three_adjustments }
import ./sessions/machine {
  after_example, open_window, press, quit, saved_job, screen, settle, sheet_file, warns_after,
}

fn saved_line() -> Text? { phrases.line(try saved_job()) }

test "a second window is kept out until the first has gone" with scenarios {
  scenarios.run(main.main, autostart: false, () => {
    first = open_window()
    press(first, "nelif\r\r", "Total 1")
    second = open_window()
    expect second.wait_for_exit(1s) == 1 and screen(second).contains("open in another window")

    expect becomes_true(1s, () => saved_line() == "elif")
    first.signal(:kill)
    _ = first.wait_for_exit(1s)
    press(open_window(), "nbe\r\r", "Total 3")
  })
}

test "a warning goes once the disk has room, and the work is saved" with scenarios {
  scenarios.run(main.main, autostart: false, () => {
    window = open_window()
    press(window, "nelif\r\r", "Total 1")
    main_host().edit_disk(disk => disk.free_bytes = 0)
    press(window, "nbe\r\r", "Not saved")
    main_host().edit_disk(disk => disk.free_bytes = 1_000_000)
    expect becomes_true(1s, () => not screen(window).contains("Not saved"))
    expect saved_line() == "elif be"
  })
}

test "whatever fails, the folder holds a whole version, and the last after a clean exit"
    with scenarios {
  scenarios.run(main.main, autostart: false, () => {
    first = open_window()
    first.type_text("nelif\r\rq")
    expect first.wait_for_exit(1s) == 0

    var exit_code: Int? = none
    simulate(() => {
      window = open_window()
      window.type_text("nbe\r\r")
      _ = tasks.sleep(1s)
      window.type_text("ncim\r\rq")
      exit_code = window.wait_for_exit(1m)
    })

    main_host().power_loss()
    line = saved_line() else panic("the commission is gone")
    expect line is "elif" | "elif be" | "elif be cim"
    if exit_code == 0 { expect line == "elif be cim" }
  })
}

test "every page warns of an outdated sheet, until the change is undone" with scenarios {
  scenarios.run(main.main, autostart: false, () => {
    window = after_example()
    sheet = read_file(sheet_file)
    expect warns_after(window, "y{backspace}8\r\r") and warns_after(window, down)
    expect warns_after(window, "v") and screen(window).contains("Your value table")
    settle(window, escape)
    expect warns_after(window, "f") and screen(window).contains("Suggestions")
    settle(window, escape)
    expect not warns_after(window, "u")
    expect warns_after(window, "y{backspace}8\r\r") and not warns_after(window, "y{backspace}7\r\r")
    expect read_file(sheet_file) == sheet
  })
}

test "the warning outlasts quitting, until the sheet is saved or deleted" with scenarios {
  scenarios.run(main.main, autostart: false, () => {
    first = after_example()
    settle(first, "y{backspace}8\r\r")
    quit(first)

    second = open_window()
    expect warns_after(second, "") and not warns_after(second, "p")
    expect read_file(sheet_file) is some(sheet) and sheet.contains("Not exact: 1 short")
    quit(second)

    third = open_window()
    expect not warns_after(third, "") and warns_after(third, "y{backspace}9\r\r")
    quit(third)

    scenarios.remove_file(sheet_file)
    fourth = open_window()
    expect not warns_after(fourth, "") and screen(fourth).contains("Year 859")
  })
}

test "only a change that would be on the sheet brings the warning" with scenarios {
  scenarios.run(main.main, autostart: false, () => {
    window = after_example()
    expect not warns_after(window, "l{home}adal elif re\rdâr\r")
    expect not screen(window).contains("locked") and screen(window).contains("dâr")
    expect not warns_after(window, "v{down.repeat(27)}e\r{clear}999\r")
    expect screen(window).lines().any(row => row.contains("gayın") and row.contains("999"))

    expect warns_after(window, "{up.repeat(26)}e\r{backspace}3\r") and not warns_after(window, "u")
    settle(window, escape)
    for keys in ["y\rAyşe\r", "{home}\r", "++3\r\r"] {
      expect warns_after(window, keys) and not warns_after(window, "u")
    }
  })
}

test "a failed p leaves the warning" with scenarios {
  scenarios.run(main.main, autostart: false, () => {
    window = after_example()
    settle(window, "y{backspace}8\r\r")
    main_host().edit_disk(disk => disk.free_bytes = 0)
    expect warns_after(window, "p") and screen(window).contains("The proof sheet wasn't saved")
    expect not warns_after(window, "u")
  })
}

test "a sheet that can't be read is out of date, and the commission opens" with scenarios {
  scenarios.run(main.main, autostart: false, () => {
    quit(after_example())
    main_host().edit_disk(disk => disk.denied = [sheet_file])
    window = open_window()
    expect warns_after(window, "") and screen(window).contains("Total 857")
  })
}

// Each of these starts and ends on the worksheet. Some are on the sheet, and some aren't.
table Edit     | keys: Str {
  year_857     | "y{clear}857\r\r"
  year_858     | "y{clear}858\r\r"
  client       | "y\r{clear}Ayşe\r"
  amount       | "+{clear}+1\r\r{escape}"
  reason       | "+\r{clear}elif\r{escape}"
  reading      | "e\r!\r"
  alternative  | "adal elif re\r\r{escape}"
  use_first    | "{home}\r"
  lock         | "l"
  remove       | "x"
  value        | "v{home}{down}e\r{clear}3\r{escape}"
  unused_value | "v{home}e\r{clear}9\r{escape}"
  suggestion   | "f\r"
  spelled      | "+{clear}-be elif\r\r{escape}"
  listed       | "tn+he\r\r{escape}{escape}"
  use_last_row | "t{end}\r{escape}"
}

type Tampering = nothing | deleted | emptied | not_text | added_to

// `print_failing` lets that many changes to the disk through, and fails the next.
type Step = change(Edit) | undo | print | print_failing(ChangeCount) | reopen(Tampering) | next_day
type ChangeCount = Int where 0 <= it <= 6

fn tamper_with_sheet(how: Tampering) {
  match how {
    :nothing => {}
    :deleted => if read_file_bytes(sheet_file) is not none { scenarios.remove_file(sheet_file) }
    :emptied => scenarios.write_file(sheet_file, "")
    :not_text => scenarios.write_file(sheet_file, [0xff, 0xfe])
    :added_to =>
      scenarios.write_file(sheet_file, concat([read_file_bytes(sheet_file) else [], "\n"]))
  }
}

// The day by the computer's clock, for a session that sets no time zone.
fn today() -> IssueDate {
  IssueDate { date: time.date(Moment.from_ms(scenarios.checkpoint().at)) }
}

fn is_sheet_outdated(saved_on: IssueDate) -> Bool {
  job = saved_job() else panic("the commission is gone")
  read_file_bytes(sheet_file) is some(sheet) and sheet != proof_sheet.render(job, saved_on).bytes
}

// After each step, the screen is compared with the files that are really in the folder.
fn check_warning(steps: [Step]) {
  scenarios.run(main.main, autostart: false, () => {
    var window = after_example(), saved_on = today()
    for step in steps {
      var sheet = read_file_bytes(sheet_file)
      match step {
        :change(change) => settle(window, change.keys)
        :undo => settle(window, "u")
        :print => {
          settle(window, "p")
          expect read_file_bytes(sheet_file) is not none and not is_sheet_outdated(today())
        }
        :print_failing(changes) => {
          main_host().edit_disk(disk => disk.failing_changes = [changes])
          settle(window, "p")
          main_host().edit_disk(disk => disk.failing_changes = [])
        }
        :reopen(how) => {
          quit(window)
          expect read_file_bytes(sheet_file) == sheet
          tamper_with_sheet(how)
          sheet = read_file_bytes(sheet_file)
          window = open_window()
        }
        :next_day => scenarios.move_clock(24h)
      }

      if read_file_bytes(sheet_file) != sheet { saved_on = today() }
      expect warns_after(window, "") == is_sheet_outdated(saved_on)
      if step is not :print | :print_failing(_) { expect read_file_bytes(sheet_file) == sheet }
    }
  })
}

test "whatever she does, the warning shows just when the sheet differs, and only p writes it" (
  steps: [Step; 16],
) with scenarios {
  check_warning(steps)
}

// A save that fails at its last step has already replaced the sheet.
test "wherever a p fails, the warning is true to the folder" with scenarios {
  check_warning([:change(:year_858), :print_failing(each(0..=6)), :undo])
}

test "a saved commission keeps its repeats, and either can be edited and left as it is"
    with scenarios {
  scenarios.run(main.main, autostart: false, () => {
    job = commission_of(505, ["şehr: şın he re / şehr: şın he re"])
    scenarios.write_file("job/commission.json", json.encode(job))
    window = open_window()
    for keys in ["e\r\r", "{down}e\r\r"] {
      settle(window, keys)
      expect screen(window).count("şın 300") == 2 and not screen(window).contains("Edit a word")
    }

    press(window, "f", "2 lines make the year.")
    quit(window)
    expect saved_job() == job
  })
}

fn open_with_three_adjustments(year: commission.Year) -> HostProcess {
  scenarios.write_file("job/commission.json", json.encode(with_three_adjustments(year)))
  open_window()
}

test "the sheet follows the letters of the adjustment in use, and no other row" with scenarios {
  scenarios.run(main.main, autostart: false, () => {
    window = open_with_three_adjustments(863)
    press(window, "f\rp", "Saved the proof sheet")
    sheet = read_file(sheet_file) else panic("there's no sheet")
    expect sheet.contains("(added)     elif        1\n            he          5           6\n")
    expect sheet.contains("Letters     857\n") and sheet.contains("Total       857 + 6 = 863\n")
    expect not sheet.contains("üçler") and not sheet.contains("dîv")

    expect not warns_after(window, "t{down}{down}e{backspace}7\r\r")
      and screen(window).contains("○ -7")
    settle(window, escape)
    expect warns_after(window, "v{down.repeat(4)}e\r{clear}7\r")
    expect screen(window).contains("857 + 8 = 865") and screen(window).contains(": 2 over")
    press(window, "x", "No total, since the table has no value for he")
  })
}

test "an adjustment's lock outlasts quitting" with scenarios {
  scenarios.run(main.main, autostart: false, () => {
    first = open_with_three_adjustments(857)
    press(first, "+-69\r\rtl", "locked")
    quit(first)

    second = open_window()
    press(second, "f", "1 line makes the year.")
    expect screen(second).contains("0 changes  Total 926 - 69 = 857")
  })
}

// README.md's example with the year 858 and +1, as it was saved before there was a list.
const older_folder = embed "older/"

test "an older commission has its adjustment listed and in use, and its sheet is up to date"
    with scenarios {
  scenarios.run(main.main, autostart: false, () => {
    for (name, contents) in older_folder { scenarios.write_file("job/{name}", contents) }
    window = open_window()
    expect not warns_after(window, "t") and not screen(window).contains("locked")
    expect screen(window).contains("Exact, with a stated addition of 1")
    expect screen(window).contains("● +1") and screen(window).count("○") == 1

    settle(window, escape)
    press(window, "+{clear}\r\rt", "● No addition or subtraction")
    expect not screen(window).contains("○")
  })
}
