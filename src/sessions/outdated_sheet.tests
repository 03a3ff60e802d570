// When the proof sheet is saved, and the warning that it's out of date.
import file_details
import time
import server/scenarios { main_host, read_file, read_file_bytes }
import ../issue_date { IssueDate }
import ../keys { backspace, clear, down, end, escape, home, up }
import ../main
import ../proof_sheet
import ../samples { with_three_adjustments }
import ./machine {
  after_example, from_outside, open_saved, open_window, press, print_sheet, quit, rename, saved_job,
  screen, settle, sheet_file, warns_after, with_draft,
}

test "every page warns of an outdated sheet, until the change is undone" with scenarios {
  scenarios.run(main.main, autostart: false, () => {
    window = after_example()
    sheet = read_file(sheet_file)
    expect warns_after(window, "y{backspace}8\r\r") and warns_after(window, down)
    expect warns_after(window, "v") and screen(window).contains("Your value table")
    settle(window, escape)
    expect warns_after(window, "f") and screen(window).contains("Suggestions")
    settle(window, escape)
    expect not warns_after(window, "u")
    expect warns_after(window, "y{backspace}8\r\r") and not warns_after(window, "y{backspace}7\r\r")
    expect read_file(sheet_file) == sheet
  })
}

test "the warning outlasts quitting, until the sheet is saved or deleted" with scenarios {
  scenarios.run(main.main, autostart: false, () => {
    first = after_example()
    settle(first, "y{backspace}8\r\r")
    quit(first)

    second = open_window()
    expect warns_after(second, "") and not warns_after(second, "p")
    expect read_file(sheet_file) is some(sheet) and sheet.contains("Not exact: 1 short")
    quit(second)

    third = open_window()
    expect not warns_after(third, "") and warns_after(third, "y{backspace}9\r\r")
    quit(third)

    scenarios.remove_file(sheet_file)
    fourth = open_window()
    expect not warns_after(fourth, "") and screen(fourth).contains("Year 859")
  })
}

test "only a change that would be on the sheet brings the warning" with scenarios {
  scenarios.run(main.main, autostart: false, () => {
    window = after_example()
    expect not warns_after(window, "l{home}adal elif re\rdâr\r")
    expect not screen(window).contains("locked") and screen(window).contains("dâr")
    expect not warns_after(window, "v{down.repeat(27)}e\r{clear}999\r")
    expect screen(window).lines().any(row => row.contains("gayın") and row.contains("999"))

    expect warns_after(window, "{up.repeat(26)}e\r{backspace}3\r") and not warns_after(window, "u")
    settle(window, escape)
    for keys in ["y\rAyşe\r", "{home}\r", "++3\r\r"] {
      expect warns_after(window, keys) and not warns_after(window, "u")
    }
  })
}

test "p saves no sheet from any page but the worksheet" with scenarios {
  (key, title) = each(("v", "Your value table"), ("t", "Your adjustments"), ("f", "Suggestions"))
  scenarios.run(main.main, autostart: false, () => {
    window = with_draft()
    press(window, key, title)
    settle(window, "p")
    quit(window)
    expect read_file(sheet_file) is none
  })
}

test "a sheet that's a link within its folder is read and saved through that link" with scenarios {
  scenarios.run(main.main, autostart: false, () => {
    first = with_draft()
    _ = print_sheet(first)
    quit(first)
    rename("job/proof-sheet.txt", "job/round.txt")
    from_outside(() => file_details.make_symlink("round.txt", "job/proof-sheet.txt"))

    second = open_window()
    expect not warns_after(second, "") and warns_after(second, "f\r")
    expect not warns_after(second, "p")
    expect read_file("job/round.txt") is some(sheet) and sheet.ends_with("Result      Exact\n")
    from_outside(() => {
      expect file_details.link_target("job/proof-sheet.txt") == "round.txt"
    })
  })
}

test "a failed p leaves the warning" with scenarios {
  scenarios.run(main.main, autostart: false, () => {
    window = after_example()
    settle(window, "y{backspace}8\r\r")
    main_host().edit_disk(disk => disk.free_bytes = 0)
    expect warns_after(window, "p") and screen(window).contains("The proof sheet wasn't saved")
    expect not warns_after(window, "u")
  })
}

test "a sheet that can't be read is out of date, and the commission opens" with scenarios {
  scenarios.run(main.main, autostart: false, () => {
    quit(after_example())
    main_host().edit_disk(disk => disk.denied = [sheet_file])
    window = open_window()
    expect warns_after(window, "") and screen(window).contains("Total 857")
  })
}

// Each of these starts and ends on the worksheet. Some are on the sheet, and some aren't.
table Edit     | keys: Str {
  year_857     | "y{clear}857\r\r"
  year_858     | "y{clear}858\r\r"
  client       | "y\r{clear}Ayşe\r"
  amount       | "+{clear}+1\r\r{escape}"
  reason       | "+\r{clear}elif\r{escape}"
  reading      | "e\r!\r"
  alternative  | "adal elif re\r\r{escape}"
  use_first    | "{home}\r"
  lock         | "l"
  remove       | "x"
  value        | "v{home}{down}e\r{clear}3\r{escape}"
  unused_value | "v{home}e\r{clear}9\r{escape}"
  suggestion   | "f\r"
  spelled      | "+{clear}-be elif\r\r{escape}"
  listed       | "tn+he\r\r{escape}{escape}"
  use_last_row | "t{end}\r{escape}"
}

type Tampering = nothing | deleted | emptied | not_text | added_to

// `print_failing` lets that many changes to the disk through, and fails the next.
type Step = change(Edit) | undo | print | print_failing(ChangeCount) | reopen(Tampering) | next_day
type ChangeCount = Int where 0 <= it <= 6

fn tamper_with_sheet(how: Tampering) {
  match how {
    :nothing => {}
    :deleted => if read_file_bytes(sheet_file) is not none { scenarios.remove_file(sheet_file) }
    :emptied => scenarios.write_file(sheet_file, "")
    :not_text => scenarios.write_file(sheet_file, [0xff, 0xfe])
    :added_to =>
      scenarios.write_file(sheet_file, concat([read_file_bytes(sheet_file) else [], "\n"]))
  }
}

// The day by the computer's clock, for a session that sets no time zone.
fn today() -> IssueDate {
  IssueDate { date: time.date(Moment.from_ms(scenarios.checkpoint().at)) }
}

fn is_sheet_outdated(saved_on: IssueDate) -> Bool {
  job = saved_job() else panic("the commission is gone")
  read_file_bytes(sheet_file) is some(sheet) and sheet != proof_sheet.render(job, saved_on).bytes
}

// After each step, the screen is compared with the files that are really in the folder.
fn check_warning(steps: [Step]) {
  scenarios.run(main.main, autostart: false, () => {
    var window = after_example(), saved_on = today()
    for step in steps {
      var sheet = read_file_bytes(sheet_file)
      match step {
        :change(change) => settle(window, change.keys)
        :undo => settle(window, "u")
        :print => {
          settle(window, "p")
          expect read_file_bytes(sheet_file) is not none and not is_sheet_outdated(today())
        }
        :print_failing(changes) => {
          main_host().edit_disk(disk => disk.failing_changes = [changes])
          settle(window, "p")
          main_host().edit_disk(disk => disk.failing_changes = [])
        }
        :reopen(how) => {
          quit(window)
          expect read_file_bytes(sheet_file) == sheet
          tamper_with_sheet(how)
          sheet = read_file_bytes(sheet_file)
          window = open_window()
        }
        :next_day => scenarios.move_clock(24h)
      }

      if read_file_bytes(sheet_file) != sheet { saved_on = today() }
      expect warns_after(window, "") == is_sheet_outdated(saved_on)
      if step is not :print | :print_failing(_) { expect read_file_bytes(sheet_file) == sheet }
    }
  })
}

test "whatever she does, the warning shows just when the sheet differs, and only p writes it" (
  steps: [Step; 16],
) with scenarios {
  check_warning(steps)
}

// A save that fails at its last step has already replaced the sheet.
test "wherever a p fails, the warning is true to the folder" with scenarios {
  check_warning([:change(:year_858), :print_failing(each(0..=6)), :undo])
}

test "the sheet follows the letters of the adjustment in use, and no other row" with scenarios {
  scenarios.run(main.main, autostart: false, () => {
    window = open_saved(with_three_adjustments(863))
    press(window, "f\rp", "Saved the proof sheet")
    sheet = read_file(sheet_file) else panic("there's no sheet")
    expect sheet.contains("(added)     elif        1\n            he          5           6\n")
    expect sheet.contains("Letters     857\n") and sheet.contains("Total       857 + 6 = 863\n")
    expect not sheet.contains("üçler") and not sheet.contains("dîv")

    expect not warns_after(window, "t{down}{down}e{backspace}7\r\r")
      and screen(window).contains("○ -7")
    settle(window, escape)
    expect warns_after(window, "v{down.repeat(4)}e\r{clear}7\r")
    expect screen(window).contains("857 + 8 = 865") and screen(window).contains(": 2 over")
    press(window, "x", "No total, since the table has no value for he")
  })
}
