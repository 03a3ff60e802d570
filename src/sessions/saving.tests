// Saving a commission and opening it again, with a second window, a full disk and power cuts.
import tasks
import server/scenarios {
  HostProcess, becomes_true, main_host, read_file, read_file_bytes, start_command,
}
import ../keys { clear, down, escape }
import ../main
import ../phrases
import ../samples { commission_of, with_three_adjustments }
import ./machine {
  open_saved, open_window, press, quit, saved_job, screen, settle, warns_after, with_draft,
}

fn saved_line() -> Text? { phrases.line(try saved_job()) }

test "a second window is kept out until the first has gone" with scenarios {
  scenarios.run(main.main, autostart: false, () => {
    first = open_window()
    press(first, "nelif\r\r", "Total 1")
    second = open_window()
    expect second.wait_for_exit(1s) == 1 and screen(second).contains("open in another window")

    expect becomes_true(1s, () => saved_line() == "elif")
    first.signal(:kill)
    _ = first.wait_for_exit(1s)
    press(open_window(), "nbe\r\r", "Total 3")
  })
}

test "Not saved goes once the disk has room, and the work is saved" with scenarios {
  scenarios.run(main.main, autostart: false, () => {
    window = open_window()
    press(window, "nelif\r\r", "Total 1")
    main_host().edit_disk(disk => disk.free_bytes = 0)
    press(window, "nbe\r\r", "Not saved")
    main_host().edit_disk(disk => disk.free_bytes = 1_000_000)
    expect becomes_true(1s, () => not screen(window).contains("Not saved"))
    expect saved_line() == "elif be"
  })
}

test "whatever fails, the folder holds a whole version, and the last after a clean exit"
    with scenarios {
  scenarios.run(main.main, autostart: false, () => {
    first = open_window()
    first.type_text("nelif\r\rq")
    expect first.wait_for_exit(1s) == 0

    var exit_code: Int? = none
    simulate(() => {
      window = open_window()
      window.type_text("nbe\r\r")
      _ = tasks.sleep(1s)
      window.type_text("ncim\r\rq")
      exit_code = window.wait_for_exit(1m)
    })

    main_host().power_loss()
    line = saved_line() else panic("the commission is gone")
    expect line is "elif" | "elif be" | "elif be cim"
    if exit_code == 0 { expect line == "elif be cim" }
  })
}

test "a saved commission keeps its repeats, and either can be edited and left as it is"
    with scenarios {
  scenarios.run(main.main, autostart: false, () => {
    job = commission_of(505, ["şehr: şın he re / şehr: şın he re"])
    window = open_saved(job)
    for keys in ["e\r\r", "{down}e\r\r"] {
      settle(window, keys)
      expect screen(window).count("şın 300") == 2 and not screen(window).contains("Edit a word")
    }

    press(window, "f", "2 lines make the year.")
    quit(window)
    expect saved_job() == job
  })
}

test "an adjustment's lock outlasts quitting" with scenarios {
  scenarios.run(main.main, autostart: false, () => {
    first = open_saved(with_three_adjustments(857))
    press(first, "+-69\r\rtl", "locked")
    quit(first)

    second = open_window()
    press(second, "f", "1 line makes the year.")
    expect screen(second).contains("0 changes  Total 926 - 69 = 857")
  })
}

test "a commission from a later version is left alone, and doesn't lend its table" with scenarios {
  scenarios.run(main.main, autostart: false, () => {
    quit(with_draft())
    saved = read_file("job/commission.json") else panic("it wasn't saved")
    later = saved.replace(`"stet_version": 2`, `"stet_version": 3`)
    scenarios.write_file("job/commission.json", later)

    window = start_command(each("job", "next --table-from job"), has_terminal: true)
    expect window.wait_for_exit(1s) == 1
    expect screen(window).contains("can't read the commission in job")
    expect read_file("job/commission.json") == later and read_file("next/commission.json") is none
  })
}

test "--table-from copies the table of an open commission, and doesn't follow it" with scenarios {
  scenarios.run(main.main, autostart: false, () => {
    earlier = open_window()
    settle(earlier, "vnhemze\r1\r")
    next = start_command("next --table-from job", has_terminal: true)
    press(next, "nhemze be\r\r", "Total 3")
    expect screen(next).contains("No year yet")

    settle(earlier, "x")
    quit(earlier)
    quit(next)
    expect saved_job() is some(job) and not job.values.has("hemze")
    press(start_command("next", has_terminal: true), "", "Total 3")
  })
}

// README.md's example with the year 858 and +1, as it was saved before there was a list.
const older_folder = embed "../older/"

fn open_older() -> HostProcess {
  for (name, contents) in older_folder { scenarios.write_file("job/{name}", contents) }
  open_window()
}

test "an older commission has its adjustment listed and in use, and its sheet is up to date"
    with scenarios {
  scenarios.run(main.main, autostart: false, () => {
    window = open_older()
    expect not warns_after(window, "t") and not screen(window).contains("locked")
    expect screen(window).contains("Exact, with a stated addition of 1")
    expect screen(window).contains("● +1") and screen(window).count("○") == 1

    settle(window, escape)
    press(window, "+{clear}\r\rt", "● No addition or subtraction")
    expect not screen(window).contains("○")
  })
}

test "looking through an older commission leaves its files byte for byte" with scenarios {
  scenarios.run(main.main, autostart: false, () => {
    window = open_older()
    for key in ["t", escape, "v", escape, "f", escape] { settle(window, key) }
    quit(window)
    for (name, contents) in older_folder { expect read_file_bytes("job/{name}") == contents }
  })
}
