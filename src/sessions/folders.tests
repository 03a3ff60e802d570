// Sessions in which the commission's folder or file is a link, or is moved, replaced or deleted.
import file_details
import io
import json
import server/scenarios { HostProcess, read_file, start_command }
import ../commission { Commission }
import ../keys { ctrl_c }
import ../main
import ../samples { commission_of, draft }
import ../storage
import ./machine {
  files_in, from_outside, open_window, press, quit, rename, saved_job, screen, settle, warns_after,
  with_draft,
}

// The commission that a window printed as it ended.
fn printed_job(window: HostProcess) -> Commission? {
  output = window.terminal_output()
  json.decode_strict<Commission>(output[(try output.find('{'))..(try output.find_last('}')) + 1])
}

// Returns a window whose folder is now called fetih, and one that has Ayşe's commission in job.
fn two_windows() -> (HostProcess, HostProcess) {
  first = open_window()
  settle(first, "y857\r\rnbe lam dal te\r\r")
  rename("job", "fetih")
  second = open_window()
  settle(second, "y1448\rAyşe\rnelif\r\rp")
  (first, second)
}

test "a window doesn't save into another commission that has taken its folder's name"
    with scenarios {
  scenarios.run(main.main, autostart: false, () => {
    (first, second) = two_windows()
    if each(false, true) { quit(second) }
    hers = files_in("job")
    press(first, "l", "Not saved")
    expect not warns_after(first, "p") and screen(first).contains("The proof sheet wasn't saved")
    first.type_text("q")
    expect first.wait_for_exit(1s) == 1 and files_in("job") == hers
    expect printed_job(first) == commission_of(857, ["!be lam dal te"])
  })
}

test "saving resumes once the folder is back under its name" with scenarios {
  scenarios.run(main.main, autostart: false, () => {
    (first, second) = two_windows()
    hers = files_in("job")
    press(first, "lp", "Not saved")
    quit(second)
    rename("job", "ayse")
    rename("fetih", "job")
    settle(first, "")
    expect not screen(first).contains("Not saved")
    quit(first)
    expect saved_job() == commission_of(857, ["!be lam dal te"]) and files_in("ayse") == hers
  })
}

test "a folder that's opened through a link is saved, and locked under its real name"
    with scenarios {
  scenarios.run(main.main, autostart: false, () => {
    from_outside(() => {
      io.make_folders("real")
      file_details.make_symlink("real", "job")
    })

    first = with_draft()
    press(first, "p", "Saved the proof sheet")
    expect not screen(first).contains("Not saved")
    second = start_command("real", has_terminal: true)
    expect second.wait_for_exit(1s) == 1
    expect screen(second).contains("that commission is open in another window")
    quit(first)
    expect files_in("real") is [some(job), some(_)] and job == storage.encode(draft())
  })
}

test "a commission.json that's a link within its folder is saved through that link" with scenarios {
  scenarios.run(main.main, autostart: false, () => {
    quit(open_window())
    rename("job/commission.json", "job/draft.json")
    from_outside(() => file_details.make_symlink("draft.json", "job/commission.json"))
    window = open_window()
    settle(window, "nbe\r\r")
    quit(window)
    expect read_file("job/draft.json") == storage.encode(commission_of(none, ["be"]))
  })
}

// What may have the name job while her folder is away, under the name mine.
type Stranger =
  | nothing
  | empty_folder
  | other_commission
  | link_to_other
  | copy_of_mine
  | plain_file

fn write_other_commission(folder: Str) {
  scenarios.write_file("{folder}/commission.json", json.encode(commission_of(1448, ["elif"])))
  scenarios.write_file("{folder}/proof-sheet.txt", "Ayşe's sheet")
}

fn Stranger.take_name(self) {
  match self {
    :nothing => {}
    :empty_folder => from_outside(() => io.make_folders("job"))
    :other_commission => write_other_commission("job")
    :link_to_other => {
      write_other_commission("ayse")
      from_outside(() => file_details.make_symlink("ayse", "job"))
    }
    :copy_of_mine => for name in ["commission.json", "proof-sheet.txt"] {
      if read_file("mine/{name}") is some(text) { scenarios.write_file("job/{name}", text) }
    }
    :plain_file => scenarios.write_file("job", "notes")
  }
}

type Step = add_word | print | give_name_to(Stranger) | put_back

test "wherever her folder goes, only it is written, and the screen says what isn't saved" (
  steps: [Step; 8],
) with scenarios {
  scenarios.run(main.main, autostart: false, () => {
    window = open_window()
    settle(window, "nbe\r\rp")

    // How many words there are on the screen, in her saved commission and on her sheet.
    var entered = 1, saved = 1, on_sheet = 1, is_away = false
    for step in steps {
      if step is :give_name_to(_) | :put_back {
        if is_away { from_outside(() => io.remove_tree("job")) } else { rename("job", "mine") }
        if step is :give_name_to(stranger) { stranger.take_name() } else { rename("mine", "job") }
        is_away = step is not :put_back
      }

      theirs = files_in("job") + files_in("ayse")
      settle(window, match step {
        :add_word => "nbe\r\r"
        :print => "p"
        else => ""
      })

      if step is :add_word { entered += 1 }
      if not is_away { saved = entered }
      if not is_away and step is :print { on_sheet = entered }

      if is_away { expect files_in("job") + files_in("ayse") == theirs }
      expect screen(window).contains("Not saved") == (saved != entered)
      expect screen(window).contains("out of date") == (on_sheet != entered)
      if step is :print {
        expect screen(window).contains("sheet wasn't saved") == is_away
      }

      expect files_in(if is_away { "mine" } else { "job" }) is [some(job), some(sheet)]
        and json.decode_strict<Commission>(job).places.size == saved
        and sheet.contains("Total       {2 * on_sheet}\n")
    }
  })
}

test "quitting writes the commission again if its file was deleted" with scenarios {
  scenarios.run(main.main, autostart: false, () => {
    window = with_draft()
    job = saved_job()
    scenarios.remove_file("job/commission.json")
    quit(window)
    expect saved_job() == job
    press(open_window(), "", "69 over")
  })
}

test "quitting prints the commission if its folder was deleted" with scenarios {
  scenarios.run(main.main, autostart: false, () => {
    window = with_draft()
    job = saved_job() else panic("it wasn't saved")
    from_outside(() => io.remove_tree("job"))
    window.type_text("q")
    expect window.wait_for_exit(1s) == 1 and printed_job(window) == job
  })
}

type Mishap =
  | no_mishap
  | file_deleted
  | folder_in_files_place
  | folder_deleted
  | name_given_to(Stranger)

fn Mishap.happen(self) {
  match self {
    :no_mishap => {}
    :file_deleted => scenarios.remove_file("job/commission.json")
    :folder_in_files_place => {
      scenarios.remove_file("job/commission.json")
      from_outside(() => io.make_folders("job/commission.json"))
    }
    :folder_deleted => from_outside(() => io.remove_tree("job"))
    :name_given_to(stranger) => {
      rename("job", "mine")
      stranger.take_name()
    }
  }
}

type Exit = by_q | by_ctrl_c | by_sigterm | by_hangup

test "after any exit the commission is in her folder or printed, and isn't rewritten for nothing"
    with scenarios {
  mishaps: List<Mishap> = [:no_mishap, :file_deleted, :folder_in_files_place, :folder_deleted]
  mishap = each(mishaps + Stranger.all.map(stranger => Mishap.name_given_to(stranger)))
  (exit, is_changed) = (each(Exit.all), each(false, true))
  scenarios.run(main.main, autostart: false, () => {
    // The program would indent this, so a rewrite shows.
    compact = json.encode(commission_of(2, ["be"]))
    scenarios.write_file("job/commission.json", compact)
    window = open_window()
    press(window, "", "Exact")
    mishap.happen()
    theirs = files_in("job") + files_in("ayse")
    if is_changed { press(window, "l", "locked") }
    match exit {
      :by_q => window.type_text("q")
      :by_ctrl_c => window.type_text(ctrl_c)
      :by_sigterm => window.signal(:term)
      :by_hangup => window.signal(:hup)
    }

    code = window.wait_for_exit(1s)
    job = commission_of(2, [if is_changed { "!be" } else { "be" }])
    can_save = mishap is :no_mishap | :file_deleted
    if can_save {
      expect saved_job() == job and printed_job(window) is none
    } else {
      expect printed_job(window) == job and files_in("job") + files_in("ayse") == theirs
    }

    if mishap is :no_mishap and not is_changed {
      expect read_file("job/commission.json") == compact
    }

    if exit is :by_q {
      expect code == if can_save { 0 } else { 1 }
    }

    if exit is :by_ctrl_c {
      expect code == if can_save { 130 } else { 1 }
    }
  })
}

test "a short window shows Not saved before the sheet's warning, and a tall one shows both"
    with scenarios {
  rows: u8 = each(8, 24)
  scenarios.run(main.main, autostart: false, () => {
    window = with_draft()
    window.resize(80, rows)
    settle(window, "p")
    rename("job", "away")
    settle(window, "nelif\r\r")
    for text in ["Not saved", "Total 927", "Not\u{a0}exact: 70 over"] {
      expect screen(window, rows).contains(text)
    }

    expect screen(window, rows).contains("The proof sheet is out of date.") == (rows == 24)
    rename("away", "job")
    settle(window, "")
    expect not screen(window, rows).contains("Not saved")
    expect screen(window, rows).contains("The proof sheet is out of date.")
  })
}
