// The date on a saved sheet, by the computer's clock and time zone.
import file_details
import io
import time
import tzdata
import server/scenarios { read_file }
import ../keys { backspace }
import ../main
import ./machine {
  after_example, from_outside, open_window, press, print_sheet, quit, settle, sheet_file,
  warns_after,
}

fn zone_file(name: Str) -> List<u8> { tzdata.tzif(name) else panic("there's no such zone") }

// Runs the scene on a computer that has two zones' files, with TZ set to this name.
fn in_zone(name: Str, scene: fn()) {
  scenarios.run(main.main, autostart: false, settings: ["TZ={name}"], () => {
    for known in ["Europe/Istanbul", "America/New_York"] {
      scenarios.write_file("/usr/share/zoneinfo/{known}", zone_file(known))
    }

    scene()
  })
}

fn set_clock(timestamp: Str) {
  wanted = time.parse(timestamp) else panic("that isn't a time")
  scenarios.move_clock(wanted - Moment.from_ms(scenarios.checkpoint().at))
}

// This is what the program saved for README.md's example, before sheets were dated.
const undated_example = """
  CHRONOGRAM PROOF SHEET

  Year  857
  Line  beldetün tayyibetün

  Word        Letter  Value  Word total  Running total

  beldetün    be          2                          2
              lam        30                         32
              dal         4                         36
              te        400         436            436

  tayyibetün  tı          9                        445
              ye         10                        455
              be          2                        457
              te        400         421            857

  Letters     857
  Adjustment  No addition or subtraction
  Total       857
  Year        857
  Result      Exact

  """

test "the date is under the title, and the rest of the sheet is as it was" with scenarios {
  in_zone("Europe/Istanbul", () => {
    set_clock("2027-03-09T14:00:00+03:00")
    _ = after_example()
    expect read_file(sheet_file)
      == undated_example.replace("SHEET\n", "SHEET\nIssued 9 March 2027\n")
  })
}

test "a sheet that isn't exact is dated too" with scenarios {
  in_zone("Europe/Istanbul", () => {
    set_clock("2027-12-25T09:00:00+03:00")
    window = open_window()
    settle(window, "y860\rAyşe Hanım\rnbe lam dal te\rbeldetün\rntı ye be te\rtayyibetün\r")
    lines = print_sheet(window)
    expect lines[1] == "Issued 25 December 2027" and lines[3] == "Client  Ayşe Hanım"
    expect lines.last() == "Result      Not exact: 3 short"
  })
}

test "the day is that of her time zone, or is marked as UTC's if that can't be found"
    with scenarios {
  (name, expected) = each(
    ("Europe/Istanbul", "Issued 1 January 2028"),
    ("America/New_York", "Issued 31 December 2027"),
    ("Nowhere/Land", "Issued 31 December 2027 (UTC)"),
    ("UTC", "Issued 31 December 2027"),
  )
  in_zone(name, () => {
    set_clock("2027-12-31T22:30:00Z")
    expect print_sheet(open_window())[1] == expected
  })
}

test "the day is the one on which p is pressed" with scenarios {
  in_zone("Europe/Istanbul", () => {
    set_clock("2028-02-28T23:58:00+03:00")
    window = open_window()
    press(window, "nelif\r\r", "Total 1")
    scenarios.wait(3m)
    expect print_sheet(window)[1] == "Issued 29 February 2028"
  })
}

test "a sheet with no words is dated, and p isn't a step to undo" with scenarios {
  in_zone("Europe/Istanbul", () => {
    set_clock("2027-03-09T14:00:00+03:00")
    window = open_window()
    lines = print_sheet(window)
    expect lines[1] == "Issued 9 March 2027" and lines.last() == "Result      No words yet"
    press(window, "u", "There's nothing to undo.")
  })
}

test "weeks later the sheet isn't out of date, and only p gives it a new day" with scenarios {
  in_zone("Europe/Istanbul", () => {
    set_clock("2027-03-09T14:00:00+03:00")
    quit(after_example())
    sheet = read_file(sheet_file)

    set_clock("2027-04-20T14:00:00+03:00")
    window = open_window()
    expect not warns_after(window, "")
    expect warns_after(window, "y{backspace}8\r\r") and not warns_after(window, "u")
    expect read_file(sheet_file) == sheet
    expect print_sheet(window)[1] == "Issued 20 April 2027"
  })
}

// Without TZ, a computer's zone is set by a link to the zone's file.
fn link_local_zone(target: Path) {
  from_outside(() => {
    io.make_folders("/etc")
    io.remove("/etc/localtime")
    file_details.make_symlink(target, "/etc/localtime")
  })
}

test "the zone is the one that the computer is set to when p is pressed" with scenarios {
  scenarios.run(main.main, autostart: false, () => {
    scenarios.write_file("/usr/share/zoneinfo/Europe/Istanbul", zone_file("Europe/Istanbul"))
    scenarios.write_file("/usr/share/zoneinfo/Damaged", "TZif")
    set_clock("2027-12-31T22:30:00Z")
    window = open_window()
    expect print_sheet(window)[1] == "Issued 31 December 2027"

    link_local_zone("/usr/share/zoneinfo/Europe/Istanbul")
    expect print_sheet(window)[1] == "Issued 1 January 2028"

    link_local_zone("/usr/share/zoneinfo/Damaged")
    expect print_sheet(window)[1] == "Issued 31 December 2027 (UTC)"

    link_local_zone("/usr/share/zoneinfo/Nowhere/Land")
    expect print_sheet(window)[1] == "Issued 31 December 2027 (UTC)"
  })
}

test "TZ chooses the zone even if the link is broken" with scenarios {
  in_zone("Europe/Istanbul", () => {
    link_local_zone("/usr/share/zoneinfo/Nowhere/Land")
    set_clock("2027-12-31T22:30:00Z")
    expect print_sheet(open_window())[1] == "Issued 1 January 2028"
  })
}
