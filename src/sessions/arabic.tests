// A sheet that has Arabic script, as the client's viewer shows it.
import unicode
import server/scenarios { HostProcess, read_file }
import ../bidi_model { LineDirection, unmarked }
import ../keys { escape }
import ../main
import ./machine { open_window, print_sheet, quit, settle, sheet_file, warns_after }

fn viewed_sheet(window: HostProcess, direction: LineDirection) -> List<Text> {
  print_sheet(window).map(line => bidi_model.view(line, direction))
}

// What's directly under this heading, on each row of the table that has anything there.
fn under(heading: Str, lines: [Text]) -> List<Text> {
  top = lines.find_where(line => line.starts_with("Word")) else panic("there's no table")
  bottom = lines.find_where(line => line.starts_with("Letters")) else panic("there's no total")
  start = lines[top].cut_text(heading).0.size
  lines[top + 1..bottom]
    .map(
      line => unicode.pad_end(line, 80)
        .char_list()[start..start + heading.size]
        .map(char => "{char}")
        .join("")
    )
    .filter(cell => not cell.is_blank())
    .map(cell => Text(cell.trim()))
}

fn from_the_right(text: Str) -> Text { text.char_list().reversed().map(char => "{char}").join("") }

test "Arabic readings leave every value under Value, and the sheet is up to date" with scenarios {
  scenarios.run(main.main, autostart: false, () => {
    first = "بلدة"
    second = "طيبة"
    window = open_window()
    settle(window, "y857\r\rnbe lam dal te\r{first}\rntı ye be te\r{second}\r")
    lines = viewed_sheet(window, each(LineDirection.all))
    expect under("Word", lines) == [from_the_right(first), from_the_right(second)]
    expect under("Value", lines) == ["2", "30", "4", "400", "9", "10", "2", "400"]
    expect lines.has("Line  {from_the_right(second)} {from_the_right(first)}")
    quit(window)
    expect not warns_after(open_window(), "")
  })
}

test "letters that are named in Arabic script keep their columns" with scenarios {
  scenarios.run(main.main, autostart: false, () => {
    (be, lam, dal, te) = ("\u{628}", "\u{644}", "\u{62f}", "\u{62a}")
    window = open_window()
    settle(window, "vn{be}\r2\rn{lam}\r30\rn{dal}\r4\rn{te}\r400\r{escape}")
    settle(window, "y440\r\rn{be} {lam} {dal} {te}\rbeldetün\r++{dal}\r\r")
    lines = viewed_sheet(window, each(LineDirection.all))
    expect under("Letter", lines) == [be, lam, dal, te, dal]
    expect under("Value", lines) == ["2", "30", "4", "400", "4"]
    expect under("Word total", lines) == ["436", "4"]
    expect under("Running total", lines) == ["2", "32", "36", "436"]
    expect lines.has("Total       436 + 4 = 440")
  })
}

test "a sheet that has lost its direction marks is out of date, until p brings them back"
    with scenarios {
  scenarios.run(main.main, autostart: false, () => {
    reading = "بلدة"
    first = open_window()
    settle(first, "y436\r\rnbe lam dal te\r{reading}\rp")
    quit(first)
    sheet = read_file(sheet_file) else panic("there's no sheet")
    scenarios.write_file(sheet_file, unmarked(sheet))

    second = open_window()
    expect warns_after(second, "") and not warns_after(second, "p")
    expect read_file(sheet_file) == sheet
  })
}
