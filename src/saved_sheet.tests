import ./samples { conquest, ninth_of_march }

fn saved_as(sheet: Str) -> SavedSheet { :contents(Frozen.of(copy sheet.bytes)) }

test "a sheet is out of date for a change to its commission, and never for its date" (
  issued: IssueDate,
) {
  dated = render(conquest(), issued)
  for sheet in [dated, dated.replace("{issued.line()}\n", "")] {
    expect not saved_as(sheet).is_out_of_date(conquest())
    expect saved_as(sheet).is_out_of_date(Commission { ..conquest(), year: 858 })
  }
}

test "a sheet with anything else in its date's place is out of date" {
  line = "Issued 9 March 2027\n"
  other =
    each("\n", "Issued\n", "Result  Exact\n", "Issued 31 April 2027\n", "\n{line}", line + line)
  expect saved_as(render(conquest(), ninth_of_march).replace(line, other))
    .is_out_of_date(conquest())
}
