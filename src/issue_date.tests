import tzdata

fn line_at(timestamp: Str, zone_name: Str) -> Text {
  now = time.parse(timestamp) else panic("that isn't a time")
  IssueDate.at(now, tzdata.load(zone_name)).line()
}

test "the day turns at midnight in her own zone" {
  expect line_at("2027-12-31T20:59:59.999Z", "Europe/Istanbul") == "Issued 31 December 2027"
  expect line_at("2027-12-31T21:00:00Z", "Europe/Istanbul") == "Issued 1 January 2028"
  expect line_at("2028-01-01T04:59:59Z", "America/New_York") == "Issued 31 December 2027"

  // In summer time, it turns an hour sooner.
  expect line_at("2028-07-01T04:00:00Z", "America/New_York") == "Issued 1 July 2028"
}

test "only a zone that wasn't found is marked as UTC" {
  expect line_at("2027-12-31T22:30:00Z", "Nowhere/Land") == "Issued 31 December 2027 (UTC)"
  expect line_at("2027-12-31T22:30:00Z", "Etc/UTC") == "Issued 31 December 2027"
}

test "each month has its full English name" {
  names = "January February March April May June July August September October November December"
  for at, name in names.words().list() {
    expect line_at("2027-{(at + 1).zero_pad(2)}-09T11:00:00Z", "Europe/Istanbul")
      == "Issued 9 {name} 2027"
  }
}

test "any date is read back from its line" (issued: IssueDate) {
  expect IssueDate.from_line(issued.line()) == issued
}

test "no other line is taken for a date" {
  line = each(
    "",
    "Issued",
    "9 March 2027",
    "Issued 09 March 2027",
    "Issued 9 Mar 2027",
    "Issued 9 march 2027",
    "Issued  9 March 2027",
    "Issued 29 February 2027",
    "Issued 9 March 2027\r",
    "Issued 9 March 2027, approved",
    "Issued 9 March 2027 (UTC) (UTC)",
  )
  expect IssueDate.from_line(line) is none
}
