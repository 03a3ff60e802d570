// The day on which a proof sheet was saved, and the line of the sheet that says so.
import time { Date }
import zone { Zone }

// `is_utc_fallback` says that the day is UTC's, because her own time zone couldn't be found.
pub data IssueDate { date: Date, is_utc_fallback: Bool = false }

const opening = "Issued "
const utc_mark = " (UTC)"

pub fn IssueDate.at(now: Moment, local_zone: Zone?) -> IssueDate {
  claim result.is_utc_fallback == (local_zone is none)
  claim if time.min_millis <= now.ms() <= time.max_millis {
    offset = if local_zone is some(found) { found.offset_at(now).seconds } else { 0 }
    result.date == time.date(now + 1s * offset)
  }

  match local_zone {
    some(found) => IssueDate { date: found.to_local(now).date }
    none => IssueDate { date: time.date(now), is_utc_fallback: true }
  }
}

pub fn IssueDate.line(self) -> Text {
  month = time.month_names[@date.month - 1]
  "{opening}{@date.day} {month} {@date.year}{if @is_utc_fallback { utc_mark } else { "" }}"
}

// Returns none unless the line is just as `line` writes it.
pub fn IssueDate.from_line(line: Str) -> IssueDate? {
  written = try zone.parse("{opening}%-d %B %-Y", line.trim_suffix(utc_mark))
  issued = IssueDate { date: written.local_time().date, is_utc_fallback: line.ends_with(utc_mark) }
  if issued.line() == line { issued } else { none }
}
