// Today's date, by the computer's clock and time zone.
import io
import system
import zone
import ./issue_date { IssueDate }

// The zone is read each time, like the clock, since it may be changed while a commission is open.
pub fn today() -> IssueDate { IssueDate.at(Clock.now(), local_zone()) }

// Returns none if the computer is set to a zone that can't be found.
fn local_zone() -> zone.Zone? {
  if has_broken_zone_link() { return none }
  zone.local(system.time_zone()) catch zone.UnknownZone(_) { none }
}

// Without TZ, a computer's zone is set by this link. If it leads nowhere, `system.time_zone` gives
// UTC, as though no zone had been set.
fn has_broken_zone_link() -> Bool {
  link: Path = "/etc/localtime"
  (Env.get("TZ") is none and io.exists(link) and io.stat(link) is none) catch _ { true }
}
