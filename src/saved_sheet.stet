// Judges whether the proof sheet that was saved is still that of the commission.
import ./commission { Commission }
import ./issue_date { IssueDate }
import ./proof_sheet { render, render_undated }

// A sheet as it is in the commission's folder.
pub type SavedSheet = unreadable | contents(Frozen<List<u8>>)

// A sheet is still that of the commission whichever day it bears, or if it's from before sheets
// were dated.
pub fn SavedSheet.is_out_of_date(self, job: Commission) -> Bool {
  :contents(saved) = self else return true
  current = match date_on(saved.value) {
    some(issued) => render(job, issued)
    none => render_undated(job)
  }

  saved.value != current.bytes
}

fn date_on(sheet: [u8]) -> IssueDate? {
  second_line = try sheet.split('\n').get(1)
  IssueDate.from_line(try second_line.utf8())
}
