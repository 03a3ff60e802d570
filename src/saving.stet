// When the commission and its proof sheet are saved, and what the screen says if that fails.
import extra/term_ui as ui
import ./app { App }
import ./commission { Commission }
import ./issue_date { IssueDate }
import ./local_time
import ./own_folder { OwnFolder }
import ./storage

const save_delay = 200ms

// `saved` is what was last read from the folder or saved there.
pub data State { app: App, saved: Commission? }

// This runs with the view, whose timer it uses. After a failure the work goes on under "Not saved",
// and the save is tried again.
pub fn State.autosave(edit self, folder: OwnFolder) {
  if not @is_saved() and ui.every("save", save_delay) {
    @app.save_failure = none
    @save(folder) catch e { @app.save_failure = "Not saved: {e}" }
  }
}

// Even with no change, the file or the whole folder may have gone since the last save. This writes
// a lost file again, and fails for a lost folder.
pub fn State.ensure_saved(edit self, folder: OwnFolder) {
  if @is_saved() {
    folder.check_in_place()
    if storage.has_commission(folder.path) { return }
  }

  @save(folder)
}

fn State.is_saved(self) -> Bool { @saved == @app.job }

fn State.save(edit self, folder: OwnFolder) {
  // A save that fails may still have replaced the file.
  @saved = none
  storage.save(folder, @app.job)
  @saved = @app.job
}

pub fn State.save_sheet_if_wanted(edit self, folder: OwnFolder) {
  // A sheet is dated by the clock and the zone as they're read for that very save.
  claim before storage.save_sheet(_, _, issued) {
    last Clock.now returned now
      and last local_time.local_zone returned found
      and issued == IssueDate.at(now, found)
  }

  if not replace(edit @app.wants_sheet, false) { return }
  sheet = storage.save_sheet(folder, @app.job, local_time.today()) catch e {
    @reread_sheet(folder)
    @app.notice = "The proof sheet wasn't saved: {e}"
    return
  }

  @app.set_sheet(sheet)
  @app.notice = "Saved the proof sheet as {storage.sheet_path(folder.path).display()}"
}

// A save that fails may still have replaced the sheet. It can't have removed it, so a sheet that's
// out of reach now, as on a drive that was unplugged, is taken to be as it was.
fn State.reread_sheet(edit self, folder: OwnFolder) {
  folder.check_in_place() catch _ { return }
  if storage.load_sheet(folder.path) is some(found) { @app.set_sheet(found) }
}
