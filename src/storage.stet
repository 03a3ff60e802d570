// A commission's folder, and the files in it.
import file_details
import io
import json
import ./commission { Commission }
import ./issue_date { IssueDate }
import ./own_folder { OwnFile, OwnFolder }
import ./proof_sheet
import ./saved_sheet { SavedSheet }

// Returns none if the folder holds no commission yet. An unknown field is refused, because the next
// save would drop it, and it may be a misspelled lock or adjustment.
pub fn load(folder: Path) -> Commission? {
  saved = io.read(OwnFile.commission.path_in(folder)) catch io.Error { reason: :missing, .. } {
    return none
  }

  json.decode_strict<Commission>(saved)
}

pub fn has_commission(folder: Path) -> Bool {
  io.stat(OwnFile.commission.path_in(folder))?.kind == :file
}

pub fn save(folder: OwnFolder, job: Commission) { folder.save(:commission, encode(job)) }

pub fn encode(job: Commission) -> Text { json.pretty(json.encode(job)) + "\n" }

pub fn sheet_path(folder: Path) -> Path { OwnFile.sheet.path_in(folder) }

// Returns none if the folder holds no sheet. Only a plain file is read, since a pipe in its place
// would keep the commission from opening.
pub fn load_sheet(folder: Path) -> SavedSheet? {
  saved = file_details.open_regular_file(sheet_path(folder)).read_all() catch e {
    return if e.reason is :missing { none } else { :unreadable }
  }

  :contents(Frozen.of(saved))
}

pub fn save_sheet(folder: OwnFolder, job: Commission, issued: IssueDate) -> SavedSheet {
  claim before OwnFolder.save(_, _, contents) { contents == proof_sheet.render(job, issued).bytes }

  sheet = proof_sheet.render(job, issued).into_bytes()
  folder.save(:sheet, sheet)
  :contents(Frozen.of(sheet))
}
