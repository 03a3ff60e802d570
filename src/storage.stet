// A commission's folder, and the files in it.
import io
import json
import ./commission { Commission }
import ./proof_sheet

// Returns none if the folder holds no commission yet. An unknown field is refused, because the next
// save would drop it, and it may be a misspelled lock or adjustment.
pub fn load(folder: Path) -> Commission? {
  saved = io.read("{folder}/commission.json") catch io.Error { reason: :missing, .. } {
    return none
  }

  json.decode_strict<Commission>(saved)
}

pub fn save(folder: Path, job: Commission) { io.save("{folder}/commission.json", encode(job)) }

pub fn encode(job: Commission) -> Text { json.pretty(json.encode(job)) + "\n" }

pub fn sheet_path(folder: Path) -> Path { "{folder}/proof-sheet.txt" }

pub fn save_sheet(folder: Path, job: Commission) {
  io.save(sheet_path(folder), proof_sheet.render(job))
}
