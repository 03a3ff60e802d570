// The state of the interface, and what the user can do to it.
import ./commission { Commission }

pub type Page = worksheet | values

pub data App {
  job: Commission,
  page: Page = :worksheet,
  // The selected rows of the worksheet and of the value table.
  word_row: Size = 0,
  letter_row: Size = 0,
}
