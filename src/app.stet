// The state of the interface, and what the user can do to it.
import ./adjustments { keeps_locked }
import ./commission { Commission }
import ./form { Form, Purpose }
import ./refusal { Refusal }
import ./saved_sheet { SavedSheet }
import ./suggestions { Suggestions }
import ./wording { Spot, locked_words }

// Nothing edits the commission while suggestions are shown, so they can't go stale.
pub type Page = worksheet | values | adjustments | suggestions(Frozen<Suggestions>)

pub data App {
  job: Commission,
  page: Page = :worksheet,
  // What's selected on each page.
  word_row: Size = 0,
  letter_row: Size = 0,
  adjustment_row: Size = 0,
  selected_suggestion: Size = 0,
  // How many rows of the selected suggestion have been scrolled past.
  suggestion_scroll: Size = 0,
  form: Form? = none,
  // What came of the last key, if that isn't plain to see.
  notice: Text = "",
  // "Not saved", and why. Unlike a notice, this stays until a save succeeds.
  save_failure: Text? = none,
  // The view doesn't touch files, so it leaves this request for main.
  wants_sheet: Bool = false,
  // The folder's proof sheet, when main last read or saved it.
  sheet: SavedSheet? = none,
  // This is worked out when the sheet or the commission changes, as it's too slow for every key.
  has_outdated_sheet: Bool = false,
  // Each version of the commission since the program started. The last is the current one.
  versions: List<Frozen<Commission>>,
}

pub fn App.new(job: Commission) -> App { App { job, versions: [Frozen.of(copy job)] } }

// The view calls this after every key, so that no kind of edit can be left out of the history.
pub fn App.record_version(edit self) {
  if @job == @latest_version() { return }
  @versions.push(Frozen.of(copy @job))
  @compare_sheet()
}

pub fn App.has_been_edited(self) -> Bool { @versions.size > 1 }

pub fn App.undo(edit self) {
  if not @has_been_edited() {
    @notice = "There's nothing to undo."
    return
  }

  _ = @versions.pop()
  @job = @latest_version()
  @compare_sheet()
}

fn App.latest_version(self) -> read Commission { @versions[@versions.size - 1].value }

pub fn App.set_sheet(edit self, sheet: SavedSheet?) {
  @sheet = sheet
  @compare_sheet()
}

fn App.compare_sheet(edit self) {
  @has_outdated_sheet = @sheet is some(saved) and saved.is_out_of_date(@job)
}

pub fn App.selected_spot(self) -> Spot? { wording.spots(@job.places).get(@word_row) }

fn App.select(edit self, spot: Spot) {
  @word_row =
    wording.spots(@job.places).find(spot) else panic("the selected word isn't in the line")
}

pub fn App.open_form(edit self, purpose: Purpose) { @form = Form(purpose, @job) }

// A form that's refused stays open, to be corrected.
pub fn App.submit_form(edit self) {
  claim locked_words(@job.places) == locked_words(old @job.places)
  claim keeps_locked(old @job.adjustments, @job.adjustments)

  // A refused form changes nothing, and loses nothing that she typed.
  claim if old @form is not none and @form is none { Form.apply returned _ }
  claim if @form is some(kept) {
    identical(@job, old @job)
      and old @form is some(before)
      and (kept.purpose, kept.first, kept.second) == (before.purpose, before.first, before.second)
  }

  var submitted = @form.take() else return
  next_row = @job.adjustments.row_count()
  submitted.apply(edit @job) catch refusal {
    submitted.refusal = refusal
    submitted.times_refused += 1
    @form = submitted
    return
  }

  match submitted.purpose {
    :new_place(at) => @select(Spot { place: at, word: 0 })
    :alternative(at) => @select(Spot { place: at, word: @job.places[at].words.size - 1 })
    :new_letter => @letter_row = @job.values.size - 1
    // An empty amount adds no row.
    :new_adjustment(_) => if next_row < @job.adjustments.row_count() { @adjustment_row = next_row }
    :word(_) | :year_and_client | :adjustment(_) | :letter(_) => {}
  }
}

pub fn App.edit_word(edit self, spot: Spot) {
  wording.check_editable(@job.places, spot) catch refused { return @report(refused) }
  @open_form(:word(spot))
}

pub fn App.choose_word(edit self, spot: Spot) {
  claim locked_words(@job.places) == locked_words(old @job.places)

  wording.choose(edit @job.places, spot) catch refused { @report(refused) }
}

pub fn App.remove_word(edit self, spot: Spot) {
  claim locked_words(@job.places) == locked_words(old @job.places)

  wording.remove(edit @job.places, spot) catch refused { @report(refused) }
}

pub fn App.toggle_lock(edit self, at: Size) {
  edit place = @job.places[at]
  place.is_locked = not place.is_locked
}

// Edits the adjustment in use. With none, it adds one and uses it.
pub fn App.state_adjustment(edit self) {
  @job.adjustments.check_row_in_use_unlocked() catch refused { return @report(refused) }
  row = @job.adjustments.row_in_use
  @open_form(if row == 0 { :new_adjustment(is_used: true) } else { :adjustment(row) })
}

pub fn App.edit_adjustment(edit self, row: Size) {
  @job.adjustments.check_editable(row) catch refused { return @report(refused) }
  @open_form(:adjustment(row))
}

pub fn App.use_adjustment(edit self, row: Size) {
  claim keeps_locked(old @job.adjustments, @job.adjustments)

  @job.adjustments.choose(row) catch refused { @report(refused) }
}

pub fn App.remove_adjustment(edit self, row: Size) {
  claim keeps_locked(old @job.adjustments, @job.adjustments)

  @job.adjustments.remove(row) catch refused { @report(refused) }
}

pub fn App.toggle_adjustment_lock(edit self) {
  @job.adjustments.is_locked = not @job.adjustments.is_locked
}

pub fn App.remove_letter(edit self, name: Str) {
  claim identical(@job, Commission { ..old @job, values: @job.values })
  claim every other, value in old @job.values {
    if other == name { not @job.values.has(other) } else { @job.values.get(other) == value }
  }

  @job.values.retain((other, _) => other != name)
}

pub fn App.find_suggestions(edit self) {
  found = suggestions.suggest(@job) catch obstacle {
    @notice = match obstacle {
      :no_words => "Enter the wording first."
      :no_year => "Enter the year first."
      :uncountable(at) => "Place {at + 1} can't be counted, since it has an unknown letter."
      :uncountable_adjustment =>
        "The locked adjustment can't be counted, since it has an unknown letter."
    }

    return
  }

  @page = :suggestions(Frozen.of(found))
  @select_suggestion(0)
}

pub fn App.select_suggestion(edit self, at: Size) {
  @selected_suggestion = at
  @suggestion_scroll = 0
}

pub fn App.accept(edit self, line: Commission) {
  @job = line
  @page = :worksheet
}

fn App.report(edit self, refused: Refusal) { @notice = refused.message }
