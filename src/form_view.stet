// The dialog that shows a form.
part of view

data Captions { title: Text, first: Text, second: Text, hint: Text }

fn captions(purpose: Purpose) -> Captions {
  match purpose {
    :new_place(at) => word_captions("New word at place {at + 1}")
    :alternative(at) => word_captions("Alternative for place {at + 1}")
    :word(spot) => word_captions("Edit a word at place {spot.place + 1}")
    :year_and_client => Captions {
      title: "Year and client",
      first: "Year",
      second: "Client",
      hint: "The year that the line has to come to. The client's name is optional.",
    }
    :new_adjustment(_) | :adjustment(_) => Captions {
      title: "Stated addition or subtraction",
      first: "Amount",
      second: "Reason",
      hint: "Such as +3, -7 or +elif he, and how the verse announces it. Leave the amount empty for none.",
    }
    :new_letter => letter_captions("New letter")
    :letter(name) => letter_captions("Edit {name}")
  }
}

fn letter_captions(take title: Text) -> Captions {
  Captions {
    title,
    first: "Name",
    second: "Value",
    hint: "Words are counted by the names in this table.",
  }
}

fn word_captions(take title: Text) -> Captions {
  hint = "Name the letters with spaces between them, as in: hı re elif be. The reading is optional."
  Captions { title, first: "Letters", second: "Reading", hint }
}

fn form_dialog(edit app: App) {
  edit open = app.form else return
  words = captions(open.purpose)
  var is_submitted = false, is_canceled = false
  ui.dialog("form", words.title, width: :fixed(66), () => {
    ui.text(words.hint, style: muted)
    ui.separator()

    // Each refusal renames the component, so its fields start again with the cursor at the end.
    ui.component("attempt {open.times_refused}", () => {
      if field(words.first, edit open.first) { ui.focus(words.second) }
      if field(words.second, edit open.second) { is_submitted = true }
      ui.autofocus(if open.refusal?.field == :second { words.second } else { words.first })
    })

    preview(app.job, open)
    ui.separator()
    if open.refusal is some(refusal) { ui.text(refusal.message, style: alarming) }
    ui.label("Enter next or done  Tab other field  Esc cancel", style: muted)
    if ui.is_pressed(:escape) { is_canceled = true }
  })

  if is_submitted { app.submit_form() }
  if is_canceled { app.form = none }
}

// Returns true at Enter.
fn field(caption: Str, edit value: Text) -> Bool {
  var is_entered = false
  ui.row(() => {
    ui.label(caption, style: strong, width: :fixed(9))
    is_entered = ui.text_input(caption, edit value)
  })

  is_entered
}

// Adds up a word or a spelled adjustment while it's being typed.
fn preview(job: Commission, open: Form) {
  names = typed_letters(open) catch _ { return }
  if names.is_empty() { return }
  value = letters.sum_of(job.values, names)
  style = Style { color: if value is none { :red } else { :cyan } }
  ui.text("{phrases.spelling(job.values, names)} = {phrases.number(value)}", style: style)
}

fn typed_letters(open: Form) -> List<letters.Name> {
  match open.purpose {
    :new_place(_) | :alternative(_) | :word(_) => open.typed_word().letters
    :new_adjustment(_) | :adjustment(_) => open.typed_adjustment()?.amount.names() else []
    :year_and_client | :new_letter | :letter(_) => []
  }
}
