// How the screen's rows are shared out. The screen is a stack of bands, and the one list of those
// is both drawn and measured.
part of view

type Band = heading | panel | texts(TextBand) | keys

// `margin` is the number of blank columns on each side.
data TextBand { passages: List<Passage>, shown: Display, margin: Size = 0 }

// A screen that's too short cuts every band down, except those that are shown `in_full`. Of those,
// the lower give way to the higher.
type Display = in_full | as_room_allows | as_separator | not_at_all

data Passage {
  text: Text,
  style: Style,
  wrapping: Wrapping = :unlimited,
  // Whether the style goes on past the text, and so reaches any ellipsis.
  styles_whole_row: Bool = true,
}

// A `shrinkable` passage has no limit either, but it loses rows before the list of keys does.
type Wrapping = one_row | at_most(rows: Size) | unlimited | shrinkable

// All of the screen from the top, apart from a form and "Not saved".
fn bands(app: App, columns: Size) -> List<Band> {
  [
    :heading,
    :panel,
    :texts(standing(app, columns)),
    :texts(sheet_warning(app)),
    :texts(notice(app)),
    :keys,
  ]
}

// The line, its adjustment, its total and its verdict. The sheet's warning gives way to them.
fn standing(app: App, columns: Size) -> TextBand {
  job = app.job
  margin = 1
  TextBand {
    passages: [
      Passage { text: phrases.line(job), style: Style { italic: true }, wrapping: :at_most(2) },
      Passage {
        text: phrases.adjustment(job),
        style: if job.amount() is none { muted } else { Style {} },
        wrapping: :one_row,
      },
      Passage {
        text: total_and_verdict(job, inside(columns, margin)),
        style: verdict_style(job),
        wrapping: :shrinkable,
      },
    ],
    shown: if app.has_outdated_sheet { :in_full } else { :as_room_allows },
    margin,
  }
}

// While a form is open this has just the separator's row, since a second one would push the total
// up behind the form.
fn sheet_warning(app: App) -> TextBand {
  warning = Passage {
    text: "The proof sheet is out of date.",
    style: alarming,
    wrapping: if app.form is none { :unlimited } else { :one_row },
    styles_whole_row: false,
  }

  TextBand {
    passages: [warning],
    shown: if app.has_outdated_sheet { :in_full } else { :as_separator },
  }
}

fn notice(app: App) -> TextBand {
  TextBand {
    passages: [Passage { text: app.notice, style: Style { color: :cyan, bold: true } }],
    shown: if app.notice.is_empty() { :not_at_all } else { :as_room_allows },
  }
}

fn draw_screen(edit app: App) {
  var bottom_rows: Size = 0
  ui.with_size((columns, rows) => {
    stack = bands(app, columns)
    bottom_rows = save_failure_rows(app, stack, columns, rows)
    ui.column(height: :fixed(rows - bottom_rows), () => {
      for band in stack { band.draw(edit app, columns) }
    })
  })

  form_dialog(edit app)

  // This has the bottom rows to itself, and is drawn last so that not even a form covers it.
  if bottom_rows > 0 and app.save_failure is some(failure) {
    ui.overlay(:bottom_left, width: :fill, height: :fixed(bottom_rows), () => {
      ui.text(failure, style: alarming)
    })
  }
}

// "Not saved" always gets a row, but the rest of its reason gets only what the bands leave. Room is
// kept for the sheet's warning and for one row of a notice even while they're absent, so that the
// reason keeps its height as they come and go.
fn save_failure_rows(app: App, stack: [Band], columns: Size, rows: Size) -> Size {
  failure = app.save_failure else return 0
  if rows == 0 { return 0 }
  spare = rows - stack.sum(band => band.rows_needed(columns))
  spare.clamp(1, rows_of(failure, columns))
}

fn Band.draw(self, edit app: App, columns: Size) {
  match self {
    :heading => heading(app.job)
    :panel => page_panel(edit app, columns)
    :texts(band) => band.draw(columns)
    :keys => common_keys(edit app)
  }
}

const panel_border = 1

fn Band.rows_needed(self, columns: Size) -> Size {
  match self {
    :heading => 1
    :panel => 1 + 2 * panel_border
    :texts(band) => band.rows(columns)
    :keys => 0  // The list of them may be cut off altogether.
  }
}

fn TextBand.draw(self, columns: Size) {
  height: ui.Length = match @shown {
    :in_full => :fixed(@rows(columns))
    :as_room_allows => :auto
    :as_separator => return ui.separator()
    :not_at_all => return
  }

  ui.column(height: height, padding: (@margin, 0), () => {
    for passage in @passages { passage.draw() }
  })
}

fn TextBand.rows(self, columns: Size) -> Size {
  @passages.sum(passage => passage.rows(inside(columns, @margin)))
}

fn Passage.draw(self) {
  match @wrapping {
    :one_row | :unlimited => @draw_text()
    :at_most(rows) => ui.column(height: :at_most(rows), () => @draw_text())
    :shrinkable => ui.with_size(height: :fit, (_, _) => @draw_text())
  }
}

fn Passage.draw_text(self) {
  wraps = @wrapping is not :one_row
  if not @styles_whole_row {
    ui.styled_text([tui.Run { text: @text, style: @style }], wraps: wraps)
  } else if wraps {
    ui.text(@text, style: @style)
  } else {
    ui.label(@text, style: @style)
  }
}

fn Passage.rows(self, columns: Size) -> Size {
  match @wrapping {
    :one_row => 1
    :at_most(rows) => min(rows_of(@text, columns), rows)
    :unlimited | :shrinkable => rows_of(@text, columns)
  }
}

// An empty text takes a row too.
fn rows_of(text: Str, columns: Size) -> Size { max(tui.wrap([tui.Run { text }], columns).size, 1) }

// What's left of a width or a height, with a margin or a border at each end.
fn inside(size: Size, edge: Size) -> Size { max(size - 2 * edge, 1) }
