// Lays rows of cells out as plain text, in columns.
import unicode
import ./direction
import ./pasted_text { printable }

// The cells of one line.
pub type Row = List<Text>

// This lays rows out as `unicode.format_table` does, which wouldn't let the sheet's own direction
// marks through.
pub fn aligned(rows: [Row], alignments: [unicode.Align]) -> Text {
  printed = rows.map(row => direction.keep_in_order(row.map(cell => printable(cell))))
  widths = List.filled_by(alignments.size, column => {
    printed.map(row => unicode.display_width(row.get(column) else "")).max() else 0
  })

  var text = ""
  for row in printed {
    // Padding is held back until a cell follows it, so that no line ends in any.
    var padding = ""
    for column, width in widths {
      cell = row.get(column) else break
      spare = " ".repeat(width - unicode.display_width(cell))
      if alignments[column] is :right { padding += spare }
      if not cell.is_empty() { text += replace(edit padding, "") + cell }
      if alignments[column] is :left { padding += spare }
      padding += "  "
    }

    text.push('\n')
  }

  text
}
