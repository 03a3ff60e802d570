// Keeps a table's columns in order in a viewer that follows Unicode's rules of direction (UAX 9).
import unicode

const left_to_right_mark = "\u{200e}"
const first_strong_isolate = "\u{2068}"
const end_of_isolate = "\u{2069}"

// Returns a row's cells with any marks that they need, which take no room. The first makes the line
// run from left to right. A cell that could turn others round is then isolated, and reads in the
// direction of its own first letter.
pub fn keep_in_order(cells: [Text]) -> List<Text> {
  if not needs_marks(cells) { return cells }
  List.filled_by(cells.size, at => {
    "{if at == 0 { left_to_right_mark } else { "" }}{isolated(cells[at])}"
  })
}

fn isolated(cell: Str) -> Text {
  if cell.chars.all(char => kind_of(char) is :plain) { return cell }
  "{first_strong_isolate}{cell}{end_of_isolate}"
}

// An Arabic number runs from left to right, but can change places with what follows it, unless
// that's a letter.
fn needs_marks(cells: [Text]) -> Bool {
  for at, cell in cells {
    if has_kind(cell, :right_to_left) { return true }
    next = cells.get(at + 1) else continue
    if has_kind(cell, :arabic_number) and not starts_with_letter(next) { return true }
  }

  false
}

fn has_kind(text: Str, kind: Kind) -> Bool { text.chars.any(char => kind_of(char) == kind) }

fn starts_with_letter(text: Str) -> Bool {
  text.chars.first() is some(char) and unicode.is_letter(char)
}

// Unicode's classes R and AL, its class AN, and all the others.
type Kind = right_to_left | arabic_number | plain

fn kind_of(char: Char) -> Kind {
  if unicode.category(char) is :nonspacing_mark { return :plain }
  match Int(char) {
    0x600..=0x605 | 0x660..=0x669 | 0x66b..=0x66c | 0x6dd | 0x890..=0x891 | 0x8e2 => :arabic_number
    0x10d30..=0x10d39 | 0x10e60..=0x10e7e => :arabic_number

    // These digits and signs have no direction of their own, though they're in the blocks below.
    0x606..=0x607 | 0x609..=0x60a | 0x60c | 0x60e..=0x60f | 0x66a | 0x6de | 0x6e9 => :plain
    0x6f0..=0x6f9 | 0x7f6..=0x7f9 | 0xfb29 | 0xfd3e..=0xfd4f | 0xfdcf..=0xfdef => :plain
    0x1091f | 0x10b39..=0x10b3f | 0x1eef0..=0x1eef1 => :plain

    // The blocks that Unicode sets aside for right-to-left scripts, including future ones.
    0x590..=0x8ff | 0xfb1d..=0xfdfc | 0xfe70..=0xfefe => :right_to_left
    0x10800..=0x10fff | 0x1e800..=0x1efff => :right_to_left
    else => :plain
  }
}
