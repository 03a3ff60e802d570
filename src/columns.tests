import ./samples { plain_pieces }

test "rows with no right-to-left text are laid out byte for byte as by format_table" (
  drawn: List<[u8; 3]>,
) {
  pieces: List<Text> = plain_pieces + ["", " ", "a ", "字", "\x1b", "\u{2764}\u{fe0f}"]
  rows = drawn.map(row => row[..].map(choice => pieces[choice % pieces.size]))
  expect aligned(rows, [:left, :right, :left]) == unicode.format_table(rows, [:left, :right, :left])
}
