// What a terminal sends for the keys that tests press. Enter is written as \r, and Tab as \t.
pub const up = "\x1b[A"
pub const down = "\x1b[B"
pub const right = "\x1b[C"
pub const left = "\x1b[D"
pub const home = "\x1b[H"
pub const end = "\x1b[F"
pub const backspace = "\x7f"
pub const ctrl_c = "\x03"

// Ctrl-U, which empties a field.
pub const clear = "\x15"

// This has to come last among the keys that are sent together, since before a letter it means Alt.
pub const escape = "\x1b"
