// How a viewer orders a line, by the Unicode Bidirectional Algorithm (UAX 9), whose rules are named
// below. It leaves out embeddings, nested isolates, paired brackets and the signs within numbers.
import unicode

pub type LineDirection = guessed | left_to_right

type Class = left | right | arabic_letter | european_number | arabic_number | accent | neutral

// This knows only the scripts that the tests use.
fn class_of(char: Char) -> Class {
  match char {
    '\u{200e}' => :left
    '0'..='9' | '\u{6f0}'..='\u{6f9}' => :european_number
    '\u{660}'..='\u{669}' => :arabic_number
    _ if unicode.category(char) is :nonspacing_mark => :accent
    _ if not unicode.is_letter(char) => :neutral
    _ if unicode.script(char) is :arabic => :arabic_letter
    _ if unicode.script(char) is :hebrew | :old_turkic => :right
    else => :left
  }
}

// A character, or a whole isolate that's already in order.
data Piece { text: Text, class: Class }

fn pieces_of(line: Str) -> List<Piece> {
  (before, rest) = line.cut_text("\u{2068}")
  pieces = before.char_list().map(char => Piece { text: "{char}", class: class_of(char) })
  (isolated, after) = (rest else return pieces).cut_text("\u{2069}")
  isolate = Piece { text: view(isolated, :guessed), class: :neutral }
  pieces + [isolate] + pieces_of(after else "")
}

fn Class.is_strong(self) -> Bool { self is :left | :right | :arabic_letter }

// W1, W2 and W7.
fn resolve_weak(classes: [Class], base: Class) -> List<Class> {
  var resolved = List<Class>(), strong = base
  for class in classes {
    if class.is_strong() { strong = class }
    resolved.push(match class {
      :accent => resolved.last() else base
      :european_number if strong is :arabic_letter => :arabic_number
      :european_number if strong is :left => :left
      else => class
    })
  }

  resolved
}

// N1, N2, I1 and I2.
fn level_of(classes: [Class], at: Size, base: Class) -> Int {
  left_level = if base is :left { 0 } else { 2 }
  match classes[at] {
    :left => left_level
    :european_number | :arabic_number => 2
    :neutral => {
      before = classes[..at].last_where(class => class is not :neutral) else base
      after = classes[at..].first_where(class => class is not :neutral) else base
      side = if (before is :left) == (after is :left) { before } else { base }
      if side is :left { left_level } else { 1 }
    }
    else => 1
  }
}

// Returns the line's visible characters from left to right.
pub fn view(line: Str, direction: LineDirection) -> Text {
  pieces = pieces_of(line)
  written = pieces.map(piece => piece.class)
  first_strong = written.first_where(class => class.is_strong()) else Class.left
  base: Class = if direction is :guessed and first_strong is not :left { :right } else { :left }
  classes = resolve_weak(written, base)

  // L2.
  var placed = List.filled_by(pieces.size, at => (level_of(classes, at, base), pieces[at].text))
  for level in [2, 1] {
    var start = 0
    for end in 0..=placed.size {
      if end < placed.size and placed[end].0 >= level { continue }
      placed[start..end].reverse()
      start = end + 1
    }
  }

  placed.map(piece => piece.1).join("").replace("\u{200e}", "")
}

// The text without the marks that a sheet may add.
pub fn unmarked(text: Str) -> Text {
  text.replace("\u{200e}", "").replace("\u{2068}", "").replace("\u{2069}", "")
}

const beh = "\u{628}"
const dal = "\u{62f}"

// These are FriBidi's answers too.
expect view("{beh}{dal} be 2 30", :guessed) == "be 2 30 {dal}{beh}"
expect view("{beh}{dal} be 2 30", :left_to_right) == "{dal}{beh} be 2 30"
expect view("x {beh} 2 30", :guessed) == "x 30 2 {beh}"
expect view("\u{2068}{beh} {dal}!\u{2069} 2 30", :guessed) == "!{dal} {beh} 2 30"
expect view("\u{663} \u{664} 5", :guessed) == "\u{664} \u{663} 5"
