// Makes what she typed or pasted safe to print on the proof sheet.
import unicode

// Pasted text may have tabs, line breaks or direction marks, which could make the sheet seem to say
// something else. Any other control character is printed as U+FFFD.
pub fn printable(cell: Str) -> Text {
  var text = ""
  for char in cell.chars {
    is_unsafe = char.is_unsafe_to_print()
    is_direction_mark = is_unsafe and unicode.is_default_ignorable(char)
    if not is_direction_mark {
      text.push_char(if char.is_space() { ' ' } else if is_unsafe { '\u{fffd}' } else { char })
    }
  }

  text
}
