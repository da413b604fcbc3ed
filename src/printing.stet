// Makes other people's text safe to print.
import printf

// Replaces whatever could disturb a terminal with U+FFFD.
pub fn printable(line: Str) -> Text {
  claim stays_on_its_line(result)

  // No character is added or left out, and none that's safe is changed.
  claim result.chars.remaining().size == line.chars.remaining().size
  claim every at, c in line.chars.remaining() {
    result.chars.remaining()[at] == c
      or (c.is_unsafe_to_print() and result.chars.remaining()[at] == '\u{fffd}')
  }

  // Most lines have nothing to replace, and the library is quicker at finding that out.
  all_replaced = printf.replace_control_chars(line)
  if all_replaced == line { return all_replaced }

  var text = ""
  for c in line.chars {
    invariant line.chars.remaining()[text.chars.remaining().size..] == _rest.chars.remaining()
    invariant every at, shown in text.chars.remaining() {
      shown == line.chars.remaining()[at]
        or (line.chars.remaining()[at].is_unsafe_to_print() and shown == '\u{fffd}')
    }

    text.push_char(if c.is_unsafe_to_print() and not is_ordinary(c) { '\u{fffd}' } else { c })
  }

  text
}

// A tab, and the left-to-right, right-to-left and Arabic letter marks, are part of ordinary text.
fn is_ordinary(c: Char) -> Bool { c is '\t' | '\u{200e}' | '\u{200f}' | '\u{61c}' }

// Whether a text has nothing that could start a new line or an escape sequence.
pub spec fn stays_on_its_line(text: Str) -> Bool {
  every c in text.chars {
    c == '\t' or (c >= ' ' and c is not '\u{7f}'..='\u{9f}' | '\u{2028}' | '\u{2029}')
  }
}
