// Makes other people's text safe to print.
import printf

// Replaces whatever could disturb a terminal with U+FFFD.
pub fn printable(line: Str) -> Text {
  claim stays_on_its_line(result)

  // Most lines have nothing to replace, and the library is quicker at finding that out.
  all_replaced = printf.replace_control_chars(line)
  if all_replaced == line { return all_replaced }

  var text = ""
  for c in line.chars {
    text.push_char(if c.is_unsafe_to_print() and not is_ordinary(c) { '\u{fffd}' } else { c })
  }

  text
}

// A tab, and the left-to-right, right-to-left and Arabic letter marks, are part of ordinary text.
fn is_ordinary(c: Char) -> Bool { c is '\t' | '\u{200e}' | '\u{200f}' | '\u{61c}' }

// Whether a text has nothing that could start a new line or an escape sequence.
pub spec fn stays_on_its_line(text: Str) -> Bool {
  every c in text.chars {
    c == '\t' or (c >= ' ' and c is not '\u{7f}'..='\u{9f}' | '\u{2028}' | '\u{2029}')
  }
}
