// A title, a note, a reason or a name is one line, with no control characters apart from tabs.
// Their types can't say so, since text that was saved earlier still has to open, and to come back
// from the page as what someone saw.
import calls

pub fn is_one_line(text: Str) -> Bool {
  not text.chars.any(c => {
    c is '\0'..='\u{8}' | '\n'..='\u{1f}' | '\u{7f}'..='\u{9f}' | '\u{2028}' | '\u{2029}'
  })
}

pub fn check_one_line(text: Str, field: Str) {
  if not is_one_line(text) {
    fail calls.invalid("Leave out line breaks and other control characters.", field: field)
  }
}
