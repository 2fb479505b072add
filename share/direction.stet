// Keeps the direction of a name, a description or a tale from spilling into the words around it.

// Returns `text` as it should be shown. This uses Unicode's invisible isolates and not <bdi>, so it
// works in a title, a question or an email too.
pub fn contained(text: Str) -> Text {
  plain = without_controls(text)
  for character in text.chars {
    if may_read_from_right(character) { return "\u{2068}{plain}\u{2069}" }
  }

  plain
}

// Returns a tale as it should be shown. It keeps its line breaks, which would end an isolate, so
// the page's TaleWords puts it in an element of its own that says dir="auto".
pub fn tale(text: Str) -> Text {
  text.split('\n').list().map(line => without_controls(line)).join("\n")
}

pub fn without_controls(text: Str) -> Text {
  var kept = ""
  for character in text.chars {
    if is_direction_control(character) { continue }
    kept.push_char(if ends_paragraph(character) { ' ' } else { character })
  }

  kept
}

// These begin and end embeddings, overrides and isolates, and so could break out of an isolate.
fn is_direction_control(character: Char) -> Bool {
  character is '\u{202A}'..='\u{202E}' | '\u{2066}'..='\u{2069}'
}

// An isolate ends with its paragraph.
fn ends_paragraph(character: Char) -> Bool {
  character is '\n' | '\r' | '\u{1C}'..='\u{1E}' | '\u{85}' | '\u{2029}'
}

// The right-to-left mark, and the ranges that Unicode sets aside for right-to-left scripts.
table may_read_from_right(character: Char) -> Bool {
  '\u{200F}'                => true
  '\u{590}'..='\u{8FF}'     => true
  '\u{FB1D}'..='\u{FDFF}'   => true
  '\u{FE70}'..='\u{FEFF}'   => true
  '\u{10800}'..='\u{10FFF}' => true
  '\u{1E800}'..='\u{1EFFF}' => true
  else                      => false
}
