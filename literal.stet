// Reads MySQL's quoted literals. A literal is given as it's written, with both of its quotes.

import ./correction { Correction }

// Returns the size of the literal that the text begins with, or none if it's never closed.
pub fn literal_size(text: [u8]) -> Size? {
  require not text.is_empty()

  quote = text[0]
  var at = 1
  while at < text.size {
    if text[at] == quote and text.get(at + 1) != quote { return at + 1 }
    at += if text[at] == quote or text[at] == '\\' { 2 } else { 1 }
  }

  none
}

// Returns the bytes that the literal stands for.
pub fn content_of(literal: [u8]) -> List<u8> {
  var content = List<u8>(), at = 1
  while at < literal.size - 1 {
    (byte, next) = byte_at(literal, at)
    content.push(byte)
    at = next
  }

  content
}

// Moves corrections from their places in the content to their places in the literal. Returns none
// if one of their counts is written with a backslash, since that escape couldn't be kept.
pub fn as_written(literal: [u8], corrections: [Correction]) -> List<Correction>? {
  var written = List<Correction>(), at = 1, content_read = 0
  for each in corrections {
    for _ in content_read..each.start { at = byte_at(literal, at).1 }
    end = at + (each.end - each.start)
    if literal[at..end].has('\\') { return none }
    written.push(Correction { ..each, start: at, end })
    at = end
    content_read = each.end
  }

  written
}

// Returns the byte of content that's written at `at`, and where the next one is. `\%` and `\_`
// stand for both their bytes, so each of those is read by itself.
fn byte_at(literal: [u8], at: Size) -> (u8, Size) {
  match literal[at] {
    '\\' if literal[at + 1] is not '%' | '_' => (escaped_by(literal[at + 1]), at + 2)
    byte => (byte, at + if byte == literal[0] { 2 } else { 1 })
  }
}

fn escaped_by(letter: u8) -> u8 {
  match letter {
    '0' => 0
    'b' => 8
    'n' => 10
    'r' => 13
    't' => 9
    'Z' => 26
    else => letter
  }
}
