// Reads MySQL's quoted literals. A literal is given as it's written, with both of its quotes.

import ./correction { Correction, are_of_counts }

// Returns the size of the literal that the text begins with, or none if it's never closed.
pub fn literal_size(text: [u8]) -> Size? {
  require text.first() is some('\'' | '"')
  claim if result is some(size) { size <= text.size and is_quoted(text[..size]) }

  quote = text[0]
  var at = 1
  while at < text.size {
    if text[at] == quote and text.get(at + 1) != quote { return at + 1 }
    at += if text[at] == quote or text[at] == '\\' { 2 } else { 1 }
  }

  none
}

// Returns the bytes that the literal stands for.
pub fn content_of(literal: [u8]) -> List<u8> {
  require is_quoted(literal)
  claim result == content_from(literal, 1)

  var content = List<u8>(), at = 1
  while at < literal.size - 1 {
    invariant at >= 1 and content + content_from(literal, at) == content_from(literal, 1)

    (byte, next) = byte_at(literal, at)
    content.push(byte)
    at = next
  }

  content
}

// Moves corrections from their places in the content to their places in the literal. Returns none
// if one of their counts is written with a backslash, since that escape couldn't be kept.
pub fn as_written(literal: [u8], corrections: [Correction]) -> List<Correction>? {
  require is_quoted(literal) and are_of_counts(content_of(literal), corrections)

  var written = List<Correction>(), at = 1, content_read = 0
  for each in corrections {
    for _ in content_read..each.start { at = byte_at(literal, at).1 }
    end = at + (each.end - each.start)
    if literal[at..end].has('\\') { return none }
    written.push(Correction { ..each, start: at, end })
    at = end
    content_read = each.end
  }

  written
}

// Returns the byte of content that's written at `at`, and where the next one is. `\%` and `\_`
// stand for both their bytes, so each of those is read by itself.
fn byte_at(literal: [u8], at: Size) -> (u8, Size) {
  match literal[at] {
    '\\' if literal[at + 1] is not '%' | '_' => (escaped_by(literal[at + 1]), at + 2)
    byte => (byte, at + if byte == literal[0] { 2 } else { 1 })
  }
}

fn escaped_by(letter: u8) -> u8 {
  match letter {
    '0' => 0
    'b' => 8
    'n' => 10
    'r' => 13
    't' => 9
    'Z' => 26
    else => letter
  }
}

pub fn is_quoted(text: [u8]) -> Bool {
  text.size >= 2 and text[0] is '\'' | '"' and text[text.size - 1] == text[0]
}

// What the literal stands for, from `at` up to its closing quote.
spec fn content_from(literal: [u8], at: Int) -> [u8] {
  decreases literal.size - at

  if not 0 < at < literal.size - 1 { return [] }
  if literal[at] == '\\' {
    return escape(literal[at + 1]) + content_from(literal, at + 2)
  }

  if literal[at] == literal[0] { return [literal[0]] + content_from(literal, at + 2) }
  [literal[at]] + content_from(literal, at + 1)
}

// What a backslash and this byte stand for.
spec fn escape(byte: u8) -> [u8] {
  match byte {
    '0' => [0]
    'b' => [8]
    'n' => [10]
    'r' => [13]
    't' => [9]
    'Z' => [26]
    '%' | '_' => ['\\', byte]
    else => [byte]
  }
}
