// Splits a MySQL dump into lexemes, and passes over the whitespace and comments between them. An
// executable comment, which opens with `/*!` or `/*M!`, holds SQL, and so has lexemes of its own.

import ./literal { content_of, is_quoted, literal_size }

// A :name stands in backticks. A :symbol is one byte that's no part of anything else.
pub type Kind = word | name | literal | symbol(u8) | end_of_dump

// The last field is none unless the lexeme stands in an executable comment.
pub data Lexeme { kind: Kind, start: Size, end: Size, executable_comment_start: Size? }

pub spec fn Lexeme.is_in(self, dump: [u8]) -> Bool {
  if @kind is :end_of_dump {
    return @start == @end == dump.size and @executable_comment_start is none
  }

  @start < @end <= dump.size and (@kind is not :literal or is_quoted(dump[@start..@end]))
}

pub fn Lexeme.is_keyword(self, dump: [u8], keyword: Str) -> Bool {
  require @start <= @end <= dump.size

  @kind is :word and dump[@start..@end].equals_no_case_ascii(keyword)
}

pub type Enclosure = literal | name | comment | row

// Something opens at this byte of the dump, and is never closed.
pub data Unclosed { what: Enclosure, offset: Size }

Unclosed is Shown {
  fn text(self) -> LogLine {
    "the {@what.name} that opens at byte {@offset} is never closed"
  }
}

// Some editors put this before the text when they save it.
const byte_order_mark: [u8; 3] = [0xef, 0xbb, 0xbf]

pub fn first_lexeme(dump: [u8]) -> Lexeme fails Unclosed {
  lexeme_from(dump, if dump.starts_with(byte_order_mark) { byte_order_mark.size } else { 0 }, none)
}

pub fn lexeme_after(dump: [u8], last: Lexeme) -> Lexeme fails Unclosed {
  require last.end <= dump.size

  lexeme_from(dump, last.end, last.executable_comment_start)
}

// Returns the first lexeme at or after `from`.
fn lexeme_from(dump: [u8], from: Size, open_comment_start: Size?) -> Lexeme fails Unclosed {
  require from <= dump.size
  claim if succeeds { from <= result.start and result.is_in(dump) }

  (start, executable_comment_start) = after_blanks(dump, from, open_comment_start)
  rest = dump[start..]
  first = rest.first() else {
    if executable_comment_start is some(offset) { fail Unclosed { what: :comment, offset } }
    return Lexeme { kind: :end_of_dump, start, end: start, executable_comment_start }
  }

  if first is '\'' | '"' {
    size = literal_size(rest) else fail Unclosed { what: :literal, offset: start }
    Lexeme { kind: :literal, start, end: start + size, executable_comment_start }
  } else if first == '`' {
    size = name_size(rest) else fail Unclosed { what: :name, offset: start }
    Lexeme { kind: :name, start, end: start + size, executable_comment_start }
  } else if is_in_words(first) {
    size = rest.find_where(byte => not is_in_words(byte)) else rest.size
    Lexeme { kind: :word, start, end: start + size, executable_comment_start }
  } else {
    Lexeme { kind: :symbol(first), start, end: start + 1, executable_comment_start }
  }
}

fn is_in_words(byte: u8) -> Bool {
  byte is 'a'..='z' | 'A'..='Z' | '0'..='9' | '_' | '$' | 128..=255
}

// A doubled backtick stands for one. Unlike a literal, a name has no other escapes.
fn name_size(text: [u8]) -> Size? {
  var at = 1
  while at < text.size {
    if text[at] == '`' and text.get(at + 1) != '`' { return at + 1 }
    at += if text[at] == '`' { 2 } else { 1 }
  }

  none
}

// Returns the name that a word, a name in backticks or a literal stands for.
pub fn unquoted(written: [u8]) -> List<u8> {
  if is_quoted(written) { return content_of(written) }
  inside = written.strip_prefix("`")?.strip_suffix("`") else return written
  inside.replace("``", "`")
}

// Returns where the next lexeme starts, and where any executable comment that it stands in opens.
fn after_blanks(dump: [u8], from: Size, open_comment_start: Size?) -> (Size, Size?) fails Unclosed {
  var at = from, comment_start = open_comment_start
  while at < dump.size {
    rest = dump[at..]
    if rest[0] is ' ' | 9..=13 {
      at += 1
    } else if rest.starts_with("--") or rest.starts_with("#") {
      at += rest.find_or_end('\n')
    } else if rest.starts_with("/*") {
      if comment_start is none and executable_opening_size(rest) is some(size) {
        comment_start = at
        at += size
      } else {
        inside = rest[2..].find_bytes("*/") else fail Unclosed { what: :comment, offset: at }
        at += inside + 4
      }
    } else if comment_start is not none and rest.starts_with("*/") {
      comment_start = none
      at += 2
    } else {
      break
    }
  }

  (at, comment_start)
}

// The opening includes any version number, which a word may follow with no space between them.
fn executable_opening_size(text: [u8]) -> Size? {
  rest = try (text.strip_prefix("/*!") else text.strip_prefix("/*M!"))
  text.size - rest.size + (rest.find_where(byte => not byte.is_digit()) else rest.size)
}
