// Refuses a dump that shows that it can't be read safely.

import ./lexeme { Lexeme, Unclosed, lexeme_after, unquoted }

// In these, the second byte of a character can be a backslash's, and would be read as an escape.
pub type CharacterSet = big5 | cp932 | gb18030 | gbk | sjis

pub type Encoding = gzip | utf16 | character_set(CharacterSet)

// The dump shows at this byte that it's in an encoding which can't be read.
pub data Refused { what: Encoding, offset: Size }

Refused is Shown {
  fn text(self) -> LogLine {
    why: LogLine = match @what {
      :gzip => "byte {@offset} starts a gzip file"
      :utf16 => "byte {@offset} starts text in UTF-16"
      :character_set(set) =>
        "SET NAMES at byte {@offset} gives {set.name}, where a backslash can be half of a character"
    }

    "the dump is refused: {why}"
  }
}

// No row would be found in a dump that's gzipped or in UTF-16, so it would pass as clean.
pub fn check_start(dump: [u8]) fails Refused {
  match dump {
    [0x1f, 0x8b, ..] => fail Refused { what: :gzip, offset: 0 }
    [0xff, 0xfe, ..] | [0xfe, 0xff, ..] => fail Refused { what: :utf16, offset: 0 }
    else => {}
  }
}

// Fails if this lexeme starts a `SET NAMES` that gives an unsafe character set.
pub inline fn check_set_names(dump: [u8], first: Lexeme) fails Refused | Unclosed {
  proved require first.is_in(dump)

  if first.is_keyword(dump, "SET") { check_after_set(dump, first) }
}

fn check_after_set(dump: [u8], first: Lexeme) fails Refused | Unclosed {
  proved require first.is_in(dump)

  second = lexeme_after(dump, first)
  if not second.is_keyword(dump, "NAMES") { return }
  third = lexeme_after(dump, second)
  name = unquoted(dump[third.start..third.end])
  for set in CharacterSet.all {
    if name.equals_no_case_ascii(set.name) {
      fail Refused { what: :character_set(set), offset: first.start }
    }
  }
}
