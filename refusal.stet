// Refuses a dump that shows that it can't be read safely.

// In these, the second byte of a character can be a backslash's, and would be read as an escape.
pub type CharacterSet = big5 | cp932 | gb18030 | gbk | sjis

pub type Encoding = character_set(CharacterSet)

// The dump shows at this byte that it's in an encoding which can't be read.
pub data Refused { what: Encoding, offset: Size }

Refused is Shown {
  fn text(self) -> LogLine {
    why: LogLine = match @what {
      :character_set(set) =>
        "SET NAMES at byte {@offset} gives {set.name}, where a backslash can be half of a character"
    }

    "the dump is refused: {why}"
  }
}
