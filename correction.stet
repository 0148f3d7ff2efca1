// Writes corrected counts into a text. Nothing else in the package makes a repaired text.

import ./token { CountKind }

// The input has the digits of `stated` at start..end, where it should have those of `actual`.
// `nesting` is how many serialized strings the count is inside.
pub data Correction {
  kind: CountKind,
  start: Size,
  end: Size,
  stated: Int,
  actual: Size,
  nesting: Size,
}

// Returns how many bytes longer the text is after this correction.
pub fn Correction.growth(self) -> Int { "{@actual}".size - (@end - @start) }

// Says whether the correction replaces a whole number between colons, by a different one.
fn Correction.is_of_a_count(self, text: [u8]) -> Bool {
  0 < @start < @end < text.size
    and text[@start - 1] == ':'
    and text[@end] == ':'
    and text[@start..@end].all(byte => byte.is_digit())
    and text[@start..@end].parse_digits(10) == @stated
    and @actual != @stated
}

// Says whether each correction is of a count in the text, and they're in the order of the text.
pub fn are_of_counts(text: [u8], corrections: [Correction]) -> Bool {
  corrections.all(correction => correction.is_of_a_count(text))
    and every i in 1..corrections.size { corrections[i - 1].end <= corrections[i].start }
}

pub fn corrected(text: [u8], corrections: [Correction]) -> List<u8> {
  require are_of_counts(text, corrections)

  var output = List<u8>(), copied = 0
  for correction in corrections {
    output.extend(text[copied..correction.start])
    output.extend_number(correction.actual, 10)
    copied = correction.end
  }

  output.extend(text[copied..])
  output
}
