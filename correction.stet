// Writes corrected counts into a text. Nothing else in the package makes a repaired text.

import ./token { CountKind, is_place_of }

// The input has the digits of `stated` at start..end, where it should have those of `actual`.
// `nesting` is how many serialized strings the count is inside.
pub data Correction {
  kind: CountKind,
  start: Size,
  end: Size,
  stated: Int,
  actual: Size,
  nesting: Size,
}

// Returns how many bytes longer the text is after this correction.
pub fn Correction.growth(self) -> Int { "{@actual}".size - (@end - @start) }

// Says whether the correction replaces a whole number between colons, by a different one. In a
// dump, the second colon may be escaped.
fn Correction.is_of_a_count(self, text: [u8]) -> Bool {
  0 < @start < @end < text.size
    and text[@start - 1] == ':'
    and (text[@end] == ':' or text[@end..].starts_with(`\:`))
    and text[@start..@end].all(byte => byte.is_digit())
    and text[@start..@end].parse_digits(10) == @stated
    and @actual != @stated
}

// Says whether each correction is of a count in the text, and they're in the order of the text.
pub fn are_of_counts(text: [u8], corrections: [Correction]) -> Bool {
  corrections.all(correction => correction.is_of_a_count(text))
    and every i in 1..corrections.size { corrections[i - 1].end <= corrections[i].start }
}

// Says that each correction is inside an opening, such as `s:5:"`, that has a count of its kind.
pub spec fn are_in_openings(text: [u8], corrections: [Correction]) -> Bool {
  every each in corrections { is_place_of(each.kind, text, each.start, each.end) }
}

pub spec fn keep_list_sizes(corrections: [Correction]) -> Bool {
  every each in corrections { each.kind is not :list_size | :field_count }
}

spec fn end_of_last(corrections: [Correction]) -> Int { corrections.last()?.end else 0 }

// The text up to the end of the last correction, with each count replaced.
spec fn corrected_prefix(text: [u8], corrections: [Correction]) -> [u8] {
  last = corrections.last() else return []
  earlier = corrections[..corrections.size - 1]
  between = text.slice(end_of_last(earlier), last.start) else []
  corrected_prefix(text, earlier) + between + signed_decimal(last.actual)
}

// Says that `output` is `text` with these counts replaced, and with every other byte as it was.
pub spec fn differs_only_by(text: [u8], output: [u8], corrections: [Correction]) -> Bool {
  output
    == corrected_prefix(text, corrections)
      + (text.slice(end_of_last(corrections), text.size) else [])
}

pub spec fn without_digits(text: [u8]) -> [u8] { text.filter(byte => byte is not '0'..='9') }

proof fn digits_are_ignored(before: [u8], between: [u8], digits: [u8]) {
  require every byte in digits { byte is '0'..='9' }
  claim without_digits(before + between + digits)
    == without_digits(before) + without_digits(between)
}

pub fn corrected(text: [u8], corrections: [Correction]) -> List<u8> {
  require are_of_counts(text, corrections)
  claim differs_only_by(text, result, corrections)
  claim without_digits(result) == without_digits(text)

  var output = List<u8>(), copied = 0
  for at, correction in corrections {
    invariant copied == end_of_last(corrections[..at]) and copied <= text.size
    invariant output == corrected_prefix(text, corrections[..at])
    invariant without_digits(output) == without_digits(text[..copied])

    spec before = output
    spec between = text[copied..correction.start]
    spec stated = text[correction.start..correction.end]
    proof digits_are_ignored(before, between, signed_decimal(correction.actual))
    proof digits_are_ignored(text[..copied], between, stated)
    output.extend(text[copied..correction.start])
    output.extend_number(correction.actual, 10)
    copied = correction.end
  }

  output.extend(text[copied..])
  output
}
