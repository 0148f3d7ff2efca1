fn length_at(start: Size, end: Size, stated: Int, actual: Size) -> Correction {
  Correction { kind: :string_length, start, end, stated, actual, nesting: 0 }
}

const sample = `a:1:{s:10:"key";s:9:"12:30:45 am";}`

test "counts are replaced, even by more or fewer digits" {
  expect corrected(sample, []) == sample.bytes
  expect corrected(sample, [length_at(7, 9, 10, 3), length_at(18, 19, 9, 11)])
    == `a:1:{s:3:"key";s:11:"12:30:45 am";}`.bytes
}

test "a correction has to be of a whole count, and has to change it" {
  expect are_of_counts(sample, [length_at(7, 9, 10, 3)])
  expect not are_of_counts(sample, [length_at(7, 8, 1, 3)])
  expect not are_of_counts(sample, [length_at(8, 9, 0, 3)])
  expect not are_of_counts(sample, [length_at(7, 9, 11, 3)])
  expect not are_of_counts(sample, [length_at(7, 9, 10, 10)])
  expect not are_of_counts(sample, [length_at(7, 99, 10, 3)])
}

test "the colons beside a count may be escaped, but its digits may not" {
  expect are_of_counts(`s\:1\:"ab";`, [length_at(3, 4, 1, 2)])
  expect not are_of_counts(`s:1\2:"ab";`, [length_at(2, 3, 1, 2)])
}

test "corrections have to be in order, with none repeated" {
  first = length_at(7, 9, 10, 3)
  expect not are_of_counts(sample, [length_at(18, 19, 9, 11), first])
  expect not are_of_counts(sample, [first, first])
}
