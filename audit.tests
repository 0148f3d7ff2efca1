import ./correction { corrected }
import ./token { CountKind }

// Corrects the count whose digits begin at `start`.
fn count_at(text: Str, start: Size, kind: CountKind, actual: Size, nesting: Size) -> Correction {
  digits = text[start..].cut(':').0
  stated = digits.to_int() else panic("there's no number at {start}")
  Correction { kind, start, end: start + digits.size, stated, actual, nesting }
}

fn passes(text: Str, changes: [(Size, CountKind, Size, Size)]) -> Bool {
  corrections =
    changes.map(((start, kind, actual, nesting)) => count_at(text, start, kind, actual, nesting))
  are_read_as_counts(corrected(text, corrections), corrections)
}

test "corrections to real counts pass, even where they move the later ones" {
  expect passes(`O:10:"A":0:{s:100:"k";N;}`, [
    (2, :class_name_length, 1, 0),
    (9, :field_count, 1, 0),
    (14, :string_length, 1, 0),
  ])

  expect passes(`a:1:{s:1:"s:10:"x";";s:5:"y";}`, [
    (7, :string_length, 8, 0),
    (12, :string_length, 1, 1),
    (23, :string_length, 1, 0),
  ])
}

test "a correction to a string's content doesn't pass, though the text is valid" {
  expect not passes(`s:8:"12:30:45";`, [(8, :string_length, 31, each(0, 1))])
  expect not passes(`s:12:"see s:1:"ab"";`, [(12, :string_length, 2, each(0, 1))])
}

test "nor does one inside a string that isn't exactly one valid value" {
  expect passes(`s:19:"a:1:{s:1:"ab";i:1;}";`, [(13, :string_length, 2, 1)])
  content = each(
    `a:2:{s:1:"ab";i:1;}`,
    `a:0:{s:1:"ab";i:1;}`,
    `a:1:{s:1:"ac";i:1;x`,
    `a:1:{E:1:"ab";i:1;}`,
    `a:1:{s:1:"abc";i:1;}`,
    `a:1:{s:1:"ab";i:1;}";`,
    `a:1:{s:1:"ab";O:2:"A":0:{}}`,
    `a:1:{s:1:"ab";a:9223372036854775807:{}}`,
  )

  expect not passes("s:{content.size}:\"{content}\";", [(13, :string_length, 2, 1)])
}

test "nor does one in a nested value that ends before its string does" {
  expect not passes(`a:2:{i:0;s:21:"s:1:"ab";";i:1;s:1:"x";}`, [(17, :string_length, 2, 1)])
}

test "nor does one that gives the wrong kind or nesting" {
  expect passes(`s:1:"ab";`, [(2, :string_length, 2, 0)])
  expect not passes(`s:1:"ab";`, [(2, :payload_length, 2, 0)])
  expect not passes(`s:1:"ab";`, [(2, :string_length, 2, 1)])
}

test "only whitespace may follow the value" { expect passes("N;\n", []) and not passes("N;N;", []) }
