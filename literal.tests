test "a literal ends at its own quote, unless that's doubled or escaped" {
  literal = each(`''`, `""`, `'a''b'`, `''''`, `'\''`, `'\\'`, `'"'`, `"'"`, `"a""\""`, "'a\nb'")
  expect literal_size(literal) == literal.size
  expect literal_size(literal + `,'x',"y"`) == literal.size
}

test "a literal that's never closed has no size" {
  expect literal_size(each(`'`, `'a`, `'a"`, `'''`, `'a\'`, `'a\`, `'\\\'`, `"a""`)) is none
}

test "six escapes stand for control bytes" {
  expect content_of(`'\0\b\n\r\t\Z'`) == [0, 8, 10, 13, 9, 26]
}

test "a backslash is kept before % and _, and dropped before any other byte" {
  expect content_of(`'\%\_\\%\\\_'`) == `\%\_\%\\_`.bytes
  expect content_of(`'\q\z\N\5\\n\'\"\é'`) == `qzN5\n'"é`.bytes
}

test "only a literal's own quote is doubled" {
  expect content_of(`'a''b""c'`) == `a'b""c`.bytes
  expect content_of(`"a''b""c"`) == `a''b"c`.bytes
  expect content_of(`'\''''`) == `''`.bytes
  expect content_of(`''`).is_empty()
}

fn length_at(start: Size, end: Size, stated: Int) -> Correction {
  Correction { kind: :string_length, start, end, stated, actual: 0, nesting: 0 }
}

test "a correction moves past each escape before it" {
  literal = `'\n''\%\:12\:\"\\:3:'`
  expect content_of(literal) == "\n'\\%:12:\"\\:3:".bytes
  expect as_written(literal, [length_at(5, 7, 12), length_at(11, 12, 3)])
    == some([length_at(9, 11, 12), length_at(18, 19, 3)])
}

test "a count with a backslash before any of its digits can't be corrected" {
  expect as_written(each(`':\123:'`, `':1\23:'`, `':12\3:'`), [length_at(1, 4, 123)]) is none
  expect as_written(`':\1:2:'`, [length_at(3, 4, 2)]) == some([length_at(5, 6, 2)])
}
