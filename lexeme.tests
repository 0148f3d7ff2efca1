fn lexemes(dump: [u8]) -> List<Text> {
  var found = List<Text>(), next = first_lexeme(dump)
  while next.kind is not :end_of_dump {
    found.push(dump[next.start..next.end].utf8_lossy())
    next = lexeme_after(dump, next)
  }

  found
}

test "words, names, literals and symbols need no space between them" {
  expect lexemes("INTO`t`.größe_$2(_binary'a b',\"c\"-1);")
    == ["INTO", "`t`", ".", "größe_$2", "(", "_binary", "'a b'", ",", `"c"`, "-", "1", ")", ";"]
}

test "whitespace and comments only separate lexemes" {
  blank = each(" \t\r\n", "-- it's\n", "--(\n", "#\"\r'\n", "/* ';\n` */", "/**/", "/*/ /* */")
  expect lexemes("{blank}a{blank}b{blank}") == ["a", "b"]
}

test "a byte order mark is passed over only at the very start" {
  mark = "\u{feff}"
  expect lexemes(mark).is_empty()
  expect lexemes("{mark}{each("", " ", "-- it's\n")}a") == ["a"]
  expect lexemes("{each(mark, " ")}{mark}a;{mark}b") == ["{mark}a", ";", "{mark}b"]
  expect lexemes("\u{fefe}a") == ["\u{fefe}a"]
}

test "the dump's end closes a line's comment" {
  expect lexemes(each("a -- '", "a#`", "a--")) == ["a"]
}

test "nothing opens inside a name or a literal" {
  quoted = each("`it's; -- /*`", "`a``b`", "`a\\`", "'`\"; # /*'", `"'-- )"`)
  expect lexemes("{quoted} a") == [quoted, "a"]
}

test "what's never closed fails where it opens" {
  expect lexemes(each(`a 'b`, `a "b'`, `a 'b\'`)) fails Unclosed { what: :literal, offset: 2 }
  expect lexemes(each("a `", "a `b``c")) fails Unclosed { what: :name, offset: 2 }
  expect lexemes(each("a /*", "a /*/", "a /* ' * /")) fails Unclosed { what: :comment, offset: 2 }
}
