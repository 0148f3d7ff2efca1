test "scalars are read" {
  expect parse("N;") == :null
  expect parse("b:0;") == :bool(false) and parse("b:1;") == :bool(true)
  expect parse("i:-42;") == :int(-42) and parse("i:+7;") == :int(7)
  expect parse("i:-9223372036854775808;") == :int(Int.min_value())
  expect parse("d:0.5;") == :float(0.5) and parse("d:1.0E+25;") == :float(1.0e25)
  expect parse("d:-INF;") == :float(-F64.infinity())
  expect parse("d:NAN;") is :float(number) and number.is_nan()
  expect parse("r:2;") == :object_reference(2) and parse("R:3;") == :reference(3)
}

test "a string is as many bytes as its count says, whatever they are" {
  expect parse(`s:0:"";`) == :string([])
  expect parse(`s:5:"café";`) == :string("café".bytes)
  expect parse(`s:007:"a";i:1;";`) == :string(`a";i:1;`.bytes)
  expect parse(concat([`s:2:"`, [0xff, 0], `";`])) == :string([0xff, 0])
}

test "lists and objects keep their entries in order" {
  expect parse(`a:2:{i:7;N;s:1:"k";a:0:{}}`) == :list([
    Entry { key: :int(7), value: :null },
    Entry { key: :string(['k']), value: :list([]) },
  ])

  expect parse(`O:3:"A\B":1:{s:1:"x";E:3:"S:H";}`)
    == :object(`A\B`.bytes, [Entry { key: :string(['x']), value: :enum_case("S:H".bytes) }])

  expect parse(`C:1:"A":3:{x}y}`) == :custom(['A'], "x}y".bytes)
}

test "a key is looked up, and the last of a repeated key counts" {
  list = parse(`a:2:{s:1:"k";i:1;s:1:"k";i:2;}`)
  expect list.get("k") == some(:int(2))
  expect list.get("other") is none and parse("N;").get("k") is none
}

expect parse(`O:1:"A":1:{s:1:"k";i:1;}`).get("k") == some(:int(1))

test "only whitespace may follow the value" {
  expect parse("i:1;\r\n") == :int(1)
  expect parse("i:1;N;") fails :malformed(4)
  expect parse(" i:1;") fails :malformed(0)
}

test "a wrong count is refused, with its place" {
  expect parse(`s:4:"hello";`) fails :malformed(2)
  expect parse(`s:9223372036854775807:"hello";`) fails :malformed(2)
  expect parse(`O:2:"A":0:{}`) fails :malformed(2)
  expect parse(`C:1:"A":1:{xy}`) fails :malformed(8)
  expect parse(`a:0:{i:0;N;}`) fails :malformed(5)
  expect parse(`a:9223372036854775807:{i:0;N;}`) fails :malformed(29)
}

test "what isn't a token is refused" {
  text = each(
    "",
    "N",
    "b:2;",
    "i:;",
    "i:1",
    "i:9223372036854775808;",
    "d:x;",
    "r:-1;",
    "x:1;",
    "s:5:hello",
    `s:-1:"";`,
    `s::"";`,
    `O:0:"":0:{}`,
    "a:0:[]",
  )

  expect parse(text) fails :malformed(0)
}

expect parse("a:1:\{N;N;}") fails :malformed(5)

fn nested_lists(depth: Size) -> Text { "a:1:\{i:0;".repeat(depth) + "N;" + "}".repeat(depth) }

test "values nest as deep as the limit, and no deeper" {
  expect parse(nested_lists(4096)) is :list(_)
  expect parse(nested_lists(4097)) fails :too_deep
}
