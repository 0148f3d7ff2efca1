const sample = `'s:1:"ab";'`

// Returns each value's table, first field and literal. An @ in the dump stands for `sample`.
fn values(pattern: Str) -> List<(Text, Text, Text)> {
  dump = pattern.replace("@", sample)
  find_values(dump).map(place => {
    (
      written(dump, place.table.span),
      written(dump, place.first_field),
      written(dump, place.literal),
    )
  })
}

fn written(dump: [u8], span: Span) -> Text { span.text_in(dump).utf8_lossy() }

test "each value is found with its table and its row's first field" {
  expect values("INSERT INTO a VALUES (1,@,2,@),(@);replace into b values(3,_binary@)")
    == [("a", "1", sample), ("a", "1", sample), ("a", sample, sample), ("b", "3", sample)]
}

test "a table is given as it's written" {
  table = each("t", "`it's`", "`a``b`", "`db`.`t`", "db . /**/ t", "db.values", "`values`", `"t"`)
  columns = each("", "()", "(id, `values`)", "PARTITION (p0, p1) (id, v)")
  expect values("/**/ Insert LOW_PRIORITY IGNORE inTo {table} {columns} Values (1,@)")
    == [(table, "1", sample)]
}

test "a table's name is its last part, with its backticks or quotes undone" {
  (last_part, name) = each(
    ("Log", "Log"),
    ("`db.log`", "db.log"),
    ("`a``b`", "a`b"),
    ("``````", "``"),
    ("``", ""),
    ("`'a\\n'`", `'a\n'`),
    (`"a""b"`, `a"b`),
    (`'a\'b'`, "a'b"),
    ("'`a``b`'", "`a``b`"),
  )
  dump = "INSERT INTO {each("", "db.", "`a.b` . /* . */ c . ")}{last_part} (v) VALUES ({sample})"
  expect find_values(dump) is [place] and place.table.name_in(dump) == name.bytes
}

test "a first field is given as it's written, without what's around it" {
  field = each("", "-1.5", "NULL", "'a,b)'", "_binary /**/ 'k'", "f(1, (2), 3)")
  expect values("INSERT INTO t VALUES ( /* , */ {field} -- )\n, # ,\n _utf8 /**/ @ /**/ )")
    == [("t", field, sample)]
}

test "a literal that's only part of a field isn't a value" {
  field = each("(@)", "f(1,@,2)", "@ 'x'", "'x' @", "a b @", "-@", "`a` @", "@ COLLATE x", "@+f(1)")
  expect values("INSERT INTO t VALUES (1,{field}),(2,@)") == [("t", "2", sample)]
}

test "a value begins with an opening that states a count" {
  value = each(`'s:5:"'`, `'a:0:{'`, `'E:1:"'`, `'O:1:"A":0:{'`, `'C:1:"A":0:{'`, `'\s\:\5:\"'`)
  other = each(`''`, `'N;'`, `'i:5;'`, `' s:0:"";'`, `'s:5:'`, `'a:x:{}'`, `'O:1:"A"'`)
  expect values("INSERT INTO t VALUES (1,{other},{value})") == [("t", "1", value)]
}

test "only an INSERT or a REPLACE with INTO and VALUES has rows" {
  statement = each(
    "UPDATE t SET v = @",
    "EXPLAIN INSERT INTO t VALUES (@)",
    "INSERTS INTO t VALUES (@)",
    "INSERT t VALUES (@)",
    "INSERT INTO t (@)",
    "INSERT INTO t `VALUES` (@)",
    "INSERT INTO t SELECT (@) ON DUPLICATE KEY UPDATE v = VALUES(@)",
    "INSERT INTO t; VALUES (@)",
    "INSERT INTO t VALUES (1); ,(@)",
    "INSERT INTO t (a, (b",
    "SELECT (",
    "",
  )
  expect values("{statement};INSERT INTO u VALUES (1,@)") == [("u", "1", sample)]
}

test "what follows the rows isn't a row" {
  rest = each("ON DUPLICATE KEY UPDATE a = VALUES(@), b = (@), c = (", "AS new (@)", "(@)", ",x")
  expect values("INSERT INTO t VALUES (1,@) {rest}") == [("t", "1", sample)]
}

test "the first row that's open when its statement ends is a failure" {
  row = each("(", "(2,", "(2,@", "(2,f(3)", "(2,f(3;))", "(2;)", "(2 -- )\n")
  rest = each("", ";", ";INSERT INTO t VALUES (3),(4")
  expect values("INSERT INTO t VALUES (1),{row}{rest}") fails Unclosed { what: :row, offset: 25 }
}

test "a row that never starts is open too, and the first open row is still the failure" {
  (dump, offset) = each(
    ("INSERT INTO t VALUES (1,@) ,", 37),
    ("INSERT INTO t VALUES (1,@) ,;INSERT INTO t VALUES (", 37),
    ("INSERT INTO t VALUES (1;INSERT INTO t VALUES", 21),
  )
  expect values(dump) fails Unclosed(given) and given == Unclosed { what: :row, offset }
  expect values("{dump};'") fails Unclosed { what: :literal, .. }
}

test "an open literal, name or comment is the failure, even after an open row" {
  expect values("INSERT INTO t VALUES (1; {each("'", "`", "/*")}") fails Unclosed { offset: 25, .. }
}
