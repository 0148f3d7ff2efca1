// Draws dumps, damages them, and checks each answer against the model and by loading both dumps.

import random { Rng }
import recount { DumpRepair, Refused, Unclosed, repair, repair_dump }
import ./dump_model { model_refusal, model_repair, pieces_of }
import ./samples { stale_literal }
import ./settings { Setting, crowded_setting, written }

// It's small because a search that ends in a warning can be long.
const budget = 150

fn one_of(edit rng: Rng, choices: [Text]) -> Text { choices[rng.below(choices.size)] }

fn blank(edit rng: Rng) -> Text {
  if rng.below(4) > 0 { return " " }
  one_of(edit rng, ["\n", "\r\n\t", "-- it's;\n", "#\")\n", "/*',\n`*/"])
}

fn some_content(edit rng: Rng) -> Text {
  if rng.below(5) == 0 {
    return one_of(edit rng, ["", "i:5;", `a:2:{i:0;N;}`, `a:1:{i:0;s:5:"he`, `O:2:"A":0:{}`, "E:1"])
  }

  bytes = "z'\"\\%_;),`#-/*nZ0\n\r\t".bytes + [0, 8, 26]
  name = List.filled_by(rng.below(12), _ => bytes[rng.below(bytes.size)]).utf8_lossy()
  written(crowded_setting(edit rng, rng.below(3)), "Q".repeat(rng.below(12)), name)
}

// Writes the content as a literal, and draws one of the ways to write each byte.
fn some_literal(edit rng: Rng, content: Str) -> Text {
  quote = one_of(edit rng, ["'", `"`])
  var literal = copy quote
  for at, byte in content.bytes {
    plain = "{Char(byte)}"
    var ways: List<Text> = [plain]
    if plain == quote {
      ways = [quote + quote, `\` + quote]
    } else if byte == '\\' {
      ways = [`\\`, if content.get(at + 1) is some('%' | '_') { `\` } else { `\\` }]
    } else if [u8(0), 8, 10, 13, 9, 26].find(byte) is some(control) {
      ways.push(`\` + "0bnrtZ"[control..control + 1])
    } else if not "0bnrtZ%_".has(byte) and rng.below(8) == 0 {
      ways.push(`\` + plain)
    }

    literal.add(one_of(edit rng, ways))
  }

  literal + quote
}

// Joins the parts with blanks, and puts the literal of a drawn content in place of each @.
fn spaced(edit rng: Rng, parts: Str) -> Text {
  var text = blank(edit rng)
  for part in parts.words() {
    text.add(if part == "@" { some_literal(edit rng, some_content(edit rng)) } else { part })
    text.add(blank(edit rng))
  }

  text
}

fn some_row(edit rng: Rng) -> Text {
  fields: List<Text> = ["@", "@", "@", "_binary @", "-7", "NULL", "f ( 1 , @ )", "@ @", "a b @", ""]
  "( " + List.filled_by(1 + rng.below(3), _ => one_of(edit rng, fields)).join(" , ") + " )"
}

fn some_statement(edit rng: Rng) -> Text {
  parts = [
    one_of(edit rng, ["INSERT INTO", "insert ignore into", "Replace Into", "SELECT 1 INTO"]),
    one_of(edit rng, ["t", "`it's;`", "db . `a``b`", `"t"`]),
    one_of(edit rng, ["VALUES", "values", "( id , `v` ) VALUES", "PARTITION ( p ) VALUES"]),
    List.filled_by(1 + rng.below(3), _ => some_row(edit rng)).join(" , "),
    one_of(edit rng, ["", "", "ON DUPLICATE KEY UPDATE v = VALUES ( @ ) , w = ( @ )"]),
  ]
  spaced(edit rng, parts.join(" "))
}

fn some_dump(edit rng: Rng) -> Text {
  List.filled_by(1 + rng.below(3), _ => some_statement(edit rng)).join(";")
}

fn some_damaged_dump(edit rng: Rng) -> Text {
  syntax: List<Text> = ["", "", "'", `"`, "`", `\`, "(", ")", ",", ";", ".", "#", "--", "/*", "x"]
  dump = some_dump(edit rng)
  start = rng.below(dump.size)
  end = if rng.below(8) == 0 { dump.size } else { start + rng.below(2) }
  dump[..start] + one_of(edit rng, syntax) + dump[end..]
}

// The new dump has the old one's pieces, but for the text of each repaired value, and is finished.
fn expect_harmless(dump: [u8], skip: [[u8]], answer: DumpRepair) {
  expected = pieces_of(dump).map(piece => {
    if answer.entries.any(each => each.offset == piece.start and each.verdict is :repaired) {
      :repaired(reading) = repair(piece.text, budget) else panic("it isn't repaired alone")
      (piece.sort, reading.text)
    } else {
      (piece.sort, piece.text)
    }
  })

  expect pieces_of(answer.dump).map(piece => (piece.sort, piece.text)) == expected

  again = repair_dump(answer.dump, budget, skip)
  expect again.dump == answer.dump and again.corrections.is_empty()
  expect again.valid == answer.valid + answer.entries.count(each => each.verdict is :repaired)
  expect again.entries.map(each => each.verdict)
    == answer.entries.map(each => each.verdict).filter(verdict => verdict is not :repaired)
}

// Returns how many values were repaired, or none if the dump was rightly refused.
fn checked_repairs(dump: [u8], skip: [[u8]] = []) -> Int? {
  if model_refusal(dump) is some(refusal) {
    expect repair_dump(dump, budget, skip) fails Refused(given) and given == refusal
    return none
  }

  expected = model_repair(dump, budget, skip) catch Unclosed(problem) {
    expect repair_dump(dump, budget, skip) fails Unclosed(given) and given == problem
    return none
  }

  answer = repair_dump(dump, budget, skip)
  expect answer == expected
  expect_harmless(dump, skip, answer)
  answer.entries.count(each => each.verdict is :repaired)
}

test "a literal holds the content that it was written from" {
  var rng = random.new(1)
  for _ in 0..2_000 {
    content = some_content(edit rng)
    expect pieces_of(some_literal(edit rng, content)) is [piece] and piece.text == content.bytes
  }
}

test "a dump gets the model's answer, and loads as it did but for its repaired values" {
  var rng = random.new(2), repairs = 0
  for _ in 0..2_000 {
    repairs += checked_repairs(some_dump(edit rng)) else panic("it's refused")
  }

  expect repairs >= 2_000
}

test "so does a dump that's cut short, or has lost or gained some syntax" {
  var rng = random.new(3), repairs = 0, refusals = 0
  for _ in 0..4_000 {
    match checked_repairs(some_damaged_dump(edit rng)) {
      some(count) => repairs += count
      none => refusals += 1
    }
  }

  expect repairs >= 2_000 and refusals >= 500
}

test "so does a dump that begins with a byte order mark" {
  var rng = random.new(4), repairs = 0
  for _ in 0..200 {
    repairs += checked_repairs("\u{feff}" + some_dump(edit rng).trim_start())
      else panic("it's refused")
  }

  expect repairs >= 200
}

test "so does every short run of syntax, wherever in a statement it stands" {
  syntax: List<Text> = ["", "(", ")", ",", ";", ".", " x ", "'", "#", " VALUES ", ` 's:1:"ab";' `]
  head = each("INSERT ", "INSERT INTO ", "INSERT INTO t", "INSERT INTO t VALUES(")
  for a in syntax {
    for b in syntax {
      for c in syntax {
        for tail in ["", ")", " VALUES ({stale_literal})"] {
          _ = checked_repairs(head + a + b + c + tail)
        }
      }
    }
  }
}

test "a dump with tables skipped gets the model's answer, even if it's damaged" {
  var rng = random.new(5), spared = 0, refusals = 0
  names: [[u8]] = ["t", "it's;", "a`b", "db", "T", "a``b", `"t"`]
  for round in 0..2_000 {
    dump = if round % 2 == 0 { some_dump(edit rng) } else { some_damaged_dump(edit rng) }
    skip = List.filled_by(1 + rng.below(5), _ => names[rng.below(names.size)])
    if checked_repairs(dump, skip) is some(repairs) {
      spared += repair_dump(dump, budget).entries.count(each => each.verdict is :repaired) - repairs
    } else {
      refusals += 1
    }
  }

  expect spared >= 500 and refusals >= 100
}

test "a skipped table's rows come back as they were, and change nothing for those around them" {
  var rng = random.new(6), repairs = 0
  for _ in 0..1_000 {
    (before, after) = (some_dump(edit rng) + ";", some_dump(edit rng))
    junk = spaced(edit rng, "INSERT INTO db . junk VALUES {some_row(edit rng)} , ( @ ) ;")
    dump = before + junk + after
    answer = repair_dump(dump, budget, ["junk"])
    (first, last) = (repair_dump(before, budget), repair_dump(after, budget))
    expect answer.dump == concat([first.dump, junk, last.dump])
    expect answer.valid == first.valid + last.valid

    unskipped = repair_dump(dump, budget)
    (start, end) = (before.size, before.size + junk.size)
    expect answer.entries == unskipped.entries.filter(each => not start <= each.offset < end)
    expect answer.corrections == unskipped.corrections.filter(each => not start <= each.start < end)
    repairs += answer.entries.count(each => each.verdict is :repaired)
  }

  expect repairs >= 1_000
}

// A trigger or a view, whose strings, names and comments are full of syntax.
fn some_executable_comment(edit rng: Rng) -> Text {
  syntax: List<Text> = ["*/", "*/", "/*", "/*!", "'", `"`, "`", `\`, "#", "--", ";", "(", "\n"]
  var text = one_of(edit rng, ["/*!50003 TRIGGER", "/*M!100100 VIEW", "/*!"])
  for _ in 0..rng.below(6) {
    junk = List.filled_by(rng.below(5), _ => one_of(edit rng, syntax)).join("")
    parts: List<Text> = [
      some_literal(edit rng, junk),
      "`" + junk.replace("`", "``") + "`",
      "/*" + junk.replace("*/", "* /") + " */",
      one_of(edit rng, ["#", "--"]) + junk.replace("\n", "") + "\n",
      ";" + some_statement(edit rng),
    ]
    text.add(" " + one_of(edit rng, parts))
  }

  text + "*/"
}

test "whatever a trigger or a view holds, the rows get what they would with a blank in its place" {
  var rng = random.new(7), repairs = 0
  for _ in 0..1_000 {
    (plain, comment) = (some_dump(edit rng), some_executable_comment(edit rng))
    pieces = pieces_of(plain)
    at = pieces[rng.below(pieces.size)].start
    dump = plain[..at] + comment + plain[at..]
    answer = repair_dump(dump, budget)
    blanked = plain[..at] + " ".repeat(comment.size) + plain[at..]
    expected = repair_dump(blanked, budget)
    expect answer.corrections == expected.corrections and answer.valid == expected.valid
    expect answer.entries.map(each => (each.offset, each.verdict))
      == expected.entries.map(each => (each.offset, each.verdict))
    repairs += checked_repairs(dump) else panic("it's refused")
  }

  expect repairs >= 1_000
}

test "every short run of syntax in a comment gets the model's answer" {
  syntax: List<Text> = ["", "*/", "/*", "/*!", "*", "/", "'", "`", `\`, "#", "--", "\n"]
  opening = each("/*!", "/*M!1", "/*m!", "/* !")
  for a in syntax {
    for b in syntax {
      for c in syntax {
        _ = checked_repairs(opening + a + b + c + "*/INSERT INTO t VALUES ({stale_literal})")
      }
    }
  }
}

const unsafe_sets: List<Text> = ["big5", "cp932", "gb18030", "gbk", "sjis"]

fn in_some_case(edit rng: Rng, word: Str) -> Text {
  word.bytes.map(byte => if rng.below(2) == 0 { byte } else { byte.upper_ascii() }).utf8_lossy()
}

fn some_set_names(edit rng: Rng, name: Str) -> Text {
  quote = one_of(edit rng, ["", "'", `"`, "`"])
  spaced(edit rng, in_some_case(edit rng, "set names {quote}{name}{quote}")).trim()
}

test "a dump that names an unsafe character set anywhere is refused, whatever else is wrong" {
  var rng = random.new(8)
  for _ in 0..1_000 {
    name = one_of(edit rng, unsafe_sets)
    plain = some_dump(edit rng)
    pieces = pieces_of(plain)
    before = plain[..pieces[rng.below(pieces.size)].start]
      + one_of(edit rng, [" ", "; ", "/*!40101 ", "/*M!100100", "/*!", "/*! '*/' "])
    words = some_set_names(edit rng, name)
    after = one_of(edit rng, ["", " */;", "; SET NAMES gbk;"]) + " " + some_damaged_dump(edit rng)
    skip = one_of(edit rng, ["t", "u"])
    expect repair_dump(before + words + after, budget, [skip]) fails Refused(given)
      and given.what is :character_set(set)
      and set.name == name
      and given.offset == before.size + pieces_of(words)[0].start
  }
}

test "the same words change nothing in a literal, a name or a plain comment, or for another set" {
  var rng = random.new(9)
  for _ in 0..1_000 {
    words = some_set_names(edit rng, one_of(edit rng, unsafe_sets))
    other = one_of(edit rng, ["latin1", "utf8mb4", "ujis", "gb2312", "gb", "sjis2", "_gbk"])
    harmless: List<Text> = [
      some_literal(edit rng, words),
      "`" + words.replace("`", "``") + "`",
      "/* " + words.replace("*/", "") + " */",
      one_of(edit rng, ["#", "--"]) + words.replace("\n", " ") + "\n",
      some_set_names(edit rng, other),
    ]
    part = one_of(edit rng, harmless)
    statement = one_of(edit rng, ["{part}\n;", "/*!40101 {part}\n*/;"])
    dump = some_dump(edit rng) + ";"
    expect repair_dump(dump + statement, budget).corrections
      == repair_dump(dump, budget).corrections
  }
}

test "every short run of syntax among those words gets the model's answer" {
  syntax: List<Text> = [" ", "/*!1", "*/", "/*", "'", "`", ";", " x ", " SET ", " NAMES ", "#\n"]
  opening = each("", "/*!", "/*M!1", "x", "\u{feff}")
  for a in syntax {
    for b in syntax {
      for c in syntax { _ = checked_repairs("{opening}SET{a}NAMES{b}sjis{c}") }
    }
  }
}

test "a dump gets the model's answer, whichever marks of an encoding it begins with" {
  bytes: [u8] = [0x1f, 0x8b, 0xff, 0xfe, 0xef, 0xbb, 0xbf, ' ']
  start = List.filled_by(each(1..=3), _ => each(bytes))
  for rest in ["", "'", ";SET NAMES sjis", ";INSERT INTO t VALUES ({stale_literal})"] {
    _ = checked_repairs(concat([start, rest]))
  }
}

test "a statement that's cut anywhere in its rows fails, unless that's just after a whole row" {
  var rng = random.new(10)
  for _ in 0..100 {
    var statement = spaced(edit rng, "INSERT INTO t ( a , b )") + "VALUES"
    rows_start = statement.size
    var row_ends = List<Int>()
    for _ in 0..1 + rng.below(3) {
      if not row_ends.is_empty() { statement.add(",") }
      statement.add(spaced(edit rng, some_row(edit rng)))
      row_ends.push(pieces_of(statement).last()?.end else panic("it's empty"))
    }

    ending = one_of(edit rng, ["", "\n;", "/*! (1) */;INSERT INTO u VALUES (1);"])
    for piece in pieces_of(statement).filter(each => each.end >= rows_start) {
      is_whole = checked_repairs(statement[..piece.end] + ending) is not none
      expect is_whole == row_ends.has(piece.end)
    }
  }
}
