// Repairs generated dumps, and checks each answer against the model and by loading both dumps.

import random
import recount { DumpRepair, Refused, Unclosed, repair, repair_dump }
import ./dump_generators {
  every_triple, one_of, some_content, some_damaged_dump, some_dump, some_executable_comment,
  some_literal, some_row, some_set_names, spaced,
}
import ./dump_model { model_refusal, model_repair, pieces_of }
import ./samples { stale_literal }

// It's small because a search that ends in a warning can be long.
const budget = 150

const unsafe_sets: List<Text> = ["big5", "cp932", "gb18030", "gbk", "sjis"]

// The new dump has the old one's pieces, but for the text of each repaired value, and is finished.
fn expect_harmless(dump: [u8], skip: [[u8]], answer: DumpRepair) {
  expected = pieces_of(dump).map(piece => {
    if answer.entries.any(each => each.offset == piece.start and each.verdict is :repaired) {
      :repaired(reading) = repair(piece.text, budget) else panic("it isn't repaired alone")
      (piece.sort, reading.text)
    } else {
      (piece.sort, piece.text)
    }
  })

  expect pieces_of(answer.dump).map(piece => (piece.sort, piece.text)) == expected

  again = repair_dump(answer.dump, budget, skip)
  expect again.dump == answer.dump and again.corrections.is_empty()
  expect again.valid == answer.valid + answer.entries.count(each => each.verdict is :repaired)
  expect again.entries.map(each => each.verdict)
    == answer.entries.map(each => each.verdict).filter(verdict => verdict is not :repaired)
}

// Returns how many values were repaired, or none if the dump rightly fails.
fn checked_repairs(dump: [u8], skip: [[u8]] = []) -> Int? {
  if model_refusal(dump) is some(refusal) {
    expect repair_dump(dump, budget, skip) fails Refused(given) and given == refusal
    return none
  }

  expected = model_repair(dump, budget, skip) catch Unclosed(problem) {
    expect repair_dump(dump, budget, skip) fails Unclosed(given) and given == problem
    return none
  }

  answer = repair_dump(dump, budget, skip)
  expect answer == expected
  expect_harmless(dump, skip, answer)
  answer.entries.count(each => each.verdict is :repaired)
}

test "a literal holds the content that it was written from" {
  var rng = random.new(1)
  for _ in 0..2_000 {
    content = some_content(edit rng)
    expect pieces_of(some_literal(edit rng, content)) is [piece] and piece.text == content.bytes
  }
}

test "a dump gets the model's answer, and loads as it did but for its repaired values" {
  var rng = random.new(2), repairs = 0
  for _ in 0..2_000 {
    repairs += checked_repairs(some_dump(edit rng)) else panic("the dump fails")
  }

  expect repairs >= 2_000
}

test "a dump that's cut short, or has lost or gained some syntax, gets the model's answer" {
  var rng = random.new(3), repairs = 0, failures = 0
  for _ in 0..4_000 {
    match checked_repairs(some_damaged_dump(edit rng)) {
      some(count) => repairs += count
      none => failures += 1
    }
  }

  expect repairs >= 2_000 and failures >= 500
}

test "a dump that begins with a byte order mark gets the model's answer" {
  var rng = random.new(4), repairs = 0
  for _ in 0..200 {
    repairs += checked_repairs("\u{feff}" + some_dump(edit rng).trim_start())
      else panic("the dump fails")
  }

  expect repairs >= 200
}

test "every short run of syntax, wherever in a statement it stands, gets the model's answer" {
  syntax: List<Text> = ["", "(", ")", ",", ";", ".", " x ", "'", "#", " VALUES ", ` 's:1:"ab";' `]
  head = each("INSERT ", "INSERT INTO ", "INSERT INTO t", "INSERT INTO t VALUES(")
  for (a, b, c) in every_triple(syntax) {
    for tail in ["", ")", " VALUES ({stale_literal})"] {
      _ = checked_repairs(head + a + b + c + tail)
    }
  }
}

test "a dump with tables skipped gets the model's answer, even if it's damaged" {
  var rng = random.new(5), spared = 0, failures = 0
  names: [[u8]] = ["t", "it's;", "a`b", "db", "T", "a``b", `"t"`]
  for round in 0..2_000 {
    dump = if round % 2 == 0 { some_dump(edit rng) } else { some_damaged_dump(edit rng) }
    skip = List.filled_by(1 + rng.below(5), _ => names[rng.below(names.size)])
    if checked_repairs(dump, skip) is some(repairs) {
      spared += repair_dump(dump, budget).entries.count(each => each.verdict is :repaired) - repairs
    } else {
      failures += 1
    }
  }

  expect spared >= 500 and failures >= 100
}

test "a skipped table's rows come back as they were, and change nothing for those around them" {
  var rng = random.new(6), repairs = 0
  for _ in 0..1_000 {
    (before, after) = (some_dump(edit rng) + ";", some_dump(edit rng))
    junk = spaced(edit rng, "INSERT INTO db . junk VALUES {some_row(edit rng)} , ( @ ) ;")
    dump = before + junk + after
    answer = repair_dump(dump, budget, ["junk"])
    (first, last) = (repair_dump(before, budget), repair_dump(after, budget))
    expect answer.dump == concat([first.dump, junk, last.dump])
    expect answer.valid == first.valid + last.valid

    unskipped = repair_dump(dump, budget)
    (start, end) = (before.size, before.size + junk.size)
    expect answer.entries == unskipped.entries.filter(each => not start <= each.offset < end)
    expect answer.corrections == unskipped.corrections.filter(each => not start <= each.start < end)
    repairs += answer.entries.count(each => each.verdict is :repaired)
  }

  expect repairs >= 1_000
}

test "whatever a trigger or a view holds, the rows get what they would with a blank in its place" {
  var rng = random.new(7), repairs = 0
  for _ in 0..1_000 {
    (plain, comment) = (some_dump(edit rng), some_executable_comment(edit rng))
    pieces = pieces_of(plain)
    at = pieces[rng.below(pieces.size)].start
    dump = plain[..at] + comment + plain[at..]
    answer = repair_dump(dump, budget)
    blanked = plain[..at] + " ".repeat(comment.size) + plain[at..]
    expected = repair_dump(blanked, budget)
    expect answer.corrections == expected.corrections and answer.valid == expected.valid
    expect answer.entries.map(each => (each.offset, each.verdict))
      == expected.entries.map(each => (each.offset, each.verdict))
    repairs += checked_repairs(dump) else panic("the dump fails")
  }

  expect repairs >= 1_000
}

test "every short run of syntax in a comment gets the model's answer" {
  syntax: List<Text> = ["", "*/", "/*", "/*!", "*", "/", "'", "`", `\`, "#", "--", "\n"]
  opening = each("/*!", "/*M!1", "/*m!", "/* !")
  for (a, b, c) in every_triple(syntax) {
    _ = checked_repairs(opening + a + b + c + "*/INSERT INTO t VALUES ({stale_literal})")
  }
}

test "a dump that names an unsafe character set anywhere is refused, whatever else is wrong" {
  var rng = random.new(8)
  for _ in 0..1_000 {
    name = one_of(edit rng, unsafe_sets)
    plain = some_dump(edit rng)
    pieces = pieces_of(plain)
    before = plain[..pieces[rng.below(pieces.size)].start]
      + one_of(edit rng, [" ", "; ", "/*!40101 ", "/*M!100100", "/*!", "/*! '*/' "])
    words = some_set_names(edit rng, name)
    after = one_of(edit rng, ["", " */;", "; SET NAMES gbk;"]) + " " + some_damaged_dump(edit rng)
    skip = one_of(edit rng, ["t", "u"])
    expect repair_dump(before + words + after, budget, [skip]) fails Refused(given)
      and given.what is :character_set(set)
      and set.name == name
      and given.offset == before.size + pieces_of(words)[0].start
  }
}

test "SET NAMES changes nothing in a literal, a name or a plain comment, or for a safe set" {
  var rng = random.new(9)
  for _ in 0..1_000 {
    words = some_set_names(edit rng, one_of(edit rng, unsafe_sets))
    other = one_of(edit rng, ["latin1", "utf8mb4", "ujis", "gb2312", "gb", "sjis2", "_gbk"])
    harmless: List<Text> = [
      some_literal(edit rng, words),
      "`" + words.replace("`", "``") + "`",
      "/* " + words.replace("*/", "") + " */",
      one_of(edit rng, ["#", "--"]) + words.replace("\n", " ") + "\n",
      some_set_names(edit rng, other),
    ]
    part = one_of(edit rng, harmless)
    statement = one_of(edit rng, ["{part}\n;", "/*!40101 {part}\n*/;"])
    dump = some_dump(edit rng) + ";"
    expect repair_dump(dump + statement, budget).corrections
      == repair_dump(dump, budget).corrections
  }
}

test "every short run of syntax among the words of SET NAMES gets the model's answer" {
  syntax: List<Text> = [" ", "/*!1", "*/", "/*", "'", "`", ";", " x ", " SET ", " NAMES ", "#\n"]
  opening = each("", "/*!", "/*M!1", "x", "\u{feff}")
  for (a, b, c) in every_triple(syntax) { _ = checked_repairs("{opening}SET{a}NAMES{b}sjis{c}") }
}

test "a dump gets the model's answer, whichever marks of an encoding it begins with" {
  bytes: [u8] = [0x1f, 0x8b, 0xff, 0xfe, 0xef, 0xbb, 0xbf, ' ']
  start = List.filled_by(each(1..=3), _ => each(bytes))
  for rest in ["", "'", ";SET NAMES sjis", ";INSERT INTO t VALUES ({stale_literal})"] {
    _ = checked_repairs(concat([start, rest]))
  }
}

test "a statement that's cut anywhere in its rows fails, unless that's just after a whole row" {
  var rng = random.new(10)
  for _ in 0..100 {
    var statement = spaced(edit rng, "INSERT INTO t ( a , b )") + "VALUES"
    rows_start = statement.size
    var row_ends = List<Int>()
    for _ in 0..1 + rng.below(3) {
      if not row_ends.is_empty() { statement.add(",") }
      statement.add(spaced(edit rng, some_row(edit rng)))
      row_ends.push(pieces_of(statement).last()?.end else panic("it's empty"))
    }

    ending = one_of(edit rng, ["", "\n;", "/*! (1) */;INSERT INTO u VALUES (1);"])
    for piece in pieces_of(statement).filter(each => each.end >= rows_start) {
      is_whole = checked_repairs(statement[..piece.end] + ending) is not none
      expect is_whole == row_ends.has(piece.end)
    }
  }
}
