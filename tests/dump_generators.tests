// Makes the dumps, and the parts of dumps, that drawn_dumps.tests tries.

import random { Rng }
import ./settings { crowded_setting, written }

pub fn one_of(edit rng: Rng, choices: [Text]) -> Text { choices[rng.below(choices.size)] }

fn blank(edit rng: Rng) -> Text {
  if rng.below(4) > 0 { return " " }
  one_of(edit rng, ["\n", "\r\n\t", "-- it's;\n", "#\")\n", "/*',\n`*/"])
}

pub fn some_content(edit rng: Rng) -> Text {
  if rng.below(5) == 0 {
    return one_of(edit rng, ["", "i:5;", `a:2:{i:0;N;}`, `a:1:{i:0;s:5:"he`, `O:2:"A":0:{}`, "E:1"])
  }

  bytes = "z'\"\\%_;),`#-/*nZ0\n\r\t".bytes + [0, 8, 26]
  name = List.filled_by(rng.below(12), _ => bytes[rng.below(bytes.size)]).utf8_lossy()
  written(crowded_setting(edit rng, rng.below(3)), "Q".repeat(rng.below(12)), name)
}

// Writes the content as a literal, and draws one of the ways to write each byte.
pub fn some_literal(edit rng: Rng, content: Str) -> Text {
  quote = one_of(edit rng, ["'", `"`])
  var literal = copy quote
  for at, byte in content.bytes {
    plain = "{Char(byte)}"
    var ways: List<Text> = [plain]
    if plain == quote {
      ways = [quote + quote, `\` + quote]
    } else if byte == '\\' {
      ways = [`\\`, if content.get(at + 1) is some('%' | '_') { `\` } else { `\\` }]
    } else if [u8(0), 8, 10, 13, 9, 26].find(byte) is some(control) {
      ways.push(`\` + "0bnrtZ"[control..control + 1])
    } else if not "0bnrtZ%_".has(byte) and rng.below(8) == 0 {
      ways.push(`\` + plain)
    }

    literal.add(one_of(edit rng, ways))
  }

  literal + quote
}

// Joins the parts with blanks, and puts the literal of a drawn content in place of each @.
pub fn spaced(edit rng: Rng, parts: Str) -> Text {
  var text = blank(edit rng)
  for part in parts.words() {
    text.add(if part == "@" { some_literal(edit rng, some_content(edit rng)) } else { part })
    text.add(blank(edit rng))
  }

  text
}

pub fn some_row(edit rng: Rng) -> Text {
  fields: List<Text> = ["@", "@", "@", "_binary @", "-7", "NULL", "f ( 1 , @ )", "@ @", "a b @", ""]
  "( " + List.filled_by(1 + rng.below(3), _ => one_of(edit rng, fields)).join(" , ") + " )"
}

fn some_statement(edit rng: Rng) -> Text {
  parts = [
    one_of(edit rng, ["INSERT INTO", "insert ignore into", "Replace Into", "SELECT 1 INTO"]),
    one_of(edit rng, ["t", "`it's;`", "db . `a``b`", `"t"`]),
    one_of(edit rng, ["VALUES", "values", "( id , `v` ) VALUES", "PARTITION ( p ) VALUES"]),
    List.filled_by(1 + rng.below(3), _ => some_row(edit rng)).join(" , "),
    one_of(edit rng, ["", "", "ON DUPLICATE KEY UPDATE v = VALUES ( @ ) , w = ( @ )"]),
  ]
  spaced(edit rng, parts.join(" "))
}

pub fn some_dump(edit rng: Rng) -> Text {
  List.filled_by(1 + rng.below(3), _ => some_statement(edit rng)).join(";")
}

pub fn some_damaged_dump(edit rng: Rng) -> Text {
  syntax: List<Text> = ["", "", "'", `"`, "`", `\`, "(", ")", ",", ";", ".", "#", "--", "/*", "x"]
  dump = some_dump(edit rng)
  start = rng.below(dump.size)
  end = if rng.below(8) == 0 { dump.size } else { start + rng.below(2) }
  dump[..start] + one_of(edit rng, syntax) + dump[end..]
}

// A trigger or a view, whose strings, names and comments are full of syntax.
pub fn some_executable_comment(edit rng: Rng) -> Text {
  syntax: List<Text> = ["*/", "*/", "/*", "/*!", "'", `"`, "`", `\`, "#", "--", ";", "(", "\n"]
  var text = one_of(edit rng, ["/*!50003 TRIGGER", "/*M!100100 VIEW", "/*!"])
  for _ in 0..rng.below(6) {
    junk = List.filled_by(rng.below(5), _ => one_of(edit rng, syntax)).join("")
    parts: List<Text> = [
      some_literal(edit rng, junk),
      "`" + junk.replace("`", "``") + "`",
      "/*" + junk.replace("*/", "* /") + " */",
      one_of(edit rng, ["#", "--"]) + junk.replace("\n", "") + "\n",
      ";" + some_statement(edit rng),
    ]
    text.add(" " + one_of(edit rng, parts))
  }

  text + "*/"
}

fn in_some_case(edit rng: Rng, word: Str) -> Text {
  word.bytes.map(byte => if rng.below(2) == 0 { byte } else { byte.upper_ascii() }).utf8_lossy()
}

pub fn some_set_names(edit rng: Rng, name: Str) -> Text {
  quote = one_of(edit rng, ["", "'", `"`, "`"])
  spaced(edit rng, in_some_case(edit rng, "set names {quote}{name}{quote}")).trim()
}

// Returns every way to pick three of these in a row, with repeats.
pub fn every_triple(choices: [Text]) -> List<(Text, Text, Text)> {
  var triples = List<(Text, Text, Text)>()
  for a in choices {
    for b in choices {
      for c in choices { triples.push((a, b, c)) }
    }
  }

  triples
}
