// Writes generated values as PHP would, and expects to read them back.

import random { Rng }
import recount { Entry, Value }

// Any bytes are generated for a class's name, and any value for a key, so these make them legal.
fn legal_name(name: [u8]) -> List<u8> {
  concat(["A", name.filter(byte => byte is not '"' | ';' | '}')])
}

fn legal_entries(entries: [Entry]) -> List<Entry> {
  entries.map(entry => Entry {
    key: if entry.key is :int(_) | :string(_) { entry.key } else { :string(written(entry.key)) },
    value: legal(entry.value),
  })
}

fn legal(value: Value) -> Value {
  match value {
    :list(entries) => :list(legal_entries(entries))
    :object(name, entries) => :object(legal_name(name), legal_entries(entries))
    :custom(name, payload) => :custom(legal_name(name), payload)
    :object_reference(number) => :object_reference(number & Int.max_value())
    :reference(number) => :reference(number & Int.max_value())
    else => value
  }
}

fn quoted(bytes: [u8]) -> List<u8> { concat(["{bytes.size}:\"", bytes, `"`]) }

fn braced(count: Int, bytes: [u8]) -> List<u8> { concat([":{count}:\{", bytes, "}"]) }

fn body(entries: [Entry]) -> List<u8> {
  braced(entries.size, entries.flat_map(entry => written(entry.key) + written(entry.value)))
}

fn written(value: Value) -> List<u8> {
  match value {
    :null => concat(["N;"])
    :bool(truth) => concat(["b:{Int(truth)};"])
    :int(number) => concat(["i:{number};"])
    :float(number) => concat(["d:{"{number}".upper_ascii().replace("INITY", "")};"])
    :object_reference(number) => concat(["r:{number};"])
    :reference(number) => concat(["R:{number};"])
    :string(bytes) => concat(["s:", quoted(bytes), ";"])
    :enum_case(bytes) => concat(["E:", quoted(bytes), ";"])
    :list(entries) => concat(["a", body(entries)])
    :object(name, entries) => concat(["O:", quoted(name), body(entries)])
    :custom(name, payload) => concat(["C:", quoted(name), braced(payload.size, payload)])
  }
}

test "any value reads back, and needs no repair" (generated: Value) {
  value = legal(generated)
  text = written(value)

  // They're compared as they print, since a NaN isn't equal to itself.
  expect "{recount.parse(text)}" == "{value}"
  expect recount.repair(text, budget: 0) is :valid(reading) and reading.text == text
}

test "no value reads back if it's cut short, or has more after it" (generated: Value) {
  text = written(legal(generated))
  for size in 0..text.size { expect recount.parse(text[..size]) fails :malformed(_) }
  expect recount.parse(concat([text, " N;"])) fails :malformed(text.size)
}

// Writes `innermost` inside this many lists and objects, some of which have an entry beside it.
fn buried(edit rng: Rng, innermost: Str, depth: Size) -> Text {
  levels: [(Str, Str); 4] = [
    (`a:1:{i:0;`, "}"),
    (`O:1:"A":1:{s:1:"k";`, "}"),
    (`a:2:{i:0;a:0:{}i:1;`, "}"),
    (`a:2:{i:0;`, `i:1;N;}`),
  ]

  chosen = List.filled_by(depth, _ => levels[rng.below(levels.size)])
  chosen.map(level => level.0).join("")
    + innermost
    + chosen.reversed().map(level => level.1).join("")
}

test "a text is too deep just when a value is inside more than 4,096 lists and objects" {
  var rng = random.new(1)
  depth = each(4094..=4098)
  innermost = each("N;", "a:0:\{}", `s:12:"a:1:{i:0;N;}";`, `s:1:"stale";`, `s:1:"a:1:{i:0;N;}";`)
  text = buried(edit rng, innermost, depth)
  if depth > 4096 {
    expect recount.repair(text) fails :too_deep
  } else {
    expect recount.repair(text) is :valid(_) | :repaired(_)
  }
}
