// Compares the package with the model, on small texts that are written to mislead it.

import random { Rng }
import recount
import ./model { Candidate, Change, all_readings, best_of }
import ./settings { crowded_setting, written }

const fragments: List<Text> = [
  "x",
  "12345678",
  `";`,
  "}",
  `";}`,
  "N;",
  `";i:1;s:1:"`,
  `s:1:"`,
  "s:1:",
  "a:1:\{",
  ";",
  `"`,
]

// Half of all counts are wrong. A small change to one often makes it fit a later ending.
fn count(edit rng: Rng, actual: Int) -> Int {
  match rng.below(6) {
    0 => rng.below(12)
    1 => actual + rng.below(16)
    2 => max(actual - 1, 0)
    else => actual
  }
}

fn content(edit rng: Rng, depth: Int) -> Text {
  if depth > 0 and rng.below(3) == 0 { return value(edit rng, depth - 1) }
  var text = ""
  for _ in 0..rng.below(3) { text.add(fragments[rng.below(fragments.size)]) }
  text
}

fn string(edit rng: Rng, depth: Int) -> Text {
  text = content(edit rng, depth)
  "s:{count(edit rng, text.size)}:\"{text}\";"
}

fn entries(edit rng: Rng, depth: Int) -> Text {
  size = rng.below(4)
  var text = "{if rng.below(5) == 0 { rng.below(4) } else { size }}:\{"
  for index in 0..size {
    text.add(if rng.below(3) == 0 { string(edit rng, 0) } else { "i:{index};" })
    text.add(value(edit rng, depth - 1))
  }

  text + "}"
}

fn value(edit rng: Rng, depth: Int) -> Text {
  match rng.below(if depth > 0 { 10 } else { 5 }) {
    0 => "N;"
    1..=4 => string(edit rng, depth)
    5 => {
      payload = content(edit rng, depth)
      "C:{count(edit rng, 1)}:\"A\":{count(edit rng, payload.size)}:\{{payload}}"
    }
    6 => "O:{count(edit rng, 1)}:\"A\":{entries(edit rng, depth)}"
    else => "a:{entries(edit rng, depth)}"
  }
}

// One text in eight also loses a byte, which may be damage that no count explains.
fn misleading_text(seed: Int) -> Text {
  var rng = random.new(seed)
  loop {
    text = value(edit rng, 3)
    if text.size > 110 { continue }  // The model takes exponential time.
    if rng.below(8) > 0 { return text }
    lost = rng.below(text.size)
    return text[..lost] + text[lost + 1..]
  }
}

fn changes_in(reading: recount.Reading) -> List<Change> {
  reading.corrections.map(each => Change {
    start: each.start,
    end: each.end,
    kind: each.kind.name,
    stated: each.stated,
    actual: each.actual,
    nesting: each.nesting,
  })
}

fn is_among(reading: recount.Reading, candidates: [Candidate]) -> Bool {
  candidates.any(each => each.text.bytes == reading.text and each.changes == changes_in(reading))
}

// Returns the name of the outcome that both agreed on.
fn check(text: Str) -> Text {
  all = all_readings(text)
  expected = best_of(all)
  without_doubts = all.filter(each => each.doubts == 0)
  outcome = recount.repair(text) catch :unrepairable {
    expect expected == []
    return "unrepairable"
  }

  (name, readings): (Str, List<recount.Reading>) = match outcome {
    :valid(reading) => ("valid", [reading])
    :repaired(reading) => ("repaired", [reading])
    :ambiguous(first, other) => ("ambiguous", [first, other])
    :doubtful(reading) => ("doubtful", [reading])
    :tied(one, other) => ("tied", [one, other])
    :out_of_budget(_) => panic("a small text exhausted the budget: {text}")
  }

  expect name == match expected {
    [] => "unrepairable"
    [only] if only.changes.is_empty() => "valid"
    [_] if without_doubts.size > 1 => "ambiguous"
    [only] if only.doubts > 0 or only.leaves_unread or only.keeps_misfit => "doubtful"
    [_] => "repaired"
    else => "tied"
  }

  if name == "repaired" { expect without_doubts.size == 1 }

  expect Set.of(readings.map(reading => reading.text)).size == readings.size
  for at, reading in readings {
    allowed = if name == "ambiguous" and at == 1 { without_doubts } else { expected }
    expect is_among(reading, allowed)
  }

  name
}

// Each of these is put in place of what's on its left. The last few aren't tokens.
const respellings: List<(Text, Text)> = [
  ("N;", "b:1;"),
  ("N;", "d:-1.5E+3;"),
  ("N;", "d:-INF;"),
  ("N;", "r:1;"),
  ("N;", "R:02;"),
  ("i:0;", "i:-7;"),
  ("i:1;", "i:+1;"),
  ("s:", "E:"),
  ("s:", "s:0"),
  ("a:", "a:00"),
  (`"A":`, `"A\a:1:{":0`),
  ("12345678", "1:23:45"),
  ("x", `x s:2:"`),
  ("x", "d:NAN;"),
  ("x", " "),
  ("i:0;", "b:0;"),
  ("N;", "b:2;"),
  ("N;", "d:1e;"),
  ("N;", "r:-1;"),
  (`"A"`, `"A;"`),
]

// Mixes in the rest of the format's tokens, leading zeros, content that's like a count, and
// whitespace at the end.
fn varied_text(seed: Int) -> Text {
  var rng = random.new(~seed), text = misleading_text(seed)
  for _ in 0..8 {
    (plain, varied) = respellings[rng.below(respellings.size)]
    if rng.choice(text.find_all_bytes(plain)) is some(at) {
      text = text[..at] + varied + text[at + plain.size..]
    }
  }

  text + ["", "", "\n", " \t\r\u{c}"][rng.below(4)]
}

test "a repair agrees with the model" (seed: Int) {
  _ = check(misleading_text(seed))
  _ = check(varied_text(seed))
}

test "it agrees on a fixed sample that has every kind of token" {
  set_time_limit(120s)
  var seen = Map<Text, Int>()
  for seed in 0..20_000 { seen.increment(check(varied_text(seed))) }
  expect ["valid", "repaired", "doubtful", "tied", "unrepairable"].all(name => {
    (seen.get(name) else 0) >= 20
  })
}

test "it agrees on a fixed sample, which has every outcome but :ambiguous" {
  set_time_limit(120s)
  var seen = Map<Text, Int>()
  for seed in 0..20_000 { seen.increment(check(misleading_text(seed))) }
  expect seen.size == 5 and seen.all((_, times) => times >= 20)
}

// Few stale counts fit an ending that lets the rest finish, so this tries each change of length.
test "it agrees on crowded settings, after a search and replace" {
  set_time_limit(120s)
  var rng = random.new(1), seen = Map<Text, Int>()
  for _ in 0..1_000 {
    setting = crowded_setting(edit rng, 2)
    if written(setting, "z", "z").size > 110 { continue }
    for old_size in 0..60 {
      seen.increment(check(written(setting, "Q".repeat(old_size), "z")))
    }
  }

  expect ["repaired", "ambiguous", "tied"].all(name => (seen.get(name) else 0) >= 20)
}

test "it agrees on each kind of value, with any one byte lost, added or changed" {
  sample = each(
    "N;",
    "b:1;",
    "i:-9223372036854775808;",
    "d:-1.5E+3;",
    "d:NAN;",
    "r:9223372036854775807;",
    "R:1;",
    `s:3:"a";";`,
    `E:3:"A:b";`,
    `a:2:{i:0;N;s:1:"k";a:0:{}}`,
    `O:1:"A":1:{s:1:"k";s:4:"i:1;";}`,
    `C:1:"A":3:{N;}}`,
  )

  for at in 0..=sample.size {
    rest = sample[min(at + 1, sample.size)..]
    _ = check(sample[..at] + rest)
    for byte in 0..128 {
      _ = check("{sample[..at]}{Char(u8(byte))}{rest}")
      _ = check("{sample[..at]}{Char(u8(byte))}{sample[at..]}")
    }
  }
}

// Returns none if the text is unrepairable.
fn answer(text: Str, budget: Size) -> recount.Outcome? {
  recount.repair(text, budget) catch :unrepairable { return none }
}

// Tries every budget until one is enough. Returns how many of those that weren't gave a reading.
fn check_budgets(text: Str) -> Int {
  _ = check(text)
  full = answer(text, recount.default_budget)
  var budget = 0, readings = 0
  while answer(text, budget) is some(:out_of_budget(so_far)) {
    if so_far is some(reading) {
      expect is_among(reading, all_readings(text))
      readings += 1
    }

    budget += 1
  }

  // They're compared as they print, since a NaN isn't equal to itself.
  for enough in [budget, budget + 1, 2 * budget] {
    expect answer(text, enough).map(outcome => "{outcome}") == full.map(outcome => "{outcome}")
  }

  readings
}

test "every budget gives the model's answer, or says that it ran out" (seed: Int) {
  _ = check_budgets(varied_text(seed))
}

test "it does on a fixed sample, in which some budgets run out after a reading is found" {
  set_time_limit(120s)
  var readings = 0
  for seed in 0..4_000 { readings += check_budgets(varied_text(seed)) }
  expect readings >= 20
}

test "it does on the crowded settings that get a warning" {
  set_time_limit(120s)
  var rng = random.new(2), warnings = 0
  for _ in 0..1_000 {
    setting = crowded_setting(edit rng, 2)
    if written(setting, "z", "z").size > 110 { continue }
    for old_size in 0..60 {
      text = written(setting, "Q".repeat(old_size), "z")
      if recount.repair(text) is not :ambiguous(_, _) | :tied(_, _) { continue }
      _ = check_budgets(text)
      warnings += 1
    }
  }

  expect warnings >= 40
}
