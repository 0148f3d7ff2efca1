// Damages settings as a careless search and replace would, and expects the repair to give what a
// careful one would have written.

import random { Rng }
import recount
import ./settings { Holder, Setting, crowded_setting, reworded, written }

const keys: List<Text> = ["id", "url", "title", "@", "widget_text", ""]

const texts: List<Text> = [
  "@",
  "https://@/",
  "",
  "on",
  "Grüße von @ und @",
  `<a href="https://@/a" style="color:red;">@</a>`,
  `a:after{content:"";}b{background:url("//@/b.png");content:"x";}`,
  `{"home":"@","list":[{"b":1}]}`,
]

fn some_setting(edit rng: Rng, depth: Int) -> Setting {
  match rng.below(if depth > 0 { 8 } else { 4 }) {
    0 => :number(rng.below(1000))
    1..=3 => :text(texts[rng.below(texts.size)])
    4 => :serialized(some_setting(edit rng, depth - 1))
    else => some_group(edit rng, rng.below(6), depth - 1)
  }
}

fn some_group(edit rng: Rng, size: Size, depth: Int) -> Setting {
  :group(List.filled_by(size, _ => (keys[rng.below(keys.size)], some_setting(edit rng, depth))))
}

fn expect_recovered(setting: Setting, old_name: Str, new_name: Str) {
  damaged = written(setting, old_name, old_name).replace(old_name, new_name)
  expected = written(setting, new_name, new_name)
  outcome = recount.repair(damaged)
  if damaged == expected {
    expect outcome is :valid(reading) and reading.text == expected.bytes
  } else {
    expect outcome is :repaired(reading) and reading.text == expected.bytes
  }
}

// Names of many lengths make stale counts land on other strings' endings by chance.
test "a replaced name is recovered, whatever its length" {
  var rng = random.new(1)
  for _ in 0..5_000 {
    setting = some_group(edit rng, 1 + rng.below(5), 3)
    expect_recovered(setting, "Q".repeat(1 + rng.below(60)), "z".repeat(rng.below(60)))
  }
}

test "a different text is never called repaired, whatever the change of length" {
  var rng = random.new(3), warnings = 0
  for _ in 0..500 {
    setting = crowded_setting(edit rng, 3)
    for old_size in 1..80 {
      (old_name, new_name) = ("Q".repeat(old_size), "z".repeat(8))
      damaged = written(setting, old_name, new_name)
      match recount.repair(damaged) {
        :valid(reading) => expect reading.text == damaged.bytes
        :repaired(reading) => {
          expect reading.text.utf8_lossy() == written(setting, new_name, new_name)
        }
        :ambiguous(_, _) | :tied(_, _) => warnings += 1
        :doubtful(_) | :out_of_budget(_) => panic("it missed the text that was meant: {damaged}")
      }
    }
  }

  expect warnings >= 20
}

// These are how an ArrayObject, a linked list and a session are written, and then any one byte.
fn surroundings() -> List<(Text, Text)> {
  known: List<(Text, Text)> = [("x:i:0;", ";m:a:0:\{}"), ("i:0;:", ""), ("url|", "")]
  bytes = List.filled_by(128, byte => "{Char(u8(byte))}")
  known + bytes.map(byte => (byte, "")) + bytes.map(byte => ("", byte))
}

test "no count is left stale in what's called repaired, whatever stands around it" {
  var rng = random.new(4), repairs = 0
  for (before, after) in surroundings() {
    for _ in 0..50 {
      holder = Holder.all[rng.below(Holder.all.size)]
      embedded = Setting.embedded(holder, before, some_setting(edit rng, 2), after)
      setting = if rng.below(2) == 0 { embedded } else { :serialized(:group([("@", embedded)])) }
      (old_name, new_name) = ("Q".repeat(1 + rng.below(30)), "z".repeat(rng.below(30)))

      // The budget is small because a search that ends in a warning can be long.
      if recount.repair(written(setting, old_name, new_name), budget: 2_000) is :repaired(reading) {
        expect reading.text.utf8_lossy() == written(setting, new_name, new_name)
        repairs += 1
      }
    }
  }

  expect repairs >= 1_000
}

// Where two changes cancel out, some string has grown. None of these strings holds a closer, so its
// count can't fit by chance.
test "after two replacements that may cancel out, just the text that was meant is called repaired" {
  var rng = random.new(5), repairs = 0, warnings = 0
  for _ in 0..10_000 {
    inner = crowded_setting(edit rng, 3)
    holder = Holder.all[rng.below(Holder.all.size)]
    held = if rng.below(3) == 0 { Setting.embedded(holder, "url|", inner, "") } else { inner }
    setting = Setting.group([("@", held)])

    // The name loses as many bytes as the word gains, and either may be the one that grows.
    new_word = "w".repeat(rng.below(20))
    (old_name, new_name) = ("Q".repeat(4 + new_word.size), "z".repeat(8))
    damaged = written(setting, old_name, new_name).replace("link", new_word)
    meant = written(reworded(setting, "link", new_word), new_name, new_name)
    match recount.repair(damaged, budget: 2_000) {
      :repaired(reading) => {
        expect reading.text.utf8_lossy() == meant
        repairs += 1
      }
      :doubtful(reading) => {
        expect reading.text.utf8_lossy() != meant
        warnings += 1
      }
      :valid(reading) => expect reading.text == damaged.bytes
      :ambiguous(_, _) | :tied(_, _) | :out_of_budget(_) => {}
    }
  }

  expect repairs >= 1_000 and warnings >= 1_000
}

test "thousands of stale counts are recovered within the default budget" {
  var rng = random.new(2)
  expect_recovered(
    some_group(edit rng, 3_000, 3),
    "staging.example.org",
    each("example.org", "www.staging.example.org"),
  )
}

// Some two hundred stale strings give a string plenty of corrections to save by swallowing them.
fn pages(last: Setting) -> Setting {
  page = Setting.group([("url", :text("https://@/")), ("meta", :serialized(:text("@/a.png")))])
  :group(List.filled_by(100, number => ("page{number}", page)) + [("last", last)])
}

test "one string of broken serialized text doesn't spoil the rest" {
  setting = pages(:text(`a:2:{s:3:"url";s:99:"https://@/";s:4:"meta";s:5:"cu`))
  expect recount.repair(written(setting, "old.example.org", "example.org")) is :doubtful(reading)
    and reading.text == written(setting, "example.org", "example.org").bytes
}

test "one wrong size doesn't spoil the rest" {
  setting = pages(:number(0))
  damaged = written(setting, "old.example.org", "example.org")
    .replace("a:101:", each("a:99:", "a:100:", "a:102:", "a:500:"))
  expect recount.repair(damaged) is :doubtful(reading)
    and reading.text == written(setting, "example.org", "example.org").bytes
}

test "a long list in which every stale count fits by chance is recovered" {
  // Each key loses 12 bytes, so its count lands on the end of `";s:5:"moved`.
  redirects =
    Setting.group(List.filled_by(10_000, number => ("https://@/{number}", :text("moved"))))
  expect_recovered(redirects, "staging.old.example.org", "example.org")
}
