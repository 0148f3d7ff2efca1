import ./tests/samples { ambiguous_setting }

// Returns the outcome's case and its texts, which is all that most tests need to compare.
fn summary(text: [u8], budget: Size = default_budget) -> List<Text> {
  match repair(text, budget) {
    :valid(reading) => ["valid", reading.text.utf8_lossy()]
    :repaired(reading) => ["repaired", reading.text.utf8_lossy()]
    :ambiguous(first, other) => ["ambiguous", first.text.utf8_lossy(), other.text.utf8_lossy()]
    :doubtful(reading) => ["doubtful", reading.text.utf8_lossy()]
    :tied(one, other) => ["tied"] + [one.text.utf8_lossy(), other.text.utf8_lossy()].sorted()
    :out_of_budget(some(reading)) => ["out_of_budget", reading.text.utf8_lossy()]
    :out_of_budget(none) => ["out_of_budget"]
  }
}

test "valid text comes back unchanged, and needs no budget" {
  text = each(`s:005:"hello";`, "a:1:\{i:0;d:0.10;}\n", `s:12:"s:3:"hello";";`)
  expect repair(text, budget: 0)
    == :valid(Reading { value: parse(text), text: text.bytes, corrections: [] })
}

test "a repair gives the value, the text and each count changed" {
  :repaired(reading) = repair(`a:1:{s:4:"home";s:8:"new.example";}`) else panic("not repaired")
  expect reading.value.get("home") == some(:string("new.example".bytes))
  expect reading.text == `a:1:{s:4:"home";s:11:"new.example";}`.bytes
  expect reading.corrections
    == [Correction { kind: :string_length, start: 18, end: 19, stated: 8, actual: 11, nesting: 0 }]
}

test "a change of encoding is repaired in either direction" {
  expect summary(`s:4:"café";`) == ["repaired", `s:5:"café";`]
  expect repair(concat([`s:5:"caf`, [0xe9], `";`])) is :repaired(reading)
    and reading.text == concat([`s:4:"caf`, [0xe9], `";`])
}

test "what's right is kept as it was written" {
  expect summary("a:01:\{s:01:\"k\";s:01:\"s:1: 12\";}\n")
    == ["repaired", "a:01:\{s:01:\"k\";s:7:\"s:1: 12\";}\n"]
}

test "a reading that hides values in a stale string is doubtful" {
  expect summary(`a:1:{i:0;s:2:"x";i:1;s:1:"y";}`)
    == ["doubtful", `a:1:{i:0;s:13:"x";i:1;s:1:"y";}`]
}

test "a tie is reported, with two readings" {
  expect summary(`a:2:{i:0;s:2:"a";i:1;s:2:"b";i:2;s:2:"c";}`) == [
    "tied",
    `a:2:{i:0;s:13:"a";i:1;s:2:"b";i:2;s:1:"c";}`,
    `a:2:{i:0;s:1:"a";i:1;s:13:"b";i:2;s:2:"c";}`,
  ]
}

test "an exhausted budget is reported" {
  text = `a:1:{i:0;s:1:"ab";}`
  expect summary(text, 0) == ["out_of_budget"]
  expect summary(text, 4) == ["out_of_budget"]
  expect summary(text, 5) == ["repaired", `a:1:{i:0;s:2:"ab";}`]
}

test "a budget that runs out while a rival is still possible gives the best reading so far" {
  // The last brace could end the list, or the inner payload.
  text = `a:1:{i:0;C:1:"A":9:{C:1:"B":9:{x}}}`
  var seen = List<(Text, Int)>()
  for budget in 0..100 {
    outcome = summary(text, budget)
    seen.push((outcome[0], outcome.size - 1))
  }

  seen.dedup()
  expect seen == [("out_of_budget", 0), ("out_of_budget", 1), ("repaired", 1)]
}

test "damage to anything but counts is refused" {
  text = each("", "hello", `s:5:"hello`, `a:1:{i:0;s:1:"ab";`, `a:1:{i:0;x:1;}`, `i:1;i:2;`)
  expect repair(text) fails :unrepairable
}

test "text that was cut short is refused without a search" {
  expect repair("a:99:\{" + `i:0;s:1:"ab";`.repeat(90), budget: 0) fails :unrepairable
}

test "text that's too deep is refused, whether or not it's damaged" {
  key = each(`s:1:"k";`, `s:2:"k";`)
  expect repair("a:1:\{{key}".repeat(4097) + "N;" + "}".repeat(4097)) fails :too_deep
}

test "counts inside a nested string are repaired, and its length includes their new digits" {
  :repaired(reading) = repair(`s:21:"a:1:{i:0;s:4:"new.example";}";`) else panic("not repaired")
  expect reading.text == `s:29:"a:1:{i:0;s:11:"new.example";}";`.bytes
  expect reading.corrections == [
    Correction { kind: :string_length, start: 2, end: 4, stated: 21, actual: 29, nesting: 0 },
    Correction { kind: :string_length, start: 17, end: 18, stated: 4, actual: 11, nesting: 1 },
  ]

  expect reading.value is :string(inner) and parse(inner) is :list([_])
}

test "nested strings may nest again, and a payload may be one" {
  expect summary(`s:25:"s:17:"s:10:"x";";";`) == ["repaired", `s:15:"s:8:"s:1:"x";";";`]
  expect summary(`C:1:"A":8:{s:1:"abc";}`) == ["repaired", `C:1:"A":10:{s:3:"abc";}`]
  expect summary(`s:1:"C:1:"ClassName1":1:{i:5;}";`)
    == ["repaired", `s:26:"C:10:"ClassName1":4:{i:5;}";`]
}

test "a length that the inner corrections make right again isn't changed" {
  expect repair(`s:18:"s:9:"0123456789";";`) is :repaired(reading)
    and reading.corrections.map(each => each.nesting) == [1]
}

test "a string that ends where its count says is left alone, even in a damaged text" {
  expect summary(`a:1:{s:9:"k";s:12:"s:3:"hello";";}`)
    == ["doubtful", `a:1:{s:1:"k";s:12:"s:3:"hello";";}`]
}

test "a stale string that only begins like serialized text is kept as it is" {
  expect summary(`s:1:"a:2:{i:0;s:9:"cut sh";`) == ["doubtful", `s:20:"a:2:{i:0;s:9:"cut sh";`]
}

test "a stale count that's left unread after other content gets a warning" {
  // These are an ArrayObject and a PHP session, after www. was taken out of an address.
  payload = `x:i:0;a:1:{i:0;s:23:"https://example.org";};m:a:0:{}`
  expect summary(`C:11:"ArrayObject":56:{` + payload + "}")
    == ["doubtful", `C:11:"ArrayObject":52:{` + payload + "}"]
  expect summary(`s:35:"url|s:23:"https://example.org";";`)
    == ["doubtful", `s:31:"url|s:23:"https://example.org";";`]
}

test "so does a class name or an enum case, but not what states no length" {
  expect repair("s:1:\"x{each(`O:1:"A":0:{}`, `C:1:"A":0:{}`, `E:3:"A:b";`)}\";") is :doubtful(_)
  expect repair("s:1:\"x{each("i:1;", "a:0:\{}", " hours:12:")}\";") is :repaired(_)
}

test "a length that's left unread doesn't hand the win to a reading that merges entries" {
  expect repair(`a:1:{s:30:"|s:1:"/a";s:49:"a:1:{s:4:"link";s:24:"/b";}";}`) is :ambiguous(_, _)
}

test "a list's size is corrected, but doubtfully, since replacing text doesn't change it" {
  expect summary(`a:3:{i:0;s:1:"ab";}`) == ["doubtful", `a:1:{i:0;s:2:"ab";}`]
  expect summary(`a:0:{i:0;N;i:1;N;}`) == ["doubtful", `a:2:{i:0;N;i:1;N;}`]
  expect summary(`O:1:"A":9223372036854775807:{}`) == ["doubtful", `O:1:"A":0:{}`]
  expect summary(`s:1:"a:10:{i:0;N;}";`) == ["doubtful", `s:12:"a:1:{i:0;N;}";`]
}

test "an extra entry ties with a string that takes it in" {
  expect summary(`a:1:{i:0;s:1:"a";i:1;s:1:"b";}`)
    == ["tied", `a:1:{i:0;s:13:"a";i:1;s:1:"b";}`, `a:2:{i:0;s:1:"a";i:1;s:1:"b";}`]
}

test "a list isn't shrunk to save corrections" {
  // Changing the size to 1 would take one correction, and lose two entries.
  expect summary(`a:3:{i:0;s:26:"a";i:1;s:26:"b";i:2;s:1:"c";}`)
    == ["repaired", `a:3:{i:0;s:1:"a";i:1;s:1:"b";i:2;s:1:"c";}`]
}

test "a setting that could swallow half of the next gets a warning, with both readings" {
  swallowing = ambiguous_setting.replace(`s:3:"off"`, `s:6:"off"`)
  meant =
    ambiguous_setting.replace("s:118:", "s:90:").replace("s:34:", "s:20:").replace("s:40:", "s:26:")
  expect summary(ambiguous_setting) == ["ambiguous", swallowing, meant]
}

test "a key that could swallow half of its value gets that warning, or runs out of budget" {
  text = `a:1:{s:24:"/a";s:49:"a:1:{s:4:"link";s:24:"/b";}";}`
  warning: List<Text> = [
    "ambiguous",
    `a:1:{s:24:"/a";s:49:"a:1:{s:4:"link";s:5:"/b";}";}`,
    `a:1:{s:2:"/a";s:26:"a:1:{s:4:"link";s:2:"/b";}";}`,
  ]

  expect summary(text) == warning
  for budget in 0..=200 {
    outcome = summary(text, budget)
    expect outcome[0] == "out_of_budget" or outcome == warning
  }
}

test "a text with one reading without doubts is repaired, however much it looks like those" {
  expect summary(`a:1:{s:25:"/a";s:50:"a:1:{s:4:"link";s:25:"/b";}";}`)
    == ["repaired", `a:1:{s:2:"/a";s:26:"a:1:{s:4:"link";s:2:"/b";}";}`]
}

test "a text that parses strictly is valid, even if it has another reading without doubts" {
  text = `a:1:{s:24:"/a";s:49:"a:1:{s:4:"link";s:5:"/b";}";}`
  expect summary(text, each(0, default_budget)) == ["valid", text]
}

test "a reading without doubts wins unwarned over one that has them" {
  // The string may be meant to hold `s:9:"abc";` as it is, but that reading hides a value.
  expect summary(`s:1:"s:9:"abc";";`) == ["repaired", `s:10:"s:3:"abc";";`]
}

// The first key's count fits the innermost key's ending, and then that key's value fits the `c`.
fn with_deep_rival(depth: Size) -> Text {
  key = `/a";` + "a:1:\{i:0;".repeat(depth - 1) + `a:1:{s:4:"link`
  value = `/b";` + "}".repeat(depth) + `i:1;s:13:"c`
  "a:3:\{s:{key.size}:\"{key}\";s:{value.size}:\"{value}\";" + `i:2;s:1:"d";i:3;s:9:"e";}`
}

test "a text isn't repaired just because its other reading is too deep to return" {
  expect repair(with_deep_rival(2)) is :ambiguous(_, _)
  expect repair(with_deep_rival(4096)) fails :too_deep
}

test "a budget that runs out is reported, even if the best reading so far is too deep to return" {
  set_time_limit(120s)

  // The first count fits an ending past the deep list, but that reading is found second.
  deep = "a:1:\{i:0;".repeat(4096) + "N;" + "}".repeat(4096)
  content = `x";i:1;` + deep + `i:2;s:2:"y";i:3;s:13:"z`
  text = "a:6:\{i:0;s:{content.size}:\"{content}\";" + `i:4;s:1:"w";}`
  enough = 20_000.partition_point(budget => summary(text, budget)[0] == "out_of_budget")
  expect summary(text, enough)[0] == "doubtful"
  for budget in enough - 10..enough { expect summary(text, budget)[0] == "out_of_budget" }
}

test "strings may nest far deeper than lists" {
  depth = 20_000
  text = `a:2:{i:0;s:0:"`.repeat(depth) + "x" + `";i:1;N;}`.repeat(depth)
  expect repair(text) is :repaired(reading)
    and reading.corrections.map(each => each.nesting) == List.filled_by(depth, level => level)
}

test "text that's too deep as it stands is refused, even if a stale count made it so" {
  depth = each(2, 4096)
  value = `x";` + "a:1:\{i:0;".repeat(depth)
  key = "k\";s:{value.size}:\"x"
  text = "a:1:\{s:{key.size}:\"k\";s:{value.size}:\"{value}\";}"
  if depth == 2 { expect repair(text) is :repaired(_) } else { expect repair(text) fails :too_deep }
}

test "a float that's too large and a count with a sign aren't read, but NAN may have a sign" {
  expect repair(each("d:1e999;", `s:+1:"a";`)) fails :unrepairable
  expect repair("d:-NAN;") is :valid(_)
}

test "two replacements that cancel out in a nested string get a warning" {
  // http: became https:, and CRLF became LF.
  nested = `s:49:"a:2:{i:0;s:16:"https://a.example";i:1;s:4:"a` + "\n" + `b";}";`
  :doubtful(reading) =
    repair(`a:2:{i:0;s:16:"https://a.example";i:1;` + nested + "}") else panic("not doubtful")
  expect reading.text.utf8_lossy() == `a:2:{i:0;s:17:"https://a.example";i:1;` + nested + "}"
  expect reading.corrections
    == [Correction { kind: :string_length, start: 11, end: 13, stated: 16, actual: 17, nesting: 0 }]
}

test "so do two replacements of which one is also in a key" {
  // http: became https:, and old.example became ne.example.
  nested = `s:59:"a:2:{i:0;s:16:"https://a.example";i:1;s:13:"a@ne.example";}";`
  expect summary(`a:1:{s:11:"ne.example";` + nested + "}")
    == ["doubtful", `a:1:{s:10:"ne.example";` + nested + "}"]
}

// Puts the value in a list, after a stale string. Returns the outcome's case, and expects that only
// the stale string is corrected.
fn verdict_beside_stale_string(sample: Str) -> Text {
  outcome = summary(`a:2:{i:0;s:1:"ab";i:1;` + sample + "}")
  expect outcome[1..] == [`a:2:{i:0;s:2:"ab";i:1;` + sample + "}"]
  outcome[0]
}

test "a length that doesn't fit gets a warning, wherever it is in what's left alone" {
  sample = each(
    `C:11:"ArrayObject":37:{x:i:0;a:1:{i:0;s:3:"hello";};m:a:0:{}}`,
    `s:13:"O:1:"AB":0:{}";`,
    `s:16:"url|s:3:"hello";";`,
  )

  expect verdict_beside_stale_string(sample) == "doubtful"
}

test "a length that fits gets none, and nor does a list's size" {
  sample = each(`s:16:"url|s:5:"hello";";`, `s:12:"a:3:{i:0;N;}";`)
  expect verdict_beside_stale_string(sample) == "repaired"
}

test "a string that's left alone inside a repaired one gets the warning too" {
  expect summary(`s:1:"a:2:{i:0;s:1:"ab";i:1;s:12:"s:3:"hello";";}";`)
    == ["doubtful", `s:43:"a:2:{i:0;s:2:"ab";i:1;s:12:"s:3:"hello";";}";`]
}

test "a length doesn't fit if its closer is outside the string that was left alone" {
  expect summary(`a:2:{i:0;s:7:"s:14:"x";i:1;s:1:"ab";}`)
    == ["doubtful", `a:2:{i:0;s:7:"s:14:"x";i:1;s:2:"ab";}`]
  expect summary(`a:2:{i:0;s:13:"x";i:1;s:1:"y";i:1;s:9:"z";}`)
    == ["doubtful", `a:2:{i:0;s:13:"x";i:1;s:1:"y";i:1;s:1:"z";}`]
}

fn string_of(content: Str) -> Text { "s:{content.size}:\"{content}\";" }

test "each kind of length is tried, in a string, an enum case and a payload" {
  (content, verdict) = each(
    (`E:3:"A:b";`, "repaired"),
    (`E:2:"A:b";`, "doubtful"),
    (`O:1:"A":9:{`, "repaired"),
    (`C:1:"A":1:{x}`, "repaired"),
    (`C:2:"A":1:{x}`, "doubtful"),
    (`C:1:"A":2:{x}`, "doubtful"),
    (`s:1:"x"`, "doubtful"),
    (`s:9223372036854775807:"x";`, "doubtful"),
    (string_of(string_of(`s:3:"hello";`)), "doubtful"),
  )

  size = content.size
  sample = each(string_of(content), "E:{size}:\"{content}\";", "C:1:\"A\":{size}:\{{content}}")
  expect verdict_beside_stale_string(sample) == verdict
}

test "a key is looked into, and so is a payload whose class name is corrected" {
  expect repair(`a:1:{s:12:"s:3:"hello";";s:1:"ab";}`) is :doubtful(_)
  expect summary(`C:1:"AB":12:{s:3:"hello";}`) == ["doubtful", `C:2:"AB":12:{s:3:"hello";}`]
}

test "so is a string inside a nested one that needs no other correction" {
  expect summary(`s:1:"s:12:"s:3:"hello";";";`) == ["doubtful", `s:20:"s:12:"s:3:"hello";";";`]
  expect summary(`s:1:"s:12:"s:5:"hello";";";`) == ["repaired", `s:20:"s:12:"s:5:"hello";";";`]
}

test "what runs past the content's end isn't an opening, and nor is what's escaped" {
  content = each("hours:12:", `O:9:"A":0:`, `{"v":"s:23:\"https://example.org\";"}`)
  expect verdict_beside_stale_string(string_of(content)) == "repaired"
}

test "a stale length that lands on a later closer by chance still fits" {
  expect verdict_beside_stale_string(string_of(`a:2:{i:0;s:13:"x";i:1;s:1:"y";}`)) == "repaired"
}

test "looking for a length that doesn't fit takes no steps" {
  // The search takes six, one of which tries the first closer inside the string.
  sample = string_of("|" + `s:3:"hello";`.repeat(each(1, 100)))
  text = `a:1:{s:1:"ab";` + sample + "}"
  expect summary(text, 5) == ["out_of_budget"]
  expect summary(text, 6) == ["doubtful", `a:1:{s:2:"ab";` + sample + "}"]
}

test "serialized text that's escaped is only content" {
  content = `{"v":"s:23:\"https://example.org\";"}`
  expect summary("s:41:\"{content}\";") == ["repaired", "s:37:\"{content}\";"]
}

test "damage to more than counts is called repaired, if changing a count explains it" {
  (text, start, end, stated, actual) = each(
    (`a:1:{i:0;s:2:"hi";}o, whole world";}`, 11, 12, 2, 19),  // A longer value's end is left over.
    (`a:1:{s:3:"css";s:500:"a{content:"x";}`, 17, 20, 500, 12),  // It was cut short.
  )
  expect repair(text) is :repaired(reading)
    and reading.corrections
      == [Correction { kind: :string_length, start, end, stated, actual, nesting: 0 }]
}
