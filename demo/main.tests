import system { FakeEnv, FakeLog, FakeStdin, FakeStdout }
import /tests/samples { ambiguous_setting, log_and_opt, stale_row }

// Returns the exit code, the output and the log.
fn run(input: [u8], arguments: [Text] = [], stays_open: Bool = false) -> (u8, Text, List<Text>) {
  var stdout = FakeStdout.new(), log = FakeLog.new()
  code = with Env = FakeEnv { arguments }, Stdin = FakeStdin { input, stays_open } {
    with Stdout = edit stdout, Log = edit log { main() }
  }

  (code, stdout.out.utf8_lossy(), log.lines)
}

test "a repair is written out, and its corrections are logged" {
  expect run(`s:3:"hello";`) == (0, `s:5:"hello";`, ["byte 2: string_length 3 is now 5"])
}

test "each correction is logged with its kind, in the order of the text" {
  (code, output, log) = run(`O:1:"Site":1:{s:1:"x";C:1:"AB":1:{xy}}`)
  expect code == 0 and output == `O:4:"Site":1:{s:1:"x";C:2:"AB":2:{xy}}`
  expect log == [
    "byte 2: class_name_length 1 is now 4",
    "byte 24: class_name_length 1 is now 2",
    "byte 31: payload_length 1 is now 2",
  ]
}

test "nothing is written for a doubtful reading or a tie" {
  expect run(each(`a:2:{i:0;N;}`, `a:1:{i:0;s:1:"a";i:1;s:1:"b";}`)) is (1, "", [_])
}

test "nothing is written for a text that can be read in more than one way" {
  expect run(ambiguous_setting) == (1, "", ["the text can be read in more than one way"])
}

test "a dump with nothing left damaged exits with 0" {
  dump = stale_row(ending: `,(2,'a:0:{}'),(3,'s:0:"";');`)
  expect run(dump, ["--dump"]) == (0, dump.replace("s:1:", "s:2:"), ["2 valid, 1 repaired, 0 left"])
  expect run("", ["--dump"]) == (0, "", ["0 valid, 0 repaired, 0 left"])
}

test "a dump that has been repaired is valid the next time" {
  dump = `INSERT INTO t VALUES (1,'a:1:{s:4:"home";s:8:"new.example";}');`
  repaired = dump.replace("s:8:", "s:11:")
  expect run(dump, ["--dump"]) == (0, repaired, ["0 valid, 1 repaired, 0 left"])
  expect run(repaired, ["--dump"]) == (0, repaired, ["1 valid, 0 repaired, 0 left"])
}

test "a dump with values left damaged is written, with a line for each, and exits with 1" {
  dump = [
    `INSERT IGNORE INTO t (id, v) VALUES`,
    `( 1, 'a:2:{i:0;N;}'),`,
    `( 2, 'a:1:{i:0;s:5:"he'),`,
    `( 3, 's:1:"a);b";');`,
  ].join("\n")
  expect run(dump, ["--dump"])
    == (
      1,
      dump.replace("s:1:", "s:4:"),
      [
        "line 2, byte 41, table t, first field 1: doubtful",
        "line 3, byte 63, table t, first field 2: unrepairable",
        "0 valid, 1 repaired, 2 left",
      ],
    )
}

test "a tie and an ambiguity in a dump are each named" {
  dump = `INSERT INTO t VALUES (1,'a:1:{i:0;s:1:"a";i:1;s:1:"b";}'),`
    + `(2,'a:1:{s:24:"/a";s:49:"a:1:{s:4:"link";s:24:"/b";}";}');`
  (code, output, log) = run(dump, ["--dump"])
  expect code == 1 and output == dump
  expect log == [
    "line 1, byte 24, table t, first field 1: tied",
    "line 1, byte 61, table t, first field 2: ambiguous",
    "0 valid, 0 repaired, 2 left",
  ]
}

test "a first field can't break its line of the log" {
  (_, _, log) = run("INSERT INTO `t` VALUES ('a\nb','a:1:\{');", ["--dump"])
  expect log[0] == "line 2, byte 30, table \"`t`\", first field \"'a\\x0ab'\": unrepairable"
}

test "a dump that's cut short isn't written, and exits with 2" {
  expect run(stale_row(ending: `,(2,'s:1:`), ["--dump"])
    == (2, "", ["the literal that opens at byte 40 is never closed"])
  expect run(stale_row(ending: `,(2;`), ["--dump"])
    == (2, "", ["the row that opens at byte 37 is never closed"])
  expect run(stale_row(ending: ","), ["--dump"])
    == (2, "", ["the row that opens at byte 36 is never closed"])
}

fn run_with(line: Str) -> (u8, Text, List<Text>) {
  run(log_and_opt, line.split(' ').map(argument => copy argument))
}

test "the totals and the exit code go by the tables that aren't skipped" {
  expect run_with(each("--dump --skip log", "--skip log --dump"))
    == (0, log_and_opt.replace("(1,'s:1:", "(1,'s:2:"), ["0 valid, 1 repaired, 0 left"])
}

test "a name that matches no table changes nothing, even if it's empty or has dashes" {
  answer = run_with("--dump --skip {each("cache", "", "--log")}")
  expect answer == run_with("--dump") and answer.0 == 1
}

test "--skip may be given any number of times" {
  expect run_with("--skip log --dump --skip opt --skip log")
    == (0, log_and_opt, ["0 valid, 0 repaired, 0 left"])
}

test "--skip needs a name" {
  line = each(
    "--dump --skip",
    "--skip",
    "--skip --dump",
    "--dump --skip --skip log",
    "--dump --skip log --skip",
  )
  expect run_with(line) == (2, "", ["--skip needs a table's name after it"])
}

test "--skip needs --dump" {
  expect run(`s:3:"hello";`, ["--skip", "log"]) == (2, "", ["--skip needs --dump"])
}

test "without --dump, it's the first --skip whose fault is given" {
  expect run_with("--skip log --skip") == (2, "", ["--skip needs --dump"])
  expect run_with("--skip --skip log") == (2, "", ["--skip needs a table's name after it"])
}

test "a good value in Shift JIS isn't made bad" {
  // These two characters are 表示, and the first ends with the byte of a backslash.
  dump = concat([`SET NAMES sjis; INSERT INTO t VALUES ('s:4:"`, [0x95, 0x5c, 0x8e, 0xa6], `";');`])
  expect run(dump, ["--dump"]) is (2, "", [why]) and why.contains("sjis")
}

test "a dump in a character set that can't be read isn't written, and exits with 2" {
  (line, offset, name) = each(
    ("/*!40101 SET NAMES sjis */;", 9, "sjis"),
    ("set names 'GBK';", 0, "gbk"),
    ("SET NAMES big5; SELECT '", 0, "big5"),
  )
  why = "the dump is refused: SET NAMES at byte {offset} gives {name}, "
    + "where a backslash can be half of a character"
  expect run("{line}\n{stale_row()}", ["--dump"]) == (2, "", [why])
  expect run("{line}\n{stale_row()}", ["--dump", "--skip", "t"]) == (2, "", [why])
}

const usage_line = "usage: demo [--dump [--skip NAME]...] < INPUT > OUTPUT"

test "a mistyped argument is named, and nothing is written" {
  (line, argument) = each(
    ("--dump --skip=t", `"--skip=t"`),
    ("--dump --skp t", "--skp"),
    ("--dump --skip x t", "t"),
    ("--dump replaced.sql", "replaced.sql"),
    ("--dmp", "--dmp"),
  )
  expect run(each(stale_row(), ""), line.split(' ').map(word => copy word))
    == (2, "", ["unknown argument {argument}", usage_line])
}

test "a comma is part of a name to skip" {
  expect run(stale_row(), ["--dump", "--skip", "x,t"])
    == (0, stale_row().replace("s:1:", "s:2:"), ["0 valid, 1 repaired, 0 left"])
}

// Returns the first argument that's left once the flags, and the name after each --skip, are taken.
fn left_over(arguments: [Text]) -> Text? {
  match arguments {
    [] => none
    ["--skip", name, ..] if name != "--skip" => left_over(arguments[2..])
    ["--skip" | "--dump", ..] => left_over(arguments[1..])
    [other, ..] => other
  }
}

test "every argument is either used, or refused without waiting for input" {
  words: List<Text> = ["--dump", "--skip", "t", "--skp", "-"]
  arguments = List.filled_by(each(1..=4), _ => each(words))
  if left_over(arguments) is some(argument) {
    expect run("", arguments, stays_open: true)
      == (2, "", ["unknown argument {argument}", usage_line])
    return
  }

  (code, output, log) = run(stale_row(), arguments)
  if code == 2 {
    expect output == "" and log is [why] and why.starts_with("--skip needs")
  } else {
    expect code == 0 and (output == stale_row()) == arguments.has("t")
  }
}

test "a dump in UTF-16 isn't called clean" {
  dump = each(
    concat([[0xff, 0xfe], stale_row().bytes.flat_map(byte => [byte, 0])]),
    concat([[0xfe, 0xff], stale_row().bytes.flat_map(byte => [0, byte])]),
  )
  expect run(dump, ["--dump"]) == (2, "", ["the dump is refused: byte 0 starts text in UTF-16"])
}

test "a gzipped dump is refused as that, whether or not it leaves a literal open" {
  expect run([0x1f, 0x8b, each(0x27, 0x08)], ["--dump"])
    == (2, "", ["the dump is refused: byte 0 starts a gzip file"])
}
