import system { FakeLog, FakeStdin, FakeStdout }

// Returns the exit code, the output and the log.
fn run(input: Str) -> (u8, Text, List<Text>) {
  var stdout = FakeStdout.new(), log = FakeLog.new()
  code = with Stdin = FakeStdin.new(input), Stdout = edit stdout, Log = edit log { main() }
  (code, stdout.out.utf8_lossy(), log.lines)
}

test "a repair is written out, and its corrections are logged" {
  expect run(`s:3:"hello";`) == (0, `s:5:"hello";`, ["byte 2: string_length 3 is now 5"])
}

test "nothing is written for a doubtful reading or a tie" {
  expect run(each(`a:2:{i:0;N;}`, `a:1:{i:0;s:1:"a";i:1;s:1:"b";}`)) is (1, "", [_])
}

test "nothing is written for a text that can be read in more than one way" {
  text = `a:2:{i:0;s:118:"a:2:{s:4:"home";s:34:"https://shop.example";`
    + `s:4:"logo";s:40:"https://shop.example/a.png";}";`
    + `i:1;s:33:"a:2:{i:0;s:2:"on";i:1;s:3:"off";}";}`
  expect run(text) == (1, "", ["the text can be read in more than one way"])
}
