import ./correction { corrected }

fn best_text(text: Str) -> Text? {
  findings = search(text, 10_000)
  corrected(text, try findings.best).utf8_lossy()
}

test "a string that grew or shrank gets its length" {
  expect best_text(`s:3:"hello";`) == `s:5:"hello";`
  expect best_text(`s:30:"";`) == `s:0:"";`
  expect best_text(`a:2:{s:4:"café";s:12:"x";i:0;N;}`) == `a:2:{s:5:"café";s:1:"x";i:0;N;}`
}

test "class names, payloads and enum cases get their lengths" {
  expect best_text(`O:1:"Site":1:{s:1:"x";E:1:"Site:On";}`)
    == `O:4:"Site":1:{s:1:"x";E:7:"Site:On";}`
  expect best_text(`a:1:{i:0;C:1:"Site":1:{{"a":1}}}`) == `a:1:{i:0;C:4:"Site":7:{{"a":1}}}`
}

test "an ending is passed over if the list couldn't finish after it" {
  expect best_text(`a:1:{i:0;s:1:"a{content:"";}";}`) == `a:1:{i:0;s:14:"a{content:"";}";}`
  expect best_text(`a:1:{i:0;s:2:"x";i:1;s:1:"y";}`) == `a:1:{i:0;s:13:"x";i:1;s:1:"y";}`
}

test "a count that fits by chance is corrected" {
  expect best_text(`a:2:{i:0;s:13:"x";i:1;s:1:"y";}`) == `a:2:{i:0;s:1:"x";i:1;s:1:"y";}`
  expect best_text(`s:1:"x";y";`) == `s:4:"x";y";`
}

test "stale strings aren't swallowed to save corrections" {
  // With two corrections, "k" could run on to "c", and "y" to the end of "z".
  damaged = `a:2:{s:1:"k";a:3:{s:1:"a";s:9:"w";s:1:"c";s:9:"x";s:1:"d";s:9:"y";}s:1:"e";s:9:"z";}`
  expect best_text(damaged) == damaged.replace("s:9:", "s:1:")
}

test "a tie gives a second reading" {
  text = `a:2:{i:0;s:1:"a";i:1;s:1:"b";i:2;s:1:"c";}`
  findings = search(text, 10_000)
  expect findings.best is some(best) and findings.rival is some(rival) and best != rival
  expect search(`s:3:"hello";`, 10_000).rival is none
}

test "the search says whether it had enough steps" {
  expect not search(`s:3:"hello";`, 1).is_complete
  expect search(`s:3:"hello";`, 2).is_complete
  expect search(`s:3:"hello`, 2) is Findings { best: none, is_complete: true, .. }
}
