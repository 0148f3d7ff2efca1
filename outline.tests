fn token_starts(text: Str) -> List<Int> { Outline(text).tokens.map(each => each.start) }

test "tokens are found whatever the counts say, and inside strings too" {
  expect token_starts(`a:1:{s:99:"k";s:0:"i:1;";}`) == [0, 5, 14, 19]
  expect token_starts(`s:1:"x}N;";`) == [0, 7]
}

test "a token may follow a closer that begins with an opening's quote" {
  expect token_starts(`s:1:";N;`) == [0, 6]
}

test "text that only resembles a token isn't one" {
  expect token_starts(`s:1:".x{b:1;r:5;} a;N;b";`) == [0]
}

test "tokens and endings are looked up by place" {
  outline = Outline(`a:1:{s:1:"k";s:1:"v";}`)
  expect outline.token_at(13)?.end == 18 and outline.token_at(14) is none
  expect outline.tokens_between(5, 13) == 1 and outline.tokens_between(5, 14) == 2
  expect outline.next_ending(:string_length, 11) == 11
  expect outline.next_ending(:string_length, 12) == 19
  expect outline.next_ending(:string_length, 20) is none
  expect outline.next_ending(:payload_length, 0) == 21
}

test "a string that ends like an object's opening doesn't mask the next token" {
  expect token_starts(`s:4:"O:5:";s:4:":0:{";`) == [0, 11]
}
