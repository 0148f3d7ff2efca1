// An index of the places in a text where a value could start or a string could end. It's made in
// one pass, so that no step of the search has to scan the text.

import ./token { CountKind, Token, closer, token_at }

// Each list is in the order of the text.
pub type Outline { tokens: List<Token>, quotes: List<Int>, braces: List<Int> }
  claim every token in @tokens { token.start < token.end }
  claim every j in 0..@tokens.size {
    every i in 0..j { @tokens[i].start < @tokens[j].start }
  }

pub spec fn Outline.is_of(self, text: [u8]) -> Bool {
  every token in @tokens { token.end <= text.size and token.shape.is_well_formed(text) }
}

pub spec fn Outline.tokens_from(self, at: Int) -> Int { @tokens.count(each => each.start >= at) }

// In any reading, a token is first in the text, or follows another token or a closer. So text such
// as the `b:1;` in `.x{b:1;}` isn't taken for one.
pub fn Outline.new(text: [u8]) -> Outline {
  claim result.is_of(text)

  var tokens = List<Token>(), at = 0
  while at < text.size {
    invariant every token in tokens { token.start < token.end <= min(at, text.size) }

    if token_at(text, at) is some(found) {
      tokens.push(found)
      at = found.end
    } else {
      at += 1
      while at < text.size and not follows_closer(text, at) { at += 1 }
    }
  }

  Outline {
    tokens,
    quotes: text.find_all_bytes(closer(:string_length)),
    braces: text.find_all_bytes(closer(:payload_length)),
  }
}

fn follows_closer(text: [u8], at: Size) -> Bool {
  text[..at].ends_with(closer(:string_length)) or text[..at].ends_with(closer(:list_size))
}

fn Outline.tokens_before(self, at: Size) -> Size {
  claim result == @tokens.size - @tokens_from(at)

  @tokens.partition_point(each => each.start < at)
}

// Returns the token that begins at `at`, if one does.
pub fn Outline.token_at(self, at: Size) -> Token? {
  claim if result is some(token) { at == token.start < token.end }
  claim if result is not none {
    every later: Size { later <= at or @tokens_from(later) < @tokens_from(at) }
  }

  next = try @tokens.get(@tokens_before(at))
  if next.start == at { next } else { none }
}

// Counts the tokens that begin in start..end.
pub fn Outline.tokens_between(self, start: Size, end: Size) -> Int {
  @tokens_before(end) - @tokens_before(start)
}

// Returns the first place at or after `from` where a string, or else a payload, could end.
pub fn Outline.next_ending(self, kind: CountKind, from: Size) -> Size? {
  endings = if kind == :payload_length { @braces[..] } else { @quotes[..] }
  try endings.get(endings.partition_point(at => at < from))
}
