// Spots a length that looks stale, but that a reading doesn't correct. Either it's left unread in a
// string that's corrected, or it's a misfit in one that's left alone. Each makes a text :doubtful
// that would be :repaired.
//
// Neither is one of the search's doubts. If it were, a reading that swallows entries by chance
// could be left as the only one without any, and win unwarned.

import ./correction { Correction }
import ./token { Token, token_at }

// Says whether a string or payload whose length is corrected has another length inside it, after
// other content, as in `url|s:5:"hello";`. That one is never read, and may be stale too.
// It's for a reading without doubts, in which content that starts with a token has all been read.
pub fn leave_a_length_unread(text: [u8], corrections: [Correction]) -> Bool {
  corrections.any(each => {
    start = each.end + 2  // The count is followed by `:"` or `:{`.
    each.kind is :string_length | :payload_length
      and token_at(text, start) is none
      and has_a_token(text[start..start + each.actual], token => token.states_a_length())
  })
}

// Says whether the content of a string or payload has a misfit: an opening, anywhere in it, that
// states a length which doesn't fit there. The search asks this of each one that its best reading
// leaves alone, since the corrections don't show where those are.
pub fn has_a_misfit(content: [u8]) -> Bool {
  has_a_token(content, token => not fits(token, content))
}

// Looks at every byte, and not just where a value could start.
fn has_a_token(content: [u8], is_wanted: fn(Token) -> Bool) -> Bool {
  any at in 0..content.size { token_at(content, at) is some(token) and is_wanted(token) }
}

// Says whether each length that the token states is right for this text. A list's size isn't one.
fn fits(token: Token, text: [u8]) -> Bool {
  if token.shape is :object(class, _) | :custom(class, _) {
    if class.length.stated != class.end - class.start { return false }
  }

  if token.shape is :string(length) | :enum_case(length) | :custom(_, length) {
    return length.stated_end(text, token.end) is not none
  }

  true
}
