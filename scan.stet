// Gives the lexemes that a dump's statements are made of, or else refuses the dump. Those in an
// executable comment are left out, since it holds no rows and ends no statement. The refusals are
// made on the way, because a pass of their own would split the whole dump twice.

import ./lexeme { Lexeme, Unclosed, first_lexeme, lexeme_after }
import ./refusal { Refused, check_set_names, check_start }

pub fn first_or_refuse(dump: [u8]) -> Lexeme fails Refused | Unclosed {
  check_start(dump)
  pass_comments_or_refuse(dump, first_lexeme(dump))
}

pub inline fn next_or_refuse(dump: [u8], last: Lexeme) -> Lexeme fails Refused | Unclosed {
  pass_comments_or_refuse(dump, lexeme_after(dump, last))
}

// Returns the first lexeme, from this one on, that isn't in an executable comment.
inline fn pass_comments_or_refuse(dump: [u8], from: Lexeme) -> Lexeme {
  proved require from.is_in(dump)

  check_set_names(dump, from)
  if from.executable_comment_start is none { from } else { finish_comments_or_refuse(dump, from) }
}

// A `SET NAMES` counts in an executable comment too. This loop has a function of its own, since a
// dump of numbers is read more slowly if it's inline.
fn finish_comments_or_refuse(dump: [u8], inside: Lexeme) -> Lexeme {
  proved require inside.is_in(dump) and inside.executable_comment_start is not none
  claim if succeeds { inside.start <= result.start and result.is_in(dump) }

  var next = inside
  loop {
    decreases dump.size - next.start

    next = lexeme_after(dump, next)
    check_set_names(dump, next)
    if next.executable_comment_start is none { return next }
  }
}
