// Checks a repair from its result, and knows nothing of the search. A string may hold what looks
// like an opening, as in `s:9:"s:1:"cut";`, and only reading the whole text tells that from a
// count.

import ./correction { Correction }
import ./token { Count, Token, closer, token_at }

// Says whether `repaired` is one value, in which each correction has landed on a count of its kind
// and nesting. Any string that has a correction inside it has to be exactly one valid value too.
pub fn are_read_as_counts(repaired: [u8], corrections: [Correction]) -> Bool {
  var audit = Audit { text: repaired, unseen: corrections }
  while audit.read_token() and audit.close_finished() {
    if audit.unfinished.is_empty() {
      return audit.unseen.is_empty() and audit.at == repaired.trim_end().size
    }
  }

  false
}

// A list, or a string that's being read as serialized text and has to end at `end`. A key counts as
// a value.
data Unfinished { count: Count, values_left: Int, end: Size? }

// `growth` is the bytes that the corrections seen so far have added. There's no recursion, since
// strings may nest to any depth.
type Audit {
  text: [u8],
  unseen: [Correction],
  at: Size = 0,
  growth: Int = 0,
  nesting: Size = 0,
  unfinished: List<Unfinished> = [],
}

// Returns false if no token fits here.
fn Audit.read_token(edit self) -> Bool {
  token = token_at(@text, @at) else return false
  @at = token.end
  if edit @unfinished.last() is some(outer) {
    if outer.values_left % 2 == 0 and not token.can_be_key() { return false }
    outer.values_left -= 1
  }

  if token.shape is :object(class, _) | :custom(class, _) {
    if class.length.stated != class.end - class.start { return false }
    @see(class.length)
  }

  count = token.count() else return true
  @see(count)
  if count.stated > @text.size { return false }
  if token.shape is :list(_) | :object(_, _) {
    @unfinished.push(Unfinished { count, values_left: 2 * count.stated, end: none })
    return true
  }

  end = count.stated_end(@text, @at) else return false
  if @unseen.first() is some(next) and next.start + @growth < end {
    @unfinished.push(Unfinished { count, values_left: 1, end })
    @nesting += 1
  } else {
    @at = end + closer(count.kind).size
  }

  true
}

// Ticks off the next correction, if it's of this count.
fn Audit.see(edit self, count: Count) {
  next = @unseen.first() else return
  if (next.start + @growth, next.kind, next.actual, next.nesting)
      == (count.start, count.kind, count.stated, @nesting) {
    @growth += (count.end - count.start) - (next.end - next.start)
    @unseen = @unseen[1..]
  }
}

// Returns false if something that has all its values isn't closed here.
fn Audit.close_finished(edit self) -> Bool {
  while @unfinished.last() is some(inner) and inner.values_left == 0 {
    if not @text[@at..].starts_with(closer(inner.count.kind)) { return false }
    if inner.end is some(end) {
      if end != @at { return false }
      @nesting -= 1
    }

    @at += closer(inner.count.kind).size
    _ = @unfinished.pop()
  }

  true
}
