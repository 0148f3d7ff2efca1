// A slow, plain model of a repair. It lists every reading of a text, and then applies the rules in
// NOTES.md. It shares no code with the package.

// A count that a reading changes. Its digits are text[start..end], and `kind` is a CountKind's
// name.
pub data Change { start: Int, end: Int, kind: Text, stated: Int, actual: Int, nesting: Int }

// A reading of the text from some place up to `end`. Its changes are in the order of the text.
// `leaves_unread` says that a stale string has an opening with a length somewhere in its content.
// `keeps_misfit` says that a string that's left alone has one whose length doesn't fit.
pub data Candidate {
  end: Int,
  text: Text,
  doubts: Int,
  changes: List<Change>,
  leaves_unread: Bool = false,
  keeps_misfit: Bool = false,
}

pub fn all_readings(text: Str) -> List<Candidate> {
  values(text, 0)
    .filter(each => text[each.end..].bytes.all(byte => " \t\n\r\u{c}".has(byte)))
    .map(each => Candidate { ..each, text: each.text + text[each.end..] })
}

// Returns the readings that should win. If there's more than one, they tie.
pub fn best_of(all: [Candidate]) -> List<Candidate> {
  least = all.map(each => (each.doubts, each.changes.size)).min() else return []
  all.filter(each => (each.doubts, each.changes.size) == least)
}

data Number { start: Int, end: Int, value: Int }

// An object's or a payload's opening has a `class`, which is its name's stated and actual lengths.
data Opening { letter: u8, start: Int, end: Int, class: (Number, Int)?, count: Number? }

// Reads digits, if `suffix` follows them.
fn number(text: Str, start: Int, suffix: Str) -> Number? {
  var end = start
  while end < text.size and text[end].is_digit() { end += 1 }
  if not text[end..].starts_with(suffix) { return none }
  Number { start, end, value: try text[start..end].to_int() }
}

// `body` is what lies between the colon and the semicolon.
fn is_scalar(letter: u8, body: Str) -> Bool {
  match letter {
    'b' => body == "0" or body == "1"
    'i' => body.to_int() is not none
    'r' | 'R' => body.to_int() is not none and body[0].is_digit()
    else => {
      body.to_float() is not none
        or ["INF", "+INF", "-INF", "NAN", "+NAN", "-NAN"].any(word => word == body)
    }
  }
}

fn opening(text: Str, start: Int) -> Opening? {
  letter = try text.get(start)
  if text[start..].starts_with("N;") {
    return Opening { letter, start, end: start + 2, class: none, count: none }
  }

  if text.get(start + 1) != ':' { return none }
  if letter is 'b' | 'i' | 'd' | 'r' | 'R' {
    (body, rest) = text[start + 2..].cut(';')
    if rest is none or not is_scalar(letter, body) { return none }
    return Opening { letter, start, end: start + body.size + 3, class: none, count: none }
  }

  var class: (Number, Int)? = none, count_at = start + 2
  if letter is 'O' | 'C' {
    length = try number(text, start + 2, `:"`)
    name = text[length.end + 2..].cut('"').0
    count_at = length.end + name.size + 4
    if name == "" or name.has(';') or name.has('}') or text.get(count_at - 1) != ':' { return none }
    class = (length, name.size)
  }

  suffix = match letter {
    's' | 'E' => `:"`
    'a' | 'O' | 'C' => ":\{"
    else => return none
  }

  count = try number(text, count_at, suffix)
  Opening { letter, start, end: count.end + 2, class, count }
}

fn hidden_values(text: Str, start: Int, end: Int) -> Int {
  var after_openings: List<Int> = [start], hidden = 0
  for at in start..end {
    could_start = after_openings.has(at) or text[..at].ends_with(`";`) or text[..at].ends_with("}")
    if could_start and opening(text, at) is some(found) {
      after_openings.push(found.end)
      hidden += 1
    }
  }

  hidden
}

fn has_length(content: Str) -> Bool {
  any at in 0..content.size { "sEOC".has(content[at]) and opening(content, at) is not none }
}

fn has_misfit(content: Str) -> Bool {
  for at in 0..content.size {
    if not "sEOC".has(content[at]) { continue }
    head = opening(content, at) else continue
    if head.class is some((length, name_size)) and length.value != name_size { return true }
    if head.letter == 'O' { continue }
    closer = if head.letter == 'C' { "}" } else { `";` }
    lengths = content[head.end..].find_all_bytes(closer)
    if not lengths.any(length => length == head.count?.value) { return true }
  }

  false
}

fn values(text: Str, at: Int) -> List<Candidate> {
  head = opening(text, at) else return []
  count = head.count else return [kept(text, at, head.end)]
  match head.letter {
    's' | 'E' => strings(text, head, count, `";`)
    'C' => strings(text, head, count, "}")
    else => lists(text, head, count)
  }
}

fn kept(text: Str, start: Int, end: Int) -> Candidate {
  Candidate { end, text: text[start..end], doubts: 0, changes: [] }
}

fn joined(first: Candidate, second: Candidate) -> Candidate {
  Candidate {
    end: second.end,
    text: first.text + second.text,
    doubts: first.doubts + second.doubts,
    changes: first.changes + second.changes,
    leaves_unread: first.leaves_unread or second.leaves_unread,
    keeps_misfit: first.keeps_misfit or second.keeps_misfit,
  }
}

// Continues a reading to the end of a count. One that's right keeps its leading zeros.
fn with_count(text: Str, before: Candidate, count: Number, kind: Str, actual: Int) -> Candidate {
  Number { start, end, value } = count
  if value == actual { return joined(before, kept(text, before.end, end)) }
  joined(before, Candidate {
    end,
    text: "{text[before.end..start]}{actual}",
    doubts: 0,
    changes: [Change { start, end, kind, stated: value, actual, nesting: 0 }],
  })
}

table kind_after(letter: u8) -> Str {
  'a'  => "list_size"
  'O'  => "field_count"
  'C'  => "payload_length"
  else => "string_length"
}

fn wrapped(text: Str, head: Opening, actual: Int, inside: Candidate, closer: Str) -> Candidate {
  count = head.count else panic("a scalar has nothing inside it")
  var whole = kept(text, head.start, head.start)
  if head.class is some((length, name_size)) {
    whole = with_count(text, whole, length, "class_name_length", name_size)
  }

  whole = with_count(text, whole, count, kind_after(head.letter), actual)
  whole = joined(joined(whole, kept(text, count.end, head.end)), inside)
  joined(whole, kept(text, inside.end, inside.end + closer.size))
}

fn nested(inner: Candidate) -> Candidate {
  Candidate {
    ..inner,
    changes: inner.changes.map(each => Change { ..each, nesting: each.nesting + 1 }),
  }
}

fn strings(text: Str, head: Opening, length: Number, closer: Str) -> List<Candidate> {
  stated_end = head.end + length.value
  var contents = values(text, head.end).filter(inner => inner.end != stated_end).map(nested)
  for end in head.end..text.size {
    if not text[end..].starts_with(closer) { continue }
    doubts = if end == stated_end { 0 } else { hidden_values(text, head.end, end) }
    leaves_unread = end != stated_end and has_length(text[head.end..end])
    keeps_misfit = end == stated_end and has_misfit(text[head.end..end])
    contents.push(Candidate { ..kept(text, head.end, end), doubts, leaves_unread, keeps_misfit })
  }

  contents.retain(content => text[content.end..].starts_with(closer))
  contents.map(content => wrapped(text, head, content.text.size, content, closer))
}

fn followed_by_values(text: Str, before: Candidate) -> List<Candidate> {
  values(text, before.end).map(next => joined(before, next))
}

fn lists(text: Str, head: Opening, stated: Number) -> List<Candidate> {
  var found = List<Candidate>(), size = 0
  var bodies: List<Candidate> = [kept(text, head.end, head.end)]
  while not bodies.is_empty() {
    doubts = if size < stated.value { 1 } else { 2 * (size - stated.value) }
    for body in bodies {
      if text.get(body.end) != '}' { continue }
      found.push(wrapped(text, head, size, Candidate { ..body, doubts: body.doubts + doubts }, "}"))
    }

    bodies = bodies
      .filter(body => text.get(body.end) is some('i' | 's'))
      .flat_map(body => followed_by_values(text, body))
      .flat_map(with_key => followed_by_values(text, with_key))

    size += 1
  }

  found
}
