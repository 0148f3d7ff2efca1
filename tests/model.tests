// A slow, plain model of a repair. It lists every reading of a text, and then applies the rules in
// NOTES.md. It shares no code with the package, and knows only N, i, s, a, O and C.

// A reading of the text from some place up to `end`.
pub data Candidate { end: Int, text: Text, doubts: Int, corrections: Int }

fn all_readings(text: Str) -> List<Candidate> {
  values(text, 0).filter(each => each.end == text.size)
}

pub fn readings_without_doubts(text: Str) -> List<Candidate> {
  all_readings(text).filter(each => each.doubts == 0)
}

// Returns the readings that should win. If there's more than one, they tie.
pub fn best_readings(text: Str) -> List<Candidate> {
  all = all_readings(text)
  least = all.map(each => (each.doubts, each.corrections)).min() else return []
  all.filter(each => (each.doubts, each.corrections) == least)
}

// `prefix` is all that comes before the count, with any class name's length put right.
data Opening { letter: u8, end: Int, prefix: Text, count: Int, corrections: Int }

// Reads digits and then `suffix`. Returns the number, and the place after the suffix.
fn number(text: Str, at: Int, suffix: Str) -> (Int, Int)? {
  var end = at
  while end < text.size and text[end].is_digit() { end += 1 }
  if text[end..].starts_with(suffix) {
    (try text[at..end].to_int(), end + suffix.size)
  } else {
    none
  }
}

fn opening(text: Str, at: Int) -> Opening? {
  letter = try text.get(at)
  if text[at..].starts_with("N;") {
    return Opening { letter, end: at + 2, prefix: "", count: 0, corrections: 0 }
  }

  if text.get(at + 1) != ':' { return none }
  var prefix: Text = text[at..at + 2], count_at = at + 2, corrections = 0
  if letter is 'O' | 'C' {
    (stated, name_at) = try number(text, at + 2, `:"`)
    name = text[name_at..].cut('"').0
    count_at = name_at + name.size + 2
    if name == "" or name.has(';') or name.has('}') or text.get(count_at - 1) != ':' { return none }
    prefix += "{name.size}:\"{name}\":"
    corrections = Int(stated != name.size)
  }

  suffix = match letter {
    'i' => ";"
    's' => `:"`
    'a' | 'O' | 'C' => ":\{"
    else => return none
  }

  (count, end) = try number(text, count_at, suffix)
  Opening { letter, end, prefix, count, corrections }
}

fn hidden_values(text: Str, start: Int, end: Int) -> Int {
  var after_openings: List<Int> = [start], hidden = 0
  for at in start..end {
    could_start = after_openings.has(at) or text[..at].ends_with(`";`) or text[..at].ends_with("}")
    if could_start and opening(text, at) is some(found) {
      after_openings.push(found.end)
      hidden += 1
    }
  }

  hidden
}

fn values(text: Str, at: Int) -> List<Candidate> {
  head = opening(text, at) else return []
  match head.letter {
    's' => strings(text, head, `"`, `";`)
    'C' => strings(text, head, "\{", "}")
    'a' | 'O' => lists(text, head)
    else => [Candidate { end: head.end, text: text[at..head.end], doubts: 0, corrections: 0 }]
  }
}

fn wrapped(head: Opening, count: Int, opener: Str, inside: Candidate, closer: Str) -> Candidate {
  Candidate {
    end: inside.end + closer.size,
    text: "{head.prefix}{count}:{opener}{inside.text}{closer}",
    doubts: inside.doubts,
    corrections: inside.corrections + head.corrections + Int(count != head.count),
  }
}

fn strings(text: Str, head: Opening, opener: Str, closer: Str) -> List<Candidate> {
  stated_end = head.end + head.count
  var contents = values(text, head.end).filter(nested => nested.end != stated_end)
  for end in head.end..text.size {
    if not text[end..].starts_with(closer) { continue }
    doubts = if end == stated_end { 0 } else { hidden_values(text, head.end, end) }
    contents.push(Candidate { end, text: text[head.end..end], doubts, corrections: 0 })
  }

  contents.retain(content => text[content.end..].starts_with(closer))
  contents.map(content => wrapped(head, content.text.size, opener, content, closer))
}

fn followed_by_values(text: Str, before: Candidate) -> List<Candidate> {
  values(text, before.end).map(next => Candidate {
    end: next.end,
    text: before.text + next.text,
    doubts: before.doubts + next.doubts,
    corrections: before.corrections + next.corrections,
  })
}

fn lists(text: Str, head: Opening) -> List<Candidate> {
  var found = List<Candidate>(), size = 0
  var bodies: List<Candidate> = [Candidate { end: head.end, text: "", doubts: 0, corrections: 0 }]
  while not bodies.is_empty() {
    doubts = if size < head.count { 1 } else { 2 * (size - head.count) }
    for body in bodies {
      if text.get(body.end) != '}' { continue }
      found.push(wrapped(head, size, "\{", Candidate { ..body, doubts: body.doubts + doubts }, "}"))
    }

    bodies = bodies
      .filter(body => text.get(body.end) is some('i' | 's'))
      .flat_map(body => followed_by_values(text, body))
      .flat_map(with_key => followed_by_values(text, with_key))

    size += 1
  }

  found
}
