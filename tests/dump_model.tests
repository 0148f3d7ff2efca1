// A slow, plain version of `repair_dump`. It shares no code with it, apart from `repair`, and takes
// the dump apart in whole lists where the package reads it in one pass.

import recount {
  CharacterSet, Correction, DumpEntry, DumpRepair, Enclosure, Refused, Unclosed, Verdict, repair,
}

pub type Sort = word | name | literal | symbol

// `text` is a literal's content, and anything else as it's written. Each byte of a literal's
// content has the place in `sources` where it starts in the dump, and the closing quote's place
// follows.
pub data Piece {
  sort: Sort,
  start: Size,
  end: Size,
  text: List<u8>,
  sources: List<Int> = [],
  is_in_comment: Bool = false,
}

fn Piece.says(self, text: Str) -> Bool { @sort != :literal and @text.upper_ascii() == text.bytes }

fn quoted_piece(dump: [u8], start: Size) -> Piece {
  quote = dump[start]
  (sort, what) = if quote == '`' {
    (Sort.name, Enclosure.name)
  } else {
    (Sort.literal, Enclosure.literal)
  }

  var piece = Piece { sort, start, end: start + 1, text: [] }
  loop {
    byte = dump.get(piece.end) else fail Unclosed { what, offset: start }
    next = dump.get(piece.end + 1)
    piece.sources.push(piece.end)
    piece.end += 1
    if byte == quote and next != quote { break }
    if byte == '\\' and sort == :literal and next is some(letter) {
      if letter is '%' | '_' {
        piece.text.push(byte)
        piece.sources.push(piece.end)
      }

      controls: [u8; 6] = [0, 8, 10, 13, 9, 26]
      piece.text.push("0bnrtZ".find(letter).map(at => controls[at]) else letter)
      piece.end += 1
    } else {
      piece.text.push(byte)
      if byte == quote { piece.end += 1 }
    }
  }

  if sort == :name { piece.text = copy dump[start..piece.end] }
  piece
}

fn is_wordy(byte: u8) -> Bool {
  byte.is_letter() or byte.is_digit() or byte > 127 or "_$".has(byte)
}

// Returns where the whitespace, plain comment or piece at `start` ends, and any piece.
fn step_from(dump: [u8], start: Size) -> (Size, Piece?) {
  var at = start + 1
  if dump[start] == '#' or dump[start..].starts_with("--") {
    while at < dump.size and dump[at] != '\n' { at += 1 }
    (at, none)
  } else if dump[start..].starts_with("/*") {
    while not dump[start + 2..max(at, start + 2)].ends_with("*/") {
      if at == dump.size { fail Unclosed { what: :comment, offset: start } }
      at += 1
    }

    (at, none)
  } else if dump[start] is '\'' | '"' | '`' {
    piece = quoted_piece(dump, start)
    (piece.end, piece)
  } else if is_wordy(dump[start]) {
    while at < dump.size and is_wordy(dump[at]) { at += 1 }
    (at, Piece { sort: :word, start, end: at, text: dump[start..at] })
  } else if dump[start].is_space() or dump[start] == 11 {
    (at, none)
  } else {
    (at, Piece { sort: :symbol, start, end: at, text: dump[start..at] })
  }
}

// Adds the pieces of the executable comment at `start`, and returns where it ends.
fn add_executable(dump: [u8], start: Size, edit pieces: List<Piece>) -> Size {
  var at = start + dump[start..].find_or_end('!') + 1
  while at < dump.size and dump[at].is_digit() { at += 1 }
  while not dump[at..].starts_with("*/") {
    if at == dump.size { fail Unclosed { what: :comment, offset: start } }
    (end, found) = step_from(dump, at)
    if found is some(piece) { pieces.push(Piece { ..piece, is_in_comment: true }) }
    at = end
  }

  at + 2
}

fn add_pieces(dump: [u8], edit pieces: List<Piece>) {
  var at = if dump.starts_with("\u{feff}") { 3 } else { 0 }
  while at < dump.size {
    if dump[at..].starts_with("/*!") or dump[at..].starts_with("/*M!") {
      at = add_executable(dump, at, edit pieces)
    } else {
      (end, found) = step_from(dump, at)
      if found is some(piece) { pieces.push(piece) }
      at = end
    }
  }
}

pub fn pieces_of(dump: [u8]) -> List<Piece> {
  var pieces = List<Piece>()
  add_pieces(dump, edit pieces)
  pieces.filter(each => not each.is_in_comment)
}

pub fn model_refusal(dump: [u8]) -> Refused? {
  match dump.be16(0) {
    some(0x1f8b) => return Refused { what: :gzip, offset: 0 }
    some(0xfffe | 0xfeff) => return Refused { what: :utf16, offset: 0 }
    else => {}
  }

  var pieces = List<Piece>()
  add_pieces(dump, edit pieces) catch Unclosed(_) {}  // The pieces before it still count.
  for at in 2..pieces.size {
    if not (pieces[at - 2].says("SET") and pieces[at - 1].says("NAMES")) { continue }
    if CharacterSet.from_name(name_of(pieces[at]).lower_ascii().utf8_lossy()) is some(set) {
      return Refused { what: :character_set(set), offset: pieces[at - 2].start }
    }
  }

  none
}

fn depth_after(pieces: [Piece]) -> Int {
  pieces.count(each => each.says("(")) - pieces.count(each => each.says(")"))
}

fn says_at(pieces: [Piece], at: Int, text: Str) -> Bool {
  pieces.get(at) is some(piece) and piece.says(text)
}

// Returns the position after the parenthesis that closes the one at `start`.
fn list_end(pieces: [Piece], start: Size) -> Size? {
  for end in start + 1..=pieces.size {
    if depth_after(pieces[start..end]) == 0 { return end }
  }

  none
}

fn fields_of(inside: [Piece]) -> List<List<Piece>> {
  var fields: List<List<Piece>> = [[]]
  for at, piece in inside {
    if piece.says(",") and depth_after(inside[..at]) == 0 {
      fields.push([])
    } else {
      fields[fields.size - 1].push(piece)
    }
  }

  fields
}

data Row { table: List<Piece>, fields: List<List<Piece>> }

fn rows_of(statement: [Piece]) -> List<Row> {
  if not says_at(statement, 0, "INSERT") and not says_at(statement, 0, "REPLACE") { return [] }
  into = statement.find_where(each => each.says("INTO")) else return []
  if statement[..into].any(each => each.sort != :word) { return [] }
  var at = into + 2
  while says_at(statement, at, ".") { at += 2 }
  table = statement.slice(into + 1, at) else return []
  if any part in 0..table.size { part % 2 == 0 and table[part].sort == :symbol } { return [] }
  while says_at(statement, at, "PARTITION") or says_at(statement, at, "(") {
    at = list_end(statement, at) else return []
  }

  var rows = List<Row>()
  while says_at(statement, at, if rows.is_empty() { "VALUES" } else { "," }) {
    if at == statement.size - 1 { fail Unclosed { what: :row, offset: statement[at].start } }
    if not says_at(statement, at + 1, "(") { break }
    end = list_end(statement, at + 1)
      else fail Unclosed { what: :row, offset: statement[at + 1].start }
    rows.push(Row { table, fields: fields_of(statement[at + 2..end - 1]) })
    at = end
  }

  rows
}

// Returns what follows a count and its colon, if the text begins with those.
fn after_count(text: [u8]) -> [u8]? {
  (digits, rest) = text.cut(':')
  _ = try digits.parse_digits(10)
  rest
}

fn begins_with_count(content: [u8]) -> Bool {
  if content.get(1) != ':' { return false }
  rest = after_count(content[2..]) else return false
  match content[0] {
    's' | 'E' => rest.starts_with(`"`)
    'a' => rest.starts_with(`{`)
    'O' | 'C' => {
      (class, after_class) = (rest.strip_prefix(`"`) else return false).cut_bytes(`":`)
      not class.is_empty()
        and class.all(byte => byte is not '"' | ';' | '}')
        and after_count(after_class else return false) is some(body)
        and body.starts_with(`{`)
    }
    else => false
  }
}

fn as_written(dump: [u8], pieces: [Piece]) -> [u8] {
  from dump

  dump[(pieces.first()?.start else 0)..(pieces.last()?.end else 0)]
}

// Returns none for a valid value.
fn verdict_on(dump: [u8], value: Piece, budget: Size, edit made: List<Correction>) -> Verdict? {
  outcome = repair(value.text, budget) catch problem {
    return if problem == :too_deep { :too_deep } else { :unrepairable }
  }

  match outcome {
    :valid(_) => none
    :repaired(reading) => {
      placed = reading.corrections.map(each => {
        Correction { ..each, start: value.sources[each.start], end: value.sources[each.end] }
      })

      if placed.any(each => dump[each.start..each.end].has('\\')) { return :doubtful(reading) }
      made.append(placed)
      :repaired
    }
    :ambiguous(first, other) => :ambiguous(first, other)
    :doubtful(reading) => :doubtful(reading)
    :tied(one, other) => :tied(one, other)
    :out_of_budget(best) => :out_of_budget(best)
  }
}

fn name_of(part: Piece) -> List<u8> {
  if part.sort != :name { return part.text }
  var name = List<u8>(), backticks = 0
  for byte in part.text[1..part.text.size - 1] {
    if byte == '`' { backticks += 1 }
    if byte != '`' or backticks % 2 == 0 { name.push(byte) }
  }

  name
}

pub fn model_repair(dump: [u8], budget: Size, skip: [[u8]]) -> DumpRepair {
  var answer = DumpRepair { dump, corrections: [], valid: 0, entries: [] }
  pieces = pieces_of(dump)
  for statement in pieces.split_where(each => each.says(";")) {
    for row in rows_of(statement) {
      if skip.any(name => name == name_of(row.table[row.table.size - 1])) { continue }
      for field in row.fields {
        if field.map(each => each.sort) is not [:literal] | [:word, :literal] { continue }
        value = field[field.size - 1]
        if not begins_with_count(value.text) { continue }
        if verdict_on(dump, value, budget, edit answer.corrections) is some(verdict) {
          answer.entries.push(DumpEntry {
            offset: value.start,
            line: dump[..value.start].split('\n').count(),
            table: as_written(dump, row.table),
            first_field: as_written(dump, row.fields[0]),
            verdict,
          })
        } else {
          answer.valid += 1
        }
      }
    }
  }

  for each in reverse answer.corrections {
    answer.dump = concat([answer.dump[..each.start], "{each.actual}", answer.dump[each.end..]])
  }

  answer
}
