// Finds the values in the rows of a MySQL dump.

import ./lexeme { Kind, Lexeme, Unclosed, unquoted }
import ./literal { content_of, is_quoted }
import ./refusal { Refused }
import ./scan { first_or_refuse, next_or_refuse }
import ./token { token_at }

pub data Span { start: Size, end: Size }

// Where a table is written in the dump. Its last part, such as the `t` of `db.t`, runs to its end.
pub data Table { span: Span, last_part_start: Size }

// Where a value's literal, its table and the first field of its row are written in the dump.
pub data Place { literal: Span, table: Table, first_field: Span }

spec fn Span.is_in(self, dump: [u8]) -> Bool { @start <= @end <= dump.size }

pub fn Span.text_in(self, dump: [u8]) -> [u8] {
  require @start <= @end <= dump.size

  dump[@start..@end]
}

pub spec fn Table.is_in(self, dump: [u8]) -> Bool {
  @span.start <= @last_part_start <= @span.end <= dump.size
}

pub fn Table.name_in(self, dump: [u8]) -> List<u8> {
  require @last_part_start <= @span.end <= dump.size

  unquoted(dump[@last_part_start..@span.end])
}

pub spec fn are_in_order_in(dump: [u8], places: [Place]) -> Bool {
  (every place in places {
    place.table.is_in(dump)
      and place.first_field.is_in(dump)
      and place.literal.is_in(dump)
      and is_quoted(dump[place.literal.start..place.literal.end])
  }) and every i in 1..places.size { places[i - 1].literal.end <= places[i].literal.start }
}

pub fn find_values(dump: [u8]) -> List<Place> fails Refused | Unclosed {
  claim never panics
  claim terminates
  claim if succeeds { are_in_order_in(dump, result) }
  claim dump.starts_with([0x1f, 0x8b]) == (fails Refused { what: :gzip, offset: 0 })
  claim (dump.starts_with([0xff, 0xfe]) or dump.starts_with([0xfe, 0xff]))
    == (fails Refused { what: :utf16, offset: 0 })

  var reader = Reader { dump, next: first_or_refuse(dump) }
  while reader.next.kind is not :end_of_dump {
    decreases dump.size - reader.next.start

    reader.read_insert()
    reader.finish_statement()
  }

  // This waits for the dump's end, since every other failure comes first.
  if reader.first_open_row is some(offset) { fail Unclosed { what: :row, offset } }
  take reader.places
}

// `next` hasn't been read yet, and `read_to` is the end of the lexeme before it.
type Reader {
  dump: [u8],
  next: Lexeme,
  read_to: Size = 0,
  places: List<Place> = [],
  first_open_row: Size? = none,
}
  claim @read_to <= @next.start and @next.is_in(@dump)
  claim are_in_order_in(@dump, @places)
  claim every place in @places { place.literal.end <= @read_to }
  claim every method {
    if fails Refused(refusal) { refusal.what is :character_set(_) }
  }
  claim every method {
    @dump == old @dump and @read_to >= old @read_to and @next.start >= old @next.start
  }

// This and `eat` run for nearly every lexeme, so they're inline.
inline fn Reader.advance(edit self) {
  claim if succeeds { @read_to == old @next.end }

  following = next_or_refuse(@dump, @next)
  @read_to = @next.end
  @next = following
}

inline fn Reader.eat(edit self, kind: Kind) -> Bool {
  if @next.kind != kind { return false }
  @advance()
  true
}

fn Reader.eat_keyword(edit self, keyword: Str) -> Bool {
  @next.is_keyword(@dump, keyword) and @eat(:word)
}

fn Reader.is_at_statement_end(self) -> Bool { @next.kind is :symbol(';') | :end_of_dump }

fn Reader.finish_statement(edit self) {
  claim if succeeds {
    @next.start > old @next.start or old @next.kind is :end_of_dump
  }

  while not @is_at_statement_end() {
    decreases @dump.size - @next.start

    @advance()
  }

  @advance()
}

// Returns what has been read since a lexeme that began at `start`.
fn Reader.span_from(self, start: Size) -> Span { Span { start, end: max(start, @read_to) } }

// Reads a statement up to the end of its rows, or until it's clear that it has none.
fn Reader.read_insert(edit self) {
  if not @read_through_into() { return }
  table = @read_table() else return
  if @read_up_to_values() { @read_rows(table) }
}

fn Reader.read_through_into(edit self) -> Bool {
  if not (@eat_keyword("INSERT") or @eat_keyword("REPLACE")) { return false }
  while not @eat_keyword("INTO") {
    decreases @dump.size - @next.start

    if not @eat(:word) { return false }
  }

  true
}

fn Reader.read_up_to_values(edit self) -> Bool {
  while not @next.is_keyword(@dump, "VALUES") {
    decreases @dump.size - @next.start

    if not (@eat_keyword("PARTITION") or @eat_list()) { return false }
  }

  true
}

// A table may be in quotes, as it is under ANSI_QUOTES.
fn Reader.read_table(edit self) -> Table? {
  claim if succeeds and result is some(table) { table.is_in(@dump) }

  start = @next.start
  loop {
    decreases @dump.size - @next.start

    part = @next
    if not (@eat(:word) or @eat(:name) or @eat(:literal)) { return none }
    if not @eat(:symbol('.')) {
      return Table { span: Span { start, end: part.end }, last_part_start: part.start }
    }
  }
}

// Returns false if there's no parenthesized list here, or it isn't closed.
fn Reader.eat_list(edit self) -> Bool {
  claim if succeeds and result { @next.start > old @next.start }

  if not @eat(:symbol('(')) { return false }
  @finish_field()
  while @eat(:symbol(',')) {
    decreases @dump.size - @next.start

    @finish_field()
  }

  @eat(:symbol(')'))
}

// Starts at `VALUES`. That promises a row, as does the comma after one.
fn Reader.read_rows(edit self, table: Table) {
  proved require table.is_in(@dump)

  loop {
    decreases @dump.size - @next.start

    promised_at = @next.start
    @advance()
    if @is_at_statement_end() and @first_open_row is none { @first_open_row = promised_at }
    if @next.kind != :symbol('(') { return }
    @read_row(table)
    if @next.kind != :symbol(',') { return }
  }
}

fn Reader.read_row(edit self, table: Table) {
  proved require table.is_in(@dump)

  opening = @next.start
  @advance()
  start = @next.start
  var value = @read_field()
  first_field = @span_from(start)
  loop {
    invariant if value is some(literal) { @can_add(literal) }
    decreases @dump.size - @next.start

    if value is some(literal) { @places.push(Place { literal, table, first_field }) }
    if not @eat(:symbol(',')) { break }
    value = @read_field()
  }

  if not @eat(:symbol(')')) and @first_open_row is none { @first_open_row = opening }
}

// Says that a literal has been read here, after all the values that were found.
spec fn Reader.can_add(self, literal: Span) -> Bool {
  literal.start <= literal.end <= @read_to
    and is_quoted(@dump[literal.start..literal.end])
    and every place in @places { place.literal.end <= literal.start }
}

// Returns the field's literal, if the field is a value.
fn Reader.read_field(edit self) -> Span? {
  claim if succeeds and result is some(literal) { @can_add(literal) }

  _ = @eat(:word)
  Lexeme { start, end, .. } = @next
  is_whole_field = @eat(:literal) and @next.kind is :symbol(',' | ')')
  @finish_field()
  if is_whole_field and states_a_count(content_of(@dump[start..end])) {
    Span { start, end }
  } else {
    none
  }
}

fn states_a_count(content: [u8]) -> Bool { token_at(content, 0)?.count() is not none }

// Reads up to the comma or the parenthesis that ends a field, or else to the statement's end.
fn Reader.finish_field(edit self) {
  var depth = 0
  while not @is_at_statement_end() {
    invariant 0 <= depth <= @next.start
    decreases @dump.size - @next.start

    match @next.kind {
      :symbol(',' | ')') if depth == 0 => return
      :symbol('(') => depth += 1
      :symbol(')') => depth -= 1
      else => {}
    }

    @advance()
  }
}
