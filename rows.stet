// Finds the values in the rows of a MySQL dump.

import ./lexeme { Kind, Lexeme, Unclosed, lexeme_from }
import ./literal { content_of }
import ./token { token_at }

pub data Span { start: Size, end: Size }

// Where a value's literal, its table and the first field of its row are written in the dump.
pub data Place { literal: Span, table: Span, first_field: Span }

// Returns the places in the order of the dump.
pub fn find_values(dump: [u8]) -> List<Place> fails Unclosed {
  var reader = Reader { dump, next: lexeme_from(dump, 0) }
  while reader.next.kind is not :end_of_dump {
    reader.read_insert()
    while not reader.is_at_statement_end() { reader.advance() }
    reader.advance()
  }

  // This waits for the dump's end, since a literal, a name or a comment that's open comes first.
  if reader.first_open_row is some(offset) { fail Unclosed { what: :row, offset } }
  take reader.places
}

// `next` hasn't been read yet, and `read_to` is the end of the lexeme before it.
type Reader {
  dump: [u8],
  next: Lexeme,
  read_to: Size = 0,
  places: List<Place> = [],
  first_open_row: Size? = none,
}

fn Reader.advance(edit self) {
  following = lexeme_from(@dump, @next.end)
  @read_to = @next.end
  @next = following
}

fn Reader.eat(edit self, kind: Kind) -> Bool {
  if @next.kind != kind { return false }
  @advance()
  true
}

fn Reader.eat_keyword(edit self, keyword: Str) -> Bool {
  @dump[@next.start..@next.end].equals_no_case_ascii(keyword) and @eat(:word)
}

fn Reader.is_at_statement_end(self) -> Bool { @next.kind is :symbol(';') | :end_of_dump }

// Returns what has been read since a lexeme that began at `start`.
fn Reader.span_from(self, start: Size) -> Span { Span { start, end: max(start, @read_to) } }

// Reads a statement up to the end of its rows, or until it's clear that it has none.
fn Reader.read_insert(edit self) {
  if not (@eat_keyword("INSERT") or @eat_keyword("REPLACE")) { return }
  while not @eat_keyword("INTO") {
    if not @eat(:word) { return }
  }

  table = @read_table() else return
  while not @eat_keyword("VALUES") {
    if not (@eat_keyword("PARTITION") or @skip_list()) { return }
  }

  while @next.kind == :symbol('(') {
    @read_row(table)
    if not @eat(:symbol(',')) { return }
  }
}

// A table may be in quotes, as it is under ANSI_QUOTES.
fn Reader.read_table(edit self) -> Span? {
  start = @next.start
  while @eat(:word) or @eat(:name) or @eat(:literal) {
    if not @eat(:symbol('.')) { return @span_from(start) }
  }

  none
}

// Returns false if there's no parenthesized list here, or it isn't closed.
fn Reader.skip_list(edit self) -> Bool {
  if not @eat(:symbol('(')) { return false }
  @finish_field()
  while @eat(:symbol(',')) { @finish_field() }
  @eat(:symbol(')'))
}

fn Reader.read_row(edit self, table: Span) {
  opening = @next.start
  @advance()
  start = @next.start
  var value = @read_field()
  first_field = @span_from(start)
  loop {
    if value is some(literal) { @places.push(Place { literal, table, first_field }) }
    if not @eat(:symbol(',')) { break }
    value = @read_field()
  }

  if not @eat(:symbol(')')) and @first_open_row is none { @first_open_row = opening }
}

// Returns the field's literal, if the field is a value.
fn Reader.read_field(edit self) -> Span? {
  _ = @eat(:word)
  Lexeme { start, end, .. } = @next
  is_whole_field = @eat(:literal) and @next.kind is :symbol(',' | ')')
  @finish_field()
  if is_whole_field and states_a_count(content_of(@dump[start..end])) {
    Span { start, end }
  } else {
    none
  }
}

fn states_a_count(content: [u8]) -> Bool { token_at(content, 0)?.count() is not none }

// Reads up to the comma or the parenthesis that ends a field, or else to the statement's end.
fn Reader.finish_field(edit self) {
  var depth = 0
  while not @is_at_statement_end() {
    match @next.kind {
      :symbol(',' | ')') if depth == 0 => return
      :symbol('(') => depth += 1
      :symbol(')') => depth -= 1
      else => {}
    }

    @advance()
  }
}
