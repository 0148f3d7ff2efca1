// Reads the tokens of PHP's serialize format. A token is a whole scalar, such as `i:5;`, or the
// opening of something counted, such as `s:5:"` or `a:2:{`. No count is trusted here.

import ./grammar { after_opening }
import ./value { Value }

pub type CountKind = string_length | list_size | class_name_length | field_count | payload_length

// A count as it's written. Its digits are text[start..end].
pub data Count { kind: CountKind, start: Size, end: Size, stated: Int }

// The name is text[start..end]. It can't hold a quote, so its end is known without its count.
pub data ClassName { length: Count, start: Size, end: Size }

pub type Shape =
  | null
  | bool(Bool)
  | int(Int)
  | float(F64)
  | object_reference(Int)
  | reference(Int)
  | string(Count)
  | enum_case(Count)
  | custom(ClassName, Count)
  | list(Count)
  | object(ClassName, Count)

pub data Token { start: Size, end: Size, shape: Shape }

pub fn Token.can_be_key(self) -> Bool { @shape is :int(_) | :string(_) }

// Says whether the token has a count of bytes, which replacing text can make stale.
pub fn Token.states_a_length(self) -> Bool {
  @shape is :string(_) | :enum_case(_) | :custom(_, _) | :object(_, _)
}

// Returns the count of what the token opens, or none for a scalar.
pub fn Token.count(self) -> Count? {
  match @shape {
    :string(count) | :enum_case(count) | :custom(_, count) | :list(count) | :object(_, count) =>
      count
    :null | :bool(_) | :int(_) | :float(_) | :object_reference(_) | :reference(_) => none
  }
}

// Returns what has to follow the things that a count of this kind counts.
pub table closer(kind: CountKind) -> Str {
  :string_length                                => "\";"
  :class_name_length                            => "\":"
  :list_size or :field_count or :payload_length => "}"
}

// Returns where the bytes that begin at `start` end, if their closer is where their count says.
pub fn Count.stated_end(self, text: [u8], start: Size) -> Size? {
  if @stated > text.size - start { return none }
  end = start + @stated
  if text[end..].starts_with(closer(@kind)) { end } else { none }
}

// Returns the token that begins at `start`, if one does.
pub fn token_at(text: [u8], start: Size) -> Token? {
  claim if result is some(token) { start < token.end <= text.size }
  claim if result is some(token) { token.start == start and token.is_read_from(text) }
  claim if result is none {
    every value: Value { after_opening(text, start, value) is none }
  }

  if start > text.size { return none }
  var cursor = Cursor { text, at: start }
  shape = try cursor.shape()
  Token { start, end: cursor.at, shape }
}

const digits = ascii_set("0123456789")
const number_bytes = ascii_set("0123456789+-.eEINFA")

type Cursor { text: [u8], at: Size }
  claim @at <= @text.size

fn Cursor.shape(edit self) -> Shape? {
  letter = try @text.get(@at)
  @at += 1
  if letter == 'N' {
    return if @eat(";") { :null } else { none }
  }

  if not @eat(":") { return none }

  match letter {
    'b' => if @eat("0;") { :bool(false) } else if @eat("1;") { :bool(true) } else { none }
    'i' => :int(try (try @number()).to_int())
    'd' => :float(try to_float(try @number()))
    'r' => :object_reference(try (try @number()).parse_digits(10))
    'R' => :reference(try (try @number()).parse_digits(10))
    's' => :string(try @count(:string_length, ":\""))
    'E' => :enum_case(try @count(:string_length, ":\""))
    'a' => :list(try @count(:list_size, ":\{"))
    'O' => :object(try @class_name(), try @count(:field_count, ":\{"))
    'C' => :custom(try @class_name(), try @count(:payload_length, ":\{"))
    else => none
  }
}

fn Cursor.eat(edit self, expected: [u8]) -> Bool {
  if not @text[@at..].starts_with(expected) { return false }
  @at += expected.size
  true
}

// Reads up to and including a semicolon, and returns what came before it.
fn Cursor.number(edit self) -> [u8]? {
  start = @at
  end = @text.skip(start, number_bytes)
  @at = end
  if @eat(";") { @text[start..end] } else { none }
}

fn Cursor.count(edit self, kind: CountKind, opener: [u8]) -> Count? {
  start = @at
  end = @text.skip(start, digits)
  stated = try @text[start..end].parse_digits(10)
  @at = end
  if @eat(opener) { Count { kind, start, end, stated } } else { none }
}

// A name can't hold a `;` or a `}`, or else a closer could lie inside this token, and the outline
// would miss a value that followed it.
fn Cursor.class_name(edit self) -> ClassName? {
  length = try @count(:class_name_length, ":\"")
  start = @at
  end = start + @text[start..].find_in_or_end(ends_class_name)
  @at = end
  if end > start and @eat(closer(length.kind)) { ClassName { length, start, end } } else { none }
}

const ends_class_name = ascii_set("\";}")

fn to_float(number: [u8]) -> F64? { number.to_float() else number.to_inf_or_nan() }

// Says that the token is the opening of just those values that the grammar opens at its place.
pub spec fn Token.is_read_from(self, text: [u8]) -> Bool {
  @end <= text.size and @shape.is_well_formed(text) and every value: Value {
    after_opening(text, @start, value)
      == if @shape.announces(text, value) { some(@end) } else { none }
  }
}

spec fn ClassName.names(self, text: [u8], name: [u8]) -> Bool {
  @length.stated == name.size and text.slice(@start, @end) == name
}

// Says that the value is of this shape, and has the class and the size that it states.
spec fn Shape.announces(self, text: [u8], value: Value) -> Bool {
  match self {
    :null => value is :null
    :bool(truth) => value is :bool(other) and other == truth
    :int(number) => value is :int(other) and other == number
    :float(number) => value is :float(other) and identical(other, number)
    :object_reference(number) => value is :object_reference(other) and other == number
    :reference(number) => value is :reference(other) and other == number
    :string(length) => value is :string(bytes) and length.stated == bytes.size
    :enum_case(length) => value is :enum_case(bytes) and length.stated == bytes.size
    :custom(class, length) =>
      value is :custom(name, payload) and class.names(text, name) and length.stated == payload.size
    :list(size) => value is :list(entries) and size.stated == entries.size
    :object(class, size) =>
      value is :object(name, entries) and class.names(text, name) and size.stated == entries.size
  }
}

// Says that text[start..end] stands where the format has a count of this kind.
pub spec fn is_place_of(kind: CountKind, text: [u8], start: Int, end: Int) -> Bool {
  if not 2 <= start < end <= text.size - 2 { return false }
  (before, after) = (text[start - 2], text[end + 1])
  text[start - 1] == ':' and text[end] == ':' and match kind {
    :string_length => before is 's' | 'E' and after == '"'
    :list_size => before == 'a' and after == '{'
    :class_name_length => before is 'O' | 'C' and after == '"'
    :field_count | :payload_length => before == '"' and after == '{'
  }
}

spec fn Count.is_a(self, kind: CountKind, text: [u8]) -> Bool {
  @kind == kind and @stated >= 0 and is_place_of(kind, text, @start, @end)
}

spec fn ClassName.is_well_formed(self, text: [u8]) -> Bool {
  @length.is_a(:class_name_length, text) and @start <= @end <= text.size
}

pub spec fn Shape.is_well_formed(self, text: [u8]) -> Bool {
  match self {
    :string(length) | :enum_case(length) => length.is_a(:string_length, text)
    :custom(class, length) => class.is_well_formed(text) and length.is_a(:payload_length, text)
    :list(size) => size.is_a(:list_size, text)
    :object(class, size) => class.is_well_formed(text) and size.is_a(:field_count, text)
    :null | :bool(_) | :int(_) | :float(_) | :object_reference(_) | :reference(_) => true
  }
}
