// Reads the tokens of PHP's serialize format. A token is a whole scalar, such as `i:5;`, or the
// opening of something counted, such as `s:5:"` or `a:2:{`. No count is trusted here.

pub type CountKind = string_length | list_size | class_name_length | field_count | payload_length

// A count as it's written. Its digits are text[start..end].
pub data Count { kind: CountKind, start: Size, end: Size, stated: Int }

// The name is text[start..end]. It can't hold a quote, so its end is known without its count.
pub data ClassName { length: Count, start: Size, end: Size }

pub type Shape =
  | null
  | bool(Bool)
  | int(Int)
  | float(F64)
  | object_reference(Int)
  | reference(Int)
  | string(Count)
  | enum_case(Count)
  | custom(ClassName, Count)
  | list(Count)
  | object(ClassName, Count)

pub data Token { start: Size, end: Size, shape: Shape }

pub fn Token.can_be_key(self) -> Bool { @shape is :int(_) | :string(_) }

// Returns the count of what the token opens, or none for a scalar.
pub fn Token.count(self) -> Count? {
  match @shape {
    :string(count) | :enum_case(count) | :custom(_, count) | :list(count) | :object(_, count) =>
      count
    :null | :bool(_) | :int(_) | :float(_) | :object_reference(_) | :reference(_) => none
  }
}

// Returns what has to follow the things that a count of this kind counts.
pub table closer(kind: CountKind) -> Str {
  :string_length                                => "\";"
  :class_name_length                            => "\":"
  :list_size or :field_count or :payload_length => "}"
}

// Returns where the bytes that begin at `start` end, if their closer is where their count says.
pub fn Count.stated_end(self, text: [u8], start: Size) -> Size? {
  if @stated > text.size - start { return none }
  end = start + @stated
  if text[end..].starts_with(closer(@kind)) { end } else { none }
}

// Returns the token that begins at `start`, if one does.
pub fn token_at(text: [u8], start: Size) -> Token? {
  claim if result is some(token) { start < token.end <= text.size }

  var cursor = Cursor { text, at: start }
  shape = try cursor.shape()
  Token { start, end: cursor.at, shape }
}

const digits = ascii_set("0123456789")
const number_bytes = ascii_set("0123456789+-.eEINFA")

type Cursor { text: [u8], at: Size }

fn Cursor.shape(edit self) -> Shape? {
  letter = try @text.get(@at)
  @at += 1
  if letter == 'N' {
    return if @eat(";") { :null } else { none }
  }

  if not @eat(":") { return none }

  match letter {
    'b' => if @eat("0;") { :bool(false) } else if @eat("1;") { :bool(true) } else { none }
    'i' => :int(try (try @number()).to_int())
    'd' => :float(try to_float(try @number()))
    'r' => :object_reference(try (try @number()).parse_digits(10))
    'R' => :reference(try (try @number()).parse_digits(10))
    's' => :string(try @count(:string_length, ":\""))
    'E' => :enum_case(try @count(:string_length, ":\""))
    'a' => :list(try @count(:list_size, ":\{"))
    'O' => :object(try @class_name(), try @count(:field_count, ":\{"))
    'C' => :custom(try @class_name(), try @count(:payload_length, ":\{"))
    else => none
  }
}

fn Cursor.eat(edit self, expected: [u8]) -> Bool {
  if not @text[@at..].starts_with(expected) { return false }
  @at += expected.size
  true
}

// Reads up to and including a semicolon, and returns what came before it.
fn Cursor.number(edit self) -> [u8]? {
  start = @at
  end = @text.skip(start, number_bytes)
  @at = end
  if @eat(";") { @text[start..end] } else { none }
}

fn Cursor.count(edit self, kind: CountKind, opener: [u8]) -> Count? {
  start = @at
  end = @text.skip(start, digits)
  stated = try @text[start..end].parse_digits(10)
  @at = end
  if @eat(opener) { Count { kind, start, end, stated } } else { none }
}

// A name can't hold a `;` or a `}`, or else a closer could lie inside this token, and the outline
// would miss a value that followed it.
fn Cursor.class_name(edit self) -> ClassName? {
  length = try @count(:class_name_length, ":\"")
  start = @at
  end = start + @text[start..].find_in_or_end(ends_class_name)
  @at = end
  if end > start and @eat(closer(length.kind)) { ClassName { length, start, end } } else { none }
}

const ends_class_name = ascii_set("\";}")

fn to_float(number: [u8]) -> F64? { number.to_float() else number.to_inf_or_nan() }
