// Parses serialized text whose counts are all right.

import ./grammar {
  after_entries, after_entry, after_list, earlier_entries_are_written, after_opening, after_value,
  spells,
}
import ./token { ClassName, Count, Token, closer, token_at }
import ./value { Entry, Value }

// This is PHP's own default for how many lists and objects a value may be inside.
pub const depth_limit = 4096

// :malformed holds the offset of the first byte that couldn't be read, or of the count that didn't
// fit. Only parsing fails with that, and only a repair fails with :unrepairable.
pub type Problem = malformed(Size) | unrepairable | too_deep

Problem is Shown {
  fn text(self) -> Text {
    match self {
      :malformed(offset) => "the serialized text can't be read at byte {offset}"
      :unrepairable => "the serialized text has damage that no change to its counts would repair"
      :too_deep => "the serialized text nests more than {depth_limit} deep"
    }
  }
}

// Whitespace may follow the value, as it does in a file that ends with a newline.
pub fn parse(text: [u8]) -> Value fails Problem {
  claim never panics except ["deep recursion"]
  claim terminates
  claim if succeeds { spells(text, result) }
  claim never fails Problem.unrepairable

  // Nothing that's well written is called malformed.
  claim every value: Value {
    if spells(text, value) { succeeds or fails :too_deep }
  }

  var parser = Parser { text, at: 0 }
  root = parser.value(parser.token()) catch TooDeep(_) { fail Problem.too_deep }
  if parser.at != text.trim_end().size { fail Problem.malformed(parser.at) }
  root
}

type Parser { text: [u8], at: Size }
  claim @at <= @text.size

fn Parser.token(edit self) -> Token {
  claim @text == old @text
  claim if succeeds {
    result.start == old @at and result.end == @at and result.is_read_from(@text)
  }

  claim every value: Value {
    if after_opening(@text, old @at, value) is not none { succeeds }
  }

  next = token_at(@text, @at) else fail Problem.malformed(@at)
  @at = next.end
  next
}

// Reads the rest of the value that `opening` began.
fn Parser.value(edit self, opening: Token) -> Value {
  proved require opening.is_read_from(@text) and @at == opening.end
  claim @text == old @text
  claim never fails Problem.unrepairable
  claim if succeeds { after_value(@text, opening.start, result) == @at }
  claim every value: Value {
    if after_value(@text, opening.start, value) is some(end) {
      (succeeds and @at == end) or fails TooDeep
    }
  }

  match opening.shape {
    :null => :null
    :bool(truth) => :bool(truth)
    :int(number) => :int(number)
    :float(number) => :float(number)
    :object_reference(number) => :object_reference(number)
    :reference(number) => :reference(number)
    :string(length) => :string(@bytes(length))
    :enum_case(length) => :enum_case(@bytes(length))
    :custom(class, length) => :custom(@class_name(class), @bytes(length))
    // allow(deep-input): PHP reads text this deep, and a test shows that it fits a native stack.
    :list(size) => :list(@entries(size))
    :object(class, size) => :object(@class_name(class), @entries(size))
  }
}

fn Parser.bytes(edit self, length: Count) -> List<u8> {
  proved require length.stated >= 0
  claim never panics

  start = @at
  end = length.stated_end(@text, start) else fail Problem.malformed(length.start)
  @at = end + closer(length.kind).size
  @text[start..end]
}

fn Parser.class_name(self, class: ClassName) -> List<u8> {
  proved require class.start <= class.end <= @text.size
  claim never panics

  if class.length.stated != class.end - class.start { fail Problem.malformed(class.length.start) }
  @text[class.start..class.end]
}

fn Parser.entries(edit self, size: Count) -> List<Entry> {
  proved require size.stated >= 0
  claim @text == old @text
  claim never fails Problem.unrepairable
  claim if succeeds {
    result.size == size.stated and after_list(@text, old @at, result) == @at
  }

  claim every written: List<Entry> {
    if written.size == size.stated and after_list(@text, old @at, written) is some(end) {
      (succeeds and @at == end) or fails TooDeep
    }
  }

  var entries = List<Entry>()
  for done in 0..size.stated {
    invariant @text == old @text and entries.size == done
    invariant after_entries(@text, old @at, entries, done) == @at
    invariant every written: List<Entry> {
      if after_entries(@text, old @at, written, done) is some(end) { @at == end }
    }

    prove every written: List<Entry> {
      if written.size == size.stated and after_list(@text, old @at, written) is not none {
        after_entries(@text, old @at, written, done + 1) is not none
      }
    } by {
      earlier_entries_are_written(@text, old @at, written, done + 1, written.size)
    }

    entries.push(@entry())
  }

  if @text.get(@at) != '}' { fail Problem.malformed(@at) }
  @at += 1
  entries
}

// One call of this is under way for each list or object that a value is inside.
fn Parser.entry(edit self) -> Entry {
  max_depth depth_limit
  claim @text == old @text
  claim never fails Problem.unrepairable
  claim if succeeds { after_entry(@text, old @at, result) == @at }
  claim every written: Entry {
    if after_entry(@text, old @at, written) is some(end) {
      (succeeds and @at == end) or fails TooDeep
    }
  }

  opening = @token()
  if not opening.can_be_key() { fail Problem.malformed(opening.start) }
  key = @value(opening)
  Entry { key, value: @value(@token()) }
}
