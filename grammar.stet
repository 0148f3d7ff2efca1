// Says how each value is written, for claims to use. None of it runs, and it shares no code with
// the parser, which is proved against it.
//
// Each `after_` function returns where a thing ends, if that thing is written at `at`.

import ./value { Entry, Value }

// Says that the text is this value, and then nothing but whitespace.
pub spec fn spells(text: [u8], value: Value) -> Bool {
  after_value(text, 0, value) == text.trim_end().size
}

pub spec fn after_value(text: [u8], at: Int, value: Value) -> Int? {
  start = try after_opening(text, at, value)
  match value {
    :string(bytes) | :enum_case(bytes) => after(text, try after(text, start, bytes), `";`)
    :custom(_, payload) => after(text, try after(text, start, payload), "}")
    :list(entries) | :object(_, entries) => after_list(text, start, entries)
    :null | :bool(_) | :int(_) | :float(_) | :object_reference(_) | :reference(_) => start
  }
}

pub spec fn after_list(text: [u8], at: Int, entries: [Entry]) -> Int? {
  after(text, try after_entries(text, at, entries, entries.size), "}")
}

// This is about the first `count` of the entries.
pub spec fn after_entries(text: [u8], at: Int, entries: [Entry], count: Int) -> Int? {
  if count <= 0 { return at }
  if count > entries.size { return none }
  after_entry(text, try after_entries(text, at, entries, count - 1), entries[count - 1])
}

pub spec fn after_entry(text: [u8], at: Int, entry: Entry) -> Int? {
  if entry.key is not :int(_) | :string(_) { return none }
  after_value(text, try after_value(text, at, entry.key), entry.value)
}

// An opening is a whole scalar, or all that comes before a value's bytes or entries.
pub spec fn after_opening(text: [u8], at: Int, value: Value) -> Int? {
  match value {
    :null => after(text, at, "N;")
    :bool(truth) => after(text, try after(text, at, "b:"), if truth { "1;" } else { "0;" })
    :int(number) => after_int(text, try after(text, at, "i:"), number)
    :float(number) => after_float(text, try after(text, at, "d:"), number)
    :object_reference(number) => after_digits(text, try after(text, at, "r:"), number, ";")
    :reference(number) => after_digits(text, try after(text, at, "R:"), number, ";")
    :string(bytes) => after_digits(text, try after(text, at, "s:"), bytes.size, `:"`)
    :enum_case(bytes) => after_digits(text, try after(text, at, "E:"), bytes.size, `:"`)
    :list(entries) => after_digits(text, try after(text, at, "a:"), entries.size, `:{`)
    :object(name, entries) => {
      after_digits(text, try after_class(text, try after(text, at, "O:"), name), entries.size, `:{`)
    }
    :custom(name, payload) => {
      after_digits(text, try after_class(text, try after(text, at, "C:"), name), payload.size, `:{`)
    }
  }
}

pub spec fn after(text: [u8], at: Int, bytes: [u8]) -> Int? {
  if appears_at(text, bytes, at) { at + bytes.size } else { none }
}

const digits = ascii_set("0123456789")
const number_bytes = ascii_set("0123456789+-.eEINFA")

// The number has no sign, and may have leading zeros.
spec fn after_digits(text: [u8], at: Int, number: Int, suffix: [u8]) -> Int? {
  if not 0 <= at <= text.size { return none }
  end = text.skip(at, digits)
  if text[at..end].parse_digits(10) == number { after(text, end, suffix) } else { none }
}

spec fn after_int(text: [u8], at: Int, number: Int) -> Int? {
  if not 0 <= at <= text.size { return none }
  end = text.skip(at, number_bytes)
  if parsed_int(text[at..end]) == number { after(text, end, ";") } else { none }
}

// A program can't hold a text of more than `max_items` bytes, but a proof can.
spec fn after_float(text: [u8], at: Int, number: F64) -> Int? {
  if not 0 <= at <= text.size <= Size.max_items() { return none }
  end = text.skip(at, number_bytes)
  read = try (text[at..end].to_float() else text[at..end].to_inf_or_nan())
  if identical(read, number) { after(text, end, ";") } else { none }
}

spec fn after_class(text: [u8], at: Int, name: [u8]) -> Int? {
  if name.size == 0 or any byte in name { byte is '"' | ';' | '}' } { return none }
  after(text, try after(text, try after_digits(text, at, name.size, `:"`), name), `":`)
}

pub proof fn earlier_entries_are_written(
  text: [u8],
  at: Int,
  entries: [Entry],
  fewer: Int,
  count: Int,
) {
  claim if fewer <= count and after_entries(text, at, entries, count) is not none {
    after_entries(text, at, entries, fewer) is not none
  }
}
