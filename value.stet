// The values that serialized text can hold.

// Strings are bytes, since the format doesn't say what their encoding is. One that holds serialized
// text is still a string, which can be parsed in its turn.
pub type Value =
  | null
  | bool(Bool)
  | int(Int)
  | float(F64)
  | string(List<u8>)
  | list(List<Entry>)
  | object(List<u8>, List<Entry>)  // Its class name and its fields.
  | custom(List<u8>, List<u8>)  // Its class name, and the payload that the class wrote itself.
  | enum_case(List<u8>)  // This is written "Class:Case".
  | object_reference(Int)  // `r:2;` is the same object as the second value. It isn't followed.
  | reference(Int)  // `R:2;` is the same variable as the second value. It isn't followed.

// The key is an :int or a :string.
pub data Entry { key: Value, value: Value }

// Returns what a list or an object has under a string key. If the key is repeated, the last one
// counts, as it does in PHP.
pub fn Value.get(self, key: [u8]) -> read Value? {
  match self {
    :list(entries) | :object(_, entries) => {
      (try entries.last_where(entry => entry.key is :string(name) and name == key)).value
    }
    else => none
  }
}
