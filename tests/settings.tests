// Settings that mention a site's name, and the text that a search and replace leaves of them.

import random { Rng }

// Strings hold an @ wherever the site's name goes.
pub type Setting =
  | text(Text)
  | number(Int)
  | group(List<(Text, Setting)>)
  | serialized(Setting)
  | embedded(Holder, Text, Setting, Text)  // It's serialized between two pieces of other content.

pub table Holder | opening: Str | opener: Str | closer: Str {
  string         | "s"          | `"`         | `";`
  payload        | `C:4:"Site"` | `{`         | "}"
}

// The counts are those for `counted_name`, and the content has `name`.
pub fn written(setting: Setting, counted_name: Str, name: Str) -> Text {
  match setting {
    :number(number) => "i:{number};"
    :text(text) => "s:{text.replace("@", counted_name).size}:\"{text.replace("@", name)}\";"
    :serialized(inner) => {
      length = written(inner, counted_name, counted_name).size
      "s:{length}:\"{written(inner, counted_name, name)}\";"
    }
    :embedded(holder, before, inner, after) => {
      length = before.size + written(inner, counted_name, counted_name).size + after.size
      content = before + written(inner, counted_name, name) + after
      "{holder.opening}:{length}:{holder.opener}{content}{holder.closer}"
    }
    :group(entries) => {
      var output = "a:{entries.size}:\{"
      for (key, value) in entries {
        output.add(written(:text(key), counted_name, name))
        output.add(written(value, counted_name, name))
      }

      output + "}"
    }
  }
}

// Replaces a word in every key and string, so that `written` gives counts that include the change.
pub fn reworded(setting: Setting, word: Str, new_word: Str) -> Setting {
  match setting {
    :number(_) => setting
    :text(text) => :text(text.replace(word, new_word))
    :serialized(inner) => :serialized(reworded(inner, word, new_word))
    :embedded(holder, before, inner, after) =>
      :embedded(holder, before, reworded(inner, word, new_word), after)
    :group(entries) => :group(
      entries.map(((key, value)) => (key.replace(word, new_word), reworded(value, word, new_word)))
    )
  }
}

// Short strings put endings close together, and a nested group gives a string that runs on into it
// something to finish with.
pub fn crowded_setting(edit rng: Rng, depth: Int) -> Setting {
  words: [Str; 4] = ["@", "@/a", "on", "link"]
  if depth == 0 or rng.below(3) == 0 { return :text(words[rng.below(words.size)]) }
  group = Setting.group(
    List.filled_by(
      1 + rng.below(2),
      _ => (words[rng.below(words.size)], crowded_setting(edit rng, depth - 1)),
    )
  )
  if rng.below(2) == 0 { group } else { :serialized(group) }
}
