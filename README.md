# recount
A Stet package that reads text in PHP's `serialize` format, and repairs it when a search and replace or a change of encoding has left its counts wrong, as in `s:3:"hello";`. It returns the value, the corrected text and each count that it changed, including those inside nested serialized strings. It can also repair every such value in a MySQL dump.

Add it with `stet add DIR local/recount`, where DIR is this folder.

```stet
import local/recount

fn main() {
  match recount.repair(`a:1:{s:4:"home";s:8:"new.example";}`) {
    :valid(reading) | :repaired(reading) => {
      Console.print(reading.text.utf8_lossy())  // a:1:{s:4:"home";s:11:"new.example";}
      for each in reading.corrections {
        Console.print("byte {each.start}: {each.stated} is now {each.actual}")  // byte 18: 8 is now 11
      }

      if reading.value.get("home") is some(:string(home)) { Console.print(home.utf8_lossy()) }
    }
    :ambiguous(_, _) | :doubtful(_) | :tied(_, _) | :out_of_budget(_) =>
      Console.print("someone should look at this")
  }
}
```

| `repair(text)` returns | When |
|-|-|
| `:valid(reading)` | The text parsed strictly, and is unchanged. |
| `:repaired(reading)` | Exactly one reading is without doubts. It only changes lengths, leaves none unread inside a stale string, and leaves alone no string that holds one which doesn't fit. |
| `:ambiguous(first, other)` | Two or more readings are without doubts. `first` has the fewest corrections, but may not be the one that you meant. `other` is any one of the rest. |
| `:doubtful(reading)` | One reading is best, but it has *doubts*: it changes a list's size, or leaves what looks like a value unread inside a stale string. Or a stale string has a length further inside it, as in an `ArrayObject` or in `url\|s:5:"hello";`, which isn't corrected. Or a string or payload is left alone, since it ends where its count says, but holds a length that doesn't fit, as the value does in `a:1:{s:9:"k";s:12:"s:3:"hello";";}`. Two replacements that cancel out can cause that. |
| `:tied(one, other)` | At least these two readings are best, with equal doubts and equally few corrections. |
| `:out_of_budget(reading?)` | The search ran out of steps before it could tell which of those it is. It gives the best reading so far, unless that's too deep, but there seldom is one. |

It fails with `:unrepairable` if no change of counts would help, or `:too_deep` if the text as it stands, or a finished search's reading, has a value inside more than 4,096 lists and objects, which is PHP's limit. `parse(text)` is the strict parser alone. Both take bytes in any encoding. Objects and references come back as plain data, which value.stet describes, and correction.stet describes a correction. NOTES.md says how readings are ranked.

**Four limits** can give you the wrong text with no warning:
- A damaged text that happens to parse strictly is called valid. A stale count may land on a later string's ending, or the damage may lie inside a string whose own count is right. Two replacements can cause that, if one adds as many bytes to a nested string as the other takes away, so repair after each one.
- Inside a string that's left alone, a stale length that lands on a later closer by chance still fits. If every stale length there does, the text can be called repaired.
- A reading without doubts wins unwarned, even if the one that you meant has doubts. If a stale string of yours only looks like serialized text, the counts inside it may be "corrected" too.
- Serialized text that's escaped, as inside JSON, is taken for plain content, and its counts stay stale.

**The budget** is a million steps, unless you write `repair(text, budget: n)`. A step reads one token or tries one ending of a string. The default repairs about 5 MB of ordinary settings, in about a second and 350 MB. Where many stale counts fit other endings by chance, the steps grow with the square of their number, and 50 KB of look-alike nested strings can be too much. Text with several doubts, or with damage to more than its counts, can use it up in about 1 KB. Valid text needs no steps. The budget doesn't cover indexing a damaged text, which can take 50 times its size in memory.

**The demo** repairs its standard input. On any warning it writes no text, says why, and exits with 1. It takes no file's name, and exits with 2 if it's given an argument that it doesn't know.

    stet build demo/main.stet -o tmp/demo
    printf 's:12:"s:5:"goodbye";";' | tmp/demo    # s:14:"s:7:"goodbye";";

## Repairing a database dump
Dump the database, replace the text, repair the dump, and load it:

    stet build demo/main.stet -o tmp/demo
    # Give the character set that your application connects with, such as utf8mb4 or latin1. Counts
    # measure bytes, so in any other one, good values are made bad and called repaired.
    mysqldump --default-character-set=utf8mb4 shop > old.sql
    sed 's/old\.example/www.new.example/g' old.sql > replaced.sql
    tmp/demo --dump < replaced.sql > new.sql && mysql shop < new.sql

The demo writes the new dump to standard output. On standard error it gives a line for each value that's left damaged, and then the totals:

    line 52, byte 4107, table "`wp_options`", first field 118: doubtful
    line 52, byte 9313, table "`wp_options`", first field 240: unrepairable
    1520 valid, 37 repaired, 2 left

| Exit code | Meaning |
|-|-|
| 0 | No value is left damaged. |
| 1 | The new dump is whole, but the listed values are still as they were in replaced.sql. Mend them there and run it again, or load new.sql and mend them in the database. |
| 2 | The dump is refused, as below. Or a literal, a backtick, a comment or a row is never closed, as in a dump that was cut short inside a row, or straight after `VALUES` or a row's comma. It says why and where, and writes no dump. It also exits with 2 if reading or writing fails. |

**A command is refused,** with or without `--dump`, if it has any argument but `--dump`, `--skip` and the name after it, such as `--skip=log` or a file's name. The demo names that argument and shows its usage. A `--skip` that has no name after it, or comes without `--dump`, is refused too. Either way it reads no input, writes no output, and exits with 2.

**A dump is refused** if it shows that it can't be read safely. That comes before any other failure, whatever you skip.

| The dump | `what` | `offset` |
|-|-|-|
| Begins with the bytes 1F 8B, as a gzipped one does | `:gzip` | 0 |
| Begins with FF FE or FE FF, as one in UTF-16 does | `:utf16` | 0 |
| Says `SET NAMES` with `big5`, `cp932`, `gb18030`, `gbk` or `sjis`, where a backslash can be half of a character | `:character_set(:sjis)`, and so on | That of the first such `SET` |

**To skip a table** that's full of junk, name it with `--skip`, as many times as you need:

    tmp/demo --dump --skip wp_sessions --skip wp_log < replaced.sql > new.sql

Its rows are copied as they are, and nothing in them is searched, corrected, counted or reported, so the totals and the exit code go by the other tables. Give just the last part of its name, without backticks or quotes: `log` skips `` `log` `` and `shop.log`, but not `Log`. There are no patterns, and a name that matches no table does no harm. The dump must still be whole, so a literal or a row that's never closed is a failure even in a skipped table.

In a program, call `repair_dump(dump)`. You can add `budget: n`, or the tables to skip, as in `repair_dump(dump, skip: ["wp_sessions", "wp_log"])`.

```stet
import io
import local/recount

fn main() {
  dump = io.read("replaced.sql")
  answer = recount.repair_dump(dump)  // It fails with Refused or Unclosed { what, offset }.
  io.save("new.sql", answer.dump)
  Console.print("{answer.valid} values were valid, and {answer.corrections.size} counts changed")
  for entry in answer.entries {
    if entry.verdict is not :repaired {
      Console.print("look at {entry.first_field.utf8_lossy()} in {entry.table.utf8_lossy()}")
    }
  }
}
```

A *value* is a literal outside the skipped tables that's a whole field of a row after `INSERT` or `REPLACE … INTO … VALUES`, perhaps after one word such as `_binary`, and whose unescaped content begins with an opening that states a count. Each gets the answer that `repair` gives that content, with the whole budget to itself, so the four limits above apply. Only `:repaired` values are rewritten: their counts change, and every escape stays as written. If a count to be corrected is itself written with a backslash, the value is `:doubtful` instead, with the same reading.

`answer.corrections` have their places in the dump that you gave. Each value that isn't valid has an entry, in order, with the `offset` and `line` of its opening quote, its `table` and its row's `first_field` as they're written, and its `verdict`. That's `:repaired`, a warning with its readings of the unescaped content, `:unrepairable` or `:too_deep`. Entries borrow from the dump that you gave, so keep it while you use them.

**Only MySQL's quoting is read, so other databases' dumps aren't safe.** In PostgreSQL's or SQLite's, a backslash is an ordinary byte, so a good value that holds one can be made bad with no warning. The same goes for a dump that's meant for MySQL's `NO_BACKSLASH_ESCAPES`, or is in an encoding such as GBK or Shift JIS and doesn't say so with `SET NAMES`. Nor can a dump show that it's in a different character set from your application's: if that connects in latin1 and you dump in UTF-8, the good `s:4:"café";` has its 4 made 5. Values in hex, or in any other form of statement, are neither repaired nor reported. A UTF-8 byte order mark at the very start is passed over and kept. NOTES.md has the details.

**Two more limits** can give exit code 0 when it shouldn't be:
- A dump that's cut elsewhere, as between statements or just after a row's `)`, can still pass as whole.
- A single trigger or routine that was written for `NO_BACKSLASH_ESCAPES`, with a string such as `'\'`, can hide the values after it, or fail the dump.

Time grows in proportion to the dump. One of 50 MB on a single line, with a million small values, half of them stale, takes about 2 seconds and 280 MB. But each value that uses up the default budget adds over half a second, so if many do, skip their table or pass a smaller budget.

## How sure it is
**Proved**, for every text and budget. The proofs limit what a repair can change. They don't say that it finds the text that you meant, or any text: that the search misses no reading, and that `:unrepairable` is right, are only tested. Nor are `repair` and `repair_dump` proved to end, or never to panic.
- `parse` returns only a value that the text spells, by the grammar in grammar.stet, and never calls such a text malformed. It always ends, and can only panic by running out of stack or memory. When it fails with `:too_deep` is only tested.
- Text comes back as `:valid` exactly when `parse` accepts it, and is then unchanged.
- Every reading's text is the input with the listed corrections made, and nothing else. No byte that isn't a digit is ever added, lost or changed.
- Each correction stands where a count of its kind does, as between `s:` and `:"`. So the 30 of `12:30:45` is never touched. That it's a real count, and not content that looks like one, is checked on every call.
- A `:repaired` or `:ambiguous` reading changes no list's or object's size.
- Every reading's value is what `parse` makes of its text.
- The search takes no more steps than its budget. The answer is `:out_of_budget` exactly when the search has spent them all and isn't over. Any other answer, or failure, is the same with every larger budget.
- The two readings of `:tied` have equally many corrections, and the first of `:ambiguous` has fewer than the other.
- When the search finishes with a reading, the answer follows from what it found, unless it fails with `:too_deep`. Counting doubts, and spotting a length that looks stale, are only tested.
  - A tie for the best reading is `:tied`.
  - Otherwise, two readings without doubts are `:ambiguous`.
  - A single reading without doubts is `:repaired`, unless a length that looks stale is left in it.
  - Anything else is `:doubtful`.

**Proved of a dump**, for the values that are found in it. Finding them is only tested, and one that's missed is neither repaired nor reported. It's also only tested that each gets the right table name and first field, that `SET NAMES` is refused just when it should be, and that the dump otherwise fails just when something is never closed.
- Looking for the values always ends, and never panics. Once they're found, no value's warning or failure makes `repair_dump` fail.
- A dump is refused as gzip or UTF-16 exactly when it begins with those bytes, whatever else it holds.
- A literal's escapes are undone by MySQL's rules, as literal.stet spells them out.
- The new dump is the old one with the listed corrections made, and nothing else. No byte that isn't a digit is added, lost or changed, and no list's or object's size is changed.
- Each correction is inside a value that's reported as repaired, and all of such a value's corrections are listed.
- Each value outside the skipped tables is either valid and counted, or has one entry. The entries are in order, and each has its opening quote's offset and line.
- An entry has the verdict and readings that `repair` gives its content with the whole budget. The one exception is that `:repaired` becomes `:doubtful` if a count to be corrected is written with a backslash. Spotting that backslash is only tested.
- A value is skipped exactly when its table's name is in the list. Only values that aren't skipped are changed, counted or reported.
- Which tables you skip makes no difference to whether or how the dump fails, or to the entry and the corrections of a value that isn't skipped.
- The demo writes no dump if `repair_dump` fails. If it refuses its command, it reads no input, writes no output and exits with 2. Which commands it refuses is only tested.

**Checked on every call.** The package panics if one of these is false.
- Each correction replaces a whole number by a different one, and they're in the order of the text.
- The corrected text parses.
- Each correction is of a count that's read when the corrected text is, and gives its kind and nesting. A string's content changes only if it's then exactly one valid value. That check, in audit.stet, is itself only tested.
- The two readings of `:tied` or `:ambiguous` have different texts.
- A repaired value's literal, with its corrections made, unescapes to the repaired text.

**Only tested**
- That the grammar is PHP's format, on examples written by hand and on generated values that are written and read back. It hasn't been compared with PHP itself. Numbers are read by Stet's own functions, in both the parser and the grammar.
- That the search misses no reading and counts doubts as NOTES.md says. So it's only tested that the best reading wins, that every tie and every second reading without doubts is noticed, and that `:unrepairable` is right, as it's given without a search for text that was cut short. It's compared with a model that knows every token and lists every reading, on 40,000 small and misleading texts, some 50,000 small replacements, and some 45,000 edits of one byte. On 4,000 of those texts, and on crowded settings that get a warning, every budget is tried until one is enough.
- That a repair gives what a careful search and replace would have written, with no entries merged or split, on 5,000 generated settings and a few large ones. On some 40,000 replacements in settings that are crowded so as to mislead it, a different text is never called repaired. Nor is it on some 13,000 settings that are serialized in the middle of a string or a payload, or on 10,000 that go through two replacements which may cancel out.
- That a repaired dump loads as the old one does, but for its repaired values, and that repairing it again changes nothing. Those are tried, and the whole answer is compared with a model's, on 2,000 generated dumps, 4,000 damaged ones and some 16,000 short runs of syntax. The model does the loading too, so nothing has been compared with MySQL itself.
- That a skipped table's rows come back whole, and those around them get the answer that they would with nothing skipped, on 1,000 generated dumps. On 2,000 more with tables skipped, half of them damaged, the whole answer is compared with the model's.
- That nothing in a trigger or a view inside `/*! … */` changes what's done to the rows, on 1,000 generated dumps. That an unsafe `SET NAMES` is refused wherever it stands, on 1,000, and that its words do nothing where they don't count, on 1,000 more. Some 13,000 short runs of syntax in such comments and among those words are compared with the model.
- That a statement which is cut in its rows fails, unless that's just after a whole row, at every word or symbol of 100 generated ones.
- That dumps of 50 MB on one line finish: with many rows, with one long row, with one long literal, with one long `/*! … */`, with 20,000 skipped values that would each use up the budget, and with 20,000 names to skip.
- The limit of 4,096 levels, `Value.get` and the rest of the demo, and that the default budget repairs 5 MB. Time and memory were measured by hand.
