# recount
PHP's `serialize` format states the length of every string, as in `s:5:"hello";`. A search and replace, or a change of encoding, leaves those counts wrong, and PHP can then no longer read the data. This Stet package corrects them, in one text or in a whole MySQL dump, even inside nested serialized strings. It changes nothing but counts.

## Repairing one text
The demo repairs its standard input, and lists each change on standard error.

```sh
stet build demo/main.stet -o tmp/demo
printf 's:3:"hello";' | tmp/demo    # This writes s:5:"hello";
```

To use the package in a program, run `stet add DIR local/recount`, where DIR is this folder.

```stet
import local/recount

fn main() {
  match recount.repair(`a:1:{s:4:"home";s:8:"new.example";}`) {
    :valid(reading) | :repaired(reading) => Console.print(reading.text.utf8_lossy())
    :ambiguous(_, _) | :doubtful(_) | :tied(_, _) | :out_of_budget(_) =>
      Console.print("someone should look at this")
  }
}
```

A *reading* has the corrected `text`, its `value` (see value.stet) and its `corrections` (see correction.stet). `recount.parse` reads a text without repairing it. Both functions take bytes in any encoding.

## Repairing a dump
This example needs no database. It writes the dump with the 8 made 11, and says `0 valid, 1 repaired, 0 left`.

```sh
tmp/demo --dump <<'END'
INSERT INTO t VALUES (1,'a:1:{s:4:"home";s:8:"new.example";}');
END
```

With a real database, you dump it, replace the text, repair the dump and load it. **Dump in the character set that your application connects with,** such as utf8mb4 or latin1. Counts measure bytes, so in any other one, good values are made bad and called repaired.

```sh
mysqldump --default-character-set=utf8mb4 shop > old.sql
sed 's/old\.example/www.new.example/g' old.sql > replaced.sql
tmp/demo --dump < replaced.sql > new.sql && mysql shop < new.sql
```

To copy a table without looking at its values, add `--skip NAME`, as often as you need. Give just the last part of the name, without backticks: `log` skips `shop.log`, but not `Log`.

In a program, call `recount.repair_dump(dump)` or `recount.repair_dump(dump, skip: ["log"])`. It returns the new `dump`, its `corrections`, the number of `valid` values, and `entries` for the others, as dump.stet describes.

## Answers
A damaged text may have several readings. A reading has *doubts* if it changes a list's size, or takes what looks like a value into a string. The best reading has the fewest doubts, and then the fewest corrections.

| Answer | Meaning |
|-|-|
| `:valid` | The text needed no repair. |
| `:repaired` | Exactly one reading is without doubts, and no length in it looks stale. |
| `:ambiguous` | One reading is best, but another is without doubts too. You get both. |
| `:doubtful` | One reading is best, but it has doubts. Or the only one without doubts leaves a length that looks stale inside a string, such as the 3 in `url\|s:3:"hello";`. |
| `:tied` | Several readings are equally best. You get two of them. |
| `:out_of_budget` | The search ran out of steps. You get the best reading so far, if there is one. |

The last four are *warnings*. `repair` fails with `:unrepairable` if no change of counts would help, and with `:too_deep` if a value lies inside more than 4,096 lists and objects.

In a dump, each value gets its own answer, and only the repaired ones are rewritten. The demo lists those that are left damaged, and then the totals:

    line 52, byte 4107, table "`wp_options`", first field 118: doubtful
    1520 valid, 37 repaired, 1 left

`repair_dump` can fail in two ways. Each gives `what` is wrong, and its `offset`.
- `Unclosed` means that a literal, a backtick, a comment or a row is never closed, as in a dump that was cut short.
- `Refused` means that the dump is gzipped, begins with UTF-16's byte order mark, or says `SET NAMES` with `big5`, `cp932`, `gb18030`, `gbk` or `sjis`. In those character sets, a backslash can be half of a character.

## Exit codes
| Code | For one text | With `--dump` |
|-|-|-|
| 0 | The text was valid or repaired, and is written. | The dump is written, and no value that was found is left damaged. |
| 1 | There was a warning or a failure, and no text is written. | The whole dump is written, but you have to mend the listed values. |
| 2 | The command is refused. | The command or the dump is refused, something is never closed, or reading or writing failed. |

The demo refuses any argument but `--dump` and `--skip NAME`, even a file's name. It also refuses `--skip` without `--dump`.

## Limits
The search has a *budget* of a million steps for each text or value, unless a program passes `budget: n`. That repairs about 5 MB of ordinary settings, in about a second and 350 MB of memory. Badly damaged text can use it up in 1 KB. A dump of 50 MB with a million small values takes about 2 seconds and 280 MB, but each value that uses up its budget adds over half a second.

**These limits give no warning,** in one text or in a dump:
- A damaged text that happens to parse is called valid. Two replacements that cancel out can cause that, so repair after each one.
- A string that ends where its count says is left alone. If every stale length inside it fits by chance, the text can be called repaired.
- Damage to more than counts can be called repaired. `a:1:{s:3:"css";s:500:"a{content:"x";}` was cut short, but its 500 is made 12. Leftovers after a value can likewise be taken into its last string.
- A reading without doubts wins, even if the one that you meant has doubts. So a stale string that only looks like serialized text may have its counts "corrected".
- Serialized text that's escaped, as inside JSON, keeps its stale counts.

**Nor do these,** in a dump:
- Some stale values are neither repaired nor reported. That happens to one that's in hex, after a space, or in a session such as `url|s:3:"hello";`. It also happens in the first `INSERT` after a line with no semicolon, such as `use shop`, and in any statement but `INSERT INTO … VALUES` or `REPLACE INTO … VALUES`.
- A dump can't show that its character set isn't your application's. If that uses latin1 and you dump in UTF-8, the good `s:4:"café";` has its 4 made 5.
- `SET CHARACTER SET sjis`, UTF-16 without its mark, and compression other than gzip aren't refused. Nor is a dump in GBK or Shift JIS that has no `SET NAMES`.
- Only MySQL's usual quoting is read. In a dump for PostgreSQL, SQLite or `NO_BACKSLASH_ESCAPES`, a good value with a backslash can be made bad. One trigger or routine with a string such as `'\'` can hide the values after it, or fail the dump.
- A dump that's cut between statements, or just after a row's `)`, passes as whole.

NOTES.md has the finer rules.

## How sure it is
**This is proved of every text and budget.** The proofs limit what a repair can change. They don't say that it finds the text that you meant, or that `repair` and `repair_dump` always end and never panic.
- `parse` returns only a value that the text spells, by the grammar in grammar.stet, and never calls such a text malformed. It always ends, and can only panic by running out of stack or memory.
- A text is `:valid` exactly when `parse` accepts it, and is then unchanged.
- A reading's text is the input with just the listed corrections made, and its value is what `parse` makes of that. Only digits change, and only where a count of their kind could stand.
- A `:repaired` or `:ambiguous` reading changes no list's or object's size.
- The search keeps to its budget, and says `:out_of_budget` exactly when it has spent it all and isn't over. Any other answer or failure is the same with a larger budget.
- A finished search's answer follows from what it found, as the table of answers says, unless it fails with `:too_deep`. Tied readings have equally many corrections, and the first of two ambiguous ones has fewer.

**This is proved of a dump,** for the values that are found in it.
- Looking for the values always ends and never panics, and no value's answer makes the dump fail.
- A dump is refused as gzip or UTF-16 exactly when it begins with their marks.
- A literal's escapes are undone by the rules in literal.stet.
- The new dump is the old one with just the listed corrections made. Those are all the corrections of the repaired values, and no others. Only digits change, and no list's or object's size does.
- Each value that isn't skipped is counted as valid, or has one entry, in order, with its offset and line. An entry has the answer that `repair` gives, except that `:repaired` becomes `:doubtful` if a stale count is written with a backslash.
- A value is skipped exactly when its table's name is in the list. Skipping changes no failure, and no other value's entry or corrections.
- The demo writes no dump if `repair_dump` fails. If it refuses its command, it reads no input, writes no output and exits with 2.

**This is checked on every call,** and the package panics if it's false.
- Each correction replaces a whole number by a different one, and they're in order.
- The corrected text parses, and each correction is of a real count, with the right kind and nesting. A string's content changes only if it's then exactly one valid value. That check, in audit.stet, is itself only tested.
- The two readings of `:tied` or `:ambiguous` differ.
- A repaired literal unescapes to the repaired text.

**The rest is only tested,** on cases written by hand, on generated ones, and against slow models. Nothing has been compared with PHP or MySQL themselves. Time and memory were measured by hand. The tests check:
- That the grammar is PHP's format, and when a text is too deep. The parser and the grammar read numbers with the same functions.
- That the search misses no reading, counts doubts rightly and spots each length that looks stale. So it's only tested that the best reading wins, that every tie and ambiguity is noticed, and that `:unrepairable` is right.
- That a repair gives what a careful search and replace would have written.
- That a dump's values are found, with the right table and first field, whatever its triggers and views hold, and that a backslash in a count is spotted.
- That `SET NAMES` is refused just when it should be, and that a dump otherwise fails just when something is never closed.
- That a repaired dump loads as the old one does but for its repaired values, and that repairing it again changes nothing.
- That texts of 5 MB and dumps of 50 MB finish, and that `Value.get` and the rest of the demo work, including which commands it refuses.
