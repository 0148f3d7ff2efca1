# recount
A Stet package that reads text in PHP's `serialize` format, and repairs it when a search and replace or a change of encoding has left its counts wrong, as in `s:3:"hello";`. It returns the value, the corrected text and each count that it changed, including those inside nested serialized strings.

Add it with `stet add DIR local/recount`, where DIR is this folder.

```stet
import local/recount

fn main() {
  match recount.repair(`a:1:{s:4:"home";s:8:"new.example";}`) {
    :valid(reading) | :repaired(reading) => {
      Console.print(reading.text.utf8_lossy())  // a:1:{s:4:"home";s:11:"new.example";}
      for each in reading.corrections {
        Console.print("byte {each.start}: {each.stated} is now {each.actual}")  // byte 18: 8 is now 11
      }

      if reading.value.get("home") is some(:string(home)) { Console.print(home.utf8_lossy()) }
    }
    :ambiguous(_, _) | :doubtful(_) | :tied(_, _) | :out_of_budget(_) =>
      Console.print("someone should look at this")
  }
}
```

| `repair(text)` returns | When |
|-|-|
| `:valid(reading)` | The text parsed strictly, and is unchanged. |
| `:repaired(reading)` | Exactly one reading is without doubts. It only changes lengths. |
| `:ambiguous(first, other)` | Two or more readings are without doubts. `first` has the fewest corrections, but may not be the one that you meant. `other` is any one of the rest. |
| `:doubtful(reading)` | One reading is best, but it has *doubts*: it changes a list's size, or leaves what looks like a value unread inside a stale string. |
| `:tied(one, other)` | At least these two readings are best, with equal doubts and equally few corrections. |
| `:out_of_budget(reading?)` | The search ran out of steps before it could tell which of those it is. It gives the best reading so far, unless that's too deep, but there seldom is one. |

It fails with `:unrepairable` if no change of counts would help, or `:too_deep` if a reading that it would return is past PHP's 4,096 levels. `parse(text)` is the strict parser alone. Both take bytes in any encoding. Objects and references come back as plain data, which value.stet describes, and correction.stet describes a correction. NOTES.md says how readings are ranked.

**Two limits** can give you the wrong text with no warning:
- A damaged text that happens to parse strictly is called valid. A stale count may land on a later string's ending, or the damage may lie inside a string whose own count is right. Such a string is left alone even when the rest of the text is repaired.
- A reading without doubts wins unwarned, even if the one that you meant has doubts. If a stale string of yours only looks like serialized text, the counts inside it may be "corrected" too.

**The budget** is a million steps, unless you write `repair(text, budget: n)`. A step reads one token or tries one ending of a string. The default repairs about 5 MB of ordinary settings, in about a second and 350 MB. Where many stale counts fit other endings by chance, it repairs much less, and 1 MB can be too much. Text with several doubts, or with damage to more than its counts, can use it up in a few KB. Valid text needs no steps.

**The demo** repairs its standard input. On any warning it writes no text, says why, and exits with 1.

    stet build demo/main.stet -o tmp/demo
    printf 's:12:"s:5:"goodbye";";' | tmp/demo    # s:14:"s:7:"goodbye";";

## How sure it is
**Proved**
- Text comes back as `:valid` exactly when the strict parser accepts it, and is then unchanged.
- Every reading's text is the input with the listed corrections made, and nothing else. No byte that isn't a digit is ever added, lost or changed.
- Every reading's value is what the strict parser makes of its text.
- The search takes no more steps than its budget. If it says that it ran out, that it found a second reading or that it has doubts, its answer isn't turned into `:repaired`.

**Checked on every call:** each correction replaces a whole number between colons, and the corrected text parses. The package panics otherwise.

**Only tested**
- The strict parser, on examples written by hand. It hasn't been compared with PHP itself.
- That the search corrects real counts and not numbers in the content, picks the fewest corrections, and notices every tie, every doubt and every second reading without doubts. It's compared with a model that lists every reading, on 20,000 small and misleading texts and some 50,000 small replacements.
- That it notices when its budget is too small.
- That a repair gives what a careful search and replace would have written, with no entries merged or split, on 5,000 generated settings and a few large ones. On some 40,000 replacements in settings that are crowded so as to mislead it, a different text is never called repaired.
