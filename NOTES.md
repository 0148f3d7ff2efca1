# Notes

## Rules that must always hold
1. Valid text comes back unchanged, whatever the budget.
2. A repair changes only counts, and lists each one that it changed. The text that comes back is valid, and the value that comes back is what that text says.
3. Among the readings with the fewest doubts, the one with the fewest corrections wins.
4. A tie or an exhausted budget is always reported, and the search never takes more steps than its budget.
5. A text is called repaired only when it has exactly one reading without doubts, and no length in that reading looks stale. So my entries are never merged or split without a warning, just because that needs fewer corrections. If a search and replace leaves my text invalid, and the text I meant has no doubts, I get that text or a warning, unless every stale length in a string that's left alone still fits by chance.
6. Each value in a dump gets the answer that its content would get alone, with the whole budget to itself, and none stops the others. The exception is that `:repaired` becomes `:doubtful`, with the same reading, if a count to be corrected is written with a backslash. Only values are reported, and only the listed counts of the repaired ones change. So the new dump loads as the old one does, but with those values' repaired texts, and repairing it again changes nothing.
7. A skipped table's rows come back byte for byte, and nothing in them is searched, counted or reported. Skipping changes nothing for a value in another table, not even its offset or line.
8. What a trigger's or view's properly quoted strings hold never changes what's done to my rows.
9. A dump in which a literal, a backtick, a `/*` comment or a row is never closed fails with the offset where that opens. If a statement ends straight after the `VALUES` that starts its rows, or after the comma that follows a row, that's such a row, and opens at the `VALUES` or the comma.
10. A dump that fails or is refused gives no new dump, and nor does a command that's refused. A refusal comes before any other failure, and neither depends on what's skipped.
11. Time grows in proportion to the dump, even one of 50 MB on a single line.

## Doubts, and lengths that look stale
- A reading has one doubt for each value that it hides in a string whose count it changes, one for each key or value that a list has beyond its stated size, and one for each list that's shorter than stated.
- A value is hidden if it's spelled out where one could start: at the start of the string, or straight after `";`, `}` or another value's opening. What a nested serialized string holds is read, and so isn't hidden.
- A length that looks stale makes a text `:doubtful` that would be `:repaired`. It isn't a doubt, doesn't affect which reading wins, and takes no steps of the budget. It's stated by an opening (`s:`, `E:`, `O:` or `C:`) that's either *unread* or a *misfit*.
- An opening is unread if it's in a stale string or payload, anywhere but where a value could start.
- An opening is a misfit if it's in a string or payload that's left alone, however deep, and doesn't fit there. That goes for keys and enum cases too, and for strings inside a nested string that's being repaired. It fits if any class name is as long as stated, and any string or payload has its closer just where its count says, wholly within the content that was left alone. List sizes there don't matter, and what runs past the content's end isn't an opening.

## Other rules
- Only the quoted format is read: `s:5:"hello";`, and not SPEC.md's `s:5:hello`.
- A text is valid even if a serialized string inside it is damaged. To repair what a string that's left alone holds, pass its bytes to `repair`.
- A step reads one token, or tries one ending of a string. Where many stale counts fit other endings by chance, the steps grow with the square of their number, and 50 KB of look-alike nested strings can be too much. The budget doesn't cover indexing a damaged text, which can take 50 times its size in memory.
- `:out_of_budget` leaves out the best reading so far if that's too deep.
- The payload of an `ArrayObject` or its like isn't one value, and isn't repaired inside. Only its own length is corrected.
- If a second reading without doubts, or one of two tied readings, nests more than 4,096 deep, `repair` fails with `:too_deep`. It also does, without a search, if a stale count leads the strict parser that deep, though the text that was meant may be shallow.
- Whitespace may follow the value, and is kept. Nothing else may, and nothing may come before it.
- A count may have leading zeros. An integer or a count that doesn't fit in 64 signed bits isn't read, and nor is PHP's obsolete `S:` string.
- A float that's too large for 64 bits, such as `d:1e999;`, isn't read, and nor is a count with a sign. `INF` and `NAN` may have a sign.
- A class name isn't empty, and holds no `"`, `;` or `}`.

## Other rules for dumps
- A value is a literal that's a whole field of a row, perhaps after one word such as `_binary`, and whose unescaped content begins with an opening that states a count. Counts measure that content, and every escape stays as it's written.
- A dump is refused at offset 0 if it begins with the bytes 1F 8B (`:gzip`), or with FF FE or FE FF (`:utf16`). A character set is refused at the first `SET` that gives one.
- A table is a word, a name in backticks or a literal, or several of those joined by dots. A word is made of letters, digits, `_`, `$` and bytes above 127. A doubled backtick doesn't close a name, and a backslash in one is an ordinary byte.
- A name to skip is compared, byte for byte, with the last part of a statement's table, once its backticks or quotes are undone. A part in quotes has its escapes undone, like any literal. There are no patterns, and a name that matches no table, or is given twice, does no harm.
- A UTF-8 byte order mark at the very start of a dump is passed over and kept, and counts in offsets. Anywhere else, its bytes are part of a word.
- Inside a comment that opens with `/*!` or `/*M!`, literals, backticks and comments count as they do outside, and it ends at the first `*/` that's in none of them. Any `/*` inside it opens a plain comment. If something inside it is never closed, the failure is where that opens. It holds no rows and ends no statement.
- The words `SET NAMES` count anywhere in a statement, with any whitespace or comments between them, and inside `/*! … */` and `/*M! … */`, but not in a literal, backticks or any other comment. The digits straight after `/*!` or `/*M!` are a version, so they count in `/*!40101SET NAMES sjis*/`. Case doesn't matter, and the character set may be in quotes or backticks. The refusal gives it in lower case.
- An `INSERT` that has `ROW(…)`, or stands inside `/*! … */`, is passed over with no report.
- Any words may stand before `INTO`. Only parenthesized lists and `PARTITION` may stand between the table and `VALUES`, so the `VALUES(v)` of `ON DUPLICATE KEY UPDATE` isn't a row. The rows end at the first one that no comma and row follow. A comma there is only a failure if the statement ends straight after it.
- A list of columns or any other parenthesis that's left open isn't a failure, unless it's in a row.
- `DELIMITER` means nothing, so an `INSERT` that follows a `;` in a stored procedure's body is read like any other.
- `--` always starts a comment, though MySQL needs whitespace after it, so a row such as `(5--3,'x')` is misread, and inside `/*! … */` it hides a `*/` on the same line. Only an LF ends a `--` or `#` comment.
- A first field is given with any word before it and any comment inside it, and may be empty.
- Only a backslash among a count's own digits makes a value `:doubtful`. One before a colon beside the count doesn't.
- The demo cuts a table or a first field at 1,000 bytes.
- The demo doesn't take `--dump` or `--skip` for the name after `--skip`, so that a forgotten name is noticed. Any other argument there is a name, even an empty one.
- The demo names just the first argument that it doesn't know, and shows its usage. It does so before it finds fault with a `--skip`. Without `--dump`, it gives the fault of the first `--skip`.
