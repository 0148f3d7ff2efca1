# Notes

## Open questions
- **Should a damaged text get a warning when a nested string's own count fits, but the counts inside it don't?** It was settled that such a string is left alone. But two replacements that cancel out, such as `http:` to `https:` and a name that's a byte shorter, then give a text that's called repaired and still has stale counts, against rule 8. Offering the inner repair as a second reading would make it `:ambiguous`, and would also warn about nested text that was broken all along.
- **Should the payloads of `ArrayObject` and its like be repaired inside?** PHP before 7.4 writes them as `C:…{x:i:0;a:1:{…};m:a:0:{}}`, which isn't one value. Only the payload's length is corrected, with a warning. Repairing the rest needs each class's own format.
- **Is `:out_of_budget` good enough for a few hundred look-alike nested strings?** If a replacement makes each of their counts fit a later ending, 400 of them in 50 KB can use up the default budget. A larger budget gets further, at some 350 bytes a step. Doing better needs a sharper way to rule out readings that can't finish.
- **What if the second reading without doubts nests more than 4,096 deep?** It can't be returned, and calling the first one repaired would break rule 7. So `repair` fails with `:too_deep`, as it does when one of two tied readings is too deep.
- **What if a stale count leads the strict parser into a string that holds 4,096 openings of lists?** `repair` fails with `:too_deep` and doesn't search, though the text that was meant may be shallow. Searching would find it, but a text that really is too deep could then get `:out_of_budget`.

## Rules that must always hold
1. Valid text comes back unchanged, whatever the budget.
2. A repair changes only counts, and lists each one that it changed. The content between them is never touched.
3. The text that comes back is valid, and the value that comes back is what that text says.
4. Among the readings with the fewest doubts, the one with the fewest corrections wins.
5. A tie or an exhausted budget is always reported, and the search never takes more steps than its budget.
6. My entries are never merged or split without a warning, just because that needs fewer corrections.
7. A text is called repaired only when it has exactly one reading without doubts.
8. If a search and replace leaves my text invalid, and the text I meant has no doubts, I get that text or a warning, and never a different text called repaired.

## Other rules
- Only the quoted format is read: `s:5:"hello";`, and not SPEC.md's `s:5:hello`.
- A text is valid even if a serialized string inside it is damaged. In a damaged text too, a string that ends where its count says is left alone. To repair what such a string holds, pass its bytes to `repair`.
- A reading has one doubt for each value that it hides in a string whose count it changes, one for each key or value that a list has beyond its stated size, and one for each list that's shorter than stated.
- A value is hidden if it's spelled out where one could start: at the start of the string, or straight after `";`, `}` or another value's opening. What a nested serialized string holds is read, and so isn't hidden.
- An opening that states a length (`s:`, `E:`, `O:` or `C:`) anywhere else in a stale string or payload isn't a doubt, and doesn't affect which reading wins. But a text that would be `:repaired` is then `:doubtful`, since that length may be stale too.
- Whitespace may follow the value, and is kept. Nothing else may, and nothing may come before it.
- A count may have leading zeros. An integer or a count that doesn't fit in 64 signed bits isn't read, and nor is PHP's obsolete `S:` string.
- A float that's too large for 64 bits, such as `d:1e999;`, isn't read, and nor is a count with a sign. `INF` and `NAN` may have a sign.
- A class name isn't empty, and holds no `"`, `;` or `}`.
