# Notes

## Open questions
- **Which format?** SPEC.md writes `s:5:hello`, and gives no form for a list. We take it to mean PHP's `serialize`, where that string is `s:5:"hello";`. The form without quotes isn't read.
- **Which readings should the search find?** If it found them all, the fewest corrections would often destroy the data: one string can swallow a hundred stale ones, and so "save" a hundred corrections. So a reading has *doubts* (below), and the search finds only the readings with the fewest doubts. Among those, the fewest corrections wins.
- **May a list's size be corrected?** SPEC.md says that counts go wrong, but speaks only of trying string endings. We correct sizes too, and report such a reading as doubtful, since replacing text doesn't change a size.
- **Is a text valid if only a serialized string inside it is damaged?** We say yes, so it comes back unchanged. In a damaged text too, a string that ends where its count says is left alone. To repair what such a string holds, pass its bytes to `repair`.

## Rules that must always hold
1. Valid text comes back unchanged, whatever the budget.
2. A repair changes only counts, and lists each one that it changed. The content between them is never touched.
3. The text that comes back is valid, and the value that comes back is what that text says.
4. Among the readings found, the one with the fewest corrections wins.
5. A tie or an exhausted budget is always reported, and the search never takes more steps than its budget.
6. My entries are never merged or split without a warning, just because that needs fewer corrections.

## Other rules
- A reading has one doubt for each value that it hides in a string whose count it changes, one for each key or value that a list has beyond its stated size, and one for each list that's shorter than stated.
- A value is hidden if it's spelled out where one could start: at the start of the string, or straight after `";`, `}` or another value's opening. What a nested serialized string holds is read, and so isn't hidden.
- Whitespace may follow the value, and is kept. Nothing else may, and nothing may come before it.
- A count may have leading zeros. An integer or a count that doesn't fit in 64 signed bits isn't read, and nor is PHP's obsolete `S:` string.
- A class name isn't empty, and holds no `"`, `;` or `}`.
