# Reviews

## 2027-01-09, at 7844e86
One bug, in reading a dump. I found none in repairing a single text, or in skipping tables.

### Bug: `*/` in a trigger's string hides the values after it, or fails a whole dump
mysqldump writes triggers by default, inside `/*! … */`, as it does views. Give this to `demo --dump`:

    DELIMITER ;;
    /*!50003 CREATE*/ /*!50003 TRIGGER d BEFORE INSERT ON jobs FOR EACH ROW SET NEW.cron = '*/5 * * * *' */;;
    DELIMITER ;
    INSERT INTO `opt` VALUES (1,'#fff'),(2,'s:8:\"new.example\";');

- **The right answer:** the 8 becomes 11, with `0 valid, 1 repaired, 0 left`, as it does with `'5 * * * *'` in the trigger. MySQL reads what's inside `/*! … */` as SQL, so the dump is whole, and row 2 is an ordinary stale value. README.md says to give it mysqldump's output, and that exit code 0 means that no value is left damaged.
- **What it did:** it left the 8, said `0 valid, 0 repaired, 0 left`, and exited with 0. So README.md's `&& mysql shop < new.sql` would load the damaged value with no warning. It does the same with `'it\'s'` for `'#fff'`.
- With `'red'` for `'#fff'`, it writes no dump, says `the literal that opens at byte 175 is never closed`, and exits with 2. A trigger with `'*/*'` failed a dump too.

The ticket for dumps said that a comment runs from `/*` to `*/`, and that quotes in it mean nothing, so the program follows its words. But neither README.md nor NOTES.md names this gap, and the owner's answer on `/*! … */` was about an `INSERT` inside one. There's no MySQL here, so how it reads this is from my own knowledge.

### For the owner to decide
I tried each of these. They look deliberate, but could hurt a user.
1. **A broken row in a skipped table can still stop the job.** With `--skip log`, a dump that has `INSERT INTO log VALUES (1,'x';` or `INSERT INTO log VALUES (1,'O'Brien');` exits with 2 and gives no dump. The ticket says that skipped rows mustn't hold up the job, however broken. This is the open question in NOTES.md.
2. **A `--skip` that's written wrongly skips nothing, and nothing says so.** `--skip=opt`, `--skip x opt` and `--skip x,opt` all rewrite `opt` and exit with 0. So does `--skip shop.opt`, for the table `shop.opt`.
3. **Input that isn't read at all passes as clean.** A gzipped dump, or one in UTF-16, gives `0 valid, 0 repaired, 0 left` and exit code 0. Nor is there a report of a stale value in hex, in a session such as `url|s:3:"hello";`, or in an `INSERT` straight after a byte order mark where two dumps were joined.
4. **A dump that's cut between rows passes as whole.** One that ends with `VALUES (1,'…'),` exits with 0.
5. **Some texts are called repaired or valid when they aren't right.**
   - The prose `s:5:"hello"; is how PHP writes $x = "hello";` has its 5 made 37.
   - `a:1:{s:3:"css";s:500:"a{content:"x";}`, which was cut short, has its 500 made 12, so the loss is hidden.
   - `s:12:"s:3:"hello";";` is valid, and `s:9:"{"v":"s:3:\"hello\";"}";` is repaired. Both keep the stale 3.
   - `a:2:{i:0;s:1:"ab";i:1;s:18:"x|s:9:"ab";cdefg";";}` is repaired, whether or not the 9 only fits by chance.
   - In a PostgreSQL or SQLite dump, the good value `'s:3:"a\b";'` has its 3 made 2.
6. **A value that's cut short just after a `}` can use up the budget at 1 KB.** A list of 20 small lists that lacks its last `}` is `:out_of_budget`. A dump of 100 of them, about 140 KB, took 49 seconds. Skipping doesn't help if they share a table with values that matter, and the demo can't be given a smaller budget.

### What else I tried
- 200,000 generated settings, with objects, nested strings, CSS and escapes, against what a careful replacement would have written. Some 80,000 were damaged. One was `:ambiguous`, and all the rest came back exactly.
- About a million small misleading values in dumps. None panicked, only digits changed, those with a warning stayed as they were, and a second run changed nothing. On 4,000 of them, the answer alone agreed with that in the dump.
- 1,600 dumps with tables skipped, whose names were quoted, dotted, repeated, keywords or not UTF-8. Skipped rows came back whole, and the others got the answers that they get with nothing skipped.
- The edges of numbers, counts and depth; values of up to 1.5 MB that are full of closers, or whose counts fit by chance; a dump of 4.4 GB; slow pipes on all three streams; the demo piped into itself; and both of README.md's programs, from another project.
