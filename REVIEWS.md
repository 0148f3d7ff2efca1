# Reviews

## 2027-01-09, at 7844e86
One bug, in reading a dump. I found none in repairing a single text, or in skipping tables.

### Bug: `*/` in a trigger's string hides the values after it, or fails a whole dump
mysqldump writes triggers by default, inside `/*! … */`, as it does views. Give this to `demo --dump`:

    DELIMITER ;;
    /*!50003 CREATE*/ /*!50003 TRIGGER d BEFORE INSERT ON jobs FOR EACH ROW SET NEW.cron = '*/5 * * * *' */;;
    DELIMITER ;
    INSERT INTO `opt` VALUES (1,'#fff'),(2,'s:8:\"new.example\";');

- **The right answer:** the 8 becomes 11, with `0 valid, 1 repaired, 0 left`, as it does with `'5 * * * *'` in the trigger. MySQL reads what's inside `/*! … */` as SQL, so the dump is whole, and row 2 is an ordinary stale value. README.md says to give it mysqldump's output, and that exit code 0 means that no value is left damaged.
- **What it did:** it left the 8, said `0 valid, 0 repaired, 0 left`, and exited with 0. So README.md's `&& mysql shop < new.sql` would load the damaged value with no warning. It does the same with `'it\'s'` for `'#fff'`.
- With `'red'` for `'#fff'`, it writes no dump, says `the literal that opens at byte 175 is never closed`, and exits with 2. A trigger with `'*/*'` failed a dump too.

The ticket for dumps said that a comment runs from `/*` to `*/`, and that quotes in it mean nothing, so the program follows its words. But neither README.md nor NOTES.md names this gap, and the owner's answer on `/*! … */` was about an `INSERT` inside one. There's no MySQL here, so how it reads this is from my own knowledge.

### For the owner to decide
I tried each of these. They look deliberate, but could hurt a user.
1. **A broken row in a skipped table can still stop the job.** With `--skip log`, a dump that has `INSERT INTO log VALUES (1,'x';` or `INSERT INTO log VALUES (1,'O'Brien');` exits with 2 and gives no dump. The ticket says that skipped rows mustn't hold up the job, however broken. This is the open question in NOTES.md.
2. **A `--skip` that's written wrongly skips nothing, and nothing says so.** `--skip=opt`, `--skip x opt` and `--skip x,opt` all rewrite `opt` and exit with 0. So does `--skip shop.opt`, for the table `shop.opt`.
3. **Input that isn't read at all passes as clean.** A gzipped dump, or one in UTF-16, gives `0 valid, 0 repaired, 0 left` and exit code 0. Nor is there a report of a stale value in hex, in a session such as `url|s:3:"hello";`, or in an `INSERT` straight after a byte order mark where two dumps were joined.
4. **A dump that's cut between rows passes as whole.** One that ends with `VALUES (1,'…'),` exits with 0.
5. **Some texts are called repaired or valid when they aren't right.**
   - The prose `s:5:"hello"; is how PHP writes $x = "hello";` has its 5 made 37.
   - `a:1:{s:3:"css";s:500:"a{content:"x";}`, which was cut short, has its 500 made 12, so the loss is hidden.
   - `s:12:"s:3:"hello";";` is valid, and `s:9:"{"v":"s:3:\"hello\";"}";` is repaired. Both keep the stale 3.
   - `a:2:{i:0;s:1:"ab";i:1;s:18:"x|s:9:"ab";cdefg";";}` is repaired, whether or not the 9 only fits by chance.
   - In a PostgreSQL or SQLite dump, the good value `'s:3:"a\b";'` has its 3 made 2.
6. **A value that's cut short just after a `}` can use up the budget at 1 KB.** A list of 20 small lists that lacks its last `}` is `:out_of_budget`. A dump of 100 of them, about 140 KB, took 49 seconds. Skipping doesn't help if they share a table with values that matter, and the demo can't be given a smaller budget.

### What else I tried
- 200,000 generated settings, with objects, nested strings, CSS and escapes, against what a careful replacement would have written. Some 80,000 were damaged. One was `:ambiguous`, and all the rest came back exactly.
- About a million small misleading values in dumps. None panicked, only digits changed, those with a warning stayed as they were, and a second run changed nothing. On 4,000 of them, the answer alone agreed with that in the dump.
- 1,600 dumps with tables skipped, whose names were quoted, dotted, repeated, keywords or not UTF-8. Skipped rows came back whole, and the others got the answers that they get with nothing skipped.
- The edges of numbers, counts and depth; values of up to 1.5 MB that are full of closers, or whose counts fit by chance; a dump of 4.4 GB; slow pipes on all three streams; the demo piped into itself; and both of README.md's programs, from another project.

## 2027-01-09, at 12191c7
A second review of the same code, which looked where the first didn't. I found no new bug. The trigger bug above is still there. There's no MySQL or PHP here, so what they do is from my own knowledge.

### For the owner to decide
I tried each of these. The program does what the tickets say, and exits with 0 unless I say otherwise.
1. **A dump in the wrong character set has its good values broken.** Say that an application connects in latin1, and has stored `s:4:"café";`. README.md's plain `mysqldump shop` writes that in UTF-8. The demo makes the 4 a 5 and calls it repaired, and once it's loaded back the 5 is wrong. In a Shift JIS dump, the good `s:4:"表示";` has its 4 made 3. README.md names both gaps, but well below its commands, which have no `--default-character-set`. The dump's own `SET NAMES sjis` draws no warning.
2. **Leftovers after a good value can be taken into it.** If a short value is written over a longer one, a file may hold `a:1:{i:0;s:2:"hi";}o, whole world";}`. PHP reads `hi` from that. The demo makes the 2 a 19, so the string becomes `hi";}o, whole world`. The text can't tell that from a stale count, but it isn't among README.md's four limits.
3. **One stored routine that was made under `NO_BACKSLASH_ESCAPES` spoils an otherwise ordinary dump.** After `CREATE FUNCTION f(p text) RETURNS text RETURN REPLACE(p,'\','/');`, the stale value in `INSERT INTO t VALUES (1,'#fff'),(2,'s:1:"ab";');` is neither repaired nor reported. If the function comes last, the dump fails as "never closed", with exit code 2. That's the harm of the trigger bug, with no `/*! … */` in it.
4. **More stale values that give `0 valid, 0 repaired, 0 left`:**
   - one with a space before it, as in `' s:1:"ab";'`, though WordPress trims a value before it reads it;
   - those in the first `INSERT` after a line such as `use shop` or `DELIMITER //`, which the `mysql` client takes without a `;`;
   - those in `INSERT t VALUES`, `INSERT INTO t VALUE` or `INSERT INTO t SET`, which the owner has chosen to leave unread.
5. **A file's name is ignored.** `demo --dump replaced.sql` reads standard input. If that's empty, as under cron, it writes an empty dump.

### What else I tried
- **Changes of encoding,** on 160,000 damaged settings with HTML, scripts, JSON, objects and nested strings: encoded again once or twice, converted to Windows-1252 or ASCII, or stripped of emoji, CRs, NULs or backslashes. All came back exactly. Of 40,000 more that had two or three changes at once, 70 were `:doubtful`, 111 were valid with stale counts inside a nested string or payload, and the rest came back exactly.
- **Every length of replacement,** from 69 bytes shorter to 40 longer, so that counts often fit by chance. In 825,000 texts, a wrong one was never called repaired, even with sessions and `ArrayObject`s in them. Three parsed strictly by chance, and so were valid. Lists of 1,000 look-alike entries, of 50 to 80 KB, ran out of budget at up to 4 lengths in 90. README.md gives these limits.
- **The demo's surroundings:** a full disk, a limit on file size or memory, closed and non-blocking streams, a connection that's reset, and signals while it reads, searches and writes. With `--dump`, it never exited with 0 or 1 without a whole dump. Running out of memory exits with 102. All of 500,000 reports arrived, and control bytes in them were escaped.
- **Other tools' syntax,** written by hand: MariaDB's sandbox line, GTIDs, partitions, routines and triggers with quotes in their comments, CRLF, double quotes and row aliases. Each stale value was repaired.
- **Size and depth:** a string of 200 MB, and 4,096 levels repaired, copied and compared from another project, also in concurrent and isolated tasks. Indexing stayed within README.md's 50 times. Entries keep their readings, so a dump of 47 MB with 100,000 doubtful values took 640 MB.
