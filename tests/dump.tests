// Repairs dumps that are written out by hand.

import recount {
  CharacterSet, DumpEntry, DumpRepair, Enclosure, Refused, Unclosed, Verdict, repair, repair_dump,
}
import ./samples { ambiguous_setting, log_and_opt, stale_literal, stale_row }

fn changes(answer: DumpRepair) -> List<(Int, Int, Int)> {
  answer.corrections.map(each => (each.start, each.end, each.actual))
}

fn places(answer: DumpRepair) -> List<(Int, Int, Text, Text)> {
  answer.entries.map(each => {
    (each.offset, each.line, each.table.utf8_lossy(), each.first_field.utf8_lossy())
  })
}

fn verdicts(answer: DumpRepair) -> List<Verdict> { answer.entries.map(each => each.verdict) }

test "a stale value is repaired in place, and a valid one is counted" {
  dump = "INSERT INTO `wp_options` VALUES "
    + `(7,'home','a:1:{s:4:\"home\";s:8:\"new.example\";}'),(8,'none','a:0:{}');`
  answer = repair_dump(dump)
  expect answer.dump == dump.replace("s:8:", "s:11:").bytes
  expect changes(answer) == [(63, 64, 11)] and answer.valid == 1
  expect places(answer) == [(42, 1, "`wp_options`", "7")] and verdicts(answer) == [:repaired]
}

test "counts measure the unescaped content, and the escapes stay" {
  first = `insert into t values (1,'s:8:"a\r\n\0\\\'''b";'),`
  dump = first + `(2,'s:1:"5\%\q";'),(3,_binary "s:1:""ab"";")`
  answer = repair_dump(dump)
  expect answer.dump.utf8_lossy() == first + `(2,'s:4:"5\%\q";'),(3,_binary "s:2:""ab"";")`
  expect changes(answer) == [(55, 56, 4), (82, 83, 2)] and answer.valid == 1
  expect places(answer) == [(52, 1, "t", "2"), (79, 1, "t", "3")]
  expect verdicts(answer) == [:repaired, :repaired]
}

test "a nested count is corrected too" {
  answer = repair_dump(`REPLACE INTO db.t VALUES ('k','s:12:\"s:5:\"goodbye\";\";');`)
  expect answer.dump == `REPLACE INTO db.t VALUES ('k','s:14:\"s:7:\"goodbye\";\";');`.bytes
  expect changes(answer) == [(33, 35, 14), (40, 41, 7)]
  expect answer.corrections.map(each => (each.stated, each.nesting)) == [(12, 0), (5, 1)]
  expect places(answer) == [(30, 1, "db.t", "'k'")]
}

test "nothing but values is changed or reported" {
  no_values = [
    `-- it's a dump`,
    "# " + stale_row(),
    `/* ' */ UPDATE t SET v = 's:1:"ab";';`,
    "INSERT INTO `it's` VALUES " + `(1,CONCAT('s:1:"ab";',''),'see s:1:"ab";','i:5;',NULL);`,
  ].join("\n")
  dump = each(no_values, "")
  answer = repair_dump(dump)
  expect answer.dump == dump.bytes
  expect answer.corrections.is_empty() and answer.valid == 0 and answer.entries.is_empty()
}

test "a warning or a failure leaves its value alone, and doesn't stop the others" {
  dump = [
    `INSERT IGNORE INTO t (id, v) VALUES`,
    `( 1, 'a:2:{i:0;N;}'),`,
    `( 2, 'a:1:{i:0;s:5:"he'),`,
    `( 3, 's:1:"a);b";');`,
  ].join("\n")
  answer = repair_dump(dump)
  expect answer.dump == dump.replace("s:1:", "s:4:").bytes and changes(answer) == [(92, 93, 4)]
  expect places(answer) == [(41, 2, "t", "1"), (63, 3, "t", "2"), (89, 4, "t", "3")]
  expect verdicts(answer) is [:doubtful(reading), :unrepairable, :repaired]
    and reading.text == `a:1:{i:0;N;}`.bytes
}

test "a budget of 0 repairs nothing, and is enough for a valid value" {
  dump = stale_row(ending: `,(2,'s:2:"ab";');`)
  answer = repair_dump(dump, budget: 0)
  expect answer.dump == dump.bytes and answer.corrections.is_empty() and answer.valid == 1
  expect places(answer) == [(24, 1, "t", "1")] and verdicts(answer) == [:out_of_budget(none)]
}

test "each value has the whole budget to itself" {
  var least = 0
  while repair(`s:1:"ab";`, least) is not :repaired(_) { least += 1 }
  dump = "INSERT INTO t VALUES " + List.filled(1_000, "(1,{stale_literal})").join(",")
  answer = repair_dump(dump, least)
  expect answer.dump == dump.replace("s:1:", "s:2:").bytes
  expect verdicts(answer) == List.filled(1_000, Verdict.repaired)
  expect verdicts(repair_dump(dump, least - 1)).count(each => each is :out_of_budget(_)) == 1_000
}

test "a stale count that's written with a backslash is doubtful" {
  dump = `INSERT INTO t VALUES (1,'s:\5:"";');`
  answer = repair_dump(dump)
  expect answer.dump == dump.bytes and answer.corrections.is_empty()
  expect places(answer) == [(24, 1, "t", "1")]
  :repaired(reading) = repair(`s:5:"";`) else panic("not repaired")
  expect verdicts(answer) == [:doubtful(reading)] and reading.text == `s:0:"";`.bytes
}

test "one stale count with a backslash keeps all of its value's counts as they are" {
  dump = `INSERT INTO t VALUES (1,'a:1:{s:9:"k";s:1\2:"v";}');`
  answer = repair_dump(dump)
  expect answer.dump == dump.bytes and verdicts(answer) is [:doubtful(_)]
}

test "a backslash beside a stale count, or in a right one, doesn't stop a repair" {
  expect repair_dump(`INSERT INTO t VALUES (1,'a:\1:{s:\1:"k";\s\:10\:\"v\";}');`).dump
    == `INSERT INTO t VALUES (1,'a:\1:{s:\1:"k";\s\:1\:\"v\";}');`.bytes
}

test "a dump that's cut short fails where its literal or its row opens" {
  expect repair_dump(stale_row(ending: `,(2,'s:1:`)) fails Unclosed { what: :literal, offset: 40 }
  expect repair_dump(stale_row(ending: `,(2;`)) fails Unclosed { what: :row, offset: 37 }
}

test "a tie, an ambiguity and a value that's too deep are reported as they would be alone" {
  tied = `a:2:{i:0;s:2:"a";i:1;s:2:"b";i:2;s:2:"c";}`
  deep = `a:1:{i:0;`.repeat(4_097) + "N;" + "}".repeat(4_097)
  dump = "INSERT INTO t VALUES ('{tied}','{ambiguous_setting}','{deep}');"
  answer = repair_dump(dump)
  expect answer.dump == dump.bytes
  expect verdicts(answer) is [:tied(one, other), :ambiguous(first, second), :too_deep]
    and repair(tied) == :tied(one, other)
    and repair(ambiguous_setting) == :ambiguous(first, second)
}

test "lines are counted by LF bytes, wherever those stand" {
  dump = "/*\n*/\r\nINSERT INTO t VALUES\r('\\n','s:1:\"\n\";',\n's:0:\"\n\";','s:0:\"a\";')"
  expect repair_dump(dump).entries.map(each => each.line) == [5, 6]
}

test "bytes that aren't UTF-8 are kept" {
  dump = concat(["INSERT INTO t", [0xe9], " VALUES ('", [0xff, 0], `','s:5:"caf`, [0xe9], `";')`])
  answer = repair_dump(dump)
  expect answer.dump == dump.replace("s:5:", "s:4:")
  expect answer.entries[0].table == ['t', 0xe9]
  expect answer.entries[0].first_field == ['\'', 0xff, 0, '\'']
}

test "a byte order mark is kept, and counts in offsets" {
  dump = concat([[0xef, 0xbb, 0xbf], stale_row()])
  answer = repair_dump(dump)
  expect answer.dump == dump.replace("s:1:", "s:2:") and changes(answer) == [(30, 31, 2)]
  expect places(answer) == [(27, 1, "t", "1")] and verdicts(answer) == [:repaired]
}

fn untouched(dump: [u8]) -> DumpRepair {
  DumpRepair { dump, corrections: [], valid: 0, entries: [] }
}

test "a skipped table is copied, and offsets and lines still count it" {
  answer = repair_dump(log_and_opt, skip: ["log"])
  expect answer.dump == log_and_opt.replace("(1,'s:1:", "(1,'s:2:").bytes
  expect changes(answer) == [(112, 113, 2)] and answer.valid == 0
  expect places(answer) == [(109, 2, "`opt`", "1")] and verdicts(answer) == [:repaired]
}

test "a name that matches no table does no harm" {
  answer = repair_dump(log_and_opt, skip: [each("cache", "", "l*", "lo%", "`log`")])
  expect answer == repair_dump(log_and_opt)
  expect changes(answer) == [(54, 55, 2), (112, 113, 2)] and answer.valid == 1
  expect answer.entries.map(each => each.offset) == [28, 51, 109]
  expect verdicts(answer) == [:unrepairable, :repaired, :repaired]
}

test "every table may be skipped, even twice, and needs no budget" {
  expect repair_dump(log_and_opt, each(0, 1_000_000), ["log", "opt", "log"])
    == untouched(log_and_opt)
}

test "a name is compared with the last part of a table, without its backticks or quotes" {
  skipped = stale_row(each("log", "shop.log", "`shop`.`log`", `"log"`))
  expect repair_dump(skipped, skip: ["log"]) == untouched(skipped)

  other = stale_row(each("Log", "log2", "log.t", "`shop.log`"))
  expect repair_dump(other, skip: ["log"]).dump == other.replace("s:1:", "s:2:").bytes
}

test "a name may hold a backtick" {
  dump = stale_row("`a``b`").replace("INSERT", "REPLACE")
  expect repair_dump(dump, skip: ["a`b"]) == untouched(dump)
}

test "a name needn't be UTF-8" {
  dump = concat(["INSERT INTO t", [0xe9], " VALUES (1,{stale_literal});"])
  expect repair_dump(dump, skip: [['t', 0xe9]]) == untouched(dump)
  expect repair_dump(dump, skip: [['t', 0xe8], "té"]) == repair_dump(dump)
}

test "only a statement's own table decides whether it's skipped" {
  dump = [
    `INSERT INTO log VALUES (1,'); INSERT INTO opt VALUES (1,"s:1:""ab"";");');`,
    `INSERT INTO opt (log) VALUES ('s:1:"log";');`,
    "INSERT INTO log VALUES (2,{stale_literal});",
  ].join("\n")
  answer = repair_dump(dump, skip: ["log"])
  expect answer.dump == dump.replace(`s:1:"log"`, `s:3:"log"`).bytes
  expect changes(answer) == [(108, 109, 3)] and answer.valid == 0
  expect places(answer) == [(105, 2, "opt", `'s:1:"log";'`)] and verdicts(answer) == [:repaired]
}

test "what's never closed is a failure in a skipped table too" {
  (row, what, offset) = each(
    ("(1", Enclosure.row, 23),
    ("(1,'", Enclosure.literal, 26),
    ("(1,`", Enclosure.name, 26),
    ("(1,/*", Enclosure.comment, 26),
  )
  dump = "INSERT INTO log VALUES {row};INSERT INTO opt VALUES (1);"
  expect repair_dump(dump, skip: ["log"]) fails Unclosed(given)
    and given == Unclosed { what, offset }
}

test "a trigger's string doesn't hide the values after it" {
  (color, offset) = each(("#fff", 170), ("red", 169))
  dump = [
    "DELIMITER ;;",
    "/*!50003 CREATE*/ /*!50003 TRIGGER d BEFORE INSERT ON jobs FOR EACH ROW "
      + "SET NEW.cron = '*/5 * * * *' */;;",
    "DELIMITER ;",
    "INSERT INTO `opt` VALUES (1,'{color}')," + `(2,'s:8:\"new.example\";');`,
  ].join("\n")
  answer = repair_dump(dump)
  expect answer.dump == dump.replace("s:8:", "s:11:").bytes
  expect changes(answer) == [(offset + 3, offset + 4, 11)] and answer.valid == 0
  expect places(answer) == [(offset, 4, "`opt`", "2")] and verdicts(answer) == [:repaired]
}

test "an executable comment ends outside its literals, names and comments, and holds no rows" {
  (comment, start) = each(
    ("/*!50001 VIEW v AS SELECT \"*/\" AS `a*/'` */;", 72),
    ("/*M!100100 SET @a = '*/' */;", 56),
    ("/*!50003 BEGIN /* don't */ SET @a = '*/'; -- it's */5\nEND */;", 89),
    (`/*M!999999\- enable the sandbox mode */`, 67),
    ("/* it's */", 38),
    ("/*! SELECT 1; {stale_row()} */;", 83),
  )
  expect changes(repair_dump("{comment}\n{stale_row()}")) == [(start, start + 1, 2)]
}

test "an executable comment that's never closed fails at the innermost thing that's open" {
  (dump, what, offset) = each(
    ("/*! SET @a = '*/';", Enclosure.comment, 0),
    ("/*! SET @a = 'b */;", Enclosure.literal, 13),
    ("/*! SET `a */;", Enclosure.name, 8),
    ("/*! SET /*! a;", Enclosure.comment, 8),
    ("/*! SET /*! a */;", Enclosure.comment, 0),
    ("/*M! SET -- a */;", Enclosure.comment, 0),
  )
  expect repair_dump(dump) fails Unclosed(given) and given == Unclosed { what, offset }
}

test "an unsafe character set is refused at its SET, whatever is skipped or left open" {
  (line, set, offset) = each(
    ("/*!40101 SET NAMES sjis */;", CharacterSet.sjis, 9),
    ("set names 'GBK';", CharacterSet.gbk, 0),
    ("SET NAMES big5; SELECT '", CharacterSet.big5, 0),
    ("/*!40101SET NAMES`cp932`", CharacterSet.cp932, 8),
    ("INSERT INTO t VALUES (1; SET NAMES gb18030; SET NAMES sjis;", CharacterSet.gb18030, 25),
  )
  expect repair_dump("{line}\n{stale_row()}", skip: [each("t", "u")]) fails Refused(given)
    and given == Refused { what: :character_set(set), offset }
}

test "a safe character set isn't refused, and nor are the words in a comment or a literal" {
  (line, start) = each(
    ("/*!40101 SET NAMES latin1 */;", 57),
    ("-- SET NAMES sjis", 45),
    ("/* SET NAMES sjis */", 48),
    ("SELECT 'SET NAMES sjis';", 52),
    ("/*! /*! SET NAMES sjis */ */", 56),
  )
  expect changes(repair_dump("{line}\n{stale_row()}")) == [(start, start + 1, 2)]
}

test "a dump that's cut where a row should start fails at the comma or the VALUES" {
  (dump, offset) = each(
    (stale_row(ending: ","), 36),
    (stale_row(ending: ", -- more\n;"), 36),
    ("INSERT INTO t VALUES", 14),
  )
  expect repair_dump(dump, skip: [each("t", "u")]) fails Unclosed(given)
    and given == Unclosed { what: :row, offset }
}

test "a dump needs no semicolon after its last row" {
  expect changes(repair_dump(stale_row(ending: ""))) == [(27, 28, 2)]
}

test "a client's command that has no semicolon hides the statement after it" {
  answer = repair_dump("use shop\n{stale_row()}\n{stale_row()}")
  expect changes(answer) == [(74, 75, 2)] and answer.valid == 0
  expect places(answer) == [(71, 3, "t", "1")] and verdicts(answer) == [:repaired]
}

test "an executable comment in a row adds no field, and doesn't end the row" {
  dump = stale_row("log") + "\n" + `INSERT INTO t VALUES (/*! 6, */7,'s:1:"ab";' /*! ); */);`
  answer = repair_dump(dump, skip: ["log"])
  expect changes(answer) == [(76, 77, 2)]
  expect places(answer) == [(73, 2, "t", "7")] and verdicts(answer) == [:repaired]
}

test "SET NAMES is refused even if only its NAMES is in an executable comment" {
  dump = `INSERT INTO t VALUES (1,'a:1:{'); ` + "SET /*!40101 NAMES */ `Big5`;"
  refusal = Refused { what: :character_set(:big5), offset: 34 }
  expect repair_dump(dump) fails Refused(given) and given == refusal
  expect repair_dump(dump, skip: ["t"]) fails Refused(given) and given == refusal
}
