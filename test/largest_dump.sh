#!/bin/sh
# Runs dumps of 50 MB on a single line through the built demo. None of them would finish if time
# grew with the square of the dump.
set -eu

work=$(mktemp -d)
trap 'rm -rf "$work"' EXIT
stet build demo/main.stet -o "$work/demo"

# Repairs $work/dump, and expects the exit code $1, the output in the file $2 and the last line $3.
# Any other arguments are the demo's.
expect() {
  code=$1 output=$2 totals=$3
  shift 3
  test "$(wc -c < "$work/dump")" -ge 50000000
  test "$(wc -l < "$work/dump")" -eq 0
  status=0
  timeout 120 "$work/demo" --dump "$@" < "$work/dump" > "$work/output" 2> "$work/log" || status=$?
  test "$status" -eq "$code"
  cmp "$work/output" "$work/$output"
  test "$(tail -n 1 "$work/log")" = "$totals"
}

# Writes $2 $1 times.
repeated() { yes "$2" | head -n "$1" | tr -d '\n'; }

# Many rows, whose first value states the length $1.
rows() {
  printf 'INSERT INTO `wp_options` VALUES '
  repeated 525000 "(7,'a:1:{s:4:\\\"home\\\";s:$1:\\\"new.example\\\";}','a:0:{}','It\\'s text, and no value (at all); yes'),"
  printf '(0);'
}

rows 8 > "$work/dump"
rows 11 > "$work/meant"
expect 0 meant "525000 valid, 525000 repaired, 0 left"

# One row, whose long table and first field belong to every entry.
row() {
  printf 'INSERT INTO %s VALUES (%s' "$(repeated 200000 a_long_name_of_a_table)" "'"
  repeated 2000000 'a long first field. '
  printf "'"
  repeated 500000 ",'s:$1:\"ab\";'"
  repeated 20000 ",'a:1:{'"
  printf ');'
}

row 1 > "$work/dump"
row 2 > "$work/meant"
expect 1 meant "0 valid, 500000 repaired, 20000 left"
test "$(grep -c ': unrepairable$' "$work/log")" -eq 20000
expect 1 meant "0 valid, 500000 repaired, 20000 left" --skip log

# One literal, with an escape in every few bytes and many counts to correct.
literal() {
  printf "INSERT INTO t VALUES (1,'a:100000:{"
  repeated 100000 "i:0;s:$1:\\\"$(repeated 100 'ab\rc')\\\";"
  printf "}');"
}

literal 1 > "$work/dump"
literal 400 > "$work/meant"
expect 0 meant "0 valid, 1 repaired, 0 left"

# A skipped table, whose name isn't UTF-8, with 20,000 values that would each use up the budget.
junk=$(printf 'caf\351')
hopeless="'a:1:{$(repeated 200 'i:0;s:1:"ab";')}'"
with_junk() {
  printf 'INSERT INTO `%s` VALUES ' "$junk"
  repeated 20000 "(1,$hopeless),"
  printf "(0);INSERT INTO opt VALUES (1,'s:$1:\"ab\";');"
}

with_junk 1 > "$work/dump"
with_junk 2 > "$work/meant"
expect 0 meant "0 valid, 1 repaired, 0 left" --skip "$junk"

# Many statements, and many names to skip.
statements() {
  repeated 600000 "INSERT INTO log_20000 VALUES (1,'s:1:\"ab\";');INSERT INTO log_20001 VALUES (1,'s:$1:\"ab\";');"
}

statements 1 > "$work/dump"
statements 2 > "$work/meant"
expect 0 meant "0 valid, 600000 repaired, 0 left" $(seq 20000 | sed 's/^/--skip log_/')

# Parentheses that are never closed.
{ printf 'INSERT INTO t VALUES '; repeated 5000000 '(((((((((('; } > "$work/dump"
: > "$work/nothing"
expect 2 nothing "the row that opens at byte 21 is never closed"

# One executable comment, full of strings that hold its closer and of words that are nearly refused.
long_comment() {
  printf '/*!50003 '
  repeated 1500000 "SET /**/ SET NAMES '*/'; SET NAMES "
  printf "%s */;INSERT INTO t VALUES (1,'s:$2:\"ab\";');" "$1"
}

long_comment latin1 1 > "$work/dump"
long_comment latin1 2 > "$work/meant"
expect 0 meant "0 valid, 1 repaired, 0 left"

long_comment sjis 1 > "$work/dump"
why="SET NAMES at byte 52499999 gives sjis, where a backslash can be half of a character"
expect 2 nothing "the dump is refused: $why"

# A dump that can't be written is a failure too, and isn't taken for one with values left damaged.
if [ -w /dev/full ]; then
  status=0
  "$work/demo" --dump < "$work/meant" > /dev/full 2> "$work/log" || status=$?
  test "$status" -eq 2
fi
