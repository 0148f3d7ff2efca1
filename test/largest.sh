#!/bin/sh
# Runs the largest inputs through the built demo, with the default budget.
set -eu

work=$(mktemp -d)
trap 'rm -rf "$work"' EXIT
stet build demo/main.stet -o "$work/demo"

# Writes $1 pages of settings that mention example.org, with the counts for a name of $2 bytes.
settings() {
  awk -v pages="$1" -v name_size="$2" '
    function string(text, names) {
      return "s:" (length(text) + names * (name_size - 11)) ":\"" text "\";"
    }
    function meta(page, size,    path) {
      path = "https://example.org/" page ".png"
      return "a:1:{s:5:\"image\";s:" (length(path) + size - 11) ":\"" path "\";}"
    }
    BEGIN {
      printf "a:%d:{", pages
      for (page = 0; page < pages; page++) {
        printf "%sa:3:{", string("page" page, 0)
        printf "%s%s", string("url", 0), string("https://example.org/" page, 1)
        printf "%s%s", string("title", 0), string("A title of ordinary length, for page " page, 0)
        printf "%s%s}", string("meta", 0), string(meta(page, name_size), 1)
      }
      printf "}"
    }'
}

# README.md says that the default budget repairs about 5 MB.
settings 25200 15 > "$work/damaged"
settings 25200 11 > "$work/meant"
test "$(wc -c < "$work/damaged")" -ge 5000000
"$work/demo" < "$work/damaged" 2> "$work/log" | cmp - "$work/meant"
test "$(wc -l < "$work/log")" -eq 75600

# A stale length at the far end of 5 MB that's left alone gets a warning, and a right one doesn't.
settings 25200 11 > "$work/inner"
beside_stale_string() {
  printf 'a:2:{i:0;s:%d:"ab";i:1;s:%d:"' "$1" "$(($(wc -c < "$work/inner") + 12))"
  cat "$work/inner"
  printf 's:%d:"hello";";}' "$2"
}

beside_stale_string 2 5 > "$work/meant"
beside_stale_string 1 5 | "$work/demo" 2> "$work/log" | cmp - "$work/meant"
status=0
beside_stale_string 1 3 | "$work/demo" > "$work/output" 2> "$work/log" || status=$?
test "$status" -eq 1
test ! -s "$work/output"
grep -q "is doubtful" "$work/log"

# Three times as many stale settings run out, and nothing is written.
settings 75000 15 > "$work/damaged"
status=0
"$work/demo" < "$work/damaged" > "$work/output" 2> "$work/log" || status=$?
test "$status" -eq 1
test ! -s "$work/output"
grep -q "ran out of steps" "$work/log"

# Valid text of that size needs no steps.
settings 75000 11 > "$work/meant"
"$work/demo" < "$work/meant" | cmp - "$work/meant"
