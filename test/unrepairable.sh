#!/bin/sh
# Runs texts that can't be repaired through the built demo. Its `main` fails on them, so only the
# built program shows the message and the exit code.
set -eu

work=$(mktemp -d)
trap 'rm -rf "$work"' EXIT
stet build demo/main.stet -o "$work/demo"

why="error: the serialized text has damage that no change to its counts would repair"
for text in 'a:1:{i:0;s:5:"he' ''; do
  status=0
  printf '%s' "$text" | "$work/demo" > "$work/output" 2> "$work/log" || status=$?
  test "$status" -eq 1
  test ! -s "$work/output"
  test "$(cat "$work/log")" = "$why"
done
