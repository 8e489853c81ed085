#!/bin/sh
# Runs the built program, $PROGRAM, in an empty folder.
set -eu

expect_exit() {
  expected=$1
  shift
  code=0
  "$@" > out 2> err || code=$?
  [ "$code" = "$expected" ] || { echo "$*: exit code $code, not $expected: $(cat err)"; exit 1; }
}

# The sheet is a whole PPM file, and is the same whether it's printed or saved.
expect_exit 0 "$PROGRAM" --out saved.ppm
[ ! -s out ]
[ "$(head -n 3 saved.ppm | tr '\n' ' ')" = "P6 2608 4096 255 " ]
[ "$(wc -c < saved.ppm)" -eq $((17 + 2608 * 4096 * 3)) ]
expect_exit 0 "$PROGRAM"
cmp out saved.ppm

expect_exit 1 "$PROGRAM" --out missing/sheet.ppm
grep -q 'no such file or folder' err

expect_exit 0 "$PROGRAM" --help
grep -q usage out
