#!/bin/sh
# Runs the built program, $PROGRAM, in an empty folder.
set -eu

expect_exit() {
  expected=$1
  shift
  code=0
  "$@" > out 2> err || code=$?
  [ "$code" = "$expected" ] || { echo "$*: exit code $code, not $expected: $(cat err)"; exit 1; }
}

# The sheet is a whole PPM file, and is the same whether it's printed or saved.
expect_exit 0 "$PROGRAM" 7 --out saved.ppm
[ ! -s out ]
[ "$(head -n 3 saved.ppm | tr '\n' ' ')" = "P6 2608 4096 255 " ]
[ "$(wc -c < saved.ppm)" -eq $((17 + 2608 * 4096 * 3)) ]
expect_exit 0 "$PROGRAM" 7
cmp out saved.ppm

# A seed gives the same sheet in every build and on every machine. If the pictures were meant to
# change, look at the new sheet, and then put its checksum here.
sum=$(cksum < saved.ppm)
[ "$sum" = "1355365601 32047121" ] || { echo "seed 7's sheet has changed: $sum"; exit 1; }

# Another seed gives another sheet, and a seed has to be a whole number.
expect_exit 0 "$PROGRAM" -9223372036854775808
if cmp -s out saved.ppm; then exit 1; fi
expect_exit 2 "$PROGRAM"
expect_exit 2 "$PROGRAM" tuna
expect_exit 2 "$PROGRAM" 9223372036854775808

expect_exit 0 "$PROGRAM" 7 --swaps 3
if cmp -s out saved.ppm; then exit 1; fi
expect_exit 2 "$PROGRAM" 7 --swaps 4

expect_exit 1 "$PROGRAM" 7 --out missing/sheet.ppm
grep -q 'no such file or folder' err
if [ -c /dev/full ]; then expect_exit 1 sh -c '"$PROGRAM" 7 > /dev/full'; fi

# A film is printed or saved as a sheet is, and it and its cues fail in the same ways.
expect_exit 0 "$PROGRAM" 7 --rush 02 --out film.ppm
[ ! -s out ]
[ "$(wc -c < film.ppm)" -eq $((96 * (15 + 384 * 176 * 3))) ]
expect_exit 0 "$PROGRAM" 7 --rush 02
cmp out film.ppm
for cues in '' --cues; do
  expect_exit 1 "$PROGRAM" 7 --rush 02 $cues --out missing/film
  grep -q 'no such file or folder' err
  if [ -c /dev/full ]; then expect_exit 1 sh -c "\"\$PROGRAM\" 7 --rush 02 $cues > /dev/full"; fi
done

# Naming the toppings of a sheet makes that sheet's film.
expect_exit 0 "$PROGRAM" 7 --rush 013 --hurry 0 --swaps 1 --out swapped.ppm
expect_exit 0 "$PROGRAM" 7 --rush 013 --hurry 0 --wear omelette,salmon,roe
cmp out swapped.ppm

# A save that fails partway leaves the old film whole, and nothing beside it.
mkdir kept
cp film.ppm kept
expect_exit 1 sh -c 'trap "" XFSZ; ulimit -f 2000; "$PROGRAM" 8 --rush 02 --out kept/film.ppm'
cmp film.ppm kept/film.ppm
[ "$(ls -A kept)" = film.ppm ]

expect_exit 0 "$PROGRAM" --help
grep -q usage out
