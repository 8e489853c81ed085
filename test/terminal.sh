#!/bin/sh
# Runs the built program, $PROGRAM, on a real terminal, since a scenario test's isn't a device.
set -eu

if ! script -qec true /dev/null < /dev/null > /dev/null 2>&1; then
  echo "it needs util-linux's script, to make a terminal" > "$SKIP_FILE"
  exit 0
fi

failed=0

# Runs a command line, and leaves its exit code in $code and what the terminal got in ./screen.
on_terminal() {
  code=0
  SHELL=/bin/sh script -qec "$1" /dev/null < /dev/null > screen || code=$?
}

# The terminal gets one line that says why, and none of the sheet or the film.
expect_refused() {
  why=${2:-is a picture}
  on_terminal "\"\$PROGRAM\" 7 $1"
  if [ "$code" != 2 ] || [ "$(wc -l < screen)" -ne 1 ] || ! grep -q "$why" screen; then
    echo "7 $1: exit code $code, and the terminal got $(wc -c < screen) bytes"
    failed=1
  fi
}

# The whole sheet arrives in ./got, and the terminal gets nothing.
expect_delivered() {
  rm -f got
  on_terminal "\"\$PROGRAM\" 7 $1"
  if [ "$code" != 0 ] || [ -s screen ] || ! cmp -s got sheet.ppm; then
    echo "7 $1: exit code $code, and the sheet wasn't delivered: $(head -c 200 screen)"
    failed=1
  fi
}

expect_discarded() {
  on_terminal "\"\$PROGRAM\" 7 $1"
  if [ "$code" != 0 ] || [ -s screen ]; then
    echo "7 $1: exit code $code, and the terminal got $(wc -c < screen) bytes"
    failed=1
  fi
}

"$PROGRAM" 7 --out sheet.ppm
ln -s /dev devices

# What counts is where a name leads, and not how it's spelled.
expect_refused ''
for name in tty stdin stdout stderr fd/0 fd/1 fd/2 fd/3 '$(tty | cut -c 6-)'; do
  for folder in /dev /dev/ /dev/../dev devices; do expect_refused "--out $folder/$name 3>&1"; done
  expect_refused "--out \$(ln -sf /dev/$name link.ppm && echo link.ppm) 3>&1"
done

# The terminal is still there when standard output isn't on it.
for name in /dev/tty /dev/stderr; do expect_refused "--out $name > /dev/null"; done

for out in '' '--out /dev/stdout' '--out /dev/tty' '--out devices/stderr'; do
  expect_refused "--rush 02 $out" 'film is pictures'
done

# Cues are text, so they may go there.
"$PROGRAM" 7 --rush 02 --cues > cues
for out in '' '--out /dev/stdout' '--out /dev/tty' '--out devices/stderr'; do
  on_terminal "\"\$PROGRAM\" 7 --rush 02 --cues $out"
  if [ "$code" != 0 ] || ! tr -d '\r' < screen | cmp -s - cues; then
    echo "--cues $out: exit code $code, and the terminal got: $(head -c 200 screen)"
    failed=1
  fi
done

# The same names are fine when they lead anywhere else.
ln -sf /dev/stdout link.ppm
for out in '' '--out /dev/stdout' '--out /dev//stdout' '--out link.ppm'; do
  expect_delivered "$out > got"
  expect_delivered "$out | cat > got"
done

expect_delivered '--out got'
expect_delivered '--out /dev/stderr 2> got'
expect_delivered '--out /dev/fd/3 3> got'

# /dev/null is a device too, but it isn't a terminal.
expect_discarded '> /dev/null'
expect_discarded '--out /dev/null'
expect_discarded '--out /dev/stdout > /dev/null'
expect_discarded '--out /dev/stderr 2> /dev/null'

exit "$failed"
