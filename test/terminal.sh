#!/bin/sh
# Runs the built program, $PROGRAM, on a real terminal, since a scenario test's isn't a device.
set -eu

if ! script -qec true /dev/null < /dev/null > /dev/null 2>&1; then
  echo "it needs util-linux's script, to make a terminal" > "$SKIP_FILE"
  exit 0
fi

# Runs a command line, and leaves its exit code in $code and what the terminal got in ./screen.
on_terminal() {
  code=0
  SHELL=/bin/sh script -qec "$1" /dev/null < /dev/null > screen || code=$?
}

# The terminal gets one line that says why, and none of the sheet.
expect_refused() {
  on_terminal "\"\$PROGRAM\" 7 $1"
  if [ "$code" != 2 ] || [ "$(wc -l < screen)" -ne 1 ] || ! grep -q 'is a picture' screen; then
    echo "7 $1: exit code $code, and the terminal got $(wc -c < screen) bytes"
    exit 1
  fi
}

expect_refused ''
expect_refused '--out /dev/tty'
expect_refused '--out /dev/stderr'
