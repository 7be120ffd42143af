#!/bin/sh
# Tests the output and exit codes of the built program, $PROGRAM. It runs in an empty folder.
set -eu

# Runs a command, saves what it prints in the files out and err, and checks its exit code.
expect_exit() {
  expected_code=$1
  shift
  code=0
  "$@" > out 2> err || code=$?
  if [ "$code" != "$expected_code" ]; then
    echo "$*: expected exit code $expected_code, but got $code: $(cat err)"
    exit 1
  fi
}

expect_text() {
  grep -qF -- "$2" "$1" || { echo "expected '$2' in $1, but got: $(cat "$1")"; exit 1; }
}

printf 'not a stream' > in
expect_exit 1 "$PROGRAM" in
expect_text err 'damage at byte 0: skipped 12 bytes with no valid frame'

expect_exit 2 "$PROGRAM" missing
expect_text err 'no such file or folder'

expect_exit 0 "$PROGRAM" --help
expect_text out usage

if [ -c /dev/full ]; then
  expect_exit 3 sh -c '"$PROGRAM" in > /dev/full'
  expect_text err 'the report is incomplete'

  # The report is still written if the notices can't be.
  expect_exit 3 sh -c '"$PROGRAM" in 2> /dev/full'
  expect_text out 'Signs of damage: 1.'
fi

# A report of 50,000 plays is more than a pipe holds, so its reader is gone before it ends.
PYTHONPATH="$(dirname "$0")/../demo" python3 - > many <<'END'
import station, sys
frame = station.header(48000, 480, 6)
sys.stdout.buffer.write(station.broadcast([("A", frame), ("B", frame)], 6) * 25_000)
END
expect_exit 0 "$PROGRAM" many
{ "$PROGRAM" many 2> err || echo $? > code; } | head -n 1 > out
expect_text out 'Play list'
test "$(cat code)" = 141
