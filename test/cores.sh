#!/bin/sh
# Reads a damaged recording on real threads, and expects just what one pass through a pipe prints.
set -eu

python3 "$(dirname "$0")/../demo/week.py" --plays 40 > show.rec

# The stretch of junk is longer than a segment, so that some previews can't be adopted.
head -c 20000000 /dev/zero | cat show.rec - show.rec > long.rec

# Saves all that a command prints under the given name, and expects it to find damage.
save() {
  name=$1
  shift
  code=0
  "$@" > "$name.out" 2> "$name.err" || code=$?
  test "$code" = 1
}

expect_same() {
  save file "$@"
  cmp pipe.out file.out
  cmp pipe.err file.err
}

cat long.rec | save pipe "$PROGRAM"
grep -q 'skipped 20,000,000 bytes with no valid frame' pipe.err

for cores in 1 2 7; do expect_same env STET_CORES=$cores "$PROGRAM" long.rec; done
expect_same "$PROGRAM" < long.rec

mkfifo named
cat long.rec > named &
expect_same "$PROGRAM" named
wait
