#!/bin/sh
# Reads a damaged recording on real threads, and expects just what one pass through a pipe prints.
set -eu

python3 "$(dirname "$0")/../demo/week.py" --plays 40 > show.rec

# The stretch of junk is longer than a segment, so that some previews can't be adopted.
head -c 20000000 /dev/zero | cat show.rec - show.rec > long.rec

# Saves all that a command prints under the given name, and expects it to find damage.
save() {
  name=$1
  shift
  code=0
  "$@" > "$name.out" 2> "$name.err" || code=$?
  test "$code" = 1
}

expect_same() {
  save file "$@"
  cmp pipe.out file.out
  cmp pipe.err file.err
}

cat long.rec | save pipe "$PROGRAM"
grep -q 'skipped 20,000,000 bytes with no valid frame' pipe.err

for cores in 1 2 7; do expect_same env STET_CORES=$cores "$PROGRAM" long.rec; done
expect_same "$PROGRAM" < long.rec

mkfifo named
cat long.rec > named &
expect_same "$PROGRAM" named
wait

# The first label comes after several segments of valid frames, and there is other damage after it.
PYTHONPATH="$(dirname "$0")/../demo" python3 - <<'END' | cat - long.rec > late.rec
import station, sys
sys.stdout.buffer.write((station.header(44100, 1152, 400) + bytes(394)) * 100_000)
END
cat late.rec | save pipe "$PROGRAM"
test "$(grep 'no label' pipe.err)" = 'playtime: damage at byte 0: no label in the first 40,000,000 bytes'
for cores in 1 2 7; do expect_same env STET_CORES=$cores "$PROGRAM" late.rec; done
