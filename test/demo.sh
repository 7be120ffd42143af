#!/bin/sh
# Times the demo's recording, which a separate writer makes, with and without damage.
set -eu
station="$(dirname "$0")/../demo/station.py"

python3 "$station" > show.rec
"$PROGRAM" show.rec > out 2> err
test ! -s err

# 1,600 frames of 576 samples at 22,050, 13,900 of 1,152 at 44,100, and 11,000 of 1,024 at 48,000.
ticks=$((1600 * 576 * 640 + 13900 * 1152 * 320 + 11000 * 1024 * 294))
grep -q "^All valid frames .* $ticks  *26500$" out

# A play's offset leads to the label that the station sent.
offset=$(awk '/Longwave/ { print $5; exit }' out)
tail -c "+$((offset + 8))" show.rec | head -c 20 | grep -qF 'Åsa Lind - Longwave'

code=0
python3 "$station" --damage | "$PROGRAM" --csv plays > out 2> err || code=$?
test "$code" = 1
grep -q 'damage at byte 5002733: the label' err
test "$(grep -c '^"play",' out)" = 3

# README.md's statement. The song at midnight gives its track time, but no play.
cp show.rec next.rec
echo '2027-01-31T23:58:00+01:00 show.rec' > list.txt
echo '2027-02-01T00:08:30+01:00 next.rec' >> list.txt
"$PROGRAM" --list list.txt --from 2027-02-01T00:00:00+01:00 --to 2027-02-01T00:10:00+01:00 > out
grep -q '^2027-01-31T23:58:10.840+01:00  0:01:13.320 ' out
grep -q '^    2  0:05:32.351  4690139136   12723  The Carriers' out

# README.md's minimum, which the last play misses by 0.147 seconds.
"$PROGRAM" --min-play 180 show.rec > out
grep -q '^Credited          0:06:57.967  5898362880   18017$' out
grep -q '^Short plays       0:02:59.853  2538086400    6885$' out
