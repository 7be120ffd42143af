# playtime
Reads a recorded radio stream, and reports exactly how long each track played. One scanner lifts out
the label blocks, and a second hops from frame header to frame header in what's left. Both recover
after damage, and the sound is never decoded. FORMAT.md describes the stream, and NOTES.md the rules.

    playtime [--csv plays|totals] [FILE]

It reads standard input if there's no FILE. To build it, and try it on a made-up show:

    stet build
    python3 demo/station.py > tmp/show.rec
    tmp/main tmp/show.rec

```
Play list
      Start         Time       Ticks  Frames  Label at byte  Track
0:00:10.840  0:03:02.486  2575251456    6986         176121  The Carriers - Night Signal
0:03:13.327  0:03:55.481  3323111424   11031        3111075  Åsa Lind - Longwave
0:07:39.711  0:02:59.853  2538086400    6885        8240375  The Carriers - Night Signal

Totals per track
Plays         Time       Ticks  Frames  Track
    2  0:06:02.339  5113337856   13871  The Carriers - Night Signal
    1  0:03:55.481  3323111424   11031  Åsa Lind - Longwave

Summary
                         Time       Ticks  Frames
Credited          0:09:57.820  8436449280   24902
Unattributed      0:00:41.743   589086720    1598
All valid frames  0:10:39.564  9025536000   26500

Ticks are exact, at 14,112,000 a second. Times are rounded down.
```

- **Add up the ticks,** since the rounded times can fall short by a millisecond each.
- **Label at byte** is where in the file the station announced the play, counting from 0.
- **Start** is the duration of all the valid frames before the play.
- **Unattributed** time came before the first label, under a blank one, or after an unreadable one.

`--csv` prints one table for a spreadsheet. Its last row is the sum of the time in all the others.
Each stretch that had to be skipped is listed on standard error, with its place in the file:

    python3 demo/station.py --damage | tmp/main --csv totals > tmp/totals.csv

```
playtime: damage at byte 5000124: skipped 121 bytes with no valid frame
playtime: damage at byte 5002733: the label that's due here is missing or unreadable
```

| Exit code | Meaning |
|-|-|
| 0 | No damage was found. The recording may still begin or end mid-frame |
| 1 | There was damage. The report covers all the valid frames |
| 2 | An option was wrong, or the recording couldn't be read. There's no report |
| 3 | The report couldn't be written, as when the disk is full |
| 141 | The report's reader closed the pipe before its end, as `head` does to a long one. This replaces 0 or 1 |

## Speed
These are for the week at 128 kbit/s (9.8 GB) that `python3 demo/week.py` writes, from the disk
cache, on four cores. Most of the time goes on the kernel's copying.

| Input | Time | Just reading it | Memory |
|-|-|-|-|
| A file, or `< file` | 0.55 s | 0.44 s | 4.1 MB |
| A pipe from `cat` | about 6 s | about 6 s | 2.9 MB |

So give it the file if you can. One of over 4 MiB is read on all cores, or on as many as
`STET_CORES` says. On a spinning disk, where that means seeking, try `STET_CORES=1`. Memory grows
with the number of cores, plays and tracks, and 800,000 plays took 85 MB.

## What's proved
- In the ledger, credited and unattributed time add up exactly to the duration of all the frames that
  were entered. A frame that's credited goes whole to the title that's on, and to no other.
- In the ledger, a repeated label never starts a new play, even after an unreadable one.
- Each track's total has exactly the time and the number of its own plays, and the totals add up to
  the play list.
- At each step of the frame scanner, skipping any byte loses sync. Out of sync, a frame is accepted
  exactly when a valid header stands where its own predicts.
- A header's duration is exactly its samples divided by its rate.

## What's only tested
- Which headers and label blocks are valid, and where the scanners look next after damage.
- That in sync, a frame is accepted exactly when its header is valid and it's complete. It's proved of
  the scanner's single step, but nearly all such frames are counted by faster loops.
- That each valid frame is entered in the ledger once, under the label that it began under, wherever
  the labels and the reads divide it, and that skipped bytes are reported at the right place. This is
  compared with a slow, plain reader on generated broadcasts with random damage.
- That reading a file on several cores gives the same report and notices as one pass.
- The text and the CSV that are printed, and the exit codes.
- A recording of over 4 GiB from a separate writer, and recordings that are all false starts.

Most indexes and sums aren't proved safe, and are checked at run time instead.
