# playtime
playtime is a command for royalty accountants, who need play times that they can check against what
a radio station actually sent. It reads a recording of the station's stream, and lists each play and
each track's total time. It can also make one statement for a period, such as a month, from many
recordings.

The stream's format is an invented one, which FORMAT.md describes. Its sound comes in *frames*, each
a fraction of a second long, and at regular intervals a *label* names the track that's on. playtime
adds up the frames under each label, without decoding the sound, and carries on after damage.

Before you pay by a report, read the [limits](#limits-that-can-change-whats-paid) that can change
what's paid. It's [proved](#whats-proved) that the sums add up exactly to all the valid frames that
were read, and that in one recording's report a repeated label starts no new play. Joining a
statement's plays, and the printing, are [only tested](#whats-only-tested).

## Timing a recording
Run these commands in the project's folder. The first builds `playtime` as tmp/main, so that's its
name in all the examples. The second makes up a recording of a short show, and the third times it.

    stet build
    python3 demo/station.py > tmp/show.rec
    tmp/main tmp/show.rec

```
Play list
      Start         Time       Ticks  Frames  Label at byte  Track
0:00:10.840  0:03:02.486  2575251456    6986         176121  The Carriers - Night Signal
0:03:13.327  0:03:55.481  3323111424   11031        3111075  Åsa Lind - Longwave
0:07:39.711  0:02:59.853  2538086400    6885        8240375  The Carriers - Night Signal

Totals per track
Plays         Time       Ticks  Frames  Track
    2  0:06:02.339  5113337856   13871  The Carriers - Night Signal
    1  0:03:55.481  3323111424   11031  Åsa Lind - Longwave

Summary
                         Time       Ticks  Frames
Credited          0:09:57.820  8436449280   24902
Unattributed      0:00:41.743   589086720    1598
All valid frames  0:10:39.564  9025536000   26500

Ticks are exact, at 14,112,000 a second. Times are rounded down.
```

- **Ticks** are the exact times. Add those up, since each Time can fall short by a millisecond.
- **Label at byte** is where in the file the station announced the play, counting from 0.
- **Start** is the duration of all the valid frames before the play.
- **Unattributed** time came before the first label, under a blank one or after an unreadable one,
  or after a dropout that may have hidden a change of track.

The command has two forms, whose options are explained below. It reads standard input if there's no
FILE or LIST.

    playtime [--min-play SECONDS] [--csv plays|totals] [FILE]
    playtime --list LIST --from TIME --to TIME [--min-play SECONDS] [--csv plays|totals]

## Tables for a spreadsheet
`--csv` prints one table for a spreadsheet. Its last row is the sum of the time in all the others.
Keep the original, since a spreadsheet may round long ticks when it saves a CSV.

A title gets a `'` before it in the CSV if a spreadsheet would run it, as with `=1+1`, or if it has a
common form of number that would be changed, such as `007` or `$5`. The marks don't cover all that a
spreadsheet may change: `£5`, `€5` and `#N/A` get none.

A title also gets one if it could pass for a date or a time, such as `3 AM` or `Sept. 21, 1978`.
That's a title with a digit and a letter, and only ASCII letters, digits, spaces and `- / : . ,`, in
which each run of letters is AM, PM, Sept, an English month or its first three letters, in any case.
Other forms, such as `May 1st` or `3 p.m.`, and other languages' dates aren't marked.

## Damage and exit codes
Each stretch that had to be skipped is listed on standard error, with its place in the file:

    python3 demo/station.py --damage | tmp/main --csv totals > tmp/totals.csv

```
playtime: damage at byte 5000124: skipped 121 bytes with no valid frame
playtime: damage at byte 5002733: the label that's due here is missing or unreadable
```

It's also damage if over 66,065 bytes come before the first label, or make up a recording that has
none, since no sound stream goes that long without one. The frames there count as unattributed:

```
playtime: damage at byte 0: no label in the first 3,600,000 bytes
```

| Exit code | Meaning |
|-|-|
| 0 | No damage was found. The recording may still begin or end mid-frame |
| 1 | There was damage. The report covers all the valid frames |
| 2 | An option or the list was wrong, or a file couldn't be read. There's no report |
| 3 | The report or the list of skipped stretches couldn't be written, as when the disk is full |
| 141 | The report's reader closed the pipe early, as `head` does to a long one. It replaces 0 or 1 |

## A statement for a period
`--list` makes one statement from many recordings, with each play's date and time. Each line of LIST
has a recording's starting TIME, one space and its file's name, which is relative to LIST's folder
unless it's absolute. A TIME is in 1970 to 2999, and ends in `Z` or an offset within ±14:00. Here the
show from above is on at midnight, and a second recording begins just before the first ends:

    cp tmp/show.rec tmp/next.rec
    echo '2027-01-31T23:58:00+01:00 show.rec' > tmp/list.txt
    echo '2027-02-01T00:08:30+01:00 next.rec' >> tmp/list.txt
    tmp/main --list tmp/list.txt --from 2027-02-01T00:00:00+01:00 --to 2027-02-01T00:10:00+01:00

```
Period: 2027-02-01T00:00:00+01:00 to 2027-02-01T00:10:00+01:00

Play list
                        Start         Time       Ticks  Frames  Line  Label at byte  Track
2027-01-31T23:58:10.840+01:00  0:01:13.320  1034704896    2807     1         176121  The Carriers - Night Signal
2027-02-01T00:01:13.327+01:00  0:03:55.481  3323111424   11031     1        3111075  Åsa Lind - Longwave
2027-02-01T00:05:39.711+01:00  0:02:59.853  2538086400    6885     1        8240375  The Carriers - Night Signal
2027-02-01T00:08:40.840+01:00  0:01:19.177  1117347840    3031     2         176121  The Carriers - Night Signal

Totals per track
Plays         Time       Ticks  Frames  Track
    2  0:05:32.351  4690139136   12723  The Carriers - Night Signal
    1  0:03:55.481  3323111424   11031  Åsa Lind - Longwave

Summary
                         Time        Ticks  Frames
Credited          0:09:27.832   8013250560   23754
Unattributed      0:00:32.156    453795840    1231
Outside period    0:11:09.553   9448734720   27648
Overlap           0:00:09.586    135290880     367
All valid frames  0:21:19.129  18051072000   53000

Ticks are exact, at 14,112,000 a second. Times are rounded down.
```

- **The period** holds the frames that begin at or after `--from` and before `--to`. None is split.
- **Start** is when the play's first frame began, with its recording's offset. **Line** is that
  recording's line in LIST, and **Label at byte** is within that recording.
- **A play that began before the period,** like the first here, adds time to its track's total but no
  play. Its kind in the CSV is `continued`. So two months add up exactly, if their lists both have
  all of the recordings that such a play is in.
- **Overlap** is the frames that begin before the end of the time that earlier recordings cover,
  whatever the period. They're in no play, and aren't damage. The recordings are taken in order of
  starting time, with ties in the list's order.
- **A play goes on into the next recording** if the title is the same, unless a hole lies between, or
  a frame whose recording's last readable label was blank or another title.
- **A hole** is over 60 seconds that no recording covers. If over 60 seconds of it lie in the period,
  that's damage, and is told in UTC. Every recording's own notices are given too, with its name:

```
playtime: mon.rec: damage at byte 5000124: skipped 121 bytes with no valid frame
playtime: damage: nothing recorded from 2027-01-04T23:00:00.000Z to 2027-01-05T23:00:00.000Z
```

**The rest of the period's unrecorded time is added up,** including any at its ends. If that's over
60 seconds, standard error ends with this note. It isn't damage, and changes neither the report nor
the exit code:

```
playtime: note: short pauses leave 0:39:40.000 of the period unrecorded
```

**Always list the recordings just before and just after the period,** as well as its own, or the song
at midnight can be counted twice. The limits below say more.

**A name can have only one starting time.** A list that has one name at two different instants exits
with 2, and the message names both lines. The same name at the same instant is overlap, whatever its
offset.

## Plays that are too short to pay for
`--min-play SECONDS` leaves each play of less than SECONDS out of the play list, its track's total
and Credited. SECONDS is a whole number from 1 to 3600. It works with a FILE, standard input or
`--list`. With a minimum of three minutes, the show's last play goes, and the summary changes:

    tmp/main --min-play 180 tmp/show.rec

```
Summary
                         Time       Ticks  Frames
Credited          0:06:57.967  5898362880   18017
Short plays       0:02:59.853  2538086400    6885
Unattributed      0:00:41.743   589086720    1598
All valid frames  0:10:39.564  9025536000   26500
```

- **Short plays** is what was left out, and is there even at zero. Its kind in the CSV is `short`.
- **The exact ticks decide,** so a play of exactly SECONDS stays. Unattributed frames in the middle
  of a play add nothing to its time, and nor does overlap.
- **The other plays stay as they were,** and those on either side of a short one aren't joined. A
  track with no play left has no total. A short play isn't damage.
- **In a statement, a play's whole time decides,** including any outside the period, so that two
  months still add up exactly. With a minimum of 30, a song with 20 seconds on each side of midnight
  is listed in both months, with 20 in each. Only the listed recordings count toward that time.

## Limits that can change what's paid
The program knows only what the recordings and the list show. So most of these can change a report
without any notice, and leave its exit code at 0.

### The labels
- **Stuck or blank labels aren't damage.** A day under one label is one play, and a day of blank
  labels credits nobody. Both exit with 0, and so does an empty FILE.
- **A track that's played twice in a row is one play,** unless another label comes between.
- **Titles are compared byte for byte,** so "Help!" and "help! " are different tracks. Two rows can
  look alike, as when one title ends in a no-break space or spells "é" another way.

### Damage
- **A dropout can give a track up to an interval of another's time.** An *interval* is the audio
  between two labels. That happens if the bytes after the dropout fall in step with the frames or
  the labels, or if it comes before the first frame.
- **Damage can cost a track up to an interval that was really its own.** The frames after a gap go
  to the track that was on only if the next label is where it's due. Otherwise, or if the recording
  ends first, they're unattributed. The gap is told as damage.
- **Sound that looks like a label can be credited for up to an interval,** but only during a search
  for a label, which is at the start or after a missing one.
- **Damage that could pass for a ragged end gets just a note,** and exits with 0. Examples are 8,000
  zeroed bytes at the start, a broken first label, and 20 whole frames behind a last header that
  claims more bytes than are left.
- **A recording's last bytes can be mistaken either way.** A label that would run past the end is
  taken for a *cut label*, which gets just a note, unless a valid label or frame header begins inside
  it. FORMAT.md has the exact rule.
  - A damaged label passes for a cut one if no whole header or label follows it. During a search, so
    can `LABL` in the last frame, and then that frame isn't counted.
  - A label that really was cut is read as audio if its title holds a valid header or label, or if a
    search finds less than the four bytes of its marker. That can be called damage, or can complete
    a frame that was cut short.

### A statement
- **The program can't know of a recording that isn't listed.** If each month lists just its own
  files, the song at midnight gets a play in both months. With `--min-play`, each month also judges
  it by its own part, so at 30 seconds, a song of 51 can be paid for in neither. So always list the
  recordings on either side, and if a play runs right through one of those, list the next one too.
- **One recording under two names can be paid for twice.** Names are compared byte for byte, so a
  copy, a link or another spelling, such as `./mon.rec` for `mon.rec`, isn't noticed.
- **If LIST is a link, its names are relative to the link's folder.** With `now.txt` linked to
  `march/list.txt`, the name `a.rec` means the file beside `now.txt`, and never `march/a.rec`.
- **Lost audio makes later times early.** A frame begins at its recording's TIME plus the valid
  frames before it. So after a dropout, the rest of that recording is dated too early by the time
  that was lost, and the recording seems to end that much sooner. A song that's also in the next
  recording can then count in both, as it can with a wrong TIME.
- **Audio that's sent twice is paid for twice,** as when a recorder reconnects and gets the last half
  minute again. The recording also seems to end that much later. That pushes the start of the next
  recording into overlap, where a track can lose its play.
- **A TIME's whole seconds can add two tiny plays where recordings overlap.** If `A` gives way to `B`
  within a second of where the overlap ends, the plays can be `A`, `B`, `A` and `B`.
- **Overlap goes to the earlier recording, even where that credits nobody.** If a recording has no
  labels, a sound backup that starts later, or at the same TIME on a later line, doesn't fill in.

### The minimum
- **A blank label or a respelled title can make a play short.** Either one parts a song into two
  plays, and `--min-play` judges each alone.
- **A join between recordings can move a play across the minimum either way.** The frames before the
  second recording's first label are unattributed, which can leave a play just short. And a jingle
  that ends one recording and begins the next is one play, even with up to 60 seconds between them.

## Speed
These are for the week at 128 kbit/s (9.8 GB) that `python3 demo/week.py` writes, from the disk
cache, on four cores. Most of the time goes on the kernel's copying.

| Input | Time | Just reading it | Memory |
|-|-|-|-|
| A file, or `< file` | 0.55 s | 0.44 s | 4.1 MB |
| A pipe from `cat` | about 6 s | about 6 s | 2.9 MB |

So give it the file if you can. One of over 4 MiB is read on all cores, or on as many as
`STET_CORES` says. On a spinning disk, where that means seeking, try `STET_CORES=1`. Memory grows
with the number of cores, plays and tracks, and 800,000 plays took 85 MB.

A statement for a month (43 GB, from the disk cache) took about 2.5 s and 11 MB, from daily or hourly
files that overlap. Running each in turn took 2.4 s for the daily ones, and 4.1 s for the hourly. A
statement of 800,000 plays took 210 MB.

## What's proved
A rule that's *proved* holds for every input, and Stet's compiler checks that with `stet prove`. One
that's *only tested* has been tried on many inputs, by `stet test --scripts`. The rules' numbers are
those in NOTES.md.

src/plain.stet says what a recording's plays, sums and notices are, by reading all of it in the
plainest way. **For every recording, the program finds exactly what that plain reading does.**
Less is proved of a statement for a period, which has its own list below.

- The program accepts exactly the headers and the label blocks that FORMAT.md calls valid, and a
  frame's duration is exactly its samples divided by its rate.
- That holds wherever the reads divide the recording, through the fast loops and the dropping of
  repeated labels, and whichever of the cores' work is adopted.
- A FILE is scanned whole and in order, on one core or several, if nothing changes it meanwhile.
- No bytes make the scanners or the ledger loop forever or crash, unless memory runs out or a sum
  overflows. That would take a recording of 64 PiB.
- If a write to standard error fails, the exit code isn't 0 or 1, unless its reader closed the pipe.
- The exit code is 0 only if every recording's notices are of ragged ends. That a hole exits with 1
  is only tested.

src/rules.stet then proves rules 1 to 7 in NOTES.md of the plain reading:

1. Credited and unattributed time add up exactly to the duration of all valid frames. So do the
   counts of frames.
2. A repeated label never starts a new play, even after an unreadable one: a track has no more plays
   than the label has changes to its title. Each play's title is in a valid block where it says.
3. At the start and after damage, a frame counts exactly when its header is valid and the next is
   where it predicts.
4. A track's plays have exactly the number and the time of the frames that began under its title,
   less those that follow a gap in the frames when the next label isn't where it's due.
5. If a recording begins with a label block, and every later one is valid and where it's due, lifting
   them out leaves exactly the audio that was sent, wherever in a frame they land.
6. The valid blocks, the valid frames and the skipped sizes in the notices add up to the recording's
   size. No skipped byte begins a frame that the next header confirms, except inside a last frame
   that's cut short. A cut label is the recording's last bytes, and no valid block or valid frame
   header begins in them.
7. A recording gets the "no label" notice exactly when over 66,065 bytes come before its first valid
   block, or its end if it has none. It gets just one, with that number. No stretch of a stream whose
   blocks are all valid and where they're due gets it, wherever the stretch begins and ends.

These are rules about what the recording shows. Lost bytes that leave the frames or the labels in
step can still give a track up to an interval of another's time, as the limits above say.

Each track's total has exactly the time, the frames and the number of its own plays. The totals add
up to the play list, and are sorted longest first with none lost. A play that began before the
period adds its time, but isn't counted.

Setting short plays aside leaves exactly the plays whose time is at least the minimum, unchanged and
in their order. Short plays gains just the ticks and frames that Credited loses, and no other sum
changes (rule 1).

### In a statement for a period
A statement divides each recording into *stretches*, which are runs of frames that all go to one
play or to nobody. It also divides them at the period's ends and where overlap ends. Then it joins
the stretches into plays. **The dividing and the joining are only tested.** So in a statement, it's
only tested that a repeated label starts no new play (rule 2), that a track gets its own frames
(rule 4), and that a play's Start and whole time are right. These are proved:

- A list that's accepted has no name at two different instants (rule 10).
- Each moment of the period that no frame covers is counted as unrecorded. The holes and the short
  pauses add up to that time, or leave at most 60 seconds if there's no note (rule 11). That no
  recorded moment is counted too, and that they're printed, is only tested.
- Credited, Short plays, Unattributed, Outside period and Overlap add up exactly to the valid frames
  of the recordings that were read, in ticks and in frames. Credited is exactly the play list's sum.
- A play isn't short if its time inside the period reaches the minimum.
- No moment is credited twice (rule 10), going by each recording's TIME and its valid frames. The
  same audio can still be, as the limits above say.
- Two adjoining periods add up exactly to the period that spans both, in every track's plays, ticks
  and frames, with or without a minimum (rule 9).
- A recording that's listed again with the same TIME adds only overlap (rule 10).

The last two are proved only where the recordings are divided at the same places each time. Another
period or a repeated line can move those places, and that case is only tested.

## What's only tested
- That src/plain.stet means what FORMAT.md and NOTES.md say, beyond those rules. That includes where
  the search for labels resumes, which byte a notice names, and what's called damage. The program is
  compared with a second plain reader, src/model.tests, on generated broadcasts with random damage.
  Some have the largest frame, title and interval, and an interval that changes.
- That a stretch of a sound stream with two whole frames isn't called damaged, short of the limits
  at a recording's end that are given above.
- That a dropout which puts the frames and the labels out of step gives no track another's frames.
- Reading a list and its TIMEs, that a good one is accepted and a refused one gives no report, and
  that each of its recordings is read, in order.
- In a statement, which frames are Unattributed, Outside period or Overlap, where the holes are, and
  where each play begins and ends. Statements are compared with a plain model,
  src/period_model.tests, on generated lists whose times fall within a tick of a frame's edge, or of
  a minute from one.
- Reading `--min-play`, and that short plays are set aside just when it's given.
- That all of standard input reaches the scanners.
- All that's printed: the text, the CSV, the order of ties, that each notice reaches standard error,
  and the other exit codes. The proofs stop at the numbers and the lists that these are made from.
- Which titles get a `'` in the CSV, and that two titles never get the same cell (rule 8). Both are
  tried on thousands of short titles.
- That a failed read or a file that shrinks never gives a wrong report.
- That a sound recording's previews are adopted, and that junk doesn't pile up in memory.
- A recording of over 4 GiB from a separate writer, and recordings that are all false starts.

The proofs take Stet's library as it's described, with its CRC-32, its files and its threads. In the
code that reads files, makes a statement and prints the report, some indexes and sums are only
checked at run time.
