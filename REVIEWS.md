# Reviews

## 2027-01-08, at ae3ddac
**No bug found.**

### What I tried
- A separate model in Python, on 15,000 random lists, 900 of them with recordings of several MB, on
  one to four cores. They had damage, false labels and headers in the sound, overlap, holes, repeated
  lines, periods that cut plays, and minimums. Both sheets, the holes and the exit codes all agreed.
  So did one recording of each list, as a FILE and through a pipe.
- Odd minimums, TIMEs, lists and names. Links, pipes, closed streams, a full disk, a partly read
  standard input, a recording joined to itself, and the report piped back in. A file cut short
  (exit 2), replaced or added to while it was read.
- 299,592 short titles of quotes, signs and separators. No two got the same CSV cell.
- 100 MB each of false headers, false labels, the smallest frames and the interval 1. A million
  titles, a million gaps and a list of 100,000 lines. None took much over a second.

### For the owner to decide
These follow from the tickets or NOTES.md, but can change what's paid. Each exits with 0 and no
notice, unless it says otherwise. Frames are those of the tickets' cases (0.256 s, each after its own
block) unless they're described, and times are in seconds from the period's start.

1. **After a dropout, overlap is paid for twice.** A station sends 500 frames of `A`, 125 of `B` and
   250 of `C`. a.rec, at 0, has the first 750, less 250 of `A` that were lost. b.rec, at 128, has the
   last 375. `B` played once, for 32 s, but gets two plays and 64 s. `C` gets two plays too, and
   Overlap is 0. If the dropout breaks a block, the exit code is 1, but nothing tells of the doubling.
2. **A TIME's whole seconds can add plays.** Of 127 frames of `A` and 125 of `B`, a.rec, at 0, has the
   first 128. b.rec has all but the first 123, so it began at 31.488, and is listed at 32. The plays
   are `A`, `B`, `A` and `B`, the middle two with one frame each.
3. **Where recordings meet, a play can cross the minimum either way.** With `--min-play 30`:
   - A play of 30.4 s (1,520 frames of 400 bytes and 20 ms, interval 16,000) is cut into two files at
     17 s, with no byte lost. The 0.6 s before the second file's first label is unattributed, so the
     play is short, and none of it is paid for.
   - A jingle of 63 frames, listed at 0 and at 76, is one paid play of 32 s, with 59.9 s unrecorded
     in its middle.
4. **A slip in the list isn't noticed.** One file listed at two adjoining TIMEs is paid for twice. Of
   two different files of one length at the same TIME, the second is all overlap.
5. **One blank label can cost a whole play.** With `--min-play 30`, 100 frames of `A`, one under a
   blank label and 100 more of `A` are two short plays.
6. **NOTES.md's open question.** With `--min-play 30` and a period of 0 to 20, a recording of 160
   frames of `A` gives a play of 20.224 s. If the list has only its first 80 frames, it's short.
7. **Limits that you've accepted already,** which are as NOTES.md says:
   - Zeroing the first 8,000 bytes lost a play of 250 frames, and a false last header hid 400 whole
     frames. Each got just a note.
   - Losing exactly an interval of 16,000 and a block gave `A` 39 of `B`'s frames.
   - A block for `X` in the sound before the first real label gave `X` a play, with exit code 1.
8. **The sheets mark `$5`, but not `£5`, `€5` or `#N/A`.** README.md says that a title is marked if a
   spreadsheet would change it as a number. I had no spreadsheet to try these in. The mark inside
   `Up,'-Down`, for the title `Up,-Down`, would also keep it from matching a catalog.

## 2027-01-08, at 6acd487
**No bug found.** This review looked where the one above didn't.

### What I tried
- 9,000 recordings, checked against what the station sent rather than a model of the reader. All
  3,000 sound stretches, some cut inside a block, were exact and exited with 0. The rest had bytes
  lost, zeroed, garbled or added. Just one gave a track another's time, and that was rule 4's
  exception: a dropout that fell in step with the frames.
- 1,680 statements whose period begins or ends within a frame of a read's or a segment's edge, from a
  file on one to nine cores and through a pipe. Each had just the frames that begin in its period.
- The 9.8 GB week as a FILE, through a pipe and as eight daily statements. The days added up exactly
  to the week, with and without a minimum, and the times were as README.md says.
- 444 runs with errors injected into system calls, and 90 with the disk cache partly or wholly cold.
  Sockets, a reset connection, non-blocking pipes, signals, low limits, and a writer or a reader that
  stalls for 130 s. Each gave the right report, or failed with an exit code other than 0 or 1.
- Lists reached through `..`, linked folders, odd folder names and standard input, and lists with
  other line endings or encodings. 46 titles such as `5:15`, `+/-` and `1-800-273-8255` in the CSV.

### For the owner to decide
These follow from the tickets or NOTES.md, and are new since the list above. The same conventions
hold: each exits with 0 and no notice unless it says otherwise, and a frame is 0.256 s.

1. **With a list for each month, the song at midnight is still counted twice.** a.rec, at 0, has 150
   frames of `B` and 100 of `A`. b.rec, at 64, has 100 of `A` and 150 of `C`. The periods 0 to 64 and
   64 to 128, each listing only its own file, both give `A` a play. With `--min-play 30`, neither
   pays for its 51.2 s. Rule 9 needs the same list, but README.md says to list the neighbouring
   recordings only under `--min-play`.
2. **Audio that's sent twice is paid for twice, and can cost another track its play.** A station
   plays 125 frames each of `A`, `B`, `C` and `D`. a.rec, at 0, has `A` and `B`, but 60 frames into
   `B` it reconnects and gets the last 32 s again. b.rec, at 64, has `C` and `D`. `A` and `B` get two
   plays each, and `C` gets none, since it's all overlap. If the repeat begins mid-frame the exit code
   is 1, with the same plays. README.md warns only of lost audio, which moves times the other way.
3. **Unrecorded time can go untold.** No row of the summary has it.
   - Forty recordings of 32 s, one every 92 s, leave 40 minutes of a 61-minute period unrecorded.
   - A hole from 32 to 152 is told for the period 0 to 184, but for neither 0 to 92 nor 92 to 184.
4. **Overlap goes to the earlier recording, even where that credits nobody.** Line 1, at 0, has 250
   frames and no block. Line 2, also at 0, is a sound backup with 125 frames each of `A` and `B`.
   Nothing is credited. A longer first recording would get rule 7's notice.
5. **A day whose labels are stuck passes as sound.** 24 hours of blank labels credit nobody, and 24
   hours of `A` are one play. An empty FILE exits with 0 too. The ticket that added rule 7 worried
   about a script that passes "a day on which nobody was credited".
6. **With `--min-play 30`, the labels' spelling and spacing decide what's paid.** A jingle of 80
   frames (20.48 s), played twice in a row, is one paid play. A song whose label changes from `Help!`
   to `Help! ` after 100 of its 200 frames is two short plays.
7. **If LIST is a link, its names are relative to the link's folder.** With `now.txt` linked to
   `march/list.txt`, the name `a.rec` reads `./a.rec` if there is one, and never `march/a.rec`.
