# Reviews

## 2027-01-08, at ae3ddac
**No bug found.**

### What I tried
- A separate model in Python, on 15,000 random lists, 900 of them with recordings of several MB, on
  one to four cores. They had damage, false labels and headers in the sound, overlap, holes, repeated
  lines, periods that cut plays, and minimums. Both sheets, the holes and the exit codes all agreed.
  So did one recording of each list, as a FILE and through a pipe.
- Odd minimums, TIMEs, lists and names. Links, pipes, closed streams, a full disk, a partly read
  standard input, a recording joined to itself, and the report piped back in. A file cut short
  (exit 2), replaced or added to while it was read.
- 299,592 short titles of quotes, signs and separators. No two got the same CSV cell.
- 100 MB each of false headers, false labels, the smallest frames and the interval 1. A million
  titles, a million gaps and a list of 100,000 lines. None took much over a second.

### For the owner to decide
These follow from the tickets or NOTES.md, but can change what's paid. Each exits with 0 and no
notice, unless it says otherwise. Frames are those of the tickets' cases (0.256 s, each after its own
block) unless they're described, and times are in seconds from the period's start.

1. **After a dropout, overlap is paid for twice.** A station sends 500 frames of `A`, 125 of `B` and
   250 of `C`. a.rec, at 0, has the first 750, less 250 of `A` that were lost. b.rec, at 128, has the
   last 375. `B` played once, for 32 s, but gets two plays and 64 s. `C` gets two plays too, and
   Overlap is 0. If the dropout breaks a block, the exit code is 1, but nothing tells of the doubling.
2. **A TIME's whole seconds can add plays.** Of 127 frames of `A` and 125 of `B`, a.rec, at 0, has the
   first 128. b.rec has all but the first 123, so it began at 31.488, and is listed at 32. The plays
   are `A`, `B`, `A` and `B`, the middle two with one frame each.
3. **Where recordings meet, a play can cross the minimum either way.** With `--min-play 30`:
   - A play of 30.4 s (1,520 frames of 400 bytes and 20 ms, interval 16,000) is cut into two files at
     17 s, with no byte lost. The 0.6 s before the second file's first label is unattributed, so the
     play is short, and none of it is paid for.
   - A jingle of 63 frames, listed at 0 and at 76, is one paid play of 32 s, with 59.9 s unrecorded
     in its middle.
4. **A slip in the list isn't noticed.** One file listed at two adjoining TIMEs is paid for twice. Of
   two different files of one length at the same TIME, the second is all overlap.
5. **One blank label can cost a whole play.** With `--min-play 30`, 100 frames of `A`, one under a
   blank label and 100 more of `A` are two short plays.
6. **NOTES.md's open question.** With `--min-play 30` and a period of 0 to 20, a recording of 160
   frames of `A` gives a play of 20.224 s. If the list has only its first 80 frames, it's short.
7. **Limits that you've accepted already,** which are as NOTES.md says:
   - Zeroing the first 8,000 bytes lost a play of 250 frames, and a false last header hid 400 whole
     frames. Each got just a note.
   - Losing exactly an interval of 16,000 and a block gave `A` 39 of `B`'s frames.
   - A block for `X` in the sound before the first real label gave `X` a play, with exit code 1.
8. **The sheets mark `$5`, but not `£5`, `€5` or `#N/A`.** README.md says that a title is marked if a
   spreadsheet would change it as a number. I had no spreadsheet to try these in. The mark inside
   `Up,'-Down`, for the title `Up,-Down`, would also keep it from matching a catalog.
