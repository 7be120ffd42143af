# Notes

## Rules that must always hold
1. Every valid frame is in exactly one sum, so the sums add up to all valid frames, in ticks and in
   frames. They are Credited and Unattributed, and in a statement Outside period and Overlap too.
   `--min-play` only moves whole plays from Credited to Short plays, and changes no play that's left.
2. A repeated label never starts a new play. Between recordings, a hole does.
3. After damage, a frame header is trusted only when the next one appears where it predicts.
4. A track's total is exactly the sum of its plays, and holds no other track's time, except after a
   dropout that leaves no gap. If the bytes after one fall in step with the frames or the labels, or
   it comes before the first frame, the track that was on can get up to an interval of another's.
5. A label costs no audio, wherever in a frame it lands.
6. Damage never stops the count, and no byte is skipped without my being told where. No valid block
   or valid frame header is ever skipped as part of a cut label.
7. A recording with over 66,065 bytes before its first valid block, or in all if it has none, gets
   one notice that says so, and never exits with 0. No stretch of a sound stream gets that notice.
8. Two different titles never get the same CSV cell.
9. With the same list, two adjoining periods add up exactly to the period that spans both, in every
   track's plays, ticks and frames. They do so with any `--min-play` that's the same for all three.
10. No moment is credited twice. Repeating a line at the list's end changes no track's total, and a
    list with one name at two different instants never gives a report.
11. No more than 60 seconds of a period go unrecorded without my being told.

## Other rules
FORMAT.md gives the stream's bytes, and which blocks and frames count in a damaged recording.

### Plays
- A frame that a label interrupts goes to the track that was on when it began. It's never split.
- After a label that can't be read, nobody is credited until the next good one, even if that names
  the same track. If it does, the same play goes on.
- Lost bytes bring the next label early, so it's missed, and nobody is credited until the one after.
- A track that returns after a blank label is a new play.
- A label under which no valid frame begins makes no play.

### A recording's ends, and its notices
- Up to 8,456 bytes before the first frame are taken for a recording that began mid-stream, and up
  to five after the last for the start of a frame, whatever they hold. They get just a note.
- A frame that the end of the file cuts short isn't counted. Nor is a lone last frame after damage,
  since the end of the file doesn't stand in for the next header.
- A search takes the first cut label that it reaches. A header that begins before a cut label's
  marker and runs into it is one that the label interrupted, and rule 6 doesn't cover it.
- Rule 7's notice comes after the recording's others. A blank label is a valid block for that rule,
  and a cut label isn't.
- Damage inside a frame's sound isn't noticed unless it adds or loses bytes, and the frame counts.
- If a notice of any kind can't be written, the report still is, and the exit code is 3. If the
  notices' reader just closes its pipe, the exit code doesn't change.

### Options and output
- The SECONDS of `--min-play` may have a `+` or leading zeros.
- Totals are listed longest first, and ties in the order of their first listed plays.
- In a title, `\xNN` stands for a byte that isn't UTF-8, a control character or an ASCII space at
  either end, and a backslash is doubled.
- CSV has a byte-order mark and CR LF. A sign after a comma in a title can get a `'` of its own,
  which doesn't stand in for the one at the start: `May 1,-Jun` is written as `'May 1,'-Jun`.

### In a statement for a period
- A TIME has whole seconds, a capital T and Z, and no leap second. It's the year as written that has
  to be in 1970 to 2999.
- A name is all that follows the one space, with any spaces at its ends. It may lead out of the
  list's folder, and `-` is a file of that name. A line with no name, or of spaces alone, is bad.
- A message escapes a name's control characters, and its bytes that aren't UTF-8.
- The whole list is checked before any recording is read, and only its first bad line is told. The
  first recording that can't be read ends the run, after the notices of those before it.
- A recording with no valid frame covers nothing, so it neither ends a hole nor divides one.
- The holes are told after the recordings' notices, in order of time, and their times are rounded
  down.
- A hole with at most 60 seconds in the period isn't told, and adds those to the short pauses. It
  still parts two plays, even if it lies outside the period.
- Damage in any listed recording is counted and exits with 1, even outside the period or in overlap.
- Overlap neither parts two plays nor joins them. A recording's first play is its first with a frame
  that isn't overlap, and a play's Start is that of its first such frame.
- A label under which no frame begins parts two plays within a recording, but not between two.
- A play that's continued has no mark in the text, other than a Start before the period.
- Short plays has only the frames that the period holds, though a play's whole time decides.
