# Notes

## Open questions
None.

## Rules that must always hold
1. Credited and unattributed time add up exactly to the duration of all valid frames. In a
   statement for a period, they do so with the outside and overlap time, over all the listed
   recordings. With `--min-play`, the short plays' time is one more part of that sum.
2. A repeated label never starts a new play. Between recordings, a hole does.
3. After damage, a frame header is trusted only when the next one appears where it predicts.
4. A track's total is exactly the sum of its plays, and holds no other track's time, except after a
   dropout that leaves no gap. If the bytes after one fall in step with the frames or the labels, or
   it comes before the first frame, the track that was on can get up to an interval of another's.
5. A label costs no audio, wherever in a frame it lands.
6. Damage never stops the count, and no byte is skipped without my being told where.
7. A recording with over 66,065 bytes before its first valid block, or in all if it has none, gets
   one notice that says so, and never exits with 0. No stretch of a sound stream gets that notice.
   It skips no bytes, and changes no play, total or duration.
8. Two different titles never get the same CSV cell.
9. With the same list, two adjoining periods add up exactly to the period that spans both, in every
   track's plays, ticks and frames. They do so with any `--min-play` that's the same for all three.
10. No moment is credited twice, and repeating a line at the list's end changes no track's total.
11. With `--min-play`, Credited and Short plays add up exactly to what's credited without it, in
    ticks and in frames.
12. Every play that's still listed with `--min-play` has the same values as without it.
13. A list with one name at two different instants never gives a report.
14. No more than 60 seconds of a period go unrecorded without my being told.
15. No valid block or valid frame header is ever skipped as part of a cut label.

## Other rules
- The stream's bytes are as FORMAT.md lays them out.
- A frame that a label interrupts goes to the track that was on when it began. It's never split.
- After a label that can't be read, nobody is credited until the next good one, even if that names
  the same track. If it does, the same play goes on.
- The frames after a gap in the frames go to the track that was on only if the next label is where
  it's due. Otherwise, or if the recording ends first, they're nobody's. That can cost a track up to
  an interval that was really its own.
- A label block inside a frame's sound is a label only during a search, at the start or after a
  missing label. Then its title can be credited for up to an interval.
- A track that returns after a blank label is a new play. One that's played twice with no other
  label between is one long play.
- Titles are compared byte for byte, so "Help!" and "help! " are different tracks. Two rows can look
  alike, as when one title ends in a no-break space or spells "é" another way.
- Damage that could pass for a ragged end gets a note and exit code 0, within rule 7. Examples are
  8,000 zeroed bytes at the start, a broken first label, and 20 whole frames behind a last header
  that claims more bytes than are left.
- A cut label is as FORMAT.md says, and a search takes the first that it reaches. It's no valid
  block, so its bytes count toward rule 7's 66,065.
- Rule 15 goes by where a header begins. One that begins before a cut label's marker and runs into it
  is a header that the label interrupted.
- Rule 7's notice comes after all the others. A blank label counts as a valid block for it.
- The start of a recording is treated like damage: its first frame needs the next header too.
- The end of the file doesn't stand in for a header, so a lone last frame after damage isn't counted.
- A frame that the end of the file cuts short isn't counted.
- Up to five bytes after the last valid frame are taken for the start of one, whatever they hold.
  They're noted, but aren't called damage.
- A label under which no valid frame begins makes no play.
- Up to 8,456 bytes before the first frame are taken for a recording that began mid-stream. They're
  noted, but aren't called damage.
- Damage inside a frame's sound isn't noticed unless it adds or loses bytes, and the frame counts.
- Lost bytes bring the next label early, so it's missed, and nobody is credited until the one after.
- If the notices can't be written, the report still is. If their reader just closes its pipe, the
  exit code doesn't change either.
- Totals are listed longest first, and ties in the order of their first listed plays.
- The SECONDS of `--min-play` may have a `+` or leading zeros.
- In a title, `\xNN` stands for a byte that isn't UTF-8, a control character or an ASCII space at
  either end, and a backslash is doubled.
- CSV has a byte-order mark and CR LF, and a `'` before a title that a spreadsheet would run or
  change as a number, or that could pass for a date (README.md). A sign after a comma can get a `'`
  of its own, which doesn't stand in for that one: `May 1,-Jun` is written as `'May 1,'-Jun`.

### In a statement for a period
- A TIME has whole seconds, a capital T and Z, and no leap second. It's the year as written that has
  to be in 1970 to 2999.
- A name is all that follows the one space, with any spaces at its ends. It may lead out of the
  list's folder, and `-` is a file of that name. A line with no name, or of spaces alone, is bad.
- A message escapes a name's control characters, and its bytes that aren't UTF-8.
- The whole list is checked before any recording is read, and only its first bad line is told. The
  first recording that can't be read ends the run, after the notices of those before it.
- A recording with no valid frame covers nothing, so it neither ends a hole nor divides one.
- The holes are told after the recordings' notices, in order of time, and their times are rounded
  down. A hole with at most 60 seconds in the period adds those to the short pauses.
- If the note of short pauses can't be written, the exit code is 3, as for any other notice.
- A hole parts two plays even if it isn't told, as when it lies outside the period.
- Damage in any listed recording is counted and exits with 1, even outside the period or in overlap.
- Overlap neither parts two plays nor joins them. A recording's first play is its first with a frame
  that isn't overlap, and a play's Start is that of its first such frame.
- A label under which no frame begins parts two plays within a recording, but not between two.
- A play that's continued has no mark in the text, other than a Start before the period.
- A play is short by all of its frames in the listed recordings, in the period or outside it. Overlap
  adds nothing to its time. Short plays has only the frames that the period holds, and a listed play
  can show a Time under the minimum.
