# Notes

## Open questions
SPEC.md leaves these open. Each says what the program does until the owner decides.

- **What are the stream's bytes?** SPEC.md gives no layout, so FORMAT.md invents one.
- **Who gets a frame that a label interrupts?** The track that was on when the frame began. A frame
  is never split.
- **Who gets the time after a label that can't be read?** Nobody, until the next good label, even if
  that names the same track. If it does, the same play goes on.
- **Who gets the frames after a gap in the frames?** The track that was on, if the next label is
  where it's due. Otherwise, or if the recording ends first, nobody, since lost bytes may have hidden
  a change of track. That can cost a track up to an interval that was really its own.
- **Should a dropout that leaves no gap cost credit too?** It doesn't. If the bytes after it happen
  to fall in step with the frames or the labels, or it comes before the first frame, the track that
  was on can get up to an interval of another's time. That was 3 of 2,000 random dropouts. Most of
  that would go if a missing label forfeited the whole interval before it, at a cost to honest plays.
- **Should damage at a recording's ends give exit code 1?** It doesn't if it could pass for a ragged
  end, as the rules below say. So 8,000 zeroed bytes at the start, a broken first label, or 20 whole
  frames behind a last header that claims more bytes than are left, all get a note and exit code 0.
- **Is a long recording with no label at all damaged?** No. All of its time is unattributed.
- **Is a label block inside a frame's sound a label?** Only during a search, at the start or after a
  missing label. Then its title can be credited for up to an interval.
- **Is a track that returns after a blank label a new play?** Yes, since the station said that it had
  ended. A track that's played twice with no other label between counts as one long play.
- **Are "Help!" and "help! " the same track?** No. Titles are compared byte for byte, so the report
  never joins what the station sent as different. Two rows can look alike, as when one title ends
  in a no-break space or spells "é" another way.
- **Should the CSV mark every title that has a digit?** It doesn't, so a spreadsheet may read "10 AM"
  or "May 1" as a time or a date. Marking them would put a `'` before many ordinary titles.

## Rules that must always hold
1. Credited and unattributed time add up exactly to the duration of all valid frames.
2. A repeated label never starts a new play.
3. After damage, a frame header is trusted only when the next one appears where it predicts.
4. A track's total is exactly the sum of its plays, and holds no other track's time.
5. A label costs no audio, wherever in a frame it lands.
6. Damage never stops the count, and no byte is skipped without my being told where.

## Other rules
- The start of a recording is treated like damage: its first frame needs the next header too.
- The end of the file doesn't stand in for a header, so a lone last frame after damage isn't counted.
- A frame that the end of the file cuts short isn't counted.
- Up to five bytes after the last valid frame are taken for the start of one, whatever they hold.
  They're noted, but aren't called damage.
- A label under which no valid frame begins makes no play.
- Up to 8,456 bytes before the first frame are taken for a recording that began mid-stream. They're
  noted, but aren't called damage.
- Damage inside a frame's sound isn't noticed unless it adds or loses bytes, and the frame counts.
- Lost bytes bring the next label early, so it's missed, and nobody is credited until the one after.
- If the notices can't be written, the report still is. If their reader just closes its pipe, the
  exit code doesn't change either.
- Totals are listed longest first, and ties in the order of their first plays.
- In a title, `\xNN` stands for a byte that isn't UTF-8, a control character or an ASCII space at
  either end, and a backslash is doubled.
- CSV has a byte-order mark and CR LF, and a `'` before a title that a spreadsheet would run or
  change as a number.
