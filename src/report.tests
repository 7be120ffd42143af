import csv
import unicode
import ./coverage { Span }
import ./display
import ./listing { Entry }
import ./logbook { Stretch }

pub fn written(write: fn(fn([u8]) fails io.Error) fails io.Error) -> Text {
  var bytes = List<u8>()
  write(piece => bytes.extend(piece))
  bytes.utf8_lossy()
}

// The plain versions hold all the rows, and measure every cell.
fn play_table(plays: [Play]) -> Text {
  var cells: List<List<Text>> = [["Start", "Time", "Ticks", "Frames", "Label at byte", "Track"]]
  for play in plays {
    cells.push(
      [display.clock(play.start)]
        + airtime_cells(play.airtime)
        + ["{play.label_offset}", display.title(play.title)]
    )
  }

  unicode.format_table(cells, [:right, :right, :right, :right, :right, :left])
}

fn track_table(plays: [Play]) -> Text {
  var cells: List<List<Text>> = [["Plays", "Time", "Ticks", "Frames", "Track"]]
  for (title, total) in longest_first(totals.by_track(plays)) {
    cells.push(["{total.plays}"] + airtime_cells(total.airtime) + [display.title(title)])
  }

  unicode.format_table(cells, [:right, :right, :right, :right, :left])
}

fn airtime_cells(airtime: Airtime) -> List<Text> {
  [display.clock(airtime.ticks), "{airtime.ticks}", "{airtime.frames}"]
}

fn summary_table(ledger: Ledger) -> Text {
  var credited = Airtime {}
  for play in ledger.plays { credited.add(play.airtime) }
  cells: List<List<Text>> = [
    ["", "Time", "Ticks", "Frames"],
    ["Credited"] + airtime_cells(credited),
    ["Unattributed"] + airtime_cells(ledger.unattributed),
    ["All valid frames"] + airtime_cells(ledger.total),
  ]
  unicode.format_table(cells, [:left, :right, :right, :right])
}

test "the tables are laid out as the plain versions lay them out" (
  heard: List<(List<u8>, u32, u32, u64)>,
) {
  var ledger = Ledger.new()
  for (title, offset, frames, ticks) in heard {
    ledger.hear_label(title, Int(offset) << 16)
    ledger.add_frames(Airtime { frames: 1 + Int(frames), ticks })
  }

  expect written(add => Report.of_recording(ledger).write_text(0, add))
    == [
      "Play list\n{play_table(ledger.plays)}",
      "Totals per track\n{track_table(ledger.plays)}",
      "Summary\n{summary_table(ledger)}",
      "Ticks are exact, at 14,112,000 a second. Times are rounded down.\n",
    ].join("\n")
}

fn time_of(text: Str) -> Time { dates.parse(text) else panic("not a TIME") }

test "a statement has each play's date and line, and marks its titles in the sheets" {
  from = time_of("2027-02-01T00:00:00Z")
  to = time_of("2027-02-01T01:01:00+01:00")
  second = Airtime { frames: 100, ticks: 14_112_000 }
  var made = Statement.new(Span { from: from.instant, to: to.instant })
  for (line, start, title) in [
    (12_345, "2027-01-31T18:59:59-05:00", "A"),
    (1, "2027-02-01T00:00:00Z", "A"),
    (2, "2027-02-01T00:00:01Z", "3 AM"),
  ] {
    stretch = Stretch { before: Airtime {}, airtime: second, credit: :play(title.bytes, 7) }
    made.add(Entry { line, start: time_of(start), name: "" }, stretch)
  }

  made.finish()
  report = Report.of_period(made, from, to)
  expect written(add => report.write_text(0, add)) == """
    Period: 2027-02-01T00:00:00Z to 2027-02-01T01:01:00+01:00

    Play list
                            Start         Time     Ticks  Frames   Line  Label at byte  Track
    2027-01-31T18:59:59.000-05:00  0:00:01.000  14112000     100  12345              7  A
         2027-02-01T00:00:01.000Z  0:00:01.000  14112000     100      2              7  3 AM

    Totals per track
    Plays         Time     Ticks  Frames  Track
        0  0:00:01.000  14112000     100  A
        1  0:00:01.000  14112000     100  3 AM

    Summary
                             Time     Ticks  Frames
    Credited          0:00:02.000  28224000     200
    Unattributed      0:00:00.000         0       0
    Outside period    0:00:01.000  14112000     100
    Overlap           0:00:00.000         0       0
    All valid frames  0:00:03.000  42336000     300

    Ticks are exact, at 14,112,000 a second. Times are rounded down.

    """

  plays = csv.rows(written(add => report.write_sheet(:plays, add)), ',')
  expect plays[1..3].map(row => row.join(",")) == [
    "continued,2027-01-31T18:59:59.000-05:00,0:00:01.000,14112000,100,12345,7,A",
    "play,2027-02-01T00:00:01.000Z,0:00:01.000,14112000,100,2,7,'3 AM",
  ]
  expect written(add => report.write_sheet(:totals, add))
    == [
      "\u{feff}kind,plays,time,ticks,frames,track",
      "track,0,0:00:01.000,14112000,100,A",
      `"track","1","0:00:01.000","14112000","100","'3 AM"`,
      "unattributed,,0:00:00.000,0,0,",
      "outside,,0:00:01.000,14112000,100,",
      "overlap,,0:00:00.000,0,0,",
      "all,,0:00:03.000,42336000,300,",
      "",
    ].join("\r\n")
}
