import unicode
import ./listing { Entry }
import ./logbook { Stretch }
import ./statement { Span }

fn written(write: fn(fn([u8]) fails io.Error) fails io.Error) -> Text {
  var bytes = List<u8>()
  write(piece => bytes.extend(piece))
  bytes.utf8_lossy()
}

// The plain versions hold all the rows, and measure every cell.
fn play_table(plays: [Play]) -> Text {
  var rows: List<List<Text>> = [["Start", "Time", "Ticks", "Frames", "Label at byte", "Track"]]
  for play in plays { rows.push(play_cells(play)) }
  unicode.format_table(rows, [:right, :right, :right, :right, :right, :left])
}

fn track_table(plays: [Play]) -> Text {
  var rows: List<List<Text>> = [["Plays", "Time", "Ticks", "Frames", "Track"]]
  for (title, total) in longest_first(totals.by_track(plays)) {
    rows.push(track_cells(title, total))
  }

  unicode.format_table(rows, [:right, :right, :right, :right, :left])
}

fn summary_table(ledger: Ledger) -> Text {
  var credited = Airtime {}
  for play in ledger.plays { credited.add(play.airtime) }
  rows: List<List<Text>> = [
    ["", "Time", "Ticks", "Frames"],
    ["Credited"] + airtime_cells(credited),
    ["Unattributed"] + airtime_cells(ledger.unattributed),
    ["All valid frames"] + airtime_cells(ledger.total),
  ]
  unicode.format_table(rows, [:left, :right, :right, :right])
}

test "the tables are laid out as the plain versions lay them out" (
  heard: List<(List<u8>, u32, u32, u64)>,
) {
  var ledger = Ledger.new()
  for (title, offset, frames, ticks) in heard {
    ledger.hear_label(title, Int(offset) << 16)
    ledger.add_frames(Airtime { frames: 1 + Int(frames), ticks })
  }

  expect written(add => write_plays(ledger.plays, add)) == play_table(ledger.plays)
  expect written(add => write_tracks(longest_first(totals.by_track(ledger.plays)), add))
    == track_table(ledger.plays)
  expect written(add => write_summary(ledger.credited(), ledger_sums(ledger), add))
    == summary_table(ledger)
}

// Each title's cell, as it's read back from the sheet. The titles differ, and none is blank.
fn title_cells(titles: [Text], sheet: Sheet) -> List<Text> {
  var ledger = Ledger.new()
  for title in titles {
    ledger.hear_label(copy title.bytes, 0)
    ledger.add_frames(Airtime { frames: 1, ticks: 1 })
  }

  rows = csv.rows(written(add => write_spreadsheet(ledger, sheet, add)), ',')
  rows[1..rows.size - 2].map(row => row[row.size - 1])
}

// Every title that's made of at least one of the pieces, and at most that many.
fn titles_from(pieces: [Str], max_pieces: Int) -> List<Text> {
  var titles = Set<Text>()
  for _ in 0..max_pieces {
    for start in [""] + titles.keys() {
      for piece in pieces { titles.add(start + piece) }
    }
  }

  titles.keys()
}

const months =
  "january february march april may june july august september october november december"

// README.md's rule, a condition at a time.
fn meets_date_rule(shown: Str) -> Bool {
  spelled = shown.bytes.map(byte => if byte.is_letter() { byte.lower_ascii() } else { ' ' })
  shown.bytes.all(byte => byte.is_letter() or byte.is_digit() or " -/:.,".bytes.has(byte))
    and shown.bytes.any(byte => byte.is_digit())
    and shown.bytes.any(byte => byte.is_letter())
    and spelled.words().all(
      word => word == "am"
        or word == "pm"
        or word == "sept"
        or months.words().any(month => word == month or word == month[..3])
    )
}

// It's the library's cell for words, with a mark before a date that has none there.
fn expected_cell(title: Str) -> Text {
  shown = display.title(title)
  var writer = csv.Writer.for_people(',', [:general, :words])
  writer.write_row(["play", shown])
  cell = csv.rows(writer.take_text(), ',')[0][1]
  if meets_date_rule(shown) and not cell.starts_with("'") { "'{cell}" } else { cell }
}

fn check_cells(titles: [Text]) {
  cells = title_cells(titles, each(Sheet.all))
  for at, title in titles { expect cells[at] == expected_cell(title) }
}

test "just the titles that could pass for dates gain a mark, and none gains a second" {
  pieces: List<Str> = [
    "3", "1963", "aM", "PM", "Sept", "MAY", "june", "e", "x", "é", " ", "-", "/", ":", ".", ",",
    "'", "+", "!", "\t",
  ]
  check_cells(titles_from(pieces, 3) + ["May 1,-Jun", "May 1,-5", "1 Jan 2000, 4:30 p.m."])
}

test "of the starts of a month's name, just the whole, three letters and Sept make a date" {
  var titles = Set<Text>()
  for month in months.words() {
    for size in 1..=month.size { titles.add("{month[..size]} 1") }
    titles.add("{month}s 1")
  }

  check_cells(titles.keys())
}

test "no sign but the five makes a date" {
  check_cells(List.filled_by(128, code => "May{Char(u8(code))}1"))
}

test "two different titles never get the same cell" {
  titles = titles_from(["3", "AM", "'", ",", "-", " ", `"`], 5)
  expect Set.of(title_cells(titles, each(Sheet.all))).size == titles.size
}

fn time_of(text: Str) -> Time { dates.parse(text) else panic("not a TIME") }

test "a statement has each play's date and line, and marks its titles in the sheets" {
  from = time_of("2027-02-01T00:00:00Z")
  to = time_of("2027-02-01T01:01:00+01:00")
  second = Airtime { frames: 100, ticks: 14_112_000 }
  var made = Statement.new(Span { from: from.instant, to: to.instant })
  for (line, start, title) in [
    (12_345, "2027-01-31T18:59:59-05:00", "A"),
    (1, "2027-02-01T00:00:00Z", "A"),
    (2, "2027-02-01T00:00:01Z", "3 AM"),
  ] {
    stretch = Stretch { before: Airtime {}, airtime: second, credit: :play(title.bytes, 7) }
    made.add(Entry { line, start: time_of(start), name: "" }, stretch)
  }

  expect written(add => write_statement_text(made, from, to, 0, add)) == """
    Period: 2027-02-01T00:00:00Z to 2027-02-01T01:01:00+01:00

    Play list
                            Start         Time     Ticks  Frames   Line  Label at byte  Track
    2027-01-31T18:59:59.000-05:00  0:00:01.000  14112000     100  12345              7  A
         2027-02-01T00:00:01.000Z  0:00:01.000  14112000     100      2              7  3 AM

    Totals per track
    Plays         Time     Ticks  Frames  Track
        0  0:00:01.000  14112000     100  A
        1  0:00:01.000  14112000     100  3 AM

    Summary
                             Time     Ticks  Frames
    Credited          0:00:02.000  28224000     200
    Unattributed      0:00:00.000         0       0
    Outside period    0:00:01.000  14112000     100
    Overlap           0:00:00.000         0       0
    All valid frames  0:00:03.000  42336000     300

    Ticks are exact, at 14,112,000 a second. Times are rounded down.

    """

  plays = csv.rows(written(add => write_statement_sheet(made, :plays, add)), ',')
  expect plays[1..3].map(row => row.join(",")) == [
    "continued,2027-01-31T18:59:59.000-05:00,0:00:01.000,14112000,100,12345,7,A",
    "play,2027-02-01T00:00:01.000Z,0:00:01.000,14112000,100,2,7,'3 AM",
  ]
  expect written(add => write_statement_sheet(made, :totals, add))
    == [
      "\u{feff}kind,plays,time,ticks,frames,track",
      "track,0,0:00:01.000,14112000,100,A",
      `"track","1","0:00:01.000","14112000","100","'3 AM"`,
      "unattributed,,0:00:00.000,0,0,",
      "outside,,0:00:01.000,14112000,100,",
      "overlap,,0:00:00.000,0,0,",
      "all,,0:00:03.000,42336000,300,",
      "",
    ].join("\r\n")
}
