// Lays out the play list and the totals, and passes them on a row at a time.

import io
import ./dates { Time }
import ./display
import ./frame_header { ticks_per_second }
import ./ledger { Airtime, Ledger, Play, Title }
import ./spreadsheet { CsvRows }
import ./statement { DatedPlay, Statement }
import ./totals { Total }

pub fn write_text(ledger: Ledger, damage_count: Int, add: fn([u8]) fails io.Error) {
  add("Play list\n")
  write_plays(ledger.plays, add)
  add("\nTotals per track\n")
  write_tracks(longest_first(totals.by_track(ledger.plays)), add)
  add("\nSummary\n")
  write_summary(ledger.credited(), ledger_sums(ledger), add)
  write_footer(damage_count, add)
}

pub fn write_statement_text(
  statement: Statement,
  from: Time,
  to: Time,
  damage_count: Int,
  add: fn([u8]) fails io.Error,
) {
  add("Period: {from} to {to}\n\nPlay list\n")
  write_dated_plays(statement.plays, add)
  add("\nTotals per track\n")
  write_tracks(longest_first(statement.tracks()), add)
  add("\nSummary\n")
  write_summary(statement.credited, statement_sums(statement), add)
  write_footer(damage_count, add)
}

fn write_footer(damage_count: Int, add: fn([u8]) fails io.Error) {
  add("\nTicks are exact, at {ticks_per_second.with_commas()} a second. Times are rounded down.\n")
  if damage_count > 0 {
    add("Signs of damage: {damage_count}. Some airtime may be lost or unattributed.\n")
  }
}

// The rows that follow the credited time. They make a table check itself, since those above the
// last add up to it. A sheet tells them from a track by their kind, since a station could send any
// title.
table SumKind  | heading: Str       | in_sheet: Str {
  short        | "Short plays"      | "short"
  unattributed | "Unattributed"     | "unattributed"
  outside      | "Outside period"   | "outside"
  overlap      | "Overlap"          | "overlap"
  all_frames   | "All valid frames" | "all"
}

fn ledger_sums(ledger: Ledger) -> List<(SumKind, Airtime)> {
  short_row(ledger.short) + [(:unattributed, ledger.unattributed), (:all_frames, ledger.total)]
}

fn statement_sums(statement: Statement) -> List<(SumKind, Airtime)> {
  short_row(statement.short) + [
    (:unattributed, statement.unattributed),
    (:outside, statement.outside),
    (:overlap, statement.overlap),
    (:all_frames, statement.total),
  ]
}

fn short_row(short: Airtime?) -> List<(SumKind, Airtime)> {
  if short is some(airtime) { [(:short, airtime)] } else { [] }
}

pub type Sheet = plays | totals

pub fn write_spreadsheet(ledger: Ledger, sheet: Sheet, add: fn([u8]) fails io.Error) {
  match sheet {
    :plays => write_sheet(
      ["kind", "start", "time", "ticks", "frames", "label_offset", "track"],
      ledger.plays,
      play => ["play"] + play_cells(play),
      ledger_sums(ledger),
      add,
    )
    :totals => write_totals_sheet(totals.by_track(ledger.plays), ledger_sums(ledger), add)
  }
}

pub fn write_statement_sheet(statement: Statement, sheet: Sheet, add: fn([u8]) fails io.Error) {
  match sheet {
    :plays => write_sheet(
      ["kind", "start", "time", "ticks", "frames", "line", "label_offset", "track"],
      statement.plays,
      dated => {
        kind: Text = if dated.play.is_continued(statement.period.from) {
          "continued"
        } else {
          "play"
        }

        [kind] + dated_play_cells(dated)
      },
      statement_sums(statement),
      add,
    )
    :totals => write_totals_sheet(statement.tracks(), statement_sums(statement), add)
  }
}

fn write_totals_sheet(
  take tracks: Map<Title, Total>,
  sums: [(SumKind, Airtime)],
  add: fn([u8]) fails io.Error,
) {
  write_sheet(
    ["kind", "plays", "time", "ticks", "frames", "track"],
    longest_first(tracks),
    ((title, total)) => ["track"] + track_cells(title, total),
    sums,
    add,
  )
}

fn write_sheet<T>(
  headings: [Text],
  items: [T],
  cells: fn(T) -> List<Text>,
  sums: [(SumKind, Airtime)],
  add: fn([u8]) fails io.Error,
) {
  var rows = CsvRows.new(headings.size)
  add("\u{feff}")  // Excel needs this mark to read UTF-8.
  add(rows.line(headings))
  for item in items { add(rows.line(cells(item))) }
  for (kind, airtime) in sums { add(rows.line([kind.in_sheet, ""] + airtime_cells(airtime))) }
}

// A larger number is never shorter, so each column's largest gives its width.
fn write_plays(plays: [Play], add: fn([u8]) fails io.Error) {
  var largest = Play { title: [], label_offset: 0, start: 0, airtime: Airtime {} }
  for play in plays {
    largest.label_offset = max(largest.label_offset, play.label_offset)
    largest.start = max(largest.start, play.start)
    largest.airtime = larger_of_each(largest.airtime, play.airtime)
  }

  headings: List<Text> = ["Start", "Time", "Ticks", "Frames", "Label at byte", "Track"]
  var widths = headings[..headings.size - 1].map(heading => heading.size)
  if not plays.is_empty() { widen(edit widths, play_cells(largest)) }
  add(table_line(headings, widths))
  for play in plays { add(table_line(play_cells(play), widths)) }
}

fn write_dated_plays(plays: [DatedPlay], add: fn([u8]) fails io.Error) {
  headings: List<Text> = ["Start", "Time", "Ticks", "Frames", "Line", "Label at byte", "Track"]
  var widths = headings[..headings.size - 1].map(heading => heading.size)
  for dated in plays { widen(edit widths, dated_play_cells(dated)) }
  add(table_line(headings, widths))
  for dated in plays { add(table_line(dated_play_cells(dated), widths)) }
}

fn write_tracks(tracks: [(Title, Total)], add: fn([u8]) fails io.Error) {
  var largest = Total {}
  for (_, total) in tracks {
    largest.plays = max(largest.plays, total.plays)
    largest.airtime = larger_of_each(largest.airtime, total.airtime)
  }

  headings: List<Text> = ["Plays", "Time", "Ticks", "Frames", "Track"]
  var widths = headings[..headings.size - 1].map(heading => heading.size)
  if not tracks.is_empty() { widen(edit widths, track_cells([], largest)) }
  add(table_line(headings, widths))
  for (title, total) in tracks { add(table_line(track_cells(title, total), widths)) }
}

fn write_summary(credited: Airtime, sums: [(SumKind, Airtime)], add: fn([u8]) fails io.Error) {
  headings: List<Text> = ["Time", "Ticks", "Frames"]
  var widths = headings.map(heading => heading.size)
  for (_, airtime) in sums { widen(edit widths, airtime_cells(airtime)) }
  add(summary_line("", headings, widths))
  add(summary_line("Credited", airtime_cells(credited), widths))
  for (kind, airtime) in sums {
    add(summary_line(kind.heading, airtime_cells(airtime), widths))
  }
}

fn summary_line(heading: Str, cells: [Text], widths: [Int]) -> Text {
  "{heading.pad_end(SumKind.all_frames.heading.size)}  {table_line(cells, widths)}"
}

fn larger_of_each(a: Airtime, b: Airtime) -> Airtime {
  Airtime { frames: max(a.frames, b.frames), ticks: max(a.ticks, b.ticks) }
}

fn widen(edit widths: [Int], cells: [Text]) {
  for column in 0..widths.size { widths[column] = max(widths[column], cells[column].size) }
}

// The cells that have a width are ASCII, and are aligned to the right. A title may follow them.
fn table_line(cells: [Text], widths: [Int]) -> Text {
  var line = ""
  for column, cell in cells {
    if column > 0 { line.add("  ") }
    if widths.get(column) is some(width) {
      for _ in cell.size..width { line.push(' ') }
    }

    line.add(cell)
  }

  line.push('\n')
  line
}

// Tracks that tie stay in the order of their first plays.
fn longest_first(take by_track: Map<Title, Total>) -> List<(Title, Total)> {
  claim is_permutation(result, (old by_track).into_list())
  claim every at in 1..result.size { result[at - 1].1.airtime.ticks >= result[at].1.airtime.ticks }

  var tracks = by_track.into_list()
  tracks.sort_by(((_, total)) => -total.airtime.ticks)
  tracks
}

fn play_cells(play: Play) -> List<Text> {
  [display.clock(play.start)]
    + airtime_cells(play.airtime)
    + ["{play.label_offset}", display.title(play.title)]
}

fn dated_play_cells(dated: DatedPlay) -> List<Text> {
  DatedPlay { play, line, zone, .. } = dated
  [dates.show(play.start, zone)]
    + airtime_cells(play.airtime)
    + ["{line}", "{play.label_offset}", display.title(play.title)]
}

fn track_cells(title: Title, total: Total) -> List<Text> {
  ["{total.plays}"] + airtime_cells(total.airtime) + [display.title(title)]
}

fn airtime_cells(airtime: Airtime) -> List<Text> {
  [display.clock(airtime.ticks), "{airtime.ticks}", "{airtime.frames}"]
}
