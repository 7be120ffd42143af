// Says which tables the report has, and what's in their rows.

import io
import ./dates { Time }
import ./frame_header { ticks_per_second }
import ./ledger { Airtime, Ledger, Play, Title }
import ./rows { Column, Row }
import ./spreadsheet
import ./statement { Statement }
import ./text_table
import ./totals { Total }

pub type Report = of_recording(read Ledger) | of_period(read Statement, read Time, read Time)

pub type Sheet = plays | totals

const track_columns: List<Column> = [:plays, :time, :ticks, :frames, :track]
const summary_columns: List<Column> = [:kind, :time, :ticks, :frames]

pub fn Report.write_text(self, damage_count: Int, add: fn([u8]) fails io.Error) {
  if self is :of_period(_, from, to) { add("Period: {from} to {to}\n\n") }
  add("Play list\n")
  text_table.write(@play_columns(), @play_count(), at => @play_row(at), add)

  add("\nTotals per track\n")
  tracks = @tracks()
  text_table.write(track_columns, tracks.size, at => track_row(tracks[at]), add)

  add("\nSummary\n")
  summary = [Row { kind: "Credited", airtime: @credited() }]
    + @sums().map(((kind, airtime)) => Row { kind: kind.heading, airtime })
  text_table.write(summary_columns, summary.size, at => summary[at], add)

  add("\nTicks are exact, at {ticks_per_second.with_commas()} a second. Times are rounded down.\n")
  if damage_count > 0 {
    add("Signs of damage: {damage_count}. Some airtime may be lost or unattributed.\n")
  }
}

pub fn Report.write_sheet(self, sheet: Sheet, add: fn([u8]) fails io.Error) {
  match sheet {
    :plays => @write_with_sums(@play_columns(), @play_count(), at => @play_row(at), add)
    :totals => {
      tracks = @tracks()
      @write_with_sums(track_columns, tracks.size, at => track_row(tracks[at]), add)
    }
  }
}

fn Report.write_with_sums(
  self,
  columns: [Column],
  count: Size,
  row_at: fn(Size) -> Row,
  add: fn([u8]) fails io.Error,
) {
  sums = @sums().map(((kind, airtime)) => Row { kind: kind.in_sheet, airtime })
  spreadsheet.write(
    [Column.kind] + columns,
    count + sums.size,
    at => if at < count { row_at(at) } else { sums[at - count] },
    add,
  )
}

fn Report.play_columns(self) -> List<Column> {
  all: List<Column> = [:start, :time, :ticks, :frames, :line, :label_offset, :track]
  all.filter(column => column is not :line or self is :of_period(_, _, _))
}

fn Report.play_count(self) -> Size {
  match self {
    :of_recording(ledger) => ledger.plays.size
    :of_period(statement, _, _) => statement.plays().size
  }
}

fn Report.play_row(self, at: Size) -> Row {
  match self {
    :of_recording(ledger) => row_of(ledger.plays[at])
    :of_period(statement, _, _) => {
      dated = statement.plays()[at]
      Row {
        ..row_of(dated.play),
        kind: if dated.play.is_continued(statement.period().from) { "continued" } else { "play" },
        start: :date(dated.play.start, dated.zone),
        line: :number(dated.line),
      }
    }
  }
}

fn row_of(play: Play) -> Row {
  Row {
    kind: "play",
    airtime: play.airtime,
    start: :duration(play.start),
    label_offset: :number(play.label_offset),
    title: play.title,
  }
}

fn Report.tracks(self) -> List<(Title, Total)> {
  longest_first(match self {
    :of_recording(ledger) => totals.by_track(ledger.plays)
    :of_period(statement, _, _) => statement.tracks()
  })
}

// Tracks that tie stay in the order of their first plays.
fn longest_first(take by_track: Map<Title, Total>) -> List<(Title, Total)> {
  claim is_permutation(result, (old by_track).into_list())
  claim every at in 1..result.size { result[at - 1].1.airtime.ticks >= result[at].1.airtime.ticks }

  var tracks = by_track.into_list()
  tracks.sort_by(((_, total)) => -total.airtime.ticks)
  tracks
}

fn track_row(track: (Title, Total)) -> Row {
  (title, total) = track
  Row { kind: "track", airtime: total.airtime, plays: :number(total.plays), title }
}

fn Report.credited(self) -> Airtime {
  match self {
    :of_recording(ledger) => ledger.credited()
    :of_period(statement, _, _) => statement.credited
  }
}

// The rows that follow the credited time. They make a table check itself, since those above the
// last add up to it. A sheet tells them from a track by their kind, since a station could send any
// title.
table SumKind  | heading: Str       | in_sheet: Str {
  short        | "Short plays"      | "short"
  unattributed | "Unattributed"     | "unattributed"
  outside      | "Outside period"   | "outside"
  overlap      | "Overlap"          | "overlap"
  all_frames   | "All valid frames" | "all"
}

fn Report.sums(self) -> List<(SumKind, Airtime)> {
  SumKind.all.filter_map(kind => (kind, try @sum(kind)))
}

// It's none if the report has no such row.
fn Report.sum(self, kind: SumKind) -> Airtime? {
  match self {
    :of_recording(ledger) => match kind {
      :short => ledger.short
      :unattributed => ledger.unattributed
      :outside | :overlap => none
      :all_frames => ledger.total
    }
    :of_period(statement, _, _) => match kind {
      :short => statement.short
      :unattributed => statement.unattributed
      :outside => statement.outside
      :overlap => statement.overlap
      :all_frames => statement.total
    }
  }
}
