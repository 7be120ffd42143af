// Lays out the play list and the totals.

import csv
import unicode
import ./display
import ./frame_header { ticks_per_second }
import ./ledger { Airtime, Ledger, Play, Title }
import ./totals { Total }

pub fn text(ledger: Ledger, damage_count: Int) -> Text {
  var report = "Play list\n"
  report.add(play_table(ledger.plays))
  report.add("\nTotals per track\n")
  report.add(track_table(ledger.plays))
  report.add("\nSummary\n")
  report.add(summary_table(ledger))
  report.add(
    "\nTicks are exact, at {ticks_per_second.with_commas()} a second. Times are rounded down.\n"
  )
  if damage_count > 0 {
    report.add("Signs of damage: {damage_count}. Some airtime may be lost or unattributed.\n")
  }

  report
}

pub type Sheet = plays | totals

// The last two rows make the sheet check itself: the rows above the last add up to it. They're told
// from a track by their kind, since a station could send any title.
pub fn spreadsheet(ledger: Ledger, sheet: Sheet) -> Text {
  var rows = List<List<Text>>()
  match sheet {
    :plays => {
      rows.push(["kind", "start", "time", "ticks", "frames", "label_offset", "track"])
      for play in ledger.plays { rows.push(["play"] + play_cells(play)) }
    }
    :totals => {
      rows.push(["kind", "plays", "time", "ticks", "frames", "track"])
      for (title, total) in longest_first(ledger.plays) {
        rows.push(["track"] + track_cells(title, total))
      }
    }
  }

  width = rows[0].size
  rows.push(["unattributed", ""] + airtime_cells(ledger.unattributed))
  rows.push(["all", ""] + airtime_cells(ledger.total))

  // The title comes last. As :words, one such as 007 or 3-4 isn't changed into a number or a date.
  var writer =
    csv.Writer.for_people(',', List.filled(width - 1, csv.ColumnFormat.general) + [:words])
  for edit row in rows {
    row.grow_to(width, "")
    writer.write_row(row)
  }

  "\u{feff}{writer.take_text()}"  // Excel needs this mark to read UTF-8.
}

fn play_table(plays: [Play]) -> Text {
  var rows: List<List<Text>> = [["Start", "Time", "Ticks", "Frames", "Label at byte", "Track"]]
  for play in plays { rows.push(play_cells(play)) }
  unicode.format_table(rows, [:right, :right, :right, :right, :right, :left])
}

fn track_table(plays: [Play]) -> Text {
  var rows: List<List<Text>> = [["Plays", "Time", "Ticks", "Frames", "Track"]]
  for (title, total) in longest_first(plays) { rows.push(track_cells(title, total)) }
  unicode.format_table(rows, [:right, :right, :right, :right, :left])
}

fn summary_table(ledger: Ledger) -> Text {
  var credited = Airtime {}
  for play in ledger.plays { credited.add(play.airtime) }
  rows: List<List<Text>> = [
    ["", "Time", "Ticks", "Frames"],
    ["Credited"] + airtime_cells(credited),
    ["Unattributed"] + airtime_cells(ledger.unattributed),
    ["All valid frames"] + airtime_cells(ledger.total),
  ]
  unicode.format_table(rows, [:left, :right, :right, :right])
}

// Tracks that tie stay in the order of their first plays.
fn longest_first(plays: [Play]) -> List<(Title, Total)> {
  var tracks = totals.by_track(plays).into_list()
  tracks.sort_by(((_, total)) => -total.airtime.ticks)
  tracks
}

fn play_cells(play: Play) -> List<Text> {
  [display.clock(play.start)]
    + airtime_cells(play.airtime)
    + ["{play.label_offset}", display.title(play.title)]
}

fn track_cells(title: Title, total: Total) -> List<Text> {
  ["{total.plays}"] + airtime_cells(total.airtime) + [display.title(title)]
}

fn airtime_cells(airtime: Airtime) -> List<Text> {
  [display.clock(airtime.ticks), "{airtime.ticks}", "{airtime.frames}"]
}
