// Lays out the play list and the totals, and passes them on a row at a time.

import csv
import io
import ./display
import ./frame_header { ticks_per_second }
import ./ledger { Airtime, Ledger, Play, Title }
import ./totals { Total }

pub fn write_text(ledger: Ledger, damage_count: Int, add: fn([u8]) fails io.Error) {
  add("Play list\n")
  write_plays(ledger.plays, add)
  add("\nTotals per track\n")
  write_tracks(longest_first(ledger.plays), add)
  add("\nSummary\n")
  write_summary(ledger, add)
  add("\nTicks are exact, at {ticks_per_second.with_commas()} a second. Times are rounded down.\n")
  if damage_count > 0 {
    add("Signs of damage: {damage_count}. Some airtime may be lost or unattributed.\n")
  }
}

pub type Sheet = plays | totals

// The last two rows make the sheet check itself: the rows above the last add up to it. They're told
// from a track by their kind, since a station could send any title.
pub fn write_spreadsheet(ledger: Ledger, sheet: Sheet, add: fn([u8]) fails io.Error) {
  headings: List<Text> = match sheet {
    :plays => ["kind", "start", "time", "ticks", "frames", "label_offset", "track"]
    :totals => ["kind", "plays", "time", "ticks", "frames", "track"]
  }

  var rows = CsvRows.new(headings.size)
  add("\u{feff}")  // Excel needs this mark to read UTF-8.
  add(rows.line(headings))
  match sheet {
    :plays => for play in ledger.plays { add(rows.line(["play"] + play_cells(play))) }
    :totals => for (title, total) in longest_first(ledger.plays) {
      add(rows.line(["track"] + track_cells(title, total)))
    }
  }

  add(rows.line(["unattributed", ""] + airtime_cells(ledger.unattributed)))
  add(rows.line(["all", ""] + airtime_cells(ledger.total)))
}

type CsvRows { for_words: csv.Writer, for_dates: csv.Writer, width: Size }

// The title comes last. As :words, one such as 007 or 3-4 isn't changed into a number or a date,
// and as :codes, nor is 3 AM. The writer has to add the mark, since it would double one of ours.
fn CsvRows.new(width: Size) -> CsvRows {
  others = List.filled(width - 1, csv.ColumnFormat.general)
  CsvRows {
    for_words: csv.Writer.for_people(',', others + [:words]),
    for_dates: csv.Writer.for_people(',', others + [:codes]),
    width,
  }
}

fn CsvRows.line(edit self, take cells: List<Text>) -> Text {
  cells.grow_to(@width, "")
  edit writer = if could_pass_for_date(cells[@width - 1]) { @for_dates } else { @for_words }
  writer.write_row(cells)
  writer.take_text()
}

const letters = ascii_set_where(byte => byte.is_letter())
const between_date_words = ascii_set("0123456789 -/:.,")

const month_names: List<Text> = [
  "january", "february", "march", "april", "may", "june", "july", "august", "september", "october",
  "november", "december",
]

const date_words: List<Text> =
  month_names + month_names.map(name => "{name[..3]}") + ["sept", "am", "pm"]

// It has a digit and a word, and all its words are those of an English date or time.
fn could_pass_for_date(title: [u8]) -> Bool {
  var at = title.skip(0, between_date_words)
  if at == title.size or not title.any(byte => byte.is_digit()) { return false }
  while at < title.size {
    end = title.skip(at, letters)
    if not date_words.any(word => title[at..end].equals_no_case_ascii(word)) { return false }
    at = title.skip(end, between_date_words)
  }

  true
}

// A larger number is never shorter, so each column's largest gives its width.
fn write_plays(plays: [Play], add: fn([u8]) fails io.Error) {
  var largest = Play { title: [], label_offset: 0, start: 0, airtime: Airtime {} }
  for play in plays {
    largest.label_offset = max(largest.label_offset, play.label_offset)
    largest.start = max(largest.start, play.start)
    largest.airtime = larger_of_each(largest.airtime, play.airtime)
  }

  headings: List<Text> = ["Start", "Time", "Ticks", "Frames", "Label at byte", "Track"]
  var widths = headings[..headings.size - 1].map(heading => heading.size)
  if not plays.is_empty() { widen(edit widths, play_cells(largest)) }
  add(table_line(headings, widths))
  for play in plays { add(table_line(play_cells(play), widths)) }
}

fn write_tracks(tracks: [(Title, Total)], add: fn([u8]) fails io.Error) {
  var largest = Total {}
  for (_, total) in tracks {
    largest.plays = max(largest.plays, total.plays)
    largest.airtime = larger_of_each(largest.airtime, total.airtime)
  }

  headings: List<Text> = ["Plays", "Time", "Ticks", "Frames", "Track"]
  var widths = headings[..headings.size - 1].map(heading => heading.size)
  if not tracks.is_empty() { widen(edit widths, track_cells([], largest)) }
  add(table_line(headings, widths))
  for (title, total) in tracks { add(table_line(track_cells(title, total), widths)) }
}

fn write_summary(ledger: Ledger, add: fn([u8]) fails io.Error) {
  headings: List<Text> = ["Time", "Ticks", "Frames"]
  var widths = headings.map(heading => heading.size)
  widen(edit widths, airtime_cells(ledger.total))
  add("                  {table_line(headings, widths)}")
  add("Credited          {table_line(airtime_cells(ledger.credited()), widths)}")
  add("Unattributed      {table_line(airtime_cells(ledger.unattributed), widths)}")
  add("All valid frames  {table_line(airtime_cells(ledger.total), widths)}")
}

fn larger_of_each(a: Airtime, b: Airtime) -> Airtime {
  Airtime { frames: max(a.frames, b.frames), ticks: max(a.ticks, b.ticks) }
}

fn widen(edit widths: [Int], cells: [Text]) {
  for column in 0..widths.size { widths[column] = max(widths[column], cells[column].size) }
}

// The cells that have a width are ASCII, and are aligned to the right. A title may follow them.
fn table_line(cells: [Text], widths: [Int]) -> Text {
  var line = ""
  for column, cell in cells {
    if column > 0 { line.add("  ") }
    if widths.get(column) is some(width) {
      for _ in cell.size..width { line.push(' ') }
    }

    line.add(cell)
  }

  line.push('\n')
  line
}

// Tracks that tie stay in the order of their first plays.
fn longest_first(plays: [Play]) -> List<(Title, Total)> {
  claim is_permutation(result, totals.by_track(plays).into_list())
  claim every at in 1..result.size { result[at - 1].1.airtime.ticks >= result[at].1.airtime.ticks }

  var tracks = totals.by_track(plays).into_list()
  tracks.sort_by(((_, total)) => -total.airtime.ticks)
  tracks
}

fn play_cells(play: Play) -> List<Text> {
  [display.clock(play.start)]
    + airtime_cells(play.airtime)
    + ["{play.label_offset}", display.title(play.title)]
}

fn track_cells(title: Title, total: Total) -> List<Text> {
  ["{total.plays}"] + airtime_cells(total.airtime) + [display.title(title)]
}

fn airtime_cells(airtime: Airtime) -> List<Text> {
  [display.clock(airtime.ticks), "{airtime.ticks}", "{airtime.frames}"]
}
