// What the end-to-end tests share. They run the real main on a simulated machine.

import csv
import server/scenarios { CommandResult, run_command, write_file }
import /src/main
import /src/station { about_quarter_second }

pub fn with_tool(scene: fn()) {
  scenarios.run(main.main, autostart: false, () => {
    write_file("in", broadcast())
    scene()
  })
}

pub fn run_totals(recording: [u8]) -> CommandResult {
  run_command("--csv totals", input: recording)
}

pub fn run_period(from: Str, to: Str, options: Str = "", list: Str = "list.txt") -> CommandResult {
  run_command("--list {list} --from {from} --to {to} {options}")
}

pub const noon = "2027-03-01T12:00:00Z"

pub fn after_noon(seconds: Int) -> Text {
  "2027-03-01T{12 + seconds / 3600}:{(seconds / 60 % 60).zero_pad(2)}:{(seconds % 60).zero_pad(2)}Z"
}

// Each label covers 100 frames of 10 ms.
pub fn broadcast() -> List<u8> {
  titles = ["", "Alpha", "Alpha", "Béta", "Béta", "Béta", "Béta", "Alpha"]
  station.stream(station.frames(800, 10), 1000, titles)
}

// Each frame lasts for 0.256 seconds, and follows a block of its own.
pub fn tape(parts: [(Str, Int)]) -> List<u8> {
  parts.flat_map(((title, count)) => {
    List.filled(count, station.block(title, 20) + station.frame(20, about_quarter_second)).join([])
  })
}

// All that a run gives. Each notice has a line of its own, after "playtime: ".
pub fn outcome(exit_code: u8, stdout: Str, notices: [Text] = []) -> CommandResult {
  CommandResult { exit_code, stdout, stderr: told(notices) }
}

pub fn told(notices: [Text]) -> Text { notices.map(notice => "playtime: {notice}\n").join("") }

pub fn pause_note(time: Str) -> Text { "note: short pauses leave {time} of the period unrecorded" }

pub fn expect_refusal(result: CommandResult, reason: Str) {
  expect result is CommandResult { exit_code: 2, stdout: "", .. }
  expect result.stderr.contains(reason)
}

pub const empty_report = """
  Play list
  Start  Time  Ticks  Frames  Label at byte  Track

  Totals per track
  Plays  Time  Ticks  Frames  Track

  Summary
                           Time  Ticks  Frames
  Credited          0:00:00.000      0       0
  Unattributed      0:00:00.000      0       0
  All valid frames  0:00:00.000      0       0

  Ticks are exact, at 14,112,000 a second. Times are rounded down.

  """

pub fn empty_statement(from: Str, to: Str) -> Text {
  """
    Period: {from} to {to}

    Play list
    Start  Time  Ticks  Frames  Line  Label at byte  Track

    Totals per track
    Plays  Time  Ticks  Frames  Track

    Summary
                             Time  Ticks  Frames
    Credited          0:00:00.000      0       0
    Unattributed      0:00:00.000      0       0
    Outside period    0:00:00.000      0       0
    Overlap           0:00:00.000      0       0
    All valid frames  0:00:00.000      0       0

    Ticks are exact, at 14,112,000 a second. Times are rounded down.

    """
}

pub fn damage_line(signs: Int) -> Text {
  "Signs of damage: {signs}. Some airtime may be lost or unattributed.\n"
}

pub fn sheet(lines: [Str]) -> Text { "\u{feff}{lines.join("\r\n")}\r\n" }

pub fn totals_sheet(rows: [Str]) -> Text { sheet(["kind,plays,time,ticks,frames,track"] + rows) }

pub const no_time = "0:00:00.000,0,0"

// The rows of a sheet with no damage, without their times, which follow from their ticks.
pub fn rows_of(result: CommandResult, notes: [Text] = []) -> List<Text> {
  expect result.exit_code == 0 and result.stderr == told(notes)
  csv.rows(result.stdout, ',')[1..]
    .map(row => (row[..2] + row[3..]).filter(cell => cell != "").join(" "))
}
