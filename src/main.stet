// playtime [--csv plays|totals] [FILE]
//
// Times the tracks in a recorded radio stream. Only this module reads or writes anything.
import cli
import io
import ./notices { Notice }
import ./report
import ./timer { Timer }

const exit_damaged: u8 = 1
const exit_unreadable: u8 = 2
const exit_output_lost: u8 = 3

// Lists the plays in a recorded radio stream, and totals how long each track played.
data Options {
  file: cli.FileOrDash?,  // the recording; standard input by default
  csv: report.Sheet?,     // print just this table, for a spreadsheet
}

Options is cli.Cli { file as "FILE", csv as "--csv" }

// Passes the whole recording to the timer, and returns how many signs of damage it had.
fn scan_recording(file: cli.FileOrDash?, edit timer: Timer) -> Int {
  var reader = io.reader_or_stdin(file?.path()), damage_count = 0
  while reader.fill(1) > 0 {
    timer.feed(reader.buffered())
    reader.skip(reader.buffered().size)
    damage_count += print_notices(timer.take_notices())
  }

  timer.finish()
  damage_count + print_notices(timer.take_notices())
}

// Returns how many of them are about damage.
fn print_notices(found: [Notice]) -> Int {
  if found.is_empty() { return 0 }
  io.print_error(found.map(notice => "playtime: {notice.message()}").join("\n"))
  found.count(notice => notice.is_damage())
}

fn main() -> u8 {
  options = cli.read<Options>("playtime") catch e { return cli.report(e) }
  var timer = Timer.new()
  damage_count = scan_recording(options.file, edit timer) catch e {
    return io.report(exit_unreadable, "playtime: {e}")
  }

  output = match options.csv {
    some(sheet) => report.spreadsheet(timer.ledger, sheet)
    none => report.text(timer.ledger, damage_count)
  }

  io.with_stdout(add => add(output)) catch e {
    return io.report(exit_output_lost, "playtime: the report is incomplete: {e}")
  }

  if damage_count > 0 { exit_damaged } else { 0 }
}
