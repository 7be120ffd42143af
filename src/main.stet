// playtime [--csv plays|totals] [FILE]
//
// Times the tracks in a recorded radio stream.
import cli
import io
import ./findings { were_notices_written }
import ./recording
import ./report

const exit_damaged: u8 = 1
const exit_unreadable: u8 = 2
const exit_output_lost: u8 = 3

// Lists the plays in a recorded radio stream, and totals how long each track played.
data Options {
  file: cli.FileOrDash?,  // the recording; standard input by default
  csv: report.Sheet?,     // print just this table, for a spreadsheet
}

Options is cli.Cli { file as "FILE", csv as "--csv" }

fn main() -> u8 {
  // It never ends as usual once a notice is lost.
  claim if result <= exit_damaged { were_notices_written() }

  // It ends with 0 only if all that it found to tell of was ragged ends.
  claim every recording.time(_) returned timed {
    if result == 0 {
      every notice in timed.account().notices {
        notice.kind is :starts_mid_frame | :ends_mid_frame | :ends_mid_label
      }
    }
  }

  options = cli.read<Options>("playtime") catch e { return cli.report(e) }
  found = recording.time(options.file?.path()) catch e {
    return io.report(exit_unreadable, "playtime: {e}")
  }

  io.with_stdout(add => match options.csv {
    some(sheet) => report.write_spreadsheet(found.ledger, sheet, add)
    none => report.write_text(found.ledger, found.damage_count, add)
  }) catch e {
    return io.report(exit_output_lost, "playtime: the report is incomplete: {e}")
  }

  if found.has_lost_notices {
    return io.report(exit_output_lost, "playtime: the list of skipped stretches is incomplete")
  }

  if found.damage_count > 0 { exit_damaged } else { 0 }
}
