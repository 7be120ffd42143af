// playtime [--min-play SECONDS] [--csv plays|totals] [FILE]
// playtime --list LIST --from TIME --to TIME [--min-play SECONDS] [--csv plays|totals]
//
// Times the tracks in a recorded radio stream.
import cli
import io
import system
import ./audit
import ./coverage { Span }
import ./dates { Time }
import ./ledger { MinPlay }
import ./listing
import ./notices { Teller, were_notices_written }
import ./recording
import ./report { Report, Sheet }

const exit_damaged: u8 = 1
const exit_unreadable: u8 = 2
const exit_output_lost: u8 = 3

// Lists the plays in a recorded radio stream, and totals how long each track played.
data Options {
  file: cli.FileOrDash?,  // the recording; standard input by default
  csv: Sheet?,            // print just this table, for a spreadsheet
  min_play: MinPlay?,     // leave out plays shorter than this, and sum them as Short plays
  list: cli.File?,        // make a statement from these recordings, each a line of TIME NAME
  from: Time?,            // the start of the statement's period, like 2027-01-31T23:00:00+01:00
  to: Time?,              // the end of that period
}
  where (list is none) == (from is none) and (list is none) == (to is none),
    "--list, --from and --to go together",
    list is none or file is none, "FILE can't be given with --list",
    if from is some(start) and to is some(end) { start.instant < end.instant } else { true },
    "--from has to be before --to"

Options is cli.Cli {
  file as "FILE",
  csv as "--csv",
  min_play as "--min-play SECONDS",
  list as "--list LIST",
  from as "--from TIME",
  to as "--to TIME"
}

fn main() -> u8 {
  // It never ends as usual once a notice is lost.
  claim if result <= exit_damaged { were_notices_written() }

  // It ends with 0 only if all that it found to tell of was ragged ends.
  claim every recording.time(_) returned timed {
    if result == 0 {
      every notice in timed.findings.account().notices {
        notice.kind is :starts_mid_frame | :ends_mid_frame | :ends_mid_label
      }
    }
  }

  options = cli.read<Options>("playtime") catch e { return cli.report(e) }
  match (options.list, options.from, options.to) {
    (some(list), some(from), some(to)) => report_period(list, from, to, options)
    else => report_recording(options.file?.path(), options)
  }
}

fn report_recording(path: Path?, options: Options) -> u8 {
  var teller = Teller.new()
  var timed = recording.time(path, edit teller) catch e {
    return io.report(exit_unreadable, "playtime: {e}")
  }

  if options.min_play is some(seconds) { timed.findings.set_aside_short(seconds) }
  deliver(:of_recording(timed.findings.ledger), options.csv, teller)
}

fn report_period(list: cli.File, from: Time, to: Time, options: Options) -> u8 {
  period = Span { from: from.instant, to: to.instant }
  folder = list.setting().parent_folder()
  var teller = Teller.new()
  var made = audit.run(list.path(), folder.path_text(), period, edit teller) catch e {
    message = match e {
      io.Error(error) => "{error}"
      listing.Problem(problem) => "{list.text()}: {problem.message()}"
      audit.Unreadable(file) => "{file.name}: can't read {file.error}"
    }

    return io.report(exit_unreadable, "playtime: {system.unquoted_line(message)}")
  }

  if options.min_play is some(seconds) { made.set_aside_short(seconds) }
  deliver(:of_period(made, from, to), options.csv, teller)
}

// Prints the report, and returns the exit code.
fn deliver(made: Report, csv: Sheet?, teller: Teller) -> u8 {
  io.with_stdout(add => match csv {
    some(sheet) => made.write_sheet(sheet, add)
    none => made.write_text(teller.damage_count, add)
  }) catch e {
    return io.report(exit_output_lost, "playtime: the report is incomplete: {e}")
  }

  if teller.has_lost_notices {
    return io.report(exit_output_lost, "playtime: the list of skipped stretches is incomplete")
  }

  if teller.damage_count > 0 { exit_damaged } else { 0 }
}
