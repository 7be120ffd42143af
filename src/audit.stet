// Reads a list's recordings into a statement, one at a time, and tells of the damage.

import io
import system
import ./dates
import ./display
import ./findings { were_notices_written }
import ./listing { Entry }
import ./logbook { Logbook }
import ./recording
import ./statement { Span, Statement }

pub data Audit { statement: Statement, damage_count: Int = 0, has_lost_notices: Bool = false }

pub data Unreadable { name: Text, error: io.Error }

pub spec fn were_recordings_sound() -> Bool {
  every recording.time(_) returned timed { timed.damage_count == 0 }
}

// The folder is the list's.
pub fn run(list: Path, folder: Str, period: Span) -> Audit {
  claim never uses files except [files.read]
  claim if succeeds { result.has_lost_notices or were_notices_written() }
  claim if succeeds { result.statement.short is none }
  claim if succeeds and result.damage_count <= 0 { were_recordings_sound() }

  var audit = Audit { statement: Statement.new(period) }
  for entry in listing.read_entries(list) {
    invariant audit.damage_count >= 0 and (audit.damage_count > 0 or were_recordings_sound())

    audit.add_recording(entry, folder)
  }

  audit.print_unrecorded()
  audit
}

fn Audit.add_recording(edit self, entry: Entry, folder: Str) {
  // The statement gets all of the recording's valid frames.
  claim every recording.time(_) returned timed {
    @statement.total.plain() == (old @statement).total.plain().plus(timed.ledger.total.plain())
  }

  name: Text = "{system.unquoted_line(entry.name)}"
  empty = Logbook.new(name, @statement.boundaries_in(entry))
  found = recording.time(entry.path(folder), empty) catch error { fail Unreadable { name, error } }
  @damage_count += found.damage_count
  if found.has_lost_notices { @has_lost_notices = true }

  filled = found.logbook else panic("the findings keep the logbook")
  stretches = filled.into_stretches()
  for at, stretch in stretches {
    invariant @statement.total.plain()
      == (old @statement).total.plain().plus(logbook.airtime_in(stretches[..at]))

    @statement.add(entry, stretch)
  }
}

fn Audit.print_unrecorded(edit self) {
  for Span { from, to } in @statement.holes() {
    @damage_count += 1
    @tell("damage: nothing recorded from {dates.show(from)} to {dates.show(to)}")
  }

  if @statement.pauses() is some(ticks) {
    @tell("note: short pauses leave {display.clock(ticks)} of the period unrecorded")
  }
}

fn Audit.tell(edit self, message: Str) {
  if not findings.write_notices("playtime: {message}\n") { @has_lost_notices = true }
}
