// Reads a list's recordings into a statement, one at a time.

import io
import system
import ./coverage { Span }
import ./listing { Entry }
import ./logbook
import ./notices { Teller, damage_in }
import ./recording
import ./statement { Statement }

pub data Unreadable { name: Text, error: io.Error }

pub spec fn were_recordings_sound() -> Bool {
  every recording.time(_) returned timed { damage_in(timed.findings.account().notices) == 0 }
}

// The folder is the list's.
pub fn run(list: Path, folder: Str, period: Span, edit teller: Teller) -> Statement {
  claim never uses files except [files.read]
  claim if succeeds { teller.has_marked_losses(old teller) }
  claim if succeeds { result.is_finished() and result.short is none }
  claim if succeeds and teller.damage_count <= old teller.damage_count { were_recordings_sound() }

  var made = Statement.new(period)
  for entry in listing.read_entries(list) {
    invariant teller.damage_count >= old teller.damage_count
    invariant teller.damage_count > old teller.damage_count or were_recordings_sound()

    add_recording(edit made, entry, folder, edit teller)
  }

  made.finish()
  for hole in made.coverage.holes() { teller.tell_of_hole(hole.from, hole.to) }
  if made.coverage.pauses() is some(ticks) { teller.tell_of_pauses(ticks) }
  made
}

fn add_recording(edit made: Statement, entry: Entry, folder: Str, edit teller: Teller) {
  // The statement gets all of the recording's valid frames.
  claim every recording.time(_) returned timed {
    made.total.plain() == (old made).total.plain().plus(timed.findings.ledger.total.plain())
  }

  name: Text = "{system.unquoted_line(entry.name)}"
  teller.name_recording(name)
  boundaries = made.boundaries_in(entry)
  timed = recording.time(entry.path(folder), edit teller, boundaries) catch error {
    fail Unreadable { name, error }
  }

  stretches = timed.into_stretches()
  for at, stretch in stretches {
    invariant made.total.plain()
      == (old made).total.plain().plus(logbook.airtime_in(stretches[..at]))

    made.add(entry, stretch)
  }
}
