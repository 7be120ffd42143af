// Enters a scanner's events in the ledger, and keeps its notices until they're printed.

import unix { Stderr }
import ./labels
import ./ledger { Airtime, Ledger, MinPlay }
import ./logbook { Logbook, Stretch, is_unused }
import ./notices { Notice }
import ./plain { Account }
import ./scanner { Event, Scanner, entered }
import ./sums

// The longest stretch of a sound stream that holds no whole block: the largest interval, with a cut
// block at each end.
const max_unlabeled_size = 65_535 + 2 * (labels.max_block_size - 1)

pub type Findings {
  pub readonly ledger: Ledger = Ledger.new(),
  pub readonly damage_count: Int = 0,
  pub readonly notices: List<Notice> = [],
  pub readonly printed: ProofOnly<List<Notice>> = proof_only([]),  // The notices before those.
  pub readonly has_lost_notices: Bool = false,  // Some couldn't be printed.
  pub readonly logbook: Logbook?,  // Only a listed recording has one.
}
  // Each notice of damage is counted once, and a ragged end isn't.
  claim @damage_count == (@printed + @notices).count(
    notice => notice.kind is :no_valid_frame(_) | :label_missing | :starts_unlabeled(_)
  )

  // The logbook has all of the valid frames.
  claim if @logbook is some(book) { book.airtime() == @ledger.total.plain() }

pub spec fn Findings.account(self) -> Account {
  Account { ledger: @ledger.plain(), notices: (@printed + @notices).map(notice => notice.plain()) }
}

pub fn Findings.new(take book: Logbook?) -> Findings {
  proved require is_unused(book)
  claim result.account() == Account {}

  Findings { logbook: book }
}

pub fn Findings.enter(edit self, events: [Event]) {
  claim @account() == entered((old self).account(), events)

  for at, event in events {
    invariant @account() == entered((old self).account(), events[..at])

    match event {
      :frames(airtime) => {
        if edit @logbook is some(book) {
          book.add(Stretch { before: @ledger.total, airtime, credit: @ledger.next_credit() })
        }

        @ledger.add_frames(airtime)
      }
      :label(title, offset) => @ledger.hear_label(title, offset)
      :label_lost => @ledger.lose_label()
      :notice(notice) => {
        if notice.is_damage() { @damage_count = sums.of_counts(@damage_count, 1) }
        @notices.push(notice)
      }
    }
  }
}

// Whether the scanner passed one of the logbook's boundaries, in frames that haven't been entered
// yet.
pub fn Findings.has_boundary_between(self, before: Scanner, after: Scanner) -> Bool {
  @logbook is some(book)
    and book.has_boundary_between(settled(@ledger, before).ticks, settled(@ledger, after).ticks)
}

// Finds the logbook's boundaries among the frames that the scanner would settle with this input.
pub fn Findings.find_boundaries(edit self, source: Scanner, input: [u8], is_end: Bool) {
  proved require source.is_open()
  claim identical(self, Findings { ..old self, logbook: @logbook })

  if edit @logbook is some(book) {
    book.find_boundaries(settled(@ledger, source), source.durations(input, is_end))
  }
}

fn settled(ledger: Ledger, source: Scanner) -> Airtime {
  var sum = source.pending()
  sum.add(ledger.total)
  sum
}

// No label is due before the first, so a scanner can't miss one there. This is for once the whole
// recording has been entered.
pub fn Findings.check_start(edit self, recording_size: Size) {
  claim @account() == (old self).account().with_start_checked(recording_size)

  size = @ledger.first_label_offset else recording_size
  if size > max_unlabeled_size {
    @enter([:notice(Notice { offset: 0, kind: :starts_unlabeled(size) })])
  }
}

pub fn Findings.set_aside_short(edit self, min_play: MinPlay) { @ledger.set_aside_short(min_play) }

// Each write to standard error so far has succeeded, or has found that its reader chose to leave.
pub spec fn were_notices_written() -> Bool {
  every Stderr.write(_) returned answer { answer is :done | :failed(:closed) }
}

// Prints the notices since the last call. The count goes on if they can't be written.
pub fn Findings.print_notices(edit self) {
  claim @notices.is_empty() and @account() == (old self).account()
  claim @has_lost_notices == (old @has_lost_notices or not were_notices_written())

  if @notices.is_empty() { return }
  name: Text = if @logbook is some(book) { "{book.name}: " } else { "" }
  text = @notices.map(notice => "playtime: {name}{notice.message()}\n").join("")
  @printed = proof_only(@printed + @notices)
  @notices.clear()

  if not write_notices(text) { @has_lost_notices = true }
}

// Returns false if they were lost.
pub fn write_notices(text: Str) -> Bool { Stderr.write(text) is :done | :failed(:closed) }
