// Enters a scanner's events in the ledger, and keeps its notices until they're taken.

import ./labels
import ./ledger { Airtime, Ledger, MinPlay }
import ./logbook { Logbook, Stretch, is_unused }
import ./notices { Notice }
import ./plain { Account }
import ./scanner { Event, Scanner, entered }

// The longest stretch of a sound stream that holds no whole block: the largest interval, with a cut
// block at each end.
const max_unlabeled_size = 65_535 + 2 * (labels.max_block_size - 1)

pub type Findings {
  pub readonly ledger: Ledger = Ledger.new(),
  pub readonly notices: List<Notice> = [],
  pub readonly logbook: Logbook?,  // Only a listed recording has one.

  earlier_notices: ProofOnly<List<Notice>> = proof_only([]),  // They've been taken.
}
  // The logbook has all of the valid frames.
  claim if @logbook is some(book) { book.airtime() == @ledger.total.plain() }

pub spec fn Findings.account(self) -> Account {
  Account { ledger: @ledger.plain(), notices: @taken() + @notices.map(notice => notice.plain()) }
}

pub spec fn Findings.taken(self) -> [plain.Notice] {
  @earlier_notices.map(notice => notice.plain())
}

pub fn Findings.new(take book: Logbook?) -> Findings {
  proved require is_unused(book)
  claim result.account() == Account {}

  Findings { logbook: book }
}

pub fn Findings.enter(edit self, events: [Event]) {
  claim @account() == entered((old self).account(), events)

  for at, event in events {
    invariant @account() == entered((old self).account(), events[..at])

    match event {
      :frames(airtime) => {
        if edit @logbook is some(book) {
          book.add(Stretch { before: @ledger.total, airtime, credit: @ledger.next_credit() })
        }

        @ledger.add_frames(airtime)
      }
      :label(title, offset) => @ledger.hear_label(title, offset)
      :label_lost => @ledger.lose_label()
      :notice(notice) => @notices.push(notice)
    }
  }
}

// Whether the scanner passed one of the logbook's boundaries, in frames that haven't been entered
// yet.
pub fn Findings.has_boundary_between(self, before: Scanner, after: Scanner) -> Bool {
  @logbook is some(book)
    and book.has_boundary_between(settled(@ledger, before).ticks, settled(@ledger, after).ticks)
}

// Finds the logbook's boundaries among the frames that the scanner would settle with this input.
pub fn Findings.find_boundaries(edit self, source: Scanner, input: [u8], is_end: Bool) {
  proved require source.is_open()
  claim identical(self, Findings { ..old self, logbook: @logbook })

  if edit @logbook is some(book) {
    book.find_boundaries(settled(@ledger, source), source.durations(input, is_end))
  }
}

fn settled(ledger: Ledger, source: Scanner) -> Airtime {
  var sum = source.pending()
  sum.add(ledger.total)
  sum
}

// No label is due before the first, so a scanner can't miss one there. This is for once the whole
// recording has been entered.
pub fn Findings.check_start(edit self, recording_size: Size) {
  claim @account() == (old self).account().with_start_checked(recording_size)

  size = @ledger.first_label_offset else recording_size
  if size > max_unlabeled_size {
    @enter([:notice(Notice { offset: 0, kind: :starts_unlabeled(size) })])
  }
}

pub fn Findings.set_aside_short(edit self, min_play: MinPlay) { @ledger.set_aside_short(min_play) }

// Returns the notices since the last call.
pub fn Findings.take_notices(edit self) -> List<Notice> {
  claim @notices.is_empty() and @account() == (old self).account()
  claim @taken() == (old self).taken() + result.map(notice => notice.plain())

  @earlier_notices = proof_only(@earlier_notices + @notices)
  replace(edit @notices, [])
}
