// Enters a scanner's events in the ledger, and keeps its notices until they're taken.

import ./labels
import ./ledger { Ledger, MinPlay }
import ./logbook { Logbook, Stretch, has_frames }
import ./notices { Notice }
import ./plain { Account }
import ./scanner { Event, entered }

// The longest stretch of a sound stream that holds no whole block: the largest interval, with a cut
// block at each end.
const max_unlabeled_size = 65_535 + 2 * (labels.max_block_size - 1)

pub type Findings {
  pub readonly ledger: Ledger = Ledger.new(),
  pub readonly notices: List<Notice> = [],

  earlier_notices: ProofOnly<List<Notice>> = proof_only([]),  // They've been taken.
}

pub spec fn Findings.account(self) -> Account {
  Account { ledger: @ledger.plain(), notices: @taken() + @notices.map(notice => notice.plain()) }
}

pub spec fn Findings.taken(self) -> [plain.Notice] {
  @earlier_notices.map(notice => notice.plain())
}

pub fn Findings.new() -> Findings {
  claim result.account() == Account {}

  Findings {}
}

// The frames go in the logbook too, if there is one.
pub fn Findings.enter(edit self, events: [Event], edit book: Logbook?) {
  proved require has_frames(book, @ledger.total)
  claim @account() == entered((old self).account(), events)
  claim has_frames(book, @ledger.total) and (book is none) == (old book is none)

  for at, event in events {
    invariant @account() == entered((old self).account(), events[..at])

    match event {
      :frames(airtime) => {
        if edit book is some(kept) {
          kept.add(Stretch { before: @ledger.total, airtime, credit: @ledger.next_credit() })
        }

        @ledger.add_frames(airtime)
      }
      :label(title, offset) => @ledger.hear_label(title, offset)
      :label_lost => @ledger.lose_label()
      :notice(notice) => @notices.push(notice)
    }
  }
}

// No label is due before the first, so a scanner can't miss one there. This is for once the whole
// recording has been entered.
pub fn Findings.check_start(edit self, recording_size: Size) {
  claim @account() == (old self).account().with_start_checked(recording_size)

  size = @ledger.first_label_offset else recording_size
  if size > max_unlabeled_size {
    @notices.push(Notice { offset: 0, kind: :starts_unlabeled(size) })
  }
}

pub fn Findings.set_aside_short(edit self, min_play: MinPlay) { @ledger.set_aside_short(min_play) }

// Returns the notices since the last call.
pub fn Findings.take_notices(edit self) -> List<Notice> {
  claim @notices.is_empty() and @account() == (old self).account()
  claim @taken() == (old self).taken() + result.map(notice => notice.plain())

  @earlier_notices = proof_only(@earlier_notices + @notices)
  replace(edit @notices, [])
}
