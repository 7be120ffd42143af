// Enters a scanner's events in the ledger, and keeps its notices until they're printed.

import ./ledger { Ledger }
import ./notices { Notice }
import ./plain { Account }
import ./scanner { Event, entered }
import ./sums

pub type Findings {
  pub readonly ledger: Ledger = Ledger.new(),
  pub readonly damage_count: Int = 0,
  pub readonly notices: List<Notice> = [],
  pub readonly taken: ProofOnly<List<Notice>> = proof_only([]),  // The notices before those.
}
  // Each notice of damage is counted once, and a ragged end isn't.
  claim @damage_count
    == (@taken + @notices).count(notice => notice.kind is :no_valid_frame(_) | :label_missing)

pub spec fn Findings.account(self) -> Account {
  Account { ledger: @ledger.plain(), notices: (@taken + @notices).map(notice => notice.plain()) }
}

pub fn Findings.new() -> Findings {
  claim result.account() == Account {}

  Findings {}
}

pub fn Findings.enter(edit self, events: [Event]) {
  claim @account() == entered((old self).account(), events)

  for at, event in events {
    invariant @account() == entered((old self).account(), events[..at])

    match event {
      :frames(airtime) => @ledger.add_frames(airtime)
      :label(title, offset) => @ledger.hear_label(title, offset)
      :label_lost => @ledger.lose_label()
      :notice(notice) => {
        if notice.is_damage() { @damage_count = sums.of_counts(@damage_count, 1) }
        @notices.push(notice)
      }
    }
  }
}

// Returns the notices since the last call.
pub fn Findings.take_notices(edit self) -> List<Notice> {
  claim result == old @notices and @notices.is_empty() and @account() == (old self).account()

  @taken = proof_only(@taken + @notices)
  replace(edit @notices, [])
}
