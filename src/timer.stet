// Scans a recording, and enters what it finds in the ledger.

import ./ledger { Ledger }
import ./notices { Notice }
import ./scanner { Scanner }

pub type Timer {
  scanner: Scanner = Scanner.new(0),
  pub readonly ledger: Ledger = Ledger.new(),
  notices: List<Notice> = [],
}

pub fn Timer.new() -> Timer { Timer {} }

// Scans the next part of the recording.
pub fn Timer.feed(edit self, input: [u8]) {
  @scanner.feed(input)
  @enter_events()
}

// Settles what's left, once the recording has ended.
pub fn Timer.finish(edit self) {
  @scanner.finish()
  @enter_events()
}

// Returns the notices since the last call.
pub fn Timer.take_notices(edit self) -> List<Notice> { replace(edit @notices, []) }

fn Timer.enter_events(edit self) {
  for event in @scanner.take_events() {
    match event {
      :frames(airtime) => @ledger.add_frames(airtime)
      :label(title, offset) => @ledger.hear_label(title, offset)
      :label_lost => @ledger.lose_label()
      :notice(notice) => @notices.push(notice)
    }
  }
}
