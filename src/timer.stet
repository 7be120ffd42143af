// Scans a recording, and enters what it finds in the ledger.

import ./ledger { Ledger }
import ./notices { Notice }
import ./scanner { Scanner }

pub type Timer {
  scanner: Scanner = Scanner.new(0),
  pub readonly ledger: Ledger = Ledger.new(),
  pub readonly damage_count: Int = 0,
  notices: List<Notice> = [],
}

pub fn Timer.new() -> Timer { Timer {} }

pub fn Timer.position(self) -> Size { @scanner.position() }

// Scans the next part of the recording.
pub fn Timer.feed(edit self, input: [u8]) {
  @scanner.feed(input)
  @enter_events()
}

// Another scanner, before and after it was fed a part of the recording.
pub data Preview { before: Scanner, after: Scanner }

// Skips over the previewed part if that scanner began it just as this one would, and otherwise does
// nothing.
pub fn Timer.adopt(edit self, take preview: Preview) {
  if preview.before != @scanner { return }
  @scanner = take preview.after
  @enter_events()
}

// Settles what's left, once the recording has ended.
pub fn Timer.finish(edit self) {
  @scanner.finish()
  @enter_events()
}

// Returns the notices since the last call.
pub fn Timer.take_notices(edit self) -> List<Notice> { replace(edit @notices, []) }

fn Timer.enter_events(edit self) {
  for event in @scanner.take_events() {
    match event {
      :frames(airtime) => @ledger.add_frames(airtime)
      :label(title, offset) => @ledger.hear_label(title, offset)
      :label_lost => @ledger.lose_label()
      :notice(notice) => {
        @damage_count += Int(notice.is_damage())
        @notices.push(notice)
      }
    }
  }
}
