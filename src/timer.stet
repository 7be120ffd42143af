// Scans a recording, and enters what it finds in the ledger.

import ./ledger { Ledger }
import ./notices { Notice }
import ./scanner { Scanner }

pub type Timer {
  scanner: Scanner = Scanner.new(0),
  pub readonly ledger: Ledger = Ledger.new(),
  pub readonly damage_count: Int = 0,
  notices: List<Notice> = [],
}
  claim @scanner.is_open()

pub fn Timer.new() -> Timer { Timer {} }

pub fn Timer.position(self) -> Size { @scanner.position() }

// Scans the next part of the recording.
pub fn Timer.feed(edit self, input: [u8]) {
  @scanner.feed(input)
  @enter(@scanner.take_events())
}

// Another scanner, before and after it was fed a part of the recording.
pub type Preview { before: Scanner, pub readonly after: Scanner }
  claim @after.is_open()

pub fn Preview.new(take start: Scanner) -> Preview {
  proved require start.is_open()

  Preview { before: start, after: start }
}

pub fn Preview.feed(edit self, input: [u8]) { @after.feed(input) }

// Skips over the previewed part if that scanner began it just as this one would, and otherwise does
// nothing.
pub fn Timer.adopt(edit self, take preview: Preview) {
  if preview.before != @scanner { return }
  @scanner = take preview.after
  @enter(@scanner.take_events())
}

// Settles what's left, once the recording has ended.
pub fn Timer.finish(edit self) { @enter(replace(edit @scanner, Scanner.new(0)).finish()) }

// Returns the notices since the last call.
pub fn Timer.take_notices(edit self) -> List<Notice> { replace(edit @notices, []) }

fn Timer.enter(edit self, events: [scanner.Event]) {
  for event in events {
    match event {
      :frames(airtime) => @ledger.add_frames(airtime)
      :label(title, offset) => @ledger.hear_label(title, offset)
      :label_lost => @ledger.lose_label()
      :notice(notice) => {
        @damage_count += Int(notice.is_damage())
        @notices.push(notice)
      }
    }
  }
}
