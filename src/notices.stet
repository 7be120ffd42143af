// Tells the user, on standard error, of what couldn't be counted or credited: parts of a recording,
// and a period's unrecorded time.

import unix { Stderr }
import ./dates { Instant }
import ./display
import ./ledger { Ticks }
import ./plain

// The offset is in the recording. A size leaves out any valid label blocks inside the stretch.
pub data Notice { offset: Size, kind: Kind }

pub type Kind =
  | starts_mid_frame(Size)
  | ends_mid_frame(Size)
  | ends_mid_label(Size)
  | no_valid_frame(Size)
  | label_missing
  | starts_unlabeled(Size)  // These bytes aren't skipped, so their frames still count.

// A sound recording can begin and end anywhere, so its ragged ends aren't damage.
pub fn Notice.is_damage(self) -> Bool {
  match @kind {
    :starts_mid_frame(_) | :ends_mid_frame(_) | :ends_mid_label(_) => false
    :no_valid_frame(_) | :label_missing | :starts_unlabeled(_) => true
  }
}

fn Notice.message(self) -> Text {
  what = match @kind {
    :starts_mid_frame(size) => "skipped {size.with_noun("byte", "bytes")} before the first frame"
    :ends_mid_frame(size) => "the recording ends {size.with_noun("byte", "bytes")} into a frame"
    :ends_mid_label(size) => "the recording ends {size.with_noun("byte", "bytes")} into a label"
    :no_valid_frame(size) => "skipped {size.with_noun("byte", "bytes")} with no valid frame"
    :label_missing => "the label that's due here is missing or unreadable"
    :starts_unlabeled(size) => "no label in the first {size.with_noun("byte", "bytes")}"
  }

  "{if @is_damage() { "damage" } else { "note" }} at byte {@offset}: {what}"
}

pub spec fn Notice.plain(self) -> plain.Notice {
  (kind, size) = match @kind {
    :starts_mid_frame(size) => (plain.Kind.starts_mid_frame, size)
    :ends_mid_frame(size) => (plain.Kind.ends_mid_frame, size)
    :ends_mid_label(size) => (plain.Kind.ends_mid_label, size)
    :no_valid_frame(size) => (plain.Kind.no_valid_frame, size)
    :label_missing => (plain.Kind.label_missing, 0)
    :starts_unlabeled(size) => (plain.Kind.starts_unlabeled, size)
  }

  plain.Notice { offset: @offset, kind, size }
}

pub spec fn damage_in(notices: [plain.Notice]) -> Int {
  notices.count(notice => notice.kind is :no_valid_frame | :label_missing | :starts_unlabeled)
}

// Each write to standard error so far has succeeded, or has found that its reader chose to leave.
pub spec fn were_notices_written() -> Bool {
  every Stderr.write(_) returned answer { answer is :done | :failed(:closed) }
}

// A run has one, which prints its notices and keeps what the exit code depends on.
pub type Teller {
  pub readonly damage_count: Int = 0,
  pub readonly has_lost_notices: Bool = false,  // Some couldn't be printed.

  recording_prefix: Text = "",
}

pub fn Teller.new() -> Teller { Teller {} }

// Since it was `before`, it has counted each of these that's damage just once, and no ragged end.
pub spec fn Teller.has_counted(self, before: Teller, notices: [plain.Notice]) -> Bool {
  @damage_count == before.damage_count + damage_in(notices)
}

// Since it was `before`, it has marked a loss exactly if a write has failed.
pub spec fn Teller.has_marked_losses(self, before: Teller) -> Bool {
  @has_lost_notices == (before.has_lost_notices or not were_notices_written())
}

// The notices from now on are of a listed recording, and begin with its name.
pub fn Teller.name_recording(edit self, name: Str) { @recording_prefix = "{name}: " }

pub fn Teller.tell(edit self, notices: [Notice]) {
  claim @has_counted(old self, notices.map(notice => notice.plain()))
  claim @has_marked_losses(old self)

  if notices.is_empty() { return }
  @damage_count += notices.count(notice => notice.is_damage())
  @print(notices.map(notice => "playtime: {@recording_prefix}{notice.message()}\n").join(""))
}

pub fn Teller.tell_of_hole(edit self, from: Instant, to: Instant) {
  @damage_count += 1
  @print("playtime: damage: nothing recorded from {dates.show(from)} to {dates.show(to)}\n")
}

pub fn Teller.tell_of_pauses(edit self, ticks: Ticks) {
  @print("playtime: note: short pauses leave {display.clock(ticks)} of the period unrecorded\n")
}

// The run goes on if the lines can't be written.
fn Teller.print(edit self, lines: Str) {
  if Stderr.write(lines) is not :done | :failed(:closed) { @has_lost_notices = true }
}
