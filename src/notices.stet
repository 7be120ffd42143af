// Tells the user about the parts of a recording that couldn't be counted or credited.

import ./plain

// The offset is in the recording. A size leaves out any valid label blocks inside the stretch.
pub data Notice { offset: Size, kind: Kind }

pub type Kind =
  | starts_mid_frame(Size)
  | ends_mid_frame(Size)
  | ends_mid_label(Size)
  | no_valid_frame(Size)
  | label_missing
  | starts_unlabeled(Size)  // These bytes aren't skipped, so their frames still count.

// A sound recording can begin and end anywhere, so its ragged ends aren't damage.
pub fn Notice.is_damage(self) -> Bool {
  match @kind {
    :starts_mid_frame(_) | :ends_mid_frame(_) | :ends_mid_label(_) => false
    :no_valid_frame(_) | :label_missing | :starts_unlabeled(_) => true
  }
}

pub fn Notice.message(self) -> Text {
  what = match @kind {
    :starts_mid_frame(size) => "skipped {size.with_noun("byte", "bytes")} before the first frame"
    :ends_mid_frame(size) => "the recording ends {size.with_noun("byte", "bytes")} into a frame"
    :ends_mid_label(size) => "the recording ends {size.with_noun("byte", "bytes")} into a label"
    :no_valid_frame(size) => "skipped {size.with_noun("byte", "bytes")} with no valid frame"
    :label_missing => "the label that's due here is missing or unreadable"
    :starts_unlabeled(size) => "no label in the first {size.with_noun("byte", "bytes")}"
  }

  "{if @is_damage() { "damage" } else { "note" }} at byte {@offset}: {what}"
}

pub spec fn Notice.plain(self) -> plain.Notice {
  (kind, size) = match @kind {
    :starts_mid_frame(size) => (plain.Kind.starts_mid_frame, size)
    :ends_mid_frame(size) => (plain.Kind.ends_mid_frame, size)
    :ends_mid_label(size) => (plain.Kind.ends_mid_label, size)
    :no_valid_frame(size) => (plain.Kind.no_valid_frame, size)
    :label_missing => (plain.Kind.label_missing, 0)
    :starts_unlabeled(size) => (plain.Kind.starts_unlabeled, size)
  }

  plain.Notice { offset: @offset, kind, size }
}
