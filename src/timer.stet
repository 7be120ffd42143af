// Runs the two scanners, one on top of the other, and enters what they find in the ledger.

import ./frame_header { max_frame_size }
import ./frames
import ./labels
import ./ledger { Airtime, Ledger, Title }
import ./notices { Notice }

// The most that can precede the first frame of a sound recording: the end of a block and of a
// frame.
const max_lead_in = labels.max_block_size - 1 + max_frame_size - 1

pub type Timer {
  label_scanner: labels.Scanner = labels.Scanner.new(),
  frame_scanner: frames.Scanner = frames.Scanner.new(),
  timeline: Timeline = Timeline {},
  offset: Size = 0,      // How much of the recording has been scanned.
  audio_size: Size = 0,  // How much of that was audio.
  cut_off_label: Notice? = none,
}

pub fn Timer.new() -> Timer { Timer {} }

// Scans the next part of the recording, and returns how many bytes it used. The caller has to pass
// the rest again, with more after it. That's less than one label block.
pub fn Timer.scan(edit self, input: [u8]) -> Size { @scan_part(input, false) }

// Scans the last part of the recording.
pub fn Timer.finish(edit self, input: [u8]) {
  _ = @scan_part(input, true)
  @frame_scanner.finish(piece => @timeline.add(piece))
  @timeline.apply_marks()
  @timeline.close_gap(false)
  if @cut_off_label.take() is some(notice) { @timeline.notices.push(notice) }
}

pub fn Timer.ledger(self) -> read Ledger { @timeline.ledger }

// Returns the notices since the last call.
pub fn Timer.take_notices(edit self) -> List<Notice> { replace(edit @timeline.notices, []) }

fn Timer.scan_part(edit self, input: [u8], is_end: Bool) -> Size {
  var used: Size = 0
  while @label_scanner.next(input[used..], is_end) is some(piece) {
    size = piece.size()
    match take piece {
      :audio(_) => {
        @frame_scanner.feed(input[used..used + size], found => @timeline.add(found))
        @audio_size += size
      }
      :label(block) => @mark(size, :title(block.title))
      :repeat(_) => @mark(size, :repeat)
      :missing => @mark(0, :missing)
      :cut_off(_) => @cut_off_label = Notice { offset: @offset, kind: :ends_mid_label(size) }
    }

    used += size
    @offset += size
  }

  used
}

fn Timer.mark(edit self, size: Size, take label: Label) {
  @timeline.marks.push_back(Mark { position: @audio_size, offset: @offset, size, label })
}

// A label block, or the place where one is missing. Here a position counts only
// audio, and an offset counts every byte of the recording.
type Mark { position: Size, offset: Size, size: Size, label: Label }

type Label = title(Title) | repeat | missing

// A stretch of audio with no valid frame, which may still grow.
type Gap { position: Size, offset: Size }

// The frame scanner settles a frame only when it has seen its end, or even the next header, and by
// then later labels may have gone by. So labels wait here until the frames have caught up.
type Timeline {
  marks: Deque<Mark> = Deque(),
  position: Size = 0,     // How much audio the frame scanner has settled.
  block_bytes: Size = 0,  // The size of the blocks up to there.
  gap: Gap? = none,
  ledger: Ledger = Ledger.new(),
  notices: List<Notice> = [],
}

inline fn Timeline.add(edit self, piece: frames.Piece) {
  if @has_mark_due() { @apply_marks() }
  offset = @position + @block_bytes
  match piece {
    :frame(header) => @add_frames(Airtime { frames: 1, ticks: header.ticks })
    :chain(chain) => @add_frames(Airtime { frames: chain.frames, ticks: chain.ticks })
    :junk(_) => if @gap is none { @gap = Gap { position: @position, offset } }
    :cut_off(size) => @notices.push(Notice { offset, kind: :ends_mid_frame(size) })
  }

  @position += piece.size()
}

inline fn Timeline.add_frames(edit self, airtime: Airtime) {
  if @gap is not none { @close_gap(true) }
  @ledger.add_frames(airtime)
}

fn Timeline.has_mark_due(self) -> Bool {
  @marks.first() is some(mark) and mark.position <= @position
}

fn Timeline.apply_marks(edit self) {
  while @has_mark_due() and @marks.pop_front() is some(mark) {
    @block_bytes += mark.size
    match mark.label {
      :title(title) => @ledger.hear_label(title, mark.offset)
      :repeat => {}
      :missing => {
        @ledger.lose_label()
        @notices.push(Notice { offset: mark.offset, kind: :label_missing })
      }
    }
  }
}

fn Timeline.close_gap(edit self, is_before_frame: Bool) {
  gap = @gap.take() else return
  size = @position - gap.position
  is_lead_in = gap.position == 0 and is_before_frame and size <= max_lead_in
  kind: notices.Kind = if is_lead_in { :starts_mid_frame(size) } else { :no_valid_frame(size) }
  @notices.push(Notice { offset: gap.offset, kind })
}
