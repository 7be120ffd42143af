// Puts what the two scanners find back in the recording's order, as a list of events.

part of scanner

// The most that can precede the first frame of a sound recording: the end of a block and of a
// frame.
const max_lead_in = labels.max_block_size - 1 + max_frame_size - 1

pub type Event = frames(Airtime) | label(title: Title, offset: Size) | label_lost | notice(Notice)

// A label block, or the place where one is missing.
type Mark { offset: Size, size: Size, label: Label }

type Label = title(Title) | repeat | missing

// A stretch of audio with no valid frame, which may still grow.
type Gap { offset: Size, size: Size }

// The frame scanner settles a frame only when it has seen its end, or even the next header, and by
// then later labels may have gone by. So labels wait here until the frames have caught up.
type Timeline {
  marks: Deque<Mark> = Deque(),
  offset: Size,  // How far the frames have got in the recording.
  gap: Gap? = none,
  has_frame: Bool = false,
  events: List<Event> = [],
  airtime: Airtime = Airtime {},  // The frames since the last event.
}

inline fn Timeline.add(edit self, piece: frames.Piece) {
  if @has_mark_due() { @apply_marks() }
  match piece {
    :frame(header) => @add_frames(Airtime { frames: 1, ticks: header.ticks })
    :chain(chain) => @add_frames(Airtime { frames: chain.frames, ticks: chain.ticks })
    :junk(size) => @widen_gap(size)
    :cut_off(size) => @emit(:notice(Notice { offset: @offset, kind: :ends_mid_frame(size) }))
  }

  @offset += piece.size()
}

inline fn Timeline.add_frames(edit self, airtime: Airtime) {
  if @gap is not none { @close_gap(true) }
  @has_frame = true
  @airtime.add(airtime)
}

fn Timeline.has_mark_due(self) -> Bool { @marks.first() is some(mark) and mark.offset <= @offset }

fn Timeline.apply_marks(edit self) {
  while @has_mark_due() and @marks.pop_front() is some(mark) {
    @offset += mark.size
    match mark.label {
      :title(title) => @emit(:label(title, mark.offset))
      :repeat => {}
      :missing => {
        @emit(:label_lost)
        @emit(:notice(Notice { offset: mark.offset, kind: :label_missing }))
      }
    }
  }
}

fn Timeline.widen_gap(edit self, size: Size) {
  if edit @gap is some(gap) { gap.size += size } else { @gap = Gap { offset: @offset, size } }
}

fn Timeline.close_gap(edit self, is_before_frame: Bool) {
  Gap { offset, size } = @gap.take() else return
  is_lead_in = not @has_frame and is_before_frame and size <= max_lead_in
  kind: notices.Kind = if is_lead_in { :starts_mid_frame(size) } else { :no_valid_frame(size) }
  @emit(:notice(Notice { offset, kind }))
}

fn Timeline.emit(edit self, take event: Event) {
  @flush_airtime()
  @events.push(event)
}

fn Timeline.flush_airtime(edit self) {
  if @airtime.frames > 0 { @events.push(:frames(replace(edit @airtime, Airtime {}))) }
}
