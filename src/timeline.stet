// Puts what the two scanners find back in the recording's order, as a list of events.

part of scanner

// The most that can precede the first frame of a sound recording: the end of a block and of a
// frame.
const max_lead_in = labels.max_block_size - 1 + max_frame_size - 1

pub type Event =
  | frames(SomeAirtime)
  | label(title: Title, offset: Size)
  | label_lost
  | notice(Notice)

pub type SomeAirtime = Airtime where it.frames > 0

// What entering the events makes of an account.
pub spec fn entered(account: Account, events: [Event]) -> Account {
  last = events.last() else return account
  Account { ledger, notices } = entered(account, events[..events.size - 1])
  match last {
    :frames(airtime) => Account { ledger: ledger.with_frames(airtime.plain()), notices }
    :label(title, offset) => Account { ledger: ledger.with_label(title, offset), notices }
    :label_lost => Account { ledger: ledger.without_label(), notices }
    :notice(notice) => Account { ledger, notices: notices + [notice.plain()] }
  }
}

// A label block, or the place where one is missing.
type Mark { offset: Size, size: Size, label: Label }

type Label = title(Title) | repeat | missing

// A stretch of audio with no valid frame, which may still grow.
type Gap { offset: Size, size: Size }

// The frame scanner settles a frame only when it has seen its end, or even the next header, and by
// then later labels may have gone by. So labels wait here until the frames have caught up.
type Timeline {
  marks: Deque<Mark> = Deque(),
  offset: Size,  // How far the frames have got in the recording.
  gap: Gap? = none,
  has_frame: Bool = false,
  has_label: Bool = false,  // Whether the last mark was a valid block.
  events: List<Event> = [],
  airtime: Airtime = Airtime {},  // The frames since the last event.

  // The frames since a gap. Lost bytes may have hidden a change of track, so they wait to see
  // whether the next label is where it's due.
  doubted: Airtime? = none,
}
  claim @airtime.frames > 0 or @airtime == Airtime {}
  claim if @doubted is some(held) { held.frames > 0 }

inline fn Timeline.add_all(edit self, pieces: [frames.Piece]) {
  // Unless a label lies inside a chain, each frame is entered once, under the label that it began
  // under.
  spec is_unbroken = if frames.first_chain(pieces) is some(at) { at >= (old self).lag() }
  claim if is_unbroken { follows(old self, pieces, self) }
  claim has_moved(old self, frames.size_of(pieces), self)

  for at, piece in pieces {
    // The pieces so far have done just what their parts would have.
    invariant if is_unbroken { follows(old self, pieces[..at], self) }
    invariant has_moved(old self, frames.size_of(pieces[..at]), self)

    spec before = self
    @add(piece)
    proof if is_unbroken {
      chain_is_no_earlier(pieces, at)
      follows_one_more(old self, pieces[..at], before, piece, self)
    }
  }
}

inline fn Timeline.add(edit self, piece: frames.Piece) {
  claim if piece is not :chain(_) or (old self).lag() == 0 { follows(old self, [piece], self) }
  claim has_moved(old self, piece.size(), self)

  if @has_mark_due() { @apply_marks() }
  spec ready = self
  match piece {
    :frame(header) => @add_frames(Airtime { frames: 1, ticks: header.ticks })
    :chain(chain) => @add_frames(Airtime { frames: chain.frames, ticks: chain.ticks })
    :junk(size) => @widen_gap(size)
    :cut_off(size) => @emit(:notice(Notice { offset: @offset, kind: :ends_mid_frame(size) }))
  }

  @offset = sums.of_sizes(@offset, piece.size())
  proof if piece is not :chain(_) or ready.lag() == 0 {
    follows_piece(old self, ready, piece, self)
  }
}

inline fn Timeline.add_frames(edit self, airtime: Airtime) {
  proved require airtime.frames > 0
  claim every account: Account {
    @reading(account) == (old self).reading(account).with_frames(airtime.plain())
  }

  claim @waiting() == (old self).waiting() and @offset == old @offset

  starts_doubt = @gap is not none and @has_frame and @has_label
  if @gap is not none { @close_gap(true) }
  @has_frame = true
  if edit @doubted is some(held) {
    held.add(airtime)
  } else if starts_doubt {
    @doubted = airtime
  } else {
    @add_airtime(airtime)
  }
}

inline fn Timeline.add_airtime(edit self, airtime: Airtime) {
  proved require airtime.frames > 0
  claim every account: Account {
    @reading(account) == (old self).reading(account).with_airtime(airtime.plain())
  }

  claim identical(self, Timeline { ..old self, airtime: @airtime })

  // The ledger gets the same from the sum as from its two parts.
  prove every ledger: plain.Ledger {
    ledger.with_frames(@airtime.plain()).with_frames(airtime.plain())
      == ledger.with_frames(@airtime.plain().plus(airtime.plain()))
  }

  @airtime.add(airtime)
}

// The doubted frames go to whoever is being credited now.
inline fn Timeline.end_doubt(edit self) {
  claim every account: Account {
    @reading(account) == (old self).reading(account).without_doubt()
  }

  claim identical(self, Timeline { ..old self, airtime: @airtime, doubted: none })

  if @doubted.take() is some(held) { @add_airtime(held) }
}

// The next label isn't where it's due, or the recording ends first.
fn Timeline.lose_label(edit self) {
  claim every account: Account {
    @reading(account) == (old self).reading(account).without_label()
  }

  claim @waiting() == (old self).waiting() and @offset == old @offset

  @has_label = false
  @emit(:label_lost)
  @end_doubt()
}

fn Timeline.has_mark_due(self) -> Bool { @marks.first() is some(mark) and mark.offset <= @offset }

fn Timeline.apply_marks(edit self) {
  claim has_same_outlook(old self, self) and has_moved(old self, 0, self) and not @has_mark_due()

  spec var before = self
  while @has_mark_due() and @marks.pop_front() is some(mark) {
    invariant has_same_outlook(old self, self)
      and has_moved(old self, 0, self)
      and identical(before, self)

    @offset = sums.of_sizes(@offset, mark.size)
    match mark.label {
      :title(title) => {
        @end_doubt()
        @has_label = true
        @emit(:label(title, mark.offset))
      }
      :repeat => @end_doubt()
      :missing => {
        @lose_label()
        @emit(:notice(Notice { offset: mark.offset, kind: :label_missing }))
      }
    }

    proof follows_mark(before, self)
    spec before = self
  }
}

fn Timeline.widen_gap(edit self, size: Size) {
  if edit @gap is some(gap) {
    gap.size = sums.of_sizes(gap.size, size)
  } else {
    @gap = Gap { offset: @offset, size }
  }
}

fn Timeline.close_gap(edit self, is_before_frame: Bool) {
  claim every account: Account {
    @reading(account) == (old self).reading(account).without_gap(is_before_frame)
  }

  claim @waiting() == (old self).waiting() and @offset == old @offset

  Gap { offset, size } = @gap.take() else return
  is_lead_in = not @has_frame and is_before_frame and size <= max_lead_in
  kind: notices.Kind = if is_lead_in { :starts_mid_frame(size) } else { :no_valid_frame(size) }
  @emit(:notice(Notice { offset, kind }))
}

fn Timeline.emit(edit self, take event: Event) {
  claim every account: Account {
    @added_to(account) == entered((old self).added_to(account), [event])
  }

  claim identical(self, Timeline { ..old self, events: @events, airtime: @airtime })

  @flush_airtime()
  @events.push(event)
}

fn Timeline.flush_airtime(edit self) {
  claim every account: Account { entered(account, @events) == (old self).added_to(account) }
  claim identical(self, Timeline { ..old self, events: @events, airtime: Airtime {} })

  if @airtime.frames > 0 { @events.push(:frames(replace(edit @airtime, Airtime {}))) }
}
