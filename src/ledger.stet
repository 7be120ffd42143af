// Gives each valid frame's time to one play, or to nobody.

import ./frame_header { ticks_per_second }
import ./plain

// The bytes that the station sent. An empty title is a blank label, which says that no track is on.
pub type Title = List<u8>

// A sum of frames' durations. No recording is long enough to overflow it.
pub type Ticks = i128

pub data Airtime { frames: Int = 0, ticks: Ticks = 0 }

pub fn Airtime.add(edit self, other: Airtime) {
  @frames += other.frames
  @ticks += other.ticks
}

pub fn Airtime.minus(self, other: Airtime) -> Airtime {
  Airtime { frames: @frames - other.frames, ticks: @ticks - other.ticks }
}

// Who gets a frame. No two of a recording's plays have the same label offset.
pub type Credit = play(title: Title, label_offset: Size) | nobody(last_readable_label: Title?)

pub data Play {
  title: Title,
  label_offset: Size,  // Where in the recording the block that announced it begins.

  // When its first frame began. In a ledger, that's the duration of all the valid frames before it,
  // and in a statement it's an Instant.
  start: Ticks,
  airtime: Airtime,
}

// It began before the period, if there is one.
pub fn Play.is_continued(self, period_start: Ticks?) -> Bool {
  period_start is some(from) and @start < from
}

// The fewest seconds that a play is paid for.
pub type MinPlay = Int where 1 <= it <= 3600

pub fn is_short(ticks: Ticks, min_play: MinPlay) -> Bool { ticks < min_play * ticks_per_second }

pub type Ledger {
  pub readonly plays: List<Play> = [],
  pub readonly short: Airtime? = none,  // It's none unless short plays have been set aside.
  pub readonly unattributed: Airtime = Airtime {},
  pub readonly total: Airtime = Airtime {},
  pub readonly first_label_offset: Size? = none,  // A blank label counts.

  title: Title = [],       // The last label that could be read.
  label_offset: Size = 0,  // Where the label changed to that.
  has_play: Bool = false,  // Whether a frame has been credited since then.
  is_label_lost: Bool = false,
}
  // Credited, short and unattributed time add up exactly to the duration of all the frames.
  claim @plays.sum(play => play.airtime.ticks) + (@short?.ticks else 0) + @unattributed.ticks
    == @total.ticks
  claim @plays.sum(play => play.airtime.frames) + (@short?.frames else 0) + @unattributed.frames
    == @total.frames

  claim if @has_play { @plays.size > 0 and @plays[@plays.size - 1].title == @title }

// A list that grows on several cores leaves its old copies in their heaps, while room that's never
// used takes no memory. So this starts with room for over a month of plays.
pub fn Ledger.new() -> Ledger {
  claim result.plain() == plain.Ledger {}

  var plays = List<Play>()
  plays.reserve(1 << 14)
  Ledger { plays }
}

// The frames that are added from now on belong to this title.
pub fn Ledger.hear_label(edit self, title: Title, offset: Size) {
  claim @plain() == (old self).plain().with_label(title, offset)

  @is_label_lost = false
  if @first_label_offset is none { @first_label_offset = offset }
  if title == @title { return }
  @title = title
  @label_offset = offset
  @has_play = false
}

// The track may have changed, so nobody is credited until the next label.
pub fn Ledger.lose_label(edit self) {
  claim identical(self, Ledger { ..old self, is_label_lost: true })

  @is_label_lost = true
}

// Who would get the frames that were added now.
pub fn Ledger.next_credit(self) -> Credit {
  if @is_label_lost or @title.is_empty() {
    :nobody(if @first_label_offset is none { none } else { @title })
  } else {
    :play(@title, @label_offset)
  }
}

pub fn Ledger.add_frames(edit self, airtime: Airtime) {
  require airtime.frames > 0

  claim @plain() == (old self).plain().with_frames(airtime.plain())

  if @is_label_lost or @title.is_empty() {
    @unattributed.add(airtime)
  } else if @has_play {
    @plays[@plays.size - 1].airtime.add(airtime)
  } else {
    @plays.push(Play { title: @title, label_offset: @label_offset, start: @total.ticks, airtime })

    @has_play = true
  }

  @total.add(airtime)
}

// This is for once all the frames have been added.
pub fn Ledger.set_aside_short(edit self, min_play: MinPlay) {
  // Just the plays of at least that many seconds are left, as they were and in their order.
  claim @plays == long_plays(old @plays, min_play)

  // These don't change, so all that the plays lose is in the short time.
  claim @unattributed == old @unattributed and @total == old @total

  var short = @short else Airtime {}
  for at, play in @plays {
    invariant short.plain().plus(airtime_in(long_plays(@plays[..at], min_play)))
      == (@short else Airtime {}).plain().plus(airtime_in(@plays[..at]))

    if is_short(play.airtime.ticks, min_play) { short.add(play.airtime) }
  }

  if @plays.last() is some(last) and is_short(last.airtime.ticks, min_play) { @has_play = false }
  @plays.retain(play => not is_short(play.airtime.ticks, min_play))
  @short = short
}

spec fn long_plays(plays: [Play], min_play: MinPlay) -> [Play] {
  plays.filter(play => play.airtime.ticks >= min_play * 14_112_000)
}

spec fn airtime_in(plays: [Play]) -> plain.Airtime {
  plain.Airtime {
    frames: plays.sum(play => play.airtime.frames),
    ticks: plays.sum(play => play.airtime.ticks),
  }
}

pub fn Ledger.credited(self) -> Airtime {
  claim result.ticks + (@short?.ticks else 0) + @unattributed.ticks == @total.ticks
  claim result.frames + (@short?.frames else 0) + @unattributed.frames == @total.frames

  var credited = Airtime {}
  for at, play in @plays {
    invariant credited.ticks == @plays[..at].sum(each => each.airtime.ticks)
    invariant credited.frames == @plays[..at].sum(each => each.airtime.frames)

    credited.add(play.airtime)
  }

  credited
}

pub spec fn Ledger.plain(self) -> plain.Ledger {
  plain.Ledger {
    plays: @plays.map(play => play.plain()),
    unattributed: @unattributed.plain(),
    total: @total.plain(),
    title: @title,
    label_offset: @label_offset,
    has_play: @has_play,
    is_label_lost: @is_label_lost,
    first_label_offset: @first_label_offset,
  }
}

pub spec fn Play.plain(self) -> plain.Play {
  plain.Play {
    title: @title,
    label_offset: @label_offset,
    start: @start,
    airtime: @airtime.plain(),
  }
}

pub spec fn Airtime.plain(self) -> plain.Airtime {
  plain.Airtime { frames: @frames, ticks: @ticks }
}
