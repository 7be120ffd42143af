// Joins a statement's stretches into plays, and lists those that have frames in the period.

import ./dates { Instant, Zone }
import ./ledger { Airtime, Credit, MinPlay, Play, Ticks, is_short }
import ./listing { Entry }
import ./logbook { Stretch }
import ./plain

// The play's start is an Instant. Its label offset, line and zone are those of the recording that
// it began in, and its airtime is only what the period holds.
pub data DatedPlay {
  play: Play,
  line: Int,
  zone: Zone,
  whole_ticks: Ticks,  // The time of all its frames, in the period or outside it.
}

fn DatedPlay.is_listed(self) -> Bool { @play.airtime.ticks > 0 }

// The line and the label offset are those of the play's latest frames.
pub data Ongoing { dated: DatedPlay, line: Int, label_offset: Size }

// Whether the play goes on through frames that are credited so, in that line's recording.
pub fn Ongoing.goes_on_through(self, credit: Credit, line: Int) -> Bool {
  match credit {
    :nobody(label) => label is none or label == @dated.play.title

    // Within a recording, the ledger has already said where a play ends.
    :play(title, label_offset) =>
      title == @dated.play.title and (line != @line or label_offset == @label_offset)
  }
}

// A play is ongoing while the next frames may continue it, and goes in the list only once it ends.
pub type PlayList {
  pub readonly ended: List<DatedPlay> = [],
  pub readonly ongoing: Ongoing? = none,
}
  // No play is short if the period alone holds enough of it.
  claim every dated in @ended { dated.whole_ticks >= dated.play.airtime.ticks }
  claim if @ongoing is some(Ongoing { dated, .. }) {
    dated.whole_ticks >= dated.play.airtime.ticks
      and (dated.is_listed() or dated.play.airtime == Airtime {})
  }

// The list as it would be if the ongoing play ended now.
pub spec fn PlayList.listed(self) -> [DatedPlay] {
  if @ongoing is some(now) and now.dated.is_listed() { @ended + [now.dated] } else { @ended }
}

pub spec fn PlayList.has_ongoing(self, start: Int, whole_ticks: Int) -> Bool {
  @ongoing is some(now) and now.dated.play.start == start and now.dated.whole_ticks == whole_ticks
}

pub fn PlayList.new() -> PlayList { PlayList {} }

// The stretch isn't overlap.
pub fn PlayList.add(edit self, entry: Entry, stretch: Stretch, began: Instant, is_in_period: Bool) {
  require stretch.airtime.ticks > 0

  if @ongoing is some(ongoing) and not ongoing.goes_on_through(stretch.credit, entry.line) {
    @end_play()
  }

  :play(title, label_offset) = stretch.credit else return
  var dated = match @ongoing.take() {
    some(ongoing) => take ongoing.dated
    none => DatedPlay {
      play: Play { title, label_offset, start: began, airtime: Airtime {} },
      line: entry.line,
      zone: entry.start.zone,
      whole_ticks: 0,
    }
  }

  dated.whole_ticks += stretch.airtime.ticks
  if is_in_period { dated.play.airtime.add(stretch.airtime) }
  @ongoing = Ongoing { dated, line: entry.line, label_offset }
}

pub fn PlayList.end_play(edit self) {
  claim @ongoing is none and @ended == (old self).listed()

  if @ongoing.take() is some(ongoing) and ongoing.dated.is_listed() {
    @ended.push(take ongoing.dated)
  }
}

// Returns the airtime that it removed. It goes by a play's whole time, so that adjoining periods
// agree about one that they share.
pub fn PlayList.remove_short(edit self, min_play: MinPlay) -> Airtime {
  require @ongoing is none
  claim @ended == long_plays(old @ended, min_play)
  claim result.plain().plus(airtime_in(@ended)) == airtime_in(old @ended)

  var short = Airtime {}
  for at, dated in @ended {
    invariant short.plain().plus(airtime_in(long_plays(@ended[..at], min_play)))
      == airtime_in(@ended[..at])

    if is_short(dated.whole_ticks, min_play) { short.add(dated.play.airtime) }
  }

  @ended.retain(dated => not is_short(dated.whole_ticks, min_play))
  short
}

pub spec fn DatedPlay.is_long(self, min_play: MinPlay) -> Bool {
  @whole_ticks >= min_play * 14_112_000
}

pub spec fn long_plays(plays: [DatedPlay], min_play: MinPlay) -> [DatedPlay] {
  plays.filter(dated => dated.is_long(min_play))
}

pub spec fn airtime_in(plays: [DatedPlay]) -> plain.Airtime {
  plain.Airtime {
    frames: plays.sum(dated => dated.play.airtime.frames),
    ticks: plays.sum(dated => dated.play.airtime.ticks),
  }
}
