// Puts the listed recordings' frames on one clock, and gives each to a play or to nobody in the
// period, to the time outside it, or to overlap.

part period_rules

import ./coverage { Coverage, Span }
import ./dates { Instant, Zone }
import ./ledger { Airtime, MinPlay, Play, Ticks, Title, is_short }
import ./listing { Entry }
import ./logbook { Stretch }
import ./plain
import ./totals { Total }

// The play's start is an Instant. Its label offset, line and zone are those of the recording that
// it began in, and its airtime is only what the period holds.
pub data DatedPlay {
  play: Play,
  line: Int,
  zone: Zone,
  whole_ticks: Ticks,  // The time of all its frames, in the period or outside it.
}

// The line and the label offset are those of the play's latest frames.
data Ongoing { opening: DatedPlay, line: Int, label_offset: Size }

pub type Statement {
  pub readonly coverage: Coverage,
  pub readonly plays: List<DatedPlay> = [],
  pub readonly credited: Airtime = Airtime {},
  pub readonly short: Airtime? = none,  // It's none unless short plays have been set aside.
  pub readonly unattributed: Airtime = Airtime {},
  pub readonly outside: Airtime = Airtime {},
  pub readonly overlap: Airtime = Airtime {},
  pub readonly total: Airtime = Airtime {},

  ongoing: Ongoing? = none,  // The play that the next frames may continue, listed or not.
  credited_spans: ProofOnly<List<Span>> = proof_only([]),
}
  // Credited, short, unattributed, outside and overlap add up exactly to all the frames.
  claim @credited.ticks
      + (@short?.ticks else 0)
      + @unattributed.ticks
      + @outside.ticks
      + @overlap.ticks
    == @total.ticks
  claim @credited.frames
      + (@short?.frames else 0)
      + @unattributed.frames
      + @outside.frames
      + @overlap.frames
    == @total.frames
  claim @credited.plain() == airtime_in(@plays)

  // No moment is credited twice.
  claim @credited.ticks + (@short?.ticks else 0) == @credited_spans.sum(span => span.to - span.from)
  claim every later in 0..@credited_spans.size {
    every earlier in 0..later { @credited_spans[earlier].to <= @credited_spans[later].from }
  }

  claim every span in @credited_spans { @coverage.end is some(end) and span.to <= end }
  claim every dated in @plays { @coverage.end is some(end) and dated.play.start < end }

  // No play is short if the period alone holds enough of it.
  claim every dated in @plays { dated.whole_ticks >= dated.play.airtime.ticks }

  // The ongoing play is the last in the list, or else isn't listed and didn't begin in the period.
  claim if @ongoing is some(Ongoing { opening, .. }) {
    @coverage.end is some(end)
      and opening.play.start < end
      and opening.whole_ticks >= 0
      and if @plays.last() is some(last) and last.play.start == opening.play.start {
        last.play.title == opening.play.title and last.whole_ticks == opening.whole_ticks
      } else {
        not @period().holds(opening.play.start)
      }
  }

pub spec data Share { plays: Int = 0, ticks: Int = 0, frames: Int = 0 }

pub spec fn Share.plus(self, other: Share) -> Share {
  Share { plays: @plays + other.plays, ticks: @ticks + other.ticks, frames: @frames + other.frames }
}

pub spec fn Statement.share_of(self, title: [u8]) -> Share {
  share_in(@plays, title, @period().from)
}

spec fn share_in(plays: [DatedPlay], title: [u8], period_start: Instant) -> Share {
  Share {
    plays: plays.count(dated => dated.play.title == title and dated.play.start >= period_start),
    ticks: plays.sum(dated => if dated.play.title == title { dated.play.airtime.ticks } else { 0 }),
    frames: plays.sum(dated => if dated.play.title == title {
      dated.play.airtime.frames
    } else {
      0
    }),
  }
}

spec fn DatedPlay.is_long(self, min_play: MinPlay) -> Bool { @whole_ticks >= min_play * 14_112_000 }

spec fn long_plays(plays: [DatedPlay], min_play: MinPlay) -> [DatedPlay] {
  plays.filter(dated => dated.is_long(min_play))
}

spec fn airtime_in(plays: [DatedPlay]) -> plain.Airtime {
  plain.Airtime {
    frames: plays.sum(dated => dated.play.airtime.frames),
    ticks: plays.sum(dated => dated.play.airtime.ticks),
  }
}

pub spec fn Statement.differs_only_in_overlap(self, other: Statement) -> Bool {
  (@period(), @plays, @credited, @unattributed, @outside)
      == (other.period(), other.plays, other.credited, other.unattributed, other.outside)
    and (@coverage.end, @ongoing, @coverage.unrecorded)
      == (other.coverage.end, other.ongoing, other.coverage.unrecorded)
}

pub fn Statement.new(period: Span) -> Statement { Statement { coverage: Coverage.new(period) } }

pub fn Statement.period(self) -> Span { @coverage.period }

// The times in the next recording at which its stretches have to be divided.
pub fn Statement.boundaries_in(self, entry: Entry) -> List<Ticks> {
  var instants: List<Instant> = [@period().from, @period().to]
  if @coverage.end is some(end) { instants.push(end) }
  instants.map(instant => instant - entry.start.instant)
}

// The recordings come in order of starting time. Their stretches are divided at the boundaries, so
// all of one's frames go where its first does.
pub fn Statement.add(edit self, entry: Entry, stretch: Stretch) {
  spec start = entry.start.instant + stretch.before.ticks
  spec is_overlap = (old @coverage.end) is some(covered) and start < covered
  require stretch.airtime.ticks > 0
  claim @total.plain() == (old @total).plain().plus(stretch.airtime.plain())
  claim @coverage.recorded
    == old @coverage.recorded + [Span { from: start, to: start + stretch.airtime.ticks }]

  // The period has no say in what's covered or ongoing, and so none in a play's whole time.
  claim @coverage.end == max(old @coverage.end else start, start + stretch.airtime.ticks)
  claim @ongoing
    == if is_overlap {
      old @ongoing
    } else {
      follows_hole = (old @coverage.end) is some(covered) and start - covered > 60 * 14_112_000
      next_ongoing(if follows_hole { none } else { old @ongoing }, entry, stretch, start)
    }

  // A track gets just its own frames that begin in the period and aren't overlap. It gets a play if
  // one begins with them.
  claim every title: Title {
    @share_of(title) == (old self).share_of(title).plus(
      if stretch.credit is :play(own, _)
          and own == title
          and not is_overlap
          and @period().from <= start < @period().to {
        Share {
          plays: Int(@ongoing is some(now) and now.opening.play.start == start),
          ticks: stretch.airtime.ticks,
          frames: stretch.airtime.frames,
        }
      } else {
        Share {}
      }
    )
  }

  Stretch { before, airtime, credit } = stretch
  began = entry.start.instant + before.ticks
  span = Span { from: began, to: began + airtime.ticks }
  repeats = @coverage.reaches_past(began)
  if @coverage.has_hole_before(began) { @ongoing = none }
  @coverage.add(span)
  @total.add(airtime)
  if repeats {
    @overlap.add(airtime)
    return
  }

  @ongoing = next_ongoing(@ongoing.take(), entry, stretch, began)
  if @ongoing is some(ongoing) { update_whole_time(edit @plays, ongoing.opening) }

  if not @period().holds(began) {
    @outside.add(airtime)
  } else if credit is :play(_, _) and @ongoing is some(ongoing) {
    add_to_play(edit @plays, ongoing.opening, airtime)
    @credited.add(airtime)
    @credited_spans = proof_only(@credited_spans + [span])
  } else {
    @unattributed.add(airtime)
  }
}

// The play that's ongoing after this stretch, which isn't overlap.
fn next_ongoing(
  take earlier: Ongoing?,
  entry: Entry,
  stretch: Stretch,
  began: Instant,
) -> Ongoing? {
  match stretch.credit {
    :nobody(label) => if label is none or label == earlier?.opening.play.title {
      earlier
    } else {
      none
    }
    :play(title, label_offset) => {
      // Within a recording, the ledger has already said where a play ends.
      if take earlier is some(ongoing)
          and ongoing.opening.play.title == title
          and (ongoing.line != entry.line or ongoing.label_offset == label_offset) {
        var opening = take ongoing.opening
        opening.whole_ticks += stretch.airtime.ticks
        return Ongoing { opening, line: entry.line, label_offset }
      }

      play = Play { title, label_offset, start: began, airtime: Airtime {} }
      opening = DatedPlay {
        play,
        line: entry.line,
        zone: entry.start.zone,
        whole_ticks: stretch.airtime.ticks,
      }

      Ongoing { opening, line: entry.line, label_offset }
    }
  }
}

// A listed play's whole time goes on growing after the period has ended.
fn update_whole_time(edit plays: List<DatedPlay>, opening: DatedPlay) {
  if edit plays.last() is some(last) and last.play.start == opening.play.start {
    last.whole_ticks = opening.whole_ticks
  }
}

// A play is listed with its first frames in the period.
fn add_to_play(edit plays: List<DatedPlay>, opening: DatedPlay, airtime: Airtime) {
  spec is_new = (old plays).last()?.play.start != opening.play.start
  proved require is_new or plays.last()?.play.title == opening.play.title
  claim airtime_in(plays) == airtime_in(old plays).plus(airtime.plain())
  claim every title: Title {
    every from: Instant {
      added = Share {
        plays: Int(is_new and opening.play.start >= from),
        ticks: airtime.ticks,
        frames: airtime.frames,
      }

      share_in(plays, title, from) == share_in(old plays, title, from)
        .plus(if title == opening.play.title { added } else { Share {} })
    }
  }

  if edit plays.last() is some(last) and last.play.start == opening.play.start {
    last.play.airtime.add(airtime)
  } else {
    plays.push(DatedPlay { ..opening, play: Play { ..opening.play, airtime } })
  }
}

// This is for once all the recordings have been added. It goes by a play's whole time, so that
// adjoining periods agree about one that they share.
pub fn Statement.set_aside_short(edit self, min_play: MinPlay) {
  // Just the plays of at least that many seconds are left, as they were and in their order.
  claim @plays == long_plays(old @plays, min_play)

  // No credited time is lost, and no other sum changes.
  claim @credited.ticks + (@short?.ticks else 0)
    == old @credited.ticks + ((old @short)?.ticks else 0)
  claim @credited.frames + (@short?.frames else 0)
    == old @credited.frames + ((old @short)?.frames else 0)
  claim (@unattributed, @outside, @overlap, @total)
    == old (@unattributed, @outside, @overlap, @total)

  var short = Airtime {}
  for at, dated in @plays {
    invariant short.plain().plus(airtime_in(long_plays(@plays[..at], min_play)))
      == airtime_in(@plays[..at])

    if is_short(dated.whole_ticks, min_play) { short.add(dated.play.airtime) }
  }

  @plays.retain(dated => not is_short(dated.whole_ticks, min_play))
  @credited = @credited.minus(short)
  if @short is some(earlier) { short.add(earlier) }
  @short = short
  @ongoing = none
}

pub fn Statement.tracks(self) -> Map<Title, Total> {
  claim every title: Title {
    @share_of(title)
      == if result.get(title) is some(total) {
        Share { plays: total.plays, ticks: total.airtime.ticks, frames: total.airtime.frames }
      } else {
        Share {}
      }
  }

  totals.by_track(@plays.map(dated => dated.play), @period().from)
}
