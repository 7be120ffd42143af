// Puts the listed recordings' frames on one clock, and gives each to a play or to nobody in the
// period, to the time outside it, or to overlap.

part period_rules

import ./coverage { Coverage, Span }
import ./dates { Instant }
import ./ledger { Airtime, MinPlay, Ticks, Title }
import ./listing { Entry }
import ./logbook { Stretch }
import ./play_list { DatedPlay, Ongoing, PlayList, airtime_in, long_plays }
import ./totals { Total }

pub type Statement {
  pub readonly coverage: Coverage,
  pub readonly credited: Airtime = Airtime {},
  pub readonly short: Airtime? = none,  // It's none unless short plays have been set aside.
  pub readonly unattributed: Airtime = Airtime {},
  pub readonly outside: Airtime = Airtime {},
  pub readonly overlap: Airtime = Airtime {},
  pub readonly total: Airtime = Airtime {},

  play_list: PlayList = PlayList.new(),
  credited_spans: ProofOnly<List<Span>> = proof_only([]),
}
  // Credited, short, unattributed, outside and overlap add up exactly to all the frames.
  claim @credited.ticks
      + (@short?.ticks else 0)
      + @unattributed.ticks
      + @outside.ticks
      + @overlap.ticks
    == @total.ticks
  claim @credited.frames
      + (@short?.frames else 0)
      + @unattributed.frames
      + @outside.frames
      + @overlap.frames
    == @total.frames
  claim @credited.plain() == airtime_in(@play_list.listed())

  // No moment is credited twice.
  claim @credited.ticks + (@short?.ticks else 0) == @credited_spans.sum(span => span.to - span.from)
  claim every later in 0..@credited_spans.size {
    every earlier in 0..later { @credited_spans[earlier].to <= @credited_spans[later].from }
  }

  claim every span in @credited_spans { @coverage.end is some(end) and span.to <= end }

  // Each play began in the time that's covered. The ongoing one is listed if that was in the
  // period.
  claim every dated in @play_list.ended { @coverage.reaches_past(dated.play.start) }
  claim if @play_list.ongoing is some(Ongoing { dated, .. }) {
    @coverage.reaches_past(dated.play.start)
      and (dated.play.airtime.ticks > 0 or not @period().holds(dated.play.start))
  }

pub spec data Share { plays: Int = 0, ticks: Int = 0, frames: Int = 0 }

pub spec fn Share.plus(self, other: Share) -> Share {
  Share { plays: @plays + other.plays, ticks: @ticks + other.ticks, frames: @frames + other.frames }
}

pub spec fn Statement.share_of(self, title: [u8]) -> Share {
  share_in(@play_list.listed(), title, @period().from)
}

spec fn share_in(plays: [DatedPlay], title: [u8], period_start: Instant) -> Share {
  Share {
    plays: plays.count(dated => dated.play.title == title and dated.play.start >= period_start),
    ticks: plays.sum(dated => if dated.play.title == title { dated.play.airtime.ticks } else { 0 }),
    frames: plays.sum(dated => if dated.play.title == title {
      dated.play.airtime.frames
    } else {
      0
    }),
  }
}

pub spec fn Statement.differs_only_in_overlap(self, other: Statement) -> Bool {
  (@period(), @play_list, @credited, @unattributed, @outside)
      == (other.period(), other.play_list, other.credited, other.unattributed, other.outside)
    and (@coverage.end, @coverage.unrecorded) == (other.coverage.end, other.coverage.unrecorded)
}

pub fn Statement.new(period: Span) -> Statement { Statement { coverage: Coverage.new(period) } }

pub fn Statement.period(self) -> Span { @coverage.period }

// The times in the next recording at which its stretches have to be divided.
pub fn Statement.boundaries_in(self, entry: Entry) -> List<Ticks> {
  var instants: List<Instant> = [@period().from, @period().to]
  if @coverage.end is some(end) { instants.push(end) }
  instants.map(instant => instant - entry.start.instant)
}

// The recordings come in order of starting time. Their stretches are divided at the boundaries, so
// all of one's frames go where its first does.
pub fn Statement.add(edit self, entry: Entry, stretch: Stretch) {
  spec start = entry.start.instant + stretch.before.ticks
  spec is_overlap = (old @coverage.end) is some(covered) and start < covered
  spec follows_hole = (old @coverage.end) is some(covered) and start - covered > 60 * 14_112_000
  require stretch.airtime.ticks > 0
  claim @total.plain() == (old @total).plain().plus(stretch.airtime.plain())
  claim @coverage.recorded
    == old @coverage.recorded + [Span { from: start, to: start + stretch.airtime.ticks }]
  claim @coverage.end == max(old @coverage.end else start, start + stretch.airtime.ticks)

  // Overlap neither parts two plays nor joins them. Otherwise a play goes on, and its whole time
  // grows, just when no hole or other label lies between.
  claim if is_overlap { @play_list == old @play_list }
  claim if not is_overlap {
    gained = if stretch.credit is :play(_, _) { stretch.airtime.ticks } else { 0 }
    if (old @play_list).ongoing is some(was)
        and not follows_hole
        and was.goes_on_through(stretch.credit, entry.line) {
      @play_list.has_ongoing(was.dated.play.start, was.dated.whole_ticks + gained)
    } else if gained > 0 {
      @play_list.has_ongoing(start, gained)
    } else {
      @play_list.ongoing is none
    }
  }

  // A track gets just its own frames that begin in the period and aren't overlap. It gets a play if
  // one begins with them.
  claim every title: Title {
    @share_of(title) == (old self).share_of(title).plus(
      if stretch.credit is :play(own, _)
          and own == title
          and not is_overlap
          and @period().from <= start < @period().to {
        Share {
          plays: Int(@play_list.ongoing?.dated.play.start == start),
          ticks: stretch.airtime.ticks,
          frames: stretch.airtime.frames,
        }
      } else {
        Share {}
      }
    )
  }

  airtime = stretch.airtime
  began = entry.start.instant + stretch.before.ticks
  span = Span { from: began, to: began + airtime.ticks }
  if @coverage.has_hole_before(began) { @play_list.end_play() }
  if @coverage.reaches_past(began) {
    @overlap.add(airtime)
  } else {
    is_in_period = @period().holds(began)
    @play_list.add(entry, stretch, began, is_in_period)
    if not is_in_period {
      @outside.add(airtime)
    } else if stretch.credit is :play(_, _) {
      @credited.add(airtime)
      @credited_spans = proof_only(@credited_spans + [span])
    } else {
      @unattributed.add(airtime)
    }
  }

  @coverage.add(span)
  @total.add(airtime)
}

// Ends the last play, once all the recordings have been added.
pub fn Statement.finish(edit self) {
  claim @is_finished() and @play_list.listed() == (old @play_list).listed()

  @play_list.end_play()
}

pub fn Statement.is_finished(self) -> Bool { @play_list.ongoing is none }

pub fn Statement.plays(self) -> [DatedPlay] {
  require @is_finished()
  claim result == @play_list.listed()

  @play_list.ended
}

pub fn Statement.set_aside_short(edit self, min_play: MinPlay) {
  require @is_finished()

  // Just the plays of at least that many seconds are left, as they were and in their order.
  claim @is_finished() and @play_list.ended == long_plays(old @play_list.ended, min_play)

  // No credited time is lost, and no other sum changes.
  claim @credited.ticks + (@short?.ticks else 0)
    == old @credited.ticks + ((old @short)?.ticks else 0)
  claim @credited.frames + (@short?.frames else 0)
    == old @credited.frames + ((old @short)?.frames else 0)
  claim (@unattributed, @outside, @overlap, @total)
    == old (@unattributed, @outside, @overlap, @total)

  var short = @play_list.remove_short(min_play)
  @credited = @credited.minus(short)
  if @short is some(earlier) { short.add(earlier) }
  @short = short
}

pub fn Statement.tracks(self) -> Map<Title, Total> {
  claim every title: Title {
    @share_of(title)
      == if result.get(title) is some(total) {
        Share { plays: total.plays, ticks: total.airtime.ticks, frames: total.airtime.frames }
      } else {
        Share {}
      }
  }

  totals.by_track(@plays().map(dated => dated.play), @period().from)
}
