// Puts the listed recordings' frames on one clock, and gives each to a play or to nobody in the
// period, to the time outside it, or to overlap.

import ./dates { Instant, Zone }
import ./frame_header { ticks_per_second }
import ./ledger { Airtime, Credit, Play, Ticks, Title }
import ./listing { Entry }
import ./logbook { Stretch }
import ./totals { Total }

// The longest that nothing may be recorded for, without that being a hole.
const max_pause = 60 * ticks_per_second

pub data Span { from: Instant, to: Instant }

pub fn Span.holds(self, instant: Instant) -> Bool { @from <= instant < @to }

// The play's start is an Instant. Its label offset, line and zone are those of the recording that
// it began in, and its airtime is only what the period holds.
pub data DatedPlay { play: Play, line: Int, zone: Zone }

// The line and the label offset are those of the play's latest frames.
data Ongoing { opening: DatedPlay, line: Int, label_offset: Size }

pub type Statement {
  pub readonly period: Span,
  pub readonly plays: List<DatedPlay> = [],
  pub readonly credited: Airtime = Airtime {},
  pub readonly unattributed: Airtime = Airtime {},
  pub readonly outside: Airtime = Airtime {},
  pub readonly overlap: Airtime = Airtime {},
  pub readonly total: Airtime = Airtime {},

  covered_to: Instant? = none,  // The end of the time that the frames so far cover.
  ongoing: Ongoing? = none,     // The play that the next frames may continue, listed or not.
  closed_holes: List<Span> = [],
}

pub fn Statement.new(period: Span) -> Statement { Statement { period } }

// The times in the next recording at which its stretches have to be divided.
pub fn Statement.cuts_in(self, entry: Entry) -> List<Ticks> {
  var instants: List<Instant> = [@period.from, @period.to]
  if @covered_to is some(end) { instants.push(end) }
  instants.map(instant => instant - entry.start.instant)
}

// The recordings come in order of starting time. Their stretches are divided at the cuts, so all of
// one's frames go where its first does.
pub fn Statement.add(edit self, entry: Entry, stretch: Stretch) {
  require stretch.airtime.ticks > 0

  Stretch { before, airtime, credit } = stretch
  began = entry.start.instant + before.ticks
  @total.add(airtime)
  if @covered_to is some(end) and began < end {
    @overlap.add(airtime)
    @covered_to = max(end, began + airtime.ticks)
    return
  }

  if hole_in(@period, @covered_to, began) is some(hole) { @closed_holes.push(hole) }
  if @covered_to is some(end) and began - end > max_pause { @ongoing = none }
  @covered_to = began + airtime.ticks
  @ongoing = next_ongoing(@ongoing.take(), entry, credit, began)

  if not @period.holds(began) {
    @outside.add(airtime)
  } else if credit is :play(_, _) and @ongoing is some(ongoing) {
    add_to_play(edit @plays, ongoing.opening, airtime)
    @credited.add(airtime)
  } else {
    @unattributed.add(airtime)
  }
}

// The play that's ongoing after frames with this credit, which aren't overlap.
fn next_ongoing(take earlier: Ongoing?, entry: Entry, credit: Credit, began: Instant) -> Ongoing? {
  match credit {
    :nobody(label) => if label is none or label == earlier?.opening.play.title {
      earlier
    } else {
      none
    }
    :play(title, label_offset) => {
      // Within a recording, the ledger has already said where a play ends.
      if take earlier is some(ongoing)
          and ongoing.opening.play.title == title
          and (ongoing.line != entry.line or ongoing.label_offset == label_offset) {
        return Ongoing { ..ongoing, line: entry.line, label_offset }
      }

      play = Play { title, label_offset, start: began, airtime: Airtime {} }
      opening = DatedPlay { play, line: entry.line, zone: entry.start.zone }
      Ongoing { opening, line: entry.line, label_offset }
    }
  }
}

// A play is listed with its first frames in the period.
fn add_to_play(edit plays: List<DatedPlay>, opening: DatedPlay, airtime: Airtime) {
  if plays.last()?.play.start != opening.play.start { plays.push(opening) }
  plays[plays.size - 1].play.airtime.add(airtime)
}

pub fn Statement.tracks(self) -> Map<Title, Total> {
  totals.by_track(@plays.map(dated => dated.play), @period.from)
}

// The parts of holes that are signs of damage, once all the recordings have been added.
pub fn Statement.holes(self) -> List<Span> {
  var holes = copy @closed_holes
  if hole_in(@period, @covered_to, @period.to) is some(last) { holes.push(last) }
  holes
}

// The period's part of a stretch that nothing covers, if that part is too long.
fn hole_in(period: Span, covered_to: Instant?, resumed: Instant) -> Span? {
  part = Span { from: max(covered_to else period.from, period.from), to: min(resumed, period.to) }
  if part.to - part.from > max_pause { part } else { none }
}
