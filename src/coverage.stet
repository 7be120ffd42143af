// Keeps track of the time that the recordings cover, and of the period's time that's unrecorded.

import ./dates { Instant }
import ./frame_header { ticks_per_second }
import ./ledger { Ticks }

// Unrecorded time that's any longer is a hole, which parts two plays.
const max_pause = 60 * ticks_per_second

// A hole that has more than this in the period is told as damage.
const max_untold_hole = 60 * ticks_per_second

// The rest of the period's unrecorded time gets a note if it adds up to more than this.
const max_untold_pauses = 60 * ticks_per_second

pub data Span { from: Instant, to: Instant }

pub fn Span.holds(self, instant: Instant) -> Bool { @from <= instant < @to }

fn Span.ticks(self) -> Ticks { @to - @from }

pub type Coverage {
  pub readonly period: Span,
  pub readonly end: Instant? = none,  // Where the time that's covered so far ends.
  // The period's parts before that, which nothing covers.
  pub readonly unrecorded: List<Span> = [],
  pub readonly recorded: ProofOnly<List<Span>> = proof_only([]),  // Each span that was added.
}
  // No moment of the period so far is forgotten.
  claim every instant: Instant {
    if @period.holds(instant) and @reaches_past(instant) {
      is_within(@recorded, instant) or is_within(@unrecorded, instant)
    }
  }

spec fn is_within(spans: [Span], instant: Instant) -> Bool {
  any span in spans { span.from <= instant < span.to }
}

pub spec fn ticks_in(spans: [Span]) -> Int { spans.sum(span => span.to - span.from) }

pub fn Coverage.new(period: Span) -> Coverage { Coverage { period } }

// A frame that begins at such an instant is overlap.
pub fn Coverage.reaches_past(self, instant: Instant) -> Bool { @end is some(end) and instant < end }

pub fn Coverage.has_hole_before(self, instant: Instant) -> Bool {
  @end is some(end) and instant - end > max_pause
}

pub fn Coverage.add(edit self, span: Span) {
  claim @recorded == old @recorded + [span]
  claim @end == max(old @end else span.to, span.to)

  if @unrecorded_until(span.from) is some(part) { @unrecorded.push(part) }
  @end = max(@end else span.to, span.to)
  @recorded = proof_only(@recorded + [span])
}

// The parts of holes that are signs of damage, once all the recordings have been added.
pub fn Coverage.holes(self) -> List<Span> {
  @all_unrecorded().filter(part => part.ticks() > max_untold_hole)
}

// The rest of the period's unrecorded time, if there's enough of it to tell.
pub fn Coverage.pauses(self) -> Ticks? {
  // With the holes, that leaves at most 60 seconds untold, and nothing if there's a note.
  spec left = ticks_in(@all_unrecorded()) - ticks_in(@holes())
  claim if result is some(told) { told == left } else { left <= 60 * 14_112_000 }

  sum = @all_unrecorded().sum(part => part.ticks()) - @holes().sum(hole => hole.ticks())
  if sum > max_untold_pauses { sum } else { none }
}

fn Coverage.all_unrecorded(self) -> List<Span> {
  // It has every moment of the period that no frame covers.
  claim every instant: Instant {
    if @period.holds(instant) { is_within(@recorded, instant) or is_within(result, instant) }
  }

  var parts = copy @unrecorded
  if @unrecorded_until(@period.to) is some(last) { parts.push(last) }
  parts
}

// The period's part of the time between what's covered and that instant.
fn Coverage.unrecorded_until(self, instant: Instant) -> Span? {
  part = Span { from: max(@end else @period.from, @period.from), to: min(instant, @period.to) }
  if part.from < part.to { part } else { none }
}
