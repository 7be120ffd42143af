// A listed recording's valid frames in their order, for a statement to place on its clock.
//
// The scanners give only sums of frames, and a statement needs to know which began before certain
// times, such as the period's end. Those are the boundaries. Only the chunk in which one falls is
// timed a frame at a time.

import ./ledger { Airtime, Credit, Ticks }
import ./plain
import ./scanner { Scanner }

// Frames that follow one another, and that are credited alike.
pub data Stretch {
  before: Airtime,  // All of the recording's valid frames before it.
  airtime: Airtime,
  credit: Credit,
}

pub type Logbook {
  boundaries: List<Ticks>,                // From the recording's start.
  before_boundaries: List<Airtime> = [],  // The frames that began before each that has been found.
  undivided: List<Stretch> = [],
}

pub spec fn Logbook.airtime(self) -> plain.Airtime { airtime_in(@undivided) }

pub spec fn airtime_in(stretches: [Stretch]) -> plain.Airtime {
  plain.Airtime {
    frames: stretches.sum(stretch => stretch.airtime.frames),
    ticks: stretches.sum(stretch => stretch.airtime.ticks),
  }
}

// If there's a logbook, it has just these frames.
pub spec fn has_frames(book: Logbook?, frames: Airtime) -> Bool {
  if book is some(kept) { kept.airtime() == frames.plain() }
}

pub fn Logbook.new(boundaries: [Ticks]) -> Logbook { Logbook { boundaries } }

pub fn Logbook.add(edit self, take stretch: Stretch) {
  claim @airtime() == (old self).airtime().plus((old stretch).airtime.plain())

  if edit @undivided.last() is some(last) and last.credit == stretch.credit {
    last.airtime.add(stretch.airtime)
  } else {
    @undivided.push(stretch)
  }
}

// Whether a scanner passed a boundary, in frames that haven't been added yet.
pub fn Logbook.has_boundary_between(self, before: Scanner, after: Scanner) -> Bool {
  @are_parted(@settled_by(before).ticks, @settled_by(after).ticks)
}

// Finds the boundaries among the frames that the scanner would settle with this input.
pub fn Logbook.find_boundaries(edit self, source: Scanner, input: [u8], is_end: Bool) {
  proved require source.is_open()
  claim @airtime() == (old self).airtime()

  var before = @settled_by(source)
  for ticks in source.durations(input, is_end) {
    began = before.ticks
    before.add(Airtime { frames: 1, ticks })
    if @are_parted(began, before.ticks) { @before_boundaries.push(before) }
  }
}

// Whether frames that began at these two times would be on different sides of a boundary.
fn Logbook.are_parted(self, earlier: Ticks, later: Ticks) -> Bool {
  @boundaries.any(boundary => earlier < boundary <= later)
}

// The frames that have been added, and those that the scanner has still to pass on.
fn Logbook.settled_by(self, source: Scanner) -> Airtime {
  var sum = source.pending()
  if @undivided.last() is some(last) {
    sum.add(last.before)
    sum.add(last.airtime)
  }

  sum
}

// All of a stretch's frames begin on the same side of each boundary.
pub fn Logbook.into_stretches(take self) -> List<Stretch> {
  claim airtime_in(result) == (old self).airtime()

  var stretches = take @undivided
  for before in @before_boundaries { divide(edit stretches, before) }
  stretches
}

// Makes a stretch begin after these frames, unless one does already or none follow.
fn divide(edit stretches: List<Stretch>, before: Airtime) {
  claim airtime_in(stretches) == airtime_in(old stretches)

  at = stretches.find_where(
    stretch => 0 < before.frames - stretch.before.frames < stretch.airtime.frames
  ) else return

  whole = stretches[at]
  first = before.minus(whole.before)
  stretches[at].airtime = first
  stretches.insert(at + 1, Stretch { ..whole, before, airtime: whole.airtime.minus(first) })
}
