// A slow and plain reading of the rules for a period, to compare the program with. It holds every
// frame of every recording, and calls none of the program's code.

import ./model

const second = 14_112_000
const minute = 60 * second

// Times are in ticks since 1970.
pub data Listed { line: Int, start: Int, frames: List<model.Frame> }

pub fn Listed.end(self) -> Int { @start + @frames.sum(frame => frame.ticks) }

pub data Sum { frames: Int = 0, ticks: Int = 0 }

pub data Play { title: List<u8>, start: Int, line: Int, label_offset: Int, sum: Sum }

pub data Outcome {
  plays: List<Play>,
  credited: Sum,
  short: Sum,
  unattributed: Sum,
  outside: Sum,
  overlap: Sum,
  all: Sum,
  holes: List<(Int, Int)>,
  pauses: Int?,
}

data Placed { frame: model.Frame, line: Int, began: Int, is_overlap: Bool }

pub fn state(list: [Listed], from: Int, to: Int, min_seconds: Int = 0) -> Outcome {
  all = place(list)
  kept = all.filter(placed => not placed.is_overlap)
  held = kept.filter(placed => from <= placed.began < to)
  holes = holes_in(list)
  plays = plays_in(kept, holes)
  long_plays = plays.filter(frames => sum_of(frames).ticks >= min_seconds * second)
  short = plays.filter(frames => sum_of(frames).ticks < min_seconds * second).join([])
  told_holes = holes
    .map(((start, end)) => (max(start, from), min(end, to)))
    .filter(((start, end)) => end - start > minute)
  pauses = uncovered_time(list, from, to) - told_holes.sum(((start, end)) => end - start)
  Outcome {
    plays: long_plays.filter_map(frames => listed_play(frames, from, to)),
    credited: sum_of(
      held.filter(placed => placed.frame.play is not none and not short.has(placed))
    ),
    short: sum_of(held.filter(placed => short.has(placed))),
    unattributed: sum_of(held.filter(placed => placed.frame.play is none)),
    outside: sum_of(kept.filter(placed => placed.began < from or placed.began >= to)),
    overlap: sum_of(all.filter(placed => placed.is_overlap)),
    all: sum_of(all),
    holes: told_holes,
    pauses: if pauses > minute { pauses } else { none },
  }
}

fn sum_of(frames: [Placed]) -> Sum {
  Sum { frames: frames.size, ticks: frames.sum(placed => placed.frame.ticks) }
}

fn place(list: [Listed]) -> List<Placed> {
  ordered = list.sorted_by(listed => (listed.start, listed.line))
  var all = List<Placed>()
  for at, listed in ordered {
    ends = ordered[..at].map(earlier => earlier.end())
    var began = listed.start
    for frame in listed.frames {
      all.push(Placed { frame, line: listed.line, began, is_overlap: ends.any(end => began < end) })
      began += frame.ticks
    }
  }

  all
}

// The first and the last reach far beyond any TIME.
fn holes_in(list: [Listed]) -> List<(Int, Int)> {
  covers = list.filter(listed => not listed.frames.is_empty())
  var holes = List<(Int, Int)>()
  for start in ([-(1 << 60)] + covers.map(listed => listed.end())).sorted() {
    if covers.any(listed => listed.start <= start < listed.end()) { continue }
    end = covers.map(listed => listed.start).filter(later => later > start).min() else (1 << 60)
    if end - start > minute { _ = holes.push_unique((start, end)) }
  }

  holes
}

fn uncovered_time(list: [Listed], from: Int, to: Int) -> Int {
  ends = list.flat_map(listed => [listed.start, listed.end()])
  edges = ([from, to] + ends.filter(end => from < end < to)).sorted()
  var sum = 0
  for at in 1..edges.size {
    if not list.any(listed => listed.start <= edges[at - 1] < listed.end()) {
      sum += edges[at] - edges[at - 1]
    }
  }

  sum
}

// Each play's frames, whatever the period.
fn plays_in(kept: [Placed], holes: [(Int, Int)]) -> List<List<Placed>> {
  var plays = List<List<Placed>>()
  for at, placed in kept {
    if placed.frame.play is none { continue }
    if not continues(kept[..at], placed, holes) { plays.push([]) }
    plays[plays.size - 1].push(placed)
  }

  plays
}

fn continues(earlier: [Placed], next: Placed, holes: [(Int, Int)]) -> Bool {
  at = earlier.find_last_where(placed => placed.frame.play is not none) else return false
  last = earlier[at]
  if last.line == next.line { return last.frame.play == next.frame.play }
  title = next.frame.last_title
  last.frame.last_title == title
    and not holes.any(((start, end)) => last.began < start and end <= next.began)
    and earlier[at + 1..].all(
      placed => placed.frame.last_title is none or placed.frame.last_title == title
    )
}

fn listed_play(frames: [Placed], from: Int, to: Int) -> Play? {
  sum = sum_of(frames.filter(placed => from <= placed.began < to))
  if sum.frames == 0 { return none }
  Placed { frame, line, began, .. } = frames[0]
  (some(title), some(label_offset)) = (frame.last_title, frame.play) else panic("not a play")
  Play { title, start: began, line, label_offset, sum }
}
