// The hot loop. A hop has to wait for the cache before it knows where the next header is. So this
// hops through several runs of audio in turn, each in a lane, and their waits overlap. It has to
// guess where each run's first frame begins, and the frame scanner checks the guess.

import masks
import ./frame_header { header_size, marker, parse }
import ./hopping { Chain, is_chain }
import ./sums

// A shorter run has too few frames to repay the search for its first.
const min_run_size = 1024

// The first of the frames that hopping from `start` in a run would find. It's only of use if the
// frame scanner gets to that very byte, since it may be a false start in a frame's sound.
pub data Shortcut { start: Size = 0, chain: Chain = Chain {} }

pub spec fn Shortcut.is_true_of(self, run: [u8]) -> Bool {
  @start <= run.size and @chain.begins(run[@start..])
}

// Its lists are used again for each batch of runs.
pub type Finder {
  pub readonly shortcuts: List<Shortcut> = [],  // One for each run.
  pub readonly runs: ProofOnly<List<List<u8>>> = proof_only([]),
  lanes: List<Lane> = [],
}
  // Each shortcut's frames, ticks and size are those of valid frames at that place in its run.
  claim @shortcuts.size == @runs.size
  claim every k in 0..@runs.size { @shortcuts[k].is_true_of(@runs[k]) }

// Each run that waits for `hop` is a part of this input.
pub spec fn Finder.is_ready_for(self, input: [u8]) -> Bool {
  every lane in @lanes {
    lane.is_within(input, @runs, @shortcuts) and lane.has_hopped(input, 0)
  }
}

// The offsets are in the input. No frame may end after `end`, which leaves room for a header.
type Lane { run: Size, start: Size, at: Size, end: Size, ticks: Int = 0 }

spec fn Lane.is_within(self, input: [u8], runs: [List<u8>], shortcuts: [Shortcut]) -> Bool {
  @run < runs.size
    and @run < shortcuts.size
    and @start <= @end <= input.size
    and appears_at(runs[@run], input[@start..@end], shortcuts[@run].start)
}

spec fn Lane.has_hopped(self, input: [u8], frames: Int) -> Bool {
  @start <= @at <= @end <= input.size - header_size and is_chain(input[@start..@at], frames, @ticks)
}

// The lanes before the turn are one frame ahead of the others.
spec fn have_hopped(input: [u8], lanes: [Lane], rounds: Int, turn: Int) -> Bool {
  every k in 0..lanes.size { lanes[k].has_hopped(input, rounds + Int(k < turn)) }
}

spec fn Lane.has_bounds_of(self, other: Lane) -> Bool {
  @run == other.run and @start == other.start and @end == other.end
}

pub fn Finder.new(run_count: Size) -> Finder {
  claim result.runs.size == 0 and result.lanes.size == 0

  var finder = Finder {}
  finder.shortcuts.reserve(run_count)
  finder.lanes.reserve(run_count)
  finder
}

// Guesses that the run's first marker begins a frame.
pub inline fn Finder.add_run(edit self, input: [u8], run_start: Size, run_end: Size) {
  proved require run_start <= run_end <= input.size and @is_ready_for(input)
  claim @is_ready_for(input) and @runs == old @runs + [input[run_start..run_end]]

  @runs = proof_only(@runs + [input[run_start..run_end]])
  end = min(run_end, input.size - header_size)
  if end - run_start >= min_run_size and find_marker(input[run_start..end]) is some(found) {
    start = run_start + found
    @lanes.push(Lane { run: @shortcuts.size, start, at: start, end })
    @shortcuts.push(Shortcut { start: found })
  } else {
    @shortcuts.push(Shortcut {})
  }
}

// Fills in the shortcuts of the runs that have been added.
pub fn Finder.hop(edit self, input: [u8]) {
  proved require @is_ready_for(input)
  claim @lanes.size == 0 and @runs == old @runs

  var rounds = 0, turn: Size = 0
  while not @lanes.is_empty() {
    // A lane keeps no count of its frames, since the rounds give it.
    invariant have_hopped(input, @lanes, rounds, turn)
    invariant every lane in @lanes { lane.is_within(input, @runs, @shortcuts) }

    (rounds, turn) = hop_in_turn(input, edit @lanes, rounds, turn)

    // The lane that takes its place hasn't had this round's turn either.
    Lane { run, start, at, ticks, .. } = @lanes.swap_remove(turn)
    @shortcuts[run].chain = Chain { frames: rounds, ticks, size: at - start }
  }
}

pub fn Finder.clear(edit self) {
  @shortcuts.clear()
  @runs = proof_only([])
}

// Goes on from the given turn until a lane can't hop, and returns the full rounds and that lane. It
// has no vectors, but `simd` keeps it from being inlined, where it would run short of registers.
simd fn hop_in_turn(input: [u8], edit lanes: [Lane], rounds: Int, turn: Size) -> (Int, Size) {
  require turn <= lanes.size
  proved require lanes.size > 0 and have_hopped(input, lanes, rounds, turn)
  claim have_hopped(input, lanes, result.0, result.1)
  claim every k in 0..lanes.size { lanes[k].has_bounds_of((old lanes)[k]) }

  var round = rounds, first = turn
  loop {
    invariant first <= lanes.size and have_hopped(input, lanes, round, first)
    decreases (first, lanes[0].end - lanes[0].at)

    spec earlier = lanes[0].at
    for k in first..lanes.size {
      invariant lanes[0].at >= earlier + Int(first == 0 and k > 0)

      proof hopping.chain_grows(input, lanes[k].start, lanes[k].at, round, lanes[k].ticks)
      if not lanes[k].hop(input) { return (round, k) }
    }

    round = sums.of_counts(round, 1)
    first = 0
  }
}

inline fn Lane.hop(edit self, input: [u8]) -> Bool {
  header = parse(input[@at..@at + header_size]) else return false
  if @at + header.size > @end { return false }
  @at += header.size
  @ticks = sums.of_counts(@ticks, header.ticks)
  true
}

// Looks only in whole blocks of 64 bytes. For a marker this near, find_bytes takes twice as long.
simd fn find_marker(run: [u8]) -> Size? {
  var at: Size = 0
  while at + 65 <= run.size {
    found = masks.bitmask_x64(k => (run[at + k] == marker[0]) & (run[at + k + 1] == marker[1]))
    if found != 0 { return at + masks.first_set_bit(found) }
    at += 64
  }

  none
}
