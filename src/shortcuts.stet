// The hot loop. A hop has to wait for the cache before it knows where the next header is. So this
// hops through several runs of audio in turn, each in a lane, and their waits overlap. It has to
// guess where each run's first frame begins, and the frame scanner checks the guess.

import masks
import ./frame_header { header_size, marker, parse }
import ./hopping { Chain }

// A shorter run has too few frames to repay the search for its first.
const min_run_size = 1024

// The first of the frames that hopping from `start` in a run would find. It's only of use if the
// frame scanner gets to that very byte, since it may be a false start in a frame's sound.
pub data Shortcut { start: Size = 0, chain: Chain = Chain {} }

// Its lists are used again for each batch of runs.
pub type Finder {
  pub readonly shortcuts: List<Shortcut> = [],  // One for each run.
  lanes: List<Lane> = [],
}

// The offsets are in the input. No frame may end after `end`, which leaves room for a header.
type Lane { run: Size, start: Size, at: Size, end: Size, ticks: Int = 0 }

pub fn Finder.new(run_count: Size) -> Finder {
  var finder = Finder {}
  finder.shortcuts.reserve(run_count)
  finder.lanes.reserve(run_count)
  finder
}

// Guesses that the run's first marker begins a frame.
pub inline fn Finder.add_run(edit self, input: [u8], run_start: Size, run_end: Size) {
  end = min(run_end, input.size - header_size)
  if end - run_start >= min_run_size and find_marker(input[run_start..end]) is some(found) {
    start = run_start + found
    @lanes.push(Lane { run: @shortcuts.size, start, at: start, end })
    @shortcuts.push(Shortcut { start: found })
  } else {
    @shortcuts.push(Shortcut {})
  }
}

// Fills in the shortcuts of the runs that have been added.
pub fn Finder.hop(edit self, input: [u8]) {
  var rounds = 0, turn: Size = 0
  while not @lanes.is_empty() {
    (rounds, turn) = hop_in_turn(input, edit @lanes, rounds, turn)

    // The lane that takes its place hasn't had this round's turn either.
    Lane { run, start, at, ticks, .. } = @lanes.swap_remove(turn)
    @shortcuts[run].chain = Chain { frames: rounds, ticks, size: at - start }
  }
}

pub fn Finder.clear(edit self) { @shortcuts.clear() }

// Goes on from the given turn until a lane can't hop, and returns the full rounds and that lane. It
// has no vectors, but `simd` keeps it from being inlined, where it would run short of registers.
simd fn hop_in_turn(input: [u8], edit lanes: [Lane], rounds: Int, turn: Size) -> (Int, Size) {
  require turn <= lanes.size

  var round = rounds, first = turn
  loop {
    for k in first..lanes.size {
      if not lanes[k].hop(input) { return (round, k) }
    }

    round += 1
    first = 0
  }
}

inline fn Lane.hop(edit self, input: [u8]) -> Bool {
  header = parse(input[@at..@at + header_size]) else return false
  if @at + header.size > @end { return false }
  @at += header.size
  @ticks += header.ticks
  true
}

// Looks only in whole blocks of 64 bytes. For a marker this near, find_bytes takes twice as long.
simd fn find_marker(run: [u8]) -> Size? {
  var at: Size = 0
  while at + 65 <= run.size {
    found = masks.bitmask_x64(k => (run[at + k] == marker[0]) & (run[at + k + 1] == marker[1]))
    if found != 0 { return at + masks.first_set_bit(found) }
    at += 64
  }

  none
}
