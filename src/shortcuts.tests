import random
import ./broadcasts
import ./station

// Cuts the input into runs of these sizes.
fn find(input: [u8], run_sizes: [Int]) -> List<Shortcut> {
  var finder = Finder.new(0), at = 0
  for size in run_sizes {
    finder.add_run(input, at, at + size)
    at += size
  }

  finder.hop(input)
  finder.shortcuts
}

fn ten_ms_frames(start: Int, frames: Int) -> Shortcut {
  Shortcut { start, chain: Chain { frames, ticks: frames * 141_120, size: frames * 100 } }
}

test "each long run gets the whole frames after its first marker" {
  // The last frame is left, since there's no room for a header after it.
  expect find(station.frames(60, 100), [1150, 1023, 2027, 1800])
    == [ten_ms_frames(0, 11), Shortcut {}, ten_ms_frames(27, 20), ten_ms_frames(0, 17)]
}

test "a marker is found anywhere in a block, or across two" {
  for at in 0..192 {
    var run = List.filled(193, u8(0xFF))
    expect find_marker(run) is none
    run[at + 1] = 0xA5
    expect find_marker(run) == at
  }
}

test "lanes find what plain hopping finds" (seed: Int) {
  var rng = random.new(seed)
  var audio = broadcasts.random_audio(edit rng, 400)
  for _ in 0..rng.below(4) { broadcasts.damage(edit audio, edit rng) }
  runs = audio.chunks(min_run_size + rng.below(500)).filter(run => run.size >= min_run_size)
  found = find(audio + station.header(6), runs.map(run => run.size))
  for k, run in runs {
    expect found[k].start == run.find_bytes(marker)
    expect found[k].chain == hopping.hop(run[found[k].start..])
  }
}
