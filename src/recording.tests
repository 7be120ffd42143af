import random
import system { FakeDisk, FakeStdin }
import unix { FakeStderr }
import ./broadcasts { damage, extreme_broadcast, late_broadcast, random_broadcast }
import ./ledger { Airtime, Credit, Play }
import ./logbook { Stretch }
import ./model
import ./station

with Fs, Disk, FileInfo, FileControl = FakeDisk.new()
with Stdin = FakeStdin.new([])
with Stderr = FakeStderr.new()

const small = Tuning { chunk_size: 100, min_segment_chunks: 2, max_segment_chunks: 2 }

fn file_of(recording: [u8]) -> io.File {
  Fs.write_file("in", recording)
  io.open("in")
}

fn sound_broadcast() -> List<u8> { station.stream(station.frames(80, 20), 50, ["A", "A", "B"]) }

// All that a user is told: the plays, the other two sums, the signs of damage and the notices.
fn outcome(
  scan: fn(edit Teller) -> Timer fails io.Error,
) -> (List<Play>, Airtime, Airtime, Int, Text) {
  earlier_writes = Stderr.write.calls.size
  var teller = Teller.new()
  var found = scan(edit teller).finish().findings
  teller.tell(found.take_notices())

  // These include any writes that a simulation made to fail.
  printed = Stderr.write.calls[earlier_writes..].map(call => call.args.bytes).join([]).utf8_lossy()
  (found.ledger.plays, found.ledger.unattributed, found.ledger.total, teller.damage_count, printed)
}

test "several cores find what one pass finds, however the file is divided" (seed: Int) {
  var rng = random.new(seed)
  var recording = random_broadcast(edit rng)
  for _ in 0..rng.below(8) { damage(edit recording, edit rng) }
  tuning = Tuning {
    chunk_size: 10 + rng.below(200),
    min_segment_chunks: 1,
    max_segment_chunks: 1 + rng.below(4),
    max_events: rng.below(12),
  }

  file = file_of(recording)
  found = outcome((edit teller) => read_on_all_cores(file, recording.size, tuning, edit teller))
  expect found == outcome((edit teller) => read_in_order(file.reader(), edit teller))
}

test "so they do with the largest frame, title and interval" (seed: Int) {
  var rng = random.new(seed)
  recording = extreme_broadcast(edit rng, faults: rng.below(8))
  tuning = Tuning {
    chunk_size: 8000 + rng.below(80_000),
    min_segment_chunks: 1,
    max_segment_chunks: 2,
  }

  file = file_of(recording)
  found = outcome((edit teller) => read_on_all_cores(file, recording.size, tuning, edit teller))
  expect found == outcome((edit teller) => read_in_order(file.reader(), edit teller))
}

test "so they do when the first label comes late, or never" (seed: Int) {
  var rng = random.new(seed)
  file = file_of(late_broadcast(edit rng))
  tuning = Tuning { ..small, chunk_size: 8000 + rng.below(20_000) }
  found = outcome((edit teller) => read_on_all_cores(file, file.size(), tuning, edit teller))
  expect found == outcome((edit teller) => read_in_order(file.reader(), edit teller))
}

test "the cores may finish in any order, and a fault never gives a wrong report" {
  var recording = sound_broadcast()
  recording.remove_range(700, 730)
  file = file_of(recording)
  expected = outcome((edit teller) => read_in_order(file.reader(), edit teller))
  simulate(() => {
    found = outcome(
      (edit teller) => read_on_all_cores(file, recording.size, small, edit teller)
    ) catch _ {
      return
    }

    expect found == expected
  })
}

test "a segment whose preview can't be read is read again" {
  file = file_of(sound_broadcast())
  expected = outcome((edit teller) => read_in_order(file.reader(), edit teller))
  Disk.read_at_yielding.answer_next(:failed(:other))
  expect outcome((edit teller) => read_on_all_cores(file, file.size(), small, edit teller))
    == expected
}

test "each preview of a sound recording is adopted" {
  file = file_of(sound_broadcast())
  var timer = Timer.new(), rest = Segment { start: 0, end: file.size() }
  while rest.split_off_first(4, small) is some(segment) {
    timer.adopt(preview(file, segment, small) else panic("no frame was found"))
    expect timer.position() == segment.end
  }

  expect timer.findings.ledger.total.frames == 80
}

test "a preview stops once it has too many events" {
  file = file_of(sound_broadcast())
  found = preview(file, Segment { start: 0, end: 1000 }, Tuning { ..small, max_events: 1 })
  expect found?.after.position() == 100
}

test "a file that grows is read to its first size, and one that shrinks is refused" {
  file = file_of(station.frames(80, 20))
  var teller = Teller.new()
  expect read_on_all_cores(file, 1000, small, edit teller).findings.ledger.total.frames == 50
  expect read_on_all_cores(file, 1601, small, edit teller) fails io.Error { reason: :busy, .. }
}

test "a notice that can't be written is remembered, and the count goes on" {
  var recording = station.frames(80, 20)
  recording[100] = 0
  recording[1000] = 0
  (reason, is_lost) = each((system.FsError.full, true), (system.FsError.closed, false))
  Stderr.write.answer_next(:failed(reason))
  var teller = Teller.new()
  found =
    read_on_all_cores(file_of(recording), recording.size, small, edit teller).finish().findings
  expect teller.has_lost_notices == is_lost and found.ledger.total.frames == 78
  expect Stderr.bytes == "playtime: damage at byte 1000: skipped 20 bytes with no valid frame\n"
}

test "standard input that can't be read isn't taken to have ended" {
  Stdin.read_into.answer_next(:failed(:denied))
  var teller = Teller.new()
  expect read_stdin(edit teller) fails io.Error { path: "standard input", reason: :denied, .. }
}

// A stretch ends only where the credit changes or a boundary is passed.
fn plain_stretches(frames: [model.Frame], boundaries: [Ticks]) -> List<Stretch> {
  var stretches = List<Stretch>(), before = Airtime {}
  for frame in frames {
    airtime = Airtime { frames: 1, ticks: frame.ticks }
    credit: Credit = match (frame.play, frame.last_title) {
      (some(offset), some(title)) => :play(title, offset)
      else => :nobody(frame.last_title)
    }

    if edit stretches.last() is some(last)
        and last.credit == credit
        and boundaries.all(
          boundary => (last.before.ticks < boundary) == (before.ticks < boundary)
        ) {
      last.airtime.add(airtime)
    } else {
      stretches.push(Stretch { before, airtime, credit })
    }

    before.add(airtime)
  }

  stretches
}

// Each boundary is within a tick of where a frame begins or ends.
fn check_boundaries(recording: [u8], chunk_size: Size, edit rng: random.Rng) {
  frames = model.frames_of(recording)
  boundaries = List.filled_by(3, _ => {
    i128(frames[..rng.below(frames.size + 1)].sum(frame => frame.ticks) + rng.below(3) - 1)
  })

  file = file_of(recording)
  expected = plain_stretches(frames, boundaries)
  tuning = Tuning { ..small, chunk_size }
  var teller = Teller.new()
  expect read_in_order(file.reader(), edit teller, boundaries).finish().into_stretches() == expected
  expect read_on_all_cores(file, recording.size, tuning, edit teller, boundaries)
      .finish()
      .into_stretches()
    == expected
}

test "a logbook has the model's frames, divided at the boundaries, on one core or several" (
  seed: Int,
) {
  var rng = random.new(seed)
  for faults in 0..6 {
    var recording = random_broadcast(edit rng)
    for _ in 0..faults { damage(edit recording, edit rng) }
    check_boundaries(recording, 10 + rng.below(200), edit rng)
  }
}

test "so it does with the largest frame, title and interval" (seed: Int) {
  var rng = random.new(seed)
  recording = extreme_broadcast(edit rng, faults: rng.below(8))
  check_boundaries(recording, 8000 + rng.below(80_000), edit rng)
}

test "a boundary is found among frames that only the end of the recording settles" {
  file = file_of(station.header(8000) + station.frames(5, 20))
  var teller = Teller.new()
  stretches = read_in_order(file.reader(), edit teller, [141_121]).finish().into_stretches()
  expect stretches.map(stretch => stretch.airtime.frames) == [2, 3]
}
