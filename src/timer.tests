import random
import ./broadcasts {
  damage, extreme_broadcast, late_broadcast, ragged_broadcast, random_broadcast,
}
import ./model
import ./station { frame, stream }

// Passes the recording in chunks, as a reader would.
fn time(recording: [u8], chunk_size: Int) -> Findings {
  var timer = Timer.new()
  for chunk in recording.chunks(chunk_size) { timer.feed(chunk) }
  timer.finish().findings
}

fn Findings.damage_count(self) -> Int { @notices.count(notice => notice.is_damage()) }

// Shows each play as TITLE@OFFSET FRAMES, then the unattributed frames, and then each notice.
fn outcome(recording: [u8]) -> Text {
  found = time(recording, 7)
  var parts = found.ledger.plays.map(
    play => "{play.title.utf8_lossy()}@{play.label_offset} {play.airtime.frames}"
  )
  parts.push("nobody {found.ledger.unattributed.frames}")
  for notice in found.notices { parts.push("{notice.kind}@{notice.offset}") }
  parts.join(", ")
}

test "a label costs no audio, wherever in a frame it lands" {
  audio = concat([frame(6), frame(20), frame(7), frame(31), frame(13)])
  for interval in 1..=audio.size {
    expect outcome(stream(audio, interval, ["A"])) == "A@0 5, nobody 0"
  }
}

test "a frame belongs to the label that was on when it began" {
  audio = station.frames(4, 20)
  expect outcome(stream(audio, 39, ["A", "B"])) == "A@0 2, B@51 2, nobody 0"
  expect outcome(stream(audio, 40, ["A", "B"])) == "A@0 2, B@52 2, nobody 0"
  expect outcome(stream(audio, 41, ["A", "B"])) == "A@0 3, B@53 1, nobody 0"
}

test "a frame keeps its label while it waits for the next header" {
  expect outcome(stream(station.frames(2, 20), 5, ["A", "B", "C", "D", "E", "F"]))
    == "A@0 1, E@68 1, nobody 0"
}

test "ragged ends are reported, and the frames before the first label are nobody's" {
  whole = stream(station.frames(9, 20), 50, ["A"])
  expect outcome(whole[15..whole.size - 1])
    == "A@47 5, nobody 2, starts_mid_frame(17)@0, ends_mid_frame(19)@193"
  expect outcome(whole[..65]) == "A@0 2, nobody 0, ends_mid_frame(10)@52, ends_mid_label(3)@62"
}

test "more junk at the start than a cut could leave is damage" {
  audio = station.frames(2, 20)
  expect outcome(List.filled(8456, u8(0)) + audio) == "nobody 2, starts_mid_frame(8456)@0"
  expect outcome(List.filled(8457, u8(0)) + audio) == "nobody 2, no_valid_frame(8457)@0"
  expect outcome("just text") == "nobody 0, no_valid_frame(9)@0"
}

test "any valid block ends an unlabeled start, and labels that stop later don't make one" {
  audio = station.frames(10, 7000)
  expect outcome(audio + station.block("", 9)) == "nobody 10, starts_unlabeled(70000)@0"
  expect outcome(audio + station.block("", 9)[..10])
    == "nobody 10, ends_mid_label(10)@70000, starts_unlabeled(70010)@0"
  expect outcome(station.block("", 7000) + audio) == "nobody 10, label_missing@7011"
}

test "a damaged header costs its frame, and the play goes on" {
  var recording = stream(station.frames(9, 20), 50, ["A"])
  recording[52] = 0
  expect outcome(recording) == "A@0 8, nobody 0, no_valid_frame(20)@52"
}

test "a damaged label costs an interval of credit, and the play goes on" {
  var recording = stream(station.frames(9, 20), 50, ["A"])
  recording[62 + 7] = 'B'
  expect outcome(recording) == "A@0 7, nobody 2, label_missing@62, no_valid_frame(12)@72"
}

test "a track isn't credited with the frames that follow a dropout" {
  // It runs from inside A's seventh frame to inside B's second, and takes B's first label with it.
  var recording = stream(station.frames(25, 20), 100, ["A", "A", "B"])
  recording.remove_range(154, 271)
  expect outcome(recording)
    == "A@0 7, B@331 5, nobody 7, no_valid_frame(15)@164, label_missing@224, no_valid_frame(12)@219"
  expect outcome(recording[..219]) == "A@0 7, nobody 2, no_valid_frame(15)@164"
}

// Each track's frames have a duration of their own, so a play's time shows whose frames it holds.
table Track | title: Str | codes: u8 | ticks: Int {
  short     | "A"        | 0x80      | 120 * 294
  medium    | "B"        | 0x83      | 480 * 294
  long      | "C"        | 0x88      | 2048 * 294
}

// Every frame, block and interval has an even size. So an odd loss always shows, where another
// might leave a stream that a station could have sent.
fn even_broadcast(tracks: [Track]) -> List<u8> {
  interval = 60
  sizes = [10, 24, 6, 16, 14, 8]
  var audio = List<u8>(), frame_count = 0
  while tracks.get(audio.size / interval) is some(track) {
    audio.extend(frame(sizes[frame_count % sizes.size], track.codes))
    frame_count += 1
  }

  stream(audio, interval, tracks.map(track => track.title))
}

test "wherever a dropout begins and ends, no play holds another track's frames" {
  whole = even_broadcast([:short, :short, :medium, :long, :short, :medium])
  expect time(whole, 64).ledger.unattributed.frames == 0

  // A dropout before the second frame's sound looks like a recording that began mid-stream.
  for start in 28..whole.size {
    for end in start + 1..=whole.size by 2 {
      for play in time(concat([whole[..start], whole[end..]]), 64).ledger.plays {
        own = Track.all.first_where(track => track.title == play.title) else panic("no such track")
        expect play.airtime.ticks == play.airtime.frames * own.ticks
      }
    }
  }
}

test "whatever size a label claims for its title, every frame is counted" {
  whole = stream(station.frames(18, 10), 20, ["A"])
  for at in 0..whole.size by 32 {
    for size in 2..256 {
      var recording = copy whole
      recording[at + 6] = u8(size)
      found = time(recording, 64)
      expect found.ledger.total.frames == 18 and (found.damage_count() > 0) == (at > 0)
    }
  }
}

test "a stretch of a sound stream has just its whole frames, and no damage" {
  interval = each(7, 25, 40, 53)
  block_size = 15
  whole = stream(station.frames(12, 10), interval, ["Song"])
  offsets = List.filled_by(120, at => at + (at / interval + 1) * block_size)
  for start in 0..whole.size {
    for end in start..=whole.size {
      frames = offsets.chunks(10).list().count(frame => start <= frame[0] and frame[9] < end)

      // A lone frame has no header to confirm it, and a search needs the whole of a marker.
      if frames < 2 or 0 < end - start.round_up(block_size + interval) < 4 { continue }
      found = time(whole[start..end], 64)
      expect found.ledger.total.frames == frames and found.damage_count() == 0
    }
  }
}

test "a preview is adopted only if it began as the timer would have" {
  // Each frame's body ends with two frames, which a scanner that starts late takes for real ones.
  outer = concat([station.header(26), frame(10), frame(10)])
  recording = concat([outer, outer, outer])
  for (start, position) in [(0, 78), (27, 50)] {
    var timer = Timer.new(), ahead = Scanner.new(start)
    timer.feed(recording[..50])
    ahead.feed(recording[start..50])
    _ = ahead.take_events()
    var preview = Preview.new(ahead)
    preview.feed(recording[50..])
    timer.adopt(preview)
    expect timer.position() == position

    timer.feed(recording[position..])
    expect timer.findings.ledger.total.frames == 3
  }
}

fn as_model_outcome(found: Findings) -> model.Outcome {
  var result = model.Outcome {
    plays: found.ledger.plays.map(play => model.Play {
      title: play.title,
      label_offset: play.label_offset,
      start: Int(play.start),
      frames: play.airtime.frames,
      ticks: Int(play.airtime.ticks),
    }),
    unattributed_ticks: Int(found.ledger.unattributed.ticks),
    unattributed_frames: found.ledger.unattributed.frames,
    total_ticks: Int(found.ledger.total.ticks),
    damage_count: found.damage_count(),
  }

  for notice in found.notices {
    match notice.kind {
      :starts_mid_frame(size) | :ends_mid_frame(size) | :no_valid_frame(size) =>
        result.skipped.push((notice.offset, size))
      :label_missing => result.missing.push(notice.offset)
      :ends_mid_label(size) => result.cut_label = (notice.offset, size)
      :starts_unlabeled(size) => result.unlabeled_start = (notice.offset, size)
    }
  }

  result
}

test "damaged broadcasts are timed as the plain model times them, in chunks of any size" (
  seed: Int,
) {
  var rng = random.new(seed)
  for faults in 0..8 {
    var recording = random_broadcast(edit rng)
    for _ in 0..faults { damage(edit recording, edit rng) }
    expected = model.read_recording(recording)
    for chunk_size in [1, 2 + rng.below(100), 1 << 16] {
      expect as_model_outcome(time(recording, chunk_size)) == expected
    }
  }
}

test "so are broadcasts whose runs are long enough for shortcuts" (seed: Int) {
  var rng = random.new(seed)
  var recording = random_broadcast(edit rng, max_frames: 500, max_interval: 3000)
  for _ in 0..rng.below(4) { damage(edit recording, edit rng) }
  expected = model.read_recording(recording)
  for chunk_size in [1000 + rng.below(4000), 1 << 16] {
    expect as_model_outcome(time(recording, chunk_size)) == expected
  }
}

test "so are those with the largest frame, title and interval, and an interval that changes" (
  seed: Int,
) {
  var rng = random.new(seed)
  recording = extreme_broadcast(edit rng, faults: rng.below(8))
  expected = model.read_recording(recording)
  for chunk_size in [100 + rng.below(200), 8000 + rng.below(400), 128 << 10] {
    expect as_model_outcome(time(recording, chunk_size)) == expected
  }
}

test "so are those whose first label comes late, or never" (seed: Int) {
  var rng = random.new(seed)
  recording = late_broadcast(edit rng)
  expect as_model_outcome(time(recording, 100 + rng.below(128 << 10)))
    == model.read_recording(recording)
}

test "so are those that end in or soon after a block" (seed: Int) {
  var rng = random.new(seed)
  for _ in 0..20 {
    recording = ragged_broadcast(edit rng)
    expect as_model_outcome(time(recording, 1 + rng.below(300))) == model.read_recording(recording)
  }
}

test "a shortcut that begins in a frame's sound isn't taken" {
  // The second run begins inside this frame, with 100 false ones that end where it does.
  outer = concat([station.header(3000), List.filled(1994, u8(0)), station.frames(100, 10)])
  found = time(stream(concat([frame(10), outer, station.frames(200, 10)]), 2000, ["A"]), 1 << 16)
  expect found.ledger.total.frames == 202
}
