// Makes random recordings for the tests.

import random
import ./station { block, frame, stream }

// It has few titles, so that they repeat.
pub fn random_broadcast(
  edit rng: random.Rng,
  max_frames: Int = 39,
  max_interval: Int = 120,
) -> List<u8> {
  audio = random_audio(edit rng, rng.below(max_frames + 1))
  names = ["", "A", "A", "A", "B", "a longer title"]
  titles = List.filled_by(40, _ => names[rng.below(names.size)])
  stream(audio, 1 + rng.below(max_interval), titles)
}

// Its first label, if it has one, comes at about the latest byte that's allowed, or well after it.
pub fn late_broadcast(edit rng: random.Rng) -> List<u8> {
  size = if rng.below(2) == 0 { 66_064 + rng.below(4) } else { 60_000 + rng.below(40_000) }
  frame_size = 6 + rng.below(8187)
  var recording = station.frames(size / frame_size + 1, frame_size)
  recording.remove_range(0, recording.size - size)
  if rng.below(3) > 0 { recording.extend(random_broadcast(edit rng)) }
  for _ in 0..rng.below(3) { damage_near_marker(edit recording, edit rng) }
  recording
}

// It ends soon after a block begins, which may be its first, and may claim too long a title.
pub fn ragged_broadcast(edit rng: random.Rng) -> List<u8> {
  var recording = random_broadcast(edit rng)
  from = rng.below(recording.size + 1)
  at = from + (recording[from..].find_bytes("LABL") else 0)
  if rng.below(2) == 0 and at + 6 < recording.size { recording[at + 6] = u8(rng.below(256)) }
  recording.truncate(at + rng.below([8, 30, 280][rng.below(3)]))
  if rng.below(2) == 0 { recording.remove_range(0, max(at - rng.below(40), 0)) }
  recording
}

// Some bodies have headers and blocks inside them.
pub fn random_audio(edit rng: random.Rng, frame_count: Int) -> List<u8> {
  var audio = List<u8>()
  for _ in 0..frame_count {
    body = random_bytes(edit rng)
    audio.extend(station.header(6 + body.size, u8(16 * rng.below(11) + rng.below(9))))
    audio.extend(body)
  }

  audio
}

fn random_bytes(edit rng: random.Rng) -> List<u8> {
  match rng.below(8) {
    0 => station.header(6 + rng.below(60))
    1 => frame(6 + rng.below(10))
    2 => block("Fake", 1 + rng.below(30))
    3 => List.filled(rng.below(9), u8(0xFF))
    else => List.filled_by(rng.below(40), _ => u8(rng.below(256)))
  }
}

pub fn damage(edit recording: List<u8>, edit rng: random.Rng) {
  if recording.is_empty() { return }
  at = rng.below(recording.size)
  damage_at(edit recording, at, edit rng)
}

fn damage_at(edit recording: List<u8>, at: Int, edit rng: random.Rng) {
  match rng.below(8) {
    0 => recording.truncate(at)
    1 => recording.remove_range(0, at)
    2 | 3 => recording.remove_range(at, min(at + 1 + rng.below(50), recording.size))
    4 | 5 => recording = concat([recording[..at], random_bytes(edit rng), recording[at..]])
    else => recording[at] ^= u8(1 + rng.below(255))
  }
}

// Before it's damaged, it has the largest frame, title and interval, and the interval changes.
pub fn extreme_broadcast(edit rng: random.Rng, faults: Int) -> List<u8> {
  labels = extreme_labels(edit rng)
  audio = extreme_audio(edit rng, labels.sum(((_, interval)) => interval))
  var recording = List<u8>(), at = 0
  for (title, interval) in labels {
    recording.extend(block(title, interval))
    recording.extend(audio[at..at + interval])
    at += interval
  }

  for _ in 0..faults { damage_near_marker(edit recording, edit rng) }
  recording
}

// Returns each block's title and interval. The title and the interval change independently.
fn extreme_labels(edit rng: random.Rng) -> List<(List<u8>, Int)> {
  longest = List.filled(255, u8('t'))
  titles: List<List<u8>> = [
    [],
    ['A'],
    longest,
    concat([longest[1..], "u"]),
    block("Fake", 9),
    station.frames(5, 51),
  ]
  intervals = [1, 5, 6, 255, 256, 1023, 1024, 8191, 8192, 8198, 1 + rng.below(40_000)]

  var labels = List<(List<u8>, Int)>(), title = 0, interval = 0
  for _ in 0..12 {
    if rng.below(2) == 0 { title = rng.below(titles.size) }
    if rng.below(2) == 0 { interval = rng.below(intervals.size) }
    labels.push((titles[title], intervals[interval]))
  }

  at = rng.below(labels.size)
  for _ in 0..=rng.below(2) { labels.insert(at, (longest, 65535)) }
  labels
}

// Returns at least that many bytes.
fn extreme_audio(edit rng: random.Rng, size: Int) -> List<u8> {
  var audio = random_audio(edit rng, rng.below(3)) + frame(8192)
  while audio.size < size {
    sizes = [6, 255, 256, 8191, 8192, 8192, 6 + rng.below(8187)]
    var next = frame(sizes[rng.below(sizes.size)], u8(16 * rng.below(11) + rng.below(9)))

    // A scanner that has lost its place may take these for the frames before the next.
    decoys = random_audio(edit rng, rng.below(3))
    if decoys.size <= next.size - 6 { next = concat([next[..next.size - decoys.size], decoys]) }
    audio.extend(next)
  }

  audio
}

// Among large frames, damage at a random byte would nearly always fall in the sound.
fn damage_near_marker(edit recording: List<u8>, edit rng: random.Rng) {
  if recording.is_empty() { return }
  from = rng.below(recording.size)
  (marker, reach) = match rng.below(4) {
    0 => (concat(["LABL"]), 7)
    1 => (concat(["LABL"]), 267)
    else => (concat([[0xFF, 0xA5]]), 7)
  }

  at = from + (recording[from..].find_bytes(marker) else 0) + rng.below(reach)
  damage_at(edit recording, min(at, recording.size - 1), edit rng)
}
