// Makes random recordings for the tests.

import random
import ./station { block, frame, stream }

// It has few titles, so that they repeat.
pub fn random_broadcast(
  edit rng: random.Rng,
  max_frames: Int = 39,
  max_interval: Int = 120,
) -> List<u8> {
  audio = random_audio(edit rng, rng.below(max_frames + 1))
  names = ["", "A", "A", "A", "B", "a longer title"]
  titles = List.filled_by(40, _ => names[rng.below(names.size)])
  stream(audio, 1 + rng.below(max_interval), titles)
}

// Some bodies have headers and blocks inside them.
pub fn random_audio(edit rng: random.Rng, frame_count: Int) -> List<u8> {
  var audio = List<u8>()
  for _ in 0..frame_count {
    body = random_bytes(edit rng)
    audio.extend(station.header(6 + body.size, u8(16 * rng.below(11) + rng.below(9))))
    audio.extend(body)
  }

  audio
}

fn random_bytes(edit rng: random.Rng) -> List<u8> {
  match rng.below(8) {
    0 => station.header(6 + rng.below(60))
    1 => frame(6 + rng.below(10))
    2 => block("Fake", 1 + rng.below(30))
    3 => List.filled(rng.below(9), u8(0xFF))
    else => List.filled_by(rng.below(40), _ => u8(rng.below(256)))
  }
}

pub fn damage(edit recording: List<u8>, edit rng: random.Rng) {
  if recording.is_empty() { return }
  at = rng.below(recording.size)
  match rng.below(8) {
    0 => recording.truncate(at)
    1 => recording.remove_range(0, at)
    2 | 3 => recording.remove_range(at, min(at + 1 + rng.below(50), recording.size))
    4 | 5 => recording = concat([recording[..at], random_bytes(edit rng), recording[at..]])
    else => recording[at] ^= u8(1 + rng.below(255))
  }
}
