// A slow and plain reading of FORMAT.md and NOTES.md, to compare the program with. It holds the
// whole recording, looks at one byte at a time, and calls none of the program's code.

import crc
import ./station

// `label` is the offset of the latest valid block before this byte. It's none if there's been no
// such block, or one has gone missing since. `last_readable` outlasts a missing one.
data AudioByte { value: u8, offset: Int, label: Int?, last_readable: Int? }

// The title of each valid block, by its offset, and the offsets where one was missing.
data Layers {
  audio: List<AudioByte> = [],
  titles: Map<Int, List<u8>> = Map(),
  missing: List<Int> = [],
  cut_label: (Int, Int)? = none,
}

pub data Play { title: List<u8>, label_offset: Int, start: Int, frames: Int = 0, ticks: Int = 0 }

pub data Outcome {
  plays: List<Play> = [],
  unattributed_ticks: Int = 0,
  unattributed_frames: Int = 0,
  total_ticks: Int = 0,
  // The offset and size of each stretch of audio that's in no frame.
  skipped: List<(Int, Int)> = [],
  missing: List<Int> = [],
  // The offset and size of a last block that's cut short.
  cut_label: (Int, Int)? = none,
  // The offset and size of the stretch before the first label, if it's too long.
  unlabeled_start: (Int, Int)? = none,
  damage_count: Int = 0,
}

// `last_title` is the last readable label's, and `play` is the label offset of the frame's play.
pub data Frame { ticks: Int, last_title: List<u8>?, play: Int? }

pub fn read_recording(recording: [u8]) -> Outcome { read_in_full(recording).0 }

pub fn frames_of(recording: [u8]) -> List<Frame> { read_in_full(recording).1 }

fn read_in_full(recording: [u8]) -> (Outcome, List<Frame>) {
  layers = separate(recording)
  audio = layers.audio.map(byte => byte.value)
  var outcome = Outcome { missing: layers.missing, cut_label: layers.cut_label }
  var has_ragged_end = false, at = 0, is_in_sync = false, frames = List<Frame>()
  var unconfirmed: Int? = none  // A label with a gap in its frames, and no next one in place.
  while at < audio.size {
    if header_at(audio, at) is some((size, ticks))
        and (if is_in_sync {
          at + size <= audio.size
        } else {
          header_at(audio, at + size) is not none
        }) {
      label = layers.audio[at].label
      is_after_gap = not is_in_sync and outcome.total_ticks > 0
      if is_after_gap and label is some(offset) and not is_followed(recording, offset) {
        unconfirmed = label
      }

      play =
        credit(edit outcome, layers.titles, if label == unconfirmed { none } else { label }, ticks)
      last_title = layers.audio[at].last_readable.map(offset => layers.titles[offset])
      frames.push(Frame { ticks, last_title, play })
      at += size
      is_in_sync = true
      continue
    }

    is_cut_off = is_in_sync and (audio.size - at < 6 or header_at(audio, at) is not none)
    if is_cut_off { has_ragged_end = true }
    size = if is_cut_off { audio.size - at } else { 1 }
    if at == 0 or is_in_sync { outcome.skipped.push((layers.audio[at].offset, 0)) }
    outcome.skipped[outcome.skipped.size - 1].1 += size
    at += size
    is_in_sync = false
  }

  has_ragged_start = outcome.total_ticks > 0
    and outcome.skipped.first() is some((offset, size))
    and offset == layers.audio[0].offset
    and size <= 8456
  outcome.damage_count =
    outcome.missing.size + outcome.skipped.size - Int(has_ragged_start) - Int(has_ragged_end)

  unlabeled_size = layers.titles.keys().min() else recording.size
  if unlabeled_size > 66_065 {
    outcome.unlabeled_start = (0, unlabeled_size)
    outcome.damage_count += 1
  }

  (outcome, frames)
}

// Whether the block at that offset has a valid one where it says that the next will be.
fn is_followed(recording: [u8], offset: Int) -> Bool {
  (title, interval) = block_at(recording[offset..]) else panic("not a block")
  due = offset + 11 + title.size + interval
  due < recording.size and block_at(recording[due..]) is not none
}

// Returns the label offset of the play that gets the frame.
fn credit(edit outcome: Outcome, titles: Map<Int, List<u8>>, label: Int?, ticks: Int) -> Int? {
  start = outcome.total_ticks
  outcome.total_ticks += ticks
  if label is some(offset) and not titles[offset].is_empty() {
    credit_play(edit outcome, titles, offset, start, ticks)
  } else {
    outcome.unattributed_ticks += ticks
    outcome.unattributed_frames += 1
    none
  }
}

fn credit_play(
  edit outcome: Outcome,
  titles: Map<Int, List<u8>>,
  label: Int,
  start: Int,
  ticks: Int,
) -> Int {
  // A play is known by the first of an unbroken series of equal labels.
  var first = label
  for offset in reverse titles.keys().filter(each_offset => each_offset < first) {
    if titles[offset] != titles[first] { break }
    first = offset
  }

  if not outcome.plays.any(play => play.label_offset == first) {
    outcome.plays.push(Play { title: titles[first], label_offset: first, start })
  }

  for edit play in outcome.plays {
    if play.label_offset == first {
      play.frames += 1
      play.ticks += ticks
    }
  }

  first
}

fn separate(recording: [u8]) -> Layers {
  var layers = Layers {}, at = 0
  var due: Int? = none, label: Int? = none, last_readable: Int? = none
  while at < recording.size {
    rest = recording[at..]
    if (due is none or due == at) and block_at(rest) is some((title, interval)) {
      layers.titles[at] = title
      label = at
      last_readable = at
      at += 11 + title.size
      due = at + interval
      continue
    }

    if (due == at or (due is none and rest.starts_with("LABL"))) and is_cut_short(rest) {
      layers.cut_label = (at, rest.size)
      break
    }

    if due == at {
      layers.missing.push(at)
      due = none
      label = none
    }

    layers.audio.push(AudioByte { value: rest[0], offset: at, label, last_readable })
    at += 1
  }

  layers
}

// Whether these last bytes begin a block that would run past the end, and hold nothing valid.
fn is_cut_short(rest: [u8]) -> Bool {
  if not "LABL".bytes.starts_with(rest.first_items(4)) { return false }
  if rest.size >= 7 and rest.size >= 11 + Int(rest[6]) { return false }
  for at in 1..rest.size {
    if block_at(rest[at..]) is not none or header_at(rest, at) is not none { return false }
  }

  true
}

// Returns the title and the interval.
fn block_at(bytes: [u8]) -> (List<u8>, Int)? {
  if not bytes.starts_with("LABL") { return none }
  interval = Int(try bytes.be16(4))
  end = 7 + Int(try bytes.get(6))
  if (try bytes.be32(end)) != crc.crc32(0, bytes[..end]) or interval == 0 { return none }
  (copy bytes[7..end], interval)
}

// Returns the frame's size and its duration in ticks.
fn header_at(audio: [u8], at: Int) -> (Int, Int)? {
  [0xFF, 0xA5, codes, high, low, check] = audio.slice(at, at + 6) else return none
  size = Int(high) * 256 + low
  if check != station.crc8([codes, high, low]) or not 6 <= size <= 8192 { return none }
  (
    size,
    (try station.sample_counts.get(codes % 16)) * 14_112_000 / (try station.rates.get(codes / 16)),
  )
}
