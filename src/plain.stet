// FORMAT.md and NOTES.md, written for the prover. It reads a whole recording in the plainest way,
// and the program's claims say that it gets the same answer. None of this is in the built program.
//
// It shares no code and no constant with the program, so that one slip can't change both.

// The bytes that are still to come. Unlike a List, `every later: Later` has no limit on their size.
pub spec data Later { bytes: List<u8> }

pub spec data Frame { size: Int, ticks: Int }

pub spec type Part = frame(Frame) | skipped_byte | cut_off(Int)

// Divides the audio into valid frames, the bytes between them, and a last frame that's cut short.
pub spec fn divide(audio: [u8], is_in_sync: Bool) -> [Part] {
  decreases audio.size

  if audio.size == 0 { return [] }
  if frame(audio, is_in_sync) is some(first) {
    return [Part.frame(first)] + divide(audio[first.size..], true)
  }

  if is_in_sync and (audio.size < 6 or header(audio) is not none) { return [:cut_off(audio.size)] }
  [Part.skipped_byte] + divide(audio[1..], false)
}

// The valid frame that the audio begins with. Out of sync, it needs the next header too.
pub spec fn frame(audio: [u8], is_in_sync: Bool) -> Frame? {
  claim if result is some(found) { 6 <= found.size <= audio.size }

  announced = try header(audio)
  if announced.size > audio.size { return none }
  if is_in_sync or header(audio[announced.size..]) is not none { announced } else { none }
}

// The frame that's announced, if the audio begins with a valid header.
pub spec fn header(audio: [u8]) -> Frame? {
  claim if result is some(found) { 6 <= found.size <= 8192 }

  if audio.size < 6 or audio[0] != 0xFF or audio[1] != 0xA5 { return none }
  size = Int(audio[3]) * 256 + audio[4]
  if size < 6 or size > 8192 or audio[5] != crc8(audio[2], audio[3], audio[4]) { return none }
  Frame { size, ticks: try duration(audio[2]) }
}

const rates = [8000, 11025, 12000, 16000, 22050, 24000, 32000, 44100, 48000, 88200, 96000]
const sample_counts = [120, 240, 384, 480, 576, 960, 1024, 1152, 2048]

pub fn duration(codes: u8) -> Int? {
  (try sample_counts.get(codes % 16)) * 14_112_000 / (try rates.get(codes / 16))
}

pub fn crc8(first: u8, second: u8, third: u8) -> u8 {
  remainder(remainder(remainder(first) ^ second) ^ third)
}

fn remainder(byte: u8) -> u8 {
  var rest = byte
  for _ in 0..8 {
    rest = if rest < 0x80 { rest <<% 1 } else { (rest <<% 1) ^ 0x07 }
  }

  rest
}
