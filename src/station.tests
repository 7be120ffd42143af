// Writes streams for the tests. It follows FORMAT.md, and calls none of the program's code.

import crc

pub const rates = [8000, 11025, 12000, 16000, 22050, 24000, 32000, 44100, 48000, 88200, 96000]
pub const sample_counts = [120, 240, 384, 480, 576, 960, 1024, 1152, 2048]

// A header's codes, named for how long its frame lasts.
pub const ten_ms: u8 = 0x83                // 480 samples at 48,000 a second: 141,120 ticks
pub const about_26_ms: u8 = 0x77           // 1,152 at 44,100: 368,640 ticks
pub const about_quarter_second: u8 = 0x08  // 2,048 at 8,000: 0.256 seconds, or 3,612,672 ticks

pub fn crc8(bytes: [u8]) -> u8 {
  var remainder = 0
  for byte in bytes {
    remainder ^= Int(byte)
    for _ in 0..8 {
      remainder *= 2
      if remainder >= 0x100 { remainder ^= 0x107 }
    }
  }

  u8(remainder)
}

pub fn header(size: Int, codes: u8 = ten_ms) -> List<u8> {
  fields = [codes, u8(size / 256), u8(size % 256)]
  [0xFF, 0xA5, fields[0], fields[1], fields[2], crc8(fields)]
}

// A whole frame of silence.
pub fn frame(size: Int, codes: u8 = ten_ms) -> List<u8> {
  header(size, codes) + List.filled(size - 6, u8(0))
}

pub fn block(title: [u8], interval: Int) -> List<u8> {
  var bytes = concat(["LABL", [u8(interval / 256), u8(interval % 256), u8(title.size)], title])
  bytes.put_be32(crc.crc32(0, bytes))
  bytes
}

// Sends a block and then an interval of audio, until the audio runs out. The last title repeats.
pub fn stream(audio: [u8], interval: Int, titles: [Str]) -> List<u8> {
  var bytes = List<u8>()
  for index, run in audio.chunks(interval).list() {
    bytes.extend(block(titles[min(index, titles.size - 1)], interval))
    bytes.extend(run)
  }

  bytes
}

pub fn frames(count: Int, size: Int, codes: u8 = ten_ms) -> List<u8> {
  List.filled(count, frame(size, codes)).join([])
}
