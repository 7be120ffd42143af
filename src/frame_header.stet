// The six bytes that begin each audio frame. FORMAT.md has their layout.

must not panic

pub const marker: [u8] = [0xFF, 0xA5]
pub const header_size = 6
pub const max_frame_size = 8192

// Every sample rate divides this, so durations are whole numbers and are never rounded.
pub const ticks_per_second = 14_112_000

const sample_rates = [8000, 11025, 12000, 16000, 22050, 24000, 32000, 44100, 48000, 88200, 96000]
const sample_counts = [120, 240, 384, 480, 576, 960, 1024, 1152, 2048]
const ticks_per_sample: List<u16> = sample_rates.map(rate => u16(ticks_per_second / rate))
const crc8_table: [u8; 256] = make_crc8_table()

pub type FrameSize = Int where header_size <= it <= max_frame_size

// The size includes the header.
pub data Header { size: FrameSize, ticks: u32 }

// Returns the header that the bytes begin with, or none if it's invalid or incomplete.
pub inline fn parse(bytes: [u8]) -> Header? {
  // The duration is exactly the frame's samples divided by its rate.
  claim if result is some(header) {
    Int(header.ticks) * sample_rates[bytes[2] / 16]
      == sample_counts[bytes[2] % 16] * ticks_per_second
  }

  claim if result is some(header) { header.size == Int(bytes[3]) * 256 + bytes[4] }

  if bytes.size < header_size or bytes[0] != marker[0] or bytes[1] != marker[1] { return none }
  if crc8(bytes[2], bytes[3], bytes[4]) != bytes[5] { return none }
  sample_ticks = try ticks_per_sample.get(bytes[2] >> 4)
  samples = try sample_counts.get(bytes[2] & 15)
  size = try FrameSize.of(bytes.load_be16(3))
  Header { size, ticks: u32(samples * sample_ticks) }
}

fn crc8(first: u8, second: u8, third: u8) -> u8 {
  crc8_table[crc8_table[crc8_table[first] ^ second] ^ third]
}

fn make_crc8_table() -> [u8; 256] {
  var remainders = [u8(0); 256]
  for byte in 0..256 {
    var remainder = u8(byte)
    for _ in 0..8 {
      remainder = (remainder <<% 1) ^ (if remainder >= 0x80 { 0x07 } else { 0 })
    }

    remainders[byte] = remainder
  }

  remainders
}
