// The six bytes that begin each audio frame. FORMAT.md has their layout.

part proofs/frame_header

must not panic

import ./plain

pub const marker: [u8] = [0xFF, 0xA5]
const marker_word = marker.load_le16(0)
pub const header_size = 6
pub const max_frame_size = 8192

// Every sample rate divides this, so durations are whole numbers and are never rounded.
pub const ticks_per_second = 14_112_000

const sample_rates = [8000, 11025, 12000, 16000, 22050, 24000, 32000, 44100, 48000, 88200, 96000]
const sample_counts = [120, 240, 384, 480, 576, 960, 1024, 1152, 2048]

// A CRC is linear, so a header's is the exclusive or of its codes' share and its size's share.
const checks_by_codes: [u8; 256] = tabulate_checks(16)
const checks_by_size: [u8; max_frame_size + 1] = tabulate_checks(0)

// A frame's duration, or 0 if either code is invalid.
const ticks_by_codes: [u32; 256] = tabulate_ticks()

pub type FrameSize = Int where header_size <= it <= max_frame_size

// The size includes the header.
pub data Header { size: FrameSize, ticks: u32 }

pub spec fn Header.plain(self) -> plain.Frame { plain.Frame { size: @size, ticks: @ticks } }

// Returns the header that the bytes begin with, or none if it's invalid or incomplete.
pub inline fn parse(bytes: [u8]) -> Header? {
  // It accepts exactly the headers that FORMAT.md calls valid.
  claim match result {
    some(header) => plain.header(bytes) == header.plain()
    none => plain.header(bytes) is none
  }

  // The duration is exactly the frame's samples divided by its rate.
  claim if result is some(header) {
    Int(header.ticks) * sample_rates[bytes[2] / 16]
      == sample_counts[bytes[2] % 16] * ticks_per_second
  }

  claim if result is some(header) { header.size == Int(bytes[3]) * 256 + bytes[4] }

  if bytes.size < header_size or bytes.load_le16(0) != marker_word { return none }
  size = try FrameSize.of(bytes.load_be16(3))
  proof tables_are_right(bytes[2], bytes[3], bytes[4])
  ticks = ticks_by_codes[bytes[2]]
  if ticks == 0 or checks_by_codes[bytes[2]] ^ checks_by_size[size] != bytes[5] { return none }
  Header { size, ticks }
}

fn tabulate_ticks() -> [u32; 256] {
  var durations = [u32(0); 256]
  for rate_code, rate in sample_rates {
    for count_code, samples in sample_counts {
      durations[16 * rate_code + count_code] = u32(samples * (ticks_per_second / rate))
    }
  }

  durations
}

// The CRC-8 of three bytes that hold only a field, which ends that many bits before they do.
fn tabulate_checks<n>(bits_after: u8) -> [u8; n] {
  var checks = [u8(0); n]
  for field in 0..n {
    var remainder: u8 = 0
    for bit in reverse 0..16 { remainder = add_bit(remainder, (field >> bit) & 1 == 1) }
    for _ in 0..bits_after { remainder = add_bit(remainder, false) }
    checks[field] = remainder
  }

  checks
}

fn add_bit(remainder: u8, bit: Bool) -> u8 {
  (remainder <<% 1) ^ (if (remainder >= 0x80) != bit { 0x07 } else { 0 })
}
