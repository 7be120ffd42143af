// Why the tables give the checksum and the duration that FORMAT.md does.

part of frame_header

proof fn tables_are_right(codes: u8, high: u8, low: u8) {
  require Int(high) * 256 + low <= max_frame_size

  claim checks_by_codes[codes] ^ checks_by_size[Int(high) * 256 + low]
    == plain.crc8(codes, high, low)
  claim plain.duration(codes)
    == if ticks_by_codes[codes] == 0 { none } else { some(Int(ticks_by_codes[codes])) }

  prove has_right_tables
  prove is_right_for_codes(codes)
  prove is_right_for_size(Int(high) * 256 + low)
  prove plain.crc8(codes, 0, 0) ^ plain.crc8(0, high, low) == plain.crc8(codes, high, low) by bits
}

// The build tries every entry, since the tables are too long for a proof to work out.
const has_right_tables: Bool = are_tables_right()

fn are_tables_right() -> Bool {
  (every codes in 0..256 { is_right_for_codes(u8(codes)) })
    and every size in 0..=max_frame_size { is_right_for_size(size) }
}

fn is_right_for_codes(codes: u8) -> Bool {
  ticks = Int(ticks_by_codes[codes])
  checks_by_codes[codes] == plain.crc8(codes, 0, 0)
    and plain.duration(codes) == if ticks == 0 { none } else { some(ticks) }
}

fn is_right_for_size(size: Size) -> Bool {
  require size <= max_frame_size

  checks_by_size[size] == plain.crc8(0, u8(size / 256), u8(size % 256))
}
