import ./station

test "a header, worked by hand" {
  // 1,152 samples at 44,100 a second, each of which is 320 ticks, in 418 bytes.
  expect parse([0xFF, 0xA5, 0x77, 0x01, 0xA2, 0x03]) == Header { size: 418, ticks: 368_640 }
  expect station.crc8("123456789") == 0xF4  // This is the published check value of CRC-8.
}

test "only the listed codes are valid, and each has its exact duration" {
  for codes in 0..256 {
    parsed = parse(station.header(100, u8(codes)))
    expect (parsed is not none) == (codes / 16 <= 10 and codes % 16 <= 8)
    if parsed is some(header) {
      expect Int(header.ticks) * station.rates[codes / 16]
        == station.sample_counts[codes % 16] * 14_112_000
    }
  }
}

test "only sizes from 6 to 8,192 are valid" {
  for size in [0, 5, 8193, 65535] { expect parse(station.header(size)) is none }
  for size in [6, 255, 256, 8192] { expect parse(station.header(size))?.size == size }
}

test "each size has its own checksum" {
  for size in 6..=8192 { expect parse(station.header(size))?.size == size }
}

test "a header that's cut short, or has any one byte changed, is invalid" {
  good = station.header(418)
  for at in 0..header_size {
    expect parse(good[..at]) is none
    for flipped in 1..256 {
      var changed = copy good
      changed[at] ^= u8(flipped)
      expect parse(changed) is none
    }
  }
}
