fn seconds(text: Str) -> Int? { Int((try parse(text)).instant / 14_112_000) }

test seconds {
  "1970-01-01T00:00:00Z"      => 0
  "1970-01-01T00:00:00+14:00" => -50_400
  "1970-01-01T00:00:00-00:30" => 1800
  "2027-01-31T23:00:00+01:00" => 1_801_432_800
  "2028-02-29T19:00:00-05:00" => 1_835_481_600
  "2999-12-31T23:59:59-14:00" => 32_503_730_399

  "1969-12-31T23:59:59-01:00" => none
  "3000-01-01T00:00:00+01:00" => none
  "2027-02-29T00:00:00Z"      => none
  "2100-02-29T00:00:00Z"      => none
  "2027-04-31T00:00:00Z"      => none
  "2027-01-01T24:00:00Z"      => none
  "2027-01-01T23:59:60Z"      => none
  "2027-01-01T00:00:00+14:01" => none
  "2027-01-01T00:00:00-14:01" => none
  "2027-01-01T00:00:00+01:60" => none
  "2027-01-01T00:00:00+0100"  => none
  "2027-01-01T00:00:00.000Z"  => none
  "2027-01-01T00:00+01:00"    => none
  "2027-01-01T00:00:00Z "     => none
  "2027-01-01T00:00:00"       => none
  "2027-01-01"                => none
  ""                          => none
}

test "each byte of a TIME has to be of its kind" {
  good = each("2027-01-11T11:00:00+01:00", "2027-01-11T11:00:00Z")
  for at, byte in good.bytes {
    for other in 0..256 {
      var text = copy good.bytes
      text[at] = u8(other)
      if parse(text) is not none {
        expect text[at] == byte
          or (byte.is_digit() and text[at].is_digit())
          or (byte, text[at]) == ('+', '-')
      }
    }
  }
}

test "an instant is rounded down, and has its offset as it was written" {
  start = each("1970-01-01T00:00:00", "2028-02-29T23:59:59", "2999-12-31T23:59:59")
  offset = each("Z", "+00:00", "-00:00", "+14:00", "-14:00", "+05:45")
  given = parse(start + offset) else panic("not a TIME")
  expect show(given.instant + 14_111, given.zone) == "{start}.000{offset}"
  expect show(given.instant + 14_111_999, given.zone) == "{start}.999{offset}"
}

expect show(-1) == "1969-12-31T23:59:59.999Z"
