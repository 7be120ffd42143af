test clock {
  0                              => "0:00:00.000"
  14_111                         => "0:00:00.000"
  14_112                         => "0:00:00.001"
  14_112_000 * 3600 - 1          => "0:59:59.999"
  14_112_000 * (100 * 3600 + 62) => "100:01:02.000"
}

test "titles are shown safely" {
  expect title("Björk – Jóga") == "Björk – Jóga"
  expect title("a\nb\u{1b}[2J") == `a\x0ab\x1b[2J`
  expect title("a\u{202e}b") == `a\xe2\x80\xaeb`
  expect title(['c', 'a', 'f', 0xE9]) == `caf\xe9`
  expect title(`AC\DC \xe9`) == `AC\\DC \\xe9`
  expect title(" a b ") == `\x20a b\x20`
}

test "a title's bytes can be recovered from its text" (bytes: List<u8>) {
  shown = title(bytes)
  var recovered = List<u8>(), rest = shown.bytes
  while not rest.is_empty() {
    if rest.starts_with(`\x`) {
      recovered.push(u8(rest[2..4].parse_digits(16) else panic("not hex")))
      rest = rest[4..]
    } else {
      recovered.push(rest[0])
      rest = rest[if rest.starts_with(`\\`) { 2 } else { 1 }..]
    }
  }

  expect recovered == bytes
}
