import system { FakeDisk, FakeStdin }

with Fs, Disk, FileInfo, FileControl = FakeDisk.new()
with Stdin = FakeStdin.new([])

// An @ in the list stands for a TIME.
fn listed(list: [u8]) -> List<(Int, Text)> {
  Fs.write_file("list", list.replace("@", "2027-01-01T00:00:00Z"))
  read_entries("list").map(entry => (entry.line, entry.name))
}

test "every line is counted, and a name is all that follows the space" {
  expect listed("\u{feff}\r\n@ day one.rec\r\n\n@  b \n@ /c")
    == [(2, "day one.rec"), (4, " b "), (5, "/c")]
  expect listed("\u{feff}@ a\n\n") == [(1, "a")]
}

test "a name needn't be UTF-8" {
  expect system.raw_name_bytes(listed(concat(["@ ", [0xE9]]))[0].1) == [0xE9]
}

test "the order is that of the instants, with ties in the list's order" {
  list =
    "2026-12-31T23:30:00-01:00 a\n2027-01-01T01:00:00+01:00 c\n@ b\n2027-01-01T00:30:00+01:00 d"
  expect listed(list) == [(4, "d"), (2, "c"), (3, "b"), (1, "a")]
}

test "the first bad line is named" {
  bad = each("@", "@ ", " ", " @ a", "@\ta", "a @", "\u{feff}@ a", "2027-02-29T00:00:00Z a")
  expect listed("@ a\n\n{bad}\nworse") fails :bad_line(3)
}

test "a list needs a recording" {
  expect listed(each("", "\u{feff}", "\n\r\n")) fails :no_recordings
}
