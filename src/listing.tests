import random
import system { FakeDisk, FakeStdin }

with Fs, Disk, FileInfo, FileControl = FakeDisk.new()
with Stdin = FakeStdin.new([])

// An @ in the list stands for a TIME.
fn listed(list: [u8]) -> List<(Int, Text)> {
  Fs.write_file("list", list.replace("@", "2027-01-01T00:00:00Z"))
  read_entries("list").map(entry => (entry.line, entry.name))
}

test "every line is counted, and a name is all that follows the space" {
  expect listed("\u{feff}\r\n@ day one.rec\r\n\n@  b \n@ /c")
    == [(2, "day one.rec"), (4, " b "), (5, "/c")]
  expect listed("\u{feff}@ a\n\n") == [(1, "a")]
}

test "a name needn't be UTF-8" {
  expect system.raw_name_bytes(listed(concat(["@ ", [0xE9]]))[0].1) == [0xE9]
}

test "the order is that of the instants, with ties in the list's order" {
  list =
    "2026-12-31T23:30:00-01:00 a\n2027-01-01T01:00:00+01:00 c\n@ b\n2027-01-01T00:30:00+01:00 d"
  expect listed(list) == [(4, "d"), (2, "c"), (3, "b"), (1, "a")]
}

test "the first bad line is named" {
  bad = each("@", "@ ", " ", " @ a", "@\ta", "a @", "\u{feff}@ a", "2027-02-29T00:00:00Z a")
  expect listed("@ a\n\n{bad}\nworse") fails :bad_line(3)
}

test "a list needs a recording" {
  expect listed(each("", "\u{feff}", "\n\r\n")) fails :no_recordings
}

// The first three are one instant, and the last has only the third's digits.
table Start | written: Str                | seconds: Int {
  utc       | "2027-03-01T12:00:00Z"      | 0
  behind    | "2027-02-28T23:00:00-13:00" | 0
  ahead     | "2027-03-01T13:00:00+01:00" | 0
  earlier   | "2027-03-01T11:59:59Z"      | -1
  later     | "2027-03-01T13:00:00Z"      | 3600
}

data Line { number: Int, start: Start, name: List<u8> }

// The names differ only in case, spacing, spelling, or bytes that aren't UTF-8.
fn random_lines(edit rng: random.Rng) -> List<Line> {
  names: List<List<u8>> = [['a'], ['A'], ['a', ' '], ['.', '/', 'a'], [0xE8], [0xE9]]
  List.filled_by(1 + rng.below(7), at => Line {
    number: 2 * at + 1,
    start: Start.all[rng.below(Start.all.size)],
    name: names[rng.below(names.size)],
  })
}

test "a list is refused just if a name is at two instants, and otherwise loses no line" (
  seed: Int,
) {
  var rng = random.new(seed)
  lines = random_lines(edit rng)
  Fs.write_file("list", lines.flat_map(line => concat([
    line.start.written,
    " ",
    line.name,
    "\n\n",
  ])))
  bad = lines.first_where(
    line => lines.any(
      earlier => earlier.number < line.number
        and earlier.name == line.name
        and earlier.start.seconds != line.start.seconds
    )
  )

  entries = read_entries("list") catch Problem(problem) {
    line = bad else panic("a good list was refused")
    first = lines.filter(other => other.name == line.name)[0]
    expect problem.message()
      == "line {line.number}: the same name is on line {first.number}, at a different time"
    return
  }

  expect bad is none
  expect entries.map(entry => entry.line)
    == lines.sorted_by(line => line.start.seconds).map(line => line.number)
}
