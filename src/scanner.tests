import ./station { block }

test "labels don't pile up during a long stretch of junk" {
  var scanner = Scanner.new(0)
  for _ in 0..100 {
    scanner.feed(concat([block("A", 4), "junk"]))
    expect scanner.timeline.marks.size <= 3
  }
}

test "less than one block is ever left unread" {
  false_start = concat(["LABL", [1, 1, 255]])
  recording = List.filled(100, false_start).join([]) + block("t".repeat(255), 1)
  var scanner = Scanner.new(0)
  for chunk in recording.chunks(each(1, 100, 265, 266, 267)) {
    scanner.feed(chunk)
    expect scanner.unread.size < labels.max_block_size
  }

  expect scanner.offset == recording.size
}

test "scanners that start at different places come to be equal" {
  recording = station.stream(station.frames(30, 20), 50, ["A", "B", "C"])
  var first = Scanner.new(0), second = Scanner.new(333)
  first.feed(recording[..555])
  second.feed(recording[333..555])
  expect first.take_events() != second.take_events()
  expect first == second
}

test "so they do after a gap, whether or not there are labels" {
  var audio = station.frames(30, 20)
  audio[100] = 0
  recording = if each(true, false) { station.stream(audio, 50, ["A"]) } else { audio }
  var first = Scanner.new(0), second = Scanner.new(333)
  first.feed(recording[..555])
  second.feed(recording[333..555])
  expect first.take_events() != second.take_events()
  expect first == second
}
