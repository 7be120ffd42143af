import random
import ./broadcasts { damage, random_broadcast }
import ./station { block }

test "labels don't pile up during a long stretch of junk" {
  var scanner = Scanner.new(0)
  for _ in 0..100 {
    scanner.feed(concat([block("A", 4), "junk"]))
    expect scanner.timeline.marks.size <= 3
  }
}

test "less than one block is ever left unread" {
  false_start = concat(["LABL", [1, 1, 255]])
  recording = List.filled(100, false_start).join([]) + block("t".repeat(255), 1)
  var scanner = Scanner.new(0)
  for chunk in recording.chunks(each(1, 100, 265, 266, 267)) {
    scanner.feed(chunk)
    expect scanner.unread.size < labels.max_block_size
  }

  expect scanner.offset == recording.size
}

test "scanners that start at different places come to be equal" {
  recording = station.stream(station.frames(30, 20), 50, ["A", "B", "C"])
  var first = Scanner.new(0), second = Scanner.new(333)
  first.feed(recording[..555])
  second.feed(recording[333..555])
  expect first.take_events() != second.take_events()
  expect first == second
}

test "so they do after a gap, whether or not there are labels" {
  var audio = station.frames(30, 20)
  audio[100] = 0
  recording = if each(true, false) { station.stream(audio, 50, ["A"]) } else { audio }
  var first = Scanner.new(0), second = Scanner.new(333)
  first.feed(recording[..555])
  second.feed(recording[333..555])
  expect first.take_events() != second.take_events()
  expect first == second
}

fn Airtime.with_frames(take self, durations: [Int]) -> Airtime {
  @add(Airtime { frames: durations.size, ticks: durations.sum() })
  self
}

test "the durations are those of just the frames that each part settles" (seed: Int) {
  var rng = random.new(seed)
  var recording = random_broadcast(edit rng), scanner = Scanner.new(0)
  for _ in 0..rng.below(8) { damage(edit recording, edit rng) }
  for chunk in recording.chunks(1 + rng.below(400)) {
    expected = scanner.pending().with_frames(scanner.durations(chunk, false))
    scanner.feed(chunk)
    expect scanner.pending() == expected
  }

  expected = scanner.pending().with_frames(scanner.durations([], true))
  var total = Airtime {}
  for event in scanner.finish() {
    if event is :frames(airtime) { total.add(airtime) }
  }

  expect total == expected
}

test "even the smallest frames get a duration each" {
  audio = List.filled_by(30, at => station.frame(6, u8(0x80 + at % 2))).join([])
  expect Scanner.new(0).durations(audio, true) == List.filled_by(30, at => 35_280 * (1 + at % 2))
}
