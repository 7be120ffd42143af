import random
import ./broadcasts { damage, random_broadcast }
import ./dates { Zone }
import ./model
import ./period_model { Listed, Outcome, Sum }
import ./station
import ./timer { Timer }

data Tape { start: Int, bytes: List<u8> }

fn statement_of(tapes: [Tape], from: Int, to: Int, min_play: MinPlay? = none) -> Statement {
  var statement = Statement.new(Span { from, to })
  for at in List.filled_by(tapes.size, at => at).sorted_by(at => tapes[at].start) {
    start = dates.Time { instant: tapes[at].start, zone: Zone {}, written: "" }
    entry = Entry { line: at + 1, start, name: "" }
    var timer = Timer.new(statement.boundaries_in(entry))
    for chunk in tapes[at].bytes.chunks(100) { timer.feed(chunk) }
    for stretch in timer.finish().into_stretches() { statement.add(entry, stretch) }
  }

  statement.finish()
  if min_play is some(seconds) { statement.set_aside_short(seconds) }
  statement
}

fn sum_of(airtime: Airtime) -> Sum { Sum { frames: airtime.frames, ticks: Int(airtime.ticks) } }

fn Statement.outcome(self) -> Outcome {
  Outcome {
    plays: @plays().map(dated => period_model.Play {
      title: dated.play.title,
      start: Int(dated.play.start),
      line: dated.line,
      label_offset: dated.play.label_offset,
      sum: sum_of(dated.play.airtime),
    }),
    credited: sum_of(@credited),
    short: sum_of(@short else Airtime {}),
    unattributed: sum_of(@unattributed),
    outside: sum_of(@outside),
    overlap: sum_of(@overlap),
    all: sum_of(@total),
    holes: @coverage.holes().map(hole => (Int(hole.from), Int(hole.to))),
    pauses: @coverage.pauses().map(ticks => Int(ticks)),
  }
}

// It's within a tick of where a frame begins or ends, or of a minute from there.
fn awkward_instant(tapes: [Tape], edit rng: random.Rng) -> Int {
  if tapes.is_empty() { return 0 }
  tape = tapes[rng.below(tapes.size)]
  frames = model.frames_of(tape.bytes)
  count = [0, frames.size, rng.below(frames.size + 1)][rng.below(3)]
  minutes = [0, 0, 0, 1, -1][rng.below(5)]
  tape.start
    + frames[..count].sum(frame => frame.ticks)
    + minutes * 60 * 14_112_000
    + rng.below(3)
    - 1
}

// The long frames make plays that fall on both sides of a minimum of a second or two.
table Style   | codes: u8                    | max_frames: Int | max_faults: Int {
  varied      | station.ten_ms               | 9               | 2
  long_frames | station.about_quarter_second | 15              | 1
}

// Most labels name one track, so that its plays often meet between recordings.
fn random_recording(edit rng: random.Rng, style: Style) -> List<u8> {
  titles = List.filled_by(12, _ => ["", "B", "A", "A", "A", "A", "A"][rng.below(7)])
  var bytes = if style is :varied and rng.below(3) == 0 {
    random_broadcast(edit rng)
  } else {
    audio = station.frames(rng.below(style.max_frames + 1), 20, style.codes)
    station.stream(audio, 8 + rng.below(50), titles)
  }

  for _ in 0..rng.below(style.max_faults + 1) { damage(edit bytes, edit rng) }
  bytes
}

fn random_tapes(edit rng: random.Rng, style: Style) -> List<Tape> {
  var tapes = List<Tape>()
  for _ in 0..=rng.below(6) {
    start = awkward_instant(tapes, edit rng)
    tape = Tape { start, bytes: random_recording(edit rng, style) }
    tapes.insert(rng.below(tapes.size + 1), tape)
  }

  tapes
}

fn model_list(tapes: [Tape]) -> List<Listed> {
  List.filled_by(tapes.size, at => Listed {
    line: at + 1,
    start: tapes[at].start,
    frames: model.frames_of(tapes[at].bytes),
  })
}

test "a statement is as the plain model makes it" (seed: Int) {
  var rng = random.new(seed)
  for _ in 0..20 {
    tapes = random_tapes(edit rng, :varied)
    ends = List.filled_by(3, _ => awkward_instant(tapes, edit rng)).sorted()
    expect statement_of(tapes, ends[0], ends[2]).outcome()
      == period_model.state(model_list(tapes), ends[0], ends[2])
  }
}

fn check_periods_add_up(tapes: [Tape], ends: [Int], min_play: MinPlay?) {
  var both = statement_of(tapes, ends[0], ends[1], min_play).tracks()
  for title, later in statement_of(tapes, ends[1], ends[2], min_play).tracks() {
    edit total = both.get_or_insert(title, Total {})
    total.plays += later.plays
    total.airtime.add(later.airtime)
  }

  expect both == statement_of(tapes, ends[0], ends[2], min_play).tracks()
}

test "two adjoining periods add up to the one that spans both" (seed: Int) {
  var rng = random.new(seed)
  for _ in 0..20 {
    tapes = random_tapes(edit rng, :varied)
    ends = List.filled_by(3, _ => awkward_instant(tapes, edit rng)).sorted()
    check_periods_add_up(tapes, ends, none)
  }
}

test "repeating a line at the list's end adds only overlap" (seed: Int) {
  var rng = random.new(seed)
  for _ in 0..5 {
    tapes = random_tapes(edit rng, :varied)
    ends = List.filled_by(3, _ => awkward_instant(tapes, edit rng)).sorted()
    once = statement_of(tapes, ends[0], ends[2]).outcome()
    for tape in tapes {
      twice = statement_of(tapes + [tape], ends[0], ends[2]).outcome()
      expect twice == Outcome { ..once, overlap: twice.overlap, all: twice.all }
    }
  }
}

test "with a minimum, the model agrees, periods add up, and a repeat changes no total" (seed: Int) {
  var rng = random.new(seed)
  for _ in 0..10 {
    tapes = random_tapes(edit rng, :long_frames)
    ends = List.filled_by(3, _ => awkward_instant(tapes, edit rng)).sorted()
    min_play: MinPlay = 1 + rng.below(2)
    made = statement_of(tapes, ends[0], ends[2], min_play)
    expect made.outcome() == period_model.state(model_list(tapes), ends[0], ends[2], min_play)
    check_periods_add_up(tapes, ends, min_play)

    repeated = tapes + [tapes[rng.below(tapes.size)]]
    expect statement_of(repeated, ends[0], ends[2], min_play).tracks() == made.tracks()
  }
}

test "the pauses' exact sum decides whether they're told" {
  second = 14_112_000
  tapes = [Tape { start: 30 * second, bytes: station.frames(100, 6) }]
  expect statement_of(tapes, 0, 61 * second).coverage.pauses() is none
  expect statement_of(tapes, 0, 61 * second + 1).coverage.pauses() == 60 * second + 1
}
