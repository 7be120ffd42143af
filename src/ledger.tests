// Runs a script in which a letter is a label, _ is a blank one, ? is a lost one, and a digit is a
// frame of that many ticks. Shows each play as TITLE@OFFSET START+TICKS, and then what's
// unattributed.
fn outcome(script: Str) -> Text {
  ledger = run(script)
  plays = ledger.plays.map(
    play => "{play.title.utf8_lossy()}@{play.label_offset} {play.start}+{play.airtime.ticks}, "
  )
  "{plays.join("")}{ledger.unattributed.ticks} of {ledger.total.ticks}"
}

fn run(script: Str) -> Ledger {
  var ledger = Ledger.new()
  for offset, step in script.bytes {
    match step {
      '0'..='9' => ledger.add_frames(Airtime { frames: 1, ticks: step - '0' })
      '?' => ledger.lose_label()
      '_' => ledger.hear_label([], offset)
      else => ledger.hear_label([step], offset)
    }
  }

  ledger
}

test outcome {
  ""         => "0 of 0"
  "12A34B5"  => "A@2 3+7, B@5 10+5, 3 of 15"

  // A repeated label continues the play, even after a lost one.
  "AA1A2AA3" => "A@0 0+6, 0 of 6"
  "A1?2A4"   => "A@0 0+5, 2 of 7"
  "A1?2B4"   => "A@0 0+1, B@4 3+4, 2 of 7"

  // A track that returns after another label is a new play.
  "A1B2A4"   => "A@0 0+1, B@2 1+2, A@4 3+4, 0 of 7"
  "A1_2A4"   => "A@0 0+1, A@4 3+4, 2 of 7"

  // A label with no frames makes no play.
  "A1BC2D"   => "A@0 0+1, C@3 1+2, 0 of 3"
  "A1BA2"    => "A@0 0+1, A@3 1+2, 0 of 3"
}

test "a play that's a tick under the minimum is set aside, and its neighbors stay apart" {
  min_play: MinPlay = each(1, 30, 3600)
  enough = min_play * 14_112_000
  var ledger = Ledger.new()
  for offset, (title, ticks) in [("A", enough), ("J", enough - 1), ("A", enough + 1), ("B", 5)] {
    ledger.hear_label(title.bytes, offset)
    ledger.add_frames(Airtime { frames: 2, ticks })
  }

  before = ledger
  ledger.set_aside_short(min_play)
  expect before.short is none
  expect ledger.plays == [before.plays[0], before.plays[2]]
  expect ledger.short == Airtime { frames: 4, ticks: enough + 4 }
  expect ledger.credited() == Airtime { frames: 4, ticks: 2 * enough + 1 }
}
