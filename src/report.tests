import unicode

fn written(write: fn(fn([u8]) fails io.Error) fails io.Error) -> Text {
  var bytes = List<u8>()
  write(piece => bytes.extend(piece))
  bytes.utf8_lossy()
}

// The plain versions hold all the rows, and measure every cell.
fn play_table(plays: [Play]) -> Text {
  var rows: List<List<Text>> = [["Start", "Time", "Ticks", "Frames", "Label at byte", "Track"]]
  for play in plays { rows.push(play_cells(play)) }
  unicode.format_table(rows, [:right, :right, :right, :right, :right, :left])
}

fn track_table(plays: [Play]) -> Text {
  var rows: List<List<Text>> = [["Plays", "Time", "Ticks", "Frames", "Track"]]
  for (title, total) in longest_first(plays) { rows.push(track_cells(title, total)) }
  unicode.format_table(rows, [:right, :right, :right, :right, :left])
}

fn summary_table(ledger: Ledger) -> Text {
  var credited = Airtime {}
  for play in ledger.plays { credited.add(play.airtime) }
  rows: List<List<Text>> = [
    ["", "Time", "Ticks", "Frames"],
    ["Credited"] + airtime_cells(credited),
    ["Unattributed"] + airtime_cells(ledger.unattributed),
    ["All valid frames"] + airtime_cells(ledger.total),
  ]
  unicode.format_table(rows, [:left, :right, :right, :right])
}

test "the tables are laid out as the plain versions lay them out" (
  heard: List<(List<u8>, u32, u32, u64)>,
) {
  var ledger = Ledger.new()
  for (title, offset, frames, ticks) in heard {
    ledger.hear_label(title, Int(offset) << 16)
    ledger.add_frames(Airtime { frames: 1 + Int(frames), ticks })
  }

  expect written(add => write_plays(ledger.plays, add)) == play_table(ledger.plays)
  expect written(add => write_tracks(longest_first(ledger.plays), add)) == track_table(ledger.plays)
  expect written(add => write_summary(ledger, add)) == summary_table(ledger)
}
