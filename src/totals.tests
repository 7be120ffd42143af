fn play(title: Str, frames: Int, ticks: Int) -> Play {
  Play { title: title.bytes, label_offset: 0, start: 0, airtime: Airtime { frames, ticks } }
}

test "a track's plays are added up, and titles are compared exactly" {
  totals = by_track([play("b", 1, 10), play("B", 2, 200), play("b", 4, 3000), play("b ", 1, 5)])
  expect totals.keys().map(title => title.utf8_lossy()) == ["b", "B", "b "]
  expect totals.values() == [
    Total { plays: 2, airtime: Airtime { frames: 5, ticks: 3010 } },
    Total { plays: 1, airtime: Airtime { frames: 2, ticks: 200 } },
    Total { plays: 1, airtime: Airtime { frames: 1, ticks: 5 } },
  ]
  expect by_track([]).is_empty()
}

test "a play that began before the period adds time, but no play" {
  plays = [play("a", 1, 10), Play { ..play("b", 2, 20), start: 10 }]
  expect by_track(plays, 10).values() == [
    Total { plays: 0, airtime: Airtime { frames: 1, ticks: 10 } },
    Total { plays: 1, airtime: Airtime { frames: 2, ticks: 20 } },
  ]
}
