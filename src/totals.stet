// Adds up the plays of each track.

import ./ledger { Airtime, Play, Ticks, Title }

pub data Total { plays: Int = 0, airtime: Airtime = Airtime {} }

// The tracks are in the order of their first plays. A play that began before the period adds its
// time, but isn't counted.
pub fn by_track(plays: [Play], period_start: Ticks? = none) -> Map<Title, Total> {
  // Each track that played has exactly the time, the frames and the number of its own plays.
  claim every title: Title { ticks_of(result, title) == credited_ticks(plays, title) }
  claim every title: Title {
    frames_of(result, title)
      == plays.sum(play => if play.title == title { play.airtime.frames } else { 0 })
  }

  claim every title: Title {
    plays_of(result, title)
      == plays.count(play => play.title == title and not play.is_continued(period_start))
  }

  // No other track is listed.
  claim every title: Title {
    result.has(title) == (plays.count(play => play.title == title) > 0)
  }

  // The totals add up to the play list.
  claim result.values().sum(total => total.airtime.ticks) == plays.sum(play => play.airtime.ticks)
  claim result.values().sum(total => total.airtime.frames) == plays.sum(play => play.airtime.frames)

  var totals = Map<Title, Total>()
  for play in plays {
    edit total = totals.get_or_insert(play.title, Total {})
    total.plays += Int(not play.is_continued(period_start))
    total.airtime.add(play.airtime)
  }

  totals
}

spec fn ticks_of(totals: Map<Title, Total>, title: Title) -> Int {
  if totals.get(title) is some(total) { total.airtime.ticks } else { 0 }
}

spec fn frames_of(totals: Map<Title, Total>, title: Title) -> Int {
  if totals.get(title) is some(total) { total.airtime.frames } else { 0 }
}

spec fn plays_of(totals: Map<Title, Total>, title: Title) -> Int {
  if totals.get(title) is some(total) { total.plays } else { 0 }
}

spec fn credited_ticks(plays: [Play], title: [u8]) -> Int {
  plays.sum(play => if play.title == title { play.airtime.ticks } else { 0 })
}
