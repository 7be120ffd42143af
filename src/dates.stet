// Reads a TIME as the user writes it, and shows the instant at which a frame began.

import time
import ./frame_header { ticks_per_second }
import ./ledger { Ticks }

const ticks_per_ms = ticks_per_second / 1000

// Ticks since the start of 1970 in UTC. An offset can put a TIME before that.
pub type Instant = Ticks

// The offset is kept as it was written, since Z, +00:00 and -00:00 are all the same number.
pub data Zone { minutes_ahead: Int = 0, written: Text = "Z" }

pub data Time { instant: Instant, zone: Zone, written: Text }

pub const time_form = "a real TIME in 1970 to 2999, like 2027-01-31T23:00:00+01:00"

pub Time is Shown {
  fn text(self) -> Text { @written }
}

pub Time is FromText {
  misfit = "must be {time_form}"

  fn read(text: Str) -> Time? { parse(text) }
}

pub fn parse(text: [u8]) -> Time? {
  if text.get(10) != 'T' { return none }
  date = try time.Date.parse(text[..10])
  if not 1970 <= date.year <= 2999 { return none }
  time_of_day = try time.TimeOfDay.parse(try text.slice(11, 19))
  zone = try parse_zone(text[19..])
  ms = date.at(time_of_day).ms() - zone.minutes_ahead * 60_000
  Time { instant: ms * ticks_per_ms, zone, written: text.utf8_lossy() }
}

fn parse_zone(text: [u8]) -> Zone? {
  if text == "Z" { return Zone {} }
  if text.size != 6 or text[0] is not '+' | '-' { return none }
  minutes = (try time.TimeOfDay.parse(text[1..])).ms_since_midnight() / 60_000
  if minutes > 14 * 60 { return none }
  Zone {
    minutes_ahead: if text[0] == '+' { minutes } else { -minutes },
    written: text.utf8_lossy(),
  }
}

// Shows the date and the time in that zone, rounded down to a millisecond.
pub fn show(instant: Instant, zone: Zone = Zone {}) -> Text {
  ms = Int(instant.floor_div(ticks_per_ms)) + zone.minutes_ahead * 60_000
  time.format_ms(Moment.from_ms(ms)).trim_suffix("Z") + zone.written
}
