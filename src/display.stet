// Turns durations and titles into text.

import ./frame_header { ticks_per_second }
import ./ledger { Ticks }

const ordinary = ascii_set_where(byte => byte is ' '..='~' and byte != '\\')

// Shows hours, minutes and seconds, rounded down to a millisecond.
pub fn clock(ticks: Ticks) -> Text {
  milliseconds = ticks / (ticks_per_second / 1000)
  within_hour = Int(milliseconds % 3_600_000)
  minutes = (within_hour / 60_000).zero_pad(2)
  seconds = (within_hour / 1000 % 60).zero_pad(2)
  "{milliseconds / 3_600_000}:{minutes}:{seconds}.{(within_hour % 1000).zero_pad(3)}"
}

// Writes \xNN for each byte that isn't UTF-8, could control a terminal or is a space at either end.
// A backslash is doubled, so two different titles never get the same text.
pub fn title(bytes: [u8]) -> Text {
  if bytes.skip(0, ordinary) == bytes.size and bytes.trim().size == bytes.size {
    return bytes.utf8_lossy()
  }

  var shown = "", at = 0
  while at < bytes.size {
    is_at_edge = at == 0 or at == bytes.size - 1
    if bytes.decode_char(at) is some((char, size))
        and not char.is_unsafe_to_print()
        and not (char == ' ' and is_at_edge) {
      if char == '\\' { shown.push('\\') }
      shown.push_char(char)
      at += size
    } else {
      shown.add("\\x{bytes[at].hex(2)}")
      at += 1
    }
  }

  shown
}
