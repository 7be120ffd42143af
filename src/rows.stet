// The rows and columns of the report's tables, which the text and the sheets share.

import ./dates { Instant, Zone }
import ./display
import ./ledger { Airtime, Ticks }

pub table Column | heading: Str    | in_sheet: Str {
  kind           | ""              | "kind"
  start          | "Start"         | "start"
  plays          | "Plays"         | "plays"
  time           | "Time"          | "time"
  ticks          | "Ticks"         | "ticks"
  frames         | "Frames"        | "frames"
  line           | "Line"          | "line"
  label_offset   | "Label at byte" | "label_offset"
  track          | "Track"         | "track"
}

// A play, a track's total or a sum.
pub data Row {
  kind: Str,
  airtime: Airtime,
  start: Cell = :blank,
  plays: Cell = :blank,
  line: Cell = :blank,
  label_offset: Cell = :blank,
  title: [u8] = [],
}

pub fn Row.cell(self, column: Column) -> Cell {
  match column {
    :kind => :words(@kind)
    :start => @start
    :plays => @plays
    :time => :duration(@airtime.ticks)
    :ticks => :ticks(@airtime.ticks)
    :frames => :number(@airtime.frames)
    :line => @line
    :label_offset => @label_offset
    :track => :title(@title)
  }
}

// All but a title are shown in ASCII.
pub type Cell =
  | blank
  | words(Str)
  | number(Int)
  | ticks(Ticks)
  | duration(Ticks)
  | date(Instant, read Zone)
  | title([u8])

pub fn Cell.text(self) -> Text {
  match self {
    :blank => ""
    :words(words) => words
    :number(number) => "{number}"
    :ticks(ticks) => "{ticks}"
    :duration(ticks) => display.clock(ticks)
    :date(instant, zone) => dates.show(instant, zone)
    :title(title) => display.title(title)
  }
}
