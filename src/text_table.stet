// Writes a table as text, a row at a time, with its columns lined up.

import io
import ./rows { Cell, Column, Row }

// The last column may be the titles, which aren't padded.
pub fn write(
  columns: [Column],
  row_count: Size,
  row_at: fn(Size) -> Row,
  add: fn([u8]) fails io.Error,
) {
  widths = columns
    .filter(column => column is not :track)
    .map(column => max(column.heading.size, width_of(column, row_count, row_at)))
  add(line(columns, widths, column => column.heading))
  for at in 0..row_count {
    row = row_at(at)
    add(line(columns, widths, column => row.cell(column).text()))
  }
}

// A larger number is never shorter. So of a column of numbers, it formats only the largest.
fn width_of(column: Column, row_count: Size, row_at: fn(Size) -> Row) -> Size {
  var widest = Cell.blank, largest: i128 = -1
  for at in 0..row_count {
    cell = row_at(at).cell(column)
    measure: i128 = match cell {
      :number(number) => number
      :ticks(ticks) | :duration(ticks) => ticks
      :blank | :words(_) | :date(_, _) | :title(_) => cell.text().size
    }

    if measure > largest { (widest, largest) = (cell, measure) }
  }

  widest.text().size
}

// A row's kind is aligned to the left, and the rest to the right.
fn line(columns: [Column], widths: [Int], text_in: fn(Column) -> Text) -> Text {
  var built = ""
  for at, column in columns {
    text = text_in(column)
    if at > 0 { built.add("  ") }
    if column is :kind { built.add(text) }
    if widths.get(at) is some(width) {
      for _ in text.size..width { built.push(' ') }
    }

    if column is not :kind { built.add(text) }
  }

  built.push('\n')
  built
}
