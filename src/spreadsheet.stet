// Writes CSV that a spreadsheet reads without running or changing a title.

import csv
import io
import ./date_titles { could_pass_for_date }
import ./rows { Column, Row }

// The last column has to be the titles.
pub fn write(
  columns: [Column],
  row_count: Size,
  row_at: fn(Size) -> Row,
  add: fn([u8]) fails io.Error,
) {
  var writers = Writers.new(columns.size)
  add("\u{feff}")  // Excel needs this mark to read UTF-8.
  add(writers.line(columns.map(column => "{column.in_sheet}")))
  for at in 0..row_count {
    row = row_at(at)
    add(writers.line(columns.map(column => row.cell(column).text())))
  }
}

type Writers { for_words: csv.Writer, for_dates: csv.Writer }

// As :words, a title such as 007 or 3-4 isn't changed into a number or a date, and as :codes, nor
// is 3 AM. The writer has to add the mark, since it would double one of ours.
fn Writers.new(width: Size) -> Writers {
  others = List.filled(width - 1, csv.ColumnFormat.general)
  Writers {
    for_words: csv.Writer.for_people(',', others + [:words]),
    for_dates: csv.Writer.for_people(',', others + [:codes]),
  }
}

fn Writers.line(edit self, cells: [Text]) -> Text {
  edit writer = if could_pass_for_date(cells[cells.size - 1]) { @for_dates } else { @for_words }
  writer.write_row(cells)
  writer.take_text()
}
