// Writes CSV that a spreadsheet reads without running or changing a title.

import csv
import ./date_titles { could_pass_for_date }

pub type CsvRows { for_words: csv.Writer, for_dates: csv.Writer, width: Size }

// The title comes last. As :words, one such as 007 or 3-4 isn't changed into a number or a date,
// and as :codes, nor is 3 AM. The writer has to add the mark, since it would double one of ours.
pub fn CsvRows.new(width: Size) -> CsvRows {
  others = List.filled(width - 1, csv.ColumnFormat.general)
  CsvRows {
    for_words: csv.Writer.for_people(',', others + [:words]),
    for_dates: csv.Writer.for_people(',', others + [:codes]),
    width,
  }
}

pub fn CsvRows.line(edit self, take cells: List<Text>) -> Text {
  cells.grow_to(@width, "")
  edit writer = if could_pass_for_date(cells[@width - 1]) { @for_dates } else { @for_words }
  writer.write_row(cells)
  writer.take_text()
}
