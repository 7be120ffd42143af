import ./display
import ./ledger { Airtime, Ledger }
import ./report { Report, Sheet, written }

// Each title's cell, as it's read back from the sheet. The titles differ, and none is blank.
fn title_cells(titles: [Text], sheet: Sheet) -> List<Text> {
  var ledger = Ledger.new()
  for title in titles {
    ledger.hear_label(copy title.bytes, 0)
    ledger.add_frames(Airtime { frames: 1, ticks: 1 })
  }

  lines = csv.rows(written(add => Report.of_recording(ledger).write_sheet(sheet, add)), ',')
  lines[1..lines.size - 2].map(row => row[row.size - 1])
}

// Every title that's made of at least one of the pieces, and at most that many.
fn titles_from(pieces: [Str], max_pieces: Int) -> List<Text> {
  var titles = Set<Text>()
  for _ in 0..max_pieces {
    for start in [""] + titles.keys() {
      for piece in pieces { titles.add(start + piece) }
    }
  }

  titles.keys()
}

const months =
  "january february march april may june july august september october november december"

// README.md's rule, a condition at a time.
fn meets_date_rule(shown: Str) -> Bool {
  spelled = shown.bytes.map(byte => if byte.is_letter() { byte.lower_ascii() } else { ' ' })
  shown.bytes.all(byte => byte.is_letter() or byte.is_digit() or " -/:.,".bytes.has(byte))
    and shown.bytes.any(byte => byte.is_digit())
    and shown.bytes.any(byte => byte.is_letter())
    and spelled.words().all(
      word => word == "am"
        or word == "pm"
        or word == "sept"
        or months.words().any(month => word == month or word == month[..3])
    )
}

// It's the library's cell for words, with a mark before a date that has none there.
fn expected_cell(title: Str) -> Text {
  shown = display.title(title)
  var writer = csv.Writer.for_people(',', [:general, :words])
  writer.write_row(["play", shown])
  cell = csv.rows(writer.take_text(), ',')[0][1]
  if meets_date_rule(shown) and not cell.starts_with("'") { "'{cell}" } else { cell }
}

fn check_cells(titles: [Text]) {
  cells = title_cells(titles, each(Sheet.all))
  for at, title in titles { expect cells[at] == expected_cell(title) }
}

test "just the titles that could pass for dates gain a mark, and none gains a second" {
  pieces: List<Str> = [
    "3", "1963", "aM", "PM", "Sept", "MAY", "june", "e", "x", "é", " ", "-", "/", ":", ".", ",",
    "'", "+", "!", "\t",
  ]
  check_cells(titles_from(pieces, 3) + ["May 1,-Jun", "May 1,-5", "1 Jan 2000, 4:30 p.m."])
}

test "of the starts of a month's name, just the whole, three letters and Sept make a date" {
  var titles = Set<Text>()
  for month in months.words() {
    for size in 1..=month.size { titles.add("{month[..size]} 1") }
    titles.add("{month}s 1")
  }

  check_cells(titles.keys())
}

test "no sign but the five makes a date" {
  check_cells(List.filled_by(128, code => "May{Char(u8(code))}1"))
}

test "two different titles never get the same cell" {
  titles = titles_from(["3", "AM", "'", ",", "-", " ", `"`], 5)
  expect Set.of(title_cells(titles, each(Sheet.all))).size == titles.size
}
