// The list of recordings that a statement is made from.

import io
import system
import ./dates { Time }

// The name is as it was listed, so a relative one is in the list's folder.
pub data Entry { line: Int, start: Time, name: Text }

// The list is the user's own, and may name a file anywhere.
pub fn Entry.path(self, list_folder: Str) -> Path {
  system.any_path(if @name.starts_with("/") { @name } else { "{list_folder}/{@name}" })
}

pub type Problem = bad_line(Int) | second_time(line: Int, first_line: Int) | no_recordings

pub fn Problem.message(self) -> Text {
  match self {
    :bad_line(line) => "line {line}: expected {dates.time_form}, one space and a file's name"
    :second_time(line, first_line) =>
      "line {line}: the same name is on line {first_line}, at a different time"
    :no_recordings => "the list has no recordings"
  }
}

// Returns the entries in order of starting time, with ties in the list's order.
pub fn read_entries(list: Path) -> List<Entry> {
  // No name is at two different instants.
  claim if succeeds {
    every one in result {
      every other in result {
        if one.name == other.name { one.start.instant == other.start.instant }
      }
    }
  }

  var entries = List<Entry>(), first_by_name = Map<Text, Entry>(), line = 0
  io.reader(list).each_line(text => {
    invariant every entry in entries {
      first_by_name.get(entry.name)?.start.instant == entry.start.instant
    }

    line += 1
    if text.is_empty() { return }
    entry = parse(text, line) else fail Problem.bad_line(line)
    first = first_by_name.get_or_insert(entry.name, entry)
    if first.start.instant != entry.start.instant { fail Problem.second_time(line, first.line) }
    entries.push(entry)
  })

  if entries.is_empty() { fail Problem.no_recordings }
  entries.sort_by(entry => entry.start.instant)
  entries
}

fn parse(text: [u8], line: Int) -> Entry? {
  (start, some(name)) = text.cut(' ') else return none
  if name.is_empty() { return none }
  Entry { line, start: try dates.parse(start), name: system.decode_file_name(name) }
}
