// The tables for a spreadsheet, and the marks on their titles.

import csv
import server/scenarios { CommandResult, run_command }
import /src/station { about_26_ms }
import ./tool { outcome, run_totals, sheet, tape, totals_sheet, with_tool }

// The titles as they're read back from a sheet that has two sums.
fn title_cells(text: Str) -> List<Text> {
  rows = csv.rows(text, ',')
  rows[1..rows.size - 2].map(row => row[row.size - 1])
}

test "each table can be printed for a spreadsheet" with scenarios {
  with_tool(() => {
    expect run_command("--csv plays in") == outcome(0, sheet([
      "kind,start,time,ticks,frames,label_offset,track",
      "play,0:00:01.000,0:00:02.000,28224000,200,1011,Alpha",
      "play,0:00:03.000,0:00:04.000,56448000,400,3043,Béta",
      "play,0:00:07.000,0:00:01.000,14112000,100,7107,Alpha",
      "unattributed,,0:00:01.000,14112000,100,,",
      "all,,0:00:08.000,112896000,800,,",
    ]))
    expect run_command("--csv totals in") == outcome(0, totals_sheet([
      "track,1,0:00:04.000,56448000,400,Béta",
      "track,2,0:00:03.000,42336000,300,Alpha",
      "unattributed,,0:00:01.000,14112000,100,",
      "all,,0:00:08.000,112896000,800,",
    ]))
    expect run_command("--csv other in") is CommandResult { exit_code: 2, stdout: "", .. }
  })
}

test "a title can't run as a formula, turn into a number or add a row" with scenarios {
  recording = station.stream(station.frames(4, 10), 10, ["=1+1", "007", `Hey, "You"`, "a\nall"])
  with_tool(() => {
    expect run_totals(recording) == outcome(0, totals_sheet([
      `"track","1","0:00:00.010","141120","1","'=1+1"`,
      `"track","1","0:00:00.010","141120","1","'007"`,
      `track,1,0:00:00.010,141120,1,"Hey, ""You"""`,
      `track,1,0:00:00.010,141120,1,a\x0aall`,
      "unattributed,,0:00:00.000,0,0,",
      "all,,0:00:00.040,564480,4,",
    ]))
  })
}

test "a title that could pass for a date or a time is marked, in the sheets alone" with scenarios {
  marked: List<Str> = [
    "3 AM", "4:30 pm", "December 1963", "MAR12", "21-sep", "Sept. 21, 1978", "7/11", "'3 AM",
  ]
  unmarked: List<Str> = ["May", "1999", "Mayday 1", "Maroon 5", "3 AM Eternal", "May 1!"]
  titles = marked + unmarked
  recording = station.stream(station.frames(titles.size, 20, about_26_ms), 20, titles)
  with_tool(() => {
    for name in ["plays", "totals"] {
      expect title_cells(run_command("--csv {name}", input: recording).stdout)
        == marked.map(title => "'{title}") + unmarked.map(title => "{title}")
    }

    text = run_command("", input: recording).stdout
    for title in titles { expect text.count("  {title}\n") == 2 }
  })
}

test "$5 is marked, but other currencies and a spreadsheet's errors aren't" with scenarios {
  recording = tape([("$5", 2), ("£5", 2), ("€5", 2), ("#N/A", 2)])
  with_tool(() => {
    for name in ["plays", "totals"] {
      result = run_command("--csv {name}", input: recording)
      expect result.exit_code == 0 and result.stderr == ""
      expect title_cells(result.stdout) == ["'$5", "£5", "€5", "#N/A"]
    }
  })
}
