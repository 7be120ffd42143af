// These tests run the real main on a simulated machine.
import csv
import server/scenarios { CommandResult, run_command, start_command, write_file }
import ./station

// Each label covers 100 frames of 10 ms.
fn broadcast() -> List<u8> {
  titles = ["", "Alpha", "Alpha", "Béta", "Béta", "Béta", "Béta", "Alpha"]
  station.stream(station.frames(800, 10), 1000, titles)
}

fn with_tool(scene: fn()) {
  scenarios.run(main, autostart: false, () => {
    write_file("in", broadcast())
    scene()
  })
}

const broadcast_report = """
  Play list
        Start         Time     Ticks  Frames  Label at byte  Track
  0:00:01.000  0:00:02.000  28224000     200           1011  Alpha
  0:00:03.000  0:00:04.000  56448000     400           3043  Béta
  0:00:07.000  0:00:01.000  14112000     100           7107  Alpha

  Totals per track
  Plays         Time     Ticks  Frames  Track
      1  0:00:04.000  56448000     400  Béta
      2  0:00:03.000  42336000     300  Alpha

  Summary
                           Time      Ticks  Frames
  Credited          0:00:07.000   98784000     700
  Unattributed      0:00:01.000   14112000     100
  All valid frames  0:00:08.000  112896000     800

  Ticks are exact, at 14,112,000 a second. Times are rounded down.

  """

test "a sound recording, from a file or from standard input" with scenarios {
  with_tool(() => {
    expected = CommandResult { stdout: broadcast_report }
    expect run_command("in") == expected
    expect run_command("", input: broadcast()) == expected
    expect run_command("-", input: broadcast()) == expected
  })
}

test "damage is located, the rest is still counted, and the exit code is 1" with scenarios {
  var recording = broadcast()
  recording[1011 + 16 + 50] = 0  // A header in Alpha's first play.
  recording[4059 + 8] = 0        // Béta's second label.
  with_tool(() => {
    result = run_command("", input: recording)
    expect result.exit_code == 1
    expect result.stderr == """
      playtime: damage at byte 1077: skipped 10 bytes with no valid frame
      playtime: damage at byte 4059: the label that's due here is missing or unreadable
      playtime: damage at byte 4059: skipped 16 bytes with no valid frame

      """
    expect result.stdout.contains("    1  0:00:03.000  42336000     300  Béta\n")
    expect result.stdout.contains("    2  0:00:02.990  42194880     299  Alpha\n")
    expect result.stdout.contains("Unattributed      0:00:02.000   28224000     200\n")
    expect result.stdout.ends_with(
      "Signs of damage: 3. Some airtime may be lost or unattributed.\n"
    )
  })
}

test "ragged ends are noted, but aren't damage" with scenarios {
  with_tool(() => {
    result = run_command("", input: station.stream(station.frames(30, 10), 92, ["A"])[21..211])
    expect result.exit_code == 0
    expect result.stderr == """
      playtime: note at byte 0: skipped 1 byte before the first frame
      playtime: note at byte 183: the recording ends 4 bytes into a frame
      playtime: note at byte 187: the recording ends 3 bytes into a label

      """
  })
}

// 1,152 samples at 44,100 a second, which is 368,640 ticks.
fn long_frames(count: Int, size: Int) -> List<u8> {
  List.filled(count, station.frame(size, 0x77)).join([])
}

test "a long recording with no label is damaged, even if a broadcast follows" with scenarios {
  unlabeled = long_frames(9000, 400)
  with_tool(() => {
    alone = run_command("", input: unlabeled)
    followed = run_command("", input: unlabeled + station.block("A", 16_000) + long_frames(40, 400))
    for result in [alone, followed] {
      expect result.exit_code == 1
      expect result.stderr == "playtime: damage at byte 0: no label in the first 3,600,000 bytes\n"
      expect result.stdout.contains("Unattributed      0:03:55.102  3317760000    9000\n")
      expect result.stdout.contains("Signs of damage: 1.")
    }

    expect followed.stdout.contains("0:00:01.044  14745600      40        3600000  A\n")
    expect followed.stdout.contains("    1  0:00:01.044  14745600      40  A\n")
  })
}

const empty_report = """
  Play list
  Start  Time  Ticks  Frames  Label at byte  Track

  Totals per track
  Plays  Time  Ticks  Frames  Track

  Summary
                           Time  Ticks  Frames
  Credited          0:00:00.000      0       0
  Unattributed      0:00:00.000      0       0
  All valid frames  0:00:00.000      0       0

  Ticks are exact, at 14,112,000 a second. Times are rounded down.

  """

fn only_damage(signs: [Str]) -> CommandResult {
  CommandResult {
    exit_code: 1,
    stdout: empty_report
      + "Signs of damage: {signs.size}. Some airtime may be lost or unattributed.\n",
    stderr: signs.map(sign => "playtime: damage at byte 0: {sign}\n").join(""),
  }
}

test "66,065 bytes may come before the first label, and no more" with scenarios {
  too_late = "no label in the first 66,066 bytes"
  ending = "LABL@@\u{7}Song 18-uI3.........."
  with_tool(() => {
    expect run_command("", input: ".".repeat(66_065))
      == only_damage(["skipped 66,065 bytes with no valid frame"])
    expect run_command("", input: ".".repeat(66_066))
      == only_damage(["skipped 66,066 bytes with no valid frame", too_late])

    write_file("day.rec", ".".repeat(66_065) + ending)
    expect run_command("day.rec") == only_damage(["skipped 66,075 bytes with no valid frame"])
    write_file("day.rec", ".".repeat(66_066) + ending)
    expect run_command("day.rec")
      == only_damage(["skipped 66,076 bytes with no valid frame", too_late])
  })
}

test "the longest sound stretch with no whole block isn't said to lack a label" with scenarios {
  whole = station.stream(long_frames(258, 255), 65_535, ["z".repeat(255)])
  with_tool(() => {
    result = run_command("", input: whole[1..66_066])
    expect result.stdout.contains("Unattributed      0:00:06.713  94740480     257\n")
    expect not result.stderr.contains("no label")
  })
}

test "an empty recording has no time" with scenarios {
  with_tool(() => {
    result = run_command("")
    expect result.exit_code == 0 and result.stderr == ""
    expect result.stdout.contains("All valid frames  0:00:00.000      0       0\n")
  })
}

test "a missing file or a wrong option exits with 2, and prints no report" with scenarios {
  with_tool(() => {
    expect run_command("x")
      == CommandResult { exit_code: 2, stderr: "playtime: \"x\": no such file or folder\n" }
    expect run_command("--wrong in") is CommandResult { exit_code: 2, stdout: "", .. }
    expect run_command("--help").stdout.contains("usage")
  })
}

test "a reader that goes away ends the tool with 141" with scenarios {
  with_tool(() => {
    process = start_command("in")
    process.close_output()
    expect process.wait_for_exit(1m) == 141
  })
}

fn sheet(lines: [Str]) -> CommandResult {
  CommandResult { stdout: "\u{feff}{lines.join("\r\n")}\r\n" }
}

test "each table can be printed for a spreadsheet" with scenarios {
  with_tool(() => {
    expect run_command("--csv plays in") == sheet([
      "kind,start,time,ticks,frames,label_offset,track",
      "play,0:00:01.000,0:00:02.000,28224000,200,1011,Alpha",
      "play,0:00:03.000,0:00:04.000,56448000,400,3043,Béta",
      "play,0:00:07.000,0:00:01.000,14112000,100,7107,Alpha",
      "unattributed,,0:00:01.000,14112000,100,,",
      "all,,0:00:08.000,112896000,800,,",
    ])
    expect run_command("--csv totals in") == sheet([
      "kind,plays,time,ticks,frames,track",
      "track,1,0:00:04.000,56448000,400,Béta",
      "track,2,0:00:03.000,42336000,300,Alpha",
      "unattributed,,0:00:01.000,14112000,100,",
      "all,,0:00:08.000,112896000,800,",
    ])
    expect run_command("--csv other in") is CommandResult { exit_code: 2, stdout: "", .. }
  })
}

test "a title can't run as a formula, turn into a number or add a row" with scenarios {
  recording = station.stream(station.frames(4, 10), 10, ["=1+1", "007", `Hey, "You"`, "a\nall"])
  with_tool(() => {
    expect run_command("--csv totals", input: recording) == sheet([
      "kind,plays,time,ticks,frames,track",
      `"track","1","0:00:00.010","141120","1","'=1+1"`,
      `"track","1","0:00:00.010","141120","1","'007"`,
      `track,1,0:00:00.010,141120,1,"Hey, ""You"""`,
      `track,1,0:00:00.010,141120,1,a\x0aall`,
      "unattributed,,0:00:00.000,0,0,",
      "all,,0:00:00.040,564480,4,",
    ])
  })
}

test "a title that could pass for a date or a time is marked, in the sheets alone" with scenarios {
  marked: List<Str> = [
    "3 AM", "4:30 pm", "December 1963", "MAR12", "21-sep", "Sept. 21, 1978", "7/11", "'3 AM",
  ]
  unmarked: List<Str> = ["May", "1999", "Mayday 1", "Maroon 5", "3 AM Eternal", "May 1!"]
  titles = marked + unmarked
  recording = station.stream(long_frames(titles.size, 20), 20, titles)
  with_tool(() => {
    for name in ["plays", "totals"] {
      text = run_command("--csv {name}", input: recording).stdout
      cells = csv.rows(text, ',').map(row => row[row.size - 1])
      expect cells[1..cells.size - 2]
        == marked.map(title => "'{title}") + unmarked.map(title => "{title}")
    }

    text = run_command("", input: recording).stdout
    for title in titles { expect text.count("  {title}\n") == 2 }
  })
}
