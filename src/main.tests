// These tests run the real main on a simulated machine.
import server/scenarios { CommandResult, run_command, start_command, write_file }
import ./station

// Each label covers 100 frames of 10 ms.
fn broadcast() -> List<u8> {
  titles = ["", "Alpha", "Alpha", "Béta", "Béta", "Béta", "Béta", "Alpha"]
  station.stream(station.frames(800, 10), 1000, titles)
}

fn with_tool(scene: fn()) {
  scenarios.run(main, autostart: false, () => {
    write_file("in", broadcast())
    scene()
  })
}

const broadcast_report = """
  Play list
        Start         Time     Ticks  Frames  Label at byte  Track
  0:00:01.000  0:00:02.000  28224000     200           1011  Alpha
  0:00:03.000  0:00:04.000  56448000     400           3043  Béta
  0:00:07.000  0:00:01.000  14112000     100           7107  Alpha

  Totals per track
  Plays         Time     Ticks  Frames  Track
      1  0:00:04.000  56448000     400  Béta
      2  0:00:03.000  42336000     300  Alpha

  Summary
                           Time      Ticks  Frames
  Credited          0:00:07.000   98784000     700
  Unattributed      0:00:01.000   14112000     100
  All valid frames  0:00:08.000  112896000     800

  Ticks are exact, at 14,112,000 a second. Times are rounded down.

  """

test "a sound recording, from a file or from standard input" with scenarios {
  with_tool(() => {
    expected = CommandResult { stdout: broadcast_report }
    expect run_command("in") == expected
    expect run_command("", input: broadcast()) == expected
    expect run_command("-", input: broadcast()) == expected
  })
}

test "damage is located, the rest is still counted, and the exit code is 1" with scenarios {
  var recording = broadcast()
  recording[1011 + 16 + 50] = 0  // A header in Alpha's first play.
  recording[4059 + 8] = 0        // Béta's second label.
  with_tool(() => {
    result = run_command("", input: recording)
    expect result.exit_code == 1
    expect result.stderr == """
      playtime: damage at byte 1077: skipped 10 bytes with no valid frame
      playtime: damage at byte 4059: the label that's due here is missing or unreadable
      playtime: damage at byte 4059: skipped 16 bytes with no valid frame

      """
    expect result.stdout.contains("    1  0:00:03.000  42336000     300  Béta\n")
    expect result.stdout.contains("    2  0:00:02.990  42194880     299  Alpha\n")
    expect result.stdout.contains("Unattributed      0:00:02.000   28224000     200\n")
    expect result.stdout.ends_with(
      "Signs of damage: 3. Some airtime may be lost or unattributed.\n"
    )
  })
}

test "ragged ends are noted, but aren't damage" with scenarios {
  with_tool(() => {
    result = run_command("", input: station.stream(station.frames(30, 10), 92, ["A"])[21..211])
    expect result.exit_code == 0
    expect result.stderr == """
      playtime: note at byte 0: skipped 1 byte before the first frame
      playtime: note at byte 183: the recording ends 4 bytes into a frame
      playtime: note at byte 187: the recording ends 3 bytes into a label

      """
  })
}

test "an empty recording has no time" with scenarios {
  with_tool(() => {
    result = run_command("")
    expect result.exit_code == 0 and result.stderr == ""
    expect result.stdout.contains("All valid frames  0:00:00.000      0       0\n")
  })
}

test "a missing file or a wrong option exits with 2, and prints no report" with scenarios {
  with_tool(() => {
    expect run_command("x")
      == CommandResult { exit_code: 2, stderr: "playtime: \"x\": no such file or folder\n" }
    expect run_command("--wrong in") is CommandResult { exit_code: 2, stdout: "", .. }
    expect run_command("--help").stdout.contains("usage")
  })
}

test "a reader that goes away ends the tool with 141" with scenarios {
  with_tool(() => {
    process = start_command("in")
    process.close_output()
    expect process.wait_for_exit(1m) == 141
  })
}

fn sheet(lines: [Str]) -> CommandResult {
  CommandResult { stdout: "\u{feff}{lines.join("\r\n")}\r\n" }
}

test "each table can be printed for a spreadsheet" with scenarios {
  with_tool(() => {
    expect run_command("--csv plays in") == sheet([
      "kind,start,time,ticks,frames,label_offset,track",
      "play,0:00:01.000,0:00:02.000,28224000,200,1011,Alpha",
      "play,0:00:03.000,0:00:04.000,56448000,400,3043,Béta",
      "play,0:00:07.000,0:00:01.000,14112000,100,7107,Alpha",
      "unattributed,,0:00:01.000,14112000,100,,",
      "all,,0:00:08.000,112896000,800,,",
    ])
    expect run_command("--csv totals in") == sheet([
      "kind,plays,time,ticks,frames,track",
      "track,1,0:00:04.000,56448000,400,Béta",
      "track,2,0:00:03.000,42336000,300,Alpha",
      "unattributed,,0:00:01.000,14112000,100,",
      "all,,0:00:08.000,112896000,800,",
    ])
    expect run_command("--csv other in") is CommandResult { exit_code: 2, stdout: "", .. }
  })
}

test "a title can't run as a formula, turn into a number or add a row" with scenarios {
  recording = station.stream(station.frames(4, 10), 10, ["=1+1", "007", `Hey, "You"`, "a\nall"])
  with_tool(() => {
    expect run_command("--csv totals", input: recording) == sheet([
      "kind,plays,time,ticks,frames,track",
      `"track","1","0:00:00.010","141120","1","'=1+1"`,
      `"track","1","0:00:00.010","141120","1","'007"`,
      `track,1,0:00:00.010,141120,1,"Hey, ""You"""`,
      `track,1,0:00:00.010,141120,1,a\x0aall`,
      "unattributed,,0:00:00.000,0,0,",
      "all,,0:00:00.040,564480,4,",
    ])
  })
}
