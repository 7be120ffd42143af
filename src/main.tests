// The real main on a simulated machine. The tests of each larger subject are in end_to_end/.
import server/scenarios { CommandResult, run_command, start_command }
import ./end_to_end/tool { broadcast, with_tool }

const broadcast_report = """
  Play list
        Start         Time     Ticks  Frames  Label at byte  Track
  0:00:01.000  0:00:02.000  28224000     200           1011  Alpha
  0:00:03.000  0:00:04.000  56448000     400           3043  Béta
  0:00:07.000  0:00:01.000  14112000     100           7107  Alpha

  Totals per track
  Plays         Time     Ticks  Frames  Track
      1  0:00:04.000  56448000     400  Béta
      2  0:00:03.000  42336000     300  Alpha

  Summary
                           Time      Ticks  Frames
  Credited          0:00:07.000   98784000     700
  Unattributed      0:00:01.000   14112000     100
  All valid frames  0:00:08.000  112896000     800

  Ticks are exact, at 14,112,000 a second. Times are rounded down.

  """

test "a sound recording, from a file or from standard input" with scenarios {
  with_tool(() => {
    expected = CommandResult { stdout: broadcast_report }
    expect run_command("in") == expected
    expect run_command("", input: broadcast()) == expected
    expect run_command("-", input: broadcast()) == expected
  })
}

test "an empty recording has no time" with scenarios {
  with_tool(() => {
    result = run_command("")
    expect result.exit_code == 0 and result.stderr == ""
    expect result.stdout.contains("All valid frames  0:00:00.000      0       0\n")
  })
}

test "a missing file or a wrong option exits with 2, and prints no report" with scenarios {
  with_tool(() => {
    expect run_command("x")
      == CommandResult { exit_code: 2, stderr: "playtime: \"x\": no such file or folder\n" }
    expect run_command("--wrong in") is CommandResult { exit_code: 2, stdout: "", .. }
    expect run_command("--help").stdout.contains("usage")
  })
}

test "a reader that goes away ends the tool with 141" with scenarios {
  with_tool(() => {
    process = start_command("in")
    process.close_output()
    expect process.wait_for_exit(1m) == 141
  })
}
