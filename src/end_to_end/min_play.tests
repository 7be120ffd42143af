// Plays that are too short to pay for.

import server/scenarios { CommandResult, run_command, write_file }
import ./tool {
  empty_report, expect_refusal, no_time, noon, outcome, rows_of, run_period, sheet, tape,
  totals_sheet, with_tool,
}

const plays_of_30_seconds = "--min-play 30 --csv plays"

test "--min-play takes a whole number from 1 to 3600, and is in the help" with scenarios {
  with_tool(() => {
    for value in ["3601", "0", "-1", "1.5", "30s", "1e2", "0x10", "99999999999999999999", ""] {
      expect_refusal(run_command("--min-play {value}"), "--min-play")
      expect_refusal(run_command("--min-play={value} in"), "--min-play")
    }

    expect run_command("--help").stdout.contains("--min-play SECONDS")
  })
}

test "with --min-play, the row of short plays is there even at zero" with scenarios {
  with_tool(() => {
    row = "Short plays       0:00:00.000      0       0\n"
    expect run_command("--min-play 30")
      == CommandResult { stdout: empty_report.replace("Unattributed", "{row}Unattributed") }

    write_file("day.rec", "not audio")
    sums = totals_sheet(["short,,{no_time},", "unattributed,,{no_time},", "all,,{no_time},"])
    expect run_command("--min-play 3600 --csv totals day.rec")
      == outcome(1, sums, ["damage at byte 0: skipped 9 bytes with no valid frame"])

    write_file("empty.rec", "")
    write_file("list.txt", "{noon} empty.rec\n")
    expect run_period(noon, "2027-03-01T12:01:00Z", "--min-play 1 --csv plays")
      == outcome(0, sheet([
        "kind,start,time,ticks,frames,line,label_offset,track",
        "short,,0:00:00.000,0,0,,,",
        "unattributed,,0:00:00.000,0,0,,,",
        "outside,,0:00:00.000,0,0,,,",
        "overlap,,0:00:00.000,0,0,,,",
        "all,,0:00:00.000,0,0,,,",
      ]))
  })
}

test "a play of just the minimum stays, and a short one joins no others" with scenarios {
  recording = tape([("A", 125), ("J", 20), ("A", 130), ("B", 124)])
  text = """
    Play list
          Start         Time      Ticks  Frames  Label at byte  Track
    0:00:00.000  0:00:32.000  451584000     125              0  A
    0:00:37.120  0:00:33.280  469647360     130           4640  A

    Totals per track
    Plays         Time      Ticks  Frames  Track
        2  0:01:05.280  921231360     255  A

    Summary
                             Time       Ticks  Frames
    Credited          0:01:05.280   921231360     255
    Short plays       0:00:36.864   520224768     144
    Unattributed      0:00:00.000           0       0
    All valid frames  0:01:42.144  1441456128     399

    Ticks are exact, at 14,112,000 a second. Times are rounded down.

    """
  with_tool(() => {
    write_file("day.rec", recording)
    expect run_command("--min-play 32 day.rec") == CommandResult { stdout: text }
    expect run_command("--min-play 32", input: recording) == CommandResult { stdout: text }
    expect rows_of(run_command("--min-play 33 --csv plays day.rec")) == [
      "play 0:00:37.120 469647360 130 4640 A",
      "short 971808768 269",
      "unattributed 0 0",
      "all 1441456128 399",
    ]
  })
}

test "totals that tie are in the order of their first plays that are left" with scenarios {
  recording = tape([("A", 3), ("B", 4), ("A", 4)])
  with_tool(() => {
    expect rows_of(run_command("--min-play 1 --csv totals", input: recording))[..3]
      == ["track 1 14450688 4 B", "track 1 14450688 4 A", "short 10838016 3"]
  })
}

test "an unattributed frame adds nothing to the play around it" with scenarios {
  var recording = tape([("A", 125)])
  recording[1927] = 'Z'
  with_tool(() => {
    expect run_command("--min-play 32 --csv plays", input: recording) == CommandResult {
      stdout: sheet([
        "kind,start,time,ticks,frames,label_offset,track",
        "short,,0:00:31.744,447971328,124,,",
        "unattributed,,0:00:00.256,3612672,1,,",
        "all,,0:00:32.000,451584000,125,,",
      ]),
      exit_code: 1,
      stderr: run_command("", input: recording).stderr,
    }
  })
}

test "a play that goes on into the next recording is measured across both" with scenarios {
  with_tool(() => {
    write_file("a.rec", tape([("J", 25), ("A", 100)]))
    write_file("b.rec", tape([("A", 100), ("J", 25)]))
    write_file("list.txt", "{noon} a.rec\n2027-03-01T12:00:32Z b.rec\n")
    expect rows_of(run_period(noon, "2027-03-01T12:01:30Z", plays_of_30_seconds))[..2]
      == ["play 2027-03-01T12:00:06.400Z 722534400 200 1 800 A", "short 180633600 50"]
  })
}

test "a play's frames outside the period count toward the minimum, but overlap doesn't"
    with scenarios {
  (in_song, in_jingle) = ("2027-03-01T12:00:20Z", "2027-03-01T12:00:50Z")
  with_tool(() => {
    write_file("a.rec", tape([("A", 160), ("J", 80)]))
    write_file("list.txt", "{noon} a.rec\n{noon} a.rec\n")
    expect rows_of(run_period(noon, in_song, plays_of_30_seconds))[..2]
      == ["play 2027-03-01T12:00:00.000Z 285401088 79 1 0 A", "short 0 0"]
    expect rows_of(run_period(in_song, in_jingle, plays_of_30_seconds))[..2]
      == ["continued 2027-03-01T12:00:00.000Z 292626432 81 1 0 A", "short 130056192 36"]
    expect run_period(in_song, in_jingle, "--min-play 30").stdout.contains("""
      Credited          0:00:20.736   292626432      81
      Short plays       0:00:09.216   130056192      36
      Unattributed      0:00:00.000           0       0
      Outside period    0:00:31.488   444358656     123
      Overlap           0:01:01.440   867041280     240
      All valid frames  0:02:02.880  1734082560     480
      """)
  })
}
