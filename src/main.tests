// The real main on a simulated machine. The tests of each larger subject are in end_to_end/.
import random
import server/scenarios { CommandResult, run_command, start_command, write_file }
import ./end_to_end/tool {
  after_noon, broadcast, damage_line, empty_report, empty_statement, expect_refusal, no_time, noon,
  outcome, pause_note, rows_of, run_period, sheet, tape, told, totals_sheet, with_tool,
}

const broadcast_report = """
  Play list
        Start         Time     Ticks  Frames  Label at byte  Track
  0:00:01.000  0:00:02.000  28224000     200           1011  Alpha
  0:00:03.000  0:00:04.000  56448000     400           3043  Béta
  0:00:07.000  0:00:01.000  14112000     100           7107  Alpha

  Totals per track
  Plays         Time     Ticks  Frames  Track
      1  0:00:04.000  56448000     400  Béta
      2  0:00:03.000  42336000     300  Alpha

  Summary
                           Time      Ticks  Frames
  Credited          0:00:07.000   98784000     700
  Unattributed      0:00:01.000   14112000     100
  All valid frames  0:00:08.000  112896000     800

  Ticks are exact, at 14,112,000 a second. Times are rounded down.

  """

test "a sound recording, from a file or from standard input" with scenarios {
  with_tool(() => {
    expected = CommandResult { stdout: broadcast_report }
    expect run_command("in") == expected
    expect run_command("", input: broadcast()) == expected
    expect run_command("-", input: broadcast()) == expected
  })
}

test "an empty recording has no time" with scenarios {
  with_tool(() => {
    result = run_command("")
    expect result.exit_code == 0 and result.stderr == ""
    expect result.stdout.contains("All valid frames  0:00:00.000      0       0\n")
  })
}

test "a missing file or a wrong option exits with 2, and prints no report" with scenarios {
  with_tool(() => {
    expect run_command("x")
      == CommandResult { exit_code: 2, stderr: "playtime: \"x\": no such file or folder\n" }
    expect run_command("--wrong in") is CommandResult { exit_code: 2, stdout: "", .. }
    expect run_command("--help").stdout.contains("usage")
  })
}

test "a reader that goes away ends the tool with 141" with scenarios {
  with_tool(() => {
    process = start_command("in")
    process.close_output()
    expect process.wait_for_exit(1m) == 141
  })
}

test "a month with only an empty recording is one hole, and a minute isn't" with scenarios {
  (from, to) = ("2027-03-01T00:00:00+01:00", "2027-04-01T00:00:00+02:00")
  with_tool(() => {
    write_file("empty.rec", "")
    write_file("list.txt", "2027-03-10T06:00:00+01:00 empty.rec\n")
    expect run_period(from, to) == outcome(1, empty_statement(from, to) + damage_line(1), [
      "damage: nothing recorded from 2027-02-28T23:00:00.000Z to 2027-03-31T22:00:00.000Z",
    ])

    write_file("list.txt", "2028-02-29T23:59:00Z empty.rec")
    expect run_period("2028-02-29T23:59:00Z", "2028-02-29T19:00:00-05:00", "--csv plays")
      == outcome(0, sheet([
        "kind,start,time,ticks,frames,line,label_offset,track",
        "unattributed,,0:00:00.000,0,0,,,",
        "outside,,0:00:00.000,0,0,,,",
        "overlap,,0:00:00.000,0,0,,,",
        "all,,0:00:00.000,0,0,,,",
      ]))
  })
}

test "a recording is in the list's folder, and its notices have its listed name" with scenarios {
  (from, to) = ("2027-01-01T00:00:00Z", "2027-01-01T00:01:00Z")
  with_tool(() => {
    write_file("jan/list.txt", "\u{feff}{from} tapes/day one.rec\r\n\r\n{from} empty.rec\r\n")
    write_file("jan/tapes/day one.rec", "not audio")
    write_file("jan/empty.rec", "")
    expect run_period(from, to, list: "jan/list.txt")
      == outcome(1, empty_statement(from, to) + damage_line(1), [
        "tapes/day one.rec: damage at byte 0: skipped 9 bytes with no valid frame",
      ])
  })
}

test "a bad list or period exits with 2, and prints no report" with scenarios {
  (from, to) = ("2027-02-01T00:00:00Z", "2027-03-01T00:00:00Z")
  with_tool(() => {
    expect_refusal(run_period(from, to), `"list.txt": no such file`)
    write_file("list.txt", "2027-02-28T00:00:00Z in\n\n2027-02-29T00:00:00Z in\n")
    expect_refusal(run_period(from, to), "list.txt: line 3: ")
    write_file("list.txt", "\n")
    expect_refusal(run_period(from, to), "no recordings")
    write_file("list.txt", "{from} in\n2030-01-01T00:00:00Z gone.rec")
    expect_refusal(run_period(from, to), "playtime: gone.rec: can't read ")

    write_file("list.txt", "{from} in")
    expect_refusal(run_period("2027-02-01", to), "a real TIME")
    expect_refusal(run_period(from, "2027-02-30T00:00:00Z"), "a real TIME")
    expect_refusal(run_period(to, from), "before --to")
    expect_refusal(run_period(from, "2027-02-01T01:00:00+01:00"), "before --to")
    expect_refusal(run_period(from, to, "in"), "FILE can't")
    expect_refusal(run_period(from, to, "-"), "FILE can't")
    options: List<Text> = ["--list list.txt", "--from {from}", "--to {to}"]
    for option in options {
      expect_refusal(run_command(option), "go together")
      expect_refusal(run_command(options.filter(other => other != option).join(" ")), "go together")
    }
  })
}

test "the song at midnight is one play, whose time the two periods share" with scenarios {
  (before, midnight, after) =
    ("2027-01-31T23:59:00Z", "2027-02-01T00:00:00Z", "2027-02-01T00:01:00Z")
  with_tool(() => {
    write_file("a.rec", tape([("A", 20), ("B", 25)]))
    write_file("b.rec", tape([("B", 20), ("A", 10)]))
    write_file("list.txt", "2027-02-01T01:00:00+01:00 b.rec\n2027-01-31T23:59:50Z a.rec\n")
    expect rows_of(run_period(before, midnight, "--csv plays")) == [
      "play 2027-01-31T23:59:50.000Z 72253440 20 2 0 A",
      "play 2027-01-31T23:59:55.120Z 72253440 20 2 640 B",
      "unattributed 0 0",
      "outside 104767488 29",
      "overlap 21676032 6",
      "all 270950400 75",
    ]
    expect rows_of(run_period(midnight, after, "--csv plays")) == [
      "continued 2027-01-31T23:59:55.120Z 68640768 19 2 640 B",
      "play 2027-02-01T01:00:05.120+01:00 36126720 10 1 640 A",
      "unattributed 0 0",
      "outside 144506880 40",
      "overlap 21676032 6",
      "all 270950400 75",
    ]
    expect rows_of(run_period(midnight, after, "--csv totals"))[..2]
      == ["track 0 68640768 19 B", "track 1 36126720 10 A"]
    expect rows_of(run_period(before, after, "--csv totals"), [pause_note("0:01:42.320")])[..2]
      == ["track 1 140894208 39 B", "track 2 108380160 30 A"]
  })
}

test "a play goes on after 60 seconds that aren't recorded, but not after 61" with scenarios {
  to = "2027-03-01T12:03:00Z"
  with_tool(() => {
    write_file("c.rec", tape([("A", 125)]))
    write_file("copy.rec", tape([("A", 125)]))
    write_file("list.txt", "{noon} c.rec\n2027-03-01T12:01:32Z copy.rec\n")
    expect rows_of(run_period(noon, to, "--csv plays"), [pause_note("0:01:56.000")])[..2]
      == ["play 2027-03-01T12:00:00.000Z 903168000 250 1 0 A", "unattributed 0 0"]

    write_file("list.txt", "{noon} c.rec\n2027-03-01T12:01:33Z copy.rec\n")
    result = run_period(noon, to)
    expect result.exit_code == 1 and result.stdout.count("Z  0:00:32.000  451584000     125") == 2
    expect result.stderr == told([
      "damage: nothing recorded from 2027-03-01T12:00:32.000Z to 2027-03-01T12:01:33.000Z",
    ])
  })
}

test "a repeated line is overlap, and a blank label parts two recordings' plays" with scenarios {
  to = "2027-03-01T12:01:30Z"
  first = "play 2027-03-01T12:00:00.000Z 451584000 125 1 0 A"
  with_tool(() => {
    write_file("c.rec", tape([("A", 125)]))
    write_file("list.txt", "{noon} c.rec\n{noon} c.rec\n")
    expect rows_of(run_period(noon, to, "--csv plays"))
      == [first, "unattributed 0 0", "outside 0 0", "overlap 451584000 125", "all 903168000 250"]

    write_file("d.rec", tape([("", 2), ("A", 123)]))
    write_file("list.txt", "{noon} c.rec\n2027-03-01T12:00:32Z d.rec\n")
    expect rows_of(run_period(noon, to, "--csv plays"))[..3]
      == [first, "play 2027-03-01T12:00:32.512Z 444358656 123 2 62 A", "unattributed 7225344 2"]
  })
}

test "with --min-play, the row of short plays is there even at zero" with scenarios {
  with_tool(() => {
    row = "Short plays       0:00:00.000      0       0\n"
    expect run_command("--min-play 30")
      == CommandResult { stdout: empty_report.replace("Unattributed", "{row}Unattributed") }

    write_file("day.rec", "not audio")
    sums = totals_sheet(["short,,{no_time},", "unattributed,,{no_time},", "all,,{no_time},"])
    expect run_command("--min-play 3600 --csv totals day.rec")
      == outcome(1, sums, ["damage at byte 0: skipped 9 bytes with no valid frame"])

    write_file("empty.rec", "")
    write_file("list.txt", "{noon} empty.rec\n")
    expect run_period(noon, "2027-03-01T12:01:00Z", "--min-play 1 --csv plays")
      == outcome(0, sheet([
        "kind,start,time,ticks,frames,line,label_offset,track",
        "short,,0:00:00.000,0,0,,,",
        "unattributed,,0:00:00.000,0,0,,,",
        "outside,,0:00:00.000,0,0,,,",
        "overlap,,0:00:00.000,0,0,,,",
        "all,,0:00:00.000,0,0,,,",
      ]))
  })
}

test "--min-play takes a whole number from 1 to 3600, and is in the help" with scenarios {
  with_tool(() => {
    for value in ["3601", "0", "-1", "1.5", "30s", "1e2", "0x10", "99999999999999999999", ""] {
      expect_refusal(run_command("--min-play {value}"), "--min-play")
      expect_refusal(run_command("--min-play={value} in"), "--min-play")
    }

    expect run_command("--help").stdout.contains("--min-play SECONDS")
  })
}

test "a play of just the minimum stays, and a short one joins no others" with scenarios {
  recording = tape([("A", 125), ("J", 20), ("A", 130), ("B", 124)])
  text = """
    Play list
          Start         Time      Ticks  Frames  Label at byte  Track
    0:00:00.000  0:00:32.000  451584000     125              0  A
    0:00:37.120  0:00:33.280  469647360     130           4640  A

    Totals per track
    Plays         Time      Ticks  Frames  Track
        2  0:01:05.280  921231360     255  A

    Summary
                             Time       Ticks  Frames
    Credited          0:01:05.280   921231360     255
    Short plays       0:00:36.864   520224768     144
    Unattributed      0:00:00.000           0       0
    All valid frames  0:01:42.144  1441456128     399

    Ticks are exact, at 14,112,000 a second. Times are rounded down.

    """
  with_tool(() => {
    write_file("day.rec", recording)
    expect run_command("--min-play 32 day.rec") == CommandResult { stdout: text }
    expect run_command("--min-play 32", input: recording) == CommandResult { stdout: text }
    expect rows_of(run_command("--min-play 33 --csv plays day.rec")) == [
      "play 0:00:37.120 469647360 130 4640 A",
      "short 971808768 269",
      "unattributed 0 0",
      "all 1441456128 399",
    ]
  })
}

test "totals that tie are in the order of their first plays that are left" with scenarios {
  recording = tape([("A", 3), ("B", 4), ("A", 4)])
  with_tool(() => {
    expect rows_of(run_command("--min-play 1 --csv totals", input: recording))[..3]
      == ["track 1 14450688 4 B", "track 1 14450688 4 A", "short 10838016 3"]
  })
}

test "an unattributed frame adds nothing to the play around it" with scenarios {
  var recording = tape([("A", 125)])
  recording[1927] = 'Z'
  with_tool(() => {
    expect run_command("--min-play 32 --csv plays", input: recording) == CommandResult {
      stdout: sheet([
        "kind,start,time,ticks,frames,label_offset,track",
        "short,,0:00:31.744,447971328,124,,",
        "unattributed,,0:00:00.256,3612672,1,,",
        "all,,0:00:32.000,451584000,125,,",
      ]),
      exit_code: 1,
      stderr: run_command("", input: recording).stderr,
    }
  })
}

const plays_of_30_seconds = "--min-play 30 --csv plays"

test "a play that goes on into the next recording is measured across both" with scenarios {
  with_tool(() => {
    write_file("a.rec", tape([("J", 25), ("A", 100)]))
    write_file("b.rec", tape([("A", 100), ("J", 25)]))
    write_file("list.txt", "{noon} a.rec\n2027-03-01T12:00:32Z b.rec\n")
    expect rows_of(run_period(noon, "2027-03-01T12:01:30Z", plays_of_30_seconds))[..2]
      == ["play 2027-03-01T12:00:06.400Z 722534400 200 1 800 A", "short 180633600 50"]
  })
}

test "a play's frames outside the period count toward the minimum, but overlap doesn't"
    with scenarios {
  (in_song, in_jingle) = ("2027-03-01T12:00:20Z", "2027-03-01T12:00:50Z")
  with_tool(() => {
    write_file("a.rec", tape([("A", 160), ("J", 80)]))
    write_file("list.txt", "{noon} a.rec\n{noon} a.rec\n")
    expect rows_of(run_period(noon, in_song, plays_of_30_seconds))[..2]
      == ["play 2027-03-01T12:00:00.000Z 285401088 79 1 0 A", "short 0 0"]
    expect rows_of(run_period(in_song, in_jingle, plays_of_30_seconds))[..2]
      == ["continued 2027-03-01T12:00:00.000Z 292626432 81 1 0 A", "short 130056192 36"]
    expect run_period(in_song, in_jingle, "--min-play 30").stdout.contains("""
      Credited          0:00:20.736   292626432      81
      Short plays       0:00:09.216   130056192      36
      Unattributed      0:00:00.000           0       0
      Outside period    0:00:31.488   444358656     123
      Overlap           0:01:01.440   867041280     240
      All valid frames  0:02:02.880  1734082560     480
      """)
  })
}

test "one name at two times is refused, and both lines are named" with scenarios {
  with_tool(() => {
    write_file("mon.rec", "")
    write_file("tue.rec", "")
    write_file(
      "list.txt",
      "{noon} mon.rec\n2027-03-02T12:00:00Z tue.rec\n\n2027-03-03T12:00:00Z mon.rec\n",
    )
    expect run_period(noon, "2027-03-01T12:01:00Z") == CommandResult {
      exit_code: 2,
      stderr: "playtime: list.txt: line 4: the same name is on line 1, at a different time\n",
    }
  })
}

test "one name at one instant is allowed in any offset, as is another spelling" with scenarios {
  with_tool(() => {
    write_file("mon.rec", "")
    write_file(
      "list.txt",
      "{noon} mon.rec\n2027-03-01T13:00:00+01:00 mon.rec\n2027-03-01T12:00:30Z ./mon.rec\n",
    )
    expect run_period(noon, "2027-03-01T12:01:00Z", "--csv totals") == outcome(0, totals_sheet([
      "unattributed,,0:00:00.000,0,0,",
      "outside,,0:00:00.000,0,0,",
      "overlap,,0:00:00.000,0,0,",
      "all,,0:00:00.000,0,0,",
    ]))
  })
}

// Lists a recording of 32 seconds at each start. The times are in seconds after noon.
fn run_spaced(starts: [Int], to: Int, from: Int = 0) -> CommandResult {
  for start in starts { write_file("{start}.rec", tape([("A", 125)])) }
  write_file("list.txt", starts.map(start => "{after_noon(start)} {start}.rec\n").join(""))
  run_period(after_noon(from), after_noon(to))
}

test "many short pauses are told in one note, and aren't damage" with scenarios {
  with_tool(() => {
    result = run_spaced(List.filled_by(40, at => 92 * at), 3660)
    expect result.exit_code == 0 and result.stderr == told([pause_note("0:39:40.000")])
    expect result.stdout.contains("    1  0:21:20.000  18063360000    5000  A\n")
    expect not result.stdout.contains("damage")
  })
}

test "pauses are told if they're over 60 seconds in all, without the holes" with scenarios {
  with_tool(() => {
    expect run_spaced([0, 92], 124) is CommandResult { exit_code: 0, stderr: "", .. }
    longer = run_spaced([0, 92], 125)
    expect longer.exit_code == 0 and longer.stderr == told([pause_note("0:01:01.000")])

    with_hole = run_spaced([0, 92, 200], 240)
    expect with_hole.exit_code == 1 and with_hole.stdout.contains("Signs of damage: 1.")
    expect with_hole.stderr == told([
      "damage: nothing recorded from 2027-03-01T12:02:04.000Z to 2027-03-01T12:03:20.000Z",
      pause_note("0:01:08.000"),
    ])
  })
}

test "each unrecorded second is in a hole or the note, unless at most 60 are left" (seed: Int)
    with scenarios {
  var rng = random.new(seed)
  starts = List.filled_by(1 + rng.below(7), _ => rng.below(400))
  from = rng.below(150)
  to = from + 1 + rng.below(350)
  with_tool(() => {
    var notices = List<Text>(), left = 0, quiet_from = from
    for second in from..=to {
      if second < to and not starts.any(start => start <= second < start + 32) { continue }
      if second - quiet_from > 60 {
        span = "{after_noon(quiet_from)} to {after_noon(second)}".replace("Z", ".000Z")
        notices.push("damage: nothing recorded from {span}")
      } else {
        left += second - quiet_from
      }

      quiet_from = second + 1
    }

    result = run_spaced(starts, to, from)
    expect result.exit_code == Int(not notices.is_empty())
    if left > 60 {
      notices.push(pause_note("0:0{left / 60}:{(left % 60).zero_pad(2)}.000"))
    }

    expect result.stderr == told(notices)
  })
}

test "the song at midnight counts once only if both periods list both recordings" with scenarios {
  (midnight, end) = (after_noon(64), after_noon(128))
  minimum = "--min-play 30 --csv totals"
  with_tool(() => {
    write_file("a.rec", tape([("B", 150), ("A", 100)]))
    write_file("b.rec", tape([("A", 100), ("C", 150)]))
    for (from, to, name) in [(noon, midnight[..], "a.rec"), (midnight[..], end[..], "b.rec")] {
      write_file("list.txt", "{from} {name}\n")
      expect rows_of(run_period(from, to, "--csv totals"))[1] == "track 1 361267200 100 A"
      expect rows_of(run_period(from, to, minimum))[1] == "short 361267200 100"
    }

    write_file("list.txt", "{noon} a.rec\n{midnight} b.rec\n")
    for options in ["--csv totals", minimum] {
      expect rows_of(run_period(noon, midnight, options))[1] == "track 1 361267200 100 A"
      expect rows_of(run_period(midnight, end, options))[1] == "track 0 361267200 100 A"
    }
  })
}
