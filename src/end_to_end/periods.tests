// Plays that meet the end of a period or of a recording, and overlap.

import server/scenarios { write_file }
import /src/station { about_quarter_second }
import ./tool { after_noon, noon, pause_note, rows_of, run_period, tape, told, with_tool }

test "the song at midnight is one play, whose time the two periods share" with scenarios {
  (before, midnight, after) =
    ("2027-01-31T23:59:00Z", "2027-02-01T00:00:00Z", "2027-02-01T00:01:00Z")
  with_tool(() => {
    write_file("a.rec", tape([("A", 20), ("B", 25)]))
    write_file("b.rec", tape([("B", 20), ("A", 10)]))
    write_file("list.txt", "2027-02-01T01:00:00+01:00 b.rec\n2027-01-31T23:59:50Z a.rec\n")
    expect rows_of(run_period(before, midnight, "--csv plays")) == [
      "play 2027-01-31T23:59:50.000Z 72253440 20 2 0 A",
      "play 2027-01-31T23:59:55.120Z 72253440 20 2 640 B",
      "unattributed 0 0",
      "outside 104767488 29",
      "overlap 21676032 6",
      "all 270950400 75",
    ]
    expect rows_of(run_period(midnight, after, "--csv plays")) == [
      "continued 2027-01-31T23:59:55.120Z 68640768 19 2 640 B",
      "play 2027-02-01T01:00:05.120+01:00 36126720 10 1 640 A",
      "unattributed 0 0",
      "outside 144506880 40",
      "overlap 21676032 6",
      "all 270950400 75",
    ]
    expect rows_of(run_period(midnight, after, "--csv totals"))[..2]
      == ["track 0 68640768 19 B", "track 1 36126720 10 A"]
    expect rows_of(run_period(before, after, "--csv totals"), [pause_note("0:01:42.320")])[..2]
      == ["track 1 140894208 39 B", "track 2 108380160 30 A"]
  })
}

test "the song at midnight counts once only if both periods list both recordings" with scenarios {
  (midnight, end) = (after_noon(64), after_noon(128))
  minimum = "--min-play 30 --csv totals"
  with_tool(() => {
    write_file("a.rec", tape([("B", 150), ("A", 100)]))
    write_file("b.rec", tape([("A", 100), ("C", 150)]))
    for (from, to, name) in [(noon, midnight[..], "a.rec"), (midnight[..], end[..], "b.rec")] {
      write_file("list.txt", "{from} {name}\n")
      expect rows_of(run_period(from, to, "--csv totals"))[1] == "track 1 361267200 100 A"
      expect rows_of(run_period(from, to, minimum))[1] == "short 361267200 100"
    }

    write_file("list.txt", "{noon} a.rec\n{midnight} b.rec\n")
    for options in ["--csv totals", minimum] {
      expect rows_of(run_period(noon, midnight, options))[1] == "track 1 361267200 100 A"
      expect rows_of(run_period(midnight, end, options))[1] == "track 0 361267200 100 A"
    }
  })
}

test "a play goes on after 60 seconds that aren't recorded, but not after 61" with scenarios {
  to = "2027-03-01T12:03:00Z"
  with_tool(() => {
    write_file("c.rec", tape([("A", 125)]))
    write_file("copy.rec", tape([("A", 125)]))
    write_file("list.txt", "{noon} c.rec\n2027-03-01T12:01:32Z copy.rec\n")
    expect rows_of(run_period(noon, to, "--csv plays"), [pause_note("0:01:56.000")])[..2]
      == ["play 2027-03-01T12:00:00.000Z 903168000 250 1 0 A", "unattributed 0 0"]

    write_file("list.txt", "{noon} c.rec\n2027-03-01T12:01:33Z copy.rec\n")
    result = run_period(noon, to)
    expect result.exit_code == 1 and result.stdout.count("Z  0:00:32.000  451584000     125") == 2
    expect result.stderr == told([
      "damage: nothing recorded from 2027-03-01T12:00:32.000Z to 2027-03-01T12:01:33.000Z",
    ])
  })
}

test "a repeated line is overlap, and a blank label parts two recordings' plays" with scenarios {
  to = "2027-03-01T12:01:30Z"
  first = "play 2027-03-01T12:00:00.000Z 451584000 125 1 0 A"
  with_tool(() => {
    write_file("c.rec", tape([("A", 125)]))
    write_file("list.txt", "{noon} c.rec\n{noon} c.rec\n")
    expect rows_of(run_period(noon, to, "--csv plays"))
      == [first, "unattributed 0 0", "outside 0 0", "overlap 451584000 125", "all 903168000 250"]

    write_file("d.rec", tape([("", 2), ("A", 123)]))
    write_file("list.txt", "{noon} c.rec\n2027-03-01T12:00:32Z d.rec\n")
    expect rows_of(run_period(noon, to, "--csv plays"))[..3]
      == [first, "play 2027-03-01T12:00:32.512Z 444358656 123 2 62 A", "unattributed 7225344 2"]
  })
}

test "overlap goes to the earlier line, even if that credits nobody" with scenarios {
  with_tool(() => {
    write_file("bare.rec", station.frames(250, 20, about_quarter_second))
    write_file("sound.rec", tape([("A", 125), ("B", 125)]))
    write_file("list.txt", "{noon} bare.rec\n{noon} sound.rec\n")
    expect rows_of(run_period(noon, after_noon(64), "--csv plays")) == [
      "unattributed 903168000 250",
      "outside 0 0",
      "overlap 903168000 250",
      "all 1806336000 500",
    ]

    write_file("list.txt", "{noon} sound.rec\n{noon} bare.rec\n")
    expect rows_of(run_period(noon, after_noon(64), "--csv plays")) == [
      "play 2027-03-01T12:00:00.000Z 451584000 125 1 0 A",
      "play 2027-03-01T12:00:32.000Z 451584000 125 1 4000 B",
      "unattributed 0 0",
      "outside 0 0",
      "overlap 903168000 250",
      "all 1806336000 500",
    ]
  })
}
