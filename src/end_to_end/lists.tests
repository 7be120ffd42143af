// Reading a list and a period, and finding the list's recordings.

import server/scenarios { CommandResult, run_command, write_file }
import ./tool {
  after_noon, damage_line, empty_statement, expect_refusal, noon, outcome, run_period, totals_sheet,
  with_tool,
}

test "a recording is in the list's folder, and its notices have its listed name" with scenarios {
  (from, to) = ("2027-01-01T00:00:00Z", "2027-01-01T00:01:00Z")
  with_tool(() => {
    write_file("jan/list.txt", "\u{feff}{from} tapes/day one.rec\r\n\r\n{from} empty.rec\r\n")
    write_file("jan/tapes/day one.rec", "not audio")
    write_file("jan/empty.rec", "")
    expect run_period(from, to, list: "jan/list.txt")
      == outcome(1, empty_statement(from, to) + damage_line(1), [
        "tapes/day one.rec: damage at byte 0: skipped 9 bytes with no valid frame",
      ])
  })
}

test "a recording named - is a file, and not standard input" with scenarios {
  options = "--list list.txt --from {noon} --to {after_noon(60)} --min-play +030 --csv totals"
  sums = totals_sheet([
    "short,,0:00:00.000,0,0,",
    "unattributed,,0:00:00.000,0,0,",
    "outside,,0:00:00.000,0,0,",
    "overlap,,0:00:00.000,0,0,",
    "all,,0:00:00.000,0,0,",
  ])
  with_tool(() => {
    write_file("-", "x")
    write_file("list.txt", "{noon} -\n")
    expect run_command(options, input: "not audio")
      == outcome(1, sums, ["-: damage at byte 0: skipped 1 byte with no valid frame"])
  })
}

test "a recording that can't be read ends the run, after earlier ones' notices" with scenarios {
  with_tool(() => {
    write_file("a.rec", "not audio")
    write_file("list.txt", "{after_noon(30)} gone.rec\n{noon} a.rec\n")
    expect_refusal(
      run_period(noon, after_noon(60)),
      "playtime: a.rec: damage at byte 0: skipped 9 bytes with no valid frame\n"
        + "playtime: gone.rec: can't read",
    )
  })
}

test "a bad list or period exits with 2, and prints no report" with scenarios {
  (from, to) = ("2027-02-01T00:00:00Z", "2027-03-01T00:00:00Z")
  with_tool(() => {
    expect_refusal(run_period(from, to), `"list.txt": no such file`)
    write_file("list.txt", "2027-02-28T00:00:00Z in\n\n2027-02-29T00:00:00Z in\n")
    expect_refusal(run_period(from, to), "list.txt: line 3: ")
    write_file("list.txt", "\n")
    expect_refusal(run_period(from, to), "no recordings")
    write_file("list.txt", "\n\r\n")
    expect_refusal(run_period(from, to), "the list has no recordings")
    write_file("list.txt", "{from} in\n2030-01-01T00:00:00Z gone.rec")
    expect_refusal(run_period(from, to), "playtime: gone.rec: can't read ")

    write_file("list.txt", "{from} in")
    expect_refusal(run_period("2027-02-01", to), "a real TIME")
    expect_refusal(run_period(from, "2027-02-30T00:00:00Z"), "a real TIME")
    expect_refusal(run_period(to, from), "before --to")
    expect_refusal(run_period(from, "2027-02-01T01:00:00+01:00"), "before --to")
    expect_refusal(run_period(noon, "2027-03-01T13:00:00+01:00"), "--from has to be before --to")
    expect_refusal(run_period(from, to, "in"), "FILE can't")
    expect_refusal(run_period(from, to, "-"), "FILE can't")
    options: List<Text> = ["--list list.txt", "--from {from}", "--to {to}"]
    for option in options {
      expect_refusal(run_command(option), "go together")
      expect_refusal(run_command(options.filter(other => other != option).join(" ")), "go together")
    }
  })
}

test "one name at two times is refused, and both lines are named" with scenarios {
  with_tool(() => {
    write_file("mon.rec", "")
    write_file("tue.rec", "")
    write_file(
      "list.txt",
      "{noon} mon.rec\n2027-03-02T12:00:00Z tue.rec\n\n2027-03-03T12:00:00Z mon.rec\n",
    )
    expect run_period(noon, "2027-03-01T12:01:00Z") == CommandResult {
      exit_code: 2,
      stderr: "playtime: list.txt: line 4: the same name is on line 1, at a different time\n",
    }
  })
}

test "one name at one instant is allowed in any offset, as is another spelling" with scenarios {
  with_tool(() => {
    write_file("mon.rec", "")
    write_file(
      "list.txt",
      "{noon} mon.rec\n2027-03-01T13:00:00+01:00 mon.rec\n2027-03-01T12:00:30Z ./mon.rec\n",
    )
    expect run_period(noon, "2027-03-01T12:01:00Z", "--csv totals") == outcome(0, totals_sheet([
      "unattributed,,0:00:00.000,0,0,",
      "outside,,0:00:00.000,0,0,",
      "overlap,,0:00:00.000,0,0,",
      "all,,0:00:00.000,0,0,",
    ]))
  })
}
