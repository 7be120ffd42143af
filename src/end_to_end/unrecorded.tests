// A period's holes and short pauses.

import random
import server/scenarios { CommandResult, write_file }
import ./tool {
  after_noon, damage_line, empty_statement, outcome, pause_note, run_period, sheet, tape, told,
  with_tool,
}

// Lists a recording of 32 seconds at each start. The times are in seconds after noon.
fn run_spaced(starts: [Int], to: Int, from: Int = 0) -> CommandResult {
  for start in starts { write_file("{start}.rec", tape([("A", 125)])) }
  write_file("list.txt", starts.map(start => "{after_noon(start)} {start}.rec\n").join(""))
  run_period(after_noon(from), after_noon(to))
}

test "a month with only an empty recording is one hole, and a minute isn't" with scenarios {
  (from, to) = ("2027-03-01T00:00:00+01:00", "2027-04-01T00:00:00+02:00")
  with_tool(() => {
    write_file("empty.rec", "")
    write_file("list.txt", "2027-03-10T06:00:00+01:00 empty.rec\n")
    expect run_period(from, to) == outcome(1, empty_statement(from, to) + damage_line(1), [
      "damage: nothing recorded from 2027-02-28T23:00:00.000Z to 2027-03-31T22:00:00.000Z",
    ])

    write_file("list.txt", "2028-02-29T23:59:00Z empty.rec")
    expect run_period("2028-02-29T23:59:00Z", "2028-02-29T19:00:00-05:00", "--csv plays")
      == outcome(0, sheet([
        "kind,start,time,ticks,frames,line,label_offset,track",
        "unattributed,,0:00:00.000,0,0,,,",
        "outside,,0:00:00.000,0,0,,,",
        "overlap,,0:00:00.000,0,0,,,",
        "all,,0:00:00.000,0,0,,,",
      ]))
  })
}

test "many short pauses are told in one note, and aren't damage" with scenarios {
  with_tool(() => {
    result = run_spaced(List.filled_by(40, at => 92 * at), 3660)
    expect result.exit_code == 0 and result.stderr == told([pause_note("0:39:40.000")])
    expect result.stdout.contains("    1  0:21:20.000  18063360000    5000  A\n")
    expect not result.stdout.contains("damage")
  })
}

test "pauses are told if they're over 60 seconds in all, without the holes" with scenarios {
  with_tool(() => {
    expect run_spaced([0, 92], 124) is CommandResult { exit_code: 0, stderr: "", .. }
    longer = run_spaced([0, 92], 125)
    expect longer.exit_code == 0 and longer.stderr == told([pause_note("0:01:01.000")])

    with_hole = run_spaced([0, 92, 200], 240)
    expect with_hole.exit_code == 1 and with_hole.stdout.contains("Signs of damage: 1.")
    expect with_hole.stderr == told([
      "damage: nothing recorded from 2027-03-01T12:02:04.000Z to 2027-03-01T12:03:20.000Z",
      pause_note("0:01:08.000"),
    ])
  })
}

test "each unrecorded second is in a hole or the note, unless at most 60 are left" (seed: Int)
    with scenarios {
  var rng = random.new(seed)
  starts = List.filled_by(1 + rng.below(7), _ => rng.below(400))
  from = rng.below(150)
  to = from + 1 + rng.below(350)
  with_tool(() => {
    var notices = List<Text>(), left = 0, quiet_from = from
    for second in from..=to {
      if second < to and not starts.any(start => start <= second < start + 32) { continue }
      if second - quiet_from > 60 {
        span = "{after_noon(quiet_from)} to {after_noon(second)}".replace("Z", ".000Z")
        notices.push("damage: nothing recorded from {span}")
      } else {
        left += second - quiet_from
      }

      quiet_from = second + 1
    }

    result = run_spaced(starts, to, from)
    expect result.exit_code == Int(not notices.is_empty())
    if left > 60 {
      notices.push(pause_note("0:0{left / 60}:{(left % 60).zero_pad(2)}.000"))
    }

    expect result.stderr == told(notices)
  })
}

test "a hole before 1970 is told in UTC, after the recording's own damage" with scenarios {
  (from, to) = ("1970-01-01T00:00:00+14:00", "1970-01-01T00:01:01+14:00")
  row = "Short plays       0:00:00.000      0       0\n"
  report = empty_statement(from, to).replace("Unattributed", "{row}Unattributed") + damage_line(2)
  with_tool(() => {
    write_file("a.rec", "not audio")
    write_file("list.txt", "{from} a.rec\n")
    expect run_period(from, to, "--min-play 30") == outcome(1, report, [
      "a.rec: damage at byte 0: skipped 9 bytes with no valid frame",
      "damage: nothing recorded from 1969-12-31T10:00:00.000Z to 1969-12-31T10:01:01.000Z",
    ])
  })
}
