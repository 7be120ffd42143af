// Damage in a recording, and the ragged ends that are only noted.

import server/scenarios { run_command, write_file }
import /src/station { about_26_ms, about_quarter_second }
import ./tool {
  broadcast, damage_line, empty_report, no_time, outcome, run_totals, sheet, totals_sheet,
  with_tool,
}

fn all_unattributed(cells: Str) -> Text {
  totals_sheet(["unattributed,,{cells},", "all,,{cells},"])
}

test "damage is located, the rest is still counted, and the exit code is 1" with scenarios {
  var recording = broadcast()
  recording[1011 + 16 + 50] = 0  // A header in Alpha's first play.
  recording[4059 + 8] = 0        // Béta's second label.
  with_tool(() => {
    result = run_command("", input: recording)
    expect result.exit_code == 1
    expect result.stderr == """
      playtime: damage at byte 1077: skipped 10 bytes with no valid frame
      playtime: damage at byte 4059: the label that's due here is missing or unreadable
      playtime: damage at byte 4059: skipped 16 bytes with no valid frame

      """
    expect result.stdout.contains("    1  0:00:03.000  42336000     300  Béta\n")
    expect result.stdout.contains("    2  0:00:02.990  42194880     299  Alpha\n")
    expect result.stdout.contains("Unattributed      0:00:02.000   28224000     200\n")
    expect result.stdout.ends_with(
      "Signs of damage: 3. Some airtime may be lost or unattributed.\n"
    )
  })
}

test "a long recording with no label is damaged, even if a broadcast follows" with scenarios {
  unlabeled = station.frames(9000, 400, about_26_ms)
  labeled = station.block("A", 16_000) + station.frames(40, 400, about_26_ms)
  with_tool(() => {
    alone = run_command("", input: unlabeled)
    followed = run_command("", input: unlabeled + labeled)
    for result in [alone, followed] {
      expect result.exit_code == 1
      expect result.stderr == "playtime: damage at byte 0: no label in the first 3,600,000 bytes\n"
      expect result.stdout.contains("Unattributed      0:03:55.102  3317760000    9000\n")
      expect result.stdout.contains("Signs of damage: 1.")
    }

    expect followed.stdout.contains("0:00:01.044  14745600      40        3600000  A\n")
    expect followed.stdout.contains("    1  0:00:01.044  14745600      40  A\n")
  })
}

test "66,065 bytes may come before the first label, and no more" with scenarios {
  ending = "LABL@@\u{7}Song 18-uI3.........."
  too_late = "damage at byte 0: no label in the first 66,066 bytes"
  (one_sign, two_signs) = (empty_report + damage_line(1), empty_report + damage_line(2))
  with_tool(() => {
    expect run_command("", input: ".".repeat(66_065))
      == outcome(1, one_sign, ["damage at byte 0: skipped 66,065 bytes with no valid frame"])
    expect run_command("", input: ".".repeat(66_066)) == outcome(1, two_signs, [
      "damage at byte 0: skipped 66,066 bytes with no valid frame",
      too_late,
    ])

    write_file("day.rec", ".".repeat(66_065) + ending)
    expect run_command("day.rec")
      == outcome(1, one_sign, ["damage at byte 0: skipped 66,075 bytes with no valid frame"])
    write_file("day.rec", ".".repeat(66_066) + ending)
    expect run_command("day.rec") == outcome(1, two_signs, [
      "damage at byte 0: skipped 66,076 bytes with no valid frame",
      too_late,
    ])
  })
}

test "ragged ends are noted, but aren't damage" with scenarios {
  with_tool(() => {
    result = run_command("", input: station.stream(station.frames(30, 10), 92, ["A"])[21..211])
    expect result.exit_code == 0
    expect result.stderr == """
      playtime: note at byte 0: skipped 1 byte before the first frame
      playtime: note at byte 183: the recording ends 4 bytes into a frame
      playtime: note at byte 187: the recording ends 3 bytes into a label

      """
  })
}

test "a sound recording that ends inside its only label gets just notes" with scenarios {
  audio = station.frames(258, 255, about_quarter_second)

  // This is the longest sound stretch with no whole block, so it isn't said to lack a label.
  longest = station.stream(audio, 65_535, ["z".repeat(255)])[1..=66_065]
  short = station.frames(4, 20, about_quarter_second)[..70] + station.block("Song 18", 70)[..15]
  with_tool(() => {
    expect run_totals(longest) == outcome(0, all_unattributed("0:01:05.792,928456704,257"), [
      "note at byte 0: skipped 265 bytes before the first frame",
      "note at byte 65800: the recording ends 265 bytes into a label",
    ])
    expect run_totals(short) == outcome(0, all_unattributed("0:00:00.768,10838016,3"), [
      "note at byte 60: the recording ends 10 bytes into a frame",
      "note at byte 70: the recording ends 15 bytes into a label",
    ])
    expect run_totals("LABL@@\u{7}Song") == outcome(0, all_unattributed(no_time), [
      "note at byte 0: the recording ends 11 bytes into a label",
    ])
  })
}

test "a label whose damaged size reaches past the end hides no frame or label" with scenarios {
  var recording = station.stream(station.frames(9, 20, about_quarter_second), 60, ["A"])
  recording[78] = 255
  signs: List<Text> = [
    "damage at byte 72: the label that's due here is missing or unreadable",
    "damage at byte 72: skipped 12 bytes with no valid frame",
  ]
  with_tool(() => {
    all_nine = totals_sheet([
      "track,1,0:00:01.536,21676032,6,A",
      "unattributed,,0:00:00.768,10838016,3,",
      "all,,0:00:02.304,32514048,9,",
    ])
    expect run_totals(recording) == outcome(1, all_nine, signs)

    first_six = totals_sheet([
      "track,1,0:00:00.768,10838016,3,A",
      "unattributed,,0:00:00.768,10838016,3,",
      "all,,0:00:01.536,21676032,6,",
    ])
    expect run_totals(recording[..144]) == outcome(1, first_six, signs)

    first_three = totals_sheet([
      "track,1,0:00:00.768,10838016,3,A",
      "unattributed,,0:00:00.000,0,0,",
      "all,,0:00:00.768,10838016,3,",
    ])
    expect run_totals(recording[..89])
      == outcome(0, first_three, ["note at byte 72: the recording ends 17 bytes into a label"])
  })
}

test "a label that reaches past the end is damage if just a valid block follows" with scenarios {
  good = "LABL\u{0}\u{4}\u{7}Song 70h03,"
  with_tool(() => {
    expect run_totals("{good}....LABL@@z{good}") == outcome(1, all_unattributed(no_time), [
      "damage at byte 22: the label that's due here is missing or unreadable",
      "damage at byte 18: skipped 11 bytes with no valid frame",
    ])
  })
}

test "damage and a cut label are both told" with scenarios {
  sums = sheet([
    "kind,start,time,ticks,frames,label_offset,track",
    "unattributed,,0:00:00.000,0,0,,",
    "all,,0:00:00.000,0,0,,",
  ])
  with_tool(() => {
    expect run_command("--csv plays -", input: "LABL\u{0}\u{4}\u{7}Song 70h03,....L")
      == outcome(1, sums, [
        "damage at byte 18: skipped 4 bytes with no valid frame",
        "note at byte 22: the recording ends 1 byte into a label",
      ])
  })
}
