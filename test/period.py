#!/usr/bin/env python3
"""Makes statements with the built program, on real threads and with real files' names."""
import csv
import io
import os
import subprocess
import sys
from datetime import datetime, timedelta

DEMO = os.path.join(os.path.dirname(__file__), "..", "demo")
sys.path.insert(0, DEMO)
import station

TICKS_PER_SECOND = 14_112_000


def time_at(seconds):
    return (datetime(2027, 1, 1) + timedelta(seconds=seconds)).isoformat() + "Z"


def run(listed, start, end, cores=4, stderr=subprocess.PIPE):
    """Takes each recording's start in seconds and its name, and returns the result and the rows."""
    with open("jan/list.txt", "wb") as out:
        out.writelines(os.fsencode(f"{time_at(seconds)} {name}\n") for seconds, name in listed)
    options = ["--list", "jan/list.txt", "--from", time_at(start), "--to", time_at(end)]
    result = subprocess.run(
        [os.environ["PROGRAM"], *options, "--csv", "totals"],
        stdout=subprocess.PIPE,
        stderr=stderr,
        env={**os.environ, "STET_CORES": str(cores)},
    )
    return result, list(csv.DictReader(io.StringIO(result.stdout.decode("utf-8-sig"))))


def check_boundaries_in_large_files():
    """The show takes 639.564 seconds. Each copy overlaps by more, so the boundaries move."""
    with open("jan/show.rec", "wb") as out:
        subprocess.run([sys.executable, os.path.join(DEMO, "station.py")], stdout=out, check=True)
    starts, start, end = [640 * n - 10 * n * n for n in range(32)], 333, 10_000
    listed = [(seconds, f"show-{seconds}.rec") for seconds in starts]
    for _, name in listed:
        os.link("jan/show.rec", f"jan/{name}")

    expected, covered_to = {kind: [0, 0] for kind in ["outside", "overlap", "all"]}, 0
    for seconds in starts:
        clock = seconds * TICKS_PER_SECOND
        for _, rate, samples, count in station.SHOW:
            ticks = samples * TICKS_PER_SECOND // rate
            for _ in range(count):
                is_held = start * TICKS_PER_SECOND <= clock < end * TICKS_PER_SECOND
                kinds = ["overlap"] if clock < covered_to else [] if is_held else ["outside"]
                for kind in kinds + ["all"]:
                    expected[kind][0] += 1
                    expected[kind][1] += ticks
                clock += ticks
        covered_to = clock

    for cores in [1, 2, 7]:
        result, rows = run(listed, start, end, cores)
        assert (result.returncode, result.stderr) == (0, b"")
        assert {r["kind"]: [int(r["frames"]), int(r["ticks"])] for r in rows[-3:]} == expected
        assert sum(int(r["ticks"]) for r in rows[:-1]) == expected["all"][1]


def check_names():
    second = station.broadcast([("A", station.header(48000, 480, 6))] * 100, 60)
    for name in ["up.rec", "jan/-", os.fsdecode(b"jan/caf\xe9")]:
        with open(name, "wb") as out:
            out.write(second)
    os.symlink("../up.rec", "jan/link")
    os.mkfifo("jan/pipe")
    names = ["../up.rec", os.path.abspath("up.rec"), "link", "pipe", "-", os.fsdecode(b"caf\xe9")]
    with subprocess.Popen(["timeout", "30", "cp", "up.rec", "jan/pipe"]):
        result, rows = run(enumerate(names), 0, 60)
    assert (result.returncode, rows[0]["plays"], rows[0]["frames"]) == (0, "1", "600")

    for name in ["../jan", "gone.rec"]:
        result, rows = run([(0, "link"), (1, name)], 0, 60)
        assert (result.returncode, result.stdout) == (2, b"")
        assert result.stderr.startswith(f"playtime: {name}: can't read ".encode())

    with open("jan/\x1b[2J", "wb") as out:
        out.write(b"junk")
    result, _ = run([(0, "\x1b[2J")], 0, 60)
    assert result.returncode == 1 and b"\x1b" not in result.stderr


def check_lost_notices():
    """These lose a recording's notice, a hole's and the pauses'. The report is still written."""
    cases = [([(0, "list.txt"), (1, "link")], 60), ([(0, "link")], 600), ([(50, "link")], 100)]
    for listed, end in cases:
        with open("/dev/full", "wb") as full:
            result, rows = run(listed, 0, end, stderr=full)
        assert (result.returncode, rows[-1]["frames"]) == (3, "100")


os.mkdir("jan")
check_boundaries_in_large_files()
check_names()
if os.path.exists("/dev/full"):
    check_lost_notices()
