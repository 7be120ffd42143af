#!/usr/bin/env python3
"""Pipes a recording of over 4 GiB through the built program, and then some hostile ones."""
import csv
import io
import os
import random
import subprocess
import sys
from fractions import Fraction

sys.path.insert(0, os.path.join(os.path.dirname(__file__), "..", "demo"))
import station

INTERVAL = 16000
TICKS_PER_SECOND = 14_112_000


def run(parts, repeats):
    """Returns the exit code, and the rows of the play list."""
    with open("out.csv", "w+b") as out:
        command = [os.environ["PROGRAM"], "--csv", "plays"]
        process = subprocess.Popen(command, stdin=subprocess.PIPE, stdout=out)
        for _ in range(repeats):
            for part in parts:
                process.stdin.write(part)
        process.stdin.close()
        code = process.wait()
        out.seek(0)
        return code, list(csv.DictReader(io.StringIO(out.read().decode("utf-8-sig"))))


def song(title, rng):
    """Returns a stream that ends just where a label is due, and its exact duration in seconds."""
    frames, seconds, left = [], Fraction(0), 200 * INTERVAL
    while left:
        size = left if left < 1000 else rng.randint(6, 800)
        rate, samples = rng.choice(station.RATES), rng.choice(station.SAMPLE_COUNTS)
        frames.append((title, station.header(rate, samples, size) + rng.randbytes(size - 6)))
        seconds += Fraction(samples, rate)
        left -= size
    return station.broadcast(frames, INTERVAL), seconds


def check_long_recording():
    rng, repeats = random.Random(1), 280
    titles = [f"Track {number}" for number in range(5)]
    songs = [song(title, rng) for title in titles]
    code, rows = run([stream for stream, _ in songs], repeats)
    assert code == 0

    expected, offset, total = [], 0, 0
    for title, (stream, seconds) in list(zip(titles, songs)) * repeats:
        expected.append(("play", title, str(offset), seconds * TICKS_PER_SECOND))
        offset += len(stream)
        total += seconds * TICKS_PER_SECOND
    expected += [("unattributed", "", "", 0), ("all", "", "", total)]
    assert offset > 1 << 32
    assert [(r["kind"], r["track"], r["label_offset"], int(r["ticks"])) for r in rows] == expected


def check_hostile_recordings():
    """Each is all false starts. A scanner that went back over its input would never finish."""
    false_header = station.header(44100, 1152, 8191)
    label_after_every_byte = station.broadcast([("A", false_header)], 1)
    for pattern in [b"\xff", b"\xff\xa5", b"LABL\x01\x01\xff", false_header, label_after_every_byte]:
        code, rows = run([pattern * (1_000_000 // len(pattern))], 50)
        assert code == 1, pattern
        assert [(r["kind"], r["ticks"]) for r in rows] == [("unattributed", "0"), ("all", "0")], pattern


check_long_recording()
check_hostile_recordings()
