"""Writes a made-up week of one station at 128 kbit/s to standard output. It's about 10 GB.

    python3 demo/week.py [--plays 3000] > week.rec
"""
import argparse
import functools
import random
import sys

import station

INTERVAL = 16000
FRAME_SIZES = range(200, 641)
TRACK_COUNT = 1200
PLAYS_PER_FAULT = 6
MAX_FAULT_SIZE = 5000

# A sample rate and the samples in a frame, each as often as it's used.
ENCODINGS = [(44100, 1152)] * 12 + [(48000, 1152)] * 6 + [(32000, 1024), (22050, 576)]


@functools.cache
def headers(encoding):
    return {size: station.header(*encoding, size) for size in FRAME_SIZES}


def audio(rng, noise, encoding, frame_count):
    sizes, by_size = rng.choices(FRAME_SIZES, k=frame_count), headers(encoding)
    start = rng.randrange(len(noise) - sum(sizes))
    sound, at = bytearray(noise[start:start + sum(sizes)]), 0
    for size in sizes:
        sound[at:at + 6] = by_size[size]
        at += size
    return sound


def schedule(rng, play_count):
    """Yields a title, an encoding and a number of frames for each play and each break."""
    tracks = [
        ("".join(rng.choices("abcdefghijklmnop ", k=rng.randint(20, 60))), rng.choice(ENCODINGS))
        for _ in range(TRACK_COUNT)
    ]
    for number in range(play_count):
        title, encoding = tracks[number] if number < TRACK_COUNT else rng.choice(tracks)
        yield title, encoding, rng.randint(4500, 9500)
        if rng.randrange(4) == 0:
            yield "", ENCODINGS[0], rng.randint(1000, 5000)


def damage(rng, stream):
    size = rng.randint(1, MAX_FAULT_SIZE)
    at = rng.randrange(len(stream) - size)
    stream[at:at + size] = rng.choice([b"", rng.randbytes(size)])


def main():
    parser = argparse.ArgumentParser(description="Writes a long recording to standard output.")
    parser.add_argument("--plays", type=int, default=3000, help="how many plays it has")
    options = parser.parse_args()

    rng, until_label = random.Random(1), 0
    noise = rng.randbytes(1 << 25)
    for title, encoding, frame_count in schedule(rng, options.plays):
        sound = audio(rng, noise, encoding, frame_count)
        stream = sound[:until_label]
        for at in range(until_label, len(sound), INTERVAL):
            stream += station.block(title, INTERVAL) + sound[at:at + INTERVAL]
        until_label = (until_label - len(sound)) % INTERVAL
        if title and rng.randrange(PLAYS_PER_FAULT) == 0:
            damage(rng, stream)
        sys.stdout.buffer.write(stream)


if __name__ == "__main__":
    main()
