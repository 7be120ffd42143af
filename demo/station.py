"""Writes a made-up recording to standard output, as FORMAT.md describes. The sound is noise.

    python3 demo/station.py [--damage] > show.rec
"""
import argparse
import random
import struct
import sys
import zlib

RATES = [8000, 11025, 12000, 16000, 22050, 24000, 32000, 44100, 48000, 88200, 96000]
SAMPLE_COUNTS = [120, 240, 384, 480, 576, 960, 1024, 1152, 2048]

# Each item has a title, a sample rate, the samples in a frame, and a number of frames.
SHOW = [
    ("", 22050, 576, 400),
    ("The Carriers - Night Signal", 44100, 1152, 7000),
    ("Åsa Lind - Longwave", 48000, 1024, 11000),
    ("", 22050, 576, 1200),
    ("The Carriers - Night Signal", 44100, 1152, 6900),
]


def crc8(data):
    remainder = 0
    for byte in data:
        remainder ^= byte
        for _ in range(8):
            remainder = (remainder << 1) ^ (0x107 if remainder & 0x80 else 0)
    return remainder


def header(rate, samples, size):
    fields = struct.pack(">BH", RATES.index(rate) << 4 | SAMPLE_COUNTS.index(samples), size)
    return b"\xff\xa5" + fields + bytes([crc8(fields)])


def block(title, interval):
    text = title.encode()
    data = b"LABL" + struct.pack(">HB", interval, len(text)) + text
    return data + struct.pack(">I", zlib.crc32(data))


def broadcast(frames, interval):
    """Takes a (title, bytes) pair for each frame, and returns the stream."""
    stream, until_label = bytearray(), 0
    for title, frame in frames:
        while frame:
            if until_label == 0:
                stream += block(title, interval)
                until_label = interval
            part, frame = frame[:until_label], frame[until_label:]
            stream += part
            until_label -= len(part)
    return stream


def main():
    parser = argparse.ArgumentParser(description="Writes a made-up recording to standard output.")
    parser.add_argument("--damage", action="store_true", help="lose 5,000 bytes in the second song")
    options = parser.parse_args()

    rng, frames = random.Random(1), []
    for title, rate, samples, count in SHOW:
        for _ in range(count):
            size = 200 + int(rng.random() * 440)
            frames.append((title, header(rate, samples, size) + rng.randbytes(size - 6)))

    stream = broadcast(frames, 16000)
    if options.damage:
        del stream[5_000_000:5_005_000]
    sys.stdout.buffer.write(stream)


if __name__ == "__main__":
    main()
