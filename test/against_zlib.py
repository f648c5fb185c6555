#!/usr/bin/env python3
# Fills pages with the built program, and has zlib decode each one alone. It also checks that the
# pages hold about as much as zlib's do when it recompresses from scratch until a page is full.
import os
import random
import struct
import subprocess
import tempfile
import zlib

rng = random.Random(1)


def prose(size):
    words = ["".join(rng.choices("etaoinshrdlucmfw", k=rng.randint(2, 9))) for _ in range(3000)]
    weights = [1 / rank for rank in range(1, 3001)]
    return " ".join(rng.choices(words, weights, k=size // 3)).encode()[:size]


def records(size):
    rows = (
        (1000 + 3 * n).to_bytes(4, "little") + rng.randbytes(1) + bytes([n % 5, 0, 0])
        for n in range(size // 8)
    )
    return b"".join(rows)


def repeated(size, unit):
    return (unit * (size // len(unit) + 1))[:size]


def count_pages(data, page_size, sector_size):
    """Fills pages with the data, checks each of them, and returns how many there are."""
    data += bytes(-len(data) % sector_size)
    with tempfile.TemporaryDirectory() as folder:
        with open(f"{folder}/input", "wb") as file:
            file.write(data)
        sizes = ["--page", str(page_size), "--sector", str(sector_size)]
        command = [os.environ["PROGRAM"], f"{folder}/input", "--out", f"{folder}/pages", *sizes]
        subprocess.run(command, check=True)
        with open(f"{folder}/pages", "rb") as file:
            image = file.read()

    at = 0
    starts = range(0, len(image), 8 + page_size)
    for start in starts:
        consumed = int.from_bytes(image[start : start + 8], "little")
        page = image[start + 8 : start + 8 + page_size]
        assert len(page) == page_size and consumed % sector_size == 0
        assert consumed + sector_size > min(page_size, len(data) - at)
        if consumed <= page_size:
            held, padding = page[:consumed], page[consumed:]
        else:
            reader = zlib.decompressobj(-15)
            held, padding = reader.decompress(page), reader.unused_data
            assert reader.eof
        assert held == data[at : at + consumed] and not any(padding)
        at += consumed

    assert at == len(data)
    return len(starts)


def count_zlib_pages(data, page_size, sector_size):
    pages = at = 0
    while at < len(data):
        size = page_size
        while at + size < len(data):
            writer = zlib.compressobj(6, zlib.DEFLATED, -15)
            block = writer.compress(data[at : at + size + sector_size]) + writer.flush()
            if len(block) > page_size:
                break
            size += sector_size
        pages += 1
        at += size
    return pages


text, table = prose(1 << 20), records(1 << 20)
for data in [text, table]:
    ours, theirs = count_pages(data, 4096, 512), count_zlib_pages(data, 4096, 512)
    assert ours <= theirs * 1.03, (ours, theirs)

# Short runs that take turns, each with twice the pages that zlib needs for 16 MiB of it.
for pattern, most in [
    (b"\xff" * 16 + bytes(16), 20),
    (b"\xff" * 13 + bytes(13), 20),
    (b"\xff" * 64 + bytes(64), 28),
    (b" " * 32 + bytes(32), 24),
    (b" " * 30 + b"0" * 18 + bytes(16), 24),
    (struct.pack("<h", 16_000) * 24 + struct.pack("<h", -16_000) * 24, 28),
    (repeated(44, b"abc"), 24),
]:
    pages = count_pages(repeated(16 << 20, pattern), 4096, 512)
    assert pages <= most, (pattern, pages)

# One stream has one code table and no padding, so zlib would need at least this many pages.
for _ in range(100):
    width = rng.choice([1, 1, 2, 3, 4, 8])
    longest = rng.choice([20, 60, 200]) * width
    runs = [repeated(rng.randint(1, longest), rng.randbytes(width)) for _ in range(rng.randint(2, 6))]
    data = repeated(2 << 20, b"".join(runs))
    ours, theirs = count_pages(data, 512, 512), len(zlib.compress(data, 6)) / 512
    assert ours <= 2 * theirs, (runs, ours, theirs)

kinds = [text, table, rng.randbytes(1 << 20), bytes(1 << 20)]
mixed = b"".join(
    rng.choice(kinds)[rng.randrange(1 << 19) :][: 1 << rng.randrange(18)] for _ in range(500)
)
for sizes in [(32, 1), (512, 512), (4096, 1), (4096, 520), (16_384, 4096), (1 << 20, 512)]:
    count_pages(mixed, *sizes)

# The most that a page can hold, and the most tokens that it can have.
assert count_pages(bytes(64 << 20), 65_536, 4096) == 1
count_pages(bytes(rng.choices(b"ab", k=1 << 20)), 65_536, 1)
