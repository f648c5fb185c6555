#!/usr/bin/env python3
# Makes a drive's image with data of several kinds, from real files in the folders that it's given.
import argparse
import json
import os
import random
import sqlite3
import zlib

rng = random.Random(1)
SOURCE_ENDINGS = (".c", ".h", ".go", ".py", ".rs", ".js")


def files_in(folders):
    paths = [
        os.path.join(parent, name)
        for folder in folders
        for parent, _, names in sorted(os.walk(folder))
        for name in sorted(names)
    ]
    return [path for path in paths if os.path.isfile(path) and not os.path.islink(path)]


def read(path, size=-1):
    with open(path, "rb") as file:
        return file.read(size)


def from_somewhere(paths):
    start = rng.randrange(len(paths))
    return map(read, paths[start:] + paths[:start])


def source_text():
    return from_somewhere(sources)


def executables():
    for program in from_somewhere(programs):
        yield program[rng.randrange(len(program)) // 4096 * 4096 if len(program) > 4 << 20 else 0 :]


def small_files():
    return (data + bytes(-len(data) % 4096) for data in from_somewhere(small))


def compressed():
    return (zlib.compress(data, 1) for data in rng.choice([source_text, executables])())


def zeros():
    while True:
        yield bytes(4096)


def json_logs():
    ms = rng.randrange(10**9)
    while True:
        ms += rng.randrange(200)
        entry = {
            "time": f"2027-01-07T{ms // 3600_000 % 24:02}:{ms // 60_000 % 60:02}:{ms % 60_000 / 1000:06.3f}Z",
            "level": rng.choices(["info", "debug", "warn", "error"], [20, 6, 2, 1])[0],
            "service": rng.choice(words[:8]),
            "request": f"{rng.getrandbits(48):012x}",
            "path": f"/api/{rng.choice(words[:30])}/{rng.randrange(10_000)}",
            "status": rng.choices([200, 201, 404, 500], [30, 4, 2, 1])[0],
            "ms": int(rng.expovariate(1 / 40)),
            "message": " ".join(rng.choices(words[:60], k=rng.randint(1, 4))),
        }
        yield json.dumps(entry).encode() + b"\n"


def database_pages():
    while True:
        database = sqlite3.connect(":memory:")
        database.execute("create table orders (id integer primary key, user, name, note, price, at)")
        database.execute("create index by_user on orders (user)")
        rows = (
            (
                rng.randrange(50_000),
                f"{rng.choice(words)}@{rng.choice(words[:6])}.example",
                " ".join(rng.choices(words[:400], k=rng.randrange(8))),
                rng.randrange(100_000) / 100,
                1_800_000_000 + 7 * n,
            )
            for n in range(10_000)
        )
        database.executemany("insert into orders values (null, ?, ?, ?, ?, ?)", rows)
        database.commit()
        yield database.serialize()


SHARES = {
    source_text: 14,
    json_logs: 14,
    database_pages: 14,
    executables: 14,
    small_files: 14,
    compressed: 20,
    zeros: 10,
}

parser = argparse.ArgumentParser()
parser.add_argument("image")
parser.add_argument("folders", nargs="+", help="where to find source files and ELF executables")
parser.add_argument("--megabytes", type=int, default=512)
parser.add_argument("--only", choices=[kind.__name__ for kind in SHARES])
options = parser.parse_args()

paths = files_in(options.folders)
sources = [path for path in paths if path.endswith(SOURCE_ENDINGS)]
small = [path for path in sources if os.path.getsize(path) < 6000]
programs = [path for path in paths if read(path, 4) == b"\x7fELF"]
words = ["".join(rng.choices("etaoinshrdlucmfw", k=rng.randint(3, 9))) for _ in range(3000)]

written = {kind: 0 for kind in SHARES if options.only in (None, kind.__name__)}
with open(options.image, "wb") as image:
    while (left := (options.megabytes << 20) - image.tell()) > 0:
        # Of two kinds, the one that's further behind its share goes next.
        kind = min(rng.choices(list(written), k=2), key=lambda kind: written[kind] / SHARES[kind])
        size = min(int(2 ** rng.uniform(14, 22)) // 4096 * 4096, left)
        stretch = bytearray()
        for part in kind():
            stretch += part
            if len(stretch) >= size:
                break
        written[kind] += image.write(stretch[:size].ljust(size, b"\0"))

for kind, size in written.items():
    print(f"{kind.__name__}: {size >> 20} MB")
