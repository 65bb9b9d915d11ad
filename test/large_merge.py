#!/usr/bin/env python3
"""Merges some of a million seafarers, who are all signed on, and compares every row afterwards."""
import time

from helpers import load_invented, muster

COUNT = 1_000_000

# KEEP and DUPLICATE: far apart each way, side by side, and then someone who was kept before.
MERGES = [(COUNT, 1), (2, COUNT - 1), (500_000, 500_001), (300_001, COUNT)]


def person(n):
    return f"S{n:07}"


def split(table, ids):
    """Returns the lines of a dump that are these people's, as pairs, and the rest as they are."""
    lines = muster("dump", "db", table).splitlines()
    theirs = [tuple(line.split(",", 1)) for line in lines if line[:8] in ids]
    return theirs, hash(tuple(line for line in lines if line[:8] not in ids))


load_invented("db", "--seafarers", str(COUNT))

# Those who are merged each have a day of their own.
days = {n: day for day, n in enumerate(sorted({n for pair in MERGES for n in pair}), 2)}
with open("berths.csv", "w", encoding="utf-8") as berths:
    berths.write("berth,first_day,last_day\n")
    for n in range(1, COUNT + 1):
        berths.write(f"B{n},2027-03-{days.get(n, 1):02},2027-03-{days.get(n, 1):02}\n")
hired = "".join(f"{person(n)},B{n}\n" for n in range(1, COUNT + 1))
muster("add", "db", "berths.csv", "-", text=f"seafarer,berth\n{hired}")

owners = {person(n): person(n) for n in days}
before = {table: split(table, owners) for table in ["seafarers", "certificates", "signons"]}
for keep, duplicate in [map(person, pair) for pair in MERGES]:
    start = time.monotonic()
    assert muster("merge", "db", keep, duplicate) == ""
    print(f"{time.monotonic() - start:6.3f} s  merge db {keep} {duplicate}")
    owners = {was: keep if now == duplicate else now for was, now in owners.items()}

for table, (theirs, others) in before.items():
    theirs_now, others_now = split(table, owners)
    assert len(theirs) >= len(owners) and others_now == others
    if table == "seafarers":
        assert theirs_now == [(who, name) for who, name in theirs if owners[who] == who]
    else:
        assert sorted(theirs_now) == sorted({(owners[who], rest) for who, rest in theirs})
assert muster("verify", "db") == "ok\n"
