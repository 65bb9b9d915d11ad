#!/usr/bin/env python3
"""Loads 1.1 million seafarers who come in no order, in many small files."""
import os
import random

from helpers import muster

COUNT = 1_100_000
EXAMPLE = "S1,Ana Reyes\n"


def write_parts(size):
    os.mkdir(str(size))
    for start in range(0, COUNT, size):
        with open(f"{size}/{start}.csv", "w", encoding="utf-8") as file:
            file.write(header + "".join(shuffled[start:start + size]))
    return [f"{size}/{start}.csv" for start in range(0, COUNT, size)]


muster("invent", "invented", "--seafarers", str(COUNT))
with open("invented/seafarers.csv", encoding="utf-8") as file:
    header, *people = file.readlines()
shuffled = random.Random(1).sample(people, COUNT)

muster("init", "whole")
muster("add", "whole", "invented/seafarers.csv", "invented/certificates.csv")
muster("init", "db")
parts = write_parts(500)
muster("add", "db", *parts, "invented/certificates.csv")
assert muster("verify", "db") == "ok\n"
assert muster("stats", "db") == muster("stats", "whole")

for n, files in enumerate([parts, write_parts(100)]):
    muster("init", f"db{n}")
    muster("add", f"db{n}", "-", text=header + EXAMPLE)
    muster("add", f"db{n}", *files)
    assert muster("dump", f"db{n}", "seafarers") == header + EXAMPLE + "".join(people)
