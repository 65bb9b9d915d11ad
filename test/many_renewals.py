#!/usr/bin/env python3
"""A query stays quick when one person has thousands of certificates, however they were added."""
from datetime import date, timedelta
from functools import partial

import helpers
from helpers import CERTIFICATES

COUNT = 4000  # A shard of 32,000 people has room for this many recent certificates.

muster = partial(helpers.muster, timeout=10)


def add(database, header, rows):
    muster("add", database, "-", text="\n".join([header, *rows, ""]))


def day(number):
    return date(2027, 1, 1) + timedelta(number)


def add_days(database, days):
    rows = [f"S0,PASS,{day(number)},{day(number)}" for number in days]
    add(database, CERTIFICATES, rows)


def prepare(database, built, recent, last_day):
    muster("init", database)
    add(database, "berth,first_day,last_day", [f"B,{day(0)},{day(last_day)}"])
    add(database, "berth,certificate", ["B,PASS", "B,MEDICAL"])
    add(database, "seafarer,name", [f"S{n},Nena" for n in range(32000)])
    add(database, CERTIFICATES, ["S0,MEDICAL,2027-01-01,"])
    add_days(database, built)
    add(database, "seafarer,name", ["S0,Nena"])  # This builds the shard again.
    add_days(database, recent)


# The recent certificates fill lapses, repeat older ones, or are all that the person has.
SHAPES = [
    (range(0, 2 * COUNT, 2), range(1, 2 * COUNT, 2)),
    (range(2 * COUNT), range(COUNT)),
    ([], range(COUNT)),
]

for shape, (built, recent) in enumerate(SHAPES):
    for uncovered in [0, 1]:
        database, last_day = f"db{shape}-{uncovered}", max([*built, *recent]) + uncovered
        prepare(database, built, recent, last_day)
        gap = f"B,S0,Nena,1,PASS,{day(last_day)},{day(last_day)}"
        for method in ["counting", "bitmaps", "probing"]:
            for missing in [0, 1]:
                answer = muster("find", database, "--csv", "-m", str(missing), "--method", method)
                found = [line for line in answer.splitlines() if line.startswith("B,S0,")]
                assert found == ([gap] * missing if uncovered else ["B,S0,Nena,0,,,"])
