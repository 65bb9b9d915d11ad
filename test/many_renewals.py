#!/usr/bin/env python3
"""A query stays quick when one person has thousands of certificates, however they were added."""
import os
import subprocess
from datetime import date, timedelta

COUNT = 4000  # A shard of 32,000 people has room for this many recent certificates.


def muster(*arguments, given=""):
    command = [os.environ["PROGRAM"], *arguments]
    return subprocess.run(
        command, check=True, input=given, stdout=subprocess.PIPE, encoding="utf-8", timeout=10
    ).stdout


def add(database, header, rows):
    muster("add", database, "-", given="\n".join([header, *rows]))


def day(number):
    return date(2027, 1, 1) + timedelta(number)


def add_days(database, days):
    rows = [f"S0,PASS,{day(number)},{day(number)}" for number in days]
    add(database, "seafarer,certificate,valid_from,valid_until", rows)


def prepare(database, built, recent, last_day):
    muster("init", database)
    add(database, "berth,first_day,last_day", [f"B,{day(0)},{day(last_day)}"])
    add(database, "berth,certificate", ["B,PASS"])
    add(database, "seafarer,name", [f"S{n},Nena" for n in range(32000)])
    add_days(database, built)
    add(database, "seafarer,name", ["S0,Nena"])  # This builds the shard again.
    add_days(database, recent)


prepare("db", range(0, 2 * COUNT, 2), range(1, 2 * COUNT, 2), 2 * COUNT)
assert muster("find", "db", "-m", "0").endswith(": 0 qualified\n")
