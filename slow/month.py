#!/usr/bin/env python3
"""Times a large agency's month of work: PROGRAM=./muster slow/month.py FOLDER [--check]

It invents the records in FOLDER, unless they're there already. Answers are thrown away. With
--check each phase prints a digest of them, so that two builds can be compared.
"""
import hashlib
import os
import random
import shutil
import subprocess
import sys
import time
from datetime import date, timedelta

SHEETS = ["berths", "certificates", "requirements", "seafarers", "substitutes"]
PROGRAM = os.path.abspath(os.environ["PROGRAM"])
CHECKS = "--check" in sys.argv


def invent():
    command = [PROGRAM, "invent", "crew", "--seafarers", "1000000", "--berths", "120"]
    subprocess.run(command, check=True)
    rng = random.Random(1)
    with open("crew/certificates.csv", encoding="utf-8") as file:
        header = next(file)
        renewed = [row for row in file if rng.random() < 0.01]
    rng.shuffle(renewed)
    for day in range(20):
        with open(f"crew/day{day}.txt", "w", encoding="utf-8") as file:
            file.write(header)
            for row in renewed[day * 2000 : (day + 1) * 2000]:
                person, kind, _, last = row.strip().split(",")
                first = date.fromisoformat(last) + timedelta(rng.choice([1, 1, 1, -20, 4]))
                file.write(f"{person},{kind},{first},{first + timedelta(1825)}\n")


def phase(name, commands):
    start, peak, digest = time.monotonic(), 0, hashlib.sha256()
    for arguments in commands:
        output = subprocess.PIPE if CHECKS else subprocess.DEVNULL
        child = subprocess.Popen([PROGRAM, *arguments], stdout=output)
        while CHECKS and (piece := child.stdout.read(1 << 20)):
            digest.update(piece)
        _, status, usage = os.wait4(child.pid, 0)
        assert status == 0, arguments
        peak = max(peak, usage.ru_maxrss)
    seconds = time.monotonic() - start
    summary = digest.hexdigest()[:16] if CHECKS else ""
    print(f"{name:12} {seconds:7.3f} s {peak // 1024:4} MB {summary}", flush=True)
    return seconds


os.makedirs(sys.argv[1], exist_ok=True)
os.chdir(sys.argv[1])
if not os.path.exists("crew"):
    invent()
shutil.rmtree("db", ignore_errors=True)
with open("crew/berths.csv", encoding="utf-8") as file:
    berths = [row.split(",")[0] for row in file][1:]

total = sum([
    phase("load", [["init", "db"], ["add", "db", *(f"crew/{sheet}.csv" for sheet in SHEETS)]]),
    phase("changes", [["add", "db", f"crew/day{day}.txt"] for day in range(20)]),
    phase("all berths", [["find", "db", "-m", "0"]]),
    phase("each berth", [["find", "db", berth, "-m", "0"] for berth in berths]),
    phase("short, text", [["find", "db", *berths[:12]]]),
    phase("short, CSV", [["find", "db", "--csv", *berths[:12]]]),
])
print(f"{'total':12} {total:7.3f} s")
