#!/usr/bin/env python3
"""Signs 10,000 of a million seafarers on, checks the answers, and prints each step's time."""
import re
import time
from functools import partial

import helpers
from helpers import CERTIFICATES, load_invented, rows

COUNT = 10_000
TIMEOUT = 20

muster = partial(helpers.muster, timeout=TIMEOUT)


def timed(*arguments):
    start = time.monotonic()
    output = muster(*arguments)
    print(f"{time.monotonic() - start:6.3f} s  {' '.join(arguments)}")
    return output


def write(name, header, lines):
    with open(name, "w", encoding="utf-8") as file:
        file.write("\n".join([header, *lines, ""]))


load_invented("db", "--seafarers", "1000000", "--berths", str(COUNT), timeout=TIMEOUT)
voyages = {berth: (first, last) for berth, first, last in rows(muster("dump", "db", "berths"))}
hands = {berth: f"S{100 * n + 1 + n % 97:07}" for n, berth in enumerate(voyages)}
required = rows(muster("dump", "db", "requirements"))
papers = [f"{hands[berth]},{kind},2020-01-01," for berth, kind in required]
write("papers.csv", CERTIFICATES, papers)
write("signons.csv", "seafarer,berth", [f"{person},{berth}" for berth, person in hands.items()])
muster("add", "db", "papers.csv")

BERTH = "SHIP3-MATE"
everyone = muster("find", "db", BERTH, "--csv")
timed("find", "db", BERTH, "-m", "0")
timed("add", "db", "signons.csv")
timed("find", "db", BERTH, "-m", "0")
assert muster("find", "db", BERTH, "--csv", "--with-away") == everyone
in_order = sorted(voyages, key=lambda berth: (voyages[berth], berth))
shown = [(row[0], row[1], row[3]) for row in rows(timed("crew", "db", "--csv"))]
assert shown == [(berth, hands[berth], "0") for berth in in_order]

start, end = voyages[BERTH]
away = {hands[other] for other, (first, last) in voyages.items() if first <= end and start <= last}
away.remove(hands[BERTH])
offered = [row for row in rows(everyone) if row[1] not in away]
for method in ["counting", "bitmaps", "probing"]:
    assert rows(muster("find", "db", BERTH, "--csv", "--method", method)) == offered
left_out = away & {row[1] for row in rows(everyone)}
assert muster("find", "db", BERTH).split("\n", 1)[0].endswith(f", {len(left_out)} away")

# Most of the crew are short without those papers, and have the lines that `find` gives them.
muster("remove", "db", "papers.csv")
problems = rows(timed("crew", "db", "--csv", "--problems"))
assert len({row[0] for row in problems}) > COUNT // 2
for berth in ["SHIP1-MASTER", "SHIP999-COOK"]:
    answer = muster("find", "db", berth, "--csv", "-m", "99")
    own = re.findall(f"\n({berth},{hands[berth]},.*)", answer)
    assert muster("crew", "db", berth, "--csv").splitlines()[1:] == own

timed("remove", "db", "invented/seafarers.csv")
assert muster("dump", "db", "signons") == "seafarer,berth\n"
assert muster("verify", "db") == "ok\n"
