#!/usr/bin/env python3
"""Compares the built program with a day-by-day reference, on tables that take many pages."""
import csv
from collections import defaultdict
from datetime import date

from helpers import load_invented, muster, rows

SHEETS = ["seafarers", "certificates", "berths", "requirements", "substitutes"]


def days(first, last):
    """Returns a set of days, with one bit for each day from the year 2000."""
    start, end = (date.fromisoformat(day).toordinal() - 730120 for day in (first, last))
    return (1 << end + 1) - (1 << start)


def expected(tables, allowed):
    """Returns the uncovered days of each requirement, for each berth and listed person."""
    held = defaultdict(int)
    for person, kind, first, last in tables["certificates"]:
        held[person, kind] |= days(first, last)
    answer = {}
    for berth, first, last in tables["berths"]:
        voyage = days(first, last)
        kinds = [kind for owner, kind in tables["requirements"] if owner == berth]
        for person, _ in tables["seafarers"]:
            gaps = {}
            for kind in kinds:
                missing = voyage & ~held.get((person, kind), 0)
                for required, substitute in tables["substitutes"]:
                    if required == kind:
                        missing &= ~held.get((person, substitute), 0)
                if missing:
                    gaps[kind] = missing
            if len(gaps) <= allowed:
                answer[berth, person] = gaps
    return answer


def compare(tables):
    assert muster("verify", "db") == "ok\n"
    for allowed in range(3):
        answer = expected(tables, allowed)
        assert answer
        for method in ["counting", "bitmaps", "probing"]:
            found = {}
            output = muster("find", "db", "--csv", "-m", str(allowed), "--method", method)
            order = defaultdict(list)
            for berth, person, _, missing, kind, first, last in rows(output):
                order[berth].append((int(missing), person, kind, first))
                gaps = found.setdefault((berth, person), {})
                if kind:
                    gaps[kind] = gaps.get(kind, 0) | days(first, last)
            assert found == answer, (allowed, method)
            assert all(lines == sorted(lines) for lines in order.values()), (allowed, method)


load_invented("db", "--seafarers", "5000", "--berths", "48")
tables = {sheet: rows(open(f"invented/{sheet}.csv", encoding="utf-8").read()) for sheet in SHEETS}
compare(tables)

revoked = {tuple(row) for row in tables["certificates"][::11]}
with open("revoked.csv", "w", encoding="utf-8") as file:
    csv.writer(file).writerows([("seafarer", "certificate", "valid_from", "valid_until"), *revoked])
muster("remove", "db", "revoked.csv")
tables["certificates"] = [row for row in tables["certificates"] if tuple(row) not in revoked]
compare(tables)

# So few are kept as recent certificates, and merged by each query.
restored = sorted(revoked)[::7]
with open("restored.csv", "w", encoding="utf-8") as file:
    csv.writer(file).writerows([("seafarer", "certificate", "valid_from", "valid_until"), *restored])
muster("add", "db", "restored.csv")
tables["certificates"] += restored
compare(tables)
