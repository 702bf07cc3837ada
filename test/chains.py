#!/usr/bin/env python3
"""Runs the built program on single cases of 100,000 rows, which it can't recurse over or compare in pairs."""
import csv
import json
import os
import random
import shutil
import subprocess
import time
from datetime import date, timedelta

ROWS = 100_000
HEADER = "case,filing,rule,start,period,delivery,fixed,answers,counted_from,reset_from"
TODAY = date(2027, 1, 11)
STORM = (date(2027, 1, 12), date(2027, 1, 13))
RULE = {
    "citation": "Rule 6(a)",
    "direction": "forward",
    "skips": ["closures"],
    "roll": {"citation": "Rule 6(c)", "direction": "forward", "before_delivery": True},
    "delivery": {"hand": {"citation": "Rule 6(d)", "days": 0, "skips": []}},
}
RULES = {"rolled": RULE, "open-days": {**RULE, "skips": ["weekends", "closures"]}}


def write_sheet(name, header, rows):
    with open(f"court/{name}", "w", newline="") as file:
        csv.writer(file).writerows([header.split(","), *rows])


def read_sheet(name, columns):
    with open(f"results/{name}", newline="", encoding="utf-8-sig") as file:
        return sorted(tuple(row[column] for column in columns.split(",")) for row in csv.DictReader(file))


def run(rows):
    """Shuffles the rows, and runs the program on them."""
    random.Random(1).shuffle(rows)
    write_sheet("cases.csv", HEADER, rows)
    shutil.rmtree("results", ignore_errors=True)
    command = [os.environ["PROGRAM"], "court", "--today", str(TODAY), "--out", "results"]
    start = time.monotonic()
    outcome = subprocess.run(command, capture_output=True, encoding="utf-8", timeout=30)
    print(f"{len(rows):,} rows in {time.monotonic() - start:.2f} s")
    return outcome


def next_open_day(day, closures):
    day += timedelta(1)
    while day.weekday() >= 5 or day in closures:
        day += timedelta(1)
    return day


def step(at, source):
    """Each step is due on the next open day, by either rule."""
    start = TODAY if source is None else None
    name = None if source is None else f"Step {source}"
    return ("CV-1", f"Step {at}", list(RULES)[at % 2], start, 1, "hand", None, None, name, None)


def hearing(name, was, now):
    return ("CV-1", name, None, None, None, None, now, None, None, was)


def check_chain():
    assert run([step(at, at - 1 if at else None) for at in range(ROWS)]).returncode == 0
    was, now, expected = TODAY, TODAY, []
    for at in range(ROWS):
        was, now = next_open_day(was, ()), next_open_day(now, STORM)
        expected.append((f"Step {at}", str(was), str(now)))
    assert read_sheet("changes.csv", "filing,old_date,new_date") == sorted(expected)
    assert read_sheet("conflicts.csv", "filing") == []


def check_circle():
    """Half of the rows are a circle, and the others lead into it."""
    size = ROWS // 2
    circle = [step(at, (at - 1) % size) for at in range(size)]
    rows, names = circle + [step(at, at - 1) for at in range(size, ROWS)], {row[1] for row in circle}
    outcome = run(rows)
    expected = [
        f'cases.csv: line {line}: "{row[1]}" is counted from itself' for line, row in enumerate(rows, 2) if row[1] in names
    ]
    assert outcome.returncode == 1 and not os.path.exists("results")
    assert outcome.stderr.splitlines() == [*expected, "deadlines: nothing was written"]


def check_resets():
    """Pairs of weekly hearings are all put off by a year and keep their places. The trial passes them all."""
    days = [TODAY + timedelta(weeks=1 + at // 2) for at in range(ROWS)]
    rows = [hearing(f"Hearing {at}", day, day + timedelta(weeks=52)) for at, day in enumerate(days)]
    assert run([*rows, hearing("Trial", TODAY, days[-1] + timedelta(weeks=53))]).returncode == 0
    expected = [(name, "crosses fixed date") for row in rows for name in (row[1], "Trial")]
    assert read_sheet("conflicts.csv", "filing,conflict") == sorted(expected)
    assert read_sheet("changes.csv", "filing") == []
    assert read_sheet("edits.csv", "filing") == sorted([("Trial",), *((row[1],) for row in rows)])


def main():
    os.mkdir("court")
    calendar = {"calendar_from": "2027-01-01", "calendar_through": "2999-12-31"}
    with open("court/rules.json", "w") as file:
        json.dump({"court": "Test Court", "weekend": ["saturday", "sunday"], "rules": RULES, **calendar}, file)
    write_sheet("holidays.csv", "date,name", [])
    write_sheet("closures.csv", "first,last,name,status", [(*STORM, "Storm", "new")])
    check_chain()
    check_circle()
    check_resets()


main()
