#!/usr/bin/env python3
"""Runs the built program on 500,000 deadlines, and checks every row by counting days singly."""
import csv
import itertools
import json
import os
import random
import subprocess
import time
from datetime import date, timedelta
from functools import cache

CASES, FILINGS = 100_000, 5
TODAY = date(2027, 1, 14)
KINDS = ["weekends", "holidays", "closures"]
STEP = {"forward": timedelta(1), "backward": timedelta(-1)}
rng = random.Random(1)


def day_near_today(spread):
    return TODAY + timedelta(rng.randint(-spread, spread))


def any_skips():
    return rng.sample(KINDS, rng.randint(0, 3))


HOLIDAYS = {day_near_today(500) for _ in range(33)}
EARLIER = frozenset([date(2026, 12, 30)])
NEW = frozenset(date(2027, 1, day) for day in (8, 11, 12, 13, 15))
RULES = {
    f"rule-{number}": {
        "citation": f"Rule {number}(a)",
        "direction": direction,
        "skips": any_skips(),
        "roll": {"citation": f"Rule {number}(b)", "direction": roll, "before_delivery": rolls_first},
        "delivery": {
            name: {"citation": f"Rule {number}(c)", "days": days, "skips": any_skips()}
            for name, days in [("hand", 0), ("email", 2), ("mail", 5)]
        },
    }
    for number, (direction, roll, rolls_first) in enumerate(itertools.product(STEP, STEP, [True, False]))
}


def is_skipped(day, skips, closures):
    return (
        ("weekends" in skips and day.weekday() >= 5)
        or ("holidays" in skips and day in HOLIDAYS)
        or ("closures" in skips and day in closures)
    )


@cache
def due_date(rule_name, day, period, delivery_name, closures):
    rule = RULES[rule_name]
    delivery = rule["delivery"][delivery_name]
    for left, skips, rolls in [
        (period, rule["skips"], rule["roll"]["before_delivery"]),
        (delivery["days"], delivery["skips"], True),
    ]:
        while left:
            day += STEP[rule["direction"]]
            left -= not is_skipped(day, skips, closures)
        while rolls and is_skipped(day, KINDS, closures):
            day += STEP[rule["roll"]["direction"]]
    return day


def write_sheet(name, header, rows):
    with open(f"court/{name}", "w", newline="") as file:
        csv.writer(file).writerows([header.split(","), *rows])


def read_sheet(name, *columns):
    with open(f"results/{name}", newline="", encoding="utf-8-sig") as file:
        return sorted(tuple(row[column] for column in columns) for row in csv.DictReader(file))


def add_case(case, rows, changes, conflicts):
    """Makes up a case, and adds its rows and what should be reported about them."""
    dates, orders = [], []
    for at in range(FILINGS):
        filing = f"Filing {at}"
        period = rng.choice([0, 1, 5, 7, 14, 21, 30, 60])
        count = (rng.choice(list(RULES)), day_near_today(90), period, rng.choice(["hand", "email", "mail"]))
        was, now = due_date(*count, EARLIER), due_date(*count, EARLIER | NEW)
        fixed = day_near_today(30) if rng.random() < 0.1 else None
        if fixed:
            if now not in (was, fixed):
                conflicts.append((case, filing, str(fixed), "fixed against count"))
            if is_skipped(fixed, KINDS, EARLIER | NEW):
                conflicts.append((case, filing, str(fixed), "fixed on closed day"))
            was = now = fixed
            orders.append(fixed)
        if at == 1 and now < dates[0][2]:
            conflicts.append((case, filing, str(now), "reply before filing"))
        rows.append((case, filing, *count, fixed, "Filing 0" if at == 1 else None))
        dates.append((filing, was, now))

    for filing, was, now in dates:
        if was != now:
            changes.append((case, filing, str(was), str(now)))
            if now < TODAY:
                conflicts.append((case, filing, str(now), "moved into past"))
            for fixed in orders:
                if (was < fixed, was > fixed) != (now < fixed, now > fixed):
                    conflicts.append((case, filing, str(now), "crosses fixed date"))


def main():
    rows, changes, conflicts = [], [], []
    for number in range(CASES):
        add_case(f"CV-2026-{number:06}", rows, changes, conflicts)
    rng.shuffle(rows)

    os.mkdir("court")
    calendar = {"calendar_from": "2026-01-01", "calendar_through": "2028-12-31"}
    with open("court/rules.json", "w") as file:
        json.dump({"court": "Test Court", "weekend": ["saturday", "sunday"], "rules": RULES, **calendar}, file)
    write_sheet("holidays.csv", "date,name", [(day, "Holiday") for day in sorted(HOLIDAYS)])
    closures = [(day, day, "Storm", "new" if day in NEW else "earlier") for day in sorted(EARLIER | NEW)]
    write_sheet("closures.csv", "first,last,name,status", closures)
    write_sheet("cases.csv", "case,filing,rule,start,period,delivery,fixed,answers", rows)

    start = time.monotonic()
    subprocess.run([os.environ["PROGRAM"], "court", "--today", str(TODAY), "--out", "results"], check=True)
    print(f"in {time.monotonic() - start:.2f} s")

    assert read_sheet("changes.csv", "case", "filing", "old_date", "new_date") == sorted(changes)
    assert read_sheet("conflicts.csv", "case", "filing", "date", "conflict") == sorted(conflicts)
    with open("results/notices.txt") as file:
        notices = file.read()
    assert notices.count(" is now due on ") == len(changes)
    assert notices.count("\f") == len({row[0] for row in changes + conflicts})


main()
