#!/usr/bin/env python3
"""Runs the built program on 500,000 deadlines, and checks every row and notice by counting days singly."""
import csv
import itertools
import json
import os
import random
import re
import shutil
import subprocess
import time
from datetime import date, timedelta
from functools import cache

CASES, FILINGS = 100_000, 5
CASES_HEADER = "case,filing,rule,start,period,delivery,fixed,answers,counted_from,reset_from"
TODAY = date(2027, 1, 14)
KINDS = ["weekends", "holidays", "closures"]
STEP = {"forward": timedelta(1), "backward": timedelta(-1)}
rng = random.Random(1)


def day_near_today(spread):
    return TODAY + timedelta(rng.randint(-spread, spread))


def any_skips():
    return rng.sample(KINDS, rng.randint(0, 3))


HOLIDAYS = {day_near_today(500) for _ in range(33)}
EARLIER = frozenset([date(2026, 12, 30)])
NEW = frozenset(date(2027, 1, day) for day in (8, 11, 12, 13, 15))
RULES = {
    f"rule-{number}": {
        "citation": f"Rule {number}(a)",
        "direction": direction,
        "skips": any_skips(),
        "roll": {"citation": f"Rule {number}(b)", "direction": roll, "before_delivery": rolls_first},
        "delivery": {
            name: {"citation": f"Rule {number}({name})", "days": days, "skips": any_skips()}
            for name, days in [("hand", 0), ("email", 2), ("mail", 5)]
        },
    }
    for number, (direction, roll, rolls_first) in enumerate(itertools.product(STEP, STEP, [True, False]))
}


def is_skipped(day, skips, closures):
    return (
        ("weekends" in skips and day.weekday() >= 5)
        or ("holidays" in skips and day in HOLIDAYS)
        or ("closures" in skips and day in closures)
    )


@cache
def stages(rule_name, day, period, delivery_name, closures):
    """Returns the citation of each stage of a count, and the day on which that stage ends."""
    rule = RULES[rule_name]
    delivery = rule["delivery"][delivery_name]
    found = []
    for part, left, rolls in [(rule, period, rule["roll"]["before_delivery"]), (delivery, delivery["days"], True)]:
        while left:
            day += STEP[rule["direction"]]
            left -= not is_skipped(day, part["skips"], closures)
        found.append((part["citation"], day))
        while rolls and is_skipped(day, KINDS, closures):
            day += STEP[rule["roll"]["direction"]]
        found.append((rule["roll"]["citation"], day))
    return found


def moved_by(was, now):
    """Returns the citation of the stage at which the old and new counts part for good."""
    return next(now[at][0] for at in range(4) if all(old != new for old, new in zip(was[at:], now[at:])))


def write_sheet(name, header, rows):
    with open(f"court/{name}", "w", newline="", encoding="utf-8") as file:
        csv.writer(file).writerows([header.split(","), *rows])


def read_sheet(name):
    with open(f"results/{name}", newline="", encoding="utf-8-sig") as file:
        return list(csv.DictReader(file))


def columns(sheet, names):
    return sorted(tuple(row[name] for name in names.split(",")) for row in sheet)


def add_case(case, catch_up, rows, changes, conflicts, edits):
    """Makes up a case, and adds its rows and what should be reported about them."""
    dates, orders = [], []
    for at in range(FILINGS):
        filing = f"Filing {at}"
        period = rng.choice([0, 1, 5, 7, 14, 21, 30, 60])
        rule, delivery = rng.choice(list(RULES)), rng.choice(["hand", "email", "mail"])
        if dates and rng.random() < 0.25:
            start, (source, old_start, new_start) = None, rng.choice(dates)
        else:
            source = None
            start = old_start = new_start = day_near_today(90)
        old = stages(rule, old_start, period, delivery, EARLIER)
        new = stages(rule, new_start, period, delivery, EARLIER | NEW)
        was, now = old[-1][1], new[-1][1]
        fixed = day_near_today(30) if rng.random() < 0.1 else None
        reset_from = day_near_today(30) if fixed and rng.random() < 0.3 else None
        if fixed:
            if now not in (was, fixed):
                conflicts.append((case, filing, str(fixed), "fixed against count"))
            if is_skipped(fixed, KINDS, EARLIER | NEW):
                conflicts.append((case, filing, str(fixed), "fixed on closed day"))
            was, now = reset_from or fixed, fixed
            orders.append((was, now))
            if reset_from:
                edits.append((case, filing, "reset_from", ""))
        else:
            is_brought_up = catch_up and was != now and now < TODAY and was >= min(TODAY, *NEW)
            if is_brought_up:
                now = TODAY
                edits.append((case, filing, "fixed", str(now)))
            if was != now:
                changes.append((case, filing, str(was), str(now), catch_up if is_brought_up else moved_by(old, new)))
                if now < TODAY:
                    conflicts.append((case, filing, str(now), "moved into past"))
            has_room = now < new_start if RULES[rule]["direction"] == "backward" else now > new_start
            if period > 0 and not has_room and (was, old_start) != (now, new_start):
                conflicts.append((case, filing, str(now), "reaches starting day"))
        if at == 1 and now < dates[0][2]:
            conflicts.append((case, filing, str(now), "reply before filing"))
        if at == 1 and now == dates[0][2] and was != dates[0][1]:
            conflicts.append((case, filing, str(now), "reply on same day"))
        answers = "Filing 0" if at == 1 else None
        rows.append((case, filing, rule, start, period, delivery, fixed, answers, source, reset_from))
        dates.append((filing, was, now))

    for filing, was, now in dates:
        for old, new in orders:
            if (was < old, was > old) != (now < new, now > new):
                conflicts.append((case, filing, str(now), "crosses fixed date"))


def check_notices(rows, change_sheet, conflict_sheet):
    """Each affected case has one notice, in the docket's order, that says just what its rows of the sheets do."""
    expected = {row[0]: ([], []) for row in rows}
    for row in change_sheet:
        expected[row["case"]][0].append(
            (row["filing"], row["new_date"], row["moved_by"], row["old_date"], row["explanation"])
        )
    for row in conflict_sheet:
        expected[row["case"]][1].append(row["explanation"])
    affected = [(case, changes, conflicts) for case, (changes, conflicts) in expected.items() if changes or conflicts]
    reset_cases = {row[0] for row in rows if row[-1]}

    with open("results/notices.txt") as file:
        *notices, rest = file.read().split("\nClerk of the Court\n\f")
    assert rest == "" and len(notices) == len(affected)
    for notice, (case, changes, conflicts) in zip(notices, affected):
        assert re.findall(r"To all parties in case (.*)", notice) == [case], notice
        assert ("NOTICE OF CHANGED DEADLINES" in notice) == bool(changes), notice
        top, _, bottom = notice.partition(
            "an order of the court.\n" if case in reset_cases else "No date fixed by a judge has been moved.\n"
        )
        found = re.findall(r"^(.*) is now due on (.*)\. (.*) moved it from (.*)\.\n((?:  .*\n)+)", top, re.MULTILINE)
        assert [(*facts, " ".join(steps.split())) for *facts, steps in found] == changes, notice
        assert [line.strip() for line in bottom.splitlines()] == conflicts, notice


def check_look_alikes(rows):
    """Adds a few rows that spell a case in another way, and expects just those to be listed."""
    added, expected = [], []
    for case, *_ in rng.sample(rows, 3):
        spelling = case.lower().replace("-", " \u2013 ", 1)
        first_line = next(line for line, row in enumerate(rows, 2) if row[0] == case)
        line = len(rows) + len(added) + 2
        added.append((spelling, "Hearing", None, None, None, None, TODAY, None, None, None))
        expected.append(f'cases.csv: line {line}: case "{spelling}" looks like "{case}" on line {first_line}')
    write_sheet("cases.csv", CASES_HEADER, rows + added)

    command = [os.environ["PROGRAM"], "court", "--today", str(TODAY), "--out", "refused"]
    outcome = subprocess.run(command, capture_output=True, encoding="utf-8")
    assert outcome.returncode == 1 and not os.path.exists("refused")
    assert outcome.stderr.splitlines() == [*expected, "deadlines: nothing was written"], outcome.stderr


def write_court():
    os.mkdir("court")
    calendar = {"calendar_from": "2025-01-01", "calendar_through": "2028-12-31"}
    with open("court/rules.json", "w") as file:
        json.dump({"court": "Test Court", "weekend": ["saturday", "sunday"], "rules": RULES, **calendar}, file)
    write_sheet("holidays.csv", "date,name", [(day, "Holiday") for day in sorted(HOLIDAYS)])
    closures = [(day, day, "Storm", "new" if day in NEW else "earlier") for day in sorted(EARLIER | NEW)]
    write_sheet("closures.csv", "first,last,name,status", closures)


def check_docket(cases, catch_up):
    """Makes up a docket, checks its results and returns its rows."""
    rows, changes, conflicts, edits = [], [], [], []
    for number in range(cases):
        add_case(f"CV-2026-{number:06}", catch_up, rows, changes, conflicts, edits)
    rng.shuffle(rows)
    write_sheet("cases.csv", CASES_HEADER, rows)

    shutil.rmtree("results", ignore_errors=True)
    options = ["--catch-up", catch_up] if catch_up else []
    start = time.monotonic()
    command = [os.environ["PROGRAM"], "court", "--today", str(TODAY), "--out", "results", *options]
    outcome = subprocess.run(command, check=True, stderr=subprocess.PIPE, encoding="utf-8")
    print(f"in {time.monotonic() - start:.2f} s")
    assert outcome.stderr == f"deadlines: edits.csv has {len(edits):,} edits to make before another closure\n"

    change_sheet, conflict_sheet, edit_sheet = map(read_sheet, ["changes.csv", "conflicts.csv", "edits.csv"])
    assert columns(change_sheet, "case,filing,old_date,new_date,moved_by") == sorted(changes)
    assert columns(conflict_sheet, "case,filing,date,conflict") == sorted(conflicts)
    assert columns(edit_sheet, "case,filing,column,value") == sorted(edits)
    for row in change_sheet + conflict_sheet + edit_sheet:
        assert rows[int(row["line"]) - 2][:2] == (row["case"], row["filing"]), row
    check_notices(rows, change_sheet, conflict_sheet)
    return rows


def main():
    write_court()
    check_look_alikes(check_docket(CASES, catch_up=None))
    check_docket(CASES // 4, catch_up="Order 27-1")


main()
