"""Writes a large court's docket after a one-week storm, for timing the program.

    python3 slow/storm_docket.py FOLDER [DEADLINES]
    tmp/deadlines FOLDER --today 2027-01-18 --out tmp/results
"""
import json
import os
import random
import sys
from datetime import date, timedelta

STORM = date(2027, 1, 11)
KINDS = ["weekends", "holidays", "closures"]
PERIODS = [5, 7, 10, 14, 20, 21, 28, 30, 45, 60, 90, 120, 180]
FILINGS = ["Answer", "Motion", "Opposition", "Reply", "Brief", "Exhibits", "Report", "Appeal", "Witness list"]
DELIVERIES = {"hand": (0, []), "email": (2, KINDS), "courier": (1, KINDS), "mail": (5, [])}
rng = random.Random(1)


def rule(number):
    direction = "backward" if number % 4 == 3 else "forward"
    return {
        "citation": f"Rule {number + 1}(a)",
        "direction": direction,
        "skips": KINDS if number % 3 == 2 else [],
        "roll": {"citation": f"Rule {number + 1}(b)", "direction": direction, "before_delivery": number % 2 == 0},
        "delivery": {
            name: {"citation": f"Rule {number + 1}(c)", "days": days, "skips": skips}
            for name, (days, skips) in DELIVERIES.items()
        },
    }


RULES = {f"rule-{number + 1}": rule(number) for number in range(12)}


def case_rows(case, size):
    """Most of a case's deadlines fall due in the weeks after the storm, and a reply after its filing."""
    filings, dues = rng.sample(FILINGS, size), []
    for at, filing in enumerate(filings):
        name = rng.choice(list(RULES))
        period = rng.choice(PERIODS) if rng.random() < 0.7 else rng.randint(5, 180)
        answered = rng.randrange(at) if at and rng.random() < 0.26 else None
        due = int(rng.expovariate(1 / 19)) - 3 if answered is None else dues[answered] + rng.randint(3, 30)
        dues.append(due)
        span = period * 29 // 20 if RULES[name]["skips"] else period
        start = STORM + timedelta(due - span if RULES[name]["direction"] == "forward" else due + span)
        count, fixed = f"{name},{start},{period},{rng.choice(list(DELIVERIES))}", ""
        if rng.random() < 1 / 6:
            fixed = STORM + timedelta(due + rng.randint(0, 32))
            while fixed.weekday() >= 5:
                fixed += timedelta(1)
            if rng.random() < 0.6:
                count = ",,,"
        yield f"{case},{filing},{count},{fixed},{'' if answered is None else filings[answered]}\n"


def main(folder, deadlines="2000000"):
    rows, number = [], 0
    while len(rows) < int(deadlines):
        number += 1
        case = f"{rng.choice(['CV', 'CR', 'FM'])}-{rng.randint(2023, 2026)}-{number:06}"
        rows += case_rows(case, min(rng.randint(1, 8), int(deadlines) - len(rows)))
    rng.shuffle(rows)

    calendar = {"calendar_from": "2025-01-01", "calendar_through": "2029-12-31", "weekend": ["saturday", "sunday"]}
    holidays = [f"{year}-{month:02}-{month + 8:02},Holiday {month}\n" for year in range(2025, 2030) for month in range(1, 13)]
    files = {
        "rules.json": [json.dumps({"court": "Harbor County Superior Court", **calendar, "rules": RULES})],
        "holidays.csv": ["date,name\n", *holidays],
        "closures.csv": [
            "first,last,name,status\n",
            "2026-12-30,2026-12-30,Burst water main,earlier\n",
            f"{STORM},{STORM + timedelta(6)},Winter storm,new\n",
        ],
        "cases.csv": ["case,filing,rule,start,period,delivery,fixed,answers\n", *rows],
    }
    os.makedirs(folder)
    for name, lines in files.items():
        with open(f"{folder}/{name}", "w") as file:
            file.writelines(lines)


main(*sys.argv[1:])
