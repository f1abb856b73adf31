#!/usr/bin/env python3
"""Runs the built program on made-up boilers that never wear, but that only fail in a season.

Any trend that it finds in them is a false alarm, so the report has to warn of the season, whenever
that falls and whenever the log ends. README.md quotes the last line that this prints.
"""
import random
from datetime import date
from itertools import product

import made_up
from made_up import Asset, Options
from model import YEAR
from reading import table

FAILURES_A_YEAR = 4
WARNING = "so a season may pass for a trend: boiler.\n"


def run(boilers, months, as_of, log_years):
    """Returns the boilers' verdicts, and whether the report warns of a season."""
    rng = random.Random(1)
    log = range(as_of.toordinal() - log_years * YEAR + 1, as_of.toordinal() + 1)
    days = [day for day in log if date.fromordinal(day).month in months]
    chance = FAILURES_A_YEAR * log_years / len(days)
    assets = [
        Asset(f"b{number}", [("boiler", log[0] - 10 * YEAR, None)],
              [(day, None) for day in days if rng.random() < chance])
        for number in range(boilers)
    ]
    report = made_up.run(assets, Options(log[-1], log[0], merge_days=0), rng).report
    return [row[5] for row in table(report, "All assets in service")], WARNING in report


def has_trend(verdicts):
    return "deteriorating" in verdicts or "improving" in verdicts


false_alarms = 0
for first, length, last_month in product(range(12), [1, 3, 6], [3, 6, 9, 12]):
    months = [(first + later) % 12 + 1 for later in range(length)]
    verdicts, is_warned = run(100, months, date(2026, last_month, 30), 3)
    false_alarms += has_trend(verdicts)
    assert is_warned == has_trend(verdicts), f"months {months}, in a log to month {last_month}"
assert false_alarms >= 100

# Bad luck gives some of these a trend too, but no season is to blame.
verdicts, is_warned = run(4000, range(1, 13), date(2026, 3, 31), 3)
assert has_trend(verdicts) and not is_warned

verdicts, is_warned = run(4000, [11, 12, 1, 2, 3], date(2026, 3, 31), 3)
assert is_warned
ranked = verdicts.count("deteriorating") / len(verdicts)
print(f"{ranked:.0%} of steady winter boilers are ranked, in a three-year log to March 31")
assert 0.18 < ranked < 0.22
