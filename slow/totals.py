#!/usr/bin/env python3
"""Measures how far next year's total is from the truth, for the table in README.md.

Usage: slow/totals.py PROGRAM

Each portfolio is made up, with one type of equipment of all ages up to 25 years. Each cell of the
table is the range of the error over portfolios that fail at different rates.
"""
import os
import random
import re
import sys
from concurrent.futures import ProcessPoolExecutor
from datetime import date, timedelta
from itertools import product

sys.path.append(os.path.join(os.path.dirname(os.path.abspath(__file__)), "..", "test"))
import program
from true_rate import TrueRate

ASSETS = 20_000
AS_OF = date(2026, 12, 31)
YEAR = 365
OLDEST = 25 * YEAR

LOG_YEARS = [2, 3, 4, 5]
RATES = [0.25, 0.5, 0.75, 1, 1.5, 2, 3, 4, 6]  # The average asset's failures a year.
SHAPES = {"Steady": 1.0, "Wearing": 2.0}
SPREADS = [1, 3, 5, 10]  # One asset in five fails this many times as often as the rest.


def error(shape, spread, log_years, rate):
    """The report's total over the true one, less 1."""
    rng = random.Random(1)
    assets, requests, truth = [("asset", "type", "in_service")], [("asset", "date")], 0
    for name in range(ASSETS):
        days = rng.randint(1, OLDEST)
        began = AS_OF - timedelta(days - 1)
        assets.append((name, "boiler", began))
        lifetime = 25 * rate * (spread if name % 5 == 0 else 1) / (0.8 + 0.2 * spread)
        true_rate = TrueRate(shape, failures=lifetime, by_age=OLDEST)
        truth += true_rate.in_year_from(days)
        for age in true_rate.draw_ages(rng, max(days - log_years * YEAR, 0), days):
            requests.append((name, began + timedelta(age)))

    # Each request is a failure of its own, so merging would hide some of the error.
    flags = ["--merge-days", 0, "--as-of", AS_OF]
    flags += ["--records-from", AS_OF - timedelta(log_years * YEAR - 1)]
    report = program.run(assets, requests, flags, path=sys.argv[1])
    return float(re.search(r"Next year: +(\S+)", report)[1]) / truth - 1


if __name__ == "__main__":
    cases = list(product(SHAPES.values(), SPREADS, LOG_YEARS, RATES))
    with ProcessPoolExecutor() as pool:
        errors = dict(zip(cases, pool.map(error, *zip(*cases))))

    print("| Equipment |", " | ".join(f"{years}-year log" for years in LOG_YEARS), "|")
    print("|-" * (1 + len(LOG_YEARS)) + "|")
    for (title, shape), spread in product(SHAPES.items(), SPREADS):
        mix = "all alike" if spread == 1 else f"a fifth fail {spread} times as often"
        cells = [[errors[shape, spread, years, rate] for rate in RATES] for years in LOG_YEARS]
        ranges = [f"{min(cell):+.0%} to {max(cell):+.0%}" for cell in cells]
        print(f"| {title}, {mix} |", " | ".join(ranges), "|")
