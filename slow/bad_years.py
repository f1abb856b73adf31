#!/usr/bin/env python3
"""Measures how often next year really costs more than the "bad year", for the table in README.md.

Usage: slow/bad_years.py PROGRAM

Each portfolio is made up, with 40 assets of three types and of all ages up to 25 years. Its log and
its possible next years are drawn from the same true rates and prices.
"""
import math
import os
import random
import re
import sys
from concurrent.futures import ProcessPoolExecutor
from datetime import date, timedelta
from itertools import product

sys.path.append(os.path.join(os.path.dirname(os.path.abspath(__file__)), "..", "test"))
import program
from true_rate import TrueRate

PORTFOLIOS = 1000
NEXT_YEARS = 20  # For each portfolio.
AS_OF = date(2026, 12, 31)
YEAR = 365
OLDEST = 25 * YEAR

# Each type's assets, its average asset's failures a year, and the median cost of a failure.
TYPES = {"boiler": (12, 1, 900), "elevator": (8, 2, 1200), "pump": (20, 0.5, 400)}

LOG_YEARS = [2, 5, 10]
SHAPES = {"Steady": 1.0, "Wearing": 2.0}
SPREADS = [1, 5]  # One asset in five fails this many times as often as the rest.
COSTS = {"even": 0.5, "uneven": 1.25}  # The standard deviation of the logarithm of a cost.


def bad_year(assets, requests, log_years):
    flags = ["--budget", "--as-of", AS_OF]
    flags += ["--records-from", AS_OF - timedelta(log_years * YEAR - 1)]
    report = program.run(assets, requests, flags, path=sys.argv[1])
    return int(re.search(r"(\S+) in a bad year", report)[1].replace(",", ""))


def share_exceeded(shape, spread, sigma, log_years):
    rng, exceeded = random.Random(1), 0
    for _ in range(PORTFOLIOS):
        assets, requests = [("asset", "type", "in_service")], [("asset", "date", "cost")]
        years = [0] * NEXT_YEARS
        for kind, (count, rate, median) in TYPES.items():
            for number in range(count):
                days = rng.randint(1, OLDEST)
                began = AS_OF - timedelta(days - 1)
                assets.append((f"{kind} {number}", kind, began))
                lifetime = 25 * rate * (spread if rng.random() < 0.2 else 1) / (0.8 + 0.2 * spread)
                truth = TrueRate(shape, failures=lifetime, by_age=OLDEST)
                for age in truth.draw_ages(rng, max(days - log_years * YEAR, 0), days):
                    cost = rng.lognormvariate(math.log(median), sigma)
                    requests.append((f"{kind} {number}", began + timedelta(age), f"{cost:.2f}"))
                for at in range(NEXT_YEARS):
                    for _ in truth.draw_ages(rng, days, days + YEAR):
                        years[at] += rng.lognormvariate(math.log(median), sigma)
        limit = bad_year(assets, requests, log_years)
        exceeded += sum(cost > limit for cost in years)
    return exceeded / (PORTFOLIOS * NEXT_YEARS)


if __name__ == "__main__":
    cases = list(product(SHAPES.values(), SPREADS, COSTS.values(), LOG_YEARS))
    with ProcessPoolExecutor() as pool:
        shares = dict(zip(cases, pool.map(share_exceeded, *zip(*cases))))

    print("| Equipment | Costs |", " | ".join(f"{years}-year log" for years in LOG_YEARS), "|")
    print("|-" * (2 + len(LOG_YEARS)) + "|")
    for (title, shape), spread, (costs, sigma) in product(SHAPES.items(), SPREADS, COSTS.items()):
        mix = "all alike" if spread == 1 else f"a fifth fail {spread} times as often"
        cells = [f"{shares[shape, spread, sigma, years]:.0%}" for years in LOG_YEARS]
        print(f"| {title}, {mix} | {costs} |", " | ".join(cells), "|")
