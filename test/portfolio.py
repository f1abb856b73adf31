#!/usr/bin/env python3
"""Runs the built program on a large, made-up portfolio whose true failure rates are known.

It compares the report with the truth, and with the textbook's formulas for each asset.
"""
import math
import random
from datetime import date, timedelta

import program
from reading import check_near, table
from true_rate import TrueRate

ASSETS_PER_TYPE = 10_000
AS_OF = date(2026, 12, 31)
YEAR = 365
MERGE_DAYS = 3

TYPES = {
    "boiler": TrueRate(shape=2.5, failures=12, by_age=10 * YEAR),
    "elevator": TrueRate(shape=1.0, failures=20, by_age=10 * YEAR),
    "pump": TrueRate(shape=0.8, failures=8, by_age=10 * YEAR),
}


def average_forecast(kind, days):
    """The true visits next year, adjusted for what the spec's rules do to the count.

    An unlucky asset keeps its own rate, while a lucky one is raised to its type's. On average,
    that adds the chance of being just one failure short of five. And a failure that comes soon
    after another is taken for the same outage.
    """
    so_far = TYPES[kind].expected_by(days)
    one_short = math.exp(-so_far) * so_far**4 / math.factorial(4)
    next_year = TYPES[kind].in_year_from(days)
    shadow_days = MERGE_DAYS + 0.5 + 0.8  # Half of its own day, and the average run of repeats.
    return next_year * math.exp(-next_year / YEAR * shadow_days) * (1 + one_short)


def draw_request_ages(rng, kind, days):
    """Draws failures from the true curve, and repeats some of the complaints."""
    ages = []
    for age in TYPES[kind].draw_ages(rng, 0, days):
        ages += [age] + [age + rng.randrange(3) for _ in range(rng.randrange(3))]
    return [age for age in ages if age < days]


def textbook_row(request_ages, days):
    """The failures, verdict, p-value, shape and visits that the report should show.

    The last item is how far the verdict moves the visits from those of the asset's own fit.
    """
    asked = set(request_ages)
    times = [a + 0.5 for a in asked if asked.isdisjoint(range(a - MERGE_DAYS, a))]
    n = len(times)
    if n < 5:
        return n, "-", None, None, None, 0
    score = (sum(times) / n - days / 2) / (days / math.sqrt(12 * n))
    verdict = "deteriorating" if score > 1.96 else "improving" if score < -1.96 else "no trend"
    shape = (n - 1) / sum(math.log(days / t) for t in times)
    growth = 1 + YEAR / days
    fitted = n * (min(growth**shape, 2 * growth) - 1)
    average = n * YEAR / days
    recent = sum(t > days - 2 * YEAR for t in times) * YEAR / min(days, 2 * YEAR)
    visits = {
        "deteriorating": max(fitted, average, recent),
        "no trend": average,
        "improving": min(fitted, average),
    }[verdict]
    return n, verdict, math.erfc(abs(score) / math.sqrt(2)), shape, visits, visits - fitted


rng = random.Random(1)
expected_rows, expected_visits = {}, dict.fromkeys(TYPES, 0)
assets, requests = [("asset", "type", "in_service")], [("asset", "date")]
for kind in TYPES:
    for number in range(ASSETS_PER_TYPE):
        name, days = f"{kind}-{number}", rng.randrange(30, 15 * YEAR)
        began = AS_OF - timedelta(days - 1)
        ages = draw_request_ages(rng, kind, days)
        assets.append((name, kind, began))
        requests += [(name, began + timedelta(age)) for age in ages]
        expected_rows[name] = textbook_row(ages, days)
        expected_visits[kind] += average_forecast(kind, days) + expected_rows[name][5]

report = program.run(assets, requests, ["--as-of", AS_OF])

rows = table(report, "All assets in service")
assert sorted(row[0] for row in rows) == sorted(expected_rows)
for name, _, _, failures, _, verdict, p_value, shape, visits, rate in rows:
    expected = expected_rows[name]
    assert (int(failures), verdict) == expected[:2], name
    assert rate == ("type" if verdict == "-" else "own"), name
    if rate == "own":
        check_near(p_value, expected[2], 3)
        check_near(shape, expected[3], 2)
        check_near(visits, expected[4], 1)

ranked = [row[1] for row in table(report, "Deteriorating assets")]
assert sorted(ranked) == sorted(n for n, row in expected_rows.items() if row[1] == "deteriorating")
visits_by_rank = [expected_rows[name][4] for name in ranked]
assert all(a >= b - 1e-6 for a, b in zip(visits_by_rank, visits_by_rank[1:]))

# The elevators are steady, so only bad luck ranks one, about one time in forty.
assert sum(name.startswith("elevator") for name in ranked) < 0.03 * ASSETS_PER_TYPE

for kind, _, _, _, shape, visits in table(report, "Equipment types"):
    print(f"{kind}: shape {shape}, {visits} visits, against {expected_visits[kind]:.1f}")
    assert abs(float(shape) / TYPES[kind].shape - 1) < 0.05
    assert abs(float(visits) / expected_visits[kind] - 1) < 0.03
    curve = table(report, f"Average cumulative repairs: {kind}")
    ten_years = next(row for row in curve if row[0] == "9")
    assert abs(float(ten_years[3]) / TYPES[kind].failures - 1) < 0.05
