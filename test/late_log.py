#!/usr/bin/env python3
"""Runs the built program on a large, made-up portfolio whose log is much younger than it is.

Units are replaced before and during the log, some by another type and some after a gap. The report
is compared with the plain model, and with the true failure rates.
"""
import random
from datetime import date

import compare
import compare_budget
import made_up
import model
import planned_visits
from made_up import Asset, Options
from model import YEAR
from reading import table
from true_rate import TrueRate

ASSETS = 12_000
AS_OF = date(2026, 12, 31).toordinal()
LOG_START = AS_OF - 6 * YEAR

TYPES = {
    "boiler": TrueRate(shape=2.5, failures=5, by_age=10 * YEAR),
    "elevator": TrueRate(shape=1.0, failures=15, by_age=10 * YEAR),
    "pump": TrueRate(shape=0.7, failures=10, by_age=10 * YEAR),
}


def draw_asset(rng, name):
    # Some buildings joined the log later still. A few of their earlier requests are in it.
    records_from = LOG_START + rng.randrange(3 * YEAR) if rng.random() < 0.2 else None
    asset = Asset(name, [], [], records_from)
    began, kind = AS_OF - rng.randrange(30 * YEAR), rng.choice(list(TYPES))
    while began <= AS_OF:
        leaves = began + rng.randrange(4 * YEAR, 20 * YEAR)
        gap = rng.randrange(1, YEAR) if rng.random() < 0.2 else 0
        asset.units.append((kind, began, leaves if gap else None))
        start, end = max(LOG_START - began, 0), max(min(leaves, AS_OF) - began + 1, 0)
        for age in TYPES[kind].draw_ages(rng, start, end):
            asset.requests += [(began + age, None)] * rng.randint(1, 2)
        began = leaves + gap
        kind = rng.choice(list(TYPES)) if rng.random() < 0.3 else kind
    return asset


rng = random.Random(1)
assets = [draw_asset(rng, f"asset-{number}") for number in range(ASSETS)]

# Repeats come on the same day, so merging more would only hide real failures.
run = made_up.run(assets, Options(AS_OF, LOG_START, merge_days=0), rng)
fleet = model.fleet_of(assets, run.options)
compare.check(run, fleet)
with_budget = compare_budget.check(run, fleet, rng)
planned_visits.check(with_budget, 10 * ASSETS, rng)

for kind, _, years, failures, shape, _ in table(run.report, "Equipment types"):
    curve = table(run.report, f"Average cumulative repairs: {kind}")
    ten_years = next(float(row[3]) for row in curve if row[0] == "9")
    untested = [u for u in fleet.in_service if u.kind == kind and u.verdict == "-"]
    visits = sum(u.visits for u in untested)
    rates = [TYPES[kind].in_year_from(u.end) for u in untested]

    # A rising rate is raised to a quarter of its type's average, even where the truth is lower.
    least = int(failures) / float(years) / 4 if TYPES[kind].shape > 1 else 0
    truth = sum(max(rate, least) for rate in rates)
    print(f"{kind}: shape {shape}, {ten_years} in ten years, {visits:.0f} visits for {truth:.0f}")
    assert abs(float(shape) / TYPES[kind].shape - 1) < 0.03
    assert abs(ten_years / TYPES[kind].failures - 1) < 0.03
    assert abs(visits / truth - 1) < 0.03

# The elevators are steady, so the years before the log mustn't make them look worn. Only bad luck
# ranks one, about one time in forty.
verdicts = [u.verdict for u in fleet.in_service if u.kind == "elevator" and u.verdict != "-"]
print(f"{verdicts.count('deteriorating')} of {len(verdicts)} tested elevators are ranked")
assert 0.015 < verdicts.count("deteriorating") / len(verdicts) < 0.035
