#!/usr/bin/env python3
"""Compares the built program with the plain model, on many small portfolios and all its options.

Dates come from a short list, so that replacements, retirements, requests, the start of the records
and the report's date often fall on the same day, or a day apart.
"""
import random
from collections import Counter
from datetime import date

import compare
import compare_budget
import made_up
import model
import planned_visits
from made_up import Asset, Options
from reading import table

PORTFOLIOS = 600
AS_OF = date(2026, 12, 31).toordinal()
LANDMARKS = [AS_OF - ago + shift for ago in (7000, 2000, 730, 365, 0) for shift in (-1, 0, 1)]


def draw_asset(rng, name):
    starts = sorted(rng.sample(LANDMARKS, rng.choice([1, 1, 2, 3])))
    units = []
    for began, replaced in zip(starts, starts[1:] + [LANDMARKS[-1]]):
        retired = rng.choice([day for day in LANDMARKS if began <= day <= replaced])
        kind = rng.choice(["boiler", "pump", "pump"])
        units.append((kind, began, retired if rng.random() < 0.3 else None))

    # A low power crowds the requests toward the report's date, and a high one away from it.
    span, power = AS_OF - rng.choice([starts[-1], starts[0] - 100]), rng.choice([0.2, 1, 4])
    days = [AS_OF - int(span * (1 - rng.random() ** power)) for _ in range(rng.randrange(14))]
    days += rng.choices(LANDMARKS, k=rng.randrange(5))
    requests = [(day, rng.choice([None, None, day + rng.randrange(40)])) for day in days]
    return Asset(name, units, requests, rng.choice(LANDMARKS) if rng.random() < 0.2 else None)


def draw_nuisance(rng, name):
    """An asset with a complaint that's repeated about 90 days later, often across a landmark."""
    asset = draw_asset(rng, name)
    first = rng.choice(LANDMARKS) - rng.choice([0, 45, 90, 91, 200])
    asset.requests += [(first, first + 90), (first + rng.choice([90, 91]), None)]
    return asset


def draw_seasonal(rng, name):
    """A chiller with about 12 requests, nearly all in six or seven months of the year."""
    first, length = rng.randrange(12), rng.choice([6, 7])
    recent = range(AS_OF - 800, AS_OF + 1)
    season = [day for day in recent if (date.fromordinal(day).month - first) % 12 < length]
    days = rng.sample(season, rng.randrange(9, 15)) + rng.sample(recent, rng.randrange(5))
    starts = [LANDMARKS[0]] + rng.choice([[], [], [AS_OF - 700]])
    return Asset(name, [("chiller", began, None) for began in starts], [(d, None) for d in days])


def draw_relapse(rng, name):
    """An asset that had a bad first year, and is failing again after years of quiet."""
    began = AS_OF - rng.randrange(3 * 365, 15 * 365)
    days = rng.sample(range(began, began + 365), rng.randrange(25))
    days += rng.sample(range(AS_OF - 364, AS_OF + 1), rng.randrange(2, 12))
    days += rng.sample([AS_OF - 365, AS_OF - 364], rng.randrange(2))
    return Asset(name, [("boiler", began, None)], [(day, None) for day in days])


verdicts, long_runs, gaps, seasons, surges = Counter(), 0, 0, 0, Counter()
prices, paybacks = Counter(), Counter()
for seed in range(PORTFOLIOS):
    rng = random.Random(seed)
    options = Options(
        as_of=AS_OF,
        records_from=rng.choice(LANDMARKS[:-1]) if rng.random() < 0.5 else None,
        merge_days=rng.choice([0, 1, 3, 30]),
        min_failures=rng.choice([3, 5, 8]),
        confidence=rng.choice([90, 95, 99]),
    )
    assets = [draw_asset(rng, name) for name in "abcdefgh"[: rng.randrange(1, 9)]]
    if rng.random() < 0.5:
        assets.append(draw_nuisance(rng, "z"))
    if rng.random() < 0.5:
        assets.append(draw_seasonal(rng, "y"))
    if rng.random() < 0.5:
        assets.append(draw_relapse(rng, "x"))
    run = made_up.run(assets, options, rng)
    fleet = model.fleet_of(assets, options)
    try:
        compare.check(run, fleet)
        with_budget = compare_budget.check(run, fleet, rng)
        planned_visits.check(with_budget, rng.choice([0, 1, 5, 6, 30, 100]), rng)
    except AssertionError:
        print(f"Portfolio {seed} differs, with {options}")
        raise
    verdicts.update(unit.verdict for unit in fleet.in_service)
    long_runs += sum(unit.has_long_run for unit in fleet.in_service)
    gaps += "No request was made between" in run.report
    seasons += "a season may pass for a trend" in run.report
    surges.update(unit.verdict for unit in fleet.in_service if model.has_surged(unit, options))
    prices.update(row[5] for row in table(with_budget.report, "Budget by asset"))
    paybacks.update(row[5] == ">30" for row in table(with_budget.report, "Replace or keep"))

# The comparison shows little unless each rule gets used.
print(dict(verdicts), long_runs, gaps, seasons, dict(surges), dict(prices), dict(paybacks))
assert len(verdicts) == 4 and min(verdicts.values()) >= 30
assert long_runs >= 30 and gaps >= 15 and seasons >= 30
assert len(surges) == 2 and min(surges.values()) >= 15
assert len(prices) == 3 and min(prices.values()) >= 30
assert len(paybacks) == 2 and min(paybacks.values()) >= 30
