"""A plain model of the report, written from README.md and NOTES.md.

compare.py checks the built program against it. Days are Python's ordinals. Nothing here is meant to
be fast, or to follow the program's own steps.
"""
import math
from collections import Counter, defaultdict
from dataclasses import dataclass, field
from datetime import date
from fractions import Fraction
from itertools import accumulate
from typing import Callable

YEAR = 365
CRITICAL = {90: 1.645, 95: 1.960, 99: 2.576}


@dataclass
class Unit:
    """It was on record at the ages from `start` up to `end`."""

    name: str
    kind: str
    began: int
    start: int
    end: int
    is_in_service: bool
    request_days: set = field(default_factory=set)
    failures: list = None
    quiet_days: int = None
    has_long_run: bool = False

    # `judge` fills these in for a unit in service. A verdict of "-" has no p-value or shape.
    verdict: str = None
    p_value: float = None
    shape: float = None
    visits: float = None
    has_star: bool = False


@dataclass
class Type:
    kind: str
    units: list
    in_service: list
    failures: int
    days: int
    shape: float  # This is None if it has too few failures to fit.
    rate: Callable  # This is from `type_rate_of`.


@dataclass
class Fleet:
    """Its lists are in order of type, and then of name."""

    types: list
    units: list
    in_service: list
    left_out: Counter  # This counts the requests for each reason.


def units_of(asset, options, left_out):
    """The asset's units that were ever on record. Counts the requests that none of them gets."""
    records_from = max(asset.records_from or 0, options.records_from or 0)
    next_dates = [began for _, began, _ in asset.units[1:]] + [math.inf]
    units, lives = [], []
    for (kind, began, retired), replaced in zip(asset.units, next_dates):
        leaves = retired or replaced
        lives.append((began, leaves))
        start, end = max(records_from - began, 0), min(leaves, options.as_of) - began + 1
        if start < end:
            units.append(Unit(asset.name, kind, began, start, end, leaves > options.as_of))

    def about(day):
        """The service date of the unit that a request on this day is about, if there is one."""
        serving = [began for began, leaves in lives if began <= day <= leaves]
        return next((began for began in serving if not (began == day and day in next_dates)), None)

    for day, _ in asset.requests:
        unit = next((u for u in units if u.began == about(day)), None)
        if unit and unit.start <= day - unit.began < unit.end:
            unit.request_days.add(day)
        elif day > options.as_of:
            left_out["after the report"] += 1
        elif day < records_from:
            left_out["before the records start"] += 1
        elif day in next_dates:
            left_out["on the day that a retired unit was replaced"] += 1
        else:
            left_out["when the asset wasn't in service"] += 1

    # A request from before the records start still shows which days were part of its outage.
    repeats, out_of_order = defaultdict(set), defaultdict(list)
    for day, fixed in asset.requests:
        began = about(day)
        repeats[began].update(range(day + 1, (fixed or day) + options.merge_days + 1))
        if day <= options.as_of:
            out_of_order[began].append(fixed or day)

    for unit in units:
        unit.failures = sorted(day - unit.began for day in unit.request_days - repeats[unit.began])
        latest = max(out_of_order[unit.began], default=0)
        unit.quiet_days = len(range(max(unit.start, latest + 1 - unit.began), unit.end))
        # A request is over 90 days into its outage if one on any of those days would be a repeat.
        unit.has_long_run = any(
            repeats[unit.began].issuperset(range(day - 90, day + 1)) for day in unit.request_days
        )
    return units


def exposure(units, shape, oldest):
    return sum((u.end / oldest) ** shape - (u.start / oldest) ** shape for u in units)


def fitted_shape(units):
    """Climbs the likelihood itself, where the program solves for the zero of its slope."""
    oldest = max(u.end for u in units)
    logs = [math.log((age + 0.5) / oldest) for u in units for age in u.failures]
    n, total = len(logs), math.fsum(logs)

    def likelihood(shape):
        raw = shape * n / (n - 1)
        return n * math.log(raw / exposure(units, raw, oldest)) + raw * total

    low, high = 0.1, 100.0
    while high - low > 1e-7:
        middle = (low + high) / 2
        is_rising = likelihood(middle * 1.0001) > likelihood(middle / 1.0001)
        low, high = (middle, high) if is_rising else (low, middle)
    return low if low == 0.1 else high


def curve_of(units, shape):
    """Returns a function from an age to next year's visits, and whether they get a *."""
    oldest = max(u.end for u in units)
    ages = [age for u in units for age in u.failures]
    used = min(shape, 1 + math.log(2) / math.log(1 + YEAR / oldest))
    scale = len(ages) / exposure(units, used, oldest)
    youngest = min(ages) if shape < 1 else 0

    def forecast(age):
        at = max(age, youngest)
        visits = scale * (((at + YEAR) / oldest) ** used - (at / oldest) ** used)
        return visits, used < shape or at > age

    return forecast


def type_rate_of(units, failures, days, shape):
    """Like `curve_of`, for a type. The shape is None if it has too few failures to fit."""
    curve = curve_of(units, shape or 1)
    if shape and shape > 1:
        limit = max(age for u in units for age in u.failures) + 365
        floor = failures * YEAR / days / 4, False
        return lambda age: max((curve(limit)[0], True) if age > limit else curve(age), floor)
    if not shape and days < YEAR:
        return lambda age: (failures * YEAR / ((days + YEAR) / 2), False)
    return curve


def judge(unit, type_curve, options):
    """Gives a unit in service its verdict, p-value, shape and forecast."""
    n, days = len(unit.failures), unit.end - unit.start
    if n < options.min_failures:
        unit.verdict = "-"
        unit.visits, unit.has_star = type_curve(unit.end)
        return

    mean = sum(age + 0.5 - unit.start for age in unit.failures) / n
    score = (mean - days / 2) / (days / math.sqrt(12 * n))
    unit.p_value = math.erfc(abs(score) / math.sqrt(2))
    unit.shape = fitted_shape([unit])
    fitted = curve_of([unit], unit.shape)(unit.end)
    average = n * YEAR / days, False
    recent = sum(unit.end - age <= 730 for age in unit.failures) * YEAR / min(days, 730), False
    if score > CRITICAL[options.confidence]:
        unit.verdict, forecast = "deteriorating", max(fitted, average, recent)
    elif score < -CRITICAL[options.confidence]:
        unit.verdict, forecast = "improving", min(fitted, average)
    else:
        unit.verdict, forecast = "no trend", average
    unit.visits, unit.has_star = forecast


def type_of(kind, units, options):
    failures, days = sum(len(u.failures) for u in units), sum(u.end - u.start for u in units)
    shape = fitted_shape(units) if failures >= options.min_failures else None
    rate = type_rate_of(units, failures, days, shape)
    in_service = [u for u in units if u.is_in_service]
    for unit in in_service:
        judge(unit, rate, options)
    return Type(kind, units, in_service, failures, days, shape, rate)


def fleet_of(assets, options):
    """Names have to be in lower case."""
    left_out, by_type = Counter(), defaultdict(list)
    for asset in sorted(assets, key=lambda a: a.name):
        for unit in units_of(asset, options, left_out):
            by_type[unit.kind].append(unit)
    types = [type_of(kind, by_type[kind], options) for kind in sorted(by_type)]
    units = [u for each in types for u in each.units]
    return Fleet(types, units, [u for u in units if u.is_in_service], left_out)


def ranking(in_service):
    ranked = [u for u in in_service if u.verdict == "deteriorating"]
    return sorted(ranked, key=lambda u: (-u.visits, u.p_value, u.kind, u.name))


def mean_curve(units):
    """Yields each year of age on record, with its units, its failures and the average total."""
    changes = [0] * (max(u.end for u in units) + 1)
    for unit in units:
        changes[unit.start] += 1
        changes[unit.end] -= 1
    failures = Counter(age for u in units for age in u.failures)
    total, ages, totals = 0, defaultdict(list), {}
    for age, on_record in enumerate(accumulate(changes)):
        if on_record:
            year = int((age + 0.75) / 365.25)
            total += failures[age] / on_record
            ages[year].append(age)
            totals[year] = total

    for year, days in ages.items():
        count = sum(u.start <= days[-1] and days[0] < u.end for u in units)
        yield year, count, sum(failures[age] for age in days), totals[year]


def odd_gap(units):
    """The days on either side of the gap in the log that's questioned, if one is."""
    days = sorted(set().union(*(u.request_days for u in units)))
    gaps = list(zip(days, days[1:]))
    if not gaps:
        return None
    start, end = min(gaps, key=lambda gap: (gap[0] - gap[1], gap[0]))
    is_odd = end - start > max(365, 20 * Fraction(days[-1] - days[0], len(gaps)))
    return (start, end) if is_odd else None


def is_seasonal(units):
    """Whether a type's trends may be a season's doing. Its units in service have been judged."""
    months = [date.fromordinal(u.began + age).month for u in units for age in u.failures]
    most = max(sum((month - first) % 12 < 6 for month in months) for first in range(1, 13))
    has_trend = any(u.is_in_service and u.verdict in ("deteriorating", "improving") for u in units)
    return has_trend and len(months) >= 12 and Fraction(most, len(months)) >= Fraction(4, 5)


def has_surged(unit, options):
    last_year = sum(options.as_of - (unit.began + age) < 365 for age in unit.failures)
    is_many = last_year >= options.min_failures and last_year > 3 * unit.visits
    return is_many and unit.verdict != "deteriorating"


def assumed_replacements(assets, options):
    """The name and service date of each unit that's taken for a replacement by its name alone."""
    return [
        (a.name, began)
        for a in assets for (_, _, retired), (_, began, _) in zip(a.units, a.units[1:])
        if not retired and began <= options.as_of
    ]
