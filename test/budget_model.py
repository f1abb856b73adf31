"""A plain model of what --budget adds to the report, written from README.md and NOTES.md.

compare_budget.py checks the built program against it. Amounts are exact fractions.
"""
import math
from collections import defaultdict
from dataclasses import dataclass
from fractions import Fraction

from model import YEAR, Unit


@dataclass
class Price:
    average: Fraction
    mean_square: Fraction
    basis: str  # This is "own" or "type".


@dataclass
class Account:
    unit: Unit
    costs: dict  # These are its failures' known costs, by the day that each began.
    price: Price  # This is None if no failure of its type has a cost.


@dataclass
class Choice:
    unit: Unit
    keep: float
    new: float
    replacement: Fraction

    def payback(self):
        return self.replacement / (self.keep - self.new) if self.keep > self.new else math.inf


@dataclass
class TypeBudget:
    kind: str
    price: Price
    accounts: list  # These include the former units'.
    choices: list


def costs_of(unit, requests):
    """The requests are those about its asset that have a cost, each as (day, cost)."""
    costs = defaultdict(Fraction)
    for day, cost in requests:
        begun = [age for age in unit.failures if unit.began + age <= day]
        if day in unit.request_days and begun:
            costs[unit.began + max(begun)] += cost
    return costs


def price_of(costs, basis):
    if not costs:
        return None
    return Price(sum(costs) / len(costs), sum(cost**2 for cost in costs) / len(costs), basis)


def visits_to_keep(unit):
    recent = sum(unit.end - age <= 730 for age in unit.failures)
    return min(unit.visits, recent * YEAR / min(unit.end - unit.start, 730))


def budget_of(equipment, requests, replacements, options):
    """Prices a type. Requests go by name, and replacement costs by name and service date."""
    bills = [costs_of(unit, requests[unit.name]) for unit in equipment.units]
    type_price = price_of([cost for costs in bills for cost in costs.values()], "type")
    average = equipment.failures * YEAR / equipment.days
    has_young = any(u.start < 365 for u in equipment.units)

    accounts, choices = [], []
    for unit, costs in zip(equipment.units, bills):
        is_own = len(costs) >= options.min_failures
        price = price_of(costs.values(), "own") if is_own else type_price
        accounts.append(Account(unit, costs, price))
        replacement = replacements[unit.name, unit.began]
        if unit.is_in_service and unit.verdict != "-" and price and replacement is not None:
            least = 0 if has_young or unit.verdict == "deteriorating" else average
            new = max(equipment.rate(0)[0], least) * type_price.average
            choices.append(Choice(unit, price.average * visits_to_keep(unit), new, replacement))
    return TypeBudget(equipment.kind, type_price, accounts, choices)


def last_year(accounts, options):
    days = range(options.as_of - YEAR + 1, options.as_of + 1)
    return sum(cost for a in accounts for day, cost in a.costs.items() if day in days)


def next_year(accounts):
    """The expected cost, and that of a bad year."""
    priced = [a for a in accounts if a.unit.is_in_service and a.price]
    expected = sum(a.unit.visits * a.price.average for a in priced)
    variance = sum(a.unit.visits * a.price.mean_square for a in priced)
    return expected, expected + 1.28 * math.sqrt(variance)


def spending(accounts, total):
    """Splits the file's total among units in service, former units and no failure on record."""
    in_service = sum(sum(a.costs.values()) for a in accounts if a.unit.is_in_service)
    former = sum(sum(a.costs.values()) for a in accounts if not a.unit.is_in_service)
    return in_service, former, total - in_service - former
