"""A plain model of what --budget adds to the report, written from the ticket's words.

`check` adds made-up amounts to a run's files, and runs the built program on them.
Amounts are exact fractions.
"""
import math
import re
from collections import Counter, defaultdict
from fractions import Fraction

import model
import program
from compare import check_list
from made_up import Run, day_of
from model import YEAR
from reading import table

HEADINGS = ("Budget by type", "Budget by asset", "Replace or keep")
LINES = ("Budget: ", "- No failure of their", "- Failures with a", "- Costs in the", "- A bad year")


def with_amounts(rows, heading, amounts, rng):
    """Adds a column to a file's rows. An amount of None is left blank."""
    forms = [rng.choice(["{:.2f}", "${:,.2f}"]) for _ in amounts]
    cells = ["" if a is None else form.format(float(a)) for form, a in zip(forms, amounts)]
    return [row + [cell] for row, cell in zip(rows, [heading] + cells)]


def bill(units, requests):
    """Gives each of an asset's units its failures' costs by day. Returns what's in none of them."""
    outside = 0
    for unit in units:
        unit.costs = defaultdict(Fraction)
    for day, cost in requests:
        unit = next((u for u in units if day in u.request_days), None)
        begun = unit and [age for age in unit.failures if unit.began + age <= day]
        if begun:
            unit.costs[unit.began + max(begun)] += cost
        else:
            outside += cost
    return outside


def mean(numbers):
    return sum(numbers) / len(numbers)


def whole(amount):
    return f"{math.floor(amount + Fraction(1, 2)):,}"


def check_estimate(cell, amount):
    """The model's fits are only good to about a millionth."""
    assert re.fullmatch(r"\d{1,3}(,\d{3})*", cell), cell
    assert abs(int(cell.replace(",", "")) - amount) <= 0.5 + 1e-5 * amount, (cell, amount)


def last_year(units, options):
    days = range(options.as_of - YEAR + 1, options.as_of + 1)
    return whole(sum(cost for u in units for day, cost in u.costs.items() if day in days))


def check_forecasts(next_cell, bad_cell, units):
    priced = [u for u in units if u.basis]
    expected = sum(u.visits * u.price for u in priced)
    variance = sum(u.visits * u.mean_square for u in priced)
    check_estimate(next_cell, expected)
    check_estimate(bad_cell, expected + 1.28 * math.sqrt(variance))


def in_order(rows, units, key):
    """Pairs the rows with their units, and checks that they go by this key and then as given."""
    by_name = {row[0]: row for row in rows}
    assert rows == sorted((by_name[u.name] for u in units), key=key), rows
    return [(by_name[u.name], u) for u in units]


def check_assets(rows, in_service, options):
    def key(row):
        return math.inf if row[3] == "-" else -int(row[3].replace(",", ""))

    for row, unit in in_order(rows, in_service, key):
        assert row[1:3] == [unit.kind, last_year([unit], options)], row
        if unit.basis:
            check_estimate(row[3], unit.visits * unit.price)
            assert row[4:] == [whole(unit.price), unit.basis], row
        else:
            assert row[3:] == ["-", "-", "-"], row


def check_choices(rows, in_service):
    def key(row):
        return math.inf if row[5] == ">30" else float(row[5])

    units = [u for u in in_service if u.verdict != "-" and u.basis and u.replacement is not None]
    for (_, kind, keep, new, replacement, payback), unit in in_order(rows, units, key):
        recent = sum(unit.end - age <= 730 for age in unit.failures)
        to_keep = unit.price * min(unit.visits, recent * YEAR / min(unit.end - unit.start, 730))
        assert (kind, replacement) == (unit.kind, whole(unit.replacement))
        check_estimate(keep, to_keep)
        check_estimate(new, unit.new)
        years = unit.replacement / (to_keep - unit.new) if to_keep > unit.new else math.inf
        assert payback == ">30" if years > 30 else abs(float(payback) - years) <= 0.0501, years


def check_type(row, units, options):
    """Also gives the type's units in service their forecasts and prices."""
    curve = model.type_of(row[0], units, options).rate
    costs = [cost for u in units for cost in u.costs.values()]
    assert row[1] == last_year(units, options), row

    def stats(numbers):
        return mean(numbers), mean([number**2 for number in numbers])

    working = [u for u in units if u.is_in_service]
    of_type = stats(costs) if costs else None
    average = sum(len(u.failures) for u in units) * YEAR / sum(u.end - u.start for u in units)
    has_young = any(u.start < 365 for u in units)
    for unit in working:
        unit.basis = "own" if len(unit.costs) >= options.min_failures else "type" if costs else None
        if unit.basis:
            is_own = unit.basis == "own"
            unit.price, unit.mean_square = stats(unit.costs.values()) if is_own else of_type
            least = 0 if has_young or unit.verdict == "deteriorating" else average
            unit.new = max(curve(0)[0], least) * of_type[0]
    if costs:
        check_forecasts(row[2], row[3], working)
    else:
        assert row[2:] == ["-", "-"], row


def check_notes(report, units, total, outside):
    def exact(amount):
        return f"{int(amount):,}.{int(amount * 100) % 100:02}"

    def spent(is_in_service):
        return exact(sum(sum(u.costs.values()) for u in units if u.is_in_service == is_in_service))

    priced, failures = sum(len(u.costs) for u in units), sum(len(u.failures) for u in units)
    assert report.splitlines()[-3:-1] == [
        f"- Failures with a cost: {priced:,} of {failures:,}.",
        f"- Costs in the file come to {exact(total)}: {spent(True)} on units in service, "
        f"{spent(False)} on former units, and {exact(outside)} in no failure on record.",
    ]


def without_budget(report):
    sections = [
        [line for line in section.splitlines() if not line.startswith(LINES)]
        for section in report.split("\n\n") if not section.startswith(HEADINGS)
    ]
    return "\n\n".join("\n".join(lines) for lines in sections if lines != ["Check first"]) + "\n"


def check(plain, rng):
    """Returns the run with a budget."""
    assets, options = plain.assets, plain.options
    blanks = rng.choice([0, 0.3, 0.9])

    def draw(blank, most):
        cents = rng.choice([0, 50, rng.randrange(most), rng.randrange(most), rng.randrange(most)])
        return None if rng.random() < blank else Fraction(cents, 100)

    amounts = [draw(0.2, 4_000_000) for _ in plain.asset_rows[1:]]
    asset_rows = with_amounts(plain.asset_rows, "replacement_cost", amounts, rng)
    costs = [draw(blanks, 300_000) for _ in plain.request_rows[1:]]
    request_rows = with_amounts(plain.request_rows, "cost", costs, rng)

    replacements = {(row[0], day_of(row[2])): each for row, each in zip(asset_rows[1:], amounts)}
    requests = defaultdict(list)
    for row, cost in zip(request_rows[1:], costs):
        if cost is not None:
            requests[row[0]].append((day_of(row[1]), cost))

    # Money changes no failure, verdict, forecast of visits or rank.
    report = program.run(asset_rows, request_rows, options.flags() + ["--budget"])
    assert without_budget(report) == plain.report

    by_type, outside = defaultdict(list), 0
    for asset in sorted(assets, key=lambda a: a.name):
        units = model.units_of(asset, options, Counter())
        outside += bill(units, requests[asset.name])
        for unit in units:
            unit.replacement = replacements[unit.name, unit.began]
            by_type[unit.kind].append(unit)

    type_rows = table(report, "Budget by type")
    assert [row[0] for row in type_rows] == sorted(by_type)
    for row in type_rows:
        check_type(row, by_type[row[0]], options)

    units = [u for kind in sorted(by_type) for u in by_type[kind]]
    in_service = [u for u in units if u.is_in_service]
    summary = re.search(r"\nBudget: +(\S+) expected, (\S+) in a bad year\n", report)
    check_forecasts(summary[1], summary[2], in_service)
    check_assets(table(report, "Budget by asset"), in_service, options)
    check_choices(table(report, "Replace or keep"), in_service)
    check_list(report, "the budget leaves out", [u.name for u in in_service if not u.basis])
    check_notes(report, units, sum(cost for each in requests.values() for _, cost in each), outside)
    return Run(assets, options, asset_rows, request_rows, report)
