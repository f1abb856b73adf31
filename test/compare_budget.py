"""Compares what --budget adds to the report with the plain model in budget_model.py.

`check` adds made-up amounts to a run's files, and runs the built program on them.
"""
import math
import re
from collections import defaultdict
from fractions import Fraction

import budget_model
import program
from compare import check_list
from made_up import Run, day_of
from reading import table

HEADINGS = ("Budget by type", "Budget by asset", "Replace or keep")
LINES = ("Budget: ", "- No failure of their", "- Failures with a", "- Costs in the", "- A bad year")


def whole(amount):
    return f"{math.floor(amount + Fraction(1, 2)):,}"


def check_estimate(cell, amount):
    """The model's fits are only good to about a millionth."""
    assert re.fullmatch(r"\d{1,3}(,\d{3})*", cell), cell
    assert abs(int(cell.replace(",", "")) - amount) <= 0.5 + 1e-5 * amount, (cell, amount)


def check_forecasts(next_cell, bad_cell, accounts):
    expected, bad = budget_model.next_year(accounts)
    check_estimate(next_cell, expected)
    check_estimate(bad_cell, bad)


def in_order(rows, items, key):
    """Pairs the rows with the model's items, and checks that they go by key and then as given."""
    by_name = {row[0]: row for row in rows}
    assert rows == sorted((by_name[item.unit.name] for item in items), key=key), rows
    return [(by_name[item.unit.name], item) for item in items]


def check_types(rows, types, options):
    assert [row[0] for row in rows] == [each.kind for each in types]
    for row, expected in zip(rows, types):
        assert row[1] == whole(budget_model.last_year(expected.accounts, options)), row
        if expected.price:
            check_forecasts(row[2], row[3], expected.accounts)
        else:
            assert row[2:] == ["-", "-"], row


def check_assets(rows, accounts, options):
    def key(row):
        return math.inf if row[3] == "-" else -int(row[3].replace(",", ""))

    for row, account in in_order(rows, accounts, key):
        unit, price = account.unit, account.price
        assert row[1:3] == [unit.kind, whole(budget_model.last_year([account], options))], row
        if price:
            check_estimate(row[3], unit.visits * price.average)
            assert row[4:] == [whole(price.average), price.basis], row
        else:
            assert row[3:] == ["-", "-", "-"], row


def check_choices(rows, choices):
    def key(row):
        return math.inf if row[5] == ">30" else float(row[5])

    for (_, kind, keep, new, replacement, payback), choice in in_order(rows, choices, key):
        assert (kind, replacement) == (choice.unit.kind, whole(choice.replacement))
        check_estimate(keep, choice.keep)
        check_estimate(new, choice.new)
        years = choice.payback()
        assert payback == ">30" if years > 30 else abs(float(payback) - years) <= 0.0501, years


def check_notes(report, accounts, total):
    def exact(amount):
        return f"{int(amount):,}.{int(amount * 100) % 100:02}"

    priced = sum(len(a.costs) for a in accounts)
    failures = sum(len(a.unit.failures) for a in accounts)
    in_service, former, outside = budget_model.spending(accounts, total)
    assert report.splitlines()[-3:-1] == [
        f"- Failures with a cost: {priced:,} of {failures:,}.",
        f"- Costs in the file come to {exact(total)}: {exact(in_service)} on units in service, "
        f"{exact(former)} on former units, and {exact(outside)} in no failure on record.",
    ]


def with_amounts(rows, heading, amounts, rng):
    """Adds a column to a file's rows. An amount of None is left blank."""
    forms = [rng.choice(["{:.2f}", "${:,.2f}"]) for _ in amounts]
    cells = ["" if a is None else form.format(float(a)) for form, a in zip(forms, amounts)]
    return [row + [cell] for row, cell in zip(rows, [heading] + cells)]


def without_budget(report):
    sections = [
        [line for line in section.splitlines() if not line.startswith(LINES)]
        for section in report.split("\n\n") if not section.startswith(HEADINGS)
    ]
    return "\n\n".join("\n".join(lines) for lines in sections if lines != ["Check first"]) + "\n"


def check(plain, fleet, rng):
    """Returns the run with a budget. The fleet is the model's, of the plain run's assets."""
    options, blanks = plain.options, rng.choice([0, 0.3, 0.9])

    def draw(blank, most):
        cents = rng.choice([0, 50, rng.randrange(most), rng.randrange(most), rng.randrange(most)])
        return None if rng.random() < blank else Fraction(cents, 100)

    amounts = [draw(0.2, 4_000_000) for _ in plain.asset_rows[1:]]
    asset_rows = with_amounts(plain.asset_rows, "replacement_cost", amounts, rng)
    costs = [draw(blanks, 300_000) for _ in plain.request_rows[1:]]
    request_rows = with_amounts(plain.request_rows, "cost", costs, rng)

    # Money changes no failure, verdict, forecast of visits or rank.
    report = program.run(asset_rows, request_rows, options.flags() + ["--budget"])
    assert without_budget(report) == plain.report

    replacements = {(row[0], day_of(row[2])): each for row, each in zip(asset_rows[1:], amounts)}
    requests = defaultdict(list)
    for row, cost in zip(request_rows[1:], costs):
        if cost is not None:
            requests[row[0]].append((day_of(row[1]), cost))
    types = [budget_model.budget_of(each, requests, replacements, options) for each in fleet.types]
    accounts = [a for each in types for a in each.accounts]
    in_service = [a for a in accounts if a.unit.is_in_service]

    summary = re.search(r"\nBudget: +(\S+) expected, (\S+) in a bad year\n", report)
    check_forecasts(summary[1], summary[2], accounts)
    check_list(report, "the budget leaves out", [a.unit.name for a in in_service if not a.price])
    check_types(table(report, "Budget by type"), types, options)
    check_assets(table(report, "Budget by asset"), in_service, options)
    check_choices(table(report, "Replace or keep"), [c for each in types for c in each.choices])
    check_notes(report, accounts, sum(cost for cost in costs if cost is not None))
    return Run(plain.assets, options, asset_rows, request_rows, report)
