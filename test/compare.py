"""Compares each number in the built program's report with that of the plain model in model.py."""
import re

import model
from made_up import text
from model import YEAR
from reading import check_near, table


def check_shape(cell, shape):
    if shape in (0.1, 100):
        assert cell == ("<0.1" if shape == 0.1 else ">100"), (cell, shape)
    else:
        check_near(cell, shape, 2)


def check_visits(cell, unit):
    check_near(cell, unit.visits, 1)
    assert cell.endswith("*") == unit.has_star, (cell, unit)


def check_list(report, words, items):
    """One line with these words lists these items, and there's no such line if there are none."""
    rest = f" and {len(items) - 5:,} more" if len(items) > 5 else ""
    expected = [", ".join(items[:5]) + rest] if items else []
    assert re.findall(rf"{words}: (.*)\.\n", report) == expected, (words, expected)


def check_assets(rows, in_service):
    assert [row[:2] for row in rows] == [[u.name, u.kind] for u in in_service]
    for row, unit in zip(rows, in_service):
        age, failures, quiet, verdict, p_value, shape, visits, rate = row[2:]
        check_near(age, unit.end / 365.25, 1)
        assert (int(failures), verdict) == (len(unit.failures), unit.verdict), (row, unit)
        assert int(quiet) == unit.quiet_days, (row, unit)
        check_visits(visits, unit)
        if verdict == "-":
            assert (p_value, shape, rate) == ("-", "-", "type"), row
        else:
            assert rate == "own", row
            check_near(p_value, unit.p_value, 3)
            check_shape(shape, unit.shape)


def check_ranking(report, in_service, options):
    ranked = model.ranking(in_service)
    rows = table(report, "Deteriorating assets")
    assert [row[:3] for row in rows] == [[str(n), u.name, u.kind] for n, u in enumerate(ranked, 1)]
    for (_, _, _, last_year, visits, p_value), unit in zip(rows, ranked):
        assert int(last_year) == sum(unit.end - age <= YEAR for age in unit.failures)
        check_visits(visits, unit)
        check_near(p_value, unit.p_value, 3)
    if ranked:
        tested, by_luck = re.search(r"Of the (\d+) tested, .* about (\S+) on", report).groups()
        assert int(tested) == sum(u.verdict != "-" for u in in_service)
        check_near(by_luck, int(tested) * (1 - options.confidence / 100) / 2, 2)


def check_curve(rows, units):
    points = list(model.mean_curve(units))
    assert len(rows) == len(points)
    for row, (year, count, failures, total) in zip(rows, points):
        assert [int(cell) for cell in row[:3]] == [year, count, failures], row
        check_near(row[3], total, 2)


def check_types(report, types):
    rows = table(report, "Equipment types")
    assert [row[0] for row in rows] == [each.kind for each in types]
    for (kind, count, years, failures, shape, visits), expected in zip(rows, types):
        assert (int(count), int(failures)) == (len(expected.in_service), expected.failures), kind
        if expected.shape is None:
            assert shape == "-"
        else:
            check_shape(shape, expected.shape)
        check_near(years, expected.days / 365.25, 1)
        check_near(visits, sum(u.visits for u in expected.in_service), 1)
        check_curve(table(report, f"Average cumulative repairs: {kind}"), expected.units)


def check_summary(report, fleet, assets):
    plain = report.replace(",", "")
    failures = sum(each.failures for each in fleet.types)
    used = sum(len(a.requests) for a in assets) - sum(fleet.left_out.values())
    deteriorating = sum(u.verdict == "deteriorating" for u in fleet.in_service)
    assert re.search(rf"In service:  {len(fleet.in_service)} assets? {deteriorating} det", plain)
    assert re.search(rf"On record:   {failures} failures? from {used} requests?\n", plain)
    visits = sum(u.visits for u in fleet.in_service)
    check_near(re.search(r"Next year: +(\S+)", report)[1], visits, 1)


def check_cautions(report, fleet, options):
    gap = model.odd_gap(fleet.units)
    gaps = [(text(gap[0]), text(gap[1]))] if gap else []
    assert re.findall(r"No request was made between (\S+) and (\S+)\.", report) == gaps
    long_runs = [u.name for u in fleet.in_service if u.has_long_run]
    check_list(report, "look better than they are", long_runs)
    seasons = [each.kind for each in fleet.types if model.is_seasonal(each.units)]
    check_list(report, "pass for a trend", seasons)
    surges = [u.name for u in fleet.in_service if model.has_surged(u, options)]
    check_list(report, "forecast for next", surges)


def check_notes(run, fleet):
    notes = re.findall(r"Left out (\d+) requests? dated (.*):", run.report.replace(",", ""))
    assert {reason: int(count) for count, reason in notes} == fleet.left_out

    lines = {(row[0], row[2]): line for line, row in enumerate(run.asset_rows, 1)}
    replacements = model.assumed_replacements(run.assets, run.options)
    found = sorted((lines[name, text(began)], name) for name, began in replacements)
    check_list(run.report, "the name is repeated", [f"{name} (line {at})" for at, name in found])


def check(run, fleet):
    """The fleet is the model's, of this run's assets."""
    check_summary(run.report, fleet, run.assets)
    check_cautions(run.report, fleet, run.options)
    check_ranking(run.report, fleet.in_service, run.options)
    check_assets(table(run.report, "All assets in service"), fleet.in_service)
    check_types(run.report, fleet.types)
    check_notes(run, fleet)
