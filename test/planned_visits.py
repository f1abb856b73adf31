"""Checks that planned visits change nothing in a report but its notes, as README.md says.

`check` mixes made-up visits into the requests of a run with a budget, and runs the program again.
"""
import re
from decimal import Decimal

import program
from made_up import text


def draw_visit(assets, options, rng):
    """A row that's at or near a date that matters to its asset, and may have a very slow fix."""
    asset = rng.choice(assets)
    days = [options.as_of, options.records_from, asset.records_from]
    days += [day for _, *life in asset.units for day in life] + [day for day, _ in asset.requests]
    day = rng.choice([day for day in days if day]) + rng.choice([-400, -3, -1, 0, 0, 1, 3, 400])
    fixed = rng.choice([None, day, day + 5, day + 500])
    cost = rng.choice(["", "0", str(Decimal(rng.randrange(300_000)) / 100)])
    return [asset.name, text(day), text(fixed), cost, rng.choice(["yes", " Yes "])]


def with_lines_moved(report, moved):
    """Renumbers the lines of the requests that the report cites."""

    def renumber(match):
        return match[1] + ", ".join(str(moved[int(line)]) for line in match[2].split(", "))

    return re.sub(r"(: lines? )(\d+(?:, \d+)*)", renumber, report)


def with_note(report, lines):
    s = "s" if len(lines) > 1 else ""
    cited = ", ".join(map(str, lines[:5])) + (f" and {len(lines) - 5:,} more" if lines[5:] else "")
    note = f"- Left out {len(lines):,} request{s} marked as planned: line{s} {cited}.\n"
    at = re.search("- Read as replacements|- Failures with a cost", report).start()
    return report[:at] + note + report[at:] if lines else report


def with_cost(report, cost):
    """Adds to the costs in the file, and to those in no failure on record."""
    amounts = r"(?<=the file come to )[\d,.]+|[\d,.]+(?= in no failure on record)"
    return re.sub(amounts, lambda old: f"{Decimal(old[0].replace(',', '')) + cost:,.2f}", report)


def check(run, count, rng):
    titles, *repairs = run.request_rows
    visits = [draw_visit(run.assets, run.options, rng) for _ in range(count)]
    lines = range(2, 2 + len(repairs) + count)
    rows = dict(zip(rng.sample(lines, count), visits))
    visit_lines = sorted(rows)
    moved = dict(enumerate([line for line in lines if line not in rows], 2))
    for line, repair in zip(moved.values(), repairs):
        rows[line] = repair + [rng.choice(["", "no", " NO "])]
    mixed = [titles + ["planned"]] + [rows[line] for line in lines]

    expected = with_note(with_lines_moved(run.report, moved), visit_lines)
    expected = with_cost(expected, sum(Decimal(visit[3] or 0) for visit in visits))
    assert program.run(run.asset_rows, mixed, run.options.flags() + ["--budget"]) == expected
