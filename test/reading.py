"""Reads numbers back out of a printed report, for the scripts beside this one."""


def table(report, heading):
    """The cells of each row under this heading, if the report has it."""
    section = next((s for s in report.split("\n\n") if s.startswith(heading + "\n")), "")
    rows = [[c.strip() for c in line.split("  ") if c] for line in section.splitlines()[2:]]
    return [row for row in rows if len(row) > 1]


def check_near(cell, expected, places):
    shown = float(cell.strip("<*"))
    is_near = abs(shown - expected) <= 0.5 * 10**-places + 1e-6
    assert expected < shown if cell.startswith("<") else is_near, (cell, expected)
