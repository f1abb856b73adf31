"""A made-up portfolio, and the program's run on it. Days are Python's ordinals."""
from dataclasses import dataclass
from datetime import date

import program


def text(day):
    return str(date.fromordinal(day)) if day else ""


def day_of(cell):
    return date.fromisoformat(cell).toordinal()


@dataclass
class Options:
    as_of: int
    records_from: int = None
    merge_days: int = 3
    min_failures: int = 5
    confidence: int = 95

    def flags(self):
        flags = ["--as-of", text(self.as_of), "--merge-days", self.merge_days]
        flags += ["--min-failures", self.min_failures, "--confidence", self.confidence]
        return flags + (["--records-from", text(self.records_from)] if self.records_from else [])


@dataclass
class Asset:
    name: str
    units: list  # Each is (type, in_service, retired or None), oldest first.
    requests: list  # Each is (date, fixed or None).
    records_from: int = None


@dataclass
class Run:
    assets: list
    options: Options
    asset_rows: list  # These two begin with their headings.
    request_rows: list
    report: str


def run(assets, options, rng):
    """Runs the built program on these assets, with the rows of both files in any order."""
    units = [
        [a.name, kind, text(began), text(retired), text(a.records_from)]
        for a in assets for kind, began, retired in a.units
    ]
    requests = [[a.name, text(day), text(fixed)] for a in assets for day, fixed in a.requests]
    rng.shuffle(units)
    rng.shuffle(requests)
    units.insert(0, ["asset", "type", "in_service", "retired", "records_from"])
    requests.insert(0, ["asset", "date", "fixed"])
    return Run(assets, options, units, requests, program.run(units, requests, options.flags()))
