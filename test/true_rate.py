"""The true failure rate of made-up equipment, for the scripts here and in slow/."""
from dataclasses import dataclass


@dataclass
class TrueRate:
    """A power law of this shape, which expects this many failures by this age in days."""

    shape: float
    failures: float
    by_age: int

    def expected_by(self, age):
        return self.failures * (age / self.by_age) ** self.shape

    def in_year_from(self, age):
        return self.expected_by(age + 365) - self.expected_by(age)

    def draw_ages(self, rng, start, end):
        """Yields the age of each failure, from `start` up to `end`."""
        expected = self.expected_by(start) + rng.expovariate(1)
        limit = self.expected_by(end)
        while expected < limit:
            yield int(self.by_age * (expected / self.failures) ** (1 / self.shape))
            expected += rng.expovariate(1)
