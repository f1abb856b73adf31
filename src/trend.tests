import random
import ./history { Age }

const usual = Standard { min_failures: 5, confidence: 95 }

fn record(failures: List<Age>, start: Age, end: Age) -> History { History { start, end, failures } }

// Ten failures in 1,500 days, which thin out a little.
const thinning: List<Age> = [5, 40, 43, 175, 389, 712, 747, 795, 1299, 1478]

test "the score matches one worked out by hand" {
  // The mean is 568.8, so the score is (568.8 - 750) / (1500 / sqrt(120)) = -1.3233.
  expect p_value(record(thinning, 0, 1500)).is_near(0.18574, 0.00001)
  expect verdict(record(thinning, 0, 1500), usual) == :no_trend
}

test "quiet time turns deteriorating into no trend, and then into improving" {
  failures: List<Age> = [700, 800, 900, 950, 990]
  expect verdict(record(failures, 0, 1000), usual) == :deteriorating
  expect verdict(record(failures, 0, 1700), usual) == :no_trend
  expect verdict(record(failures, 0, 5000), usual) == :improving
}

test "the years before the records start aren't quiet time" {
  failures: List<Age> = [7100, 7300, 7500, 7700, 7900]
  expect verdict(record(failures, 7000, 8000), usual) == :no_trend
  expect verdict(record(failures, 0, 8000), usual) == :deteriorating
}

test "four failures get no verdict, however late they are" {
  late = record([980, 985, 990, 995], 0, 1000)
  expect verdict(late, usual) is none
  expect verdict(late, Standard { ..usual, min_failures: 4 }) == :deteriorating
}

test "of 10,000 steady units, as many are accused as the confidence allows" {
  confidence: Confidence = each(90, 95, 99)
  count = each(5, 20)
  var rng = random.new(1), accused = 0
  for _ in 0..10_000 {
    steady = record(List.filled_by(count, _ => 2000 + rng.below(3000)), 2000, 5000)
    found = verdict(steady, Standard { ..usual, confidence })
    if found == :deteriorating { accused += 1 }

    // The critical scores are rounded, so the p-value can be a hair on the other side.
    margin = p_value(steady) - F64(100 - confidence) / 100.0
    if margin.abs() > 0.0001 { expect (found == :no_trend) == (margin > 0.0) }
  }

  allowed = (100 - confidence) * 50
  expect (accused - allowed).abs() <= 3 * allowed.isqrt()
}
