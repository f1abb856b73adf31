import random

fn record(failures: List<Age>, start: Age, end: Age) -> History { History { start, end, failures } }

fn own_forecast(history: History) -> Forecast { fit([history]).forecast(history.end) }

test "a unit on record from new has the textbook's closed form" {
  history = record([900, 1900, 2500, 3000, 3300, 3500], 0, 3650)
  shape = 5.0 / math.sum_of(history.failures, age => (3650.0 / (F64(age) + 0.5)).ln())
  expect fit([history]).shape.is_near(shape, 1e-8)
  expect own_forecast(history).visits.is_near(6.0 * (F64(1.1).pow(shape) - 1.0), 1e-8)
  expect not own_forecast(history).is_restrained
}

test "a steady rate is the failures over the time on record, at any age" {
  law = steady([record([100], 0, 365), record([], 3000, 4095)])
  expect law.forecast(each(1, 365, 4095)).visits.is_near(0.25, 1e-12)
  expect steady([record([], 0, 365)]).forecast(365).visits == 0.0
}

test "a known curve is recovered from units whose records start and end at different ages" {
  shape = each(0.6, 1.0, 2.5)
  var rng = random.new(7), histories = List<History>()
  for _ in 0..1000 {
    start = rng.below(4000)
    end = start + 1 + rng.below(3000)

    // The true curve expects 20 failures by day 5,000, and has exponential gaps on that scale.
    var failures = List<Age>(), expected = 20.0 * (F64(start) / 5000.0).pow(shape)
    loop {
      expected -= (1.0 - rng.float()).ln()
      age = (5000.0 * (expected / 20.0).pow(1.0 / shape)).floor().to_int(start, end - 1) else break
      failures.push(age)
    }

    histories.push(record(failures, start, end))
  }

  law = fit(histories)
  truth = 20.0 * (F64(4365.0 / 5000.0).pow(shape) - F64(0.8).pow(shape))
  expect (law.shape - shape).abs() < 0.06
  expect (law.forecast(4000).visits / truth - 1.0).abs() < 0.05
}

test "a late burst is projected with a rate that only doubles" {
  burst = record([3620, 3625, 3630, 3635, 3640], 0, 3650)
  expect fit([burst]).shape == max_shape
  expect own_forecast(burst).is_restrained
  expect own_forecast(burst).visits.is_near(5.0 * (2.0 * 1.1 - 1.0), 1e-9)
}

test "a falling rate among old units isn't followed back to a new one" {
  law = fit([record([7310, 7350, 7400, 7500, 7700], 7300, 9000), record([], 0, 1)])
  expect law.shape < 1.0 and law.forecast(1).is_restrained
  expect law.forecast(1).visits == law.forecast(7310).visits
}

type Days = Int where 0 <= it <= 1_200_000

// A history with at least two failures, at any ages that a calendar allows.
fn any_record(start: Days, first: (Days, Days), others: [Days], quiet: Days) -> History {
  offsets = (copy others + [first.0, first.1]).sorted()
  last = offsets[offsets.size - 1]
  record(offsets.map(offset => start + offset), start, start + last + 1 + quiet)
}

test "more quiet time never raises a unit's own forecast" (
  start: Days,
  first: (Days, Days),
  others: List<Days>,
  quiet: Days,
  more_quiet: Days,
) {
  sooner = own_forecast(any_record(start, first, others, min(quiet, more_quiet))).visits
  later = own_forecast(any_record(start, first, others, max(quiet, more_quiet))).visits
  expect sooner.is_finite() and later > 0.0
  expect later <= sooner * (1.0 + 1e-9)
}

test "a shared curve gives each of its units a real number" (
  failed_from: Days,
  failures: (Days, Days),
  others: List<(Days, Days)>,
) {
  var histories = others.map(((start, days)) => record([], start, start + days + 1))
  histories.push(any_record(failed_from, failures, [], 0))
  law = fit(histories)
  for history in histories {
    expect 0.0 <= law.forecast(history.end).visits < F64.infinity()
  }
}
