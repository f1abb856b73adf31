// Fits a failure rate by age, in which the failures expected by an age are proportional to
// age ^ shape. A shape of 1 is a steady rate, and a larger one is a rate that rises with age.
import math
import ./forecast { Forecast, year_days }
import ./history { Age, History }

// The fit looks for a shape in this range. Records that start late in life can favor a shape of
// zero or less, which no power law has.
pub const min_shape = 0.1
pub const max_shape = 100.0

// Ages are taken as fractions of `oldest`, so that their powers can't overflow.
pub type PowerLaw {
  pub readonly shape: F64,
  gentle_shape: F64,        // The shape to project with.
  failures_by_oldest: F64,  // What the gentle shape expects from age zero to `oldest`.
  oldest: F64,
  youngest_failure: Age,
}

fn oldest_age(histories: [History]) -> F64 {
  F64(histories.map(history => history.end).max() else panic("a fit needs a history"))
}

// Adds up how much `f` grows over each history's time on record. That includes its quiet time.
fn growth(histories: [History], oldest: F64, f: fn(F64) -> F64) -> F64 {
  math.sum_of(histories, history => f(F64(history.end) / oldest) - f(F64(history.start) / oldest))
}

// The maximum-likelihood shape is the one that expects the mean log age that the failures have.
// The expected mean rises with the shape, so bisection finds it. With n failures, that shape is too
// large by n / (n - 1) on average, so this returns it with Crow's correction.
fn fitted_shape(histories: [History]) -> F64 {
  oldest = oldest_age(histories)
  ages = histories.flat_map(history => history.failures)
  bias = F64(ages.size) / F64(ages.size - 1)

  // Placing a failure at noon gives one on the service date a finite logarithm.
  observed = math.sum_of(ages, age => ((F64(age) + 0.5) / oldest).ln()) / F64(ages.size)
  if expected_log_age(histories, oldest, min_shape * bias) >= observed { return min_shape }
  if expected_log_age(histories, oldest, max_shape * bias) <= observed { return max_shape }

  var low = min_shape, high = max_shape
  while high - low > 1e-9 {
    middle = (low + high) / 2.0
    is_too_small = expected_log_age(histories, oldest, middle * bias) < observed
    if is_too_small { low = middle } else { high = middle }
  }

  (low + high) / 2.0
}

fn expected_log_age(histories: [History], oldest: F64, shape: F64) -> F64 {
  weighted = growth(histories, oldest, x => if x == 0.0 { 0.0 } else { x.pow(shape) * x.ln() })
  weighted / growth(histories, oldest, x => x.pow(shape)) - 1.0 / shape
}

// The shape at which the rate doubles in the year after the oldest age on record.
fn doubling_shape(oldest: F64) -> F64 { 1.0 + F64(2).ln() / (F64(year_days) / oldest).log1p() }

fn with_shape(histories: [History], shape: F64) -> PowerLaw {
  oldest = oldest_age(histories)
  ages = histories.flat_map(history => history.failures)
  gentle_shape = min(shape, doubling_shape(oldest))
  PowerLaw {
    shape,
    gentle_shape,
    failures_by_oldest: F64(ages.size) / growth(histories, oldest, x => x.pow(gentle_shape)),
    oldest,
    youngest_failure: ages.min() else 0,
  }
}

// Fits one curve to all of these histories.
pub fn fit(histories: [History]) -> PowerLaw {
  require histories.sum(history => history.failures.size) >= 2

  with_shape(histories, fitted_shape(histories))
}

// The average rate over all the time on record, for when there's too little to fit a shape to.
pub fn steady(histories: [History]) -> PowerLaw { with_shape(histories, 1.0) }

// The failures to expect in the year from this age.
pub fn PowerLaw.forecast(self, age: Age) -> Forecast {
  // A falling rate has no bound toward age zero, so it isn't followed below the youngest failure.
  from = if @shape < 1.0 { max(age, @youngest_failure) } else { age }
  before = (F64(from) / @oldest).pow(@gentle_shape)
  after = (F64(from + year_days) / @oldest).pow(@gentle_shape)
  Forecast {
    visits: @failures_by_oldest * (after - before),
    is_restrained: @gentle_shape < @shape or from > age,
  }
}
