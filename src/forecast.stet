// The repair visits to expect in a year.
import ./history { Age }

pub const year_days = 365

pub data Forecast {
  visits: F64,

  // Whether it comes from a fit that was held back, which the report marks with a *. The fit was
  // too steep to follow for a year, or it falls and the age is below its youngest failure, or it's
  // a type's that rises and the age is over a year past its oldest failure.
  is_restrained: Bool,
}

// The forecast that these failures in this many days would give, if they went on at that rate.
pub fn at_rate(failures: Int, days: Int) -> Forecast {
  claim if days > 0 { is_plain(result, per_year(failures, days)) }

  Forecast { visits: F64(failures * year_days) / F64(days), is_restrained: false }
}

// Whether a forecast is this number, with no *.
pub spec fn is_plain(forecast: Forecast, visits: F64) -> Bool {
  forecast.visits == visits and not forecast.is_restrained
}

pub spec fn per_year(failures: Int, days: Int) -> F64 { F64(failures * 365) / F64(days) }

pub proof fn lower_rate(failures: Age, days: Age, fewer: Age, more_days: Age) {
  require fewer <= failures, 0 < days <= more_days

  claim at_rate(fewer, more_days).visits <= at_rate(failures, days).visits
}
