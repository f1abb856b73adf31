// Chooses the forecast for an asset that has enough failures for a rate of its own.
import ./forecast { Forecast, at_rate, per_year }
import ./history { History }
import ./trend { Verdict }

// The most days that an asset's recent average covers.
pub const recent_days = 730

pub fn recent_average(history: History) -> Forecast {
  at_rate(history.failures_in_last(recent_days), min(history.days(), recent_days))
}

// The verdict and the fit weigh failures differently, so they can disagree. The fit is only
// followed where it points the same way as the verdict.
pub fn own_forecast(history: History, verdict: Verdict, fitted: Forecast) -> Forecast {
  claim agrees_with(verdict, history, result.visits)
  claim is_chosen(result, verdict, history, fitted)

  average = at_rate(history.failures.size, history.days())
  match verdict {
    :deteriorating => {
      recent = recent_average(history)
      least = if recent.visits > average.visits { recent } else { average }
      if fitted.visits >= least.visits { fitted } else { least }
    }
    :no_trend => average
    :improving => if fitted.visits <= average.visits { fitted } else { average }
  }
}

// Whether next year's visits tell the same story as the verdict.
pub spec fn agrees_with(verdict: Verdict, history: History, visits: F64) -> Bool {
  match verdict {
    :deteriorating => visits >= average_of(history) and visits >= recent_average_of(history)
    :no_trend => visits == average_of(history)
    :improving => visits <= average_of(history)
  }
}

// Whether a forecast is the fit's wherever that agrees with the verdict, and is otherwise an
// average, with no *. With `agrees_with`, that leaves only one forecast.
pub spec fn is_chosen(
  forecast: Forecast,
  verdict: Verdict,
  history: History,
  fitted: Forecast,
) -> Bool {
  if verdict != :no_trend and agrees_with(verdict, history, fitted.visits) {
    identical(forecast, fitted)
  } else {
    not forecast.is_restrained
      and (forecast.visits == average_of(history)
        or (verdict == :deteriorating and forecast.visits == recent_average_of(history)))
  }
}

pub spec fn average_of(history: History) -> F64 {
  per_year(history.failures.size, history.end - history.start)
}

pub spec fn recent_average_of(history: History) -> F64 {
  days = min(history.end - history.start, 730)
  per_year(history.failures.count(age => history.end - age <= 730), days)
}
