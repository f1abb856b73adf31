// Works out a type's failure rate by age, from all of its units.
import ./fleet { Group }
import ./forecast { Forecast, at_rate, is_plain, per_year, year_days }
import ./history { Age }
import ./power_law { PowerLaw }
import ./trend { Standard }

// The rate for those of a type's units that have too few failures of their own.
pub type TypeRate =
  | fitted(law: PowerLaw, least: Forecast, oldest_failure: Age)
  | steady(PowerLaw)  // The type has too few failures to fit.
  | spread(Forecast)  // It also has under a year on record.

pub fn TypeRate.forecast(self, age: Age) -> Forecast {
  match self {
    :fitted(law, least, oldest_failure) if law.shape > 1.0 => {
      // A rising curve has no bound, so it's only followed to a year past the oldest failure.
      limit = oldest_failure + year_days
      fitted = if age > limit {
        Forecast { ..law.forecast(limit), is_restrained: true }
      } else {
        law.forecast(age)
      }

      // It also falls to nothing toward age zero, even if only old units were on record.
      if fitted.visits >= least.visits { fitted } else { least }
    }
    :fitted(law, _, _) | :steady(law) => law.forecast(age)
    :spread(forecast) => forecast
  }
}

pub fn rate_of(group: Group, standard: Standard) -> TypeRate {
  // The rate is from all of the type's units, including those that are no longer in service.
  spec all_units = group.members.map(member => member.history)
  spec all_ages = all_units.flat_map(history => history.failures)
  spec oldest = all_ages.max() else 0
  spec all_failures = all_units.sum(history => history.failures.size)
  spec all_days = all_units.sum(history => history.end - history.start)
  spec has_enough = all_failures >= standard.min_failures
  spec quarter_average = per_year(all_failures, 4 * all_days)
  claim every age: Age {
    if has_enough {
      law = power_law.fit(all_units)
      is_too_old = law.shape > 1.0 and age - oldest > 365
      visits = law.forecast(if is_too_old { oldest + 365 } else { age }).visits
      if law.shape > 1.0 and not (visits >= quarter_average) {
        is_plain(result.forecast(age), quarter_average)
      } else if is_too_old {
        result.forecast(age).visits == visits and result.forecast(age).is_restrained
      } else {
        identical(result.forecast(age), law.forecast(age))
      }
    } else if all_days < 365 {
      is_plain(result.forecast(age), per_year(2 * all_failures, all_days + 365))
    } else {
      identical(result.forecast(age), power_law.steady(all_units).forecast(age))
    }
  }

  // However steeply a type's rate rises, no unit of it is too young to break down.
  claim if has_enough and power_law.fit(all_units).shape > 1.0 {
    every age: Age { result.forecast(age).visits >= quarter_average }
  }

  // Nor does age alone go on raising a unit's forecast, from a year past all of the type's
  // failures.
  claim if has_enough and power_law.fit(all_units).shape > 1.0 {
    every age: Age {
      every older: Age {
        if age <= older and every failure in all_ages { failure + 365 <= age } {
          result.forecast(older).visits <= result.forecast(age).visits
        }
      }
    }
  }

  histories = group.histories()
  failures = histories.sum(history => history.failures.size)
  days = histories.sum(history => history.days())
  prove histories == all_units
  prove failures == all_failures and days == all_days
  prove days >= histories.size

  // A type has a shape of its own from as many failures as an asset needs for a verdict.
  if failures >= standard.min_failures {
    oldest_failure = histories.flat_map(history => history.failures).max() else panic("it has some")
    prove oldest_failure == oldest
    :fitted(power_law.fit(histories), at_rate(failures, 4 * days), oldest_failure)
  } else if days >= year_days {
    :steady(power_law.steady(histories))
  } else {
    // These are the failures over the days halfway to a year. Doubling both keeps a half day.
    :spread(at_rate(2 * failures, days + year_days))
  }
}
