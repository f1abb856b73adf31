// Works out a type's failure rate by age, from all of its units.
import ./fleet { Group }
import ./forecast { Forecast, at_rate, is_plain, per_year, year_days }
import ./history { Age }
import ./power_law { PowerLaw }
import ./trend { Standard }

type Curve =
  | fitted(law: PowerLaw, floor: Forecast, oldest_failure: Age)
  | steady(PowerLaw)  // The type has too few failures to fit.
  | spread(Forecast)  // It also has under a year on record.

// The rate for those of a type's units that have too few failures of their own, and the record
// that it rests on.
pub type TypeRate {
  pub readonly failures: Int,
  pub readonly days: Int,
  pub readonly covers_first_year: Bool,  // Some unit was on record in its first year.
  curve: Curve,
}

// This is none if the whole type has too few failures to fit.
pub fn TypeRate.shape(self) -> F64? {
  if @curve is :fitted(law, _, _) { law.shape } else { none }
}

pub fn TypeRate.average(self) -> Forecast { at_rate(@failures, @days) }

pub fn TypeRate.forecast(self, age: Age) -> Forecast {
  match @curve {
    :fitted(law, floor, oldest_failure) if law.shape > 1.0 => {
      // A rising curve has no bound, so it's only followed to a year past the oldest failure.
      limit = oldest_failure + year_days
      fitted = if age > limit {
        Forecast { ..law.forecast(limit), is_restrained: true }
      } else {
        law.forecast(age)
      }

      // It also falls to nothing toward age zero, even if only old units were on record.
      if fitted.visits >= floor.visits { fitted } else { floor }
    }
    :fitted(law, _, _) | :steady(law) => law.forecast(age)
    :spread(forecast) => forecast
  }
}

// The least that a rising rate may be, which is a quarter of its type's average.
fn floor_of(failures: Int, days: Int) -> Forecast { at_rate(failures, 4 * days) }

pub fn rate_of(group: Group, standard: Standard) -> TypeRate {
  // The rate is from all of the type's units, including those that are no longer in service.
  spec all_units = group.members.map(member => member.history)
  spec all_ages = all_units.flat_map(history => history.failures)
  spec oldest = all_ages.max() else 0
  spec all_failures = all_units.sum(history => history.failures.size)
  spec all_days = all_units.sum(history => history.end - history.start)
  spec has_enough = all_failures >= standard.min_failures
  spec quarter_average = per_year(all_failures, 4 * all_days)
  claim result.failures == all_failures and result.days == all_days
  claim result.covers_first_year == all_units.any(history => history.start < 365)
  claim every age: Age {
    if has_enough {
      law = power_law.fit(all_units)
      is_too_old = law.shape > 1.0 and age - oldest > 365
      visits = law.forecast(if is_too_old { oldest + 365 } else { age }).visits
      if law.shape > 1.0 and not (visits >= quarter_average) {
        is_plain(result.forecast(age), quarter_average)
      } else if is_too_old {
        result.forecast(age).visits == visits and result.forecast(age).is_restrained
      } else {
        identical(result.forecast(age), law.forecast(age))
      }
    } else if all_days < 365 {
      is_plain(result.forecast(age), per_year(2 * all_failures, all_days + 365))
    } else {
      identical(result.forecast(age), power_law.steady(all_units).forecast(age))
    }
  }

  // However steeply a type's rate rises, no unit of it is too young to break down.
  claim if has_enough and power_law.fit(all_units).shape > 1.0 {
    every age: Age { result.forecast(age).visits >= quarter_average }
  }

  // Nor does age alone go on raising a unit's forecast, from a year past all of the type's
  // failures.
  claim if has_enough and power_law.fit(all_units).shape > 1.0 {
    every age: Age {
      every older: Age {
        if age <= older and every failure in all_ages { failure + 365 <= age } {
          result.forecast(older).visits <= result.forecast(age).visits
        }
      }
    }
  }

  histories = group.histories()
  failures = histories.sum(history => history.failures.size)
  days = histories.sum(history => history.days())
  prove histories == all_units
  prove failures == all_failures and days == all_days
  prove days >= histories.size

  // A type has a shape of its own from as many failures as an asset needs for a verdict.
  curve: Curve = if failures >= standard.min_failures {
    oldest_failure = histories.flat_map(history => history.failures).max() else panic("it has some")
    prove oldest_failure == oldest
    :fitted(power_law.fit(histories), floor_of(failures, days), oldest_failure)
  } else if days >= year_days {
    :steady(power_law.steady(histories))
  } else {
    // These are the failures over the days halfway to a year. Doubling both keeps a half day.
    :spread(at_rate(2 * failures, days + year_days))
  }

  covers_first_year = histories.any(history => history.start < year_days)
  TypeRate { failures, days, covers_first_year, curve }
}
