// Proofs that span several modules, of what quiet time, money and planned visits can't do.
import ./fleet { Group, Member, Scope }
import ./forecast { lower_rate }
import ./history { History }
import ./outlook { of_asset, of_fleet }
import ./own_rate { average_of, recent_average_of, recent_days }
import ./power_law
import ./records { Register, Request }
import ./trend { Standard }
import ./type_rate { TypeRate, rate_of }

// More quiet time never raises the forecast of an asset that has its own rate, even where it
// changes the verdict. That it never raises the fit's own forecast is only tested.
pub proof fn quiet_time_never_raises(
  members: (Member, Member),
  before: History,
  after: History,
  type_rates: (TypeRate, TypeRate),
  standard: Standard,
) {
  require members.0.history == before, members.1.history == after
  require after.start == before.start, after.failures == before.failures, after.end >= before.end
  require standard.min_failures <= before.failures.size
  require before.failures.size <= before.days()  // A unit has at most one failure a day.
  require power_law.fit([after]).forecast(after.end).visits
    <= power_law.fit([before]).forecast(before.end).visits

  claim of_asset(members.1, type_rates.1, standard).forecast.visits
    <= of_asset(members.0, type_rates.0, standard).forecast.visits

  trend.quiet_time_never_accuses(before, after, standard)
  trend.quiet_time_keeps_improving(before, after, standard)
  lower_rate(before.failures.size, before.days(), after.failures.size, after.days())
  prove after.failures_in_last(recent_days) <= before.failures_in_last(recent_days)
  lower_rate(
    before.failures_in_last(recent_days),
    min(before.days(), recent_days),
    after.failures_in_last(recent_days),
    min(after.days(), recent_days),
  )

  prove average_of(after) <= average_of(before)
  prove recent_average_of(after) <= recent_average_of(before)
}

// Two types with the same histories give a unit the same verdict, p-value and forecast, whatever
// their bills and replacement costs are. The ranking goes by nothing else.
pub proof fn money_changes_no_forecast(
  groups: (Group, Group),
  members: (Member, Member),
  standard: Standard,
) {
  require groups.0.histories() == groups.1.histories(), members.0.history == members.1.history

  claim if of_asset(members.0, rate_of(groups.0, standard), standard) returns one {
    if of_asset(members.1, rate_of(groups.1, standard), standard) returns other {
      identical(one.finding, other.finding) and identical(one.forecast, other.forecast)
    }
  }
}

// Adding or removing a planned visit never changes a failure, a verdict, a forecast or a rank.
// `ranking` is given nothing but these outlooks.
pub proof fn planned_visits_change_nothing(
  register: Register,
  planned: [Request],
  others: [Request],
  scope: Scope,
  standard: Standard,
) {
  claim if fleet.build(register, planned, scope) returns before {
    if fleet.build(register, others, scope) returns after {
      identical(before.groups, after.groups)
        and before.used_requests == after.used_requests
        and if of_fleet(before, standard) returns one {
          if of_fleet(after, standard) returns other { identical(one, other) }
        }
    }
  }
}
