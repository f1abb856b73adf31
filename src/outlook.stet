// Decides which rate each asset gets, and ranks the assets that are deteriorating.
import math
import ./billing { Bill }
import ./fleet { Fleet, Group, Member, Scope }
import ./forecast { Forecast, at_rate, lower_rate, per_year, year_days }
import ./history { Age, History }
import ./power_law
import ./records { Register, Request, Unit }
import ./trend { Standard, Verdict }
import ./type_rate { TypeRate, rate_of }

// The most days that an asset's recent average covers.
const recent_days = 730

// What an asset's own failures show, if it has enough of them.
pub data Finding { verdict: Verdict, p_value: F64, shape: F64 }

pub type AssetOutlook {
  pub readonly unit: Unit,
  pub readonly history: History,
  pub readonly quiet_days: Age,
  pub readonly bills: List<Bill>,
  pub readonly finding: Finding?,
  pub readonly forecast: Forecast,
}
  claim if @finding is some(finding) { agrees_with(finding.verdict, @history, @forecast.visits) }
  claim if @finding is some(finding) {
    is_chosen(
      @forecast,
      finding.verdict,
      @history,
      power_law.fit([@history]).forecast(@history.end),
    )
  }

// Whether next year's visits tell the same story as the verdict.
spec fn agrees_with(verdict: Verdict, history: History, visits: F64) -> Bool {
  match verdict {
    :deteriorating => visits >= average_of(history) and visits >= recent_average_of(history)
    :no_trend => visits == average_of(history)
    :improving => visits <= average_of(history)
  }
}

// Whether a forecast is the fit's wherever that agrees with the verdict, and is otherwise an
// average, with no *. With `agrees_with`, that leaves only one forecast.
spec fn is_chosen(
  forecast: Forecast,
  verdict: Verdict,
  history: History,
  fitted: Forecast,
) -> Bool {
  if verdict != :no_trend and agrees_with(verdict, history, fitted.visits) {
    identical(forecast, fitted)
  } else {
    not forecast.is_restrained
      and (forecast.visits == average_of(history)
        or (verdict == :deteriorating and forecast.visits == recent_average_of(history)))
  }
}

spec fn average_of(history: History) -> F64 {
  per_year(history.failures.size, history.end - history.start)
}

spec fn recent_average_of(history: History) -> F64 {
  days = min(history.end - history.start, 730)
  per_year(history.failures.count(age => history.end - age <= 730), days)
}

pub data TypeOutlook {
  kind: Text,
  histories: List<History>,    // These include the units that were replaced or retired.
  bills: List<Bill>,           // So do these.
  shape: F64?,                 // This is none if the whole type has too few failures to fit.
  when_new: Forecast,          // This is its rate at age zero.
  assets: List<AssetOutlook>,  // These are the units in service.
}

pub fn AssetOutlook.is_deteriorating(self) -> Bool {
  @finding is some(finding) and finding.verdict is :deteriorating
}

pub fn TypeOutlook.failures(self) -> Int { @histories.sum(history => history.failures.size) }

pub fn expected_visits(assets: [AssetOutlook]) -> F64 {
  math.sum_of(assets, asset => asset.forecast.visits)
}

// The visits to expect of a new unit, in place of one that isn't deteriorating. Unless a unit was
// on record in its first year, nothing shows that a new one would do better than the type's
// average.
pub fn TypeOutlook.cautious_when_new(self) -> Forecast {
  if @histories.any(history => history.start < year_days) { return @when_new }
  average = at_rate(@failures(), @histories.sum(history => history.days()))
  if average.visits > @when_new.visits { average } else { @when_new }
}

pub fn recent_average(history: History) -> Forecast {
  at_rate(history.failures_in_last(recent_days), min(history.days(), recent_days))
}

// The verdict and the fit weigh failures differently, so they can disagree. The fit is only
// followed where it points the same way as the verdict.
fn own_forecast(history: History, verdict: Verdict, fitted: Forecast) -> Forecast {
  claim agrees_with(verdict, history, result.visits)
  claim is_chosen(result, verdict, history, fitted)

  average = at_rate(history.failures.size, history.days())
  match verdict {
    :deteriorating => {
      recent = recent_average(history)
      least = if recent.visits > average.visits { recent } else { average }
      if fitted.visits >= least.visits { fitted } else { least }
    }
    :no_trend => average
    :improving => if fitted.visits <= average.visits { fitted } else { average }
  }
}

fn of_asset(member: Member, type_rate: TypeRate, standard: Standard) -> AssetOutlook {
  claim is_outlook_of(result, member, standard)
  claim if member.history.failures.size < standard.min_failures {
    identical(result.forecast, type_rate.forecast(member.history.end))
  } else {
    result.finding is some(finding) and finding.verdict == trend.verdict(member.history, standard)
  }

  Member { unit, history, quiet_days, account, .. } = member
  verdict = trend.verdict(history, standard) else return AssetOutlook {
    unit,
    history,
    quiet_days,
    bills: account.bills,
    finding: none,
    forecast: type_rate.forecast(history.end),
  }

  own_rate = power_law.fit([history])
  finding = Finding { verdict, p_value: trend.p_value(history), shape: own_rate.shape }
  forecast = own_forecast(history, verdict, own_rate.forecast(history.end))
  AssetOutlook { unit, history, quiet_days, bills: account.bills, finding, forecast }
}

// Whether this outlook is about this member, and is judged by its own failures if it has enough.
spec fn is_outlook_of(asset: AssetOutlook, member: Member, standard: Standard) -> Bool {
  asset.unit == member.unit
    and asset.history == member.history
    and asset.quiet_days == member.quiet_days
    and asset.bills == member.account.bills
    and (asset.finding is none) == (member.history.failures.size < standard.min_failures)
}

// Whether this outlook has the histories and bills of all of this type's units, and of no others.
spec fn is_of_group(equipment: TypeOutlook, group: Group) -> Bool {
  equipment.kind == group.kind
    and equipment.histories == group.members.map(each => each.history)
    and equipment.bills == group.members.flat_map(each => each.account.bills)
}

pub fn of_type(group: Group, standard: Standard) -> TypeOutlook {
  spec working = group.members.filter(member => member.is_in_service)
  claim is_of_group(result, group)
  claim identical(result.when_new, rate_of(group, standard).forecast(0))
  claim result.assets.size == working.size
  claim every at, asset in result.assets { is_outlook_of(asset, working[at], standard) }
  claim every member in group.members {
    if member.is_in_service {
      any asset in result.assets { is_outlook_of(asset, member, standard) }
    }
  }

  claim every asset in result.assets {
    any member in group.members { asset.unit == member.unit }
  }

  claim every asset in result.assets {
    asset.finding?.verdict == trend.verdict(asset.history, standard)
  }

  claim every asset in result.assets {
    if asset.finding is none {
      identical(asset.forecast, rate_of(group, standard).forecast(asset.history.end))
    }
  }

  rate = rate_of(group, standard)
  var assets = List<AssetOutlook>()
  for member in group.members.filter(member => member.is_in_service) {
    assets.push(of_asset(member, rate, standard))
  }

  TypeOutlook {
    kind: group.kind,
    histories: group.histories(),
    bills: group.members.flat_map(member => member.account.bills),
    shape: if rate is :fitted(law, _, _) { law.shape } else { none },
    when_new: rate.forecast(0),
    assets,
  }
}

// Returns the outlook for each type, and for each asset in service, in order of type.
pub fn of_fleet(all: Fleet, standard: Standard) -> (List<TypeOutlook>, List<AssetOutlook>) {
  proved require fleet.is_by_type(all.groups)

  // Each type's curve is drawn from its own units.
  claim result.0.size == all.groups.size
  claim every at, group in all.groups { is_of_group(result.0[at], group) }

  // The assets are the units in service.
  claim result.1.size == all.groups.sum(group => group.members.count(each => each.is_in_service))
  claim every group in all.groups {
    every member in group.members {
      if member.is_in_service {
        any asset in result.1 { is_outlook_of(asset, member, standard) }
      }
    }
  }

  claim every asset in result.1 {
    asset.finding?.verdict == trend.verdict(asset.history, standard)
  }

  // One with too few failures gets the rate of its own type, at its own age.
  claim every asset in result.1 {
    if asset.history.failures.size < standard.min_failures {
      any group in all.groups {
        fleet.is_same_type(asset.unit.kind, group.kind)
          and identical(asset.forecast, rate_of(group, standard).forecast(asset.history.end))
      }
    }
  }

  types = all.groups.map(group => of_type(group, standard))
  assets = types.flat_map(equipment => equipment.assets)
  (types, assets)
}

spec fn outranks(asset: AssetOutlook, other: AssetOutlook) -> Bool {
  asset.forecast.visits > other.forecast.visits
    or (asset.forecast.visits == other.forecast.visits
      and (asset.finding?.p_value else 1.0) < (other.finding?.p_value else 1.0))
}

// The deteriorating assets, with the most expected visits first, and then the strongest evidence.
pub fn ranking(assets: [AssetOutlook]) -> List<AssetOutlook> {
  // A NaN would go last, whatever its visits. The prover can't see that `erfc` never gives one.
  require every asset in assets { not (asset.finding?.p_value else 1.0).is_nan() }

  claim is_permutation(result, assets.filter(asset => asset.finding?.verdict == :deteriorating))

  // Nobody is told to replace an asset for which there was too little evidence.
  claim every asset in result { asset.finding is not none }

  // Nobody is sent to a lesser problem first.
  claim every later in 0..result.size {
    every earlier in 0..later { not outranks(result[later], result[earlier]) }
  }

  // Assets that tie on both stay in the order that they came in.
  claim keeps_ties(result, assets.filter(asset => asset.is_deteriorating()), outranks)

  assets
    .filter(asset => asset.is_deteriorating())
    .sorted_by(
      asset => (-asset.forecast.visits, asset.finding?.p_value else panic("it was tested"))
    )
}

// More quiet time never raises the forecast of an asset that has its own rate, even where it
// changes the verdict. That it never raises the fit's own forecast is only tested.
pub proof fn quiet_time_never_raises(
  members: (Member, Member),
  before: History,
  after: History,
  type_rates: (TypeRate, TypeRate),
  standard: Standard,
) {
  require members.0.history == before, members.1.history == after
  require after.start == before.start, after.failures == before.failures, after.end >= before.end
  require standard.min_failures <= before.failures.size
  require before.failures.size <= before.days()  // A unit has at most one failure a day.
  require power_law.fit([after]).forecast(after.end).visits
    <= power_law.fit([before]).forecast(before.end).visits

  claim of_asset(members.1, type_rates.1, standard).forecast.visits
    <= of_asset(members.0, type_rates.0, standard).forecast.visits

  trend.quiet_time_never_accuses(before, after, standard)
  trend.quiet_time_keeps_improving(before, after, standard)
  lower_rate(before.failures.size, before.days(), after.failures.size, after.days())
  prove after.failures_in_last(recent_days) <= before.failures_in_last(recent_days)
  lower_rate(
    before.failures_in_last(recent_days),
    min(before.days(), recent_days),
    after.failures_in_last(recent_days),
    min(after.days(), recent_days),
  )

  prove average_of(after) <= average_of(before)
  prove recent_average_of(after) <= recent_average_of(before)
}

// Two types with the same histories give a unit the same verdict, p-value and forecast, whatever
// their bills and replacement costs are. The ranking goes by nothing else.
pub proof fn money_changes_no_forecast(
  groups: (Group, Group),
  members: (Member, Member),
  standard: Standard,
) {
  require groups.0.histories() == groups.1.histories(), members.0.history == members.1.history

  claim if of_asset(members.0, rate_of(groups.0, standard), standard) returns one {
    if of_asset(members.1, rate_of(groups.1, standard), standard) returns other {
      identical(one.finding, other.finding) and identical(one.forecast, other.forecast)
    }
  }
}

// Adding or removing a planned visit never changes a failure, a verdict, a forecast or a rank.
// `ranking` is given nothing but these outlooks.
pub proof fn planned_visits_change_nothing(
  register: Register,
  planned: [Request],
  others: [Request],
  scope: Scope,
  standard: Standard,
) {
  claim if fleet.build(register, planned, scope) returns before {
    if fleet.build(register, others, scope) returns after {
      identical(before.groups, after.groups)
        and before.used_requests == after.used_requests
        and if of_fleet(before, standard) returns one {
          if of_fleet(after, standard) returns other { identical(one, other) }
        }
    }
  }
}
