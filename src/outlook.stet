// Gives each asset in service its verdict, and either its own rate or its type's.
import math
import ./billing { Bill }
import ./fleet { Fleet, Group, Member }
import ./forecast { Forecast }
import ./history { Age, History }
import ./own_rate { agrees_with, is_chosen, own_forecast }
import ./power_law
import ./records { Unit }
import ./trend { Standard, Verdict }
import ./type_rate { TypeRate, rate_of }

// What an asset's own failures show, if it has enough of them.
pub data Finding { verdict: Verdict, p_value: F64, shape: F64 }

pub type AssetOutlook {
  pub readonly unit: Unit,
  pub readonly history: History,
  pub readonly quiet_days: Age,
  pub readonly bills: List<Bill>,
  pub readonly finding: Finding?,
  pub readonly forecast: Forecast,
}
  claim if @finding is some(finding) { agrees_with(finding.verdict, @history, @forecast.visits) }
  claim if @finding is some(finding) {
    is_chosen(
      @forecast,
      finding.verdict,
      @history,
      power_law.fit([@history]).forecast(@history.end),
    )
  }

pub data TypeOutlook {
  kind: Text,
  histories: List<History>,  // These include the units that were replaced or retired.
  bills: List<Bill>,         // So do these.
  rate: TypeRate,
  assets: List<AssetOutlook>,  // These are the units in service.
}

pub fn AssetOutlook.is_deteriorating(self) -> Bool {
  @finding is some(finding) and finding.verdict is :deteriorating
}

pub fn expected_visits(assets: [AssetOutlook]) -> F64 {
  math.sum_of(assets, asset => asset.forecast.visits)
}

pub fn of_asset(member: Member, type_rate: TypeRate, standard: Standard) -> AssetOutlook {
  claim is_outlook_of(result, member, standard)
  claim if member.history.failures.size < standard.min_failures {
    identical(result.forecast, type_rate.forecast(member.history.end))
  } else {
    result.finding is some(finding) and finding.verdict == trend.verdict(member.history, standard)
  }

  Member { unit, history, quiet_days, account, .. } = member
  verdict = trend.verdict(history, standard) else return AssetOutlook {
    unit,
    history,
    quiet_days,
    bills: account.bills,
    finding: none,
    forecast: type_rate.forecast(history.end),
  }

  own_fit = power_law.fit([history])
  finding = Finding { verdict, p_value: trend.p_value(history), shape: own_fit.shape }
  forecast = own_forecast(history, verdict, own_fit.forecast(history.end))
  AssetOutlook { unit, history, quiet_days, bills: account.bills, finding, forecast }
}

// Whether this outlook is about this member, and is judged by its own failures if it has enough.
spec fn is_outlook_of(asset: AssetOutlook, member: Member, standard: Standard) -> Bool {
  asset.unit == member.unit
    and asset.history == member.history
    and asset.quiet_days == member.quiet_days
    and asset.bills == member.account.bills
    and (asset.finding is none) == (member.history.failures.size < standard.min_failures)
}

// Whether this outlook has the histories and bills of all of this type's units, and of no others.
spec fn is_of_group(equipment: TypeOutlook, group: Group) -> Bool {
  equipment.kind == group.kind
    and equipment.histories == group.members.map(each => each.history)
    and equipment.bills == group.members.flat_map(each => each.account.bills)
}

pub fn of_type(group: Group, standard: Standard) -> TypeOutlook {
  spec working = group.members.filter(member => member.is_in_service)
  claim is_of_group(result, group)
  claim identical(result.rate, rate_of(group, standard))
  claim result.assets.size == working.size
  claim every at, asset in result.assets { is_outlook_of(asset, working[at], standard) }
  claim every member in group.members {
    if member.is_in_service {
      any asset in result.assets { is_outlook_of(asset, member, standard) }
    }
  }

  claim every asset in result.assets {
    any member in group.members { asset.unit == member.unit }
  }

  claim every asset in result.assets {
    asset.finding?.verdict == trend.verdict(asset.history, standard)
  }

  claim every asset in result.assets {
    if asset.finding is none {
      identical(asset.forecast, rate_of(group, standard).forecast(asset.history.end))
    }
  }

  rate = rate_of(group, standard)
  var assets = List<AssetOutlook>()
  for member in group.members.filter(member => member.is_in_service) {
    assets.push(of_asset(member, rate, standard))
  }

  TypeOutlook {
    kind: group.kind,
    histories: group.histories(),
    bills: group.members.flat_map(member => member.account.bills),
    rate,
    assets,
  }
}

// Returns the outlook for each type, and for each asset in service, in order of type.
pub fn of_fleet(all: Fleet, standard: Standard) -> (List<TypeOutlook>, List<AssetOutlook>) {
  proved require fleet.is_by_type(all.groups)

  // Each type's curve is drawn from its own units.
  claim result.0.size == all.groups.size
  claim every at, group in all.groups { is_of_group(result.0[at], group) }

  // The assets are the units in service.
  claim result.1.size == all.groups.sum(group => group.members.count(each => each.is_in_service))
  claim every group in all.groups {
    every member in group.members {
      if member.is_in_service {
        any asset in result.1 { is_outlook_of(asset, member, standard) }
      }
    }
  }

  claim every asset in result.1 {
    asset.finding?.verdict == trend.verdict(asset.history, standard)
  }

  // One with too few failures gets the rate of its own type, at its own age.
  claim every asset in result.1 {
    if asset.history.failures.size < standard.min_failures {
      any group in all.groups {
        fleet.is_same_type(asset.unit.kind, group.kind)
          and identical(asset.forecast, rate_of(group, standard).forecast(asset.history.end))
      }
    }
  }

  types = all.groups.map(group => of_type(group, standard))
  assets = types.flat_map(equipment => equipment.assets)
  (types, assets)
}
