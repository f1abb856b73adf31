// Decides which rate each asset gets, and ranks the assets that are deteriorating.
import math
import ./fleet { Group }
import ./history { History }
import ./power_law { Forecast, PowerLaw }
import ./records { Unit }
import ./trend { Standard, Verdict }

// What an asset's own failures show, if it has enough of them.
pub data Finding { verdict: Verdict, p_value: F64, shape: F64 }

pub type AssetOutlook {
  pub readonly unit: Unit,
  pub readonly history: History,
  pub readonly finding: Finding?,
  pub readonly forecast: Forecast,
}
  claim if @finding is some(finding) { agrees_with(finding.verdict, @history, @forecast.visits) }

// Whether next year's visits tell the same story as the verdict.
spec fn agrees_with(verdict: Verdict, history: History, visits: F64) -> Bool {
  days = history.end - history.start
  average = per_year(history.failures.size, days)
  recent = per_year(history.failures.count(age => history.end - age <= 730), min(days, 730))
  match verdict {
    :deteriorating => visits >= average and visits >= recent
    :no_trend => true
    :improving => visits <= average
  }
}

spec fn per_year(failures: Int, days: Int) -> F64 { F64(failures * 365) / F64(days) }

pub data TypeOutlook {
  kind: Text,
  histories: List<History>,    // These include the units that were replaced or retired.
  shape: F64?,                 // This is none if the whole type has too few failures to fit.
  assets: List<AssetOutlook>,  // These are the units in service.
}

pub fn AssetOutlook.is_deteriorating(self) -> Bool {
  @finding is some(finding) and finding.verdict is :deteriorating
}

pub fn TypeOutlook.failures(self) -> Int { @histories.sum(history => history.failures.size) }

pub fn expected_visits(assets: [AssetOutlook]) -> F64 {
  math.sum_of(assets, asset => asset.forecast.visits)
}

fn of_asset(unit: Unit, history: History, type_rate: PowerLaw, standard: Standard) -> AssetOutlook {
  claim result.history == history
  claim if history.failures.size < standard.min_failures {
    result.finding is none and identical(result.forecast, type_rate.forecast(history.end))
  } else {
    result.finding is some(finding) and finding.verdict == trend.verdict(history, standard)
  }

  verdict = trend.verdict(history, standard) else return AssetOutlook {
    unit,
    history,
    finding: none,
    forecast: type_rate.forecast(history.end),
  }

  own_rate = power_law.fit([history])
  finding = Finding { verdict, p_value: trend.p_value(history), shape: own_rate.shape }
  AssetOutlook { unit, history, finding, forecast: own_rate.forecast(history.end) }
}

pub fn of_type(group: Group, standard: Standard) -> TypeOutlook {
  histories = group.histories()
  has_enough = histories.sum(history => history.failures.size) >= standard.min_failures
  rate = if has_enough { power_law.fit(histories) } else { power_law.steady(histories) }
  assets = group.members
    .filter(member => member.is_in_service)
    .map(member => of_asset(member.unit, member.history, rate, standard))
  TypeOutlook {
    kind: group.kind,
    histories,
    shape: if has_enough { rate.shape } else { none },
    assets,
  }
}

// The deteriorating assets, with the most expected visits first, and then the strongest evidence.
pub fn ranking(assets: [AssetOutlook]) -> List<AssetOutlook> {
  claim is_permutation(result, assets.filter(asset => asset.finding?.verdict == :deteriorating))

  // Nobody is told to replace an asset for which there was too little evidence.
  claim every asset in result { asset.finding is not none }

  assets
    .filter(asset => asset.is_deteriorating())
    .sorted_by(
      asset => (-asset.forecast.visits, asset.finding?.p_value else panic("it was tested"))
    )
}
