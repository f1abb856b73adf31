// The cautions under "Check first". Each is about input that's valid, but that may mislead.
import time { Date }
import ./analysis { Analysis }
import ./budget { Budget }
import ./fleet { Fleet, Group, Scope }
import ./forecast { year_days }
import ./outlook { AssetOutlook, TypeOutlook }
import ./survey { Survey, slow_fix_days }
import ./trend { Standard }
import ./wording

const long_run_days = 90

// A gap in the log is only odd if it's over this many times the average one.
const odd_gap_ratio = 20

// Fewer failures than this fall in one half of the year too often by chance.
const min_seasonal_failures = 12

// The cautions that apply, in the order that they're shown.
pub fn find(analysis: Analysis) -> List<Text> {
  Analysis { scope, standard, survey, fleet, types, assets, budget } = analysis
  in_order = [
    late_log(survey, scope),
    stale_log(survey, scope),
    empty_log(survey, fleet),
    slow_fixes(survey.slow_fix_lines),
    gap_in_log(survey.request_days),
    long_runs(fleet),
    seasons(fleet, types),
    surges(assets, standard),
    unpriced_assets(budget),
  ]
  in_order.filter_map(caution => caution)
}

// If a log starts years after the equipment did, those years pass for quiet time, and steady
// equipment looks as if it's wearing out.
fn late_log(survey: Survey, scope: Scope) -> Text? {
  first_request = try survey.request_days.first()
  if scope.records_from is not none { return none }
  days = time.days_between(try survey.assumed_start, first_request)
  if days <= year_days { return none }

  "The {wording.years(days)} years before the first request, on {first_request}, count as quiet time. "
    + "If the log doesn't cover them, give --records-from."
}

// If a log was exported long ago, the time since then hides the assets that are wearing out.
fn stale_log(survey: Survey, scope: Scope) -> Text? {
  last_request = try survey.request_days.last()
  days = time.days_between(last_request, scope.as_of)
  if days <= year_days { return none }

  "The {wording.years(days)} years since the last request, on {last_request}, count as quiet time. "
    + "If the log doesn't cover them, give --as-of."
}

// If an export failed, or is of other years, all the equipment looks as if it never breaks down.
fn empty_log(survey: Survey, fleet: Fleet) -> Text? {
  if not survey.request_days.is_empty() { return none }
  histories = fleet.groups.flat_map(group => group.histories())
  days = try histories.map(history => history.days()).max()
  if days <= year_days { return none }

  "The {wording.years(days)} years on record have no request, and count as quiet time. "
    + "If the log doesn't cover them, give --records-from and --as-of."
}

// A mistyped year, or a ticket that nobody closed, swallows the failures that follow it.
fn slow_fixes(lines: [Int]) -> Text? {
  if lines.is_empty() { return none }

  "Requests during a fix of over {slow_fix_days} days count as one failure: {wording.lines(lines)}."
}

// A year that's missing from the log passes for quiet time. So do the years between one stray
// request and the log's real start.
fn gap_in_log(days: [Date]) -> Text? {
  if days.size < 2 { return none }
  gaps = List.filled_by(days.size - 1, at => time.days_between(days[at], days[at + 1]))
  at = try gaps.find_max_by(gap => gap)  // A tie goes to the earliest.
  is_odd = gaps[at] * gaps.size > odd_gap_ratio * gaps.sum()
  if gaps[at] <= year_days or not is_odd { return none }

  "No request was made between {days[at]} and {days[at + 1]}. "
    + "If the log is missing that time, it passes for quiet time."
}

// Complaints that never stop are one failure, so a unit that's always broken seems to be improving.
fn long_runs(fleet: Fleet) -> Text? {
  var names = List<Text>()
  for group in fleet.groups {
    for member in group.members {
      if member.is_in_service and member.longest_run > long_run_days {
        names.push(member.unit.name)
      }
    }
  }

  if names.is_empty() { return none }

  "Complaints that ran on for over {long_run_days} days count as one failure, "
    + "so these may look better than they are: {wording.some_of(names)}."
}

// Whether at least four fifths of a type's failures began in the same six months of the year.
fn is_seasonal(group: Group) -> Bool {
  var by_month = List.filled(12, 0)
  for member in group.members {
    for age in member.history.failures {
      began = Date.from_day_number(member.unit.in_service.day_number() + age)
      by_month[began.month - 1] += 1
    }
  }

  failures = by_month.sum()
  two_years = by_month + by_month  // A season may run past December.
  half_years = List.filled_by(12, first => two_years[first..first + 6].sum())
  failures >= min_seasonal_failures and half_years.any(count => 5 * count >= 4 * failures)
}

fn has_trend(asset: AssetOutlook) -> Bool {
  asset.finding?.verdict is some(:deteriorating | :improving)
}

// The trend test takes a steady unit to fail as often in one month as in another. So a log that
// starts in spring and ends in winter makes a steady boiler look as if it's wearing out.
fn seasons(fleet: Fleet, types: [TypeOutlook]) -> Text? {
  var with_trend = Set<Text>()
  for equipment in types {
    if equipment.assets.any(has_trend) { with_trend.add(equipment.kind) }
  }

  var kinds = List<Text>()
  for group in fleet.groups {
    if with_trend.has(group.kind) and is_seasonal(group) { kinds.push(group.kind) }
  }

  if kinds.is_empty() { return none }

  "Most failures of these types fall in one half of the year, "
    + "so a season may pass for a trend: {wording.some_of(kinds)}."
}

// Early trouble outweighs new wear in the trend test, and quiet years water it down in an average.
fn has_surged(asset: AssetOutlook, standard: Standard) -> Bool {
  last_year = asset.history.failures_in_last(year_days)
  not asset.is_deteriorating()
    and last_year >= standard.min_failures
    and F64(last_year) > 3.0 * asset.forecast.visits
}

fn surges(assets: [AssetOutlook], standard: Standard) -> Text? {
  names = assets.filter(asset => has_surged(asset, standard)).map(asset => asset.unit.name)
  if names.is_empty() { return none }

  "These failed over three times as often last year as is forecast for next: {wording.some_of(names)}."
}

fn unpriced_assets(budget: Budget?) -> Text? {
  names = (try budget).assets.filter(asset => asset.price is none).map(asset => asset.unit.name)
  if names.is_empty() { return none }

  "No failure of their type has a cost, so the budget leaves out: {wording.some_of(names)}."
}
