// The notes at the end of the report, on how to read it and what became of the input.
import ./analysis { Analysis }
import ./fleet { Exclusion, Fleet }
import ./money
import ./outlook { AssetOutlook, TypeOutlook }
import ./records { Unit }
import ./trend { Standard }
import ./wording

// The notes that apply, in the order that they're shown.
pub fn find(analysis: Analysis) -> List<Text> {
  Analysis { standard, survey, fleet, types, assets, budget, .. } = analysis
  on_tables: List<Text?> = [
    "Ages are in years. A shape above 1 is a failure rate that rises with age.",
    too_few_failures(assets, standard),
    no_trend(assets),
    held_back(assets),
    unfitted_types(types),
    idle_assets(fleet),
  ]
  on_requests = Exclusion.all.map(exclusion => left_out(fleet, exclusion))
  on_files: List<Text?> = [
    assumed_replacements(survey.assumed_replacements),
    ignored_columns("assets", survey.ignored_in_assets),
    ignored_columns("requests", survey.ignored_in_requests),
  ]
  on_money: List<Text?> = if budget is none {
    []
  } else {
    [
      failures_with_cost(fleet),
      spending(fleet),
      "A bad year allows for luck, and not for wrong rates or rising prices.",
    ]
  }

  (on_tables + on_requests + on_files + on_money).filter_map(note => note)
}

fn too_few_failures(assets: [AssetOutlook], standard: Standard) -> Text? {
  if not assets.any(asset => asset.finding is none) { return none }

  "An asset with fewer than {standard.min_failures} failures gets its type's rate and no verdict."
}

fn no_trend(assets: [AssetOutlook]) -> Text? {
  if not assets.any(asset => asset.finding?.verdict == :no_trend) { return none }

  "An asset with no trend is projected at its own average rate."
}

fn held_back(assets: [AssetOutlook]) -> Text? {
  if not assets.any(asset => asset.forecast.is_restrained) { return none }

  "A * marks a fit that's too steep to follow for a year, so its projection is held back."
}

fn unfitted_types(types: [TypeOutlook]) -> Text? {
  kinds = types.filter(equipment => equipment.rate.shape() is none).map(equipment => equipment.kind)
  if kinds.is_empty() { return none }

  "Types with too few failures to fit get a rough, steady rate: {wording.some_of(kinds)}."
}

fn idle_assets(fleet: Fleet) -> Text? {
  if fleet.idle_assets.is_empty() { return none }

  "Not in service and on record on this date: {wording.some_of(fleet.idle_assets)}."
}

fn left_out(fleet: Fleet, exclusion: Exclusion) -> Text? {
  lines =
    fleet.left_out.filter(request => request.exclusion == exclusion).map(request => request.line)
  if lines.is_empty() { return none }

  count = lines.size.with_noun("request", "requests")
  "Left out {count} {exclusion.reason}: {wording.lines(lines)}."
}

// Two buildings' "Boiler 1" look like one boiler and its replacement, unless a row says `retired`.
fn assumed_replacements(units: [Unit]) -> Text? {
  if units.is_empty() { return none }

  names = units.map(unit => "{unit.name} (line {unit.line})")
  "Read as replacements, since the name is repeated: {wording.some_of(names)}."
}

// A column such as "Date fixed" may have been meant to be read, so all of them are listed.
fn ignored_columns(file: Str, headings: [Text]) -> Text? {
  if headings.is_empty() { return none }

  "Ignored columns in the {file} file: {wording.safe(headings.join(", "))}."
}

fn failures_with_cost(fleet: Fleet) -> Text {
  priced = fleet.groups.sum(group => group.members.sum(member => member.account.bills.size))
  failures = fleet.groups.sum(group => group.members.sum(member => member.history.failures.size))
  "Failures with a cost: {priced.with_commas()} of {failures.with_commas()}."
}

fn spending(fleet: Fleet) -> Text {
  spent = fleet.spending()
  total = spent.in_service + spent.former + spent.in_no_failure
  "Costs in the file come to {money.exact(total)}: "
    + "{money.exact(spent.in_service)} on units in service, "
    + "{money.exact(spent.former)} on former units, "
    + "and {money.exact(spent.in_no_failure)} in no failure on record."
}
