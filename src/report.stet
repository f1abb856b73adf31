// Writes the report, with what a manager has to act on first.
import ./analysis { Analysis }
import ./budget_report
import ./cautions
import ./forecast { Forecast, year_days }
import ./mean_curve
import ./notes
import ./outlook { AssetOutlook, TypeOutlook }
import ./ranking { ranking }
import ./trend { Standard, Verdict }
import ./wording { Column }

table verdict_text(verdict: Verdict) -> Str {
  :deteriorating => "deteriorating"
  :no_trend      => "no trend"
  :improving     => "improving"
}

// The padding keeps the digits in line with those of a marked number.
fn visits_text(forecast: Forecast) -> Text {
  "{forecast.visits.to_fixed(1)}{if forecast.is_restrained { "*" } else { " " }}"
}

fn bullets(heading: Str, items: [Text]) -> Text {
  "{heading}\n" + items.map(item => "- {item}\n").join("")
}

fn summary(analysis: Analysis) -> Text {
  Analysis { scope, fleet, types, assets, budget, .. } = analysis
  deteriorating = assets.count(asset => asset.is_deteriorating())
  failures = types.sum(equipment => equipment.rate.failures).with_noun("failure", "failures")
  requests = fleet.used_requests.with_noun("request", "requests")
  text = """
    Repair trends as of {scope.as_of}

    In service:  {assets.size.with_noun("asset", "assets")}, {deteriorating} deteriorating
    On record:   {failures}, from {requests}
    Next year:   {outlook.expected_visits(assets).to_fixed(1)} repair visits expected

    """
  if budget is some(priced) { text + budget_report.summary(priced.assets) } else { text }
}

fn ranking_section(assets: [AssetOutlook], standard: Standard) -> Text {
  heading = "Deteriorating assets\n"
  ranked = ranking(assets)
  if ranked.is_empty() { return heading + "None.\n" }

  columns: List<Column> = [
    :right("Rank"),
    :left("Asset"),
    :left("Type"),
    :right("Last year"),
    :right("Next year "),
    :right("p-value"),
  ]
  var rows = List<List<Text>>()
  for at, asset in ranked {
    finding = asset.finding else panic("only tested assets are ranked")
    recent = asset.history.failures_in_last(year_days)
    rows.push([
      "{at + 1}",
      asset.unit.name,
      asset.unit.kind,
      "{recent}",
      visits_text(asset.forecast),
      wording.p_value(finding.p_value),
    ])
  }

  // Half of the two-sided test's false alarms are on the deteriorating side.
  tested = assets.count(asset => asset.finding is not none)
  by_luck = (F64(tested) * F64(100 - standard.confidence) / 200.0).to_fixed(2)
  heading
    + wording.table_text(columns, rows)
    + "Of the {tested} tested, bad luck alone would put about {by_luck} on this list.\n"
}

fn asset_row(asset: AssetOutlook) -> List<Text> {
  history = asset.history
  [
    asset.unit.name,
    asset.unit.kind,
    wording.years(history.end),
    "{history.failures.size}",
    "{asset.quiet_days}",
    asset.finding.map(finding => "{verdict_text(finding.verdict)}") else "-",
    asset.finding.map(finding => wording.p_value(finding.p_value)) else "-",
    asset.finding.map(finding => wording.shape(finding.shape)) else "-",
    visits_text(asset.forecast),
    if asset.finding is none { "type" } else { "own" },
  ]
}

fn assets_section(assets: [AssetOutlook]) -> Text {
  columns: List<Column> = [
    :left("Asset"),
    :left("Type"),
    :right("Age"),
    :right("Failures"),
    :right("Quiet days"),
    :left("Verdict"),
    :right("p-value"),
    :right("Shape"),
    :right("Next year "),
    :left("Rate"),
  ]
  "All assets in service\n" + wording.table_text(columns, assets.map(asset_row))
}

fn types_section(types: [TypeOutlook]) -> Text {
  columns: List<Column> = [
    :left("Type"),
    :right("In service"),
    :right("Years on record"),
    :right("Failures"),
    :right("Shape"),
    :right("Next year"),
  ]
  rows: List<List<Text>> = types.map(equipment => [
    equipment.kind,
    "{equipment.assets.size}",
    wording.years(equipment.rate.days),
    "{equipment.rate.failures}",
    equipment.rate.shape().map(wording.shape) else "-",
    outlook.expected_visits(equipment.assets).to_fixed(1),
  ])
  "Equipment types\n" + wording.table_text(columns, rows)
}

// The length of the bar at the top of a curve.
const bar_width = 40.0

fn curve_section(equipment: TypeOutlook) -> Text {
  points = mean_curve.points(equipment.histories)
  top = points.last()?.total else panic("a type has a unit on record")
  columns: List<Column> = [
    :right("At age"),
    :right("Units"),
    :right("Failures"),
    :right("Average total"),
  ]
  var rows = List<List<Text>>()
  for point in points {
    var row: List<Text> = [
      "{point.year}",
      "{point.units}",
      "{point.failures}",
      point.total.to_fixed(2),
    ]
    if point.total > 0.0 {
      width = (bar_width * (point.total / top)).ceil().to_int() else panic("the curve is finite")
      row.push("#".repeat(width))
    }

    rows.push(row)
  }

  var text = "Average cumulative repairs: {wording.safe(equipment.kind)}\n"
  text.add(wording.table_text(columns, rows))
  gaps = mean_curve.gaps(equipment.histories)
    .map(gap => "{wording.years(gap.start)} to {wording.years(gap.end)}")
  if not gaps.is_empty() {
    text.add("The total leaves out ages with no unit on record: {wording.some_of(gaps)}.\n")
  }

  text
}

pub fn write(take analysis: Analysis) -> Text {
  var sections: List<Text> = [summary(analysis)]
  to_check = cautions.find(analysis)
  to_note = notes.find(analysis)

  // The tables need only these parts. Freeing the rest first saves memory and time on a large file.
  Analysis { standard, types, assets, budget, .. } = take analysis
  if not to_check.is_empty() { sections.push(bullets("Check first", to_check)) }
  sections.push(ranking_section(assets, standard))
  if budget is some(priced) { sections.append(budget_report.sections(priced)) }
  if not assets.is_empty() { sections.push(assets_section(assets)) }
  if not types.is_empty() { sections.push(types_section(types)) }
  sections.append(types.map(curve_section))
  sections.push(bullets("Notes", to_note))
  sections.join("\n")
}
