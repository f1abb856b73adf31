// Writes the budget's line in the summary, and its tables.
import ./budget { AssetBudget, Budget, Choice, TypeBudget }
import ./money
import ./wording { Column }

pub fn summary(assets: [AssetBudget]) -> Text {
  expected = money.estimate(budget.next_year(assets))
  "Budget:      {expected} expected, {money.estimate(budget.bad_year(assets))} in a bad year\n"
}

fn type_row(equipment: TypeBudget) -> List<Text> {
  has_price = equipment.price is not none
  [
    equipment.kind,
    money.whole(equipment.last_year),
    if has_price { money.estimate(budget.next_year(equipment.assets)) } else { "-" },
    if has_price { money.estimate(budget.bad_year(equipment.assets)) } else { "-" },
  ]
}

fn types_section(types: [TypeBudget]) -> Text {
  columns: List<Column> = [
    :left("Type"),
    :right("Last year"),
    :right("Next year"),
    :right("Bad year"),
  ]
  "Budget by type\n" + wording.table_text(columns, types.map(type_row))
}

fn asset_row(asset: AssetBudget) -> List<Text> {
  [
    asset.unit.name,
    asset.unit.kind,
    money.whole(asset.last_year),
    asset.next_year().map(money.estimate) else "-",
    // Part of a cent can't take a price past a half, so it's safe to drop.
    asset.price.map(price => money.whole(price.total / price.failures)) else "-",
    if asset.price is none { "-" } else if asset.has_own_price { "own" } else { "type" },
  ]
}

fn assets_section(assets: [AssetBudget]) -> Text {
  columns: List<Column> = [
    :left("Asset"),
    :left("Type"),
    :right("Last year"),
    :right("Next year"),
    :right("Per failure"),
    :left("Price"),
  ]
  "Budget by asset\n" + wording.table_text(columns, budget.costliest_first(assets).map(asset_row))
}

fn choice_row(choice: Choice) -> List<Text> {
  [
    choice.unit.name,
    choice.unit.kind,
    money.estimate(choice.keep),
    money.estimate(choice.new),
    money.whole(choice.replacement),
    choice.payback().map(years => years.to_fixed(1)) else ">{budget.max_payback_years}",
  ]
}

fn choices_section(choices: [Choice]) -> Text {
  columns: List<Column> = [
    :left("Asset"),
    :left("Type"),
    :right("Keep"),
    :right("New"),
    :right("Replacement"),
    :right("Payback"),
  ]
  "Replace or keep\n"
    + wording.table_text(columns, budget.soonest_first(choices).map(choice_row))
    + "Keep and New are a year's repairs, and Payback is in years.\n"
}

pub fn sections(priced: Budget) -> List<Text> {
  var texts = List<Text>()
  if not priced.types.is_empty() { texts.push(types_section(priced.types)) }
  if not priced.assets.is_empty() { texts.push(assets_section(priced.assets)) }
  if not priced.choices.is_empty() { texts.push(choices_section(priced.choices)) }
  texts
}
