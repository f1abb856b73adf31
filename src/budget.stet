// Prices each asset's failures, and turns its expected visits into money. Amounts are in cents.
import math
import time { Date }
import ./billing { Bill }
import ./forecast { per_year, year_days }
import ./money { Amount, Cents }
import ./outlook { AssetOutlook, TypeOutlook }
import ./own_rate { recent_average }
import ./records { Unit }
import ./trend { Standard }
import ./type_rate { TypeRate }

// A normal distribution is above its mean by this many standard deviations one time in ten.
const bad_year_score = 1.28

pub const max_payback_years = 30

// The average cost of some failures, and the mean of the squares of their costs.
pub data Price { total: Cents, failures: Int, mean_square: F64 } where failures > 0

pub fn Price.average(self) -> F64 { F64(@total) / F64(@failures) }

// Whether this is the average of just these bills, or is none because there are none.
spec fn is_price_of(price: Price?, bills: [Bill]) -> Bool {
  match price {
    some(known) => known.total == bills.sum(bill => bill.cost) and known.failures == bills.size
    none => bills.size == 0
  }
}

fn price_of(bills: [Bill]) -> Price? {
  claim is_price_of(result, bills)

  if bills.is_empty() { return none }
  squares = math.sum_of(bills, bill => F64(bill.cost) * F64(bill.cost))
  Price {
    total: billing.total(bills),
    failures: bills.size,
    mean_square: squares / F64(bills.size),
  }
}

// A year's repairs to an asset and to a new one, and what the new one would cost to buy.
pub data Choice { unit: Unit, keep: F64, new: F64, replacement: Amount }

// Returns the years to one decimal, or none if there's no saving or it takes too long.
pub fn Choice.payback(self) -> F64? {
  // A replacement that saves nothing is never said to pay for itself.
  claim if result is not none and @new >= 0.0 { @keep > @new }

  if not money.exceeds(@keep, @new) { return none }
  years = F64(@replacement) / (@keep - @new)
  if money.exceeds(years, F64(max_payback_years)) { return none }
  money.round_half_up(10.0 * years) / 10.0
}

pub data AssetBudget {
  unit: Unit,
  last_year: Cents,
  visits: F64,
  price: Price?,  // This is none if no failure of its type has a cost.
  has_own_price: Bool,
}

pub fn AssetBudget.next_year(self) -> F64? { @price.map(price => @visits * price.average()) }

pub data TypeBudget {
  kind: Text,
  last_year: Cents,  // This includes the units that were replaced or retired.
  price: Price?,
  assets: List<AssetBudget>,
  choices: List<Choice>,
}

// The assets and the choices are those of all the types, in order of type.
pub data Budget { types: List<TypeBudget>, assets: List<AssetBudget>, choices: List<Choice> }

// Assets with no price are left out.
pub fn next_year(assets: [AssetBudget]) -> F64 {
  math.sum_of(assets, asset => asset.next_year() else 0.0)
}

// If failures come at random, a year's cost has a variance of its visits times their mean square.
pub fn bad_year(assets: [AssetBudget]) -> F64 {
  variance = math.sum_of(assets, asset => asset.visits * (asset.price?.mean_square else 0.0))
  next_year(assets) + bad_year_score * variance.sqrt()
}

// The cost of the failures that began in the year that ends on the report's date.
fn last_year(bills: [Bill], as_of: Date) -> Cents {
  claim result == cost_in_365_days(bills, as_of)

  year_ago = as_of.day_number() - year_days
  bills.sum(bill => if bill.began > year_ago { bill.cost } else { 0 })
}

spec fn cost_in_365_days(bills: [Bill], as_of: Date) -> Int {
  bills.sum(bill => if as_of.day_number() - bill.began < 365 { bill.cost } else { 0 })
}

// Whether this budget is this asset's, and has other units' bills in nothing but its type's price.
spec fn is_budget_of(
  priced: AssetBudget,
  asset: AssetOutlook,
  type_bills: [Bill],
  as_of: Date,
  standard: Standard,
) -> Bool {
  priced.unit == asset.unit
    and identical(priced.visits, asset.forecast.visits)
    and priced.last_year == cost_in_365_days(asset.bills, as_of)
    and priced.has_own_price == (asset.bills.size >= standard.min_failures)
    and if priced.has_own_price {
      is_price_of(priced.price, asset.bills)
    } else {
      is_price_of(priced.price, type_bills)
    }
}

fn of_asset(
  asset: AssetOutlook,
  type_price: Price?,
  as_of: Date,
  standard: Standard,
) -> AssetBudget {
  has_own_price = asset.bills.size >= standard.min_failures
  AssetBudget {
    unit: asset.unit,
    last_year: last_year(asset.bills, as_of),
    visits: asset.forecast.visits,
    price: if has_own_price { price_of(asset.bills) } else { type_price },
    has_own_price,
  }
}

// The visits behind "New", which is what a new unit would need in this asset's place. Unless the
// asset is deteriorating, or a unit of its type was on record in its first year, nothing shows that
// a new one would do better than the type's average.
fn visits_when_new(asset: AssetOutlook, rate: TypeRate) -> F64 {
  spec type_average = per_year(rate.failures, rate.days)
  spec is_guess = asset.finding?.verdict != :deteriorating and not rate.covers_first_year
  claim if is_guess and rate.forecast(0).visits < type_average {
    result == type_average
  } else {
    identical(result, rate.forecast(0).visits)
  }

  at_age_zero = rate.forecast(0).visits
  if asset.is_deteriorating() or rate.covers_first_year { return at_age_zero }
  average = rate.average().visits
  if average > at_age_zero { average } else { at_age_zero }
}

// Returns none unless the asset has a verdict, a price and a replacement cost.
fn choice_for(
  asset: AssetOutlook,
  price: Price?,
  type_rate: TypeRate,
  type_price: Price?,
) -> Choice? {
  if asset.finding is none { return none }

  // A steep forecast alone shouldn't buy a boiler.
  visits = min(asset.forecast.visits, recent_average(asset.history).visits)
  Choice {
    unit: asset.unit,
    keep: visits * (try price).average(),
    new: visits_when_new(asset, type_rate) * (try type_price).average(),
    replacement: try asset.unit.replacement_cost,
  }
}

pub fn of_type(equipment: TypeOutlook, as_of: Date, standard: Standard) -> TypeBudget {
  claim result.last_year == cost_in_365_days(equipment.bills, as_of)
  claim is_price_of(result.price, equipment.bills)
  claim result.assets.size == equipment.assets.size
  claim every at, asset in equipment.assets {
    is_budget_of(result.assets[at], asset, equipment.bills, as_of, standard)
  }

  // Nobody is told to replace an asset for which there was too little evidence.
  claim every choice in result.choices {
    any asset in equipment.assets {
      asset.unit == choice.unit
        and asset.finding is not none
        and asset.unit.replacement_cost == choice.replacement
    }
  }

  price = price_of(equipment.bills)
  var assets = List<AssetBudget>(), choices = List<Choice>()
  for asset in equipment.assets {
    priced = of_asset(asset, price, as_of, standard)
    if choice_for(asset, priced.price, equipment.rate, price) is some(choice) {
      choices.push(choice)
    }

    assets.push(priced)
  }

  TypeBudget {
    kind: equipment.kind,
    last_year: last_year(equipment.bills, as_of),
    price,
    assets,
    choices,
  }
}

pub fn of_types(outlooks: [TypeOutlook], as_of: Date, standard: Standard) -> Budget {
  types = outlooks.map(equipment => of_type(equipment, as_of, standard))
  assets = types.flat_map(equipment => equipment.assets)
  choices = types.flat_map(equipment => equipment.choices)
  Budget { types, assets, choices }
}

// The assets by the next year that's shown, largest first, and then those with no price.
pub fn costliest_first(assets: [AssetBudget]) -> List<AssetBudget> {
  assets.sorted_by(
    asset => (asset.price is none, -money.round_to_units(asset.next_year() else 0.0))
  )
}

// The choices by the payback that's shown, shortest first.
pub fn soonest_first(choices: [Choice]) -> List<Choice> {
  choices.sorted_by(choice => choice.payback() else F64.infinity())
}
