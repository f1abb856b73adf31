import ./fleet { Member }
import ./history { History }
import ./outlook { Days, of_type, pump, pumps, usual }

type Span = Int where 1 <= it <= 400

test "a new unit gets the type's rate at its own age, which a replaced unit helps to fit" {
  ages: List<Age> = [1500, 2400, 2900, 3300, 3600]
  outlook = pumps([pump("old", ages, 3650, is_in_service: false), pump("new", [], 730)])
  [new] = outlook.assets else panic("only the new unit is in service")
  expect new.unit.name == "new" and new.finding is none

  // These come from a grid search of the likelihood, with the shape then scaled by 4/5.
  expect (outlook.rate.shape() else 0.0).is_near(2.5002, 0.0001)
  expect new.forecast.visits.is_near(0.15424, 0.0001)
}

test "a type has a shape from the same number of failures as an asset has a verdict" {
  standard = Standard { ..usual, min_failures: each(3, 5, 8) }
  count = standard.min_failures - each(0, 1)
  members = List.filled_by(count, at => pump("{at}", [300 + at], 365))
  outlook = of_type(Group { kind: "pump", members }, standard)
  is_steady = count < standard.min_failures
  expect (outlook.rate.shape() is none) == is_steady
  expect outlook.assets.all(asset => asset.forecast.visits.is_near(1.0, 1e-12) == is_steady)
}

test "a rising rate is followed to 365 days past the type's oldest failure, and then gets a *" {
  gone = pump("gone", [1500, 2400, 2900, 3300, 3600], 3650, is_in_service: false)
  ages: List<Age> = [3964, 3965, 3966]
  newly_on_record = ages.map(end => {
    Member { ..pump("old", [], end), history: History { start: end - 1, end, failures: [] } }
  })

  outlook = pumps([gone] + newly_on_record)
  [under, at_limit, over] =
    outlook.assets.map(asset => asset.forecast) else panic("there are three")
  expect under.visits < at_limit.visits and not at_limit.is_restrained
  expect over == Forecast { visits: at_limit.visits, is_restrained: true }
}

test "a type with too few failures has a steady rate" {
  outlook = pumps([pump("a", [700, 710, 720, 729], 730), pump("b", [], 2190)])
  expect outlook.rate.shape() is none
  expect outlook.assets.all(asset => asset.forecast.visits.is_near(0.5, 1e-12))
}

test "a type's few failures are spread halfway to a year, counting units that have left" {
  (days, spread) = each((2, 183.5), (3, 184.0), (364, 364.5), (365, 365.0), (366, 366.0))
  outlook = pumps([pump("old", [0], days - 1, is_in_service: false), pump("new", [], 1)])
  expect outlook.assets[0].forecast.visits.is_near(365.0 / spread, 1e-12)
}

test "no unit of a type with too few failures is forecast more than twice that many" (
  units: List<(Days, Span, Bool)>,
) {
  members = units.map(((start, days, has_failed)) => {
    failures: List<Age> = if has_failed { [start] } else { [] }
    Member { ..pump("pump", [], 1), history: History { start, end: start + days, failures } }
  })

  if members.is_empty() { return }
  failures = units.count(unit => unit.2)
  standard = Standard { ..usual, min_failures: failures + 3 }
  for asset in of_type(Group { kind: "pump", members }, standard).assets {
    expect asset.forecast.visits <= 2.0 * F64(failures)

    // Nor are its failures brushed aside, by being spread over more than its record or a year.
    days = max(units.sum(unit => Int(unit.1)), 365)
    expect asset.forecast.visits >= F64(failures * 365) / F64(days) - 1e-6
  }
}
