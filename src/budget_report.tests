import time { Date }
import ./analysis { Analysis }
import ./cautions
import ./fixtures { analyze_files, end_of_2026 }
import ./notes

// A run with --budget and --min-failures 3. The units' rows end with a replacement cost.
fn budgeted(units: Str, bills: Str) -> Analysis {
  assets = "asset,type,in_service,replacement_cost\n{units}"
  requests = "asset,date,cost\n{bills}"
  analyze_files(assets, requests, end_of_2026(), with_budget: true, min_failures: 3)
}

fn budget_of(run: Analysis) -> Budget { run.budget else panic("it was asked for") }

// The lines under a table's titles, with single spaces between their cells.
fn rows(heading: Str, run: Analysis) -> List<Text> {
  tables = sections(budget_of(run))
  section = tables.first_where(text => text.starts_with("{heading}\n")) else return []
  section.lines()[2..].map(line => line.words().list().join(" "))
}

const two_pumps = "A,pump,2025-01-01,\nB,pump,2025-01-01,\n"

test "an asset has its own price once enough of its failures have a cost" {
  (cost, row) = each(("", "A pump 200 900 600 type"), ("0", "A pump 200 150 100 own"))
  requests = "A,2025-03-01,100\nA,2026-01-01,{cost}\nA,2026-11-01,200\nB,2025-06-01,1500\n"
  expect rows("Budget by asset", budgeted(two_pumps, requests)).has(row)
}

test "an old unit's bills reach its replacement only through the type's price" {
  old_bills = "A,2026-02-01,9000\nA,2026-03-01,9000\nA,2026-04-01,9000\n"
  (kind, new_bills, shown) = each(
    ("pump", "", "0 9,000 type"),
    ("fan", "", "0 - -"),
    ("pump", "A,2026-05-01,10\nA,2026-08-01,20\nA,2026-12-01,30\n", "60 20 own"),
  )
  by_asset = rows(
    "Budget by asset",
    budgeted("A,pump,2026-01-01,\nA,{kind},2026-04-01,\n", old_bills + new_bills),
  )
  [_, _, last_year, _, price, source] = by_asset[0].words().list() else panic("it has six cells")
  expect "{last_year} {price} {source}" == shown
}

test "last year has the whole cost of the failures that began in its 365 days" {
  requests = "A,2025-12-31,1\nA,2026-01-02,2\nB,2026-01-01,40\nB,2026-01-02,80.50\n"
  expect rows("Budget by asset", budgeted(two_pumps, requests))
    == ["A pump 0 31 62 type", "B pump 121 31 62 type"]
}

test "half a unit is rounded up, even where the visits are only nearly exact as a float" {
  // The type has had one failure in five years, so each asset expects a fifth of one.
  for days in 1..=365 {
    began = Date { year: 2027, month: 1, day: 1 }.plus_days(-days) else panic("it's in 2026")
    older = Date { year: 2027, month: 1, day: 1 }.plus_days(days - 1825) else panic("it's recent")
    assets = "A,pump,{older},\nB,pump,{began},\n"
    expect rows("Budget by asset", budgeted(assets, "A,2024-06-01,502.50\n"))
      == ["A pump 0 101 503 type", "B pump 0 101 503 type"]
  }
}

test "assets that show the same next year keep their order, and a free one precedes a -" {
  assets = "A,pump,2025-01-01,\nB,valve,2025-01-01,\nC,door,2025-01-01,\nD,fan,2025-01-01,\n"
  requests = "A,2025-06-01,200\nB,2025-06-01,200.98\nD,2025-06-01,0\n"
  expect rows("Budget by asset", budgeted(assets, requests))
    == ["A pump 0 100 200 type", "B valve 0 100 201 type", "D fan 0 0 0 type", "C door 0 - - -"]
}

test "the caution names five assets with no price, by type and name, and counts the rest" {
  fans = ["G", "F", "E", "D", "C"].map(name => "{name},fan,2026-01-01,\n").join("")
  expect cautions.find(budgeted(two_pumps + fans + "Z,door,2026-01-01,\n", "A,2026-06-01,0\n")) == [
    "The 1.4 years before the first request, on 2026-06-01, count as quiet time. "
      + "If the log doesn't cover them, give --records-from.",
    "No failure of their type has a cost, so the budget leaves out: Z, C, D, E, F and 1 more.",
  ]
}

test "a former unit's last year ends on the report's date, and not when it left" {
  assets = "A,pump,2024-01-01,\nA,fan,2026-02-01,\n"
  requests = "A,2025-12-31,100\nA,2026-01-15,30\n"
  expect rows("Budget by type", budgeted(assets, requests)) == ["fan 0 - -", "pump 30 0 0"]
}

test "a bad year for everything adds up the types' variances, and not their bad years" {
  assets = "A,fan,2026-01-01,\nB,pump,2026-01-01,\n"
  run = budgeted(assets, "A,2026-06-01,300\nB,2026-06-01,400\n")
  expect rows("Budget by type", run) == ["fan 300 300 684", "pump 400 400 912"]
  expect summary(budget_of(run).assets) == "Budget:      700 expected, 1,340 in a bad year\n"
}

test "files with no rows give a budget of nothing, with no tables" {
  run = budgeted("", "")
  expect summary(budget_of(run).assets) == "Budget:      0 expected, 0 in a bad year\n"
  expect sections(budget_of(run)).is_empty() and cautions.find(run).is_empty()
  expect notes.find(run).size == notes.find(Analysis { ..run, budget: none }).size + 3
}

// These give A a verdict, and 1.5 visits a year at 200 each.
const steady_bills = "A,2025-04-01,200\nA,2026-01-01,200\nA,2026-10-01,200\n"

test "a choice needs a verdict, a price and a replacement cost from the unit in service" {
  unpriced = steady_bills.replace("200\n", "\n")
  for (assets, requests, has_row) in [
    ("A,pump,2025-01-01,900\n", "{steady_bills}", true),
    ("A,pump,2025-01-01,900\n", unpriced, false),
    ("A,pump,2025-01-01,900\n", "A,2025-04-01,200\n", false),
    ("A,pump,2020-01-01,900\nA,pump,2025-01-01,\nA,pump,2027-01-01,900\n", "{steady_bills}", false),
  ] {
    expect rows("Replace or keep", budgeted(assets, requests)).is_empty() == not has_row
  }
}

// Whether a pump is deteriorating, and its payback if it has a verdict. Its repairs were this many
// days before the report. The records start 1,000 days before it, when the pump is `first_age`.
fn paybacks(first_age: Int, days_ago: [Int], other_assets: Str = "") -> (Bool, List<F64?>) {
  as_of = Date { year: 2026, month: 12, day: 31 }
  records_from = as_of.plus_days(-1000) else panic("it's recent")
  began = records_from.plus_days(-first_age) else panic("it's in the calendar")
  assets = "asset,type,in_service,retired,replacement_cost\nA,pump,{began},,1000\n{other_assets}"
  var log = "asset,date,cost\n"
  for days in days_ago {
    log.add("A,{as_of.plus_days(-days) else panic("it's recent")},500\n")
  }

  run = analyze_files(assets, log, end_of_2026(records_from), with_budget: true, min_failures: 3)
  (run.assets[0].is_deteriorating(), budget_of(run).choices.map(choice => choice.payback()))
}

type FirstAge = Int where 365 <= it <= 20_000
type DaysAgo = Int where 0 <= it <= 1000

test "with no young unit on record, replacing a type's only one pays back only if it's wearing out" (
  first_age: FirstAge,
  days_ago: List<DaysAgo>,
) {
  (is_deteriorating, years) = paybacks(first_age, days_ago)
  expect is_deteriorating or years.all(each => each is none)
}

test "one day on record at an age under 365 days is evidence, even of a unit that has left" {
  // These have no trend, but lean late enough for the type's rate to rise with age.
  days_ago = [60, 200, 350, 500, 700, 850]
  (age, has_payback) = each((364, true), (365, false))
  expect paybacks(age, days_ago).1.any(years => years is not none) == has_payback

  // The records start on 2024-04-05.
  began = Date { year: 2024, month: 4, day: 5 }.plus_days(-age) else panic("it's in 2023")
  former = "B,pump,{began},2024-04-05,\n"
  expect paybacks(7000, days_ago, former).1.any(years => years is not none) == has_payback
}
