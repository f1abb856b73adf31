import ./fixtures { analyze_files, end_of_2026 }

fn cautions_for(units: Str, requests: Str, records_from: Date? = none) -> List<Text> {
  assets = "asset,type,in_service,records_from\n{units}"
  find(analyze_files(assets, "asset,date,fixed\n{requests}", end_of_2026(records_from)))
}

test "a log that starts late is questioned, unless its start is given" {
  request = "B1,2026-01-01,"
  expect cautions_for("B1,boiler,2006-01-01,", request) == [
    "The 20.0 years before the first request, on 2026-01-01, count as quiet time. "
      + "If the log doesn't cover them, give --records-from.",
  ]
  expect cautions_for("B1,boiler,2025-01-01,", request) == []
  expect cautions_for("B1,boiler,2006-01-01,2006-01-01", request) == []
  expect cautions_for("B1,boiler,2006-01-01,", request, Date.of(2006, 1, 1)) == []
}

test "a log that ends early is questioned" {
  expect cautions_for("B1,boiler,2024-01-01,", "B1,2024-12-31,") == [
    "The 2.0 years since the last request, on 2024-12-31, count as quiet time. "
      + "If the log doesn't cover them, give --as-of.",
  ]
}

test "a fix far in the future is questioned" {
  expect cautions_for("B1,boiler,2026-01-01,", "B1,2026-01-01,2026-04-01\nB1,2026-06-01,9999-12-31")
    == ["Requests during a fix of over 90 days count as one failure: line 3."]
}

test "a year without requests passes at either end of the log, and a day more is questioned" {
  expect cautions_for("B1,boiler,2024-12-31,", "B1,2025-12-31,") == []
  [late] = cautions_for("B1,boiler,2024-12-30,", "B1,2025-12-31,") else panic("it starts late")
  expect late.starts_with("The 1.0 years before the first request")
  [stale] = cautions_for("B1,boiler,2024-12-31,", "B1,2025-12-30,") else panic("it ends early")
  expect stale.starts_with("The 1.0 years since the last request")
}

test "a late log is measured from the oldest unit, even one that has been replaced" {
  assets = "B1,boiler,2025-06-01,\nB2,boiler,2025-06-01,\nB2,boiler,2016-01-01,"
  [late] = cautions_for(assets, "B1,2026-01-01,") else panic("it starts late")
  expect late.starts_with("The 10.0 years before the first request")
}

test "fixes of 91 days are questioned, in order of line" {
  assets = "B1,boiler,2026-01-01,\nB2,boiler,2026-01-01,"
  expect cautions_for(assets, "B2,2026-01-01,2026-04-02\nB1,2026-01-01,2026-04-02")
    == ["Requests during a fix of over 90 days count as one failure: lines 2, 3."]
}

test "a mistyped year that's left out doesn't hide that the log starts late or ends early" {
  asset = "B1,boiler,2006-01-01,"
  both = cautions_for(asset, "B1,2022-12-01,")
  expect both.size == 2
  expect cautions_for(asset, "B1,2022-12-01,\nB1,{each("1922", "2202")}-05-01,") == both
}

test "over a year on record with no request that counts is questioned" {
  requests = each("", "B1,2020-01-01,", "B1,2027-01-01,")
  expect cautions_for("B1,boiler,2006-01-01,2025-01-01", requests) == [
    "The 2.0 years on record have no request, and count as quiet time. "
      + "If the log doesn't cover them, give --records-from and --as-of.",
  ]
  expect cautions_for("B1,boiler,2006-01-01,2026-01-01", requests) == []
  expect cautions_for("B1,boiler,2006-01-01,2025-12-31", requests).size == 1
}

type Year = Int where 2015 <= it <= 2030

test "the requests that are left out make no difference to a caution about the log's ends" (
  in_service: Year,
  records_from: Year?,
  years: List<Year>,
) {
  asset = "B1,boiler,{in_service}-01-01,"
  start = records_from.map(year => Date { year, month: 1, day: 1 })
  counted = years.filter(year => max(in_service, records_from else 0) <= year <= 2026)
  expect cautions_for(asset, years.map(year => "B1,{year}-06-01,\n").join(""), start)
    == cautions_for(asset, counted.map(year => "B1,{year}-06-01,\n").join(""), start)
}

fn ran_on(names: Str) -> Text {
  "Complaints that ran on for over 90 days count as one failure, "
    + "so these may look better than they are: {names}."
}

// One outage, whose second request comes 91 days after its first.
fn long_run(name: Str) -> Text { "{name},2026-03-01,2026-05-28\n{name},2026-05-31,\n" }

test "a run of complaints is measured from its first request, even before the records start" {
  asset = "P1,pump,2026-01-01,{each("", "2026-05-31")}"
  expect cautions_for(asset, long_run("P1")) == [ran_on("P1")]
}

test "a run of complaints is only questioned for a counted request about a unit in service" {
  expect cautions_for("P1,pump,2026-01-01,2026-06-01", long_run("P1")) == []
  expect cautions_for("P1,pump,2026-01-01,", "P1,2026-10-02,2026-12-30\nP1,2027-01-01,") == []

  replaced = each("2026-03-01", "2026-05-30", "2026-05-31", "2026-12-31")
  expect cautions_for("P1,pump,2026-01-01,\nP1,pump,{replaced},", long_run("P1")) == []
}

test "long runs are named by type and then name, and after the fifth they're counted" {
  var assets = "", requests = ""
  for name in ["g", "F", "e", "d", "c", "B", "a"] {
    assets.add("{name},{if name == "F" { "boiler" } else { "pump" }},2026-01-01,\n")
    requests.add(long_run(name))
  }

  expect cautions_for(assets, requests) == [ran_on("F, a, B, c, d and 2 more")]
}

fn missing(from: Str, to: Str) -> Text {
  "No request was made between {from} and {to}. "
    + "If the log is missing that time, it passes for quiet time."
}

// Requests that are these many days apart, and end on the report's date. They take turns between
// two assets, and each is made twice.
fn spaced(gaps: [Int]) -> Text {
  var log = "", days_ago = 0
  for at, gap in reverse gaps + [0] {
    days_ago += gap
    day = Date { year: 2026, month: 12, day: 31 }.plus_days(-days_ago) else panic("it's recent")
    log.add("P{at % 2},{day},\n".repeat(2))
  }

  log
}

const two_pumps = "P0,pump,2010-01-01,2010-01-01\nP1,pump,2010-01-01,2010-01-01"

test "a gap in the log is questioned if it's over 365 days" {
  expect cautions_for(two_pumps, spaced(List.filled(50, 1) + [365])) == []
  expect cautions_for(two_pumps, spaced(List.filled(50, 1) + [366]))
    == [missing("2025-12-30", "2026-12-31")]
}

test "a gap has to be over 20 times the average gap between distinct days" {
  // With a gap of 400 days, these 39 make an average of exactly 20.
  others = List.filled(38, 10) + [20]
  expect cautions_for(two_pumps, spaced(others + [400])) == []
  expect cautions_for(two_pumps, spaced(others + [401])) == [missing("2025-11-25", "2026-12-31")]
}

test "only the longest gap is questioned, and the earliest if they tie" {
  busy = List.filled(60, 1)
  expect cautions_for(two_pumps, spaced(busy + [730, 730])) == [missing("2023-01-01", "2024-12-31")]
  expect cautions_for(two_pumps, spaced(busy + [729, 730])) == [missing("2024-12-31", "2026-12-31")]
}

test "a request that's left out neither makes a gap nor fills one" {
  busy = List.filled(50, 1)
  expect cautions_for(two_pumps, spaced(busy) + "P0,{each(2009, 2030)}-01-01,") == []
  expect cautions_for(two_pumps + "\nP2,pump,2026-12-01,", spaced(busy + [366]) + "P2,2026-06-01,")
    == [missing("2025-12-30", "2026-12-31")]
}

test "a gap and then long runs follow the other cautions" {
  requests = spaced(List.filled(50, 1) + [2000]) + "P1,2021-07-10,2021-12-31\nP1,2022-01-01,"
  expect cautions_for("P0,pump,2010-01-01,\nP1,pump,2010-01-01,", requests)
      .map(caution => caution.words().first() else "")
    == ["The", "Requests", "No", "Complaints"]
}
