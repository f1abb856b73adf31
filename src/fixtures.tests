// Takes a test from the text of the two files to what the program makes of them.
import time { Date }
import ./analysis { Analysis, analyze }
import ./fleet { Fleet, Scope }
import ./records
import ./trend { MinFailures, Standard }

pub fn analyze_files(
  assets: Str,
  requests: Str,
  scope: Scope,
  with_budget: Bool = false,
  min_failures: MinFailures = 5,
) -> Analysis {
  input = records.read(assets, requests, with_costs: with_budget)
  analyze(input, scope, Standard { min_failures, confidence: 95 }, with_budget)
}

pub fn read_fleet(assets: Str, requests: Str, scope: Scope, with_costs: Bool = false) -> Fleet {
  analyze_files(assets, requests, scope, with_budget: with_costs).fleet
}

// A report at the end of 2026, with the usual days for merging.
pub fn end_of_2026(records_from: Date? = none) -> Scope {
  Scope { as_of: Date { year: 2026, month: 12, day: 31 }, records_from, merge_days: 3 }
}
