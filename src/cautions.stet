// Spots input that's valid, but that would mislead the report if it doesn't mean what it says.
import time { Date }
import ./fleet { Scope }
import ./power_law
import ./records { Register }
import ./wording

const slow_fix_days = 90

// If a log starts years after the equipment did, those years pass for quiet time, and steady
// equipment looks as if it's wearing out.
fn late_log(register: Register, scope: Scope, first_request: Date) -> Text? {
  if scope.records_from is not none { return none }
  earliest = try register
    .filter_map((_, asset) => {
      if asset.records_from is none { asset.units[0].in_service } else { none }
    })
    .min()
  days = time.days_between(earliest, first_request)
  if days <= power_law.year_days { return none }

  "The {wording.years(days)} years before the first request, on {first_request}, count as quiet time. "
    + "If the log doesn't cover them, give --records-from."
}

// If a log was exported long ago, the time since then hides the assets that are wearing out.
fn stale_log(scope: Scope, last_request: Date) -> Text? {
  days = time.days_between(last_request, scope.as_of)
  if days <= power_law.year_days { return none }

  "The {wording.years(days)} years since the last request, on {last_request}, count as quiet time. "
    + "If the log doesn't cover them, give --as-of."
}

// A mistyped year, or a ticket that nobody closed, swallows the failures that follow it.
fn slow_fixes(requests: [records.Request]) -> Text? {
  lines = requests
    .filter(request => time.days_between(request.reported, request.fixed) > slow_fix_days)
    .map(request => request.line)
  if lines.is_empty() { return none }

  "Requests during a fix of over {slow_fix_days} days count as one failure: {wording.lines(lines.sorted())}."
}

pub fn find(register: Register, scope: Scope) -> List<Text> {
  var requests = List<records.Request>()
  for _, asset in register { requests.extend(asset.requests) }
  dates = requests.map(request => request.reported)
  (some(first), some(last)) = (dates.min(), dates.max()) else return []
  [late_log(register, scope, first), stale_log(scope, last), slow_fixes(requests)].filter_map(
    caution => caution
  )
}
