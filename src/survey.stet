// Gathers what the cautions and notes need to know about the files' rows. The rows take most of a
// large run's memory, so they aren't kept for the report.
import time { Date }
import ./fleet { LeftOut }
import ./records { Records, Register, Unit }

pub const slow_fix_days = 90

pub data Survey {
  request_days: List<Date>,   // These are the distinct days with a counted request, in order.
  slow_fix_lines: List<Int>,  // These are in order, and include requests that are left out.
  assumed_start: Date?,
  assumed_replacements: List<Unit>,
  ignored_in_assets: List<Text>,
  ignored_in_requests: List<Text>,
}

// The earliest service date of the assets that have no `records_from`.
fn assumed_start(register: Register) -> Date? {
  register
    .filter_map((_, asset) => {
      if asset.records_from is none { asset.units[0].in_service } else { none }
    })
    .min()
}

// The units put into service by this date whose predecessor has no `retired`, in order of line.
fn assumed_replacements(register: Register, as_of: Date) -> List<Unit> {
  var found = List<Unit>()
  for _, asset in register {
    for at in 1..asset.units.size {
      unit = asset.units[at]
      if asset.units[at - 1].retired is none and unit.in_service <= as_of { found.push(unit) }
    }
  }

  found.sorted_by(unit => unit.line)
}

pub fn of_records(input: Records, left_out: [LeftOut], as_of: Date) -> Survey {
  left_out_lines = Set.of(left_out.map(entry => entry.line))
  var days = Set<Date>(), slow_lines = List<Int>()
  for _, asset in input.register {
    for request in asset.requests {
      // A request that's left out may have a mistyped year, so it doesn't show what the log covers.
      if not left_out_lines.has(request.line) { days.add(request.reported) }
      if time.days_between(request.reported, request.fixed) > slow_fix_days {
        slow_lines.push(request.line)
      }
    }
  }

  Survey {
    request_days: days.keys().sorted(),
    slow_fix_lines: slow_lines.sorted(),
    assumed_start: assumed_start(input.register),
    assumed_replacements: assumed_replacements(input.register, as_of),
    ignored_in_assets: input.ignored_in_assets,
    ignored_in_requests: input.ignored_in_requests,
  }
}
