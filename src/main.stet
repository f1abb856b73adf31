// repair-trends ASSETS REQUESTS
//
// Exits with 1 for a mistake in a file, 2 for a wrong option or a file that can't be read, and 3
// if output was lost.
import cli
import io
import system
import time { Date }
import zone
import ./analysis { analyze }
import ./fleet { Scope }
import ./records { Records }
import ./report
import ./trend { Confidence, MinFailures, Standard }

// Tests whether equipment is breaking down more and more often, and projects next year's repairs.
data Options {
  assets: cli.File,  // CSV with asset, type, in_service, and maybe retired, records_from
  requests: cli.File,  // CSV with asset, date, and maybe fixed, planned (yes or no)
  as_of: Date?,  // the last day that the requests cover (default: today)
  records_from: Date?,  // the first day that they cover (default: each service date)
  merge_days: Size = 3,  // requests up to this many days apart are one outage
  min_failures: MinFailures = 5,  // the fewest failures for a verdict and a rate of its own
  confidence: Confidence = 95,  // how sure a verdict has to be: 90, 95 or 99
  budget: Bool,  // add a budget, from the columns cost and maybe replacement_cost
}

Options is cli.Cli {
  assets as "ASSETS",
  requests as "REQUESTS",
  as_of as "--as-of DATE",
  records_from as "--records-from DATE"
}

data Failure { exit_code: u8, message: Text }

fn read(file: cli.File) -> Text {
  io.read_text(file.path()) catch e { fail Failure { exit_code: 2, message: "{e}" } }
}

fn read_records(options: Options) -> Records {
  assets = read(options.assets)
  requests = read(options.requests)
  records.read(assets, requests, with_costs: options.budget) catch mistake {
    name = if mistake.file is :assets { options.assets.text() } else { options.requests.text() }
    fail Failure { exit_code: 1, message: "{name}: {mistake.problem}" }
  }
}

fn today() -> Date {
  local = zone.local(system.time_zone()) catch e {
    fail Failure { exit_code: 2, message: "can't tell today's date, so give --as-of: {e}" }
  }

  local.to_local(Clock.now()).date
}

fn run(options: Options) {
  as_of = options.as_of else today()
  if options.records_from is some(first) and first > as_of {
    fail Failure { exit_code: 2, message: "--records-from is after the report's date, {as_of}" }
  }

  scope = Scope { as_of, records_from: options.records_from, merge_days: options.merge_days }
  standard = Standard { min_failures: options.min_failures, confidence: options.confidence }
  text = report.write(analyze(read_records(options), scope, standard, options.budget))
  io.with_stdout(add => add(text)) catch e {
    fail Failure { exit_code: 3, message: "the report is incomplete: {e}" }
  }
}

fn main() -> u8 {
  options = cli.read<Options>("repair-trends") catch e { return cli.report(e) }
  run(options) catch failure {
    return io.report(failure.exit_code, "repair-trends: {system.unquoted_line(failure.message)}")
  }

  0
}
