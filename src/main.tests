// These tests run the real main on a simulated machine. Those here are about the command as a
// whole, and those in end_to_end/ take the report a subject at a time, with the helpers below.
import server/scenarios { CommandResult, run_command, start_command }

pub const example_assets: [u8] = embed "../example/assets.csv"
pub const example_requests: [u8] = embed "../example/requests.csv"
const example_report: [u8] = embed "../example/report.txt"
const example_command = "a.csv r.csv --records-from 2015-01-01 --as-of 2026-12-31"

const budget_assets: [u8] = embed "../example/budget/assets.csv"
const budget_requests: [u8] = embed "../example/budget/requests.csv"
const budget_report: [u8] = embed "../example/budget/report.txt"
const budget_command = "a.csv r.csv --records-from 2019-01-01 --as-of 2026-12-31 --budget"

pub const one_pump = "asset,type,in_service\nP1,pump,2024-01-01\n"
pub const late_requests = """
  asset,date
  P1,2026-06-01
  P1,2026-08-01
  P1,2026-10-01
  P1,2026-11-01
  P1,2026-11-03
  P1,2026-12-01
  """

pub fn with_files(assets: [u8], requests: [u8], scene: fn()) {
  scenarios.run(main, autostart: false, files: [("a.csv", assets), ("r.csv", requests)], scene)
}

// The report, with single spaces between the cells of its tables.
pub fn squeezed_report(options: Str = "--as-of 2026-12-31") -> Text {
  outcome = run_command("a.csv r.csv {options}")
  expect outcome.exit_code == 0 and outcome.stderr == ""
  outcome.stdout.lines().map(line => line.words().list().join(" ")).join("\n")
}

// Checks the whole report on these two files.
pub fn expect_report(
  assets: Str,
  requests: Str,
  expected: Str,
  options: Str = "",
  as_of: Str = "2026-12-31",
) {
  with_files(assets, requests, () => {
    expect run_command("a.csv r.csv --as-of {as_of} {options}")
      == CommandResult { stdout: expected }
  })
}

// A file of requests. Each item is an asset's name and then its dates.
pub fn log_of(items: [Str]) -> Text {
  var log = "asset,date\n"
  for item in items {
    words = item.words().list()
    for date in words[1..] { log.add("{words[0]},{date}\n") }
  }

  log
}

pub fn refusal(exit_code: u8, message: Str) -> CommandResult {
  CommandResult { exit_code, stderr: "repair-trends: {message}\n" }
}

fn upside_down(file: [u8]) -> Text {
  text = file.utf8_lossy()
  lines = text.lines()
  "{lines[0]}\n{lines[1..].reversed().join("\n")}"
}

test "the example's report" with scenarios {
  with_files(example_assets, example_requests, () => {
    expect run_command(example_command) == CommandResult { stdout: example_report.utf8_lossy() }
  })
}

test "the order of the rows only changes the lines that are cited" with scenarios {
  with_files(upside_down(example_assets), upside_down(example_requests), () => {
    expect run_command(example_command).stdout
      == example_report.utf8_lossy().replace("Boiler C (line 5)", "Boiler C (line 6)")
  })
}

test "the example's budget, whatever the order of the rows" with scenarios {
  (assets, requests) = each(
    (budget_assets.utf8_lossy(), budget_requests.utf8_lossy()),
    (upside_down(budget_assets), upside_down(budget_requests)),
  )
  with_files(assets, requests, () => {
    expect run_command(budget_command) == CommandResult { stdout: budget_report.utf8_lossy() }
  })
}

test "without --as-of, the quiet time runs through today" with scenarios {
  with_files(one_pump, late_requests, () => {
    expect squeezed_report("").starts_with("Repair trends as of {time.date(Clock.now())}\n")
  })
}

test "files with no rows give an empty report" with scenarios {
  with_files("asset,type,in_service\n", "asset,date\n", () => {
    expect squeezed_report().contains("Next year: 0.0 repair visits expected\n")
  })
}

test "a name can't send codes to the terminal" with scenarios {
  with_files("asset,type,in_service\nP\u{1b}1,pu\u{1b}mp,2024-01-01\n", "asset,date\n", () => {
    expect not squeezed_report().contains("\u{1b}")
  })
}

test "each refusal has its exit code" with scenarios {
  with_files(one_pump, "asset,date\nP2,2025-01-01\n", () => {
    expect run_command("a.csv r.csv")
      == refusal(1, "r.csv: line 2: \"P2\" isn't in the assets file")
    expect run_command("r.csv a.csv") == refusal(1, "r.csv: line 1: there's no column named type")
    expect run_command("a.csv x") == refusal(2, "\"x\": no such file or folder")
    expect run_command("a.csv r.csv --as-of 2026-01-01 --records-from 2026-01-02")
      == refusal(2, "--records-from is after the report's date, 2026-01-01")
    for option in ["--confidence 80", "--min-failures 2", "--merge-days -1", "--as-of 1/2/26"] {
      expect run_command("a.csv r.csv {option}").exit_code == 2
    }
  })
}

test "records can't start after the report's date" with scenarios {
  with_files(one_pump, "asset,date\n", () => {
    expect run_command("a.csv r.csv --as-of 2026-12-31 --records-from 2027-01-01")
      == refusal(2, "--records-from is after the report's date, 2026-12-31")
  })
}

test "a reader that goes away ends the tool with 141" with scenarios {
  with_files(one_pump, late_requests, () => {
    process = start_command("a.csv r.csv")
    process.close_output()
    expect process.wait_for_exit(1m) == 141
  })
}

test "a changed byte gives a refusal or a report with real numbers" (
  is_in_assets: Bool,
  position: u16,
  new_byte: u8,
) with scenarios {
  var assets = copy example_assets, requests = copy example_requests
  edit file = if is_in_assets { assets } else { requests }
  at = Int(position) % file.size
  file[at] = new_byte
  with_files(assets, requests, () => {
    outcome = run_command(example_command)
    expect outcome.exit_code <= 2 and outcome.stdout.is_empty() == (outcome.exit_code != 0)
    expect not outcome.stdout.words().any(word => word.to_inf_or_nan() is not none)
  })
}

test "a changed byte gives a refusal or a budget with real numbers" (
  is_in_assets: Bool,
  position: u16,
  new_byte: u8,
) with scenarios {
  var assets = copy budget_assets, requests = copy budget_requests
  edit file = if is_in_assets { assets } else { requests }
  at = Int(position) % file.size
  file[at] = new_byte
  with_files(assets, requests, () => {
    outcome = run_command(budget_command)
    expect outcome.exit_code <= 2 and outcome.stdout.is_empty() == (outcome.exit_code != 0)
    expect not outcome.stdout.words().any(word => word.to_inf_or_nan() is not none)
  })
}
