// These tests run the real main on a simulated machine.
import server/scenarios { CommandResult, run_command, start_command }

const example_assets: [u8] = embed "../example/assets.csv"
const example_requests: [u8] = embed "../example/requests.csv"
const example_report: [u8] = embed "../example/report.txt"
const example_command = "a.csv r.csv --records-from 2015-01-01 --as-of 2026-12-31"

const one_pump = "asset,type,in_service\nP1,pump,2024-01-01\n"
const late_requests = """
  asset,date
  P1,2026-06-01
  P1,2026-08-01
  P1,2026-10-01
  P1,2026-11-01
  P1,2026-11-03
  P1,2026-12-01
  """

fn with_files(assets: [u8], requests: [u8], scene: fn()) {
  scenarios.run(main, autostart: false, files: [("a.csv", assets), ("r.csv", requests)], scene)
}

// The report, with single spaces between the cells of its tables.
fn squeezed_report(options: Str = "--as-of 2026-12-31") -> Text {
  outcome = run_command("a.csv r.csv {options}")
  expect outcome.exit_code == 0 and outcome.stderr == ""
  outcome.stdout.lines().map(line => line.words().list().join(" ")).join("\n")
}

fn refusal(exit_code: u8, message: Str) -> CommandResult {
  CommandResult { exit_code, stderr: "repair-trends: {message}\n" }
}

test "the example's report" with scenarios {
  with_files(example_assets, example_requests, () => {
    expect run_command(example_command) == CommandResult { stdout: example_report.utf8_lossy() }
  })
}

test "the order of the rows doesn't matter" with scenarios {
  with_files(upside_down(example_assets), upside_down(example_requests), () => {
    expect run_command(example_command).stdout == example_report.utf8_lossy()
  })
}

fn upside_down(file: [u8]) -> Text {
  text = file.utf8_lossy()
  lines = text.lines()
  "{lines[0]}\n{lines[1..].reversed().join("\n")}"
}

test "each option changes the verdict as it should" with scenarios {
  with_files(one_pump, late_requests, () => {
    expect squeezed_report().contains("\nP1 pump 3.0 5 30 deteriorating 0.002 7.43 8.3* own\n")
    expect squeezed_report("--as-of 2028-12-31").contains("\nP1 pump 5.0 5 761 no trend ")
    for (options, row) in [
      ("--records-from 2026-05-01", "5 30 no trend"),
      ("--merge-days 1", "6 30 deteriorating"),
      ("--merge-days 28", "4 60 - - -"),
      ("--min-failures 6", "5 30 - - -"),
      ("--records-from 2025-07-01", "5 30 deteriorating"),
      ("--records-from 2025-07-01 --confidence 99", "5 30 no trend"),
    ] {
      expect squeezed_report("--as-of 2026-12-31 {options}").contains("\nP1 pump 3.0 {row} ")
    }
  })
}

test "without --as-of, the quiet time runs through today" with scenarios {
  with_files(one_pump, late_requests, () => {
    expect squeezed_report("").starts_with("Repair trends as of {time.date(Clock.now())}\n")
  })
}

test "the notes say what was left out" with scenarios {
  assets = "asset,type,in_service,retired\nP1,pump,2024-01-01,2026-07-01\n"
  with_files(assets, late_requests, () => {
    text = squeezed_report("--as-of 2026-11-30")
    expect text.contains("- Not in service and on record on this date: P1.\n")
    expect text.contains("- Left out 1 request dated after the report: line 7.\n")
    expect text.contains("4 requests dated when the asset wasn't in service: lines 3, 4, 5, 6.")
    expect text.contains("- Types with too few failures to fit get a rough, steady rate: pump.\n")
  })
}

test "a curve says which ages it has no records of" with scenarios {
  with_files(one_pump, late_requests, () => {
    text = squeezed_report("--as-of 2026-12-31 --records-from 2026-01-01")
    expect text.contains("\n2 1 5 5.00 {"#".repeat(40)}\n")
    expect text.contains("\nThe total leaves out ages with no unit on record: 0.0 to 2.0.\n")
  })
}

test "a doubt about the log comes before the ranking" with scenarios {
  with_files(one_pump, late_requests, () => {
    expect squeezed_report().contains("visits expected\n\nCheck first\n- The 2.4 years before ")
  })
}

test "files with no rows give an empty report" with scenarios {
  with_files("asset,type,in_service\n", "asset,date\n", () => {
    expect squeezed_report().contains("Next year: 0.0 repair visits expected\n")
  })
}

test "a name can't send codes to the terminal" with scenarios {
  with_files("asset,type,in_service\nP\u{1b}1,pu\u{1b}mp,2024-01-01\n", "asset,date\n", () => {
    expect not squeezed_report().contains("\u{1b}")
  })
}

test "each refusal has its exit code" with scenarios {
  with_files(one_pump, "asset,date\nP2,2025-01-01\n", () => {
    expect run_command("a.csv r.csv")
      == refusal(1, "r.csv: line 2: \"P2\" isn't in the assets file")
    expect run_command("r.csv a.csv") == refusal(1, "r.csv: line 1: there's no column named type")
    expect run_command("a.csv x") == refusal(2, "\"x\": no such file or folder")
    expect run_command("a.csv r.csv --as-of 2026-01-01 --records-from 2026-01-02")
      == refusal(2, "--records-from is after the report's date, 2026-01-01")
    for option in ["--confidence 80", "--min-failures 2", "--merge-days -1", "--as-of 1/2/26"] {
      expect run_command("a.csv r.csv {option}").exit_code == 2
    }
  })
}

test "a reader that goes away ends the tool with 141" with scenarios {
  with_files(one_pump, late_requests, () => {
    process = start_command("a.csv r.csv")
    process.close_output()
    expect process.wait_for_exit(1m) == 141
  })
}

test "the longest life that a calendar allows, with a failure every day at its end" with scenarios {
  last = Date { year: 9999, month: 12, day: 31 }
  days = Date { year: 9997, month: 1, day: 1 }.through(last)
  requests = "asset,date\n" + days.map(day => "P1,{day}\n").join("")
  with_files("asset,type,in_service\nP1,pump,0000-01-01\n", requests, () => {
    text = squeezed_report("--as-of {last} --merge-days 0 --confidence 99")
    expect text.contains("\nP1 pump 9999.8 1095 0 deteriorating <0.001 >100 ")
  })
}

test "a changed byte gives a refusal or a report with real numbers" (
  is_in_assets: Bool,
  position: u16,
  new_byte: u8,
) with scenarios {
  var assets = copy example_assets, requests = copy example_requests
  edit file = if is_in_assets { assets } else { requests }
  at = Int(position) % file.size
  file[at] = new_byte
  with_files(assets, requests, () => {
    outcome = run_command(example_command)
    expect outcome.exit_code <= 2 and outcome.stdout.is_empty() == (outcome.exit_code != 0)
    expect not outcome.stdout.words().any(word => word.to_inf_or_nan() is not none)
  })
}
