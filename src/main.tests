// These tests run the real main on a simulated machine. Those here are about the command as a
// whole, and those in end_to_end/ take the report a subject at a time, with the helpers below.
import server/scenarios { CommandResult, run_command, start_command }

pub const example_assets: [u8] = embed "../example/assets.csv"
pub const example_requests: [u8] = embed "../example/requests.csv"
const example_report: [u8] = embed "../example/report.txt"
const example_command = "a.csv r.csv --records-from 2015-01-01 --as-of 2026-12-31"

const budget_assets: [u8] = embed "../example/budget/assets.csv"
const budget_requests: [u8] = embed "../example/budget/requests.csv"
const budget_report: [u8] = embed "../example/budget/report.txt"
const budget_command = "a.csv r.csv --records-from 2019-01-01 --as-of 2026-12-31 --budget"

pub const one_pump = "asset,type,in_service\nP1,pump,2024-01-01\n"
pub const late_requests = """
  asset,date
  P1,2026-06-01
  P1,2026-08-01
  P1,2026-10-01
  P1,2026-11-01
  P1,2026-11-03
  P1,2026-12-01
  """

pub fn with_files(assets: [u8], requests: [u8], scene: fn()) {
  scenarios.run(main, autostart: false, files: [("a.csv", assets), ("r.csv", requests)], scene)
}

// The report, with single spaces between the cells of its tables.
pub fn squeezed_report(options: Str = "--as-of 2026-12-31") -> Text {
  outcome = run_command("a.csv r.csv {options}")
  expect outcome.exit_code == 0 and outcome.stderr == ""
  outcome.stdout.lines().map(line => line.words().list().join(" ")).join("\n")
}

// Checks the whole report on these two files.
pub fn expect_report(
  assets: Str,
  requests: Str,
  expected: Str,
  options: Str = "",
  as_of: Str = "2026-12-31",
) {
  with_files(assets, requests, () => {
    expect run_command("a.csv r.csv --as-of {as_of} {options}")
      == CommandResult { stdout: expected }
  })
}

// A file of requests. Each item is an asset's name and then its dates.
pub fn log_of(items: [Str]) -> Text {
  var log = "asset,date\n"
  for item in items {
    words = item.words().list()
    for date in words[1..] { log.add("{words[0]},{date}\n") }
  }

  log
}

fn upside_down(file: [u8]) -> Text {
  text = file.utf8_lossy()
  lines = text.lines()
  "{lines[0]}\n{lines[1..].reversed().join("\n")}"
}

pub fn refusal(exit_code: u8, message: Str) -> CommandResult {
  CommandResult { exit_code, stderr: "repair-trends: {message}\n" }
}

test "the example's report" with scenarios {
  with_files(example_assets, example_requests, () => {
    expect run_command(example_command) == CommandResult { stdout: example_report.utf8_lossy() }
  })
}

test "the order of the rows only changes the lines that are cited" with scenarios {
  with_files(upside_down(example_assets), upside_down(example_requests), () => {
    expect run_command(example_command).stdout
      == example_report.utf8_lossy().replace("Boiler C (line 5)", "Boiler C (line 6)")
  })
}

test "without --as-of, the quiet time runs through today" with scenarios {
  with_files(one_pump, late_requests, () => {
    expect squeezed_report("").starts_with("Repair trends as of {time.date(Clock.now())}\n")
  })
}

test "files with no rows give an empty report" with scenarios {
  with_files("asset,type,in_service\n", "asset,date\n", () => {
    expect squeezed_report().contains("Next year: 0.0 repair visits expected\n")
  })
}

test "a name can't send codes to the terminal" with scenarios {
  with_files("asset,type,in_service\nP\u{1b}1,pu\u{1b}mp,2024-01-01\n", "asset,date\n", () => {
    expect not squeezed_report().contains("\u{1b}")
  })
}

test "each refusal has its exit code" with scenarios {
  with_files(one_pump, "asset,date\nP2,2025-01-01\n", () => {
    expect run_command("a.csv r.csv")
      == refusal(1, "r.csv: line 2: \"P2\" isn't in the assets file")
    expect run_command("r.csv a.csv") == refusal(1, "r.csv: line 1: there's no column named type")
    expect run_command("a.csv x") == refusal(2, "\"x\": no such file or folder")
    expect run_command("a.csv r.csv --as-of 2026-01-01 --records-from 2026-01-02")
      == refusal(2, "--records-from is after the report's date, 2026-01-01")
    for option in ["--confidence 80", "--min-failures 2", "--merge-days -1", "--as-of 1/2/26"] {
      expect run_command("a.csv r.csv {option}").exit_code == 2
    }
  })
}

test "a reader that goes away ends the tool with 141" with scenarios {
  with_files(one_pump, late_requests, () => {
    process = start_command("a.csv r.csv")
    process.close_output()
    expect process.wait_for_exit(1m) == 141
  })
}

test "a changed byte gives a refusal or a report with real numbers" (
  is_in_assets: Bool,
  position: u16,
  new_byte: u8,
) with scenarios {
  var assets = copy example_assets, requests = copy example_requests
  edit file = if is_in_assets { assets } else { requests }
  at = Int(position) % file.size
  file[at] = new_byte
  with_files(assets, requests, () => {
    outcome = run_command(example_command)
    expect outcome.exit_code <= 2 and outcome.stdout.is_empty() == (outcome.exit_code != 0)
    expect not outcome.stdout.words().any(word => word.to_inf_or_nan() is not none)
  })
}

test "a changed byte gives a refusal or a budget with real numbers" (
  is_in_assets: Bool,
  position: u16,
  new_byte: u8,
) with scenarios {
  var assets = copy budget_assets, requests = copy budget_requests
  edit file = if is_in_assets { assets } else { requests }
  at = Int(position) % file.size
  file[at] = new_byte
  with_files(assets, requests, () => {
    outcome = run_command(budget_command)
    expect outcome.exit_code <= 2 and outcome.stdout.is_empty() == (outcome.exit_code != 0)
    expect not outcome.stdout.words().any(word => word.to_inf_or_nan() is not none)
  })
}

test "the example's budget, whatever the order of the rows" with scenarios {
  (assets, requests) = each(
    (budget_assets.utf8_lossy(), budget_requests.utf8_lossy()),
    (upside_down(budget_assets), upside_down(budget_requests)),
  )
  with_files(assets, requests, () => {
    expect run_command(budget_command) == CommandResult { stdout: budget_report.utf8_lossy() }
  })
}

test "each verdict gets a payback, which a steep forecast doesn't shorten" with scenarios {
  assets = """
    asset,type,in_service,replacement_cost
    Calm,pump,2022-01-01,2500
    Lemon,pump,2022-01-01,2500
    Rare,pump,2022-01-01,2500
    Spare,pump,2022-01-01,2500
    Worn,pump,2022-01-01,2500
    """
  requests = """
    asset,date,cost
    Calm,2022-02-01,200
    Calm,2022-05-01,260
    Calm,2022-09-01,230
    Lemon,2022-04-01,700
    Lemon,2022-11-01,650
    Lemon,2023-06-01,720
    Lemon,2024-01-10,900
    Lemon,2024-08-01,610
    Lemon,2025-01-01,830
    Lemon,2025-06-01,760
    Lemon,2025-11-01,680
    Lemon,2026-04-01,940
    Lemon,2026-09-01,810
    Rare,2025-03-01,150
    Worn,2025-10-01,
    Worn,2026-04-10,400
    Worn,2026-08-01,
    Worn,2026-11-15,560
    """
  expected = """
    Repair trends as of 2026-12-31

    In service:  5 assets, 1 deteriorating
    On record:   18 failures, from 18 requests
    Next year:   9.0 repair visits expected
    Budget:      5,595 expected, 8,154 in a bad year

    Deteriorating assets
    Rank  Asset  Type  Last year  Next year   p-value
       1  Worn   pump          3        5.6*    0.010
    Of the 3 tested, bad luck alone would put about 0.07 on this list.

    Budget by type
    Type  Last year  Next year  Bad year
    pump      2,710      5,595     8,154

    Budget by asset
    Asset  Type  Last year  Next year  Per failure  Price
    Worn   pump        960      3,289          588  type
    Lemon  pump      1,750      1,519          760  own
    Rare   pump          0        378          588  type
    Spare  pump          0        378          588  type
    Calm   pump          0         29          230  own

    Replace or keep
    Asset  Type   Keep  New  Replacement  Payback
    Lemon  pump  1,519  478        2,500      2.4
    Worn   pump  1,175  478        2,500      3.6
    Calm   pump      0  478        2,500      >30
    Keep and New are a year's repairs, and Payback is in years.

    All assets in service
    Asset  Type  Age  Failures  Quiet days  Verdict        p-value  Shape  Next year   Rate
    Calm   pump  5.0         3        1582  improving        0.010   0.23        0.1   own
    Lemon  pump  5.0        10         121  no trend         0.780   1.00        2.0   own
    Rare   pump  5.0         1         670  -                    -      -        0.6   type
    Spare  pump  5.0         0        1826  -                    -      -        0.6   type
    Worn   pump  5.0         4          46  deteriorating    0.010   5.38        5.6*  own

    Equipment types
    Type  In service  Years on record  Failures  Shape  Next year
    pump           5             25.0        18   0.90        9.0

    Average cumulative repairs: pump
    At age  Units  Failures  Average total
         0      5         5           1.00  ############
         1      5         1           1.20  ##############
         2      5         2           1.60  ##################
         3      5         5           2.60  #############################
         4      5         5           3.60  ########################################

    Notes
    - Ages are in years. A shape above 1 is a failure rate that rises with age.
    - An asset with fewer than 3 failures gets its type's rate and no verdict.
    - An asset with no trend is projected at its own average rate.
    - A * marks a fit that's too steep to follow for a year, so its projection is held back.
    - Failures with a cost: 16 of 18.
    - Costs in the file come to 9,400.00: 9,400.00 on units in service, 0.00 on former units, and 0.00 in no failure on record.
    - A bad year allows for luck, and not for wrong rates or rising prices.

    """
  expect_report(assets, requests, expected, "--min-failures 3 --budget")
}

// A bill each May 1 and November 1, from 2024 to 2026.
fn twice_a_year(name: Str, cost: Int) -> Text {
  List
    .filled_by(3, at => "{name},{2024 + at}-05-01,{cost}\n{name},{2024 + at}-11-01,{cost}\n")
    .join("")
}

test "replacing a steady boiler doesn't pay back, if no young one is on record" with scenarios {
  assets = "asset,type,in_service,replacement_cost\nB,boiler,2000-01-01,12000\n"
  requests = "asset,date,cost\n" + twice_a_year("B", 2000)
  expected = """
    Repair trends as of 2026-12-31

    In service:  1 asset, 0 deteriorating
    On record:   6 failures, from 6 requests
    Next year:   2.0 repair visits expected
    Budget:      3,996 expected, 7,615 in a bad year

    Deteriorating assets
    None.

    Budget by type
    Type    Last year  Next year  Bad year
    boiler      4,000      3,996     7,615

    Budget by asset
    Asset  Type    Last year  Next year  Per failure  Price
    B      boiler      4,000      3,996        2,000  own

    Replace or keep
    Asset  Type     Keep    New  Replacement  Payback
    B      boiler  3,996  3,996       12,000      >30
    Keep and New are a year's repairs, and Payback is in years.

    All assets in service
    Asset  Type     Age  Failures  Quiet days  Verdict   p-value  Shape  Next year   Rate
    B      boiler  27.0         6          60  no trend    0.813   3.21        2.0   own

    Equipment types
    Type    In service  Years on record  Failures  Shape  Next year
    boiler           1              3.0         6   3.21        2.0

    Average cumulative repairs: boiler
    At age  Units  Failures  Average total
        24      1         2           2.00  ##############
        25      1         2           4.00  ###########################
        26      1         2           6.00  ########################################
        27      1         0           6.00  ########################################
    The total leaves out ages with no unit on record: 0.0 to 24.0.

    Notes
    - Ages are in years. A shape above 1 is a failure rate that rises with age.
    - An asset with no trend is projected at its own average rate.
    - Failures with a cost: 6 of 6.
    - Costs in the file come to 12,000.00: 12,000.00 on units in service, 0.00 on former units, and 0.00 in no failure on record.
    - A bad year allows for luck, and not for wrong rates or rising prices.

    """
  expect_report(assets, requests, expected, "--records-from 2024-01-01 --budget")
}

test "a young unit on record, or a deteriorating asset, keeps New at the rate at age zero"
    with scenarios {
  assets = """
    asset,type,in_service,replacement_cost
    B,boiler,2000-01-01,12000
    Young,boiler,2023-06-01,
    L,lift,2000-01-01,30000
    P1,pump,2000-01-01,3000
    P2,pump,2000-01-01,
    """
  lift_months = ["2025-09", "2026-03", "2026-06", "2026-08", "2026-10", "2026-12"]
  requests = "asset,date,cost\n"
    + twice_a_year("B", 2000)
    + lift_months.map(month => "L,{month}-01,1500\n").join("")
    + twice_a_year("P1", 500)
    + "P2,2026-02-01,500\n"
  expected = """
    Repair trends as of 2026-12-31

    In service:  5 assets, 1 deteriorating
    On record:   19 failures, from 19 requests
    Next year:   13.0 repair visits expected
    Budget:      16,974 expected, 23,488 in a bad year

    Deteriorating assets
    Rank  Asset  Type  Last year  Next year   p-value
       1  L      lift          5        7.1*    0.010
    Of the 3 tested, bad luck alone would put about 0.07 on this list.

    Budget by type
    Type    Last year  Next year  Bad year
    boiler      4,000      4,496     8,334
    lift        7,500     10,669    15,789
    pump        1,500      1,809     3,027

    Budget by asset
    Asset  Type    Last year  Next year  Per failure  Price
    L      lift        7,500     10,669        1,500  own
    B      boiler      4,000      3,996        2,000  own
    P1     pump        1,000        999          500  own
    P2     pump          500        810          500  type
    Young  boiler          0        500        2,000  type

    Replace or keep
    Asset  Type     Keep  New  Replacement  Payback
    B      boiler  3,996  500       12,000      3.4
    P1     pump      999  583        3,000      7.2
    L      lift    4,500  749       30,000      8.0
    Keep and New are a year's repairs, and Payback is in years.

    All assets in service
    Asset  Type     Age  Failures  Quiet days  Verdict        p-value  Shape  Next year   Rate
    B      boiler  27.0         6          60  no trend         0.813   3.21        2.0   own
    Young  boiler   3.6         0        1096  -                    -      -        0.2   type
    L      lift    27.0         6          30  deteriorating    0.010  36.80        7.1*  own
    P1     pump    27.0         6          60  no trend         0.813   3.21        2.0   own
    P2     pump    27.0         1         333  -                    -      -        1.6   type

    Equipment types
    Type    In service  Years on record  Failures  Shape  Next year
    boiler           2              6.0         6   3.71        2.2
    lift             1              3.0         6  36.80        7.1
    pump             2              6.0         7   5.47        3.6

    Average cumulative repairs: boiler
    At age  Units  Failures  Average total
         0      1         0           0.00
         1      1         0           0.00
         2      1         0           0.00
         3      1         0           0.00
        24      1         2           2.00  ##############
        25      1         2           4.00  ###########################
        26      1         2           6.00  ########################################
        27      1         0           6.00  ########################################
    The total leaves out ages with no unit on record: 0.0 to 0.6, 3.6 to 24.0.

    Average cumulative repairs: lift
    At age  Units  Failures  Average total
        24      1         0           0.00
        25      1         1           1.00  #######
        26      1         5           6.00  ########################################
        27      1         0           6.00  ########################################
    The total leaves out ages with no unit on record: 0.0 to 24.0.

    Average cumulative repairs: pump
    At age  Units  Failures  Average total
        24      2         2           1.00  ############
        25      2         2           2.00  #######################
        26      2         3           3.50  ########################################
        27      2         0           3.50  ########################################
    The total leaves out ages with no unit on record: 0.0 to 24.0.

    Notes
    - Ages are in years. A shape above 1 is a failure rate that rises with age.
    - An asset with fewer than 5 failures gets its type's rate and no verdict.
    - An asset with no trend is projected at its own average rate.
    - A * marks a fit that's too steep to follow for a year, so its projection is held back.
    - Failures with a cost: 19 of 19.
    - Costs in the file come to 24,500.00: 24,500.00 on units in service, 0.00 on former units, and 0.00 in no failure on record.
    - A bad year allows for luck, and not for wrong rates or rising prices.

    """
  expect_report(assets, requests, expected, "--records-from 2024-01-01 --budget")
}

test "an improving asset's New is at least its type's average, and a deteriorating one's isn't"
    with scenarios {
  assets = """
    asset,type,in_service,replacement_cost
    Mended,boiler,2015-01-01,6000
    Worn,boiler,2005-01-01,6000
    """
  requests = """
    asset,date,cost
    Mended,2024-01-10,1000
    Mended,2024-02-15,1000
    Mended,2024-04-01,1000
    Mended,2024-06-01,1000
    Mended,2024-09-01,1000
    Mended,2025-03-01,1000
    Worn,2024-12-01,1000
    Worn,2025-08-01,1000
    Worn,2026-01-15,1000
    Worn,2026-04-01,1000
    Worn,2026-06-01,1000
    Worn,2026-07-15,1000
    Worn,2026-09-01,1000
    Worn,2026-10-15,1000
    Worn,2026-12-01,1000
    """
  expected = """
    Repair trends as of 2026-12-31

    In service:  2 assets, 1 deteriorating
    On record:   15 failures, from 15 requests
    Next year:   12.5 repair visits expected
    Budget:      12,459 expected, 16,977 in a bad year

    Deteriorating assets
    Rank  Asset  Type    Last year  Next year   p-value
       1  Worn   boiler          7       10.8*    0.011
    Of the 2 tested, bad luck alone would put about 0.05 on this list.

    Budget by type
    Type    Last year  Next year  Bad year
    boiler      7,000     12,459    16,977

    Budget by asset
    Asset   Type    Last year  Next year  Per failure  Price
    Worn    boiler      7,000     10,760        1,000  own
    Mended  boiler          0      1,699        1,000  own

    Replace or keep
    Asset   Type     Keep    New  Replacement  Payback
    Worn    boiler  4,000    816        6,000      1.9
    Mended  boiler    500  2,498        6,000      >30
    Keep and New are a year's repairs, and Payback is in years.

    All assets in service
    Asset   Type     Age  Failures  Quiet days  Verdict        p-value  Shape  Next year   Rate
    Mended  boiler  12.0         6         670  improving        0.003   <0.1        1.7   own
    Worn    boiler  22.0         9          30  deteriorating    0.011  22.52       10.8*  own

    Equipment types
    Type    In service  Years on record  Failures  Shape  Next year
    boiler           2              6.0        15   1.31       12.5

    Average cumulative repairs: boiler
    At age  Units  Failures  Average total
         9      1         5           5.00  ##############
        10      1         1           6.00  ################
        11      1         0           6.00  ################
        19      1         1           7.00  ###################
        20      1         1           8.00  ######################
        21      1         7          15.00  ########################################
    The total leaves out ages with no unit on record: 0.0 to 9.0, 12.0 to 19.0.

    Notes
    - Ages are in years. A shape above 1 is a failure rate that rises with age.
    - A * marks a fit that's too steep to follow for a year, so its projection is held back.
    - Failures with a cost: 15 of 15.
    - Costs in the file come to 15,000.00: 15,000.00 on units in service, 0.00 on former units, and 0.00 in no failure on record.
    - A bad year allows for luck, and not for wrong rates or rising prices.

    """
  expect_report(assets, requests, expected, "--records-from 2024-01-01 --budget")
}

test "records can't start after the report's date" with scenarios {
  with_files(one_pump, "asset,date\n", () => {
    expect run_command("a.csv r.csv --as-of 2026-12-31 --records-from 2027-01-01")
      == refusal(2, "--records-from is after the report's date, 2026-12-31")
  })
}
