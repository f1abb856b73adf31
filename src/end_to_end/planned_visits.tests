// Planned visits, which aren't breakdowns.
import server/scenarios { run_command }
import ../main { expect_report, refusal, squeezed_report, with_files }

const two_pumps = "asset,type,in_service\nPump 1,pump,2025-01-01\nPump 2,pump,2025-01-01\n"

test "two service visits a year don't hide that a boiler is wearing out" with scenarios {
  assets = "asset,type,in_service\nBoiler A,boiler,2022-01-01\n"
  requests = """
    asset,date,planned
    Boiler A,2022-06-15,yes
    Boiler A,2022-10-20,no
    Boiler A,2022-12-15,yes
    Boiler A,2023-06-15,yes
    Boiler A,2023-12-15,yes
    Boiler A,2024-06-15,yes
    Boiler A,2024-12-15,yes
    Boiler A,2025-06-15,yes
    Boiler A,2025-09-02,no
    Boiler A,2025-12-15,yes
    Boiler A,2026-01-15,no
    Boiler A,2026-03-09,no
    Boiler A,2026-05-24,no
    Boiler A,2026-06-15,yes
    Boiler A,2026-07-06,no
    Boiler A,2026-08-20,no
    Boiler A,2026-11-10,no
    Boiler A,2026-12-15,yes
    """
  expected = """
    Repair trends as of 2026-12-31

    In service:  1 asset, 1 deteriorating
    On record:   8 failures, from 8 requests
    Next year:   4.5 repair visits expected

    Deteriorating assets
    Rank  Asset     Type    Last year  Next year   p-value
       1  Boiler A  boiler          6        4.5     0.007
    Of the 1 tested, bad luck alone would put about 0.03 on this list.

    All assets in service
    Asset     Type    Age  Failures  Quiet days  Verdict        p-value  Shape  Next year   Rate
    Boiler A  boiler  5.0         8          51  deteriorating    0.007   2.44        4.5   own

    Equipment types
    Type    In service  Years on record  Failures  Shape  Next year
    boiler           1              5.0         8   2.44        4.5

    Average cumulative repairs: boiler
    At age  Units  Failures  Average total
         0      1         1           1.00  #####
         1      1         0           1.00  #####
         2      1         0           1.00  #####
         3      1         1           2.00  ##########
         4      1         6           8.00  ########################################

    Notes
    - Ages are in years. A shape above 1 is a failure rate that rises with age.
    - Left out 10 requests marked as planned: lines 2, 4, 5, 6, 7 and 5 more.

    """
  expect_report(assets, requests, expected)
}

test "a pump with only planned visits has been quiet all along" with scenarios {
  requests = """
    asset,date, Planned\u{20}
    Pump 1,2025-03-01,YES
    Pump 1,2025-05-12,
    Pump 1,2025-09-01, Yes\u{20}
    Pump 1,2026-03-01,yes
    Pump 1,2026-04-20,No
    Pump 2,2026-09-01,yes
    """
  expected = """
    Repair trends as of 2026-12-31

    In service:  2 assets, 0 deteriorating
    On record:   2 failures, from 2 requests
    Next year:   1.0 repair visits expected

    Deteriorating assets
    None.

    All assets in service
    Asset   Type  Age  Failures  Quiet days  Verdict  p-value  Shape  Next year   Rate
    Pump 1  pump  2.0         2         255  -              -      -        0.5   type
    Pump 2  pump  2.0         0         730  -              -      -        0.5   type

    Equipment types
    Type  In service  Years on record  Failures  Shape  Next year
    pump           2              4.0         2      -        1.0

    Average cumulative repairs: pump
    At age  Units  Failures  Average total
         0      2         1           0.50  ####################
         1      2         1           1.00  ########################################

    Notes
    - Ages are in years. A shape above 1 is a failure rate that rises with age.
    - An asset with fewer than 5 failures gets its type's rate and no verdict.
    - Types with too few failures to fit get a rough, steady rate: pump.
    - Left out 4 requests marked as planned: lines 2, 4, 5, 7.

    """
  expect_report(two_pumps, requests, expected)
}

test "a planned visit neither begins an outage nor ends quiet time" with scenarios {
  assets = "asset,type,in_service\nLift,elevator,2025-01-01\n"
  requests = """
    asset,date,fixed,planned
    Lift,2025-04-07,,yes
    Lift,2025-04-07,2025-04-09,no
    Lift,2025-04-10,,no
    Lift,2025-12-30,,yes
    Lift,2026-01-02,,no
    Lift,2026-10-05,,yes
    """
  expected = """
    Repair trends as of 2026-12-31

    In service:  1 asset, 0 deteriorating
    On record:   2 failures, from 3 requests
    Next year:   1.0 repair visits expected

    Deteriorating assets
    None.

    All assets in service
    Asset  Type      Age  Failures  Quiet days  Verdict  p-value  Shape  Next year   Rate
    Lift   elevator  2.0         2         363  -              -      -        1.0   type

    Equipment types
    Type      In service  Years on record  Failures  Shape  Next year
    elevator           1              2.0         2      -        1.0

    Average cumulative repairs: elevator
    At age  Units  Failures  Average total
         0      1         1           1.00  ####################
         1      1         1           2.00  ########################################

    Notes
    - Ages are in years. A shape above 1 is a failure rate that rises with age.
    - An asset with fewer than 5 failures gets its type's rate and no verdict.
    - Types with too few failures to fit get a rough, steady rate: elevator.
    - Left out 3 requests marked as planned: lines 2, 5, 7.

    """
  expect_report(assets, requests, expected)
}

test "a planned visit is in its own note alone, whatever its date" with scenarios {
  requests = """
    asset,date,planned
    Pump 1,2025-02-03,no
    Pump 1,2025-10-06,no
    Pump 2,2026-06-08,no
    Pump 2,2027-01-04,no
    Pump 1,2025-03-01,yes
    Pump 1,2026-03-01,yes
    Pump 1,2027-03-01,yes
    """
  expected = """
    Repair trends as of 2026-12-31

    In service:  2 assets, 0 deteriorating
    On record:   2 failures, from 2 requests
    Next year:   1.3 repair visits expected

    Deteriorating assets
    None.

    All assets in service
    Asset   Type  Age  Failures  Quiet days  Verdict  p-value  Shape  Next year   Rate
    Pump 1  pump  2.0         1         451  -              -      -        0.7   type
    Pump 2  pump  2.0         1         206  -              -      -        0.7   type

    Equipment types
    Type  In service  Years on record  Failures  Shape  Next year
    pump           2              3.0         2      -        1.3

    Average cumulative repairs: pump
    At age  Units  Failures  Average total
         0      2         1           0.50  ####################
         1      2         1           1.00  ########################################
    The total leaves out ages with no unit on record: 0.0 to 0.5.

    Notes
    - Ages are in years. A shape above 1 is a failure rate that rises with age.
    - An asset with fewer than 5 failures gets its type's rate and no verdict.
    - Types with too few failures to fit get a rough, steady rate: pump.
    - Left out 1 request dated after the report: line 5.
    - Left out 1 request dated before the records start: line 2.
    - Left out 3 requests marked as planned: lines 6, 7, 8.

    """
  expect_report(two_pumps, requests, expected, "--records-from 2025-07-01")
}

test "the budget leaves out planned visits" with scenarios {
  requests = """
    asset,date,cost,planned
    Pump 1,2025-03-01,,yes
    Pump 1,2025-05-12,400,no
    Pump 2,2026-04-20,650.50,no
    Pump 2,2026-09-01,,yes
    """
  expected = """
    Repair trends as of 2026-12-31

    In service:  2 assets, 0 deteriorating
    On record:   2 failures, from 2 requests
    Next year:   1.0 repair visits expected
    Budget:      525 expected, 1,216 in a bad year

    Deteriorating assets
    None.

    Budget by type
    Type  Last year  Next year  Bad year
    pump        651        525     1,216

    Budget by asset
    Asset   Type  Last year  Next year  Per failure  Price
    Pump 1  pump          0        263          525  type
    Pump 2  pump        651        263          525  type

    All assets in service
    Asset   Type  Age  Failures  Quiet days  Verdict  p-value  Shape  Next year   Rate
    Pump 1  pump  2.0         1         598  -              -      -        0.5   type
    Pump 2  pump  2.0         1         255  -              -      -        0.5   type

    Equipment types
    Type  In service  Years on record  Failures  Shape  Next year
    pump           2              4.0         2      -        1.0

    Average cumulative repairs: pump
    At age  Units  Failures  Average total
         0      2         1           0.50  ####################
         1      2         1           1.00  ########################################

    Notes
    - Ages are in years. A shape above 1 is a failure rate that rises with age.
    - An asset with fewer than 5 failures gets its type's rate and no verdict.
    - Types with too few failures to fit get a rough, steady rate: pump.
    - Left out 2 requests marked as planned: lines 2, 5.
    - Failures with a cost: 2 of 2.
    - Costs in the file come to 1,050.50: 1,050.50 on units in service, 0.00 on former units, and 0.00 in no failure on record.
    - A bad year allows for luck, and not for wrong rates or rising prices.

    """
  expect_report(two_pumps, requests, expected, "--budget")
}

test "a planned visit's cost is in no failure on record, even during an outage" with scenarios {
  requests = "asset,date,planned,cost\nPump 1,2026-05-12,no,400\nPump 1,2026-05-13,yes,"
  with_files(two_pumps, requests, () => {
    unpriced = squeezed_report("--as-of 2026-12-31 --budget")
    scenarios.write_file("r.csv", requests + "90.25")
    priced = squeezed_report("--as-of 2026-12-31 --budget")
    expect priced.contains(
      "- Costs in the file come to 490.25: 400.00 on units in service, 0.00 on former units, "
        + "and 90.25 in no failure on record.\n"
    )
    expect priced.replace("to 490.25", "to 400.00").replace("and 90.25", "and 0.00") == unpriced
  })
}

test "a bad mark, or a planned visit to an unknown asset, is refused with its line" with scenarios {
  (rows, message) = each(
    (
      "Pump 1,2025-03-01,yes\nPump 1,2025-05-12,maybe\n",
      "planned: must be yes, no or blank, on line 3",
    ),
    ("Pump 9,2025-03-01,yes\n", "line 2: \"Pump 9\" isn't in the assets file"),
  )
  with_files(two_pumps, "asset,date,planned\n{rows}", () => {
    expect run_command("a.csv r.csv --as-of 2026-12-31") == refusal(1, "r.csv: {message}")
  })
}
