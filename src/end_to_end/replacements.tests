// A replacement starts a new history, and isn't blamed for the old unit's failures.
import server/scenarios { run_command }
import ../main { expect_report, log_of, refusal, squeezed_report, with_files }

test "a replacement's average leaves out the old unit" with scenarios {
  assets = "asset,type,in_service\nP1,pump,2022-01-01\nP1,pump,2025-07-01\n"
  requests = log_of([
    "P1 2023-02-01 2024-11-01 2025-03-01 2025-07-01 2025-12-01 2025-12-03 2026-03-15 2026-06-01 2026-09-10 2026-12-01",
  ])
  expected = """
    Repair trends as of 2026-12-31

    In service:  1 asset, 0 deteriorating
    On record:   9 failures, from 10 requests
    Next year:   3.3 repair visits expected

    Deteriorating assets
    None.

    All assets in service
    Asset  Type  Age  Failures  Quiet days  Verdict   p-value  Shape  Next year   Rate
    P1     pump  1.5         5          30  no trend    0.353   1.42        3.3   own

    Equipment types
    Type  In service  Years on record  Failures  Shape  Next year
    pump           1              5.0         9   1.20        3.3

    Average cumulative repairs: pump
    At age  Units  Failures  Average total
         0      2         3           1.50  ##########
         1      2         3           3.00  ####################
         2      1         1           4.00  ###########################
         3      1         2           6.00  ########################################

    Notes
    - Ages are in years. A shape above 1 is a failure rate that rises with age.
    - An asset with no trend is projected at its own average rate.
    - Read as replacements, since the name is repeated: P1 (line 3).

    """
  expect_report(assets, requests, expected, "--records-from 2022-01-01")
}

test "a replacement of another type gets that type's rate, and leaves its past behind"
    with scenarios {
  assets = "asset,type,in_service\nA,boiler,2023-01-01\nA,heater,2025-01-01\nB,Heater,2025-01-01\n"
  requests = "asset,date\nA,2023-06-01\nA,2024-06-01\nA,2025-01-01\nB,2025-06-01\nB,2026-06-01\n"
  with_files(assets, requests, () => {
    // The heaters have had two failures in four years, and the boiler had three in two.
    text = squeezed_report()
    expect text.contains("\nA heater 2.0 0 730 - - - 0.5 type\n")
    expect text.contains("\nboiler 0 2.0 3 - 0.0\nheater 2 4.0 2 - 1.0\n")
  })
}

test "a request on the day that a retired unit was replaced isn't the new one's failure or bill"
    with scenarios {
  assets = """
    asset,type,in_service,retired
    B,boiler,2022-01-01,2026-12-02
    B,boiler,2026-12-03,
    """
  requests = """
    asset,date,fixed,cost
    B,2024-03-01,,600
    B,2025-02-01,,600
    B,2025-09-01,,600
    B,2026-02-01,,600
    B,2026-06-01,,600
    B,2026-09-01,,600
    B,2026-12-01,2026-12-03,
    B,2026-12-03,2026-12-03,900
    """
  expected = """
    Repair trends as of 2026-12-31

    In service:  1 asset, 0 deteriorating
    On record:   7 failures, from 7 requests
    Next year:   0.3 repair visits expected
    Budget:      210 expected, 664 in a bad year

    Deteriorating assets
    None.

    Budget by type
    Type    Last year  Next year  Bad year
    boiler      1,800        210       664

    Budget by asset
    Asset  Type    Last year  Next year  Per failure  Price
    B      boiler          0        210          600  type

    All assets in service
    Asset  Type    Age  Failures  Quiet days  Verdict  p-value  Shape  Next year   Rate
    B      boiler  0.1         0          29  -              -      -        0.3   type

    Equipment types
    Type    In service  Years on record  Failures  Shape  Next year
    boiler           1              5.0         7   3.11        0.3

    Average cumulative repairs: boiler
    At age  Units  Failures  Average total
         0      2         0           0.00
         1      1         0           0.00
         2      1         1           1.00  ######
         3      1         2           3.00  ##################
         4      1         4           7.00  ########################################

    Notes
    - Ages are in years. A shape above 1 is a failure rate that rises with age.
    - An asset with fewer than 5 failures gets its type's rate and no verdict.
    - Left out 1 request dated on the day that a retired unit was replaced: line 9.
    - Failures with a cost: 6 of 7.
    - Costs in the file come to 4,500.00: 0.00 on units in service, 3,600.00 on former units, and 900.00 in no failure on record.
    - A bad year allows for luck, and not for wrong rates or rising prices.

    """
  expect_report(assets, requests, expected, "--records-from 2022-01-01 --budget")
}

test "a request that's left out on a replacement's day prolongs no outage, and has its own note"
    with scenarios {
  assets = """
    asset,type,in_service,retired
    P,pump,2026-01-01,2026-06-01
    P,pump,2026-06-10,
    Q,pump,2026-01-01,2026-06-10
    Q,pump,2026-06-10,
    R,pump,2026-06-10,
    """
  requests = """
    asset,date,fixed,planned
    P,2026-06-05,,
    P,2026-06-10,2026-06-20,
    P,2026-06-10,,yes
    P,2026-06-11,,
    Q,2026-06-10,,
    R,2026-06-10,,
    """
  expected = """
    Repair trends as of 2026-12-31

    In service:  3 assets, 0 deteriorating
    On record:   3 failures, from 3 requests
    Next year:   3.5 repair visits expected

    Deteriorating assets
    None.

    All assets in service
    Asset  Type  Age  Failures  Quiet days  Verdict  p-value  Shape  Next year   Rate
    P      pump  0.6         1         203  -              -      -        1.2   type
    Q      pump  0.6         0         205  -              -      -        1.2   type
    R      pump  0.6         1         204  -              -      -        1.2   type

    Equipment types
    Type  In service  Years on record  Failures  Shape  Next year
    pump           3              2.5         3      -        3.5

    Average cumulative repairs: pump
    At age  Units  Failures  Average total
         0      5         3           0.65  ########################################

    Notes
    - Ages are in years. A shape above 1 is a failure rate that rises with age.
    - An asset with fewer than 5 failures gets its type's rate and no verdict.
    - Types with too few failures to fit get a rough, steady rate: pump.
    - Left out 1 request dated when the asset wasn't in service: line 2.
    - Left out 1 request dated on the day that a retired unit was replaced: line 3.
    - Left out 1 request marked as planned: line 4.

    """
  expect_report(assets, requests, expected)
}

test "a replacement is noted unless the old unit was retired, or it's still to come"
    with scenarios {
  assets = """
    asset,type,in_service,retired
    Boiler 1,boiler,2025-03-01,
    Boiler 1,boiler,2024-01-01,
    Sump,pump,2024-01-01,2025-06-01
    Sump,pump,2025-06-01,
    Sump,pump,2027-03-01,
    """
  requests = """
    asset,date
    Boiler 1,2024-06-01
    Boiler 1,2025-05-01
    Boiler 1,2026-02-01
    Sump,2025-06-01
    Sump,2026-09-01
    """
  expected = """
    Repair trends as of 2026-12-31

    In service:  2 assets, 0 deteriorating
    On record:   5 failures, from 5 requests
    Next year:   1.7 repair visits expected

    Deteriorating assets
    None.

    All assets in service
    Asset     Type    Age  Failures  Quiet days  Verdict  p-value  Shape  Next year   Rate
    Boiler 1  boiler  1.8         2         333  -              -      -        1.0   type
    Sump      pump    1.6         1         121  -              -      -        0.7   type

    Equipment types
    Type    In service  Years on record  Failures  Shape  Next year
    boiler           1              3.0         3      -        1.0
    pump             1              3.0         2      -        0.7

    Average cumulative repairs: boiler
    At age  Units  Failures  Average total
         0      2         3           1.50  ########################################
         1      2         0           1.50  ########################################

    Average cumulative repairs: pump
    At age  Units  Failures  Average total
         0      2         0           0.00
         1      2         2           1.00  ########################################

    Notes
    - Ages are in years. A shape above 1 is a failure rate that rises with age.
    - An asset with fewer than 5 failures gets its type's rate and no verdict.
    - Types with too few failures to fit get a rough, steady rate: boiler, pump.
    - Read as replacements, since the name is repeated: Boiler 1 (line 2).

    """
  expect_report(assets, requests, expected)
}

test "two units of one asset that overlap are refused" with scenarios {
  assets = """
    asset,type,in_service,retired
    B,boiler,2020-01-01,2025-06-02
    B,boiler,2025-06-01,
    """
  with_files(assets, "asset,date\n", () => {
    expect run_command("a.csv r.csv --as-of 2026-12-31")
      == refusal(1, "a.csv: line 3: B is already in service on 2025-06-01, by line 2")
  })
}
