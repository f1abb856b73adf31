// Reading costs, and the prices and totals that --budget makes of them.
import server/scenarios { run_command }
import ../main { expect_report, refusal, squeezed_report, with_files }

const unpriced_pump = "asset,type,in_service,replacement_cost\nP1,pump,2025-01-01,\n"
const mistyped_cost = "asset,date,cost\nP1,2025-06-01,250\nP1,2026-06-01,\"1,20\"\n"

test "a budget needs a column of sound costs" with scenarios {
  (requests, message) = each(
    (mistyped_cost, "cost: must be an amount up to 999,999,999.99, such as 1,450.50, on line 3"),
    ("asset,date,amount\nP1,2025-06-01,250\n", "line 1: there's no column named cost"),
  )
  with_files(unpriced_pump, requests, () => {
    expect run_command("a.csv r.csv --as-of 2026-12-31 --budget") == refusal(1, "r.csv: {message}")
  })
}

test "without --budget, the columns of money are ignored" with scenarios {
  expected = """
    Repair trends as of 2026-12-31

    In service:  1 asset, 0 deteriorating
    On record:   2 failures, from 2 requests
    Next year:   1.0 repair visits expected

    Deteriorating assets
    None.

    All assets in service
    Asset  Type  Age  Failures  Quiet days  Verdict  p-value  Shape  Next year   Rate
    P1     pump  2.0         2         213  -              -      -        1.0   type

    Equipment types
    Type  In service  Years on record  Failures  Shape  Next year
    pump           1              2.0         2      -        1.0

    Average cumulative repairs: pump
    At age  Units  Failures  Average total
         0      1         1           1.00  ####################
         1      1         1           2.00  ########################################

    Notes
    - Ages are in years. A shape above 1 is a failure rate that rises with age.
    - An asset with fewer than 5 failures gets its type's rate and no verdict.
    - Types with too few failures to fit get a rough, steady rate: pump.
    - Ignored columns in the assets file: replacement_cost.
    - Ignored columns in the requests file: cost.

    """
  expect_report(unpriced_pump, mistyped_cost, expected)
}

test "with --budget, the columns of money aren't listed as ignored" with scenarios {
  with_files(unpriced_pump, "asset,date,Cost,Vendor\nP1,2025-06-01,250,Acme\n", () => {
    expect squeezed_report("--as-of 2026-12-31 --budget")
        .lines()
        .filter(line => { line.contains("Ignored") })
      == ["- Ignored columns in the requests file: Vendor."]
  })
}

test "a type's price and last year include its former units" with scenarios {
  assets = """
    asset,type,in_service,replacement_cost
    Pump,pump,2022-01-01,3000
    Pump,pump,2026-03-01,3500
    Sump,pump,2024-01-01,
    """
  requests = """
    asset,date,cost
    Pump,2022-08-01,200
    Pump,2023-06-01,300
    Pump,2024-04-01,250
    Pump,2025-02-01,500
    Pump,2025-12-31,450
    Pump,2026-03-01,900
    Pump,2026-03-02,120
    Sump,2025-12-30,60
    Sump,2026-01-02,140
    Sump,2026-01-20,75
    """
  expected = """
    Repair trends as of 2026-12-31

    In service:  2 assets, 0 deteriorating
    On record:   9 failures, from 10 requests
    Next year:   2.0 repair visits expected
    Budget:      663 expected, 1,405 in a bad year

    Deteriorating assets
    None.

    Budget by type
    Type  Last year  Next year  Bad year
    pump      1,095        663     1,405

    Budget by asset
    Asset  Type  Last year  Next year  Per failure  Price
    Pump   pump        120        359          333  type
    Sump   pump         75        304          333  type

    All assets in service
    Asset  Type  Age  Failures  Quiet days  Verdict  p-value  Shape  Next year   Rate
    Pump   pump  0.8         1         304  -              -      -        1.1   type
    Sump   pump  3.0         2         345  -              -      -        0.9   type

    Equipment types
    Type  In service  Years on record  Failures  Shape  Next year
    pump           2              8.0         9   0.83        2.0

    Average cumulative repairs: pump
    At age  Units  Failures  Average total
         0      3         2           0.67  #####
         1      2         2           1.67  ############
         2      2         2           2.67  ###################
         3      2         2           4.67  #################################
         4      1         1           5.67  ########################################

    Notes
    - Ages are in years. A shape above 1 is a failure rate that rises with age.
    - An asset with fewer than 5 failures gets its type's rate and no verdict.
    - Read as replacements, since the name is repeated: Pump (line 3).
    - Failures with a cost: 9 of 9.
    - Costs in the file come to 2,995.00: 395.00 on units in service, 2,600.00 on former units, and 0.00 in no failure on record.
    - A bad year allows for luck, and not for wrong rates or rising prices.

    """
  expect_report(assets, requests, expected, "--budget")
}

test "blank costs and requests in no failure on record stay out of the price" with scenarios {
  assets = """
    asset,type,in_service
    Lift,elevator,2020-01-01
    """
  requests = """
    asset,date,fixed,cost
    Lift,2024-12-30,2025-01-04,1000.01
    Lift,2025-01-06,,200.10
    Lift,2025-04-01,,0
    Lift,2025-09-01,,
    Lift,2025-09-02,,
    Lift,2026-01-01,,
    Lift,2026-01-03,,600
    Lift,2026-06-01,,301
    Lift,2026-12-30,,501
    Lift,2027-01-01,,"4,000"
    """
  expected = """
    Repair trends as of 2026-12-31

    In service:  1 asset, 0 deteriorating
    On record:   5 failures, from 8 requests
    Next year:   2.5 repair visits expected
    Budget:      876 expected, 1,724 in a bad year

    Deteriorating assets
    None.

    Budget by type
    Type      Last year  Next year  Bad year
    elevator      1,402        876     1,724

    Budget by asset
    Asset  Type      Last year  Next year  Per failure  Price
    Lift   elevator      1,402        876          351  type

    All assets in service
    Asset  Type      Age  Failures  Quiet days  Verdict   p-value  Shape  Next year   Rate
    Lift   elevator  7.0         5           1  no trend    0.800   1.71        2.5   own

    Equipment types
    Type      In service  Years on record  Failures  Shape  Next year
    elevator           1              2.0         5   1.71        2.5

    Average cumulative repairs: elevator
    At age  Units  Failures  Average total
         5      1         2           2.00  ################
         6      1         3           5.00  ########################################
         7      1         0           5.00  ########################################
    The total leaves out ages with no unit on record: 0.0 to 5.0.

    Notes
    - Ages are in years. A shape above 1 is a failure rate that rises with age.
    - An asset with no trend is projected at its own average rate.
    - Left out 1 request dated after the report: line 11.
    - Left out 1 request dated before the records start: line 2.
    - Failures with a cost: 4 of 5.
    - Costs in the file come to 6,602.11: 1,402.00 on units in service, 0.00 on former units, and 5,200.11 in no failure on record.
    - A bad year allows for luck, and not for wrong rates or rising prices.

    """
  expect_report(assets, requests, expected, "--records-from 2025-01-01 --budget")
}

test "a type with no costs is left out of the budget, and is questioned" with scenarios {
  assets = """
    asset,type,in_service,replacement_cost
    Fan,fan,2025-01-01,900
    P2,pump,2025-01-01,
    P1,pump,2025-01-01,
    """
  requests = """
    asset,date,cost
    Fan,2025-02-01,
    Fan,2025-07-01,
    Fan,2025-12-01,
    Fan,2026-05-01,
    Fan,2026-10-01,
    P2,2025-05-01,310
    P2,2026-04-01,506
    """
  expected = """
    Repair trends as of 2026-12-31

    In service:  3 assets, 0 deteriorating
    On record:   7 failures, from 7 requests
    Next year:   3.5 repair visits expected
    Budget:      408 expected, 945 in a bad year

    Check first
    - No failure of their type has a cost, so the budget leaves out: Fan.

    Deteriorating assets
    None.

    Budget by type
    Type  Last year  Next year  Bad year
    fan           0          -         -
    pump        506        408       945

    Budget by asset
    Asset  Type  Last year  Next year  Per failure  Price
    P1     pump          0        204          408  type
    P2     pump        506        204          408  type
    Fan    fan           0          -            -  -

    All assets in service
    Asset  Type  Age  Failures  Quiet days  Verdict   p-value  Shape  Next year   Rate
    Fan    fan   2.0         5          91  no trend    0.745   0.68        2.5   own
    P1     pump  2.0         0         730  -               -      -        0.5   type
    P2     pump  2.0         2         274  -               -      -        0.5   type

    Equipment types
    Type  In service  Years on record  Failures  Shape  Next year
    fan            1              2.0         5   0.68        2.5
    pump           2              4.0         2      -        1.0

    Average cumulative repairs: fan
    At age  Units  Failures  Average total
         0      1         3           3.00  ########################
         1      1         2           5.00  ########################################

    Average cumulative repairs: pump
    At age  Units  Failures  Average total
         0      2         1           0.50  ####################
         1      2         1           1.00  ########################################

    Notes
    - Ages are in years. A shape above 1 is a failure rate that rises with age.
    - An asset with fewer than 5 failures gets its type's rate and no verdict.
    - An asset with no trend is projected at its own average rate.
    - Types with too few failures to fit get a rough, steady rate: pump.
    - Failures with a cost: 2 of 7.
    - Costs in the file come to 816.00: 816.00 on units in service, 0.00 on former units, and 0.00 in no failure on record.
    - A bad year allows for luck, and not for wrong rates or rising prices.

    """
  expect_report(assets, requests, expected, "--budget")
}
