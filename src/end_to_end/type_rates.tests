// A type's curve, and its rate, which the assets with too few failures get.
import server/scenarios
import ../main { expect_report, late_requests, log_of, one_pump, squeezed_report, with_files }

test "a new boiler beside an old one gets a quarter of their average, with no *" with scenarios {
  assets = "asset,type,in_service\nB1,boiler,2006-01-01\nB2,boiler,2026-12-01\n"
  requests = log_of(["B1 2024-05-10 2025-06-20 2025-12-05 2026-03-14 2026-08-02 2026-11-21"])
  expected = """
    Repair trends as of 2026-12-31

    In service:  2 assets, 0 deteriorating
    On record:   6 failures, from 6 requests
    Next year:   2.5 repair visits expected

    Deteriorating assets
    None.

    All assets in service
    Asset  Type     Age  Failures  Quiet days  Verdict   p-value  Shape  Next year   Rate
    B1     boiler  21.0         6          40  no trend    0.252  10.05        2.0   own
    B2     boiler   0.1         0          31  -               -      -        0.5   type

    Equipment types
    Type    In service  Years on record  Failures  Shape  Next year
    boiler           2              3.1         6  10.05        2.5

    Average cumulative repairs: boiler
    At age  Units  Failures  Average total
         0      1         0           0.00
        18      1         1           1.00  #######
        19      1         2           3.00  ####################
        20      1         3           6.00  ########################################
    The total leaves out ages with no unit on record: 0.1 to 18.0.

    Notes
    - Ages are in years. A shape above 1 is a failure rate that rises with age.
    - An asset with fewer than 5 failures gets its type's rate and no verdict.
    - An asset with no trend is projected at its own average rate.

    """
  expect_report(assets, requests, expected, "--records-from 2024-01-01")
}

test "a held-back fit that's raised to a quarter of its type's average has no *" with scenarios {
  with_files(one_pump + "P1,pump,2026-12-15\n", late_requests, () => {
    text = squeezed_report()
    expect text.contains("\nP1 pump 0.0 0 17 - - - 0.4 type\n") and not text.contains("*")
  })
}

test "an old boiler gets the rate from a year after its type's oldest failure" with scenarios {
  var assets = "asset,type,in_service,records_from\nOld,boiler,1997-01-01,2026-12-01\n"
  var requests = "asset,date,cost\n"
  for number in 0..10 {
    assets.add("B{number},boiler,2022-01-01,\n")
    for month in "2024-03 2025-02 2025-09 2026-02 2026-06 2026-09 2026-12".words() {
      requests.add("B{number},{month}-01,1000\n")
    }
  }

  expected = """
    Repair trends as of 2026-12-31

    In service:  11 assets, 10 deteriorating
    On record:   70 failures, from 70 requests
    Next year:   54.2 repair visits expected
    Budget:      54,186 expected, 63,608 in a bad year

    Deteriorating assets
    Rank  Asset  Type    Last year  Next year   p-value
       1  B0     boiler          4        5.0     0.013
       2  B1     boiler          4        5.0     0.013
       3  B2     boiler          4        5.0     0.013
       4  B3     boiler          4        5.0     0.013
       5  B4     boiler          4        5.0     0.013
       6  B5     boiler          4        5.0     0.013
       7  B6     boiler          4        5.0     0.013
       8  B7     boiler          4        5.0     0.013
       9  B8     boiler          4        5.0     0.013
      10  B9     boiler          4        5.0     0.013
    Of the 10 tested, bad luck alone would put about 0.25 on this list.

    Budget by type
    Type    Last year  Next year  Bad year
    boiler     40,000     54,186    63,608

    Budget by asset
    Asset  Type    Last year  Next year  Per failure  Price
    B0     boiler      4,000      4,961        1,000  own
    B1     boiler      4,000      4,961        1,000  own
    B2     boiler      4,000      4,961        1,000  own
    B3     boiler      4,000      4,961        1,000  own
    B4     boiler      4,000      4,961        1,000  own
    B5     boiler      4,000      4,961        1,000  own
    B6     boiler      4,000      4,961        1,000  own
    B7     boiler      4,000      4,961        1,000  own
    B8     boiler      4,000      4,961        1,000  own
    B9     boiler      4,000      4,961        1,000  own
    Old    boiler          0      4,576        1,000  type

    All assets in service
    Asset  Type     Age  Failures  Quiet days  Verdict        p-value  Shape  Next year   Rate
    B0     boiler   5.0         7          30  deteriorating    0.013   2.94        5.0   own
    B1     boiler   5.0         7          30  deteriorating    0.013   2.94        5.0   own
    B2     boiler   5.0         7          30  deteriorating    0.013   2.94        5.0   own
    B3     boiler   5.0         7          30  deteriorating    0.013   2.94        5.0   own
    B4     boiler   5.0         7          30  deteriorating    0.013   2.94        5.0   own
    B5     boiler   5.0         7          30  deteriorating    0.013   2.94        5.0   own
    B6     boiler   5.0         7          30  deteriorating    0.013   2.94        5.0   own
    B7     boiler   5.0         7          30  deteriorating    0.013   2.94        5.0   own
    B8     boiler   5.0         7          30  deteriorating    0.013   2.94        5.0   own
    B9     boiler   5.0         7          30  deteriorating    0.013   2.94        5.0   own
    Old    boiler  30.0         0          31  -                    -      -        4.6*  type

    Equipment types
    Type    In service  Years on record  Failures  Shape  Next year
    boiler          11             50.1        70   2.42       54.2

    Average cumulative repairs: boiler
    At age  Units  Failures  Average total
         0     10         0           0.00
         1     10         0           0.00
         2     10        10           1.00  ######
         3     10        20           3.00  ##################
         4     10        40           7.00  ########################################
        29      1         0           7.00  ########################################
    The total leaves out ages with no unit on record: 5.0 to 29.9.

    Notes
    - Ages are in years. A shape above 1 is a failure rate that rises with age.
    - An asset with fewer than 5 failures gets its type's rate and no verdict.
    - A * marks a fit that's too steep to follow for a year, so its projection is held back.
    - Failures with a cost: 70 of 70.
    - Costs in the file come to 70,000.00: 70,000.00 on units in service, 0.00 on former units, and 0.00 in no failure on record.
    - A bad year allows for luck, and not for wrong rates or rising prices.

    """
  expect_report(assets, requests, expected, "--records-from 2022-01-01 --budget")
}

test "one request in a type's first three days is spread over half a year" with scenarios {
  assets = """
    asset,type,in_service
    P1,pump,2026-12-29
    P2,pump,2026-12-29
    """
  requests = """
    asset,date
    P1,2026-12-30
    """
  expected = """
    Repair trends as of 2026-12-31

    In service:  2 assets, 0 deteriorating
    On record:   1 failure, from 1 request
    Next year:   3.9 repair visits expected

    Deteriorating assets
    None.

    All assets in service
    Asset  Type  Age  Failures  Quiet days  Verdict  p-value  Shape  Next year   Rate
    P1     pump  0.0         1           1  -              -      -        2.0   type
    P2     pump  0.0         0           3  -              -      -        2.0   type

    Equipment types
    Type  In service  Years on record  Failures  Shape  Next year
    pump           2              0.0         1      -        3.9

    Average cumulative repairs: pump
    At age  Units  Failures  Average total
         0      2         1           0.50  ########################################

    Notes
    - Ages are in years. A shape above 1 is a failure rate that rises with age.
    - An asset with fewer than 5 failures gets its type's rate and no verdict.
    - Types with too few failures to fit get a rough, steady rate: pump.

    """
  expect_report(assets, requests, expected)
}

test "a curve says which ages it has no records of" with scenarios {
  with_files(one_pump, late_requests, () => {
    text = squeezed_report("--as-of 2026-12-31 --records-from 2026-01-01")
    expect text.contains("\n2 1 5 5.00 {"#".repeat(40)}\n")
    expect text.contains("\nThe total leaves out ages with no unit on record: 0.0 to 2.0.\n")
  })
}
