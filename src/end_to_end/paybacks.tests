// The table "Replace or keep".
import server/scenarios
import ../main { expect_report }

// A bill each May 1 and November 1, from 2024 to 2026.
fn twice_a_year(name: Str, cost: Int) -> Text {
  List
    .filled_by(3, at => "{name},{2024 + at}-05-01,{cost}\n{name},{2024 + at}-11-01,{cost}\n")
    .join("")
}

test "each verdict gets a payback, which a steep forecast doesn't shorten" with scenarios {
  assets = """
    asset,type,in_service,replacement_cost
    Calm,pump,2022-01-01,2500
    Lemon,pump,2022-01-01,2500
    Rare,pump,2022-01-01,2500
    Spare,pump,2022-01-01,2500
    Worn,pump,2022-01-01,2500
    """
  requests = """
    asset,date,cost
    Calm,2022-02-01,200
    Calm,2022-05-01,260
    Calm,2022-09-01,230
    Lemon,2022-04-01,700
    Lemon,2022-11-01,650
    Lemon,2023-06-01,720
    Lemon,2024-01-10,900
    Lemon,2024-08-01,610
    Lemon,2025-01-01,830
    Lemon,2025-06-01,760
    Lemon,2025-11-01,680
    Lemon,2026-04-01,940
    Lemon,2026-09-01,810
    Rare,2025-03-01,150
    Worn,2025-10-01,
    Worn,2026-04-10,400
    Worn,2026-08-01,
    Worn,2026-11-15,560
    """
  expected = """
    Repair trends as of 2026-12-31

    In service:  5 assets, 1 deteriorating
    On record:   18 failures, from 18 requests
    Next year:   9.0 repair visits expected
    Budget:      5,595 expected, 8,154 in a bad year

    Deteriorating assets
    Rank  Asset  Type  Last year  Next year   p-value
       1  Worn   pump          3        5.6*    0.010
    Of the 3 tested, bad luck alone would put about 0.07 on this list.

    Budget by type
    Type  Last year  Next year  Bad year
    pump      2,710      5,595     8,154

    Budget by asset
    Asset  Type  Last year  Next year  Per failure  Price
    Worn   pump        960      3,289          588  type
    Lemon  pump      1,750      1,519          760  own
    Rare   pump          0        378          588  type
    Spare  pump          0        378          588  type
    Calm   pump          0         29          230  own

    Replace or keep
    Asset  Type   Keep  New  Replacement  Payback
    Lemon  pump  1,519  478        2,500      2.4
    Worn   pump  1,175  478        2,500      3.6
    Calm   pump      0  478        2,500      >30
    Keep and New are a year's repairs, and Payback is in years.

    All assets in service
    Asset  Type  Age  Failures  Quiet days  Verdict        p-value  Shape  Next year   Rate
    Calm   pump  5.0         3        1582  improving        0.010   0.23        0.1   own
    Lemon  pump  5.0        10         121  no trend         0.780   1.00        2.0   own
    Rare   pump  5.0         1         670  -                    -      -        0.6   type
    Spare  pump  5.0         0        1826  -                    -      -        0.6   type
    Worn   pump  5.0         4          46  deteriorating    0.010   5.38        5.6*  own

    Equipment types
    Type  In service  Years on record  Failures  Shape  Next year
    pump           5             25.0        18   0.90        9.0

    Average cumulative repairs: pump
    At age  Units  Failures  Average total
         0      5         5           1.00  ############
         1      5         1           1.20  ##############
         2      5         2           1.60  ##################
         3      5         5           2.60  #############################
         4      5         5           3.60  ########################################

    Notes
    - Ages are in years. A shape above 1 is a failure rate that rises with age.
    - An asset with fewer than 3 failures gets its type's rate and no verdict.
    - An asset with no trend is projected at its own average rate.
    - A * marks a fit that's too steep to follow for a year, so its projection is held back.
    - Failures with a cost: 16 of 18.
    - Costs in the file come to 9,400.00: 9,400.00 on units in service, 0.00 on former units, and 0.00 in no failure on record.
    - A bad year allows for luck, and not for wrong rates or rising prices.

    """
  expect_report(assets, requests, expected, "--min-failures 3 --budget")
}

test "replacing a steady boiler doesn't pay back, if no young one is on record" with scenarios {
  assets = "asset,type,in_service,replacement_cost\nB,boiler,2000-01-01,12000\n"
  requests = "asset,date,cost\n" + twice_a_year("B", 2000)
  expected = """
    Repair trends as of 2026-12-31

    In service:  1 asset, 0 deteriorating
    On record:   6 failures, from 6 requests
    Next year:   2.0 repair visits expected
    Budget:      3,996 expected, 7,615 in a bad year

    Deteriorating assets
    None.

    Budget by type
    Type    Last year  Next year  Bad year
    boiler      4,000      3,996     7,615

    Budget by asset
    Asset  Type    Last year  Next year  Per failure  Price
    B      boiler      4,000      3,996        2,000  own

    Replace or keep
    Asset  Type     Keep    New  Replacement  Payback
    B      boiler  3,996  3,996       12,000      >30
    Keep and New are a year's repairs, and Payback is in years.

    All assets in service
    Asset  Type     Age  Failures  Quiet days  Verdict   p-value  Shape  Next year   Rate
    B      boiler  27.0         6          60  no trend    0.813   3.21        2.0   own

    Equipment types
    Type    In service  Years on record  Failures  Shape  Next year
    boiler           1              3.0         6   3.21        2.0

    Average cumulative repairs: boiler
    At age  Units  Failures  Average total
        24      1         2           2.00  ##############
        25      1         2           4.00  ###########################
        26      1         2           6.00  ########################################
        27      1         0           6.00  ########################################
    The total leaves out ages with no unit on record: 0.0 to 24.0.

    Notes
    - Ages are in years. A shape above 1 is a failure rate that rises with age.
    - An asset with no trend is projected at its own average rate.
    - Failures with a cost: 6 of 6.
    - Costs in the file come to 12,000.00: 12,000.00 on units in service, 0.00 on former units, and 0.00 in no failure on record.
    - A bad year allows for luck, and not for wrong rates or rising prices.

    """
  expect_report(assets, requests, expected, "--records-from 2024-01-01 --budget")
}

test "an improving asset's New is at least its type's average, and a deteriorating one's isn't"
    with scenarios {
  assets = """
    asset,type,in_service,replacement_cost
    Mended,boiler,2015-01-01,6000
    Worn,boiler,2005-01-01,6000
    """
  requests = """
    asset,date,cost
    Mended,2024-01-10,1000
    Mended,2024-02-15,1000
    Mended,2024-04-01,1000
    Mended,2024-06-01,1000
    Mended,2024-09-01,1000
    Mended,2025-03-01,1000
    Worn,2024-12-01,1000
    Worn,2025-08-01,1000
    Worn,2026-01-15,1000
    Worn,2026-04-01,1000
    Worn,2026-06-01,1000
    Worn,2026-07-15,1000
    Worn,2026-09-01,1000
    Worn,2026-10-15,1000
    Worn,2026-12-01,1000
    """
  expected = """
    Repair trends as of 2026-12-31

    In service:  2 assets, 1 deteriorating
    On record:   15 failures, from 15 requests
    Next year:   12.5 repair visits expected
    Budget:      12,459 expected, 16,977 in a bad year

    Deteriorating assets
    Rank  Asset  Type    Last year  Next year   p-value
       1  Worn   boiler          7       10.8*    0.011
    Of the 2 tested, bad luck alone would put about 0.05 on this list.

    Budget by type
    Type    Last year  Next year  Bad year
    boiler      7,000     12,459    16,977

    Budget by asset
    Asset   Type    Last year  Next year  Per failure  Price
    Worn    boiler      7,000     10,760        1,000  own
    Mended  boiler          0      1,699        1,000  own

    Replace or keep
    Asset   Type     Keep    New  Replacement  Payback
    Worn    boiler  4,000    816        6,000      1.9
    Mended  boiler    500  2,498        6,000      >30
    Keep and New are a year's repairs, and Payback is in years.

    All assets in service
    Asset   Type     Age  Failures  Quiet days  Verdict        p-value  Shape  Next year   Rate
    Mended  boiler  12.0         6         670  improving        0.003   <0.1        1.7   own
    Worn    boiler  22.0         9          30  deteriorating    0.011  22.52       10.8*  own

    Equipment types
    Type    In service  Years on record  Failures  Shape  Next year
    boiler           2              6.0        15   1.31       12.5

    Average cumulative repairs: boiler
    At age  Units  Failures  Average total
         9      1         5           5.00  ##############
        10      1         1           6.00  ################
        11      1         0           6.00  ################
        19      1         1           7.00  ###################
        20      1         1           8.00  ######################
        21      1         7          15.00  ########################################
    The total leaves out ages with no unit on record: 0.0 to 9.0, 12.0 to 19.0.

    Notes
    - Ages are in years. A shape above 1 is a failure rate that rises with age.
    - A * marks a fit that's too steep to follow for a year, so its projection is held back.
    - Failures with a cost: 15 of 15.
    - Costs in the file come to 15,000.00: 15,000.00 on units in service, 0.00 on former units, and 0.00 in no failure on record.
    - A bad year allows for luck, and not for wrong rates or rising prices.

    """
  expect_report(assets, requests, expected, "--records-from 2024-01-01 --budget")
}

test "a young unit on record, or a deteriorating asset, keeps New at the rate at age zero"
    with scenarios {
  assets = """
    asset,type,in_service,replacement_cost
    B,boiler,2000-01-01,12000
    Young,boiler,2023-06-01,
    L,lift,2000-01-01,30000
    P1,pump,2000-01-01,3000
    P2,pump,2000-01-01,
    """
  lift_months = ["2025-09", "2026-03", "2026-06", "2026-08", "2026-10", "2026-12"]
  requests = "asset,date,cost\n"
    + twice_a_year("B", 2000)
    + lift_months.map(month => "L,{month}-01,1500\n").join("")
    + twice_a_year("P1", 500)
    + "P2,2026-02-01,500\n"
  expected = """
    Repair trends as of 2026-12-31

    In service:  5 assets, 1 deteriorating
    On record:   19 failures, from 19 requests
    Next year:   13.0 repair visits expected
    Budget:      16,974 expected, 23,488 in a bad year

    Deteriorating assets
    Rank  Asset  Type  Last year  Next year   p-value
       1  L      lift          5        7.1*    0.010
    Of the 3 tested, bad luck alone would put about 0.07 on this list.

    Budget by type
    Type    Last year  Next year  Bad year
    boiler      4,000      4,496     8,334
    lift        7,500     10,669    15,789
    pump        1,500      1,809     3,027

    Budget by asset
    Asset  Type    Last year  Next year  Per failure  Price
    L      lift        7,500     10,669        1,500  own
    B      boiler      4,000      3,996        2,000  own
    P1     pump        1,000        999          500  own
    P2     pump          500        810          500  type
    Young  boiler          0        500        2,000  type

    Replace or keep
    Asset  Type     Keep  New  Replacement  Payback
    B      boiler  3,996  500       12,000      3.4
    P1     pump      999  583        3,000      7.2
    L      lift    4,500  749       30,000      8.0
    Keep and New are a year's repairs, and Payback is in years.

    All assets in service
    Asset  Type     Age  Failures  Quiet days  Verdict        p-value  Shape  Next year   Rate
    B      boiler  27.0         6          60  no trend         0.813   3.21        2.0   own
    Young  boiler   3.6         0        1096  -                    -      -        0.2   type
    L      lift    27.0         6          30  deteriorating    0.010  36.80        7.1*  own
    P1     pump    27.0         6          60  no trend         0.813   3.21        2.0   own
    P2     pump    27.0         1         333  -                    -      -        1.6   type

    Equipment types
    Type    In service  Years on record  Failures  Shape  Next year
    boiler           2              6.0         6   3.71        2.2
    lift             1              3.0         6  36.80        7.1
    pump             2              6.0         7   5.47        3.6

    Average cumulative repairs: boiler
    At age  Units  Failures  Average total
         0      1         0           0.00
         1      1         0           0.00
         2      1         0           0.00
         3      1         0           0.00
        24      1         2           2.00  ##############
        25      1         2           4.00  ###########################
        26      1         2           6.00  ########################################
        27      1         0           6.00  ########################################
    The total leaves out ages with no unit on record: 0.0 to 0.6, 3.6 to 24.0.

    Average cumulative repairs: lift
    At age  Units  Failures  Average total
        24      1         0           0.00
        25      1         1           1.00  #######
        26      1         5           6.00  ########################################
        27      1         0           6.00  ########################################
    The total leaves out ages with no unit on record: 0.0 to 24.0.

    Average cumulative repairs: pump
    At age  Units  Failures  Average total
        24      2         2           1.00  ############
        25      2         2           2.00  #######################
        26      2         3           3.50  ########################################
        27      2         0           3.50  ########################################
    The total leaves out ages with no unit on record: 0.0 to 24.0.

    Notes
    - Ages are in years. A shape above 1 is a failure rate that rises with age.
    - An asset with fewer than 5 failures gets its type's rate and no verdict.
    - An asset with no trend is projected at its own average rate.
    - A * marks a fit that's too steep to follow for a year, so its projection is held back.
    - Failures with a cost: 19 of 19.
    - Costs in the file come to 24,500.00: 24,500.00 on units in service, 0.00 on former units, and 0.00 in no failure on record.
    - A bad year allows for luck, and not for wrong rates or rising prices.

    """
  expect_report(assets, requests, expected, "--records-from 2024-01-01 --budget")
}
