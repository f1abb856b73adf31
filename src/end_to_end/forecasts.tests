// Verdicts, the forecasts of assets that have their own rate, and the ranking.
import time { Date }
import server/scenarios
import ../main {
  example_assets, example_requests, expect_report, late_requests, log_of, one_pump, squeezed_report,
  with_files,
}

test "each option changes the verdict as it should" with scenarios {
  with_files(one_pump, late_requests, () => {
    expect squeezed_report().contains("\nP1 pump 3.0 5 30 deteriorating 0.002 7.43 8.3* own\n")
    expect squeezed_report("--as-of 2028-12-31").contains("\nP1 pump 5.0 5 761 no trend ")
    for (options, row) in [
      ("--records-from 2026-05-01", "5 30 no trend"),
      ("--merge-days 1", "6 30 deteriorating"),
      ("--merge-days 28", "4 30 - - -"),
      ("--min-failures 6", "5 30 - - -"),
      ("--records-from 2025-07-01", "5 30 deteriorating"),
      ("--records-from 2025-07-01 --confidence 99", "5 30 no trend"),
    ] {
      expect squeezed_report("--as-of 2026-12-31 {options}").contains("\nP1 pump 3.0 {row} ")
    }
  })
}

test "--merge-days 7 joins requests a week apart, and --confidence 90 ranks a weak trend"
    with scenarios {
  assets = "asset,type,in_service\nP,pump,2024-01-01\n"
  requests = """
    asset,date
    P,2024-09-01
    P,2025-11-01
    P,2025-11-08
    P,2026-04-01
    P,2026-07-01
    P,2026-07-09
    P,2026-11-01
    """
  expected = """
    Repair trends as of 2026-12-31

    In service:  1 asset, 1 deteriorating
    On record:   6 failures, from 7 requests
    Next year:   4.2 repair visits expected

    Deteriorating assets
    Rank  Asset  Type  Last year  Next year   p-value
       1  P      pump          4        4.2     0.089
    Of the 1 tested, bad luck alone would put about 0.05 on this list.

    All assets in service
    Asset  Type  Age  Failures  Quiet days  Verdict        p-value  Shape  Next year   Rate
    P      pump  3.0         6          60  deteriorating    0.089   1.86        4.2   own

    Equipment types
    Type  In service  Years on record  Failures  Shape  Next year
    pump           1              3.0         6   1.86        4.2

    Average cumulative repairs: pump
    At age  Units  Failures  Average total
         0      1         1           1.00  #######
         1      1         1           2.00  ##############
         2      1         4           6.00  ########################################
         3      1         0           6.00  ########################################

    Notes
    - Ages are in years. A shape above 1 is a failure rate that rises with age.

    """
  expect_report(assets, requests, expected, "--merge-days 7 --confidence 90")
}

test "no trend, too few failures and improving each have their own rule" with scenarios {
  assets =
    "asset,type,in_service\nE1,elevator,2001-01-01\nE2,elevator,2001-01-01\nP1,pump,2025-01-01\n"
  requests = log_of([
    "E1 2025-04-01 2026-01-10 2026-06-15 2026-09-20 2026-12-10",
    "E2 2025-02-01 2025-08-01",
    "P1 2025-01-10 2025-02-01 2025-03-01 2025-04-15 2025-08-01",
  ])
  expected = """
    Repair trends as of 2026-12-31

    In service:  3 assets, 0 deteriorating
    On record:   12 failures, from 12 requests
    Next year:   4.9 repair visits expected

    Deteriorating assets
    None.

    All assets in service
    Asset  Type       Age  Failures  Quiet days  Verdict    p-value  Shape  Next year   Rate
    E1     elevator  26.0         5          21  no trend     0.282  18.27        2.5   own
    E2     elevator  26.0         2         517  -                -      -        1.8   type
    P1     pump       2.0         5         517  improving    0.003   0.30        0.7   own

    Equipment types
    Type      In service  Years on record  Failures  Shape  Next year
    elevator           2              4.0         7   1.22        4.3
    pump               1              2.0         5   0.30        0.7

    Average cumulative repairs: elevator
    At age  Units  Failures  Average total
        24      2         3           1.50  ##################
        25      2         4           3.50  ########################################
    The total leaves out ages with no unit on record: 0.0 to 24.0.

    Average cumulative repairs: pump
    At age  Units  Failures  Average total
         0      1         5           5.00  ########################################
         1      1         0           5.00  ########################################

    Notes
    - Ages are in years. A shape above 1 is a failure rate that rises with age.
    - An asset with fewer than 5 failures gets its type's rate and no verdict.
    - An asset with no trend is projected at its own average rate.

    """
  expect_report(assets, requests, expected, "--records-from 2025-01-01")
}

test "an old asset with no trend is projected at its average, with no *" with scenarios {
  assets = "asset,type,in_service\nB1,boiler,2006-01-01\n"
  requests = log_of(["B1 2024-05-10 2025-06-20 2025-12-05 2026-03-14 2026-08-02 2026-11-21"])
  expected = """
    Repair trends as of 2026-12-31

    In service:  1 asset, 0 deteriorating
    On record:   6 failures, from 6 requests
    Next year:   2.0 repair visits expected

    Deteriorating assets
    None.

    All assets in service
    Asset  Type     Age  Failures  Quiet days  Verdict   p-value  Shape  Next year   Rate
    B1     boiler  21.0         6          40  no trend    0.252  10.05        2.0   own

    Equipment types
    Type    In service  Years on record  Failures  Shape  Next year
    boiler           1              3.0         6  10.05        2.0

    Average cumulative repairs: boiler
    At age  Units  Failures  Average total
        18      1         1           1.00  #######
        19      1         2           3.00  ####################
        20      1         3           6.00  ########################################
    The total leaves out ages with no unit on record: 0.0 to 18.0.

    Notes
    - Ages are in years. A shape above 1 is a failure rate that rises with age.
    - An asset with no trend is projected at its own average rate.

    """
  expect_report(assets, requests, expected, "--records-from 2024-01-01")
}

test "a teething fault doesn't hide that a deteriorating asset fails often now" with scenarios {
  assets = "asset,type,in_service\nB1,boiler,2016-01-01\n"
  requests = log_of([
    "B1 2016-01-01 2026-01-01 2026-03-01 2026-05-01 2026-07-01 2026-09-01 2026-11-01 2026-12-01",
  ])
  expected = """
    Repair trends as of 2026-12-31

    In service:  1 asset, 1 deteriorating
    On record:   8 failures, from 8 requests
    Next year:   3.5 repair visits expected

    Deteriorating assets
    Rank  Asset  Type    Last year  Next year   p-value
       1  B1     boiler          7        3.5     0.001
    Of the 1 tested, bad luck alone would put about 0.03 on this list.

    All assets in service
    Asset  Type     Age  Failures  Quiet days  Verdict        p-value  Shape  Next year   Rate
    B1     boiler  11.0         8          30  deteriorating    0.001   0.75        3.5   own

    Equipment types
    Type    In service  Years on record  Failures  Shape  Next year
    boiler           1             11.0         8   0.75        3.5

    Average cumulative repairs: boiler
    At age  Units  Failures  Average total
         0      1         1           1.00  #####
         1      1         0           1.00  #####
         2      1         0           1.00  #####
         3      1         0           1.00  #####
         4      1         0           1.00  #####
         5      1         0           1.00  #####
         6      1         0           1.00  #####
         7      1         0           1.00  #####
         8      1         0           1.00  #####
         9      1         0           1.00  #####
        10      1         7           8.00  ########################################
        11      1         0           8.00  ########################################

    Notes
    - Ages are in years. A shape above 1 is a failure rate that rises with age.

    """
  expect_report(assets, requests, expected, "--records-from 2016-01-01")
}

test "the recent average covers 730 days, counting the report's date" with scenarios {
  assets = "asset,type,in_service\nB1,boiler,2016-01-01\nB2,boiler,2016-01-01\n"
  requests = log_of([
    "B1 2016-01-01 2024-06-01 2024-12-31 2025-06-01 2025-11-01 2026-03-01 2026-07-01 2026-11-01",
    "B2 2016-01-01 2024-06-01 2025-01-01 2025-06-01 2025-11-01 2026-03-01 2026-07-01 2026-11-01",
  ])
  expected = """
    Repair trends as of 2026-12-31

    In service:  2 assets, 2 deteriorating
    On record:   16 failures, from 16 requests
    Next year:   5.5 repair visits expected

    Deteriorating assets
    Rank  Asset  Type    Last year  Next year   p-value
       1  B2     boiler          3        3.0     0.007
       2  B1     boiler          3        2.5     0.007
    Of the 2 tested, bad luck alone would put about 0.05 on this list.

    All assets in service
    Asset  Type     Age  Failures  Quiet days  Verdict        p-value  Shape  Next year   Rate
    B1     boiler  11.0         8          60  deteriorating    0.007   0.71        2.5   own
    B2     boiler  11.0         8          60  deteriorating    0.007   0.71        3.0   own

    Equipment types
    Type    In service  Years on record  Failures  Shape  Next year
    boiler           2             22.0        16   0.76        5.5

    Average cumulative repairs: boiler
    At age  Units  Failures  Average total
         0      2         2           1.00  #####
         1      2         0           1.00  #####
         2      2         0           1.00  #####
         3      2         0           1.00  #####
         4      2         0           1.00  #####
         5      2         0           1.00  #####
         6      2         0           1.00  #####
         7      2         0           1.00  #####
         8      2         2           2.00  ##########
         9      2         6           5.00  #########################
        10      2         6           8.00  ########################################
        11      2         0           8.00  ########################################

    Notes
    - Ages are in years. A shape above 1 is a failure rate that rises with age.

    """
  expect_report(assets, requests, expected, "--records-from 2016-01-01")
}

test "a held-back fit that's shown has a *" with scenarios {
  assets = "asset,type,in_service\nP1,pump,2024-01-01\n"
  requests = log_of(["P1 2026-06-01 2026-08-01 2026-10-01 2026-11-01 2026-12-01"])
  expected = """
    Repair trends as of 2026-12-31

    In service:  1 asset, 1 deteriorating
    On record:   5 failures, from 5 requests
    Next year:   8.3 repair visits expected

    Deteriorating assets
    Rank  Asset  Type  Last year  Next year   p-value
       1  P1     pump          5        8.3*    0.002
    Of the 1 tested, bad luck alone would put about 0.03 on this list.

    All assets in service
    Asset  Type  Age  Failures  Quiet days  Verdict        p-value  Shape  Next year   Rate
    P1     pump  3.0         5          30  deteriorating    0.002   7.43        8.3*  own

    Equipment types
    Type  In service  Years on record  Failures  Shape  Next year
    pump           1              3.0         5   7.43        8.3

    Average cumulative repairs: pump
    At age  Units  Failures  Average total
         0      1         0           0.00
         1      1         0           0.00
         2      1         5           5.00  ########################################
         3      1         0           5.00  ########################################

    Notes
    - Ages are in years. A shape above 1 is a failure rate that rises with age.
    - A * marks a fit that's too steep to follow for a year, so its projection is held back.

    """
  expect_report(assets, requests, expected, "--records-from 2024-01-01")
}

test "a shape beyond the range that's sought is shown as <0.1 or >100" with scenarios {
  assets = """
    asset,type,in_service
    Early,boiler,2000-01-01
    Late,pump,2000-01-01
    """
  requests = """
    asset,date
    Early,2025-01-05
    Early,2025-01-20
    Early,2025-02-05
    Early,2025-03-01
    Early,2025-04-01
    Late,2026-11-01
    Late,2026-11-15
    Late,2026-12-01
    Late,2026-12-10
    Late,2026-12-20
    """
  expected = """
    Repair trends as of 2026-12-31

    In service:  2 assets, 1 deteriorating
    On record:   10 failures, from 10 requests
    Next year:   9.2 repair visits expected

    Deteriorating assets
    Rank  Asset  Type  Last year  Next year   p-value
       1  Late   pump          5        6.8*   <0.001
    Of the 2 tested, bad luck alone would put about 0.05 on this list.

    All assets in service
    Asset  Type     Age  Failures  Quiet days  Verdict        p-value  Shape  Next year   Rate
    Early  boiler  27.0         5         639  improving       <0.001   <0.1        2.4   own
    Late   pump    27.0         5          11  deteriorating   <0.001   >100        6.8*  own

    Equipment types
    Type    In service  Years on record  Failures  Shape  Next year
    boiler           1              2.0         5   <0.1        2.4
    pump             1              2.0         5   >100        6.8

    Average cumulative repairs: boiler
    At age  Units  Failures  Average total
        25      1         5           5.00  ########################################
        26      1         0           5.00  ########################################
        27      1         0           5.00  ########################################
    The total leaves out ages with no unit on record: 0.0 to 25.0.

    Average cumulative repairs: pump
    At age  Units  Failures  Average total
        25      1         0           0.00
        26      1         5           5.00  ########################################
        27      1         0           5.00  ########################################
    The total leaves out ages with no unit on record: 0.0 to 25.0.

    Notes
    - Ages are in years. A shape above 1 is a failure rate that rises with age.
    - A * marks a fit that's too steep to follow for a year, so its projection is held back.

    """
  expect_report(assets, requests, expected, "--records-from 2025-01-01")
}

test "the longest life that a calendar allows, with a failure every day at its end" with scenarios {
  last = Date { year: 9999, month: 12, day: 31 }
  days = Date { year: 9997, month: 1, day: 1 }.through(last)
  requests = "asset,date\n" + days.map(day => "P1,{day}\n").join("")
  with_files("asset,type,in_service\nP1,pump,0000-01-01\n", requests, () => {
    text = squeezed_report("--as-of {last} --merge-days 0 --confidence 99")
    expect text.contains("\nP1 pump 9999.8 1095 0 deteriorating <0.001 >100 ")
  })
}

test "the ranking and the totals use a recent average that's above the fit" with scenarios {
  assets = "asset,type,in_service\nB1,boiler,2016-01-01\nB2,boiler,2016-01-01\n"
  requests = log_of([
    "B1 2016-01-01 2026-01-01 2026-03-01 2026-05-01 2026-07-01 2026-09-01 2026-11-01 2026-12-01",
    "B2 2020-06-01 2022-09-01 2024-02-01 2025-03-01 2025-12-01 2026-08-01",
  ])
  expected = """
    Repair trends as of 2026-12-31

    In service:  2 assets, 2 deteriorating
    On record:   14 failures, from 14 requests
    Next year:   5.0 repair visits expected

    Deteriorating assets
    Rank  Asset  Type    Last year  Next year   p-value
       1  B1     boiler          7        3.5     0.001
       2  B2     boiler          1        1.5     0.042
    Of the 2 tested, bad luck alone would put about 0.05 on this list.

    All assets in service
    Asset  Type     Age  Failures  Quiet days  Verdict        p-value  Shape  Next year   Rate
    B1     boiler  11.0         8          30  deteriorating    0.001   0.75        3.5   own
    B2     boiler  11.0         6         152  deteriorating    0.042   2.44        1.5   own

    Equipment types
    Type    In service  Years on record  Failures  Shape  Next year
    boiler           2             22.0        14   1.14        5.0

    Average cumulative repairs: boiler
    At age  Units  Failures  Average total
         0      2         1           0.50  ###
         1      2         0           0.50  ###
         2      2         0           0.50  ###
         3      2         0           0.50  ###
         4      2         1           1.00  ######
         5      2         0           1.00  ######
         6      2         1           1.50  #########
         7      2         0           1.50  #########
         8      2         1           2.00  ############
         9      2         2           3.00  ##################
        10      2         8           7.00  ########################################
        11      2         0           7.00  ########################################

    Notes
    - Ages are in years. A shape above 1 is a failure rate that rises with age.

    """
  expect_report(assets, requests, expected, "--records-from 2016-01-01")
}

test "a tie in the ranking goes to the smaller p-value, then by type and name" with scenarios {
  // Each has seven failures in the last two years, and one on its first day. The one with the
  // longest record has the strongest evidence.
  var assets = "asset,type,in_service\n", requests = "asset,date\n"
  for (name, kind, year) in [
    ("C", "boiler", 2016),
    ("A", "Pump", 2016),
    ("b", "boiler", 2016),
    ("D", "pump", 2010),
  ] {
    assets.add("{name},{kind},{year}-01-01\n")
    requests.add("{name},{year}-01-01\n")
    for month in 1..=7 { requests.add("{name},2026-0{month}-01\n") }
  }

  with_files(assets, requests, () => {
    expect squeezed_report().lines().filter(line => line.contains(" 7 3.5 ")) == [
      "1 D pump 7 3.5 <0.001",
      "2 b boiler 7 3.5 0.002",
      "3 C boiler 7 3.5 0.002",
      "4 A Pump 7 3.5 0.002",
    ]
  })
}

test "the bad-luck count follows the confidence, and counts just the tested assets" with scenarios {
  (confidence, by_luck) = each((90, "0.25"), (95, "0.13"), (99, "0.03"))
  with_files(example_assets, example_requests, () => {
    text = squeezed_report("--records-from 2015-01-01 --as-of 2026-12-31 --confidence {confidence}")
    expect text.contains(
      "\nOf the 5 tested, bad luck alone would put about {by_luck} on this list.\n"
    )
  })
}
