// The cautions on what the log covers, on seasons and on a bad last year, and their order.
import time { Date }
import server/scenarios
import ../main { expect_report, late_requests, one_pump, squeezed_report, with_files }

// Requests on the 5th and the 20th of each of these months, which are written as "2025-01 2025-02".
fn twice_a_month(name: Str, months: Str) -> Text {
  months.words().map(month => "{name},{month}-05\n{name},{month}-20\n").join("")
}

// Twenty failures in a record of 3,650 days, so that no trend means exactly 2 visits a year. Six of
// them are in 2026, and one more is on this date.
fn relapse(name: Str, date: Str) -> Text {
  twice_a_month(name, "2020-01 2020-02 2020-03 2020-10 2020-11 2020-12 2026-10 2026-11 2026-12")
    + "{name},2019-12-01\n{name},{date}\n"
}

test "a log that starts late and ends early is questioned at both ends, in that order"
    with scenarios {
  assets = "asset,type,in_service\nL,elevator,2021-01-01\n"
  requests = """
    asset,date
    L,2023-01-01
    L,2023-09-01
    L,2024-06-30
    """
  expected = """
    Repair trends as of 2026-12-31

    In service:  1 asset, 0 deteriorating
    On record:   3 failures, from 3 requests
    Next year:   0.5 repair visits expected

    Check first
    - The 2.0 years before the first request, on 2023-01-01, count as quiet time. If the log doesn't cover them, give --records-from.
    - The 2.5 years since the last request, on 2024-06-30, count as quiet time. If the log doesn't cover them, give --as-of.

    Deteriorating assets
    None.

    All assets in service
    Asset  Type      Age  Failures  Quiet days  Verdict  p-value  Shape  Next year   Rate
    L      elevator  6.0         3         914  -              -      -        0.5   type

    Equipment types
    Type      In service  Years on record  Failures  Shape  Next year
    elevator           1              6.0         3      -        0.5

    Average cumulative repairs: elevator
    At age  Units  Failures  Average total
         0      1         0           0.00
         1      1         0           0.00
         2      1         2           2.00  ###########################
         3      1         1           3.00  ########################################
         4      1         0           3.00  ########################################
         5      1         0           3.00  ########################################

    Notes
    - Ages are in years. A shape above 1 is a failure rate that rises with age.
    - An asset with fewer than 5 failures gets its type's rate and no verdict.
    - Types with too few failures to fit get a rough, steady rate: elevator.

    """
  expect_report(assets, requests, expected)
}

test "an empty log is questioned, and assets that are gone or still to come are noted"
    with scenarios {
  assets = """
    asset,type,in_service,retired
    P,pump,2024-01-01,
    Gone,pump,2025-01-01,2025-06-30
    Coming,boiler,2027-03-01,
    """
  requests = "asset,date\n"
  expected = """
    Repair trends as of 2026-12-31

    In service:  1 asset, 0 deteriorating
    On record:   0 failures, from 0 requests
    Next year:   0.0 repair visits expected

    Check first
    - The 3.0 years on record have no request, and count as quiet time. If the log doesn't cover them, give --records-from and --as-of.

    Deteriorating assets
    None.

    All assets in service
    Asset  Type  Age  Failures  Quiet days  Verdict  p-value  Shape  Next year   Rate
    P      pump  3.0         0        1096  -              -      -        0.0   type

    Equipment types
    Type  In service  Years on record  Failures  Shape  Next year
    pump           1              3.5         0      -        0.0

    Average cumulative repairs: pump
    At age  Units  Failures  Average total
         0      2         0           0.00
         1      1         0           0.00
         2      1         0           0.00
         3      1         0           0.00

    Notes
    - Ages are in years. A shape above 1 is a failure rate that rises with age.
    - An asset with fewer than 5 failures gets its type's rate and no verdict.
    - Types with too few failures to fit get a rough, steady rate: pump.
    - Not in service and on record on this date: Coming, Gone.

    """
  expect_report(assets, requests, expected)
}

test "one early request doesn't hide that the log starts late" with scenarios {
  days = Date { year: 2024, month: 1, day: 10 }.through(Date { year: 2026, month: 12, day: 31 })
  var requests = "asset,date\nE1,2019-03-01\n"
  for at in 0..days.size by 30 { requests.add("E1,{days[at]}\n") }
  expected = """
    Repair trends as of 2026-12-31

    In service:  1 asset, 1 deteriorating
    On record:   38 failures, from 38 requests
    Next year:   16.8 repair visits expected

    Check first
    - No request was made between 2019-03-01 and 2024-01-10. If the log is missing that time, it passes for quiet time.

    Deteriorating assets
    Rank  Asset  Type      Last year  Next year   p-value
       1  E1     elevator         12       16.8    <0.001
    Of the 1 tested, bad luck alone would put about 0.03 on this list.

    All assets in service
    Asset  Type      Age  Failures  Quiet days  Verdict        p-value  Shape  Next year   Rate
    E1     elevator  8.0        38           6  deteriorating   <0.001   3.11       16.8   own

    Equipment types
    Type      In service  Years on record  Failures  Shape  Next year
    elevator           1              8.0        38   3.11       16.8

    Average cumulative repairs: elevator
    At age  Units  Failures  Average total
         0      1         1           1.00  ##
         1      1         0           1.00  ##
         2      1         0           1.00  ##
         3      1         0           1.00  ##
         4      1         0           1.00  ##
         5      1        12          13.00  ##############
         6      1        13          26.00  ############################
         7      1        12          38.00  ########################################

    Notes
    - Ages are in years. A shape above 1 is a failure rate that rises with age.

    """
  expect_report("asset,type,in_service\nE1,elevator,2019-01-01\n", requests, expected)
}

test "two identical winters keep their verdict, and are questioned" with scenarios {
  assets = "asset,type,in_service\nA,boiler,2010-01-01\n"
  requests = "asset,date\n" + twice_a_month("A", "2025-01 2025-02 2025-03 2026-01 2026-02 2026-03")
  expected = """
    Repair trends as of 2026-03-31

    In service:  1 asset, 1 deteriorating
    On record:   12 failures, from 12 requests
    Next year:   16.7 repair visits expected

    Check first
    - Most failures of these types fall in one half of the year, so a season may pass for a trend: boiler.

    Deteriorating assets
    Rank  Asset  Type    Last year  Next year   p-value
       1  A      boiler          6       16.7*    0.027
    Of the 1 tested, bad luck alone would put about 0.03 on this list.

    All assets in service
    Asset  Type     Age  Failures  Quiet days  Verdict        p-value  Shape  Next year   Rate
    A      boiler  16.2        12          11  deteriorating    0.027  18.00       16.7*  own

    Equipment types
    Type    In service  Years on record  Failures  Shape  Next year
    boiler           1              2.0        12  18.00       16.7

    Average cumulative repairs: boiler
    At age  Units  Failures  Average total
        14      1         0           0.00
        15      1         6           6.00  ####################
        16      1         6          12.00  ########################################
    The total leaves out ages with no unit on record: 0.0 to 14.2.

    Notes
    - Ages are in years. A shape above 1 is a failure rate that rises with age.
    - A * marks a fit that's too steep to follow for a year, so its projection is held back.

    """
  expect_report(assets, requests, expected, "--records-from 2024-04-01", as_of: "2026-03-31")
}

test "a season needs a trend, 12 failures, and four fifths of them in six months" with scenarios {
  assets = """
    asset,type,in_service
    B,boiler,2024-04-01
    C,chiller,2024-04-01
    F,fan,2024-04-01
    P,pump,2024-04-01
    """
  winter = "2025-11 2025-12 2026-01 2026-02 2026-03"
  requests = "asset,date\nB,2024-07-10\nB,2025-06-10\nB,2025-07-10\n"
    + twice_a_month("B", "2025-10 {winter}")
    + twice_a_month("C", "2024-09 2024-10 2024-11 2025-09 2025-10 2025-11")
    + "F,2024-07-10\nF,2025-06-10\nF,2025-07-10\nF,2025-07-25\n"
    + twice_a_month("F", "2025-10 {winter}")
    + "P,2025-10-20\n"
    + twice_a_month("P", winter)
  expected = """
    Repair trends as of 2026-03-31

    In service:  4 assets, 3 deteriorating
    On record:   54 failures, from 54 requests
    Next year:   90.0 repair visits expected

    Check first
    - Most failures of these types fall in one half of the year, so a season may pass for a trend: boiler.

    Deteriorating assets
    Rank  Asset  Type    Last year  Next year   p-value
       1  F      fan            15       32.0*   <0.001
       2  B      boiler         14       30.0*   <0.001
       3  P      pump           11       22.0*   <0.001
    Of the 4 tested, bad luck alone would put about 0.10 on this list.

    All assets in service
    Asset  Type     Age  Failures  Quiet days  Verdict        p-value  Shape  Next year   Rate
    B      boiler   2.0        15          11  deteriorating   <0.001   3.02       30.0*  own
    C      chiller  2.0        12         131  no trend         0.833   1.15        6.0   own
    F      fan      2.0        16          11  deteriorating   <0.001   2.97       32.0*  own
    P      pump     2.0        11          11  deteriorating   <0.001   7.09       22.0*  own

    Equipment types
    Type     In service  Years on record  Failures  Shape  Next year
    boiler            1              2.0        15   3.02       30.0
    chiller           1              2.0        12   1.15        6.0
    fan               1              2.0        16   2.97       32.0
    pump              1              2.0        11   7.09       22.0

    Average cumulative repairs: boiler
    At age  Units  Failures  Average total
         0      1         1           1.00  ###
         1      1        14          15.00  ########################################

    Average cumulative repairs: chiller
    At age  Units  Failures  Average total
         0      1         6           6.00  ####################
         1      1         6          12.00  ########################################

    Average cumulative repairs: fan
    At age  Units  Failures  Average total
         0      1         1           1.00  ###
         1      1        15          16.00  ########################################

    Average cumulative repairs: pump
    At age  Units  Failures  Average total
         0      1         0           0.00
         1      1        11          11.00  ########################################

    Notes
    - Ages are in years. A shape above 1 is a failure rate that rises with age.
    - An asset with no trend is projected at its own average rate.
    - A * marks a fit that's too steep to follow for a year, so its projection is held back.

    """
  expect_report(assets, requests, expected, as_of: "2026-03-31")
}

test "a bad first year doesn't hide eight failures in the last eight months" with scenarios {
  assets = "asset,type,in_service\nB,boiler,2016-01-01\n"
  first_year =
    Date { year: 2016, month: 1, day: 10 }.through(Date { year: 2016, month: 12, day: 5 })
  var requests = "asset,date\n"
  for at in 0..first_year.size by 22 { requests.add("B,{first_year[at]}\n") }
  for month in 5..=12 { requests.add("B,2026-{month.zero_pad(2)}-01\n") }
  expected = """
    Repair trends as of 2026-12-31

    In service:  1 asset, 0 deteriorating
    On record:   24 failures, from 24 requests
    Next year:   0.9 repair visits expected

    Check first
    - These failed over three times as often last year as is forecast for next: B.

    Deteriorating assets
    None.

    All assets in service
    Asset  Type     Age  Failures  Quiet days  Verdict    p-value  Shape  Next year   Rate
    B      boiler  11.0        24          30  improving    0.011   0.42        0.9   own

    Equipment types
    Type    In service  Years on record  Failures  Shape  Next year
    boiler           1             11.0        24   0.42        0.9

    Average cumulative repairs: boiler
    At age  Units  Failures  Average total
         0      1        16          16.00  ###########################
         1      1         0          16.00  ###########################
         2      1         0          16.00  ###########################
         3      1         0          16.00  ###########################
         4      1         0          16.00  ###########################
         5      1         0          16.00  ###########################
         6      1         0          16.00  ###########################
         7      1         0          16.00  ###########################
         8      1         0          16.00  ###########################
         9      1         0          16.00  ###########################
        10      1         8          24.00  ########################################
        11      1         0          24.00  ########################################

    Notes
    - Ages are in years. A shape above 1 is a failure rate that rises with age.

    """
  expect_report(assets, requests, expected)
}

test "last year's 365 days need enough failures, and over three times the forecast" with scenarios {
  (date, min_failures, is_named) =
    each(("2025-12-31", 5, false), ("2026-01-01", 7, true), ("2026-01-01", 8, false))
  with_files(
    "asset,type,in_service\nB,boiler,2017-01-03\n",
    "asset,date\n" + relapse("B", date),
    () => {
      text = squeezed_report("--as-of 2026-12-31 --min-failures {min_failures}")
      expect text.contains(" no trend ") and text.contains(" 2.0 own\n")
      expect text.contains("as is forecast for next: B.\n") == is_named
    },
  )
}

test "a caution about the log comes before the ranking" with scenarios {
  with_files(one_pump, late_requests, () => {
    expect squeezed_report().contains("visits expected\n\nCheck first\n- The 2.4 years before ")
  })
}

test "the cautions on seasons and on last year each name five, between long runs and prices"
    with scenarios {
  var assets = "asset,type,in_service\nP,pump,2026-01-01\n"
  var requests = "asset,date,fixed,cost\nP,2026-03-01,2026-05-28,\nP,2026-05-31,,\n"
  for (name, kind) in [("A", "f"), ("B", "E"), ("C", "d"), ("D", "c"), ("E", "b"), ("F", "a")] {
    assets.add("{name},{kind},2017-01-03\n")
    early = twice_a_month(name, "2017-01 2017-02 2017-03 2017-10 2017-11 2017-12 2018-01 2018-02")
    requests.add((early + twice_a_month(name, "2026-10 2026-11 2026-12")).replace("\n", ",,\n"))
  }

  with_files(assets, requests, () => {
    expect squeezed_report("--as-of 2026-12-31 --budget").contains(
      "may look better than they are: P.\n"
        + "- Most failures of these types fall in one half of the year, "
        + "so a season may pass for a trend: a, b, c, d, E and 1 more.\n"
        + "- These failed over three times as often last year as is forecast for next: "
        + "F, E, D, C, B and 1 more.\n"
        + "- No failure of their type has a cost"
    )
  })
}

test "the caution on assets with no price comes last" with scenarios {
  with_files(one_pump, "asset,date,cost\nP1,2026-06-01,\n", () => {
    expect squeezed_report("--as-of 2026-12-31 --budget").contains(
      "--records-from.\n- No failure of their type has a cost, so the budget leaves out: P1.\n\n"
    )
  })
}
