// The notes at the end of the report, and their order.
import server/scenarios { run_command }
import ../main { expect_report, late_requests, one_pump, squeezed_report, with_files }

test "the note on too few failures follows --min-failures" with scenarios {
  with_files(one_pump, late_requests, () => {
    expect not squeezed_report().contains("fewer than")
    expect squeezed_report("--as-of 2026-12-31 --min-failures 6")
      .contains("- An asset with fewer than 6 failures gets its type's rate and no verdict.\n")
  })
}

test "a * on a type's rate is explained too" with scenarios {
  with_files(one_pump + "P1,pump,2026-12-15\nP2,pump,2024-01-01\n", late_requests, () => {
    text = squeezed_report()
    expect text.contains("* type\n") and text.contains("\n- A * marks a fit ")
  })
}

test "the notes say what was left out" with scenarios {
  assets = "asset,type,in_service,retired\nP1,pump,2024-01-01,2026-07-01\n"
  with_files(assets, late_requests, () => {
    text = squeezed_report("--as-of 2026-11-30")
    expect text.contains("- Not in service and on record on this date: P1.\n")
    expect text.contains("- Left out 1 request dated after the report: line 7.\n")
    expect text.contains("4 requests dated when the asset wasn't in service: lines 3, 4, 5, 6.")
    expect text.contains("- Types with too few failures to fit get a rough, steady rate: pump.\n")
  })
}

test "each file's ignored columns are noted" with scenarios {
  assets = """
    asset,Building,type,in_service
    P1,North,pump,2025-01-01
    """
  requests = """
    asset,date, Date fixed ,,Vendor
    P1,2025-06-01,2025-06-20,,Acme
    P1,2025-06-10,2025-06-20,,Acme
    P1,2026-08-01,,,Acme
    """
  expected = """
    Repair trends as of 2026-12-31

    In service:  1 asset, 0 deteriorating
    On record:   3 failures, from 3 requests
    Next year:   1.5 repair visits expected

    Deteriorating assets
    None.

    All assets in service
    Asset  Type  Age  Failures  Quiet days  Verdict  p-value  Shape  Next year   Rate
    P1     pump  2.0         3         152  -              -      -        1.5   type

    Equipment types
    Type  In service  Years on record  Failures  Shape  Next year
    pump           1              2.0         3      -        1.5

    Average cumulative repairs: pump
    At age  Units  Failures  Average total
         0      1         2           2.00  ###########################
         1      1         1           3.00  ########################################

    Notes
    - Ages are in years. A shape above 1 is a failure rate that rises with age.
    - An asset with fewer than 5 failures gets its type's rate and no verdict.
    - Types with too few failures to fit get a rough, steady rate: pump.
    - Ignored columns in the assets file: Building.
    - Ignored columns in the requests file: Date fixed, Vendor.

    """
  expect_report(assets, requests, expected)
}

test "the notes on the input come last, and ignored columns change nothing else" with scenarios {
  assets = one_pump + "P1,pump,2026-07-01\n"
  command = "a.csv r.csv --as-of 2026-11-30"
  with_files(assets, late_requests, () => {
    plain = run_command(command).stdout
    expect plain.ends_with(
      "after the report: line 7.\n- Read as replacements, since the name is repeated: P1 (line 3).\n"
    )

    scenarios.write_file("a.csv", assets.lines().map(line => "Site,{line}\n").join(""))
    scenarios.write_file("r.csv", late_requests.lines().map(line => "{line},Cost\n").join(""))
    expect run_command(command).stdout
      == plain
        + "- Ignored columns in the assets file: Site.\n"
        + "- Ignored columns in the requests file: Cost.\n"
  })
}

test "the notes on costs come last, and are exact to the cent" with scenarios {
  assets = one_pump + "P1,pump,2026-07-01\n"
  requests = """
    asset,date,cost,Vendor
    P1,2025-01-01,1000.01,Acme
    P1,2026-08-01,0.20,Acme
    P1,2026-09-01,,Acme
    P1,2027-01-01,"999,999,999.99",Acme
    """
  with_files(assets, requests, () => {
    expect squeezed_report("--as-of 2026-12-31 --budget").contains(
      "requests file: Vendor.\n- Failures with a cost: 2 of 3.\n"
        + "- Costs in the file come to 1,000,001,000.20: 0.20 on units in service, "
        + "1,000.01 on former units, and 999,999,999.99 in no failure on record."
    )
  })
}

test "the cautions and the notes keep their order when many apply at once" with scenarios {
  assets = """
    asset,type,in_service,retired,site
    B,boiler,2022-01-01,,North
    F,fan,2022-01-01,2023-06-30,North
    P,pump,2022-01-01,,South
    P,pump,2025-01-01,,South
    """
  requests = """
    asset,date,fixed,cost,planned,note
    F,2023-03-01,,50,,
    B,2026-10-01,,400,,
    B,2026-10-08,,400,,
    B,2026-10-15,,400,,
    B,2026-10-22,,400,,
    B,2026-10-29,,400,,
    B,2026-11-05,,400,,
    B,2026-11-12,,400,,
    B,2026-11-19,,400,,
    B,2026-11-26,,400,,
    B,2026-12-03,,400,,
    B,2026-12-10,,400,,
    B,2026-12-17,,400,,
    P,2025-01-02,2025-04-10,,,
    P,2025-04-11,,,,
    P,2025-04-12,,,,
    P,2025-04-13,,,,
    P,2025-04-14,,,,
    P,2025-04-15,,,,
    P,2025-04-16,,,,
    P,2025-04-17,,,,
    P,2025-04-18,,,,
    P,2025-04-19,,,,
    P,2025-04-20,,,,
    P,2025-04-21,,,,
    P,2025-04-22,,,,
    P,2025-04-23,,,,
    P,2025-04-24,,,,
    P,2025-04-25,,,,
    P,2025-04-26,,,,
    P,2025-04-27,,,,
    P,2025-04-28,,,,
    P,2025-04-29,,,,
    P,2025-04-30,,,,
    P,2025-05-01,,,,
    P,2025-05-02,,,,
    P,2025-05-03,,,,
    P,2025-05-04,,,,
    P,2025-05-05,,,,
    B,2026-06-01,,120,yes,service
    B,2027-01-05,,400,,
    """
  expected = """
    Repair trends as of 2026-12-31

    In service:  2 assets, 1 deteriorating
    On record:   14 failures, from 39 requests
    Next year:   17.0 repair visits expected
    Budget:      6,719 expected, 8,817 in a bad year

    Check first
    - The 1.2 years before the first request, on 2023-03-01, count as quiet time. If the log doesn't cover them, give --records-from.
    - Requests during a fix of over 90 days count as one failure: line 15.
    - Complaints that ran on for over 90 days count as one failure, so these may look better than they are: P.
    - Most failures of these types fall in one half of the year, so a season may pass for a trend: boiler.
    - No failure of their type has a cost, so the budget leaves out: P.

    Deteriorating assets
    Rank  Asset  Type    Last year  Next year   p-value
       1  B      boiler         12       16.8*   <0.001
    Of the 1 tested, bad luck alone would put about 0.03 on this list.

    Budget by type
    Type    Last year  Next year  Bad year
    boiler      4,800      6,719     8,817
    fan             0          0         0
    pump            0          -         -

    Budget by asset
    Asset  Type    Last year  Next year  Per failure  Price
    B      boiler      4,800      6,719          400  own
    P      pump            0          -            -  -

    All assets in service
    Asset  Type    Age  Failures  Quiet days  Verdict        p-value  Shape  Next year   Rate
    B      boiler  5.0        12          14  deteriorating   <0.001  31.02       16.8*  own
    P      pump    2.0         1         605  -                    -      -        0.2   type

    Equipment types
    Type    In service  Years on record  Failures  Shape  Next year
    boiler           1              5.0        12  31.02       16.8
    fan              0              1.5         1      -        0.0
    pump             1              5.0         1      -        0.2

    Average cumulative repairs: boiler
    At age  Units  Failures  Average total
         0      1         0           0.00
         1      1         0           0.00
         2      1         0           0.00
         3      1         0           0.00
         4      1        12          12.00  ########################################

    Average cumulative repairs: fan
    At age  Units  Failures  Average total
         0      1         0           0.00
         1      1         1           1.00  ########################################

    Average cumulative repairs: pump
    At age  Units  Failures  Average total
         0      2         1           0.50  ########################################
         1      2         0           0.50  ########################################
         2      1         0           0.50  ########################################
         3      1         0           0.50  ########################################

    Notes
    - Ages are in years. A shape above 1 is a failure rate that rises with age.
    - An asset with fewer than 5 failures gets its type's rate and no verdict.
    - A * marks a fit that's too steep to follow for a year, so its projection is held back.
    - Types with too few failures to fit get a rough, steady rate: fan, pump.
    - Not in service and on record on this date: F.
    - Left out 1 request dated after the report: line 42.
    - Left out 1 request marked as planned: line 41.
    - Read as replacements, since the name is repeated: P (line 5).
    - Ignored columns in the assets file: site.
    - Ignored columns in the requests file: note.
    - Failures with a cost: 13 of 14.
    - Costs in the file come to 5,370.00: 4,800.00 on units in service, 50.00 on former units, and 520.00 in no failure on record.
    - A bad year allows for luck, and not for wrong rates or rising prices.

    """
  expect_report(assets, requests, expected, "--budget")
}
