// Outages, the quiet days after them, and runs of complaints that never seem to end.
import time { Date }
import server/scenarios
import ../main { expect_report, one_pump, squeezed_report, with_files }

// Five failures in 2024, and then a complaint every three days for two years.
fn endless_complaints() -> Text {
  days = Date { year: 2025, month: 1, day: 1 }.through(Date { year: 2026, month: 12, day: 31 })
  var log = "asset,date\n"
  for month in 2..=10 by 2 { log.add("P1,2024-{month.zero_pad(2)}-01\n") }
  for at in 0..days.size by 3 { log.add("P1,{days[at]}\n") }
  log
}

test "complaints about an outage that began before the records aren't new failures" with scenarios {
  requests = """
    asset,date,fixed
    P1,2024-12-28,2025-02-10
    P1,2025-01-02,
    P1,2025-01-09,
    P1,2025-01-16,
    P1,2025-01-23,
    P1,2025-01-30,
    P1,2026-12-01,
    """
  with_files(one_pump, requests, () => {
    text = squeezed_report("--as-of 2026-12-31 --records-from 2025-01-01")
    expect text.lines().first_where(line => line.starts_with("P1 "))
      == "P1 pump 3.0 1 30 - - - 0.5 type"
    expect text.contains("\nOn record: 1 failure, from 6 requests\n")
    expect text.ends_with("\n- Left out 1 request dated before the records start: line 2.")
  })
}

test "quiet days follow the latest date or fix of a request about the unit" with scenarios {
  assets = "asset,type,in_service\nP1,pump,2024-01-01\nP1,pump,2025-01-01\n"
  (requests, quiet_days) = each(
    ("P1,2026-12-01,2026-12-21\nP1,2026-12-05,", 10),  // The later request is closed sooner.
    ("P1,2026-12-20,2027-01-04", 0),                   // It's fixed after the report's date.
    ("P1,2026-12-01,\nP1,2027-01-01,", 30),            // One is dated after the report.
    ("P1,2025-12-20,2026-01-10", 355),                 // It's from before the records start.
    ("P1,2025-12-20,2025-12-25", 365),                 // So is its fix.
    ("P1,2025-01-01,2026-06-01", 365),                 // It's about the old unit.
  )
  with_files(assets, "asset,date,fixed\n{requests}\n", () => {
    text = squeezed_report("--as-of 2026-12-31 --records-from 2026-01-01")
    row = text.lines().first_where(line => line.starts_with("P1 ")) else panic("it's in service")
    expect row.words().get(4) == "{quiet_days}"
  })
}

test "a pump that's still being complained about has no quiet days, and is questioned"
    with scenarios {
  expected = """
    Repair trends as of 2026-12-31

    In service:  1 asset, 0 deteriorating
    On record:   6 failures, from 249 requests
    Next year:   0.8 repair visits expected

    Check first
    - Complaints that ran on for over 90 days count as one failure, so these may look better than they are: P1.

    Deteriorating assets
    None.

    All assets in service
    Asset  Type  Age  Failures  Quiet days  Verdict    p-value  Shape  Next year   Rate
    P1     pump  3.0         6           0  improving    0.005   0.41        0.8   own

    Equipment types
    Type  In service  Years on record  Failures  Shape  Next year
    pump           1              3.0         6   0.41        0.8

    Average cumulative repairs: pump
    At age  Units  Failures  Average total
         0      1         5           5.00  ##################################
         1      1         1           6.00  ########################################
         2      1         0           6.00  ########################################
         3      1         0           6.00  ########################################

    Notes
    - Ages are in years. A shape above 1 is a failure rate that rises with age.

    """
  expect_report(one_pump, endless_complaints(), expected)
}

test "complaints may run on for 90 days, and a day more is questioned" with scenarios {
  assets = """
    asset,type,in_service
    P1,pump,2026-01-01
    P2,pump,2026-01-01
    P3,pump,2026-01-01
    """
  requests = """
    asset,date,fixed
    P1,2026-03-01,2026-05-28
    P1,2026-05-30,2026-06-10
    P2,2026-03-01,2026-05-28
    P2,2026-05-31,
    P3,2026-12-20,2027-01-04
    """
  expected = """
    Repair trends as of 2026-12-31

    In service:  3 assets, 0 deteriorating
    On record:   3 failures, from 5 requests
    Next year:   3.0 repair visits expected

    Check first
    - Complaints that ran on for over 90 days count as one failure, so these may look better than they are: P2.

    Deteriorating assets
    None.

    All assets in service
    Asset  Type  Age  Failures  Quiet days  Verdict  p-value  Shape  Next year   Rate
    P1     pump  1.0         1         204  -              -      -        1.0   type
    P2     pump  1.0         1         214  -              -      -        1.0   type
    P3     pump  1.0         1           0  -              -      -        1.0   type

    Equipment types
    Type  In service  Years on record  Failures  Shape  Next year
    pump           3              3.0         3      -        3.0

    Average cumulative repairs: pump
    At age  Units  Failures  Average total
         0      3         3           1.00  ########################################

    Notes
    - Ages are in years. A shape above 1 is a failure rate that rises with age.
    - An asset with fewer than 5 failures gets its type's rate and no verdict.
    - Types with too few failures to fit get a rough, steady rate: pump.

    """
  expect_report(assets, requests, expected)
}
