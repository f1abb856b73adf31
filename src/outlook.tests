import random
import time { Date }
import ./billing { Account }
import ./fleet { Member }
import ./history { Age }

pub const usual = Standard { min_failures: 5, confidence: 95 }

pub type Days = Int where 0 <= it <= 900_000

// A pump that has been on record from new.
pub fn pump(name: Str, failures: List<Age>, end: Age, is_in_service: Bool = true) -> Member {
  in_service = Date { year: 2000, month: 1, day: 1 }
  Member {
    unit: Unit { line: 2, name, kind: "pump", in_service, retired: none },
    history: History { start: 0, end, failures },
    quiet_days: 0,
    longest_run: 0,
    is_in_service,
    account: Account {},
  }
}

pub fn pumps(members: List<Member>) -> TypeOutlook {
  of_type(Group { kind: "pump", members }, usual)
}

test "an asset with enough failures gets its own rate, whatever its neighbors do" {
  worn = pump("worn", [700, 800, 900, 950, 990], 1000)
  alone = pumps([worn]).assets[0]
  expect alone.is_deteriorating()
  expect pumps([worn, pump("other", [1, 10, 20], 9000)]).assets[0] == alone
}

test "an improving asset whose fit rises is projected at its average" {
  // One bad spell, just before the middle of ten years, and then nothing.
  asset = pumps([pump("mended", List.filled_by(50, at => 1350 + at * 5), 3650)]).assets[0]
  expect asset.finding is some(finding) and finding.verdict == :improving and finding.shape > 1.0
  expect asset.forecast == Forecast { visits: 5.0, is_restrained: false }
}

test "steady assets of mixed ages in a three-year log add up to about the truth" {
  var rng = random.new(1), members = List<Member>()
  for _ in 0..2000 {
    start = rng.below(22 * 365)
    end = start + 3 * 365
    var failures = List<Age>()
    for age in start..end {
      if rng.below(365) < 2 { failures.push(age) }
    }

    members.push(Member { ..pump("steady", [], end), history: History { start, end, failures } })
  }

  // Each fails twice a year. Giving the lucky ones their type's rate adds 13%, which is the chance
  // of having exactly four failures. The few that bad luck gets called deteriorating add some more.
  expect 1.10 < expected_visits(pumps(members).assets) / 4000.0 < 1.20
}

fn outlook_of(history: History, standard: Standard) -> AssetOutlook {
  type_rate = pumps([pump("other", [100], 365)]).rate
  of_asset(Member { ..pump("pump", [], 1), history }, type_rate, standard)
}

test "the forecast falls with each quiet day, through all three verdicts" {
  failures: List<Age> = each([700, 800, 900, 950, 990], [0, 800, 850, 900, 930, 960, 980, 990])
  start = each(0, 300, 7000)
  var verdicts = List<Verdict?>(), yesterday = F64.infinity()
  for days in 991..4000 {
    history = History { start, end: start + days, failures: failures.map(day => start + day) }
    asset = outlook_of(history, usual)
    expect asset.forecast.visits <= yesterday
    yesterday = asset.forecast.visits
    verdicts.push(asset.finding?.verdict)
  }

  verdicts.dedup()
  expect verdicts == [:deteriorating, :no_trend, :improving]
}

test "more quiet time never raises the forecast of an asset that has its own rate" (
  start: Days,
  first: (Days, Days, Days),
  others: List<Days>,
  quiet: Days,
  more_quiet: Days,
  confidence: trend.Confidence,
) {
  failures: List<Age> = (others + [first.0, first.1, first.2]).sorted().map(day => start + day)
  sooner = History { start, end: failures[failures.size - 1] + 1 + quiet, failures }
  later = History { ..sooner, end: sooner.end + more_quiet }
  standard = Standard { min_failures: 3, confidence }
  expect outlook_of(later, standard).forecast.visits <= outlook_of(sooner, standard).forecast.visits
}
