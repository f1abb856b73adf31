import ./fixtures { read_fleet }

fn date(text: Str) -> Date { Date.parse(text) else panic("the test's date is valid") }

fn fleet_of(assets: Str, requests: Str, records_from: Date? = none, merge_days: Size = 3) -> Fleet {
  scope = Scope { as_of: date("2026-01-31"), records_from, merge_days }
  read_fleet(
    "asset,type,in_service,retired,records_from\n{assets}",
    "asset,date\n{requests}",
    scope,
  )
}

test "a replacement ends the outage, and starts a new history at age zero" {
  fleet = fleet_of(
    "P1,pump,2026-01-01,,\nP1,Pump,2026-01-11,,\n",
    "P1,2026-01-01\nP1,2026-01-11\nP1,2026-01-12\nP1,2026-01-14\n",
  )
  expect fleet.groups.size == 1
  expect fleet.groups[0].histories() == [
    History { start: 0, end: 11, failures: [0, 10] },
    History { start: 0, end: 21, failures: [1] },
  ]
  expect fleet.groups[0].members.map(member => member.is_in_service) == [false, true]
}

test "the later of the two starts of the records applies" {
  assets = "P1,pump,2026-01-01,,2026-01-21\nP2,pump,2026-01-01,,2026-01-06\n"
  fleet = fleet_of(assets, "", records_from: date("2026-01-11"))
  expect fleet.groups[0].histories().map(history => history.start) == [20, 10]
}

test "each request that's left out has its reason" {
  fleet = fleet_of(
    "P1,pump,2026-01-01,2026-01-20,2026-01-05\n",
    "P1,2026-02-01\nP1,2026-01-04\nP1,2026-01-21\nP1,2026-01-20\nP1,2026-01-05\n",
  )
  expect fleet.left_out.map(request => "{request.line} {request.exclusion}")
    == ["2 after_report", "3 before_records", "4 not_in_service"]
  expect fleet.used_requests == 2 and fleet.idle_assets == ["P1"]
}

test "a request on the day that a retired unit was replaced only gets that reason on record" {
  (began, records_from, reason) = each(
    ("2026-01-11", "2026-01-11", Exclusion.on_replacement),
    ("2026-01-11", "2026-01-12", Exclusion.before_records),
    ("2026-01-31", "", Exclusion.on_replacement),
    ("2026-02-01", "", Exclusion.after_report),
  )
  fleet =
    fleet_of("P1,pump,2026-01-01,2026-01-05,\nP1,pump,{began},,{records_from}\n", "P1,{began}\n")
  expect fleet.left_out.map(request => request.exclusion) == [reason]
}

test "assets that were never on record are idle, and their requests are left out in order" {
  fleet = fleet_of(
    "P1,pump,2026-02-01,,\nP2,pump,2025-01-01,2025-06-01,2026-01-01\n",
    "P2,2026-01-15\nP1,2026-01-15\nP2,2025-03-01\n",
  )
  expect fleet.groups.is_empty() and fleet.idle_assets == ["P1", "P2"]
  expect fleet.left_out.map(request => "{request.line} {request.exclusion}")
    == ["2 not_in_service", "3 not_in_service", "4 before_records"]
}

test "a replacement that's still to come changes nothing" {
  fleet = fleet_of("P1,pump,2026-01-01,,\nP1,pump,2026-02-01,,\n", "")
  expect fleet.groups[0].histories() == [History { start: 0, end: 31, failures: [] }]
  expect fleet.groups[0].members[0].is_in_service and fleet.idle_assets.is_empty()
}

test "on the report's date, a replacement is in service and the unit that leaves isn't" {
  retired = each("", "2026-01-31")
  fleet = fleet_of("P1,pump,2026-01-01,{retired},\nP1,pump,2026-01-31,,\n", "P1,2026-01-31\n")
  expect fleet.groups[0].members.map(member => member.is_in_service) == [false, true]
  expect fleet.groups[0].histories()
    == [History { start: 0, end: 31, failures: [30] }, History { start: 0, end: 1, failures: [] }]
}

test "an asset is idle from the day that it's retired" {
  fleet = fleet_of("P1,pump,2026-01-01,2026-01-31,\nP2,pump,2026-01-01,2026-02-01,\n", "")
  expect fleet.groups[0].members.map(member => member.is_in_service) == [false, true]
  expect fleet.idle_assets == ["P1"]
}

type Day = Int where 1 <= it <= 35
type Lifetime = Int where 0 <= it <= 8

// Day 31 is the report's date.
fn day_text(day: Int) -> Text {
  "{date("2025-12-31").plus_days(day) else panic("it's in 2026")}"
}

test "each request goes to the unit in service, but not a replacement on its first day" (
  plans: List<(Day, Lifetime?)>,
  reported: List<Day>,
  records_from: Day,
) {
  var starts = plans.sorted_by(plan => plan.0)
  starts.dedup_by(plan => plan.0)
  if starts.is_empty() { return }

  var assets = "", lives = List<(Int, Int)>()
  for at, (began, lifetime) in starts {
    replaced: Int = starts.get(at + 1)?.0 else 99
    ended = min(replaced, began + (lifetime else 99))
    retired = if lifetime is none { "" } else { day_text(ended) }
    assets.add("P1,pump,{day_text(began)},{retired},{day_text(records_from)}\n")
    if max(began, records_from) <= min(ended, 31) { lives.push((began, ended)) }
  }

  var ages = List.filled(lives.size, List<history.Age>()), left_out = 0
  for day in reported.sorted() {
    owner = lives.find_where(life => life.0 < day <= life.1 or day == life.0 == starts[0].0)
    if owner is some(at) and records_from <= day <= 31 {
      ages[at].push_unique(day - lives[at].0)
    } else {
      left_out += 1
    }
  }

  requests = reported.map(day => "P1,{day_text(day)}\n").join("")
  fleet = fleet_of(assets, requests, merge_days: 0)
  histories = fleet.groups.flat_map(group => group.histories())
  expect histories.map(history => history.failures) == ages
  expect histories.map(history => Int(history.days()))
    == lives.map(life => min(life.1, 31) - max(life.0, records_from) + 1)
  expect fleet.left_out.size == left_out and fleet.used_requests == reported.size - left_out
}

// The days in January on which the asset's units failed.
fn failure_days(assets: Str, log: Str, records_from: Date?, merge_days: Size) -> List<Int> {
  fleet = read_fleet(assets, log, Scope { as_of: date("2026-01-31"), records_from, merge_days })
  fleet.groups.flat_map(group => group.members).flat_map(member => {
    member.history.failures.map(age => member.unit.in_service.day + age)
  })
}

test "starting the records later only drops the failures before that, and never makes one" (
  service_days: List<Day>,
  requests: List<(Day, Lifetime)>,
  records_from: Day,
  merge_days: Lifetime,
) {
  var assets = "asset,type,in_service\n", log = "asset,date,fixed\n"
  for day in Set.of(service_days + [2]) { assets.add("P1,pump,{day_text(day)}\n") }
  for (day, length) in requests { log.add("P1,{day_text(day)},{day_text(day + length)}\n") }
  expect failure_days(assets, log, date(day_text(records_from)), merge_days)
    == failure_days(assets, log, none, merge_days).filter(day => day >= records_from)
}

// The fleet at the end of January, from records that start on the 5th.
fn billed_fleet(assets: Str, requests: Str) -> Fleet {
  scope = Scope { as_of: date("2026-01-31"), records_from: date("2026-01-05"), merge_days: 3 }
  read_fleet(
    "asset,type,in_service,retired\n{assets}",
    "asset,date,fixed,cost\n{requests}",
    scope,
    with_costs: true,
  )
}

// Each unit's bills, as the day in January that the failure began and its cents.
fn bills_of(fleet: Fleet) -> List<List<(Int, Int)>> {
  eve = date("2025-12-31").day_number()
  fleet.groups.flat_map(group => group.members).map(member => {
    member.account.bills.map(bill => (bill.began - eve, Int(bill.cost))).sorted()
  })
}

test "a failure costs what its requests are known to, and has no cost if all are blank" {
  fleet = billed_fleet(
    "P1,pump,2026-01-01,\n",
    "P1,2026-01-16,,2\nP1,2026-01-06,2026-01-10,\nP1,2026-01-13,,1\nP1,2026-01-13,,0.50\n"
      + "P1,2026-01-20,,\nP1,2026-01-21,,\nP1,2026-01-25,,0\n",
  )
  expect fleet.groups[0].members[0].history.failures == [5, 19, 24]
  expect bills_of(fleet) == [[(6, 350), (25, 0)]]
}

test "the old unit is billed for the day of its replacement, and the new one after that" {
  fleet = billed_fleet(
    "P1,pump,2026-01-01,\nP1,pump,2026-01-11,\n",
    "P1,2026-01-10,2026-01-20,1\nP1,2026-01-11,,2\nP1,2026-01-12,,4\n",
  )
  expect bills_of(fleet) == [[(10, 300)], [(12, 400)]]
  expect fleet.spending() == Spending { in_service: 400, former: 300, in_no_failure: 0 }
}

test "a request that's left out, or repeats an outage from before the records, is in no bill" {
  fleet = billed_fleet(
    "P1,pump,2026-01-01,\nP2,pump,2026-01-01,2026-01-20\nP3,pump,2026-02-01,\n",
    "P1,2026-01-04,,1\nP1,2026-01-06,,2\nP1,2026-01-31,,4\nP1,2026-02-01,,8\n"
      + "P2,2026-01-20,,16\nP2,2026-01-21,,32\nP3,2026-01-21,,64\n",
  )
  expect bills_of(fleet) == [[(31, 400)], [(20, 1600)]]
  expect fleet.spending() == Spending { in_service: 400, former: 1600, in_no_failure: 10_700 }
}
