// Gives each unit its history, and accounts for every request that's in none of them.
part fleet_rules

import time { Date, DayNumber }
import unicode
import ./billing { Account, Bill }
import ./history { Age, History, Service }
import ./money { Amount }
import ./outages { Complaint }
import ./records { Asset, Register, Request, Unit }

pub data Scope { as_of: Date, records_from: Date?, merge_days: Size }

pub data Member {
  unit: Unit,
  history: History,
  quiet_days: Age,
  longest_run: Int,  // the most days from the first request of an outage to one that's counted
  is_in_service: Bool,
  account: Account,
}

// The units of one type, including those that were replaced or retired.
pub data Group { kind: Text, members: List<Member> }

pub table Exclusion | reason: Str {
  after_report      | "dated after the report"
  before_records    | "dated before the records start"
  not_in_service    | "dated when the asset wasn't in service"
  on_replacement    | "dated on the day that a retired unit was replaced"
  planned           | "marked as planned"
}

pub data LeftOut { line: Int, exclusion: Exclusion, cost: Amount? }

pub data Fleet {
  groups: List<Group>,  // in order of type
  used_requests: Int,
  left_out: List<LeftOut>,  // in order of line
  idle_assets: List<Text>,  // those with no unit in service and on record on the report's date
}

pub fn Group.histories(self) -> List<History> { @members.map(member => member.history) }

// Where the costs in the requests went, in cents.
pub data Spending { in_service: Int, former: Int, in_no_failure: Int }

pub fn Fleet.spending(self) -> Spending {
  claim result.in_service == billed_to(@groups, true) and result.former == billed_to(@groups, false)
  claim result.in_service + result.former + result.in_no_failure
    == @groups.sum(group => spent_by(group.members)) + @left_out.sum(request => request.cost else 0)

  var in_service = 0, former = 0, in_no_failure = @left_out.sum(request => request.cost else 0)
  for group in @groups {
    for member in group.members {
      billed = billing.total(member.account.bills)
      if member.is_in_service { in_service += billed } else { former += billed }
      in_no_failure += member.account.carried_over
    }
  }

  Spending { in_service, former, in_no_failure }
}

// The first day that the requests about this asset cover.
fn records_start(asset: Asset, scope: Scope) -> Date {
  always = Date { year: 0, month: 1, day: 1 }
  max(asset.records_from else always, scope.records_from else always)
}

// The day that a unit is retired or replaced, if that's known.
fn leaves_service(units: [Unit], at: Size) -> Date? {
  units[at].retired else units.get(at + 1)?.in_service
}

// Returns none if the unit was never on record.
fn service_of(asset: Asset, at: Size, scope: Scope) -> Service? {
  require at < asset.units.size

  claim if result is some(service) { service.began == asset.units[at].in_service.day_number() }

  // No day on record is missed, up to and including the report's date, and no other is added.
  claim every day: Int {
    is_on_record(asset, at, scope, day)
      == (result is some(service) and service.first <= day <= service.last)
  }

  // So no request belongs to two units, or to a replacement on its first day.
  claim every day: DayNumber {
    belongs_to(asset, at, scope, day) == (result is some(service) and service.owns(day))
  }

  // The unit's requests from before the records start are known to be about it.
  claim every day: DayNumber {
    if result is some(service) {
      service.is_about(day) == (is_about(asset, at, day) and day <= scope.as_of.day_number())
    }
  }

  began = asset.units[at].in_service
  first = max(began, records_start(asset, scope))
  last = min(leaves_service(asset.units, at) else scope.as_of, scope.as_of)
  if first > last { return none }

  Service {
    began: began.day_number(),
    first: first.day_number(),
    last: last.day_number(),
    is_replacement: at > 0,
  }
}

// The unit's own failures decide which requests are billed together, just as the files' dates do.
proof fn bills_follow_the_files(
  asset: Asset,
  at: Size,
  scope: Scope,
  service: Service,
  failures: [Age],
  bills: [Bill],
) {
  require every day: DayNumber { belongs_to(asset, at, scope, day) == service.owns(day) }
  require every day: Int {
    fails_on(asset, at, scope, day) == any age in failures { service.began + age == day }
  }

  require billing.are_bills_for(bills, service, failures, asset.requests)

  claim are_bills_of(bills, asset, at, scope)

  prove every age in failures { fails_on(asset, at, scope, service.began + age) }
  prove every request in asset.requests {
    every began: Int {
      billing.is_part_of(service, failures, request, began)
        == is_in_failure(asset, at, scope, request, began)
    }
  }
}

// Returns none if the unit was never on record.
fn member_of(asset: Asset, at: Size, scope: Scope) -> Member? {
  require at < asset.units.size

  claim (result is not none) == was_on_record(asset, at, scope)
  claim if result is some(member) { describes(member, asset, at, scope) }
  claim (if result is some(member) { member.account.spent() } else { 0 })
    == cost_of_units(asset.requests, asset, at, at + 1, scope)

  // No day on which a request shows the unit out of order is among its quiet days.
  claim if result is some(member) {
    every request in asset.requests {
      every day in request.reported.day_number()..=request.fixed.day_number() {
        not (is_about(asset, at, request.reported.day_number()) and counts_as_quiet(member, day))
      }
    }
  }

  service = try service_of(asset, at, scope)
  complaints = asset.requests.map(request => Complaint {
    reported: request.reported.day_number(),
    until: request.fixed.day_number(),
  })

  history = service.history(complaints, scope.merge_days)

  prove every index, request in asset.requests {
    day = request.reported.day_number()
    complaints[index].reported == day
      and if fails_on(asset, at, scope, day) { history.failures.has(day - service.began) }
  }

  account = billing.account(service, history.failures, asset.requests)
  proof bills_follow_the_files(asset, at, scope, service, history.failures, account.bills)

  is_gone = leaves_service(asset.units, at) is some(date) and date <= scope.as_of
  Member {
    unit: asset.units[at],
    history,
    quiet_days: service.quiet_days(complaints),
    longest_run: service.longest_run(complaints, scope.merge_days),
    is_in_service: not is_gone,
    account,
  }
}

// Returns the asset's units that were ever on record.
fn members_of(asset: Asset, scope: Scope) -> List<Member> {
  claim every member in result { is_unit_of(member, asset, scope) }
  claim has_units_of(result, asset, scope)
  claim result.size == unit_count(asset, scope)
  claim spent_by(result) == counted_cost(asset, scope)

  // No unit is there twice, and no asset is in service twice.
  claim every later in 0..result.size {
    every earlier in 0..later {
      result[earlier].unit.in_service < result[later].unit.in_service
        and not result[earlier].is_in_service
    }
  }

  // The quiet time of a unit in service runs through the report's date.
  claim every member in result {
    if member.is_in_service {
      member.unit.in_service.day_number() + member.history.end - 1 == scope.as_of.day_number()
    }
  }

  var members = List<Member>()
  for at in 0..asset.units.size {
    invariant every member in members {
      any done in 0..at {
        member.unit == asset.units[done]
          and member.is_in_service == not has_left(asset, done, scope.as_of.day_number())
      }
    }

    invariant every member in members {
      if member.is_in_service {
        member.unit.in_service.day_number() + member.history.end - 1 == scope.as_of.day_number()
      }
    }

    invariant spent_by(members) == cost_of_units(asset.requests, asset, 0, at, scope)

    if member_of(asset, at, scope) is some(member) { members.push(member) }
  }

  members
}

// Returns none if the request belongs to one of the asset's units.
fn exclusion_of(request: Request, asset: Asset, services: [Service?], scope: Scope) -> LeftOut? {
  proved require services.size == asset.units.size
  proved require every at, service in services { service == service_of(asset, at, scope) }

  claim (result is none) == is_counted(asset, scope, request)
  claim if result is some(entry) {
    explains(entry, asset, scope, request) and entry.cost == request.cost
  }

  day = request.reported.day_number()
  if services.any(each => each is some(service) and service.owns(day)) { return none }

  exclusion: Exclusion = if request.reported > scope.as_of {
    :after_report
  } else if request.reported < records_start(asset, scope) {
    :before_records
  } else if asset.units[1..].any(unit => unit.in_service == request.reported) {
    :on_replacement
  } else {
    :not_in_service
  }

  LeftOut { line: request.line, exclusion, cost: request.cost }
}

fn left_out_of(asset: Asset, scope: Scope) -> List<LeftOut> {
  claim accounts_for(result, asset, scope)
  claim asset.requests.size - result.size == counted(asset, scope)
  claim result.sum(entry => entry.cost else 0) + counted_cost(asset, scope)
    == asset.requests.sum(request => request.cost else 0)

  services = List.filled_by(asset.units.size, at => service_of(asset, at, scope))
  var entries = List<LeftOut>()
  for request in asset.requests {
    if exclusion_of(request, asset, services, scope) is some(entry) { entries.push(entry) }
  }

  entries
}

fn left_out_as_planned(planned: [Request]) -> List<LeftOut> {
  claim result.sum(entry => entry.cost else 0) == planned.sum(visit => visit.cost else 0)

  planned.map(visit => LeftOut { line: visit.line, exclusion: :planned, cost: visit.cost })
}

// Returns every unit that was ever on record, and the names of the assets with none in service.
fn all_members(register: Register, scope: Scope) -> (List<Member>, List<Text>) {
  claim every member in result.0 {
    any _, asset in register { is_unit_of(member, asset, scope) }
  }

  claim every _, asset in register { has_units_of(result.0, asset, scope) }
  claim result.0.size == register.values().sum(asset => unit_count(asset, scope))
  claim spent_by(result.0) == register.values().sum(asset => counted_cost(asset, scope))

  // Going by name keeps the report the same, whatever the order of the rows.
  keys = register.keys().sorted()
  var members = List<Member>(), idle_assets = List<Text>()
  for at, key in keys {
    invariant every done in keys[..at] { has_units_of(members, register[done], scope) }
    invariant members.size == keys[..at].sum(done => unit_count(register[done], scope))
    invariant spent_by(members) == keys[..at].sum(done => counted_cost(register[done], scope))

    asset = register[key]
    units = members_of(asset, scope)
    if not units.any(member => member.is_in_service) { idle_assets.push(asset.units[0].name) }
    members.append(units)
  }

  prove keys.sum(key => unit_count(register[key], scope))
    == register.keys().sum(key => unit_count(register[key], scope))
  prove keys.sum(key => counted_cost(register[key], scope))
    == register.keys().sum(key => counted_cost(register[key], scope))
  (members, idle_assets)
}

// Gathers the members of each type, and puts the types in order.
fn by_type(take members: List<Member>) -> List<Group> {
  claim every group in result {
    group.members.size > 0
      and group.members
        == (old members).filter(member => is_same_type(member.unit.kind, group.kind))
  }

  claim every member in old members {
    any group in result {
      any each in group.members { identical(each, member) }
    }
  }

  claim has_each_type_once(result)
  claim result.sum(group => group.members.size) == (old members).size
  claim result.sum(group => spent_by(group.members)) == spent_by(old members)

  var groups = Map<Text, Group>()
  for at, member in take members {
    invariant every key, group in groups {
      key == unicode.name_key(group.kind)
        and group.members.size > 0
        and group.members
          == (old members)[..at].filter(each => is_same_type(each.unit.kind, group.kind))
    }

    invariant every done in (old members)[..at] { groups.has(unicode.name_key(done.unit.kind)) }
    invariant groups.values().sum(group => group.members.size) == at
    invariant groups.values().sum(group => spent_by(group.members)) == spent_by((old members)[..at])

    kind = member.unit.kind
    prove spent_by((old members)[..at + 1])
      == spent_by((old members)[..at]) + member.account.spent()
    edit group = groups.get_or_insert(unicode.name_key(kind), Group { kind, members: [] })
    prove spent_by(group.members + [member]) == spent_by(group.members) + member.account.spent()
    group.members.push(member)
  }

  groups.values().sorted_by(group => unicode.name_key(group.kind))
}

pub fn build(register: Register, planned: [Request], scope: Scope) -> Fleet {
  // Each unit that was ever on record is in the fleet once, in the one group for its own type.
  claim is_by_type(result.groups)
  claim every group in result.groups {
    every member in group.members {
      any _, asset in register { is_unit_of(member, asset, scope) }
    }
  }

  claim every _, asset in register {
    every at in 0..asset.units.size {
      if was_on_record(asset, at, scope) {
        any group in result.groups {
          any member in group.members { describes(member, asset, at, scope) }
        }
      }
    }
  }

  claim result.groups.sum(group => group.members.size)
    == register.values().sum(asset => unit_count(asset, scope))

  // Planned visits have no part in any unit.
  claim identical(result.groups, by_type(all_members(register, scope).0))

  // No request vanishes, and none is both counted and left out.
  claim every _, asset in register { accounts_for(result.left_out, asset, scope) }
  claim every visit in planned {
    any entry in result.left_out { entry.line == visit.line and entry.exclusion == :planned }
  }

  claim result.used_requests == register.values().sum(asset => counted(asset, scope))
  claim result.used_requests + result.left_out.size
    == register.values().sum(asset => asset.requests.size) + planned.size

  // Nor does a cent.
  claim result.groups.sum(group => spent_by(group.members))
      + result.left_out.sum(request => request.cost else 0)
    == cost_in_file(register, planned)

  var used_requests = 0, left_out = List<LeftOut>()
  for _, asset in register {
    entries = left_out_of(asset, scope)
    used_requests += asset.requests.size - entries.size
    left_out.append(entries)
  }

  // So far, these are just the costs of the repair requests that no unit has.
  prove left_out.sum(entry => entry.cost else 0)
      + register.values().sum(asset => counted_cost(asset, scope))
    == register.values().sum(asset => asset.requests.sum(request => request.cost else 0))

  left_out.append(left_out_as_planned(planned))
  (members, idle_assets) = all_members(register, scope)
  Fleet {
    groups: by_type(members),
    used_requests,
    left_out: left_out.sorted_by(request => request.line),
    idle_assets,
  }
}

// Every cent in the requests is counted exactly once: on a unit in service, on a former unit, or in
// no failure on record.
pub proof fn every_cent_is_counted_once(register: Register, planned: [Request], scope: Scope) {
  claim if build(register, planned, scope).spending() returns spent {
    spent.in_service + spent.former + spent.in_no_failure == cost_in_file(register, planned)
  }
}

// No request dated on or before a replacement's first day gives the new unit a failure or a bill,
// or shortens its quiet time, whenever the old one left.
pub proof fn replacement_starts_clean(asset: Asset, at: Size, scope: Scope) {
  require 0 < at < asset.units.size

  spec first_day = asset.units[at].in_service.day_number()
  claim if member_of(asset, at, scope) returns some(member) {
    (every age in member.history.failures { age > 0 })
      and (every bill in member.account.bills { bill.began > first_day })
      and member.account.spent() <= asset.requests.sum(request => {
        if request.reported.day_number() > first_day { request.cost else 0 } else { 0 }
      })
  }

  claim if member_of(asset, at, scope) returns some(member) {
    every day: Int {
      if is_on_record(asset, at, scope, day) and not counts_as_quiet(member, day) {
        any request in asset.requests {
          request.reported.day_number() > first_day and request.fixed.day_number() >= day
        }
      }
    }
  }

  if member_of(asset, at, scope) returns some(member) {
    prove every bill in member.account.bills { fails_on(asset, at, scope, bill.began) }
  }
}

// Moving the report's date later, with no new request, only adds quiet time to a unit's history.
// So the proofs about more quiet time apply to it.
pub proof fn waiting_adds_quiet_time(asset: Asset, at: Size, scope: Scope, later: Date) {
  require at < asset.units.size, scope.as_of <= later
  require every request in asset.requests { not (scope.as_of < request.reported <= later) }

  claim if member_of(asset, at, scope) returns some(before) {
    if member_of(asset, at, Scope { ..scope, as_of: later }) returns after {
      after is some(member)
        and member.history.start == before.history.start
        and member.history.end >= before.history.end
        and member.history.failures == before.history.failures
    }
  }

  if member_of(asset, at, scope) returns some(before) {
    if member_of(asset, at, Scope { ..scope, as_of: later }) returns some(after) {
      prove every age: Age {
        after.history.failures.has(age) == before.history.failures.has(age)
      }

      same_members_sorted(after.history.failures, before.history.failures, (a, b) => a < b)
    }
  }
}

// Costs and replacement costs change no failure, and nothing else in a unit's history.
pub proof fn money_changes_no_history(asset: Asset, other: Asset, at: Size, scope: Scope) {
  require at < asset.units.size, has_same_dates(asset, other)

  claim if member_of(asset, at, scope) returns some(one) {
    if member_of(other, at, scope) returns found {
      found is some(member)
        and member.history == one.history
        and member.is_in_service == one.is_in_service
    }
  }

  prove every unit: Int {
    every day: Int { serves_on(asset, unit, day) == serves_on(other, unit, day) }
  }

  prove every day: Int {
    fails_on(asset, at, scope, day) == fails_on(other, at, scope, day)
  }

  if member_of(asset, at, scope) returns some(one) {
    if member_of(other, at, scope) returns some(member) {
      prove every age: Age {
        member.history.failures.has(age) == one.history.failures.has(age)
      }

      same_members_sorted(member.history.failures, one.history.failures, (a, b) => a < b)
    }
  }
}
