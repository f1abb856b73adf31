// Gives each unit its history, and accounts for every request that's in none of them.
import time { Date }
import unicode
import ./history { History, Service }
import ./outages { Complaint }
import ./records { Asset, Register, Unit }

pub data Scope { as_of: Date, records_from: Date?, merge_days: Size }

pub data Member { unit: Unit, history: History, is_in_service: Bool }

// The units of one type, including those that were replaced or retired.
pub data Group { kind: Text, members: List<Member> }

pub table Exclusion | reason: Str {
  after_report      | "dated after the report"
  before_records    | "dated before the records start"
  not_in_service    | "dated when the asset wasn't in service"
}

pub data LeftOut { line: Int, exclusion: Exclusion }

pub data Fleet {
  groups: List<Group> = [],  // in order of type
  used_requests: Int = 0,
  left_out: List<LeftOut> = [],  // in order of line
  idle_assets: List<Text> = [],  // those with no unit in service and on record on the report's date
}

pub fn Group.histories(self) -> List<History> { @members.map(member => member.history) }

// The day that a unit is retired or replaced, if that's known.
fn leaves_service(units: [Unit], at: Size) -> Date? {
  units[at].retired else units.get(at + 1)?.in_service
}

// Returns none if the unit was never in service between these dates.
fn service_of(units: [Unit], at: Size, records_from: Date, as_of: Date) -> Service? {
  began = units[at].in_service
  first = max(began, records_from)
  last = min(leaves_service(units, at) else as_of, as_of)
  if first > last { return none }

  Service {
    began: began.day_number(),
    first: first.day_number(),
    last: last.day_number(),
    takes_over: at > 0 and leaves_service(units, at - 1) == began,
  }
}

fn Fleet.account_for(
  edit self,
  asset: Asset,
  services: [Service],
  records_from: Date,
  as_of: Date,
) {
  for request in asset.requests {
    if services.any(service => service.owns(request.reported.day_number())) {
      @used_requests += 1
      continue
    }

    exclusion: Exclusion = if request.reported > as_of {
      :after_report
    } else if request.reported < records_from {
      :before_records
    } else {
      :not_in_service
    }

    @left_out.push(LeftOut { line: request.line, exclusion })
  }
}

// Returns the asset's units that were ever on record.
fn Fleet.add_asset(edit self, asset: Asset, scope: Scope) -> List<Member> {
  always = Date { year: 0, month: 1, day: 1 }
  records_from = max(asset.records_from else always, scope.records_from else always)
  complaints = asset.requests.map(request => Complaint {
    reported: request.reported.day_number(),
    until: request.fixed.day_number(),
  })

  var services = List<Service>(), members = List<Member>()
  for at, unit in asset.units {
    service = service_of(asset.units, at, records_from, scope.as_of) else continue
    has_left = leaves_service(asset.units, at) is some(date) and date <= scope.as_of
    history = service.history(complaints, scope.merge_days)
    members.push(Member { unit, history, is_in_service: not has_left })
    services.push(service)
  }

  @account_for(asset, services, records_from, scope.as_of)
  if not members.any(member => member.is_in_service) { @idle_assets.push(asset.units[0].name) }
  members
}

pub fn build(register: Register, scope: Scope) -> Fleet {
  var fleet = Fleet {}, groups = Map<Text, Group>()

  // Going by name keeps the report the same, whatever the order of the rows.
  for key in register.keys().sorted() {
    for member in fleet.add_asset(register[key], scope) {
      kind = member.unit.kind
      groups.get_or_insert(unicode.name_key(kind), Group { kind, members: [] }).members.push(member)
    }
  }

  fleet.groups = groups.values().sorted_by(group => unicode.name_key(group.kind))
  fleet.left_out.sort_by(request => request.line)
  fleet
}
