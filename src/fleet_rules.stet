// The terms that the claims in fleet.stet use. They go day by day from the files' own dates, and
// call none of the code that they judge.
part of fleet

// Whether the requests about this asset cover this day.
spec fn is_logged(asset: Asset, scope: Scope, day: Int) -> Bool {
  day <= scope.as_of.day_number()
    and (if scope.records_from is some(date) { day >= date.day_number() })
    and (if asset.records_from is some(date) { day >= date.day_number() })
}

// Whether this unit has been retired or replaced by the end of this day.
spec fn has_left(asset: Asset, at: Int, day: Int) -> Bool {
  (asset.units.get(at)?.retired is some(date) and date.day_number() <= day)
    or (asset.units.get(at + 1) is some(next) and next.in_service.day_number() <= day)
}

// A unit serves from its service date through the day that it leaves.
spec fn serves_on(asset: Asset, at: Int, day: Int) -> Bool {
  asset.units.get(at) is some(unit)
    and unit.in_service.day_number() <= day
    and not has_left(asset, at, day - 1)
}

spec fn is_on_record(asset: Asset, at: Int, scope: Scope, day: Int) -> Bool {
  serves_on(asset, at, day) and is_logged(asset, scope, day)
}

// Whether this unit is a replacement, and this is its first day.
spec fn takes_over_on(asset: Asset, at: Int, day: Int) -> Bool {
  at > 0 and asset.units.get(at) is some(unit) and unit.in_service.day_number() == day
}

// A request is about the oldest unit that serves on its day, whenever the records start, unless
// that unit only takes over that day.
spec fn is_about(asset: Asset, at: Int, day: Int) -> Bool {
  serves_on(asset, at, day)
    and not takes_over_on(asset, at, day)
    and every earlier in 0..at { not serves_on(asset, earlier, day) }
}

// A request belongs to the oldest unit that's on record on its day, with the same exception.
spec fn belongs_to(asset: Asset, at: Int, scope: Scope, day: Int) -> Bool {
  is_on_record(asset, at, scope, day)
    and not takes_over_on(asset, at, day)
    and every earlier in 0..at { not is_on_record(asset, earlier, scope, day) }
}

// Whether this unit has a request on this day that repeats no earlier one about it.
spec fn fails_on(asset: Asset, at: Int, scope: Scope, day: Int) -> Bool {
  belongs_to(asset, at, scope, day)
    and (any request in asset.requests { request.reported.day_number() == day })
    and not any earlier in asset.requests {
      is_about(asset, at, earlier.reported.day_number())
        and earlier.reported.day_number() < day <= earlier.fixed.day_number() + scope.merge_days
    }
}

// Whether this day is on record, and after the date and the fix of every request about this unit,
// apart from those that are dated after the report.
spec fn is_quiet_on(asset: Asset, at: Int, scope: Scope, day: Int) -> Bool {
  is_on_record(asset, at, scope, day) and every request in asset.requests {
    if is_about(asset, at, request.reported.day_number()) and request.reported <= scope.as_of {
      request.fixed.day_number() < day
    }
  }
}

// A member's quiet days are the last ones of its record.
spec fn counts_as_quiet(member: Member, day: Int) -> Bool {
  age = day - member.unit.in_service.day_number()
  member.history.end - member.quiet_days <= age < member.history.end
}

// Whether this request is the unit's, and is part of its failure that began on this day.
spec fn is_in_failure(asset: Asset, at: Int, scope: Scope, request: Request, began: Int) -> Bool {
  day = request.reported.day_number()
  belongs_to(asset, at, scope, day)
    and began <= day
    and fails_on(asset, at, scope, began)
    and every later in began + 1..=day { not fails_on(asset, at, scope, later) }
}

// Whether there's one bill for each of this unit's failures that has a request with a cost, and no
// other, and each is for the known costs of just that failure's requests.
spec fn are_bills_of(bills: [Bill], asset: Asset, at: Int, scope: Scope) -> Bool {
  billing.has_each_failure_once(bills)
    and (every began: Int {
      (any bill in bills { bill.began == began }) == any request in asset.requests {
        request.cost is not none and is_in_failure(asset, at, scope, request, began)
      }
    })
    and every bill in bills {
      bill.cost == asset.requests.sum(request => {
        if is_in_failure(asset, at, scope, request, bill.began) { request.cost else 0 } else { 0 }
      })
    }
}

// The known costs of the requests that belong to the asset's units `from..to`.
spec fn cost_of_units(requests: [Request], asset: Asset, from: Int, to: Int, scope: Scope) -> Int {
  requests.sum(request => {
    is_theirs = any at in from..to { belongs_to(asset, at, scope, request.reported.day_number()) }
    if is_theirs { request.cost else 0 } else { 0 }
  })
}

spec fn counted_cost(asset: Asset, scope: Scope) -> Int {
  cost_of_units(asset.requests, asset, 0, asset.units.size, scope)
}

spec fn cost_in_file(register: Register, planned: [Request]) -> Int {
  register.values().sum(asset => asset.requests.sum(request => request.cost else 0))
    + planned.sum(visit => visit.cost else 0)
}

spec fn spent_by(members: [Member]) -> Int { members.sum(member => member.account.spent()) }

// The bills of the units that are in service, or of those that aren't.
spec fn billed_to(groups: [Group], is_in_service: Bool) -> Int {
  groups.sum(group => group.members.sum(member => {
    if member.is_in_service == is_in_service {
      member.account.bills.sum(bill => bill.cost)
    } else {
      0
    }
  }))
}

// Whether this member is all that the files say about this unit, by age from its own service date.
spec fn describes(member: Member, asset: Asset, at: Int, scope: Scope) -> Bool {
  began = member.unit.in_service.day_number()
  History { start, end, failures } = member.history
  asset.units.get(at) == member.unit
    and member.is_in_service == not has_left(asset, at, scope.as_of.day_number())
    and (every age: Int {
      (start <= age < end) == is_on_record(asset, at, scope, began + age)
    })
    and (every age: Age { failures.has(age) == fails_on(asset, at, scope, began + age) })
    and (every day: Int {
      counts_as_quiet(member, day) == is_quiet_on(asset, at, scope, day)
    })
    and are_bills_of(member.account.bills, asset, at, scope)
    and every next in 1..failures.size { failures[next - 1] < failures[next] }
}

spec fn is_counted(asset: Asset, scope: Scope, request: Request) -> Bool {
  any at in 0..asset.units.size { belongs_to(asset, at, scope, request.reported.day_number()) }
}

spec fn counted(asset: Asset, scope: Scope) -> Int {
  asset.requests.count(request => is_counted(asset, scope, request))
}

// Whether this entry gives the request's line, and a true reason for leaving it out.
spec fn explains(entry: LeftOut, asset: Asset, scope: Scope, request: Request) -> Bool {
  day = request.reported.day_number()
  entry.line == request.line and match entry.exclusion {
    :after_report => day > scope.as_of.day_number()
    :before_records => day <= scope.as_of.day_number() and not is_logged(asset, scope, day)
    :not_in_service => is_logged(asset, scope, day)
      and every at in 0..asset.units.size { not is_on_record(asset, at, scope, day) }
    :on_replacement => is_logged(asset, scope, day) and any at in 1..asset.units.size {
      takes_over_on(asset, at, day)
        and asset.units[at - 1].retired is some(retired)
        and retired.day_number() < day
    }
    :planned => false  // An asset's requests are all for repairs.
  }
}

// Whether each of the asset's requests is counted, or is in this list with its reason.
spec fn accounts_for(left_out: [LeftOut], asset: Asset, scope: Scope) -> Bool {
  every request in asset.requests {
    is_counted(asset, scope, request)
      or any entry in left_out { explains(entry, asset, scope, request) }
  }
}

spec fn was_on_record(asset: Asset, at: Int, scope: Scope) -> Bool {
  any day: Int { is_on_record(asset, at, scope, day) }
}

// How many of the asset's units were ever on record.
spec fn unit_count(asset: Asset, scope: Scope) -> Int {
  range_list(0, asset.units.size).count(at => was_on_record(asset, at, scope))
}

// Whether this member is one of the asset's units.
spec fn is_unit_of(member: Member, asset: Asset, scope: Scope) -> Bool {
  any at in 0..asset.units.size { describes(member, asset, at, scope) }
}

// Whether each of the asset's units that was ever on record is among these members.
spec fn has_units_of(members: [Member], asset: Asset, scope: Scope) -> Bool {
  every at in 0..asset.units.size {
    if was_on_record(asset, at, scope) {
      any member in members { describes(member, asset, at, scope) }
    }
  }
}

pub spec fn is_same_type(kind: Str, other: Str) -> Bool {
  unicode.name_key(kind) == unicode.name_key(other)
}

spec fn has_each_type_once(groups: [Group]) -> Bool {
  every later in 0..groups.size {
    every earlier in 0..later { not is_same_type(groups[earlier].kind, groups[later].kind) }
  }
}

// Whether each type has one group, and each member is in the group for its own type.
pub spec fn is_by_type(groups: [Group]) -> Bool {
  has_each_type_once(groups) and every group in groups {
    every member in group.members { is_same_type(member.unit.kind, group.kind) }
  }
}

// Whether two assets' rows have the same dates, whatever their amounts are.
spec fn has_same_dates(asset: Asset, other: Asset) -> Bool {
  asset.records_from == other.records_from
    and asset.units.size == other.units.size
    and (every at, unit in asset.units {
      unit.in_service == other.units[at].in_service and unit.retired == other.units[at].retired
    })
    and asset.requests.size == other.requests.size
    and every at, request in asset.requests {
      request.reported == other.requests[at].reported and request.fixed == other.requests[at].fixed
    }
}
