// Adds up what each of a unit's failures cost.
import time { DayNumber }
import ./history { Age, Service }
import ./money { Cents }
import ./records { Request }

// The cost of one failure, and the day that it began.
pub data Bill { began: DayNumber, cost: Cents }

// Where the costs of a unit's requests on record went.
pub data Account {
  bills: List<Bill> = [],   // A failure has none if all of its requests' costs are blank.
  carried_over: Cents = 0,  // The cost of repeats of an outage from before the records start.
}

pub fn total(bills: [Bill]) -> Int { bills.sum(bill => bill.cost) }

pub spec fn Account.spent(self) -> Int { @bills.sum(bill => bill.cost) + @carried_over }

pub spec fn has_each_failure_once(bills: [Bill]) -> Bool {
  every later in 0..bills.size {
    every earlier in 0..later { bills[earlier].began != bills[later].began }
  }
}

spec fn is_rising(ages: [Age]) -> Bool {
  every later in 0..ages.size {
    every earlier in 0..later { ages[earlier] < ages[later] }
  }
}

// Whether the unit's latest failure by this day is the one that began on that one.
pub spec fn is_latest(service: Service, failures: [Age], began: Int, day: Int) -> Bool {
  began <= day
    and (any age in failures { service.began + age == began })
    and every age in failures { not (began < service.began + age <= day) }
}

// Whether this request is the unit's, and is part of the failure that began on this day.
pub spec fn is_part_of(service: Service, failures: [Age], request: Request, began: Int) -> Bool {
  day = request.reported.day_number()
  service.owns(day) and is_latest(service, failures, began, day)
}

// Whether a failure has a bill exactly if one of its requests has a cost, and it's for their sum.
pub spec fn are_bills_for(
  bills: [Bill],
  service: Service,
  failures: [Age],
  requests: [Request],
) -> Bool {
  has_each_failure_once(bills)
    and (every began: Int {
      (any bill in bills { bill.began == began }) == any request in requests {
        request.cost is not none and is_part_of(service, failures, request, began)
      }
    })
    and every bill in bills {
      bill.cost == requests.sum(request => {
        if is_part_of(service, failures, request, bill.began) { request.cost else 0 } else { 0 }
      })
    }
}

// The day that began the latest failure by this day. The failures are ages, in order.
fn latest_failure(service: Service, failures: [Age], day: DayNumber) -> DayNumber? {
  proved require is_rising(failures)

  claim every began: Int {
    (result is some(found) and found == began) == is_latest(service, failures, began, day)
  }

  begun = failures.partition_point(age => service.began + age <= day)
  if begun == 0 { none } else { service.began + failures[begun - 1] }
}

// Picks this unit's requests out of all those about its asset, and bills each to its failure.
pub fn account(service: Service, failures: [Age], requests: [Request]) -> Account {
  proved require is_rising(failures)

  // Every cent of the unit's requests is counted once.
  claim result.spent() == requests.sum(request => {
    if service.owns(request.reported.day_number()) { request.cost else 0 } else { 0 }
  })

  claim are_bills_for(result.bills, service, failures, requests)

  var costs = Map<DayNumber, Cents>(), carried_over: Cents = 0
  for at, request in requests {
    invariant costs.values().sum() + carried_over == requests[..at].sum(done => {
      if service.owns(done.reported.day_number()) { done.cost else 0 } else { 0 }
    })

    invariant every began: DayNumber {
      costs.has(began) == any done in requests[..at] {
        done.cost is not none and is_part_of(service, failures, done, began)
      }
    }

    invariant every began: DayNumber {
      (costs.get(began) else 0) == requests[..at].sum(done => {
        if is_part_of(service, failures, done, began) { done.cost else 0 } else { 0 }
      })
    }

    cost = request.cost else continue
    day = request.reported.day_number()
    if not service.owns(day) { continue }
    if latest_failure(service, failures, day) is some(began) {
      costs.get_or_insert(began, 0) += cost
    } else {
      carried_over += cost
    }
  }

  Account { bills: costs.map((began, cost) => Bill { began, cost }), carried_over }
}
