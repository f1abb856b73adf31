// Adds up what each of a unit's failures cost.
import time { DayNumber }
import ./history { Age, Service }
import ./money { Cents }
import ./records { Request }

// The cost of one failure, and the day that it began.
pub data Bill { began: DayNumber, cost: Cents }

// Where the costs of a unit's requests on record went.
pub data Account {
  bills: List<Bill> = [],   // A failure has none if all of its requests' costs are blank.
  carried_over: Cents = 0,  // The cost of repeats of an outage from before the records start.
}

pub fn total(bills: [Bill]) -> Int { bills.sum(bill => bill.cost) }

// The day that began the latest failure by this day. The failures are ages, in order.
fn latest_failure(service: Service, failures: [Age], day: DayNumber) -> DayNumber? {
  begun = failures.partition_point(age => service.began + age <= day)
  if begun == 0 { none } else { service.began + failures[begun - 1] }
}

// Picks this unit's requests out of all those about its asset, and bills each to its failure.
pub fn account(service: Service, failures: [Age], requests: [Request]) -> Account {
  var costs = Map<DayNumber, Cents>(), carried_over: Cents = 0
  for request in requests {
    cost = request.cost else continue
    day = request.reported.day_number()
    if not service.owns(day) { continue }
    if latest_failure(service, failures, day) is some(began) {
      costs.get_or_insert(began, 0) += cost
    } else {
      carried_over += cost
    }
  }

  Account { bills: costs.map((began, cost) => Bill { began, cost }), carried_over }
}
