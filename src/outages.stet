// Merges repeated complaints about one unit into single failures.
import time { DayNumber }

// A request shows that the unit was out of order on every day from `reported` through `until`.
pub data Complaint { reported: DayNumber, until: DayNumber } where reported <= until

// Whether a request on this day repeats an earlier complaint.
spec fn is_repeat(day: Int, complaints: [Complaint], merge_days: Int) -> Bool {
  any earlier in complaints { earlier.reported < day <= earlier.until + merge_days }
}

// Returns the first day of each outage, in order. The complaints may be in any order.
pub fn failure_days(complaints: [Complaint], merge_days: Size) -> List<DayNumber> {
  // A failure is the day of a request that repeats no earlier one, and each such day is a failure.
  claim every day in result {
    complaints.any(complaint => complaint.reported == day)
      and not is_repeat(day, complaints, merge_days)
  }

  claim every complaint in complaints {
    is_repeat(complaint.reported, complaints, merge_days) or result.has(complaint.reported)
  }

  // No outage is counted twice.
  claim every at in 1..result.size { result[at] - result[at - 1] > merge_days }
  claim every later in 0..result.size {
    every earlier in 0..later { result[earlier] < result[later] }
  }

  in_order = complaints.sorted_by(complaint => complaint.reported)
  var days = List<DayNumber>(), out_until: DayNumber = 0
  for at, complaint in in_order {
    invariant every done in 0..at { in_order[done].until <= out_until }
    invariant at == 0 or any done in 0..at { in_order[done].until == out_until }
    invariant at == 0 or days[days.size - 1] <= out_until

    invariant every done in in_order[..at] {
      is_repeat(done.reported, complaints, merge_days) or days.has(done.reported)
    }

    if days.is_empty() or complaint.reported - out_until > merge_days {
      days.push(complaint.reported)
      out_until = complaint.until
    } else {
      out_until = max(out_until, complaint.until)
    }
  }

  days
}
